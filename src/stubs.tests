// Stand-ins for the standard library, as files for helpers.explain. A library's code isn't read, so
// they only have to type-check.

pub const big: (Str, Str) = (
  "/goroot/src/math/big/big.go",
  `package big; type Int struct{}; func (*Int) Int64() int64; func (*Int) SetInt64(int64) *Int`,
)

pub const flag: (Str, Str) = ("/goroot/src/flag/flag.go", `package flag; var Usage int`)

pub const fmt: (Str, Str) =
  ("/goroot/src/fmt/fmt.go", `package fmt; func Sprint(...any) string; func Println(...any)`)

pub const hash: (Str, Str) = (
  "/goroot/src/hash/hash.go",
  `package hash; type Hash interface{ Write([]byte) (int, error); Sum([]byte) []byte }`,
)

pub const heap: (Str, Str) = (
  "/goroot/src/container/heap/heap.go",
  `package heap; func Pop(interface{ Len() int; Swap(i, j int); Push(any); Pop() any }) any`,
)

pub const http: (Str, Str) = (
  "/goroot/src/net/http/http.go",
  `
    package http
    type Client struct{ Timeout int64 }; var DefaultClient = &Client{}
    type RoundTripper interface{ RoundTrip() }; var DefaultTransport RoundTripper
    type Transport struct{ MaxIdleConns int }; func (*Transport) RoundTrip()
    `,
)

pub const json: (Str, Str) = (
  "/goroot/src/encoding/json/json.go",
  `package json; func Unmarshal([]byte, any) error; func Marshal(any) ([]byte, error)`,
)

pub const maps: (Str, Str) = (
  "/goroot/src/maps/maps.go",
  `
    package maps
    func Copy[M any](to, from M) {}
    func Values[V any](map[int]V) (_ func(func(V) bool)) { return }
    `,
)

pub const rand: (Str, Str) = (
  "/goroot/src/crypto/rand/rand.go",
  `package rand; var Reader interface{ Read([]byte) (int, error) }`,
)

// This imports hash.
pub const sha256: (Str, Str) = (
  "/goroot/src/crypto/sha256/sha256.go",
  `package sha256; import "hash"; func Sum256([]byte) [32]byte; func New() hash.Hash`,
)

pub const slog: (Str, Str) = (
  "/goroot/src/log/slog/slog.go",
  `package slog; type LevelVar struct{}; func (*LevelVar) Level() int; func (*LevelVar) Set(int)`,
)

pub const sync: (Str, Str) = (
  "/goroot/src/sync/sync.go",
  `
    package sync
    type Once struct{}; func (*Once) Do(func()) {}; func OnceFunc(f func()) func() { return f }
    func OnceValue[T any](f func() T) func() T { return f }
    type Mutex struct{}; func (*Mutex) Lock() {}; func (*Mutex) Unlock() {}
    `,
)
