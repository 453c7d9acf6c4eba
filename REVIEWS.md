# Reviews

## 2027-01-09, at 507b50a
I tried about 180 small programs, each compared with what Go prints before and after a rename:
generics, iterators, interfaces, pointers and library calls. I also tried cmd/* from Go's own source,
old and nested modules, vendor/, replacements, links, large generated files, and lists with short
names, namesakes and odd file names, also piped from `--suggest`. Go was 1.26. I found no bug in
the lists or the short names.

### Bugs, worst first
**1. Settings that were decoded into `map[string]any` are copied too early, and the exit code is 0.**

    // main.go
    var settings = load()
    var level any
    func load() (m map[string]any) { json.Unmarshal([]byte(`{"screen":{}}`), &m); return }
    func main() { fmt.Println(level) }
    // apply.go
    func init() { level = settings["screen"].(map[string]any)["level"] }
    // defaults.go
    func init() { settings["screen"].(map[string]any)["level"] = 80 }

Go prints `<nil>`, and 80 once apply.go is called use.go. That's the spec's own story, and both the
read and the write are in the module's code (rules 5 and 6), so it's an early read and a pair of
files. The program finds neither, and says that defaults.go only reads `main.settings`. It finds
both if the map is a literal, or is decoded into a `map[string]map[string]int`.

A decoded `[]any` is missed too. So is `http.DefaultTransport.(*http.Transport).MaxIdleConns`, when
one file reads it and a later one sets it, though `http.DefaultClient.Timeout` is found.

**2. One `init` that builds a tree of 750 nodes takes over 16 GB.**

    type N struct { parent *N; kids []*N }
    var ns = map[int]*N{0: {}}
    func add(id, parent int) {
        n := &N{parent: ns[parent]}
        n.parent.kids = append(n.parent.kids, n)
        ns[id] = n
    }
    func init() { add(1, 0); add(2, 0); … }  // add(i+1, i/4), each on its own line

A table of menus or devices can look like this. There's one step that does any work, and nothing to
find, so it should take seconds. With 250 calls it takes 0.5 GB, and with 500 it takes 4.2 GB and
11 seconds. I stopped 750 at 16 GB. A like file with 1,000 nodes and 1,000 links used all of a 24 GB
machine and was killed, with no report. README.md's limits don't cover this.

A flat table is slow too. With `func reg(e *E) { if o := t[e.N]; o != nil { panic(o.N) }; t[e.N] = e }`,
8,000 lines of `reg(&E{N: "…"})` in one `init` take 104 seconds and 15 GB. Go runs it in under one.

**3. A library's write is missed if it goes through a type that a generic function declares.**

    // main.go
    var s struct{ Level int }
    func load[T any](text string, into T) {
        type file struct{ Data T }
        json.Unmarshal([]byte(text), &file{into})
    }
    // a.go
    func init() { out = s.Level }
    // b.go
    func init() { load(`{"Data":{"Level":80}}`, &s) }

`out` is 0, or 80 after a rename. README.md says that generics are followed and that
`json.Unmarshal` writes its target, so it's an early read and a pair. The program shows no write
for b.go, and exits with 0. It finds both if `file[T]` is declared outside the function. The read by
`json.Marshal` is missed in the same way. So is a call through `a.([]interface{ Get() T })[0].Get()`
in a generic function.

**4. A module that says `go 1.16` is refused if a dependency has one of its own.** go.mod requires
example.com/a, which requires and imports example.com/b. For that version, `go mod tidy` leaves b
out of go.mod. After `go mod vendor`, both are in vendor/ and Go builds it, so README.md promises a
report. The program exits with 2: `package example.com/b isn't in any module that go.mod requires`.

**5. A source file that links to another folder of the module is refused.** cmd/server/version.go is
a link to `../tool/version.go`. Go builds cmd/server, and all of it is inside MODULE, so it should
get a report. The program exits with 2 and `access is denied`, after advice to edit package.stet.

**6. Code that's too new for go.mod's version is called fine.** With `go 1.20` and
`var x = min(1, 2)`, Go's type checker says `built-in min requires go1.21 or later`. Rule 7 and
README.md say that each type error is refused. The program prints a report and exits with 0.

**7. A replacement whose folder has a space or a `(` is refused.** Go builds a module with
`replace example.com/a => "./my lib"`, and README.md allows a replacement inside MODULE. The program
exits with 2, and says that it can't find the package in the module cache, under `my@lib`.

### Known gaps, for the owner to decide
README.md or NOTES.md names each of these. I ran them, and they could hurt.
- **A built program can start its packages in another order, which hides a real early read.** main
  imports a and b. a reads `c.V` and imports z, which has only a constant. b sets `c.V`. The timeline
  has b before a, as Go's specification does, and the exit code is 0. The built program runs a
  first, and reads 0. Packages with only constants or types are common.
- **The type checker's order can give a false alarm.** With `var a = G[int]{}.M()` in a.go, where
  the generic method M reads `var z = f()` of z.go, it reports an early read and a pair. The built
  program initializes z first under either name.
- **A name that's copied from the report can accept another variable's findings.** In `module app`,
  the report prints `app.Mode` for app/internal/app's variable. `any-order app.Mode` leaves that one
  reported, and hides the pair over `main.Mode`, whose long name it is. Nothing warns of it (rule 11).
- **A library that's only mentioned can block a short name.** `any-order flag.Usage` accepts nothing
  for the module's own `flag.Usage`, if a literal that never runs at startup uses the standard one.
  The report prints `flag.Usage` and names no other, so nothing tells the user why.
- **An entry covers a whole variable.** `early main.c a.go:init b.go:init`, checked for `c.A`, also
  accepts an early read of `c.B`, or one by another `init` in a.go. `any-order main.reg`, meant for
  appends to `reg.names`, also accepts two files that overwrite `reg.Default`.
- **Two packages that set one variable are never listed,** though their folders' names decide which
  wins.
- **These give exit code 0, though a rename changes the result:** `os.Getenv` before `os.Setenv`, a
  flag's value before `flag.Parse`, `once.Do(setter(1))` and `once.Do(setter(2))`, two appends into
  the same spare room, a write through a `bufio.Writer`, and a pointer from `errors.As`, `iter.Pull`
  or a `sync.Pool`. So does `h.ServeHTTP(…)` on an `http.HandlerFunc`, which calls the module's
  function at once, though README.md only warns of calls that are made later.

## 2027-01-09, second review, at b94e1d8
I looked where the first review didn't, and the code hasn't changed since, so its bugs are still
open. I ran about 100 small programs against Go 1.26, before and after a rename, mostly with calls
of a dependency. `lib` below is a small module that I wrote to stand in for one, since the real ones
aren't on this machine. I also tried packages with many initializers, and very large files.

These showed no bug: about 1,500 programs of Go's own test folder and each package of the standard
library, which I ran only to look for panics and refusals; 20 pairs of GOOS and GOARCH; a linked
GOROOT or MODULE; and empty environment variables.

### Bugs, worst first
**1. A call through a library's interface or function variable reads and writes nothing.**

    // main.go
    var key [4]byte
    // a.go
    func init() { isBlank = key == [4]byte{} }
    // b.go
    func init() { rand.Reader.Read(key[:]) }  // crypto/rand

a.go sees a blank key, and a filled one after a rename. README.md says that a library's call is
judged by its name, so it's an early read and a pair, as it is with `rand.Read(key[:])`. The program
shows no write for b.go, finds nothing, and exits with 0. These are missed too, though what's read
or written is the module's own variable:
- `lib.Std.Unmarshal(text, &cfg)`, where `Std` is an interface, as jsoniter's configurations are.
  It's found if `Std` is a struct.
- `lib.Unmarshal(text, &cfg)`, where lib has `var Unmarshal = json.Unmarshal`.
- `f.Read(key[:])` on an `fs.File`, and the read of `salt` in `sha256.New().Write(salt[:])`.
- `cfg["level"]`, read in a.go and set in b.go, after `var cfg = lib.Source().Load()`, where
  `Source` returns an interface.

**2. What a dependency decodes from is taken as written, and not as read.**

    // main.go
    var defaults = map[string]int{}
    var cfg = load()
    func load() (c Config) { lib.Decode(defaults, &c); return }  // as mapstructure's does
    // b.go
    func init() { defaults["Level"] = 80 }

`cfg.Level` is 0, since the defaults are copied before they're filled in, so it's an early read. The
program says that `var cfg` writes `main.defaults`, finds nothing, and exits with 0. It finds the
early read if the function is called `Convert`.

It gives false findings as well. With `var raw = []byte(…)`, let a.go take `sha256.Sum256(raw)` and
b.go call `lib.Unmarshal(raw, &cfg)`, as with a YAML library. Nothing writes `raw`, so rules 3 and 4
allow no finding, and `json.Unmarshal` gets none. The program reports an early read and a pair, with
`writes main.raw[…]`. Two files that only decode `raw` into separate variables are a pair too.

**3. A callback that a dependency calls at once is ignored if the parameter is variadic.**

    // lib
    func New(options ...func(*Options)) *Options  // calls each of them
    // a.go
    func init() { out = lib.New(func(o *lib.Options) { o.Level = level }).Level }
    // b.go
    func init() { level = 80 }

`out` is 0, or 80 after a rename. The read is in the module's own code, behind a function value
(rule 5), and README.md only excepts calls that a library makes later. The program finds nothing,
and exits with 0. It finds the early read and the pair if the `...` is taken away. A callback that's
passed as `any`, or in a struct's field, is missed too.

**4. The bytes of a `//go:embed` variable are never read or written.**

    // main.go
    //go:embed data.txt
    var data []byte
    // a.go
    func init() { out = string(data) }
    // b.go
    func init() { for i := range data { data[i] ^= 32 } }  // unscrambles it

Go prints `hello`, or `HELLO` after a rename, so it's an early read and a pair. The program says
that b.go only reads `main.data`, and exits with 0. `data[0] = 72` and `copy(data, …)` are missed
too. It finds both with `var data = []byte("hello")`.

**5. What the module's callback returns to a library is lost, with any hidden read behind it.**

    // main.go
    func (laptop) Name() string { return model }
    var devices = lib.Map(ids, func(int) Device { return laptop{} })  // as lo.Map does
    // a.go
    func init() { out = devices[0].Name() }
    // b.go
    func init() { model = "X1" }

`out` is blank, or X1 after a rename. That's a read behind an interface call (rule 5), and the value
comes back in a plain slice, not in one of the library's own structures. The program finds nothing,
and exits with 0. It also misses the write in `heap.Pop(h).(*Item).Level = 80`, on the module's own
heap, which an earlier file reads through a package variable.

**6. Initializers that share a registry can take minutes, or 14 GB.** Both of these were run with
the list `any-order main.all`, and have nothing else to find.

    // reg.go
    var all = map[string]int{}
    var limits = []int{limit0, limit1, …}
    func register(name string) bool { all[name] = len(limits); return true }
    // f000.go, and so on
    var limit0 = 0
    var _ = register("0")

200 such files take 12 seconds, 300 take 65, and 400 take 192. Go builds and runs the 400 in under
one. It should take seconds, as 200 files with a registry and no `limits` take 0.1.

Forty files that each have 200 lines of `var s = reg("name")`, where `reg` puts a new pointer in
one map, take 113 seconds and 14 GB, though there are only 780 pairs of files. Twenty files take 18
seconds and 3.5 GB, with no list. The same 4,000 lines in one file take 2 seconds and 20 MB. This
differs from the first review's bug 2, which is within one step.

**7. An index is skipped in an append between two entries with struct keys.** a.go has
`m[K{"z"}] = append(m[K{name}], 2)`, and b.go sets `name`. The entry is `[1 2]`, or `[2]` after a
rename, so it's an early read of `name` and a pair. The program finds neither, and exits with 0.

### Known gaps, for the owner to decide
I ran these, and they could hurt. README.md or NOTES.md names or implies each.
- **`any-order` for a registry also accepts two files that overwrite one of its settings.** After
  `level = all["level"]`, a.go has `level.V = 1` and b.go has `level.V = 2`. Both writes are named
  through `main.all`, so `any-order main.all` gives exit code 0.
- **A settings library's getter that takes a key counts as an addition.** `var level = v.Int("a")`,
  before an `init` with `v.Set("a", 80)`, gives exit code 0. So does `var old = n.Swap(0)` before an
  atomic `n.Store(80)`, and so does `var _ = halve()`, with `limit /= 2`, before `limit += 80`.
- **Two objects from one constructor can count as one.** In one step, `x = newS()` and `y = newS()`
  are on separate lines, and `newS` calls a helper that allocates. A later `y.V = 2` is then printed
  as a write of `main.x.V`, with a false early read and a false pair.
- **These give exit code 0, though a rename changes the result:** a write through a piece from
  `slices.Chunk`, `strconv.AppendInt(buf[:0], …)`, `subtle.XORBytes`, the remainder of
  `big.Int.QuoRem`, a dependency that fills in the map it's given, a method that a template calls,
  and `once.Do(func() {})` in one file, which keeps another file's getter from filling in its value.
