#!/usr/bin/env python3
"""Checks that $PROGRAM reports an early read around a library just where Go shows one.

In each case a.go reads a value, and b.go runs a statement. Go then reads the value again. If it has
changed, there has to be an early read and a pair for the case's variable, and otherwise nothing.
"""
import json
import os
import subprocess
import sys
from collections import namedtuple
from itertools import product
from pathlib import Path

# A # stands for the case's number. Its variable is v#, or V# if `library` declares that.
Case = namedtuple("Case", "declarations read statement library", defaults=[""])

IMPORTS = """package main
import ("bytes"; "crypto/rand"; "crypto/sha256"; "encoding/gob"; "encoding/json"; "fmt"; "io"; "maps"; "os")
import ("container/heap"; "slices"; "sync"; "example.com/lib")
var _, _, _, _, _ = heap.Pop, rand.Read, sha256.New, io.Copy, os.Open
var _, _, _, _, _ = bytes.Clone, gob.Register, json.Marshal, fmt.Sprint, lib.Unmarshal
var _, _, _ = maps.Clone[map[int]int], slices.Clone[[]int], sync.OnceFunc
"""

LIBRARY = """package lib
import "encoding/json"
func Unmarshal(text []byte, into any) error { return json.Unmarshal(text, into) }
func Parse(text []byte) (v any) { json.Unmarshal(text, &v); return }
func ParseAs[T any](text []byte) (v T) { json.Unmarshal(text, &v); return }
func Visit(text []byte, visit func(any)) { visit(Parse(text)) }
func First[T any](all []T) T { return all[0] }
func Setter[T any](x T) func(*T) { return func(to *T) { *to = x } }
type Shape interface{ Area() int }
type Box struct{ N int; Inner *Box; Shape Shape }
func (*Box) Area() int { return 0 }
func NewShape() Shape { return &Box{Inner: &Box{}, Shape: &Box{}} }
type Link[T any] struct{ Value T; Next *Link[T] }
type Getter[T any] interface{ Get() T }
type Lazy[T any] struct{ get func() T }
func (lazy Lazy[T]) Get() T { return lazy.get() }
func Flatten[T any](f func() []T) []T { return append([]T{}, f()...) }
func Table[T any](f func() Link[T]) map[int]T { return map[int]T{0: f().Value} }
func As[T any](f func() any) T { return f().(T) }
func Pipe[T any](from func() T, to func(T)) { to(from()) }
func From[T any](getter Getter[T]) T { return getter.Get() }
type runner struct{}
func (runner) Run(f func() any) any { return f() }
var Runner interface{ Run(func() any) any } = runner{}
"""

TYPES = """type Job struct{ N int }
type Setter interface{ Set() }
func (job *Job) Set() { job.N = 1 }
type Queue []*Job
func (q Queue) Get() *Job { return q[0] }
func (q Queue) Len() int { return len(q) }
func (Queue) Less(i, j int) bool { return false }
func (Queue) Swap(i, j int) {}
func (Queue) Push(any) {}
func (q Queue) Pop() any { return q[0] }
"""

# Each way to decode TEXT, and return it as an `any`.
DECODERS = [
    "var v any; json.Unmarshal(TEXT, &v); return v",
    "var v struct{ X any }; json.Unmarshal(append(append([]byte(`{\"X\":`), TEXT...), '}'), &v); return v.X",
    "var v any; lib.Unmarshal(TEXT, &v); return v",
    "return lib.Parse(TEXT)",
    "return lib.ParseAs[any](TEXT)",
    "var v any; lib.Visit(TEXT, func(x any) { v = x }); return v",
]


def decoded():
    """Settings at each depth of maps and lists."""
    for decoder, depth in product(DECODERS, range(1, 4)):
        for levels in product(['.(map[string]any)["k"]', ".([]any)[0]"], repeat=depth):
            value = 0
            for level in reversed(levels):
                value = {"k": value} if "map" in level else [value]
            load = decoder.replace("TEXT", f"[]byte(`{json.dumps(value)}`)")
            declarations = f"func load#() any {{ {load} }}; var v#, spare# = load#(), load#()"
            path = "".join(levels)
            for statement in [f"v#{path} = 1", f"spare#{path} = 1", f"_ = v#{path}", "json.Marshal(v#)"]:
                yield Case(declarations, f"v#{path}", statement)
            yield Case(declarations, "v#", f"v#{path} = 1")
    path = '.(map[string]any)["k"].([]any)[0]' * 10
    yield Case("var v# = lib.Parse([]byte(`" + '{"k": [' * 10 + "0" + "]}" * 10 + "`))", f"v#{path}", f"v#{path} = 1")
    yield Case("type T# struct{ N int }; var v# = load#(&T#{}); func load#(from any) (to any) { gob.Register(from); "
               "var b bytes.Buffer; gob.NewEncoder(&b).Encode(&from); gob.NewDecoder(&b).Decode(&to); return }",
               "v#.(*T#).N", "v#.(*T#).N = 1")


def asserted():
    """Fields of what a library has put in an interface."""
    paths = [".(*lib.Box).N", ".(*lib.Box).Inner.N", ".(*lib.Box).Shape.(*lib.Box).N"]
    for type_, path in product(["Shape", "any"], paths):
        for start, other in [("lib.V#", "lib.Spare#"), ("v#", "spare#")]:
            is_own = start == "v#"
            declarations = f"var v#, spare# {type_.replace('S', 'lib.S')} = lib.NewShape(), lib.NewShape()" * is_own
            library = f"var V#, Spare# {type_} = NewShape(), NewShape()" * (not is_own)
            for statement in [f"{start}{path} = 1", f"{other}{path} = 1", f"_ = {start}{path}"]:
                yield Case(declarations, start + path, statement, library)
    yield Case("var v# = lib.NewShape()", "v#.(*lib.Box).N", "switch x := v#.(type) { case *lib.Box: x.N = 1 }")


def handed_back():
    """A library adds nothing to what only passes through it, so no other variable is named."""
    for value in ["slices.Clone([]any{v#})[0]", "maps.Clone(map[int]any{0: v#})[0]", "lib.First([]any{v#})",
                  "slices.Collect(maps.Values(map[int]any{0: v#}))[0]",
                  "func() any { var m sync.Map; m.Store(0, v#); x, _ := m.Load(0); return x }()"]:
        place = 'back#.(map[string]any)["k"]'
        yield Case(f'var v# = map[string]any{{"k": 0}}; var back# = {value}', place, f"{place} = 1")


def behind_interfaces():
    """Calls of the real standard library, through its interfaces and the module's."""
    for statement in [
        "rand.Reader.Read(v#[:])",
        "var r interface{ Read([]byte) (int, error) } = rand.Reader; r.Read(v#[:])",
        "read := rand.Reader.Read; read(v#[:])",
        'f, _ := os.DirFS(".").Open("go.mod"); f.Read(v#[:])',
        'f, _ := os.DirFS(".").Open("go.mod"); f.(io.ReaderAt).ReadAt(v#[:], 0)',
        "io.LimitReader(rand.Reader, 16).Read(v#[:])",
        "io.Discard.Write(v#[:])",
        "sha256.New().Write(v#[:])",
    ]:
        yield Case("var v# [16]byte", "v#", statement)
    yield Case("var v# int", "v#", "lib.Setter(1)(&v#)")
    yield Case("var v# [16]byte", "func() []byte { h := sha256.New(); h.Write(v#[:]); return h.Sum(nil) }()", "v#[0] = 1")


# Each way for a library to hand back the T that f returns: its result's type, how it makes that,
# and how the module gets the T out of the result R.
PACKAGINGS = [
    ("T", "f()", "R"),
    ("any", "f()", "R.(T)"),
    ("[]T", "[]T{f()}", "R[0]"),
    ("[1]T", "[1]T{f()}", "R[0]"),
    ("[][]T", "[][]T{{f()}}", "R[0][0]"),
    ("map[int][]any", "map[int][]any{0: {f()}}", "R[0][0].(T)"),
    ("*T", "&[]T{f()}[0]", "(*R)"),
    ("Link[T]", "Link[T]{Value: f()}", "R.Value"),
    ("*Link[T]", "&Link[T]{Next: &Link[T]{Next: &Link[T]{Value: f()}}}", "R.Next.Next.Value"),
    ("chan T", "func() chan T { c := make(chan T, 1); c <- f(); return c }()", "(<-R)"),
    ("func() T", "f", "R()"),
    ("func(func(T) bool)", "func(yield func(T) bool) { yield(f()) }", "slices.Collect(R)[0]"),
    ("Lazy[T]", "Lazy[T]{f}", "R.Get()"),
    ("*Lazy[T]", "&Lazy[T]{f}", "R.Get()"),
    ("Getter[T]", "Lazy[T]{f}", "R.Get()"),
]

# Each kind of value that leads to v#: its type, the value, v#'s own value, and how to change v#
# through it, as X.
RETURNED = [
    ("*Job", "&v#", "Job{}", "X.N = 1"),
    ("Setter", "&v#", "Job{}", "X.Set()"),
    ("func()", "v#.Set", "Job{}", "X()"),
    ("struct{ P *Job }", "struct{ P *Job }{&v#}", "Job{}", "X.P.N = 1"),
    ("map[int]int", "v#", "map[int]int{}", "X[0] = 1"),
]


def returned():
    """What the module's callbacks and methods return to a library."""
    for (result, body, unpack), (type_, value, start, change) in product(PACKAGINGS, RETURNED):
        library = f"func Call#[T any](f func() T) {result} {{ return {body} }}"
        back = unpack.replace("T", type_).replace("R", f"lib.Call#(func() {type_} {{ return {value} }})")
        for statement in [change.replace("X", back), f"_ = {back}"]:
            yield Case(f"var v# = {start}", "v#", statement, library)
    for statement in [
        "lib.Flatten(func() []*Job { return []*Job{&v#} })[0].N = 1",
        "lib.Table(func() lib.Link[*Job] { return lib.Link[*Job]{Value: &v#} })[0].N = 1",
        "lib.As[*Job](func() any { return &v# }).N = 1",
        "lib.Pipe(func() *Job { return &v# }, func(job *Job) { job.N = 1 })",
        "lib.From[*Job](Queue{&v#}).N = 1",
        "lib.Runner.Run(func() any { return &v# }).(*Job).N = 1",
        "heap.Pop(&Queue{&v#}).(*Job).N = 1",
        "heap.Remove(&Queue{&v#}, 0).(Setter).Set()",
        "lib.Runner.Run(func() any { return &v# })\nlib.Runner.Run(func() any { return new(Job) }).(*Job).N = 1",
    ]:
        yield Case("var v# Job", "v#", statement)


def write_module(cases):
    def each(line):
        return "".join(line.format(case).replace("#", str(at)) + "\n" for at, case in enumerate(cases))

    Path("app/lib").mkdir(parents=True)
    for name, text in {
        "go.mod": "module example.com/app\ngo 1.23\nrequire example.com/lib v0.0.0\nreplace example.com/lib => ./lib\n",
        "main.go": IMPORTS + TYPES + each("var seen# string; {0.declarations}")
            + "func main() {\n" + each("fmt.Println(seen# != fmt.Sprint({0.read}))") + "}\n",
        "a.go": IMPORTS + each("func init() {{ seen# = fmt.Sprint({0.read}) }}"),
        "b.go": IMPORTS + each("func init() {{ {0.statement} }}"),
        "lib/go.mod": "module example.com/lib\ngo 1.23\n",
        "lib/lib.go": LIBRARY + each("{0.library}"),
    }.items():
        Path("app", name).write_text(text)


os.environ["GOROOT"] = subprocess.check_output(["go", "env", "GOROOT"], text=True).strip()
os.environ["GOCACHE"] = os.path.abspath("cache")
cases = [*decoded(), *asserted(), *handed_back(), *behind_interfaces(), *returned()]
write_module(cases)
changes = subprocess.check_output(["go", "run", "."], cwd="app", text=True).split()
assert len(changes) == len(cases) and set(changes) == {"true", "false"}
suggested = subprocess.run([os.environ["PROGRAM"], "--suggest", "app"], stdout=subprocess.PIPE, text=True)
unexplained = {line for line in suggested.stdout.splitlines() if line.endswith(" a.go:init b.go:init")}
wrong = 0
for at, (case, has_changed) in enumerate(zip(cases, changes)):
    variable = f"lib.V{at}" if "V#" in case.library else f"app.v{at}"
    entries = {f"{kind} example.com/{variable} a.go:init b.go:init" for kind in ["early", "order"]}
    if entries & unexplained != (entries if has_changed == "true" else set()):
        print(f"Go says {has_changed}: {at} {case}")
        wrong += 1
    unexplained -= entries
print(*sorted(unexplained), sep="\n")
if wrong or unexplained:
    sys.exit(f"{wrong} of {len(cases)} cases are misjudged, and {len(unexplained)} other findings are false")
assert suggested.returncode == 1
