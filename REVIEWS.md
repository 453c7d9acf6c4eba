# Reviews

## 2027-01-09, at 507b50a
I tried about 180 small programs, each compared with what Go prints before and after a rename:
generics, iterators, interfaces, pointers and library calls. I also tried cmd/* from Go's own source,
old and nested modules, vendor/, replacements, links, large generated files, and lists with short
names, namesakes and odd file names, also piped from `--suggest`. Go was 1.26. I found no bug in
the lists or the short names.

### Bugs, worst first
**1. Settings that were decoded into `map[string]any` are copied too early, and the exit code is 0.**

    // main.go
    var settings = load()
    var level any
    func load() (m map[string]any) { json.Unmarshal([]byte(`{"screen":{}}`), &m); return }
    func main() { fmt.Println(level) }
    // apply.go
    func init() { level = settings["screen"].(map[string]any)["level"] }
    // defaults.go
    func init() { settings["screen"].(map[string]any)["level"] = 80 }

Go prints `<nil>`, and 80 once apply.go is called use.go. That's the spec's own story, and both the
read and the write are in the module's code (rules 5 and 6), so it's an early read and a pair of
files. The program finds neither, and says that defaults.go only reads `main.settings`. It finds
both if the map is a literal, or is decoded into a `map[string]map[string]int`.

A decoded `[]any` is missed too. So is `http.DefaultTransport.(*http.Transport).MaxIdleConns`, when
one file reads it and a later one sets it, though `http.DefaultClient.Timeout` is found.

**2. One `init` that builds a tree of 750 nodes takes over 16 GB.**

    type N struct { parent *N; kids []*N }
    var ns = map[int]*N{0: {}}
    func add(id, parent int) {
        n := &N{parent: ns[parent]}
        n.parent.kids = append(n.parent.kids, n)
        ns[id] = n
    }
    func init() { add(1, 0); add(2, 0); … }  // add(i+1, i/4), each on its own line

A table of menus or devices can look like this. There's one step that does any work, and nothing to
find, so it should take seconds. With 250 calls it takes 0.5 GB, and with 500 it takes 4.2 GB and
11 seconds. I stopped 750 at 16 GB. A like file with 1,000 nodes and 1,000 links used all of a 24 GB
machine and was killed, with no report. README.md's limits don't cover this.

A flat table is slow too. With `func reg(e *E) { if o := t[e.N]; o != nil { panic(o.N) }; t[e.N] = e }`,
8,000 lines of `reg(&E{N: "…"})` in one `init` take 104 seconds and 15 GB. Go runs it in under one.

**3. A library's write is missed if it goes through a type that a generic function declares.**

    // main.go
    var s struct{ Level int }
    func load[T any](text string, into T) {
        type file struct{ Data T }
        json.Unmarshal([]byte(text), &file{into})
    }
    // a.go
    func init() { out = s.Level }
    // b.go
    func init() { load(`{"Data":{"Level":80}}`, &s) }

`out` is 0, or 80 after a rename. README.md says that generics are followed and that
`json.Unmarshal` writes its target, so it's an early read and a pair. The program shows no write
for b.go, and exits with 0. It finds both if `file[T]` is declared outside the function. The read by
`json.Marshal` is missed in the same way. So is a call through `a.([]interface{ Get() T })[0].Get()`
in a generic function.

**4. A module that says `go 1.16` is refused if a dependency has one of its own.** go.mod requires
example.com/a, which requires and imports example.com/b. For that version, `go mod tidy` leaves b
out of go.mod. After `go mod vendor`, both are in vendor/ and Go builds it, so README.md promises a
report. The program exits with 2: `package example.com/b isn't in any module that go.mod requires`.

**5. A source file that links to another folder of the module is refused.** cmd/server/version.go is
a link to `../tool/version.go`. Go builds cmd/server, and all of it is inside MODULE, so it should
get a report. The program exits with 2 and `access is denied`, after advice to edit package.stet.

**6. Code that's too new for go.mod's version is called fine.** With `go 1.20` and
`var x = min(1, 2)`, Go's type checker says `built-in min requires go1.21 or later`. Rule 7 and
README.md say that each type error is refused. The program prints a report and exits with 0.

**7. A replacement whose folder has a space or a `(` is refused.** Go builds a module with
`replace example.com/a => "./my lib"`, and README.md allows a replacement inside MODULE. The program
exits with 2, and says that it can't find the package in the module cache, under `my@lib`.

### Known gaps, for the owner to decide
README.md or NOTES.md names each of these. I ran them, and they could hurt.
- **A built program can start its packages in another order, which hides a real early read.** main
  imports a and b. a reads `c.V` and imports z, which has only a constant. b sets `c.V`. The timeline
  has b before a, as Go's specification does, and the exit code is 0. The built program runs a
  first, and reads 0. Packages with only constants or types are common.
- **The type checker's order can give a false alarm.** With `var a = G[int]{}.M()` in a.go, where
  the generic method M reads `var z = f()` of z.go, it reports an early read and a pair. The built
  program initializes z first under either name.
- **A name that's copied from the report can accept another variable's findings.** In `module app`,
  the report prints `app.Mode` for app/internal/app's variable. `any-order app.Mode` leaves that one
  reported, and hides the pair over `main.Mode`, whose long name it is. Nothing warns of it (rule 11).
- **A library that's only mentioned can block a short name.** `any-order flag.Usage` accepts nothing
  for the module's own `flag.Usage`, if a literal that never runs at startup uses the standard one.
  The report prints `flag.Usage` and names no other, so nothing tells the user why.
- **An entry covers a whole variable.** `early main.c a.go:init b.go:init`, checked for `c.A`, also
  accepts an early read of `c.B`, or one by another `init` in a.go. `any-order main.reg`, meant for
  appends to `reg.names`, also accepts two files that overwrite `reg.Default`.
- **Two packages that set one variable are never listed,** though their folders' names decide which
  wins.
- **These give exit code 0, though a rename changes the result:** `os.Getenv` before `os.Setenv`, a
  flag's value before `flag.Parse`, `once.Do(setter(1))` and `once.Do(setter(2))`, two appends into
  the same spare room, a write through a `bufio.Writer`, and a pointer from `errors.As`, `iter.Pull`
  or a `sync.Pool`. So does `h.ServeHTTP(…)` on an `http.HandlerFunc`, which calls the module's
  function at once, though README.md only warns of calls that are made later.
