# Startup Order Explainer

Lays out the order in which a Go program's package variables and `init` functions run. It finds
values that are read before they're filled in, and files whose names decide the outcome. It reads
the code with Go's own parser and type checker, and never runs it.

## Running it
`stet build` writes tmp/main, which needs tmp/main.foreign beside it. Building takes Go 1.23 or
later and a C compiler, and the result understands Go up to the version that built it.

    tmp/main [--tags TAGS] [--accept LIST] [--suggest] MODULE [PACKAGE]

MODULE is the folder with go.mod, and PACKAGE is the program's folder below it, such as cmd/server.
The exit code is 0 if nothing was found or it's all accepted, 1 if anything else was found, and 2 if
the code or the list can't be loaded.

It finds the standard library in GOROOT, or else where Go's installer puts it. Dependencies have to
be in vendor/, in the module cache or in a replacement inside MODULE, and go.work is ignored. GOOS,
GOARCH, CGO_ENABLED, GOMODCACHE and GOPATH work as usual, if they're set in the environment, but
GOPATH has to be one folder. C's headers aren't read and the standard library is loaded without cgo,
so some valid code is refused: a field of a `type T C.S`, and `cgo.Incomplete`. For the same
reason, a type error that involves C can pass, as in an operation or a call that has a C value in
it. So does code that's too new for go.mod's version of Go. Any other type error is refused.

Three more kinds of valid module are refused: one that needs a dependency which its go.mod doesn't
list, as before Go 1.17, one with a source file that links to another folder, and one with a
replacement whose folder has a space or a `(` in its name.

`tmp/main example` explains a settings service with two bugs:

```text
Timeline
  package example.com/settings
    1. var device (main.go:10)
    2. var banner (main.go:11)
         reads main.device
         reads, behind an interface call, main.model
    3. var model (main.go:12)
    4. func init (apply.go:6)
         reads main.defaults
         writes main.current
    5. func init (defaults.go:7)
         writes main.defaults

Early reads
  main.model
    step 2, var banner (main.go:11), reads main.model at main.go:8, in main.laptop.Name, behind the interface call at main.go:11
    step 3, var model (main.go:12), writes main.model at main.go:12
  main.defaults
    step 4, func init (apply.go:6), reads main.defaults at apply.go:6
    step 5, func init (defaults.go:7), writes main.defaults.Brightness at defaults.go:7

Files whose names decide the outcome
  apply.go and defaults.go: if apply.go sorted just after defaults.go, these order-sensitive steps would swap
    step 4, func init (apply.go:6), reads main.defaults at apply.go:6
    step 5, func init (defaults.go:7), writes main.defaults.Brightness at defaults.go:7
```

A variable is printed with its package's name. Where the report would name two variables alike, each
gets its package's import path instead, as in `example.com/app/disk/config.Limit`.

## Accepting findings
A healthy program has harmless findings, such as commands that register themselves. To start a list
of them, have `--suggest` print an entry for each finding, in place of the report:

    tmp/main --suggest . cmd/server > accepted.txt

Check each against the report, delete the entries that are bugs, and commit the file. Then run this
in every build. It leaves out what's accepted, and exits with 1 if there's anything else:

    tmp/main --accept accepted.txt . cmd/server

When you've checked a new finding, add its entry. With both options, it prints just those that the
list lacks, including any that the report would only show once others were accepted. `--suggest`
has the report's exit code, so it's 1 whenever it prints something. If you append its output with
`>>`, the list has to end with a newline.

A list has an entry on each line, and a word that begins with `#` starts a comment:

    early example.com/app/config.Current config/load.go:low,high main.go:init  # the old level
    order example.com/app.names a.go:disk b.go:wifi
    any-order registry.plugins

| Entry | What it accepts |
|-|-|
| `early VARIABLE FIRST SECOND` | FIRST reads the variable before SECOND writes it. They may be the same initializer. |
| `order VARIABLE FIRST SECOND` | The two are order-sensitive over it, so long as FIRST runs before SECOND, under any rename. |
| `any-order VARIABLE` | So are any two steps, in either order, that both have it under `writes` in the timeline. |

Only `early` accepts an early read, and it accepts no pair.

VARIABLE is the import path, a dot and the name, which is what `--suggest` prints. Or it's the short
name, which has the name that the package's files declare in place of the path, as in
`registry.plugins` or `http.DefaultClient`. Either covers every part that the report names through
that variable, and one list may mix them. **A short name that two variables in the report share
accepts nothing,** so use their import paths, as the report does then. But a word that's also a long
name, as the standard library's `flag.Usage` is, means that variable alone, even if the report
doesn't name it. So a library that's only mentioned can block a short name, and in `module app`, an
`app.Mode` that's copied from the report may accept the main package's `Mode` instead.

**An entry covers a whole variable,** though you may have checked just one field. `any-order` on a
registry also accepts two files that overwrite one of its settings, even one that was fetched from
it.

A step is its file, a colon, and either `init` or its variables joined by commas. In a file's name,
each byte of white space, a control character or `%` is written as `%` and two capital hex digits,
as in `a%20copy.go:init`, and so is a `#` that would begin the word. A VARIABLE is written the same
way, but keeps its `%`.

**An entry covers all the steps that share a name:** every `init` function in one file, and every
`var _` in one file. So it also accepts a new one there, or two of them that have swapped. In the
same way, a package's variables that are called `_` count as one VARIABLE.

Entries have no numbers, so they still hold when code moves up or down. But splitting or joining
lines can change the findings themselves, since the calls of a function from one line count as one.
After `a = build(); b = build()`, what `b` points at is named through `a`, until that line is split.

With `--accept`, the report ends with `Entries that accept nothing`, which gives their lines. Those
don't change the exit code, since one list may serve several programs and sets of tags. A short name
is looked up in each program, so `main.screen` covers the `screen` of every one of them. A line that
isn't an entry is refused, and the message gives it as `LIST:NUMBER`.

## What it sees
It follows the module's own code through calls, pointers, interfaces, function values and generics.
It takes every branch, so a finding says what *may* happen. It tells a struct's fields apart, but
not the entries of a map or a slice, so an array of `sync.Once` counts as one. So do two objects
that one step gets from a constructor whose helper makes them. In the module's own code, it misses:
- two appends that overwrite each other in the same spare room, since it doesn't know capacities
- reads and writes of a `//go:embed` variable's bytes
- a read in the index of an append between two struct keys, as in `m[K{1}] = append(m[K{n}], x)`
- an early read by `/=` or the like before a `+=`, since both count as additions
- a call through an interface type that a generic function spells out with its type parameters

The order is that of Go's specification and type checker. A built program can start its packages in
another order, as around one that has only constants, which can hide an early read. It can also wait
for a variable that a generic type's method reads, which makes a false alarm. Two packages that set
one variable are never listed as a pair, though their folders' names decide which wins.

## Calls of libraries
Other modules and the standard library aren't read. A call of theirs is judged by its name
(golang/lower/habits.go), so `json.Unmarshal` writes its target and `http.HandleFunc` doesn't call
its handler.
- **A call through a library's interface or function variable** is judged as a direct one, by the
  method's or the variable's name. What's behind the interface is the library's own state, so two
  files that only log through it aren't a pair.
- **A dependency's decoder,** whose name begins with Decode or Unmarshal, only reads its first
  argument, unless that's a pointer, and writes the others. So it misses the read in
  `Decode(&defaults, &config)`, and reports a write there. It misses the write if the first argument
  is a target that isn't a pointer, as in `decoder.Decode(myMap)` or `Decode(dst, src)` with slices.
- **What a library puts in an interface** is followed through type assertions, so a decoded
  `map[string]any` is seen at any depth. What separate steps decode stays apart, and so do a
  struct's fields. From the fourth `any` down, the levels count as one.
- **What your callback or method returns** to a library may come back in that call's results.

It can miss:
- state that a library keeps to itself, such as environment variables, files, a `hash.Hash` and the
  flags that `flag.Parse` fills in
- a write that the name doesn't suggest: by a dependency to the map or slice that it's given,
  through a `bufio.Writer` or a piece from `slices.Chunk`, by `strconv.AppendInt` or
  `subtle.XORBytes`, or to the remainder of `big.Int.QuoRem`
- new maps, lists and interfaces that a dependency puts behind a pointer, unless it's a decoder
- a library's read or write through a type that a generic function declares
- a callback that a dependency calls at once, if it's variadic, passed as `any` or in a struct, and
  the function behind `http.HandlerFunc`'s ServeHTTP
- a call that a library makes later, as of a template's functions, a logger's writer or a
  `sync.Pool`'s New, or of a method that it looks for, such as Unwrap. Those for printing, encoding
  and decoding are followed.
- a getter or a setter that it takes for an addition, as it does an atomic Store or Swap, and a
  getter with a key, such as `settings.Int("level")`
- a pointer to one of C's types, and a method of a type that's defined as one, behind an interface
- a pointer or an interface that comes back through `unsafe`, `reflect`, C, or a library's own
  structure, such as a `context.Context`, a `list.Element`, a channel or a `sync.Pool`, or from
  `errors.As` or `iter.Pull`. That includes the methods of your own types that gob decodes into an
  interface.

## When two steps run the same code
Running the same read and the same write excuses the read only when it happens inside a call of one
function that both steps call, that call may itself make the write, and the later step makes that
write only inside calls of the same function. So a Register function that checks for duplicates
stays quiet, and so does a getter that fills in its value on first use, until a later step calls the
setter too. Any other read is judged as usual, and is printed with the calls that lead to it. Its
write is printed with the shortest chain of calls outside the functions that would have excused it.
Once a getter has lost its excuse that way, a helper that only makes the write through the callbacks
that it's given doesn't excuse the read either, though the setter goes through it too.

This rule can still miss a value that's copied too early:
- **The shared function both copies and writes,** as when both steps call a `Setup` that keeps the
  model and sets the brightness. Every branch and callback counts, so the same goes for one function
  that gets or sets by a flag, and for a `withLock` to which each step passes a callback of its own
  that does both.
- **A call only seems able to make the write.** Within a step, the calls of a function from one
  line count as one, unless they pass different callbacks: functions, or values in an interface
  with one method. Those are told apart through any number of helpers and wrappers. But a getter can
  seem to write if the step calls the setter too, and:
  - both pass *pointers* to one helper, which passes them on to another.
  - their callbacks get to the helper *through a pointer* that isn't followed. That's one in a
    package variable such as a queue, in a library, in an interface with several methods, or more
    than two pointers, slices or maps down. It's also one that's put in place through a second
    pointer, and any after a step has passed 2,000 arguments that point at callbacks.
  - their callbacks both wrap a third, which *recursion* or other helpers have handed to them in
    more than four different wrappings.

## When two files share a `sync.Once`
Two steps that would make the same write under one Once aren't listed as a pair, unless its work
reads a parameter or a local variable of the function that calls `Do`. The variable through which
the Once is reached, as in `s.once.Do`, doesn't count. The values aren't compared.
- **It misses** a value that gets to the work in another way: inside that very variable, in a
  function that's made elsewhere, as in `once.Do(setter(n))` or a helper that only passes its
  callback to `Do`, or when `Do` is called through an interface or a function value. It also misses
  a `once.Do(func() {})` that keeps another file's getter from filling in its value.
- **It needlessly lists** two files that pass the same value, a getter whose work reads a context, a
  logger or a key that doesn't change the result, and work that reads back a variable such as `err`
  that it has just set.

## What's proved, and what's tested
The proofs start from the packages that were read, what the Go side says of them, and the reads,
writes and calls that were found for each step. Finding those is only tested, so exit code 0 doesn't
prove that a program has no early read. The proofs cover the runs that don't panic.

Proved:
- **Packages.** Each is analyzed just once, after those that it imports, and otherwise by path.
  Ordering them fails only if no order would do. That's the order in Go's specification, and a built
  program can depart from it.
- **The timeline** has each package's variables in just the type checker's order, and then its
  `init` functions. It's printed that way, with each step's number, name and position.
- **Each early read** comes with a write to the same memory, in a later step or at the end of the
  reading initializer. That write is in the first step that the printed read misses, of those that
  aren't accepted.
- **No early read is left out.** A step that reads something before such a write is reported, once
  for each name, unless both steps only add to it, a `sync.Once` settles it, the list accepts it or
  shared code excuses it. That excuse needs the later step to make the write only inside a function
  that both steps call. Finding which calls do a read or a write, or may make one, is only tested.
- **Pairs of files.** Two steps are called order-sensitive only if one writes something that the
  other reads or writes. The listed rename swaps them, by Go's rule as src/go_order.stet states it.
- **No pair of steps is left out,** if they're order-sensitive, in one package, and renaming one
  file would swap them. The exceptions are a pair that's accepted, and a write that both would make
  on the same line, under one `sync.Once` whose work wasn't found to read a variable of its caller.
  Finding those variables is only tested. A pair gets just one of the renames that would swap it, so
  a file that isn't listed may still be unsafe to rename.
- **The report** prints every early read, and under each listed rename, one pair of steps for each
  variable. It leaves out what's accepted. Each of those lines has the right step, name and
  position. No name or entry can put an ASCII control character in the report.
- **A finding is accepted** just when an entry of its kind has its variable and its two steps, in
  their order, or it's a pair whose variable has `any-order` and is under both steps' `writes`. An
  entry's words come from the names of files and variables, and not from any number. Reading the
  list, spelling the words, what's under `writes`, and that both steps of a finding name one
  variable, are only tested.
- **Names.** A short name stands for a variable in the report just when no other variable there has
  it, and it's no variable's long name. Two variables in the report's findings never print alike,
  unless they have the same import path and name. For both rules, finding which variables the report
  names is only tested. So is printing the short name where there's no clash.
- **Suggestions** have an entry for each early read and each pair that isn't accepted. An early read
  counts with every write that it would be reported for, and not just the first. No suggestion is
  for a finding that's already accepted, by either name.
- **An entry that accepts a finding** isn't among those that accept nothing, whichever name it uses.
  Printing those entries, and printing the suggestions, are only tested.
- **The exit code** is 0 just when the report has no findings left, with or without `--suggest`. If
  the list is refused, or loading or type-checking fails, there's no report and the code is 2.

Only tested:
- Loading and the Go side, which includes the order of files and what each variable waits for.
  Renames of initializers in random packages are compared with the type checker.
- Finding each step's reads and writes, and the `reads` and `writes` lines of the timeline. Random
  programs of linked nodes are run on a plain heap, to see that no shared node is overlooked.
- What a library's calls do. About a hundred calls of the standard library are compared with Go, and
  so are 600 early reads and near misses around decoders, interfaces and callbacks' results. Calls
  through interfaces and variables are compared with direct ones.
- That a long table's memory grows in step with it, and that it loses no finding. Random programs
  are analyzed with and without the shortcut for it, and have to give the same clashes and excuses.
- That an excused read stays quiet, and the calls that are printed for the rest. Random programs
  whose steps share functions are compared with a slow model.
- Telling callbacks apart, and that a helper doesn't take over a getter's excuse. A getter's and a
  setter's callbacks are passed through random chains of helpers.
- That a type error which doesn't involve C is refused in a package that uses cgo.
- That a rename and its variables are printed only once, and that a `sync.Once` keeps two files
  from being listed.
- That adding the suggestions gives exit code 0, even after lines and steps get other numbers, that
  they have nothing needless, and that each entry which accepts nothing is listed. Random lists and
  programs, with both kinds of name and two packages that share one, are compared with a slow model.
- All of it together. Random modules with several packages, fields, pointers, maps and slices are
  built and run with Go, under each rename. The timeline, each early read, each pair of files
  and the suggestions have to match what really happened.

Checked at run time: the program panics if the `init` functions that it compares aren't in the
order of their files, or if its own order for two initializers disagrees with the type checker's.

Go's compiler (cmd/compile, with 740 steps) takes about 5 seconds. The list of pairs grows
quadratically, so 300 files that all add to one registry give 44,850 of them. A chain of 1,000
variables that each wait for the last and add to one registry takes about 20 seconds. A helper
is followed once for each callback that it's given, in each of its wrappings, so 400 callbacks that
all go through 100 helpers, ten of which wrap them in two ways, take about 30 seconds. Suggestions
grow quadratically too: 2,000 steps that each read and set one variable give two million, and a run
with that list takes 3 seconds and 1 GB.

A table that one step builds, with a call on each line, takes about a second and 80 MB for a tree of
1,000 nodes, or 200 MB for 8,000 flat entries. There's no size at which fewer objects are told
apart. But initializers that share a registry are slow. 400 files that each register, and read a
list of all their variables, take three minutes. 8,000 variables in 40 files that each put a new
pointer in one map take two minutes and 14 GB.

## The code
| Where | What it does |
|-|-|
| src/sources, gomod | Find and read the packages |
| src/golang, golang/ | Check them in Go, and reduce them to the instructions of src/code |
| src/timeline | Put the steps in order |
| src/solver, callbacks, bundles, memory, effects | Follow pointers, to find what each step reads and writes |
| src/early, excuses, conflicts, renames, replay | Find early reads and pairs of files |
| src/entries, short_names, checklist | Read the list, and decide what it accepts |
| src/report, labels, uses | Print the results |
| src/go_order, wording, proofs/ | State rules for the claims, and hold their lemmas |
