# Startup Order Explainer

A Go program can start with the wrong values just because somebody renamed a file. This command
prints the order in which a program starts, and finds the places where that order matters. It reads
the code with Go's own parser and type checker, and never runs it.

- A **step** is a package variable's initializer, or an `init` function, in one of your module's own
  packages. The timeline lists the steps in order, and leaves out tests and all that `main` does.
- An **early read** happens when a step reads something that a later step writes, so that it gets a
  blank or an old value. An initializer can also read its own variable before it has set it.
- Two steps are an **order-sensitive pair** if one may write something that the other reads or
  writes. The report lists such a pair if renaming one file would swap the two.

## Building and running it
You need Stet, Go 1.23 or later, and a C compiler. These commands build the program, and run it on
the small settings service in example/:

    stet build
    tmp/main example

```text
Timeline
  package example.com/settings
    1. var device (main.go:10)
    2. var banner (main.go:11)
         reads main.device
         reads, behind an interface call, main.model
    3. var model (main.go:12)
    4. func init (apply.go:6)
         reads main.defaults
         writes main.current
    5. func init (defaults.go:7)
         writes main.defaults

Early reads
  main.model
    step 2, var banner (main.go:11), reads main.model at main.go:8, in main.laptop.Name, behind the interface call at main.go:11
    step 3, var model (main.go:12), writes main.model at main.go:12
  main.defaults
    step 4, func init (apply.go:6), reads main.defaults at apply.go:6
    step 5, func init (defaults.go:7), writes main.defaults.Brightness at defaults.go:7

Files whose names decide the outcome
  apply.go and defaults.go: if apply.go sorted just after defaults.go, these order-sensitive steps would swap
    step 4, func init (apply.go:6), reads main.defaults at apply.go:6
    step 5, func init (defaults.go:7), writes main.defaults.Brightness at defaults.go:7
```

The service has two bugs. The banner reads the model before it's set, through an interface call that
Go's order doesn't consider. And apply.go copies the defaults before defaults.go fills them in, only
because its name sorts first.

For your own code, give the folder with go.mod as MODULE. If the program is in a folder below that,
such as cmd/server, give that as PACKAGE. If you move tmp/main, keep tmp/main.foreign beside it.

    tmp/main [--tags TAGS] [--accept LIST] [--suggest] MODULE [PACKAGE]

The exit code is 0 if nothing was found or it's all accepted, 1 if anything else was found, and 2 if
the code or the list can't be loaded.

## Gating a build with a list
A healthy program has harmless findings, such as commands that register themselves. To start a list
of them, have `--suggest` print an entry for each finding, in place of the report:

    tmp/main --suggest example > accepted.txt

Check each entry against the report, delete those that are bugs, and commit the file. Then run this
in every build. It leaves out what's accepted, and exits with 1 if there's anything else:

    tmp/main --accept accepted.txt example

When you've checked a new finding, add its entry. With both options, the command prints just the
entries that the list lacks. A list has one entry on each line, and a word that begins with `#`
starts a comment:

    early example.com/app/config.Current config/load.go:low,high main.go:init  # the old level
    order example.com/app.names a.go:disk b.go:wifi
    any-order registry.plugins

| Entry | What it accepts |
|-|-|
| `early VARIABLE FIRST SECOND` | FIRST reads the variable before SECOND writes it. They may be the same initializer. |
| `order VARIABLE FIRST SECOND` | The two are order-sensitive over it, so long as FIRST runs before SECOND, under any rename. |
| `any-order VARIABLE` | So are any two steps, in either order, that both have it under `writes` in the timeline. |

Only `early` accepts an early read, and it accepts no pair. Write a step as its file, a colon, and
either `init` or its variables joined by commas. Write a variable as its import path, a dot and its
name, as `--suggest` does, or by its short name, such as `registry.plugins`.

## What's proved, and what's tested
Loading the code and finding what each step reads, writes and calls are only tested, so **exit code
0 doesn't prove that a program has no early read.** The proofs start from what was found, and cover
the runs that don't panic. They show that:
- The timeline has each package's variables in the type checker's order, and then its `init`
  functions.
- Each early read comes with a later write to the same memory, and two steps are called
  order-sensitive only if one writes something that the other reads or writes.
- A step that reads something too early is reported, unless both steps only add to it, a `sync.Once`
  settles it, shared code excuses it or the list accepts it.
- An order-sensitive pair in one package is found if renaming one file would swap it, unless a
  `sync.Once` settles it. The report shows a pair for each rename and variable, of those that
  aren't accepted.
- An entry accepts only the findings that it names, and the exit code of a report is 0 just when no
  finding is left. Reading the list is only tested.

The tests compare random modules and calls of libraries with Go's real runs, and random programs and
lists with slow models. There's [more about both](#more-about-the-proofs-and-tests) below.

## Limits and fine points
Those that you're likeliest to meet come first.

### A finding says what may happen
The analysis follows the module's own code through calls, pointers, interfaces, function values and
generics, and it takes every branch. It tells a struct's fields apart, but not the entries of a map
or a slice, so an array of `sync.Once` counts as one. So do two objects that one step gets from a
constructor whose helper makes them.

A pair gets just one of the renames that would swap it, so a file that isn't listed may still be
unsafe to rename. Two packages that set one variable are never listed as a pair, though their
folders' names decide which wins.

The order is that of Go's specification and type checker. A built program can start its packages in
another order, as around one that has only constants, which can hide an early read. It can also wait
for a variable that a generic type's method reads, which makes a false alarm.

### Where the code has to be
The command finds the standard library in GOROOT, or else where Go's installer puts it. Dependencies
have to be in vendor/, in the module cache or in a replacement inside MODULE, and go.work is
ignored. GOOS, GOARCH, CGO_ENABLED, GOMODCACHE and GOPATH work as usual, if they're set in the
environment, but GOPATH has to be one folder. It understands Go up to the version that built it.

### What an entry covers
**An entry covers a whole variable,** with every part that the report names through it, though you
may have checked just one field. `any-order` on a registry also accepts two files that overwrite one
of its settings, even one that was fetched from it.

**An entry covers all the steps that share a name,** which are all the `init` functions in one file,
or every `var _` in one file. So it also accepts a new one there, or two of them that have swapped.
In the same way, a package's variables that are called `_` count as one VARIABLE.

Entries have no numbers, so they still hold when code moves up or down. But splitting or joining
lines can change the findings themselves, since the calls of a function from one line count as one.
After `a = build(); b = build()`, what `b` points at is named through `a`, until that line is split.

With `--accept`, the report ends with `Entries that accept nothing`, which gives their lines. Those
don't change the exit code, since one list may serve several programs and sets of tags. A line that
isn't an entry is refused, and the message gives it as `LIST:NUMBER`.

`--suggest` includes the findings that the report would only show once others were accepted. It has
the report's exit code, so that's 1 whenever it prints something. If you append its output with
`>>`, the list has to end with a newline.

### Calls of libraries
A library is the standard library or a dependency, and its code isn't read. A call of one is judged
by its name (golang/lower/habits.go), so `json.Unmarshal` writes its target and `http.HandleFunc`
doesn't call its handler.
- **A call through a library's interface or function variable** is judged as a direct one, by the
  method's or the variable's name. What's behind the interface is the library's own state, so two
  files that only log through it aren't a pair.
- **A dependency's decoder,** whose name begins with Decode or Unmarshal, only reads its first
  argument, unless that's a pointer, and writes the others. So it misses the read in
  `Decode(&defaults, &config)`, and reports a write there. It misses the write if the first argument
  is a target that isn't a pointer, as in `decoder.Decode(myMap)` or `Decode(dst, src)` with slices.
- **What a library puts in an interface** is followed through type assertions, so a decoded
  `map[string]any` is seen at any depth. What separate steps decode stays apart, and so do a
  struct's fields. From the fourth `any` down, the levels count as one.
- **What your callback or method returns** to a library may come back in that call's results.

Around a library, the analysis can miss:
- state that a library keeps to itself, such as environment variables, files, a `hash.Hash` and the
  flags that `flag.Parse` fills in
- a write that the name doesn't suggest: by a dependency to the map or slice that it's given,
  through a `bufio.Writer` or a piece from `slices.Chunk`, by `strconv.AppendInt` or
  `subtle.XORBytes`, or to the remainder of `big.Int.QuoRem`
- new maps, lists and interfaces that a dependency puts behind a pointer, unless it's a decoder
- a library's read or write through a type that a generic function declares
- a callback that a dependency calls at once, if it's variadic, passed as `any` or in a struct, and
  the function behind `http.HandlerFunc`'s ServeHTTP
- a call that a library makes later, as of a template's functions, a logger's writer or a
  `sync.Pool`'s New, or of a method that it looks for, such as Unwrap. Those for printing, encoding
  and decoding are followed.
- a getter or a setter that it takes for an addition, as it does an atomic Store or Swap, and a
  getter with a key, such as `settings.Int("level")`
- a pointer to one of C's types, and a method of a type that's defined as one, behind an interface
- a pointer or an interface that comes back through `unsafe`, `reflect`, C, or a library's own
  structure, such as a `context.Context`, a `list.Element`, a channel or a `sync.Pool`, or from
  `errors.As` or `iter.Pull`. That includes the methods of your own types that gob decodes into an
  interface.

### When two steps run the same code
Two steps that run the same read and the same write may only be taking turns. So a Register function
that checks for duplicates stays quiet, and so does a getter that fills in its value on first use,
until a later step calls the setter too. Shared code excuses a read only if all of these hold:
- The read happens inside a call of one function that both steps call.
- That call may itself make the write.
- The later step makes that write only inside calls of the same function.

Once a getter has lost its excuse to a setter, a helper that only makes the write through the
callbacks that it's given doesn't excuse the read either, though the setter goes through it too.

Any other read is judged as usual, and is printed with the calls that lead to it. Its write is
printed with the shortest chain of calls outside the functions that would have excused it.

This rule can still miss a value that's copied too early:
- **The shared function both copies and writes,** as when both steps call a `Setup` that keeps the
  model and sets the brightness. Every branch and callback counts, so the same goes for one function
  that gets or sets by a flag, and for a `withLock` to which each step passes a callback of its own
  that does both.
- **A call only seems able to make the write.** Within a step, the calls of a function from one
  line count as one, unless they pass different callbacks: functions, or values in an interface
  with one method. Those are told apart through any number of helpers and wrappers. But a getter can
  seem to write if the step calls the setter too, and:
  - both pass *pointers* to one helper, which passes them on to another.
  - their callbacks get to the helper *through a pointer* that isn't followed. That's one in a
    package variable such as a queue, in a library, in an interface with several methods, or more
    than two pointers, slices or maps down. It's also one that's put in place through a second
    pointer, and any after a step has passed 2,000 arguments that point at callbacks.
  - their callbacks both wrap a third, which *recursion* or other helpers have handed to them in
    more than four different wrappings.

### When two files share a `sync.Once`
Two steps that would make the same write under one Once aren't listed as a pair, unless its work
reads a parameter or a local variable of the function that calls `Do`. The variable through which
the Once is reached, as in `s.once.Do`, doesn't count. The values aren't compared.
- **It misses** a value that gets to the work in another way: inside that very variable, in a
  function that's made elsewhere, as in `once.Do(setter(n))` or a helper that only passes its
  callback to `Do`, or when `Do` is called through an interface or a function value. It also misses
  a `once.Do(func() {})` that keeps another file's getter from filling in its value.
- **It needlessly lists** two files that pass the same value, a getter whose work reads a context, a
  logger or a key that doesn't change the result, and work that reads back a variable such as `err`
  that it has just set.

### Short names and namesakes
A short name has the name that the package's files declare, in place of the import path, as in
`http.DefaultClient`. The report prints variables that way, unless it would print two alike. Each
then gets its import path, as in `example.com/app/disk/config.Limit`.

One list may mix both kinds of name. A short name is looked up in each program that the list is used
for, so `main.screen` covers the `screen` of every one of them.

**A short name that two variables share accepts nothing,** so use their import paths. That goes by
the variables that the report would name with no list, so one entry never changes what another
means. A namesake whose only finding is accepted still blocks the short name, though the report no
longer prints it, and gives the other variable no path.

A word that's also a long name, as the standard library's `flag.Usage` is, means that variable
alone, even if the report doesn't name it. So a library that's only mentioned can block a short
name, and in `module app`, an `app.Mode` that's copied from the report may accept the main package's
`Mode` instead.

### Time and memory
Go's compiler (cmd/compile, with 740 steps) takes about 5 seconds. Some shapes of program cost more:
- The list of pairs grows quadratically, so 300 files that all add to one registry give 44,850.
- Suggestions grow quadratically too. 2,000 steps that each read and set one variable give two
  million, and a run with that list takes 3 seconds and 1 GB.
- Initializers that share a registry are slow. A chain of 1,000 variables that each wait for the
  last and add to one registry takes about 20 seconds. 400 files that each register, and read a list
  of all their variables, take three minutes. 8,000 variables in 40 files that each put a new
  pointer in one map take two minutes and 14 GB.
- A helper is followed once for each callback that it's given, in each of its wrappings. So 400
  callbacks that all go through 100 helpers, ten of which wrap them in two ways, take about 30
  seconds.
- A table that one step builds, with a call on each line, takes about a second and 80 MB for a tree
  of 1,000 nodes, or 200 MB for 8,000 flat entries. There's no size at which fewer objects are told
  apart.

### What it misses in your own code
Even in the module's own code, the analysis misses:
- two appends that overwrite each other in the same spare room, since it doesn't know capacities
- reads and writes of a `//go:embed` variable's bytes
- a read in the index of an append between two struct keys, as in `m[K{1}] = append(m[K{n}], x)`
- an early read by `/=` or the like before a `+=`, since both count as additions
- a call through an interface type that a generic function spells out with its type parameters

### Code that's wrongly refused or let through
C's headers aren't read, and the standard library is loaded without cgo. So a field of a
`type T C.S` is refused, and so is `cgo.Incomplete`, though both are valid. Three more kinds of
valid module are refused: one that needs a dependency which its go.mod doesn't list, as before Go
1.17, one with a source file that links to another folder, and one with a replacement whose folder
has a space or a `(` in its name.

A type error that involves C can pass, as in an operation or a call that has a C value in it. So
does code that's too new for go.mod's version of Go. Any other type error is refused.

### Odd characters in an entry
In a file's name, each byte of white space, a control character or `%` is written as `%` and two
capital hex digits, as in `a%20copy.go:init`, and so is a `#` that would begin the word. A VARIABLE
is written the same way, but keeps its `%`.

### More about the proofs and tests
The proofs take the packages that were read, and what the Go side says of them, as given. They also
show these:
- **Packages.** Each is analyzed just once, after those that it imports, and otherwise by path.
  Ordering them fails only if no order would do.
- **Early reads.** A step has one for each name. Its write is in the first step that the printed
  read misses, of those that aren't accepted. An excuse needs the later step to make the write only
  inside a function that both steps call.
- **Pairs.** The listed rename swaps them, by Go's rule as src/go_order.stet states it. A Once only
  settles a write that both would make on the same line, and only if its work wasn't found to read a
  variable of its caller.
- **The report** prints every step, and every early read that isn't accepted. Those lines, and those
  of the pairs, have the right step, name and position. No name or entry can put an ASCII control
  character in it.
- **A finding is accepted** just when an entry of its kind has its variable and its two steps, in
  their order, or it's a pair whose variable has `any-order` and is under both steps' `writes`. An
  entry's words come from the names of files and variables, and not from any number. An entry that
  accepts a finding, by either name, isn't among those that accept nothing.
- **Names.** Of the variables that the report would name with no list, a short name stands for one
  just when no other has it, and it's no variable's long name. Two variables in the report's
  findings never print alike, unless they have the same import path and name.
- **Suggestions** have an entry for each pair that isn't accepted, and for each write that an early
  read would be reported for. None is for a finding that's already accepted, by either name.
- **The exit code** is the same with `--suggest`. If the list is refused, or loading or
  type-checking fails, there's no report and the code is 2.

These are only tested:
- **The Go side** finds the order of files, what each variable waits for and what a Once's work
  reads. It refuses a type error that doesn't involve C, even in a package that uses cgo. Renames of
  initializers in random packages are compared with the type checker.
- **Each step's reads and writes** are found, along with the calls that may make them, and the
  timeline lists them. Random programs of linked nodes are run on a plain heap, to see that no
  shared node is overlooked.
- **Libraries' calls** are compared with Go, for about a hundred calls of the standard library, and
  600 early reads and near misses around decoders, interfaces and callbacks' results. Calls through
  interfaces and variables are compared with direct ones.
- **A long table's memory** grows in step with it. Random programs have to give the same clashes and
  excuses with and without the shortcut for it.
- **An excused read** stays quiet, and the rest are printed with the right calls, as a slow model
  finds them. Callbacks are told apart through random chains of helpers, and no helper takes over a
  getter's excuse.
- **The report** prints a rename and its variables only once, and leaves out a pair that a Once
  settles. Both steps of a finding name one variable. The variables that it names are found, and
  have their short names where there's no clash.
- **Entries** are read, spelled and printed correctly. The suggestions have nothing needless, and
  adding them gives exit code 0, even after lines and steps get other numbers. Each entry that
  accepts nothing is listed. The slow model for these has both kinds of name, and namesakes.
- **Whole modules** with several packages, fields, pointers, maps and slices are drawn at random,
  and run with Go under each rename. The timeline, the early reads, the pairs and the suggestions
  have to match what really happened.

Two things are checked at run time. The program panics if the `init` functions that it compares
aren't in the order of their files, or if its own order for two initializers disagrees with the type
checker's.

## The code
| Where | What it does |
|-|-|
| src/sources, gomod | Find and read the packages |
| src/golang, golang/ | Check them in Go, and reduce them to the instructions of src/code |
| src/timeline | Put the steps in order |
| src/solver, callbacks, bundles, memory | Follow pointers and calls through each step |
| src/effects, summaries, onces, events | Keep what each step reads, writes and calls |
| src/misses, excuses, early | Decide what's an early read, and gather those |
| src/conflicts, renames, replay | Find the pairs of files |
| src/entries, short_names, checklist | Read the list, and decide what it accepts |
| src/report, labels, uses, routes | Print the results |
| src/go_order, wording, proofs/ | State rules for the claims, and hold their lemmas |
| src/*.tests | Test against a simulated disk, with the shared helpers.tests and stubs.tests |
| test/ | Run the built program on large inputs and the real standard library, and compare it with Go |

`stet prove --thorough` checks the claims, and `stet test --thorough --scripts` runs all the tests.
NOTES.md has the rules that a change has to keep.
