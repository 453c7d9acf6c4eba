# Notes

## Open questions
- **What does "reads" or "writes" mean for code that isn't run?** The spec says "may", so a step
  counts as doing whatever any of its branches would do. A finding can therefore be harmless.
- **Which order, where Go's compiler departs from the official one?** The compiler fills in
  constant values before startup, and its linker passes over packages that have nothing to run.
  The spec asks for the official order, so that is the one shown.

## Rules that must always hold
1. The timeline shows each package's variables in the type checker's order, with none left out.
2. A package starts after those that it imports, and its `init` functions run after its variables.
3. Two steps are called order-sensitive only if one may write something that the other reads or
   writes.
4. Every early read names a write that really comes later, to the thing that was read.
5. A read isn't overlooked because it's behind an interface call, a function value or a pointer.
6. Two files are listed only if renaming one of them really would swap two order-sensitive steps.
7. Code that can't be loaded is refused, and never reported as fine.

## Other rules
- Only the module's own packages are in the timeline. A variable with no initializer isn't a step.
- Test files are left out, and so is all that `main` does.
- Files that use cgo come after a package's other files, as they do for the go command.
- A goroutine or a deferred call counts as part of the step that starts it.
- A read is early even if it got a value, so long as a later step writes another.
- A step has one early read for each name, with the first write that it misses.
- Steps that both only add to a value (`n++`, `append`, one shared Register function) aren't early
  reads of each other, though they're order-sensitive. An addition that's later overwritten is one.
- What a `sync.Once` writes isn't held against a step that goes through the same Once.
- Only one file is renamed at a time. Two order-sensitive steps are listed under one rename that
  would swap them, which may be of files that they only wait for.
- Under one rename, each variable is shown once, however many steps use it.
