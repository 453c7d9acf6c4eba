# Notes

## Open questions
- **What does "reads" or "writes" mean for code that isn't run?** The spec says "may", so a step
  counts as doing whatever any of its branches would do. A finding can therefore be harmless.
- **Which order, where Go's compiler departs from the official one?** The compiler fills in
  constant values before startup, and its linker passes over packages that have nothing to run.
  The spec asks for the official order, so that is the one shown.

## Rules that must always hold
1. The timeline shows each package's variables in the type checker's order, with none left out.
2. A package starts after those that it imports, and its `init` functions run after its variables.
3. Two steps are called order-sensitive only if one may write something that the other reads or
   writes.
4. Every early read names a write that really comes later, to the thing that was read.
5. A read isn't overlooked because it's behind an interface call, a function value or a pointer.
6. Two files are listed only if renaming one of them really would swap two order-sensitive steps.
7. Code that can't be loaded is refused, and never reported as fine.
