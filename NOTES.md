# Notes

## Open questions
- Is the write in `rand.Reader.Read(key[:])` "behind an interface call"? A method really is called
  through an interface, but the call is to be judged as a direct one. It's printed as a plain write,
  since the argument is in plain sight and it's the library itself that writes it.

## Rules that must always hold
The limits that README.md gives are the only exceptions.

1. The timeline shows each package's variables in the type checker's order, with none left out.
2. A package starts once, after those that it imports, and its `init` functions run after its
   variables.
3. Two steps are called order-sensitive only if one may write something that the other reads or
   writes.
4. Every early read names a write that really comes later, to the thing that was read.
5. A read in the module's own code isn't overlooked because it's behind an interface call, a
   function value or a pointer. A library's own state isn't followed.
6. Two files are listed only if renaming one of them really would swap two order-sensitive steps,
   and each variable of two steps that a rename would swap is listed under such a rename, unless
   it's accepted for them.
7. Code that can't be loaded is refused, and never reported as fine. That includes each type error
   that doesn't involve C, whatever its words, except that go.mod's version of Go isn't checked.
8. A step that copies a value before a later step writes it is reported, whatever other getters and
   setters the two call, whatever helpers pass their callbacks along, and even if the getter fills
   in a default. Running the same code excuses a read only inside a call of one function that both
   steps call, where that call may itself make the write, and the later step makes it only inside
   calls of that function. Pointers and recursion can still make a getter's call seem to write:
   when helpers pass on pointers, or callbacks behind pointers that aren't followed, or when getter
   and setter are both handed one callback in over four wrappings. README.md has the details.
9. Steps that only register themselves through one function, or only call one getter that fills in
   its value, aren't early reads of each other.
10. Two different variables never print alike in one report.
11. An entry of the `--accept` list hides only what it names. Any other finding still gives exit
    code 1, be it a new reader, a later write or two accepted steps that have swapped. An entry
    names a whole variable. A short name never stands for two variables at once.
12. Adding what `--suggest` prints to the list always gives exit code 0.
13. An edit that only changes line numbers or step numbers leaves accepted findings accepted. Splitting
    or joining lines is more than that, and may call for a new entry.
14. `--suggest` never prints an entry for a finding that's already accepted, by a short name or a
    long one.
15. An entry that accepts a finding is never listed as accepting nothing, whichever name it uses.
16. An early read in the module's own code is reported, even if the value came from a decoder, or
    came back from the module's callback in a library's result. Settings that separate steps decode
    stay apart.
17. A library's call treats its arguments alike, whether it's direct or through an interface. What's
    behind that interface is the library's own state.
18. Files that only decode the same bytes into separate variables aren't order-sensitive.
19. No finding is lost because a table is long.

## Other rules
- The official order is the one shown, even where Go's compiler or linker departs from it.
- Only the module's own packages are in the timeline. A variable with no initializer isn't a step.
- Test files are left out, and so is all that `main` does.
- Files that use cgo come after a package's other files, as they do for the go command.
- A goroutine or a deferred call counts as part of the step that starts it.
- A read is early even if it got a value, so long as a later step writes another.
- An initializer writes its variables last, so its own hidden read of one is early. Nothing else
  within a step is put in order.
- A step has one early read for each name, with the first write that this read misses and that
  isn't accepted.
- Steps that both only add to a value (`n++`, `append`) aren't early reads of each other, though
  they're order-sensitive. An addition that's later overwritten is one.
- Sending and receiving count as adding to a channel. A receive reads it too, unless it stands alone.
- A library's method that takes nothing and returns data is a getter, unless it has a name like Next
  or Pop. Other methods that aren't known by name count as adding to their receiver.
- What a library itself reads or writes is never "behind an interface call", even if it was given
  as `any`. What happens in a method that a library calls, such as String, is.
- A decoder's method changes its receiver, unless its first two parameters are `[]byte` and an
  interface. If its only parameter is variadic, each argument is judged as a first one.
- An interface that a library fills may hold any type that the module asserts. From a decoder that's
  any map or list, or any type at all if the program has encoding/gob. Otherwise it's any type that
  isn't the module's own. Containers and generic helpers add nothing to what they're given.
- A library's function in a struct's field is judged by the field's name. One that a library returns
  has no name, whatever variable the module puts it in. An unknown function is judged as one of a
  dependency's whose name says nothing.
- What a callback or a method returns to a library may be anywhere in that call's results where its
  type fits. The results' own methods may hand it out too, and so may that call to its callbacks.
- The parts of a C value aren't told apart. A C function counts as adding to what it's pointed at.
- Appending to a slice that was shortened, as by `s[:0]`, writes the longer one's elements.
- A read that the later step doesn't make too is never excused as shared code, even in a callback.
- An early read's write is printed with the fewest calls that avoid each function that would have
  excused the printed read, even if there is no such function. If every way to the write goes
  through one of them, or there's a tie, it gets the calls that were found first. A lock helper
  that the later step always writes inside isn't counted among them.
- Steps that register through different functions don't excuse each other, unless a function that
  both call, such as a lock helper, is around the check and the write.
- The instances of a generic function count as one function that both steps call.
- A step that goes through a `sync.Once` doesn't read what that Once writes too early. Such a write
  doesn't count as one that the calls around the Once may make. It leaves two steps order-sensitive
  unless both would make it, on the same line, and the Once's work reads no parameter or local
  variable of the function that calls `Do`, other than the one through which the Once is reached.
- For that rule, each use of a variable but an assignment to it is a read, and so is being the
  receiver in `Do(c.apply)`. The Once is reached through the s of `s.all[key].once`, `s.Once()` or
  `onceOf(s)`. A literal that's called or passed to a call on the spot is part of the function
  around it, and one that's returned or stored isn't.
- A step's title doesn't count as naming its variable, when it comes to which ones print alike. If
  a path then looks like another package's name, that package's variable gets its path too.
- Only one file is renamed at a time. Two order-sensitive steps are listed under one rename that
  would swap them, which may be of files that they only wait for.
- Under one rename, each variable is shown once, with one pair of steps that isn't accepted.
- If `--accept` is given twice, only the last list is read.
- A list has to be UTF-8. Its lines end with LF or CR LF, and a byte-order mark is skipped. It's
  read before the module, so if both are wrong, the message is about the list.
- White space is Unicode's, both between words and in a file's name. A direction mark, or a byte
  that isn't UTF-8, is escaped in a file's name as a control character is.
- A name in an entry is escaped in just one way. With a needless escape or small hex digits, it's
  unknown.
- A namesake that the report doesn't name only blocks a short name if that's its own long name.
- Which variable a short name means doesn't depend on what the list accepts.
- An entry accepts something if it names a finding, even one that the report wouldn't have shown
  yet. Two steps that no rename would swap aren't a finding, and nor is an excused read.
- An initializer's own variables aren't under its `writes`, so `any-order` doesn't accept it for
  those.
