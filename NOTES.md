# Notes

## Rules that must always hold
The limits that README.md gives are the only exceptions.

1. A package starts once, after those that it imports. The timeline shows its variables in the type
   checker's order, with none left out, and then its `init` functions.
2. A finding is about memory that its steps may really share. Two steps are called order-sensitive
   only if one may write something that the other reads or writes, and every early read names a
   write that really comes later, to the thing that was read. So files that only decode the same
   bytes aren't a pair, and the settings that separate steps decode stay apart.
3. A step that copies a value before a later step writes it is reported, whatever other getters and
   setters the two call, whatever helpers pass their callbacks along, and even if the getter fills
   in a default. No read in the module's own code is overlooked because it's behind an interface
   call, a function value or a pointer, or because the value came from a decoder or came back from a
   callback in a library's result. No finding is lost because a table is long.
4. Shared code excuses a read only if the later step makes that read too, and only inside a call of
   one function that both steps call, where that call may itself make the write, and the later step
   makes it only inside calls of that function. So steps that only register themselves through one
   function, or only call one getter that fills in its value, aren't early reads of each other.
5. Two files are listed only if renaming one of them really would swap two order-sensitive steps,
   and each variable of two steps that a rename would swap is listed under such a rename, unless
   it's accepted for them.
6. A library's call treats its arguments alike, whether it's direct or through an interface. What's
   behind that interface is the library's own state, which isn't followed.
7. Code that can't be loaded is refused, and never reported as fine. That includes each type error
   that doesn't involve C, whatever its words.
8. One name never stands for two variables, either as it's printed in a report or as a short name in
   a list.
9. An entry of the `--accept` list hides only what it names. Any other finding still gives exit
   code 1, be it a new reader, a later write or two accepted steps that have swapped.
10. An accepted finding stays accepted when only line numbers or step numbers change. Whichever name
    its entry uses, `--suggest` doesn't print another, and it isn't listed as accepting nothing.
11. Adding what `--suggest` prints to the list always gives exit code 0.

## Other rules
Steps:
- Files that use cgo come after a package's other files, as they do for the go command.
- A goroutine or a deferred call counts as part of the step that starts it.
- An initializer writes its variables last. Nothing else within a step is put in order.

Reads and writes:
- Steps that both only add to a value (`n++`, `append`) are still order-sensitive, and an addition
  that's later overwritten is an early read.
- Sending and receiving count as adding to a channel. A receive reads it too, unless it stands
  alone.
- Appending to a slice that was shortened, as by `s[:0]`, writes the longer one's elements.
- The parts of a C value aren't told apart. A C function counts as adding to what it's pointed at.

Libraries:
- A library's method that takes nothing and returns data is a getter, unless it has a name like Next
  or Pop. Other methods that aren't known by name count as adding to their receiver.
- What a library itself reads or writes is never "behind an interface call", even if it was given as
  `any`, or the call is through the library's interface, as in `rand.Reader.Read(key[:])`. What
  happens in a method that a library calls, such as String, is.
- A decoder's method changes its receiver, unless its first two parameters are `[]byte` and an
  interface. If its only parameter is variadic, each argument is judged as a first one.
- An interface that a library fills may hold any type that the module asserts. From a decoder that's
  any map or list, or any type at all if the program has encoding/gob. Otherwise it's any type that
  isn't the module's own. Containers and generic helpers add nothing to what they're given.
- A library's function in a struct's field is judged by the field's name. One that a library returns
  has no name, whatever variable the module puts it in, and is judged as a dependency's function
  whose name says nothing.
- What a callback or a method returns to a library may be anywhere in that call's results where its
  type fits. The results' own methods may hand it out too, and so may that call to its callbacks.

Shared code and Onces:
- Steps that register through different functions don't excuse each other, unless a function that
  both call, such as a lock helper, is around the check and the write. The instances of a generic
  function count as one function.
- An early read's write is printed with the calls that were found first if there's a tie for the
  shortest chain, or no chain avoids the functions that would have excused the read. A lock helper
  that the later step always writes inside isn't among those functions.
- A step that goes through a `sync.Once` doesn't read what that Once writes too early. Such a write
  doesn't count as one that the calls around the Once may make.
- A Once's work reads a variable by any use but an assignment to it, and by being a method of it, as
  in `Do(c.apply)`. The Once is reached through the s of `s.all[key].once`, `s.Once()` or
  `onceOf(s)`. A literal that's called or passed to a call on the spot is part of the function
  around it, and one that's returned or stored isn't.

The report and the list:
- Only one file is renamed at a time. Two steps may be listed under a rename of files that they only
  wait for.
- A step's title doesn't count as naming its variable, when it comes to which ones print alike. If
  a path then looks like another package's name, that package's variable gets its path too.
- If `--accept` is given twice, only the last list is read.
- A list has to be UTF-8. Its lines end with LF or CR LF, and a byte-order mark is skipped. It's
  read before the module, so if both are wrong, the message is about the list.
- White space is Unicode's, both between words and in a file's name. A direction mark, or a byte
  that isn't UTF-8, is escaped in a file's name as a control character is. A name with a needless
  escape or small hex digits is unknown.
- An entry accepts something if it names a finding, even one that the report wouldn't have shown
  yet. Two steps that no rename would swap aren't a finding, and nor is an excused read.
- An initializer's own variables aren't under its `writes`, so `any-order` doesn't accept it for
  those.
