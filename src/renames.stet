// Finds the pairs of files whose names decide the order of two order-sensitive steps.
part proofs/renames

import ./code { FileId, VariableId }
import ./conflicts { Conflict }
import ./effects { Effects }
import ./events { Event }
import ./go_order { goes_first, sorts_before }
import ./program { Declaration, Program }
import ./replay { Group, Rename }
import ./timeline { Step }

// The rename would swap the conflict's steps.
pub data FilePair { rename: Rename, conflict: Conflict }

pub fn file_pairs(program: Program, steps: [Step], effects: [Effects]) -> List<FilePair> {
  claim are_right(program, steps, effects, result)

  var pairs = List<FilePair>()
  all = conflicts.among_peers(program.declarations, steps, effects)
  for at, conflict in all {
    invariant every done in all[..at] {
      is_fixed(program, steps[done.earlier.step], steps[done.later.step])
        or any pair in pairs { pair.conflict == done }
    }

    rename = swap_by_rename(program, steps[conflict.earlier.step], steps[conflict.later.step])
      else continue
    pairs.push(FilePair { rename, conflict })
  }

  prove every earlier: Step, later: Step {
    if conflicts.are_pinned(program.declarations, earlier, later) {
      is_fixed(program, earlier, later)
    }
  } by {
    pinned_is_fixed(program, earlier, later)
  }

  pairs
}

// Each pair is true, and two order-sensitive steps are left out only if no rename would swap them.
pub spec fn are_right(
  program: Program,
  steps: [Step],
  effects: [Effects],
  pairs: [FilePair],
) -> Bool {
  (every pair in pairs { is_truthful(program, steps, effects, pair) })
    and every event: Event, write: Event {
      if conflicts.is_sensitive(steps, effects, event, write) {
        is_fixed(program, steps[min(event.step, write.step)], steps[max(event.step, write.step)])
          or any pair in pairs { conflicts.stands_for(effects, pair.conflict, event, write) }
      }
    }
}

// The steps are order-sensitive, and the rename would swap them.
spec fn is_truthful(program: Program, steps: [Step], effects: [Effects], pair: FilePair) -> Bool {
  conflicts.is_truthful(effects, pair.conflict)
    and conflicts.is_between_peers(steps, pair.conflict)
    and swaps(
      program,
      pair.rename,
      steps[pair.conflict.earlier.step],
      steps[pair.conflict.later.step],
    )
}

spec fn swaps(program: Program, rename: Rename, earlier: Step, later: Step) -> Bool {
  program.files.get(rename.file) is some(file)
    and program.files.get(rename.past) is some(past)
    and file.uses_cgo == past.uses_cgo
    and runs_first(program, none, earlier, later)
    and runs_first(program, rename, later, earlier)
}

// No one rename would put the later step first.
spec fn is_fixed(program: Program, earlier: Step, later: Step) -> Bool {
  opaque
  (earlier.kind == :init_function and earlier.routine.site.file == later.routine.site.file)
    or every rename: Rename {
      if could_be_named(program, rename) { runs_first(program, rename, earlier, later) }
    }
}

// No name takes a file that uses cgo past one that doesn't, or the other way around.
spec fn could_be_named(program: Program, rename: Rename) -> Bool {
  max(rename.file, rename.past) < program.files.size
    and every passed in min(rename.file, rename.past)..=max(rename.file, rename.past) {
      program.files[passed].uses_cgo == program.files[rename.file].uses_cgo
    }
}

// Go runs init functions by file. Within one file, no rename changes their order.
spec fn runs_first(program: Program, rename: Rename?, a: Step, b: Step) -> Bool {
  if a.kind == :init_function {
    return sorts_before(rename, a.routine.site.file, b.routine.site.file)
  }

  a.routine.variables.first() is some(first)
    and b.routine.variables.first() is some(second)
    and goes_first(program.declarations, rename, first, second)
}

// Returns a rename that would put the later of two steps first, if one is enough. They have to be
// of the same kind and package.
fn swap_by_rename(program: Program, earlier: Step, later: Step) -> Rename? {
  proved require earlier.kind == later.kind
  claim if result is some(rename) {
    swaps(program, rename, earlier, later)
  } else {
    is_fixed(program, earlier, later)
  }

  if earlier.kind == :initializer {
    return swap_variables(program, earlier.routine.variables[0], later.routine.variables[0])
  }

  rename = Rename { file: earlier.routine.site.file, past: later.routine.site.file }
  if rename.past < rename.file {
    panic("the init functions aren't in the order of their files")
  }

  if is_possible(program, rename) { rename } else { none }
}

// Tries the variables' own files first. But one may be held back by a variable in a third file.
fn swap_variables(program: Program, earlier: VariableId, later: VariableId) -> Rename? {
  claim if result is some(rename) {
    is_possible(program, rename)
      and goes_first(program.declarations, none, earlier, later)
      and goes_first(program.declarations, rename, later, earlier)
  } else {
    every rename: Rename {
      if could_be_named(program, rename) {
        goes_first(program.declarations, rename, earlier, later)
      }
    }
  }

  if is_always_before(program, earlier, later) { return none }
  group = Group.of(program.declarations, [earlier, later])
  if group.puts_first(none, later, earlier) { panic("the replay disagrees with the type checker") }

  files = group.files()
  own = [program.declarations[earlier].file, program.declarations[later].file]
  own_first = files.sorted_by(file => not own.has(file))
  for i, file in own_first {
    invariant every done in own_first[..i] {
      every past in files { was_tried(program, group, done, past, earlier, later) }
    }

    // Going outward, the first move that works is past the file that matters.
    outward = files.sorted_by(past => (past - file).abs())
    for j, past in outward {
      invariant every done in outward[..j] { was_tried(program, group, file, done, earlier, later) }

      rename = Rename { file, past }
      if is_possible(program, rename) and group.puts_first(rename, later, earlier) { return rename }
    }
  }

  proof no_other_rename_swaps(program, group, files, earlier, later)
  none
}

// This only saves trying every rename, in the two commonest cases where none would work.
fn is_always_before(program: Program, earlier: VariableId, later: VariableId) -> Bool {
  claim if result {
    every rename: Rename? { goes_first(program.declarations, rename, earlier, later) }
  }

  first = program.declarations[earlier]
  second = program.declarations[later]
  proof needs_go_first(program.declarations, earlier, later)
  if second.needs.has(earlier) { return true }
  needed = Group.of(program.declarations, second.needs)
  needed.has(earlier)
    or (first.file == second.file and earlier < later and first.needs.all(need => needed.has(need)))
}

// Files that use cgo come after the others, whatever their names.
fn is_possible(program: Program, rename: Rename) -> Bool {
  rename.file != rename.past
    and program.files[rename.file].uses_cgo == program.files[rename.past].uses_cgo
}
