// Finds the pairs of files whose names decide the order of two order-sensitive steps.
import ./code { VariableId }
import ./conflicts { Conflict }
import ./effects { Effects }
import ./program { Program }
import ./replay { Group, Rename }
import ./timeline { Step }

// The rename would swap the conflict's steps.
pub data FilePair { rename: Rename, conflict: Conflict }

pub fn file_pairs(program: Program, steps: [Step], effects: [Effects]) -> List<FilePair> {
  claim every pair in result { conflicts.is_truthful(effects, pair.conflict) }

  var pairs = List<FilePair>()
  for conflict in conflicts.among_peers(steps, effects) {
    rename = swap_by_rename(program, steps[conflict.earlier.step], steps[conflict.later.step])
      else continue
    pairs.push(FilePair { rename, conflict })
  }

  pairs
}

// Returns a rename that would put the later of two steps first, if one is enough. They have to be
// of the same kind and package.
fn swap_by_rename(program: Program, earlier: Step, later: Step) -> Rename? {
  if earlier.kind == :initializer {
    return swap_variables(program, earlier.routine.variables[0], later.routine.variables[0])
  }

  rename = Rename { file: earlier.routine.site.file, past: later.routine.site.file }
  if is_possible(program, rename) { rename } else { none }
}

// Tries the variables' own files first. But one may be held back by a variable in a third file.
fn swap_variables(program: Program, earlier: VariableId, later: VariableId) -> Rename? {
  if is_always_before(program, earlier, later) { return none }
  group = Group.of(program.declarations, [earlier, later])
  if is_swapped(group.order(none), earlier, later) {
    panic("the replay disagrees with the type checker")
  }

  files = group.files()
  own = [program.declarations[earlier].file, program.declarations[later].file]
  for file in files.sorted_by(file => not own.has(file)) {
    // Going outward, the first move that works is past the file that matters.
    for past in files.sorted_by(past => (past - file).abs()) {
      rename = Rename { file, past }
      if is_possible(program, rename) and is_swapped(group.order(rename), earlier, later) {
        return rename
      }
    }
  }

  none
}

// This only saves trying every rename, in the two commonest cases where none would work.
fn is_always_before(program: Program, earlier: VariableId, later: VariableId) -> Bool {
  first = program.declarations[earlier]
  second = program.declarations[later]
  if second.needs.has(earlier) { return true }
  needed = Group.of(program.declarations, second.needs)
  needed.has(earlier)
    or (first.file == second.file and earlier < later and first.needs.all(need => needed.has(need)))
}

fn is_swapped(order: [VariableId], earlier: VariableId, later: VariableId) -> Bool {
  order.first_where(variable => variable == earlier or variable == later) == later
}

// Files that use cgo come after the others, whatever their names.
fn is_possible(program: Program, rename: Rename) -> Bool {
  rename.file != rename.past
    and program.files[rename.file].uses_cgo == program.files[rename.past].uses_cgo
}
