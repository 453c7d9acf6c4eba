// Finds the pairs of files whose names decide the order of two order-sensitive steps.
import ./code { FileId }
import ./conflicts { Conflict }
import ./effects { Effects }
import ./program { Program }
import ./timeline { Step }

// Gives `file` a name that sorts just on the other side of `past`.
pub data Rename { file: FileId, past: FileId }

// The rename would swap the conflict's steps.
pub data FilePair { rename: Rename, conflict: Conflict }

pub fn file_pairs(program: Program, steps: [Step], effects: [Effects]) -> List<FilePair> {
  claim every pair in result { conflicts.is_truthful(effects, pair.conflict) }

  var pairs = List<FilePair>()
  for conflict in conflicts.among_peers(steps, effects) {
    earlier = steps[conflict.earlier.step]
    later = steps[conflict.later.step]
    if earlier.kind == :initializer { continue }
    rename = Rename { file: earlier.routine.site.file, past: later.routine.site.file }
    if is_possible(program, rename) { pairs.push(FilePair { rename, conflict }) }
  }

  pairs
}

// Files that use cgo come after the others, whatever their names.
fn is_possible(program: Program, rename: Rename) -> Bool {
  rename.file != rename.past
    and program.files[rename.file].uses_cgo == program.files[rename.past].uses_cgo
}
