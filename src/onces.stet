// What a step's frames say about its sync.Onces.
import ./code { Code }
import ./memory { CellId, Memory }
import ./solver { Frame }

fn around(memory: Memory, frame: Frame) -> List<CellId> {
  frame.guard.map(guard => memory.pointees(guard).sorted()) else []
}

// Returns the Onces that guard a frame's acts. A frame that may run under one of the step's own has
// none, since that doesn't keep an act from happening again in another step.
pub fn guards_of(memory: Memory, frame: Frame) -> List<CellId> {
  all = around(memory, frame)
  if all.all(once => memory.is_shared(once)) { all } else { [] }
}

// Returns the Onces that the step goes through, of those that other steps can reach.
pub fn gone_through(memory: Memory, frames: [Frame]) -> Set<CellId> {
  Set.of(frames.flat_map(frame => around(memory, frame)).filter(once => memory.is_shared(once)))
}

// Returns the Onces whose work depends on who calls them.
pub fn with_input(code: Code, memory: Memory, frames: [Frame]) -> Set<CellId> {
  var found = Set<CellId>()
  for frame in frames {
    for instruction in code.functions[frame.function].instructions {
      if instruction is :call(call) and call.has_input and call.guard is some(once) {
        found.extend(memory.pointees(frame.registers[once]))
      }
    }
  }

  found
}
