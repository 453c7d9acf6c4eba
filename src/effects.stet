// What each step of the timeline may read and write.
import ./code { Code, Mode, PartId, Site, VariableId }
import ./memory { CellId, Memory }
import ./solver { Frame, FrameId }
import ./timeline { Step }

// A package variable or an object that one leads to, or else a part of either.
pub data Place { object: CellId, path: List<PartId> }

// A place includes its parts, but not what it points at.
pub fn Place.overlaps(self, other: Place) -> Bool {
  claim result
    == (@object == other.object
      and every at in 0..min(@path.size, other.path.size) { @path[at] == other.path[at] })

  common = min(@path.size, other.path.size)
  @object == other.object and @path[..common] == other.path[..common]
}

// An act with `guards` only happens under one of those sync.Onces.
pub data Act { place: Place, mode: Mode, site: Site, guards: List<CellId> = [] }

pub data Access {
  name: Text,             // of the place
  variable: VariableId,   // the one that leads to the place
  calls: List<Text>,      // how the step gets there, outermost first
  interface_call: Site?,  // the first of those calls that's through an interface
}

// `guards` has each sync.Once that the step goes through.
pub data Effects { accesses: Map<Act, Access>, guards: Set<CellId> = Set() }

// A value that's set up on first use is ready for each step that asks, whichever comes first.
pub fn Effects.also_triggers(self, act: Act) -> Bool {
  not act.guards.is_empty() and act.guards.all(guard => @guards.has(guard))
}

// Returns the effects of each step.
pub fn trace(code: Code, steps: [Step]) -> List<Effects> {
  var memory = solver.run(code, Memory.new(code), code.library_startup, Site { file: 0, line: 0 }).0
  var all = List<Effects>()
  for step in steps {
    (after, frames) = solver.run(code, take memory, step.routine.function, step.routine.site)
    all.push(collect(code, after, frames))
    memory = after
  }

  all
}

// Leaves out the objects that no other step can reach.
fn collect(code: Code, memory: Memory, frames: [Frame]) -> Effects {
  var accesses = Map<Act, Access>(), all_guards = Set<CellId>()
  for id, frame in frames {
    onces = frame.guard.map(guard => memory.cells[guard].targets.keys().sorted()) else []
    all_guards.extend(onces.filter(once => memory.is_shared(once)))

    // A Once that's the step's own doesn't keep the act from happening again in another.
    guards = if onces.all(once => memory.is_shared(once)) { onces } else { [] }
    for instruction in code.functions[frame.function].instructions {
      :touch(address, mode, site) = instruction else continue
      for target in memory.cells[frame.registers[address]].targets {
        if not memory.is_shared(target) { continue }
        cell = memory.cells[target]
        act = Act {
          place: Place { object: cell.object, path: cell.path },
          mode,
          site: site else frame.site,
          guards: copy guards,
        }

        if accesses.has(act) { continue }
        (calls, interface_call) = route(code, frames, id)
        accesses[act] = Access {
          name: memory.name(code, target),
          variable: memory.owner(target).variable,
          calls,
          interface_call,
        }
      }
    }
  }

  Effects { accesses, guards: all_guards }
}

fn route(code: Code, frames: [Frame], last: FrameId) -> (List<Text>, Site?) {
  var calls = List<Text>(), interface_call: Site? = none, id = last
  while frames[id].caller is some(caller) {
    if code.functions[frames[id].function].name is some(name) { calls.push(name) }
    if frames[id].is_interface_call { interface_call = frames[id].site }
    id = caller
  }

  (calls.reversed(), interface_call)
}
