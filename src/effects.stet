// What each step of the timeline may read and write.
import ./code { Code, FunctionId, Mode, PartId, Site, VariableId }
import ./memory { CellId, Memory }
import ./solver { Frame, FrameId }
import ./timeline { Step }

// A package variable or an object that one leads to, or else a part of either.
pub data Place { object: CellId, path: List<PartId> }

// A place includes its parts, but not what it points at.
pub fn Place.overlaps(self, other: Place) -> Bool {
  claim result
    == (@object == other.object
      and every at in 0..min(@path.size, other.path.size) { @path[at] == other.path[at] })

  common = min(@path.size, other.path.size)
  @object == other.object and @path[..common] == other.path[..common]
}

// An act with `guards` only happens under one of those sync.Onces.
pub data Act { place: Place, mode: Mode, site: Site, guards: List<CellId> = [] }

pub data Access {
  name: Text,            // of the place
  variable: VariableId,  // the one that leads to the place
  frame: FrameId,        // the first one that does the act
}

// How a step gets to a frame. `interface_call` is the first call on the way that's through one.
pub data Route { function: FunctionId, caller: FrameId?, interface_call: Site? }

// `guards` has each sync.Once that the step goes through.
pub data Effects { accesses: Map<Act, Access>, routes: List<Route>, guards: Set<CellId> = Set() }

pub fn Effects.interface_call(self, access: Access) -> Site? {
  @routes[access.frame].interface_call
}

// Returns the functions that the step calls to get to an access, outermost first.
pub fn Effects.calls(self, access: Access) -> List<FunctionId> {
  var calls = List<FunctionId>(), frame = access.frame
  while @routes[frame].caller is some(caller) {
    calls.push(@routes[frame].function)
    frame = caller
  }

  calls.reversed()
}

// A value that's set up on first use is ready for each step that asks, whichever comes first.
pub fn Effects.also_triggers(self, act: Act) -> Bool {
  not act.guards.is_empty() and act.guards.all(guard => @guards.has(guard))
}

// Returns the effects of each step.
pub fn trace(code: Code, steps: [Step]) -> List<Effects> {
  var memory = solver.run(code, Memory.new(code), code.library_startup, Site { file: 0, line: 0 }).0
  var all = List<Effects>()
  for step in steps {
    (after, frames) = solver.run(code, take memory, step.routine.function, step.routine.site)
    all.push(collect(code, after, frames))
    memory = after
  }

  all
}

// Leaves out the objects that no other step can reach.
fn collect(code: Code, memory: Memory, frames: [Frame]) -> Effects {
  var accesses = Map<Act, Access>(), all_guards = Set<CellId>()
  for id, frame in frames {
    onces = frame.guard.map(guard => memory.cells[guard].targets.keys().sorted()) else []
    all_guards.extend(onces.filter(once => memory.is_shared(once)))

    // A Once that's the step's own doesn't keep the act from happening again in another.
    guards = if onces.all(once => memory.is_shared(once)) { onces } else { [] }
    for instruction in code.functions[frame.function].instructions {
      :touch(address, mode, site) = instruction else continue
      for target in memory.cells[frame.registers[address]].targets {
        if not memory.is_shared(target) { continue }
        cell = memory.cells[target]
        act = Act {
          place: Place { object: cell.object, path: cell.path },
          mode,
          site: site else frame.site,
          guards: copy guards,
        }

        if accesses.has(act) { continue }
        accesses[act] = Access {
          name: memory.name(code, target),
          variable: memory.owner(target).variable,
          frame: id,
        }
      }
    }
  }

  Effects { accesses, routes: routes(frames), guards: all_guards }
}

fn routes(frames: [Frame]) -> List<Route> {
  var routes = List<Route>()
  for frame in frames {
    var interface_call: Site? = if frame.is_interface_call { frame.site } else { none }
    if frame.caller is some(caller) {
      interface_call = routes[caller].interface_call else interface_call
    }

    routes.push(Route { function: frame.function, caller: frame.caller, interface_call })
  }

  routes
}
