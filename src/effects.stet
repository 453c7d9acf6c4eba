// What each step of the timeline may read and write.
import graph { Graph }
import ./bundles { CrowdSize, usual_crowd }
import ./callbacks { Sources }
import ./code { BodyId, Code, FunctionId, Mode, PartId, Site, VariableId }
import ./memory { CellId, Memory, Name }
import ./solver { Frame, FrameId }
import ./timeline { Step }

// A package variable or an object that one leads to, or else a part of either.
pub data Place { object: CellId, path: List<PartId> }

// A place includes its parts, but not what it points at.
pub fn Place.overlaps(self, other: Place) -> Bool {
  claim result
    == (@object == other.object
      and every at in 0..min(@path.size, other.path.size) { @path[at] == other.path[at] })

  common = min(@path.size, other.path.size)
  @object == other.object and @path[..common] == other.path[..common]
}

// An act with `guards` only happens under one of those sync.Onces.
pub data Act { place: Place, mode: Mode, site: Site, guards: List<CellId> = [] }

fn Act.unguarded(self) -> Act { Act { place: @place, mode: @mode, site: @site } }

pub data Access {
  name: Name,            // of the place
  variable: VariableId,  // the one that leads to the place
  frame: FrameId,        // the first one that does the act
}

// What's kept of a frame.
pub data Call {
  function: FunctionId,
  body: BodyId?,
  caller: FrameId?,       // the first that was found
  interface_call: Site?,  // if it's through an interface
  is_hidden: Bool,        // whether it is, or its `caller` is hidden
  guards: List<CellId>,   // those of its acts
  runs_once: Bool,        // whether a sync.Once that outlives the step makes it
  is_given_callback: Bool,
  providers: List<FrameId>?,  // if it's of a callback, the frames that make or fetch that
}

// The frames that lead to an act, outermost first, and without the step's own.
pub type Route = List<FrameId>

pub const own_frame = 0

pub data Effects {
  accesses: Map<Act, Access>,
  frames_by_act: Map<Act, List<FrameId>>,  // whose keys have no guards
  calls: List<Call>,  // by FrameId
  callees: Graph,  // from each frame to all those that it may call
  hops: List<Hop?>,  // by FrameId, with nothing avoided
  bodies: Set<BodyId>,  // of the functions that the step runs
  guards: Set<CellId> = Set(),  // each sync.Once that the step goes through
  once_writes: Set<Site> = Set(),  // where it writes under one of those
  onces_with_input: Set<CellId> = Set(),  // those whose work depends on who calls them
  final_writes: Set<Act> = Set(),  // of an initializer's variables, which follow all its other acts
}

// Returns all the frames that do an act, under its guards or under any others.
pub fn Effects.frames_doing(self, act: Act) -> read List<FrameId>? {
  if act.guards.is_empty() { @frames_by_act.get(act) } else { @frames_by_act.get(act.unguarded()) }
}

// Leaves out the frames that do it under other guards.
pub fn Effects.frames_doing_just(self, act: Act) -> List<FrameId> {
  frames = @frames_doing(act) else return []
  frames.filter(frame => @calls.get(frame)?.guards == act.guards)
}

// Returns the first route that was found to one of the step's acts.
pub fn Effects.first_route(self, act: Act) -> Route {
  access = @accesses.get(act) else panic("only the step's own acts are asked about")
  var route = Route(), frame = access.frame
  while @calls[frame].caller is some(caller) {
    route.push(frame)
    frame = caller
  }

  route.reversed()
}

// Returns a route to an act that names as few calls as any, and has none of the `avoided`
// functions. The first route wins a tie, and stands in if there's no way around them.
pub fn Effects.shortest_route(self, act: Act, avoided: Set<BodyId>) -> Route {
  first = @first_route(act)
  goals = @frames_doing_just(act)
  nearest = if avoided.is_empty() {
    route_by(@hops, goals)
  } else {
    route_by(hops_around(@calls, @callees, avoided), goals)
  }

  found = nearest else return first
  bodies = first.filter_map(frame => @calls[frame].body)
  is_shorter = found.count(frame => @calls[frame].body is not none) < bodies.size
  if is_shorter or bodies.any(body => avoided.has(body)) { found } else { first }
}

// The end of a shortest route to a frame. Only the functions in the source add to its length.
pub data Hop { caller: FrameId, length: Int }

// Returns a hop for each frame that the step gets to without calling the `avoided` functions.
fn hops_around(calls: [Call], callees: Graph, avoided: Set<BodyId>) -> List<Hop?> {
  var hops: List<Hop?> = List.filled(calls.size, none), waiting = Deque<(FrameId, Int)>()
  hops[own_frame] = Hop { caller: own_frame, length: 0 }
  waiting.push_back((own_frame, 0))
  while waiting.pop_front() is some((caller, before)) {
    for callee in callees.successors(caller) {
      body = calls[callee].body
      if hops[callee] is not none or (body is some(id) and avoided.has(id)) { continue }
      length = if body is none { before } else { before + 1 }
      hops[callee] = Hop { caller, length }
      if body is none {
        waiting.push_front((callee, length))
      } else {
        waiting.push_back((callee, length))
      }
    }
  }

  hops
}

// Returns the route to the nearest goal that the hops lead to.
fn route_by(hops: [Hop?], goals: [FrameId]) -> Route? {
  reached = goals.filter_map(goal => ((try hops[goal]).length, goal))
  var route = Route(), frame = (try reached.min()).1
  while frame != own_frame and hops[frame] is some(hop) {
    route.push(frame)
    frame = hop.caller
  }

  route.reversed()
}

// A value that's set up on first use is ready for each step that asks, whichever comes first.
pub fn Effects.also_triggers(self, act: Act) -> Bool {
  not act.guards.is_empty() and act.guards.all(guard => @guards.has(guard))
}

// Returns the effects of each step.
pub fn trace(code: Code, steps: [Step], crowd: CrowdSize = usual_crowd) -> List<Effects> {
  sources = callbacks.sources(code)
  var memory =
    solver.run(code, sources, Memory.new(code), code.library_startup, Site { file: 0, line: 0 }).0
  var all = List<Effects>()
  for step in steps {
    (after, frames) =
      solver.run(code, sources, take memory, step.routine.function, step.routine.site, crowd)
    all.push(collect(code, sources, after, frames, step.routine.variables))
    memory = after
  }

  all
}

// All the frames that touch a bundle in one way count as calling one nameless proxy that does it
// for them. Otherwise each of its members would need a list of them all.
data Touch { bundle: CellId, mode: Mode, site: Site, guards: List<CellId> }

fn Touch.proxy(self, code: Code) -> Call {
  Call {
    function: code.library_startup,  // which has no name
    body: none,
    caller: none,
    interface_call: none,
    is_hidden: false,
    guards: @guards,
    runs_once: false,
    is_given_callback: false,
    providers: none,
  }
}

// Leaves out the objects that no other step can reach.
fn collect(
  code: Code,
  sources: [Sources],
  memory: Memory,
  frames: [Frame],
  initialized: [VariableId],
) -> Effects {
  var accesses = Map<Act, Access>(), all_guards = Set<CellId>()
  var frames_by_act = Map<Act, List<FrameId>>(), calls = List<Call>(), final_writes = Set<Act>()
  var once_writes = Set<Site>(), onces_with_input = Set<CellId>()
  var edges = frames.map(frame => frame.callees.map(callee => Int(callee)))
  var proxies = Map<Touch, FrameId>()
  providers = providers_of(code, sources, memory, frames)
  for id, frame in frames {
    onces = frame.guard.map(guard => memory.pointees(guard).sorted()) else []
    all_guards.extend(onces.filter(once => memory.is_shared(once)))

    // A Once that's the step's own doesn't keep the act from happening again in another.
    guards = if onces.all(once => memory.is_shared(once)) { onces } else { [] }
    calls.push(Call {
      function: frame.function,
      body: code.functions[frame.function].body,
      caller: frame.caller,
      interface_call: if frame.is_interface_call { frame.site } else { none },
      is_hidden: frame.is_interface_call
        or (frame.caller is some(caller) and calls[caller].is_hidden),
      guards: copy guards,
      runs_once: frame.is_called_by_once and not guards.is_empty(),
      is_given_callback: frame.given.any(callback => callback is not none),
      providers: if frame.runs.is_empty() {
        none
      } else {
        some(frame.runs.keys().flat_map(callback => copy providers[callback]))
      },
    })

    for instruction in code.functions[frame.function].instructions {
      if instruction is :call(call) and call.has_input and call.guard is some(once) {
        onces_with_input.extend(memory.pointees(frame.registers[once]))
      }

      :touch(address, mode, site) = instruction else continue
      for target in memory.cells[frame.registers[address]].targets {
        var doer = id
        if memory.cells[target].is_bundle {
          touch = Touch { bundle: target, mode, site: site else frame.site, guards: copy guards }
          count = proxies.size
          doer = proxies.get_or_insert(touch, frames.size + count)
          edges[id].push(doer)
          if proxies.size == count { continue }
        } else if not memory.is_shared(target) {
          continue
        }

        for member in memory.members(target).filter(member => memory.is_shared(member)) {
          cell = memory.cells[member]
          act = Act {
            place: Place { object: cell.object, path: cell.path },
            mode,
            site: site else frame.site,
            guards: copy guards,
          }

          if id == own_frame and mode == :write and initialized.has(member) {
            final_writes.add(act)
          }

          if mode != :read and not guards.is_empty() { once_writes.add(act.site) }
          frames_by_act.get_or_insert(act.unguarded(), []).push(doer)
          if accesses.has(act) { continue }
          accesses[act] = Access {
            name: memory.name(code, member),
            variable: memory.owner(member).variable,
            frame: id,
          }
        }
      }
    }
  }

  calls.append(proxies.keys().map(touch => touch.proxy(code)))
  edges.grow_to(calls.size, [])
  callees = Graph.of_lists(edges)
  hops = hops_around(calls, callees, Set())
  bodies = Set.of(calls.filter_map(call => call.body))
  Effects {
    accesses,
    frames_by_act,
    calls,
    callees,
    hops,
    bodies,
    guards: all_guards,
    once_writes,
    onces_with_input,
    final_writes,
  }
}

// Returns the frames that make each callback that's run, or fetch it without being given it.
fn providers_of(
  code: Code,
  sources: [Sources],
  memory: Memory,
  frames: [Frame],
) -> Map<CellId, List<FrameId>> {
  var providers = Map<CellId, List<FrameId>>()
  for frame in frames {
    for callback in frame.runs { providers[callback] = [] }
  }

  if providers.is_empty() { return providers }
  for id, frame in frames {
    for instruction in code.functions[frame.function].instructions {
      provided = match instruction {
        :allocate(to, some(_)) => memory.cells[frame.registers[to]].targets.keys()
        :load(to, _) if not sources[frame.function].is_given(to) =>
          memory.functions_in(frame.registers[to])
        else => continue
      }

      for callback in provided {
        if edit providers.get(callback) is some(known) { known.push(id) }
      }
    }
  }

  providers
}
