// What each step of the timeline may read and write.
import graph { Graph }
import ./bundles { CrowdSize, usual_crowd }
import ./callbacks { Sources }
import ./code { BodyId, Code, Mode, PartId, Site, VariableId }
import ./memory { CellId, Memory, Name }
import ./onces
import ./solver { Frame, FrameId }
import ./summaries { FrameSummary }
import ./timeline { Step }

// A package variable or an object that one leads to, or else a part of either.
pub data Place { object: CellId, path: List<PartId> }

// A place includes its parts, but not what it points at.
pub fn Place.overlaps(self, other: Place) -> Bool {
  claim result
    == (@object == other.object
      and every at in 0..min(@path.size, other.path.size) { @path[at] == other.path[at] })

  common = min(@path.size, other.path.size)
  @object == other.object and @path[..common] == other.path[..common]
}

// An act with `guards` only happens under one of those sync.Onces.
pub data Act { place: Place, mode: Mode, site: Site, guards: List<CellId> = [] }

fn Act.unguarded(self) -> Act { Act { place: @place, mode: @mode, site: @site } }

pub data Access {
  name: Name,            // of the place
  variable: VariableId,  // the one that leads to the place
  frame: FrameId,        // the first one that does the act
}

pub const own_frame = 0

pub data Effects {
  accesses: Map<Act, Access>,
  frames_by_act: Map<Act, List<FrameId>>,  // whose keys have no guards
  frames: List<FrameSummary>,  // by FrameId
  callees: Graph,  // from each frame to all those that it may call
  bodies: Set<BodyId>,  // of the functions that the step runs
  guards: Set<CellId> = Set(),  // each sync.Once that the step goes through
  once_writes: Set<Site> = Set(),  // where it writes under one of those
  onces_with_input: Set<CellId> = Set(),  // those whose work depends on who calls them
  final_writes: Set<Act> = Set(),  // of an initializer's variables, which follow all its other acts
}

// Returns all the frames that do an act, under its guards or under any others.
pub fn Effects.frames_doing(self, act: Act) -> read List<FrameId>? {
  if act.guards.is_empty() { @frames_by_act.get(act) } else { @frames_by_act.get(act.unguarded()) }
}

// Leaves out the frames that do it under other guards.
pub fn Effects.frames_doing_just(self, act: Act) -> List<FrameId> {
  frames = @frames_doing(act) else return []
  frames.filter(frame => @frames.get(frame)?.guards == act.guards)
}

// A value that's set up on first use is ready for each step that asks, whichever comes first.
pub fn Effects.also_triggers(self, act: Act) -> Bool {
  not act.guards.is_empty() and act.guards.all(guard => @guards.has(guard))
}

// Returns the effects of each step.
pub fn trace(code: Code, steps: [Step], crowd: CrowdSize = usual_crowd) -> List<Effects> {
  sources = callbacks.sources(code)
  var memory =
    solver.run(code, sources, Memory.new(code), code.library_startup, Site { file: 0, line: 0 }).0
  var all = List<Effects>()
  for step in steps {
    (after, frames) =
      solver.run(code, sources, take memory, step.routine.function, step.routine.site, crowd)
    all.push(collect(code, sources, after, frames, step.routine.variables))
    memory = after
  }

  all
}

fn collect(
  code: Code,
  sources: [Sources],
  memory: Memory,
  frames: [Frame],
  initialized: [VariableId],
) -> Effects {
  var ledger = Ledger {
    code,
    memory,
    frames: summaries.of_frames(code, sources, memory, frames),
    callees: frames.map(frame => frame.callees.map(callee => Int(callee))),
  }

  for id, frame in frames { ledger.add_touches(id, frame) }
  Effects {
    bodies: Set.of(ledger.frames.filter_map(frame => frame.body)),
    guards: onces.gone_through(memory, frames),
    once_writes: once_writes(ledger.accesses),
    onces_with_input: onces.with_input(code, memory, frames),
    final_writes: final_writes(ledger.accesses, initialized),
    accesses: take ledger.accesses,
    frames_by_act: take ledger.frames_by_act,
    frames: take ledger.frames,
    callees: Graph.of_lists(ledger.callees),
  }
}

fn once_writes(accesses: Map<Act, Access>) -> Set<Site> {
  var sites = Set<Site>()
  for act, _ in accesses {
    if act.mode != :read and not act.guards.is_empty() { sites.add(act.site) }
  }

  sites
}

// The step's own frame is entered first, so it's the `frame` of every act that it does.
fn final_writes(accesses: Map<Act, Access>, initialized: [VariableId]) -> Set<Act> {
  var writes = Set<Act>()
  for act, access in accesses {
    is_of_variable = initialized.has(act.place.object) and act.place.path.is_empty()
    if access.frame == own_frame and act.mode == :write and is_of_variable { writes.add(act) }
  }

  writes
}

// What an instruction does to one of its targets, which may be a bundle.
data Touch { target: CellId, mode: Mode, site: Site, guards: List<CellId> }

// A step's acts, and the frames that do them. It leaves out objects that no other step can reach.
type Ledger {
  code: read Code,
  memory: read Memory,
  frames: List<FrameSummary>,  // the solver's, and then the proxies
  callees: List<List<Int>>,    // by FrameId
  proxies: Map<Touch, FrameId> = Map(),
  accesses: Map<Act, Access> = Map(),
  frames_by_act: Map<Act, List<FrameId>> = Map(),
}

fn Ledger.add_touches(edit self, id: FrameId, frame: Frame) {
  (code, memory) = (@code, @memory)
  for instruction in code.functions[frame.function].instructions {
    :touch(address, mode, site) = instruction else continue
    for target in memory.cells[frame.registers[address]].targets {
      is_bundle = memory.cells[target].is_bundle
      if not (is_bundle or memory.is_shared(target)) { continue }
      touch = Touch { target, mode, site: site else frame.site, guards: @frames[id].guards }
      if is_bundle { @add_by_proxy(touch, id) } else { @add_act(touch, target, id, doer: id) }
    }
  }
}

// All the frames that touch a bundle in one way count as calling one proxy, which does it for them.
// Otherwise each of its members would need a list of them all.
fn Ledger.add_by_proxy(edit self, touch: Touch, frame: FrameId) {
  proxy = @proxies.get(touch) else @add_proxy(touch, frame)
  @callees[frame].push(proxy)
}

fn Ledger.add_proxy(edit self, touch: Touch, first_caller: FrameId) -> FrameId {
  proxy = @frames.size
  @frames.push(FrameSummary { guards: touch.guards })
  @callees.push([])
  @proxies[touch] = proxy
  for member in @memory.members(touch.target) {
    if @memory.is_shared(member) { @add_act(touch, member, first_caller, doer: proxy) }
  }

  proxy
}

// The `doer` is the frame itself, or its proxy.
fn Ledger.add_act(edit self, touch: Touch, cell: CellId, frame: FrameId, doer: FrameId) {
  act = Act {
    place: Place { object: @memory.cells[cell].object, path: @memory.cells[cell].path },
    mode: touch.mode,
    site: touch.site,
    guards: touch.guards,
  }

  @frames_by_act.get_or_insert(act.unguarded(), []).push(doer)
  if @accesses.has(act) { return }
  @accesses[act] = Access {
    name: @memory.name(@code, cell),
    variable: @memory.owner(cell).variable,
    frame,
  }
}
