// Follows pointers and calls through one step of the startup, until nothing new turns up.
//
// This is Andersen's points-to analysis. It starts from what the earlier steps left in memory, so
// an interface call only leads to the types that can be in that interface by then.
import ./bundles { Bundles, CrowdSize, usual_crowd }
import ./callbacks { CallbackId, Callbacks, Sources, Value }
import ./code { Call, Code, FunctionId, PartId, Register, Site }
import ./memory { CellId, Memory }

pub type FrameId = Size

// A function has one frame for each line that calls it, so that its callers' values stay apart, and
// for each list of callbacks that the line passes, so that those stay apart at any depth.
pub data Frame {
  function: FunctionId,
  site: Site,
  given: List<CallbackId?>,  // by parameter
  caller: FrameId?,          // the first that was found
  callees: Set<FrameId> = Set(),
  is_interface_call: Bool,
  is_called_by_once: Bool = false,
  runs: Set<CellId> = Set(),  // the callbacks that it's a call of
  registers: List<CellId>,
  guard: CellId?,  // points at each sync.Once that the frame may run under
}

// What to do with each target of a register.
type Use =
  | part(to: CellId, id: PartId)
  | load(to: CellId)
  | store(from: CellId)
  | dispatch(frame: FrameId, instruction: Size)

type Task =
  | point(cell: CellId, target: CellId)
  | flow(from: CellId, to: CellId)
  | flow_to_part(from: CellId, whole: CellId, id: PartId)
  | apply(use: Use, target: CellId)
  | call(frame: FrameId, instruction: Size, function: FunctionId)

type Solver {
  code: read Code,
  memory: Memory,
  callbacks: Callbacks,
  bundles: Bundles,
  panicked: CellId,  // holds whatever the step passes to panic
  frames: List<Frame> = [],
  frame_ids: Map<(FunctionId, Site, List<CallbackId?>, Bool), FrameId> = Map(),
  makers: Map<CellId, (FrameId, Value)> = Map(),  // of the step's function values and interfaces
  flows: Map<CellId, Set<CellId>> = Map(),        // where each cell is copied to, with its parts
  uses: Map<CellId, List<Use>> = Map(),
  loaded: Map<CellId, CellId> = Map(),  // for a bundle, the cell that all its members flow to
  stored: Map<CellId, CellId> = Map(),  // and the one that flows to them all
  tasks: Deque<Task> = Deque(),
}

// Returns the memory after a call of `function`, and the frames that the call may reach.
pub fn run(
  code: Code,
  sources: [Sources],
  take memory: Memory,
  function: FunctionId,
  site: Site,
  crowd: CrowdSize = usual_crowd,
) -> (Memory, List<Frame>) {
  memory.start_step()
  panicked = memory.allocate(none)
  var solver = Solver {
    code,
    memory,
    callbacks: Callbacks(sources),
    bundles: Bundles(crowd),
    panicked,
  }

  _ = solver.enter(function, site, [], none, false, false)
  solver.finish()
  solver.memory.share(code)
  (take solver.memory, take solver.frames)
}

fn Solver.enter(
  edit self,
  function: FunctionId,
  site: Site,
  take given: List<CallbackId?>,
  caller: FrameId?,
  is_interface_call: Bool,
  is_guarded: Bool,
) -> FrameId {
  if @frame_ids.get((function, site, given, is_guarded)) is some(known) { return known }
  frame = @frames.size
  @frame_ids[(function, site, given, is_guarded)] = frame
  code = @code
  registers = List.filled_by(code.functions[function].register_count, _ => @memory.allocate(none))

  // The registers are still empty, so a new use has no targets to catch up on.
  for at, instruction in code.functions[function].instructions {
    match instruction {
      :allocate(to, methods) => {
        object = @memory.allocate(methods)
        if methods is not none {
          @makers[object] = (frame, Value { function, instruction: at, register: to })
        }

        @tasks.push_back(:point(registers[to], object))
      }
      :variable(to, id) => @tasks.push_back(:point(registers[to], id))
      :panicked(to) => @tasks.push_back(:point(registers[to], @panicked))
      :part(to, address, id) => @watch(registers[address], :part(registers[to], id))
      :assign(to, from) => @tasks.push_back(:flow(registers[from], registers[to]))
      :load(to, address) => @watch(registers[address], :load(registers[to]))
      :store(address, from) => @watch(registers[address], :store(registers[from]))
      :touch(_, _, _) => {}
      :call(call) => match call.callee {
        :function(callee) => @tasks.push_back(:call(frame, at, callee))
        :method(_) => @watch(registers[call.arguments[0]], :dispatch(frame, at))
      }
    }
  }

  guard = if is_guarded { some(@memory.allocate(none)) } else { none }
  @frames.push(Frame { function, site, given, caller, is_interface_call, registers, guard })
  frame
}

fn Solver.watch(edit self, register: CellId, use: Use) {
  @uses.get_or_insert(register, []).push(use)
}

fn Solver.finish(edit self) {
  loop {
    while @tasks.pop_front() is some(task) { @perform(task) }
    released = @bundles.release(edit @memory)
    if released.is_empty() { return }
    for (cell, target) in released { @add_target(cell, target) }
  }
}

fn Solver.perform(edit self, task: Task) {
  match task {
    :point(cell, target) => @point(cell, target)
    :flow(from, to) => @flow(from, to)
    :flow_to_part(from, whole, id) => @flow(from, @part(whole, id))
    :apply(:part(to, id), target) => @point(to, @part(target, id))
    :apply(:load(to), target) => @flow(@source(target), to)
    :apply(:store(from), target) => @flow(from, @sink(target))
    :apply(:dispatch(frame, instruction), target) => if @memory.cells[target].is_bundle {
      @dispatch_bundle(frame, instruction, target)
    } else {
      @dispatch(frame, instruction, target)
    }
    :call(frame, instruction, function) => @call(frame, instruction, function, none)
  }
}

fn Solver.point(edit self, cell: CellId, target: CellId) {
  if @memory.cells[target].is_bundle {
    for needed in @bundles.offer(@memory, cell, target) {
      if needed == target { @add_target(cell, target) } else { @point(cell, needed) }
    }
  } else if not @bundles.holds_back(@memory, cell, target) {
    @add_target(cell, target)
  }
}

fn Solver.add_target(edit self, cell: CellId, target: CellId) {
  if not @memory.point(cell, target) { return }
  if @flows.get(cell) is some(copies) {
    for to in copies { @tasks.push_back(:point(to, target)) }
  }

  if @uses.get(cell) is some(uses) {
    for use in uses { @tasks.push_back(:apply(use, target)) }
  }
}

fn Solver.flow(edit self, from: CellId, to: CellId) {
  edit copies = @flows.get_or_insert(from, Set())
  if copies.has(to) { return }
  copies.add(to)
  for target in @memory.cells[from].targets { @tasks.push_back(:point(to, target)) }
  for id, part in @memory.cells[from].parts { @tasks.push_back(:flow_to_part(part, to, id)) }
}

fn Solver.part(edit self, whole: CellId, id: PartId) -> CellId {
  (part, is_new) = @memory.part(whole, id)
  if is_new and @memory.cells[whole].is_bundle {
    for member in @memory.members(whole) { _ = @memory.point(part, @part(member, id)) }
  }

  if is_new and @flows.get(whole) is some(copies) {
    for to in copies { @tasks.push_back(:flow_to_part(part, to, id)) }
  }

  part
}

// Returns the cell that a load from a target copies.
fn Solver.source(edit self, target: CellId) -> CellId {
  if not @memory.cells[target].is_bundle { return target }
  if @loaded.get(target) is some(known) { return known }
  source = @memory.allocate(none)
  @loaded[target] = source
  for member in @memory.members(target) { @flow(member, source) }
  source
}

// Returns the cell that a store to a target fills.
fn Solver.sink(edit self, target: CellId) -> CellId {
  if not @memory.cells[target].is_bundle { return target }
  if @stored.get(target) is some(known) { return known }
  sink = @memory.allocate(none)
  @stored[target] = sink
  for member in @memory.members(target) { @flow(sink, member) }
  sink
}

fn call_at(code: Code, function: FunctionId, instruction: Size) -> read Call {
  :call(call) = code.functions[function].instructions[instruction] else panic("not a call")
  call
}

// A type assertion lets every value through, so a receiver may lack the method, or have another of
// that name.
fn Solver.dispatch(edit self, frame: FrameId, instruction: Size, receiver: CellId) {
  code = @code
  call = call_at(code, @frames[frame].function, instruction)
  :method(name) = call.callee else panic("only a method is dispatched")
  methods = @memory.cells[receiver].methods else return
  function = code.tables[methods].get(name) else return
  callee = code.functions[function]
  if callee.parameters.size == call.arguments.size and callee.results.size == call.results.size {
    @call(frame, instruction, function, receiver)
  }
}

// Callbacks are told apart one by one. Other receivers with the same methods share a frame anyway.
fn Solver.dispatch_bundle(edit self, frame: FrameId, instruction: Size, bundle: CellId) {
  receivers = if @passed(frame, instruction)[0] is none {
    @bundles.receivers(edit @memory, bundle)
  } else {
    @memory.members(bundle)
  }

  for receiver in receivers { @dispatch(frame, instruction, receiver) }
}

// A method gets only the `receiver` that it was chosen for, and not all that the caller may have.
fn Solver.call(
  edit self,
  caller: FrameId,
  instruction: Size,
  function: FunctionId,
  receiver: CellId?,
) {
  code = @code
  call = call_at(code, @frames[caller].function, instruction)
  guard = call.guard.map(register => @cell(caller, register)) else @frames[caller].guard
  site = call.site else @frames[caller].site
  var given = @passed(caller, instruction)

  // A callback that's finally called only has what it captured, however it got here.
  callback = if given[0] is none { none } else { receiver }
  if callback is some(object) and @makers.get(object) is some((maker, value)) {
    given[0] = @callbacks.inside(value, @frames[maker].given)
  }

  callee = @enter(function, site, given, caller, call.is_interface_call, guard is not none)
  if callback is some(object) { @frames[callee].runs.add(object) }
  @frames[caller].callees.add(callee)
  if call.guard is not none { @frames[callee].is_called_by_once = true }
  if guard is some(from) and @frames[callee].guard is some(to) { @flow(from, to) }
  for at, parameter in code.functions[function].parameters {
    to = @cell(callee, parameter)
    if at == 0 and receiver is some(target) {
      @point(to, target)
    } else {
      @flow(@cell(caller, call.arguments[at]), to)
    }
  }

  for at, returned in code.functions[function].results {
    @flow(@cell(callee, returned), @cell(caller, call.results[at]))
  }
}

// Returns the callback in each of a call's arguments.
fn Solver.passed(edit self, caller: FrameId, instruction: Size) -> List<CallbackId?> {
  code = @code
  function = @frames[caller].function
  call = call_at(code, function, instruction)
  call.arguments.map(
    register => @callbacks.passed(
      call,
      Value { function, instruction, register },
      @frames[caller].given,
    )
  )
}

fn Solver.cell(self, frame: FrameId, register: Register) -> CellId {
  @frames[frame].registers[register]
}
