// Tells apart the callbacks that calls pass along, so that a helper gets a frame for each.
//
// This goes by each function's own instructions, since a call needs its frame before the solver
// knows what it passes. A wrong answer only merges or splits frames, and never loses a call.
import graph { Graph }
import ./code { Call, Code, Function, FunctionId, Register }

// Stands for a callback, or for a value that holds some. It stays the same as it's passed along,
// and what wraps it gets a new one.
pub type CallbackId = Size

// Where a function's values may get their callbacks from. Each list has a flag for each register.
pub type Sources {
  from_parameters: List<List<Bool>>,
  is_new: List<Bool>,     // It has a callback that the function makes or fetches.
  holds_new: List<Bool>,  // One of those was put in it.
}

pub fn Sources.is_given(self, register: Register) -> Bool {
  @from_parameters.any(flags => flags[register])
}

// Returns the sources of each function.
pub fn sources(code: Code) -> List<Sources> {
  code.functions.map(function => {
    flows = flows_in(function)
    holders = function.callbacks.flat_map(from => flows.successors(from).map(to => Int(to)))
    Sources {
      from_parameters: function.parameters.map(parameter => flows.reached([parameter])),
      is_new: flows.reached(function.callbacks),
      holds_new: flows.reached(holders),
    }
  })
}

// Leads from each register to those that may get its callbacks, at any depth.
fn flows_in(function: Function) -> Graph {
  // What's stored through an address goes to the variable or value that the address came from.
  var bases = List.filled_by(function.register_count, register => register)
  var edges = List<(Int, Int)>(), locals = Set<Register>()
  for instruction in function.instructions {
    match instruction {
      :allocate(to, methods) => if methods is none { locals.add(to) }
      :part(to, address, _) | :load(to, address) => {
        bases[to] = bases[address]
        edges.push((address, to))
      }
      :assign(to, from) => edges.push((from, to))
      :store(address, from) => {
        edges.push((from, bases[address]))
        if function.parameters.has(from) { _ = locals.swap_remove(address) }
      }
      :call(call) => {
        arguments = call.arguments.filter(argument => call.may_carry(argument))
        for at, from in arguments {
          edges.extend(
            call.results.filter(to => call.may_carry(to)).map(to => (Int(from), Int(to)))
          )

          // The callee may put it in a local variable, as in `batch.add(f)`.
          first = bases[arguments[0]]
          if at > 0 and call.holders.has(arguments[0]) and locals.has(first) {
            edges.push((from, first))
          }
        }
      }
      :variable(_, _) | :panicked(_) | :touch(_, _, _) => {}
    }
  }

  Graph.from_edges(function.register_count, edges) else panic("a function has all its registers")
}

// A register, as one of a function's instructions uses it.
pub data Value { function: FunctionId, instruction: Size, register: Register }

// Helpers that each wrap a callback in two ways would double the frames at every level. So one
// value wraps the same innermost callbacks only this often, and after that keeps the id it's given.
const max_wrappings = 4

// A large program may pass one pointer that leads to a callback to most of its functions. So a step
// only follows this many arguments that point at one. There's no limit on the other arguments.
const max_holders = 2000

// The callbacks of one step.
pub type Callbacks {
  sources: [Sources],
  ids: Map<(Value, List<CallbackId>), CallbackId> = Map(),  // by what they wrap
  innermost: List<CallbackId> = [],  // what each wraps in the end, or else itself
  wrappings: Map<(Value, List<CallbackId>), Int> = Map(),
  holder_count: Int = 0,
}

pub fn Callbacks.new(sources: [Sources]) -> Callbacks { Callbacks { sources } }

// Returns the callback in an argument, if the caller's parameters have the `given` ones.
pub fn Callbacks.passed(
  edit self,
  call: Call,
  argument: Value,
  given: [CallbackId?],
) -> CallbackId? {
  is_holder = call.holders.has(argument.register)
  if not call.may_carry(argument.register) or (is_holder and @holder_count == max_holders) {
    return none
  }

  id = try @identify(argument, given, @sources[argument.function].is_new[argument.register])
  if is_holder { @holder_count += 1 }
  id
}

// The same for what a function value captures, or an interface holds, as it's made.
pub fn Callbacks.inside(edit self, value: Value, given: [CallbackId?]) -> CallbackId? {
  @identify(value, given, @sources[value.function].holds_new[value.register])
}

fn Callbacks.identify(edit self, value: Value, given: [CallbackId?], is_new: Bool) -> CallbackId? {
  var wrapped = List<CallbackId>()
  for at, callback in given {
    if callback is some(id) and @sources[value.function].from_parameters[at][value.register] {
      wrapped.push_unique(id)
    }
  }

  if not is_new and wrapped.size <= 1 { return wrapped.first() }
  if @ids.get((value, wrapped)) is some(known) { return known }
  latest = wrapped.max()
  edit count = @wrappings.get_or_insert((value, wrapped.map(id => @innermost[id])), 0)
  if count == max_wrappings { return latest }
  count += 1
  id = @innermost.size
  @innermost.push(latest.map(inner => @innermost[inner]) else id)
  @ids[(value, wrapped)] = id
  id
}
