// Finds the chains of calls that the report prints beside a read or a write.
import ./code { BodyId }
import ./effects { Act, Effects, own_frame }
import ./events { Event }
import ./solver { FrameId }

// The frames that lead to an act, outermost first, and without the step's own.
pub type Route = List<FrameId>

// Returns the first route that was found to one of the step's acts.
pub fn first(effects: Effects, act: Act) -> Route {
  access = effects.accesses.get(act) else panic("only the step's own acts are asked about")
  var route = Route(), frame = access.frame
  while effects.frames[frame].caller is some(caller) {
    route.push(frame)
    frame = caller
  }

  route.reversed()
}

// Returns the nearest route to an act, of those that stay on the frames that are flagged.
pub fn among(effects: Effects, act: Act, is_allowed: [Bool]) -> Route {
  goals = Set.of(effects.frames_doing(act) else panic("only the step's own acts are asked about"))
  if goals.has(own_frame) { return [] }
  allowed = effects.callees.filter_edges((_, edge) => is_allowed[edge.target])
  path = allowed.shortest_path(own_frame, frame => goals.has(frame))
    else panic("the flagged frames lead to the act")
  path[1..].map(frame => FrameId(frame))
}

// A step may have thousands of writes to print, so this keeps its hops with nothing avoided.
pub type Router { effects: [Effects], hops_by_step: Map<Size, List<Hop?>> = Map() }

pub fn Router.new(effects: [Effects]) -> Router { Router { effects } }

// Returns a route to an event that names as few calls as any, and has none of the `avoided`
// functions. The first route wins a tie, and stands in if there's no way around them.
pub fn Router.shortest(edit self, event: Event, avoided: Set<BodyId>) -> Route {
  effects = @effects[event.step]
  usual = first(effects, event.act)
  goals = effects.frames_doing_just(event.act)
  nearest = if avoided.is_empty() {
    route_by(@hops_by_step.get_or_insert_by(event.step, () => hops_around(effects, avoided)), goals)
  } else {
    route_by(hops_around(effects, avoided), goals)
  }

  found = nearest else return usual
  bodies = usual.filter_map(frame => effects.frames[frame].body)
  is_shorter = found.count(frame => effects.frames[frame].body is not none) < bodies.size
  if is_shorter or bodies.any(body => avoided.has(body)) { found } else { usual }
}

// The end of a shortest route to a frame. Only the functions in the source add to its length.
data Hop { caller: FrameId, length: Int }

// Returns a hop for each frame that the step gets to without calling the `avoided` functions.
fn hops_around(effects: Effects, avoided: Set<BodyId>) -> List<Hop?> {
  var hops: List<Hop?> = List.filled(effects.frames.size, none), waiting = Deque<(FrameId, Int)>()
  hops[own_frame] = Hop { caller: own_frame, length: 0 }
  waiting.push_back((own_frame, 0))
  while waiting.pop_front() is some((caller, before)) {
    for callee in effects.callees.successors(caller) {
      body = effects.frames[callee].body
      if hops[callee] is not none or (body is some(id) and avoided.has(id)) { continue }
      length = if body is none { before } else { before + 1 }
      hops[callee] = Hop { caller, length }
      if body is none {
        waiting.push_front((callee, length))
      } else {
        waiting.push_back((callee, length))
      }
    }
  }

  hops
}

// Returns the route to the nearest goal that the hops lead to.
fn route_by(hops: [Hop?], goals: [FrameId]) -> Route? {
  reached = goals.filter_map(goal => ((try hops[goal]).length, goal))
  var route = Route(), frame = (try reached.min()).1
  while frame != own_frame and hops[frame] is some(hop) {
    route.push(frame)
    frame = hop.caller
  }

  route.reversed()
}
