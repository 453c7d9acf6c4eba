// Steps that run the same reading and writing code may only be taking turns, as in a Register
// function that refuses duplicates. That excuses a read only inside a call of a function that both
// steps call, where that call may itself make the write, and the later step makes it nowhere else.
part proofs/excuses

import graph
import ./code { BodyId }
import ./effects { Act, Effects, Route, own_frame }
import ./events { Event }
import ./solver { FrameId }

// The later step does the same read, and each way to it in the earlier step is through a call that
// may make the write, of a function that the later step calls too, and only makes the write inside.
pub spec fn is_excused(earlier: Effects, read: Act, later: Effects, write: Act) -> Bool {
  opaque
  later.frames_doing(read) is not none
    and earlier.frames_doing(read) is some(readers)
    and frames_that_may_make(earlier, write) is some(may_write)
    and every way: List<FrameId> {
      if is_way(earlier, way) and readers.has(way[way.size - 1]) {
        any at in 1..way.size {
          is_among(earlier, may_write, later.bodies, way[at])
            and earlier.frames.get(way[at])?.body is some(body)
            and encloses(later, body, write)
        }
      }
    }
}

// Each way to the write is through a call of that function.
spec fn encloses(effects: Effects, body: BodyId, write: Act) -> Bool {
  opaque
  every way: List<FrameId> {
    if is_way(effects, way) and effects.frames_doing_just(write).has(way[way.size - 1]) {
      any at in 1..way.size { effects.frames.get(way[at])?.body == body }
    }
  }
}

spec fn is_enclosing(effects: [Effects], body: BodyId, write: Event) -> Bool {
  effects.get(write.step) is some(later) and encloses(later, body, write.act)
}

// A chain of calls, which begins with the step's own frame.
spec fn is_way(effects: Effects, way: [FrameId]) -> Bool {
  way.size > 0
    and way[0] == own_frame
    and every at in 1..way.size { does_call(effects, way[at - 1], way[at]) }
}

spec fn does_call(effects: Effects, caller: Int, callee: Int) -> Bool {
  0 <= caller < effects.callees.node_count
    and any target in effects.callees.successors(caller) { target == callee }
}

// The frame may make the write, and is a call of one of these functions.
spec fn is_among(effects: Effects, may_write: [Bool], bodies: Set<BodyId>, frame: Int) -> Bool {
  may_write.get(frame) == true
    and effects.frames.get(frame)?.body is some(body)
    and bodies.has(body)
}

// The frames that a step gets to with no excuse, and the functions whose calls excuse the rest.
type Search { is_exposed: List<Bool>, excusers: Set<BodyId>, rests_on_helper: Bool = false }

// The calls that lead to a read, without excusing it, and to the write that it misses.
pub data Routes { to_read: Route, to_write: Route }

// It keeps the latest search for each of the writes that one step's reads are judged against, and
// which functions enclose the writes of any step.
pub type Judge {
  pub readonly effects: [Effects],
  searches: Map<Event, Search> = Map(),             // by the reading step and the act that writes
  getters: Map<(Event, Act), Set<BodyId>> = Map(),  // by a read, and the act that writes
  enclosures: Map<(BodyId, Event), Bool> = Map(),
}
  claim every key, known in @searches {
    @effects.get(key.step) is some(earlier)
      and frames_that_may_make(earlier, key.act) is some(may_write)
      and is_complete(earlier, may_write, known)
  }
  claim every (body, write), is_enclosed in @enclosures {
    if is_enclosed { is_enclosing(@effects, body, write) }
  }

pub fn Judge.new(effects: [Effects]) -> Judge {
  claim identical(result.effects, effects)

  Judge { effects }
}

// Frees what's only of use for the last step's reads.
pub fn Judge.start_step(edit self) {
  claim identical(@effects, old @effects)

  @searches = Map()
  @getters = Map()
}

// Returns none if shared code excuses the read from a later step's write.
pub fn Judge.unexcused(edit self, read: Event, write: Event) -> Routes? {
  require read.step < @effects.size, write.step < @effects.size
  claim result is not none
    or is_excused(@effects[read.step], read.act, @effects[write.step], write.act)
  claim identical(@effects, old @effects)

  effects = @effects
  earlier = effects[read.step]
  later = effects[write.step]
  if later.frames_doing(read.act) is none {
    return plain_routes(earlier, read.act, later, write.act)
  }

  readers = earlier.frames_doing(read.act) else panic("each act has a frame")

  // Many steps may share a registry. The same calls excuse the read for each that makes them too.
  key = Event { step: read.step, act: write.act }
  if @searches.get(key) is some(known)
      and later.bodies.has_all(known.excusers)
      and not readers.any(frame => known.is_exposed[frame]) {
    (excusers, rests_on_helper) = (copy known.excusers, known.rests_on_helper)
    proof hidden_is_excused(earlier, read.act, later, write.act, known)
    if @first_with_way_around(excusers, write) is none
        and not (rests_on_helper and @has_lost_excuse(read, write)) {
      return none
    }
  }

  may_write = frames_that_may_make(earlier, write.act)
    else return plain_routes(earlier, read.act, later, write.act)
  var found = @search_for_excuses(earlier, may_write, write, Set())

  // The setter's callback goes through the getter's lock helper too, so that helper encloses the
  // write. It mustn't take over the excuse that the getter has lost.
  helpers = helpers_in(earlier, may_write, write.act)
  if helpers.has_any(found.excusers) {
    if @has_lost_excuse(read, write) {
      found = @search_for_excuses(earlier, may_write, write, helpers)
    } else {
      found.rests_on_helper = true
    }
  }

  if not readers.any(frame => found.is_exposed[frame]) {
    proof hidden_is_excused(earlier, read.act, later, write.act, found)
    @searches[key] = found
    return none
  }

  to_read = found.route(earlier, Set.of(readers))
  var avoided = Set<BodyId>()
  for frame in to_read {
    if may_write[frame]
        and earlier.frames[frame].body is some(body)
        and not @is_enclosed(body, write) {
      avoided.add(body)
    }
  }

  Routes { to_read, to_write: later.shortest_route(write.act, avoided) }
}

// Returns the functions with a call that may make the write only through a callback it's given.
fn helpers_in(effects: Effects, may_write: [Bool], write: Act) -> Set<BodyId> {
  writers = effects.frames_doing(write) else panic("the step may make the write")
  callers = effects.callees.reversed()

  // What a callback does is the doing of whoever provides it, and not of whoever calls it.
  authors = graph.reachable(
    writers,
    frame => copy effects.frames[frame].providers
      else callers.successors(frame).map(caller => FrameId(caller)),
  )
  var helpers = Set<BodyId>()
  for frame, call in effects.frames {
    if may_write[frame]
        and call.is_given_callback
        and not authors.has(frame)
        and call.body is some(body) {
      helpers.add(body)
    }
  }

  helpers
}

// Whether a function that both steps call would excuse the read, but for a way around it.
fn Judge.has_lost_excuse(edit self, read: Event, write: Event) -> Bool {
  require read.step < @effects.size, write.step < @effects.size
  claim identical(@effects, old @effects) and identical(@searches, old @searches)

  effects = @effects
  getters = @getters
    .get_or_insert_by((read, write.act), () => getters_in(effects[read.step], read.act, write.act))
    .intersection(effects[write.step].bodies)
  @first_with_way_around(getters, write) is not none
}

// Returns the functions with a call that may do both, other than helpers.
fn getters_in(effects: Effects, read: Act, write: Act) -> Set<BodyId> {
  readers = effects.frames_doing(read) else panic("each act has a frame")
  may_write = frames_that_may_make(effects, write) else panic("the step may make the write")
  may_read = effects.callees.reversed().reachable(readers)
  Set.of(may_read.filter(frame => may_write[frame]).filter_map(frame => effects.frames[frame].body))
    .difference(helpers_in(effects, may_write, write))
}

fn plain_routes(earlier: Effects, read: Act, later: Effects, write: Act) -> Routes {
  Routes { to_read: earlier.first_route(read), to_write: later.shortest_route(write, Set()) }
}

// A function that encloses the write is on its first route. Only those that the search stops at are
// checked, since each check is a search of the later step.
fn Judge.search_for_excuses(
  edit self,
  earlier: Effects,
  may_write: [Bool],
  write: Event,
  barred: Set<BodyId>,
) -> Search {
  require write.step < @effects.size
  claim identical(@effects, old @effects)
  claim is_complete(earlier, may_write, result)
  claim every body in result.excusers {
    @effects[write.step].bodies.has(body) and is_enclosing(@effects, body, write)
  }

  effects = @effects
  later = effects[write.step]
  on_route = Set.of(later.first_route(write.act).filter_map(frame => later.frames[frame].body))
  var bodies = on_route.intersection(later.bodies).difference(barred)
  loop {
    found = search(earlier, may_write, bodies)
    bypassed = @first_with_way_around(found.excusers, write) else return found
    _ = bodies.swap_remove(bypassed)
  }
}

// Returns one of the functions that the write's step can get to the write without calling.
fn Judge.first_with_way_around(edit self, bodies: Set<BodyId>, write: Event) -> BodyId? {
  require write.step < @effects.size
  claim identical(@effects, old @effects) and identical(@searches, old @searches)
  claim result is not none or every body in bodies { is_enclosing(@effects, body, write) }

  for body in bodies {
    if not @is_enclosed(body, write) { return body }
  }

  none
}

fn Judge.is_enclosed(edit self, body: BodyId, write: Event) -> Bool {
  require write.step < @effects.size
  claim identical(@effects, old @effects) and identical(@searches, old @searches)
  claim if result { is_enclosing(@effects, body, write) }

  if @enclosures.get((body, write)) is some(known) { return known }
  found = only_writes_inside(@effects[write.step], body, write.act)
  @enclosures[(body, write)] = found
  found
}

fn only_writes_inside(effects: Effects, body: BodyId, write: Act) -> Bool {
  claim if result { encloses(effects, body, write) }

  everywhere = List.filled(effects.frames.size, true)
  found = search(effects, everywhere, Set.of([body]))
  proof hidden_is_enclosed(effects, everywhere, body, write, found)
  not effects.frames_doing_just(write).any(frame => found.is_exposed[frame])
}

// Returns a flag for each frame, or none if the step doesn't make the write at all.
fn frames_that_may_make(effects: Effects, write: Act) -> List<Bool>? {
  writers = try effects.frames_doing(write)

  // What a sync.Once runs has its own rule, and is no excuse for the calls around it.
  effects.callees.reversed()
    .reached_along(writers, (callee, _) => not effects.frames[callee].runs_once)
}

// Goes everywhere, except into the calls of these functions that may make the write.
fn search(earlier: Effects, may_write: [Bool], bodies: Set<BodyId>) -> Search {
  claim is_complete(earlier, may_write, result)
  claim every body in result.excusers { bodies.has(body) }

  is_excuse = List.filled_by(
    earlier.frames.size,
    frame => may_write[frame] and earlier.frames[frame].body is some(body) and bodies.has(body),
  )

  var is_exposed = List.filled(earlier.callees.node_count, false), excusers = Set<BodyId>()
  exposed =
    earlier.callees.mark_reached(edit is_exposed, [own_frame], (_, callee) => not is_excuse[callee])
  for at, frame in exposed {
    callees = earlier.callees.successors(frame)
    for next, callee in callees {
      invariant every done in 0..at {
        stops_at(earlier, may_write, is_exposed, excusers, exposed[done])
      }

      invariant every done in 0..next {
        is_exposed.get(callees[done]) == true
          or is_among(earlier, may_write, excusers, callees[done])
      }

      if is_excuse[callee] and earlier.frames[callee].body is some(body) { excusers.add(body) }
    }
  }

  Search { is_exposed, excusers }
}

// Returns the route to the nearest goal.
fn Search.route(self, earlier: Effects, goals: Set<FrameId>) -> Route {
  if goals.has(own_frame) { return [] }
  exposed = earlier.callees.filter_edges((_, edge) => @is_exposed[edge.target])
  path =
    exposed.shortest_path(own_frame, frame => goals.has(frame)) else panic("the search got there")
  path[1..].map(frame => FrameId(frame))
}
