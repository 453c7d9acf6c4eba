// Steps that run the same reading and writing code may only be taking turns, as in a Register
// function that refuses duplicates. That excuses a read only inside a call of a function that both
// steps call, where that call may itself make the write, and the later step makes it nowhere else.
part proofs/excuses

import graph
import ./code { BodyId }
import ./effects { Act, Effects, own_frame }
import ./events { Event }
import ./routes
import ./solver { FrameId }

// The later step does the same read, and each way to it in the earlier step is through a call that
// may make the write, of a function that the later step calls too, and only makes the write inside.
pub spec fn is_excused(earlier: Effects, read: Act, later: Effects, write: Act) -> Bool {
  opaque
  later.frames_doing(read) is not none
    and earlier.frames_doing(read) is some(readers)
    and frames_that_may_make(earlier, write) is some(may_write)
    and every way: List<FrameId> {
      if is_way(earlier, way) and readers.has(way[way.size - 1]) {
        any at in 1..way.size {
          is_among(earlier, may_write, later.bodies, way[at])
            and earlier.frames.get(way[at])?.body is some(body)
            and encloses(later, body, write)
        }
      }
    }
}

// Each way to the write is through a call of that function.
spec fn encloses(effects: Effects, body: BodyId, write: Act) -> Bool {
  opaque
  every way: List<FrameId> {
    if is_way(effects, way) and effects.frames_doing_just(write).has(way[way.size - 1]) {
      any at in 1..way.size { effects.frames.get(way[at])?.body == body }
    }
  }
}

spec fn is_enclosing(effects: [Effects], body: BodyId, write: Event) -> Bool {
  effects.get(write.step) is some(later) and encloses(later, body, write.act)
}

// A chain of calls, which begins with the step's own frame.
spec fn is_way(effects: Effects, way: [FrameId]) -> Bool {
  way.size > 0
    and way[0] == own_frame
    and every at in 1..way.size { does_call(effects, way[at - 1], way[at]) }
}

spec fn does_call(effects: Effects, caller: Int, callee: Int) -> Bool {
  0 <= caller < effects.callees.node_count
    and any target in effects.callees.successors(caller) { target == callee }
}

// The frame may make the write, and is a call of one of these functions.
spec fn is_among(effects: Effects, may_write: [Bool], bodies: Set<BodyId>, frame: Int) -> Bool {
  may_write.get(frame) == true
    and effects.frames.get(frame)?.body is some(body)
    and bodies.has(body)
}

pub type Verdict =
  | excused
  | unshared           // The steps don't both run the read and the write.
  | exposed(Exposure)  // They do, but there's a way to the read that has no excuse.

// Each list has a flag for each frame of the reading step.
pub data Exposure { is_exposed: List<Bool>, may_write: List<Bool> }

// The frames that a step gets to with no excuse, and the functions whose calls excuse the rest.
type Search { is_exposed: List<Bool>, excusers: Set<BodyId>, rests_on_helper: Bool = false }

// Why a search's excusers won't do.
type Objection = way_around(BodyId) | lost_excuse

// Its maps are only caches. The first two are for one step's reads, so it's fastest if those are
// judged together.
pub type Judge {
  pub readonly effects: [Effects],
  reader: Size = 0,                               // that step
  searches: Map<Act, Search> = Map(),             // by write, the latest that excused a read
  getters: Map<(Act, Act), Set<BodyId>> = Map(),  // by read and write
  enclosures: Map<(BodyId, Event), Bool> = Map(),
}
  claim every write, known in @searches {
    @effects.get(@reader) is some(earlier)
      and frames_that_may_make(earlier, write) is some(may_write)
      and is_complete(earlier, may_write, known)
  }
  claim every (body, write), is_enclosed in @enclosures {
    if is_enclosed { is_enclosing(@effects, body, write) }
  }

pub fn Judge.new(effects: [Effects]) -> Judge {
  claim identical(result.effects, effects)

  Judge { effects }
}

// Decides whether shared code excuses the read from a later step's write.
pub fn Judge.verdict(edit self, read: Event, write: Event) -> Verdict {
  require read.step < @effects.size, write.step < @effects.size
  claim if result is :excused {
    is_excused(@effects[read.step], read.act, @effects[write.step], write.act)
  }

  claim identical(@effects, old @effects)

  effects = @effects
  earlier = effects[read.step]
  later = effects[write.step]
  if later.frames_doing(read.act) is none { return :unshared }
  @turn_to(read.step)
  if @has_known_excuse(read, write) { return :excused }
  may_write = frames_that_may_make(earlier, write.act) else return :unshared
  found = @search_for_excuse(read, write, may_write)
  if found.exposes(earlier, read.act) {
    return :exposed(Exposure { is_exposed: take found.is_exposed, may_write })
  }

  proof hidden_is_excused(earlier, read.act, later, write.act, found)
  @searches[write.act] = found
  :excused
}

// The rule for which functions may excuse a read, of those that both steps call.
fn Judge.objection(
  edit self,
  excusers: Set<BodyId>,
  rests_on_helper: Bool,
  read: Event,
  write: Event,
) -> Objection? {
  require read.step < @effects.size, write.step < @effects.size
  proved require read.step == @reader
  claim identical(@effects, old @effects) and @reader == old @reader
  claim result is not none or every body in excusers { is_enclosing(@effects, body, write) }

  if @first_with_way_around(excusers, write) is some(body) { return :way_around(body) }

  // The setter's callback goes through the getter's lock helper too, so that helper encloses the
  // write. It mustn't take over the excuse that the getter has lost.
  if rests_on_helper and @has_lost_excuse(read, write) { :lost_excuse } else { none }
}

// Searches again without the functions that are objected to, until none is. Only those that a
// search stops at are checked, since each check is a search of the later step.
fn Judge.search_for_excuse(edit self, read: Event, write: Event, may_write: [Bool]) -> Search {
  require read.step < @effects.size, write.step < @effects.size
  proved require read.step == @reader
  claim identical(@effects, old @effects) and @reader == old @reader
  claim is_complete(@effects[read.step], may_write, result)
  claim every body in result.excusers {
    @effects[write.step].bodies.has(body) and is_enclosing(@effects, body, write)
  }

  effects = @effects
  earlier = effects[read.step]
  later = effects[write.step]
  helpers = helpers_in(earlier, may_write, write.act)

  // A function that encloses the write is on its first route.
  on_route = Set.of(routes.first(later, write.act).filter_map(frame => later.frames[frame].body))
  var bodies = on_route.intersection(later.bodies)
  loop {
    var found = search(earlier, may_write, bodies)
    found.rests_on_helper = helpers.has_any(found.excusers)
    match @objection(found.excusers, found.rests_on_helper, read, write) {
      none => return found
      some(:way_around(body)) => _ = bodies.swap_remove(body)
      some(:lost_excuse) => bodies = bodies.difference(helpers)
    }
  }
}

// Many steps may share a registry. The same calls excuse the read for each that makes them too.
fn Judge.has_known_excuse(edit self, read: Event, write: Event) -> Bool {
  require read.step < @effects.size, write.step < @effects.size
  proved require read.step == @reader
  proved require @effects[write.step].frames_doing(read.act) is not none
  claim identical(@effects, old @effects) and @reader == old @reader
  claim if result {
    is_excused(@effects[read.step], read.act, @effects[write.step], write.act)
  }

  effects = @effects
  earlier = effects[read.step]
  later = effects[write.step]
  known = @searches.get(write.act) else return false
  if not later.bodies.has_all(known.excusers) or known.exposes(earlier, read.act) { return false }
  (excusers, rests_on_helper) = (copy known.excusers, known.rests_on_helper)
  proof hidden_is_excused(earlier, read.act, later, write.act, known)
  @objection(excusers, rests_on_helper, read, write) is none
}

// Frees what was only of use for another step's reads.
fn Judge.turn_to(edit self, reader: Size) {
  claim identical(@effects, old @effects) and @reader == reader

  if reader == @reader { return }
  @reader = reader
  @searches = Map()
  @getters = Map()
}

fn Search.exposes(self, effects: Effects, read: Act) -> Bool {
  readers = effects.frames_doing(read) else panic("each act has a frame")
  readers.any(frame => @is_exposed[frame])
}

// Returns the functions with a call that may make the write only through a callback it's given.
fn helpers_in(effects: Effects, may_write: [Bool], write: Act) -> Set<BodyId> {
  writers = effects.frames_doing(write) else panic("the step may make the write")
  callers = effects.callees.reversed()

  // What a callback does is the doing of whoever provides it, and not of whoever calls it.
  authors = graph.reachable(
    writers,
    frame => copy effects.frames[frame].providers
      else callers.successors(frame).map(caller => FrameId(caller)),
  )
  var helpers = Set<BodyId>()
  for frame, call in effects.frames {
    if may_write[frame]
        and call.is_given_callback
        and not authors.has(frame)
        and call.body is some(body) {
      helpers.add(body)
    }
  }

  helpers
}

// Whether a function that both steps call would excuse the read, but for a way around it.
fn Judge.has_lost_excuse(edit self, read: Event, write: Event) -> Bool {
  require read.step < @effects.size, write.step < @effects.size
  proved require read.step == @reader
  claim identical(@effects, old @effects) and @reader == old @reader

  effects = @effects
  getters = @getters
    .get_or_insert_by(
      (read.act, write.act),
      () => getters_in(effects[read.step], read.act, write.act),
    )
    .intersection(effects[write.step].bodies)
  @first_with_way_around(getters, write) is not none
}

// Returns the functions with a call that may do both, other than helpers.
fn getters_in(effects: Effects, read: Act, write: Act) -> Set<BodyId> {
  readers = effects.frames_doing(read) else panic("each act has a frame")
  may_write = frames_that_may_make(effects, write) else panic("the step may make the write")
  may_read = effects.callees.reversed().reachable(readers)
  Set.of(may_read.filter(frame => may_write[frame]).filter_map(frame => effects.frames[frame].body))
    .difference(helpers_in(effects, may_write, write))
}

// Returns one of the functions that the write's step can get to the write without calling.
fn Judge.first_with_way_around(edit self, bodies: Set<BodyId>, write: Event) -> BodyId? {
  require write.step < @effects.size
  claim identical(@effects, old @effects) and @reader == old @reader
  claim result is not none or every body in bodies { is_enclosing(@effects, body, write) }

  for body in bodies {
    if not @is_enclosed(body, write) { return body }
  }

  none
}

// Whether the write's step only gets to it inside calls of that function.
pub fn Judge.is_enclosed(edit self, body: BodyId, write: Event) -> Bool {
  require write.step < @effects.size
  claim identical(@effects, old @effects) and @reader == old @reader
  claim if result { is_enclosing(@effects, body, write) }

  if @enclosures.get((body, write)) is some(known) { return known }
  found = only_writes_inside(@effects[write.step], body, write.act)
  @enclosures[(body, write)] = found
  found
}

fn only_writes_inside(effects: Effects, body: BodyId, write: Act) -> Bool {
  claim if result { encloses(effects, body, write) }

  everywhere = List.filled(effects.frames.size, true)
  found = search(effects, everywhere, Set.of([body]))
  proof hidden_is_enclosed(effects, everywhere, body, write, found)
  not effects.frames_doing_just(write).any(frame => found.is_exposed[frame])
}

// Returns a flag for each frame, or none if the step doesn't make the write at all.
fn frames_that_may_make(effects: Effects, write: Act) -> List<Bool>? {
  writers = try effects.frames_doing(write)

  // What a sync.Once runs has its own rule, and is no excuse for the calls around it.
  effects.callees.reversed()
    .reached_along(writers, (callee, _) => not effects.frames[callee].runs_once)
}

// Goes everywhere, except into the calls of these functions that may make the write.
fn search(earlier: Effects, may_write: [Bool], bodies: Set<BodyId>) -> Search {
  claim is_complete(earlier, may_write, result)
  claim every body in result.excusers { bodies.has(body) }

  is_excuse = List.filled_by(
    earlier.frames.size,
    frame => may_write[frame] and earlier.frames[frame].body is some(body) and bodies.has(body),
  )

  var is_exposed = List.filled(earlier.callees.node_count, false), excusers = Set<BodyId>()
  exposed =
    earlier.callees.mark_reached(edit is_exposed, [own_frame], (_, callee) => not is_excuse[callee])
  for at, frame in exposed {
    callees = earlier.callees.successors(frame)
    for next, callee in callees {
      invariant every done in 0..at {
        stops_at(earlier, may_write, is_exposed, excusers, exposed[done])
      }

      invariant every done in 0..next {
        is_exposed.get(callees[done]) == true
          or is_among(earlier, may_write, excusers, callees[done])
      }

      if is_excuse[callee] and earlier.frames[callee].body is some(body) { excusers.add(body) }
    }
  }

  Search { is_exposed, excusers }
}
