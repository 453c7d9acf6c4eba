// Steps that run the same reading and writing code may only be taking turns, as in a Register
// function that refuses duplicates. That excuses a read only inside a call of a function that both
// steps call, where that call may itself make the write.
part proofs/excuses

import ./code { BodyId }
import ./effects { Act, Effects, Route, own_frame }
import ./solver { FrameId }

// The later step does the same read, and each way to it in the earlier step is through a call that
// may make the write, of a function that the later step calls too, and only makes the write inside.
pub spec fn is_excused(earlier: Effects, read: Act, later: Effects, write: Act) -> Bool {
  opaque
  later.frames_doing(read) is not none
    and earlier.frames_doing(read) is some(readers)
    and frames_that_may_make(earlier, write) is some(may_write)
    and every way: List<FrameId> {
      if is_way(earlier, way) and readers.has(way[way.size - 1]) {
        any at in 1..way.size {
          is_among(earlier, may_write, later.bodies, way[at])
            and earlier.calls.get(way[at])?.body is some(body)
            and encloses(later, body, write)
        }
      }
    }
}

// Each way to the write is through a call of that function.
spec fn encloses(effects: Effects, body: BodyId, write: Act) -> Bool {
  opaque
  every way: List<FrameId> {
    if is_way(effects, way) and effects.frames_doing_just(write).has(way[way.size - 1]) {
      any at in 1..way.size { effects.calls.get(way[at])?.body == body }
    }
  }
}

// A chain of calls, which begins with the step's own frame.
spec fn is_way(effects: Effects, way: [FrameId]) -> Bool {
  way.size > 0
    and way[0] == own_frame
    and every at in 1..way.size { does_call(effects, way[at - 1], way[at]) }
}

spec fn does_call(effects: Effects, caller: Int, callee: Int) -> Bool {
  0 <= caller < effects.callees.node_count
    and any target in effects.callees.successors(caller) { target == callee }
}

// The frame may make the write, and is a call of one of these functions.
spec fn is_among(effects: Effects, may_write: [Bool], bodies: Set<BodyId>, frame: Int) -> Bool {
  may_write.get(frame) == true and effects.calls.get(frame)?.body is some(body) and bodies.has(body)
}

// The frames that a step gets to with no excuse, and the functions whose calls excuse the rest.
type Search { is_exposed: List<Bool>, excusers: Set<BodyId> }

// Judges the reads of one step. It keeps the latest search for each write.
pub type Judge { pub readonly earlier: read Effects, searches: Map<Act, Search> = Map() }
  claim every write, known in @searches {
    frames_that_may_make(@earlier, write) is some(may_write)
      and is_complete(@earlier, may_write, known)
  }

pub fn Judge.new(earlier: Effects) -> Judge {
  claim identical(result.earlier, earlier)

  Judge { earlier }
}

// Returns a route to a read that isn't excused from the later step's write, if there is one.
pub fn Judge.unexcused_route(edit self, read: Act, later: Effects, write: Act) -> Route? {
  claim result is not none or is_excused(@earlier, read, later, write)
  claim identical(@earlier, old @earlier)

  earlier = @earlier
  if later.frames_doing(read) is none { return earlier.first_route(read) }
  readers = earlier.frames_doing(read) else panic("each act has a frame")

  // Many steps may share a registry. The same calls excuse the read for each that makes them too.
  if @searches.get(write) is some(known)
      and later.bodies.has_all(known.excusers)
      and not readers.any(frame => known.is_exposed[frame]) {
    proof hidden_is_excused(earlier, read, later, write, known)
    return none
  }

  may_write = frames_that_may_make(earlier, write) else return earlier.first_route(read)
  found = search(earlier, may_write, later)
  is_exposed = readers.any(frame => found.is_exposed[frame])
  route = if is_exposed { some(found.route(earlier, Set.of(readers))) } else { none }
  @searches[write] = found
  route
}

// Returns a flag for each frame, or none if the step doesn't make the write at all.
fn frames_that_may_make(effects: Effects, write: Act) -> List<Bool>? {
  writers = try effects.frames_doing(write)

  // What a sync.Once runs has its own rule, and is no excuse for the calls around it.
  effects.callees.reversed()
    .reached_along(writers, (callee, _) => not effects.calls[callee].runs_once)
}

fn search(earlier: Effects, may_write: [Bool], later: Effects) -> Search {
  claim is_complete(earlier, may_write, result)
  claim every body in result.excusers { later.bodies.has(body) }

  is_excuse = List.filled_by(
    earlier.calls.size,
    frame => may_write[frame]
      and earlier.calls[frame].body is some(body)
      and later.bodies.has(body),
  )

  var is_exposed = List.filled(earlier.callees.node_count, false), excusers = Set<BodyId>()
  exposed =
    earlier.callees.mark_reached(edit is_exposed, [own_frame], (_, callee) => not is_excuse[callee])
  for at, frame in exposed {
    callees = earlier.callees.successors(frame)
    for next, callee in callees {
      invariant every body in excusers { later.bodies.has(body) }
      invariant every done in 0..at {
        stops_at(earlier, may_write, is_exposed, excusers, exposed[done])
      }

      invariant every done in 0..next {
        is_exposed.get(callees[done]) == true
          or is_among(earlier, may_write, excusers, callees[done])
      }

      if is_excuse[callee] and earlier.calls[callee].body is some(body) { excusers.add(body) }
    }
  }

  Search { is_exposed, excusers }
}

// Returns the route to the nearest goal.
fn Search.route(self, earlier: Effects, goals: Set<FrameId>) -> Route {
  if goals.has(own_frame) { return [] }
  exposed = earlier.callees.filter_edges((_, edge) => @is_exposed[edge.target])
  path =
    exposed.shortest_path(own_frame, frame => goals.has(frame)) else panic("the search got there")
  path[1..].map(frame => FrameId(frame))
}
