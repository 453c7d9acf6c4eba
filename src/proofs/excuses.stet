// Why a search that doesn't get to a read shows that it's excused.
part of excuses

// The search went everywhere, except into calls of its excusers that may make the write.
spec fn is_complete(effects: Effects, may_write: [Bool], found: Search) -> Bool {
  found.is_exposed.get(own_frame) == true and every frame, is_exposed in found.is_exposed {
    if is_exposed {
      stops_at(effects, may_write, found.is_exposed, found.excusers, frame)
    }
  }
}

spec fn stops_at(
  effects: Effects,
  may_write: [Bool],
  is_exposed: [Bool],
  excusers: Set<BodyId>,
  frame: Int,
) -> Bool {
  0 <= frame < effects.callees.node_count and every callee in effects.callees.successors(frame) {
    is_exposed.get(callee) == true or is_among(effects, may_write, excusers, callee)
  }
}

proof fn hidden_is_excused(earlier: Effects, read: Act, later: Effects, write: Act, found: Search) {
  require frames_that_may_make(earlier, write) is some(may_write)
    and is_complete(earlier, may_write, found)
  require later.frames_doing(read) is not none
  require every body in found.excusers { later.bodies.has(body) }
  claim if earlier.frames_doing(read) is some(readers)
      and (every frame in readers { found.is_exposed.get(frame) != true })
      and every body in found.excusers { encloses(later, body, write) } {
    is_excused(earlier, read, later, write)
  }

  if frames_that_may_make(earlier, write) is some(may_write) {
    prove every way: List<FrameId> {
      if is_way(earlier, way) {
        found.is_exposed.get(way[way.size - 1]) == true
          or any at in 1..way.size { is_among(earlier, may_write, found.excusers, way[at]) }
      }
    } by {
      // This goes by induction along the way.
      way_is_exposed(earlier, may_write, found, way, way.size - 1)
    }
  }
}

proof fn hidden_is_enclosed(
  effects: Effects,
  may_write: [Bool],
  body: BodyId,
  write: Act,
  found: Search,
) {
  require is_complete(effects, may_write, found)
  require every other in found.excusers { other == body }
  claim if every frame in effects.frames_doing_just(write) { found.is_exposed.get(frame) != true } {
    encloses(effects, body, write)
  }

  prove every way: List<FrameId> {
    if is_way(effects, way) {
      found.is_exposed.get(way[way.size - 1]) == true
        or any at in 1..way.size { is_among(effects, may_write, found.excusers, way[at]) }
    }
  } by {
    // This goes by induction along the way.
    way_is_exposed(effects, may_write, found, way, way.size - 1)
  }
}

// Both proofs rest on this: a way stays on exposed frames until it meets an excuser.
proof fn way_is_exposed(
  effects: Effects,
  may_write: [Bool],
  found: Search,
  way: [FrameId],
  at: Int,
) {
  require is_complete(effects, may_write, found), is_way(effects, way), 0 <= at < way.size
  claim found.is_exposed.get(way[at]) == true
    or any stop in 1..way.size { is_among(effects, may_write, found.excusers, way[stop]) }

  if at > 0 { way_is_exposed(effects, may_write, found, way, at - 1) }
}
