// Steps that run the same reading and writing code may only be taking turns, as in a Register
// function that refuses duplicates. That excuses a read only inside a call of a function that both
// steps call, where that call may itself make the write.
import ./code { BodyId }
import ./effects { Act, Effects, Route, own_frame }
import ./solver { FrameId }

// The frames that a step gets to with no excuse, and the functions whose calls excuse the rest.
type Search { is_exposed: List<Bool>, excusers: Set<BodyId> }

// Judges the reads of one step. It keeps the latest search for each write.
pub type Judge { earlier: read Effects, searches: Map<Act, Search> = Map() }

pub fn Judge.new(earlier: Effects) -> Judge { Judge { earlier } }

// Returns a route to a read that isn't excused from the later step's write, if there is one.
// `readers` are the frames that do the read.
pub fn Judge.unexcused_route(
  edit self,
  read: Act,
  readers: [FrameId],
  later: Effects,
  write: Act,
) -> Route? {
  earlier = @earlier
  if later.frames_doing(read) is none { return earlier.first_route(read) }

  // Many steps may share a registry. The same calls excuse the read for each that makes them too.
  if @searches.get(write) is some(known)
      and later.bodies.has_all(known.excusers)
      and not readers.any(frame => known.is_exposed[frame]) {
    return none
  }

  writers = earlier.frames_doing(write) else return earlier.first_route(read)
  found = search(earlier, writers, later)
  route =
    readers.first_where(frame => found.is_exposed[frame]).map(frame => found.route(earlier, frame))
  @searches[write] = found
  route
}

// `writers` are the earlier step's own frames that make the later step's write.
fn search(earlier: Effects, writers: [FrameId], later: Effects) -> Search {
  // What a sync.Once runs has its own rule, and is no excuse for the calls around it.
  may_write = earlier.callees.reversed()
    .reached_along(writers, (callee, _) => not earlier.calls[callee].runs_once)

  var excusers = Set<BodyId>()
  is_exposed = earlier.callees.reached_along([own_frame], (_, callee) => {
    body = earlier.calls[callee].body else return true
    is_excuse = may_write[callee] and later.bodies.has(body)
    if is_excuse { excusers.add(body) }
    not is_excuse
  })

  Search { is_exposed, excusers }
}

fn Search.route(self, earlier: Effects, goal: FrameId) -> Route {
  if goal == own_frame { return [] }
  exposed = earlier.callees.filter_edges((_, edge) => @is_exposed[edge.target])
  path = exposed.shortest_path(own_frame, frame => frame == goal) else panic("the search got there")
  path[1..].map(frame => FrameId(frame))
}
