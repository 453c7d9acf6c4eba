// What's kept of the solver's frames, once their step is over.
import ./callbacks { Sources }
import ./code { BodyId, Code, FunctionId, Site }
import ./memory { CellId, Memory }
import ./onces
import ./solver { Frame, FrameId }

pub data FrameSummary {
  function: FunctionId? = none,  // A bundle's proxy, in effects.stet, has none.
  body: BodyId? = none,
  caller: FrameId? = none,       // the first that was found
  interface_call: Site? = none,  // if it's through an interface
  is_hidden: Bool = false,       // whether it is, or its `caller` is hidden
  guards: List<CellId>,          // those of its acts
  runs_once: Bool = false,       // whether a sync.Once that outlives the step makes it
  is_given_callback: Bool = false,
  providers: List<FrameId>? = none,  // if it's of a callback, the frames that make or fetch that
}

pub fn of_frames(
  code: Code,
  sources: [Sources],
  memory: Memory,
  frames: [Frame],
) -> List<FrameSummary> {
  providers = providers_of(code, sources, memory, frames)
  var summaries = List<FrameSummary>()
  summaries.reserve(frames.size)  // Every step keeps its list, so spare room would add up.
  for frame in frames {
    guards = onces.guards_of(memory, frame)
    summaries.push(FrameSummary {
      function: frame.function,
      body: code.functions[frame.function].body,
      caller: frame.caller,
      interface_call: if frame.is_interface_call { frame.site } else { none },
      is_hidden: frame.is_interface_call
        or (frame.caller is some(caller) and summaries[caller].is_hidden),
      runs_once: frame.is_called_by_once and not guards.is_empty(),
      guards,
      is_given_callback: frame.given.any(callback => callback is not none),
      providers: if frame.runs.is_empty() {
        none
      } else {
        some(frame.runs.keys().flat_map(callback => copy providers[callback]))
      },
    })
  }

  summaries
}

// Returns the frames that make each callback that's run, or fetch it without being given it.
fn providers_of(
  code: Code,
  sources: [Sources],
  memory: Memory,
  frames: [Frame],
) -> Map<CellId, List<FrameId>> {
  var providers = Map<CellId, List<FrameId>>()
  for frame in frames {
    for callback in frame.runs { providers[callback] = [] }
  }

  if providers.is_empty() { return providers }
  for id, frame in frames {
    for instruction in code.functions[frame.function].instructions {
      provided = match instruction {
        :allocate(to, some(_)) => memory.cells[frame.registers[to]].targets.keys()
        :load(to, _) if not sources[frame.function].is_given(to) =>
          memory.functions_in(frame.registers[to])
        else => continue
      }

      for callback in provided {
        if edit providers.get(callback) is some(known) { known.push(id) }
      }
    }
  }

  providers
}
