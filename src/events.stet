// The acts of all the steps, and a quick way to find those that concern one object.
import ./effects { Act, Effects }
import ./memory { CellId }

// `step` is a position in the timeline.
pub data Event { step: Size, act: Act }

pub spec fn happens(effects: [Effects], event: Event) -> Bool {
  event.step < effects.size and effects[event.step].accesses.has(event.act)
}

// Returns the writes and updates of each object, in the timeline's order.
pub fn writes_by_object(effects: [Effects]) -> Map<CellId, List<Event>> {
  claim every _, writes in result {
    every write in writes { happens(effects, write) and write.act.mode != :read }
  }

  var by_object = Map<CellId, List<Event>>()
  for step, of_step in effects {
    for act, _ in of_step.accesses {
      if act.mode != :read {
        by_object.get_or_insert(act.place.object, []).push(Event { step, act })
      }
    }
  }

  by_object
}
