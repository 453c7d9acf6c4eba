// The acts of all the steps, and a quick way to find those that concern one object.
import ./effects { Act, Effects }
import ./memory { CellId }

// `step` is a position in the timeline.
pub data Event { step: Size, act: Act }

pub spec fn happens(effects: [Effects], event: Event) -> Bool {
  event.step < effects.size and effects[event.step].accesses.has(event.act)
}

pub spec fn is_write(effects: [Effects], event: Event) -> Bool {
  happens(effects, event) and event.act.mode != :read
}

// The write only happens under sync.Onces that the event's step goes through too.
pub spec fn shares_once(effects: [Effects], event: Event, write: Event) -> Bool {
  event.step < effects.size
    and write.act.guards.size > 0
    and every once in write.act.guards { effects[event.step].guards.has(once) }
}

// Every write is under its object, and nothing else is there but writes.
pub spec fn indexes_writes(effects: [Effects], by_object: Map<CellId, List<Event>>) -> Bool {
  (every _, writes in by_object { are_writes_in_order(effects, writes) }) and every write: Event {
    if is_write(effects, write) { is_indexed(by_object, write) }
  }
}

pub spec fn are_writes_in_order(effects: [Effects], writes: [Event]) -> Bool {
  every at, write in writes {
    is_write(effects, write) and every before in 0..at { writes[before].step <= write.step }
  }
}

spec fn is_indexed(by_object: Map<CellId, List<Event>>, write: Event) -> Bool {
  by_object.get(write.act.place.object) is some(writes) and writes.has(write)
}

// Returns the writes and updates of each object, in the timeline's order.
pub fn writes_by_object(effects: [Effects]) -> Map<CellId, List<Event>> {
  claim indexes_writes(effects, result)

  var by_object = Map<CellId, List<Event>>()
  for step, of_step in effects {
    invariant every _, writes in by_object { are_writes_in_order(effects, writes) }

    for act, _ in of_step.accesses {
      invariant every _, writes in by_object {
        every write in writes { write.step <= step }
      }

      invariant every write: Event {
        if is_write(effects, write)
            and (write.step < step or (write.step == step and not _rest.has(write.act))) {
          is_indexed(by_object, write)
        }
      }

      if act.mode != :read {
        by_object.get_or_insert(act.place.object, []).push(Event { step, act })
      }
    }
  }

  by_object
}
