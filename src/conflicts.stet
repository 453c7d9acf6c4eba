// Finds the steps whose order matters.
import ./effects { Effects }
import ./events { Event, happens }
import ./timeline { Step }

// Two steps are order-sensitive, since one may write something that the other reads or writes.
pub data Conflict { earlier: Event, later: Event }

pub spec fn is_truthful(effects: [Effects], conflict: Conflict) -> Bool {
  happens(effects, conflict.earlier)
    and happens(effects, conflict.later)
    and conflict.earlier.step < conflict.later.step
    and conflict.earlier.act.place.overlaps(conflict.later.act.place)
    and (conflict.earlier.act.mode != :read or conflict.later.act.mode != :read)
}

// Returns one conflict for each variable and pair of steps that file names might put in another
// order, which are two initializers or two init functions of one package.
pub fn among_peers(steps: [Step], effects: [Effects]) -> List<Conflict> {
  claim every conflict in result { is_truthful(effects, conflict) }

  writes_by_object = events.writes_by_object(effects)
  var conflicts = List<Conflict>(), seen = Set<(Size, Size, Size)>()
  for step, of_step in effects {
    for act, access in of_step.accesses {
      event = Event { step, act }
      writes = writes_by_object.get(act.place.object) else continue
      for write in writes {
        if not (are_peers(steps[step], steps[write.step]) and clash(effects, event, write)) {
          continue
        }

        key = (min(step, write.step), max(step, write.step), access.variable)
        if seen.has(key) { continue }
        seen.add(key)
        conflicts.push(
          if step < write.step {
            Conflict { earlier: event, later: write }
          } else {
            Conflict { earlier: write, later: event }
          }
        )
      }
    }
  }

  conflicts
}

fn are_peers(a: Step, b: Step) -> Bool { a.package == b.package and a.kind == b.kind }

fn clash(effects: [Effects], event: Event, write: Event) -> Bool {
  event.step != write.step
    and event.act.place.overlaps(write.act.place)
    and not effects[event.step].also_triggers(write.act)
}
