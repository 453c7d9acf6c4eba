// Finds values that are read before a later step writes them.
import ./code { VariableId }
import ./effects { Access, Effects, Route }
import ./events { Event, happens }
import ./excuses { Judge }

// `route` leads to the read, by calls that don't excuse it.
pub data EarlyRead { read: Event, route: Route, write: Event }

// Each step has at most one for each name that it reads, with the first write that the read misses.
pub fn early_reads(effects: [Effects]) -> List<EarlyRead> {
  claim every found in result { is_truthful(effects, found) }

  writes_by_object = events.writes_by_object(effects)
  var found = List<EarlyRead>()
  for step, of_step in effects {
    var reported = Set<(VariableId, Text)>(), judge = Judge(of_step)
    for act, access in of_step.accesses {
      if act.mode == :write or reported.has(subject(access)) { continue }
      read = Event { step, act }
      writes = writes_by_object.get(act.place.object) else continue
      readers = of_step.frames_doing(act) else panic("each act has a frame")
      for write in writes {
        if not misses(effects, read, write) { continue }
        route = judge.unexcused_route(act, readers, effects[write.step], write.act) else continue
        reported.add(subject(access))
        found.push(EarlyRead { read, route, write })
        break
      }
    }
  }

  found
}

// A name alone won't do, since two packages can have the same one.
fn subject(access: Access) -> (VariableId, Text) { (access.variable, access.name) }

// The read is real, and so is the write, which is to the same memory and in a later step.
spec fn is_truthful(effects: [Effects], found: EarlyRead) -> Bool {
  happens(effects, found.read)
    and happens(effects, found.write)
    and found.read.act.mode != :write
    and found.write.act.mode != :read
    and found.read.step < found.write.step
    and found.read.act.place.overlaps(found.write.act.place)
}

fn misses(effects: [Effects], read: Event, write: Event) -> Bool {
  read.step < write.step
    and read.act.place.overlaps(write.act.place)
    and not effects[read.step].also_triggers(write.act)
    and not both_add(read, write)
}

// Steps that both only add to a value don't copy it too early.
fn both_add(read: Event, write: Event) -> Bool {
  read.act.mode == :update and write.act.mode == :update
}
