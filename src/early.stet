// Finds values that are read before a later step writes them.
import ./effects { Effects }
import ./events { Event, happens }

pub data EarlyRead { read: Event, write: Event }

// Each step has at most one for each name that it reads, with the first write that the read misses.
pub fn early_reads(effects: [Effects]) -> List<EarlyRead> {
  claim every found in result { is_truthful(effects, found) }

  writes_by_object = events.writes_by_object(effects)
  var found = List<EarlyRead>()
  for step, of_step in effects {
    var reported = Set<Text>()
    for act, access in of_step.accesses {
      if act.mode == :write or reported.has(access.name) { continue }
      read = Event { step, act }
      writes = writes_by_object.get(act.place.object) else continue
      write = writes.first_where(write => misses(effects, read, write)) else continue
      reported.add(access.name)
      found.push(EarlyRead { read, write })
    }
  }

  found
}

// The read is real, and so is the write, which is to the same memory and in a later step.
spec fn is_truthful(effects: [Effects], found: EarlyRead) -> Bool {
  happens(effects, found.read)
    and happens(effects, found.write)
    and found.read.act.mode != :write
    and found.write.act.mode != :read
    and found.read.step < found.write.step
    and found.read.act.place.overlaps(found.write.act.place)
}

fn misses(effects: [Effects], read: Event, write: Event) -> Bool {
  read.step < write.step
    and read.act.place.overlaps(write.act.place)
    and not effects[read.step].also_triggers(write.act)
    and not take_turns(effects, read, write)
}

// Steps that both add to a value don't copy it too early. That's so if both only update it, or if
// both run the same reading and writing code, such as a Register function that refuses duplicates.
fn take_turns(effects: [Effects], read: Event, write: Event) -> Bool {
  (read.act.mode == :update and write.act.mode == :update)
    or (effects[read.step].accesses.has(write.act) and effects[write.step].accesses.has(read.act))
}
