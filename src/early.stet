// Finds values that are read before a later step writes them, or before their own initializer ends.
import ./checklist { Checklist, Finding }
import ./code { BodyId, VariableId }
import ./effects { Access, Effects, Route }
import ./entries { Entry }
import ./events { Event, happens, is_write }
import ./excuses { Exposure, Judge }
import ./memory { CellId, Name }

// The calls that lead to a read, without excusing it, and to the write that it misses.
pub data Routes { to_read: Route, to_write: Route }

pub data EarlyRead { read: Event, write: Event, routes: Routes }

// What an early read is of.
type Subject = (VariableId, Name)

fn subject(access: Access) -> Subject { (access.variable, access.name) }

// Each step has at most one for each name that it reads, with the first write that the read misses
// and the checklist doesn't accept.
pub fn early_reads(effects: [Effects], checklist: Checklist) -> List<EarlyRead> {
  claim are_right(effects, checklist, result)

  writes_by_object = events.writes_by_object(effects)
  var found = List<EarlyRead>(), judge = Judge(effects)
  for step in 0..effects.size {
    invariant every each in found { each.read.step < step }
    invariant are_sound(effects, checklist, found)
    invariant every read: Event {
      if read.step < step { is_covered(effects, checklist, found, read) }
    }

    found.append(of_step(effects, checklist, edit judge, writes_by_object, step))
  }

  found
}

fn of_step(
  effects: [Effects],
  checklist: Checklist,
  edit judge: Judge,
  writes_by_object: Map<CellId, List<Event>>,
  step: Size,
) -> List<EarlyRead> {
  require step < effects.size
  proved require events.indexes_writes(effects, writes_by_object)
  proved require identical(judge.effects, effects)
  claim identical(judge.effects, effects)
  claim every each in result { each.read.step == step }
  claim are_sound(effects, checklist, result)
  claim every read: Event {
    if read.step == step { is_covered(effects, checklist, result, read) }
  }

  var found = List<EarlyRead>(), reported = Set<Subject>()
  accesses = effects[step].accesses
  for act, access in accesses {
    invariant identical(judge.effects, effects)
    invariant every each in found { each.read.step == step }
    invariant are_sound(effects, checklist, found)
    invariant every name in reported {
      any each in found { subject_of(effects, each.read) == name }
    }

    invariant every each in found {
      subject_of(effects, each.read) is some(name) and reported.has(name)
    }

    invariant every read: Event {
      if read.step == step and not _rest.has(read.act) {
        is_covered(effects, checklist, found, read)
      }
    }

    if act.mode == :write or reported.has(subject(access)) { continue }
    writes = writes_by_object.get(act.place.object) else continue
    read = Event { step, act }
    found.push(
      first_miss(effects, checklist, edit judge, read, access.variable, writes) else continue
    )
    reported.add(subject(access))
  }

  found
}

fn first_miss(
  effects: [Effects],
  checklist: Checklist,
  edit judge: Judge,
  read: Event,
  variable: VariableId,
  writes: [Event],
) -> EarlyRead? {
  proved require happens(effects, read) and read.act.mode != :write
  proved require subject_of(effects, read)?.0 == variable
  proved require identical(judge.effects, effects)
  proved require events.are_writes_in_order(effects, writes)
  proved require every write: Event {
    if is_before(effects, read, write) { writes.has(write) }
  }

  claim identical(judge.effects, effects)
  claim if result is some(found) {
    found.read == read
      and is_truthful(effects, checklist, found)
      and names_first(effects, checklist, found)
  } else {
    every write: Event { not is_open(effects, checklist, read, write) }
  }

  for at, write in writes {
    invariant identical(judge.effects, effects)
    invariant every done in 0..at { not is_open(effects, checklist, read, writes[done]) }

    finding = Finding { kind: :early, variable, first: read.step, second: write.step }
    if not misses(effects, read, write) or checklist.accepts(finding) { continue }
    routes = if write.step == read.step {
      Routes { to_read: effects[read.step].first_route(read.act), to_write: [] }
    } else {
      match judge.verdict(read, write) {
        :excused => continue
        :unshared => Routes {
          to_read: effects[read.step].first_route(read.act),
          to_write: effects[write.step].shortest_route(write.act, Set()),
        }
        :exposed(exposure) => routes_around(edit judge, read, write, exposure)
      }
    }

    return EarlyRead { read, write, routes }
  }

  none
}

// The write's route avoids the functions that would have excused the read, but for a way around.
fn routes_around(edit judge: Judge, read: Event, write: Event, exposure: Exposure) -> Routes {
  claim identical(judge.effects, old judge.effects)

  effects = judge.effects
  to_read = effects[read.step].route_within(read.act, exposure.is_exposed)
  var avoided = Set<BodyId>()
  for frame in to_read {
    if exposure.may_write[frame]
        and effects[read.step].frames[frame].body is some(body)
        and not judge.is_enclosed(body, write) {
      avoided.add(body)
    }
  }

  Routes { to_read, to_write: effects[write.step].shortest_route(write.act, avoided) }
}

// Returns an entry for each early read that's accepted, or else for each that isn't. Here a read
// counts with every write that it misses, and not just the first.
pub fn all_entries(effects: [Effects], checklist: Checklist, are_accepted: Bool) -> Set<Entry> {
  claim are_real(effects, checklist, are_accepted, result)
  claim every read: Event { is_entered(effects, checklist, are_accepted, result, read) }

  writes_by_object = events.writes_by_object(effects)
  var found = Set<Entry>(), judge = Judge(effects)
  for step, of_step in effects {
    invariant identical(judge.effects, effects)
      and are_real(effects, checklist, are_accepted, found)
    invariant every read: Event {
      if read.step < step { is_entered(effects, checklist, are_accepted, found, read) }
    }

    for act, access in of_step.accesses {
      invariant identical(judge.effects, effects)
        and are_real(effects, checklist, are_accepted, found)
      invariant every read: Event {
        if read.step < step or (read.step == step and not _rest.has(read.act)) {
          is_entered(effects, checklist, are_accepted, found, read)
        }
      }

      if act.mode == :write { continue }
      writes = writes_by_object.get(act.place.object) else continue
      read = Event { step, act }
      add_entries(
        edit found,
        effects,
        checklist,
        are_accepted,
        edit judge,
        read,
        access.variable,
        writes,
      )
    }
  }

  found
}

fn add_entries(
  edit found: Set<Entry>,
  effects: [Effects],
  checklist: Checklist,
  are_accepted: Bool,
  edit judge: Judge,
  read: Event,
  variable: VariableId,
  writes: [Event],
) {
  proved require happens(effects, read) and read.act.mode != :write
  proved require subject_of(effects, read)?.0 == variable
  proved require identical(judge.effects, effects)
  proved require every write in writes { is_write(effects, write) }
  proved require every write: Event {
    if is_before(effects, read, write) { writes.has(write) }
  }

  proved require are_real(effects, checklist, are_accepted, found)
  claim identical(judge.effects, effects) and are_real(effects, checklist, are_accepted, found)
  claim is_entered(effects, checklist, are_accepted, found, read)
  claim every entry in old found { found.has(entry) }

  for at, write in writes {
    invariant identical(judge.effects, effects)
    invariant are_real(effects, checklist, are_accepted, found)
    invariant every entry in old found { found.has(entry) }
    invariant every done in writes[..at] {
      has_entry(effects, checklist, are_accepted, found, read, done)
    }

    finding = Finding { kind: :early, variable, first: read.step, second: write.step }
    if not misses(effects, read, write) or checklist.accepts(finding) != are_accepted { continue }
    entry = checklist.entry_for(finding)
    prove is_before(effects, read, write) and finding == finding_of(effects, read, write)
    if not found.has(entry)
        and (write.step == read.step or judge.verdict(read, write) is not :excused) {
      found.add(entry)
    }
  }
}

fn misses(effects: [Effects], read: Event, write: Event) -> Bool {
  (read.step < write.step
      or (read.step == write.step and effects[read.step].final_writes.has(write.act)))
    and read.act.place.overlaps(write.act.place)
    and not effects[read.step].also_triggers(write.act)
    and not both_add(read, write)
}

// Steps that both only add to a value don't copy it too early.
fn both_add(read: Event, write: Event) -> Bool {
  read.act.mode == :update and write.act.mode == :update
}

pub spec fn are_right(effects: [Effects], checklist: Checklist, found: [EarlyRead]) -> Bool {
  are_sound(effects, checklist, found)
    and every read: Event { is_covered(effects, checklist, found, read) }
}

spec fn are_sound(effects: [Effects], checklist: Checklist, found: [EarlyRead]) -> Bool {
  every at, each in found {
    is_truthful(effects, checklist, each)
      and names_first(effects, checklist, each)
      and every before in 0..at { not are_alike(effects, found[before].read, each.read) }
  }
}

// If the read misses a write and that isn't accepted, its step is reported for that name.
spec fn is_covered(
  effects: [Effects],
  checklist: Checklist,
  found: [EarlyRead],
  read: Event,
) -> Bool {
  (every write: Event { not is_open(effects, checklist, read, write) })
    or any each in found { are_alike(effects, each.read, read) }
}

spec fn is_truthful(effects: [Effects], checklist: Checklist, found: EarlyRead) -> Bool {
  is_before(effects, found.read, found.write)
    and not is_harmless(effects, found.read, found.write)
    and not checklist.covers(finding_of(effects, found.read, found.write))
}

spec fn names_first(effects: [Effects], checklist: Checklist, found: EarlyRead) -> Bool {
  every write: Event {
    if is_open(effects, checklist, found.read, write) { found.write.step <= write.step }
  }
}

// Each entry is for a read that comes before a write.
pub spec fn are_real(
  effects: [Effects],
  checklist: Checklist,
  are_accepted: Bool,
  found: Set<Entry>,
) -> Bool {
  every entry in found {
    any read: Event, write: Event {
      is_before(effects, read, write)
        and not is_harmless(effects, read, write)
        and checklist.is_just_for(entry, finding_of(effects, read, write))
        and checklist.entries.has(entry) == are_accepted
    }
  }
}

// The entry is for a read and a later write that no entry accepts.
pub spec fn is_for_open_read(effects: [Effects], checklist: Checklist, entry: Entry) -> Bool {
  any read: Event, write: Event {
    is_before(effects, read, write)
      and checklist.is_just_for(entry, finding_of(effects, read, write))
      and not checklist.covers(finding_of(effects, read, write))
  }
}

// There's an entry for each write that the read misses.
pub spec fn is_entered(
  effects: [Effects],
  checklist: Checklist,
  are_accepted: Bool,
  found: Set<Entry>,
  read: Event,
) -> Bool {
  every write: Event {
    has_entry(effects, checklist, are_accepted, found, read, write)
  }
}

// The entry names a read and a write that it misses.
pub spec fn is_named(effects: [Effects], checklist: Checklist, entry: Entry) -> Bool {
  any read: Event, write: Event {
    is_missed(effects, read, write) and checklist.names(entry, finding_of(effects, read, write))
  }
}

spec fn has_entry(
  effects: [Effects],
  checklist: Checklist,
  are_accepted: Bool,
  found: Set<Entry>,
  read: Event,
  write: Event,
) -> Bool {
  finding = finding_of(effects, read, write)
  if is_missed(effects, read, write) and checklist.covers(finding) == are_accepted {
    any entry in found { checklist.is_just_for(entry, finding) }
  } else {
    true
  }
}

spec fn is_open(effects: [Effects], checklist: Checklist, read: Event, write: Event) -> Bool {
  is_missed(effects, read, write) and not checklist.covers(finding_of(effects, read, write))
}

spec fn finding_of(effects: [Effects], read: Event, write: Event) -> Finding {
  variable = subject_of(effects, read)?.0 else 0
  Finding { kind: :early, variable, first: read.step, second: write.step }
}

spec fn is_missed(effects: [Effects], read: Event, write: Event) -> Bool {
  is_before(effects, read, write)
    and not is_harmless(effects, read, write)
    and (read.step == write.step
      or not excuses.is_excused(effects[read.step], read.act, effects[write.step], write.act))
}

// The read is real, and so is the write, which is to the same memory. It's in a later step, or it's
// what the reading initializer ends with.
spec fn is_before(effects: [Effects], read: Event, write: Event) -> Bool {
  happens(effects, read)
    and read.act.mode != :write
    and is_write(effects, write)
    and read.step <= write.step
    and (read.step < write.step or effects[write.step].final_writes.has(write.act))
    and read.act.place.overlaps(write.act.place)
}

spec fn is_harmless(effects: [Effects], read: Event, write: Event) -> Bool {
  (read.act.mode == :update and write.act.mode == :update)
    or events.shares_once(effects, read, write)
}

spec fn are_alike(effects: [Effects], a: Event, b: Event) -> Bool {
  a.step == b.step and subject_of(effects, a) == subject_of(effects, b)
}

spec fn subject_of(effects: [Effects], event: Event) -> Subject? {
  access = try (try effects.get(event.step)).accesses.get(event.act)
  (access.variable, access.name)
}
