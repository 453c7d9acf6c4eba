// What counts as an early read. A read misses a write to its memory that's in a later step, or that
// ends the reading initializer, unless that's harmless or shared code excuses it.
import ./checklist { Checklist, Finding, Status }
import ./code { BodyId, VariableId }
import ./effects { Access, Effects }
import ./entries { Entry }
import ./events { Event, happens, is_write }
import ./excuses { Exposure, Judge }
import ./memory { CellId, Name }
import ./routes { Route, Router }

// What an early read is of.
pub type Subject = (VariableId, Name)

// An act that may be early, since it reads or updates.
pub data Read { event: Event, access: read Access }

// The calls that lead to a read, without excusing it, and to the write that it misses.
pub data Routes { to_read: Route, to_write: Route }

// It has an exposure if the steps both run the read and the write.
pub data Miss { write: Event, finding: Finding, exposure: Exposure? }

// Returns them in the timeline's order.
pub fn reads_in(effects: [Effects]) -> List<Read> {
  claim every read in result { is_read(effects, read) }
  claim every event: Event {
    if happens(effects, event) and event.act.mode != :write {
      any read in result { read.event == event }
    }
  }

  var reads = List<Read>()
  for step, of_step in effects {
    invariant every read in reads { is_read(effects, read) }

    for act, access in of_step.accesses {
      invariant every event: Event {
        if happens(effects, event)
            and event.act.mode != :write
            and (event.step < step or (event.step == step and not _rest.has(event.act))) {
          any read in reads { read.event == event }
        }
      }

      if act.mode != :write { reads.push(Read { event: Event { step, act }, access }) }
    }
  }

  reads
}

pub type Finder {
  pub readonly effects: [Effects],
  pub readonly checklist: read Checklist,
  writes_by_object: Map<CellId, List<Event>>,
  judge: Judge,
  router: Router,
}
  claim events.indexes_writes(@effects, @writes_by_object) and identical(@judge.effects, @effects)

pub fn Finder.new(effects: [Effects], checklist: Checklist) -> Finder {
  claim identical(result.effects, effects) and identical(result.checklist, checklist)

  Finder {
    effects,
    checklist,
    writes_by_object: events.writes_by_object(effects),
    judge: Judge(effects),
    router: Router(effects),
  }
}

// Returns the first write that the read misses in `first_step` or later, of those with this status
// whose entries aren't known yet. The judge is asked last, since it may search both steps.
pub fn Finder.first_miss(
  edit self,
  read: Read,
  first_step: Size,
  status: Status,
  known: Set<Entry> = Set(),
) -> Miss? {
  proved require is_read(@effects, read)
  claim identical(@effects, old @effects) and identical(@checklist, old @checklist)
  claim if result is some(miss) {
    is_before(@effects, read.event, miss.write)
      and not is_harmless(@effects, read.event, miss.write)
      and miss.finding == finding_of(@effects, read.event, miss.write)
      and @checklist.status_of(miss.finding) == status
  }

  claim every write: Event {
    if write.step >= first_step and is_new(@effects, @checklist, status, known, read.event, write) {
      result is some(miss) and miss.write.step <= write.step
    }
  }

  checklist = @checklist
  effects = @effects
  event = read.event
  writes = try @writes_by_object.get(event.act.place.object)
  start = writes.partition_point(write => write.step < first_step)
  for at in start..writes.size {
    invariant identical(@effects, effects) and identical(@judge.effects, effects)
    invariant every done in start..at {
      not is_new(effects, checklist, status, known, event, writes[done])
    }

    write = writes[at]
    finding = Finding {
      kind: :early,
      variable: read.access.variable,
      first: event.step,
      second: write.step,
    }

    if not misses(effects, event, write) or checklist.status(finding) != status { continue }
    if not known.is_empty() and known.has(checklist.entry_for(finding)) { continue }
    if write.step == event.step { return Miss { write, finding, exposure: none } }
    match @judge.verdict(event, write) {
      :excused => continue
      :unshared => return Miss { write, finding, exposure: none }
      :exposed(exposure) => return Miss { write, finding, exposure }
    }
  }

  none
}

fn misses(effects: [Effects], read: Event, write: Event) -> Bool {
  (read.step < write.step
      or (read.step == write.step and effects[read.step].final_writes.has(write.act)))
    and read.act.place.overlaps(write.act.place)
    and not effects[read.step].also_triggers(write.act)
    and not both_add(read, write)
}

// Steps that both only add to a value don't copy it too early.
fn both_add(read: Event, write: Event) -> Bool {
  read.act.mode == :update and write.act.mode == :update
}

pub fn Finder.routes(edit self, read: Event, miss: Miss) -> Routes {
  claim identical(@effects, old @effects) and identical(@checklist, old @checklist)

  effects = @effects
  earlier = effects[read.step]
  if miss.write.step == read.step {
    return Routes { to_read: routes.first(earlier, read.act), to_write: [] }
  }

  some(exposure) = miss.exposure else return Routes {
    to_read: routes.first(earlier, read.act),
    to_write: @router.shortest(miss.write, Set()),
  }

  // The write's route avoids the functions that would have excused the read, but for a way around.
  to_read = routes.among(earlier, read.act, exposure.is_exposed)
  var avoided = Set<BodyId>()
  for frame in to_read {
    if exposure.may_write[frame]
        and earlier.frames[frame].body is some(body)
        and not @judge.is_enclosed(body, miss.write) {
      avoided.add(body)
    }
  }

  Routes { to_read, to_write: @router.shortest(miss.write, avoided) }
}

pub spec fn is_read(effects: [Effects], read: Read) -> Bool {
  read.event.act.mode != :write
    and subject_of(effects, read.event) == (read.access.variable, read.access.name)
}

// The read misses the write, which has this status and none of the known entries.
pub spec fn is_new(
  effects: [Effects],
  checklist: Checklist,
  status: Status,
  known: Set<Entry>,
  read: Event,
  write: Event,
) -> Bool {
  finding = finding_of(effects, read, write)
  is_missed(effects, read, write)
    and checklist.status_of(finding) == status
    and not checklist.has_entry_in(known, finding)
}

pub spec fn finding_of(effects: [Effects], read: Event, write: Event) -> Finding {
  variable = subject_of(effects, read)?.0 else 0
  Finding { kind: :early, variable, first: read.step, second: write.step }
}

pub spec fn is_missed(effects: [Effects], read: Event, write: Event) -> Bool {
  is_before(effects, read, write)
    and not is_harmless(effects, read, write)
    and (read.step == write.step
      or not excuses.is_excused(effects[read.step], read.act, effects[write.step], write.act))
}

// The read is real, and so is the write, which is to the same memory. It's in a later step, or it's
// what the reading initializer ends with.
pub spec fn is_before(effects: [Effects], read: Event, write: Event) -> Bool {
  happens(effects, read)
    and read.act.mode != :write
    and is_write(effects, write)
    and read.step <= write.step
    and (read.step < write.step or effects[write.step].final_writes.has(write.act))
    and read.act.place.overlaps(write.act.place)
}

pub spec fn is_harmless(effects: [Effects], read: Event, write: Event) -> Bool {
  (read.act.mode == :update and write.act.mode == :update)
    or events.shares_once(effects, read, write)
}

pub spec fn subject_of(effects: [Effects], event: Event) -> Subject? {
  access = try (try effects.get(event.step)).accesses.get(event.act)
  (access.variable, access.name)
}
