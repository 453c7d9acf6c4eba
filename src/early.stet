// Gathers the early reads that misses.stet finds, for the report and for a list's entries.
import ./checklist { Checklist, Status }
import ./effects { Effects }
import ./entries { Entry }
import ./events { Event }
import ./misses {
  Finder, Routes, Subject, finding_of, is_before, is_harmless, is_missed, is_new, subject_of,
}

pub data EarlyRead { read: Event, write: Event, routes: Routes }

// Each step has at most one for each name that it reads, with the first write that the read misses
// and the checklist doesn't accept.
pub fn early_reads(effects: [Effects], checklist: Checklist) -> List<EarlyRead> {
  claim are_right(effects, checklist, result)

  var finder = Finder(effects, checklist)
  var found = List<EarlyRead>()
  var reported = Set<(Size, Subject)>()
  reads = misses.reads_in(effects)
  for at, read in reads {
    invariant identical(finder.effects, effects) and identical(finder.checklist, checklist)
    invariant are_sound(effects, checklist, found)
    invariant every (step, subject) in reported {
      any each in found {
        each.read.step == step and subject_of(effects, each.read) == subject
      }
    }

    invariant every each in found {
      subject_of(effects, each.read) is some(subject) and reported.has((each.read.step, subject))
    }

    invariant every done in reads[..at] { is_covered(effects, checklist, found, done.event) }

    key = (read.event.step, (read.access.variable, read.access.name))
    if reported.has(key) { continue }
    miss = finder.first_miss(read, read.event.step, :open) else continue
    routes = finder.routes(read.event, miss)
    found.push(EarlyRead { read: read.event, write: miss.write, routes })
    reported.add(key)
  }

  found
}

// Returns an entry for each early read that has this status. Here a read counts with every write
// that it misses, and not just the first.
pub fn entries_with(status: Status, effects: [Effects], checklist: Checklist) -> Set<Entry> {
  claim are_real(effects, checklist, status, result)
  claim every read: Event { is_entered(effects, checklist, status, result, read) }

  var finder = Finder(effects, checklist), found = Set<Entry>()
  reads = misses.reads_in(effects)
  for at, read in reads {
    invariant identical(finder.effects, effects) and identical(finder.checklist, checklist)
    invariant are_real(effects, checklist, status, found)
    invariant every done in reads[..at] {
      is_entered(effects, checklist, status, found, done.event)
    }

    var step = read.event.step
    while finder.first_miss(read, step, status, known: found) is some(miss) {
      invariant identical(finder.effects, effects) and identical(finder.checklist, checklist)
      invariant are_real(effects, checklist, status, found)
      invariant every done in reads[..at] {
        is_entered(effects, checklist, status, found, done.event)
      }

      invariant every write: Event {
        write.step >= step or not is_new(effects, checklist, status, found, read.event, write)
      }

      found.add(checklist.entry_for(miss.finding))
      step = miss.write.step + 1
    }
  }

  found
}

pub spec fn are_right(effects: [Effects], checklist: Checklist, found: [EarlyRead]) -> Bool {
  are_sound(effects, checklist, found)
    and every read: Event { is_covered(effects, checklist, found, read) }
}

spec fn are_sound(effects: [Effects], checklist: Checklist, found: [EarlyRead]) -> Bool {
  every at, each in found {
    is_truthful(effects, checklist, each)
      and names_first(effects, checklist, each)
      and every before in 0..at { not are_alike(effects, found[before].read, each.read) }
  }
}

// If the read misses a write and that isn't accepted, its step is reported for that name.
spec fn is_covered(
  effects: [Effects],
  checklist: Checklist,
  found: [EarlyRead],
  read: Event,
) -> Bool {
  (every write: Event { not is_open(effects, checklist, read, write) })
    or any each in found { are_alike(effects, each.read, read) }
}

spec fn is_truthful(effects: [Effects], checklist: Checklist, found: EarlyRead) -> Bool {
  is_before(effects, found.read, found.write)
    and not is_harmless(effects, found.read, found.write)
    and not checklist.covers(finding_of(effects, found.read, found.write))
}

spec fn names_first(effects: [Effects], checklist: Checklist, found: EarlyRead) -> Bool {
  every write: Event {
    if is_open(effects, checklist, found.read, write) { found.write.step <= write.step }
  }
}

// Each entry is for a read that comes before a write.
pub spec fn are_real(
  effects: [Effects],
  checklist: Checklist,
  status: Status,
  found: Set<Entry>,
) -> Bool {
  every entry in found {
    any read: Event, write: Event {
      is_before(effects, read, write)
        and not is_harmless(effects, read, write)
        and checklist.is_just_for(entry, finding_of(effects, read, write))
        and checklist.entries.has(entry) == (status == :accepted)
    }
  }
}

// The entry is for a read and a later write that no entry accepts.
pub spec fn is_for_open_read(effects: [Effects], checklist: Checklist, entry: Entry) -> Bool {
  any read: Event, write: Event {
    is_before(effects, read, write)
      and checklist.is_just_for(entry, finding_of(effects, read, write))
      and not checklist.covers(finding_of(effects, read, write))
  }
}

// There's an entry for each write with this status that the read misses.
pub spec fn is_entered(
  effects: [Effects],
  checklist: Checklist,
  status: Status,
  found: Set<Entry>,
  read: Event,
) -> Bool {
  every write: Event { not is_new(effects, checklist, status, found, read, write) }
}

// The entry names a read and a write that it misses.
pub spec fn is_named(effects: [Effects], checklist: Checklist, entry: Entry) -> Bool {
  any read: Event, write: Event {
    is_missed(effects, read, write) and checklist.names(entry, finding_of(effects, read, write))
  }
}

spec fn is_open(effects: [Effects], checklist: Checklist, read: Event, write: Event) -> Bool {
  is_missed(effects, read, write) and not checklist.covers(finding_of(effects, read, write))
}

spec fn are_alike(effects: [Effects], a: Event, b: Event) -> Bool {
  a.step == b.step and subject_of(effects, a) == subject_of(effects, b)
}
