// Finds the steps whose order matters.
import ./code { VariableId }
import ./effects { Effects }
import ./events { Event, happens, is_write }
import ./program { Declaration }
import ./timeline { Step }

// Two steps are order-sensitive, since one may write something that the other reads or writes.
pub data Conflict { earlier: Event, later: Event }

pub spec fn is_truthful(effects: [Effects], conflict: Conflict) -> Bool {
  happens(effects, conflict.earlier)
    and happens(effects, conflict.later)
    and conflict.earlier.step < conflict.later.step
    and conflict.earlier.act.place.overlaps(conflict.later.act.place)
    and (conflict.earlier.act.mode != :read or conflict.later.act.mode != :read)
}

// Two initializers or two init functions of one package, which file names might put in another
// order.
pub spec fn is_between_peers(steps: [Step], conflict: Conflict) -> Bool {
  steps.get(conflict.earlier.step) is some(a)
    and steps.get(conflict.later.step) is some(b)
    and a.package == b.package
    and a.kind == b.kind
}

// The event clashes with a write of another step, and no sync.Once settles it. One only does if
// the write is made whichever of the two steps gets there first, and its work takes no input.
pub spec fn is_sensitive(steps: [Step], effects: [Effects], event: Event, write: Event) -> Bool {
  happens(effects, event)
    and is_write(effects, write)
    and event.step != write.step
    and is_between_peers(steps, Conflict { earlier: event, later: write })
    and event.act.place.overlaps(write.act.place)
    and not (events.shares_once(effects, event, write)
      and effects[event.step].once_writes.has(write.act.site)
      and every once in write.act.guards { not effects[write.step].onces_with_input.has(once) })
}

// The conflict is between the same two steps, and has the event's variable.
pub spec fn stands_for(effects: [Effects], conflict: Conflict, event: Event, write: Event) -> Bool {
  conflict.earlier.step == min(event.step, write.step)
    and conflict.later.step == max(event.step, write.step)
    and has_variable(effects, conflict, variable_of(effects, event))
}

spec fn has_variable(effects: [Effects], conflict: Conflict, variable: VariableId?) -> Bool {
  variable_of(effects, conflict.earlier) == variable
    or variable_of(effects, conflict.later) == variable
}

spec fn variable_of(effects: [Effects], event: Event) -> VariableId? {
  (try (try effects.get(event.step)).accesses.get(event.act)).variable
}

// One file holds these peers in order, whatever its name. A file may have thousands that all add to
// one registry, and their pairs would fill the memory.
pub fn are_pinned(declarations: [Declaration], earlier: Step, later: Step) -> Bool {
  if earlier.kind == :init_function { return earlier.routine.site.file == later.routine.site.file }
  earlier.routine.variables.first() is some(a)
    and later.routine.variables.first() is some(b)
    and declarations.get(a) is some(first)
    and declarations.get(b) is some(second)
    and first.file == second.file
    and a < b
    and first.needs.all(need => second.needs.has(need))
}

// The steps are order-sensitive, and not pinned.
pub spec fn is_open(
  declarations: [Declaration],
  steps: [Step],
  effects: [Effects],
  event: Event,
  write: Event,
) -> Bool {
  is_sensitive(steps, effects, event, write)
    and not are_pinned(
      declarations,
      steps[min(event.step, write.step)],
      steps[max(event.step, write.step)],
    )
}

// The earlier step, the later one and the variable.
type Key = (Size, Size, VariableId)

// Returns one conflict for each variable and pair of peers that aren't pinned.
pub fn among_peers(
  declarations: [Declaration],
  steps: [Step],
  effects: [Effects],
) -> List<Conflict> {
  claim every conflict in result {
    is_truthful(effects, conflict)
      and is_between_peers(steps, conflict)
      and not are_pinned(declarations, steps[conflict.earlier.step], steps[conflict.later.step])
  }

  claim every event: Event, write: Event {
    if is_open(declarations, steps, effects, event, write) {
      any conflict in result { stands_for(effects, conflict, event, write) }
    }
  }

  writes_by_object = events.writes_by_object(effects)
  var conflicts = Map<Key, Conflict>()
  for step, of_step in effects {
    invariant are_filed(declarations, steps, effects, conflicts)
    invariant every event: Event {
      if event.step < step { is_covered(declarations, steps, effects, conflicts, event) }
    }

    for act, access in of_step.accesses {
      invariant are_filed(declarations, steps, effects, conflicts)
      invariant every event: Event {
        if event.step < step or (event.step == step and not _rest.has(event.act)) {
          is_covered(declarations, steps, effects, conflicts, event)
        }
      }

      writes = writes_by_object.get(act.place.object) else continue
      add_clashes(
        edit conflicts,
        declarations,
        steps,
        effects,
        Event { step, act },
        access.variable,
        writes,
      )
    }
  }

  conflicts.values()
}

fn add_clashes(
  edit conflicts: Map<Key, Conflict>,
  declarations: [Declaration],
  steps: [Step],
  effects: [Effects],
  event: Event,
  variable: VariableId,
  writes: [Event],
) {
  proved require happens(effects, event) and variable_of(effects, event) == variable
  proved require every write in writes { is_write(effects, write) }
  proved require every write: Event {
    if is_open(declarations, steps, effects, event, write) { writes.has(write) }
  }

  proved require are_filed(declarations, steps, effects, conflicts)
  claim are_filed(declarations, steps, effects, conflicts)
    and is_covered(declarations, steps, effects, conflicts, event)
  claim every key, _ in old conflicts { conflicts.has(key) }

  for at, write in writes {
    invariant are_filed(declarations, steps, effects, conflicts)
    invariant every key, _ in old conflicts { conflicts.has(key) }
    invariant every done in writes[..at] {
      if is_open(declarations, steps, effects, event, done) {
        conflicts.has((min(event.step, done.step), max(event.step, done.step), variable))
      }
    }

    if not (are_peers(steps[event.step], steps[write.step]) and clash(effects, event, write)) {
      continue
    }

    key = (min(event.step, write.step), max(event.step, write.step), variable)
    if are_pinned(declarations, steps[key.0], steps[key.1]) or conflicts.has(key) { continue }
    conflicts[key] = if event.step < write.step {
      Conflict { earlier: event, later: write }
    } else {
      Conflict { earlier: write, later: event }
    }
  }
}

fn are_peers(a: Step, b: Step) -> Bool { a.package == b.package and a.kind == b.kind }

fn clash(effects: [Effects], event: Event, write: Event) -> Bool {
  event.step != write.step
    and event.act.place.overlaps(write.act.place)
    and not (effects[event.step].also_triggers(write.act)
      and effects[event.step].once_writes.has(write.act.site)
      and not write.act.guards.any(once => effects[write.step].onces_with_input.has(once)))
}

spec fn are_filed(
  declarations: [Declaration],
  steps: [Step],
  effects: [Effects],
  conflicts: Map<Key, Conflict>,
) -> Bool {
  every key, conflict in conflicts {
    is_truthful(effects, conflict)
      and is_between_peers(steps, conflict)
      and conflict.earlier.step == key.0
      and conflict.later.step == key.1
      and not are_pinned(declarations, steps[key.0], steps[key.1])
      and has_variable(effects, conflict, key.2)
  }
}

spec fn is_covered(
  declarations: [Declaration],
  steps: [Step],
  effects: [Effects],
  conflicts: Map<Key, Conflict>,
  event: Event,
) -> Bool {
  every write: Event {
    if is_open(declarations, steps, effects, event, write) {
      variable_of(effects, event) is some(variable)
        and conflicts.has((min(event.step, write.step), max(event.step, write.step), variable))
    }
  }
}
