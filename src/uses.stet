// The variables that the timeline lists below its steps, and those that a report may name.
import ./code { VariableId }
import ./effects { Access, Act, Effects }
import ./timeline { Step }

pub table Use | label: Str {
  read        | "reads"
  hidden_read | "reads, behind an interface call,"
  write       | "writes"
}

fn use_of(effects: Effects, act: Act, access: Access) -> Use {
  if act.mode != :read { return :write }
  if effects.frames[access.frame].is_hidden { :hidden_read } else { :read }
}

// It goes without saying that an initializer writes its own variables, and builds what they point
// at.
fn is_obvious(step: Step, act: Act, access: Access) -> Bool {
  own = step.routine.variables
  own.has(access.variable) and not (act.mode == :read and own.has(act.place.object))
}

pub fn variables_used(step: Step, of_step: Effects, use: Use) -> Set<VariableId> {
  var used = Set<VariableId>()
  for act, access in of_step.accesses {
    if use_of(of_step, act, access) == use and not is_obvious(step, act, access) {
      used.add(access.variable)
    }
  }

  used
}

// Returns the variables that the timeline lists below any step.
pub fn in_timeline(steps: [Step], traced: [Effects]) -> Set<VariableId> {
  var listed = Set<VariableId>()
  for at, step in steps {
    for act, access in traced[at].accesses {
      if not is_obvious(step, act, access) { listed.add(access.variable) }
    }
  }

  listed
}

// Returns the variables that the report would name if nothing were accepted. Short names go by
// these, and not by `printed_variables` in report.stet, so that adding one entry to a list can't
// change what another means.
//
// Only one kind of finding names a variable that the timeline doesn't. It's the early read by an
// initializer that adds to its own variable, and then overwrites it.
pub fn reportable_variables(steps: [Step], traced: [Effects]) -> Set<VariableId> {
  var reportable = in_timeline(steps, traced)
  for at, step in steps {
    for act, access in traced[at].accesses {
      if act.mode == :update and step.routine.variables.has(act.place.object) {
        reportable.add(access.variable)
      }
    }
  }

  reportable
}
