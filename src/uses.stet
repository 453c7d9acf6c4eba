// The variables that the timeline lists below a step.
import ./code { VariableId }
import ./effects { Access, Act, Effects }
import ./timeline { Step }

pub table Use | label: Str {
  read        | "reads"
  hidden_read | "reads, behind an interface call,"
  write       | "writes"
}

fn use_of(effects: Effects, act: Act, access: Access) -> Use {
  if act.mode != :read { return :write }
  if effects.frames[access.frame].is_hidden { :hidden_read } else { :read }
}

// It goes without saying that an initializer writes its own variables, and builds what they point
// at.
fn is_obvious(step: Step, act: Act, access: Access) -> Bool {
  own = step.routine.variables
  own.has(access.variable) and not (act.mode == :read and own.has(act.place.object))
}

pub fn variables_used(step: Step, of_step: Effects, use: Use) -> Set<VariableId> {
  var used = Set<VariableId>()
  for act, access in of_step.accesses {
    if use_of(of_step, act, access) == use and not is_obvious(step, act, access) {
      used.add(access.variable)
    }
  }

  used
}

// Returns the variables that the report names if nothing is accepted. Besides the timeline's, an
// early read names one that its own initializer adds to and then overwrites.
pub fn variables_named(steps: [Step], traced: [Effects]) -> Set<VariableId> {
  var named = Set<VariableId>()
  for at, step in steps {
    for act, access in traced[at].accesses {
      adds_to_own = act.mode == :update and step.routine.variables.has(act.place.object)
      if adds_to_own or not is_obvious(step, act, access) { named.add(access.variable) }
    }
  }

  named
}
