// The variables that the timeline lists below a step.
import ./code { VariableId }
import ./effects { Access, Act, Effects }
import ./timeline { Step }

pub table Use | label: Str {
  read        | "reads"
  hidden_read | "reads, behind an interface call,"
  write       | "writes"
}

fn use_of(effects: Effects, act: Act, access: Access) -> Use {
  if act.mode != :read { return :write }
  if effects.calls[access.frame].is_hidden { :hidden_read } else { :read }
}

// It goes without saying that an initializer writes its own variables, and builds what they point
// at.
pub fn variables_used(step: Step, of_step: Effects, use: Use) -> Set<VariableId> {
  own = step.routine.variables
  var used = Set<VariableId>()
  for act, access in of_step.accesses {
    is_obvious = own.has(access.variable) and not (act.mode == :read and own.has(act.place.object))
    if use_of(of_step, act, access) == use and not is_obvious { used.add(access.variable) }
  }

  used
}
