// Decides which variable an entry means by a short name.
import ./code { Variable, VariableId }

// Returns the full name that each short name of the `named` variables stands for. One that two of
// them share stands for neither, or an entry would hide findings that nobody has checked. Nor does
// one that's already a full name, as "flag.Usage" may be.
pub fn meanings(variables: [Variable], named: Set<VariableId>) -> Map<Text, Text> {
  claim are_right(variables, named, result)

  // No name is taken to mean one variable if it could mean another.
  claim every name, full_name in result {
    every id, variable in variables {
      variable.full_name != name
        and if named.has(id) and variable.name == name { variable.full_name == full_name }
    }
  }

  var full_names = Map<Text, Text>(), unusable = Set.of(variables.map(each => each.full_name))
  for id in named {
    invariant every name, full_name in full_names {
      any done in named { variables.get(done) == Variable { name, full_name } }
    }

    invariant every variable in variables { unusable.has(variable.full_name) }
    invariant every done in named {
      if not _rest.has(done) {
        variables.get(done) is some(variable)
          and full_names.get(variable.name) is some(first)
          and (first == variable.full_name or unusable.has(variable.name))
      }
    }

    invariant every variable in variables {
      if unusable.has(variable.name) { has_rival(variables, named, variable) }
    }

    variable = variables[id]
    first = full_names.get_or_insert(variable.name, variable.full_name)
    if first != variable.full_name { unusable.add(variable.name) }
  }

  full_names.retain((name, _) => not unusable.has(name))
  full_names
}

pub spec fn are_right(
  variables: [Variable],
  named: Set<VariableId>,
  meant: Map<Text, Text>,
) -> Bool {
  (every name, full_name in meant {
    any id in named { variables.get(id) == Variable { name, full_name } }
  })
    and every id in named {
      variables.get(id) is some(variable)
        and meant.get(variable.name)
          == if has_rival(variables, named, variable) { none } else { some(variable.full_name) }
    }
}

spec fn has_rival(variables: [Variable], named: Set<VariableId>, variable: Variable) -> Bool {
  any id, other in variables {
    other.full_name == variable.name
      or (named.has(id) and other.name == variable.name and other.full_name != variable.full_name)
  }
}
