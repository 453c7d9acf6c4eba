// Chooses how each variable is printed.
import ./code { Variable, VariableId }

// No two of the named variables have one label, unless even their full names are the same.
pub spec fn tell_apart(labels: [Text], variables: [Variable], named: Set<VariableId>) -> Bool {
  labels.size == variables.size and every a in named {
    every b in named {
      if a < labels.size and b < labels.size and labels[a] == labels[b] {
        variables[a].full_name == variables[b].full_name
      }
    }
  }
}

// Returns each variable's name, or its full name if another of the `named` ones would print alike.
pub fn choose(variables: [Variable], named: Set<VariableId>) -> List<Text> {
  claim tell_apart(result, variables, named)
  claim every id, variable in variables {
    result[id] == variable.name or (named.has(id) and result[id] == variable.full_name)
  }

  // One package's path may be another's name, so a full name can be alike in its turn.
  var labels = variables.map(variable => variable.name)
  loop {
    alike = alike_among(labels, variables, named)
    if alike.is_empty() { return labels }
    for id in alike { labels[id] = variables[id].full_name }
  }
}

fn alike_among(labels: [Text], variables: [Variable], named: Set<VariableId>) -> List<VariableId> {
  require labels.size == variables.size
  claim if result.is_empty() { tell_apart(labels, variables, named) }
  claim every id in result { named.has(id) }

  var firsts = Map<Text, VariableId>(), alike = List<VariableId>()
  for id in named {
    invariant every done in named {
      if alike.is_empty() and not _rest.has(done) {
        done < labels.size
          and firsts.get(labels[done]) is some(known)
          and variables.get(known)?.full_name == variables[done].full_name
      }
    }

    first = firsts.get_or_insert(labels[id], id)
    if variables[first].full_name != variables[id].full_name { alike.append([first, id]) }
  }

  alike
}
