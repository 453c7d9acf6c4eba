// Decides which variable an entry means by a short name.
import ./code { Variable, VariableId }

// Returns the full name that each short name of the `named` variables stands for. One that two of
// them share stands for neither, or an entry would hide findings that nobody has checked. Nor does
// one that's already a full name, as "flag.Usage" may be.
pub fn meanings(variables: [Variable], named: Set<VariableId>) -> Map<Text, Text> {
  var full_names = Map<Text, Text>(), unusable = Set.of(variables.map(each => each.full_name))
  for id in named {
    variable = variables[id]
    first = full_names.get_or_insert(variable.name, variable.full_name)
    if first != variable.full_name { unusable.add(variable.name) }
  }

  full_names.retain((name, _) => not unusable.has(name))
  full_names
}
