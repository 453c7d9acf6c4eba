// Go's rule for the order of variables, and what a rename does to it. Only claims use this.
import ./code { FileId, VariableId }
import ./program { Declaration }
import ./replay { Rename }

// Whether file `a` sorts before file `b` after a rename.
pub spec fn sorts_before(rename: Rename?, a: Int, b: Int) -> Bool {
  some(moved) = rename else return a < b
  if a == b { return false }
  if a == moved.file {
    return if a < moved.past { moved.past < b } else { moved.past <= b }
  }

  if b == moved.file {
    return if b < moved.past { a <= moved.past } else { a < moved.past }
  }

  a < b
}

pub spec fn is_declared_first(
  declarations: [Declaration],
  rename: Rename?,
  a: Int,
  b: Int,
) -> Bool {
  declarations.get(a) is some(first)
    and declarations.get(b) is some(second)
    and if first.file == second.file {
      a < b
    } else {
      sorts_before(rename, first.file, second.file)
    }
}

pub spec fn sort_alike(
  declarations: [Declaration],
  variables: [VariableId],
  one: Rename?,
  other: Rename?,
) -> Bool {
  every a in variables {
    every b in variables {
      is_declared_first(declarations, one, a, b) == is_declared_first(declarations, other, a, b)
    }
  }
}

pub spec fn is_done(order: [VariableId], count: Int, variable: Int) -> Bool {
  any at in 0..min(count, order.size) { order[at] == variable }
}

// Whether a variable could go next, after the first `count` of an order.
pub spec fn is_ready(
  declarations: [Declaration],
  order: [VariableId],
  count: Int,
  variable: Int,
) -> Bool {
  not is_done(order, count, variable)
    and declarations.get(variable) is some(declaration)
    and every need in declaration.needs { is_done(order, count, need) }
}

// Again and again, Go takes the first variable in source order that isn't waiting for any other.
pub spec fn follows_go(
  declarations: [Declaration],
  rename: Rename?,
  variables: [VariableId],
  order: [VariableId],
) -> Bool {
  every at, next in order {
    variables.has(next) and is_ready(declarations, order, at, next) and every other in variables {
      if other != next and is_ready(declarations, order, at, other) {
        is_declared_first(declarations, rename, next, other)
      }
    }
  }
}

// After the rename, Go puts `a` before `b`, whatever other variables it has to order.
pub spec fn goes_first(
  declarations: [Declaration],
  rename: Rename?,
  a: VariableId,
  b: VariableId,
) -> Bool {
  opaque
  every order: List<VariableId> {
    if follows_go(declarations, rename, order, order) {
      every i in 0..order.size {
        every j in 0..i { not (order[i] == a and order[j] == b) }
      }
    }
  }
}
