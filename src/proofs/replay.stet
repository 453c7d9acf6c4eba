// Why counting each variable's waits gives Go's order.
part of replay

spec fn needs_of(declarations: [Declaration], variable: Int) -> [VariableId] {
  if declarations.get(variable) is some(declaration) { declaration.needs } else { [] }
}

pub spec fn is_closed(declarations: [Declaration], members: [VariableId]) -> Bool {
  every member in members {
    member < declarations.size
      and every need in needs_of(declarations, member) { members.has(need) }
  }
}

// No list that has the variables, and all that its own items wait for, could leave this one out.
pub spec fn is_needed(
  declarations: [Declaration],
  variables: [VariableId],
  member: VariableId,
) -> Bool {
  every others: List<VariableId> {
    if is_closed(declarations, others) and every variable in variables { others.has(variable) } {
      others.has(member)
    }
  }
}

spec fn is_rising(members: [VariableId]) -> Bool {
  every j in 0..members.size {
    every i in 0..j { members[i] < members[j] }
  }
}

spec fn are_linked(
  declarations: [Declaration],
  members: [VariableId],
  needed_by: [List<Size>],
) -> Bool {
  needed_by.size == members.size
    and (every users in needed_by {
      every user in users { user < members.size }
    })
    and every of in 0..members.size {
      every user in 0..members.size {
        needed_by[of].count_of(user) == needs_of(declarations, members[user]).count_of(members[of])
      }
    }
}

spec fn unmet(needs: [VariableId], order: [VariableId]) -> Int {
  needs.count(need => not order.has(need))
}

spec fn keeps_count(
  declarations: [Declaration],
  members: [VariableId],
  waits: [Int],
  is_taken: [Bool],
  order: [VariableId],
) -> Bool {
  waits.size == members.size and is_taken.size == members.size and every at, member in members {
    waits[at] == unmet(needs_of(declarations, member), order) and is_taken[at] == order.has(member)
  }
}

spec fn is_first(ranks: [Int], waits: [Int], is_taken: [Bool], at: Int) -> Bool {
  waits.size == ranks.size
    and is_taken.size == ranks.size
    and 0 <= at < ranks.size
    and waits[at] == 0
    and not is_taken[at]
    and every other in 0..ranks.size {
      if waits[other] == 0 and not is_taken[other] {
        ranks[at] < ranks[other] or (ranks[at] == ranks[other] and at <= other)
      }
    }
}

proof fn ready_is_unheld(
  declarations: [Declaration],
  members: [VariableId],
  waits: [Int],
  is_taken: [Bool],
  order: [VariableId],
) {
  require is_closed(declarations, members),
    keeps_count(declarations, members, waits, is_taken, order)
  claim every at, member in members {
    is_ready(declarations, order, order.size, member) == (waits[at] == 0 and not is_taken[at])
  }
}

proof fn next_follows_go(
  declarations: [Declaration],
  rename: Rename?,
  members: [VariableId],
  ranks: [Int],
  waits: [Int],
  is_taken: [Bool],
  order: [VariableId],
  next: Int,
) {
  require is_closed(declarations, members), is_rising(members)
  require keeps_count(declarations, members, waits, is_taken, order)
  require is_first(ranks, waits, is_taken, next), follows_go(declarations, rename, members, order)
  require every at, member in members { ranks[at] == rank(rename, declarations[member].file) }
  claim follows_go(declarations, rename, members, order + [members[next]])
}

proof fn counts_go_down(
  declarations: [Declaration],
  members: [VariableId],
  needed_by: [List<Size>],
  waits: [Int],
  is_taken: [Bool],
  order: [VariableId],
  next: Int,
) {
  require is_rising(members), are_linked(declarations, members, needed_by)
  require keeps_count(declarations, members, waits, is_taken, order)
  require 0 <= next < members.size, not is_taken[next]
  claim every at, member in members {
    waits[at] - needed_by[next].count_of(at)
      == unmet(needs_of(declarations, member), order + [members[next]])
  }
}

// A finished replay of some variables, under a rename that sorts them as Go's order does.
spec fn are_comparable(
  group: Group,
  rename: Rename?,
  replayed: [VariableId],
  other: Rename?,
  order: [VariableId],
) -> Bool {
  follows_go(group.declarations, rename, group.members, replayed)
    and follows_go(group.declarations, other, order, order)
    and sort_alike(group.declarations, group.members, rename, other)
}

proof fn group_settles(
  group: Group,
  rename: Rename?,
  replayed: [VariableId],
  a: VariableId,
  b: VariableId,
) {
  require group.members.has(a), group.members.has(b)
  require follows_go(group.declarations, rename, group.members, replayed)
  require every member in group.members {
    not is_ready(group.declarations, replayed, replayed.size, member)
  }

  require every at, variable in replayed {
    if variable == b { a == b or is_done(replayed, at, a) }
  }

  claim group.settles(rename, a, b)

  prove every other: Rename?, order: List<VariableId> {
    if are_comparable(group, rename, replayed, other, order) {
      every i in 0..order.size {
        every j in 0..i { not (order[i] == a and order[j] == b) }
      }
    }
  } by {
    prove every i in 0..order.size {
      every j in 0..i { not (order[i] == a and order[j] == b) }
    } by {
      all_are_replayed(group, rename, replayed, other, order, order.size)
      if order[i] == a and order[j] == b and replayed.find(a) is some(at) {
        never_cross(group, rename, replayed, other, order, at, j)
      }
    }
  }
}

proof fn all_are_replayed(
  group: Group,
  rename: Rename?,
  replayed: [VariableId],
  other: Rename?,
  order: [VariableId],
  count: Int,
) {
  require are_comparable(group, rename, replayed, other, order), 0 <= count <= order.size
  require every member in group.members {
    not is_ready(group.declarations, replayed, replayed.size, member)
  }

  claim every at in 0..count {
    if group.members.has(order[at]) { is_done(replayed, replayed.size, order[at]) }
  }

  if count > 0 {
    all_are_replayed(group, rename, replayed, other, order, count - 1)
  }
}

// The replay takes x ahead of y, and Go takes y ahead of x.
spec fn do_cross(
  group: Group,
  replayed: [VariableId],
  order: [VariableId],
  i: Int,
  j: Int,
) -> Bool {
  replayed.get(i) is some(x)
    and order.get(j) is some(y)
    and group.members.has(y)
    and not is_done(replayed, i + 1, y)
    and not is_done(order, j + 1, x)
    and order.has(x)
}

// If two variables crossed, either what one of them waits for would cross sooner, or both would be
// ready in both orders, and each would have to be declared first.
proof fn never_cross(
  group: Group,
  rename: Rename?,
  replayed: [VariableId],
  other: Rename?,
  order: [VariableId],
  i: Int,
  j: Int,
) {
  decreases i + j
  require are_comparable(group, rename, replayed, other, order)
  require 0 <= i < replayed.size, 0 <= j < order.size
  claim not do_cross(group, replayed, order, i, j)

  if do_cross(group, replayed, order, i, j) {
    x = replayed[i]
    y = order[j]
    prove every sooner in 0..j { not do_cross(group, replayed, order, i, sooner) } by {
      never_cross(group, rename, replayed, other, order, i, sooner)
    }

    prove every sooner in 0..i { not do_cross(group, replayed, order, sooner, j) } by {
      never_cross(group, rename, replayed, other, order, sooner, j)
    }

    prove is_ready(group.declarations, replayed, i, y)
    prove is_ready(group.declarations, order, j, x)

    // These two can't both be true.
    prove is_declared_first(group.declarations, rename, x, y)
      and is_declared_first(group.declarations, other, y, x)
  }
}
