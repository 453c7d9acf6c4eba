// Works out the order that variables would have if a file had another name.
//
// Go takes the first variable in source order that isn't waiting for any other, again and again.
// So only two variables and those that they wait for have a say in which of the two is first.
part proofs/replay

import ./code { FileId, VariableId }
import ./go_order { follows_go, goes_first, is_declared_first, is_done, is_ready, sort_alike }
import ./program { Declaration }

// Gives `file` a name that sorts just on the other side of `past`.
pub data Rename { file: FileId, past: FileId }

// Files sort by this. It leaves room between each two for a renamed one.
fn rank(rename: Rename?, file: FileId) -> Int {
  some(moved) = rename else return 2 * file
  if file == moved.file { 2 * moved.past + (moved.past - file).sign() } else { 2 * file }
}

// Some variables, along with all that they wait for.
pub type Group {
  pub readonly declarations: [Declaration],
  pub readonly members: List<VariableId>,
  needed_by: List<List<Size>>,  // These are positions in `members`.
}
  claim is_closed(@declarations, @members) and is_rising(@members)
  claim are_linked(@declarations, @members, @needed_by)

pub fn Group.of(declarations: [Declaration], variables: [VariableId]) -> Group {
  claim identical(result.declarations, declarations)
  claim every variable in variables { result.members.has(variable) }
  claim every member in result.members { is_needed(declarations, variables, member) }

  members = with_needs(declarations, variables).keys().sorted()
  Group { declarations, members, needed_by: link(declarations, members) }
}

fn with_needs(declarations: [Declaration], variables: [VariableId]) -> Set<VariableId> {
  claim every variable in variables { result.has(variable) }
  claim every member in result {
    every need in needs_of(declarations, member) { result.has(need) }
  }

  claim every member in result { is_needed(declarations, variables, member) }

  var found = Set.of(variables), waiting = copy variables
  while waiting.pop() is some(next) {
    invariant every variable in variables { found.has(variable) }
    invariant every member in waiting { found.has(member) }
    invariant every member in found { is_needed(declarations, variables, member) }
    invariant every member in found {
      waiting.has(member) or every need in needs_of(declarations, member) { found.has(need) }
    }

    needs = declarations[next].needs
    for at, need in needs {
      invariant every variable in variables { found.has(variable) }
      invariant every member in waiting { found.has(member) }
      invariant every member in found { is_needed(declarations, variables, member) }
      invariant every done in needs[..at] { found.has(done) }
      invariant every member in found {
        member == next
          or waiting.has(member)
          or every other in needs_of(declarations, member) { found.has(other) }
      }

      if found.has(need) { continue }
      found.add(need)
      waiting.push(need)
    }
  }

  found
}

fn link(declarations: [Declaration], members: [VariableId]) -> List<List<Size>> {
  proved require is_rising(members)
  proved require every member in members {
    if declarations.get(member) is some(declaration) {
      every need in declaration.needs { members.has(need) }
    }
  }

  claim are_linked(declarations, members, result) and is_closed(declarations, members)

  var needed_by = List.filled(members.size, List<Size>())
  for at, variable in members {
    invariant every done in 0..at { members[done] < declarations.size }
    invariant every of in 0..members.size {
      every user in needed_by[of] { user < at }
    }

    needs = declarations[variable].needs
    for next, need in needs {
      invariant every of in 0..members.size {
        every user in 0..at {
          needed_by[of].count_of(user)
            == needs_of(declarations, members[user]).count_of(members[of])
        }
      }

      invariant every of in 0..members.size {
        needed_by[of].count_of(at) == needs[..next].count_of(members[of])
      }

      position = members.partition_point(member => member < need)
      needed_by[position].push(at)
    }
  }

  needed_by
}

pub fn Group.has(self, variable: VariableId) -> Bool { @members.has(variable) }

pub fn Group.files(self) -> List<FileId> {
  claim every member in @members { result.has(@declarations[member].file) }

  var files = @members.map(member => @declarations[member].file)
  files.dedup()
  files
}

// Whether Go would put `a` before `b` after the rename. It holds for the whole package too.
pub fn Group.puts_first(self, rename: Rename?, a: VariableId, b: VariableId) -> Bool {
  proved require @members.has(a) and @members.has(b)
  claim if result { @settles(rename, a, b) } else { @settles(rename, b, a) }

  order = @order(rename)
  is_first = order.first_where(variable => variable == a or variable == b) == a

  // Either way, Go's order for the whole package agrees with the replay.
  proof if is_first {
    group_settles(self, rename, order, a, b)
  } else {
    group_settles(self, rename, order, b, a)
  }

  is_first
}

// `a` goes first after this rename, and after any other that sorts the group's files the same way.
pub spec fn Group.settles(self, rename: Rename?, a: VariableId, b: VariableId) -> Bool {
  every other: Rename? {
    if sort_alike(@declarations, @members, rename, other) { goes_first(@declarations, other, a, b) }
  }
}

fn Group.order(self, rename: Rename?) -> List<VariableId> {
  claim follows_go(@declarations, rename, @members, result)

  // It only stops when no variable could go next.
  claim every member in @members { not is_ready(@declarations, result, result.size, member) }

  var queue = Queue.of(
    @members.map(member => rank(rename, @declarations[member].file)),
    @members.map(member => @declarations[member].needs.size),
  )

  var order = List<VariableId>()
  spec ranks = queue.ranks
  loop {
    // Each variable's wait is the number of its needs that aren't in the order yet.
    invariant keeps_count(@declarations, @members, queue.waits, queue.is_taken, order)

    spec waits = queue.waits
    spec is_taken = queue.is_taken
    proof ready_is_unheld(@declarations, @members, waits, is_taken, order)
    at = queue.take_first() else return order
    proof next_follows_go(@declarations, rename, @members, ranks, waits, is_taken, order, at)
    proof counts_go_down(@declarations, @members, @needed_by, waits, is_taken, order, at)
    order.push(@members[at])
    queue.release(@needed_by[at])
  }
}

// Nodes that each wait for a number of others. Those that no longer wait come out by rank.
type Queue {
  ranks: List<Int>,
  waits: List<Int>,
  ready: Heap<(Int, Int)>,
  is_taken: ProofOnly<List<Bool>>,
}
  claim @waits.size == @ranks.size and @is_taken.size == @ranks.size
  claim every at in 0..@waits.size { @waits[at] >= 0 and (@waits[at] == 0 or not @is_taken[at]) }
  claim is_heap(@ready.items(), (a, b) => a < b)
  claim every (rank, at) in @ready.items() { @ranks.get(at) == rank }
  claim every at in 0..@ranks.size {
    @ready.items().count_of((@ranks[at], at))
      == if @waits[at] == 0 and not @is_taken[at] { 1 } else { 0 }
  }

fn Queue.of(take ranks: List<Int>, take waits: List<Int>) -> Queue {
  proved require ranks.size == waits.size and every count in waits { count >= 0 }
  claim result.ranks == ranks and result.waits == waits
  claim every is_taken in result.is_taken { not is_taken }

  var ready = Heap<(Int, Int)>()
  for at, count in waits {
    invariant every (rank, node) in ready.items() { node < at and ranks.get(node) == rank }

    if count == 0 { ready.push((ranks[at], at), (a, b) => a < b) }
  }

  Queue { is_taken: proof_only(ranks.map(_ => false)), ranks, waits, ready }
}

fn Queue.take_first(edit self) -> Size? {
  claim @ranks == old @ranks and @waits == old @waits
  claim if result is some(at) {
    is_first(@ranks, @waits, old @is_taken, at)
      and @is_taken == (old @is_taken).with_item_at(at, true)
  } else {
    every at in 0..@waits.size { @waits[at] != 0 or (old @is_taken)[at] }
  }

  (_, at) = try @ready.pop((a, b) => a < b)
  @is_taken = proof_only(@is_taken.with_item_at(at, true))
  at
}

// Takes one off the wait of each of these nodes.
fn Queue.release(edit self, nodes: [Size]) {
  proved require every node in nodes { node < @waits.size }
  proved require every at in 0..@waits.size { nodes.count_of(at) <= @waits[at] }
  claim @ranks == old @ranks and @is_taken == old @is_taken
  claim every at in 0..@waits.size { @waits[at] == (old @waits)[at] - nodes.count_of(at) }

  for next, node in nodes {
    invariant every at in 0..@waits.size {
      @waits[at] == (old @waits)[at] - nodes[..next].count_of(at)
    }

    @release_one(node)
  }
}

fn Queue.release_one(edit self, at: Size) {
  require at < @waits.size
  proved require @waits[at] > 0
  claim @ranks == old @ranks and @is_taken == old @is_taken
  claim @waits == (old @waits).with_item_at(at, (old @waits)[at] - 1)

  @waits[at] -= 1
  if @waits[at] == 0 { @ready.push((@ranks[at], at), (a, b) => a < b) }
}
