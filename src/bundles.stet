// Lets many cells point at the same many objects, without each having its own list of them.
//
// A cell that's crowded has its new targets wait until the solver has nothing else to do. They then
// arrive as one bundle, which is passed on as if it were one target. A cell only ever gets a bundle
// if it may point at all of its members, so this changes the cost and not the answer.
import ./code { TableId }
import ./memory { CellId, Memory }

// How many targets make a crowd.
pub type CrowdSize = Size where it > 0
pub const usual_crowd = 32

// The bundles of one step.
pub type Bundles {
  crowd: CrowdSize,
  waiting: Map<CellId, Set<CellId>> = Map(),  // by the cell that will point at them
  offered: Set<(CellId, CellId)> = Set(),     // a cell, and a bundle that has got to it
  by_members: Map<List<CellId>, CellId> = Map(),
  by_methods: Map<CellId, List<CellId>> = Map(),
}

pub fn Bundles.new(crowd: CrowdSize) -> Bundles { Bundles { crowd } }

// Returns whether a target has to wait, since the cell is crowded.
pub fn Bundles.holds_back(edit self, memory: Memory, cell: CellId, target: CellId) -> Bool {
  targets = memory.cells[cell].targets
  if targets.size < @crowd or targets.has(target) { return false }
  @waiting.get_or_insert(cell, Set()).add(target)
  true
}

// Returns what a cell needs of a bundle. That's the bundle itself, unless few of its members are
// new. So each bundle that a cell takes adds to it, and the solver comes to an end.
pub fn Bundles.offer(edit self, memory: Memory, cell: CellId, bundle: CellId) -> List<CellId> {
  if @offered.has((cell, bundle)) or memory.cells[cell].targets.has(bundle) { return [] }
  @offered.add((cell, bundle))
  missing = lacked(memory, cell, memory.cells[bundle].targets, @crowd)
  if missing.size == @crowd { [bundle] } else { missing }
}

// Returns each cell that has targets waiting, with what it should now point at.
pub fn Bundles.release(edit self, edit memory: Memory) -> List<(CellId, CellId)> {
  var released = List<(CellId, CellId)>()
  for cell, targets in replace(edit @waiting, Map()) {
    missing = lacked(memory, cell, targets, targets.size).sorted()
    if missing.size < @crowd {
      released.append(missing.map(target => (cell, target)))
    } else {
      released.push(
        (cell, @by_members.get_or_insert_by(missing, () => memory.bundle(missing, none)))
      )
    }
  }

  released
}

// Returns the first few targets that a cell doesn't point at yet, even through a bundle.
fn lacked(memory: Memory, cell: CellId, targets: Set<CellId>, max_count: Size) -> List<CellId> {
  holders = memory.cells[cell].targets.keys().filter(held => memory.cells[held].is_bundle) + [cell]
  var missing = List<CellId>()
  for target in targets {
    if missing.size == max_count { break }
    if not holders.any(holder => memory.cells[holder].targets.has(target)) { missing.push(target) }
  }

  missing
}

// Splits a bundle into receivers, each of which has one table of methods.
pub fn Bundles.receivers(edit self, edit memory: Memory, bundle: CellId) -> List<CellId> {
  copy @by_methods.get_or_insert_by(bundle, () => {
    var groups = Map<TableId, List<CellId>>()
    for member in memory.cells[bundle].targets {
      if memory.cells[member].methods is some(id) { groups.get_or_insert(id, []).push(member) }
    }

    groups.map((id, members) => if members is [only] { only } else { memory.bundle(members, id) })
  })
}
