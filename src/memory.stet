// What may point at what. An object is a tree of cells, with one for each part that's been used.
import graph
import ./code { Code, PartId, TableId, VariableId }

pub type CellId = Size

// Go's types keep the trees finite. In the rare case that values of different types get mixed up,
// this does, by making a cell at this depth stand for its own parts.
const max_depth = 16

// How a package variable leads to an object.
pub data Owner { variable: VariableId, parts: Text }

// What goes around a variable's name to name a cell, as in "config.Defaults.Theme" or
// "*config.Current".
pub data Name { before: Text, after: Text }

pub fn Name.around(self, variable: Str) -> Text { "{@before}{variable}{@after}" }

pub type Cell {
  pub readonly object: CellId,
  pub readonly path: List<PartId>,
  pub readonly methods: TableId? = none,
  pub readonly parts: Map<PartId, CellId> = Map(),
  pub readonly targets: Set<CellId> = Set(),

  // To point at a bundle is to point at each of its targets. Those are fixed, and aren't bundles.
  pub readonly is_bundle: Bool = false,
}

// The first cells are the package variables, so a VariableId is also a CellId.
pub type Memory {
  pub readonly cells: List<Cell> = [],
  owners: Map<CellId, Owner> = Map(),  // the objects that later steps can reach
  changed: Set<CellId> = Set(),        // cells of those objects that got a target in this step
  recent: List<CellId> = [],           // cells that were made in this step
  free: List<CellId> = [],
}

pub fn Memory.new(code: Code) -> Memory {
  var memory = Memory {}
  for variable in 0..code.variables.size {
    object = memory.allocate(none)
    memory.owners[object] = Owner { variable, parts: "" }
  }

  memory
}

pub fn Memory.allocate(edit self, methods: TableId?) -> CellId {
  object = @free.pop() else @cells.size
  cell = Cell { object, path: [], methods }
  if object == @cells.size { @cells.push(cell) } else { @cells[object] = cell }
  @recent.push(object)
  object
}

pub fn Memory.bundle(edit self, members: [CellId], methods: TableId?) -> CellId {
  bundle = @allocate(methods)
  @cells[bundle].is_bundle = true
  @cells[bundle].targets = Set.of(members)
  bundle
}

// Returns the cells that a target stands for.
pub fn Memory.members(self, target: CellId) -> List<CellId> {
  if @cells[target].is_bundle { @cells[target].targets.keys() } else { [target] }
}

// Returns all that a cell may point at, with any bundles taken apart.
pub fn Memory.pointees(self, cell: CellId) -> List<CellId> {
  targets = @cells[cell].targets.keys()
  if not targets.any(target => @cells[target].is_bundle) { return targets }
  Set.of(targets.flat_map(target => @members(target))).keys()
}

// Reuses the cells that no package variable leads to, which are most of those that a step makes.
pub fn Memory.start_step(edit self) {
  for cell in replace(edit @recent, []) {
    if not @is_shared(cell) { @free.push(cell) }
  }
}

pub fn Memory.is_shared(self, cell: CellId) -> Bool { @owners.has(@cells[cell].object) }

// Returns a part of a cell, and whether it's new.
pub fn Memory.part(edit self, whole: CellId, id: PartId) -> (CellId, Bool) {
  if @cells[whole].parts.get(id) is some(known) { return (known, false) }
  if @cells[whole].path.size == max_depth { return (whole, false) }
  part = @allocate(none)
  @cells[part].object = @cells[whole].object
  @cells[part].path = @cells[whole].path + [id]
  @cells[part].is_bundle = @cells[whole].is_bundle
  @cells[whole].parts[id] = part
  (part, true)
}

// Returns whether the target is new.
pub fn Memory.point(edit self, cell: CellId, target: CellId) -> Bool {
  if @cells[cell].targets.has(target) { return false }
  @cells[cell].targets.add(target)
  if @is_shared(cell) { @changed.add(cell) }
  true
}

// Returns the function values and interfaces that a cell points at, and those that they capture.
pub fn Memory.functions_in(self, cell: CellId) -> List<CellId> {
  graph
    .reachable(@boxes_at(cell), box => {
      variables = @cells[box].parts.values().flat_map(part => @pointees(part))
      variables.flat_map(variable => @boxes_at(variable))
    })
    .keys()
}

fn Memory.boxes_at(self, cell: CellId) -> List<CellId> {
  @pointees(cell).filter(target => @cells[target].methods is not none)
}

// Gives an owner to each object that has become reachable from a package variable.
pub fn Memory.share(edit self, code: Code) {
  var holders = Deque<CellId>()
  for cell in replace(edit @changed, Set()) { holders.push_back(cell) }
  while holders.pop_front() is some(holder) {
    for target in @cells[holder].targets {
      object = @cells[target].object
      if @owners.has(object) { continue }
      variable = @owner(holder).variable
      @owners[object] = Owner { variable, parts: @route(code, holder) }
      if @cells[object].is_bundle {
        holders.push_front(object)  // Its members are as near as the holder's other targets.
      } else {
        @add_tree(object, edit holders)
      }
    }
  }
}

fn Memory.add_tree(self, cell: CellId, edit cells: Deque<CellId>) {
  cells.push_back(cell)
  for _, part in @cells[cell].parts { @add_tree(part, edit cells) }
}

pub fn Memory.owner(self, cell: CellId) -> read Owner {
  @owners.get(@cells[cell].object) else panic("only a shared cell is asked about")
}

fn Memory.route(self, code: Code, cell: CellId) -> Text {
  @owner(cell).parts + @cells[cell].path.map(part => code.parts[part]).join("")
}

// Names a shared cell as Go would.
pub fn Memory.name(self, code: Code, cell: CellId) -> Name {
  route = @route(code, cell)
  is_variable = @cells[cell].object < code.variables.size
  Name {
    before: if route == @owner(cell).parts and not is_variable { "*" } else { "" },
    after: route,
  }
}
