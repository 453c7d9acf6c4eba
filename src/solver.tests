import random
import ./code { Function, Instruction, Variable }

const site = Site { file: 0, line: 1 }

// Register 0 is the receiver, and register 1 is the result.
fn function(take instructions: List<Instruction>) -> Function {
  Function { name: "f", body: 0, register_count: 8, parameters: [0], results: [1], instructions }
}

fn code_of(take functions: List<Function>) -> Code {
  Code {
    functions,
    variables: ["a", "b", "c"].map(name => Variable { name, full_name: name }),
    parts: [".X", ".Y"],
    tables: [Map.of_pairs([("Get", 1)]), Map.of_pairs([("Get", 2)])],
    library_startup: 0,
  }
}

fn run_first(code: Code, take memory: Memory) -> Memory {
  run(code, callbacks.sources(code), memory, 0, site).0
}

// Returns what a cell points at after the first function has run. It's a variable, or a part of
// one.
fn targets(code: Code, variable: CellId, part: PartId? = none) -> List<Text> {
  var memory = run_first(code, Memory.new(code))
  cell = if part is some(id) { memory.part(variable, id).0 } else { variable }
  memory.cells[cell].targets.map(
    target => memory.name(code, target).around(code.variables[memory.owner(target).variable].name)
  )
}

test "a struct is copied part by part, whatever the order of the instructions" (seed: u64) {
  // a.X = &c; a.Y = new(T); b = a
  var instructions: List<Instruction> = [
    :variable(0, 0),
    :variable(1, 1),
    :variable(2, 2),
    :allocate(3, none),
    :part(4, 0, 0),
    :store(4, 2),
    :part(5, 0, 1),
    :store(5, 3),
    :load(6, 0),
    :store(1, 6),
  ]

  var rng = random.new(seed)
  rng.shuffle(edit instructions)
  code = code_of([function(instructions)])
  expect targets(code, 1, 0) == ["c"] and targets(code, 1, 1) == ["*a.Y"]
}

test "a method call reaches only the types that its receiver may have" {
  call = Call { callee: :method("Get"), arguments: [2], results: [3], site }
  code = code_of([
    function([:allocate(2, 1), :call(call), :variable(4, 0), :store(4, 3)]),
    function([:variable(1, 1)]),
    function([:variable(1, 2)]),
  ])

  expect targets(code, 0) == ["c"]
}

test "recursion ends, and so does a value that's put inside itself" {
  call = Call { callee: :function(0), arguments: [0], results: [1], site }
  code = code_of([
    function([
      :call(call),
      :variable(2, 0),
      :part(3, 2, 0),
      :store(3, 2),
      :load(4, 2),
      :store(3, 4),
    ]),
  ])
  expect targets(code, 0, 0) == ["a"]
}

test "a step reuses the cells that the last one didn't share" {
  code = code_of([function([:allocate(2, none), :part(3, 2, 0), :store(3, 2)])])
  once = run_first(code, Memory.new(code))
  size = once.cells.size
  expect run_first(code, once).cells.size == size
}
