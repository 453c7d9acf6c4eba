// Tables that one init function builds, with a call on each line.
import random
import server/scenarios
import ./bundles { CrowdSize }
import ./callbacks
import ./code { Mode }
import ./effects
import ./events { Event }
import ./excuses { Judge }
import ./helpers { analyze, explain, printed }
import ./memory { Memory }
import ./program { Program }
import ./solver
import ./timeline

const prelude = `
  type E struct{ N int; up, next *E; kids []*E; run func() }; func (e *E) Name() int { return e.N }
  var all = map[int]*E{}; var last *E; var list []*E; var named = map[int]interface{ Name() int }{}
  var hooks = map[int]func(){}; func same(e *E) *E { return e }; func noop() {}
  `

// Each is the body of add(e *E).
table Shape | body: Str {
  flat      | `if o := all[0]; o != nil { panic(o.N) }; all[0] = e`
  tree      | `e.up = all[0]; e.up.kids = append(e.up.kids, e); all[1] = e`
  chain     | `e.next = last; last = e`
  list      | `for _, o := range list { _ = o.N }; list = append(list, e)`
  helper    | `all[0] = same(e)`
  boxed     | `if o := named[0]; o != nil { panic(o.Name()) }; named[0] = e`
  functions | `if hooks[0] == nil { hooks[0] = func() { e.N++ } }`
  two_maps  | `o := all[0]; o = list[0]; _ = o.N; all[0] = e; list = append(list, &E{up: o})`
}

// Returns how many pointers the solver records for the table.
fn pointer_count(shape: Shape, size: Size) -> Int {
  calls = "add(&E\{})\n".repeat(size)
  program = analyze(["{prelude}; func add(e *E) \{ {shape.body} }; func init() \{\n{calls}}"])
  sources = callbacks.sources(program.code)
  var memory = Memory.new(program.code)
  for step in timeline.steps(program.packages) {
    memory = solver.run(program.code, sources, memory, step.routine.function, step.routine.site).0
  }

  memory.cells.sum(cell => cell.targets.size)
}

test "a table that's twice as long takes about twice the memory" {
  shape = each(Shape.all)
  expect pointer_count(shape, 600) < pointer_count(shape, 300) * 5 / 2
}

test "a read through the last entry of a crowded table is printed with its calls" with scenarios {
  calls = List.filled_by(39, at => "  add({at + 1}, &Entry\{})\n").join("")
  fill = """
    package main

    var filled = fill()

    func fill() bool \{
    {calls}  add(40, &Entry\{&level})
      return true
    }
    """

  entries = `
    package main

    type Entry struct{ Value *int }

    var table = map[int]*Entry{}
    var level, total int

    func add(id int, e *Entry) { table[id] = e }
    func get(id int) int       { return *table[id].Value }
    func set(id, n int)        { *table[id].Value = n }

    func main() { println(total) }
    `

  a = "package main\n\nfunc init() \{ total = get(40) }\n"
  b = "package main\n\nfunc init() \{ set(40, 80) }\n"

  files: List<(Str, Str)> = [("main.go", entries), ("table.go", fill), ("a.go", a), ("b.go", b)]
  expected = `
    Timeline
      package example.com/app
        1. var table (main.go:5)
        2. var filled (table.go:3)
             reads main.table
             writes main.table
        3. func init (a.go:3)
             reads main.level, main.table
             writes main.total
        4. func init (b.go:3)
             reads main.table
             writes main.level

    Early reads
      main.level
        step 3, func init (a.go:3), reads main.level at main.go:9, in main.get
        step 4, func init (b.go:3), writes main.level at main.go:10, in main.set

    Files whose names decide the outcome
      a.go and b.go: if a.go sorted just after b.go, these order-sensitive steps would swap
        step 3, func init (a.go:3), reads main.level at main.go:9, in main.get
        step 4, func init (b.go:3), writes main.level at main.go:10, in main.set
    `

  expect explain(files) == printed(1, expected)
}

// Each A and B stands for one of the `pointers`.
const statements: List<Str> = [
  `all[0] = A`,
  `list = append(list, A)`,
  `last = A`,
  `A.next = B`,
  `A.kids = append(A.kids, B)`,
  `*A = *B`,
  `A.N = B.N`,
  `A.N++`,
  `_ = A.N`,
  `for q := A; q != nil; q = q.next { q.N = 0 }`,
  `named[0] = A`,
  `named[0] = struct{ *E }{A}`,
  `named[0].Name()`,
  `A.run = func() { B.N = 1 }`,
  `A.run()`,
]

const pointers: List<Str> = [
  "e", "e", "e", "new(E)", "all[0]", "list[0]", "last", "e.next", "e.kids[0]", "same(e)",
]

// Draws three functions, and three steps that call them with new entries and old ones.
fn draw(seed: u64) -> Text {
  var rng = random.new(seed), lines: List<Text> = [prelude]
  for at in 0..3 {
    lines.push("func f{at}(e *E) \{")
    for _ in 0..3 {
      lines.push(
        statements[rng.below(statements.size)]
          .replace("A", pointers[rng.below(pointers.size)])
          .replace("B", pointers[rng.below(pointers.size)])
      )
    }

    lines.push("}")
  }

  for _ in 0..3 {
    lines.push("func init() \{ e := new(E); all[0] = e")
    for _ in 0..4 { lines.push("f{rng.below(3)}({pointers[rng.below(7)]})") }
    lines.push("}")
  }

  lines.join("\n")
}

// An act's step, line and mode.
type Doing = (Size, Int, Mode)

// Returns each act with each later step's write to its memory, and whether shared code excuses it.
fn clashes(program: Program, crowd: CrowdSize) -> Set<(Doing, Doing, Bool)> {
  traced = effects.trace(program.code, timeline.steps(program.packages), crowd)
  writes = events.writes_by_object(traced)
  var found = Set<(Doing, Doing, Bool)>(), judge = Judge(traced)
  for step, of_step in traced {
    for act, _ in of_step.accesses {
      for write in writes.get(act.place.object) else continue {
        if write.step <= step or not act.place.overlaps(write.act.place) { continue }
        found.add(
          (
            (step, act.site.line, act.mode),
            (write.step, write.act.site.line, write.act.mode),
            judge.verdict(Event { step, act }, write) is :excused,
          )
        )
      }
    }
  }

  found
}

test "bundles change no finding, even if a few targets make a crowd" (seed: u64) {
  program = analyze([draw(seed)])
  without_bundles = clashes(program, 1_000_000)
  for crowd in 1..=3 { expect clashes(program, crowd) == without_bundles }
}
