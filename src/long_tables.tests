// Tables that one init function builds, with a call on each line.
import ./callbacks
import ./golang { Golang, Source, SourceFile }
import ./memory { Memory }
import ./program { Program }
import ./solver
import ./timeline

fn analyze(text: Str) -> Program {
  file = SourceFile { name: "p.go", contents: copy "package p; {text}".bytes }
  Golang.analyze([Source { path: "p", origin: :own, files: [file], imports: Map() }])
}

const prelude = `
  type E struct{ N int; up, next *E; kids []*E; run func() }; func (e *E) Name() int { return e.N }
  var all = map[int]*E{}; var last *E; var list []*E; var named = map[int]interface{ Name() int }{}
  var hooks = map[int]func(){}; func same(e *E) *E { return e }; func noop() {}
  `

// Each is the body of add(e *E).
table Shape | body: Str {
  flat      | `if o := all[0]; o != nil { panic(o.N) }; all[0] = e`
  tree      | `e.up = all[0]; e.up.kids = append(e.up.kids, e); all[1] = e`
  chain     | `e.next = last; last = e`
  list      | `for _, o := range list { _ = o.N }; list = append(list, e)`
  helper    | `all[0] = same(e)`
  boxed     | `if o := named[0]; o != nil { panic(o.Name()) }; named[0] = e`
  functions | `if hooks[0] == nil { hooks[0] = func() { e.N++ } }`
  two_maps  | `o := all[0]; o = list[0]; _ = o.N; all[0] = e; list = append(list, &E{up: o})`
}

// Returns how many pointers the solver records for the table.
fn pointer_count(shape: Shape, size: Size) -> Int {
  calls = "add(&E\{})\n".repeat(size)
  program = analyze("{prelude}; func add(e *E) \{ {shape.body} }; func init() \{\n{calls}}")
  sources = callbacks.sources(program.code)
  var memory = Memory.new(program.code)
  for step in timeline.steps(program.packages) {
    memory = solver.run(program.code, sources, memory, step.routine.function, step.routine.site).0
  }

  memory.cells.sum(cell => cell.targets.size)
}

test "a table that's twice as long takes about twice the memory" {
  shape = each(Shape.all)
  expect pointer_count(shape, 600) < pointer_count(shape, 300) * 5 / 2
}
