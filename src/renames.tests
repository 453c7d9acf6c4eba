import server/scenarios
import ./helpers { analyze, explain, explain_lettered, printed, section }
import ./stubs

fn pair_lines(files: [Str]) -> List<Text> {
  section(explain_lettered(files, [stubs.sync]).stdout, "Files whose names decide the outcome")
}

test "init functions in two files are order-sensitive if one writes what the other reads"
    with scenarios {
  expect pair_lines([`var a, b int; func init() { a = 1 }`, `func init() { b = a }`]) == [
    "  a.go and b.go: if a.go sorted just after b.go, these order-sensitive steps would swap",
    "    step 1, func init (a.go:2), writes p.a at a.go:2",
    "    step 2, func init (b.go:2), reads p.a at b.go:2",
  ]
}

test "a pair of files is listed once, with two lines for each variable" with scenarios {
  both = `func init() { a, b = 1, 2 }; func init() { a = 3 }`
  lines = pair_lines(["var a, b int; {both}", both])
  expect lines.size == 5 and lines[1].contains("writes p.a") and lines[3].contains("writes p.b")
}

test "a rename's steps stay together, whatever order they're found in" with scenarios {
  lines = pair_lines([
    `var a, b, c int; func init() { _ = a; _ = b; _ = c }`,
    `func init() { a, c = 1, 1 }`,
    `func init() { b = 1 }`,
  ])

  expect lines.map(line => "{line.trim().cut(':').0}") == [
    "a.go and b.go",
    "step 1, func init (a.go",
    "step 2, func init (b.go",
    "step 1, func init (a.go",
    "step 2, func init (b.go",
    "a.go and c.go",
    "step 1, func init (a.go",
    "step 3, func init (c.go",
  ]
}

table Case          | first: Str                                      | second: Str                         | is_listed: Bool {
  read_write        | `var a int; func init() { _ = a }`              | `func init() { a = 1 }`             | true
  two_writes        | `var a int; func init() { a = 2 }`              | `func init() { a = 1 }`             | true
  two_appends       | `var s []int; func init() { s = append(s, 1) }` | `func init() { s = append(s, 2) }`  | true
  two_reads         | `var a int; func init() { _ = a }`              | `func init() { _ = a }`             | false
  two_fields        | `var a struct{ X, Y int }; func init() { a.X = 1 }` | `func init() { a.Y = 1 }`       | false
  one_file          | `var a int; func init() { a = 2 }; func init() { a = 1 }` | ""                        | false
  variable_and_init | `var a = 1`                                     | `func init() { a = 2 }`             | false
  cgo               | `var a int; func init() { a = 2 }`              | `import "C"; func init() { a = 1 }` | false
  once              | `import "sync"; var o sync.Once; var a int; func get() int { o.Do(func() { a = 1 }); return a }; func init() { get() }` | `func init() { get() }` | false
}

test "files are listed only if their names matter" with scenarios {
  case = each(Case.all)
  expect (pair_lines([case.first, case.second]) != ["  none"]) == case.is_listed
}

test "two files that give one sync.Once different work are listed" with scenarios {
  expect pair_lines([
    `import "sync"; var o sync.Once; var a int; func init() { o.Do(func() { a = 1 }) }`,
    `func init() { o.Do(func() { a = 2 }) }`,
  ])
    == [
      "  a.go and b.go: if a.go sorted just after b.go, these order-sensitive steps would swap",
      "    step 1, func init (a.go:2), writes p.a at a.go:2, in func literal",
      "    step 2, func init (b.go:2), writes p.a at b.go:2, in func literal",
    ]
}

// Each has a function f that calls Do, and says how a step calls it. Its n is a parameter or a
// local variable, and STATE is the struct that has the Once.
table Caller | code: Str                                     | state: Str {
  parameter  | `func f(n int) { DO }`                        | `g`
  local      | `func f(m int) { n := m; DO }`                | `g`
  named      | `func f(m int) (n int) { n = m; DO; return }` | `g`
  literal    | `var f = func(n int) { DO }`                  | `g`
  generic    | `func f[T any](_ T) { var n int; DO }`        | `g`
  locked     | `func f(n int) { run(func() { DO }) }`        | `g`
  receiver   | `func f(n int) { g.m(n) }; func (s *S) m(n int) { DO }` | `s`
  both       | `func f(n int) { g.m(n) }; func (s *S) m(n int) { run(func() { DO }) }` | `s`
  pointer    | `func f(n int) { s := &g; DO }`               | `s`
}

table Do   | code: Str {
  field    | `STATE.o.Do(WORK)`
  embedded | `STATE.Do(WORK)`
  address  | `(&STATE.o).Do(WORK)`
  method   | `STATE.once().Do(WORK)`
  function | `onceOf(STATE.self()).Do(WORK)`
  deferred | `defer STATE.o.Do(WORK)`
  named    | `work := WORK; STATE.o.Do(work)`
  assigned | `var work func(); work = WORK; STATE.o.Do(work)`
}

table Work  | code: Str                                   | reads_n: Bool {
  stores    | `func() { STATE.v = n }`                    | true
  branches  | `func() { if n > 1 { STATE.v = 1 } }`       | true
  passes    | `func() { STATE.set(n) }`                   | true
  nested    | `func() { run(func() { STATE.v = n }) }`    | true
  keeps     | `func() { STATE.p = &n }`                   | true
  adds      | `func() { n++; STATE.v = 1 }`               | true
  indexes   | `func() { STATE.all[n] = 1 }`               | true
  constant  | `func() { const k = 1; STATE.v = k }`       | false
  global    | `func() { STATE.v = other }`                | false
  shadows   | `func() { n := 1; STATE.v = n }`            | false
  own_input | `func() { func(n int) { STATE.v = n }(1) }` | false
  sets_n    | `func() { n = 1; STATE.v = 1 }`             | false
  method    | `STATE.load`                                | false
  declared  | `load`                                      | false
}

const once_state = `
  import "sync"; type S struct{ sync.Once; o sync.Once; v int; p *int; all [3]int }; var g S; var other int
  func (s *S) once() *sync.Once { return &s.o }; func onceOf(s *S) *sync.Once { return &s.o }
  func (s *S) self() *S { return s }; func (s *S) set(n int) { s.v = n }; func (s *S) load() { s.v = 1 }
  func load() { g.v = 1 }; func run(f func()) { f() }
  `

// The first two files each call f.
fn is_listed_with(declarations: Str) -> Bool {
  pair_lines([`func init() { f(1) }`, `func init() { f(2) }`, "{once_state}\n{declarations}"])
    != ["  none"]
}

test "a sync.Once settles two files unless its work reads a variable of Do's caller" (
  caller: Caller,
  do: Do,
  work: Work,
) with scenarios {
  set_time_limit(120s)
  call = "_ = n; {do.code.replace("WORK", work.code)}".replace("STATE", caller.state)
  expect is_listed_with(caller.code.replace("DO", call)) == work.reads_n
}

table Input   | code: Str | is_listed: Bool {
  field       | `func f(n int) { c := struct{ n int }{n}; g.o.Do(func() { g.v = c.n }) }` | true
  sets_field  | `func f(n int) { var c struct{ n int }; g.o.Do(func() { c.n = 1; load() }) }` | false
  target      | `func f(int) { to := &g.v; g.o.Do(func() { *to = 1 }) }` | true
  receiver    | `type C int; func (c C) apply() { g.v = int(c) }; func f(c C) { g.o.Do(c.apply) }` | true
  one_of_many | `var onces [3]sync.Once; func f(n int) { onces[n].Do(func() { g.v = n }) }` | true
  other_once  | `func f(n int) { g.Do(func() { _ = n }); g.o.Do(load) }` | false
  inner_once  | `func f(n int) { g.Do(func() { _ = n; g.o.Do(load) }) }` | false
  kept        | `var f = lazy(1); func lazy(n int) func(int) { var o sync.Once; return func(int) { o.Do(func() { g.v = n }) } }` | false
  passed_work | `func f(int) { do(load) }; func do(work func()) { g.o.Do(work) }` | false
}

test "only what one call of Do's caller has counts, and only for that Once" with scenarios {
  input = each(Input.all)
  expect is_listed_with(input.code) == input.is_listed
}

test "two files that each drain one channel are listed" with scenarios {
  drain = `func init() { for n := range c { println(n) } }`
  expect pair_lines(["var c = make(chan int, 1); {drain}", drain]) != ["  none"]
}

test "file names don't order two packages" with scenarios {
  outcome = explain([
    ("lib/lib.go", "package lib\nvar Level int\nfunc init() \{ Level = 2 }\n"),
    ("main.go", "package main\nimport \"example.com/app/lib\"\nfunc init() \{ lib.Level = 1 }\n"),
  ])

  expect outcome.exit_code == 0
}

const hidden = `type I interface{ get() int }; type T struct{}; func (T) get() int { return a }`

test "a hidden read makes two initializers' files matter, and a plain one doesn't" with scenarios {
  expect pair_lines([`var a = 1`, "var x = I(T\{}).get(); {hidden}"])[0]
    .starts_with("  a.go and b.go:")
  expect pair_lines([`var a = 1`, "var x = T\{}.get(); {hidden}"]) == ["  none"]
}

test "another file's name can decide the order of two variables in one file" with scenarios {
  lines = pair_lines(["var a = base; var x = I(T\{}).get(); {hidden}", `var base int`])
  expect lines[0]
    == "  a.go and b.go: if a.go sorted just after b.go, these order-sensitive steps would swap"
}

test "two steps may be listed under a rename of files that they aren't in" with scenarios {
  a = "package main\n\nvar base = 1\n"
  b = `
    package main

    var first = next(base)
    var second = next(0)
    `

  counter = `
    package main

    var count int

    func next(int) int { count++; return count }

    func main() { println(first, second) }
    `

  files: List<(Str, Str)> = [("a.go", a), ("b.go", b), ("main.go", counter)]
  expected = `
    Timeline
      package example.com/app
        1. var base (a.go:3)
        2. var first (b.go:3)
             reads main.base, main.count
             writes main.count
        3. var second (b.go:4)
             reads main.count
             writes main.count

    Early reads
      none

    Files whose names decide the outcome
      a.go and main.go: if a.go sorted just after main.go, these order-sensitive steps would swap
        step 2, var first (b.go:3), updates main.count at main.go:5, in main.next
        step 3, var second (b.go:4), updates main.count at main.go:5, in main.next
    `

  expect explain(files) == printed(1, expected)
}

test "a variable doesn't wait for what a function's signature mentions" with scenarios {
  lines = pair_lines([
    "var a = f(nil); func f(*[len(z)]int) int \{ return 1 }; {hidden}",
    `var x = I(T{}).get()`,
    `var z [1]int`,
  ])

  expect lines[0].starts_with("  a.go and b.go:") and lines.size == 3
}

type Few = Int where 0 <= it <= 3

type Link =
  | direct
  | by_function
  | by_method
  | by_generic_method
  | by_constant
  | by_signature
  | by_own_type
  | by_named_type
  | by_local_type
  | as_second_value
  | as_second_name

// A variable's needs count back from it, so that there's no cycle. It has `place` in its file.
data Sketch { file: Few, place: Few, needs: List<Few>, link: Link, has_value: Bool }

fn declaration(at: Int, sketch: Sketch) -> Text {
  if not sketch.has_value { return "var v{at} [1]int" }
  terms = sketch.needs.filter(back => back < at).map(back => " + len(v{at - back - 1})").join("")
  template = match sketch.link {
    :direct => `var v# = [1]int{SUM}`
    :by_function => `var v# = [1]int{f#()}; func f#() int { return SUM }`
    :by_method => `var v# = [1]int{t#(0).m()}; type t# int; func (t#) m() int { return SUM }`
    :by_generic_method =>
      `var v# = [1]int{t#[int](0).m()}; type t#[T any] int; func (t#[T]) m() int { return SUM }`
    :by_constant => `var v# = [1]int{c#}; const c# = SUM`
    :by_signature => `var v# = [1]int{f#(nil)}; func f#(*[SUM]int) int { return 0 }`
    :by_own_type => `var v# [SUM]int = [len(u#{})]int{}; type u# [SUM]int`
    :by_named_type => `var v# = t#{}; type t# [SUM]int`
    :by_local_type => `var v# = [1]int{f#()}; func f#() int { type t [SUM]int; return len(t{}) }`
    :as_second_name => `var w#, v# = 0, [1]int{SUM}`
    :as_second_value => `var w#, v# = f#(); func f#() (int, [1]int) { return SUM, [1]int{} }`
  }

  template.replace("#", "{at}").replace("SUM", "0{terms}")
}

// Has Go check the package, with its files in this order.
fn checked(sketches: [Sketch], file_order: [Int]) -> Program {
  by_place = List.filled_by(sketches.size, at => at).sorted_by(at => sketches[at].place)
  files = file_order.map(file => {
    in_file = by_place.filter(at => sketches[at].file == file)
    in_file.map(at => declaration(at, sketches[at])).join("\n")
  })

  analyze(files.map(file => file[..]))
}

fn order_after(sketches: [Sketch], rename: Rename) -> List<Text> {
  var file_order: List<Int> = [0, 1, 2, 3]
  file_order.insert(rename.past, file_order.remove(rename.file))
  checked(sketches, file_order).packages[0].initializers.map(routine => routine.name)
}

test "a rename is found just when the type checker would swap two variables" (all: List<Sketch>) {
  set_time_limit(120s)
  sketches = all.first_items(7)
  program = checked(sketches, [0, 1, 2, 3])
  var orders = Map<Rename, List<Text>>()
  for file in 0..4 {
    for past in 0..4 {
      orders[Rename { file, past }] = order_after(sketches, Rename { file, past })
    }
  }

  steps = timeline.steps(program.packages)
  for at, later in steps {
    for earlier in steps[..at] {
      names = [earlier.routine.name, later.routine.name]
      swaps = orders.filter_map(
        (rename, order) => if order.first_where(name => names.has(name)) == names[1] {
          some(rename)
        } else {
          none
        }
      )
      found = swap_by_rename(program, earlier, later)
      expect if found is some(rename) { swaps.has(rename) } else { swaps.is_empty() }
    }
  }
}

test "no pair is kept for steps that one file holds in order" {
  line = each(`var _ = add()`, `func init() { add() }`)
  program = analyze(["var n int; func add() int \{ n++; return 0 }\n" + "{line}\n".repeat(100)])
  steps = timeline.steps(program.packages)
  expect conflicts.among_peers(program.declarations, steps, effects.trace(program.code, steps)).size
    == 0
}
