import random
import server/scenarios
import ./helpers { explain, explain_lettered, section }
import ./stubs

// Each declaration is on its own line, starting at line 2.
fn early_lines(declarations: [Str]) -> List<Text> {
  section(explain_lettered([declarations.join("\n")], [stubs.sync]).stdout, "Early reads")
}

test "a copy names the write that it misses" with scenarios {
  expect early_lines([
    `var defaults struct{ Theme, Font string }`,
    `var theme, font = defaults.Theme, defaults.Font`,
    `func init() { load() }`,
    `func load() { defaults.Theme = "dark" }`,
  ])
    == [
      "  p.defaults.Theme",
      "    step 1, var theme (a.go:3), reads p.defaults.Theme at a.go:3",
      "    step 3, func init (a.go:4), writes p.defaults.Theme at a.go:5, in p.load",
    ]
}

test "a read behind an interface call misses its variable's initializer" with scenarios {
  expect early_lines([
    `var x = I(T{}).get()`,
    `var a = 1`,
    `type I interface{ get() int }`,
    `type T struct{}`,
    `func (T) get() int { return inner() }`,
    `func inner() int { return a }`,
  ])
    == [
      "  p.a",
      "    step 1, var x (a.go:2), reads p.a at a.go:7, in p.T.get > p.inner, behind the interface call at a.go:2",
      "    step 2, var a (a.go:3), writes p.a at a.go:3",
    ]
}

test "an initializer's hidden read of its own variable is early" with scenarios {
  code = `
    package p
    var config = Config{Model: "X1", Title: I(T{}).title()}
    type Config struct{ Model, Title string }; type I interface{ title() string }; type T struct{}
    func (T) title() string { return config.Model }
    `

  outcome = explain([("a.go", code)])
  expect section(outcome.stdout, "Early reads") == [
    "  p.config.Model",
    "    step 1, var config (a.go:2), reads p.config.Model at a.go:4, in p.T.title, behind the interface call at a.go:2",
    "    step 1, var config (a.go:2), writes p.config at a.go:2",
  ]

  expect outcome.exit_code == 1
  expect outcome.stdout.contains("reads, behind an interface call, p.config\n")
}

test "a receive that doesn't wait misses a later send" with scenarios {
  expect early_lines([
    `var c = make(chan int, 1); var x int`,
    `func init() { select { case x = <-c: default: } }`,
    `func init() { c <- 1 }`,
  ])[0] == "  p.c[…]"
}

test "a decoder calls a field's UnmarshalText, which reads too early" with scenarios {
  code = `
    package p
    import "encoding/json"
    var config = func() (c struct{ Level Level }) { json.Unmarshal(nil, &c); return }()
    var levels = map[string]Level{"high": 5}
    type Level int
    func (l *Level) UnmarshalText(b []byte) error { *l = levels[string(b)]; return nil }
    `

  expect section(explain([("a.go", code), stubs.json]).stdout, "Early reads")[0] == "  p.levels"
}

test "a library's getter misses a later call of its setter" with scenarios {
  code = each(
    `import "log/slog"; var v slog.LevelVar; var copied = v.Level(); func init() { v.Set(4) }`,
    `import "math/big"; var v big.Int; var copied = v.Int64(); func init() { v.SetInt64(4) }`,
  )

  outcome = explain([("a.go", "package p; {code}"), stubs.slog, stubs.big])
  expect section(outcome.stdout, "Early reads")[0] == "  p.v"
}

test "a hook is followed through maps.Copy and an iterator" with scenarios {
  use = each(
    `m := map[int]func(){}; maps.Copy(m, hooks); m[0]()`,
    `for f := range maps.Values(hooks) { f() }`,
  )
  header = `package p; import "maps"; var a int; var hooks = map[int]func(){0: func() { _ = a }}`
  code = "{header}\n{init([use])}\n{init(["a = 1"])}"
  outcome = explain([("a.go", code), stubs.maps])
  expect section(outcome.stdout, "Early reads")[0] == "  p.a"
}

const register = `var m = map[int]int{}; func add(k int) { if m[k] == 0 { m[k] = 1 } }`

table Case        | code: List<Text>                                   | is_early: Bool {
  address         | [`var a int; var q = &a`, `func init() { a = 1 }`] | false
  same_map        | [`var m = map[int]int{}; var n = m`, `func init() { m[1] = 1 }`] | false
  new_map         | [`var m map[int]int; var n = m`, `func init() { m = map[int]int{} }`] | true
  whole_struct    | [`var a struct{ X int }; var b = a`, `func init() { a.X = 1 }`] | true
  in_order        | [`var a int`, `func init() { a = 1 }`, `func init() { _ = a }`] | false
  appends         | [`var s []int`, `func init() { s = append(s, 1) }`, `func init() { s = append(s, 2) }`] | false
  lost_append     | [`var s []int`, `func init() { s = append(s, 1) }`, `func init() { s = nil }`] | true
  both_reset      | [`var n int; func up() { n++ }; func reset() { n = 0 }`, `func init() { reset(); up() }`, `func init() { reset(); up() }`] | true
  registers       | [register, `func init() { add(1) }`, `func init() { add(2) }`] | false
  counts_registry | [register, `func init() { add(1); _ = len(m) }`, `func init() { add(2) }`] | true
}

test "only a read that misses something is early" with scenarios {
  case = each(Case.all)
  expect (early_lines(case.code.map(line => line[..])) != ["  none"]) == case.is_early
}

test "a value that a sync.Once sets up is only early for those who don't ask for it"
    with scenarios {
  lazy = [
    `import "sync"; var once sync.Once; var a int; func load() { a = 1 }`,
    each(
      `func get() int { once.Do(load); return a }; func other() int { once.Do(load); return a }`,
      `var f = sync.OnceFunc(load); func get() int { f(); return a }; func other() int { f(); return a }`,
    ),
  ]

  expect early_lines(lazy + [`var x, y = get(), other()`]) == ["  none"]
  expect early_lines(lazy + [`var x, y = a, other()`])[0] == "  p.a"
  expect early_lines(lazy + [`var x = get()`, `func init() { once.Do(load); load() }`])[0]
    == "  p.a"
  expect early_lines(lazy + [`var x = get()`, `func init() { get(); load() }`])[0] == "  p.a"
}

test "a sync.Once that's given a value still sets it up in time for each who asks" with scenarios {
  expect early_lines([
    `import "sync"; var once sync.Once; var a int`,
    `func get(n int) int { once.Do(func() { a = n }); return a }`,
    `var x, y = get(1), get(2)`,
  ]) == ["  none"]
}

test "a sync.Once of a step's own doesn't stop another step from writing again" with scenarios {
  lines = early_lines([
    `import "sync"; var shared sync.Once; var a int; func load() { a = 1 }`,
    `var x = func() int { shared.Do(func() {}); return a }()`,
    each(
      `func init() { var own sync.Once; own.Do(load) }`,
      `func init() { for _, once := range []*sync.Once{&shared, {}} { once.Do(load) } }`,
    ),
  ])

  expect lines[0] == "  p.a"
}

test "a shared call that writes through a Once of its own is still an excuse" with scenarios {
  expect early_lines([
    `import "sync"; var a int; func add() { if a == 0 { new(sync.Once).Do(func() { a = 1 }) } }`,
    `func init() { add() }`,
    `func init() { add() }`,
  ]) == ["  none"]
}

test "the first of two interface calls is the one that's named" with scenarios {
  lines = early_lines([
    `var x = I(T{}).get()`,
    `var a = 1; type I interface{ get() int }; type T struct{}; type U struct{}`,
    `func (T) get() int { return I(U{}).get() }`,
    `func (U) get() int { return a }`,
  ])

  expect lines[1].ends_with("in p.T.get > p.U.get, behind the interface call at a.go:2")
}

test "a receiver that an interface call copies is read at that call" with scenarios {
  outcome = explain([
    ("a.go", "package p\ntype I interface\{ f() }; type T int; func (T) f() \{}; var a T\n"),
    ("b.go", "package p\nfunc init() \{\nI(&a).f() }\nfunc init() \{ a = 1 }\n"),
  ])

  expect section(outcome.stdout, "Early reads")[1].contains("reads p.a at b.go:3,")
}

test "a library's copy misses what the main package sets" with scenarios {
  outcome = explain([
    ("lib/lib.go", "package lib\nvar Level int\nvar copied = Level\n"),
    ("main.go", "package main\nimport \"example.com/app/lib\"\nfunc init() \{ lib.Level = 1 }\n"),
  ])

  expect outcome.exit_code == 1 and section(outcome.stdout, "Early reads")[0] == "  lib.Level"
}

test "variables of two packages with the same name are each reported" with scenarios {
  outcome = explain([
    ("a/config/c.go", "package config\nvar Level int\n"),
    ("b/config/c.go", "package config\nvar Level int\n"),
    (
      "main.go",
      `
        package main
        import (a "example.com/app/a/config"; b "example.com/app/b/config")
        var sum = a.Level + b.Level
        func init() { a.Level = 1 }
        func init() { b.Level = 1 }
        `,
    ),
  ])

  expect section(outcome.stdout, "Early reads").filter(line => line.contains("writes")) == [
    "    step 2, func init (main.go:4), writes example.com/app/a/config.Level at main.go:4",
    "    step 3, func init (main.go:5), writes example.com/app/b/config.Level at main.go:5",
  ]
}

const store: List<Str> = [
  `import "sync"; var m = map[int]int{}; var first, second sync.Once`,
  `func get(k int) int { return m[k] }`,
  `func set(k int) { m[k] = 1 }`,
  `func add[K any](K) { if get(0) == 0 { set(0) } }`,
  `func lazy() int { add(0); return get(0) }`,
  `func mustAdd() { add(1) }`,
  `type I interface{ add() }; type T struct{}; func (T) add() { add(3) }`,
  `func locked(f func()) { f() }`,
]

table Registration | code: Str {
  direct           | `add(4)`
  wrapped          | `mustAdd()`
  other_type       | `add("4")`
  by_interface     | `I(T{}).add()`
  by_value         | `locked(mustAdd)`
  first_once       | `first.Do(mustAdd)`
  second_once      | `second.Do(mustAdd)`
}

table Other | code: Str {
  get       | `get(5)`
  set       | `set(6)`
  lazy      | `lazy()`
  locked    | `locked(func() { set(7) })`
}

fn init(statements: [Str]) -> Text { "func init() \{\n{statements.join("\n")}\n}" }

table Pair       | earlier: Str                            | later: Str                        | is_early: Bool {
  locked_setter  | `_ = get(1); locked(func() { set(2) })` | `add(3); set(1)`                  | true
  locked_copy    | `locked(func() { _ = get(1); set(2) })` | `locked(func() { set(1) })`       | true
  two_literals   | `func() { _ = get(1); set(2) }()`       | `func() { _ = get(1); set(1) }()` | true
  own_once       | `second.Do(mustAdd)`                    | `mustAdd()`                       | false
  same_once      | `first.Do(mustAdd); add(1)`             | `first.Do(mustAdd); add(2)`       | false
  set_after_lazy | `_ = lazy()`                            | `get(0); set(0)`                  | true
  both_lazy      | `_ = lazy()`                            | `set(0); lazy()`                  | true
}

test "an excuse takes one function that both steps call" with scenarios {
  pair = each(Pair.all)
  steps = [init([pair.earlier]), init([pair.later])]
  expect (early_lines(store + steps.map(step => step[..])) != ["  none"]) == pair.is_early
}

const with_default: List<Str> = [
  `var model int; func locked(f func()) { f() }; func fill(n int) { model = n }`,
  `func get() { locked(func() { if model == 0 { fill(1) } }) }`,
  `func set() { locked(func() { fill(2) }) }`,
]

test "a lock helper is no excuse for a getter that fills in its default under the lock"
    with scenarios {
  expect early_lines(with_default + [`func init() { get() }`, `func init() { get(); set() }`]) == [
    "  p.model",
    "    step 1, func init (a.go:5), reads p.model at a.go:3, in p.get > p.locked > func literal",
    "    step 2, func init (a.go:6), writes p.model at a.go:2, in p.set > p.locked > func literal > p.fill",
  ]
}

data Calls { registrations: List<Registration>, others: List<Other> }

fn Calls.beside(self, statement: Str) -> Text {
  init(@registrations.map(call => call.code) + [statement] + @others.map(call => call.code))
}

test "a copy is reported, whatever else the two steps call" (earlier: Calls, later: Calls)
    with scenarios {
  set_time_limit(120s)
  steps = [earlier.beside(`_ = get(9)`), later.beside(`set(9)`)]
  lines = early_lines(store + steps.map(step => step[..]))
  expect lines.size == 3 and lines[1].ends_with("reads p.m[…] at a.go:3, in p.get")
  expect lines[2].starts_with("    step 3,") and lines[2].contains("writes p.m[…] at a.go:4")
}

test "steps that only register aren't early reads of each other" (all: [List<Registration>; 3])
    with scenarios {
  set_time_limit(120s)
  steps = all.map(calls => init(calls.map(call => call.code)))
  expect early_lines(store + steps.map(step => step[..])) == ["  none"]
}

// A drawn program has four functions, which may call each other, and then three init functions.
type Bodies = List<List<Statement>>
type Way = direct | other_type_argument | by_value | by_interface
type Statement = read(variable: Int) | write(variable: Int) | call(function: Int, Way)

const function_count = 4

// The functions mostly read and write, and the steps mostly call, so that they share a lot of code.
fn draw(seed: u64) -> Bodies {
  var rng = random.new(seed)
  List.filled_by(function_count + 3, body => {
    calls_in_five = if body < function_count { 1 } else { 4 }
    List.filled_by(1 + rng.below(4), _ => {
      if rng.below(5) < calls_in_five {
        Statement.call(rng.below(function_count), Way.all[rng.below(Way.all.size)])
      } else if rng.below(2) == 0 {
        Statement.read(rng.below(2))
      } else {
        Statement.write(rng.below(2))
      }
    })
  })
}

// Each body takes six lines.
fn line_of(body: Int) -> Int { 3 + 6 * body }

fn declarations(bodies: Bodies) -> List<Text> {
  var lines: List<Text> = [`var v0, v1 int; type I interface{ f() }`]
  for at, body in bodies {
    lines.push(
      if at < function_count {
        "type t{at}[T any] int; func (t{at}[T]) f() \{"
      } else {
        "func init() \{"
      }
    )
    for statement in body {
      lines.push(match statement {
        :read(variable) => "_ = v{variable}"
        :write(variable) => "v{variable} = 1"
        :call(callee, :direct) => "t{callee}[int](0).f()"
        :call(callee, :other_type_argument) => "t{callee}[bool](0).f()"
        :call(callee, :by_value) => "\{ f := t{callee}[int](0).f; f() }"
        :call(callee, :by_interface) => "I(t{callee}[int](0)).f()"
      })
    }

    lines.grow_by(4 - body.size, "")
    lines.push("}")
  }

  lines
}

// One way to get to a statement. `interface_call` is the line of the first on the way.
data Visit { statement: Statement, line: Int, calls: List<Int>, interface_call: Int? }

// The slow model lists every way to each statement, short of calling a function inside itself.
fn visits(bodies: Bodies, body: Int, calls: List<Int>, interface_call: Int? = none) -> List<Visit> {
  var all = List<Visit>()
  for at, statement in bodies[body] {
    line = line_of(body) + 1 + at
    all.push(Visit { statement, line, calls, interface_call })
    if statement is :call(callee, way) and not calls.has(callee) {
      here: Int? = if way == :by_interface { line } else { none }
      all.append(visits(bodies, callee, calls + [callee], interface_call else here))
    }
  }

  all
}

// Returns the calls around a read that may make the write, of functions that the later step calls.
fn shared_calls(bodies: Bodies, read: Visit, write_line: Int, later: [Visit]) -> List<Int> {
  read.calls.filter(
    function => later.any(visit => visit.calls.has(function))
      and visits(bodies, function, []).any(visit => visit.line == write_line)
  )
}

fn described(step: Int, act: Str, visit: Visit) -> Text {
  var line = "    step {step - 3}, func init (a.go:{line_of(step)}), {act} at a.go:{visit.line}"
  names = visit.calls.map(function => "p.t{function}.f")
  if not names.is_empty() { line.add(", in {names.join(" > ")}") }
  if visit.interface_call is some(at) { line.add(", behind the interface call at a.go:{at}") }
  line
}

// Returns each read that a step could be reported for, with each line that its write may get. Where
// any calls will do, that line stops short of them.
fn right_answers(bodies: Bodies, step: Int, variable: Int) -> Set<(Text, Text)> {
  var answers = Set<(Text, Text)>(), first_missed = Map<Int, Int>()
  reads = visits(bodies, step, []).filter(visit => visit.statement == :read(variable))
  for writer in step + 1..bodies.size {
    later = visits(bodies, writer, [])
    writes = later.filter(visit => visit.statement == :write(variable))
    for line, ways in writes.group_by(visit => visit.line) {
      start = "    step {writer - 3}, func init (a.go:{line_of(writer)}), writes p.v{variable} at a.go:{line}"
      for read in reads {
        shared_functions = shared_calls(bodies, read, line, later)
        if shared_functions.any(function => ways.all(way => way.calls.has(function))) { continue }
        if first_missed.get_or_insert(read.line, writer) != writer { continue }
        reading = described(step, "reads p.v{variable}", read)
        outside = ways.filter(way => not way.calls.any(function => shared_functions.has(function)))
        if outside.is_empty() { answers.add((reading, start)) }
        for way in outside.filter(way => outside.all(other => way.calls.size <= other.calls.size)) {
          answers.add((reading, described(writer, "writes p.v{variable}", way)))
        }
      }
    }
  }

  answers
}

fn expect_right_answers(bodies: Bodies) {
  source = declarations(bodies)
  lines = early_lines(source.map(line => line[..])).filter(line => line != "  none")
  found = List.filled_by(lines.size / 3, at => (lines[3 * at + 1], lines[3 * at + 2]))
  var count = 0
  for step in function_count..bodies.size {
    for variable in 0..2 {
      answers = right_answers(bodies, step, variable)
      if answers.is_empty() { continue }
      expect found.any(
        ((read, write)) => answers.has((read, write))
          or answers.has((read, "{write.cut_text(", in ").0}"))
      )
      count += 1
    }
  }

  expect found.size == count
}

test "a read is excused just inside a shared function that makes the write for both" (seed: u64)
    with scenarios {
  set_time_limit(120s)
  expect_right_answers(draw(seed))
}

test "the model agrees on a fixed set of programs too" with scenarios {
  set_time_limit(120s)
  expect_right_answers(draw(u64(each(0..100))))
}

test "the printed calls take no needless turn through recursion" with scenarios {
  expect_right_answers(draw(8589934891))
}

// Each init function gets its own file, so that entries tell them apart.
fn expect_right_entries(bodies: Bodies) {
  source = declarations(bodies)
  names = ["a.go", "b.go", "c.go"]
  texts = List.filled_by(3, at => {
    start = if at == 0 { 0 } else { line_of(function_count + at) - 2 }
    "package p\n{source[start..line_of(function_count + at + 1) - 2].join("\n")}"
  })

  var expected = List<Text>()
  for variable in 0..2 {
    for (first, second) in [(0, 1), (0, 2), (1, 2)] {
      just_two =
        bodies[..function_count] + [first, second].map(at => copy bodies[function_count + at])
      if not right_answers(just_two, function_count, variable).is_empty() {
        expected.push("early example.com/app.v{variable} {names[first]}:init {names[second]}:init")
      }
    }
  }

  files = List.filled_by(3, at => (names[at], texts[at][..]))
  list = explain(files, "--suggest app").stdout
  expect list.lines().filter(line => line.starts_with("early ")).join("\n") == expected.join("\n")
  outcome = explain(files + [("/list", list[..])], "--accept list app")
  expect outcome.exit_code == 0
  expect section(outcome.stdout, "Entries that accept nothing") == ["  none"]
}

test "--suggest has each write that a read misses, and none that's excused" (seed: u64)
    with scenarios {
  set_time_limit(120s)
  expect_right_entries(draw(seed))
}

test "a read that a lock helper mustn't excuse is suggested and accepted too" with scenarios {
  code = "package p\n{with_default.join("\n")}\nfunc init() \{ get() }"
  files: List<(Str, Str)> = [
    ("a.go", code),
    ("b.go", `package p; func init() { get() }`),
    ("c.go", `package p; func init() { get(); set() }`),
  ]

  list = explain(files, "--suggest app").stdout
  expect list.lines().filter(line => line.starts_with("early ")) == [
    "early example.com/app.model a.go:init c.go:init",
    "early example.com/app.model b.go:init c.go:init",
  ]

  expect explain(files + [("/list", list[..])], "--accept list app").exit_code == 0
}
