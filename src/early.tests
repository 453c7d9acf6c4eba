import server/scenarios
import ./helpers { explain, section, stub_sync }

// Each declaration is on its own line, starting at line 2.
fn early_lines(declarations: [Str]) -> List<Text> {
  section(
    explain([("a.go", "package p\n" + declarations.join("\n")), stub_sync]).stdout,
    "Early reads",
  )
}

test "a copy names the write that it misses" with scenarios {
  expect early_lines([
    `var defaults struct{ Theme, Font string }`,
    `var theme, font = defaults.Theme, defaults.Font`,
    `func init() { load() }`,
    `func load() { defaults.Theme = "dark" }`,
  ])
    == [
      "  p.defaults.Theme",
      "    step 1, var theme (a.go:3), reads p.defaults.Theme at a.go:3",
      "    step 3, func init (a.go:4), writes p.defaults.Theme at a.go:5, in p.load",
    ]
}

test "a read behind an interface call misses its variable's initializer" with scenarios {
  expect early_lines([
    `var x = I(T{}).get()`,
    `var a = 1`,
    `type I interface{ get() int }`,
    `type T struct{}`,
    `func (T) get() int { return inner() }`,
    `func inner() int { return a }`,
  ])
    == [
      "  p.a",
      "    step 1, var x (a.go:2), reads p.a at a.go:7, in p.T.get > p.inner, behind the interface call at a.go:2",
      "    step 2, var a (a.go:3), writes p.a at a.go:3",
    ]
}

const register = `var m = map[int]int{}; func add(k int) { if m[k] == 0 { m[k] = 1 } }`

table Case        | code: List<Text>                                   | is_early: Bool {
  address         | [`var a int; var q = &a`, `func init() { a = 1 }`] | false
  same_map        | [`var m = map[int]int{}; var n = m`, `func init() { m[1] = 1 }`] | false
  new_map         | [`var m map[int]int; var n = m`, `func init() { m = map[int]int{} }`] | true
  whole_struct    | [`var a struct{ X int }; var b = a`, `func init() { a.X = 1 }`] | true
  in_order        | [`var a int`, `func init() { a = 1 }`, `func init() { _ = a }`] | false
  appends         | [`var s []int`, `func init() { s = append(s, 1) }`, `func init() { s = append(s, 2) }`] | false
  lost_append     | [`var s []int`, `func init() { s = append(s, 1) }`, `func init() { s = nil }`] | true
  registers       | [register, `func init() { add(1) }`, `func init() { add(2) }`] | false
  counts_registry | [register, `func init() { add(1); _ = len(m) }`, `func init() { add(2) }`] | true
}

test "only a read that misses something is early" with scenarios {
  case = each(Case.all)
  expect (early_lines(case.code.map(line => line[..])) != ["  none"]) == case.is_early
}

test "a value that a sync.Once sets up is only early for those who don't ask for it"
    with scenarios {
  lazy = [
    `import "sync"; var once sync.Once; var a int; func load() { a = 1 }`,
    each(
      `func get() int { once.Do(load); return a }; func other() int { once.Do(load); return a }`,
      `var f = sync.OnceFunc(load); func get() int { f(); return a }; func other() int { f(); return a }`,
    ),
  ]

  expect early_lines(lazy + [`var x, y = get(), other()`]) == ["  none"]
  expect early_lines(lazy + [`var x, y = a, other()`])[0] == "  p.a"
  expect early_lines(lazy + [`var x = get()`, `func init() { once.Do(load); load() }`])[0]
    == "  p.a"
}

test "a library's copy misses what the main package sets" with scenarios {
  outcome = explain([
    ("lib/lib.go", "package lib\nvar Level int\nvar copied = Level\n"),
    ("main.go", "package main\nimport \"example.com/app/lib\"\nfunc init() \{ lib.Level = 1 }\n"),
  ])

  expect outcome.exit_code == 1 and section(outcome.stdout, "Early reads")[0] == "  lib.Level"
}
