import server/scenarios
import ./helpers { explain, section, stub_sync }

// The files are a.go, b.go and so on. Each has its declarations on line 2.
fn pair_lines(files: [Str]) -> List<Text> {
  names = ["a.go", "b.go", "c.go"]
  texts = files.map(code => "package p\n{code}\n")
  var module: List<(Str, Str)> = [stub_sync]
  for at, text in texts { module.push((names[at], text)) }
  section(explain(module).stdout, "Files whose names decide the outcome")
}

test "init functions in two files are order-sensitive if one writes what the other reads"
    with scenarios {
  expect pair_lines([`var a, b int; func init() { a = 1 }`, `func init() { b = a }`]) == [
    "  a.go and b.go: renaming a.go to sort just after b.go would swap",
    "    step 1, func init (a.go:2), writes p.a at a.go:2",
    "    step 2, func init (b.go:2), reads p.a at b.go:2",
  ]
}

table Case          | first: Str                                      | second: Str                         | is_listed: Bool {
  read_write        | `var a int; func init() { _ = a }`              | `func init() { a = 1 }`             | true
  two_writes        | `var a int; func init() { a = 2 }`              | `func init() { a = 1 }`             | true
  two_appends       | `var s []int; func init() { s = append(s, 1) }` | `func init() { s = append(s, 2) }`  | true
  two_reads         | `var a int; func init() { _ = a }`              | `func init() { _ = a }`             | false
  two_fields        | `var a struct{ X, Y int }; func init() { a.X = 1 }` | `func init() { a.Y = 1 }`       | false
  one_file          | `var a int; func init() { a = 2 }; func init() { a = 1 }` | ""                        | false
  variable_and_init | `var a = 1`                                     | `func init() { a = 2 }`             | false
  cgo               | `var a int; func init() { a = 2 }`              | `import "C"; func init() { a = 1 }` | false
  once              | `import "sync"; var o sync.Once; var a int; func get() int { o.Do(func() { a = 1 }); return a }; func init() { get() }` | `func init() { get() }` | false
}

test "files are listed only if their names matter" with scenarios {
  case = each(Case.all)
  expect (pair_lines([case.first, case.second]) != ["  none"]) == case.is_listed
}

test "file names don't order two packages" with scenarios {
  outcome = explain([
    ("lib/lib.go", "package lib\nvar Level int\nfunc init() \{ Level = 2 }\n"),
    ("main.go", "package main\nimport \"example.com/app/lib\"\nfunc init() \{ lib.Level = 1 }\n"),
  ])

  expect outcome.exit_code == 0
}
