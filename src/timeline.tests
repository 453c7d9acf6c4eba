import server/scenarios
import ./helpers { explain }

test "variables wait for what they mention, and init functions go by file name" with scenarios {
  outcome = explain([
    ("b.go", "package main\nfunc init() \{}\nvar base, unit = pair()\nvar unset int\n"),
    ("a.go", "package main\nvar total = base + 1\nvar _ = 2\nfunc init() \{}\nfunc init() \{}\n"),
    ("c.go", "package main\nfunc pair() (int, int) \{ return 1, 2 }\nfunc main() \{}\n"),
  ])

  expect outcome.stdout.starts_with("""
    Timeline
      package example.com/app
        1. var _ (a.go:3)
        2. var base, unit (b.go:3)
        3. var total (a.go:2)
             reads main.base
        4. func init (a.go:4)
        5. func init (a.go:5)
        6. func init (b.go:2)
    """)
}

test "files that use cgo come after the others" with scenarios {
  outcome = explain([
    ("a.go", "package app\nimport \"C\"\nvar a = C.one()"),
    ("b.go", "package app\nvar b = 1"),
  ])
  expect outcome.stdout.contains("1. var b (b.go:2)")
}

test "a method named init isn't a step" with scenarios {
  expect explain([("a.go", "package app\ntype T int\nfunc (T) init() \{}\n")]).stdout
    .starts_with("Timeline\n  nothing runs at startup\n\n")
}

test "a step's position is its real one, whatever a line directive says" with scenarios {
  expect explain([("a.go", "package app\n//line z.go:90\nvar a = 1\n")]).stdout
    .contains("1. var a (a.go:3)")
}

fn source(path: Str, imports: [Str]) -> Source {
  Source { path, origin: :own, files: [], imports: Map.of(imports, name => ("{name}", "{name}")) }
}

test "the first package by path whose imports have started goes next" {
  sources = [source("main", ["a", "b"]), source("z", []), source("b", []), source("a", ["z"])]
  expect package_order(copy sources).map(each => each.path) == ["b", "z", "a", "main"]
}

test "an import cycle is refused" {
  expect package_order([source("a", ["b"]), source("b", ["a"])]) fails ImportCycle { path: "a" }
}

test "a read behind an interface call is shown, though it doesn't change the order" with scenarios {
  code = [
    "package app",
    `var x = I(T{}).get()`,
    `var a = 1`,
    `type I interface{ get() int }`,
    `type T struct{}`,
    `func (T) get() int { return a }`,
  ]

  expect explain([("a.go", code.join("\n"))]).stdout.contains("""
        1. var x (a.go:2)
             reads, behind an interface call, app.a
        2. var a (a.go:3)
    """)
}
