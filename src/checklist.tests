// Runs the command with a list of accepted findings.
import server/scenarios { CommandResult }
import ./helpers { explain, explain_lettered, section }

const early_reads = "Early reads"
const pairs = "Files whose names decide the outcome"
const unused = "Entries that accept nothing"

// The files are a.go, b.go and so on, in the module m.
fn run(files: [Str], list: Str, options: Str = "--accept list") -> CommandResult {
  explain_lettered(files, [("go.mod", "module m"), ("/list", list)], "{options} app")
}

const two_writers: List<Str> = [
  `var v struct{ X, Y int }; var w int; func init() { v.X, v.Y = 1, 1 }`,
  `func init() { v.X, v.Y = 2, 2 }`,
]

test "an order entry accepts every part of its variable, and leaves the timeline" with scenarios {
  outcome = run(two_writers, "order m.v a.go:init b.go:init")
  expect outcome.exit_code == 0 and section(outcome.stdout, pairs) == ["  none"]
  expect section(outcome.stdout, "Timeline") == section(run(two_writers, "", "").stdout, "Timeline")
}

test "an entry that names something else doesn't accept a pair" with scenarios {
  entry = each(
    "order m.v b.go:init a.go:init",
    "order m.w a.go:init b.go:init",
    "order p.w a.go:init b.go:init",
    "order v a.go:init b.go:init",
    "order p.v.X a.go:init b.go:init",
    "order p.v b.go:init a.go:init",
    "order m.v.X a.go:init b.go:init",
    "order m.v a.go:init c.go:init",
    "order m.v %61.go:init b.go:init",
    "early m.v a.go:init b.go:init",
  )

  outcome = run(two_writers, entry)
  expect outcome.exit_code == 1 and section(outcome.stdout, pairs).size == 3
}

test "a rename is shown with a pair of steps that isn't accepted" with scenarios {
  files = [
    `var n int; func add() int { n++; return n }; var x = add(); var y = add()`,
    `var z = func() int { n++; return 0 }()`,
  ]

  lines = section(run(files, "order m.n a.go:x b.go:z").stdout, pairs)
  expect lines.size == 3 and lines[1].starts_with("    step 2, var y")
  expect section(run(files, "order m.n a.go:x b.go:z\norder m.n a.go:y b.go:z").stdout, pairs)
    == ["  none"]
}

test "an entry covers all the steps that share a name" with scenarios {
  files = [`var v int; func init() { v = 1 }; func init() { v = 2 }`, `func init() { v = 3 }`]
  expect run(files, "order m.v a.go:init b.go:init").exit_code == 0
}

table Pair     | first: Str                            | second: Str                               | is_accepted: Bool {
  both_write   | `var v int; func init() { v = 1 }`    | `func init() { v = 2 }`                   | true
  both_add     | `var v int; func init() { v++ }`      | `func init() { v++ }`                     | true
  other_part   | `var v struct{ X, Y int }; func init() { v.X = 1 }` | `func init() { v.Y = v.X }` | true
  first_reads  | `var v int; func init() { _ = v }`    | `func init() { v = 2 }`                   | false
  second_reads | `var v int; func init() { v = 1 }`    | `func init() { _ = v }`                   | false
  writes_other | `var v, w int; func init() { v = 1 }` | `func init() { w = v }`                   | false
  own_variable | `var v = 1`                           | `type I interface{ f() int }; type T int; func (T) f() int { v = 2; return 0 }; var x = I(T(0)).f()` | false
}

test "any-order only accepts steps that both have the variable under writes" with scenarios {
  pair = each(Pair.all)
  lines = section(run([pair.first, pair.second], "any-order m.v").stdout, pairs)
  expect (lines == ["  none"]) == pair.is_accepted
}

const copied: List<Str> = [
  `var v struct{ X, Y int }; var low, high = func() (int, int) { return v.X, v.Y }()`,
  `func init() { v.X, v.Y = 1, 1 }`,
]

test "an early entry accepts the reads of every part of its variable" with scenarios {
  outcome = run(copied, "early m.v a.go:low,high b.go:init")
  expect outcome.exit_code == 0 and section(outcome.stdout, early_reads) == ["  none"]
}

test "an entry that names something else doesn't accept an early read" with scenarios {
  entry = each(
    "early m.v b.go:init a.go:low,high",
    "early m.v a.go:low b.go:init",
    "early m.v a.go:high,low b.go:init",
    "early m.low a.go:low,high b.go:init",
    "order m.v a.go:low,high b.go:init",
    "any-order m.v",
  )

  expect section(run(copied, entry).stdout, early_reads).size == 6
}

test "a later write or a new reader isn't accepted with the first" with scenarios {
  (added, step) =
    each((`func init() { v.Y = 2 }`, "step 3, func init"), (`var z = v.Y`, "step 2, var z"))
  outcome = run(copied + [added], "early m.v a.go:low,high b.go:init\nany-order m.v")
  lines = section(outcome.stdout, early_reads)
  expect outcome.exit_code == 1 and lines.size == 3 and lines[0] == "  p.v.Y"
  expect lines.any(line => line.contains("{step} (c.go:2)"))
}

test "an initializer's early read of its own variable is accepted by naming it twice"
    with scenarios {
  code =
    `var v = I(T(0)).f(); type I interface{ f() int }; type T int; func (T) f() int { return v }`
  expect run([code], "").exit_code == 1
  expect run([code], "early m.v a.go:v a.go:v").exit_code == 0
}

test "entries that accept nothing are listed in order, and don't change the exit code"
    with scenarios {
  list = """
    order m.v b.go:init a.go:init
    order m.v a.go:init b.go:init

    \tany-order   m.gone  # Another program has it.
    any-order m.v
    order m.v a.go:init b.go:init
    order m.v b.go:init a.go:init
    early m.\u{1b} a.go:init z.go:init
    """

  outcome = run(two_writers, list)
  expect outcome.exit_code == 0
    and section(outcome.stdout, unused) == [
      "  line 1: order m.v b.go:init a.go:init",
      "  line 4: any-order m.gone",
      "  line 7: order m.v b.go:init a.go:init",
      "  line 8: early m.\u{fffd} a.go:init z.go:init",
    ]
}

test "even an empty list gets the fourth section, and nothing else changes" with scenarios {
  expect run(copied, "").stdout == "{run(copied, "", "").stdout}\n{unused}\n  none\n"
}

test "an entry for a write behind one that's reported accepts something" with scenarios {
  outcome = run(copied + [`func init() { v.Y = 2 }`], "early m.v a.go:low,high c.go:init")
  expect outcome.exit_code == 1 and section(outcome.stdout, unused) == ["  none"]
}

test "an excused read, or two steps that no rename would swap, is nothing to accept"
    with scenarios {
  code =
    `var v int; func add() { if v == 0 { v = 1 } }; func init() { add() }; func init() { add() }`
  entry = each("early m.v a.go:init a.go:init", "order m.v a.go:init a.go:init", "any-order m.v")
  expect section(run([code], entry).stdout, unused) == ["  line 1: {entry}"]
}

test "a list that's wrong is refused with its first wrong line, and no report" with scenarios {
  expect run(two_writers, "# Checked.\norder m.v a.go b.go\nlate\n") == CommandResult {
    exit_code: 2,
    stderr: "startup-order: list:2: a step needs a colon, as in a.go:init\n",
  }
}

test "a list that can't be read is refused" with scenarios {
  name = each("missing", "app")
  outcome = run(two_writers, "", "--accept {name}")
  expect outcome.exit_code == 2 and outcome.stdout == "" and outcome.stderr.contains(name)
}

test "--suggest prints each finding once, even those that the report doesn't show yet"
    with scenarios {
  files = copied + [`func init() { v.Y = 2 }; func init() { v.Y = 3 }`]
  expected = """
    early m.v a.go:low,high b.go:init
    early m.v a.go:low,high c.go:init
    order m.v b.go:init c.go:init

    """

  expect run(files, "", "--suggest") == CommandResult { exit_code: 1, stdout: expected }
  expect run(files, expected, "--accept list --suggest") == CommandResult { exit_code: 0 }
  expect run(files, "any-order m.v\nearly m.v a.go:low,high b.go:init", "--suggest --accept list")
    == CommandResult { exit_code: 1, stdout: "early m.v a.go:low,high c.go:init\n" }
}

test "what's suggested is accepted, whatever the files and the folder are called" with scenarios {
  folder = each(".", "#cmd", "my tool", "50%")
  name = each("#a", "a b", "a%20b", "a\nb", "a\u{a0}", "a\u{1b}", "a\u{202e}", "a:b", "a #b")
  (first, second) = ("{folder}/{name}.go".trim_prefix("./"), "{folder}/z.go".trim_prefix("./"))
  files: List<(Str, Str)> = [
    (first, `package p; var v int; func init() { _ = v }`),
    (second, `package p; func init() { v = 1 }`),
  ]

  list = explain(files, "--suggest app '{folder}'").stdout
  expect list.lines().size == 2
  outcome = explain(files + [("/list", list[..])], "--accept list app '{folder}'")
  expect outcome.exit_code == 0 and section(outcome.stdout, unused) == ["  none"]
}
