// Runs the command with entries that use short names, some of which two variables have.
import server/scenarios { CommandResult }
import ./helpers { explain, section }
import ./stubs

const unused = "Entries that accept nothing"

// The steps in cmd/a.go and cmd/b.go can use disk.Limit and net.Limit, whose packages are both
// named config. `net` is the rest of that package.
fn run(
  first: Str,
  second: Str,
  list: Str,
  options: Str = "",
  net: Str = "var Limit = 5",
) -> CommandResult {
  header = `package main; import (disk "m/disk"; net "m/net"); type _ disk.T; type _ net.T`
  explain(
    [
      ("go.mod", "module m"),
      ("disk/disk.go", "package config; type T int; var Limit int"),
      ("net/net.go", "package config; type T int; {net}"),
      ("cmd/a.go", "{header}\nfunc init() \{ {first} }"),
      ("cmd/b.go", "{header}\nfunc init() \{ {second} }"),
      ("/list", list),
    ],
    "--accept list {options} app cmd",
  )
}

fn entries_for(variable: Str) -> List<Text> {
  [
    "early {variable} cmd/a.go:init cmd/b.go:init",
    "order {variable} cmd/a.go:init cmd/b.go:init",
    "any-order {variable}",
  ]
}

fn numbered(list: [Text]) -> List<Text> {
  List.filled_by(list.size, at => "  line {at + 1}: {list[at]}")
}

test "each kind of entry takes a short name, if the report names no other variable by it"
    with scenarios {
  list = entries_for("config.Limit").join("\n")
  outcome = run("disk.Limit++", "disk.Limit = 1", list)
  expect outcome.exit_code == 0 and section(outcome.stdout, unused) == ["  none"]
  expect run("disk.Limit++", "disk.Limit = 1", list, "--suggest") == CommandResult { exit_code: 0 }
}

test "a short name accepts nothing once the report names two variables that have it"
    with scenarios {
  (first, second) = each(
    ("disk.Limit++; net.Limit++", "disk.Limit, net.Limit = 1, 1"),
    ("disk.Limit++; _ = net.Limit", "disk.Limit = 1"),
    ("net.Limit++", "disk.Limit, net.Limit = 1, 1"),
  )

  list = entries_for("config.Limit")
  outcome = run(first, second, list.join("\n"))
  expect outcome.exit_code == 1 and section(outcome.stdout, unused) == numbered(list)
  expect run(first, second, list.join("\n"), "--suggest") == run(first, second, "", "--suggest")
}

test "accepting one of two namesakes doesn't give the short name to the other" with scenarios {
  list = entries_for("config.Limit") + entries_for(each("m/disk.Limit", "m/net.Limit"))
  outcome = run("disk.Limit++; net.Limit++", "disk.Limit, net.Limit = 1, 1", list.join("\n"))
  expect outcome.exit_code == 1 and section(outcome.stdout, unused) == numbered(list[..3])
}

const adds_to_itself =
  `var Limit = I(T(0)).f(); type I interface{ f() int }; func (T) f() int { Limit++; return 0 }`

test "a variable that only an early read names has its short name too, or shares it"
    with scenarios {
  list = "early config.Limit net/net.go:Limit net/net.go:Limit"
  expect run("", "", "", net: adds_to_itself).exit_code == 1
  expect run("", "", list, net: adds_to_itself).exit_code == 0
  expect run("_ = disk.Limit", "", list, net: adds_to_itself).exit_code == 1
}

test "a namesake's initializer may build what it points at" with scenarios {
  net = `var Limit = func() *int { p := new(int); *p++; return p }()`
  expect run("disk.Limit = 1", "disk.Limit = 2", "any-order config.Limit", net: net).exit_code == 0
}

test "a full name keeps its meaning, though it's another variable's short name" with scenarios {
  header = `package main; import (std "flag"; own "m/flag")`
  files: List<(Str, Str)> = [
    ("go.mod", "module m"),
    stubs.flag,
    ("flag/flag.go", "package flag; var Usage int"),
    ("a.go", "{header}; func init() \{ std.Usage, own.Usage = 1, 1 }"),
    ("b.go", "{header}; func init() \{ std.Usage, own.Usage = 2, 2 }"),
    ("/list", "any-order flag.Usage"),
  ]

  expect explain(files, "--accept list --suggest app")
    == CommandResult { exit_code: 1, stdout: "order m/flag.Usage a.go:init b.go:init\n" }
}
