// How the report is put into words, whatever was found.
import server/scenarios
import ./helpers { printed }

test "a file's name can't control the terminal" with scenarios {
  outcome = helpers.explain([("a\u{1b}[2J.go", "package app\nvar a = 1\n")])
  expect outcome.stdout.contains("1. var a (a\u{fffd}[2J.go:2)")
}

test "a program with no steps says so" with scenarios {
  code = `
    package main

    var level int

    func main() { level = 80 }
    `

  expected = `
    Timeline
      nothing runs at startup

    Early reads
      none

    Files whose names decide the outcome
      none
    `

  expect helpers.explain([("main.go", code)]) == printed(0, expected)
}
