// How the report is put into words, whatever was found.
import server/scenarios
import ./helpers

test "a file's name can't control the terminal" with scenarios {
  outcome = helpers.explain([("a\u{1b}[2J.go", "package app\nvar a = 1\n")])
  expect outcome.stdout.contains("1. var a (a\u{fffd}[2J.go:2)")
}
