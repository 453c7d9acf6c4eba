import server/scenarios
import ./helpers { explain }

test "only the files and packages that Go would build are loaded" with scenarios {
  files = [
    ("cmd/tool/main.go", "package main\nimport _ \"example.com/app/lib\"\nvar a = 1\n"),
    ("cmd/tool/main_test.go", "package main\nvar test = 1\n"),
    ("cmd/tool/main_plan9.go", "package main\nvar plan9 = 1\n"),
    ("cmd/tool/_draft.go", "not Go"),
    ("cmd/tool/pro.go", "//go:build pro\n\npackage main\nvar pro = 1\n"),
    ("lib/lib.go", "package lib\nimport \"os\"\nvar b = os.Pid\n"),
    ("unused/unused.go", "not Go"),
    ("/goroot/src/os/os.go", "package os\nimport \"x.example/sys\"\nvar Pid = sys.Pid\n"),
    ("/goroot/src/vendor/x.example/sys/sys.go", "package sys\nconst Pid = 1\n"),
  ]

  expect variables(explain(files, "app ./cmd/tool/").stdout) == ["b", "a"]
  expect variables(explain(files, "--tags x,pro app cmd/tool").stdout) == ["b", "a", "pro"]
}

fn variables(report: Str) -> List<Text> {
  report.lines().filter_map(line => "{(try line.cut_text(". var ").1).cut(' ').0}")
}

table Broken   | code: Str                           | message: Str {
  syntax       | "var = 1"                           | "a.go:2:5: expected 'IDENT'"
  types        | "var a int = \"\""                  | "a.go:2:13: cannot use"
  cycle        | "var a = b; var b = a"              | "initialization cycle"
  own_import   | "import _ \"example.com/app/gone\"" | "can't find package example.com/app/gone"
  std_import   | "import _ \"gone\""                 | "can't find package gone"
  other_import | "import _ \"x.example/gone\""       | "package x.example/gone isn't"
  escape       | "import _ \"example.com/app/../x\"" | "isn't a valid path"
  import_cycle | "import _ \"example.com/app\""      | "an import cycle"
}

test "code that can't be loaded is refused" with scenarios {
  broken = each(Broken.all)
  outcome = explain([("a.go", "package app\n{broken.code}\n")])
  expect outcome.exit_code == 2 and outcome.stdout == ""
  expect outcome.stderr.contains(broken.message)
}

test "a folder with no Go files is refused" with scenarios {
  expect explain([]).stderr == "startup-order: package example.com/app has no Go files to build\n"
}
