import server/scenarios { CommandResult, run_command }
import ./helpers { explain, printed }
import ./main

test "only the files and packages that Go would build are loaded" with scenarios {
  files = [
    ("cmd/tool/main.go", "package main\nimport _ \"example.com/app/lib\"\nvar a = 1\n"),
    ("cmd/tool/main_test.go", "package main\nvar test = 1\n"),
    ("cmd/tool/main_plan9.go", "package main\nvar plan9 = 1\n"),
    ("cmd/tool/_draft.go", "not Go"),
    ("cmd/tool/.#main.go", "not Go"),
    ("cmd/tool/folder.go/notes.txt", ""),
    ("cmd/tool/pro.go", "//go:build pro\n\npackage main\nvar pro = 1\n"),
    ("lib/lib.go", "package lib\nimport \"os\"\nvar b = os.Pid\n"),
    ("unused/unused.go", "not Go"),
    ("/goroot/src/os/os.go", "package os\nimport \"x.example/sys\"\nvar Pid = sys.Pid\n"),
    ("/goroot/src/vendor/x.example/sys/sys.go", "package sys\nconst Pid = 1\n"),
  ]

  expect variables(explain(files, "app ./cmd/tool/").stdout) == ["b", "a"]
  expect variables(explain(files, "--tags x,pro app cmd/tool").stdout) == ["b", "a", "pro"]
}

fn variables(report: Str) -> List<Text> {
  report.lines().filter_map(line => "{(try line.cut_text(". var ").1).cut(' ').0}")
}

test "a report is of one program, with its tags and without its tests" with scenarios {
  config = "package config\n\nvar Level = 10\n"
  server = `
    package main

    import "example.com/app/config"

    var level = config.Level

    func main() { println(level) }
    `

  laptop = `
    //go:build laptop

    package main

    import "example.com/app/config"

    func init() { config.Level = 80 }
    `

  desktop = `
    //go:build !laptop

    package main

    import "example.com/app/config"

    func init() { config.Level = 50 }
    `

  server_test = "package main\n\nfunc init() \{ level = 1 }\n"
  tool = `
    package main

    var unused = 1

    func main() {}
    `

  files: List<(Str, Str)> = [
    ("config/config.go", config),
    ("cmd/server/main.go", server),
    ("cmd/server/laptop.go", laptop),
    ("cmd/server/desktop.go", desktop),
    ("cmd/server/main_test.go", server_test),
    ("cmd/tool/main.go", tool),
  ]
  expected = `
    Timeline
      package example.com/app/config
        1. var Level (config/config.go:3)
      package example.com/app/cmd/server
        2. var level (cmd/server/main.go:5)
             reads config.Level
        3. func init (cmd/server/laptop.go:7)
             writes config.Level

    Early reads
      config.Level
        step 2, var level (cmd/server/main.go:5), reads config.Level at cmd/server/main.go:5
        step 3, func init (cmd/server/laptop.go:7), writes config.Level at cmd/server/laptop.go:7

    Files whose names decide the outcome
      none
    `

  expect explain(files, "--tags laptop app cmd/server") == printed(1, expected)
}

table Broken   | code: Str                           | message: Str {
  syntax       | "var = 1"                           | "a.go:2:5: expected 'IDENT'"
  types        | "var a int = \"\""                  | "a.go:2:13: cannot use"
  in_body      | "func f() \{ missing() }"           | "undefined: missing"
  cycle        | "var a = b; var b = a"              | "initialization cycle"
  own_import   | "import _ \"example.com/app/gone\"" | "can't find package example.com/app/gone"
  std_import   | "import _ \"gone\""                 | "can't find package gone"
  other_import | "import _ \"x.example/gone\""       | "package x.example/gone isn't"
  escape       | "import _ \"example.com/app/../x\"" | "isn't a valid path"
  import_cycle | "import _ \"example.com/app\""      | "an import cycle"
}

test "code that can't be loaded is refused" with scenarios {
  broken = each(Broken.all)
  outcome = explain([("a.go", "package app\n{broken.code}\n")])
  expect outcome.exit_code == 2 and outcome.stdout == ""
  expect outcome.stderr.contains(broken.message)
}

test "a type error is refused with its file and line" with scenarios {
  code = `
    package main

    var level int = "high"

    func main() { println(level) }
    `

  outcome = explain([("main.go", code)])
  expect outcome.exit_code == 2 and outcome.stdout == "" and outcome.stderr.contains("main.go:3")
}

test "a folder with no Go files is refused" with scenarios {
  expect explain([]).stderr == "startup-order: package example.com/app has no Go files to build\n"
}

test "a go.mod with no module line is refused" with scenarios {
  expect explain([("go.mod", "go 1.23\n"), ("a.go", "package app\n")])
    == CommandResult { exit_code: 2, stderr: "startup-order: go.mod has no module line\n" }
}

test "a file that can't be read is refused, and not skipped" with scenarios {
  files = [
    ("app/go.mod", "module m".bytes),
    ("app/a.go", "package p".bytes),
    ("app/b.go", "package p".bytes),
  ]
  scenarios.run(main.main, autostart: false, files: files, () => {
    scenarios.main_host().edit_disk(disk => disk.denied.push("app/b.go"))
    outcome = run_command("app")
    expect outcome.exit_code == 2 and outcome.stdout == "" and outcome.stderr.contains("b.go")
  })
}

const go_mod = """
  module example.com/app // the service

  require x.example/Lib v1.0.0
  require (
    x.example/Lib/v2 v2.1.0 // indirect
    x.example/old v1.0.0
    example.com/app/tools v0.0.0
    x.example/far v1.0.0
  )
  replace x.example/old => x.example/wrong v9.0.0
  replace (
    x.example/old v1.0.0 => x.example/new v1.2.0
    example.com/app/tools => ./third/tools
    x.example/far => ../far
  )
  """

fn importing(path: Str) -> Text { "package app\nimport lib \"{path}\"\nvar a = lib.Value\n" }

const library = "package lib\nvar Value = 1\n"

table Dependency | path: Str                   | file: Str {
  cached         | "x.example/Lib/sub"         | "/cache/x.example/!lib@v1.0.0/sub/lib.go"
  major          | "x.example/Lib/v2"          | "/cache/x.example/!lib/v2@v2.1.0/lib.go"
  replaced       | "x.example/old"             | "/cache/x.example/new@v1.2.0/lib.go"
  nested         | "example.com/app/tools/sub" | "third/tools/sub/lib.go"
}

test "a dependency is found where go.mod says, and stays out of the timeline" with scenarios {
  dependency = each(Dependency.all)
  outcome =
    explain([("go.mod", go_mod), ("a.go", importing(dependency.path)), (dependency.file, library)])
  expect outcome.stderr == "" and variables(outcome.stdout) == ["a"]
}

test "the module cache is found as the go command finds it" with scenarios {
  (setting, folder) = each(("GOPATH=work", "work/pkg/mod"), ("HOME=home", "home/go/pkg/mod"))
  file = "/{folder}/x.example/new@v1.2.0/lib.go"
  files = [("go.mod", go_mod), ("a.go", importing("x.example/old")), (file, library)]
  expect variables(explain(files.map(x => (x.0[..], x.1[..])), cache: setting).stdout) == ["a"]
}

test "a replacement outside the module has to be vendored" with scenarios {
  code = importing("x.example/far")
  expect explain([("go.mod", go_mod), ("a.go", code)]).stderr.contains("go mod vendor")
  vendored = explain([
    ("go.mod", go_mod),
    ("a.go", code),
    ("vendor/modules.txt", ""),
    ("vendor/x.example/far/lib.go", library),
  ])
  expect variables(vendored.stdout) == ["a"]
}

test "tags may have spaces between them, as for the go command" with scenarios {
  files = [("a.go", "package p\n"), ("pro.go", "//go:build pro\n\npackage p\nvar pro = 1\n")]
  expect variables(explain(files, "--tags 'x pro' app").stdout) == ["pro"]
}

test "a module named database can import database/sql" with scenarios {
  outcome = explain([
    ("go.mod", "module database\n"),
    ("a.go", importing("database/sql")),
    ("/goroot/src/database/sql/lib.go", library),
  ])

  expect outcome.stderr == "" and variables(outcome.stdout) == ["a"]
}

test "a path that could be the module's or Go's belongs to whichever has Go files" with scenarios {
  (module, own_folder) = each(("net", "http/cgi"), ("net/http", "cgi"))
  is_own = each(false, true)
  (own, standard) = if is_own { ("lib.go", "notes.txt") } else { ("notes.txt", "lib.go") }
  outcome = explain([
    ("go.mod", "module {module}\n"),
    ("a.go", importing("net/http/cgi")),
    ("{own_folder}/{own}", library),
    ("/goroot/src/net/http/cgi/{standard}", library),
  ])

  expect variables(outcome.stdout).join(" ") == if is_own { "Value a" } else { "a" }
}

const counts_in_c = `import "C"; var t struct{ n C.int }; func init() { t.n++ }`

test "a field of a C type can be added to" with scenarios {
  expect explain([("a.go", "package app\n{counts_in_c}")]).stderr == ""
}

test "broken code is refused beside C's types too" with scenarios {
  broken = each(Broken.all)
  outcome =
    explain([("a.go", "package app\n{broken.code}\n"), ("b.go", "package app\n{counts_in_c}")])
  expect outcome.exit_code == 2 and outcome.stderr.contains(broken.message)
  after = explain([("a.go", "package app\n{counts_in_c}\nfunc f() \{ missing() }")])
  expect after.exit_code == 2 and after.stderr.contains("undefined: missing")
}

test "an error that only has the words of C's errors is refused" with scenarios {
  outcome = explain([("a.go", "package app\nimport \"C\"\nvar n int = \"invalid type\"\n")])
  expect outcome.exit_code == 2 and outcome.stdout == ""
  expect outcome.stderr.contains("a.go:3:13: cannot use")
}

// Go accepts each of these statements, though the type checker doesn't know C's types.
table UseOfC | code: Str {
  nothing    | ""
  call       | `C.f(t.n)`
  adds       | `t.n++`
  sum        | `t.n += t.n * 2`
  element    | `list[0]--`
  text       | `_ = string(list)`
  entry      | `if n, ok := counts[1]; ok { counts[2] = n; counts[3]++ }`
  selected   | `select { case n := <-queue: t.n = n; case (<-queue): case queue <- t.n: }; t.n++`
  ranged     | `for i, n := range list { list[i] = n }; t.n++`
  nested     | `_ = [][]C.int{{1}, {t.n}}; t.n++`
  address    | `p := &t.n; *p++`
  returned   | `defer get(); get(); t.n = get() + 1; t.n++`
  panics     | `_ = func() int { t.n++; panic(t.n) }`
}

const with_c = `
  package app; import "C"
  var t struct{ n C.int }; var list []C.uchar; var counts map[int]C.int; var queue chan C.int
  func get() C.int { return t.n }
  `

// None of these involves C. The error quotes WORDS, or the names FIRST and SECOND that make it up.
table Mistake | code: Str {
  literal     | `var n int = "WORDS"; _ = n`
  constant    | `const k = "FIRST " + "SECOND"; var n int = k; _ = n`
  operands    | `_ = 1 + "WORDS"`
  argument    | `func(int) {}("WORDS")`
  unused      | `"WORDS"`
  tag         | `var n int = struct{ a int "WORDS" }{}; _ = n`
  names       | `type SECONDs int; var n int = struct{ FIRST SECONDs }{}; _ = n`
  with_c      | `func(C.int, int) {}(t.n, "WORDS")`
  beside_c    | `var n int; t.n, n = t.n, "WORDS"; _ = n`
}

fn beside_c(statements: [Str]) -> CommandResult {
  explain([
    ("a.go", "{with_c}\nfunc init() \{\n{statements.map(code => "\{ {code} }").join("\n")}\n}"),
  ])
}

test "valid uses of C are accepted" with scenarios {
  expect beside_c([`t.n++`, each(UseOfC.all).code]).stderr == ""
}

test "an error that doesn't involve C is refused, whatever its words and wherever it is" (
  before: UseOfC,
  mistake: Mistake,
  after: UseOfC,
) with scenarios {
  set_time_limit(120s)
  (first, second) = each(("invalid", "type"), ("invalid", "operand"), ("other", "word"))
  code =
    mistake.code.replace("WORDS", "FIRST SECOND").replace("FIRST", first).replace("SECOND", second)
  outcome = beside_c([before.code, code, after.code])
  expect outcome.exit_code == 2 and outcome.stdout == "" and outcome.stderr.contains("a.go:6:")
}

test "a generic function that never stops instantiating itself is refused beside C" with scenarios {
  endless = "package app\nfunc f[T any]() \{ f[*T]() }"
  outcome = explain([("a.go", "package app\n{counts_in_c}"), ("b.go", endless)])
  expect outcome.exit_code == 2 and outcome.stderr.contains("instantiation cycle")
}
