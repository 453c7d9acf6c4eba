// What the tests share. They all use Go's real type checker.
import server/scenarios { CommandResult, run_command }
import ./effects
import ./golang { Golang, Origin, Source, SourceFile }
import ./main
import ./program { Program }
import ./timeline

// Runs the real command on a simulated disk. Each file is a path below the module "app", and its
// text. A path with a leading slash is outside the module.
pub fn explain(
  files: [(Str, Str)],
  arguments: Str = "app",
  cache: Str = "GOMODCACHE=cache",
) -> CommandResult {
  var disk = Map<Text, Text>()
  disk["app/go.mod"] = "module example.com/app\n"
  for (name, text) in files {
    disk[if name.starts_with("/") { name[1..] } else { "app/{name}" }] = text
  }

  entries = disk.entry_list()
  var outcome = CommandResult {}
  scenarios.run(
    main.main,
    autostart: false,
    settings: ["GOROOT=goroot", cache],
    files: entries.map(file => (file.key[..], file.value.bytes)),
    () => outcome = run_command(arguments),
  )

  outcome
}

// What a run that prints this, and no message, should give.
pub fn printed(exit_code: u8, output: Str) -> CommandResult {
  CommandResult { exit_code, stdout: "{output}\n" }
}

// Returns the lines below a heading of a report.
pub fn section(report: Str, heading: Str) -> List<Text> {
  rest = report.cut_text("{heading}\n").1 else panic("the report has no {heading}")
  rest.cut_text("\n\n").0.lines().map(line => "{line}")
}

// Lays out the package p as a.go, b.go and so on. Each file's declarations begin on line 2.
fn lettered(declarations: [Str]) -> List<(Text, Text)> {
  names = ["a.go", "b.go", "c.go", "d.go"]
  List.filled_by(declarations.size, at => ("{names[at]}", "package p\n{declarations[at]}\n"))
}

// Runs the command on those files, and on some others.
pub fn explain_lettered(
  declarations: [Str],
  others: [(Str, Str)] = [],
  arguments: Str = "app",
) -> CommandResult {
  files = lettered(declarations)
  explain(files.map(file => (file.0[..], file.1[..])) + others, arguments)
}

// Has Go check those files, without the command. They may import "lib", which declares `library`.
pub fn analyze(declarations: [Str], library: Str = "") -> Program {
  Golang.analyze([
    source("lib", :dependency, [("lib.go", "package lib\n{library}")]),
    source("p", :own, lettered(declarations)),
  ])
}

fn source(path: Str, origin: Origin, files: [(Text, Text)]) -> Source {
  Source {
    path,
    origin,
    files: files.map(((name, text)) => SourceFile { name, contents: copy text.bytes }),
    imports: Map.of_pairs([("lib", "lib")]),
  }
}

// Returns what the last step does to p's variables, in alphabetical order and without "p.". An act
// behind an interface call is marked as hidden.
pub fn last_acts(declarations: Str, library: Str = "") -> List<Text> {
  program = analyze([declarations], library)
  last = effects.trace(program.code, timeline.steps(program.packages)).last() else panic("no step")
  var found = Set<Text>()
  for act, access in last.accesses {
    variable = program.code.variables[access.variable].name.strip_prefix("p.") else continue
    is_hidden = last.frames[access.frame].is_hidden
    found.add("{if is_hidden { "hidden " } else { "" }}{act.mode} {access.name.around(variable)}")
  }

  found.keys().sorted()
}
