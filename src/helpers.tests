// Runs the real command, with Go's real type checker, on a module on a simulated disk.
import server/scenarios { CommandResult, run_command }
import ./main

// Each file is a path below the module "app", and its text. A path with a leading slash is outside
// it.
pub fn explain(
  files: [(Str, Str)],
  arguments: Str = "app",
  cache: Str = "GOMODCACHE=cache",
) -> CommandResult {
  var disk = Map<Text, Text>()
  disk["app/go.mod"] = "module example.com/app\n"
  for (name, text) in files {
    disk[if name.starts_with("/") { name[1..] } else { "app/{name}" }] = text
  }

  entries = disk.entry_list()
  var outcome = CommandResult {}
  scenarios.run(
    main.main,
    autostart: false,
    settings: ["GOROOT=goroot", cache],
    files: entries.map(file => (file.key[..], file.value.bytes)),
    () => outcome = run_command(arguments),
  )

  outcome
}

// What a run that prints this, and no message, should give.
pub fn printed(exit_code: u8, output: Str) -> CommandResult {
  CommandResult { exit_code, stdout: "{output}\n" }
}

// Returns the lines below a heading of a report.
pub fn section(report: Str, heading: Str) -> List<Text> {
  rest = report.cut_text("{heading}\n").1 else panic("the report has no {heading}")
  rest.cut_text("\n\n").0.lines().map(line => "{line}")
}
