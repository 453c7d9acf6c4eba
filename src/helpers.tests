// Runs the real command, with Go's real type checker, on a module on a simulated disk.
import server/scenarios { CommandResult, run_command }
import ./main

// Each file is a path below the module "app", and its text.
pub fn explain(files: [(Str, Str)], arguments: Str = "app") -> CommandResult {
  var disk: List<(Text, Text)> = [("app/go.mod", "module example.com/app\n")]
  for (name, text) in files {
    disk.push((if name.starts_with("/") { name[1..] } else { "app/{name}" }, text))
  }

  var outcome = CommandResult {}
  scenarios.run(
    main.main,
    autostart: false,
    settings: ["GOROOT=goroot"],
    files: disk.map(file => (file.0[..], file.1.bytes)),
    () => outcome = run_command(arguments),
  )

  outcome
}
