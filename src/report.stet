// Puts the results into words.
import printf
import ./code { Site }
import ./effects { Access, Act, Effects }
import ./program { Program }
import ./timeline { Step }

pub type Report { program: read Program, steps: [Step], effects: [Effects], lines: List<Text> = [] }

pub fn text(program: Program, steps: [Step], effects: [Effects]) -> Text {
  var report = Report { program, steps, effects }
  report.add_timeline()

  // Names come from other people's files, and mustn't be able to control the terminal.
  report.lines.map(line => printf.replace_control_chars(line) + "\n").join("")
}

fn Report.add_timeline(edit self) {
  @lines.push("Timeline")
  if @steps.is_empty() { @lines.push("  nothing runs at startup") }
  for at, step in @steps {
    if at == 0 or @steps[at - 1].package != step.package {
      @lines.push("  package {@program.packages[step.package].path}")
    }

    @lines.push("    {at + 1}. {@title(step)}")
    for use in Use.all {
      names = @variables_used(at, use)
      if not names.is_empty() { @lines.push("         {use.label} {names.join(", ")}") }
    }
  }
}

table Use     | label: Str {
  read        | "reads"
  hidden_read | "reads, behind an interface call,"
  write       | "writes"
}

fn use_of(act: Act, access: Access) -> Use {
  if act.mode != :read { return :write }
  if access.interface_call is none { :read } else { :hidden_read }
}

// It goes without saying that an initializer writes its own variables.
fn Report.variables_used(self, step: Size, use: Use) -> List<Text> {
  var names = Set<Text>()
  for act, access in @effects[step].accesses {
    if use_of(act, access) == use and not @steps[step].routine.variables.has(access.variable) {
      names.add(@program.code.variables[access.variable])
    }
  }

  names.keys().sorted()
}

fn Report.title(self, step: Step) -> Text {
  keyword = match step.kind {
    :initializer => "var"
    :init_function => "func"
  }

  "{keyword} {step.routine.name} ({@position(step.routine.site)})"
}

fn Report.position(self, site: Site) -> Text { "{@program.files[site.file]}:{site.line}" }
