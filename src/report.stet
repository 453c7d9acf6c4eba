// Puts the results into words.
import printf
import ./code { Site }
import ./program { Program }
import ./timeline { Step }

pub type Report { program: read Program, steps: [Step], lines: List<Text> = [] }

pub fn text(program: Program, steps: [Step]) -> Text {
  var report = Report { program, steps }
  report.add_timeline()

  // Names come from other people's files, and mustn't be able to control the terminal.
  report.lines.map(line => printf.replace_control_chars(line) + "\n").join("")
}

fn Report.add_timeline(edit self) {
  @lines.push("Timeline")
  if @steps.is_empty() { @lines.push("  nothing runs at startup") }
  for at, step in @steps {
    if at == 0 or @steps[at - 1].package != step.package {
      @lines.push("  package {@program.packages[step.package].path}")
    }

    @lines.push("    {at + 1}. {@title(step)}")
  }
}

fn Report.title(self, step: Step) -> Text {
  keyword = match step.kind {
    :initializer => "var"
    :init_function => "func"
  }

  "{keyword} {step.routine.name} ({@position(step.routine.site)})"
}

fn Report.position(self, site: Site) -> Text { "{@program.files[site.file]}:{site.line}" }
