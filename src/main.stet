// startup-order [--tags TAGS] [--accept LIST] [--suggest] MODULE [PACKAGE]
import cli
import glue
import io
import settings
import system
import ./entries { Line }
import ./golang { Golang }
import ./report
import ./sources
import ./timeline

// Explains the order in which a Go program starts. MODULE is the folder that has go.mod, and
// PACKAGE is the program's folder below it, such as cmd/server.
data Options {
  module: cli.File,
  package: Text = ".",
  tags: Text = "",    // build tags, with commas or spaces between them
  accept: cli.File?,  // leave out the findings that this file lists
  suggest: Bool,      // print an entry for each finding that isn't accepted, in place of the report
}

Options is cli.Cli {
  module as "MODULE",
  package as "PACKAGE",
  tags as "--tags TAGS",
  accept as "--accept LIST",
  suggest as "--suggest"
}

data BadList { message: Text }

fn read_list(file: cli.File) -> List<Line> {
  entries.parse(io.read_text(file.path())) catch entries.BadLine(bad) {
    fail BadList { message: "{file.text()}:{bad.number}: {bad.mistake.message}" }
  }
}

fn run(options: Options) -> u8 {
  // Each package that was loaded is analyzed once, after those that it imports.
  claim before Golang.analyze(packages) {
    any sources.load(_, _, _) returned loaded { is_permutation(packages, loaded) }
  }

  claim before Golang.analyze(packages) {
    packages.all_distinct(source => source.path) and timeline.imports_come_first(packages)
  }

  // Nothing is printed, and nothing is called fine, unless Go has accepted all the code.
  claim before io.write_stdout(_) { Golang.analyze returned _ and Golang.select never failed }
  claim never uses Stdout except [io.write_stdout]

  // Nor is anything printed if the list was refused.
  claim before io.write_stdout(_) { read_list never failed }

  // It prints the explanation of what Go found, or its suggestions, and nothing else. Either way,
  // it returns 0 only if that's clean.
  claim if succeeds {
    any Golang.analyze(_) returned program {
      any report.explain(explained, _) returned explanation {
        identical(explained, program)
          and io.printed()
            == (if options.suggest { explanation.suggestions() } else { explanation.text() }).bytes
          and result == if explanation.is_clean() { 0 } else { 1 }
      }
    }
  }

  // Only the list that was asked for accepts anything.
  claim before report.explain(_, given) {
    if options.accept is none {
      given is none
    } else {
      any read_list(_) returned lines { given == lines }
    }
  }

  list: List<Line>? = if options.accept is some(file) { read_list(file) } else { none }
  folders = sources.Folders {
    module: options.module.path(),
    standard: settings.path("GOROOT/src") else "/usr/local/go/src",
    cache: settings.path("GOMODCACHE")
      else settings.path("GOPATH/pkg/mod")
      else settings.path("HOME/go/pkg/mod"),
  }

  tags: List<Text> = options.tags.replace(",", " ").words().map(tag => "{tag}")
  program = Golang.analyze(timeline.package_order(sources.load(folders, options.package, tags)))
  explanation = report.explain(program, list)
  io.write_stdout(if options.suggest { explanation.suggestions() } else { explanation.text() })
  if explanation.has_findings() { 1 } else { 0 }
}

fn main() -> u8 {
  claim run called or cli.read<Options> failed _
  claim if run failed _ { result == 2 }
  claim every run(_) returned code { result == code }

  options = cli.read<Options>("startup-order") catch e { return cli.report(e) }
  run(options) catch e {
    message: Text = match e {
      BadList(failure) => failure.message
      sources.Unloadable(failure) => failure.message
      timeline.ImportCycle(cycle) => "an import cycle keeps {cycle.path} from starting"
      glue.LibraryError(failure) => failure.message
      io.Error(failure) => "{failure}"
      settings.Invalid(failure) => "{failure}"
    }

    io.report(2, "startup-order: {system.unquoted_line(message)}")
  }
}
