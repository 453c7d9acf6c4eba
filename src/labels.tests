// Draws packages whose names and paths look alike, and sees how their variables are printed.
import server/scenarios
import ./helpers { explain, section }

// The module is named app, and its own package is named config. So that package's path is another
// one's name.
table Package | path: Str         | title: Str {
  top         | "app"             | "config"
  disk        | "app/disk/config" | "config"
  net         | "app/net/config"  | "config"
  renamed     | "app/v2"          | "config"
  like_path   | "app/x/app"       | "app"
  alone       | "app/other"       | "other"
}

type Which = limit | quota

// Each reads the variable, or what it leads to, and then writes that.
table Access | before: Str | after: Str {
  field      | ""          | ".N"
  target     | "*"         | ".P"
  entry      | ""          | ".M[…]"
}

data Used { package: Package, variable: Which }

fn Used.short(self) -> Text { "{@package.title}.V{@variable.name}" }

fn Used.long(self) -> Text { "{@package.path}.V{@variable.name}" }

// One that's alike gets its path. That may make another alike in turn, but here no third.
fn Used.printed(self, all: [Used]) -> Text {
  others = all.filter(other => other != self)
  is_alike = others.any(other => other.short() == @short())
    or others.any(
      other => other.long() == @short()
        and others.count(third => third.short() == other.short()) > 1
    )
  if is_alike { @long() } else { @short() }
}

const declarations = `type T struct{ N int; P *int; M map[int]int }; var Vlimit, Vquota = T{0, new(int), map[int]int{}}, T{0, new(int), map[int]int{}}`

// Every package has both variables, and the steps use only some.
fn report_on(all: [Used], access: Access) -> Text {
  places = all.map(
    used => "{access.before}{used.package.name}.V{used.variable.name}{access.after.replace("…", "0")}"
  )
  imports = Package.all.map(package => "import {package.name} \"{package.path}\"\n")
  uses = Package.all.map(package => "type _ {package.name}.T\n")
  header = "package main\n{imports.join("")}{uses.join("")}"
  var files: List<(Text, Text)> = [
    ("go.mod", "module app\n"),
    ("cmd/a.go", "{header}func init() \{ {places.map(place => "_ = {place}").join("; ")} }"),
    ("cmd/b.go", "{header}func init() \{ {places.map(place => "{place} = 1").join("; ")} }"),
  ]

  for package in Package.all {
    files.push(
      ("{package.path}/p.go".trim_prefix("app/"), "package {package.title}\n{declarations}")
    )
  }

  explain(files.map(file => (file.0[..], file.1[..])), "app cmd").stdout
}

test "variables get their paths just when the report would print two alike" (
  drawn: List<Used>,
  access: Access,
) with scenarios {
  set_time_limit(120s)
  all = Set.of(drawn + [Used { package: :top, variable: :limit }]).keys()
  report = report_on(all, access)
  names = all.map(used => used.printed(all))
  expect Set.of(names).size == all.size
  expect report.contains("reads {names.sorted().join(", ")}\n")
  expect report.contains("writes {names.sorted().join(", ")}\n")
  early = section(report, "Early reads")
  pairs = section(report, "Files whose names decide the outcome")
  for name in names {
    place = "{access.before}{name}{access.after}"
    expect early.has("  {place}")
    for lines in [early, pairs] {
      expect lines.count(line => line.contains("reads {place} at")) == 1
      expect lines.count(line => line.contains("writes {place} at")) == 1
    }
  }
}
