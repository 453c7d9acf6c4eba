// How variables are printed, when their packages' names and paths look alike.
import server/scenarios
import ./helpers { explain, printed, section }

// The module is named app, and its own package is named config. So that package's path is another
// one's name.
table Package | path: Str         | title: Str {
  top         | "app"             | "config"
  disk        | "app/disk/config" | "config"
  net         | "app/net/config"  | "config"
  renamed     | "app/v2"          | "config"
  like_path   | "app/x/app"       | "app"
  alone       | "app/other"       | "other"
}

type Which = limit | quota

// Each reads the variable, or what it leads to, and then writes that.
table Access | before: Str | after: Str {
  field      | ""          | ".N"
  target     | "*"         | ".P"
  entry      | ""          | ".M[…]"
}

data Used { package: Package, variable: Which }

fn Used.short(self) -> Text { "{@package.title}.V{@variable.name}" }

fn Used.long(self) -> Text { "{@package.path}.V{@variable.name}" }

// One that's alike gets its path. That may make another alike in turn, but here no third.
fn Used.printed(self, all: [Used]) -> Text {
  others = all.filter(other => other != self)
  is_alike = others.any(other => other.short() == @short())
    or others.any(
      other => other.long() == @short()
        and others.count(third => third.short() == other.short()) > 1
    )
  if is_alike { @long() } else { @short() }
}

const declarations = `type T struct{ N int; P *int; M map[int]int }; var Vlimit, Vquota = T{0, new(int), map[int]int{}}, T{0, new(int), map[int]int{}}`

// Every package has both variables, and the steps use only some.
fn report_on(all: [Used], access: Access) -> Text {
  places = all.map(
    used => "{access.before}{used.package.name}.V{used.variable.name}{access.after.replace("…", "0")}"
  )
  imports = Package.all.map(package => "import {package.name} \"{package.path}\"\n")
  uses = Package.all.map(package => "type _ {package.name}.T\n")
  header = "package main\n{imports.join("")}{uses.join("")}"
  var files: List<(Text, Text)> = [
    ("go.mod", "module app\n"),
    ("cmd/a.go", "{header}func init() \{ {places.map(place => "_ = {place}").join("; ")} }"),
    ("cmd/b.go", "{header}func init() \{ {places.map(place => "{place} = 1").join("; ")} }"),
  ]

  for package in Package.all {
    files.push(
      ("{package.path}/p.go".trim_prefix("app/"), "package {package.title}\n{declarations}")
    )
  }

  explain(files.map(file => (file.0[..], file.1[..])), "app cmd").stdout
}

test "variables get their paths just when the report would print two alike" (
  drawn: List<Used>,
  access: Access,
) with scenarios {
  set_time_limit(120s)
  all = Set.of(drawn + [Used { package: :top, variable: :limit }]).keys()
  report = report_on(all, access)
  names = all.map(used => used.printed(all))
  expect Set.of(names).size == all.size
  expect report.contains("reads {names.sorted().join(", ")}\n")
  expect report.contains("writes {names.sorted().join(", ")}\n")
  early = section(report, "Early reads")
  pairs = section(report, "Files whose names decide the outcome")
  for name in names {
    place = "{access.before}{name}{access.after}"
    expect early.has("  {place}")
    for lines in [early, pairs] {
      expect lines.count(line => line.contains("reads {place} at")) == 1
      expect lines.count(line => line.contains("writes {place} at")) == 1
    }
  }
}

test "two variables that would print alike get their packages' paths" with scenarios {
  disk = `
    package config

    var Limit, Quota int
    `

  net = `
    package config

    var Limit int
    `

  first = `
    package main

    import disk "example.com/app/disk/config"
    import net "example.com/app/net/config"

    var total = disk.Limit + net.Limit + disk.Quota

    func init() { disk.Limit = 10 }
    func main() { println(total) }
    `

  second = `
    package main

    import disk "example.com/app/disk/config"
    import net "example.com/app/net/config"

    func init() { net.Limit = disk.Limit }
    `

  expected = `
    Timeline
      package example.com/app
        1. var total (a.go:6)
             reads config.Quota, example.com/app/disk/config.Limit, example.com/app/net/config.Limit
        2. func init (a.go:8)
             writes example.com/app/disk/config.Limit
        3. func init (b.go:6)
             reads example.com/app/disk/config.Limit
             writes example.com/app/net/config.Limit

    Early reads
      example.com/app/disk/config.Limit
        step 1, var total (a.go:6), reads example.com/app/disk/config.Limit at a.go:6
        step 2, func init (a.go:8), writes example.com/app/disk/config.Limit at a.go:8
      example.com/app/net/config.Limit
        step 1, var total (a.go:6), reads example.com/app/net/config.Limit at a.go:6
        step 3, func init (b.go:6), writes example.com/app/net/config.Limit at b.go:6

    Files whose names decide the outcome
      a.go and b.go: if a.go sorted just after b.go, these order-sensitive steps would swap
        step 2, func init (a.go:8), writes example.com/app/disk/config.Limit at a.go:8
        step 3, func init (b.go:6), reads example.com/app/disk/config.Limit at b.go:6
    `

  outcome = explain([
    ("disk/config/config.go", disk),
    ("net/config/config.go", net),
    ("a.go", first),
    ("b.go", second),
  ])
  expect outcome == printed(1, expected)
}
