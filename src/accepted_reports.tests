// Whole reports, with --accept and --suggest.
import server/scenarios { CommandResult }
import ./helpers { explain, printed }
import ./stubs

fn run(files: [(Str, Str)], list: Str, options: Str = "") -> CommandResult {
  explain(files + [("/accepted.txt", list)], "--accept accepted.txt {options} app")
}

const screen_reader = `
  package main

  var screen struct{ level int }
  var before int

  func init() { before = screen.level }

  func main() { println(before, screen.level) }
  `

const screen_list = """
  # We want the level from before it's set.
  early example.com/app.screen a.go:init b.go:init

    order\texample.com/app.screen   a.go:init b.go:init  # the same two
  """

test "a report leaves out what's accepted" with scenarios {
  files: List<(Str, Str)> = [
    ("a.go", screen_reader),
    ("b.go", "package main\n\nfunc init() \{ screen.level = 70 }\n"),
  ]

  expected = `
    Timeline
      package example.com/app
        1. func init (a.go:6)
             reads main.screen
             writes main.before
        2. func init (b.go:3)
             writes main.screen

    Early reads
      none

    Files whose names decide the outcome
      none

    Entries that accept nothing
      none
    `

  expect run(files, screen_list) == printed(0, expected)
}

test "a read is reported with a write that's added later" with scenarios {
  first = `
    package main

    var name = "settings"
    var screen struct{ level int }
    var before int

    func init() { before = screen.level }

    func main() { println(before, screen.level) }
    `

  files: List<(Str, Str)> = [
    ("a.go", first),
    ("b.go", "package main\n\nfunc init() \{ screen.level = 70 }\n"),
    ("c.go", "package main\n\nfunc init() \{ screen.level = 40 }\n"),
  ]

  expected = `
    Timeline
      package example.com/app
        1. var name (a.go:3)
        2. func init (a.go:7)
             reads main.screen
             writes main.before
        3. func init (b.go:3)
             writes main.screen
        4. func init (c.go:3)
             writes main.screen

    Early reads
      main.screen.level
        step 2, func init (a.go:7), reads main.screen.level at a.go:7
        step 4, func init (c.go:3), writes main.screen.level at c.go:3

    Files whose names decide the outcome
      a.go and c.go: if a.go sorted just after c.go, these order-sensitive steps would swap
        step 2, func init (a.go:7), reads main.screen.level at a.go:7
        step 4, func init (c.go:3), writes main.screen.level at c.go:3
      b.go and c.go: if b.go sorted just after c.go, these order-sensitive steps would swap
        step 3, func init (b.go:3), writes main.screen.level at b.go:3
        step 4, func init (c.go:3), writes main.screen.level at c.go:3

    Entries that accept nothing
      none
    `

  expect run(files, screen_list) == printed(1, expected)
}

test "two accepted steps that have swapped are reported" with scenarios {
  first = `
    package main

    var names []string

    func add(name string) bool {
      names = append(names, name)
      return true
    }

    var disk = add(prefix + "disk")

    func main() { println(names[0], names[1]) }
    `

  files: List<(Str, Str)> = [
    ("a.go", first),
    ("b.go", "package main\n\nvar wifi = add(\"wifi\")\n"),
    ("c.go", "package main\n\nvar prefix = \"usb-\"\n"),
  ]

  list = `
    # Written when c.go was called 0.go.
    order  example.com/app.names  a.go:disk  b.go:wifi  # the disk has to be first
    `

  expected = `
    Timeline
      package example.com/app
        1. var wifi (b.go:3)
             writes main.names
        2. var prefix (c.go:3)
        3. var disk (a.go:10)
             reads main.prefix
             writes main.names

    Early reads
      none

    Files whose names decide the outcome
      b.go and c.go: if b.go sorted just after c.go, these order-sensitive steps would swap
        step 1, var wifi (b.go:3), updates main.names at a.go:6, in main.add
        step 3, var disk (a.go:10), updates main.names at a.go:6, in main.add

    Entries that accept nothing
      line 2: order example.com/app.names a.go:disk b.go:wifi
    `

  expect run(files, list) == printed(1, expected)
}

test "any-order doesn't accept a step that only reads" with scenarios {
  first = `
    package main

    var handlers = map[string]int{}
    var count int

    func init() { handlers["a"] = 1 }

    func main() { println(count, len(handlers)) }
    `

  files: List<(Str, Str)> = [
    ("a.go", first),
    ("b.go", "package main\n\nfunc init() \{ handlers[\"b\"] = 2 }\n"),
    ("c.go", "package main\n\nfunc init() \{ count = len(handlers) }\n"),
    ("d.go", "package main\n\nfunc init() \{ handlers[\"d\"] = 4 }\n"),
  ]

  list = `
    any-order example.com/app.handlers
    order example.com/app.handlers a.go:init b.go:init
    order example.com/app.handlers c.go:init d.go:init
    `

  expected = `
    Timeline
      package example.com/app
        1. var handlers (a.go:3)
        2. func init (a.go:6)
             reads main.handlers
             writes main.handlers
        3. func init (b.go:3)
             reads main.handlers
             writes main.handlers
        4. func init (c.go:3)
             reads main.handlers
             writes main.count
        5. func init (d.go:3)
             reads main.handlers
             writes main.handlers

    Early reads
      main.handlers[…]
        step 4, func init (c.go:3), reads main.handlers[…] at c.go:3
        step 5, func init (d.go:3), writes main.handlers[…] at d.go:3

    Files whose names decide the outcome
      a.go and c.go: if a.go sorted just after c.go, these order-sensitive steps would swap
        step 2, func init (a.go:6), writes main.handlers[…] at a.go:6
        step 4, func init (c.go:3), reads main.handlers[…] at c.go:3
      b.go and c.go: if b.go sorted just after c.go, these order-sensitive steps would swap
        step 3, func init (b.go:3), writes main.handlers[…] at b.go:3
        step 4, func init (c.go:3), reads main.handlers[…] at c.go:3

    Entries that accept nothing
      none
    `

  expect run(files, list) == printed(1, expected)
}

test "a rename shows the next pair, which an early entry doesn't accept" with scenarios {
  first = `
    package main

    var names []string

    func add(name string) bool {
      names = append(names, name)
      return true
    }

    var disk = add("disk")
    var fan = add("fan")

    func main() { println(names[0], names[1], names[2]) }
    `

  files: List<(Str, Str)> = [
    ("a.go", first),
    ("b.go", "package main\n\nvar wifi = add(\"wifi\")\n"),
  ]

  list = `
    order example.com/app.names a.go:disk b.go:wifi
    early example.com/app.names a.go:fan b.go:wifi
    `

  expected = `
    Timeline
      package example.com/app
        1. var disk (a.go:10)
             writes main.names
        2. var fan (a.go:11)
             writes main.names
        3. var wifi (b.go:3)
             writes main.names

    Early reads
      none

    Files whose names decide the outcome
      a.go and b.go: if a.go sorted just after b.go, these order-sensitive steps would swap
        step 2, var fan (a.go:11), updates main.names at a.go:6, in main.add
        step 3, var wifi (b.go:3), updates main.names at a.go:6, in main.add

    Entries that accept nothing
      line 2: early example.com/app.names a.go:fan b.go:wifi
    `

  expect run(files, list) == printed(1, expected)
}

test "an entry tells apart two packages with one name" with scenarios {
  main_file = `
    package main

    import (
      disk "example.com/app/disk/config"
      net "example.com/app/net/config"
    )

    var total = disk.Limit + net.Limit

    func init() { disk.Limit, net.Limit = 1, 2 }

    func main() { println(total) }
    `

  files: List<(Str, Str)> = [
    ("disk/config/config.go", "package config\n\nvar Limit int\n"),
    ("net/config/config.go", "package config\n\nvar Limit int\n"),
    ("main.go", main_file),
  ]

  list = `
    any-order example.com/app.plugins
    early example.com/app/disk/config.Limit main.go:total main.go:init
    `

  expected = `
    Timeline
      package example.com/app
        1. var total (main.go:8)
             reads example.com/app/disk/config.Limit, example.com/app/net/config.Limit
        2. func init (main.go:10)
             writes example.com/app/disk/config.Limit, example.com/app/net/config.Limit

    Early reads
      example.com/app/net/config.Limit
        step 1, var total (main.go:8), reads example.com/app/net/config.Limit at main.go:8
        step 2, func init (main.go:10), writes example.com/app/net/config.Limit at main.go:10

    Files whose names decide the outcome
      none

    Entries that accept nothing
      line 1: any-order example.com/app.plugins
    `

  expect run(files, list) == printed(1, expected)
}

test "--suggest prints what's missing from the list" with scenarios {
  first = `
    package main

    var level int
    var low, high = bounds()

    func bounds() (int, int) { return level - 1, level + 1 }

    func main() { println(low, high, level) }
    `

  files: List<(Str, Str)> = [
    ("a.go", first),
    ("b.go", "package main\n\nfunc init() \{ level = 70 }\n"),
    ("c copy.go", "package main\n\nfunc init() \{ level = 40 }\n"),
    ("d.go", "package main\n\nfunc init() \{ level = 10 }\n"),
  ]

  list = `
    early example.com/app.level a.go:low,high b.go:init
    order example.com/app.level b.go:init c%20copy.go:init
    `

  expected = `
    early example.com/app.level a.go:low,high c%20copy.go:init
    early example.com/app.level a.go:low,high d.go:init
    order example.com/app.level b.go:init d.go:init
    order example.com/app.level c%20copy.go:init d.go:init
    `

  expect run(files, list, "--suggest") == printed(1, expected)
}

test "an entry with too few words is refused" with scenarios {
  files: List<(Str, Str)> = [
    ("a.go", screen_reader),
    ("b.go", "package main\n\nfunc init() \{ screen.level = 70 }\n"),
  ]

  list = `
    early example.com/app.screen a.go:init b.go:init
    order example.com/app.screen a.go:init
    `

  outcome = run(files, list)
  expect outcome.exit_code == 2 and outcome.stdout == ""
  expect outcome.stderr.contains("accepted.txt:2")
}

const two_plugins: List<(Str, Str)> = [
  (
    "internal/registry/registry.go",
    `
      package registry

      var plugins []string

      func Add(name string) { plugins = append(plugins, name) }
      `,
  ),
  (
    "disk.go",
    `
      package main

      import "example.com/app/internal/registry"

      func init() { registry.Add("disk") }
      `,
  ),
  (
    "wifi.go",
    `
      package main

      import "example.com/app/internal/registry"

      func init() { registry.Add("wifi") }
      `,
  ),
  ("main.go", "package main\n\nfunc main() \{}\n"),
]

const two_levels: List<(Str, Str)> = [
  ("a.go", screen_reader),
  ("b.go", "package main\n\nfunc init() \{ screen.level = 70 }\n"),
  ("c.go", "package main\n\nfunc init() \{ screen.level = 40 }\n"),
]

test "any-order takes the name that the timeline prints" with scenarios {
  list = "any-order registry.plugins\n"
  expected = `
    Timeline
      package example.com/app
        1. func init (disk.go:5)
             writes registry.plugins
        2. func init (wifi.go:5)
             writes registry.plugins

    Early reads
      none

    Files whose names decide the outcome
      none

    Entries that accept nothing
      none
    `

  expect run(two_plugins, list) == printed(0, expected)
}

test "a list may have one entry under both names" with scenarios {
  list = `
    early main.screen a.go:init b.go:init
    early example.com/app.screen a.go:init b.go:init
    order main.screen a.go:init b.go:init
    `

  expected = `
    Timeline
      package example.com/app
        1. func init (a.go:6)
             reads main.screen
             writes main.before
        2. func init (b.go:3)
             writes main.screen

    Early reads
      none

    Files whose names decide the outcome
      none

    Entries that accept nothing
      none
    `

  expect run(two_levels[..2], list) == printed(0, expected)
}

test "an entry that accepts nothing keeps the name that it was written with" with scenarios {
  list = `
    early main.screen a.go:init b.go:init
    order example.com/app.screen a.go:init b.go:init
    any-order main.screen
    order  main.screen c.go:init a.go:init  # the wrong way round
    early main.screen.level a.go:init c.go:init
    `

  expected = `
    Timeline
      package example.com/app
        1. func init (a.go:6)
             reads main.screen
             writes main.before
        2. func init (b.go:3)
             writes main.screen
        3. func init (c.go:3)
             writes main.screen

    Early reads
      main.screen.level
        step 1, func init (a.go:6), reads main.screen.level at a.go:6
        step 3, func init (c.go:3), writes main.screen.level at c.go:3

    Files whose names decide the outcome
      a.go and c.go: if a.go sorted just after c.go, these order-sensitive steps would swap
        step 1, func init (a.go:6), reads main.screen.level at a.go:6
        step 3, func init (c.go:3), writes main.screen.level at c.go:3

    Entries that accept nothing
      line 4: order main.screen c.go:init a.go:init
      line 5: early main.screen.level a.go:init c.go:init
    `

  expect run(two_levels, list) == printed(1, expected)
}

test "--suggest prints import paths, for what short names don't accept" with scenarios {
  list = `
    early main.screen a.go:init b.go:init
    order main.screen a.go:init b.go:init
    any-order main.screen
    `

  expected = `
    early example.com/app.screen a.go:init c.go:init
    order example.com/app.screen a.go:init c.go:init
    `

  expect run(two_levels, list, "--suggest") == printed(1, expected)
}

test "a short name has the package's name, and not its folder's" with scenarios {
  files: List<(Str, Str)> = [
    ("internal/settings/settings.go", "package conf\n\nvar Level int\n"),
    (
      "main.go",
      `
        package main

        import "example.com/app/internal/settings"

        var first = conf.Level

        func init() { conf.Level = 3 }

        func main() { println(first) }
        `,
    ),
  ]

  list = `
    early settings.Level main.go:first main.go:init
    early conf.Level main.go:first main.go:init
    `

  expected = `
    Timeline
      package example.com/app
        1. var first (main.go:5)
             reads conf.Level
        2. func init (main.go:7)
             writes conf.Level

    Early reads
      none

    Files whose names decide the outcome
      none

    Entries that accept nothing
      line 1: early settings.Level main.go:first main.go:init
    `

  expect run(files, list) == printed(0, expected)
}

test "a variable has no other names" with scenarios {
  list = `
    any-order plugins
    any-order internal/registry.plugins
    any-order main.plugins
    `

  expected = `
    Timeline
      package example.com/app
        1. func init (disk.go:5)
             writes registry.plugins
        2. func init (wifi.go:5)
             writes registry.plugins

    Early reads
      none

    Files whose names decide the outcome
      disk.go and wifi.go: if disk.go sorted just after wifi.go, these order-sensitive steps would swap
        step 1, func init (disk.go:5), updates registry.plugins at internal/registry/registry.go:5, in registry.Add
        step 2, func init (wifi.go:5), updates registry.plugins at internal/registry/registry.go:5, in registry.Add

    Entries that accept nothing
      line 1: any-order plugins
      line 2: any-order internal/registry.plugins
      line 3: any-order main.plugins
    `

  expect run(two_plugins, list) == printed(1, expected)
}

test "a library's variable has a short name" with scenarios {
  files: List<(Str, Str)> = [
    (
      "a.go",
      `
        package main

        import "net/http"

        func init() { http.DefaultClient.Timeout = 5e9 }

        func main() {}
        `,
    ),
    (
      "b.go",
      `
        package main

        import "net/http"

        func init() { http.DefaultClient.Timeout = 9e9 }
        `,
    ),
    stubs.http,
  ]

  list = "order http.DefaultClient a.go:init b.go:init\n"
  expected = `
    Timeline
      package example.com/app
        1. func init (a.go:5)
             reads http.DefaultClient
             writes http.DefaultClient
        2. func init (b.go:5)
             reads http.DefaultClient
             writes http.DefaultClient

    Early reads
      none

    Files whose names decide the outcome
      none

    Entries that accept nothing
      none
    `

  expect run(files, list) == printed(0, expected)
}

test "a namesake whose only finding is accepted blocks a short name, but isn't printed"
    with scenarios {
  list = `
    early example.com/app/disk/config.Limit disk/config/config.go:Limit disk/config/config.go:Limit
    any-order config.Limit
    `

  disk = `
    package config

    type Counter interface{ Count() int }
    type disk struct{}

    func (disk) Count() int { Limit++; return 5 }

    var Limit int = Counter(disk{}).Count()
    `

  net = "package config\n\nvar Limit int\n"
  a = `
    package main

    import "example.com/app/net/config"

    func init() { config.Limit = 1 }
    `

  b = `
    package main

    import "example.com/app/net/config"

    func init() { config.Limit = 2 }
    `

  main_file = `
    package main

    import _ "example.com/app/disk/config"

    func main() {}
    `

  files: List<(Str, Str)> = [
    ("disk/config/config.go", disk),
    ("net/config/config.go", net),
    ("a.go", a),
    ("b.go", b),
    ("main.go", main_file),
  ]
  expected = `
    Timeline
      package example.com/app/disk/config
        1. var Limit (disk/config/config.go:8)
      package example.com/app
        2. func init (a.go:5)
             writes config.Limit
        3. func init (b.go:5)
             writes config.Limit

    Early reads
      none

    Files whose names decide the outcome
      a.go and b.go: if a.go sorted just after b.go, these order-sensitive steps would swap
        step 2, func init (a.go:5), writes config.Limit at a.go:5
        step 3, func init (b.go:5), writes config.Limit at b.go:5

    Entries that accept nothing
      line 2: any-order config.Limit
    `

  expect run(files, list) == printed(1, expected)
}
