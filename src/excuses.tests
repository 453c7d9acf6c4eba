// Whole reports, for steps that call the same getters and setters.
import server/scenarios
import ./helpers { explain, printed }
import ./stubs

const service = `
  package main

  import "example.com/app/display"
  import _ "example.com/app/hardware"

  func main() { println(display.Title) }
  `

test "a copy is early though both steps get and set a store" with scenarios {
  store = `
    package settings

    var values = map[string]string{}

    func Get(key string) string { return values[key] }
    func Set(key, value string) { values[key] = value }
    `

  display = `
    package display

    import "example.com/app/settings"

    var Title string

    func init() {
      Title = settings.Get("model")
      settings.Set("brightness", "70")
    }
    `

  hardware = `
    package hardware

    import "example.com/app/settings"

    func init() {
      if settings.Get("model") == "" {
        settings.Set("model", "X1")
      }
    }
    `

  expected = `
    Timeline
      package example.com/app/settings
        1. var values (settings/store.go:3)
      package example.com/app/display
        2. func init (display/display.go:7)
             reads settings.values
             writes display.Title, settings.values
      package example.com/app/hardware
        3. func init (hardware/hardware.go:5)
             reads settings.values
             writes settings.values

    Early reads
      settings.values[…]
        step 2, func init (display/display.go:7), reads settings.values[…] at settings/store.go:5, in settings.Get
        step 3, func init (hardware/hardware.go:5), writes settings.values[…] at settings/store.go:6, in settings.Set

    Files whose names decide the outcome
      none
    `

  outcome = explain([
    ("settings/store.go", store),
    ("display/display.go", display),
    ("hardware/hardware.go", hardware),
    ("main.go", service),
  ])
  expect outcome == printed(1, expected)
}

test "a copy is early though both steps get and set a plain variable" with scenarios {
  first = `
    package main

    var saved int

    func init() {
      saved = level()
      setLevel(1)
    }
    `

  second = `
    package main

    func init() {
      setLevel(5)
      println(level())
    }
    `

  level = `
    package main

    var current int

    func level() int     { return current }
    func setLevel(n int) { current = n }
    func main()          { println(saved) }
    `

  expected = `
    Timeline
      package example.com/app
        1. func init (a.go:5)
             reads main.current
             writes main.current, main.saved
        2. func init (b.go:3)
             reads main.current
             writes main.current

    Early reads
      main.current
        step 1, func init (a.go:5), reads main.current at main.go:5, in main.level
        step 2, func init (b.go:3), writes main.current at main.go:6, in main.setLevel

    Files whose names decide the outcome
      a.go and b.go: if a.go sorted just after b.go, these order-sensitive steps would swap
        step 1, func init (a.go:5), reads main.current at main.go:5, in main.level
        step 2, func init (b.go:3), writes main.current at main.go:6, in main.setLevel
    `

  outcome = explain([("a.go", first), ("b.go", second), ("main.go", level)])
  expect outcome == printed(1, expected)
}

test "a copy is early though both steps get and set behind an interface" with scenarios {
  store = `
    package settings

    type Store interface {
      Model() string
      SetModel(string)
    }

    type memory struct{ model string }

    func (m *memory) Model() string     { return m.model }
    func (m *memory) SetModel(s string) { m.model = s }

    var state memory
    var Default Store = &state
    `

  display = `
    package display

    import "example.com/app/settings"

    var Title string

    func init() {
      Title = settings.Default.Model()
      settings.Default.SetModel("generic")
    }
    `

  hardware = `
    package hardware

    import "example.com/app/settings"

    func init() {
      settings.Default.SetModel("X1")
      println(settings.Default.Model())
    }
    `

  expected = `
    Timeline
      package example.com/app/settings
        1. var Default (settings/store.go:14)
      package example.com/app/display
        2. func init (display/display.go:7)
             reads settings.Default
             reads, behind an interface call, settings.state
             writes display.Title, settings.state
      package example.com/app/hardware
        3. func init (hardware/hardware.go:5)
             reads settings.Default
             reads, behind an interface call, settings.state
             writes settings.state

    Early reads
      settings.state.model
        step 2, func init (display/display.go:7), reads settings.state.model at settings/store.go:10, in settings.memory.Model, behind the interface call at display/display.go:8
        step 3, func init (hardware/hardware.go:5), writes settings.state.model at settings/store.go:11, in settings.memory.SetModel, behind the interface call at hardware/hardware.go:6

    Files whose names decide the outcome
      none
    `

  outcome = explain([
    ("settings/store.go", store),
    ("display/display.go", display),
    ("hardware/hardware.go", hardware),
    ("main.go", service),
  ])
  expect outcome == printed(1, expected)
}

const registry = `
  package registry

  var plugins = map[string]string{}

  func Lookup(name string) string { return plugins[name] }
  func add(name, title string)    { plugins[name] = title }

  func Register(name, title string) {
    if Lookup(name) != "" {
      panic("registered twice")
    }
    add(name, title)
  }
  `

const registers_model = `
  package hardware

  import "example.com/app/registry"

  func init() { registry.Register("model", "X1") }
  `

test "a step that registers itself can still look up another too early" with scenarios {
  display = `
    package display

    import "example.com/app/registry"

    var Title string

    func init() {
      registry.Register("display", "LCD")
      Title = registry.Lookup("model")
    }
    `

  expected = `
    Timeline
      package example.com/app/registry
        1. var plugins (registry/registry.go:3)
      package example.com/app/display
        2. func init (display/display.go:7)
             reads registry.plugins
             writes display.Title, registry.plugins
      package example.com/app/hardware
        3. func init (hardware/hardware.go:5)
             reads registry.plugins
             writes registry.plugins

    Early reads
      registry.plugins[…]
        step 2, func init (display/display.go:7), reads registry.plugins[…] at registry/registry.go:5, in registry.Lookup
        step 3, func init (hardware/hardware.go:5), writes registry.plugins[…] at registry/registry.go:6, in registry.Register > registry.add

    Files whose names decide the outcome
      none
    `

  outcome = explain([
    ("registry/registry.go", registry),
    ("hardware/hardware.go", registers_model),
    ("main.go", service),
    ("display/display.go", display),
  ])
  expect outcome == printed(1, expected)
}

test "registering with a check for duplicates isn't early" with scenarios {
  display = `
    package display

    import "example.com/app/registry"

    var Title string

    func init() {
      registry.Register("display", "LCD")
    }
    `

  expected = `
    Timeline
      package example.com/app/registry
        1. var plugins (registry/registry.go:3)
      package example.com/app/display
        2. func init (display/display.go:7)
             reads registry.plugins
             writes registry.plugins
      package example.com/app/hardware
        3. func init (hardware/hardware.go:5)
             reads registry.plugins
             writes registry.plugins

    Early reads
      none

    Files whose names decide the outcome
      none
    `

  outcome = explain([
    ("registry/registry.go", registry),
    ("hardware/hardware.go", registers_model),
    ("main.go", service),
    ("display/display.go", display),
  ])
  expect outcome == printed(0, expected)
}

test "a getter that fills in its value on first use isn't early" with scenarios {
  store = `
    package settings

    var model string

    func Model() string {
      if model == "" {
        model = "X1"
      }
      return model
    }
    `

  display = `
    package display

    import "example.com/app/settings"

    var Title = settings.Model()
    `

  hardware = `
    package hardware

    import "example.com/app/settings"

    var Name = settings.Model()
    `

  expected = `
    Timeline
      package example.com/app/display
        1. var Title (display/display.go:5)
             reads settings.model
             writes settings.model
      package example.com/app/hardware
        2. var Name (hardware/hardware.go:5)
             reads settings.model
             writes settings.model

    Early reads
      none

    Files whose names decide the outcome
      none
    `

  outcome = explain([
    ("settings/store.go", store),
    ("display/display.go", display),
    ("hardware/hardware.go", hardware),
    ("main.go", service),
  ])
  expect outcome == printed(0, expected)
}

test "a copy is early though the getter and the setter share a lock helper" with scenarios {
  first = `
    package main

    var title string

    func init() {
      title = get("model")
      set("brightness", "70")
    }
    `

  second = `
    package main

    func init() {
      if get("model") == "" {
        set("model", "X1")
      }
    }
    `

  store = `
    package main

    import "sync"

    var mu sync.Mutex
    var values = map[string]string{}

    func guard(f func())    { defer func() { recover() }(); f() }
    func withLock(f func()) { mu.Lock(); defer mu.Unlock(); guard(f) }

    func get(k string) (v string) { withLock(func() { v = values[k] }); return }
    func set(k, v string)         { withLock(func() { values[k] = v }) }
    func main()                   { println(title) }
    `

  expected = `
    Timeline
      package example.com/app
        1. var values (main.go:6)
        2. func init (a.go:5)
             reads main.values
             writes main.title, main.values
        3. func init (b.go:3)
             reads main.values
             writes main.values

    Early reads
      main.values[…]
        step 2, func init (a.go:5), reads main.values[…] at main.go:11, in main.get > main.withLock > main.guard > func literal
        step 3, func init (b.go:3), writes main.values[…] at main.go:12, in main.set > main.withLock > main.guard > func literal

    Files whose names decide the outcome
      a.go and b.go: if a.go sorted just after b.go, these order-sensitive steps would swap
        step 2, func init (a.go:5), reads main.values[…] at main.go:11, in main.get > main.withLock > main.guard > func literal
        step 3, func init (b.go:3), writes main.values[…] at main.go:12, in main.set > main.withLock > main.guard > func literal
    `

  outcome = explain([("a.go", first), ("b.go", second), ("main.go", store), stubs.sync])
  expect outcome == printed(1, expected)
}

const traced_store = `
  package settings

  var values = map[string]string{}

  func run(f func())    { f() }
  func guard(f func())  { defer func() { recover() }(); run(f) }
  func traced(f func()) { guard(func() { println("settings"); f() }) }
  func access(f func()) { traced(f) }

  func Get(k string) (v string) { access(func() { v = values[k] }); return }
  func Set(k, v string)         { access(func() { values[k] = v }) }

  func Register(k, v string) {
    if Get(k) != "" {
      panic("registered twice")
    }
    Set(k, v)
  }
  `

test "a copy is early though a helper wraps the getter's and the setter's callbacks"
    with scenarios {
  display = `
    package display

    import "example.com/app/settings"

    var Title string

    func init() {
      Title = settings.Get("model")
      settings.Set("brightness", "70")
    }
    `

  hardware = `
    package hardware

    import "example.com/app/settings"

    func init() {
      if settings.Get("model") == "" {
        settings.Set("model", "X1")
      }
    }
    `

  expected = `
    Timeline
      package example.com/app/settings
        1. var values (settings/store.go:3)
      package example.com/app/display
        2. func init (display/display.go:7)
             reads settings.values
             writes display.Title, settings.values
      package example.com/app/hardware
        3. func init (hardware/hardware.go:5)
             reads settings.values
             writes settings.values

    Early reads
      settings.values[…]
        step 2, func init (display/display.go:7), reads settings.values[…] at settings/store.go:10, in settings.Get > settings.access > settings.traced > settings.guard > settings.run > func literal > func literal
        step 3, func init (hardware/hardware.go:5), writes settings.values[…] at settings/store.go:11, in settings.Set > settings.access > settings.traced > settings.guard > settings.run > func literal > func literal

    Files whose names decide the outcome
      none
    `

  outcome = explain([
    ("settings/store.go", traced_store),
    ("display/display.go", display),
    ("hardware/hardware.go", hardware),
    ("main.go", service),
  ])
  expect outcome == printed(1, expected)
}

test "registering through those helpers isn't early" with scenarios {
  display = `
    package display

    import "example.com/app/settings"

    var Title string

    func init() { settings.Register("display", "LCD") }
    `

  hardware = `
    package hardware

    import "example.com/app/settings"

    func init() {
      settings.Register("model", "X1")
      settings.Register("battery", "57 Wh")
    }
    `

  expected = `
    Timeline
      package example.com/app/settings
        1. var values (settings/store.go:3)
      package example.com/app/display
        2. func init (display/display.go:7)
             reads settings.values
             writes settings.values
      package example.com/app/hardware
        3. func init (hardware/hardware.go:5)
             reads settings.values
             writes settings.values

    Early reads
      none

    Files whose names decide the outcome
      none
    `

  outcome = explain([
    ("settings/store.go", traced_store),
    ("display/display.go", display),
    ("hardware/hardware.go", hardware),
    ("main.go", service),
  ])
  expect outcome == printed(0, expected)
}

const store_with_default = `
  package settings

  var model string

  func SetModel(name string) { model = name }

  func Model() string {
    if model == "" {
      SetModel("unknown")
    }
    return model
  }
  `

const copies_model = `
  package display

  import "example.com/app/settings"

  var Title = settings.Model()
  `

test "a default that a getter fills in is early if a later step also calls the setter"
    with scenarios {
  hardware = `
    package hardware

    import "example.com/app/settings"

    func init() {
      if settings.Model() == "unknown" {
        detect()
      }
    }

    func detect()           { apply("X1") }
    func apply(name string) { settings.SetModel(name) }
    `

  expected = `
    Timeline
      package example.com/app/display
        1. var Title (display/display.go:5)
             reads settings.model
             writes settings.model
      package example.com/app/hardware
        2. func init (hardware/hardware.go:5)
             reads settings.model
             writes settings.model

    Early reads
      settings.model
        step 1, var Title (display/display.go:5), reads settings.model at settings/store.go:8, in settings.Model
        step 2, func init (hardware/hardware.go:5), writes settings.model at settings/store.go:5, in hardware.detect > hardware.apply > settings.SetModel

    Files whose names decide the outcome
      none
    `

  outcome = explain([
    ("settings/store.go", store_with_default),
    ("display/display.go", copies_model),
    ("hardware/hardware.go", hardware),
    ("main.go", service),
  ])
  expect outcome == printed(1, expected)
}

test "a default isn't early if the later step only calls the getter" with scenarios {
  hardware = `
    package hardware

    import "example.com/app/settings"

    func init() {
      println(settings.Model())
      describe()
    }

    func describe() { println("model", settings.Model()) }
    `

  expected = `
    Timeline
      package example.com/app/display
        1. var Title (display/display.go:5)
             reads settings.model
             writes settings.model
      package example.com/app/hardware
        2. func init (hardware/hardware.go:5)
             reads settings.model
             writes settings.model

    Early reads
      none

    Files whose names decide the outcome
      none
    `

  outcome = explain([
    ("settings/store.go", store_with_default),
    ("display/display.go", copies_model),
    ("hardware/hardware.go", hardware),
    ("main.go", service),
  ])
  expect outcome == printed(0, expected)
}
