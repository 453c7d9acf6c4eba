// Whole reports, for steps that share a sync.Once.
import server/scenarios
import ./helpers { explain, printed }
import ./stubs

test "the first value that's given to a sync.Once wins" with scenarios {
  first = `
    package main

    func init() { configure(1) }
    `

  second = `
    package main

    func init() { configure(2) }
    `

  configure = `
    package main

    import "sync"

    var once sync.Once
    var level int

    func configure(n int) { once.Do(func() { level = n }) }
    func main()           { println(level) }
    `

  expected = `
    Timeline
      package example.com/app
        1. func init (a.go:3)
             writes main.level
        2. func init (b.go:3)
             writes main.level

    Early reads
      none

    Files whose names decide the outcome
      a.go and b.go: if a.go sorted just after b.go, these order-sensitive steps would swap
        step 1, func init (a.go:3), writes main.level at main.go:8, in main.configure > func literal
        step 2, func init (b.go:3), writes main.level at main.go:8, in main.configure > func literal
    `

  outcome = explain([("a.go", first), ("b.go", second), ("main.go", configure), stubs.sync])
  expect outcome == printed(1, expected)
}

test "a sync.Once settles a getter whose work doesn't use the key" with scenarios {
  first = `
    package main

    func init() { println(defaults.get("model")) }
    `

  second = `
    package main

    func init() { println(defaults.get("battery")) }
    `

  store = `
    package main

    import "sync"

    type store struct {
      once   sync.Once
      values map[string]string
    }

    var defaults store

    func (s *store) get(key string) string {
      s.once.Do(func() { s.values = map[string]string{"model": "X1"} })
      return s.values[key]
    }

    func main() {}
    `

  expected = `
    Timeline
      package example.com/app
        1. func init (a.go:3)
             reads main.defaults
             writes main.defaults
        2. func init (b.go:3)
             reads main.defaults
             writes main.defaults

    Early reads
      none

    Files whose names decide the outcome
      none
    `

  outcome = explain([("a.go", first), ("b.go", second), ("main.go", store), stubs.sync])
  expect outcome == printed(0, expected)
}

test "a read that skips a sync.OnceValue misses the write of each step that calls it"
    with scenarios {
  load = `
    package main

    import "sync"

    var level, peeked, first, second int
    var load = sync.OnceValue(func() int { level = 80; return level })

    func main() { println(peeked, first, second) }
    `

  a = "package main\n\nfunc init() \{ peeked = level }\n"
  b = "package main\n\nfunc init() \{ first = load() }\n"
  c = "package main\n\nfunc init() \{ second = load() }\n"

  files: List<(Str, Str)> = [("main.go", load), ("a.go", a), ("b.go", b), ("c.go", c), stubs.sync]
  expected = `
    early example.com/app.level a.go:init b.go:init
    early example.com/app.level a.go:init c.go:init
    order example.com/app.level a.go:init b.go:init
    order example.com/app.level a.go:init c.go:init
    `

  expect explain(files, "--suggest app") == printed(1, expected)
}
