// Whole reports, for programs that hand values to libraries and get values from them.
import server/scenarios { CommandResult }
import ./helpers { explain, printed }
import ./stubs

test "only a method that a library calls is behind an interface call" with scenarios {
  main = `
    package main

    type laptop struct{}

    func (laptop) String() string { return model }

    var config struct{ Level int }
    var model, title string

    func main() { println(title) }
    `

  a = `
    package main

    import "fmt"

    func init() { title = fmt.Sprint(&config, laptop{}) }
    `

  b = `
    package main

    import "encoding/json"

    func init() {
      json.Unmarshal([]byte("{\"Level\": 80}"), &config)
      model = "X1"
    }
    `

  files = [("main.go", main), ("a.go", a), ("b.go", b), stubs.fmt, stubs.json]
  expected = `
    Timeline
      package example.com/app
        1. func init (a.go:5)
             reads main.config
             reads, behind an interface call, main.model
             writes main.title
        2. func init (b.go:5)
             writes main.config, main.model

    Early reads
      main.config
        step 1, func init (a.go:5), reads main.config at a.go:5
        step 2, func init (b.go:5), writes main.config at b.go:6
      main.model
        step 1, func init (a.go:5), reads main.model at main.go:5, in main.laptop.String, behind the interface call at a.go:5
        step 2, func init (b.go:5), writes main.model at b.go:7

    Files whose names decide the outcome
      a.go and b.go: if a.go sorted just after b.go, these order-sensitive steps would swap
        step 1, func init (a.go:5), reads main.config at a.go:5
        step 2, func init (b.go:5), writes main.config at b.go:6
        step 1, func init (a.go:5), reads main.model at main.go:5, in main.laptop.String, behind the interface call at a.go:5
        step 2, func init (b.go:5), writes main.model at b.go:7
    `

  expect explain(files) == printed(1, expected)
}

const with_lib: (Str, Str) = (
  "go.mod",
  "module example.com/app\nrequire example.com/lib v0.0.0\nreplace example.com/lib => ./lib\n",
)

const decoders = `package lib; func Unmarshal([]byte, any) error; func Decode(from, into any) error`

test "defaults that are decoded before they're filled in are read early" with scenarios {
  main = `
    package main

    import "example.com/lib"

    type Config struct{ Level int }

    var defaults = map[string]int{}
    var config = load()

    func load() (c Config) {
      lib.Decode(defaults, &c)
      return c
    }

    func main() { println(config.Level) }
    `

  b = `
    package main

    func init() { defaults["Level"] = 80 }
    `

  files = [with_lib, ("main.go", main), ("b.go", b), ("lib/lib.go", decoders)]
  expected = `
    early example.com/app.defaults main.go:config b.go:init
    `

  expect explain(files, "--suggest app") == printed(1, expected)
}

test "files that only decode the same bytes aren't a pair" with scenarios {
  main = `
    package main

    var raw = []byte("{\"Level\": 80}")
    var screen, sound struct{ Level int }
    var sum [32]byte

    func main() { println(sum[0], screen.Level, sound.Level) }
    `

  a = `
    package main

    import "crypto/sha256"

    func init() { sum = sha256.Sum256(raw) }
    `

  b = `
    package main

    import "example.com/lib"

    func init() { lib.Unmarshal(raw, &screen) }
    `

  c = `
    package main

    import "example.com/lib"

    func init() { lib.Unmarshal(raw, &sound) }
    `

  files = [
    with_lib,
    ("main.go", main),
    ("a.go", a),
    ("b.go", b),
    ("c.go", c),
    ("lib/lib.go", decoders),
    stubs.sha256,
    stubs.hash,
  ]
  expected = `
    Timeline
      package example.com/app
        1. var raw (main.go:3)
        2. func init (a.go:5)
             reads main.raw
             writes main.sum
        3. func init (b.go:5)
             reads main.raw
             writes main.screen
        4. func init (c.go:5)
             reads main.raw
             writes main.sound

    Early reads
      none

    Files whose names decide the outcome
      none
    `

  expect explain(files) == printed(0, expected)
}

test "a decoded setting is read early, and so is a field behind an assertion" with scenarios {
  main = `
    package main

    import (
      "encoding/json"
      "fmt"
    )

    var settings = load("{\"screen\": {\"level\": 0}}")
    var keys = load("{\"rows\": [[0]]}")
    var level, key any
    var idle int

    func load(text string) (m map[string]any) {
      json.Unmarshal([]byte(text), &m)
      return m
    }

    func main() { fmt.Println(level, key, idle) }
    `

  a = `
    package main

    import "net/http"

    func init() {
      level = settings["screen"].(map[string]any)["level"]
      key = keys["rows"].([]any)[0].([]any)[0]
      idle = http.DefaultTransport.(*http.Transport).MaxIdleConns
    }
    `

  b = `
    package main

    import "net/http"

    func init() {
      settings["screen"].(map[string]any)["level"] = 80
      keys["rows"].([]any)[0].([]any)[0] = 27
      http.DefaultTransport.(*http.Transport).MaxIdleConns = 7
    }
    `

  files = [("main.go", main), ("a.go", a), ("b.go", b), stubs.fmt, stubs.json, stubs.http]
  expected = `
    early example.com/app.keys a.go:init b.go:init
    early example.com/app.settings a.go:init b.go:init
    early net/http.DefaultTransport a.go:init b.go:init
    order example.com/app.keys a.go:init b.go:init
    order example.com/app.settings a.go:init b.go:init
    order net/http.DefaultTransport a.go:init b.go:init
    `

  expect explain(files, "--suggest app") == printed(1, expected)
}

test "settings that separate steps decode stay apart" with scenarios {
  main = `
    package main

    import (
      "encoding/json"
      "fmt"
    )

    var settings = load("{\"screen\": {\"level\": 40}}")
    var spare = load("{\"screen\": {\"level\": 0}}")
    var low, high any

    func load(text string) (m map[string]any) {
      json.Unmarshal([]byte(text), &m)
      return m
    }

    func main() { fmt.Println(low, high) }
    `

  a = `
    package main

    func init() { low = settings["screen"].(map[string]any)["level"] }
    `

  b = `
    package main

    func init() {
      high = settings["screen"].(map[string]any)["level"]
      spare["screen"].(map[string]any)["level"] = 80
    }
    `

  files = [("main.go", main), ("a.go", a), ("b.go", b), stubs.fmt, stubs.json]
  expect explain(files, "--suggest app") == CommandResult {}
}

test "a call through a library's interface or variable reads and writes" with scenarios {
  main = `
    package main

    import "example.com/lib"

    var key, salt [16]byte
    var screen, sound struct{ Level int }
    var table = lib.Source().Load()
    var isBlank bool
    var digest []byte
    var levels [3]int

    func main() { println(isBlank, digest[0], levels[0], levels[1], levels[2]) }
    `

  a = `
    package main

    import (
      "crypto/sha256"
      "example.com/lib"
    )

    func init() {
      lib.Log.Note("a")
      isBlank = key == [16]byte{}
      hash := sha256.New()
      hash.Write(salt[:])
      digest = hash.Sum(nil)
      levels = [3]int{screen.Level, sound.Level, table["level"]}
    }
    `

  b = `
    package main

    import (
      "crypto/rand"
      "example.com/lib"
    )

    func init() {
      lib.Log.Note("b")
      rand.Reader.Read(key[:])
      salt[0] = 9
      lib.Std.Unmarshal([]byte("{\"Level\": 80}"), &screen)
      lib.Unmarshal([]byte("{\"Level\": 50}"), &sound)
      table["level"] = 20
    }
    `

  lib = `
    package lib

    import "encoding/json"

    type API interface {
      Unmarshal(text []byte, into any) error
      Load() map[string]int
      Note(text string)
    }

    type api struct{}

    func (api) Unmarshal(text []byte, into any) error { return json.Unmarshal(text, into) }
    func (api) Load() map[string]int { return map[string]int{} }
    func (api) Note(text string) {}

    var Std, Log API = api{}, api{}
    var Unmarshal = json.Unmarshal

    func Source() API { return api{} }
    `

  files = [
    with_lib,
    ("main.go", main),
    ("a.go", a),
    ("b.go", b),
    ("lib/lib.go", lib),
    stubs.json,
    stubs.sha256,
    stubs.hash,
    stubs.rand,
  ]
  expected = `
    early example.com/app.key a.go:init b.go:init
    early example.com/app.salt a.go:init b.go:init
    early example.com/app.screen a.go:init b.go:init
    early example.com/app.sound a.go:init b.go:init
    early example.com/app.table a.go:init b.go:init
    order example.com/app.key a.go:init b.go:init
    order example.com/app.salt a.go:init b.go:init
    order example.com/app.screen a.go:init b.go:init
    order example.com/app.sound a.go:init b.go:init
    order example.com/app.table a.go:init b.go:init
    `

  expect explain(files, "--suggest app") == printed(1, expected)
}

test "a write through a library's interface is printed as a plain one" with scenarios {
  main = `
    package main

    var key [16]byte
    var isBlank bool

    func main() { println(isBlank) }
    `

  a = "package main\n\nfunc init() \{ isBlank = key == [16]byte\{} }\n"
  b = `
    package main

    import "crypto/rand"

    func init() { rand.Reader.Read(key[:]) }
    `

  files: List<(Str, Str)> = [("main.go", main), ("a.go", a), ("b.go", b), stubs.rand]
  expected = `
    Timeline
      package example.com/app
        1. func init (a.go:3)
             reads main.key
             writes main.isBlank
        2. func init (b.go:5)
             reads rand.Reader
             writes main.key

    Early reads
      main.key
        step 1, func init (a.go:3), reads main.key at a.go:3
        step 2, func init (b.go:5), writes main.key[…] at b.go:5

    Files whose names decide the outcome
      a.go and b.go: if a.go sorted just after b.go, these order-sensitive steps would swap
        step 1, func init (a.go:3), reads main.key at a.go:3
        step 2, func init (b.go:5), writes main.key[…] at b.go:5
    `

  expect explain(files) == printed(1, expected)
}

test "what a callback or a method returns comes back from a library" with scenarios {
  main = `
    package main

    import "example.com/lib"

    type Device interface{ Name() string }
    type laptop struct{}

    func (laptop) Name() string { return model }

    type Job struct{ Level int }
    type Queue []*Job

    func (q Queue) Len() int { return len(q) }
    func (q Queue) Less(i, j int) bool { return q[i].Level < q[j].Level }
    func (q Queue) Swap(i, j int) { q[i], q[j] = q[j], q[i] }
    func (q *Queue) Push(job any) { *q = append(*q, job.(*Job)) }
    func (q *Queue) Pop() any {
      last := (*q)[len(*q)-1]
      *q = (*q)[:len(*q)-1]
      return last
    }

    var devices = lib.Map([]int{1}, func(int) Device { return laptop{} })
    var job = &Job{}
    var queue = &Queue{job}
    var model, title string
    var level int

    func main() { println(title, level) }
    `

  a = `
    package main

    func init() {
      title = devices[0].Name()
      level = job.Level
    }
    `

  b = `
    package main

    import "container/heap"

    func init() {
      model = "X1"
      heap.Pop(queue).(*Job).Level = 80
    }
    `

  lib = `
    package lib

    func Map[A, B any](items []A, f func(A) B) (results []B) {
      for _, item := range items {
        results = append(results, f(item))
      }
      return results
    }
    `

  files = [with_lib, ("main.go", main), ("a.go", a), ("b.go", b), ("lib/lib.go", lib), stubs.heap]
  expected = `
    early example.com/app.job a.go:init b.go:init
    early example.com/app.model a.go:init b.go:init
    order example.com/app.job a.go:init b.go:init
    order example.com/app.model a.go:init b.go:init
    `

  expect explain(files, "--suggest app") == printed(1, expected)
}
