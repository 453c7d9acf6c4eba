// Whole reports, for programs that hand values to libraries and get values from them.
import server/scenarios { CommandResult }
import ./helpers { explain }

fn printed(exit_code: u8, report: Str) -> CommandResult {
  CommandResult { exit_code, stdout: "{report}\n" }
}

// A library's code isn't read, so these only have to type-check.
const stub_fmt: (Str, Str) =
  ("/goroot/src/fmt/fmt.go", `package fmt; func Sprint(...any) string; func Println(...any)`)

const stub_json: (Str, Str) = (
  "/goroot/src/encoding/json/json.go",
  `package json; func Unmarshal([]byte, any) error; func Marshal(any) ([]byte, error)`,
)

test "only a method that a library calls is behind an interface call" with scenarios {
  main = `
    package main

    type laptop struct{}

    func (laptop) String() string { return model }

    var config struct{ Level int }
    var model, title string

    func main() { println(title) }
    `

  a = `
    package main

    import "fmt"

    func init() { title = fmt.Sprint(&config, laptop{}) }
    `

  b = `
    package main

    import "encoding/json"

    func init() {
      json.Unmarshal([]byte("{\"Level\": 80}"), &config)
      model = "X1"
    }
    `

  files = [("main.go", main), ("a.go", a), ("b.go", b), stub_fmt, stub_json]
  expected = `
    Timeline
      package example.com/app
        1. func init (a.go:5)
             reads main.config
             reads, behind an interface call, main.model
             writes main.title
        2. func init (b.go:5)
             writes main.config, main.model

    Early reads
      main.config
        step 1, func init (a.go:5), reads main.config at a.go:5
        step 2, func init (b.go:5), writes main.config at b.go:6
      main.model
        step 1, func init (a.go:5), reads main.model at main.go:5, in main.laptop.String, behind the interface call at a.go:5
        step 2, func init (b.go:5), writes main.model at b.go:7

    Files whose names decide the outcome
      a.go and b.go: if a.go sorted just after b.go, these order-sensitive steps would swap
        step 1, func init (a.go:5), reads main.config at a.go:5
        step 2, func init (b.go:5), writes main.config at b.go:6
        step 1, func init (a.go:5), reads main.model at main.go:5, in main.laptop.String, behind the interface call at a.go:5
        step 2, func init (b.go:5), writes main.model at b.go:7
    `

  expect explain(files) == printed(1, expected)
}
