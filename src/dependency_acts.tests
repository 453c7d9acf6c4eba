// What a step does when it calls a dependency, for each kind of call and of argument.
import ./helpers { last_acts }

// Returns what an init function with this body does, in a package that imports the library.
fn in_init(library: Str, declarations: Str, body: Str) -> List<Text> {
  last_acts("import \"lib\"; {declarations}; func init() \{ {body} }", library)
}

// Each is a way to put the pointer P in an `any`.
const holders: List<Str> = [
  `P`,
  `[]any{P}`,
  `map[string]any{"": P}`,
  `&struct{ X any }{P}`,
  `struct{ X []any }{[]any{&struct{ Y any }{P}}}`,
]

test "an act is behind an interface call just when it's in a method that a library calls" {
  library =
    `func Print(any); func Decode(string, any); func Fill(any); func Run(interface{ Run() })`
  declarations = `
    var v T; var model int; type T struct{ N int }
    func (*T) String() string { _ = model; return "" }
    func (*T) UnmarshalText([]byte) error { model = 1; return nil }
    func (*T) Run() { model++ }
    `

  held = each(holders).replace("P", "&v")
  expect in_init(library, declarations, "lib.Print({held})") == ["hidden read model", "read v"]
  expect in_init(library, declarations, "lib.Decode(\"\", {held})")
    == ["hidden write model", "write v"]
  expect in_init(library, declarations, "lib.Fill(&struct\{ X any }\{&v})") == ["update v"]
  expect in_init(library, declarations, "lib.Run(&v)") == ["hidden update model"]
}

// Each is a variable's value, and the acts if all that it holds is read, or else decoded into.
table Held | value: Str             | if_read: Str                | if_target: Str {
  bytes    | `[]byte{0}`            | "read v, read v[…]"         | "read v, write v[…]"
  entries  | `map[int]int{}`        | "read v, read v[…]"         | "read v, write v[…]"
  pointers | `[]*int{&n}`           | "read n, read v, read v[…]" | "read v, write *v[…], write n, write v[…]"
  record   | `struct{ P *int }{&n}` | "read n, read v"            | "read v, write n"
  pointer  | `&n`                   | "read v, write n"           | "read v, write n"
  named    | `Pointer(&n)`          | "read v, write n"           | "read v, write n"
}

test "a decoder only reads its first argument unless that's a pointer, and writes the others" {
  held = each(Held.all)
  name = each("Decode", "Unmarshal", "UnmarshalStrict")
  declarations = "type Pointer *int; var n int; var v = {held.value}"
  (signature, call) = each(
    (`(from, into any)`, `F(v, nil)`),
    (`(from, into any)`, `var from any = v; F(from, nil)`),
    (`(from any)`, `F(v)`),
    (`(all ...any)`, `F(v)`),
    (`[T any](from T, into any)`, `F(v, nil)`),
  )

  expect in_init("func {name}{signature} \{}", declarations, call.replace("F", "lib.{name}"))
      .join(", ")
    == held.if_read
  expect in_init("func {name}(from, into any)", declarations, "lib.{name}(nil, v)").join(", ")
    == held.if_target
}

test "a decoder changes its receiver, unless it's given both the bytes and their target" {
  library = `
    type T struct{}; func (*T) Decode(any); func (*T) UnmarshalText([]byte)
    func (*T) Unmarshal([]byte, any)
    `

  expect in_init(library, `var v lib.T`, `v.Decode(nil)`) == ["update v"]
  expect in_init(library, `var v lib.T`, `v.UnmarshalText(nil)`) == ["update v"]
  expect in_init(library, `var v lib.T`, `v.Unmarshal(nil, nil)`) == ["read v"]
}

// Each is a library's function, and a statement that calls it as F.
table Job  | name: Str   | signature: Str     | statement: Str {
  decode   | "Unmarshal" | `(from, into any)` | `F(bytes, &n)`
  encode   | "Marshal"   | `(from any)`       | `F(&n)`
  change   | "Fill"      | `(*int, []byte)`   | `F(&n, bytes)`
  variadic | "Note"      | `(...any)`         | `F(&n, bytes)`
  callback | "Each"      | `(func())`         | `F(func() { n = 1 })`
  new      | "Load"      | `() map[int]int`   | `entries = F(); entries[0] = 1`
  same     | "Marshal"   | `(*int) *int`      | `*F(&n) = 1`
}

// Each leaves the library's NAME in f, or says how to call it.
table Way     | setup: Str                    | function: Str {
  variable    | ""                            | `lib.Std.NAME`
  returned    | ""                            | `lib.Source().NAME`
  in_field    | ""                            | `lib.Open().API.NAME`
  promoted    | ""                            | `lib.Open().NAME`
  in_generic  | ""                            | `lib.Wrap(0).API.NAME`
  in_list     | ""                            | `lib.All()[0].NAME`
  chained     | ""                            | `lib.Std.Next().NAME`
  asserted    | ""                            | `lib.Any.(lib.API).NAME`
  own_type    | `var x interface{ NAME SIGNATURE } = lib.Std` | `x.NAME`
  embedded    | `var x lib.API = struct{ lib.API }{lib.Source()}` | `x.NAME`
  as_value    | `f := lib.Std.NAME`           | `f`
  generic     | `x := lib.Must(lib.Source())` | `x.NAME`
  given       | `var x lib.API; lib.With(func(y lib.API) { x = y })` | `x.NAME`
  by_variable | ""                            | `lib.NAME`
  copied      | `f := lib.NAME`               | `f`
  by_field    | ""                            | `lib.Hooks.NAME`
}

const job_declarations = `var n int; var bytes = []byte{0}; var entries map[int]int`

fn Job.fill_in(self, text: Str) -> Text {
  text.replace("NAME", @name).replace("SIGNATURE", @signature)
}

// A function of the library does this when it's called by that name.
fn Job.direct_acts(self, name: Str) -> List<Text> {
  in_init("func {name}{@signature}", job_declarations, @statement.replace("F", "lib.{name}"))
}

test "a library's call does the same through an interface or a variable as directly" {
  job = each(Job.all)
  way = each(Way.all)
  library = job.fill_in(`
    type API interface{ NAME SIGNATURE; Next() API }; type api API; type Client struct{ api; API API }
    var Std API; var Any any; var NAME func SIGNATURE; var Hooks struct{ NAME func SIGNATURE }
    func Source() API; func Open() *Client; func All() []API; func With(func(API))
    func Must[T any](x T) T { return x }
    type Wrapped[T any] struct{ Value T; API API }; func Wrap[T any](T) *Wrapped[T] { return nil }
    `)

  body = job.fill_in("{way.setup}; {job.statement.replace("F", way.function)}")
  through = in_init(library, job_declarations, body)

  // The module's own struct really is called through an interface.
  expect through
      .map(act => if way is :embedded { act.replace("hidden ", "") } else { act })
      .sorted()
    == job.direct_acts(job.name)
  expect not through.is_empty()
}

test "a function that a library returns has no name to be judged by" {
  job = each(Job.all)
  body = "Unmarshal := lib.Decoder(); {job.statement.replace("F", "Unmarshal")}"
  expect in_init("func Decoder() func{job.signature}", job_declarations, body)
    == job.direct_acts("Unknown")
}

test "the module's own value isn't judged as a library's, whatever it has passed through" {
  library = `
    type API interface{ Fill(*int) }; var Std API; func First[T any](all []T) T { return all[0] }
    `

  declarations = `var n int; type T struct{}; func (T) Fill(*int) {}`
  call = each(
    `lib.API(T{}).Fill(&n)`,
    `lib.First([]lib.API{T{}}).Fill(&n)`,
    `lib.First([]func(*int){T{}.Fill})(&n)`,
  )
  expect in_init(library, declarations, "_ = lib.Std; {call}").is_empty()
}

test "what's behind a library's interface is its own state" {
  library =
    `type Logger interface{ Note(any); With(string) Logger }; func New() Logger; func Use(any)`
  body = each(`log.Note("")`, `log.With("").Note(new(int))`, `lib.Use(log)`)
  expect in_init(library, `var log = lib.New()`, body) == ["read log"]
}

test "each field that's decoded has its own maps and lists, and so do the first levels" {
  library = `func Unmarshal([]byte, any); func Open() *struct{ A, B any; C, D map[string]any }`
  declarations = each(
    `var v struct{ A, B any; C, D map[string]any }; func init() { lib.Unmarshal(nil, &v) }`,
    `var v = *lib.Open()`,
  )

  (place, name) = each(("v.A", "v.A"), ("v.B", "v.B"), (`v.C[""]`, "v.C[…]"), (`v.D[""]`, "v.D[…]"))
  depth = each(1..=4)
  found = in_init(library, declarations, place + `.(map[string]any)[""]`.repeat(depth) + " = 1")
  expect found.filter(act => act.starts_with("write")) == ["write {name}{"[…]".repeat(depth)}"]
}
