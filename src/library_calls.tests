// What a step does when it calls a dependency, for each kind of call and of argument.
import ./effects
import ./golang { Golang, Source, SourceFile }
import ./timeline

fn source(path: Str, origin: golang.Origin, text: Str) -> Source {
  file = SourceFile { name: "{path}.go", contents: copy "package {path}; {text}".bytes }
  Source { path, origin, files: [file], imports: Map.of_pairs([("lib", "lib")]) }
}

// Returns what an init function does to the module's variables, in alphabetical order.
fn acts(library: Str, declarations: Str, body: Str) -> List<Text> {
  program = Golang.analyze([
    source("lib", :dependency, library),
    source("p", :own, "import \"lib\"; {declarations}; func init() \{ {body} }"),
  ])

  last = effects.trace(program.code, timeline.steps(program.packages)).last() else panic("no step")
  var found = Set<Text>()
  for act, access in last.accesses {
    variable = program.code.variables[access.variable].name.strip_prefix("p.") else continue
    is_hidden = last.calls[access.frame].is_hidden
    found.add("{if is_hidden { "hidden " } else { "" }}{act.mode} {access.name.around(variable)}")
  }

  found.keys().sorted()
}

// Each is a way to put the pointer P in an `any`.
const holders: List<Str> = [
  `P`,
  `[]any{P}`,
  `map[string]any{"": P}`,
  `&struct{ X any }{P}`,
  `struct{ X []any }{[]any{&struct{ Y any }{P}}}`,
]

test "an act is behind an interface call just when it's in a method that a library calls" {
  library =
    `func Print(any); func Decode(string, any); func Fill(any); func Run(interface{ Run() })`
  declarations = `
    var v T; var model int; type T struct{ N int }
    func (*T) String() string { _ = model; return "" }
    func (*T) UnmarshalText([]byte) error { model = 1; return nil }
    func (*T) Run() { model++ }
    `

  held = each(holders).replace("P", "&v")
  expect acts(library, declarations, "lib.Print({held})") == ["hidden read model", "read v"]
  expect acts(library, declarations, "lib.Decode(\"\", {held})")
    == ["hidden write model", "write v"]
  expect acts(library, declarations, "lib.Fill(&struct\{ X any }\{&v})") == ["update v"]
  expect acts(library, declarations, "lib.Run(&v)") == ["hidden update model"]
}

// Each is a variable's value, and the acts if all that it holds is read, or else decoded into.
table Held | value: Str             | if_read: Str                | if_target: Str {
  bytes    | `[]byte{0}`            | "read v, read v[…]"         | "read v, write v[…]"
  entries  | `map[int]int{}`        | "read v, read v[…]"         | "read v, write v[…]"
  pointers | `[]*int{&n}`           | "read n, read v, read v[…]" | "read v, write *v[…], write n, write v[…]"
  record   | `struct{ P *int }{&n}` | "read n, read v"            | "read v, write n"
  pointer  | `&n`                   | "read v, write n"           | "read v, write n"
  named    | `Pointer(&n)`          | "read v, write n"           | "read v, write n"
}

test "a decoder only reads its first argument unless that's a pointer, and writes the others" {
  held = each(Held.all)
  name = each("Decode", "Unmarshal", "UnmarshalStrict")
  declarations = "type Pointer *int; var n int; var v = {held.value}"
  (signature, call) = each(
    (`(from, into any)`, `F(v, nil)`),
    (`(from, into any)`, `var from any = v; F(from, nil)`),
    (`(from any)`, `F(v)`),
    (`(all ...any)`, `F(v)`),
    (`[T any](from T, into any)`, `F(v, nil)`),
  )

  expect acts("func {name}{signature} \{}", declarations, call.replace("F", "lib.{name}"))
      .join(", ")
    == held.if_read
  expect acts("func {name}(from, into any)", declarations, "lib.{name}(nil, v)").join(", ")
    == held.if_target
}

test "a decoder changes its receiver, unless it's given both the bytes and their target" {
  library = `
    type T struct{}; func (*T) Decode(any); func (*T) UnmarshalText([]byte)
    func (*T) Unmarshal([]byte, any)
    `

  expect acts(library, `var v lib.T`, `v.Decode(nil)`) == ["update v"]
  expect acts(library, `var v lib.T`, `v.UnmarshalText(nil)`) == ["update v"]
  expect acts(library, `var v lib.T`, `v.Unmarshal(nil, nil)`) == ["read v"]
}
