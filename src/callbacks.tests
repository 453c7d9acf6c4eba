// Passes a getter's and a setter's callbacks through drawn chains of helpers.
import server/scenarios
import ./helpers { explain, section }
import ./stubs

// Each is the body of a function that takes the callback f, and gets it to the function NEXT.
table Helper    | body: Str {
  plain         | `NEXT(f)`
  deferred      | `defer NEXT(f)`
  local         | `g := f; NEXT(g)`
  twice         | `NEXT(f); NEXT(f)`
  wrapping      | `NEXT(func() { f() })`
  counting      | `NEXT(func() { calls++; f() })`
  two_wrappers  | `NEXT(func() { f() }); NEXT(func() { calls++; f() })`
  decorated     | `NEXT(wrap(f))`
  reassigned    | `g := f; f = func() { g() }; NEXT(f)`
  inside_helper | `run(func() { NEXT(f) })`
  beside_own    | `func(a, b func()) { a(); NEXT(b) }(func() {}, f)`
  in_struct     | `func(j job) { NEXT(j.f) }(job{f})`
  in_field      | `j := new(job); j.f = f; NEXT(j.run)`
  in_slice      | `func(all ...func()) { for _, g := range all { NEXT(g) } }(f)`
  in_channel    | `c := make(chan func(), 1); c <- f; NEXT(<-c)`
  in_any        | `func(x any) { NEXT(x.(func())) }(f)`
  in_interface  | `func(r runner) { NEXT(func() { r.run() }) }(&job{f})`
  added         | `var j job; j.add(f); NEXT(j.run)`
  generic       | `NEXT(same(f))`
  by_value      | `next := NEXT; next(f)`
  own_once      | `new(sync.Once).Do(func() { NEXT(f) })`
  recursive     | `if calls > 0 { SELF(func() { f() }) }; NEXT(f)`
}

// Each is a function NAME whose callback does ACT. Its h is a hook that the steps pass to both.
table Accessor | code: Str {
  literal      | `func NAME(h func()) { h0(func() { ACT }) }`
  with_hook    | `func NAME(h func()) { h0(func() { h(); ACT }) }`
  named        | `func NAME(h func()) { h0(NAME1) }; func NAME1() { ACT }`
  method       | `func NAME(h func()) { h0(NAME1(0).m) }; type NAME1 int; func (NAME1) m() { ACT }`
  variable     | `func NAME(h func()) { h0(NAME1) }; var NAME1 = func() { ACT }`
  wrapped      | `func NAME(h func()) { h0(NAME1) }; var NAME1 = wrap(func() { ACT })`
  field        | `func NAME(h func()) { h0(NAME1.f) }; var NAME1 = job{func() { ACT }}`
  returned     | `func NAME(h func()) { h0(NAME1()) }; func NAME1() func() { return func() { ACT } }`
  as_action    | `func NAME(h func()) { perform(NAME1(0)) }; type NAME1 int; func (NAME1) run() { ACT }`
  as_job       | `func NAME(h func()) { submit(NAME1()) }; func NAME1() *job { return &job{func() { ACT }} }`
}

const prelude = `
  package p; import "sync"; var _ sync.Once; var model, calls int; func run(f func()) { f() }
  func wrap(f func()) func() { return func() { f() } }; func same[T any](x T) T { return x }
  type job struct{ f func() }; func (j *job) run() { j.f() }; func (j *job) add(f func()) { j.f = f }
  type runner interface{ run() }; func submit(j *job) { h0(j.f) }; func hook() {}; func perform(r runner) { h0(r.run) }
  `

fn Accessor.declare(self, name: Str, act: Str) -> Text {
  @code.replace("NAME", name).replace("ACT", act)
}

// Returns the lines about early reads of the model. The declarations start at line 5.
fn early_model(chain: [Helper], declarations: [Text]) -> List<Text> {
  var lines: List<Text> = [prelude]
  lines.extend(declarations)
  for at, helper in chain {
    body = helper.body.replace("NEXT", "h{at + 1}").replace("SELF", "h{at}")
    lines.push("func h{at}(f func()) \{ {body} }")
  }

  lines.push("func h{chain.size}(f func()) \{ f() }")
  outcome = explain([("a.go", lines.join("\n")), stubs.sync])
  section(outcome.stdout, "Early reads").filter(line => line.contains("s p.model at"))
}

fn expect_copy_reported(chain: [Helper], getter: Accessor, setter: Accessor) {
  lines = early_model(chain, [
    getter.declare("get", "_ = model"),
    setter.declare("set", "model = 1"),
    `func first(h func()) { get(h); set(h) }; func init() { first(hook) }`,
    `func init() { get(hook); set(hook) }`,
  ])

  expect lines.size == 2
  expect lines[0].contains("(a.go:7), reads p.model at a.go:5, in p.first > p.get > ")
  expect lines[1].contains("(a.go:8), writes p.model at a.go:6, in p.set > ")
}

test "a copy is reported, whatever helpers pass the callbacks along" (
  chain: List<Helper>,
  getter: Accessor,
  setter: Accessor,
) with scenarios {
  set_time_limit(120s)
  expect_copy_reported(chain.first_items(8), getter, setter)
}

test "a copy is reported through forty helpers of any one kind" with scenarios {
  set_time_limit(120s)
  expect_copy_reported(List.filled(40, each(Helper.all)), :literal, :literal)
}

test "steps that only register stay quiet, whatever helpers pass the callbacks along" (
  chain: List<Helper>,
  getter: Accessor,
  setter: Accessor,
) with scenarios {
  set_time_limit(120s)
  lines = early_model(chain.first_items(8), [
    getter.declare("get", "_ = model"),
    setter.declare("set", "model = 1"),
    `func register(h func()) { get(h); set(h) }`,
    `func init() { register(hook) }`,
    `func init() { register(hook); register(func() {}) }`,
  ])

  expect lines == []
}

// The getter fills in its default through what the setter calls, or through the setter itself.
table Default | code: Str {
  shared_code | `if model == 0 { fill() }`
  by_setter   | `if model == 0 { set(hook) }`
  by_getter   | `lazy()`
}

// Each step calls the getter. The later one then does `more`.
fn with_default(
  chain: [Helper],
  getter: Accessor,
  setter: Accessor,
  default: Default,
  more: Str,
) -> List<Text> {
  early_model(chain, [
    getter.declare("get", default.code) + `; func lazy() { if model == 0 { fill() } }`,
    setter.declare("set", "fill()") + `; func fill() { model = 1 }`,
    `func init() { get(hook) }`,
    "func init() \{ get(hook); {more} }",
  ])
}

test "a default is early just if the setter is called too, whatever the helpers" (
  chain: List<Helper>,
  getter: Accessor,
  setter: Accessor,
  default: Default,
) with scenarios {
  set_time_limit(120s)
  expect with_default(chain.first_items(8), getter, setter, default, "get(func() \{})") == []
  lines = with_default(chain.first_items(8), getter, setter, default, "set(hook)")
  expect lines.size == 2
  expect lines[0].contains("(a.go:7), reads p.model at a.go:5, in p.get > ")
  expect lines[1].contains("(a.go:8), writes p.model at a.go:6, in p.set > ")
}

test "steps that register in callbacks of their own stay quiet, whatever the helpers" (
  chain: List<Helper>,
) with scenarios {
  set_time_limit(120s)
  step = `func init() { h0(func() { if get() == 0 { set() } }) }`
  accessors = `func get() int { return model }; func set() { model = 1 }`
  expect early_model(chain.first_items(8), [accessors, step, step, step]) == []
}
