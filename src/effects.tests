import ./helpers { last_acts }

fn last_step(declarations: Str) -> Text { last_acts(declarations).join(", ") }

test "an initializer reads just the parts that it names" {
  expect last_step(`var a struct{ X, Y int }; var b = -a.X + 1`) == "read a.X, write b"
  expect last_step(`var a [2]struct{ X int }; var i int; var _ = a[i].X`) == "read a[…].X, read i"
  expect last_step(`type In struct{ X int }; var a struct{ In }; var _ = a.X`) == "read a.In.X"
  expect last_step(`var a = []byte("x"); var _ = string(a)`) == "read a, read a[…]"
}

test "taking an address or a constant size reads nothing" {
  expect last_step(`var a [2]int; var _ = []any{&a[0], a[:], len(a)}`) == ""
}

test "a pointer leads to what an earlier step put in it" {
  expect last_step(`var a int; var q = &a; var _ = *q`) == "read a, read q"
  expect last_step(`var a, b int; var s = struct{ A, B *int }{B: &b, A: &a}; var _ = *s.B`)
    == "read b, read s.B"

  expect last_step(
    `type T struct{ X int }; var m = map[int]*T{1: {}}; var _, _ = m[1].X, 0; var _ = *m[1]`
  ) == "read *m[…], read m, read m[…]"
}

test "copying a map doesn't read its entries" {
  expect last_step(`var m = map[int]int{}; var n = m`) == "read m, write n"
}

test "a place overlaps its parts, but not their neighbors or another object" {
  whole = Place { object: 1, path: [] }
  field = Place { object: 1, path: [4] }
  expect whole.overlaps(field) and field.overlaps(whole) and field.overlaps(field)
  expect not field.overlaps(Place { object: 1, path: [5, 4] })
  expect not field.overlaps(Place { object: 2, path: [4] })
}

// Returns what an init function with this body does.
fn in_init(declarations: Str, body: Str) -> Text {
  last_step("{declarations}; func init() \{ {body} }")
}

test "every kind of statement is looked at" {
  ints = "var a, b, c int"
  expect in_init(ints, `a = b; c++`) == "read b, update c, write a"
  expect in_init(ints, `a += b`) == "read b, update a"
  expect in_init(ints, `L: for a < 1 { switch x := b; x { case c: break L } }`)
    == "read a, read b, read c"
  expect in_init(ints, `var a, d = 1, b; a = d; _ = a`) == "read b"
  expect in_init(
    `var c = make(chan *int); var a int`,
    `select { case c <- &a: case q := <-c: *q = 1 }`,
  ) == "read c, read c[…], update c[…], write a"
  expect in_init(`var a, b int; var m = map[*int]*int{&a: &b}`, `for k, v := range m { *k = *v }`)
    == "read b, read m, read m[…], write a"
}

test "bounds, keys, ranges and the heads of switches are looked at" {
  lists =
    `var a, b int; var s = []int{1}; var c = make(chan int); var m = map[*int]int{}; var x any`
  expect in_init(lists, `_ = s[a:b]`) == "read a, read b, read s"
  expect in_init(lists, `_ = [1]int(s)`) == "read *s, read s"
  expect in_init(lists, `for _, n := range s { _ = n }`) == "read s, read s[…]"
  expect in_init(lists, `for i := range s { _ = i }`) == "read s"
  expect in_init(lists, `for range c {}`) == "read c, read c[…], update c[…]"
  expect in_init(lists + `; func init() { m[&a] = 1 }`, `for k := range m { *k = 1 }`)
    == "read m, read m[…], write a"
  expect in_init(lists, `switch _ = a; x.(type) {}`) == "read a, read x"
  expect in_init(lists, `clear(s); close(c)`) == "read c, read s, write c[…], write s[…]"
}

table Receive    | code: Str                                   | is_copy: Bool {
  assigned       | `n := <-c; _ = n`                           | true
  with_ok        | `_, ok := <-c; _ = ok`                      | true
  declared       | `var n = <-c; _ = n`                        | true
  argument       | `println(<-c)`                              | true
  selected       | `select { case n := <-c: _ = n; default: }` | true
  ranged         | `for n := range c { _ = n }`                | true
  dropped        | `<-c`                                       | false
  in_parentheses | `(<-c)`                                     | false
  select_dropped | `select { case <-c: default: }`             | false
}

test "every receive changes its channel, and reads it unless the value is dropped" {
  receive = each(Receive.all)
  expect in_init(`var c = make(chan int)`, receive.code)
    == if receive.is_copy { "read c, read c[…], update c[…]" } else { "read c, update c[…]" }
}

test "each variable of an initializer gets its own value" {
  expect last_step(
    `var a, b int; func two() (x, y *int) { return &a, &b }; var q, r = two(); var _ = *r`
  ) == "read b, read r"
}

test "sharing a field's address shares all that its struct leads to" {
  types = `type T struct{ N int; Q *int }; var n *int; var t *T`
  expect in_init(
    types + `; func init() { x := &T{Q: new(int)}; n = &x.N; t = func() *T { return x }() }`,
    `*t.Q = 1`,
  ) == "read n.Q, read t, write *n.Q"
}

test "built-in functions read and write elements" {
  lists = `var s, t = []int{1}, make([]int, 1); var m = map[int]int{}`
  expect in_init(lists, `s = append(s, 1)`) == "update s"
  expect in_init(lists, `s = append(t, 1)`) == "read t, read t[…], write s"
  expect in_init(lists, `copy(s, t)`) == "read s, read t, read t[…], write s[…]"
  expect in_init(lists, `delete(m, len(s))`) == "read m, read s, write m[…]"
  expect in_init(lists, `_ = len(m)`) == "read m, read m[…]"
}

test "appending to a shortened slice overwrites the longer one's elements" {
  lists = `var a, b int; var s, t = []*int{&a}, []*int{&a}`
  expect in_init(lists, `_ = append(s[:0], nil)`) == "read s, read s[…], write s[…]"
  expect in_init(lists, `kept := s[:0]; kept = append(kept, &b); *s[0] = 1`)
    == "read s, read s[…], write a, write b, write s[…]"

  expect in_init(lists + `; func init() { t = s[:0] }`, `t = append(t, nil)`)
    == "update t, write s[…]"

  // These leave no room to append in.
  expect in_init(lists, `_ = append(s[:0:0], nil); _ = append(s[1:], nil)`) == "read s, read s[…]"
}

test "a value that's passed to panic comes out of recover" {
  types = `var a int; type E struct{}; func (E) Get() int { return a }; func fail() { panic(E{}) }`
  expect in_init(types, `defer func() { _ = *recover().(*int) }(); panic(&a)`) == "read a"
  expect in_init(types, `defer func() { recover().(interface{ Get() int }).Get() }(); fail()`)
    == "hidden read a"

  // One step's panic isn't another's.
  expect in_init(types + `; func init() { panic(&a) }`, `_ = *recover().(*int)`) == ""
}

test "pointers go into calls and come out of them" {
  functions = `var a, b int; func set(qs ...*int) { *qs[0] = 1 }; func two() (x, y *int) { y = &b; return &a, y }`
  expect in_init(functions, `set(&b)`) == "write b"
  expect in_init(functions, `_, y := two(); defer set(y)`) == "write b"
  expect in_init(functions, `go set(two())`) == "write a, write b"
}

test "a method gets its receiver, through embedded fields too" {
  types = `type In struct{ X, Y int }; func (i *In) Set() { i.X = 1 }; func (i In) Get() int { return i.X }; type Out struct{ *In }; var a In; var b = Out{&a}`
  expect in_init(types, `a.Set()`) == "write a.X"
  expect in_init(types, `b.Set()`) == "read b.In, write a.X"
  expect in_init(types, `b.Get()`) == "read a, read b.In"
}

test "two calls of one constructor make two objects" {
  expect last_step(
    "func fresh() *int \{ return new(int) }; var a, b *int\nfunc init() \{ a = fresh()\nb = fresh() }; func init() \{ *b = 1 }"
  ) == "read b, write *b"
}

const getters = """
  var a, b int
  type Getter interface\{ Get() int }
  type A struct\{}
  func (A) Get() int \{ return a }
  type B struct\{ q *int }
  func (x *B) Get() int \{ return *x.q }
  type Wrapped struct\{ Getter }
  var other Getter = A\{}
  """

test "an interface call leads to the type that's in the interface, and to no other" {
  expect in_init(getters, `Getter(A{}).Get()`) == "hidden read a"
  expect in_init(getters, `Getter(&A{}).Get()`) == "hidden read a"
  expect in_init(getters, `var g Getter = &B{&b}; g.Get()`) == "hidden read b"
  expect in_init(getters, `Getter(Wrapped{&B{&b}}).Get()`) == "hidden read b"
  expect in_init(getters, `other.Get()`) == "hidden read a, read other"
}

test "a method only gets the receivers that have it" {
  both = `; type C B; func (*C) Get() int { return 0 }`
  expect in_init(getters + both, `for _, g := range []Getter{&B{&b}, &C{&a}} { g.Get() }`)
    == "hidden read b"

  // These two values hold the same type, and only one of them is called by Get.
  values = `; func (x *B) Set() int { *x.q = 1; return 0 }`
  expect in_init(
    getters + values,
    `for _, f := range []func() int{(&B{&a}).Get, (&B{&b}).Set} { f() }`,
  ) == "read a, write b"
}

test "a value that fails an assertion isn't called with the wrong arguments" {
  other =
    `; type C struct{}; func (C) Get(n int) int { return b }; type D struct{}; func (D) Get() {}`
  expect in_init(getters + other, `for _, x := range []any{A{}, C{}, D{}, 1} { x.(Getter).Get() }`)
    == "hidden read a"
}

test "assertions and type switches keep what's in an interface" {
  expect in_init(getters, `any(A{}).(Getter).Get()`) == "hidden read a"
  expect in_init(getters, `if x, ok := any(&B{&b}).(*B); ok { *x.q = 1 }`) == "write b"
  expect in_init(getters, `switch x := any(&b).(type) { case *int: *x = 1; case *string: _ = *x }`)
    == "write b"
}

test "a function value is followed where it's called, and not where it's made" {
  expect in_init(getters, `_ = func() { a = 1 }; _ = A.Get`) == ""
  expect in_init(getters, `f := (&B{&b}).Get; f()`) == "read b"
  expect in_init(getters, `f := Getter(A{}).Get; f()`) == "hidden read a"
  expect in_init(getters, `(*B).Get(&B{&b}); Getter.Get(A{})`) == "hidden read a, read b"
  expect in_init(`var a int; func set() { a = 1 }; var fs = []func(){set}`, `fs[0]()`)
    == "read fs, read fs[…], write a"
  expect in_init(getters, `for q := range func(yield func(*int) bool) { yield(&a) } { *q = 1 }`)
    == "write a"
}

test "a captured variable is shared like any other" {
  counter = `var next = func() func() { n := 0; return func() { func() { n++ }() } }()`
  expect in_init(counter, `next()`) == "read next, update *next\{n}"
}

test "a generic function is followed for its type arguments" {
  get = getters
    + `; func get[G Getter](g G) int { return g.Get() }; func box[T any](x T) any { return x }`
  expect in_init(get, `get(A{})`) == "read a"
  expect in_init(get, `f := get[*B]; f(&B{&b})`) == "read b"
  expect in_init(get, `var f func(Getter) int = get; f(A{})`) == "hidden read a"
  expect in_init(get, `box(&B{&b}).(Getter).Get()`) == "hidden read b"

  cell = `var a int; type Cell[T any] struct{ V T }; func (c *Cell[U]) Set(v U) { c.V = v }; var c Cell[*int]`
  expect in_init(cell, `c.Set(&a); *c.V = 1`) == "read c.V, write a, write c.V"
  expect in_init(`var s = []int{1}; func zero[S ~[]E, E any](s S) { var e E; s[0] = e }`, `zero(s)`)
    == "read s, write s[…]"
  expect in_init(
    getters + `; func f[T Getter](x T) { type L struct{ v T }; L{x}.v.Get() }`,
    `f(A{})`,
  ) == "read a"
}

test "a pointer is followed through a generic function's own function type" {
  apply = `var a int; func apply[T any](f func(T), x T) { type F func(T); F(f)(x) }`
  expect in_init(apply, `apply(func(q *int) { _ = *q }, &a)`) == "read a"
}

// Each passes x through a type that's declared in the generic function, and returns it.
table LocalType | body: Str {
  field         | `type L struct{ v T }; return L{x}.v`
  pointer       | `type L *T; return *L(&x)`
  slice         | `type L []T; return append(L{}, x)[0]`
  array         | `type L [1]T; return L{x}[0]`
  entry         | `type L map[int]T; return L{0: x}[0]`
  key           | `type L map[T]int; m := L{}; m[x] = 1; for k := range m { return k }; return nil`
  literal_key   | `type L map[T]int; var k any; for k = range (L{x: 1}) {}; return k`
  channel       | `type L chan T; c := make(L, 1); c <- x; return <-c`
  parameter     | `type L func(T) any; return L(func(y T) any { return y })(x)`
  variadic      | `type L func(...T) any; return L(func(y ...T) any { return y[0] })(x)`
  returned      | `type L func() T; return L(func() T { return x })()`
  iterator      | `type L func(func(T) bool); var k any; for k = range L(func(f func(T) bool) { f(x) }) {}; return k`
}

test "every kind of type that a generic function declares keeps its pointers" {
  local = each(LocalType.all)
  pass = "var a int; func pass[T comparable](x T) any \{ {local.body} }"
  expect in_init(pass, `_ = *pass(&a).(*int)`) == "read a"
}

test "a field of a C struct is read and written" {
  expect in_init(`import "C"; var s C.S`, `_ = s.a`) == "read s"
  expect in_init(`import "C"; var s C.S`, `s.a = 4`) == "write s"
}

test "a variable of a C type stands for all its parts" {
  (declaration, name) = each((`var s C.S`, "s"), (`var t struct{ s, other C.S }`, "t.s"))
  place = each(`#`, `#.a`, `(#.a).b`, `#[0]`, `#.a[0].b`).replace("#", name)
  (statement, mode) = each(
    (`_ = #`, "read"),
    (`# = 1`, "write"),
    (`#++`, "update"),
    (`C.f(#)`, "read"),
    (`C.f(&#)`, "update"),
  )
  expect in_init("import \"C\"; {declaration}", statement.replace("#", place)) == "{mode} {name}"
}

test "cgo's own conversions only read" {
  call = each(`C.GoString(&s[0])`, `C.GoStringN(&s[0], 1)`)
  expect in_init(`import "C"; var s [4]C.char`, call) == "read s[…]"
}
