import ./golang { Golang, Source, SourceFile }

// Returns what the last step of a package does, in alphabetical order and without "p.".
fn last_step(declarations: Str) -> Text {
  file = SourceFile { name: "p.go", contents: copy "package p\n{declarations}".bytes }
  program = Golang.analyze([Source { path: "p", origin: :own, files: [file], imports: Map() }])
  all = trace(program.code, timeline.steps(program.packages))
  acts =
    all[all.size - 1].accesses.map((act, access) => "{act.mode} {access.name.replace("p.", "")}")
  Set.of(acts).keys().sorted().join(", ")
}

test "an initializer reads just the parts that it names" {
  expect last_step(`var a struct{ X, Y int }; var b = -a.X + 1`) == "read a.X, write b"
  expect last_step(`var a [2]struct{ X int }; var i int; var _ = a[i].X`) == "read a[…].X, read i"
  expect last_step(`type In struct{ X int }; var a struct{ In }; var _ = a.X`) == "read a.In.X"
  expect last_step(`var a = []byte("x"); var _ = string(a)`) == "read a, read a[…]"
}

test "taking an address or a constant size reads nothing" {
  expect last_step(`var a [2]int; var _ = []any{&a[0], a[:], len(a)}`) == ""
}

test "a pointer leads to what an earlier step put in it" {
  expect last_step(`var a int; var q = &a; var _ = *q`) == "read a, read q"
  expect last_step(`var a, b int; var s = struct{ A, B *int }{B: &b, A: &a}; var _ = *s.B`)
    == "read b, read s.B"

  expect last_step(
    `type T struct{ X int }; var m = map[int]*T{1: {}}; var _, _ = m[1].X, 0; var _ = *m[1]`
  ) == "read *m[…], read m, read m[…]"
}

test "copying a map doesn't read its entries" {
  expect last_step(`var m = map[int]int{}; var n = m`) == "read m, write n"
}

test "a place overlaps its parts, but not their neighbors or another object" {
  whole = Place { object: 1, path: [] }
  field = Place { object: 1, path: [4] }
  expect whole.overlaps(field) and field.overlaps(whole) and field.overlaps(field)
  expect not field.overlaps(Place { object: 1, path: [5, 4] })
  expect not field.overlaps(Place { object: 2, path: [4] })
}
