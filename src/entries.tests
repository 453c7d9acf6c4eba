import system

test "comments and lines with no entry are skipped, but counted" {
  list = "\u{feff}# Checked.\r\n\r\n  early\tp.v  a.go:init b.go:x,y # why\r\n \nany-order p.a#b #c"
  expect parse(list) == [
    Line { number: 3, entry: :early("p.v", "a.go:init", "b.go:x,y") },
    Line { number: 5, entry: :any_order("p.a#b") },
  ]
}

table Wrong      | line: Str                        | mistake: Mistake {
  unknown        | "late p.v a.go:init b.go:init"   | :unknown_kind
  capital        | "Early p.v a.go:init b.go:init"  | :unknown_kind
  underscore     | "any_order p.v"                  | :unknown_kind
  alone          | "early"                          | :not_two_steps
  one_step       | "order p.v a.go:init"            | :not_two_steps
  three_steps    | "early p.v a.go:x b.go:y c.go:z" | :not_two_steps
  commented_step | "order p.v a.go:init #b.go:init" | :not_two_steps
  no_variable    | "any-order # p.v"                | :not_one_word
  with_steps     | "any-order p.v a.go:init b.go:x" | :not_one_word
  first_bare     | "early p.v a.go b.go:init"       | :no_colon
  second_bare    | "order p.v a.go:init init"       | :no_colon
}

test "the first line that's wrong is refused" {
  wrong = each(Wrong.all)
  expect parse("any-order p.v\n\n{wrong.line}\nwrong too\n") fails BadLine {
    number: 3,
    mistake: wrong.mistake,
  }
}

table Gap  | code: Str {
  space    | " "
  several  | " \t "
  vertical | "\u{b}"
  no_break | "\u{a0}"
  wide     | "\u{3000}"
}

table Sample | code: Str {
  blank      | ""
  early      | "early example.com/app.v a%20b.go:init c/d.go:low,high"
  order      | "order é.v a:b.go:_ c#.go:init"
  any_order  | "any-order app.v"
}

data Written { sample: Sample, gap: Gap, has_comment: Bool }

test "an entry reads the same, however it's spaced and commented" (all: List<Written>) {
  var list = "", expected = List<(Int, Text)>()
  for at, written in all {
    comment = if written.has_comment { "#early # p.v" } else { "" }
    list.add(" {written.sample.code} {comment}\n".replace(" ", written.gap.code))
    if written.sample != :blank { expected.push((at + 1, "{written.sample.code}")) }
  }

  expect parse(list).map(line => (line.number, line.entry.text())) == expected
}

expect step_word("config/load.go", "init") == "config/load.go:init"
expect step_word("a, b.go", "low, high") == "a,%20b.go:low,high"
expect step_word("a%20\t\u{1b}\u{7f}.go", "_") == "a%2520%09%1B%7F.go:_"
expect step_word("é\u{a0}\u{85}\u{202e}.go", "é") == "é%C2%A0%C2%85%E2%80%AE.go:é"
expect step_word("#a#/#b.go", "init") == "%23a#/#b.go:init"
expect step_word(system.decode_file_name([0xff, '.', 'g', 'o']), "init") == "%FF.go:init"

test "any file's name makes one word, which gives back its bytes" (text: Text, raw: List<u8>) {
  bytes = concat([each("", "#"), text, raw, ".go"])
  step = step_word(system.decode_file_name(bytes), "a, b")
  entry = Entry.order(as_word("{text}.v"), step, step)
  expect parse(entry.text()) == [Line { number: 1, entry }]
  expect step.bytes.percent_decode() == concat([bytes, ":a,b"])
}
