// The text of a list of accepted findings.
import system
import unicode

// Each part is one word, as it's written in the list.
pub type Entry =
  | early(variable: Text, first: Text, second: Text)
  | order(variable: Text, first: Text, second: Text)
  | any_order(variable: Text)

pub fn Entry.text(self) -> Text {
  match self {
    :early(variable, first, second) => "early {variable} {first} {second}"
    :order(variable, first, second) => "order {variable} {first} {second}"
    :any_order(variable) => "any-order {variable}"
  }
}

// `full_names` has the variable that each short name stands for.
pub fn Entry.in_full(self, full_names: Map<Text, Text>) -> Entry {
  claim match (self, result) {
    (:early(written, a, b), :early(meant, c, d)) | (:order(written, a, b), :order(meant, c, d)) =>
      means(full_names, written, meant) and a == c and b == d
    (:any_order(written), :any_order(meant)) => means(full_names, written, meant)
    else => false
  }

  match self {
    :early(variable, first, second) => :early(full_names.get(variable) else variable, first, second)
    :order(variable, first, second) => :order(full_names.get(variable) else variable, first, second)
    :any_order(variable) => :any_order(full_names.get(variable) else variable)
  }
}

spec fn means(full_names: Map<Text, Text>, written: Text, meant: Text) -> Bool {
  if full_names.has(written) { full_names.get(written) == meant } else { meant == written }
}

pub data Line { number: Int, entry: Entry }

pub table Mistake | message: Str {
  unknown_kind    | "an entry has to begin with early, order or any-order"
  not_two_steps   | "this entry takes a variable and two steps"
  not_one_word    | "this entry takes just a variable"
  no_colon        | "a step needs a colon, as in a.go:init"
}

pub data BadLine { number: Int, mistake: Mistake }

// Returns the lines that have an entry, or fails with the first that's wrong.
pub fn parse(list: Str) -> List<Line> {
  var lines = List<Line>()
  for at, line in list.lines() {
    words = unicode.words(line)
    end = words.find_where(word => word.starts_with("#")) else words.size
    if end == 0 { continue }
    entry = entry_of(words[..end]) catch mistake { fail BadLine { number: at + 1, mistake } }
    lines.push(Line { number: at + 1, entry })
  }

  lines
}

fn entry_of(words: [Str]) -> Entry {
  match words {
    ["early" | "order", _, first, second] if not (first.has(':') and second.has(':')) =>
      fail Mistake.no_colon
    ["early", variable, first, second] => :early(variable, first, second)
    ["order", variable, first, second] => :order(variable, first, second)
    ["any-order", variable] => :any_order(variable)
    ["early" | "order", ..] => fail Mistake.not_two_steps
    ["any-order", ..] => fail Mistake.not_one_word
    else => fail Mistake.unknown_kind
  }
}

// `name` is the timeline's, such as "init" or "low, high".
pub fn step_word(file: Str, name: Str) -> Text {
  "{as_word(file.replace("%", "%25"))}:{name.replace(", ", ",")}"
}

// Escapes whatever would split a word, start a comment or control the terminal.
pub fn as_word(name: Str) -> Text {
  var word = ""
  for char in name.chars {
    if char.is_space() or char.is_unsafe_to_print() or (char == '#' and word.is_empty()) {
      word.add(system.raw_name_bytes("{char}").percent_encode())
    } else {
      word.push_char(char)
    }
  }

  word
}
