// Draws programs and lists, and compares what's accepted with a slow model of the rules.
import random
import server/scenarios { CommandResult }
import ./helpers { explain, section }

table Touch | code: Str                     | copies: Bool | writes: Bool {
  read      | `_ = PLACE`                   | true         | false
  write     | `PLACE = 1`                   | false        | true
  add       | `PLACE++`                     | false        | true
  fill_in   | `if PLACE == 0 { PLACE = 1 }` | true         | true
}

table Place | variable: Str | code: Str {
  v_x       | "V"           | "lib.V.X"
  v_y       | "V"           | "lib.V.Y"
  w         | "W"           | "lib.W"
}

const file_names: List<Str> = ["a.go", "b.go", "c.go"]

data Step { file: Int, name: Text, touches: Map<Place, Touch> }

fn Step.word(self) -> Text { "{file_names[@file]}:{@name}" }

fn Step.is_init(self) -> Bool { @name == "init" }

fn Step.writes(self, variable: Str) -> Bool {
  @touches.any((place, touch) => place.variable == variable and touch.writes)
}

// Returns the steps in the order that they run. None waits for another.
fn draw_steps(edit rng: random.Rng) -> List<Step> {
  steps = List.filled_by(2 + rng.below(6), at => {
    var touches = Map<Place, Touch>()
    for _ in 0..=rng.below(3) { touches[Place.all[rng.below(3)]] = Touch.all[rng.below(4)] }
    Step { file: rng.below(3), name: if rng.below(2) == 0 { "init" } else { "s{at}" }, touches }
  })

  steps.sorted_by(step => (step.is_init(), step.file))
}

// `padding` goes before each step.
fn run(steps: [Step], options: Str, list: Str = "", padding: Str = "") -> CommandResult {
  var texts: List<Text> = List.filled(3, "package p; import \"m/lib\"; type _ lib.T\n")
  for step in steps {
    body = step.touches.map((place, touch) => touch.code.replace("PLACE", place.code)).join("; ")
    texts[step.file].add(padding)
    texts[step.file].add(
      if step.is_init() {
        "func init() \{ {body} }\n"
      } else {
        "var {step.name} = func() int \{ {body}; return 0 }()\n"
      }
    )
  }

  var files: List<(Str, Str)> = [
    ("go.mod", "module m"),
    ("lib/lib.go", `package lib; type T struct{ X, Y int }; var V T; var W int`),
    ("/list", list),
  ]

  for at, text in texts { files.push((file_names[at], text)) }
  explain(files, "{options} app")
}

data Finding { is_early: Bool, place: Place, first: Int, second: Int }

fn findings_in(steps: [Step]) -> List<Finding> {
  var all = List<Finding>()
  for first, a in steps {
    for second in first + 1..steps.size {
      b = steps[second]
      for place, one in a.touches {
        other = b.touches.get(place) else continue
        if other.writes and (one.copies or (one == :add and other != :add)) {
          all.push(Finding { is_early: true, place, first, second })
        }

        if (one.writes or other.writes) and a.is_init() == b.is_init() and a.file != b.file {
          all.push(Finding { is_early: false, place, first, second })
        }
      }
    }
  }

  all
}

fn Finding.entry(self, steps: [Step]) -> Text {
  kind = if @is_early { "early" } else { "order" }
  "{kind} m/lib.{@place.variable} {steps[@first].word()} {steps[@second].word()}"
}

fn Finding.is_accepted_by(self, entry: Str, steps: [Step]) -> Bool {
  variable = @place.variable
  entry == @entry(steps)
    or (not @is_early
      and entry == "any-order m/lib.{variable}"
      and steps[@first].writes(variable)
      and steps[@second].writes(variable))
}

// The list has some of the findings, and some entries that are drawn blindly.
fn draw_list(edit rng: random.Rng, steps: [Step]) -> List<Text> {
  share = rng.below(5)
  var list = findings_in(steps).filter(_ => rng.below(4) < share).map(found => found.entry(steps))
  for _ in 0..rng.below(8) {
    place = Place.all[rng.below(3)]
    (first, second) = (rng.below(steps.size), rng.below(steps.size))
    guess = Finding { is_early: rng.below(2) == 0, place, first, second }
    list.push(
      if rng.below(4) == 0 { "any-order m/lib.{place.variable}" } else { guess.entry(steps) }
    )
  }

  rng.shuffle(edit list)
  list
}

// Returns what a section of the report shows.
fn shown_in(report: Str, heading: Str) -> List<Finding> {
  events = section(report, heading).filter(line => line.starts_with("    step "))
  numbers = events.filter_map(line => line.trim_prefix("    step ").cut(',').0.to_int())
  List.filled_by(events.size / 2, at => Finding {
    is_early: heading == "Early reads",
    place: Place.all.first_where(place => events[2 * at].contains("{place.code} at"))
      else panic("each event names a place"),
    first: numbers[2 * at] - 1,
    second: numbers[2 * at + 1] - 1,
  })
}

// A rename shows one pair for each of these.
fn Finding.group(self, steps: [Step]) -> Text {
  "{steps[@first].file} {steps[@second].file} {@place.variable}"
}

fn expect_as_model(seed: u64) {
  var rng = random.new(seed)
  steps = draw_steps(edit rng)
  list = draw_list(edit rng, steps)
  all = findings_in(steps)
  left = all.filter(found => not list.any(entry => found.is_accepted_by(entry, steps)))
  exit_code: u8 = if left.is_empty() { 0 } else { 1 }

  outcome = run(steps, "--accept list", list.join("\n"))
  expect outcome.exit_code == exit_code
  expect section(outcome.stdout, "Timeline") == section(run(steps, "").stdout, "Timeline")

  early = left.filter(found => found.is_early)
  firsts = early.filter(
    found => not early.any(
      other => other.second < found.second and Finding { ..other, second: found.second } == found
    )
  )
  shown = shown_in(outcome.stdout, "Early reads")
  expect shown.size == firsts.size and Set.of(shown) == Set.of(firsts)

  pairs = shown_in(outcome.stdout, "Files whose names decide the outcome")
  groups = Set.of(left.filter(found => not found.is_early).map(found => found.group(steps)))
  expect pairs.all(pair => left.has(pair))
  expect pairs.map(pair => pair.group(steps)).sorted() == groups.keys().sorted()

  var unused = List<Text>()
  for at, entry in list {
    if not all.any(found => found.is_accepted_by(entry, steps)) {
      unused.push("  line {at + 1}: {entry}")
    }
  }

  if unused.is_empty() { unused.push("  none") }
  expect section(outcome.stdout, "Entries that accept nothing") == unused

  missing = Set.of(left.map(found => "{found.entry(steps)}\n")).keys().sorted().join("")
  expect run(steps, "--accept list --suggest", list.join("\n"))
    == CommandResult { exit_code, stdout: missing }

  // With those added, it all stays accepted when every line and step gets another number.
  for padding in ["", "\nvar _ = 1\nfunc init() \{}\n"] {
    expect run(steps, "--accept list", "{list.join("\n")}\n{missing}", padding).exit_code == 0
  }
}

test "a list hides just what it names, and --suggest gives the rest" (seed: u64) with scenarios {
  set_time_limit(120s)
  expect_as_model(seed)
}

test "the model agrees on a fixed set of lists too" with scenarios {
  set_time_limit(120s)
  expect_as_model(u64(each(0..100)))
}
