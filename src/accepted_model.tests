// Draws programs and lists, and compares what's accepted with a slow model of the rules.
import random
import server/scenarios { CommandResult }
import ./helpers { explain, section }

table Touch | code: Str                     | copies: Bool | writes: Bool {
  read      | `_ = PLACE`                   | true         | false
  write     | `PLACE = 1`                   | false        | true
  add       | `PLACE++`                     | false        | true
  fill_in   | `if PLACE == 0 { PLACE = 1 }` | true         | true
}

// The package m/twin is named lib too.
table Place | variable: Str | short: Str | part: Str | code: Str {
  v_x       | "m/lib.V"     | "lib.V"    | ".X"      | "lib.V.X"
  v_y       | "m/lib.V"     | "lib.V"    | ".Y"      | "lib.V.Y"
  w         | "m/lib.W"     | "lib.W"    | ""        | "lib.W"
  twin_w    | "m/twin.W"    | "lib.W"    | ""        | "twin.W"
}

// Its short name is no use if the steps touch another variable that has it.
fn Place.names(self, steps: [Step]) -> List<Text> {
  is_shared = steps.any(
    step => step.touches.any((other, _) => other.short == @short and other.variable != @variable)
  )

  if is_shared { [@variable] } else { [@variable, @short] }
}

const file_names: List<Str> = ["a.go", "b.go", "c.go"]

data Step { file: Int, name: Text, touches: Map<Place, Touch> }

fn Step.word(self) -> Text { "{file_names[@file]}:{@name}" }

fn Step.is_init(self) -> Bool { @name == "init" }

fn Step.writes(self, variable: Str) -> Bool {
  @touches.any((place, touch) => place.variable == variable and touch.writes)
}

// Returns the steps in the order that they run. None waits for another.
fn draw_steps(edit rng: random.Rng) -> List<Step> {
  places = Place.all[..3 + rng.below(2)]
  steps = List.filled_by(2 + rng.below(6), at => {
    var touches = Map<Place, Touch>()
    for _ in 0..=rng.below(3) {
      touches[places[rng.below(places.size)]] = Touch.all[rng.below(4)]
    }

    Step { file: rng.below(3), name: if rng.below(2) == 0 { "init" } else { "s{at}" }, touches }
  })

  steps.sorted_by(step => (step.is_init(), step.file))
}

// `padding` goes before each step.
fn run(steps: [Step], options: Str, list: Str = "", padding: Str = "") -> CommandResult {
  header = `package p; import ("m/lib"; twin "m/twin"); type _ lib.T; type _ twin.T`
  var texts: List<Text> = List.filled(3, "{header}\n")
  for step in steps {
    body = step.touches.map((place, touch) => touch.code.replace("PLACE", place.code)).join("; ")
    texts[step.file].add(padding)
    texts[step.file].add(
      if step.is_init() {
        "func init() \{ {body} }\n"
      } else {
        "var {step.name} = func() int \{ {body}; return 0 }()\n"
      }
    )
  }

  var files: List<(Str, Str)> = [
    ("go.mod", "module m"),
    ("lib/lib.go", `package lib; type T struct{ X, Y int }; var V T; var W int`),
    ("twin/lib.go", `package lib; type T int; var W int`),
    ("/list", list),
  ]

  for at, text in texts { files.push((file_names[at], text)) }
  explain(files, "{options} app")
}

data Finding { is_early: Bool, place: Place, first: Int, second: Int }

fn findings_in(steps: [Step]) -> List<Finding> {
  var all = List<Finding>()
  for first, a in steps {
    for second in first + 1..steps.size {
      b = steps[second]
      for place, one in a.touches {
        other = b.touches.get(place) else continue
        if other.writes and (one.copies or (one == :add and other != :add)) {
          all.push(Finding { is_early: true, place, first, second })
        }

        if (one.writes or other.writes) and a.is_init() == b.is_init() and a.file != b.file {
          all.push(Finding { is_early: false, place, first, second })
        }
      }
    }
  }

  all
}

fn Finding.entry(self, name: Str, steps: [Step]) -> Text {
  kind = if @is_early { "early" } else { "order" }
  "{kind} {name} {steps[@first].word()} {steps[@second].word()}"
}

fn Finding.is_accepted_by(self, entry: Str, steps: [Step]) -> Bool {
  variable = @place.variable
  @place.names(steps).any(
    name => entry == @entry(name, steps)
      or (not @is_early
        and entry == "any-order {name}"
        and steps[@first].writes(variable)
        and steps[@second].writes(variable))
  )
}

fn draw_name(edit rng: random.Rng, place: Place) -> Text {
  if rng.below(2) == 0 { place.short } else { place.variable }
}

// The list has some of the findings, and some entries that are drawn blindly.
fn draw_list(edit rng: random.Rng, steps: [Step]) -> List<Text> {
  share = rng.below(5)
  chosen = findings_in(steps).filter(_ => rng.below(4) < share)
  var list = chosen.map(found => found.entry(draw_name(edit rng, found.place), steps))
  for _ in 0..rng.below(8) {
    place = Place.all[rng.below(4)]
    name = draw_name(edit rng, place)
    (first, second) = (rng.below(steps.size), rng.below(steps.size))
    guess = Finding { is_early: rng.below(2) == 0, place, first, second }
    list.push(if rng.below(4) == 0 { "any-order {name}" } else { guess.entry(name, steps) })
  }

  rng.shuffle(edit list)
  list
}

// Returns what a section of the report shows.
fn shown_in(report: Str, heading: Str, steps: [Step]) -> List<Finding> {
  events = section(report, heading).filter(line => line.starts_with("    step "))
  numbers = events.filter_map(line => line.trim_prefix("    step ").cut(',').0.to_int())
  List.filled_by(events.size / 2, at => Finding {
    is_early: heading == "Early reads",
    place: Place.all.first_where(
      place => place.names(steps).any(name => events[2 * at].contains(" {name}{place.part} at"))
    ) else panic("each event names a place"),
    first: numbers[2 * at] - 1,
    second: numbers[2 * at + 1] - 1,
  })
}

// A rename shows one pair for each of these.
fn Finding.group(self, steps: [Step]) -> Text {
  "{steps[@first].file} {steps[@second].file} {@place.variable}"
}

fn expect_as_model(seed: u64) {
  var rng = random.new(seed)
  steps = draw_steps(edit rng)
  list = draw_list(edit rng, steps)
  all = findings_in(steps)
  left = all.filter(found => not list.any(entry => found.is_accepted_by(entry, steps)))
  exit_code: u8 = if left.is_empty() { 0 } else { 1 }

  outcome = run(steps, "--accept list", list.join("\n"))
  expect outcome.exit_code == exit_code
  expect section(outcome.stdout, "Timeline") == section(run(steps, "").stdout, "Timeline")

  early = left.filter(found => found.is_early)
  firsts = early.filter(
    found => not early.any(
      other => other.second < found.second and Finding { ..other, second: found.second } == found
    )
  )
  shown = shown_in(outcome.stdout, "Early reads", steps)
  expect shown.size == firsts.size and Set.of(shown) == Set.of(firsts)

  pairs = shown_in(outcome.stdout, "Files whose names decide the outcome", steps)
  groups = Set.of(left.filter(found => not found.is_early).map(found => found.group(steps)))
  expect pairs.all(pair => left.has(pair))
  expect pairs.map(pair => pair.group(steps)).sorted() == groups.keys().sorted()

  var unused = List<Text>()
  for at, entry in list {
    if not all.any(found => found.is_accepted_by(entry, steps)) {
      unused.push("  line {at + 1}: {entry}")
    }
  }

  if unused.is_empty() { unused.push("  none") }
  expect section(outcome.stdout, "Entries that accept nothing") == unused

  lines = left.map(found => "{found.entry(found.place.variable, steps)}\n")
  missing = Set.of(lines).keys().sorted().join("")
  expect run(steps, "--accept list --suggest", list.join("\n"))
    == CommandResult { exit_code, stdout: missing }

  // With those added, it all stays accepted when every line and step gets another number.
  for padding in ["", "\nvar _ = 1\nfunc init() \{}\n"] {
    expect run(steps, "--accept list", "{list.join("\n")}\n{missing}", padding).exit_code == 0
  }
}

test "a list hides just what it names, and --suggest gives the rest" (seed: u64) with scenarios {
  set_time_limit(120s)
  expect_as_model(seed)
}

test "the model agrees on a fixed set of lists too" with scenarios {
  set_time_limit(120s)
  expect_as_model(u64(each(0..100)))
}
