// Gathers the results, and puts them into words.
part wording

import printf
import ./checklist { Checklist, Finding }
import ./code { Site, VariableId }
import ./early { EarlyRead }
import ./effects { Access, Effects }
import ./entries { Entry, Line }
import ./events { Event }
import ./labels
import ./program { Program }
import ./renames { FilePair }
import ./replay { Rename }
import ./routes { Route }
import ./timeline { Step }
import ./uses { Use, variables_used }

pub data Explanation {
  program: Program,
  steps: List<Step>,
  effects: List<Effects>,
  early_reads: List<EarlyRead>,
  file_pairs: List<FilePair>,  // including those that are accepted
  list: List<Line>?,           // if --accept gave one
  checklist: Checklist,
  labels: List<Text>,  // how each variable is printed
}

pub fn explain(take program: Program, take list: List<Line>?) -> Explanation {
  claim identical(result.program, old program)
  claim result.steps == timeline.steps(result.program.packages)
  claim identical(result.effects, effects.trace(result.program.code, result.steps))
  claim result.list == old list
  claim result.checklist.is_made_of(old list else [], result.program, result.steps, result.effects)
  claim early.are_right(result.effects, result.checklist, result.early_reads)
  claim renames.are_right(result.program, result.steps, result.effects, result.file_pairs)
  claim labels.tell_apart(
    result.labels,
    result.program.code.variables,
    printed_variables(result.steps, result.effects, result.early_reads, result.file_pairs),
  )

  steps = timeline.steps(program.packages)
  traced = effects.trace(program.code, steps)
  checklist = Checklist(list else [], program, steps, traced)
  early_reads = early.early_reads(traced, checklist)
  file_pairs = renames.file_pairs(program, steps, traced)
  chosen =
    labels.choose(program.code.variables, printed_variables(steps, traced, early_reads, file_pairs))
  Explanation {
    program,
    steps,
    effects: traced,
    early_reads,
    file_pairs,
    list,
    checklist,
    labels: chosen,
  }
}

// Returns the variables that this report prints, other than in the titles of steps. Labels go by
// these, so a namesake that isn't printed gives no variable its path. Unlike
// `uses.reportable_variables`, they leave out one that only an accepted early read would name.
fn printed_variables(
  steps: [Step],
  traced: [Effects],
  early_reads: [EarlyRead],
  file_pairs: [FilePair],
) -> Set<VariableId> {
  var printed = uses.in_timeline(steps, traced)

  // The two events of a finding are about one object, and so about one variable.
  for found in early_reads { printed.add(access_in(traced, found.read).variable) }
  for pair in file_pairs {
    printed.add(access_in(traced, pair.conflict.earlier).variable)
  }

  printed
}

pub fn Explanation.has_findings(self) -> Bool {
  claim result == not @is_clean()

  not (@early_reads.is_empty() and @file_pairs.all(pair => @checklist.accepts(@finding(pair))))
}

// An entry says nothing of the rename, which may change when files are added.
fn Explanation.finding(self, pair: FilePair) -> Finding {
  claim result == @finding_of(pair)

  Finding {
    kind: :order,
    variable: @access(pair.conflict.earlier).variable,
    first: pair.conflict.earlier.step,
    second: pair.conflict.later.step,
  }
}

pub fn Explanation.suggestions(self) -> Text {
  @missing_entries().map(entry => "{entry.text()}\n").sorted().join("")
}

// Returns an entry for each finding that isn't accepted, whether or not the report would show it.
fn Explanation.missing_entries(self) -> Set<Entry> {
  claim every entry in result { not @checklist.entries.has(entry) }
  claim every entry in result {
    early.is_for_open_read(@effects, @checklist, entry) or any pair in @file_pairs {
      @checklist.is_just_for(entry, @finding_of(pair)) and not @is_accepted(pair)
    }
  }

  claim every read: Event { early.is_entered(@effects, @checklist, :open, result, read) }
  claim every pair in @file_pairs {
    @is_accepted(pair) or any entry in result { @checklist.is_just_for(entry, @finding_of(pair)) }
  }

  var missing = early.entries_with(:open, @effects, @checklist)
  for pair in @file_pairs {
    finding = @finding(pair)
    if not @checklist.accepts(finding) { missing.add(@checklist.entry_for(finding)) }
  }

  missing
}

pub fn Explanation.text(self) -> Text {
  claim result.bytes == @lines().flat_map(line => printf.replace_control_chars(line).bytes + ['\n'])

  // Names come from other people's files, and mustn't be able to control the terminal.
  claim every byte in result.bytes { byte == '\n' or (byte >= ' ' and byte != 127) }

  var text = ""
  for line in @lines() { text.add(printf.replace_control_chars(line) + "\n") }
  text
}

fn Explanation.lines(self) -> List<Text> {
  claim result
    == @timeline()
      + ["", "Early reads"]
      + (if @early_reads.is_empty() { ["  none"] } else { @early_lines() })
      + ["", "Files whose names decide the outcome"]
      + (if @accepts_all_pairs() { ["  none"] } else { @pair_lines() })
      + (if @list is some(list) {
        ["", "Entries that accept nothing"]
          + (if @unused_lines(list).is_empty() { ["  none"] } else { @unused_lines(list) })
      } else {
        []
      })

  @timeline()
    + section("Early reads", @early_lines())
    + section("Files whose names decide the outcome", @pair_lines())
    + (if @list is some(list) {
      section("Entries that accept nothing", @unused_lines(list))
    } else {
      []
    })
}

fn section(heading: Str, take lines: List<Text>) -> List<Text> {
  if lines.is_empty() { lines.push("  none") }
  ["", "{heading}"] + lines
}

fn Explanation.timeline(self) -> List<Text> {
  // Apart from what each step reads and writes, it's the steps in order, under their packages.
  claim if @steps.size > 0 { outline(result) == @outline_of(@steps.size) }

  var lines: List<Text> = ["Timeline"]
  if @steps.is_empty() { lines.push("  nothing runs at startup") }
  for at, step in @steps {
    invariant if @steps.size > 0 { outline(lines) == @outline_of(at) }

    if at == 0 or @steps[at - 1].package != step.package {
      lines.push("  package {@program.packages[step.package].path}")
    }

    lines.push("    {at + 1}. {@title(step)}")
    lines.append(@use_lines(at))
  }

  lines
}

fn Explanation.use_lines(self, step: Size) -> List<Text> {
  claim every line in result { is_detail(line) }

  var lines = List<Text>()
  for use in Use.all {
    names = variables_used(@steps[step], @effects[step], use).map(id => @labels[id]).sorted()
    if not names.is_empty() { lines.push("         {use.label} {names.join(", ")}") }
  }

  lines
}

fn Explanation.early_lines(self) -> List<Text> {
  claim @tells_early_reads(result, @early_reads.size)

  var lines = List<Text>()
  for found in @early_reads {
    lines.push("  {@name(@access(found.read))}")
    lines.push(@event_by(found.read, found.routes.to_read))
    lines.push(@event_by(found.write, found.routes.to_write))
  }

  lines
}

// Each rename gets one conflict for each variable, out of all those that aren't accepted.
fn Explanation.shown_pairs(self) -> List<FilePair> {
  claim every shown in result { @file_pairs.has(shown) and not @is_accepted(shown) }
  claim every pair in @file_pairs {
    @is_accepted(pair) or any shown in result { @are_alike(shown, pair) }
  }

  var firsts = Map<(Rename, VariableId), FilePair>()
  for at, pair in @file_pairs {
    invariant every (rename, variable), first in firsts {
      @file_pairs.has(first)
        and not @is_accepted(first)
        and first.rename == rename
        and @access_of(first.conflict.earlier)?.variable == variable
    }

    invariant every done in @file_pairs[..at] {
      @access_of(done.conflict.earlier) is some(access)
        and (@is_accepted(done) or firsts.has((done.rename, access.variable)))
    }

    key = (pair.rename, @access(pair.conflict.earlier).variable)
    if not (firsts.has(key) or @checklist.accepts(@finding(pair))) { firsts[key] = pair }
  }

  firsts.values().sorted_by(pair => (pair.rename.file, pair.rename.past))
}

fn Explanation.pair_lines(self) -> List<Text> {
  claim @tells_pairs(result, @shown_pairs())
  claim result.is_empty() == @accepts_all_pairs()

  var lines = List<Text>()
  pairs = @shown_pairs()
  for at, pair in pairs {
    if at == 0 or pairs[at - 1].rename != pair.rename { lines.push(@rename(pair.rename)) }
    lines.append([@event(pair.conflict.earlier), @event(pair.conflict.later)])
  }

  lines
}

fn Explanation.rename(self, rename: Rename) -> Text {
  claim result.bytes == @heading_of(rename)

  file = @program.files[rename.file].name
  past = @program.files[rename.past].name
  side = if rename.file < rename.past { "after" } else { "before" }
  "  {file} and {past}: if {file} sorted just {side} {past}, these order-sensitive steps would swap"
}

fn Explanation.unused_lines(self, list: [Line]) -> List<Text> {
  @unused(list).map(line => "  line {line.number}: {line.entry.text()}")
}

fn Explanation.unused(self, list: [Line]) -> List<Line> {
  claim every line in result { list.has(line) and not @accepts_something(line.entry) }

  used = @used_entries()
  list.filter(line => not used.has(line.entry.in_full(@checklist.full_names)))
}

// An entry that's left out is one that the user will delete, so no finding may depend on it.
fn Explanation.used_entries(self) -> Set<Entry> {
  claim every read: Event {
    early.is_entered(@effects, @checklist, :accepted, result, read)
  }

  claim every pair in @file_pairs {
    every entry in @checklist.entries {
      if @checklist.names(entry, @finding_of(pair)) { result.has(entry) }
    }
  }

  var used = early.entries_with(:accepted, @effects, @checklist)
  for pair in @file_pairs {
    used.extend(
      @checklist.entries_for(@finding(pair)).filter(entry => @checklist.entries.has(entry))
    )
  }

  used
}

fn access_in(traced: [Effects], event: Event) -> read Access {
  traced[event.step].accesses.get(event.act) else panic("a finding's events all happen")
}

fn Explanation.access(self, event: Event) -> read Access { access_in(@effects, event) }

fn Explanation.name(self, access: Access) -> Text {
  claim result.bytes == @place_of(access)

  access.name.around(@labels[access.variable])
}

fn Explanation.event(self, event: Event) -> Text {
  claim @tells(result, event)

  @event_by(event, routes.first(@effects[event.step], event.act))
}

fn Explanation.event_by(self, event: Event, route: Route) -> Text {
  claim @tells(result, event)

  access = @access(event)
  var line = "    step {event.step + 1}, {@title(@steps[event.step])}, "
  line.add("{event.act.mode.name}s {@name(access)} at {@position(event.act.site)}")
  calls = route.map(frame => @effects[event.step].frames[frame])
  names = calls.filter_map(call => @program.code.functions[try call.function].name)
  if not names.is_empty() { line.add(", in {names.join(" > ")}") }
  if calls.filter_map(call => call.interface_call).first() is some(site) {
    line.add(", behind the interface call at {@position(site)}")
  }

  line
}

fn Explanation.title(self, step: Step) -> Text {
  claim result.bytes == @title_of(step)

  keyword = match step.kind {
    :initializer => "var"
    :init_function => "func"
  }

  "{keyword} {step.routine.name} ({@position(step.routine.site)})"
}

fn Explanation.position(self, site: Site) -> Text { "{@program.files[site.file].name}:{site.line}" }
