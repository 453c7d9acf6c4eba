// What the report's lines have to say. Only claims use this.
part of report

import ./go_order

spec fn is_detail(line: Text) -> Bool {
  line.size > 4 and line[4] == ' ' and line[0] == ' ' and line[2] == ' '
}

spec fn outline(lines: [Text]) -> [[u8]] {
  lines.filter(line => not is_detail(line)).map(line => line.bytes)
}

// The heading and the first `count` steps, with a line wherever a package begins.
spec fn Explanation.outline_of(self, count: Int) -> [[u8]] {
  some(step) = @steps.get(count - 1) else return ["Timeline".bytes]
  numbered = "    ".bytes + signed_decimal(count) + ". ".bytes + @title_of(step)
  if @steps.get(count - 2)?.package == step.package { return @outline_of(count - 1) + [numbered] }
  path = @program.packages.get(step.package)?.path else ""
  @outline_of(count - 1) + ["  package ".bytes + path.bytes, numbered]
}

spec fn Explanation.title_of(self, step: Step) -> [u8] {
  keyword = if step.kind == :initializer { "var " } else { "func " }
  keyword.bytes + step.routine.name.bytes + " (".bytes + @position_of(step.routine.site) + ")".bytes
}

spec fn Explanation.position_of(self, site: Site) -> [u8] {
  @name_of(site.file) + ":".bytes + signed_decimal(site.line)
}

spec fn Explanation.name_of(self, file: Int) -> [u8] {
  if @program.files.get(file) is some(found) { found.name.bytes } else { [] }
}

// Every part of a variable is named by that variable's one label.
spec fn Explanation.place_of(self, access: Access) -> [u8] {
  label = @labels.get(access.variable) else ""
  access.name.before.bytes + label.bytes + access.name.after.bytes
}

// The lines are the first `count` early reads, each with its name, its read and its write.
spec fn Explanation.tells_early_reads(self, lines: [Text], count: Int) -> Bool {
  0 <= count <= @early_reads.size
    and lines.size == 3 * count
    and every at, found in @early_reads[..count] {
      @access_of(found.read) is some(access)
        and lines[3 * at].bytes == "  ".bytes + @place_of(access)
        and @tells(lines[3 * at + 1], found.read)
        and @tells(lines[3 * at + 2], found.write)
    }
}

// The lines are each pair's two events, with a heading wherever the rename changes.
spec fn Explanation.tells_pairs(self, lines: [Text], pairs: [FilePair]) -> Bool {
  decreases pairs.size

  pair = pairs.last() else return lines.size == 0
  before = pairs[..pairs.size - 1]
  end = lines.size - 2
  if end < 1
      or not (@tells(lines[end], pair.conflict.earlier)
        and @tells(lines[end + 1], pair.conflict.later)) {
    return false
  }

  if before.last()?.rename == pair.rename { return @tells_pairs(lines[..end], before) }
  lines[end - 1].bytes == @heading_of(pair.rename) and @tells_pairs(lines[..end - 1], before)
}

spec fn Explanation.are_alike(self, a: FilePair, b: FilePair) -> Bool {
  a.rename == b.rename
    and @access_of(a.conflict.earlier)?.variable == @access_of(b.conflict.earlier)?.variable
}

spec fn Explanation.heading_of(self, rename: Rename) -> [u8] {
  opaque
  file = @name_of(rename.file)
  past = @name_of(rename.past)
  side = if go_order.sorts_before(rename, rename.past, rename.file) { "after " } else { "before " }
  "  ".bytes
    + file
    + " and ".bytes
    + past
    + ": if ".bytes
    + file
    + " sorted just ".bytes
    + side.bytes
    + past
    + ", these order-sensitive steps would swap".bytes
}

// The line gives the event's step, what it does to what, and where. Only the calls may follow.
spec fn Explanation.tells(self, line: Text, event: Event) -> Bool {
  opaque
  step = @steps.get(event.step) else return false
  access = @access_of(event) else return false
  verb = match event.act.mode {
    :read => ", reads "
    :write => ", writes "
    :update => ", updates "
  }

  start = "    step ".bytes
    + signed_decimal(event.step + 1)
    + ", ".bytes
    + @title_of(step)
    + verb.bytes
    + @place_of(access)
    + " at ".bytes
    + @position_of(event.act.site)
  start.is_prefix_of(line.bytes) and (line.size == start.size or line[start.size] == ',')
}

spec fn Explanation.access_of(self, event: Event) -> Access? {
  (try @effects.get(event.step)).accesses.get(event.act)
}

// No early read is left, and every pair is accepted.
pub spec fn Explanation.is_clean(self) -> Bool { @early_reads.size == 0 and @accepts_all_pairs() }

spec fn Explanation.accepts_all_pairs(self) -> Bool {
  every pair in @file_pairs { @is_accepted(pair) }
}

spec fn Explanation.is_accepted(self, pair: FilePair) -> Bool {
  @checklist.covers(@finding_of(pair))
}

// The entry is as it was written in the list, with either name.
spec fn Explanation.accepts_something(self, written: Entry) -> Bool {
  entry = written.in_full(@checklist.full_names)
  @checklist.entries.has(entry)
    and (early.is_named(@effects, @checklist, entry)
      or any pair in @file_pairs { @checklist.names(entry, @finding_of(pair)) })
}

spec fn Explanation.finding_of(self, pair: FilePair) -> Finding {
  (earlier, later) = (pair.conflict.earlier, pair.conflict.later)
  variable = @access_of(earlier)?.variable else 0
  Finding { kind: :order, variable, first: earlier.step, second: later.step }
}
