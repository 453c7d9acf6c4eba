// What the report's lines have to say. Only claims use this.
part of report

spec fn is_detail(line: Text) -> Bool {
  line.size > 4 and line[4] == ' ' and line[0] == ' ' and line[2] == ' '
}

spec fn outline(lines: [Text]) -> [[u8]] {
  lines.filter(line => not is_detail(line)).map(line => line.bytes)
}

// The heading and the first `count` steps, with a line wherever a package begins.
spec fn Explanation.outline_of(self, count: Int) -> [[u8]] {
  some(step) = @steps.get(count - 1) else return ["Timeline".bytes]
  numbered = "    ".bytes + signed_decimal(count) + ". ".bytes + @title_of(step)
  if @steps.get(count - 2)?.package == step.package { return @outline_of(count - 1) + [numbered] }
  path = @program.packages.get(step.package)?.path else ""
  @outline_of(count - 1) + ["  package ".bytes + path.bytes, numbered]
}

spec fn Explanation.title_of(self, step: Step) -> [u8] {
  keyword = if step.kind == :initializer { "var " } else { "func " }
  keyword.bytes + step.routine.name.bytes + " (".bytes + @position_of(step.routine.site) + ")".bytes
}

spec fn Explanation.position_of(self, site: Site) -> [u8] {
  @name_of(site.file) + ":".bytes + signed_decimal(site.line)
}

spec fn Explanation.name_of(self, file: Int) -> [u8] {
  if @program.files.get(file) is some(found) { found.name.bytes } else { [] }
}
