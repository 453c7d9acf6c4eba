// Runs drawn Go programs that link, copy and share nodes, to see what memory each line really uses.
import random { Rng }
import ./code { Mode }
import ./effects { Effects, Place }
import ./helpers { analyze }
import ./timeline

const prelude =
  `type N struct{ F0, F1 *N; V int }; var g N; var p0, p1 *N; func link(a, b *N) { a.F0 = b }`

// A node is its position in `Run.nodes`. The first is g.
data Pointer { source: Text, node: Int? }
data Use { step: Int, line: Int, node: Int, mode: Mode }

// The first two variables are the package's, and the others are the step's own.
const variables: List<Str> = ["p0", "p1", "l0", "l1"]

type Run {
  lines: List<Text> = [prelude],
  nodes: List<[Int?; 2]> = [[none, none]],
  values: List<Int?> = [none, none, none, none],
  uses: List<Use> = [],
}

fn Run.allocate(edit self) -> Int {
  @nodes.push([none, none])
  @nodes.size - 1
}

fn Run.draw_pointer(edit self, edit rng: Rng) -> Pointer {
  var pointer = match rng.below(6) {
    4 => Pointer { source: "(&g)", node: 0 }
    5 => Pointer { source: "new(N)", node: @allocate() }
    else => {
      at = rng.below(4)
      Pointer { source: variables[at], node: @values[at] }
    }
  }

  while pointer.node is some(node) and rng.below(3) > 0 {
    field = rng.below(2)
    if @nodes[node][field] is none { break }
    pointer = Pointer { source: "{pointer.source}.F{field}", node: @nodes[node][field] }
  }

  pointer
}

// Adds a line and carries it out, unless it would go through nil.
fn Run.add_statement(edit self, step: Int, edit rng: Rng) {
  a = @draw_pointer(edit rng)
  b = @draw_pointer(edit rng)
  (some(to), some(from)) = (a.node, b.node) else return
  line = @lines.size + 2  // The package clause comes first.
  match rng.below(7) {
    0 | 1 => {
      at = rng.below(4)
      @lines.push("{variables[at]} = {b.source}")
      @values[at] = from
    }
    2 => {
      @lines.push("{a.source}.F1 = {b.source}")
      @nodes[to][1] = from
    }
    3 => {
      @lines.push("link({a.source}, {b.source})")
      @nodes[to][0] = from
    }
    4 => {
      @lines.push("*{a.source} = *{b.source}")
      @nodes[to] = @nodes[from]
      @uses.append([
        Use { step, line, node: to, mode: :write },
        Use { step, line, node: from, mode: :read },
      ])
    }
    else => {
      @lines.push("{a.source}.V = {b.source}.V")
      @uses.append([
        Use { step, line, node: to, mode: :write },
        Use { step, line, node: from, mode: :read },
      ])
    }
  }
}

fn draw(seed: u64) -> Run {
  var rng = random.new(seed), run = Run {}
  for step in 0..4 {
    run.lines.push("func init() \{ l0, l1 := new(N), new(N); _, _ = l0, l1")
    for at in 2..4 { run.values[at] = run.allocate() }
    for _ in 0..8 { run.add_statement(step, edit rng) }
    run.lines.push("}")
  }

  run
}

// Returns the whole nodes and the Vs that a line is said to use, but not the pointers on the way.
fn places(code: Code, traced: [Effects], use: Use) -> List<Place> {
  acts = traced[use.step].accesses.keys()
  acts
    .filter(act => act.site.line == use.line and act.mode == use.mode)
    .map(act => act.place)
    .filter(place => not (code.variables.get(place.object)?.name is some("p.p0" | "p.p1")))
    .filter(place => place.path.all(part => code.parts[part] == ".V"))
}

// Returns how many pairs of lines used one node from different steps.
fn expect_all_sharing_seen(run: Run) -> Int {
  program = analyze([run.lines.join("\n")])
  traced = effects.trace(program.code, timeline.steps(program.packages))
  var count = 0
  for earlier in run.uses {
    for later in run.uses.filter(use => use.step > earlier.step and use.node == earlier.node) {
      others = places(program.code, traced, later)
      expect places(program.code, traced, earlier)
        .any(place => others.any(other => place.overlaps(other)))
      count += 1
    }
  }

  count
}

test "two steps that really use one node are seen to" (seed: u64) {
  _ = expect_all_sharing_seen(draw(seed))
}

test "the drawn programs share plenty of nodes" {
  var count = 0
  for seed in 0..100 { count += expect_all_sharing_seen(draw(u64(seed))) }
  expect count > 1000
}
