// The order in which a program starts, as Go's specification gives it.
part proofs/timeline

import ./golang { Source }
import ./program { Package, Routine }

pub type Kind = initializer | init_function

// `package` is a position in `Program.packages`.
pub data Step { package: Size, kind: Kind, routine: Routine }

pub data ImportCycle { path: Text }

// Again and again, this takes the first package by import path whose imports have all started.
pub fn package_order(take sources: List<Source>) -> List<Source> {
  // No package is lost or repeated.
  claim if succeeds { is_permutation(result, old sources) }
  claim if succeeds { imports_come_first(result) and goes_by_path(result) }

  // It fails only if no order would do.
  claim if fails { has_no_order(old sources) }

  sources.sort_by(source => source.path[..])
  var ordered = List<Source>(), started = Set<Text>()
  while not sources.is_empty() {
    invariant imports_come_first(ordered)
    invariant every path in started { ordered.any(source => source.path == path) }
    invariant every source in ordered { started.has(source.path) }
    invariant is_permutation(ordered + sources, old sources)
    invariant is_by_path(sources)
    invariant goes_by_path(ordered) and jumps_none(ordered, sources)

    ready = sources.find_where(source => source.imports.all((_, path) => started.has(path))) else {
      proof no_order_will_do(ordered, sources, old sources)
      fail ImportCycle { path: sources[0].path }
    }

    proof next_goes_by_path(ordered, sources, ready)
    started.add(sources[ready].path)
    ordered.push(sources.remove(ready))
  }

  ordered
}

pub spec fn imports_come_first(order: [Source]) -> Bool {
  every at, source in order { could_start(order, at, source) }
}

spec fn has_no_order(sources: [Source]) -> Bool {
  opaque
  every order: List<Source> {
    not (is_permutation(order, sources) and imports_come_first(order))
  }
}

spec fn goes_by_path(order: [Source]) -> Bool {
  every later, other in order {
    every at in 0..later { not jumps(order, at, other) }
  }
}

// Whether the package at `at` goes ahead of another that's ready, and comes first by path.
spec fn jumps(order: [Source], at: Int, other: Source) -> Bool {
  0 <= at < order.size and could_start(order, at, other) and other.path < order[at].path
}

spec fn could_start(order: [Source], at: Int, source: Source) -> Bool {
  every _, path in source.imports {
    any earlier in 0..min(at, order.size) { order[earlier].path == path }
  }
}

pub fn steps(packages: [Package]) -> List<Step> {
  // Each package's variables are the type checker's, in its order, and so are its init functions.
  claim every at, package in packages { routines(result, at, :initializer) == package.initializers }
  claim every at, package in packages {
    routines(result, at, :init_function) == package.init_functions
  }

  // Packages don't overlap, and no variable comes after one of its package's init functions.
  claim is_in_order(result)

  var steps = List<Step>()
  for next, package in packages {
    invariant every step in steps { step.package < next }
    invariant every at in 0..next {
      routines(steps, at, :initializer) == packages[at].initializers
    }

    invariant every at in 0..next {
      routines(steps, at, :init_function) == packages[at].init_functions
    }

    add_steps(edit steps, next, :initializer, package.initializers)
    add_steps(edit steps, next, :init_function, package.init_functions)
  }

  steps
}

fn add_steps(edit steps: List<Step>, package: Size, kind: Kind, added: [Routine]) {
  claim steps == old steps + added.map(routine => Step { package, kind, routine })
  claim routines(steps, package, kind) == routines(old steps, package, kind) + added
  claim every at: Int, other: Kind {
    if at != package or other != kind {
      routines(steps, at, other) == routines(old steps, at, other)
    }
  }

  for routine in added { steps.push(Step { package, kind, routine }) }
}

spec fn is_in_order(steps: [Step]) -> Bool {
  every j in 0..steps.size {
    every i in 0..j { may_precede(steps[i], steps[j]) }
  }
}

spec fn routines(steps: [Step], package: Int, kind: Kind) -> [Routine] {
  steps.filter(step => step.package == package and step.kind == kind).map(step => step.routine)
}

spec fn may_precede(a: Step, b: Step) -> Bool {
  a.package < b.package
    or (a.package == b.package and (a.kind == :initializer or b.kind == :init_function))
}
