// Lemmas about the order of packages.
part of timeline

spec fn is_by_path(sources: [Source]) -> Bool {
  every j in 0..sources.size {
    every i in 0..j { sources[i].path <= sources[j].path }
  }
}

spec fn jumps_none(started: [Source], waiting: [Source]) -> Bool {
  every at in 0..started.size {
    every other in waiting { not jumps(started, at, other) }
  }
}

proof fn next_goes_by_path(started: [Source], waiting: [Source], next: Int) {
  require 0 <= next < waiting.size, is_by_path(waiting)
  require goes_by_path(started), jumps_none(started, waiting)
  require every at in 0..next { not could_start(started, started.size, waiting[at]) }
  claim goes_by_path(started + [waiting[next]])
  claim jumps_none(started + [waiting[next]], waiting.without(next))
}

proof fn no_order_will_do(started: [Source], stuck: [Source], all: [Source]) {
  require is_permutation(started + stuck, all), stuck.size > 0
  require every source in stuck { not could_start(started, started.size, source) }
  claim has_no_order(all)

  prove every order: List<Source> {
    not (is_permutation(order, all) and imports_come_first(order))
  } by {
    if is_permutation(order, all) and imports_come_first(order) {
      none_is_stuck(started, stuck, order, order.size)
    }
  }
}

// An order in which imports come first never gets to a package that's stuck.
proof fn none_is_stuck(started: [Source], stuck: [Source], order: [Source], count: Int) {
  require 0 <= count <= order.size, imports_come_first(order)
  require every source in stuck { not could_start(started, started.size, source) }
  require every source in order {
    any other in started + stuck { identical(source, other) }
  }

  claim every at in 0..count {
    could_start(started, started.size, order[at])
      and any source in started { source.path == order[at].path }
  }

  if count > 0 { none_is_stuck(started, stuck, order, count - 1) }
}
