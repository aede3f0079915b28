// What the search knows as it goes, and why the best way to each raft is all that it has to keep.
part of route

spec fn is_way(logbook: Logbook, from: Size, start: Int, raft: Size, way: Way) -> Bool {
  leads_to(logbook, from, start, raft, way.route) and way.crossings == crossings_of(way.route).size
}

spec fn are_ways(
  logbook: Logbook,
  from: Size,
  start: Int,
  ways: Map<Size, Way>,
  tick: Int,
) -> Bool {
  every raft, way in ways {
    is_way(logbook, from, start, raft, way) and start + way.route.size - 1 <= tick
  }
}

spec fn is_matched(ways: Map<Size, Way>, walk: [Size]) -> Bool {
  walk.size > 0
    and ways.get(walk[walk.size - 1]) is some(way)
    and are_no_worse(crossings_of(way.route), crossings_of(walk))
}

spec fn are_unbeaten(
  logbook: Logbook,
  from: Size,
  start: Int,
  ways: Map<Size, Way>,
  tick: Int,
) -> Bool {
  every walk: Route {
    if walk.size == tick - start + 1 and walk.first() == from and is_walk(logbook, start, walk) {
      is_matched(ways, walk)
    }
  }
}

// `way` is one of `ways` and then a crossing at this step, and has fewer than any known way to
// `far`.
spec fn improves(ways: Map<Size, Way>, step: Int, far: Size, way: Way) -> Bool {
  step >= 0
    and way.route.size == step + 2
    and ways.get(way.route[step]) is some(first)
    and way.crossings == first.crossings + 1
    and crossings_of(way.route) == crossings_of(first.route) + [(step, way.route[step])]
    and if ways.get(far) is some(known) { way.crossings < known.crossings }
}

spec fn are_improvements(
  logbook: Logbook,
  from: Size,
  start: Int,
  ways: Map<Size, Way>,
  better: Map<Size, Way>,
  tick: Int,
) -> Bool {
  every far, way in better {
    is_way(logbook, from, start, far, way) and improves(ways, tick - start, far, way)
  }
}

// Crossing from `near` to `far` at this step would do no better than what's been found.
spec fn is_tried(
  ways: Map<Size, Way>,
  better: Map<Size, Way>,
  step: Int,
  near: Size,
  far: Size,
) -> Bool {
  way = ways.get(near) else return true
  if better.get(far) is some(rival) {
    return rival.crossings <= way.crossings
      or (rival.crossings == way.crossings + 1
        and rival.route.get(step) is some(left)
        and left <= near)
  }

  ways.get(far) is some(known) and known.crossings <= way.crossings + 1
}

spec fn are_all_tried(
  logbook: Logbook,
  start: Int,
  ways: Map<Size, Way>,
  better: Map<Size, Way>,
  tick: Int,
) -> Bool {
  every a: Size {
    every b: Size {
      if logbook.joins(tick, a, b) { is_tried(ways, better, tick - start, a, b) }
    }
  }
}

// `longer` is the route, and then a wait on the raft that it ends on.
spec fn waits_after(route: [Size], longer: [Size]) -> Bool {
  0 < route.size <= longer.size
    and every i in 0..longer.size { longer[i] == route[min(i, route.size - 1)] }
}

proof fn waiting_adds_none(route: [Size], longer: [Size]) {
  decreases longer.size
  claim if waits_after(route, longer) { crossings_of(longer) == crossings_of(route) }

  if longer.size > route.size { waiting_adds_none(route, longer[..longer.size - 1]) }
}

// The walk but for its last tick was matched before, and its last tick has been tried.
proof fn walk_is_matched(
  logbook: Logbook,
  from: Size,
  start: Int,
  before: Map<Size, Way>,
  better: Map<Size, Way>,
  after: Map<Size, Way>,
  tick: Int,
  walk: Route,
) {
  require start <= tick and are_ways(logbook, from, start, before, tick)
  require are_unbeaten(logbook, from, start, before, tick)
  require are_improvements(logbook, from, start, before, better, tick)
  require are_all_tried(logbook, start, before, better, tick)
  require every raft: Size {
    after.get(raft) == if better.has(raft) { better.get(raft) } else { before.get(raft) }
  }

  require walk.size == tick - start + 2 and walk.first() == from and is_walk(logbook, start, walk)
  claim is_matched(after, walk)

  step = tick - start
  (near, far) = (walk[step], walk[step + 1])
  prove is_walk(logbook, start, walk[..step + 1])
  prove is_matched(before, walk[..step + 1])
  if near != far {
    prove logbook.joins(tick, near, far)
    prove is_tried(before, better, step, near, far)
    prove crossings_of(walk) == crossings_of(walk[..step + 1]) + [(step, near)]
  }
}

proof fn ways_stay_unbeaten(
  logbook: Logbook,
  from: Size,
  start: Int,
  before: Map<Size, Way>,
  better: Map<Size, Way>,
  after: Map<Size, Way>,
  tick: Int,
) {
  require start <= tick and are_ways(logbook, from, start, before, tick)
  require are_unbeaten(logbook, from, start, before, tick)
  require are_improvements(logbook, from, start, before, better, tick)
  require are_all_tried(logbook, start, before, better, tick)
  require every raft: Size {
    after.get(raft) == if better.has(raft) { better.get(raft) } else { before.get(raft) }
  }

  claim are_unbeaten(logbook, from, start, after, tick + 1)

  prove every walk: Route {
    if walk.size == tick - start + 2 and walk.first() == from and is_walk(logbook, start, walk) {
      is_matched(after, walk)
    }
  } by {
    walk_is_matched(logbook, from, start, before, better, after, tick, walk)
  }
}

// Where someone is at step `i` if they wait from `first`, and cross at `chance` to the raft of
// `last`.
spec fn without_detour(route: [Size], first: Int, last: Int, chance: Int, i: Int) -> Size {
  if i < first or i > last { route[i] } else if i <= chance { route[first] } else { route[last] }
}

// How many times the route has changed rafts by this step.
spec fn changes_by(route: [Size], step: Int) -> Int {
  decreases max(0, step)

  if step <= 0 or step >= route.size { return 0 }
  changes_by(route, step - 1) + if route[step] == route[step - 1] { 0 } else { 1 }
}

proof fn changes_are_crossings(route: [Size], step: Int) {
  require 0 <= step < route.size
  decreases step
  claim changes_by(route, step) == crossings_of(route[..step + 1]).size

  if step > 0 { changes_are_crossings(route, step - 1) }
}

// The detour has one crossing onto its third raft and one off it. Waiting has at most one.
proof fn a_detour_costs_more(
  route: [Size],
  direct: [Size],
  first: Size,
  between: Size,
  last: Size,
  chance: Size,
  step: Int,
) {
  require first < between < last < route.size and first <= chance < last and 0 <= step < route.size
  require route[between] != route[first] and route[between] != route[last]
  require direct.size == route.size
    and every i in 0..route.size { direct[i] == without_detour(route, first, last, chance, i) }
  decreases step

  spec saved = changes_by(route, step) - changes_by(direct, step)
  spec has_set_off = step >= between or (step > first and route[step] != route[first])
  spec has_moved_on = step >= last or (step > between and route[step] != route[between])
  spec toured = if has_moved_on { 2 } else if has_set_off { 1 } else { 0 }
  claim saved >= toured - (if step > chance { 1 } else { 0 })

  if step > 0 {
    a_detour_costs_more(route, direct, first, between, last, chance, step - 1)
  }
}
