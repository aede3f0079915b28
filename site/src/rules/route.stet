// The quickest way from one raft to another, with no needless crossing.
import ./logbook { Logbook }

part proofs/route

// The raft that someone is on at each tick, from the one at which they set out.
pub type Route = List<Size>

// From each tick to the next, the walker stays put or steps onto a deck that's touching.
pub spec fn is_walk(logbook: Logbook, start: Int, route: [Size]) -> Bool {
  every i in 1..route.size {
    route[i] == route[i - 1] or logbook.joins(start + i - 1, route[i - 1], route[i])
  }
}

// Whether someone on the raft `from` at the tick `start` could be on `goal` at `tick`.
pub spec fn can_reach(logbook: Logbook, from: Size, start: Int, goal: Size, tick: Int) -> Bool {
  decreases max(0, tick - start)

  if tick <= start { return goal == from }
  can_reach(logbook, from, start, goal, tick - 1) or any via: Size {
    logbook.joins(tick - 1, via, goal) and can_reach(logbook, from, start, via, tick - 1)
  }
}

// `can_reach` overlooks no walk. So where it says no, there's really no way, however roundabout.
pub proof fn no_walk_is_overlooked(logbook: Logbook, start: Size, route: [Size], step: Size) {
  require is_walk(logbook, start, route) and step < route.size
  claim can_reach(logbook, route[0], start, route[step], start + step)

  if step > 0 { no_walk_is_overlooked(logbook, start, route, step - 1) }
}

// Each of a route's crossings, in order: how many ticks into the route it is, and the raft it
// leaves.
pub spec fn crossings_of(route: [Size]) -> [(Int, Size)] {
  decreases route.size
  claim every crossing in result { 0 <= crossing.0 < route.size - 1 }

  if route.size < 2 { return [] }
  step = route.size - 2
  earlier = crossings_of(route[..step + 1])
  if route[step] == route[step + 1] { earlier } else { earlier + [(step, route[step])] }
}

// The fewer crossings win. With equally few, the first difference from the end decides: the earlier
// crossing wins, and at the same tick, the one that leaves the raft that's first in the list.
pub spec fn are_no_worse(ours: [(Int, Size)], theirs: [(Int, Size)]) -> Bool {
  decreases ours.size
  claim if result { ours.size <= theirs.size }

  if ours.size != theirs.size { return ours.size < theirs.size }
  if ours.size == 0 { return true }
  last = ours.size - 1
  if ours[last].0 != theirs[last].0 { return ours[last].0 < theirs[last].0 }
  if ours[last].1 != theirs[last].1 { return ours[last].1 < theirs[last].1 }
  are_no_worse(ours[..last], theirs[..last])
}

// No other walk that arrives at the same time is better than this route.
pub spec fn is_best(logbook: Logbook, from: Size, start: Int, goal: Size, route: [Size]) -> Bool {
  every other: Route {
    if other.size == route.size and leads_to(logbook, from, start, goal, other) {
      are_no_worse(crossings_of(route), crossings_of(other))
    }
  }
}

// The harm, in a resident's terms: nobody tours a third raft only to come back to where they were,
// or to board one that came alongside there in the meantime.
pub proof fn nobody_takes_a_detour(
  logbook: Logbook,
  start: Size,
  route: Route,
  first: Size,
  between: Size,
  last: Size,
  chance: Size,
) {
  require first < between < last < route.size and first <= chance < last
  require is_walk(logbook, start, route)
  require is_best(logbook, route[0], start, route[route.size - 1], route)

  spec (here, there) = (route[first], route[last])
  claim if here == there or logbook.joins(start + chance, here, there) {
    route[between] == here or route[between] == there
  }

  direct = range_list(0, route.size).map(i => without_detour(route, first, last, chance, i))
  if (here == there or logbook.joins(start + chance, here, there))
      and route[between] != here
      and route[between] != there {
    a_detour_costs_more(route, direct, first, between, last, chance, route.size - 1)
    changes_are_crossings(route, route.size - 1)
    changes_are_crossings(direct, route.size - 1)
    prove leads_to(logbook, route[0], start, route[route.size - 1], direct)

    // The route is the best, and yet the direct one has fewer crossings, so this case can't arise.
    prove are_no_worse(crossings_of(route), crossings_of(direct))
  }
}

// A route, and how many times it changes rafts.
data Way { route: Route, crossings: Int }

// Of the routes that arrive first, this is the one with the fewest crossings. Returns none if
// there's no way to arrive by the tick `deadline`.
pub fn earliest_route(
  logbook: Logbook,
  from: Size,
  start: Size,
  goal: Size,
  deadline: Int,
) -> Route? {
  claim if result is some(route) {
    leads_to(logbook, from, start, goal, route) and start + route.size - 1 <= deadline
  }

  claim if result is some(route) {
    is_out_of_reach(logbook, from, start, goal, start + route.size - 1)
  }

  claim if result is some(route) { is_best(logbook, from, start, goal, route) }
  claim if result is none { is_out_of_reach(logbook, from, start, goal, deadline + 1) }

  // These are the rafts that have been reached so far, each with the best way to be there by now.
  var ways = Map<Size, Way>()
  ways[from] = Way { route: [from], crossings: 0 }
  for tick in start..=deadline {
    // Every way found is a real one, every raft that could have been reached has one, and no walk
    // is better than the way to the raft that it ends on.
    invariant are_ways(logbook, from, start, ways, tick)
    invariant every raft: Size {
      if can_reach(logbook, from, start, raft, tick) { ways.has(raft) }
    }

    invariant are_unbeaten(logbook, from, start, ways, tick)
    invariant is_out_of_reach(logbook, from, start, goal, tick)
    invariant if ways.get(goal) is some(way) { start + way.route.size - 1 == tick }

    if ways.get(goal) is some(way) { return way.route }
    spread(edit ways, logbook, from, start, tick)
  }

  none
}

pub spec fn leads_to(logbook: Logbook, from: Size, start: Int, goal: Size, route: [Size]) -> Bool {
  route.size > 0
    and route[0] == from
    and route[route.size - 1] == goal
    and is_walk(logbook, start, route)
}

// There's no way to be on `goal` before the tick `until`.
pub spec fn is_out_of_reach(
  logbook: Logbook,
  from: Size,
  start: Int,
  goal: Size,
  until: Int,
) -> Bool {
  every tick in start..until { not can_reach(logbook, from, start, goal, tick) }
}

// Carries the ways on across every pair of decks that touch during this tick. Only the claims need
// `from`.
fn spread(edit ways: Map<Size, Way>, logbook: Logbook, from: Size, start: Size, tick: Int) {
  proved require start <= tick and are_ways(logbook, from, start, ways, tick)
  proved require are_unbeaten(logbook, from, start, ways, tick)
  claim are_ways(logbook, from, start, ways, tick + 1)
  claim are_unbeaten(logbook, from, start, ways, tick + 1)
  claim every raft, _ in old ways { ways.has(raft) }
  claim every raft, way in ways {
    (old ways).has(raft) or start + way.route.size - 1 == tick + 1
  }

  claim every a: Size {
    every b: Size {
      if (old ways).has(a) and logbook.joins(tick, a, b) { ways.has(b) }
    }
  }

  // They're all found before any is kept, so that nobody crosses twice in one tick.
  better = better_ways(ways, logbook, from, start, tick)
  for raft, way in better {
    invariant every it: Size {
      is_done = better.has(it) and not _rest.has(it)
      ways.get(it) == if is_done { better.get(it) } else { (old ways).get(it) }
    }

    ways[raft] = way
  }

  proof ways_stay_unbeaten(logbook, from, start, old ways, better, ways, tick)
}

fn better_ways(
  ways: Map<Size, Way>,
  logbook: Logbook,
  from: Size,
  start: Size,
  tick: Int,
) -> Map<Size, Way> {
  proved require start <= tick and are_ways(logbook, from, start, ways, tick)
  claim are_improvements(logbook, from, start, ways, result, tick)
  claim are_all_tried(logbook, start, ways, result, tick)

  var better = Map<Size, Way>()
  pairs = logbook.touching.get(tick) else return better
  for at, (a, b) in pairs {
    invariant are_improvements(logbook, from, start, ways, better, tick)
    invariant every done in pairs[..at] {
      is_tried(ways, better, tick - start, done.0, done.1)
        and is_tried(ways, better, tick - start, done.1, done.0)
    }

    try_crossing(edit better, ways, tick - start, a, b)
    try_crossing(edit better, ways, tick - start, b, a)
  }

  better
}

// Notes the way that crosses from `near` to `far`, `step` ticks into the trip, if it's the best
// yet.
fn try_crossing(
  edit better: Map<Size, Way>,
  ways: Map<Size, Way>,
  step: Int,
  near: Size,
  far: Size,
) {
  way = ways.get(near) else return
  crossings = way.crossings + 1

  // A way that's already known wins a tie, since its last crossing was earlier. Between two that
  // cross now, the raft that they leave decides.
  if ways.get(far) is some(known) and known.crossings <= crossings { return }
  if better.get(far) is some(rival) and (rival.crossings, rival.route[step]) <= (crossings, near) {
    return
  }

  wait = step - (way.route.size - 1)
  route = way.route + List.filled(wait, near) + [far]
  proof waiting_adds_none(way.route, route[..route.size - 1])
  better[far] = Way { route, crossings }
}
