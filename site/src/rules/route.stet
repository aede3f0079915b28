// The quickest way from one raft to another, with no needless crossing.
import ./logbook { Logbook }

// The raft that someone is on at each tick, from the one at which they set out.
pub type Route = List<Size>

// From each tick to the next, the walker stays put or steps onto a deck that's touching.
pub spec fn is_walk(logbook: Logbook, start: Int, route: [Size]) -> Bool {
  every i in 1..route.size {
    route[i] == route[i - 1] or logbook.joins(start + i - 1, route[i - 1], route[i])
  }
}

// Whether someone on the raft `from` at the tick `start` could be on `goal` at `tick`.
pub spec fn can_reach(logbook: Logbook, from: Size, start: Int, goal: Size, tick: Int) -> Bool {
  decreases max(0, tick - start)

  if tick <= start { return goal == from }
  can_reach(logbook, from, start, goal, tick - 1) or any via: Size {
    logbook.joins(tick - 1, via, goal) and can_reach(logbook, from, start, via, tick - 1)
  }
}

// `can_reach` overlooks no walk. So where it says no, there's really no way, however roundabout.
pub proof fn no_walk_is_overlooked(logbook: Logbook, start: Size, route: [Size], step: Size) {
  require is_walk(logbook, start, route) and step < route.size
  claim can_reach(logbook, route[0], start, route[step], start + step)

  if step > 0 { no_walk_is_overlooked(logbook, start, route, step - 1) }
}

// A route, and how many times it changes rafts.
data Way { route: Route, crossings: Int }

// Of the routes that arrive first, this is the one with the fewest crossings. Returns none if
// there's no way to arrive by the tick `deadline`.
pub fn earliest_route(
  logbook: Logbook,
  from: Size,
  start: Size,
  goal: Size,
  deadline: Int,
) -> Route? {
  claim if result is some(route) {
    leads_to(logbook, from, start, goal, route) and start + route.size - 1 <= deadline
  }

  claim if result is some(route) {
    is_out_of_reach(logbook, from, start, goal, start + route.size - 1)
  }

  claim if result is none { is_out_of_reach(logbook, from, start, goal, deadline + 1) }

  // These are the rafts that have been reached so far, each with the best way to be there by now.
  var ways = Map<Size, Way>()
  ways[from] = Way { route: [from], crossings: 0 }
  for tick in start..=deadline {
    if ways.get(goal) is some(way) { return way.route }
    spread(edit ways, logbook, start, tick)
  }

  none
}

pub spec fn leads_to(logbook: Logbook, from: Size, start: Int, goal: Size, route: [Size]) -> Bool {
  route.size > 0
    and route[0] == from
    and route[route.size - 1] == goal
    and is_walk(logbook, start, route)
}

// There's no way to be on `goal` before the tick `until`.
pub spec fn is_out_of_reach(
  logbook: Logbook,
  from: Size,
  start: Int,
  goal: Size,
  until: Int,
) -> Bool {
  every tick in start..until { not can_reach(logbook, from, start, goal, tick) }
}

// Carries the ways on across every pair of decks that touch during this tick.
fn spread(edit ways: Map<Size, Way>, logbook: Logbook, start: Size, tick: Int) {
  pairs = logbook.touching.get(tick) else return

  // The better ways are kept aside until the end, so that nobody crosses twice in one tick.
  var better = Map<Size, Way>()
  for (a, b) in pairs {
    try_crossing(edit better, ways, tick - start, a, b)
    try_crossing(edit better, ways, tick - start, b, a)
  }

  for raft, way in better { ways[raft] = way }
}

// Notes the way that crosses from `near` to `far`, `step` ticks into the trip, if it's the best
// yet.
fn try_crossing(
  edit better: Map<Size, Way>,
  ways: Map<Size, Way>,
  step: Int,
  near: Size,
  far: Size,
) {
  way = ways.get(near) else return
  crossings = way.crossings + 1

  // A way that's already known wins a tie, since its last crossing was earlier. Between two that
  // cross now, the raft that they leave decides.
  if ways.get(far) is some(known) and known.crossings <= crossings { return }
  if better.get(far) is some(rival) and (rival.crossings, rival.route[step]) <= (crossings, near) {
    return
  }

  wait = step - (way.route.size - 1)
  better[far] = Way { route: way.route + List.filled(wait, near) + [far], crossings }
}
