// The quickest way from one raft to another.
import ./logbook { Logbook }

// The raft that someone is on at each tick, from the one at which they set out.
pub type Route = List<Size>

// From each tick to the next, the walker stays put or steps onto a deck that's touching.
pub spec fn is_walk(logbook: Logbook, start: Int, route: [Size]) -> Bool {
  every i in 1..route.size {
    route[i] == route[i - 1] or logbook.joins(start + i - 1, route[i - 1], route[i])
  }
}

// Whether someone on the raft `from` at the tick `start` could be on `goal` at `tick`.
pub spec fn can_reach(logbook: Logbook, from: Size, start: Int, goal: Size, tick: Int) -> Bool {
  decreases max(0, tick - start)

  if tick <= start { return goal == from }
  can_reach(logbook, from, start, goal, tick - 1) or any via: Size {
    logbook.joins(tick - 1, via, goal) and can_reach(logbook, from, start, via, tick - 1)
  }
}

// `can_reach` overlooks no walk. So where it says no, there's really no way, however roundabout.
pub proof fn no_walk_is_overlooked(logbook: Logbook, start: Size, route: [Size], step: Size) {
  require is_walk(logbook, start, route) and step < route.size
  claim can_reach(logbook, route[0], start, route[step], start + step)

  if step > 0 { no_walk_is_overlooked(logbook, start, route, step - 1) }
}

// Returns none if there's no way to arrive by the tick `deadline`.
pub fn earliest_route(
  logbook: Logbook,
  from: Size,
  start: Size,
  goal: Size,
  deadline: Int,
) -> Route? {
  claim if result is some(route) {
    leads_to(logbook, from, start, goal, route) and start + route.size - 1 <= deadline
  }

  claim if result is some(route) {
    is_out_of_reach(logbook, from, start, goal, start + route.size - 1)
  }

  claim if result is none { is_out_of_reach(logbook, from, start, goal, deadline + 1) }

  // These are the rafts that have been reached so far, each with the first way there.
  var routes = Map<Size, Route>()
  routes[from] = [from]
  for tick in start..=deadline {
    // Every route found is a real one, and every raft that could have been reached has one.
    invariant are_routes(logbook, from, start, routes, tick)
    invariant every raft: Size {
      if can_reach(logbook, from, start, raft, tick) { has_arrived(routes, raft, tick - start) }
    }

    if routes.get(goal) is some(route) { return route }
    spread(edit routes, logbook, from, start, tick)
  }

  none
}

pub spec fn leads_to(logbook: Logbook, from: Size, start: Int, goal: Size, route: [Size]) -> Bool {
  route.size > 0
    and route[0] == from
    and route[route.size - 1] == goal
    and is_walk(logbook, start, route)
}

// There's no way to be on `goal` before the tick `until`.
pub spec fn is_out_of_reach(
  logbook: Logbook,
  from: Size,
  start: Int,
  goal: Size,
  until: Int,
) -> Bool {
  every tick in start..until { not can_reach(logbook, from, start, goal, tick) }
}

spec fn are_routes(
  logbook: Logbook,
  from: Size,
  start: Int,
  routes: Map<Size, Route>,
  tick: Int,
) -> Bool {
  every raft, route in routes {
    leads_to(logbook, from, start, raft, route) and start + route.size - 1 <= tick
  }
}

spec fn has_arrived(routes: Map<Size, Route>, raft: Size, ticks: Int) -> Bool {
  routes.get(raft) is some(route) and route.size - 1 <= ticks
}

// Carries the routes on across every pair of decks that touch during this tick.
fn spread(edit routes: Map<Size, Route>, logbook: Logbook, from: Size, start: Size, tick: Int) {
  proved require start <= tick and are_routes(logbook, from, start, routes, tick)
  claim are_routes(logbook, from, start, routes, tick + 1)
  claim every raft, route in old routes { routes.get(raft) == route }
  claim every a: Size {
    every b: Size {
      if (old routes).has(a) and logbook.joins(tick, a, b) { routes.has(b) }
    }
  }

  pairs = logbook.touching.get(tick) else return
  for at, pair in pairs {
    invariant every raft, route in old routes { routes.get(raft) == route }
    invariant every done in pairs[..at] {
      if (old routes).has(done.0) or (old routes).has(done.1) {
        routes.has(done.0) and routes.has(done.1)
      }
    }

    if routes.has(pair.0) == routes.has(pair.1) { continue }
    (near, far) = if routes.has(pair.0) { pair } else { (pair.1, pair.0) }
    route = routes.get(near) else panic("one of the two has been reached")

    // Nobody crosses twice in one tick.
    wait = tick - (start + route.size - 1)
    if wait >= 0 { routes[far] = route + List.filled(wait, near) + [far] }
  }
}
