import random
import ./logbook { Pair }

fn logbook_of(take touching: List<List<Pair>>) -> Logbook { Logbook { raft_count: 4, touching } }

test "someone who's already there needs no time" {
  expect earliest_route(logbook_of([]), 2, 0, 2, 0) == some([2])
}

test "a resident waits for the meeting, and can cross it either way" {
  logbook = logbook_of([[], [], [(0, 1)]])
  expect earliest_route(logbook, 0, 0, 1, 9) == some([0, 0, 0, 1])
  expect earliest_route(logbook, 1, 1, 0, 9) == some([1, 1, 0])
}

test "a meeting is no use once it's over, or if it comes too late" {
  logbook = logbook_of([[], [(0, 1)], []])
  expect earliest_route(logbook, 0, 2, 1, 9) is none
  expect earliest_route(logbook, 0, 0, 1, 1) is none
  expect earliest_route(logbook, 0, 0, 1, 2) is not none
}

test "a roundabout way is taken if it arrives sooner" {
  logbook = logbook_of([[(0, 2)], [(2, 3)], [(1, 3)], [(0, 1)]])
  expect earliest_route(logbook, 0, 0, 1, 9) == some([0, 2, 3, 1])
}

test "the first raft to come by is let go if it leads nowhere" {
  expect earliest_route(logbook_of([[(0, 2)], [(0, 1)]]), 0, 0, 1, 9) == some([0, 0, 1])
}

test "nobody crosses twice in one tick" {
  expect earliest_route(logbook_of([[(0, 1), (1, 2)]]), 0, 0, 2, 9) is none
}

test "a resident waits for a raft that will come to them, and doesn't go by another to meet it" {
  logbook = logbook_of([[(0, 1)], [(1, 2)], [(0, 2)], [(2, 3)]])
  expect earliest_route(logbook, 0, 0, 3, 9) == some([0, 0, 0, 2, 3])
}

test "an extra crossing is made if the shorter way would come a tick too late" {
  logbook = logbook_of([[(0, 1)], [(1, 2)], [(0, 2), (2, 3)], [(2, 3)]])
  expect earliest_route(logbook, 0, 0, 3, 9) == some([0, 1, 2, 3])
}

test "with equally few crossings, each is made as early as it can be" {
  logbook = logbook_of([[(0, 1)], [(0, 1)], [(0, 1)], [(1, 3)]])
  expect earliest_route(logbook, 0, 0, 3, 9) == some([0, 1, 1, 1, 3])
}

test "at the same tick the first raft in the list wins, though the other was boarded sooner" {
  logbook = logbook_of([[(0, 2)], [(0, 1)], each([(1, 3), (2, 3)], [(2, 3), (1, 3)])])
  expect earliest_route(logbook, 0, 0, 3, 9) == some([0, 0, 1, 3])
}

// The lesser of two ranks is the better.
fn rank(walk: [Size]) -> (Int, List<(Int, Size)>) {
  var steps = List<(Int, Size)>()
  for tick in reverse 0..walk.size - 1 {
    if walk[tick] != walk[tick + 1] { steps.push((tick, walk[tick])) }
  }

  (steps.size, steps)
}

fn best_of_all_walks(logbook: Logbook, from: Size, goal: Size) -> Route? {
  var walks: List<Route> = [[from]]
  for pairs in logbook.touching {
    if walks.any(walk => walk.last() == goal) { break }
    var longer = List<Route>()
    for walk in walks {
      here = walk[walk.size - 1]
      longer.push(walk + [here])
      for (a, b) in pairs {
        if a == here { longer.push(walk + [b]) }
        if b == here { longer.push(walk + [a]) }
      }
    }

    walks = longer
  }

  walks.filter(walk => walk.last() == goal).min_by(walk => rank(walk))
}

test "in a small harbor, the route is the best of all the walks that there are" (seed: u64) {
  var rng = random.new(seed), touching = List.filled(8, List<Pair>())
  for edit pairs in touching {
    for b in 0..6 {
      for a in 0..b {
        if rng.below(6) == 0 { pairs.push((a, b)) }
      }
    }

    rng.shuffle(edit pairs)
  }

  logbook = Logbook { raft_count: 6, touching }
  for from in 0..6 {
    for goal in 0..6 {
      expect earliest_route(logbook, from, 0, goal, 8) == best_of_all_walks(logbook, from, goal)
    }
  }
}
