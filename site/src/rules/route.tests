import ./logbook { Pair }

fn logbook_of(take touching: List<List<Pair>>) -> Logbook { Logbook { raft_count: 4, touching } }

test "someone who's already there needs no time" {
  expect earliest_route(logbook_of([]), 2, 0, 2, 0) == some([2])
}

test "a resident waits for the meeting, and can cross it either way" {
  logbook = logbook_of([[], [], [(0, 1)]])
  expect earliest_route(logbook, 0, 0, 1, 9) == some([0, 0, 0, 1])
  expect earliest_route(logbook, 1, 1, 0, 9) == some([1, 1, 0])
}

test "a meeting is no use once it's over, or if it comes too late" {
  logbook = logbook_of([[], [(0, 1)], []])
  expect earliest_route(logbook, 0, 2, 1, 9) is none
  expect earliest_route(logbook, 0, 0, 1, 1) is none
  expect earliest_route(logbook, 0, 0, 1, 2) is not none
}

test "a roundabout way is taken if it arrives sooner" {
  logbook = logbook_of([[(0, 2)], [(2, 3)], [(1, 3)], [(0, 1)]])
  expect earliest_route(logbook, 0, 0, 1, 9) == some([0, 2, 3, 1])
}

test "the first raft to come by is let go if it leads nowhere" {
  expect earliest_route(logbook_of([[(0, 2)], [(0, 1)]]), 0, 0, 1, 9) == some([0, 0, 1])
}

test "nobody crosses twice in one tick" {
  expect earliest_route(logbook_of([[(0, 1), (1, 2)]]), 0, 0, 2, 9) is none
}
