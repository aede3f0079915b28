import ./drift { Mooring }

// Two rafts of 30 m and 50 m, whose middles are these many centimeters apart at each tick.
fn logbook_of(distances: [Int]) -> Logbook {
  mooring = Mooring { x: 0, y: 0, chain: 300 }
  rafts = [Raft { mooring, radius: 30 }, Raft { mooring, radius: 50 }]
  frames: List<Frame> = distances.map(x => [Point { x: 0, y: 0 }, Point { x, y: 0 }])
  Logbook.record(rafts, frames)
}

test "decks touch when their fenders do, and not a centimeter sooner" {
  expect logbook_of([8200, 8200]).meetings() == [Meeting { pair: (0, 1), from: 0, until: 1 }]
  expect logbook_of([8201, 8201]).meetings().is_empty()
}

test "a graze that's over within a tick leaves no time to cross" {
  expect logbook_of([9000, 8000, 9000]).meetings().is_empty()
}

test "a meeting lasts until the decks part, and coming together again makes another" {
  meetings = logbook_of([9000, 8000, 8000, 8000, 9000, 8000, 8000]).meetings()
  expect meetings.map(meeting => (meeting.from, meeting.until)) == [(1, 3), (5, 6)]
}

test "meetings of different pairs can overlap" {
  logbook = Logbook { raft_count: 3, touching: [[(0, 1)], [(0, 1), (1, 2)], [(1, 2)]] }
  expect logbook.meetings()
    == [Meeting { pair: (0, 1), from: 0, until: 2 }, Meeting { pair: (1, 2), from: 1, until: 3 }]
}
