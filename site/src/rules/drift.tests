const eastward = Tide { first_bearing: 90 }

fn raft(x: Int, y: Int, chain: Chain) -> Raft {
  Raft { mooring: Mooring { x, y, chain }, radius: 50 }
}

fn meters_between(a: Point, b: Point) -> F64 { F64(a.x - b.x).hypot(F64(a.y - b.y)) / 100.0 }

test "a lone raft rides at the end of its chain" {
  lone = raft(500, 300, 200)
  for frame in drift([lone], eastward) {
    expect 199.9 < meters_between(frame[0], lone.mooring.anchor()) <= 200.0
  }
}

test "a raft lies downstream of its anchor, and goes round it once in each tide" {
  frames = drift([raft(500, 300, 20)], eastward)
  for (tick, x, y) in [
    (0, 520, 300), (37, 500, 320), (75, 480, 300), (112, 500, 280), (149, 520, 300),
  ] {
    expect meters_between(frames[tick][0], Point.from_meters(x, y)) < 2.0
  }
}

test "rafts bump, and don't pass through each other" {
  frames = drift([raft(400, 300, 200), raft(600, 300, 20)], eastward)
  closest = frames.map(frame => meters_between(frame[0], frame[1]).round().to_int_clamped()).min()
  expect closest is some(98..=100)
}

test "a long chain doesn't take a raft ashore" {
  frames = drift([raft(60, 560, 300)], eastward)
  expect frames.map(frame => frame[0].x).min() == 50_00
  expect frames.map(frame => frame[0].y).max() == 570_00
}

test "rafts that start at the same spot come apart" {
  frames = drift([raft(500, 300, 200), raft(500, 300, 200)], eastward)
  expect meters_between(frames[0][0], frames[0][1]) > 98.0
}
