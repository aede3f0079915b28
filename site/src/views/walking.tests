import ../rules/drift { Mooring }

test "a resident walks to the edge, steps over, and walks to their place on the other deck" {
  raft = Raft { mooring: Mooring { x: 0, y: 0, chain: 200 }, radius: 50 }
  spots = [Spot { x: 100.0, y: 100.0 }, Spot { x: 200.0, y: 100.0 }]
  places: List<Size> = [0, 0, 0, 0, 0, 1, 1, 1, 1, 1]
  path = [0.0, 2.5, 4.0, 4.5, 5.0, 9.0].map(time => {
    walker_spot(places, [raft, raft], spots, standing_angle(0, 1), time).text()
  })

  expect path
    == ["100.0 54.0", "120.5 73.0", "141.0 92.0", "150.0 92.0", "159.0 92.0", "200.0 54.0"]
}
