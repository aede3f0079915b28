test "a raft glides from one frame to the next" {
  frames: List<Frame> = [[Point { x: 0, y: 400 }], [Point { x: 800, y: 0 }]]
  expect raft_spots(frames, 0.25)[0].text() == "2.0 3.0"
  expect raft_spots(frames, 1.0)[0].text() == "8.0 0.0"
}

test "only a slack chain bows" {
  (anchor, raft) = (Spot { x: 0.0, y: 50.0 }, Spot { x: 40.0, y: 50.0 })
  expect chain_path(anchor, raft, 40) == "M 0.0 50.0 Q 20.0 50.0 40.0 50.0"
  expect chain_path(anchor, raft, 50) == "M 0.0 50.0 Q 20.0 29.0 40.0 50.0"
}
