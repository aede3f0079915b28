const touches = Logbook { raft_count: 4, touching: [[(0, 1), (1, 2)], [(0, 1)], [], [(1, 2)], []] }

test "each raft is first reached a tick after its way opens, and never two in one tick" {
  expect first_chances(touches, 0, 0, 5) == [0, 1, 4, 6]
  expect first_chances(touches, 2, 0, 5) == [2, 1, 0, 6]
  expect first_chances(touches, 0, 2, 5) == [2, 6, 6, 6]
}

test "each raft's last chance is the last touch that still leads to the goal in time" {
  expect last_chances(touches, 2, 0, 5) == [1, 3, 5, -1]
  expect last_chances(touches, 2, 0, 3) == [-1, 0, 3, -1]
  expect last_chances(touches, 0, 0, 5) == [5, 1, 0, -1]
}
