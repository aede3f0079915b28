const gut = "the-gut_320.310.20_780.310.20_550.400.190_900.130.85"

// Links that have been sent have to go on working, and the proof would allow another format.
test "a link has the harbor's id, and then each anchor and chain" {
  plan = parse(gut) else panic("this link is lawful")
  expect plan.harbor().name == "The Gut"
  expect plan.moorings[3] == Mooring { x: 900, y: 130, chain: 85 }
  expect write(plan) == gut
}

test "a link that's cut short anywhere, or runs on, has no plan" {
  for size in 0..gut.size { expect parse(gut.first_bytes(size)) is none }

  expect parse(gut + each("_", ".", ".5", "_100.100.20")) is none
}
