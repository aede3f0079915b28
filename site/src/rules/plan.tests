import ./harbor { District, Reserve }
import ./tide { Tide }

const office = Mooring { x: 300, y: 300, chain: 20 }
const homes = Mooring { x: 600, y: 300, chain: 100 }

const cove = Harbor {
  id: "cove",
  name: "Cove",
  brief: "",
  tide: Tide { first_bearing: 0 },
  districts: [
    District { name: "Office", kind: :office, radius: 50, start: office, is_fixed: true },
    District { name: "Homes", kind: :cottages, radius: 50, start: homes },
  ],
  reserves: [Reserve { name: "Eelgrass", x: 900, y: 300, radius: 100 }],
  residents: [],
  pilots_plan: [],
}

fn dropped_at(x: Int, y: Int) -> (Int, Int) {
  mooring = anchored_near(cove, [office, homes], 1, x, y)
  (mooring.x, mooring.y)
}

test "an anchor lands on the grid" { expect dropped_at(613, 127) == (610, 130) }

test "an anchor slides clear of the shore, a reserve or another anchor" {
  expect dropped_at(-40, 9000) == (60, 560)
  expect dropped_at(820, 300) == (800, 300)
  expect dropped_at(460, 300) == (480, 300)
}

test "wherever an anchor is dropped, the plan is still lawful" (x: i16, y: i16) {
  expect is_lawful(cove, [office, anchored_near(cove, [office, homes], 1, x, y)])
}

test "a plan that breaks a bylaw isn't lawful" {
  expect is_lawful(cove, starting_plan(cove))
  expect not is_lawful(cove, [office])
  expect not is_lawful(cove, [Mooring { ..office, chain: 25 }, homes])
  expect not is_lawful(cove, [
    office,
    Mooring { ..homes, x: each(50, 59, 470, 479, 605, 801, 810, Int.max_value()) },
  ])
  expect not is_lawful(cove, [office, Mooring { ..homes, chain: 101 }])
}
