import ./logbook { Logbook, Pair }
import ./resident { Errand, Resident }

// Home and the office meet just so that a crossing ends at each of these ticks. Tick 60 is 09:00,
// and tick 240 is midnight.
fn clerk(arrivals: [Int]) -> Journey {
  var touching = List.filled(576, List<Pair>())
  for tick in arrivals { touching[tick - 1].push((0, 1)) }

  work = Errand { purpose: :work, raft: 1, due_hour: 9, hours: 8 }
  resident = Resident { name: "Ada", trade: "clerk", home: 0, errands: [work] }
  Journey.of(resident, Logbook { raft_count: 2, touching })
}

test "arriving on the stroke of the hour is on time" {
  expect Verdict.of(clerk([60, 240]), :monday) == :good(240)
  expect Verdict.of(clerk([61, 240]), :monday) == :late(:work, 1)
  expect Verdict.of(clerk([60, 241]), :monday) == :home_late(241)
}

test "a day is judged by the worst thing in it" {
  expect Verdict.of(clerk([70, 250]), :monday) == :late(:work, 10)
  expect Verdict.of(clerk([70]), :monday) == :stranded(1)
}

test "staying home all day isn't a good day" {
  expect Verdict.of(clerk([]), :monday) == :missed(:work)
}

test "each day is counted by itself" {
  both = clerk([60, 240, 340, 500])
  expect good_days([both, clerk([60, 240, 340]), clerk([])]) == 3
  expect are_all_content([both]) and not are_all_content([both, clerk([60, 240, 340])])
}
