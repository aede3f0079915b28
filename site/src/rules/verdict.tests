import ./logbook { Logbook, Pair }
import ./resident { Errand, Resident }

// Home and the office meet just so that a crossing ends at each of these ticks. Tick 60 is 09:00,
// and tick 240 is midnight.
fn clerk(arrivals: [Int]) -> Journey {
  var touching = List.filled(576, List<Pair>())
  for tick in arrivals { touching[tick - 1].push((0, 1)) }

  work = Errand { purpose: :work, raft: 1, due_hour: 9, hours: 8 }
  resident = Resident { name: "Ada", trade: "clerk", home: 0, errands: [work] }
  Journey.of(resident, Logbook { raft_count: 2, touching })
}

test "arriving on the stroke of the hour is on time" {
  expect Verdict.of(clerk([60, 240]), :monday) == :good(240)
  expect Verdict.of(clerk([61, 240]), :monday) == :late(:work, 1)
  expect Verdict.of(clerk([60, 241]), :monday) == :home_late(241)
}

test "a day is judged by the worst thing in it" {
  expect Verdict.of(clerk([70, 250]), :monday) == :late(:work, 10)
  expect Verdict.of(clerk([70]), :monday) == :stranded(1)
}

test "staying home all day isn't a good day" {
  expect Verdict.of(clerk([]), :monday) == :missed(:work)
}

test "each day is counted by itself" {
  both = clerk([60, 240, 340, 500])
  expect good_days([both, clerk([60, 240, 340]), clerk([])]) == 3
  expect are_all_content([both]) and not are_all_content([both, clerk([60, 240, 340])])
}

test "a resident is asleep just when it's night, and they're stuck with nothing left to do" {
  (day, hours) = (each(Day.monday, Day.tuesday), each(1, 3))
  pint = Errand { purpose: :tavern, raft: 1, due_hour: 21, hours }
  resident = Resident { name: "Bea", trade: "admiral", home: 0, errands: [pint] }
  has_way_home = each(true, false)
  for arrival in day.at(20)..=day.at(25) by 5 {
    var touching = List.filled(576, List<Pair>())
    touching[arrival - 1].push((0, 1))
    if has_way_home { touching[day.end() - 1].push((0, 1)) }
    journey = Journey.of(resident, Logbook { raft_count: 2, touching })
    for tick in day.at(6)..=day.end() {
      is_stuck = journey.places[tick..=day.end()].all(raft => raft == 1)
      is_busy = tick < arrival + hours * 12
      expect is_sleeping_out(journey, tick) == (tick >= day.at(24) and is_stuck and not is_busy)
    }
  }
}
