import ./clock { time_text }
import ./logbook { Pair }

const work = Errand { purpose: :work, raft: 1, due_hour: 9, hours: 8 }
const shopping = Errand { purpose: :market, raft: 2, due_hour: 19, hours: 1 }

// Each pair meets for one tick, at an hour that's counted from the midnight before Monday.
fn journey_with(errands: [Errand], meetings: [(Int, Pair)]) -> Journey {
  var touching = List.filled(last_tick, List<Pair>())
  for (hour, pair) in meetings { touching[(hour - 4) * 12].push(pair) }

  resident = Resident { name: "Ada", trade: "clerk", home: 0, errands }
  Journey.of(resident, Logbook { raft_count: 3, touching })
}

fn arrivals(journey: Journey) -> List<Text> {
  journey.trips.map(trip => trip.arrival.map(tick => time_text(tick)) else "never")
}

test "a resident goes to work and comes home, on both days" {
  journey = journey_with([work], [(7, (0, 1)), (19, (0, 1)), (32, (0, 1)), (44, (0, 1))])
  expect arrivals(journey) == ["07:05", "19:05", "08:05", "20:05"]
  expect journey.places.count(raft => raft == 1) == 24 * 12
}

test "nobody leaves home before six, or work before their hours are done" {
  journey = journey_with([work], [(5, (0, 1)), (6, (0, 1)), (14, (0, 1)), (15, (0, 1))])
  expect arrivals(journey)[..2] == ["06:05", "15:05"]
}

test "someone with no way home sleeps at the office, and starts Tuesday there" {
  journey = journey_with([work], [(7, (0, 1)), (29, (0, 1)), (40, (0, 1))])
  expect arrivals(journey) == ["07:05", "never", "06:00", "16:05"]
}

test "a way home in the small hours is still taken" {
  expect arrivals(journey_with([work], [(7, (0, 1)), (27, (0, 1))]))[1] == "03:05"
}

test "an errand that would be over four hours late is skipped, and the next is still run" {
  expect arrivals(journey_with([work], [(12, (0, 1))]))[0] == "12:05"
  journey = journey_with([work, shopping], [(13, (0, 1)), (14, (0, 2)), (16, (0, 2))])
  expect arrivals(journey)[..3] == ["never", "14:05", "16:05"]
}

test "heads are counted on the raft that they're on" {
  worker = journey_with([work], [(7, (0, 1))])
  journeys = [worker, worker, journey_with([], [])]
  expect head_counts(journeys, 3, 36) == [3, 0, 0]
  expect head_counts(journeys, 3, 37) == [1, 2, 0]
}
