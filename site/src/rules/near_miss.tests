// The model here follows README.md's rule for a near miss. It uses only the frames, and none of the
// logbook's or the search's code.
import ./clock { time_text }
import ./harbors { harbors }
import ./plan { starting_plan }
import ./sample_plans { Spread, sample_plan }

fn span(frame: [Point], a: Int, b: Int) -> F64 {
  F64((frame[a].x - frame[b].x).pow(2) + (frame[a].y - frame[b].y).pow(2)).sqrt()
}

// The open water between two decks at the wider end of a tick, in centimeters.
fn water(outcome: Outcome, tick: Int, a: Int, b: Int) -> F64 {
  radii = 100 * (outcome.rafts[a].radius + outcome.rafts[b].radius)
  max(span(outcome.frames[tick], a, b), span(outcome.frames[tick + 1], a, b)) - F64(radii)
}

// Walks forward a tick at a time. It keeps the rafts that can be reached with dry feet, and for
// each raft, the least leap by which it can be reached with just one.
fn least_leap(outcome: Outcome, from: Int, start: Size, goal: Int, due: Int) -> NearMiss? {
  count = outcome.rafts.size
  var is_reached = List.filled_by(count, raft => raft == from)
  var leaps: List<(Int, Size, Size, Size)?> = List.filled(count, none)
  for tick in start..due {
    (was_reached, earlier) = (copy is_reached, copy leaps)
    for a in 0..count {
      for b in 0..count {
        width = water(outcome, tick, a, b)
        if width <= 200.0 and was_reached[a] { is_reached[b] = true }
        leap: (Int, Size, Size, Size) = if width <= 200.0 {
          earlier[a] else continue
        } else {
          if not was_reached[a] { continue }
          ((width / 100.0).ceil().to_int_clamped(), tick, a, b)
        }

        if leap <= (leaps[b] else leap) { leaps[b] = leap }
      }
    }
  }

  leaps[goal].map(it => NearMiss { gap: it.0, tick: it.1, from: it.2, to: it.3 })
}

fn modeled_fate(outcome: Outcome, places: [Size], trip: Trip) -> Fate {
  midnight = if trip.day == :monday { -48 } else { 240 }
  due = midnight + 12 * (trip.errand?.due_hour else 24)
  if trip.arrival is some(tick) and tick <= due { return :on_time }
  match least_leap(outcome, places[trip.start], trip.start, trip.goal, due) {
    some(miss) => :missed_by(miss)
    none => :set_out_too_late
  }
}

fn check_against_model(outcome: Outcome) {
  expect fates_of(outcome)
    == outcome.journeys.map(it => it.trips.map(trip => modeled_fate(outcome, it.places, trip)))
}

test "each starting plan's near misses are as the model has them" {
  harbor = harbors[each(0..harbors.size)]
  check_against_model(Outcome.of(harbor, starting_plan(harbor)))
}

test "any plan's near misses are as the model has them" (choice: u8, spread: Spread, seed: u64) {
  set_time_limit(120s)
  harbor = harbors[choice % harbors.size]
  check_against_model(Outcome.of(harbor, sample_plan(harbor, spread, seed)))
}

test "of two gaps that round up to the same meter, the earlier stands" {
  outcome = Outcome.of(harbors[2], starting_plan(harbors[2]))
  (rafi, close, school) = (5, 0, 2)
  expect time_text(30) == "06:30"
  expect water(outcome, 31, close, school) < water(outcome, 30, close, school)
  expect fates_of(outcome)[rafi][0]
    == :missed_by(NearMiss { gap: 8, tick: 30, from: close, to: school })
}

test "a trip that sets out a tick before it's due has a near miss, and a tick later has none" {
  outcome = Outcome.of(harbors[2], starting_plan(harbors[2]))
  places = outcome.journeys[0].places
  trip = Trip { day: :monday, errand: none, goal: 1, start: 239, deadline: 288, arrival: none }
  expect Fate.of(outcome, places, trip) is :missed_by(NearMiss { tick: 239, from: 0, to: 1, .. })
  expect Fate.of(outcome, places, Trip { ..trip, start: 240 }) == :set_out_too_late

  // Someone who's already there has only failed once the time has passed.
  expect Fate.of(outcome, places, Trip { ..trip, goal: 0, start: 240, arrival: 240 }) == :on_time
  expect Fate.of(outcome, places, Trip { ..trip, goal: 0, start: 241, arrival: 241 })
    == :set_out_too_late
}
