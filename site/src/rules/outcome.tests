// These tests take the real harbors, with plans of every kind, and check them against a plain
// model. The model uses only the frames, and none of the logbook's or the router's code.
import ./clock { Day }
import ./harbors { harbors }
import ./plan { starting_plan }
import ./resident { Resident }
import ./sample_plans { Spread, sample_plan }
import ./verdict { Verdict, good_days }

// The open water between two decks, in centimeters.
fn gap(outcome: Outcome, tick: Int, a: Int, b: Int) -> F64 {
  (one, other) = (outcome.frames[tick][a], outcome.frames[tick][b])
  radii = 100 * (outcome.rafts[a].radius + outcome.rafts[b].radius)
  F64((one.x - other.x).pow(2) + (one.y - other.y).pow(2)).sqrt() - F64(radii)
}

fn can_cross(outcome: Outcome, tick: Int, a: Int, b: Int) -> Bool {
  gap(outcome, tick, a, b) <= 200.0 and gap(outcome, tick + 1, a, b) <= 200.0
}

fn first_arrival(outcome: Outcome, from: Int, start: Int, goal: Int, deadline: Int) -> Int? {
  count = outcome.rafts.size
  var could_be_on = List.filled_by(count, raft => raft == from)
  for tick in start..deadline {
    if could_be_on[goal] { return tick }
    could_be_on = List.filled_by(count, b => count.any_below(a => {
      could_be_on[a] and can_cross(outcome, tick, a, b)
    }))
  }

  if could_be_on[goal] and start <= deadline { deadline } else { none }
}

// Returns the arrival of each of the resident's trips, and how each of their days went.
fn live_through(outcome: Outcome, resident: Resident) -> (List<Int?>, List<Verdict>) {
  var arrivals = List<Int?>(), verdicts = List<Verdict>(), here = resident.home
  for midnight in [-48, 240] {
    var now = midnight + 6 * 12, absences = List<Verdict>(), delays = List<Verdict>()
    for errand in resident.errands {
      due = midnight + errand.due_hour * 12
      arrival = first_arrival(outcome, here, now, errand.raft, due + 4 * 12)
      arrivals.push(arrival)
      if arrival is some(tick) {
        (here, now) = (errand.raft, tick + errand.hours * 12)
        if tick > due { delays.push(:late(errand.purpose, tick - due)) }
      } else {
        absences.push(:missed(errand.purpose))
      }
    }

    homecoming = first_arrival(outcome, here, now, resident.home, midnight + 28 * 12)
    arrivals.push(homecoming)
    if homecoming is some(tick) {
      here = resident.home
      evening: Verdict = if tick > midnight + 24 * 12 { :home_late(tick) } else { :good(tick) }
      verdicts.push((absences + delays + [evening])[0])
    } else {
      verdicts.push(:stranded(here))
    }
  }

  (arrivals, verdicts)
}

// The tick of each crossing and the raft that it leaves, from the last back to the first.
type Steps = List<(Int, Int)>

// Tries the rafts in every order that repeats none, and makes each crossing at its first chance.
fn ways_on(
  outcome: Outcome,
  made: Steps,
  here: Int,
  now: Int,
  goal: Int,
  arrival: Int,
) -> List<Steps> {
  if here == goal { return [made] }
  var ways = List<Steps>()
  for next in 0..outcome.rafts.size {
    if next == here or made.any(step => step.1 == next) { continue }
    for tick in now..arrival {
      if can_cross(outcome, tick, here, next) {
        ways += ways_on(outcome, [(tick, here)] + made, next, tick + 1, goal, arrival)
        break
      }
    }
  }

  ways
}

fn check_ways(outcome: Outcome, journey: Journey) {
  for trip in journey.trips {
    arrival = trip.arrival else continue
    var taken: Steps = []
    for tick in reverse trip.start..arrival {
      if journey.places[tick] != journey.places[tick + 1] {
        taken.push((tick, journey.places[tick]))
      }
    }

    ways = ways_on(outcome, [], journey.places[trip.start], trip.start, trip.goal, arrival)
    expect ways.min_by(way => (way.size, way)) == taken
  }
}

fn check_against_model(harbor: Harbor, outcome: Outcome) {
  for index, resident in harbor.residents {
    journey = outcome.journeys[index]
    (arrivals, verdicts) = live_through(outcome, resident)
    expect journey.trips.map(trip => trip.arrival.map(tick => Int(tick))) == arrivals
    expect Day.all.map(day => Verdict.of(journey, day)) == verdicts
    expect good_days([journey]) == verdicts.count(it => it is :good(_))
    check_ways(outcome, journey)
  }
}

fn check_clearances(outcome: Outcome) {
  for tick in 0..=last_tick {
    for b, raft in outcome.rafts {
      (middle, radius) = (outcome.frames[tick][b], 100 * raft.radius)
      expect radius <= middle.x <= 1100_00 - radius and radius <= middle.y <= 620_00 - radius
      for a in 0..b { expect gap(outcome, tick, a, b) > -500.0 }
    }
  }
}

test "every arrival, way and verdict is as the model has it" {
  harbor = harbors[each(0..harbors.size)]
  moorings = sample_plan(harbor, Spread.all[each(0..Spread.all.size)], u64(each(0..12)))
  check_against_model(harbor, Outcome.of(harbor, moorings))
}

test "even in a crush, decks stay off the shore and overlap by less than five meters" {
  harbor = harbors[each(0..harbors.size)]
  moorings = sample_plan(harbor, Spread.all[each(0..Spread.all.size)], u64(each(0..12)))
  check_clearances(Outcome.of(harbor, moorings))
}

test "the starting plans and the pilot's agree with the model, and keep their decks clear" {
  harbor = harbors[each(0..harbors.size)]
  for moorings in [starting_plan(harbor), harbor.pilots_plan] {
    outcome = Outcome.of(harbor, moorings)
    check_against_model(harbor, outcome)
    check_clearances(outcome)
  }
}

test "any plan agrees with the model, and keeps its decks clear" (
  choice: u8,
  spread: Spread,
  seed: u64,
) {
  harbor = harbors[choice % harbors.size]
  outcome = Outcome.of(harbor, sample_plan(harbor, spread, seed))
  check_against_model(harbor, outcome)
  check_clearances(outcome)
}
