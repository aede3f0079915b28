// These tests take the real harbors with plans near the pilot's, where rafts meet often, and check
// them against a plain model. The model uses only the frames, and none of the logbook's or the
// router's code.
import random
import ./harbors { harbors }
import ./plan { anchored_near }
import ./resident { Resident }
import ./verdict { good_days }

fn shaken_plan(harbor: Harbor, seed: u64) -> List<Mooring> {
  var rng = random.new(seed), moorings = copy harbor.pilots_plan
  for raft, district in harbor.districts {
    if district.is_fixed { continue }
    (x, y) = (moorings[raft].x + rng.below(81) - 40, moorings[raft].y + rng.below(81) - 40)
    moorings[raft] = anchored_near(harbor, moorings, raft, x, y)
    moorings[raft].chain = (moorings[raft].chain + rng.below(81) - 40).clamp(20, 300)
  }

  moorings
}

// The open water between two decks, in centimeters.
fn gap(outcome: Outcome, tick: Int, a: Int, b: Int) -> F64 {
  (one, other) = (outcome.frames[tick][a], outcome.frames[tick][b])
  radii = 100 * (outcome.rafts[a].radius + outcome.rafts[b].radius)
  F64((one.x - other.x).pow(2) + (one.y - other.y).pow(2)).sqrt() - F64(radii)
}

fn first_arrival(outcome: Outcome, from: Int, start: Int, goal: Int, deadline: Int) -> Int? {
  count = outcome.rafts.size
  var could_be_on = List.filled_by(count, raft => raft == from)
  for tick in start..deadline {
    if could_be_on[goal] { return tick }
    could_be_on = List.filled_by(count, b => count.any_below(a => {
      could_be_on[a] and gap(outcome, tick, a, b) <= 200.0 and gap(outcome, tick + 1, a, b) <= 200.0
    }))
  }

  if could_be_on[goal] and start <= deadline { deadline } else { none }
}

// Returns the arrival of each of the resident's trips, and how many of their days were good.
fn live_through(outcome: Outcome, resident: Resident) -> (List<Int?>, Int) {
  var arrivals = List<Int?>(), good = 0, here = resident.home
  for midnight in [-48, 240] {
    var now = midnight + 6 * 12, is_good = true
    errands = resident.errands.map(it => (it.raft, Int(it.due_hour), Int(it.hours)))
    for (goal, due, hours) in errands + [(resident.home, 24, 0)] {
      arrival = first_arrival(outcome, here, now, goal, midnight + (due + 4) * 12)
      arrivals.push(arrival)
      is_good = is_good and (arrival else 9999) <= midnight + due * 12
      if arrival is some(tick) { (here, now) = (goal, tick + hours * 12) }
    }

    if is_good { good += 1 }
  }

  (arrivals, good)
}

test "every arrival and every good day is as the model has it" {
  harbor = harbors[each(0..harbors.size)]
  outcome = Outcome.of(harbor, shaken_plan(harbor, u64(each(0..12))))
  for index, journey in outcome.journeys {
    (arrivals, good) = live_through(outcome, harbor.residents[index])
    expect journey.trips.map(trip => trip.arrival.map(tick => Int(tick))) == arrivals
    expect good_days([journey]) == good
  }
}

test "even in a crush, decks overlap by less than five meters" {
  harbor = harbors[each(0..harbors.size)]
  outcome = Outcome.of(harbor, shaken_plan(harbor, u64(each(0..12))))
  for tick in 0..=last_tick {
    for b in 0..outcome.rafts.size {
      for a in 0..b { expect gap(outcome, tick, a, b) > -500.0 }
    }
  }
}
