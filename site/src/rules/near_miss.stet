// How near a failed trip came. This only reads an Outcome, so nobody crosses at a near miss.
import ./drift { Raft }
import ./geometry { Point, centimeters_per_meter }
import ./journey { Trip }
import ./logbook { Logbook }
import ./outcome { Outcome }
import ./reach { first_chances, last_chances }
import ./resident { Resident }
import ./route { can_reach }
import ./verdict { due_tick, lateness }

part proofs/near_miss

// A step from one raft to another during a tick, over `gap` meters of water. The fields are in the
// order that decides which of two is nearer.
pub data NearMiss { gap: Int, tick: Size, from: Size, to: Size }
pub NearMiss is Ordered

// What became of a trip.
pub type Fate = on_time | set_out_too_late | missed_by(NearMiss)

// Someone on the raft `from` at the tick `start` has to be on `goal` by the tick `due`.
pub data Need { from: Size, start: Size, goal: Size, due: Int }

// Midnight is written out, so that a slip in the code's constant isn't repeated.
pub spec fn Need.of(places: [Size], trip: Trip) -> Need {
  due = trip.day.at(trip.errand?.due_hour else 24)
  Need { from: places[trip.start], start: trip.start, goal: trip.goal, due }
}

pub spec fn Need.is_met(self, logbook: Logbook) -> Bool {
  can_reach(logbook, @from, @start, @goal, @due)
}

// The recorded touches lead to the raft `a` by this tick, and on from `b` after it, in time.
pub spec fn Need.is_saved_by(self, logbook: Logbook, tick: Int, a: Size, b: Size) -> Bool {
  @start <= tick < @due
    and a < logbook.raft_count
    and b < logbook.raft_count
    and can_reach(logbook, @from, @start, a, tick)
    and can_reach(logbook, b, tick + 1, @goal, @due)
}

// The two decks' edges are at most this many meters apart.
pub spec fn are_within(rafts: [Raft], frame: [Point], a: Int, b: Int, meters: Int) -> Bool {
  (across, down) = (frame[a].x - frame[b].x, frame[a].y - frame[b].y)
  reach = 100 * (rafts[a].radius + rafts[b].radius + meters)
  reach >= 0 and across * across + down * down <= reach * reach
}

pub spec fn stay_within(outcome: Outcome, tick: Int, a: Int, b: Int, meters: Int) -> Bool {
  are_within(outcome.rafts, outcome.frames[tick], a, b, meters)
    and are_within(outcome.rafts, outcome.frames[tick + 1], a, b, meters)
}

// The water between two decks at the wider end of a tick, rounded up to a whole meter.
pub fn gap_at(outcome: Outcome, tick: Size, a: Size, b: Size) -> Int {
  claim every meters: Int {
    stay_within(outcome, tick, a, b, meters) == (result <= meters)
  }

  (now, next) = (outcome.frames[tick], outcome.frames[tick + 1])
  squared = max(now[a].minus(now[b]).length_squared(), next[a].minus(next[b]).length_squared())
  root = squared.isqrt()
  centimeters = if root * root == squared { root } else { root + 1 }
  centimeters.ceil_div(centimeters_per_meter) - outcome.rafts[a].radius - outcome.rafts[b].radius
}

// The step would save the trip, and no other that would comes before it.
pub spec fn NearMiss.is_nearest(self, outcome: Outcome, need: Need) -> Bool {
  need.is_saved_by(outcome.logbook, @tick, @from, @to)
    and @gap == gap_at(outcome, @tick, @from, @to)
    and every tick: Size {
      every a: Size {
        every b: Size {
          if need.is_saved_by(outcome.logbook, tick, a, b) { @is_as_near_as(outcome, tick, a, b) }
        }
      }
    }
}

pub spec fn NearMiss.is_as_near_as(self, outcome: Outcome, tick: Size, a: Size, b: Size) -> Bool {
  (@gap, @tick, @from, @to) <= (gap_at(outcome, tick, a, b), tick, a, b)
}

fn nearest_step(outcome: Outcome, need: Need) -> NearMiss {
  require need.start < need.due
  claim result.is_nearest(outcome, need)

  first = first_chances(outcome.logbook, need.from, need.start, need.due)
  last = last_chances(outcome.logbook, need.goal, need.start, need.due)

  // Stepping straight to the goal would always do.
  var nearest = step_at(outcome, need.start, need.from, need.goal)
  for a in 0..first.size {
    for b in 0..last.size {
      for tick in first[a]..last[b] {
        invariant need.is_saved_by(outcome.logbook, nearest.tick, nearest.from, nearest.to)
        invariant nearest.gap == gap_at(outcome, nearest.tick, nearest.from, nearest.to)
        invariant every left in 0..first.size {
          every reached in 0..last.size {
            every time in first[left]..last[reached] {
              is_done = (left, reached, time) < (a, b, tick)
              if is_done { nearest.is_as_near_as(outcome, time, left, reached) }
            }
          }
        }

        step = step_at(outcome, tick, a, b)
        if step < nearest { nearest = step }
      }
    }
  }

  nearest
}

fn step_at(outcome: Outcome, tick: Size, from: Size, to: Size) -> NearMiss {
  NearMiss { gap: gap_at(outcome, tick, from, to), tick, from, to }
}

// No two cases can both be, so a trip has a near miss exactly when it failed with time to spare.
pub spec fn Fate.is_fair(self, outcome: Outcome, places: [Size], trip: Trip) -> Bool {
  need = Need.of(places, trip)
  was_on_time = trip.arrival is some(tick) and tick <= need.due
  match self {
    :on_time => was_on_time
    :set_out_too_late => not was_on_time and trip.start >= need.due
    :missed_by(miss) => not was_on_time and trip.start < need.due and miss.is_nearest(outcome, need)
  }
}

fn Fate.of(outcome: Outcome, places: [Size], trip: Trip) -> Fate {
  require trip.start < places.size
  claim result.is_fair(outcome, places, trip)

  if trip.arrival is not none and lateness(trip) == 0 { return :on_time }
  need = Need { from: places[trip.start], start: trip.start, goal: trip.goal, due: due_tick(trip) }
  if need.start >= need.due { :set_out_too_late } else { :missed_by(nearest_step(outcome, need)) }
}

// For each resident, the fate of each of their trips.
pub fn fates_of(outcome: Outcome) -> List<List<Fate>> {
  claim result.size == outcome.journeys.size
  claim every resident, journey in outcome.journeys {
    result[resident].size == journey.trips.size and every index, trip in journey.trips {
      result[resident][index].is_fair(outcome, journey.places, trip)
    }
  }

  outcome.journeys.map(journey => journey.trips.map(trip => Fate.of(outcome, journey.places, trip)))
}

// `amended` is the logbook as it would be, had the decks `a` and `b` also touched at this tick.
pub spec fn adds_touch(amended: Logbook, logbook: Logbook, tick: Int, a: Size, b: Size) -> Bool {
  every time: Int {
    every one: Size {
      every other: Size {
        is_added = time == tick and ((one == a and other == b) or (one == b and other == a))
        amended.joins(time, one, other) == (logbook.joins(time, one, other) or is_added)
      }
    }
  }
}

// The harm, in a planner's terms: being sent to close a gap that isn't there, that wouldn't help,
// or that's wider than another which would. This tries any one touch that the logbook might gain.
pub proof fn no_near_miss_misleads(
  outcome: Outcome,
  resident: Resident,
  who: Size,
  index: Size,
  miss: NearMiss,
  amended: Logbook,
  tick: Size,
  a: Size,
  b: Size,
) {
  require who < outcome.journeys.size and index < outcome.journeys[who].trips.size

  spec journey = outcome.journeys[who]

  require journey.belongs_to(resident)
  require Fate.missed_by(miss).is_fair(outcome, journey.places, journey.trips[index])
  require a < outcome.rafts.size and b < outcome.rafts.size
  require adds_touch(amended, outcome.logbook, tick, a, b)

  spec need = Need.of(journey.places, journey.trips[index])
  claim not need.is_met(outcome.logbook)
  claim if (tick, a, b) == (miss.tick, miss.from, miss.to) {
    need.is_met(amended) and a != b and not outcome.logbook.joins(tick, a, b)
  }

  claim if need.is_met(amended) { miss.gap <= gap_at(outcome, tick, a, b) }

  one_more_touch(amended, outcome.logbook, tick, a, b, need.from, need.start, need.goal, need.due)
  if need.is_saved_by(outcome.logbook, tick, b, a) { gaps_go_both_ways(outcome, tick, a, b) }
  if a == b or outcome.logbook.joins(tick, a, b) {
    if need.is_saved_by(outcome.logbook, tick, a, b) {
      ways_join_up(outcome.logbook, need.from, need.start, b, tick + 1, need.goal, need.due)
    }
  }
}
