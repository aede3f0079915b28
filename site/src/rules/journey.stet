// A resident's two days: out to each errand in turn, and home again.
import ./clock { Day, last_tick, ticks_per_hour }
import ./logbook { Logbook }
import ./resident { Errand, Resident, hours_of_grace, waking_hour }
import ./route { earliest_route, is_out_of_reach, is_walk }

// One attempt to get somewhere. A trip with no errand is the way home. If there's no way to arrive
// by the deadline, it has no arrival, and the resident stays where they are.
pub data Trip { day: Day, errand: Errand?, goal: Size, start: Size, deadline: Int, arrival: Size? }

// `places` has the raft that the resident is on at each tick.
pub data Journey { places: List<Size>, trips: List<Trip> }

// The resident is always on one of the rafts, and changes rafts only where decks touch.
pub spec fn stays_dry(logbook: Logbook, places: [Size]) -> Bool {
  places.size > 0
    and is_walk(logbook, 0, places)
    and every raft in places { raft < logbook.raft_count }
}

// The resident does arrive when the trip says, and couldn't have been there sooner. They give up
// only if there's no way at all.
pub spec fn is_earliest(logbook: Logbook, places: [Size], trip: Trip) -> Bool {
  from = places.get(trip.start) else return false
  match trip.arrival {
    some(tick) => trip.start <= tick
      and places.get(tick) == trip.goal
      and is_out_of_reach(logbook, from, trip.start, trip.goal, tick)
    none => is_out_of_reach(logbook, from, trip.start, trip.goal, trip.deadline + 1)
  }
}

pub spec fn Journey.keeps_to(self, logbook: Logbook) -> Bool {
  stays_dry(logbook, @places) and every trip in @trips { is_earliest(logbook, @places, trip) }
}

pub fn Journey.of(resident: Resident, logbook: Logbook) -> Journey {
  require resident.home < logbook.raft_count
  claim result.keeps_to(logbook)
  claim result.places.size == last_tick + 1

  var journey = Journey { places: [resident.home], trips: [] }
  journey.spend_day(:monday, resident, logbook)
  journey.spend_day(:tuesday, resident, logbook)
  journey
}

fn Journey.spend_day(edit self, day: Day, resident: Resident, logbook: Logbook) {
  proved require @keeps_to(logbook) and @now() <= day.end()
  claim @keeps_to(logbook) and @now() == day.end()

  @wait_until(day.at(waking_hour), logbook)
  for errand in resident.errands {
    invariant @keeps_to(logbook) and @now() <= day.end()

    if @travel(day, errand, errand.raft, day.at(errand.due_hour + hours_of_grace), logbook) {
      @wait_until(@now() + errand.hours * ticks_per_hour, logbook)
    }
  }

  _ = @travel(day, none, resident.home, day.end(), logbook)
  @wait_until(day.end(), logbook)
}

fn Journey.now(self) -> Int { @places.size - 1 }

// Only the claim needs the logbook.
fn Journey.wait_until(edit self, tick: Int, logbook: Logbook) {
  proved require @keeps_to(logbook)
  claim @keeps_to(logbook) and @now() == max(tick, old @now())

  if tick > @now() { @places += List.filled(tick - @now(), @places[@now()]) }
}

// Returns whether the resident arrived.
fn Journey.travel(
  edit self,
  day: Day,
  errand: Errand?,
  goal: Size,
  deadline: Int,
  logbook: Logbook,
) -> Bool {
  proved require @keeps_to(logbook)
  claim @keeps_to(logbook)
  claim if result { @now() <= deadline } else { @places == old @places }

  start = @now()
  route = earliest_route(logbook, @places[start], start, goal, deadline) else {
    @trips.push(Trip { day, errand, goal, start, deadline, arrival: none })
    return false
  }

  @places.extend(route[1..])
  @trips.push(Trip { day, errand, goal, start, deadline, arrival: @now() })
  true
}

// How many people are on each raft at this tick.
pub fn head_counts(journeys: [Journey], raft_count: Size, tick: Size) -> List<Int> {
  claim result.size == raft_count and result.sum() == journeys.size
  claim every raft in 0..raft_count {
    result[raft] == journeys.count(journey => journey.places[tick] == raft)
  }

  var counts = List.filled(raft_count, 0)
  for journey in journeys { counts[journey.places[tick]] += 1 }

  counts
}
