// A resident's two days: out to each errand in turn, and home again.
import ./clock { Day, last_tick, ticks_per_hour }
import ./logbook { Logbook }
import ./resident { Errand, Resident, hours_of_grace, waking_hour }
import ./route { earliest_route, is_best, is_out_of_reach, is_walk }

// One attempt to get somewhere. A trip with no errand is the way home. If there's no way to arrive
// by the deadline, it has no arrival, and the resident stays where they are.
pub data Trip { day: Day, errand: Errand?, goal: Size, start: Size, deadline: Int, arrival: Size? }

// `places` has the raft that the resident is on at each tick.
pub data Journey { places: List<Size>, trips: List<Trip> }

// The resident is always on one of the rafts, and changes rafts only where decks touch.
pub spec fn stays_dry(logbook: Logbook, places: [Size]) -> Bool {
  places.size > 0
    and is_walk(logbook, 0, places)
    and every raft in places { raft < logbook.raft_count }
}

// The resident does arrive when the trip says, and couldn't have been there sooner. They give up
// only if there's no way at all.
pub spec fn is_earliest(logbook: Logbook, places: [Size], trip: Trip) -> Bool {
  from = places.get(trip.start) else return false
  match trip.arrival {
    some(tick) => trip.start <= tick
      and places.get(tick) == trip.goal
      and is_out_of_reach(logbook, from, trip.start, trip.goal, tick)
    none => is_out_of_reach(logbook, from, trip.start, trip.goal, trip.deadline + 1)
  }
}

// No way that arrives as soon has fewer crossings than the resident's, or wins a tie with it.
pub spec fn takes_best_way(logbook: Logbook, places: [Size], trip: Trip) -> Bool {
  tick = trip.arrival else return true
  trip.start <= tick < places.size
    and is_best(logbook, places[trip.start], trip.start, trip.goal, places[trip.start..tick + 1])
}

pub spec fn Journey.keeps_to(self, logbook: Logbook) -> Bool {
  stays_dry(logbook, @places) and every trip in @trips {
    is_earliest(logbook, @places, trip) and takes_best_way(logbook, @places, trip)
  }
}

// A trip that's given up ends as soon as it starts.
pub spec fn Trip.end(self) -> Size { @arrival else @start }

// The resident is on one raft from the tick `from` to the tick `until`.
pub spec fn stays_put(places: [Size], from: Int, until: Int) -> Bool {
  0 <= from <= until < places.size and every tick in from..=until { places[tick] == places[from] }
}

// Each day has a trip for each errand, and then one home. This is the index of the day's first.
pub spec fn first_trip(resident: Resident, day: Day) -> Int {
  if day == :monday { 0 } else { resident.errands.size + 1 }
}

pub spec fn day_of_trip(resident: Resident, index: Int) -> Day {
  if index < first_trip(resident, :tuesday) { :monday } else { :tuesday }
}

pub spec fn errand_of_trip(resident: Resident, index: Int) -> Errand? {
  resident.errands.get(index - first_trip(resident, day_of_trip(resident, index)))
}

// The hours here and below are written out, so that a slip in the code's constants isn't repeated.
pub spec fn deadline_for(day: Day, errand: Errand?) -> Int {
  if errand is some(it) { day.at(it.due_hour) + 4 * 12 } else { day.end() }
}

// The trip is the one that the resident's routine has at this index.
pub spec fn is_called_for(resident: Resident, index: Int, trip: Trip) -> Bool {
  trip.day == day_of_trip(resident, index)
    and trip.errand == errand_of_trip(resident, index)
    and trip.goal == (trip.errand?.raft else resident.home)
    and trip.deadline == deadline_for(trip.day, trip.errand)
}

// A day's first trip starts at six. Any other starts once the errand before it has had its hours,
// or has been given up.
pub spec fn time_to_leave(resident: Resident, trips: [Trip], index: Int) -> Int {
  if index == first_trip(resident, :monday) { return Day.monday.at(6) }
  if index == first_trip(resident, :tuesday) { return Day.tuesday.at(6) }
  previous = trips[index - 1]
  match (previous.errand, previous.arrival) {
    (some(errand), some(arrival)) => arrival + errand.hours * 12
    else => previous.end()
  }
}

// When the trips before this index were over.
pub spec fn idle_since(trips: [Trip], index: Int) -> Int {
  if index == 0 { 0 } else { trips[index - 1].end() }
}

// The trip is over within its day, and has an arrival just if it ends at its goal by its deadline.
pub spec fn ends_as_told(places: [Size], trip: Trip) -> Bool {
  has_arrived = places.get(trip.end()) == trip.goal and trip.end() <= trip.deadline
  trip.day.at(6) <= trip.start <= trip.end() <= trip.day.end()
    and has_arrived == (trip.arrival is not none)
}

// The resident starts at home, makes the trips of their routine in order and on cue, and doesn't
// stir between them.
pub spec fn Journey.has_followed(self, resident: Resident) -> Bool {
  @places.first() == resident.home
    and stays_put(@places, idle_since(@trips, @trips.size), @places.size - 1)
    and every index in 0..@trips.size {
      trip = @trips[index]
      is_called_for(resident, index, trip)
        and trip.start == time_to_leave(resident, @trips, index)
        and stays_put(@places, idle_since(@trips, index), trip.start)
        and ends_as_told(@places, trip)
    }
}

// The journey is the whole of this resident's two days.
pub spec fn Journey.belongs_to(self, resident: Resident) -> Bool {
  @has_followed(resident)
    and @trips.size == 2 * (resident.errands.size + 1)
    and @places.size == last_tick + 1
}

pub fn Journey.of(resident: Resident, logbook: Logbook) -> Journey {
  require resident.home < logbook.raft_count
  claim result.keeps_to(logbook)
  claim result.belongs_to(resident)

  var journey = Journey { places: [resident.home], trips: [] }
  journey.spend_day(:monday, resident, logbook)
  journey.spend_day(:tuesday, resident, logbook)
  journey
}

// The harm, in an employer's terms: whoever turns up is there until their hours are done.
pub proof fn nobody_leaves_early(journey: Journey, resident: Resident, index: Size) {
  require journey.belongs_to(resident) and index < journey.trips.size

  spec trip = journey.trips[index]
  claim if trip.errand is some(errand) and trip.arrival is some(arrival) {
    puts_in_the_hours(journey.places, errand, arrival)
  }
}

pub spec fn puts_in_the_hours(places: [Size], errand: Errand, arrival: Int) -> Bool {
  every tick in arrival..=arrival + errand.hours * 12 { places.get(tick) == errand.raft }
}

fn Journey.spend_day(edit self, day: Day, resident: Resident, logbook: Logbook) {
  proved require @keeps_to(logbook) and @now() == day.start
  proved require @has_followed(resident) and @trips.size == first_trip(resident, day)
  claim @keeps_to(logbook) and @now() == day.end()
  claim @has_followed(resident) and @trips.size == old @trips.size + resident.errands.size + 1

  @wait_until(day.at(waking_hour), resident, logbook)
  for done, errand in resident.errands {
    invariant @has_followed(resident) and @trips.size == first_trip(resident, day) + done
    invariant @now() == time_to_leave(resident, @trips, @trips.size)

    if @travel(day, errand, resident, logbook) {
      @wait_until(@now() + errand.hours * ticks_per_hour, resident, logbook)
    }
  }

  _ = @travel(day, none, resident, logbook)
  @wait_until(day.end(), resident, logbook)
}

fn Journey.now(self) -> Int { @places.size - 1 }

// Only the claims need the resident and the logbook.
fn Journey.wait_until(edit self, tick: Int, resident: Resident, logbook: Logbook) {
  proved require @keeps_to(logbook) and @has_followed(resident)
  claim @keeps_to(logbook) and @now() == max(tick, old @now())
  claim @has_followed(resident) and @trips == old @trips

  if tick > @now() { @places += List.filled(tick - @now(), @places[@now()]) }
}

// Sets out on the errand, or for home if there's none. Returns whether the resident arrived.
fn Journey.travel(
  edit self,
  day: Day,
  errand: Errand?,
  resident: Resident,
  logbook: Logbook,
) -> Bool {
  proved require @keeps_to(logbook) and @has_followed(resident)
  proved require day == day_of_trip(resident, @trips.size)
  proved require errand == errand_of_trip(resident, @trips.size)
  proved require @now() == time_to_leave(resident, @trips, @trips.size) and @now() <= day.end()
  claim @keeps_to(logbook) and @has_followed(resident) and @trips.size == old @trips.size + 1
  claim if result { @now() <= deadline_for(day, errand) } else { @places == old @places }
  claim @trips.last() is some(trip)
    and trip.end() == @now()
    and result == (trip.arrival is not none)

  (goal, deadline) = match errand {
    some(it) => (it.raft, day.at(it.due_hour + hours_of_grace))
    none => (resident.home, day.end())
  }

  start = @now()
  route = earliest_route(logbook, @places[start], start, goal, deadline) else {
    @trips.push(Trip { day, errand, goal, start, deadline, arrival: none })
    return false
  }

  @places.extend(route[1..])
  @trips.push(Trip { day, errand, goal, start, deadline, arrival: @now() })
  true
}

// How many people are on each raft at this tick.
pub fn head_counts(journeys: [Journey], raft_count: Size, tick: Size) -> List<Int> {
  claim result.size == raft_count and result.sum() == journeys.size
  claim every raft in 0..raft_count {
    result[raft] == journeys.count(journey => journey.places[tick] == raft)
  }

  var counts = List.filled(raft_count, 0)
  for journey in journeys { counts[journey.places[tick]] += 1 }

  counts
}
