// How a resident's day went.
import ./clock { Day }
import ./journey { Journey, Trip, first_trip, nobody_leaves_early, puts_in_the_hours }
import ./resident { Errand, Purpose, Resident, bedtime_hour, waking_hour }

part proofs/verdict

// These go from worst to best, and a day gets the worst that applies.
pub type Verdict =
  | stranded(raft: Size)
  | missed(Purpose)
  | late(Purpose, ticks: Int)
  | home_late(arrival: Size)
  | good(arrival: Size)

pub fn due_tick(trip: Trip) -> Int { trip.day.at(trip.errand?.due_hour else bedtime_hour) }

// How many ticks late the trip ended. It's 0 for one that was on time, or that was never made.
pub fn lateness(trip: Trip) -> Int {
  arrival = trip.arrival else return 0
  max(0, arrival - due_tick(trip))
}

// The verdict is true of this resident's day. No two cases can both be, so each is given exactly
// when it's deserved.
pub spec fn Verdict.is_fair(self, journey: Journey, resident: Resident, day: Day) -> Bool {
  (errands, first) = (resident.errands, first_trip(resident, day))
  bed = journey.places[day.end()]
  homecoming = journey.trips[first + errands.size].arrival
  made_all = every i in 0..errands.size { journey.trips[first + i].arrival is not none }
  kept_time = every i in 0..errands.size {
    journey.trips[first + i].arrival is some(tick) and tick <= day.at(errands[i].due_hour)
  }

  (self is :stranded(_)) == (bed != resident.home) and match self {
    :stranded(raft) => raft == bed
    :missed(purpose) => any i in 0..errands.size {
      errands[i].purpose == purpose and journey.trips[first + i].arrival is none
    }
    :late(purpose, ticks) => made_all and ticks > 0 and any i in 0..errands.size {
      errands[i].purpose == purpose
        and journey.trips[first + i].arrival is some(tick)
        and tick == day.at(errands[i].due_hour) + ticks
    }
    :home_late(tick) => kept_time and homecoming == tick and tick > day.at(24)
    :good(tick) => kept_time and homecoming == tick and tick <= day.at(24)
  }
}

pub fn Verdict.of(journey: Journey, day: Day) -> Verdict {
  claim every resident: Resident {
    if journey.belongs_to(resident) { result.is_fair(journey, resident, day) }
  }

  trips = journey.trips.filter(trip => trip.day == day)
  prove every resident: Resident {
    if journey.belongs_to(resident) { are_days_trips(trips, journey, resident, day) }
  } by {
    filtering_finds_the_day(journey, resident, day)
  }

  homecoming = trips.last()?.arrival else return :stranded(journey.places[day.end()])
  for trip in trips {
    if trip.errand is some(errand) and trip.arrival is none { return :missed(errand.purpose) }
  }

  slow_trip = trips.first_where(trip => lateness(trip) > 0) else return :good(homecoming)
  errand = slow_trip.errand else return :home_late(homecoming)
  :late(errand.purpose, lateness(slow_trip))
}

// The harm, told by the resident's thread alone: on a good day they're at each errand by its hour
// and for all of its hours, and at home from midnight on.
pub proof fn a_good_day_was_good(journey: Journey, resident: Resident, day: Day) {
  require journey.belongs_to(resident) and Verdict.of(journey, day) is :good(_)
  claim every tick in day.at(24)..=day.end() { journey.places[tick] == resident.home }
  claim every i in 0..resident.errands.size { attends(journey.places, resident.errands[i], day) }

  prove every i in 0..resident.errands.size {
    attends(journey.places, resident.errands[i], day)
  } by {
    nobody_leaves_early(journey, resident, first_trip(resident, day) + i)
  }
}

pub spec fn attends(places: [Size], errand: Errand, day: Day) -> Bool {
  any arrival in day.at(6)..=day.at(errand.due_hour) { puts_in_the_hours(places, errand, arrival) }
}

pub fn good_days(journeys: [Journey]) -> Int {
  journeys.sum(journey => Int(Day.all.count(day => Verdict.of(journey, day) is :good(_))))
}

pub fn are_all_content(journeys: [Journey]) -> Bool {
  claim result == every journey in journeys {
    Verdict.of(journey, :monday) is :good(_) and Verdict.of(journey, :tuesday) is :good(_)
  }

  good_days(journeys) == Day.all.size * journeys.size
}

// When a stranded resident turns in: at midnight, or after their last errand if that ends later.
pub fn bedtime(journey: Journey, day: Day) -> Int {
  way_home =
    journey.trips.last_where(trip => trip.day == day) else panic("each day has a trip home")
  max(day.at(bedtime_hour), way_home.start)
}

// Whether this is a night, from bedtime to waking, that the resident has to spend away from home.
pub fn is_sleeping_out(journey: Journey, tick: Int) -> Bool {
  Day.all.any(day => {
    bedtime(journey, day) <= tick < day.at(24 + waking_hour)
      and Verdict.of(journey, day) is :stranded(_)
  })
}
