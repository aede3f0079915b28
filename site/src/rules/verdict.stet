// How a resident's day went.
import ./clock { Day }
import ./journey { Journey, Trip }
import ./resident { Purpose, bedtime_hour, waking_hour }

// These go from worst to best, and a day gets the worst that applies.
pub type Verdict =
  | stranded(raft: Size)
  | missed(Purpose)
  | late(Purpose, ticks: Int)
  | home_late(arrival: Size)
  | good(arrival: Size)

// How many ticks late the trip ended. It's 0 for one that was on time, or that was never made.
pub fn lateness(trip: Trip) -> Int {
  arrival = trip.arrival else return 0
  max(0, arrival - trip.day.at(trip.errand?.due_hour else bedtime_hour))
}

pub fn Verdict.of(journey: Journey, day: Day) -> Verdict {
  trips = journey.trips.filter(trip => trip.day == day)
  homecoming = trips.last()?.arrival else return :stranded(journey.places[day.end()])
  for trip in trips {
    if trip.errand is some(errand) and trip.arrival is none { return :missed(errand.purpose) }
  }

  slow_trip = trips.first_where(trip => lateness(trip) > 0) else return :good(homecoming)
  errand = slow_trip.errand else return :home_late(homecoming)
  :late(errand.purpose, lateness(slow_trip))
}

pub fn good_days(journeys: [Journey]) -> Int {
  journeys.sum(journey => Int(Day.all.count(day => Verdict.of(journey, day) is :good(_))))
}

pub fn are_all_content(journeys: [Journey]) -> Bool {
  good_days(journeys) == Day.all.size * journeys.size
}

// Whether this is a night, from bedtime to waking, that the resident has to spend away from home.
pub fn is_sleeping_out(journey: Journey, tick: Int) -> Bool {
  Day.all.any(day => {
    day.at(bedtime_hour) <= tick < day.at(24 + waking_hour)
      and Verdict.of(journey, day) is :stranded(_)
  })
}
