// The steps that tie a day's verdict to the resident's routine.
part of verdict

// `trips` has this day's errands, and then a way home that arrives just if the day ends there.
spec fn are_days_trips(trips: [Trip], journey: Journey, resident: Resident, day: Day) -> Bool {
  (first, count) = (first_trip(resident, day), resident.errands.size)
  trips.size == count + 1
    and (trips[count].arrival is none) == (journey.places[day.end()] != resident.home)
    and every i in 0..=count {
      trips[i] == journey.trips[first + i]
        and trips[i].day == day
        and trips[i].errand == resident.errands.get(i)
    }
}

proof fn filtering_finds_the_day(journey: Journey, resident: Resident, day: Day) {
  require journey.belongs_to(resident)

  spec trips = journey.trips.filter(trip => trip.day == day)
  claim are_days_trips(trips, journey, resident, day)

  spec first = first_trip(resident, day)
  days_lie_apart(journey.trips, first_trip(resident, :tuesday), day)
  prove every i in 0..=resident.errands.size { trips[i] == journey.trips[first + i] }
}

proof fn days_lie_apart(trips: [Trip], middle: Int, day: Day) {
  require 0 <= middle <= trips.size
  require every i in 0..trips.size { (trips[i].day == :monday) == (i < middle) }

  spec today = if day == :monday { trips[..middle] } else { trips[middle..] }
  claim identical(trips.filter(trip => trip.day == day), today)
}
