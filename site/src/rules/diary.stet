// One resident's day, as they would tell it.
import ./clock { Day, duration_text, ticks_per_hour, time_text }
import ./harbor { Harbor }
import ./journey { Journey, Trip }
import ./verdict { lateness }

pub data Entry { tick: Int, text: Text, is_trouble: Bool = false }

pub fn diary(harbor: Harbor, journey: Journey, day: Day) -> List<Entry> {
  journey.trips.filter(trip => trip.day == day).flat_map(trip => {
    arrival = trip.arrival else return [giving_up(harbor, journey.places[trip.start], trip)]
    crossings(harbor, journey.places, trip.start, arrival) + arriving(trip, arrival)
  })
}

fn giving_up(harbor: Harbor, here: Size, trip: Trip) -> Entry {
  text = if trip.errand is none {
    "No way home tonight. I'll have to sleep aboard {harbor.districts[here].name}."
  } else {
    "No way to reach {harbor.districts[trip.goal].name}, even by {time_text(trip.deadline)}."
  }

  Entry { tick: trip.start, text, is_trouble: true }
}

fn crossings(harbor: Harbor, places: [Size], start: Size, arrival: Size) -> List<Entry> {
  var entries = List<Entry>(), waited = 0
  for tick in start..arrival {
    if places[tick + 1] == places[tick] {
      waited += 1
      continue
    }

    wait = if waited == 0 { "" } else { ", after waiting {duration_text(waited)}" }
    raft = harbor.districts[places[tick + 1]].name
    entries.push(Entry { tick, text: "Stepped over to {raft}{wait}." })
    waited = 0
  }

  entries
}

fn arriving(trip: Trip, tick: Size) -> List<Entry> {
  is_trouble = lateness(trip) > 0
  how_late = if is_trouble { ", {duration_text(lateness(trip))} late" } else { "" }
  errand = trip.errand else {
    text = if tick == trip.start { "Stayed at home." } else { "Home again{how_late}." }
    return [Entry { tick, text, is_trouble }]
  }

  [
    Entry { tick, text: "At {errand.purpose.place}{how_late}.", is_trouble },
    Entry { tick: tick + errand.hours * ticks_per_hour, text: "Done with {errand.purpose.place}." },
  ]
}
