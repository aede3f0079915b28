// One resident's day, as they would tell it.
import ./clock { Day, duration_text, ticks_per_hour, time_text }
import ./harbor { Harbor }
import ./journey { Journey, Trip }
import ./verdict { lateness }

// If the entry tells how a trip ended, `ended_trip` is that trip's place in the journey.
pub data Entry { tick: Int, text: Text, is_trouble: Bool = false, ended_trip: Size? = none }

pub fn diary(harbor: Harbor, journey: Journey, day: Day) -> List<Entry> {
  var entries = List<Entry>()
  for index, trip in journey.trips {
    if trip.day != day { continue }
    if trip.arrival is some(tick) {
      entries += crossings(harbor, journey.places, trip.start, tick) + arriving(trip, index, tick)
    } else {
      entries.push(giving_up(harbor, journey.places[trip.start], trip, index))
    }
  }

  entries
}

fn giving_up(harbor: Harbor, here: Size, trip: Trip, index: Size) -> Entry {
  text = if trip.errand is none {
    "No way home tonight. I'll have to sleep aboard {harbor.districts[here].name}."
  } else {
    "No way to reach {harbor.districts[trip.goal].name}, even by {time_text(trip.deadline)}."
  }

  Entry { tick: trip.start, text, is_trouble: true, ended_trip: index }
}

spec fn names_the_raft_reached(harbor: Harbor, places: [Size], entry: Entry) -> Bool {
  places.get(entry.tick + 1) is some(raft)
    and harbor.districts.get(raft) is some(district)
    and entry.text.bytes.starts_with("Stepped over to {district.name}".bytes)
}

fn crossings(harbor: Harbor, places: [Size], start: Size, arrival: Size) -> List<Entry> {
  claim result.map(entry => entry.tick)
    == range_list(start, arrival).filter(tick => places[tick] != places[tick + 1])
  claim every entry in result { names_the_raft_reached(harbor, places, entry) }

  var entries = List<Entry>(), waited = 0
  for tick in start..arrival {
    if places[tick + 1] == places[tick] {
      waited += 1
      continue
    }

    wait = if waited == 0 { "" } else { ", after waiting {duration_text(waited)}" }
    raft = harbor.districts[places[tick + 1]].name
    entries.push(Entry { tick, text: "Stepped over to {raft}{wait}." })
    waited = 0
  }

  entries
}

fn arriving(trip: Trip, index: Size, tick: Size) -> List<Entry> {
  is_trouble = lateness(trip) > 0
  how_late = if is_trouble { ", {duration_text(lateness(trip))} late" } else { "" }
  errand = trip.errand else {
    text = if tick == trip.start { "Stayed at home." } else { "Home again{how_late}." }
    return [Entry { tick, text, is_trouble, ended_trip: index }]
  }

  [
    Entry { tick, text: "At {errand.purpose.place}{how_late}.", is_trouble, ended_trip: index },
    Entry { tick: tick + errand.hours * ticks_per_hour, text: "Done with {errand.purpose.place}." },
  ]
}
