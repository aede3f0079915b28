// Near misses, in words. `fates` has the fate of each resident's trips.
import ./clock { Day, time_text }
import ./harbor { Harbor }
import ./journey { Journey }
import ./near_miss { Fate, NearMiss }
import ./report { named }

// A resident, and a place in their list of trips. Under every plan, that's the same errand or way
// home on the same day.
pub data TripId { resident: Size, index: Size }

pub fn TripId.text(self, harbor: Harbor, journeys: [Journey]) -> Text {
  trip = journeys[@resident].trips[@index]
  "{harbor.residents[@resident].name}, {trip.day.label}, to {harbor.districts[trip.goal].name}"
}

// One of the Gazette's lines: a near miss, all who had it, and the first trip that did.
pub data MissLine { miss: NearMiss, residents: List<Size>, first: TripId }

// Each of the day's near misses has one line, and the nearest comes first.
pub fn miss_lines(journeys: [Journey], fates: [List<Fate>], day: Day) -> List<MissLine> {
  var lines = Map<NearMiss, MissLine>()
  for resident, own in fates {
    for index, fate in own {
      :missed_by(miss) = fate else continue
      if journeys[resident].trips[index].day != day { continue }
      first = TripId { resident, index }
      edit line = lines.get_or_insert(miss, MissLine { miss, residents: [], first })
      if not line.residents.has(resident) { line.residents.push(resident) }
    }
  }

  lines.values().sorted_by(line => line.miss)
}

pub fn MissLine.sentence(self, harbor: Harbor) -> Text {
  "{named(harbor, @residents)}: {miss_text(harbor, @miss)}."
}

pub fn miss_text(harbor: Harbor, miss: NearMiss) -> Text {
  "{harbor.districts[miss.from].name} to {harbor.districts[miss.to].name}, {gap_text(miss)}"
}

pub fn fate_text(fate: Fate) -> Text {
  match fate {
    :on_time => "on time"
    :set_out_too_late => "set out too late"
    :missed_by(miss) => gap_text(miss)
  }
}

fn gap_text(miss: NearMiss) -> Text { "{miss.gap} m apart at {time_text(miss.tick)}" }
