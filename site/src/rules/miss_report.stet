// Near misses, in words. `fates` has the fate of each resident's trips.
import ./clock { Day, time_text }
import ./harbor { Harbor }
import ./journey { Journey }
import ./near_miss { Fate, NearMiss }
import ./report { named }

// A resident, and a place in their list of trips. Under every plan, that's the same errand or way
// home on the same day.
pub data TripId { resident: Size, index: Size }

pub fn TripId.text(self, harbor: Harbor, journeys: [Journey]) -> Text {
  trip = journeys[@resident].trips[@index]
  "{harbor.residents[@resident].name}, {trip.day.label}, to {harbor.districts[trip.goal].name}"
}

// One of the Gazette's lines: a near miss, all who had it, and the first trip that did.
pub data MissLine { miss: NearMiss, residents: List<Size>, first: TripId }

// The near miss of this resident's trip, if there's such a trip on this day and it has one.
pub spec fn miss_of(
  journeys: [Journey],
  fates: [List<Fate>],
  day: Day,
  resident: Size,
  index: Size,
) -> NearMiss? {
  trip = try (try journeys.get(resident)).trips.get(index)
  fate = try (try fates.get(resident)).get(index)
  if trip.day == day and fate is :missed_by(miss) { miss } else { none }
}

// The line has just those who had its near miss, once each and in order. Its trip is the first such
// of the first of them.
pub spec fn MissLine.is_true(self, journeys: [Journey], fates: [List<Fate>], day: Day) -> Bool {
  @is_true_until(journeys, fates, day, fates.size, 0)
}

// That's so of the trips before this one.
pub spec fn MissLine.is_true_until(
  self,
  journeys: [Journey],
  fates: [List<Fate>],
  day: Day,
  resident: Size,
  index: Size,
) -> Bool {
  are_in_order = every later in 0..@residents.size {
    every earlier in 0..later { @residents[earlier] < @residents[later] }
  }

  are_all_named = every who: Size {
    @residents.has(who) == any trip: Size {
      (who, trip) < (resident, index) and miss_of(journeys, fates, day, who, trip) == @miss
    }
  }

  are_in_order
    and are_all_named
    and @residents.first() == @first.resident
    and miss_of(journeys, fates, day, @first.resident, @first.index) == @miss
    and every trip in 0..@first.index {
      miss_of(journeys, fates, day, @first.resident, trip) != @miss
    }
}

// Each of the day's near misses has one line, and the nearest comes first.
pub fn miss_lines(journeys: [Journey], fates: [List<Fate>], day: Day) -> List<MissLine> {
  claim every line in result { line.is_true(journeys, fates, day) }
  claim every i in 1..result.size { result[i - 1].miss < result[i].miss }
  claim every who: Size {
    every trip: Size {
      if miss_of(journeys, fates, day, who, trip) is some(miss) {
        any line in result { line.miss == miss }
      }
    }
  }

  var lines = Map<NearMiss, MissLine>()
  for resident, own in fates {
    for index, fate in own {
      invariant every known, it in lines {
        it.miss == known and it.is_true_until(journeys, fates, day, resident, index)
      }

      invariant every who: Size {
        every trip: Size {
          if (who, trip) < (resident, index)
              and miss_of(journeys, fates, day, who, trip) is some(it) {
            lines.has(it)
          }
        }
      }

      :missed_by(miss) = fate else continue
      if journeys[resident].trips[index].day != day { continue }
      first = TripId { resident, index }
      edit line = lines.get_or_insert(miss, MissLine { miss, residents: [], first })
      if not line.residents.has(resident) { line.residents.push(resident) }
    }
  }

  lines.values().sorted_by(line => line.miss)
}

pub fn MissLine.sentence(self, harbor: Harbor) -> Text {
  "{named(harbor, @residents)}: {miss_text(harbor, @miss)}."
}

pub fn miss_text(harbor: Harbor, miss: NearMiss) -> Text {
  "{harbor.districts[miss.from].name} to {harbor.districts[miss.to].name}, {gap_text(miss)}"
}

pub fn fate_text(fate: Fate) -> Text {
  match fate {
    :on_time => "on time"
    :set_out_too_late => "set out too late"
    :missed_by(miss) => gap_text(miss)
  }
}

fn gap_text(miss: NearMiss) -> Text { "{miss.gap} m apart at {time_text(miss.tick)}" }
