// The two days, in words. Residents are known by their places in the harbor's list.
import ./clock { Day, duration_text, time_text }
import ./harbor { Harbor }
import ./journey { Journey }
import ./resident { Resident }
import ./verdict { Verdict, are_all_content }

// Those who slept away from home on either night, and the rafts that they slept on.
data Sleepers { residents: Set<Size>, rafts: Set<Size> }

fn Sleepers.of(journeys: [Journey]) -> Sleepers {
  claim every index: Size {
    result.residents.has(index)
      == (index < journeys.size
        and any day: Day { Verdict.of(journeys[index], day) is :stranded(_) })
  }

  claim every raft: Size {
    result.rafts.has(raft) == any journey in journeys {
      Verdict.of(journey, :monday) == :stranded(raft)
        or Verdict.of(journey, :tuesday) == :stranded(raft)
    }
  }

  var residents = Set<Size>(), rafts = Set<Size>()
  for index, journey in journeys {
    for day in Day.all {
      if Verdict.of(journey, day) is :stranded(raft) {
        residents.add(index)
        rafts.add(raft)
      }
    }
  }

  Sleepers { residents, rafts }
}

pub fn headline(harbor: Harbor, journeys: [Journey]) -> Text {
  spec out = Sleepers.of(journeys).residents
  claim if 1 <= out.size <= 3 {
    result.starts_with("{named(harbor, out.keys())} left sleeping ")
  }

  claim if out.size > 3 { result.starts_with("{out.size} residents left sleeping ") }
  claim if out.size == 0 { not result.contains("sleeping") }
  claim (result == "Everyone on time, and home by midnight") == are_all_content(journeys)

  Sleepers { residents, rafts } = Sleepers.of(journeys)
  if residents.size > 0 {
    who = if residents.size > 3 {
      "{residents.size} residents"
    } else {
      named(harbor, residents.keys())
    }

    return "{who} left sleeping {whereabouts(harbor, rafts.keys())}"
  }

  if journeys.any(journey => Day.all.any(day => Verdict.of(journey, day) is :missed(_))) {
    "Some never got where they were going"
  } else if are_all_content(journeys) {
    "Everyone on time, and home by midnight"
  } else {
    "The city is running late"
  }
}

fn whereabouts(harbor: Harbor, rafts: [Size]) -> Text {
  [raft] = rafts else return "away from home"
  district = harbor.districts[raft]
  if district.kind == :office { "at the office" } else { "aboard {district.name}" }
}

// What went wrong with a resident's day. All good days are alike, whenever they ended.
pub fn trouble_of(journey: Journey, day: Day) -> Verdict? {
  claim if Verdict.of(journey, day) is :good(_) {
    result is none
  } else {
    result == Verdict.of(journey, day)
  }

  verdict = Verdict.of(journey, day)
  if verdict is :good(_) { none } else { verdict }
}

// The news of all those who had the same trouble, or who had none.
pub data Notice { trouble: Verdict?, residents: List<Size>, key sentence: Text }

// Every resident is in one notice, and the worst news comes first.
pub fn notices(harbor: Harbor, journeys: [Journey], day: Day) -> List<Notice> {
  claim every journey in journeys {
    any notice in result { notice.trouble == trouble_of(journey, day) }
  }

  claim every notice in result {
    who = named(harbor, notice.residents)
    are_all_with(notice.trouble, notice.residents, journeys, day) and match notice.trouble {
      some(verdict) => notice.sentence == "{who} {told(harbor, verdict)}."
      none if notice.residents.size == journeys.size =>
        notice.sentence == "Everyone had a good day."
      none => notice.sentence == "{who} had a good day."
    }
  }

  claim every later in 0..result.size {
    every earlier in 0..later {
      (one, other) = (result[earlier].trouble, result[later].trouble)
      one is not none and one != other and rank(one) <= rank(other)
    }
  }

  grouped(journeys, day)
    .map((trouble, residents) => Notice {
      trouble,
      residents,
      sentence: match trouble {
        some(verdict) => "{named(harbor, residents)} {told(harbor, verdict)}."
        none if residents.size == journeys.size => "Everyone had a good day."
        none => "{named(harbor, residents)} had a good day."
      },
    })
    .sorted_by(notice => rank(notice.trouble))
}

// `residents` isn't empty, and has just those whose day had this trouble, once each.
pub spec fn are_all_with(
  trouble: Verdict?,
  residents: [Size],
  journeys: [Journey],
  day: Day,
) -> Bool {
  residents.size > 0 and every index: Size {
    is_one = index < journeys.size and trouble_of(journeys[index], day) == trouble
    residents.count_of(index) == if is_one { 1 } else { 0 }
  }
}

fn grouped(journeys: [Journey], day: Day) -> Map<Verdict?, List<Size>> {
  claim every journey in journeys { result.has(trouble_of(journey, day)) }
  claim every trouble, residents in result { are_all_with(trouble, residents, journeys, day) }

  var groups = Map<Verdict?, List<Size>>()
  for index, journey in journeys {
    invariant every done in 0..index { groups.has(trouble_of(journeys[done], day)) }
    invariant every trouble, residents in groups {
      are_all_with(trouble, residents, journeys[..index], day)
    }

    groups.get_or_insert(trouble_of(journey, day), []).push(index)
  }

  groups
}

// The harm, in a resident's terms: they're reported as sleeping out just if they aren't home when
// the day ends, and then on the raft where they really are.
pub proof fn no_sleeper_is_overlooked(
  harbor: Harbor,
  journeys: [Journey],
  day: Day,
  index: Size,
  raft: Size,
) {
  require index < journeys.size and journeys.size == harbor.residents.size
  require journeys[index].belongs_to(harbor.residents[index])

  spec bed = journeys[index].places[day.end()]
  claim if Verdict.of(journeys[index], day) returns _
      and notices(harbor, journeys, day) returns news {
    is_reported = any it in news {
      it.trouble == some(:stranded(raft)) and it.residents.has(index)
    }

    is_reported == (bed == raft and bed != harbor.residents[index].home)
  }
}

table rank(trouble: Verdict?) -> Int {
  some(:stranded(_)) => 0
  some(:missed(_))   => 1
  some(:late(_, _))  => 2
  some(_)            => 3
  none               => 4
}

// The rest of a sentence that begins with one name or several.
pub fn told(harbor: Harbor, verdict: Verdict) -> Text {
  match verdict {
    :stranded(raft) => "slept aboard {harbor.districts[raft].name}"
    :missed(purpose) => "never got to {purpose.place}"
    :late(purpose, ticks) => "got to {purpose.place} {duration_text(ticks)} late"
    :home_late(tick) => "didn't get home until {time_text(tick)}"
    :good(tick) => "came home at {time_text(tick)}"
  }
}

pub fn routine(harbor: Harbor, resident: Resident) -> Text {
  resident.errands
    .map(it => "{harbor.districts[it.raft].name} by {it.due_hour.zero_pad(2)}:00 for {it.hours} h")
    .join(", then ")
}

pub fn named(harbor: Harbor, residents: [Size]) -> Text {
  claim every index in residents { result.contains(harbor.residents[index].name) }

  names = residents.map(index => harbor.residents[index].name)
  last = names.last() else return ""
  if names.size == 1 { last } else { "{names[..names.size - 1].join(", ")} and {last}" }
}
