// The two days, in words.
import ./clock { Day, duration_text, time_text }
import ./harbor { Harbor }
import ./journey { Journey }
import ./resident { Resident }
import ./verdict { Verdict, are_all_content }

pub fn headline(harbor: Harbor, journeys: [Journey]) -> Text {
  var sleepers = Set<Text>(), floors = Set<Size>(), has_absence = false
  for index, journey in journeys {
    for day in Day.all {
      match Verdict.of(journey, day) {
        :stranded(raft) => {
          sleepers.add(harbor.residents[index].name)
          floors.add(raft)
        }
        :missed(_) => has_absence = true
        else => {}
      }
    }
  }

  if sleepers.size > 0 {
    who = if sleepers.size > 3 { "{sleepers.size} residents" } else { listed(sleepers.keys()) }
    return "{who} left sleeping {whereabouts(harbor, floors.keys())}"
  }

  if has_absence { return "Some never got where they were going" }
  if are_all_content(journeys) {
    "Everyone on time, and home by midnight"
  } else {
    "The city is running late"
  }
}

fn whereabouts(harbor: Harbor, rafts: [Size]) -> Text {
  [raft] = rafts else return "away from home"
  district = harbor.districts[raft]
  if district.kind == :office { "at the office" } else { "aboard {district.name}" }
}

// `sentence` names everyone whose day went the same way.
pub data Notice { verdict: Verdict, key sentence: Text }

// Every resident is in one notice, and the worst news comes first.
pub fn notices(harbor: Harbor, journeys: [Journey], day: Day) -> List<Notice> {
  var groups = Map<Verdict, List<Text>>()
  for index, journey in journeys {
    groups.get_or_insert(Verdict.of(journey, day), []).push(harbor.residents[index].name)
  }

  groups
    .map((verdict, names) => Notice {
      verdict,
      sentence: "{listed(names)} {told(harbor, verdict)}.",
    })
    .sorted_by(notice => rank(notice.verdict))
}

table rank(verdict: Verdict) -> Int {
  :stranded(_)  => 0
  :missed(_)    => 1
  :late(_, _)   => 2
  :home_late(_) => 3
  :good(_)      => 4
}

// The rest of a sentence that begins with one name or several.
pub fn told(harbor: Harbor, verdict: Verdict) -> Text {
  match verdict {
    :stranded(raft) => "slept aboard {harbor.districts[raft].name}"
    :missed(purpose) => "never got to {purpose.place}"
    :late(purpose, ticks) => "got to {purpose.place} {duration_text(ticks)} late"
    :home_late(tick) => "didn't get home until {time_text(tick)}"
    :good(tick) => "came home at {time_text(tick)}"
  }
}

pub fn routine(harbor: Harbor, resident: Resident) -> Text {
  resident.errands
    .map(it => "{harbor.districts[it.raft].name} by {it.due_hour.zero_pad(2)}:00 for {it.hours} h")
    .join(", then ")
}

fn listed(names: [Text]) -> Text {
  last = names.last() else return ""
  if names.size == 1 { last } else { "{names[..names.size - 1].join(", ")} and {last}" }
}
