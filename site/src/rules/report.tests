import ./harbors { harbors }
import ./logbook { Logbook, Pair }
import ./outcome { Outcome }
import ./sample_plans { Spread, sample_plan }

const sound = harbors[0]

// Herring Sound's journeys, if the homes meet the office, the school and the works at these hours
// on both days.
fn journeys_with(office: [Int], school: [Int], works: [Int]) -> List<Journey> {
  touching = List.filled_by(576, tick => {
    hour = 4 + tick % 288 / 12
    var pairs = List<Pair>()
    if office.has(hour) { pairs.push((0, 1)) }
    if school.has(hour) { pairs.push((0, 2)) }
    if works.has(hour) { pairs.push((0, 3)) }
    pairs
  })

  logbook = Logbook { raft_count: 4, touching }
  sound.residents.map(resident => Journey.of(resident, logbook))
}

fn headline_with(office: [Int], school: [Int]) -> Text {
  headline(sound, journeys_with(office, school, [7, 19]))
}

test "the headline has the worst of the news" {
  expect headline_with([7, 19], [7, 19]) == "Everyone on time, and home by midnight"
  expect headline_with([9, 19], [7, 19]) == "The city is running late"
  expect headline_with([9, 19], []) == "Some never got where they were going"
  expect headline_with([7], []) == "Ada and Bram left sleeping at the office"
  expect headline_with([], [7]) == "Cleo and Dov left sleeping aboard Sprat School"
  expect headline_with([7], [7]) == "4 residents left sleeping away from home"
}

test "notices put the worst first" {
  expect notices(sound, journeys_with([7, 25], [10, 19], [7]), :monday).map(it => it.sentence) == [
    "Edda and Finn slept aboard Rope Works.",
    "Cleo and Dov got to school 1 h 5 min late.",
    "Ada and Bram didn't get home until 01:05.",
  ]
}

test "people whose days went alike share a notice" {
  expect notices(sound, journeys_with([], [7, 19], []), :tuesday).map(it => it.sentence)
    == ["Ada, Bram, Edda and Finn never got to work.", "Cleo and Dov had a good day."]
}

test "all who had a good day share the last notice, whenever they came home" {
  expect notices(sound, journeys_with([7, 18], [10, 19], [7, 20]), :monday).map(it => it.sentence)
    == ["Cleo and Dov got to school 1 h 5 min late.", "Ada, Bram, Edda and Finn had a good day."]
  expect notices(sound, journeys_with([7, 18], [7, 19], [7, 20]), :monday).map(it => it.sentence)
    == ["Everyone had a good day."]
}

// Those of the harbor's residents whose names are in the text.
fn mentioned(harbor: Harbor, text: Str) -> List<Text> {
  words = text.replace(",", "")
  harbor.residents.map(it => it.name).filter(name => words.split(' ').list().has(name))
}

test "whatever the plan, the words name each sleeper and the raft that they slept on" {
  harbor = harbors[each(0..harbors.size)]
  moorings = sample_plan(harbor, Spread.all[each(0..Spread.all.size)], u64(each(0..6)))
  journeys = Outcome.of(harbor, moorings).journeys
  var sleepers = Set<Text>()
  for (day, dawn) in [(Day.monday, 288), (Day.tuesday, 576)] {
    sentences = notices(harbor, journeys, day).map(it => it.sentence)
    for raft, district in harbor.districts {
      var guests = List<Text>()
      for index, resident in harbor.residents {
        if journeys[index].places[dawn] == raft and raft != resident.home {
          guests.push(resident.name)
        }
      }

      news = sentences.filter(it => it.ends_with(" slept aboard {district.name}."))
      expect mentioned(harbor, news.join(" ")) == guests
      for name in guests { sleepers.add(name) }
    }
  }

  if sleepers.size > 3 {
    expect headline(harbor, journeys).starts_with("{sleepers.size} residents left sleeping")
  } else {
    expect Set.of(mentioned(harbor, headline(harbor, journeys))) == sleepers
  }
}

test "a routine lists the errands in order" {
  expect routine(harbors[2], harbors[2].residents[0])
    == "Customs House by 09:00 for 7 h, then Fish Market by 19:00 for 1 h"
}
