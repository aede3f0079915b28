// Which way a resident takes, as the page tells it.
import test_tabs { BrowserTab, css, open_tab }
import ../rules/clock { time_text }
import ./readings { spot_of }

with test_tabs

const pilots_gut = "the-gut_320.310.20_780.310.20_590.510.250_570.190.260"

fn follow(name: Str, plan: Str) -> BrowserTab {
  tab = open_tab("/?plan={plan}")
  tab.click(css("header .tag", text: name))
  tab
}

// The crossings in the diary after the day's last errand.
fn way_home(tab: BrowserTab, day: Str) -> List<Text> {
  lines = tab.texts(css(".diary.{day} button"))
  done = lines.find_last_where(line => line.contains("Done with")) else panic("an errand was run")
  lines[done..].filter(line => line.contains("Stepped over"))
}

test "Gus waits at his own door for Minnow School, and comes home by Old Tub" {
  tab = follow("Gus", pilots_gut)
  expect tab.texts(css(".diary.monday button"))[..3] == [
    "06:40 Stepped over to Minnow School, after waiting 40 min.",
    "09:35 Stepped over to Cannery, after waiting 2 h 50 min.",
    "09:40 At work.",
  ]
  expect tab.texts(css(".diary.tuesday button"))[..3] == [
    "07:30 Stepped over to Minnow School, after waiting 1 h 30 min.",
    "10:25 Stepped over to Cannery, after waiting 2 h 50 min.",
    "10:30 At work.",
  ]
  for day in ["monday", "tuesday"] {
    steps = way_home(tab, day)
    expect steps.size == 2 and steps[0].contains("Old Tub") and steps[1].contains("Limpet Terrace")
  }
}

test "Kit doesn't wait with Gus, since going by Old Tub is the sooner way to school" {
  expect follow("Kit", pilots_gut).texts(css(".diary.monday button"))[..3] == [
    "06:00 Stepped over to Old Tub.",
    "06:05 Stepped over to Minnow School.",
    "06:10 At school.",
  ]
}

const decks: List<(Text, F64)> = [
  ("Limpet Terrace", 58.0), ("Cannery", 56.0), ("Minnow School", 48.0), ("Old Tub", 40.0),
]

// The decks that Gus's counter is over.
fn under_gus(tab: BrowserTab) -> List<Text> {
  counter = spot_of(tab, css(".person", text: "G"))
  var names = List<Text>()
  for (name, radius) in decks {
    middle = spot_of(tab, css(".raft", text: name))
    if middle.distance_to(counter) <= radius { names.push(name) }
  }

  names
}

// Tick t is drawn at x = 122 + 2t, and Gus on raft r at y = 31 + 39r.
test "the chart, the threads, the head counts and the diary all show Gus on the same way" {
  tab = follow("Gus", pilots_gut)
  tab.type("Time", "30")
  expect tab.texts(css(".clock")) == ["Monday 06:30"] and under_gus(tab) == ["Limpet Terrace"]
  expect tab.texts(css(".aboard")) == ["4 aboard", "0 aboard", "2 aboard", "0 aboard"]

  // Each has its tick, the raft reached, and how many are aboard then. Gus has three workmates, and
  // they meet the two pupils at the school, and on Tuesday's way home.
  crossings = [
    (32, 2, 6), (67, 1, 4), (128, 3, 4), (158, 0, 4),
    (330, 2, 6), (365, 1, 4), (426, 3, 6), (456, 0, 6),
  ]
  told = tab.texts(css(".diary button")).filter(line => line.contains("Stepped over"))
  expect told.size == crossings.size

  var thread = "M 122 31", here = 0
  for i, (tick, raft, heads) in crossings {
    expect told[i].starts_with("{time_text(tick)} Stepped over to {decks[raft].0}")
    tab.type("Time", "{tick}")
    expect under_gus(tab) == [decks[here].0]
    tab.type("Time", "{tick + 1}")
    expect under_gus(tab) == [decks[raft].0] and tab.texts(css(".aboard"))[raft] == "{heads} aboard"
    thread.add(" H {122 + 2 * tick} L {124 + 2 * tick} {31 + 39 * raft}")
    here = raft
  }

  expect tab.attribute(css("[data-name=Gus] .line"), "d") == "{thread} H 1274"
}

test "after a night at the Cannery, Gus waits there for Old Tub, and is counted there" {
  tab = follow("Gus", "the-gut_320.310.20_780.310.20_610.520.280_530.150.245")
  expect tab.has_text(css(".diary.monday"), "I'll have to sleep aboard Cannery.")
  expect tab.is_visible("Near miss: Cannery to Old Tub, 126 m apart at 14:35.")
  expect way_home(tab, "tuesday") == [
    "13:20 Stepped over to Old Tub, after waiting 2 h 20 min.",
    "16:55 Stepped over to Limpet Terrace, after waiting 3 h 30 min.",
  ]
  tab.type("Time", "384")
  expect tab.texts(css(".clock")) == ["Tuesday 12:00"]
  expect tab.texts(css(".aboard")) == ["0 aboard", "4 aboard", "2 aboard", "0 aboard"]
}

test "Mina goes home in one crossing" {
  tab = follow(
    "Mina",
    "grand-roads_310.330.190_540.310.130_80.260.240_660.150.20_370.150.20_480.480.250"
      + "_740.360.175_120.480.40",
  )
  expect way_home(tab, "monday") == ["20:20 Stepped over to Mussel Mews, after waiting 6 h 20 min."]
  expect way_home(tab, "tuesday")
    == ["21:10 Stepped over to Mussel Mews, after waiting 6 h 20 min."]
}

test "Kaia goes home in two crossings" {
  tab = follow(
    "Kaia",
    "grand-roads_320.330.235_500.330.50_110.240.235_660.180.30_390.160.40_420.510.280"
      + "_750.370.235_170.540.20",
  )
  expect way_home(tab, "monday") == [
    "20:30 Stepped over to Salt Market, after waiting 7 h 5 min.",
    "20:40 Stepped over to Mussel Mews, after waiting 5 min.",
  ]
}

test "Bea goes home by Academy, which comes before Salt Market in the list" {
  tab = follow(
    "Bea",
    "grand-roads_320.330.190_520.270.125_140.280.175_690.150.20_390.130.55_440.470.285"
      + "_690.350.215_140.460.50",
  )
  steps = way_home(tab, "monday")
  expect steps[0].starts_with("21:40 Stepped over to Mussel Mews")
  expect steps[1..] == ["21:45 Stepped over to Academy.", "21:50 Stepped over to Gull Crescent."]
}
