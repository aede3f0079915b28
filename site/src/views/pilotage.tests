import test_tabs { BrowserTab, css, open_tab, role }
import ../rules/harbors { harbors }
import ./hands { Hand, on_chart }
import ./readings { spot_of }
import ./setups { open_desk, open_harbor }

with test_tabs

test "following the pilot's marks solves a harbor" {
  tab = open_harbor("The Gut")
  for (name, x, y, chain) in [("Minnow School", 590, 510, 250), ("Old Tub", 570, 190, 260)] {
    tab.click("Ask the pilot")
    expect tab.texts(css(".mark")) == ["{name}, {chain} m"]
    expect tab.attribute(css(".mark"), "transform") == "translate({x} {y})"
    Hand.mouse.tap(tab, on_chart(tab, F64(x), F64(y)))
    tab.type("Chain of {name}", "{chain}")
  }

  expect tab.texts(css(".days")) == ["12 of 12 good days"] and tab.count(css(".mark")) == 0
}

// A raft's name may also be in another's warning, so its mark is known by its chain too.
fn mark_of(name: Str) -> Text {
  for harbor in harbors {
    raft = harbor.districts.find_where(it => it.name == name) else continue
    return css(".mark", showing: "{name}, {harbor.pilots_plan[raft].chain} m")
  }

  panic("no raft has that name")
}

// Drags the raft's anchor to its mark, and returns whether it landed there.
fn drop_on_mark(tab: BrowserTab, name: Str) -> Bool {
  (from, to) = (spot_of(tab, "Anchor of {name}"), spot_of(tab, mark_of(name)))
  Hand.mouse.drag(tab, on_chart(tab, from.x, from.y), on_chart(tab, to.x, to.y))
  spot_of(tab, "Anchor of {name}") == to
}

test "the pilot's first advice in Eelgrass Bay can be followed" {
  tab = open_harbor("Eelgrass Bay")
  tab.click("Ask the pilot")
  expect drop_on_mark(tab, tab.texts(css(".raft.chosen"))[0])
}

test "a mark has no warning exactly when its anchor, dropped on it, lands on it" {
  set_time_limit(120s)
  harbor = harbors[each(0..harbors.size)]
  tab = open_harbor(harbor.name)
  while tab.is_enabled("Ask the pilot") { tab.click("Ask the pilot") }

  for raft, district in harbor.districts {
    if district.start == harbor.pilots_plan[raft] { continue }
    has_warning = tab.has_text(mark_of(district.name), "In the way:")
    expect drop_on_mark(tab, district.name) == not has_warning
    tab.click("Start over")
  }
}

fn words_of(tab: BrowserTab, name: Str) -> Text {
  placing = tab.attribute(mark_of(name), "transform") else panic("a mark has a place")
  tab.texts(css(".mark[transform='{placing}'] text")).join(" ")
}

// Asks the pilot, and returns what the new mark says.
fn ask(tab: BrowserTab) -> Text {
  tab.click("Ask the pilot")
  words_of(tab, tab.texts(css(".raft.chosen"))[0])
}

test "free spots are marked first, and a warning comes and goes with the plan" {
  tab = open_harbor("Eelgrass Bay")
  expect List.filled_by(4, _ => ask(tab)) == [
    "Fish Market, 200 m",
    "Dabchick, 20 m",
    "Cockle Close, 290 m In the way: Fish Market",
    "Elver School, 100 m In the way: Cockle Close",
  ]
  expect tab.count(css(".mark.blocked")) == 2 and drop_on_mark(tab, "Fish Market")
  expect words_of(tab, "Cockle Close") == "Cockle Close, 290 m"
  expect tab.count(css(".mark.blocked")) == 1
  tab.click("Undo")
  expect words_of(tab, "Cockle Close") == "Cockle Close, 290 m In the way: Fish Market"
}

test "taking each piece of advice in turn solves Grand Roads, with nothing ever in the way" {
  set_time_limit(120s)
  tab = open_harbor("Grand Roads")
  for (name, chain) in [
    ("Gull Crescent", 210), ("Admiralty", 200), ("Academy", 40), ("Foundry", 20),
    ("Salt Market", 250), ("Mussel Mews", 90), ("Bilge Rat", 210),
  ] {
    expect ask(tab) == "{name}, {chain} m"
    expect drop_on_mark(tab, name)
    tab.type("Chain of {name}", "{chain}")
  }

  expect tab.texts(css(".days, .spent")) == ["24 of 24 good days", "1,060 m of chain"]
  for day in ["monday", "tuesday"] {
    expect tab.texts(css(".news.{day} p")) == ["Everyone had a good day."]
  }
}

test "two anchors that hold each other's spots are both marked, each with a warning" {
  tab = open_tab("/?plan=herring-sound_750.290.270_520.310.100_580.130.50_760.470.20")
  expect ask(tab) == "Kipper Row, 270 m In the way: Tally House"
  expect ask(tab) == "Tally House, 100 m In the way: Kipper Row"
}

test "a warning names every raft in the way, in the list's order" {
  tab = open_tab("/?plan=herring-sound_100.100.200_680.310.100_520.200.50_450.380.20")
  while tab.is_enabled("Ask the pilot") { tab.click("Ask the pilot") }

  expect words_of(tab, "Kipper Row")
    == "Kipper Row, 270 m In the way: Tally House, Sprat School, Rope Works"
}

test "a mark's words aren't cut off by the chart's edge, and hide no others and no anchor" {
  set_time_limit(120s)

  // These put anchors in the way of the marks nearest to the bottom, right, top and left edges.
  tab = open_tab(
    "/?plan=" + each(
      "the-gut_320.310.20_780.310.20_570.130.190_590.510.60",
      "eelgrass-bay_930.100.140_330.300.90_1040.330.40_820.300.60_560.490.80",
      "two-parishes_60.60.170_330.60.170_190.220.30_780.440.30_560.480.60_550.110.60",
      "grand-roads_60.390.180_240.380.180_700.60.30_230.200.30_60.130.60_450.480.60_240.560.40_900.500.40",
    )
  )
  while tab.is_enabled("Ask the pilot") { tab.press_in("Ask the pilot", "enter") }

  expect tab.count(css(".caution")) > 0
  for width in [1440, 390] {
    tab.resize(width, 900)
    (chart, boxes) = (tab.bounding_box(css("#chart")), tab.bounding_boxes(css(".mark .words")))
    buoys = tab.bounding_boxes(css(".buoy"))
    for i, box in boxes {
      expect chart.x <= box.x and box.x + box.width <= chart.x + chart.width
      expect chart.y <= box.y and box.y + box.height <= chart.y + chart.height
      expect not (buoys + boxes[..i]).any(other => other.overlaps(box))
    }
  }
}

test "on a wide screen, a mark's words keep off the rafts' names as the tide turns" {
  set_time_limit(120s)
  tab = open_harbor(each("Eelgrass Bay", "Grand Roads"))
  while tab.is_enabled("Ask the pilot") { tab.click("Ask the pilot") }

  for tick in 24..174 by 15 {
    tab.type("Time", "{tick}")
    names = tab.bounding_boxes(css(".raft .plate"))
    for words in tab.bounding_boxes(css(".mark .words")) {
      expect not names.any(name => name.overlaps(words))
    }
  }
}

test "the pilot runs out of advice, and keeps it to its own harbor" {
  tab = open_tab("/")
  tab.click("Ask the pilot")
  expect tab.texts(css(".mark")) == ["Kipper Row, 270 m"] and tab.is_disabled("Ask the pilot")
  tab.click(role(:tab, "Eelgrass Bay"))
  expect tab.count(css(".mark")) == 0
}

test "a mark lasts through a visit to another harbor, but not through a reload" {
  tab = open_desk()
  tab.click("Ask the pilot")
  for name in ["The Gut", "Herring Sound"] { tab.click(role(:tab, name)) }

  expect tab.texts(css(".mark")) == ["Kipper Row, 270 m"] and tab.is_disabled("Ask the pilot")
  tab.reload()
  expect tab.count(css(".mark")) == 0 and tab.is_enabled("Ask the pilot")
}

test "a solved harbor leads on to the next" {
  tab = open_tab("/")
  expect not tab.is_visible("Next harbor")
  tab.type("Chain of Kipper Row", "260")
  tab.click("Next harbor")
  expect tab.texts(css("aside h2")) == ["The Gut"]
}

test "the last harbor, once it's solved, offers neither a next one nor the pilot" {
  tab = open_desk()
  tab.visit(
    "/?plan=grand-roads_280.350.210_510.300.90_120.260.200_660.180.20_360.170.40_450.480.250"
      + "_720.350.210_130.500.20"
  )
  expect tab.texts(css(".days")) == ["24 of 24 good days"]
  expect not tab.is_visible("Next harbor") and not tab.is_visible("Ask the pilot")
}
