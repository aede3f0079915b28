import test_tabs { BrowserTab, css, open_tab, role, wait }
import ./hands { Hand, middle_of, on_chart }
import ./setups { adas_miss, watch_rafi }

with test_tabs

fn outline_over(tab: BrowserTab, name: Str) -> Text {
  placing = tab.attribute(css(".raft", text: name), "transform") else panic("a raft has a place")
  css(".outline[transform='{placing}']")
}

// How many times the chart has the gap of Rafi's near miss, and each of its rafts' names.
fn mentions(tab: BrowserTab) -> List<Int> {
  words = tab.texts(css("#chart text"))
  ["8 m apart", "Cockle Close", "Elver School"].map(wanted => words.count(it => it == wanted))
}

test "at the near miss's time each raft is named once, and at any other its outline is named too" {
  tab = watch_rafi()
  tab.resize(each(1440, 390), 900)
  expect mentions(tab) == [1, 1, 1] and tab.count(css(".outline")) == 2
  for tick in ["42", "31", "29", "318"] {
    tab.type("Time", tick)
    expect mentions(tab) == [1, 2, 2]
  }

  tab.type("Time", "30")
  expect mentions(tab) == [1, 1, 1]
}

test "on a phone, each of the two rafts has its name on its own side of the gap" {
  tab = watch_rafi()
  tab.resize(390, 900)
  gap = tab.bounding_box(css(".outlines .gap"))
  west = tab.bounding_box(css(".name", text: "Elver School"))
  east = tab.bounding_box(css(".name", text: "Cockle Close"))
  expect west.x + west.width < gap.x < east.x
}

test "the outlines are named while the tides run, even at the near miss's time" {
  tab = watch_rafi()
  tab.click("Slow")
  tab.click("Run the tides")
  wait(100ms)
  expect tab.texts(css(".clock")) == ["Monday 06:30"] and mentions(tab) == [1, 2, 2]
  tab.click("Hold the tides")
  expect tab.texts(css(".clock")) == ["Monday 06:30"] and mentions(tab) == [1, 1, 1]
}

test "the outlines go when the gap closes, and Undo brings them back" {
  tab = watch_rafi()
  tab.type("Chain of Cockle Close", "150")
  expect tab.count(css(".outline, .outlines .label")) == 0
  tab.click("Undo")
  expect tab.texts(css(".outlines .label")) == ["8 m apart"]
  tab.type("Time", "42")
  expect tab.texts(css(".outlines .label")) == ["8 m apart", "Cockle Close", "Elver School"]
  expect tab.count(css(".outline[r='{each(58, 48)}']")) == 1
}

test "the outlines follow the near miss to other rafts, and lie where those are at its time" {
  tab = open_tab("/")
  tab.click(adas_miss)
  tab.type("Time", "207")
  expect tab.texts(css(".outlines .label")) == ["16 m apart", "Tally House", "Rope Works"]
  tab.click(adas_miss)
  expect tab.texts(css(".outlines .label")) == ["16 m apart"]
  tab.type("Chain of Kipper Row", "195")
  expect tab.texts(css(".outlines .label")) == ["15 m apart", "Tally House", "Kipper Row"]
  expect tab.count(outline_over(tab, "Kipper Row")) == 0
  tab.type("Time", "203")
  expect tab.texts(css(".clock")) == ["Monday 20:55"]
  expect tab.texts(css(".outlines .label")) == ["15 m apart"]
  outlines = ["Tally House", "Kipper Row"].map(name => outline_over(tab, name))
  tab.type("Time", "400")
  expect outlines.all(outline => tab.count(outline) == 1)
}

test "a raft can be dragged through its outline" {
  tab = watch_rafi()
  raft = middle_of(tab, css(".raft", text: "Cockle Close"))
  Hand.mouse.begin_drag(tab, raft, on_chart(tab, 700.0, 100.0))
  expect tab.texts(css(".outlines .label"))[0] != "8 m apart"
  tab.press("escape")
  expect tab.texts(css(".outlines .label"))[0] == "8 m apart"
}

fn check_labels(tab: BrowserTab, count: Int) {
  labels = tab.bounding_boxes(css(".outlines .label"))
  others = tab.bounding_boxes(css(".raft .plate, .name .plate, .buoy, .mark .words"))
  expect labels.size == count
  for i, label in labels {
    expect label.height >= 14.0 and not (others + labels[..i]).any(it => it.overlaps(label))
  }

  words = tab.bounding_boxes(css(".name .plate, .mark .words"))
  for outline in tab.bounding_boxes(css(".outline")) {
    expect not words.any(it => it.overlaps(outline))
  }
}

test "the outlines' words can be read, and hide no name, anchor or advice" {
  set_time_limit(120s)
  tab = open_tab("/")
  tab.resize(each(1440, 390), 900)
  tab.click(role(:tab, "Grand Roads"))
  for target in ["Ask the pilot", "Ask the pilot", "7 more"] { tab.press_in(target, "enter") }

  for line in tab.texts(css(".monday .miss")) {
    tab.click(line)
    check_labels(tab, 1)
    tab.press_in("Time", "right")
    check_labels(tab, 3)
  }
}
