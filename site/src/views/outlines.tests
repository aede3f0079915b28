import test_tabs { BrowserTab, css, open_tab, role }
import ./watching { adas_miss, watch_rafi }

with test_tabs

fn outline_over(tab: BrowserTab, name: Str) -> Text {
  placing = tab.attribute(css(".raft", text: name), "transform") else panic("a raft has a place")
  css(".outline[transform='{placing}']")
}

test "the outlines go when the gap closes, and Undo brings them back" {
  tab = watch_rafi()
  tab.type("Chain of Cockle Close", "150")
  expect tab.count(css(".outline, .outlines .label")) == 0
  tab.click("Undo")
  expect tab.texts(css(".outlines .label")) == ["8 m apart", "Cockle Close", "Elver School"]
  expect tab.count(css(".outline[r='{each(58, 48)}']")) == 1
}

test "the outlines follow the near miss to other rafts, and lie where those are at its time" {
  tab = open_tab("/")
  tab.click(adas_miss)
  expect tab.texts(css(".outlines .label")) == ["16 m apart", "Tally House", "Rope Works"]
  tab.type("Chain of Kipper Row", "195")
  expect tab.texts(css(".outlines .label")) == ["15 m apart", "Tally House", "Kipper Row"]
  expect tab.count(outline_over(tab, "Kipper Row")) == 0
  tab.type("Time", "203")
  expect tab.texts(css(".clock")) == ["Monday 20:55"]
  outlines = ["Tally House", "Kipper Row"].map(name => outline_over(tab, name))
  tab.type("Time", "400")
  expect outlines.all(outline => tab.count(outline) == 1)
}

test "a raft can be dragged through its outline" {
  tab = watch_rafi()
  tab.hover(css(".raft", text: "Cockle Close"))
  tab.pointer_down()
  tab.point_at(css("#chart"), 700.0, 100.0)
  expect tab.texts(css(".outlines .label"))[0] != "8 m apart"
  tab.press("escape")
  expect tab.texts(css(".outlines .label"))[0] == "8 m apart"
}

test "the outlines' words can be read, and hide no name, anchor or advice" {
  set_time_limit(120s)
  tab = open_tab("/")
  tab.resize(each(1440, 390), 900)
  tab.click(role(:tab, "Grand Roads"))
  for target in ["Ask the pilot", "Ask the pilot", "7 more"] { tab.press_in(target, "enter") }

  for line in tab.texts(css(".monday .miss")) {
    tab.click(line)
    labels = tab.bounding_boxes(css(".outlines .label"))
    others = tab.bounding_boxes(css(".raft .plate, .name .plate, .buoy, .mark .words"))
    expect labels.size == 3
    for i, label in labels {
      expect label.height >= 14.0 and not (others + labels[..i]).any(it => it.overlaps(label))
    }
  }
}
