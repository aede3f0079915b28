import test_tabs { css, open_tab }
import ./hands { Hand, Pixel, chart, on_chart }
import ./readings { anchor_of }
import ./setups { open_desk, open_harbor }

with test_tabs

test "an anchor stays where it's let go" {
  tab = open_desk()
  Hand.mouse.begin_drag(tab, on_chart(tab, 525.0, 310.0), on_chart(tab, 305.0, 400.0))
  expect tab.count(css(".clearance")) == 3
  Hand.mouse.lift(tab)
  Hand.mouse.slide(tab, on_chart(tab, 200.0, 200.0))
  expect anchor_of(tab, "Kipper Row") == "translate(300 400)"
  expect tab.count(css(".clearance")) == 0
  expect tab.texts(css(".days")) == ["0 of 12 good days"]
}

test "dragging a raft moves its anchor just as far" {
  tab = open_desk()
  Hand.mouse.drag(tab, on_chart(tab, 790.0, 480.0), on_chart(tab, 890.0, 500.0))
  expect anchor_of(tab, "Rope Works") == "translate(860 490)"
}

test "dragging the circle lets out chain, up to the longest" {
  tab = open_desk()
  Hand.mouse.begin_drag(tab, on_chart(tab, 320.0, 310.0), on_chart(tab, 270.0, 310.0))
  expect tab.value("Chain of Kipper Row") == "250"
  Hand.mouse.slide(tab, on_chart(tab, 20.0, 310.0))
  Hand.mouse.lift(tab)
  expect tab.value("Chain of Kipper Row") == "300"
  expect anchor_of(tab, "Kipper Row") == "translate(520 310)"
}

test "a second finger doesn't disturb the first one's drag" {
  tab = open_desk()
  tab.finger_down(chart, 520.0, 310.0)
  tab.finger_down(chart, 790.0, 480.0, finger: 2)
  tab.finger_move(chart, 900.0, 480.0, finger: 2)
  tab.finger_up(finger: 2)
  tab.finger_move(chart, 400.0, 310.0)
  tab.finger_up()
  expect anchor_of(tab, "Kipper Row") == "translate(400 310)"
  expect anchor_of(tab, "Rope Works") == "translate(760 470)"
}

test "a click on the water drops the selected raft's anchor, clear of the others" {
  tab = open_desk()
  tab.click(css("li button", text: "Sprat School"))
  Hand.mouse.tap(tab, on_chart(tab, 370.0, 310.0))
  expect anchor_of(tab, "Sprat School") == "translate(340 310)"
}

test "Eelgrass Bay shows its reserves and its tide, and an anchor lands on a reserve's edge" {
  tab = open_harbor("Eelgrass Bay")
  expect tab.texts(css(".reserve text"))
    == ["Eelgrass", "no anchoring", "Oyster beds", "no anchoring"]
  expect tab.texts(css(".dial text")) == ["tide ↺"]
  tab.click(css("li button", text: "Dabchick"))
  Hand.mouse.tap(tab, on_chart(tab, 900.0, 470.0))
  expect anchor_of(tab, "Dabchick") == "translate(920 470)"
}

test "the arrow keys move an anchor, and farther with Shift" {
  tab = open_tab("/")
  tab.press_in("Anchor of Tally House", "up")
  tab.press_in("Anchor of Tally House", "shift+right")
  expect anchor_of(tab, "Tally House") == "translate(800 280)"
  for key in ["shift+up", "shift+up", "shift+down", "down"] { tab.press(key) }

  expect anchor_of(tab, "Tally House") == "translate(800 240)"
}

test "the arrow keys take an anchor past another, as a click can" {
  tab = open_tab("/")
  for (key, x) in [("shift+left", 700), ("left", 340), ("right", 700), ("shift+left", 300)] {
    tab.press_in("Anchor of Tally House", key)
    expect anchor_of(tab, "Tally House") == "translate({x} 290)"
  }
}

test "the browser's own shortcuts, such as Alt+Left for Back, don't move an anchor" {
  tab = open_tab("/")
  tab.press_in("Anchor of Tally House", each("alt+left", "meta+right", "ctrl+shift+up"))
  expect anchor_of(tab, "Tally House") == "translate(750 290)"
}

test "a raft reaches each hour's mark at that hour" {
  tab = open_tab("/")
  mark = tab.attribute(css(".hour", text: "11"), "transform")
  tab.type("Time", "84")
  expect mark is not none and tab.attribute(css(".raft", text: "Kipper Row"), "transform") == mark
}

test "on a phone, dragging a raft's name moves its anchor" {
  tab = open_tab("/")
  tab.resize(390, 800)
  name = tab.bounding_box(css("#chart .name", text: "Rope Works"))
  corner = Pixel { x: name.x + 5.0, y: name.y + 8.0 }
  hundred_meters = on_chart(tab, 100.0, 0.0).x - on_chart(tab, 0.0, 0.0).x
  Hand.mouse.drag(tab, corner, corner.plus(hundred_meters, 0.0))
  expect anchor_of(tab, "Rope Works") == "translate(860 470)"
}

test "at noon, each resident's counter is on the raft where they work" {
  tab = open_desk()
  tab.type("Time", "96")
  for (initial, workplace) in [("A", "Tally House"), ("D", "Sprat School"), ("F", "Rope Works")] {
    counter = tab.bounding_box(css(".person", text: initial))
    expect counter.overlaps(tab.bounding_box(css(".raft", text: workplace)))
    expect not counter.overlaps(tab.bounding_box(css(".raft", text: "Kipper Row")))
  }
}

test "each chain runs from its anchor to its own raft" {
  tab = open_tab("/")
  tab.type("Time", "100")
  for (name, anchor) in [("Kipper Row", "520.0 310.0"), ("Tally House", "750.0 290.0")] {
    placing = tab.attribute(css(".raft", text: name), "transform") else "nowhere"
    middle = placing.replace("translate(", "").replace(")", "")
    expect tab.count(css(".chain[d^='M {anchor}'][d$=' {middle}']")) == 1
  }
}
