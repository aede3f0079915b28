import test_tabs { BoundingBox, BrowserTab, css, open_tab, role }
import ../rules/harbors { harbors }
import ../rules/lawful_plan { LawfulPlan }
import ../rules/link
import ../rules/sample_plans { Spread, sample_plan }
import ./hands { Hand, Pixel, chart, on_chart }
import ./readings { anchor_of }
import ./setups { open_desk, open_harbor }

with test_tabs

test "an anchor stays where it's let go" {
  tab = open_desk()
  Hand.mouse.begin_drag(tab, on_chart(tab, 525.0, 310.0), on_chart(tab, 305.0, 400.0))
  expect tab.count(css(".clearance")) == 3
  Hand.mouse.lift(tab)
  Hand.mouse.slide(tab, on_chart(tab, 200.0, 200.0))
  expect anchor_of(tab, "Kipper Row") == "translate(300 400)"
  expect tab.count(css(".clearance")) == 0
  expect tab.texts(css(".days")) == ["0 of 12 good days"]
}

test "dragging a raft moves its anchor just as far" {
  tab = open_desk()
  Hand.mouse.drag(tab, on_chart(tab, 790.0, 480.0), on_chart(tab, 890.0, 500.0))
  expect anchor_of(tab, "Rope Works") == "translate(860 490)"
}

test "dragging the circle lets out chain, up to the longest" {
  tab = open_desk()
  Hand.mouse.begin_drag(tab, on_chart(tab, 320.0, 310.0), on_chart(tab, 270.0, 310.0))
  expect tab.value("Chain of Kipper Row") == "250"
  Hand.mouse.slide(tab, on_chart(tab, 20.0, 310.0))
  Hand.mouse.lift(tab)
  expect tab.value("Chain of Kipper Row") == "300"
  expect anchor_of(tab, "Kipper Row") == "translate(520 310)"
}

test "a second finger doesn't disturb the first one's drag" {
  tab = open_desk()
  tab.finger_down(chart, 520.0, 310.0)
  tab.finger_down(chart, 790.0, 480.0, finger: 2)
  tab.finger_move(chart, 900.0, 480.0, finger: 2)
  tab.finger_up(finger: 2)
  tab.finger_move(chart, 400.0, 310.0)
  tab.finger_up()
  expect anchor_of(tab, "Kipper Row") == "translate(400 310)"
  expect anchor_of(tab, "Rope Works") == "translate(760 470)"
}

test "a click on the water drops the selected raft's anchor, clear of the others" {
  tab = open_desk()
  tab.click(css("li button", text: "Sprat School"))
  Hand.mouse.tap(tab, on_chart(tab, 370.0, 310.0))
  expect anchor_of(tab, "Sprat School") == "translate(340 310)"
}

test "Eelgrass Bay shows its reserves and its tide, and an anchor lands on a reserve's edge" {
  tab = open_harbor("Eelgrass Bay")
  expect tab.texts(css(".reserve text"))
    == ["Eelgrass", "no anchoring", "Oyster beds", "no anchoring"]
  expect tab.texts(css(".dial text")) == ["tide ↺"]
  tab.click(css("li button", text: "Dabchick"))
  Hand.mouse.tap(tab, on_chart(tab, 900.0, 470.0))
  expect anchor_of(tab, "Dabchick") == "translate(920 470)"
}

test "the arrow keys move an anchor, and farther with Shift" {
  tab = open_tab("/")
  tab.press_in("Anchor of Tally House", "up")
  tab.press_in("Anchor of Tally House", "shift+right")
  expect anchor_of(tab, "Tally House") == "translate(800 280)"
  for key in ["shift+up", "shift+up", "shift+down", "down"] { tab.press(key) }

  expect anchor_of(tab, "Tally House") == "translate(800 240)"
}

test "the arrow keys take an anchor past another, as a click can" {
  tab = open_tab("/")
  for (key, x) in [("shift+left", 700), ("left", 340), ("right", 700), ("shift+left", 300)] {
    tab.press_in("Anchor of Tally House", key)
    expect anchor_of(tab, "Tally House") == "translate({x} 290)"
  }
}

test "the browser's own shortcuts, such as Alt+Left for Back, don't move an anchor" {
  tab = open_tab("/")
  tab.press_in("Anchor of Tally House", each("alt+left", "meta+right", "ctrl+shift+up"))
  expect anchor_of(tab, "Tally House") == "translate(750 290)"
}

test "a raft reaches each hour's mark at that hour" {
  tab = open_tab("/")
  mark = tab.attribute(css(".hour", text: "11"), "transform")
  tab.type("Time", "84")
  expect mark is not none and tab.attribute(css(".raft", text: "Kipper Row"), "transform") == mark
}

test "a chain of 70 m has all twelve hours' marks, and a shorter one has none" {
  tab = open_desk()
  tab.type("Chain of Kipper Row", "70")
  expect tab.texts(css(".hour"))
    == ["06", "07", "08", "09", "10", "11", "12", "13", "14", "15", "16", "17"]
  tab.type("Chain of Kipper Row", "65")
  expect tab.count(css(".hour")) == 0
}

test "where a raft is held still, the earlier hour's mark stays and the later one goes" {
  tab = open_tab("/")
  tab.click(role(:tab, "Eelgrass Bay"))
  expect tab.texts(css(".hour"))
    == ["06", "07", "08", "09", "10", "11", "12", "13", "14", "15", "17"]
}

fn are_apart(boxes: [BoundingBox]) -> Bool {
  boxes.size.all_below(i => not boxes[..i].any(other => other.overlaps(boxes[i])))
}

const jammed =
  "/?plan=two-parishes_1040.60.180_860.60.300_1040.240.300_860.240.300_950.400.300_700.150.300"

test "no hour's mark covers another, on a desk or on a phone" {
  set_time_limit(120s)
  tab = open_tab(jammed)
  tab.resize(each(1440, 390), 900)
  for district in harbors[3].districts {
    tab.focus("Anchor of {district.name}")
    boxes = tab.bounding_boxes(css(".hour"))
    expect boxes.size > 1 and are_apart(boxes)
  }
}

test "on a phone, every raft's name is large, whole, uncovered and near its raft" {
  set_time_limit(120s)
  (index, spread) = (each(0..harbors.size), each(Spread.near_pilots, Spread.huddled))
  moorings = sample_plan(harbors[index], spread, 1)
  tab = open_tab("/?plan={link.write(LawfulPlan.of(index, moorings) else panic("it's lawful"))}")
  tab.resize(390, 800)
  expect tab.texts(css("#chart .name")) == harbors[index].districts.map(it => it.name)
  for tick in [24, 60, 96, 132] {
    tab.type("Time", "{tick}")
    (whole, names) = (tab.bounding_box(chart), tab.bounding_boxes(css("#chart .name text")))
    decks = tab.bounding_boxes(css(".deck"))
    expect are_apart(names + tab.bounding_boxes(css(".buoy")))
    expect are_apart(names + tab.bounding_boxes(css(".hour")))
    for raft, name in names {
      expect name.height.round() >= 12.0
      expect whole.x <= name.x and name.x + name.width <= whole.x + whole.width
      expect whole.y <= name.y and name.y + name.height <= whole.y + whole.height
      nearby = BoundingBox {
        x: name.x - 60.0,
        y: name.y - 60.0,
        width: name.width + 120.0,
        height: name.height + 120.0,
      }

      expect nearby.overlaps(decks[raft])
    }
  }
}

test "on a phone, dragging a raft's name moves its anchor" {
  tab = open_tab("/")
  tab.resize(390, 800)
  name = tab.bounding_box(css("#chart .name", text: "Rope Works"))
  corner = Pixel { x: name.x + 5.0, y: name.y + 8.0 }
  hundred_meters = on_chart(tab, 100.0, 0.0).x - on_chart(tab, 0.0, 0.0).x
  Hand.mouse.drag(tab, corner, corner.plus(hundred_meters, 0.0))
  expect anchor_of(tab, "Rope Works") == "translate(860 470)"
}

test "at noon, each resident's counter is on the raft where they work" {
  tab = open_desk()
  tab.type("Time", "96")
  for (initial, workplace) in [("A", "Tally House"), ("D", "Sprat School"), ("F", "Rope Works")] {
    counter = tab.bounding_box(css(".person", text: initial))
    expect counter.overlaps(tab.bounding_box(css(".raft", text: workplace)))
    expect not counter.overlaps(tab.bounding_box(css(".raft", text: "Kipper Row")))
  }
}

test "each chain runs from its anchor to its own raft" {
  tab = open_tab("/")
  tab.type("Time", "100")
  for (name, anchor) in [("Kipper Row", "520.0 310.0"), ("Tally House", "750.0 290.0")] {
    placing = tab.attribute(css(".raft", text: name), "transform") else "nowhere"
    middle = placing.replace("translate(", "").replace(")", "")
    expect tab.count(css(".chain[d^='M {anchor}'][d$=' {middle}']")) == 1
  }
}
