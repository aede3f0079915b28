import test_tabs { BoundingBox, css, open_tab, role }
import ../rules/harbors { harbors }
import ../rules/lawful_plan { LawfulPlan }
import ../rules/link
import ../rules/sample_plans { Spread, sample_plan }
import ./hands { chart }
import ./setups { open_desk }

with test_tabs

test "a chain of 70 m has all twelve hours' marks, and a shorter one has none" {
  tab = open_desk()
  tab.type("Chain of Kipper Row", "70")
  expect tab.texts(css(".hour"))
    == ["06", "07", "08", "09", "10", "11", "12", "13", "14", "15", "16", "17"]
  tab.type("Chain of Kipper Row", "65")
  expect tab.count(css(".hour")) == 0
}

test "where a raft is held still, the earlier hour's mark stays and the later one goes" {
  tab = open_tab("/")
  tab.click(role(:tab, "Eelgrass Bay"))
  expect tab.texts(css(".hour"))
    == ["06", "07", "08", "09", "10", "11", "12", "13", "14", "15", "17"]
}

fn are_apart(boxes: [BoundingBox]) -> Bool {
  boxes.size.all_below(i => not boxes[..i].any(other => other.overlaps(boxes[i])))
}

const jammed =
  "/?plan=two-parishes_1040.60.180_860.60.300_1040.240.300_860.240.300_950.400.300_700.150.300"

test "no hour's mark covers another, on a desk or on a phone" {
  set_time_limit(120s)
  tab = open_tab(jammed)
  tab.resize(each(1440, 390), 900)
  for district in harbors[3].districts {
    tab.focus("Anchor of {district.name}")
    boxes = tab.bounding_boxes(css(".hour"))
    expect boxes.size > 1 and are_apart(boxes)
  }
}

test "on a phone, every raft's name is large, whole, uncovered and near its raft" {
  set_time_limit(120s)
  (index, spread) = (each(0..harbors.size), each(Spread.near_pilots, Spread.huddled))
  moorings = sample_plan(harbors[index], spread, 1)
  tab = open_tab("/?plan={link.write(LawfulPlan.of(index, moorings) else panic("it's lawful"))}")
  tab.resize(390, 800)
  expect tab.texts(css("#chart .name")) == harbors[index].districts.map(it => it.name)
  for tick in [24, 60, 96, 132] {
    tab.type("Time", "{tick}")
    (whole, names) = (tab.bounding_box(chart), tab.bounding_boxes(css("#chart .name text")))
    decks = tab.bounding_boxes(css(".deck"))
    expect are_apart(names + tab.bounding_boxes(css(".buoy")))
    expect are_apart(names + tab.bounding_boxes(css(".hour")))
    for raft, name in names {
      expect name.height.round() >= 12.0
      expect whole.x <= name.x and name.x + name.width <= whole.x + whole.width
      expect whole.y <= name.y and name.y + name.height <= whole.y + whole.height
      nearby = BoundingBox {
        x: name.x - 60.0,
        y: name.y - 60.0,
        width: name.width + 120.0,
        height: name.height + 120.0,
      }

      expect nearby.overlaps(decks[raft])
    }
  }
}
