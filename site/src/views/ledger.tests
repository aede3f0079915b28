import test_tabs { css, open_tab, role }
import ./hands { Hand, on_slider }
import ./setups { open_for }

with test_tabs

test "a longer chain on Kipper Row gives everyone two good days" {
  tab = open_tab("/")
  expect tab.texts(css(".score p"))
    == ["8 of 12 good days", "370 m of chain", "Ada and Bram left sleeping at the office"]
  tab.type("Chain of Kipper Row", "260")
  expect tab.texts(css(".length")) == ["260 m", "100 m", "50 m", "20 m"]
  expect tab.texts(css(".days, .spent")) == ["12 of 12 good days", "430 m of chain"]
}

test "heads are counted on each raft at the time that's shown" {
  tab = open_tab("/")
  expect tab.texts(css(".aboard")) == ["6 aboard", "0 aboard", "0 aboard", "0 aboard"]
  tab.type("Time", "96")
  expect tab.texts(css(".aboard")) == ["0 aboard", "2 aboard", "2 aboard", "2 aboard"]
  tab.type("Time", "270")
  expect tab.texts(css(".aboard")) == ["4 aboard", "2 aboard", "0 aboard", "0 aboard"]
}

test "no control moves in a slider's drag, though the headline above it grows or shrinks" {
  set_time_limit(120s)
  tab = open_for(:finger, 390, 1200)
  tab.click(role(:tab, "Grand Roads"))
  (academy, controls) = ("Chain of Academy", css("#chart, input, aside li button"))
  var heights = List<F64>()
  for (from, to) in [(60.0, 240.0), (240.0, 60.0)] {
    before = tab.bounding_boxes(controls)
    Hand.finger.press(tab, on_slider(tab, academy, from))
    for meters in [20.0, 150.0, 300.0, to] {
      Hand.finger.slide(tab, on_slider(tab, academy, meters))
      expect tab.bounding_boxes(controls) == before
    }

    Hand.finger.lift(tab)
    heights.push(tab.bounding_box(css(".verdict")).height)
  }

  // Once the slider is let go, the headline has all the room that it needs.
  expect heights[0] > 1.5 * heights[1]
}

test "a press on a slider's track holds the headline at the height that it had before the press" {
  hand = each(Hand.mouse, Hand.finger)
  tab = open_for(hand, 340, 1200)
  tab.click(role(:tab, "Grand Roads"))
  (academy, headline) = ("Chain of Academy", css(".verdict"))
  height = tab.bounding_box(headline).height
  hand.press(tab, on_slider(tab, academy, 240.0))
  expect tab.value(academy) == "240" and tab.bounding_box(headline).height == height
  hand.lift(tab)
  expect tab.bounding_box(headline).height > 1.5 * height
}
