// Which touches on the chart scroll the page, and which drag.
import test_tabs { BrowserTab, css, role }
import ./hands { Hand, Pixel, chart, deck_of, middle_of, on_chart, scrolled }
import ./readings { anchor_of, standing, watched }
import ./setups { adas_miss, open_for }

with test_tabs

test "on a phone held sideways, swipes lead from the chart to the sliders, and anchors still drag" {
  set_time_limit(120s)
  tab = open_for(:finger, 844, 390)
  before = standing(tab)
  tab.tap(css(".misses.monday h4 + .miss"))
  (at_the_chart, water) = (scrolled(tab), Pixel { x: 120.0, y: 300.0 })
  Hand.finger.drag(tab, water, water.plus(0.0, -200.0))
  expect scrolled(tab) > at_the_chart + 150.0
  for _ in 0..2 {
    Hand.finger.drag(tab, water.plus(0.0, -60.0), water.plus(0.0, -260.0))
  }

  slider = tab.bounding_box("Chain of Kipper Row")
  expect slider.y >= 0.0 and slider.y + slider.height <= 390.0
  expect standing(tab) == before
  expect watched(tab) == ["Ada, Monday, to Tally House: 10 m apart at 08:55"]

  tab.scroll_by("Chain of Kipper Row", 0.0, at_the_chart - scrolled(tab))
  Hand.finger.drag(tab, on_chart(tab, 520.0, 310.0), on_chart(tab, 520.0, 360.0))
  expect anchor_of(tab, "Kipper Row") == "translate(520 360)" and scrolled(tab) == at_the_chart
}

// Scrolls the spot to the middle of the window, swipes up from it, and says if the page followed.
fn swipe_scrolls(tab: BrowserTab, spot: Pixel, height: Int) -> Bool {
  was_at = scrolled(tab)
  tab.scroll_by(chart, 0.0, (spot.y - F64(height / 2)).round())
  (offset, start) = (scrolled(tab), spot.plus(0.0, was_at - scrolled(tab)))
  Hand.finger.drag(tab, start, start.plus(0.0, -60.0))
  scrolled(tab) != offset
}

test "at any size, a swipe on the chart drags what can be moved, and otherwise only scrolls" {
  set_time_limit(120s)
  (width, height) = each((390, 800), (844, 390), (1180, 820))
  tab = open_for(:finger, width, height)
  tab.click(role(:tab, "The Gut"))
  before = standing(tab)

  // These are open water, the shore, the tide's dial, and a fixed raft and its anchor.
  for (x, y) in [(120.0, 500.0), (-15.0, 600.0), (1038.0, 62.0), (780.0, 350.0), (320.0, 310.0)] {
    expect swipe_scrolls(tab, on_chart(tab, x, y), height)
    expect standing(tab) == before
  }

  for handle in 0..4 {
    tab.click(css("li button", text: "Minnow School"))
    tab.scroll_by(css("aside h2"), 0.0, -5000.0)
    spot = match handle {
      0 => deck_of(tab, 3)
      1 => middle_of(tab, css("#chart text", text: "Old Tub"))
      2 => on_chart(tab, 550.0, 400.0)
      else => on_chart(tab, 550.0, 590.0)
    }

    expect not swipe_scrolls(tab, spot, height)
    expect standing(tab).saved != before.saved
    tab.click("Undo")
    expect standing(tab).plan == before.plan
  }
}

test "a second finger on the water neither scrolls the page nor ends the first one's drag" {
  tab = open_for(:finger, 390, 800)
  tab.finger_down(chart, 520.0, 310.0)
  tab.finger_down(chart, 120.0, 500.0, finger: 2)
  tab.finger_move(chart, 120.0, 200.0, finger: 2)
  tab.finger_move(chart, 400.0, 310.0)
  for finger in [2, 1] { tab.finger_up(finger: finger) }

  expect anchor_of(tab, "Kipper Row") == "translate(400 310)" and scrolled(tab) == 0.0
}

test "a swipe straight after a tap on a near miss scrolls, whatever was dragged before" {
  tab = open_for(:finger, 844, 390)
  Hand.finger.drag(tab, on_chart(tab, 520.0, 310.0), on_chart(tab, 500.0, 310.0))
  tab.click("Undo")
  tab.focus(adas_miss)
  (before, spot) = (standing(tab), Pixel { x: 120.0, y: middle_of(tab, adas_miss).y })
  Hand.finger.tap(tab, spot)
  at_the_chart = scrolled(tab)
  Hand.finger.drag(tab, spot, spot.plus(0.0, -100.0))
  expect watched(tab).size == 1 and scrolled(tab) > at_the_chart and standing(tab) == before
}
