// Which touches on the chart scroll the page, and which drag.
import test_tabs { css, wait }
import ./hands { Hand, Pixel, anchor_of, on_chart, open_for, scrolled, standing }
import ./watching { adas_miss, watched }

with test_tabs

test "on a phone held sideways, swipes lead from the chart to the sliders, and anchors still drag" {
  set_time_limit(120s)
  tab = open_for(:finger, 844, 390)
  before = standing(tab)
  tab.tap(adas_miss)
  (at_the_chart, water) = (scrolled(tab), Pixel { x: 120.0, y: 300.0 })
  Hand.finger.drag(tab, water, water.plus(0.0, -200.0))
  expect scrolled(tab) > at_the_chart + 150.0
  for _ in 0..2 {
    Hand.finger.drag(tab, water.plus(0.0, -60.0), water.plus(0.0, -260.0))
  }

  slider = tab.bounding_box("Chain of Kipper Row")
  expect slider.y >= 0.0 and slider.y + slider.height <= 390.0
  expect standing(tab) == before
  expect watched(tab) == ["Ada, Monday, to Kipper Row: 16 m apart at 21:10"]

  tab.scroll_by("Chain of Kipper Row", 0.0, at_the_chart - scrolled(tab))
  Hand.finger.drag(tab, on_chart(tab, 520.0, 310.0), on_chart(tab, 520.0, 360.0))
  expect anchor_of(tab, "Kipper Row") == "translate(520 360)" and scrolled(tab) == at_the_chart
}
