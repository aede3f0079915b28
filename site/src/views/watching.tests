import test_tabs { css, open_tab, role, wait }
import ./hands { Hand, on_slider }
import ./readings { watched }
import ./setups { adas_miss, rafis_miss, watch_rafi }

with test_tabs

const slider = "Chain of Cockle Close"

test "a watched gap closes in mid-drag, without moving the slider, and Undo opens it again" {
  tab = watch_rafi()
  tab.resize(each(1440, 390), 900)
  expect tab.texts(css(".clock")) == ["Monday 06:30"] and tab.is_disabled("Undo")
  expect watched(tab) == ["Rafi, Monday, to Elver School: 8 m apart at 06:30"]
  tab.hover(slider)
  height = tab.bounding_box(css(".watching")).height
  Hand.mouse.begin_drag(tab, on_slider(tab, slider, 140.0), on_slider(tab, slider, 145.0))
  expect watched(tab) == ["Rafi, Monday, to Elver School: 3 m apart at 06:30"]
  Hand.mouse.slide(tab, on_slider(tab, slider, 150.0))
  Hand.mouse.lift(tab)
  expect watched(tab) == ["Rafi, Monday, to Elver School: on time"]
  expect tab.bounding_box(css(".watching")).height == height
  expect tab.texts(css(".days")) == ["4 of 14 good days"]
  tab.click("Undo")
  expect watched(tab) == ["Rafi, Monday, to Elver School: 8 m apart at 06:30"]
}

test "the watch stays with the way home through every plan, and the clock stays put" {
  tab = open_tab("/")
  tab.click(adas_miss)
  expect watched(tab) == ["Ada, Monday, to Kipper Row: 16 m apart at 21:10"]
  for (chain, fate) in [("195", "15 m apart at 20:55"), ("240", "on time"), ("255", "on time")] {
    tab.type("Chain of Kipper Row", chain)
    expect watched(tab) == ["Ada, Monday, to Kipper Row: {fate}"]
    expect tab.texts(css(".clock")) == ["Monday 21:10"]
  }

  open_tab("/").click("Start over")
  expect watched(tab) == ["Ada, Monday, to Kipper Row: 16 m apart at 21:10"]
}

test "a line stops the tides, and watches its first resident's trip in place of any other" {
  tab = watch_rafi()
  tab.click("Run the tides")
  tab.click("Milo, Nell, Pia and Quill: Cockle Close to Fish Market, 168 m apart at 09:50.")
  wait(1s)
  expect watched(tab) == ["Milo, Tuesday, to Fish Market: 168 m apart at 09:50"]
  expect tab.texts(css(".clock")) == ["Tuesday 09:50"]
}

test "stopping, leaving the harbor or reloading ends the watch" {
  tab = watch_rafi()
  tab.click(role(:tab, "Eelgrass Bay"))
  expect watched(tab).size == 1
  match each(0..3) {
    0 => tab.click("Stop watching")
    1 => for name in ["The Gut", "Eelgrass Bay"] { tab.click(role(:tab, name)) }
    else => tab.reload()
  }

  expect watched(tab).is_empty() and tab.is_visible(rafis_miss)
}

test "watching changes nothing that's saved or shared, even in a friend's plan" {
  address = "/?plan=grand-roads_280.350.210_510.300.90_120.260.200_660.180.20_360.170.40"
    + "_450.480.280_720.350.210_130.500.20"
  tab = open_tab(address)
  saved = tab.stored(:local, "moorings")
  tab.click("Bea: Salt Market to Mussel Mews, 13 m apart at 20:50.")
  expect watched(tab) == ["Bea, Tuesday, to Bilge Rat: 13 m apart at 20:50"]
  tab.click("Share this plan")
  expect (tab.copied() else "").ends_with(address) and tab.stored(:local, "moorings") == saved
  tab.visit("/")
  expect tab.texts(css(".length"))
    == ["180 m", "180 m", "30 m", "30 m", "60 m", "60 m", "40 m", "40 m"]
}

test "by finger or by key, a near miss brings the chart and its line into view" {
  tab = open_tab("/")
  tab.resize(each(1440, 390), 700)
  tab.focus(adas_miss)
  expect tab.bounding_box(css("#chart")).y < 0.0
  if each(true, false) { tab.press("enter") } else { tab.tap(adas_miss) }

  for box in tab.bounding_boxes(css("#chart, .watching")) {
    expect box.y.round() >= 0.0 and box.y + box.height <= 700.0
  }

  expect not tab.overflows_horizontally(css("html"))
  tab.press("tab")
  expect tab.is_focused("Stop watching")
  tab.press("enter")
  expect watched(tab).is_empty()
  tab.press("tab")
  expect tab.is_focused("Anchor of Kipper Row")
}
