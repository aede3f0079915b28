// The second half of a double click or tap works nothing that the first half brought under it.
import test_tabs { BrowserTab, css, open_tab, role, wait }
import ./hands { Hand, Pixel, middle_of }
import ./readings { Standing, standing, watched }
import ./setups { adas_miss, open_for, open_phone }

with test_tabs

const tuesdays_miss = "Ada and Bram: Tally House to Rope Works, 16 m apart at 22:00."
const back = "Back to the harbor"

fn press_twice(tab: BrowserTab, hand: Hand, first: Pixel, second: Pixel, pause: Duration = 120ms) {
  hand.tap(tab, first)
  wait(pause)
  hand.tap(tab, second)
}

// Scrolls the page until the target's middle is this far from the window's top.
fn bring_to(tab: BrowserTab, target: Str, y: F64) {
  tab.focus(target)
  tab.scroll_by(target, 0.0, (middle_of(tab, target).y - y).round())
  expect (middle_of(tab, target).y - y).abs() <= 1.0
}

fn open_help_to_its_foot(tab: BrowserTab) {
  tab.click("How to play")
  tab.scroll_by(css("dialog"), 0.0, 5000.0)
  wait(1s)
}

test "a double click on a near miss watches it, and leaves the slider that comes under it alone" {
  tab = open_for(:mouse, 1366, 650)
  bring_to(tab, tuesdays_miss, 270.0)
  (before, spot) = (standing(tab), Pixel { x: 1080.0, y: 270.0 })
  press_twice(tab, :mouse, spot, spot, pause: each(20ms, 120ms, 320ms))
  expect watched(tab) == ["Ada, Tuesday, to Kipper Row: 16 m apart at 22:00"]
  expect standing(tab) == before and tab.texts(css(".days")) == ["8 of 12 good days"]
  wait(1s)
  Hand.mouse.tap(tab, spot)
  expect tab.value("Chain of Sprat School") == "135"
}

test "a double click on a near miss drops no anchor on the chart that scrolls under it" {
  tab = open_tab("/")
  tab.resize(1440, 600)
  tab.focus(adas_miss)
  tab.scroll_by(adas_miss, 0.0, tab.bounding_box(adas_miss).y - 400.0)
  tab.double_click(adas_miss)
  expect watched(tab) == ["Ada, Monday, to Kipper Row: 16 m apart at 21:10"]
  expect tab.is_disabled("Undo")
}

test "a double tap closes the help, and leaves the slider behind it alone" {
  tab = open_phone()
  before = standing(tab)
  open_help_to_its_foot(tab)
  spot = middle_of(tab, back).plus(0.0, 18.0)
  press_twice(tab, :finger, spot, spot)
  expect not tab.is_visible(back) and standing(tab) == before
}

fn all_that_shows(tab: BrowserTab) -> (Text, Standing) { (tab.screen(), standing(tab)) }

const controls: List<Text> = [
  "Chain of Tally House",
  "Time",
  "Start over",
  "Run the tides",
  "Anchor of Tally House",
  css(".raft", text: "Rope Works"),
  css(".dial"),
  css("#threads .now"),
]

test "whatever a near miss brings under it, a second press does nothing, even if it slides" {
  set_time_limit(240s)
  hand = each(Hand.mouse, Hand.finger)
  tab = open_for(hand, 1366, 800)
  tab.type("Chain of Rope Works", "25")
  tab.click(css("header .tag", text: "Ada"))
  misses = ["monday", "tuesday"].map(day => css(".diary.{day} .near:not(.near ~ *)"))
  for control in controls {
    // A single press shows where the control will be, and what the page should be left showing.
    bring_to(tab, misses[0], 400.0)
    tab.click(misses[0])
    spot = middle_of(tab, control)
    miss = misses[if spot.x < 683.0 { 0 } else { 1 }]
    bring_to(tab, miss, spot.y)
    hand.tap(tab, spot)
    after_one = all_that_shows(tab)
    wait(1s)

    bring_to(tab, miss, spot.y)
    hand.tap(tab, spot)
    wait(120ms)
    hand.drag(tab, spot, spot.plus(if hand == :mouse { 6.0 } else { 20.0 }, 0.0))
    expect all_that_shows(tab) == after_one
    wait(1s)
  }
}

type Button = close_help | stop_watching | show_more | next_harbor | dismiss

// Brings a button into sight that goes, or moves, when it's pressed.
fn offer(tab: BrowserTab, button: Button) -> Text {
  match button {
    :close_help => {
      open_help_to_its_foot(tab)
      back
    }
    :stop_watching => {
      tab.click(adas_miss)
      "Stop watching"
    }
    :show_more => {
      tab.click(role(:tab, "Grand Roads"))
      bring_to(tab, css(".monday .more"), 400.0)
      css(".monday .more")
    }
    :next_harbor => {
      tab.type("Chain of Kipper Row", "260")
      bring_to(tab, "Next harbor", 400.0)
      "Next harbor"
    }
    :dismiss => {
      tab.visit("/?plan=flotsam")
      "Dismiss"
    }
  }
}

test "on a button that goes or moves, two taps do what one does, though they land a little apart" {
  set_time_limit(120s)
  button = Button.all[each(0..Button.all.size)]
  var pages = List<(Text, Standing)>()
  for is_double in [false, true] {
    tab = open_phone()
    spot = middle_of(tab, offer(tab, button))
    wait(1s)
    Hand.finger.tap(tab, spot)
    wait(200ms)
    if is_double { Hand.finger.tap(tab, spot.plus(-12.0, 16.0)) }
    wait(1s)
    pages.push(all_that_shows(tab))
    tab.store(:local, "moorings", none)
    tab.close()
  }

  expect pages[1] == pages[0]
}

test "quick presses all count on a button that stays put, on its neighbor, and far away" {
  hand = each(Hand.mouse, Hand.finger)
  tab = open_for(hand, 390, 800)
  for chain in ["210", "220", "230"] { tab.type("Chain of Kipper Row", chain) }

  for button in ["Undo", "Undo", "Undo", "Redo"] {
    hand.tap(tab, middle_of(tab, button))
    wait(120ms)
  }

  expect tab.value("Chain of Kipper Row") == "210"
  open_help_to_its_foot(tab)
  press_twice(tab, hand, middle_of(tab, back), middle_of(tab, "Start over"))
  expect tab.value("Chain of Kipper Row") == "200"
}
