// The second half of a double click or tap works nothing that the first half brought under it.
import test_tabs { BrowserTab, css, wait }
import ./hands { Hand, Pixel, middle_of, open_for, open_phone, standing }
import ./watching { watched }

with test_tabs

const tuesdays_miss = "Ada and Bram: Tally House to Rope Works, 16 m apart at 22:00."
const back = "Back to the harbor"

fn press_twice(tab: BrowserTab, hand: Hand, first: Pixel, second: Pixel, pause: Duration = 120ms) {
  hand.tap(tab, first)
  wait(pause)
  hand.tap(tab, second)
}

// Scrolls the page until the target's middle is this far from the window's top.
fn bring_to(tab: BrowserTab, target: Str, y: F64) {
  tab.focus(target)
  tab.scroll_by(target, 0.0, (middle_of(tab, target).y - y).round())
  expect (middle_of(tab, target).y - y).abs() <= 1.0
}

fn open_help_to_its_foot(tab: BrowserTab) {
  tab.click("How to play")
  tab.scroll_by(css("dialog"), 0.0, 5000.0)
  wait(1s)
}

test "a double click on a near miss watches it, and leaves the slider that comes under it alone" {
  tab = open_for(:mouse, 1366, 650)
  bring_to(tab, tuesdays_miss, 270.0)
  (before, spot) = (standing(tab), Pixel { x: 1080.0, y: 270.0 })
  press_twice(tab, :mouse, spot, spot, pause: each(20ms, 120ms, 320ms))
  expect watched(tab) == ["Ada, Tuesday, to Kipper Row: 16 m apart at 22:00"]
  expect standing(tab) == before and tab.texts(css(".days")) == ["8 of 12 good days"]
  wait(1s)
  Hand.mouse.tap(tab, spot)
  expect tab.value("Chain of Sprat School") == "145"
}

test "a double tap closes the help, and leaves the slider behind it alone" {
  tab = open_phone()
  before = standing(tab)
  open_help_to_its_foot(tab)
  spot = middle_of(tab, back).plus(0.0, 18.0)
  press_twice(tab, :finger, spot, spot)
  expect not tab.is_visible(back) and standing(tab) == before
}
