// A press on the chart that slips a little isn't yet a drag.
import test_tabs { BrowserTab, css, wait }
import ./hands { Hand, Pixel, deck_of, middle_of, on_chart }
import ./readings { anchor_of, standing }
import ./setups { friends_link, make_my_plan, open_for, open_phone }

with test_tabs

test "a tap on a raft that slips only selects it, and costs nobody their own plan" {
  tab = open_phone()
  make_my_plan(tab)
  tab.visit(friends_link)
  deck = deck_of(tab, 1)
  Hand.finger.drag(tab, deck, deck.plus(0.0, each(-2.0, -7.0)))
  expect tab.texts(css("li.chosen button")) == ["Tally House"]
  expect anchor_of(tab, "Tally House") == "translate(750 290)"
  expect tab.texts(css(".days")) == ["12 of 12 good days"]
  tab.reload()
  expect anchor_of(tab, "Kipper Row") == "translate(200 300)"
}

test "a tap by the gold circle that slips lets out no chain" {
  tab = open_phone()
  before = standing(tab)
  beside = on_chart(tab, 300.0, 310.0)
  Hand.finger.drag(tab, beside, beside.plus(-1.0, 0.0))
  expect standing(tab) == before
}

test "a drag can come back to make the smallest move, which is saved as one step" {
  tab = open_phone()
  tab.visit(friends_link)
  deck = deck_of(tab, 1)
  Hand.finger.press(tab, deck)
  for up in [20.0, 3.0] { Hand.finger.slide(tab, deck.plus(0.0, -up)) }

  Hand.finger.lift(tab)
  expect anchor_of(tab, "Tally House") == "translate(750 280)"
  expect tab.texts(css(".days")) == ["8 of 12 good days"]
  tab.click("Undo")
  expect anchor_of(tab, "Tally House") == "translate(750 290)"
  expect tab.value("Chain of Kipper Row") == "255"
  tab.click("Redo")
  tab.reload()
  expect anchor_of(tab, "Tally House") == "translate(750 280)"
}

type Handle = deck | name | anchor | circle

// The circle is pressed a little off its line, where any drag at all would change the chain.
fn place_of(tab: BrowserTab, handle: Handle) -> Pixel {
  match handle {
    :deck => deck_of(tab, 1)
    :name => middle_of(tab, css("#chart text", text: "Tally House"))
    :anchor => on_chart(tab, 520.0, 310.0)
    :circle => on_chart(tab, 310.0, 310.0)
  }
}

// Each is one pixel long.
const headings = [(1.0, 0.0), (0.0, -1.0), (-0.6, 0.8), (-0.8, -0.6)]

test "on any handle, a press is a drag from 8 pixels away, or 3 for a mouse, and no sooner" {
  set_time_limit(120s)
  (hand, least) = each((Hand.finger, 8.0), (Hand.mouse, 3.0))
  handle = Handle.all[each(0..Handle.all.size)]
  tab = open_for(hand, 390, 800)
  (before, start) = (standing(tab), place_of(tab, handle))

  // It's the distance that counts, and not the length of the way.
  hand.press(tab, start)
  for (x, y) in headings {
    hand.slide(tab, start.plus(x * (least - 0.2), y * (least - 0.2)))
    expect standing(tab) == before
  }

  hand.lift(tab)
  expect standing(tab) == before
  wait(1s)
  hand.drag(tab, start, start.plus(0.0, -least))
  expect standing(tab).saved != before.saved
  tab.click("Undo")
  expect standing(tab).plan == before.plan
  expect tab.is_disabled("Undo")
}

test "a press on a raft changes nothing, though the raft drifts off or the page scrolls under it" {
  hand = each(Hand.finger, Hand.mouse)
  tab = open_for(hand, 390, 800)
  (before, deck) = (standing(tab), deck_of(tab, 1))
  hand.press(tab, deck)
  if each(true, false) {
    for _ in 0..5 { tab.press(".") }
  } else {
    tab.press("pagedown")
    wait(1s)
  }

  hand.slide(tab, deck.plus(1.0, 0.0))
  hand.lift(tab)
  expect standing(tab) == before
}
