// A press on the chart that slips a little isn't yet a drag.
import test_tabs { css }
import ./hands {
  Hand, anchor_of, deck_of, friends_link, make_my_plan, on_chart, open_phone, standing,
}

with test_tabs

test "a tap on a raft that slips only selects it, and costs nobody their own plan" {
  tab = open_phone()
  make_my_plan(tab)
  tab.visit(friends_link)
  deck = deck_of(tab, 1)
  Hand.finger.drag(tab, deck, deck.plus(0.0, each(-2.0, -7.0)))
  expect tab.texts(css("li.chosen button")) == ["Tally House"]
  expect anchor_of(tab, "Tally House") == "translate(750 290)"
  expect tab.texts(css(".days")) == ["12 of 12 good days"]
  tab.reload()
  expect anchor_of(tab, "Kipper Row") == "translate(200 300)"
}

test "a tap by the gold circle that slips lets out no chain" {
  tab = open_phone()
  before = standing(tab)
  beside = on_chart(tab, 300.0, 310.0)
  Hand.finger.drag(tab, beside, beside.plus(-1.0, 0.0))
  expect standing(tab) == before
}

test "a drag can come back to make the smallest move, which is saved as one step" {
  tab = open_phone()
  tab.visit(friends_link)
  deck = deck_of(tab, 1)
  Hand.finger.press(tab, deck)
  for up in [20.0, 3.0] { Hand.finger.slide(tab, deck.plus(0.0, -up)) }

  Hand.finger.lift(tab)
  expect anchor_of(tab, "Tally House") == "translate(750 280)"
  expect tab.texts(css(".days")) == ["8 of 12 good days"]
  tab.click("Undo")
  expect anchor_of(tab, "Tally House") == "translate(750 290)"
  expect tab.value("Chain of Kipper Row") == "255"
  tab.click("Redo")
  tab.reload()
  expect anchor_of(tab, "Tally House") == "translate(750 280)"
}
