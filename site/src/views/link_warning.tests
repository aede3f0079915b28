// The warning that a link's plan is on show in place of the player's own.
import test_tabs { BrowserTab, css, open_tab, wait }
import ./hands { Hand, anchor_of, friends_link, make_my_plan, on_chart, open_for }

with test_tabs

pub const warning =
  "This plan came from a link. Changing it replaces yours, and Undo brings yours back."

test "the warning stays for as long as the link's plan does, and Undo brings both back" {
  (hand, width, height) = each((Hand.mouse, 1366, 768), (Hand.finger, 390, 800))
  tab = open_for(hand, width, height)
  make_my_plan(tab)
  tab.visit(friends_link)
  tab.set_frame_rate(1)
  wait(1m)
  expect tab.is_visible(warning)
  hand.tap(tab, on_chart(tab, 400.0, 400.0))
  expect anchor_of(tab, "Kipper Row") == "translate(400 400)" and not tab.is_visible(warning)
  tab.click("Undo")
  expect anchor_of(tab, "Kipper Row") == "translate(520 310)" and tab.is_visible(warning)
  tab.click("Undo")
  expect anchor_of(tab, "Kipper Row") == "translate(200 300)" and not tab.is_visible(warning)
}

test "a link to the very plan that one already has gives no warning" {
  tab = open_tab("/")
  tab.type("Chain of Kipper Row", "255")
  tab.visit(friends_link)
  expect not tab.is_visible(warning)
}
