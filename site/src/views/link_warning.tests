// The warning that a link's plan is on show in place of the player's own.
import test_tabs { BoundingBox, BrowserTab, css, open_tab, role, wait }
import ./hands { Hand, chart, on_chart }
import ./readings { anchor_of, link_warning }
import ./setups { friends_link, make_my_plan, open_desk, open_for }

with test_tabs

test "the warning stays for as long as the link's plan does, and Undo brings both back" {
  (hand, width, height) = each((Hand.mouse, 1366, 768), (Hand.finger, 390, 800))
  tab = open_for(hand, width, height)
  make_my_plan(tab)
  tab.visit(friends_link)
  tab.set_frame_rate(1)
  wait(1m)
  expect tab.is_visible(link_warning)
  hand.tap(tab, on_chart(tab, 400.0, 400.0))
  expect anchor_of(tab, "Kipper Row") == "translate(400 400)" and not tab.is_visible(link_warning)
  tab.click("Undo")
  expect anchor_of(tab, "Kipper Row") == "translate(520 310)" and tab.is_visible(link_warning)
  tab.click("Undo")
  expect anchor_of(tab, "Kipper Row") == "translate(200 300)" and not tab.is_visible(link_warning)
}

test "a link to the very plan that one already has gives no warning" {
  tab = open_tab("/")
  tab.type("Chain of Kipper Row", "255")
  tab.visit(friends_link)
  expect not tab.is_visible(link_warning)
}

fn controls(tab: BrowserTab) -> List<BoundingBox> {
  tab.bounding_boxes(css("#chart, main > header button, .transport > *, aside :is(header, input)"))
}

test "the warning is in sight as the page opens, and covers nothing" {
  (hand, width, height) = each(
    (Hand.mouse, 1366, 768),
    (Hand.finger, 390, 800),
    (Hand.finger, 320, 568),
    (Hand.finger, 844, 390),
  )
  tab = open_for(hand, width, height)
  tab.visit(friends_link)
  box = tab.bounding_box(css(".link-warning", text: link_warning))
  expect box.x >= 0.0 and box.x + box.width <= F64(width)
  expect box.y >= 0.0 and box.y + box.height <= F64(height)
  expect not controls(tab).any(control => control.overlaps(box))
}

test "the warning stays through a drag, and no control moves as it goes or comes back" {
  (hand, width) = each((Hand.mouse, 1366), (Hand.finger, 390))
  tab = open_for(hand, width, 1000)

  // The harbor's tab grows when it's first solved, so that's done beforehand.
  tab.type("Chain of Kipper Row", "280")
  tab.visit(friends_link)
  (before, anchor) = (controls(tab), on_chart(tab, 520.0, 310.0))
  hand.press(tab, anchor)
  hand.slide(tab, anchor.plus(-30.0, 0.0))
  expect tab.is_visible(link_warning) and controls(tab) == before
  hand.lift(tab)
  expect not tab.is_visible(link_warning) and controls(tab) == before
  tab.click("Undo")
  expect tab.is_visible(link_warning) and controls(tab) == before

  // Another tab can make the link's plan one's own at any moment.
  hand.press(tab, anchor)
  open_tab("/").type("Chain of Kipper Row", "255")
  expect not tab.is_visible(link_warning) and controls(tab) == before
}

test "the warning's room stays after Undo, and goes with the link on leaving the harbor" {
  tab = open_desk()
  without_link = tab.bounding_box(chart)
  tab.visit(friends_link)
  with_link = tab.bounding_box(chart)
  expect tab.is_visible(link_warning) and with_link.y > without_link.y
  tab.click("Undo")
  expect not tab.is_visible(link_warning) and tab.bounding_box(chart) == with_link
  for name in ["The Gut", "Herring Sound"] { tab.click(role(:tab, name)) }

  expect tab.bounding_box(chart) == without_link and tab.value("Chain of Kipper Row") == "200"
  expect tab.is_disabled("Undo") and tab.is_disabled("Redo")
}
