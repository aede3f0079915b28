import test_tabs { css, open_tab, role }
import ./hands { Hand, on_chart }
import ./readings { anchor_of }

with test_tabs

const slider = "Chain of Kipper Row"

test "changes can be undone and redone, and so can starting over" {
  tab = open_tab("/")
  tab.type(slider, "120")
  tab.click("Start over")
  tab.click("Start over")
  expect tab.value(slider) == "200"
  tab.click("Undo")
  expect tab.value(slider) == "120"
  tab.press("ctrl+z")
  expect tab.value(slider) == "200" and tab.is_disabled("Undo")
  tab.click("Redo")
  tab.reload()
  expect tab.value(slider) == "120"
}

test "a whole drag is one step, and Undo in the middle of one gives up just that" {
  tab = open_tab("/")
  Hand.mouse.press(tab, on_chart(tab, 520.0, 310.0))
  for x in [480.0, 440.0, 400.0] { Hand.mouse.slide(tab, on_chart(tab, x, 310.0)) }

  Hand.mouse.lift(tab)
  Hand.mouse.begin_drag(tab, on_chart(tab, 400.0, 310.0), on_chart(tab, 300.0, 310.0))
  tab.press("ctrl+z")
  Hand.mouse.lift(tab)
  expect anchor_of(tab, "Kipper Row") == "translate(400 310)"
  tab.click("Undo")
  expect anchor_of(tab, "Kipper Row") == "translate(520 310)"
}

test "Undo never reaches into another harbor, or over another tab's work" {
  tab = open_tab("/")
  tab.type(slider, "120")
  expect not tab.is_disabled("Undo")
  if each(true, false) {
    tab.click(role(:tab, "The Gut"))
  } else {
    open_tab("/").type(slider, "90")
  }

  expect tab.is_disabled("Undo")
}

test "the keys run the tides and step through the hours" {
  tab = open_tab("/")
  tab.press("p")
  expect tab.is_visible("Hold the tides")
  for key in [",", ",", ",", "."] { tab.press(key) }

  expect tab.texts(css(".clock")) == ["Monday 05:00"]
}

test "the help opens and closes" {
  tab = open_tab("/")
  tab.click("How to play")
  expect tab.is_visible("The moorings")
  expect tab.has_text(role(:dialog), "Closing one gap may open another")
  expect tab.has_text(role(:dialog), "they take the one with the fewest crossings")
  tab.click("Back to the harbor")
  expect not tab.is_visible("The moorings")
}

test "starting over can still be undone after another tab has changed harbors" {
  tab = open_tab("/")
  tab.type(slider, "280")
  tab.click("Start over")
  open_tab("/").click(role(:tab, "The Gut"))
  expect tab.is_enabled("Undo")
  tab.click("Undo")
  expect tab.value(slider) == "280"
}
