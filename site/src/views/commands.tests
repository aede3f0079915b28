import test_tabs { css, open_tab, role }

with test_tabs

const slider = "Chain of Kipper Row"

test "changes can be undone and redone, and so can starting over" {
  tab = open_tab("/")
  tab.type(slider, "120")
  tab.click("Start over")
  tab.click("Start over")
  expect tab.value(slider) == "200"
  tab.click("Undo")
  expect tab.value(slider) == "120"
  tab.press("ctrl+z")
  expect tab.value(slider) == "200" and tab.is_disabled("Undo")
  tab.click("Redo")
  tab.reload()
  expect tab.value(slider) == "120"
}

test "Undo never reaches into another harbor, or over another tab's work" {
  tab = open_tab("/")
  tab.type(slider, "120")
  expect not tab.is_disabled("Undo")
  if each(true, false) {
    tab.click(role(:tab, "The Gut"))
  } else {
    open_tab("/").type(slider, "90")
  }

  expect tab.is_disabled("Undo")
}

test "the keys run the tides and step through the hours" {
  tab = open_tab("/")
  tab.press("p")
  expect tab.is_visible("Hold the tides")
  for key in [",", ",", ",", "."] { tab.press(key) }

  expect tab.texts(css(".clock")) == ["Monday 05:00"]
}

test "the help opens and closes" {
  tab = open_tab("/")
  tab.click("How to play")
  expect tab.is_visible("The moorings")
  expect tab.has_text(role(:dialog), "Closing one gap may open another")
  expect tab.has_text(role(:dialog), "they take the one with the fewest crossings")
  tab.click("Back to the harbor")
  expect not tab.is_visible("The moorings")
}

test "starting over can still be undone after another tab has changed harbors" {
  tab = open_tab("/")
  tab.type(slider, "280")
  tab.click("Start over")
  open_tab("/").click(role(:tab, "The Gut"))
  expect tab.is_enabled("Undo")
  tab.click("Undo")
  expect tab.value(slider) == "280"
}
