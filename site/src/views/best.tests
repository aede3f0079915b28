import test_tabs { css, open_tab }

with test_tabs

const slider = "Chain of Kipper Row"
const back = "Back to my best"

test "the best plan comes back after a reload, as one step that's saved" {
  tab = open_tab("/")
  for chain in ["255", "240"] { tab.type(slider, chain) }

  tab.reload()
  expect tab.texts(css(".days")) == ["4 of 12 good days"]
  expect tab.has_text(css(".par"), "Your best, 425 m of chain")
  tab.click(back)
  expect tab.value(slider) == "255" and tab.texts(css(".days")) == ["12 of 12 good days"]
  expect tab.is_disabled(back)
  tab.click("Undo")
  expect tab.value(slider) == "240" and tab.is_enabled(back)
  tab.click("Redo")
  tab.reload()
  expect tab.value(slider) == "255"
}
