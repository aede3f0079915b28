import json
import test_tabs { BrowserTab, css, open_tab, role }
import ../rules/harbors { harbors }
import ../rules/plan { starting_plan }
import ./hands { Hand, on_chart }
import ./readings { anchor_of }
import ./setups { friends_link, open_desk, saved_plan }

with test_tabs

const slider = "Chain of Kipper Row"
const back = "Back to my best"
const ticked = css("[role=tab]:has(.medal)")

test "the best plan is the one that solved the harbor with the least chain" {
  tab = open_tab("/")
  expect tab.count(css(".par")) == 0
  tab.type("Chain of Kipper Row", "280")
  expect tab.texts(css(".par")) == ["Your best, 450 m of chain, is more than the pilot's 440 m."]
  tab.type("Chain of Kipper Row", "270")
  expect tab.texts(css(".par")) == ["Your best, 440 m of chain, matches the pilot's 440 m."]
  for chain in ["260", "290", "20"] { tab.type("Chain of Kipper Row", chain) }

  expect tab.texts(css(".par")) == ["Your best, 430 m of chain, beats the pilot's 440 m."]
}

test "a harbor stays solved when its plan is spoiled afterward" {
  tab = open_tab("/")
  tab.type("Chain of Kipper Row", "120")
  expect tab.count(css(".medal")) == 0
  tab.type("Chain of Kipper Row", "260")
  tab.type("Chain of Kipper Row", "120")
  expect tab.texts(ticked) == ["Herring Sound"]
}

test "a plan that solves the harbor only partway through a drag sets no record" {
  tab = open_desk()
  Hand.mouse.begin_drag(tab, on_chart(tab, 320.0, 310.0), on_chart(tab, 260.0, 310.0))
  expect tab.texts(css(".days")) == ["12 of 12 good days"]
  is_given_up = each(true, false)
  if is_given_up { tab.press("escape") }
  Hand.mouse.lift(tab)
  expect tab.count(css(".par")) == if is_given_up { 0 } else { 1 }
}

test "the best plan comes back after a reload, as one step that's saved" {
  tab = open_tab("/")
  for chain in ["255", "240"] { tab.type(slider, chain) }

  tab.reload()
  expect tab.texts(css(".days")) == ["4 of 12 good days"]
  expect tab.has_text(css(".par"), "Your best, 425 m of chain")
  tab.click(back)
  expect tab.value(slider) == "255" and tab.texts(css(".days")) == ["12 of 12 good days"]
  expect tab.is_disabled(back)
  tab.click("Undo")
  expect tab.value(slider) == "240" and tab.is_enabled(back)
  tab.click("Redo")
  tab.reload()
  expect tab.value(slider) == "255"
}

test "on a tie the earlier plan stays, and Start over leaves it alone" {
  tab = open_tab("/")
  for chain in ["270", "275"] { tab.type(slider, chain) }

  tab.type("Chain of Tally House", "95")
  expect tab.texts(css(".days, .spent")) == ["12 of 12 good days", "440 m of chain"]
  tab.click("Start over")
  tab.click(back)
  expect tab.texts(css(".length")) == ["270 m", "100 m", "50 m", "20 m"]
}

test "going back from a better plan in a link, and undoing that, sets no best" {
  tab = open_tab("/")
  tab.type(slider, "270")
  tab.visit(friends_link)
  expect tab.has_text(css(".par"), "Your best, 440 m of chain")
  tab.click(back)
  expect tab.value(slider) == "270"
  tab.click("Undo")
  expect tab.value(slider) == "255" and tab.has_text(css(".par"), "Your best, 440 m of chain")
}

test "going back gives up a drag, and the keys still undo it once the button is disabled" {
  tab = open_desk()
  for chain in ["255", "240"] { tab.type(slider, chain) }

  Hand.finger.begin_drag(tab, on_chart(tab, 520.0, 310.0), on_chart(tab, 400.0, 310.0))
  tab.press_in(back, "enter")
  Hand.finger.slide(tab, on_chart(tab, 300.0, 310.0))
  Hand.finger.lift(tab)
  expect tab.is_disabled(back)
  tab.press("ctrl+z")
  expect tab.value(slider) == "240"
  expect anchor_of(tab, "Kipper Row") == "translate(520 310)"
}

test "a record that was saved earlier shows in its own harbor, and no other" {
  tab = open_tab("/")
  tab.store(:local, "moorings", `{"last_harbor":"the-gut","plans":{},"records":{"the-gut":550}}`)
  tab.reload()
  expect tab.texts(css(".par")) == ["Your best, 550 m of chain, matches the pilot's 550 m."]
  tab.click(role(:tab, "Herring Sound"))
  expect tab.count(css(".par")) == 0
}

fn open_with_saved(fields: Str) -> BrowserTab {
  tab = open_tab("/")
  tab.store(:local, "moorings", `{"plans":{"herring-sound":` + "{saved_plan(240)}},{fields}}")
  tab.reload()
  tab
}

test "a best that was saved with no plan stands until a plan matches or beats it" {
  record = each(425, 430)
  tab = open_with_saved(`"last_harbor":"","records":{"herring-sound":` + "{record}}")
  expect tab.value(slider) == "240" and tab.texts(ticked) == ["Herring Sound"]
  expect tab.has_text(css(".par"), "Your best, {record} m of chain") and not tab.is_visible(back)
  tab.type(slider, "270")
  expect tab.has_text(css(".par"), "Your best, {record} m of chain") and not tab.is_visible(back)
  for chain in ["255", "240"] { tab.type(slider, chain) }

  tab.click(back)
  expect tab.value(slider) == "255" and tab.has_text(css(".par"), "Your best, 425 m of chain")
}

// The Gut's best is the pilot's plan, and both lengths are false.
fn open_with_best_plan(plan: Str) -> BrowserTab {
  open_with_saved(
    `"records":{"herring-sound":5,"the-gut":5},"best_plans":{"herring-sound":`
      + plan
      + `,"the-gut":`
      + json.encode(harbors[1].pilots_plan)
      + "}"
  )
}

test "a saved best counts only if its plan is lawful and solves the harbor" {
  tab = open_with_best_plan(
    each(
      json.encode(starting_plan(harbors[0])),
      json.encode(harbors[1].pilots_plan),
      saved_plan(258),
      saved_plan(9000),
      "[]",
      "null",
      `"flotsam"`,
    )
  )
  expect tab.value(slider) == "240" and tab.texts(ticked) == ["The Gut"]
  expect tab.count(css(".par")) == 0 and not tab.is_visible(back)

  // Nor does it keep out a real best.
  tab.type(slider, "280")
  expect tab.has_text(css(".par"), "Your best, 450 m of chain")
  tab.click(css("[role=tab]", text: "The Gut"))
  expect tab.has_text(css(".par"), "Your best, 550 m of chain")
  tab.click(back)
  expect tab.texts(css(".days, .spent")) == ["12 of 12 good days", "550 m of chain"]
}

test "a tab that hasn't yet heard of another's best doesn't save over it" {
  other = open_tab("/", browser: "other")
  other.type(slider, "255")
  tab = open_tab("/")
  tab.store(:local, "moorings", other.stored(:local, "moorings"), is_heard: false)
  tab.type(slider, "280")
  tab.reload()
  tab.click(back)
  expect tab.value(slider) == "255"
}

test "two tabs in one harbor share the better of their records, through a reload" {
  (first, second) = (open_tab("/"), open_tab("/"))
  first.type("Chain of Kipper Row", "260")
  second.type("Chain of Kipper Row", "280")
  first.reload()
  for tab in [first, second] {
    expect tab.value("Chain of Kipper Row") == "280"
    expect tab.texts(css(".par")) == ["Your best, 430 m of chain, beats the pilot's 440 m."]
  }
}
