import test_tabs { css, open_tab, role }
import ./views/hands { Hand, on_slider }
import ./views/setups { open_desk }

with test_tabs

test "the page opens on the first harbor, with a chain to each raft" {
  tab = open_tab("/")
  expect tab.texts(css(".raft")) == ["Kipper Row", "Tally House", "Sprat School", "Rope Works"]
  expect tab.count(css(".chain")) == 4
}

test "README.md's first harbor goes as it's told there" {
  (tab, slider) = (open_desk(), "Chain of Kipper Row")
  expect tab.texts(css(".score p"))
    == ["8 of 12 good days", "370 m of chain", "Ada and Bram left sleeping at the office"]
  tab.click("Run the tides")
  Hand.mouse.drag(tab, on_slider(tab, slider, 200.0), on_slider(tab, slider, 255.0))
  expect tab.texts(css(".days, .spent")) == ["12 of 12 good days", "425 m of chain"]
  expect tab.is_visible("Your best, 425 m of chain, beats the pilot's 440 m.")
  tab.click("Next harbor")
  expect tab.texts(css("aside h2")) == ["The Gut"] and tab.is_enabled("Ask the pilot")
}

test "the largest harbor fits a phone and a tablet" {
  tab = open_tab("/")
  tab.click(role(:tab, "Grand Roads"))
  for width in [360, 768, 920] {
    tab.resize(width, 800)
    expect not tab.overflows_horizontally(css("html"))
  }
}

test "on a phone, the page opens with every harbor's tab in sight" {
  tab = open_tab("/")
  width = each(320, 390)
  tab.resize(width, 800)
  tab.click(role(:tab, "Grand Roads"))
  tab.reload()
  for box in tab.bounding_boxes(role(:tab)) {
    expect box.x >= 0.0 and box.x + box.width <= F64(width)
  }
}

test "clicking, typing and reloading at random never breaks the page" {
  set_time_limit(120s)
  open_tab("/").run_random_steps(80)
}
