import test_tabs { css, open_tab, role }

with test_tabs

test "following the pilot's marks solves a harbor" {
  tab = open_tab("/")
  tab.resize(1440, 900)
  tab.click(role(:tab, "The Gut"))
  for (name, x, y, chain) in [("Minnow School", 590, 510, 250), ("Old Tub", 570, 190, 260)] {
    tab.click("Ask the pilot")
    expect tab.texts(css(".mark")) == ["{name}, {chain} m"]
    expect tab.attribute(css(".mark"), "transform") == "translate({x} {y})"
    tab.point_at(css("#chart"), F64(x), F64(y))
    tab.pointer_down()
    tab.pointer_up()
    tab.type("Chain of {name}", "{chain}")
  }

  expect tab.texts(css(".days")) == ["12 of 12 good days"] and tab.count(css(".mark")) == 0
}

test "the pilot runs out of advice, and keeps it to its own harbor" {
  tab = open_tab("/")
  tab.click("Ask the pilot")
  expect tab.texts(css(".mark")) == ["Kipper Row, 270 m"] and tab.is_disabled("Ask the pilot")
  tab.click(role(:tab, "Eelgrass Bay"))
  expect tab.count(css(".mark")) == 0
}

test "the best plan is the one that solved the harbor with the least chain" {
  tab = open_tab("/")
  expect tab.count(css(".par")) == 0
  tab.type("Chain of Kipper Row", "280")
  expect tab.texts(css(".par")) == ["Your best, 450 m of chain, is more than the pilot's 440 m."]
  tab.type("Chain of Kipper Row", "270")
  expect tab.texts(css(".par")) == ["Your best, 440 m of chain, matches the pilot's 440 m."]
  for chain in ["260", "290", "20"] { tab.type("Chain of Kipper Row", chain) }

  expect tab.texts(css(".par")) == ["Your best, 430 m of chain, beats the pilot's 440 m."]
}

test "a solved harbor leads on to the next" {
  tab = open_tab("/")
  expect not tab.is_visible("Next harbor")
  tab.type("Chain of Kipper Row", "260")
  tab.click("Next harbor")
  expect tab.texts(css("aside h2")) == ["The Gut"]
}
