import test_tabs { css, open_tab, role }
import ../views/readings { anchor_of }
import ../views/setups { saved_plan }

with test_tabs

test "each harbor keeps its own plan, through a reload" {
  tab = open_tab("/")
  tab.type("Chain of Kipper Row", "120")
  tab.click(role(:tab, "The Gut"))
  tab.type("Chain of Old Tub", "85")
  tab.reload()
  expect tab.texts(css(".length")) == ["20 m", "20 m", "190 m", "85 m"]
  tab.click(role(:tab, "Herring Sound"))
  expect tab.texts(css(".length")) == ["120 m", "100 m", "50 m", "20 m"]
}

test "leaving a large harbor in mid-run carries nothing over to a small one" {
  tab = open_tab("/")
  tab.click(role(:tab, "Grand Roads"))
  tab.click(css("li button", text: "Cormorant"))
  tab.click(css("header .tag", text: "Mina"))
  tab.type("Time", "300")
  tab.click("Run the tides")
  tab.click(role(:tab, "Herring Sound"))
  expect tab.texts(css(".raft.chosen")) == ["Kipper Row"] and tab.count(css(".diary")) == 0
  expect tab.texts(css(".clock")) == ["Monday 06:00"] and tab.is_visible("Run the tides")
}

test "a district that's moored for good can't be moved" {
  tab = open_tab("/")
  tab.click(role(:tab, "The Gut"))
  tab.press_in("Anchor of Cannery", "down")
  expect anchor_of(tab, "Cannery") == "translate(780 310)"
  expect tab.count(css("aside input")) == 2
}

test "a saved plan that's damaged or unlawful gives way to the starting one" {
  tab = open_tab("/")
  tab.store(
    :local,
    "moorings",
    each(
      "flotsam",
      `{"plans":{"herring-sound":[{"x":500,"y":300,"chain":90}]}}`,
      `{"plans":{"herring-sound":[{"x":500,"y":300,"chain":9000}]}}`,
      `{"last_harbor":"atlantis"}`,
    ),
  )
  tab.reload()
  expect tab.texts(css(".length")) == ["200 m", "100 m", "50 m", "20 m"]
}

test "a whole saved plan is used only if it's lawful, whether it comes by reload or from a tab" {
  tab = open_tab("/")
  (x, chain) = each(
    (570, "90"),
    (580, "200"),
    (565, "200"),
    (50, "200"),
    (59, "200"),
    (Int.max_value(), "200"),
  )
  tab.store(:local, "moorings", `{"plans":{"herring-sound":` + saved_plan(90, east: x) + "}}")
  if each(true, false) { tab.reload() }
  expect tab.value("Chain of Kipper Row") == chain
}

test "the toy still works when nothing can be saved" {
  tab = open_tab("/")
  tab.set_storage_full(true)
  tab.type("Chain of Kipper Row", "260")
  tab.type("Chain of Rope Works", "30")
  expect tab.texts(css(".length")) == ["260 m", "100 m", "50 m", "30 m"]
}

test "two tabs can plan different harbors at once" {
  (first, second) = (open_tab("/"), open_tab("/"))
  second.click(role(:tab, "The Gut"))
  first.type("Chain of Kipper Row", "120")
  second.type("Chain of Old Tub", "85")
  expect first.value("Chain of Kipper Row") == "120"
  first.click(role(:tab, "The Gut"))
  expect first.value("Chain of Old Tub") == "85"
}
