import test_tabs { css, open_tab, wait }
import ./setups { open_desk }

with test_tabs

test "the report names those who are left sleeping at the office" {
  tab = open_tab("/")
  expect tab.texts(css(each(".gazette h2", ".verdict")))
    == ["Ada and Bram left sleeping at the office"]
  expect tab.texts(css(".news.monday p"))
    == ["Ada and Bram slept aboard Tally House.", "Cleo, Dov, Edda and Finn had a good day."]
  expect tab.texts(css(".news.tuesday p"))[1..] == ["Cleo, Dov, Edda and Finn had a good day."]
}

test "the roll call has each resident's routine and both their days" {
  tab = open_tab("/")
  expect tab.texts(css("td .tag")) == ["Ada", "Bram", "Cleo", "Dov", "Edda", "Finn"]
  expect tab.texts(css("tbody tr:last-child td"))[1..5]
    == ["Kipper Row", "Rope Works by 10:00 for 7 h", "came home at 21:15", "came home at 22:05"]
  expect tab.texts(css("tbody tr:nth-child(3) td"))[3..5]
    == ["came home at 16:10", "came home at 17:00"]
}

test "the roll call can be sorted, and a name in it still opens its own diary" {
  tab = open_desk()
  for _ in 0..2 { tab.click(css("th button", text: "Resident")) }

  expect tab.texts(css("td .tag")) == ["Finn", "Edda", "Dov", "Cleo", "Bram", "Ada"]

  // Any sooner, and this would count as the rest of a double click.
  wait(1s)
  tab.click(css("tbody tr:first-child .tag"))
  expect tab.texts(css(".diary h3")) == ["Finn's Monday", "Finn's Tuesday"]
}

test "the report follows the plan" {
  tab = open_tab("/")
  expect tab.count(css(".news .bad")) == 2
  tab.type("Chain of Kipper Row", "260")
  expect tab.texts(css(".gazette h2")) == ["Everyone on time, and home by midnight"]
  expect tab.count(css(".news .bad")) == 0
}
