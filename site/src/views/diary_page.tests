import test_tabs { BrowserTab, css, open_tab }

with test_tabs

fn open_diary(name: Str) -> BrowserTab {
  tab = open_tab("/")
  tab.click(css("header .tag", text: name))
  tab
}

test "Ada's diary tells how she came to sleep at the office" {
  expect open_diary("Ada").texts(css(".diary.monday button")) == [
    "08:45 Stepped over to Rope Works, after waiting 2 h 45 min.",
    "09:15 Stepped over to Tally House, after waiting 25 min.",
    "09:20 At work, 20 min late.",
    "17:20 Done with work.",
    "17:20 No way home tonight. I'll have to sleep aboard Tally House.",
  ]
}

test "Cleo's diary ends at home" {
  expect open_diary("Cleo").texts(css(".diary.tuesday button")) == [
    "06:00 Stepped over to Sprat School.",
    "06:05 At school.",
    "12:05 Done with school.",
    "16:55 Stepped over to Kipper Row, after waiting 4 h 50 min.",
    "17:00 Home again.",
  ]
}

test "someone who can't get to work stays at home" {
  tab = open_diary("Finn")
  tab.type("Chain of Kipper Row", "20")
  expect tab.texts(css(".diary.monday button"))
    == ["06:00 No way to reach Rope Works, even by 14:00.", "06:00 Stayed at home."]
}

test "an entry takes the chart to its moment" {
  tab = open_diary("Cleo")
  tab.click("17:00 Home again.")
  expect tab.texts(css(".clock")) == ["Tuesday 17:00"]
}
