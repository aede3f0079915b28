import test_tabs { BrowserTab, css, open_tab }
import ./readings { watched }

with test_tabs

fn open_diary(name: Str) -> BrowserTab {
  tab = open_tab("/")
  tab.click(css("header .tag", text: name))
  tab
}

test "Ada's diary tells how she came to sleep at the office" {
  expect open_diary("Ada").texts(css(".diary.monday button")) == [
    "08:45 Stepped over to Rope Works, after waiting 2 h 45 min.",
    "09:15 Stepped over to Tally House, after waiting 25 min.",
    "09:20 At work, 20 min late.",
    "Near miss: Rope Works to Tally House, 10 m apart at 08:55.",
    "17:20 Done with work.",
    "17:20 No way home tonight. I'll have to sleep aboard Tally House.",
    "Near miss: Tally House to Rope Works, 16 m apart at 21:10.",
  ]
}

test "Cleo's diary ends at home" {
  expect open_diary("Cleo").texts(css(".diary.tuesday button")) == [
    "06:00 Stepped over to Sprat School.",
    "06:05 At school.",
    "12:05 Done with school.",
    "16:55 Stepped over to Kipper Row, after waiting 4 h 50 min.",
    "17:00 Home again.",
  ]
}

test "someone who can't get to work stays at home" {
  tab = open_diary("Finn")
  tab.type("Chain of Kipper Row", "20")
  expect tab.texts(css(".diary.monday button")) == [
    "06:00 No way to reach Rope Works, even by 14:00.",
    "Near miss: Kipper Row to Tally House, 132 m apart at 09:50.",
    "06:00 Stayed at home.",
  ]
}

test "an entry takes the chart to its moment" {
  tab = open_diary("Cleo")
  tab.click("17:00 Home again.")
  expect tab.texts(css(".clock")) == ["Tuesday 17:00"]
}

fn open_milos_diary() -> BrowserTab {
  tab = open_tab("/?plan=eelgrass-bay_150.290.180_330.300.90_330.90.195_690.130.155_990.300.245")
  tab.click(css("header .tag", text: "Milo"))
  tab
}

test "each failed trip's end is followed by how near it came" {
  tab = open_milos_diary()
  expect tab.texts(css(".diary.monday .trouble, .diary.monday .trouble + *")) == [
    "12:30 At work, 3 h 30 min late.",
    "Near miss: Elver School to Customs House, 56 m apart at 08:55.",
    "19:30 No way to reach Fish Market, even by 23:00.",
    "I set out too late to be on time.",
    "00:55 Home again, 55 min late.",
    "Near miss: Customs House to Cockle Close, 41 m apart at 23:55.",
  ]
  tab.click("Near miss: Customs House to Cockle Close, 41 m apart at 23:55.")
  expect watched(tab) == ["Milo, Monday, to Cockle Close: 41 m apart at 23:55"]
  expect tab.texts(css(".clock")) == ["Monday 23:55"]
}

test "a change of plan can make a watched trip set out too late" {
  tab = open_milos_diary()
  tab.click("Undo")
  tab.click("Near miss: Cockle Close to Fish Market, 168 m apart at 09:00.")
  tab.click("Redo")
  expect watched(tab) == ["Milo, Monday, to Fish Market: set out too late"]
}
