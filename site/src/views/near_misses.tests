import test_tabs { css, open_tab, role }
import ./setups { open_harbor }

with test_tabs

test "Eelgrass Bay starts with three near misses a day, each naming all who had it" {
  tab = open_harbor("Eelgrass Bay")
  for (day, school, market, customs) in [
    ("monday", "06:30", "09:00", "07:35"), ("tuesday", "07:20", "09:50", "08:25"),
  ] {
    expect tab.texts(css(".{day} .miss")) == [
      "Rafi and Suki: Cockle Close to Elver School, 8 m apart at {school}.",
      "Milo, Nell, Pia and Quill: Cockle Close to Fish Market, 168 m apart at {market}.",
      "Milo, Nell and Otto: Cockle Close to Customs House, 251 m apart at {customs}.",
    ]
  }

  expect tab.count(css(".more")) == 0
}

test "every failed trip counts, and the section goes once none fails" {
  tab = open_tab("/")
  expect tab.texts(css(".monday .miss")) == [
    "Ada and Bram: Rope Works to Tally House, 10 m apart at 08:55.",
    "Ada and Bram: Tally House to Rope Works, 16 m apart at 21:10.",
  ]
  expect tab.texts(css(".tuesday .miss"))
    == ["Ada and Bram: Tally House to Rope Works, 16 m apart at 22:00."]
  tab.type("Chain of Kipper Row", "240")
  expect tab.texts(css(".monday .miss"))
    == ["Ada, Bram, Edda and Finn: Sprat School to Tally House, 147 m apart at 06:05."]
  expect tab.is_visible(role(:heading, "Near misses"))
  tab.type("Chain of Kipper Row", "255")
  expect tab.is_visible("Next harbor") and not tab.is_visible(role(:heading, "Near misses"))
}

test "a day shows three lines, and the rest behind a button" {
  tab = open_harbor("Grand Roads")
  expect tab.texts(css(".monday .miss")) == [
    "Hugo: Bilge Rat to Mussel Mews, 9 m apart at 23:05.",
    "Jory and Lars: Mussel Mews to Salt Market, 14 m apart at 16:55.",
    "Emil: Gull Crescent to Salt Market, 26 m apart at 10:55.",
  ]
  expect tab.texts(css(".more")) == ["7 more", "6 more"]
  tab.press_in("7 more", "enter")
  expect tab.is_focused(tab.texts(css(".monday .miss"))[3])
  expect tab.texts(css(".monday .miss"))[9..]
    == ["Bea: Gull Crescent to Bilge Rat, 556 m apart at 20:55."]
  expect tab.count(css(".tuesday .miss")) == 3
  tab.click("Show fewer")
  expect tab.count(css(".monday .miss")) == 3
}

test "a near miss can be in the middle of the way, and a day can have none" {
  tab = open_tab(
    "/?plan=grand-roads_280.350.210_510.300.90_120.260.200_660.180.20_360.170.40_450.480.280"
      + "_720.350.210_130.500.20"
  )
  expect tab.is_visible("Bea got to the tavern 10 min late.")
  expect tab.texts(css(".misses"))
    == ["Monday None.", "Tuesday Bea: Salt Market to Mussel Mews, 13 m apart at 20:50."]
}
