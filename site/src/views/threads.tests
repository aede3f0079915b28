// In the first harbor, Kipper Row meets the school until tick 49 and again from 145, and the Rope
// Works from 57 and from 206. The Rope Works meets Tally House from 63. Tuesday is 298 ticks later.
// Tick t is drawn at x = 122 + 2t, and resident n on raft r at y = 31 + 39r + 5n.
import test_tabs { css, open_tab, role }
import ./setups { adas_miss }

with test_tabs

test "Ada's thread changes rafts at the Rope Works, and never leaves the office" {
  tab = open_tab("/")
  expect tab.attribute(css("[data-name=Ada] .line"), "d")
    == "M 122 31 H 236 L 238 148 H 248 L 250 70 H 1274"
  expect tab.attribute(css("[data-name=Ada] .line + .stay"), "d") == "M 250 70 H 442"
  expect tab.attribute(css("[data-name=Ada] .late"), "cx") == "250"
  expect tab.count(css("[data-name=Ada] .moon")) == 2 and tab.count(css(".thread .moon")) == 4
}

test "Cleo's thread goes to school and back on both days" {
  tab = open_tab("/")
  expect tab.attribute(css("[data-name=Cleo] .line"), "d")
    == "M 122 41 H 170 L 172 119 H 412 L 414 41 H 746 L 748 119 H 1008 L 1010 41 H 1274"
}

test "each meeting is marked in both rafts' lanes" {
  tab = open_tab("/")
  expect tab.count(css("#threads .meeting")) == 12
  expect tab.attribute(css(".meeting rect[x='248'][y='{each(66, 144)}']"), "width") == "26"
}

test "the selected raft's meetings stand out" {
  tab = open_tab("/")
  expect tab.count(css(".elsewhere")) == 4
  tab.click(css("li button", text: "Sprat School"))
  expect tab.count(css(".elsewhere")) == 8
}

test "each of the selected raft's meetings is named for the raft that it's with" {
  tab = open_tab("/")
  expect tab.texts(css(".caption, .row-name"))
    == ["Kipper Row touches:", "Tally House", "Sprat School", "Rope Works"]
  tab.click(css("li button", text: "Rope Works"))
  expect tab.texts(css(".caption, .row-name"))
    == ["Rope Works touches:", "Kipper Row", "Tally House", "Sprat School"]
  expect tab.texts(css(".partner:has(.never) .row-name")) == ["Sprat School"]
  expect tab.count(css(".partner rect")) == 8
  expect tab.texts(css(".partner:has(rect[x='236']) text[x='243']")) == ["Kipper Row"]
  expect tab.texts(css(".partner:has(rect[x='248'][width='26']) text[x='277']")) == ["Tally House"]

  // Those two meetings overlap in time, so they share the selected raft's lane.
  expect tab.attribute(css(".meeting rect[x='236'][y='144']"), "height") == "16.5"
  expect tab.attribute(css(".meeting rect[x='248'][y='160.5']"), "height") == "16.5"
  tab.type("Chain of Kipper Row", "20")
  expect tab.count(css(".never")) == 3 and tab.count(css(".partner rect")) == 0
}

test "no meeting's edge runs through a name, and each bar has its name in it or just after it" {
  tab = open_tab("/")
  tab.resize(each(1440, 390), 900)
  tab.click(role(:tab, "Grand Roads"))
  names = css(".partner rect ~ text")
  expect tab.texts(css(".caption")) == ["Gull Crescent touches:"]
  expect tab.texts(names) == List<Text>.filled(4, "Admiralty") + List<Text>.filled(4, "Cormorant")

  bars = tab.bounding_boxes(css(".partner rect"))
  expect bars.size == 8
  for i, name in tab.bounding_boxes(names) {
    (left, right) = (bars[i].x, bars[i].x + bars[i].width)
    if i < 5 {
      expect right < name.x < right + 5.0 and not bars.any(bar => bar.overlaps(name))
    } else {
      expect left < name.x and name.x + name.width < right
    }
  }
}

// Kipper Row and Sprat School bump every two or three hours, and never for long.
test "a row with no room for a name still has some, which blank out the edges behind them" {
  tab = open_tab("/?plan=herring-sound_940.220.90_1040.370.180_1040.70.180_840.370.180")
  expect tab.count(css(".partner rect ~ text", text: "Sprat School")) == 2
  expect tab.count(css(".partner .backed", text: "Sprat School")) == 2
}

test "each lane is flagged where people are due" {
  tab = open_tab("/")
  expect tab.count(css("#threads .due")) == 6
  expect tab.count(css(".due[d^='M {each("242 63", "242 102", "266 141", "842 141")} ']")) == 1
}

test "errands that are missed are crossed out" {
  tab = open_tab("/")
  expect tab.count(css(".thread .missed")) == 0
  tab.type("Chain of Kipper Row", "20")
  expect tab.count(css("[data-name=Ada] .missed")) == 2 and tab.count(css(".thread .missed")) == 12
}

test "the watched near miss is marked between its two lanes, and no thread crosses there" {
  tab = open_tab("/")
  thread = tab.attribute(css("[data-name=Ada] .line"), "d")
  tab.click(adas_miss)
  expect tab.attribute(css("#threads .dots"), "d") == "M 534 70 V 148"
  expect tab.attribute(css("[data-name=Ada] .line"), "d") == thread
  tab.type("Chain of Kipper Row", "195")
  expect tab.attribute(css("#threads .dots"), "d") == "M 528 70 V 31"
  expect tab.texts(css("#threads .gap")) == ["15 m apart"]
  tab.type("Chain of Kipper Row", "240")
  expect tab.count(css("#threads .shortfall, #threads .gap")) == 0
}

test "a resident can be picked out, and let go again" {
  tab = open_tab("/")
  tab.click(css("header .tag", text: "Dov"))
  expect tab.attribute(css(".thread:not(.faint)"), "data-name") == "Dov"
  expect tab.texts(css(".person:has(.halo)")) == ["D"]
  tab.click(css("header .tag", text: "Dov"))
  expect tab.count(css(".faint")) == 0
}

test "those who are stranded snore on the chart, from midnight until they wake" {
  tab = open_tab("/")
  for (tick, sleepers) in [(10, 0), (239, 0), (240, 2), (311, 2), (312, 0), (576, 2)] {
    tab.type("Time", "{tick}")
    expect tab.count(css(".snore")) == sleepers
  }
}

// Bea reaches the Bilge Rat at tick 252, has her pint until 264, and then has no way home.
test "someone who's still out after midnight isn't drawn asleep until they're done" {
  tab = open_tab(
    "/?plan=grand-roads_280.430.180_130.330.180_300.250.180_150.150.180_480.240.300_430.530.300"
      + "_570.410.300_130.530.180"
  )
  for (tick, snores) in [(240, 0), (263, 0), (264, 1)] {
    tab.type("Time", "{tick}")
    expect tab.count(css(".person:has(.snore)"), showing: "B") == snores
  }

  // The first resident's moon is set 10 to the right of where their sleep begins.
  expect tab.count(css("[data-name=Bea] .moon[d^='M 660 ']")) == 1
}

test "dragging along the threads sets the time" {
  tab = open_tab("/")
  tab.resize(1440, 1000)
  tab.point_at(css("#threads"), 200.0, 50.0)
  tab.pointer_down()
  tab.point_at(css("#threads"), 602.0, 50.0)
  tab.pointer_up()
  tab.point_at(css("#threads"), 900.0, 50.0)
  expect tab.texts(css(".clock")) == ["Tuesday 00:00"]
  expect tab.attribute(css(".now"), "d") == "M 602.0 20 V 255"
}
