// What the page's tests read back from it.
import test_tabs { BrowserTab, css }
import ./scene { Spot }

pub const link_warning =
  "This plan came from a link. Changing it replaces yours, and Undo brings yours back."

pub fn anchor_of(tab: BrowserTab, name: Str) -> Text? {
  tab.attribute("Anchor of {name}", "transform")
}

// Where something is on the chart.
pub fn spot_of(tab: BrowserTab, target: Str) -> Spot {
  placing = tab.attribute(target, "transform") else panic("it has a place")
  numbers = placing.replace("translate(", "").replace(")", "")
  [x, y] = numbers.words().list().filter_map(it => it.to_float()) else panic("it has two numbers")
  Spot { x, y }
}

// The line under the chart, if a trip is being watched.
pub fn watched(tab: BrowserTab) -> List<Text> { tab.texts(css("#watch")) }

pub data ShownPlan { chains: List<Text>, anchors: List<Text?> }

// All that a press which isn't meant as a change has to leave alone.
pub data Standing { plan: ShownPlan, saved: Text?, can_undo: Bool, can_redo: Bool }

pub fn standing(tab: BrowserTab) -> Standing {
  Standing {
    plan: ShownPlan {
      chains: tab.texts(css(".length")),
      anchors: tab.texts(css("aside li button")).map(name => anchor_of(tab, name)),
    },
    saved: tab.stored(:local, "moorings"),
    can_undo: tab.is_enabled("Undo"),
    can_redo: tab.is_enabled("Redo"),
  }
}
