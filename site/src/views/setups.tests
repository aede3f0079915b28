// Where the page's tests start from: a device, a harbor, a plan or a near miss.
import test_tabs { BrowserTab, open_blank_tab, role, wait }
import ./hands { Hand, on_chart }
import ./readings { anchor_of }

pub fn open_for(hand: Hand, width: Int, height: Int) -> BrowserTab {
  tab = open_blank_tab()
  if hand == :finger { tab.add_touch_screen() }
  tab.resize(width, height)
  tab.visit("/")
  tab
}

pub fn open_desk() -> BrowserTab { open_for(:mouse, 1440, 900) }

pub fn open_phone() -> BrowserTab { open_for(:finger, 390, 800) }

pub fn open_harbor(name: Str) -> BrowserTab {
  tab = open_desk()
  tab.click(role(:tab, name))
  tab
}

// A link to Herring Sound's starting plan, but for Kipper Row's chain.
pub fn link_with_chain(chain: Int) -> Text {
  "/?plan=herring-sound_520.310.{chain}_750.290.100_580.130.50_760.470.20"
}

// This plan has 12 of 12 good days.
pub const friends_link = link_with_chain(255)

// Herring Sound's starting plan as it's saved, but for Kipper Row's chain and how far east it is.
pub fn saved_plan(chain: Int, east: Int = 520) -> Text {
  others = `{"x":750,"y":290,"chain":100},{"x":580,"y":130,"chain":50},{"x":760,"y":470,"chain":20}`
  `[{"x":` + "{east}" + `,"y":310,"chain":` + "{chain}},{others}]"
}

// Drops Kipper Row's anchor at 200, 300, so that there's a plan of one's own to lose.
pub fn make_my_plan(tab: BrowserTab) {
  Hand.mouse.tap(tab, on_chart(tab, 200.0, 300.0))
  expect anchor_of(tab, "Kipper Row") == "translate(200 300)"
  wait(1s)
}

// These are in the starting plans of Herring Sound and Eelgrass Bay.
pub const adas_miss = "Ada and Bram: Tally House to Rope Works, 16 m apart at 21:10."
pub const rafis_miss = "Rafi and Suki: Cockle Close to Elver School, 8 m apart at 06:30."

pub fn watch_rafi() -> BrowserTab {
  tab = open_harbor("Eelgrass Bay")
  tab.click(rafis_miss)
  tab
}
