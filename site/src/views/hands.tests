// A mouse and a finger that go by the window's pixels, and so land on whatever is there.
import test_tabs { BrowserTab, css, open_blank_tab, wait }

pub type Hand = mouse | finger
pub data Pixel { x: F64, y: F64 }

pub fn Pixel.plus(self, x: F64, y: F64) -> Pixel { Pixel { x: @x + x, y: @y + y } }

pub const chart = css("#chart")

// This plan has 12 of 12 good days.
pub const friends_link = "/?plan=herring-sound_520.310.255_750.290.100_580.130.50_760.470.20"

pub fn open_for(hand: Hand, width: Int, height: Int) -> BrowserTab {
  tab = open_blank_tab()
  if hand == :finger { tab.add_touch_screen() }
  tab.resize(width, height)
  tab.visit("/")
  tab
}

pub fn open_phone() -> BrowserTab { open_for(:finger, 390, 800) }

pub fn middle_of(tab: BrowserTab, target: Str) -> Pixel {
  box = tab.bounding_box(target)
  Pixel { x: box.x + box.width / 2.0, y: box.y + box.height / 2.0 }
}

// The chart is 1,160 m wide, with 30 m of shore on each side.
pub fn on_chart(tab: BrowserTab, east: F64, south: F64) -> Pixel {
  box = tab.bounding_box(chart)
  scale = box.width / 1160.0
  Pixel { x: box.x + (east + 30.0) * scale, y: box.y + (south + 30.0) * scale }
}

pub fn deck_of(tab: BrowserTab, raft: Int) -> Pixel {
  box = tab.bounding_boxes(css(".deck"))[raft]
  Pixel { x: box.x + box.width / 2.0, y: box.y + box.height / 2.0 }
}

pub fn scrolled(tab: BrowserTab) -> F64 { -tab.bounding_box(css("html")).y }

// A step takes an element, and a point that's measured from its corner.
fn aim(tab: BrowserTab, at: Pixel) -> (Text, F64, F64) {
  surface = if tab.count(css("dialog")) > 0 { css("dialog") } else { css("html") }
  box = tab.bounding_box(surface)
  (surface, at.x - box.x, at.y - box.y)
}

pub fn Hand.press(self, tab: BrowserTab, at: Pixel) {
  (surface, x, y) = aim(tab, at)
  if self == :finger { return tab.finger_down(surface, x, y) }
  tab.point_at(surface, x, y)
  tab.pointer_down()
}

pub fn Hand.slide(self, tab: BrowserTab, to: Pixel) {
  (surface, x, y) = aim(tab, to)
  match self {
    :mouse => tab.point_at(surface, x, y)
    :finger => tab.finger_move(surface, x, y)
  }
}

pub fn Hand.lift(self, tab: BrowserTab) {
  match self {
    :mouse => tab.pointer_up()
    :finger => tab.finger_up()
  }
}

pub fn Hand.tap(self, tab: BrowserTab, at: Pixel) {
  @press(tab, at)
  @lift(tab)
}

pub fn Hand.drag(self, tab: BrowserTab, from: Pixel, to: Pixel) {
  @press(tab, from)
  @slide(tab, to)
  @lift(tab)
}

pub fn anchor_of(tab: BrowserTab, name: Str) -> Text? {
  tab.attribute("Anchor of {name}", "transform")
}

// Drops Kipper Row's anchor at 200, 300, so that there's a plan of one's own to lose.
pub fn make_my_plan(tab: BrowserTab) {
  Hand.mouse.tap(tab, on_chart(tab, 200.0, 300.0))
  expect anchor_of(tab, "Kipper Row") == "translate(200 300)"
  wait(1s)
}

// All that a press which isn't meant as a change has to leave alone.
pub data Standing {
  chains: List<Text>,
  anchors: List<Text?>,
  saved: Text?,
  can_undo: Bool,
  can_redo: Bool,
}

pub fn standing(tab: BrowserTab) -> Standing {
  Standing {
    chains: tab.texts(css(".length")),
    anchors: tab.texts(css("aside li button")).map(name => anchor_of(tab, name)),
    saved: tab.stored(:local, "moorings"),
    can_undo: tab.is_enabled("Undo"),
    can_redo: tab.is_enabled("Redo"),
  }
}
