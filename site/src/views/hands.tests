// A mouse and a finger that go by the window's pixels, and so land on whatever is there.
import test_tabs { BoundingBox, BrowserTab, css }

pub type Hand = mouse | finger
pub data Pixel { x: F64, y: F64 }

pub fn Pixel.plus(self, x: F64, y: F64) -> Pixel { Pixel { x: @x + x, y: @y + y } }

pub const chart = css("#chart")

fn middle(box: BoundingBox) -> Pixel {
  Pixel { x: box.x + box.width / 2.0, y: box.y + box.height / 2.0 }
}

pub fn middle_of(tab: BrowserTab, target: Str) -> Pixel { middle(tab.bounding_box(target)) }

pub fn deck_of(tab: BrowserTab, raft: Int) -> Pixel {
  middle(tab.bounding_boxes(css(".deck"))[raft])
}

// The chart is 1,160 m wide, with 30 m of shore on each side.
pub fn on_chart(tab: BrowserTab, east: F64, south: F64) -> Pixel {
  box = tab.bounding_box(chart)
  scale = box.width / 1160.0
  Pixel { x: box.x + (east + 30.0) * scale, y: box.y + (south + 30.0) * scale }
}

// A chain's slider runs from 20 m to 300 m, and its thumb is 16 pixels wide.
pub fn on_slider(tab: BrowserTab, slider: Str, meters: F64) -> Pixel {
  box = tab.bounding_box(slider)
  Pixel { ..middle(box), x: box.x + 8.0 + (box.width - 16.0) * (meters - 20.0) / 280.0 }
}

pub fn scrolled(tab: BrowserTab) -> F64 { -tab.bounding_box(css("html")).y }

// A step takes an element, and a point that's measured from its corner.
fn aim(tab: BrowserTab, at: Pixel) -> (Text, F64, F64) {
  surface = if tab.count(css("dialog")) > 0 { css("dialog") } else { css("html") }
  box = tab.bounding_box(surface)
  (surface, at.x - box.x, at.y - box.y)
}

pub fn Hand.press(self, tab: BrowserTab, at: Pixel) {
  (surface, x, y) = aim(tab, at)
  if self == :finger { return tab.finger_down(surface, x, y) }
  tab.point_at(surface, x, y)
  tab.pointer_down()
}

pub fn Hand.slide(self, tab: BrowserTab, to: Pixel) {
  (surface, x, y) = aim(tab, to)
  match self {
    :mouse => tab.point_at(surface, x, y)
    :finger => tab.finger_move(surface, x, y)
  }
}

pub fn Hand.lift(self, tab: BrowserTab) {
  match self {
    :mouse => tab.pointer_up()
    :finger => tab.finger_up()
  }
}

pub fn Hand.tap(self, tab: BrowserTab, at: Pixel) {
  @press(tab, at)
  @lift(tab)
}

pub fn Hand.begin_drag(self, tab: BrowserTab, from: Pixel, to: Pixel) {
  @press(tab, from)
  @slide(tab, to)
}

pub fn Hand.drag(self, tab: BrowserTab, from: Pixel, to: Pixel) {
  @begin_drag(tab, from, to)
  @lift(tab)
}
