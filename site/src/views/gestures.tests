// How a drag ends, whatever is being dragged.
import test_tabs { BrowserTab, css, open_tab }

with test_tabs

const slider = "Chain of Kipper Row"

// The slider runs from 20 m to 300 m, and its thumb is 16 pixels wide.
fn point_on_slider(tab: BrowserTab, meters: F64) {
  box = tab.bounding_box(slider)
  tab.point_at(slider, 8.0 + (box.width - 16.0) * (meters - 20.0) / 280.0, box.height / 2.0)
}

fn drag_slider(tab: BrowserTab) {
  tab.resize(1440, 900)
  point_on_slider(tab, 200.0)
  tab.pointer_down()
  point_on_slider(tab, 250.0)
  expect tab.value(slider) == "250"
}

test "a slider that's dragged back to where it was doesn't hide another tab's later work" {
  tab = open_tab("/")
  drag_slider(tab)
  point_on_slider(tab, 200.0)
  tab.pointer_up()
  open_tab("/").type("Chain of Rope Works", "90")
  expect tab.value("Chain of Rope Works") == "90"
}

test "Undo in the middle of a slider's drag leaves the change before it alone" {
  tab = open_tab("/")
  tab.type("Chain of Rope Works", "90")
  drag_slider(tab)
  tab.press("ctrl+z")
  tab.pointer_up()
  expect tab.texts(css(".length")) == ["200 m", "100 m", "50 m", "90 m"]
}
