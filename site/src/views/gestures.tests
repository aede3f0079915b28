// How a drag ends, whatever is being dragged.
import test_tabs { BrowserTab, css, open_tab, role }
import ./hands { Hand, Pixel, on_chart }
import ./readings { standing }
import ./setups { make_my_plan, open_for }

with test_tabs

const slider = "Chain of Kipper Row"

// The slider runs from 20 m to 300 m, and its thumb is 16 pixels wide.
fn point_on_slider(tab: BrowserTab, meters: F64) {
  box = tab.bounding_box(slider)
  tab.point_at(slider, 8.0 + (box.width - 16.0) * (meters - 20.0) / 280.0, box.height / 2.0)
}

fn drag_slider(tab: BrowserTab) {
  tab.resize(1440, 900)
  point_on_slider(tab, 200.0)
  tab.pointer_down()
  point_on_slider(tab, 250.0)
  expect tab.value(slider) == "250"
}

test "a slider that's dragged back to where it was doesn't hide another tab's later work" {
  tab = open_tab("/")
  drag_slider(tab)
  point_on_slider(tab, 200.0)
  tab.pointer_up()
  open_tab("/").type("Chain of Rope Works", "90")
  expect tab.value("Chain of Rope Works") == "90"
}

test "Undo in the middle of a slider's drag leaves the change before it alone" {
  tab = open_tab("/")
  tab.type("Chain of Rope Works", "90")
  drag_slider(tab)
  tab.press("ctrl+z")
  tab.pointer_up()
  expect tab.texts(css(".length")) == ["200 m", "100 m", "50 m", "90 m"]
}

type Handle = thumb | circle | anchor
type Ending = let_go | brought_back | escape | undo

// Points this many meters along the drag from where Kipper Row's handle starts.
fn point_along(tab: BrowserTab, handle: Handle, meters: F64) {
  match handle {
    :thumb => point_on_slider(tab, 200.0 + meters)
    :circle => tab.point_at(css("#chart"), 320.0 - meters, 310.0)
    :anchor => tab.point_at(css("#chart"), 520.0 - meters, 310.0)
  }
}

fn plan_on_show(tab: BrowserTab) -> (Text?, List<Text>) {
  (tab.attribute("Anchor of Kipper Row", "transform"), tab.texts(css(".length")))
}

test "any drag makes one step or none, and leaves the saved plan on show" {
  set_time_limit(120s)
  (handle, ending) = (Handle.all[each(0..Handle.all.size)], Ending.all[each(0..Ending.all.size)])
  tab = open_tab("/")
  tab.resize(1440, 900)
  tab.type("Chain of Rope Works", "30")
  tab.click(css("li button", text: "Kipper Row"))
  before = plan_on_show(tab)
  point_along(tab, handle, 0.0)
  tab.pointer_down()
  point_along(tab, handle, 50.0)
  dragged = plan_on_show(tab)
  expect dragged != before
  match ending {
    :let_go => {}
    :brought_back => point_along(tab, handle, 0.0)
    :escape => tab.press("escape")
    :undo => tab.press("ctrl+z")
  }

  tab.pointer_up()
  if ending == :let_go {
    expect plan_on_show(tab) == dragged
    tab.click("Undo")
  }

  expect plan_on_show(tab) == before and tab.is_enabled("Undo")

  // This is heard as another tab's save.
  tab.store(:local, "moorings", `{}`)
  expect tab.value("Chain of Rope Works") == "20"
}

test "a slider whose touch is interrupted leaves the saved plan on show" {
  tab = open_tab("/")
  tab.resize(1440, 900)
  box = tab.bounding_box(slider)
  tab.finger_down(slider, box.width * 0.63, box.height / 2.0)
  tab.finger_move(slider, box.width * 0.2, box.height / 2.0)
  expect tab.value(slider) != "200"
  tab.cancel_touch()
  expect plan_on_show(tab) == plan_on_show(open_tab("/"))
}

test "a slider's drag that's given up stays given up, and the next one works" {
  tab = open_tab("/")
  make_my_plan(tab)
  tab.visit("/?plan=herring-sound_520.310.270_750.290.100_580.130.50_760.470.20")
  mine = tab.stored(:local, "moorings")
  point_on_slider(tab, 270.0)
  tab.pointer_down()
  point_on_slider(tab, 130.0)
  expect tab.value(slider) == "130"
  tab.press(each("escape", "ctrl+z"))
  box = tab.bounding_box(slider)
  tab.point_at(slider, 8.0 + (box.width - 16.0) * 110.0 / 280.0 - 20.0, box.height / 2.0 + 1.0)
  tab.pointer_up()
  expect tab.value(slider) == "270" and tab.texts(css(".length"))[0] == "270 m"
  expect tab.texts(css(".days")) == ["12 of 12 good days"]
  expect tab.stored(:local, "moorings") == mine

  point_on_slider(tab, 270.0)
  tab.pointer_down()
  point_on_slider(tab, 255.0)
  tab.pointer_up()
  tab.reload()
  expect plan_on_show(tab) == (some("translate(520 310)"), ["255 m", "100 m", "50 m", "20 m"])
}

// The same as point_along, as a place in the window.
fn along(tab: BrowserTab, handle: Handle, meters: F64) -> Pixel {
  box = tab.bounding_box(slider)
  match handle {
    :thumb => Pixel {
      x: box.x + 8.0 + (box.width - 16.0) * (180.0 + meters) / 280.0,
      y: box.y + box.height / 2.0,
    }
    :circle => on_chart(tab, 320.0 - meters, 310.0)
    :anchor => on_chart(tab, 520.0 - meters, 310.0)
  }
}

test "any drag, given up at any point, leaves no trace however it goes on" {
  set_time_limit(120s)
  (hand, handle) = (each(Hand.mouse, Hand.finger), Handle.all[each(0..Handle.all.size)])
  tab = open_for(hand, 1440, 900)
  tab.type("Chain of Rope Works", "30")
  tab.click(css("li button", text: "Kipper Row"))
  before = standing(tab)
  ways: List<List<F64>> = [[], [50.0], [50.0, 0.0]]
  for key in ["escape", "ctrl+z", "ctrl+shift+z"] {
    for way in ways {
      hand.press(tab, along(tab, handle, 0.0))
      for meters in way { hand.slide(tab, along(tab, handle, meters)) }

      tab.press(key)
      hand.slide(tab, along(tab, handle, 80.0))
      expect standing(tab) == before and tab.value(slider) == "200"
      hand.lift(tab)
      expect standing(tab) == before and tab.value(slider) == "200"
    }
  }

  // The keys and the next drag work as usual.
  tab.press_in(slider, "left")
  expect tab.texts(css(".length"))[0] == "195 m"
  tab.press("right")
  before_drag = standing(tab)
  hand.drag(tab, along(tab, handle, 0.0), along(tab, handle, 50.0))
  expect standing(tab).saved != before_drag.saved
}

test "no control moves in a slider's drag, though the headline above it grows or shrinks" {
  set_time_limit(120s)
  tab = open_for(:finger, 390, 1200)
  tab.click(role(:tab, "Grand Roads"))
  (academy, controls) = ("Chain of Academy", css("#chart, input, aside li button"))
  var heights = List<F64>()
  for (from, to) in [(60.0, 240.0), (240.0, 60.0)] {
    (before, box) = (tab.bounding_boxes(controls), tab.bounding_box(academy))
    tab.finger_down(academy, box.width * (from - 20.0) / 280.0, box.height / 2.0)
    for meters in [20.0, 150.0, 300.0, to] {
      tab.finger_move(academy, box.width * (meters - 20.0) / 280.0, box.height / 2.0)
      expect tab.bounding_boxes(controls) == before
    }

    tab.finger_up()
    heights.push(tab.bounding_box(css(".verdict")).height)
  }

  // Once the slider is let go, the headline has all the room that it needs.
  expect heights[0] > 1.5 * heights[1]
}
