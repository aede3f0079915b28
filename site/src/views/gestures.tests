// How a drag ends or is given up, whatever is being dragged.
import test_tabs { BrowserTab, css, open_tab, role }
import ./hands { Hand, Pixel, chart, on_chart, on_slider }
import ./readings { anchor_of, standing }
import ./setups { link_with_chain, make_my_plan, open_desk, open_for }

with test_tabs

const slider = "Chain of Kipper Row"

type Handle = thumb | circle | anchor
type Ending = let_go | brought_back | escape | undo

// The place that's this many meters along the drag from where Kipper Row's handle starts.
fn along(tab: BrowserTab, handle: Handle, meters: F64) -> Pixel {
  match handle {
    :thumb => on_slider(tab, slider, 200.0 + meters)
    :circle => on_chart(tab, 320.0 - meters, 310.0)
    :anchor => on_chart(tab, 520.0 - meters, 310.0)
  }
}

fn drag_slider(tab: BrowserTab) {
  Hand.mouse.begin_drag(tab, along(tab, :thumb, 0.0), along(tab, :thumb, 50.0))
  expect tab.value(slider) == "250"
}

test "a slider that's dragged back to where it was doesn't hide another tab's later work" {
  tab = open_desk()
  drag_slider(tab)
  Hand.mouse.slide(tab, along(tab, :thumb, 0.0))
  Hand.mouse.lift(tab)
  open_tab("/").type("Chain of Rope Works", "90")
  expect tab.value("Chain of Rope Works") == "90"
}

test "Undo in the middle of a slider's drag leaves the change before it alone" {
  tab = open_desk()
  tab.type("Chain of Rope Works", "90")
  drag_slider(tab)
  tab.press("ctrl+z")
  Hand.mouse.lift(tab)
  expect tab.texts(css(".length")) == ["200 m", "100 m", "50 m", "90 m"]
}

test "any drag makes one step or none, and leaves the saved plan on show" {
  set_time_limit(120s)
  (handle, ending) = (Handle.all[each(0..Handle.all.size)], Ending.all[each(0..Ending.all.size)])
  tab = open_desk()
  tab.type("Chain of Rope Works", "30")
  tab.click(css("li button", text: "Kipper Row"))
  before = standing(tab).plan
  Hand.mouse.begin_drag(tab, along(tab, handle, 0.0), along(tab, handle, 50.0))
  dragged = standing(tab).plan
  expect dragged != before
  match ending {
    :let_go => {}
    :brought_back => Hand.mouse.slide(tab, along(tab, handle, 0.0))
    :escape => tab.press("escape")
    :undo => tab.press("ctrl+z")
  }

  Hand.mouse.lift(tab)
  if ending == :let_go {
    expect standing(tab).plan == dragged
    tab.click("Undo")
  }

  expect standing(tab).plan == before and tab.is_enabled("Undo")

  // This is heard as another tab's save.
  tab.store(:local, "moorings", `{}`)
  expect tab.value("Chain of Rope Works") == "20"
}

test "a slider whose touch is interrupted leaves the saved plan on show" {
  tab = open_desk()
  Hand.finger.begin_drag(tab, on_slider(tab, slider, 200.0), on_slider(tab, slider, 70.0))
  expect tab.value(slider) != "200"
  tab.cancel_touch()
  expect standing(tab).plan == standing(open_tab("/")).plan
}

test "a slider's drag that's given up stays given up, and the next one works" {
  tab = open_tab("/")
  make_my_plan(tab)
  tab.visit(link_with_chain(270))
  mine = tab.stored(:local, "moorings")
  Hand.mouse.begin_drag(tab, on_slider(tab, slider, 270.0), on_slider(tab, slider, 130.0))
  expect tab.value(slider) == "130"
  tab.press(each("escape", "ctrl+z"))
  Hand.mouse.slide(tab, on_slider(tab, slider, 130.0).plus(-20.0, 1.0))
  Hand.mouse.lift(tab)
  expect tab.value(slider) == "270" and tab.texts(css(".length"))[0] == "270 m"
  expect tab.texts(css(".days")) == ["12 of 12 good days"]
  expect tab.stored(:local, "moorings") == mine

  Hand.mouse.drag(tab, on_slider(tab, slider, 270.0), on_slider(tab, slider, 255.0))
  tab.reload()
  expect anchor_of(tab, "Kipper Row") == "translate(520 310)"
  expect tab.texts(css(".length")) == ["255 m", "100 m", "50 m", "20 m"]
}

test "any drag, given up at any point, leaves no trace however it goes on" {
  set_time_limit(120s)
  (hand, handle) = (each(Hand.mouse, Hand.finger), Handle.all[each(0..Handle.all.size)])
  tab = open_for(hand, 1440, 900)
  tab.type("Chain of Rope Works", "30")
  tab.click(css("li button", text: "Kipper Row"))
  before = standing(tab)
  ways: List<List<F64>> = [[], [50.0], [50.0, 0.0]]
  for key in ["escape", "ctrl+z", "ctrl+shift+z"] {
    for way in ways {
      hand.press(tab, along(tab, handle, 0.0))
      for meters in way { hand.slide(tab, along(tab, handle, meters)) }

      tab.press(key)
      hand.slide(tab, along(tab, handle, 80.0))
      expect standing(tab) == before and tab.value(slider) == "200"
      hand.lift(tab)
      expect standing(tab) == before and tab.value(slider) == "200"
    }
  }

  // The keys and the next drag work as usual.
  tab.press_in(slider, "left")
  expect tab.texts(css(".length"))[0] == "195 m"
  tab.press("right")
  before_drag = standing(tab)
  hand.drag(tab, along(tab, handle, 0.0), along(tab, handle, 50.0))
  expect standing(tab).saved != before_drag.saved
}

test "Escape gives up a drag" {
  tab = open_desk()
  Hand.mouse.begin_drag(tab, on_chart(tab, 520.0, 310.0), on_chart(tab, 300.0, 400.0))
  expect anchor_of(tab, "Kipper Row") == "translate(300 400)"
  tab.press("escape")
  Hand.mouse.slide(tab, on_chart(tab, 200.0, 400.0))
  Hand.mouse.lift(tab)
  expect anchor_of(tab, "Kipper Row") == "translate(520 310)"
}

test "a whole drag is one step, and Undo in the middle of one gives up just that" {
  tab = open_tab("/")
  Hand.mouse.press(tab, on_chart(tab, 520.0, 310.0))
  for x in [480.0, 440.0, 400.0] { Hand.mouse.slide(tab, on_chart(tab, x, 310.0)) }

  Hand.mouse.lift(tab)
  Hand.mouse.begin_drag(tab, on_chart(tab, 400.0, 310.0), on_chart(tab, 300.0, 310.0))
  tab.press("ctrl+z")
  Hand.mouse.lift(tab)
  expect anchor_of(tab, "Kipper Row") == "translate(400 310)"
  tab.click("Undo")
  expect anchor_of(tab, "Kipper Row") == "translate(520 310)"
}

// A test's tab can't hold the right button down, so it's pressed at each end of the drag.
test "the mouse's right button drags no anchor, no gold circle and no time" {
  tab = open_desk()
  before = standing(tab)
  for (surface, from, to, y) in [
    (chart, 520.0, 400.0, 310.0),
    (chart, 320.0, 270.0, 310.0),
    (css("#threads"), 200.0, 602.0, 50.0),
  ] {
    for x in [from, to] {
      tab.point_at(surface, x, y)
      tab.right_click(surface)
    }
  }

  expect standing(tab) == before and tab.is_disabled("Undo")
  expect tab.texts(css(".clock")) == ["Monday 06:00"]

  // A press that took hold of a raft would select it too.
  tab.right_click(css(".raft", text: "Tally House"))
  expect tab.texts(css(".raft.chosen")) == ["Kipper Row"]
}

test "a slider works again if the harbor was left before its given-up drag was let go" {
  tab = open_desk()
  drag_slider(tab)
  tab.press("escape")
  tab.press_in(role(:tab, "The Gut"), "enter")
  expect tab.texts(css("aside h2")) == ["The Gut"]
  Hand.mouse.lift(tab)
  tab.click(role(:tab, "Herring Sound"))
  expect tab.value(slider) == "200"
  tab.press_in(slider, "left")
  expect tab.texts(css(".length"))[0] == "195 m"
}
