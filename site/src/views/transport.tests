import test_tabs { css, open_tab, wait }

with test_tabs

test "the tides run at an hour a second, until they're held" {
  tab = open_tab("/")
  expect tab.texts(css(".clock")) == ["Monday 06:00"]
  tab.click("Run the tides")
  wait(2060ms)
  tab.click("Hold the tides")
  wait(5s)
  expect tab.texts(css(".clock")) == ["Monday 08:00"]
}

test "the tides stop after two days, and then run again from the start" {
  tab = open_tab("/")
  tab.set_frame_rate(4)
  tab.click("Swift")
  tab.click("Run the tides")
  wait(18s)
  expect tab.texts(css(".clock")) == ["Wednesday 04:00"]
  tab.click("Run the tides")
  expect tab.texts(css(".clock")) == ["Monday 06:00"] and tab.is_visible("Hold the tides")
}

test "choosing a time holds the tides there, and turns the dial" {
  tab = open_tab("/")
  tab.click("Run the tides")
  tab.type("Time", "37")
  wait(1s)
  expect tab.texts(css(".clock")) == ["Monday 07:05"]

  // The tide starts at 20 degrees, and has made 37 of the 149 steps in a turn.
  expect tab.attribute(css(".needle"), "transform") == "rotate(109.4)"
}
