// Whether the screen is as narrow as a phone's, where the chart is a third of its usual size.

const narrow = "(width < 600px)"

pub var is_narrow = Window.matches_media(narrow)

task follow_the_window {
  loop {
    await Window.wait_for(["resize"])
    @is_narrow = Window.matches_media(narrow)
  }
}
