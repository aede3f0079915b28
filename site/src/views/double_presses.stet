// A button may scroll the page, close a dialog or go away, and so put something else under the rest
// of a double click or tap. Stet drops that press's click, but sliders and handles act before then.
import browser

// A second press comes this soon after the first, and within this many pixels of it.
const longest_pause = 500ms
const reach = 48.0

// A click outside a dialog closes it, as its button does, and counts as a click on the dialog.
const buttons = "button, dialog"

var recent: (browser.Element, MouseEvent)? = none

// Whether the latest press is being dropped.
var is_stray = false

action remember(button: browser.Element, click: MouseEvent) {
  restart if running

  @recent = (button, click)

  // A slow page has to be seen before the pause begins.
  _ = await Window.next_frame()
  await sleep(longest_pause)
  @recent = none
}

// A quick press still counts if it's far away, or if the button is where it was.
fn strays(press: MouseEvent) -> Bool {
  (button, click) = @recent else return false
  (x, y) = (click.client_x, click.client_y)
  (press.client_x - x).hypot(press.client_y - y) <= reach
    and document.element_from_point(x, y)?.closest(buttons) != some(button)
}

fn drop_if_stray(event: Event) {
  if not @is_stray { return }
  event.stop_propagation()
  event.prevent_default()
}

fn hear_press(press: MouseEvent) {
  @is_stray = strays(press)
  drop_if_stray(press)
}

// A slider follows a finger unless it's told not to. Elsewhere, a swipe should still scroll.
fn hear_touch(touch: TouchEvent) {
  if touch.target_element?.closest("input") is not none { drop_if_stray(touch) }
}

fn hear_click(click: MouseEvent) {
  // A key's click has no count, and is no part of a press.
  if click.detail == 0 { return }
  if @is_stray { return drop_if_stray(click) }
  if click.target_element?.closest(buttons) is some(button) { remember(button, click) }
}

pub fn drop_stray_presses() {
  window.on_pointerdown(press => hear_press(press), capture: true)
  window.on_touchstart(touch => hear_touch(touch), capture: true, passive: false)
  window.on_mousedown(press => drop_if_stray(press), capture: true)
  window.on_click(click => hear_click(click), capture: true)

  // Two presses with a key between them aren't a double press.
  window.on_keydown(key => if not key.repeat { @recent = none }, capture: true)
}
