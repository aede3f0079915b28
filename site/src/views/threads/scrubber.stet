// The time among the threads: the line that shows it, and the drag that sets it.
import ../../state/playback
import ../loom { Loom, tick_at, top, width, x_at }

pub view Scrubber(loom: Loom, children: view(), ...svg) {
  var is_scrubbing = false

  fn scrub(event: PointerEvent) {
    if @is_scrubbing {
      playback.stop_at(tick_at(event.x * F64(width) / event.width))
    }
  }

  <svg
    id="threads"
    viewBox="0 0 {width} {loom.height() + 2}"
    on.pointerdown={
      @is_scrubbing = event.button == 0
      scrub(event)
    }
    on.pointermove={scrub(event)}
    on.pointerup={@is_scrubbing = false}
    on.pointercancel={@is_scrubbing = false}
    ...
  >
    children()
  </svg>
}

pub view Now(loom: Loom) {
  <path class="now" d="M {x_at(playback.time).to_fixed(1)} {top - 4} V {loom.height()}"/>
}
