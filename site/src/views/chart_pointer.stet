// How the chart hears a mouse or a finger. What then becomes of a drag is up to state/grip.stet.
import page
import ../state/grip { Part }
import ../state/planner
import ../state/press { Press }
import ./water { chart_height, chart_width, margin }

// The chart's <svg>, which the moves of every handle bubble up to.
//
// It notes a touch as well as a pointerdown, since a double tap's second pointerdown may be
// dropped. It stops a drag from scrolling the page itself, since browsers differ on touch-action in
// an <svg>.
pub view Surface(children: view(), ...svg) {
  <svg
    id="chart"
    viewBox="{-margin} {-margin} {chart_width} {chart_height}"
    on.pointerdown={grip.note_chart_press()}
    on.touchstart={grip.note_chart_press()}
    on.pointermove={drag(event)}
    on.touchmove={if grip.began_on_handle { event.prevent_default() }}
    on.pointerup={grip.release_handle(event.id)}
    on.pointercancel={grip.give_up()}
    ...
  >
    children()
  </svg>
}

// Something that drags a part of a raft's mooring. Stet only has an element follow the pointer
// beyond its own edges if it has an on.pointermove, so that's here though the Surface does the
// work.
pub view Handle(raft: Size, part: Part, children: view(), ...g) {
  <g on.pointerdown={grab(event, raft, part)} on.pointermove={} ...>children()</g>
}

// Where a click drops the selected raft's anchor.
pub view Anchorage(children: view()) {
  <g class="water" role="presentation" on.click={drop_anchor(event)}>children()</g>
}

fn grab(event: PointerEvent, raft: Size, part: Part) {
  if event.button != 0 { return }
  (x, y) = pointed_at(event)
  grip.grab_handle(Press.of(event), raft, part, x, y)
}

fn drag(event: PointerEvent) {
  if not grip.holds_a_handle { return }
  (x, y) = pointed_at(event)
  grip.move_handle(Press.of(event), x, y)
}

fn drop_anchor(event: PointerEvent) {
  // A finger's short drag of a handle ends in a click on whatever is left there.
  if grip.began_on_handle { return }
  (x, y) = pointed_at(event)
  planner.try_anchor(planner.selected, x, y)
  planner.keep_draft()
}

// Where the pointer is on the chart, in meters.
fn pointed_at(event: PointerEvent) -> (Int, Int) {
  box = page.rect("#chart") else panic("only the chart's own handlers ask")
  scale = F64(chart_width) / box.width
  x = ((event.client_x - box.x) * scale).round().to_int_clamped()
  y = ((event.client_y - box.y) * scale).round().to_int_clamped()
  (x - margin, y - margin)
}
