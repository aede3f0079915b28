// Every drag that changes the plan, from its press to its end. Places here are in meters.
import ../rules/drift { longest_chain, shortest_chain }
import ../rules/plan { chain_step }
import ./planner
import ./press { Press }

// The chart has one drag at a time, and so does each raft's slider.
type Control = chart | slider(raft: Size)

pub type Part = anchor | chain

// On the chart, a press only starts moving once it's more than a slip.
type Phase = pressed | moving | given_up | let_go

// `across` and `down` go from the pointer to the anchor, so that it doesn't jump when it's grabbed.
data Drag {
  press: Press,
  raft: Size,
  part: Part,
  across: Int = 0,
  down: Int = 0,
  phase: Phase = :pressed,
}

fn Drag.is_held(self) -> Bool { @phase is :pressed | :moving }

// The drag that each control's latest press began, if it began one. It stays here once it's over,
// since the browser may still send that press's moves and its click.
var drags = Map<Control, Drag>()

live held_on_chart: Drag? = if @drags.get(:chart) is some(it) and it.is_held() { it } else { none }

// A draft counts too. One can outlast a slider's press, since it's kept by a later change event.
pub live is_under_way = @drags.any((_, drag) => drag.is_held()) or planner.has_draft

pub live holds_a_handle = @held_on_chart is not none
pub live holds_a_slider = @drags.any((control, drag) => control != :chart and drag.is_held())

pub live held_anchor: Size? = if @held_on_chart?.part == :anchor {
  @held_on_chart?.raft
} else {
  none
}

// Whether the chart's latest press found a handle in hand, even if that drag has since ended.
pub live began_on_handle = @drags.has(:chart)

pub fn is_given_up(slider: Size) -> Bool { @drags.get(:slider(slider))?.phase == :given_up }

pub fn grab_handle(press: Press, raft: Size, part: Part, x: Int, y: Int) {
  // A second finger doesn't take over from the first.
  if @held_on_chart is some(drag) and drag.press.pointer != press.pointer { return }
  planner.select(raft)
  if planner.harbor.districts[raft].is_fixed { return }
  mooring = planner.moorings[raft]
  @drags[:chart] = Drag { press, raft, part, across: mooring.x - x, down: mooring.y - y }
}

// The chart calls this for every press on it, after any handle has been grabbed.
pub fn note_chart_press() {
  if not @holds_a_handle { _ = @drags.swap_remove(:chart) }
}

pub fn move_handle(now: Press, x: Int, y: Int) {
  drag = @held_on_chart else return
  if drag.press.pointer != now.pointer { return }
  if drag.phase == :pressed {
    if drag.press.is_slip(now) { return }
    set_phase(:chart, :moving)
  }

  match drag.part {
    :anchor => planner.try_anchor(drag.raft, x + drag.across, y + drag.down)
    :chain => {
      mooring = planner.moorings[drag.raft]
      steps = F64(x - mooring.x).hypot(F64(y - mooring.y)) / F64(chain_step)
      length = (steps.round() * F64(chain_step)).to_int_clamped(shortest_chain, longest_chain)
      planner.try_chain(drag.raft, length)
    }
  }
}

pub fn release_handle(pointer: Int) {
  if @held_on_chart?.press.pointer != pointer { return }
  set_phase(:chart, :let_go)
  planner.keep_draft()
}

// The browser moves a slider's thumb, and the slider's own events make and keep the draft.
pub fn grab_slider(press: Press, raft: Size) {
  @drags[:slider(raft)] = Drag { press, raft, part: :chain }
}

pub fn release_slider(raft: Size) { set_phase(:slider(raft), :let_go) }

// The browser has taken this slider's pointer away, as it does to scroll.
pub fn lose_slider(raft: Size) {
  release_slider(raft)
  planner.discard_draft()
}

pub fn give_up() {
  for _, edit drag in @drags {
    if drag.is_held() { drag.phase = :given_up }
  }

  planner.discard_draft()
}

// This is for when the controls themselves go, and so will never hear that they've been let go.
pub fn forget() {
  give_up()
  @drags.clear()
}

fn set_phase(control: Control, phase: Phase) {
  if edit @drags.get(control) is some(drag) { drag.phase = phase }
}
