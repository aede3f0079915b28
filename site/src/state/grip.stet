// What the pointer is dragging, on the chart or among the sliders. Places here are in meters.
import ../rules/drift { longest_chain, shortest_chain }
import ../rules/plan { chain_step }
import ./planner
import ./press { Press }

pub type Part = anchor | chain

// `across` and `down` go from the pointer to the anchor, so that it doesn't jump when it's grabbed.
pub data Grip {
  press: Press,
  raft: Size,
  part: Part,
  across: Int,
  down: Int,
  is_drag: Bool = false,
}

pub var held: Grip? = none

// The rafts whose sliders are being dragged.
pub var sliders = Set<Size>()

pub live has_hold = @held is not none or not @sliders.is_empty()

pub fn grab(press: Press, raft: Size, part: Part, x: Int, y: Int) {
  // A second finger doesn't take over from the first.
  if @held is some(grip) and grip.press.pointer != press.pointer { return }
  planner.select(raft)
  if planner.harbor.districts[raft].is_fixed { return }
  mooring = planner.moorings[raft]
  @held = Grip { press, raft, part, across: mooring.x - x, down: mooring.y - y }
}

pub fn move(now: Press, x: Int, y: Int) {
  grip = @held else return
  if grip.press.pointer != now.pointer { return }
  if not grip.is_drag {
    if grip.press.is_slip(now) { return }
    @held = Grip { ..grip, is_drag: true }
  }

  match grip.part {
    :anchor => planner.try_anchor(grip.raft, x + grip.across, y + grip.down)
    :chain => {
      mooring = planner.moorings[grip.raft]
      steps = F64(x - mooring.x).hypot(F64(y - mooring.y)) / F64(chain_step)
      length = (steps.round() * F64(chain_step)).to_int_clamped(shortest_chain, longest_chain)
      planner.try_chain(grip.raft, length)
    }
  }
}

pub fn release(pointer: Int) {
  if @held?.press.pointer != pointer { return }
  @held = none
  planner.keep_draft()
}

pub fn grab_slider(raft: Size) { @sliders.add(raft) }

pub fn release_slider(raft: Size) { _ = @sliders.swap_remove(raft) }

pub fn cancel() {
  @held = none
  @sliders.clear()
  planner.discard_draft()
}
