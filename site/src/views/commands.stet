// The keyboard's shortcuts, and the buttons that take back changes.
import icons { Icon }
import widgets/shortcuts { Command }
import ../rules/clock { ticks_per_hour }
import ../state/grip
import ../state/planner
import ../state/playback

pub type Order = play | earlier | later | undo | redo

pub const commands: List<Command<Order>> = [
  Command { id: :play, label: "Run or hold the tides", keys: "p" },
  Command { id: :earlier, label: "An hour earlier", keys: "," },
  Command { id: :later, label: "An hour later", keys: "." },
  Command { id: :undo, label: "Undo", keys: "mod+z" },
  Command { id: :redo, label: "Redo", keys: "mod+shift+z" },
]

pub fn carry_out(order: Order) {
  match order {
    :play => playback.toggle()
    :earlier => playback.stop_at(playback.tick - ticks_per_hour)
    :later => playback.stop_at(playback.tick + ticks_per_hour)

    // In the middle of a drag, the drag is what there is to take back.
    :undo | :redo if grip.is_under_way => grip.give_up()
    :undo => planner.step_back()
    :redo => planner.step_forward()
  }
}

pub view HistoryButtons() {
  <button
    class="ghost icon"
    aria-label="Undo"
    data-tip="Undo"
    disabled={not planner.can_undo}
    on.click={carry_out(:undo)}
  >
    <Icon name={icons.undo_2}/>
  </button>
  <button
    class="ghost icon"
    aria-label="Redo"
    data-tip="Redo"
    disabled={not planner.can_redo}
    on.click={carry_out(:redo)}
  >
    <Icon name={icons.redo_2}/>
  </button>
  <button
    class="ghost icon"
    aria-label="Start over"
    data-tip="Start over"
    on.click={planner.start_over()}
  >
    <Icon name={icons.rotate_ccw}/>
  </button>
}
