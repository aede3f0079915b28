// The parts of the chart that the player handles: the anchors, and the circle that a chain allows.
import widgets/shortcuts
import ../rules/clock { time_text }
import ../rules/drift { Mooring }
import ../rules/plan { Heading, anchor_spacing }
import ../state/grip
import ../state/planner
import ./chart_pointer { Handle }
import ./placing { hour_radius }
import ./scene { Spot }

fn nudge(event: KeyEvent, raft: Size) {
  keys = shortcuts.keys_of(event) else return
  heading: Heading = match keys {
    "left" | "shift+left" => :west
    "right" | "shift+right" => :east
    "up" | "shift+up" => :north
    "down" | "shift+down" => :south
    else => return
  }

  event.prevent_default()
  steps = if event.shift { 5 } else { 1 }
  for _ in 0..steps { planner.try_nudge(raft, heading) }

  planner.keep_draft()
}

// An anchor shows faintly through a raft that's lying over it, so that it can always be grabbed.
pub view Anchor(raft: Size, mooring: Mooring, spots: [Spot]) {
  live district = planner.harbor.districts[raft]
  live is_covered = spots.size.any_below(other => {
    spots[other].distance_to(Spot.of(mooring.anchor()))
      < F64(planner.harbor.districts[other].radius)
  })

  <Handle
    raft={raft}
    part={:anchor}
    class="anchor"
    class.chosen={raft == planner.selected}
    class.covered={@is_covered}
    class.fixed={@district.is_fixed}
    transform="translate({mooring.x} {mooring.y})"
    tabindex="0"
    role="application"
    aria-label="Anchor of {@district.name}"
    aria-description="{mooring.x} m east, {mooring.y} m south"
    on.focus={planner.select(raft)}
    on.keydown={nudge(event, raft)}
  >
    <circle class="reach" r="28"/>
    <circle class="buoy" r="14"/>
    <path d="M0-5a2 2 0 1 1 .1 0V9M-4-2h8M-8 3q1 6 8 6t8-6"/>
  </Handle>
}

// The selected raft's circle.
pub view Swing() {
  live raft = planner.selected
  live mooring = planner.moorings[@raft]

  if not planner.harbor.districts[@raft].is_fixed {
    <Handle
      raft={@raft}
      part={:chain}
      class="swing"
      transform="translate({@mooring.x} {@mooring.y})"
    >
      <circle class="band" r={@mooring.chain}/>
      <circle class="line" r={@mooring.chain}/>
    </Handle>
  }
}

// Where the selected raft will be on each hour.
pub view HourMarks() {
  for tick in placing.marked_hours {
    spot = Spot.of(planner.forecast.frames[tick][planner.selected])
    <g class="hour" transform="translate({spot.text()})">
      <g transform="scale({placing.hour_scale})">
        <circle r={hour_radius}/>
        <text y="4">{time_text(tick).first_bytes(2)}</text>
      </g>
    </g>
  }
}

// While an anchor is being dragged, this shows the ground that the other anchors keep clear.
pub view Clearances() {
  held = grip.held_anchor else return

  for raft, mooring in planner.moorings key raft {
    if raft != held {
      <circle class="clearance" cx={mooring.x} cy={mooring.y} r={anchor_spacing}/>
    }
  }
}
