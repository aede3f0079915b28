// The parts of the chart that the player handles: the anchors, and the circle that a chain allows.
import widgets/shortcuts
import ../rules/clock { last_tick, ticks_per_hour, time_text }
import ../rules/drift { Mooring }
import ../rules/plan { Heading, anchor_spacing }
import ../state/grip
import ../state/planner
import ../state/playback
import ../state/screen
import ./chart_pointer { Handle }
import ./room { Patch }
import ./scene { Spot }

// On a chain that's shorter than this many meters, the hours would run into each other.
const shortest_marked_chain = 70

const hour_radius = 11

fn nudge(event: KeyEvent, raft: Size) {
  keys = shortcuts.keys_of(event) else return
  heading: Heading = match keys {
    "left" | "shift+left" => :west
    "right" | "shift+right" => :east
    "up" | "shift+up" => :north
    "down" | "shift+down" => :south
    else => return
  }

  event.prevent_default()
  steps = if event.shift { 5 } else { 1 }
  for _ in 0..steps { planner.try_nudge(raft, heading) }

  planner.keep_draft()
}

// Where the anchors' buoys are, at their size on a phone.
pub fn buoys() -> List<Patch> { planner.moorings.map(it => Patch.around(it.x, it.y, 24)) }

// An anchor shows faintly through a raft that's lying over it, so that it can always be grabbed.
pub view Anchor(raft: Size, mooring: Mooring, spots: [Spot]) {
  live district = planner.harbor.districts[raft]
  live is_covered = spots.size.any_below(other => {
    spots[other].distance_to(Spot.of(mooring.anchor()))
      < F64(planner.harbor.districts[other].radius)
  })

  <Handle
    raft={raft}
    part={:anchor}
    class="anchor"
    class.chosen={raft == planner.selected}
    class.covered={@is_covered}
    class.fixed={@district.is_fixed}
    transform="translate({mooring.x} {mooring.y})"
    tabindex="0"
    role="application"
    aria-label="Anchor of {@district.name}"
    aria-description="{mooring.x} m east, {mooring.y} m south"
    on.focus={planner.select(raft)}
    on.keydown={nudge(event, raft)}
  >
    <circle class="reach" r="28"/>
    <circle class="buoy" r="14"/>
    <path d="M0-5a2 2 0 1 1 .1 0V9M-4-2h8M-8 3q1 6 8 6t8-6"/>
  </Handle>
}

// The selected raft's circle, and its hours.
pub view Swing(names: [Patch]) {
  live raft = planner.selected
  live mooring = planner.moorings[@raft]

  if not planner.harbor.districts[@raft].is_fixed {
    <Handle
      raft={@raft}
      part={:chain}
      class="swing"
      transform="translate({@mooring.x} {@mooring.y})"
    >
      <circle class="band" r={@mooring.chain}/>
      <circle class="line" r={@mooring.chain}/>
    </Handle>
  }
  if @mooring.chain >= shortest_marked_chain { <HourMarks raft={@raft} names={names}/> }
}

live hour_magnification = if screen.is_narrow { 2 } else { 1 }

// Of the next twelve hours, those whose marks keep clear of what's taken, and of the earlier ones.
fn legible_hours(raft: Size, take taken: List<Patch>) -> List<Int> {
  first_hour = playback.tick.round_up(ticks_per_hour)
  var ticks = List<Int>()
  for tick in first_hour..=min(last_tick, first_hour + 11 * ticks_per_hour) by ticks_per_hour {
    spot = Spot.of(planner.forecast.frames[tick][raft])
    with_rim = spot.patch(@hour_magnification * (hour_radius + 1))
    if taken.any(other => other.overlaps(with_rim)) { continue }
    ticks.push(tick)
    taken.push(with_rim)
  }

  ticks
}

view HourMarks(raft: Size, names: [Patch]) {
  live ticks = legible_hours(raft, names)

  for tick in @ticks {
    <g class="hour" transform="translate({Spot.of(planner.forecast.frames[tick][raft]).text()})">
      <g transform="scale({@hour_magnification})">
        <circle r={hour_radius}/>
        <text y="4">{time_text(tick).first_bytes(2)}</text>
      </g>
    </g>
  }
}

// While an anchor is being dragged, this shows the ground that the other anchors keep clear.
pub view Clearances() {
  held = grip.held_anchor else return

  for raft, mooring in planner.moorings key raft {
    if raft != held {
      <circle class="clearance" cx={mooring.x} cy={mooring.y} r={anchor_spacing}/>
    }
  }
}
