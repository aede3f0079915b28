// The rafts, with their buildings and their names.
import ../rules/harbor { District }
import ../state/planner
import ../state/playback
import ../state/screen
import ./buildings { Building }
import ./chart_pointer { Handle }
import ./scene { Spot, raft_spots }

// Where each raft is at the time that's on show.
pub live spots = raft_spots(planner.forecast.frames, playback.time)

fn planks(radius: Int) -> Text {
  var path = ""
  for y in 9 - radius..radius by 9 {
    half = (radius * radius - y * y).isqrt()
    path.add("M {-half} {y} H {half} ")
  }

  path
}

pub view Deck(raft: Size, district: District, spot: Spot, is_selected: Bool) {
  <Handle
    raft={raft}
    part={:anchor}
    class="raft"
    class.chosen={is_selected}
    class.fixed={district.is_fixed}
    transform="translate({spot.text()})"
  >
    <circle class="shadow" cy="5" r={district.radius + 2}/>
    <circle class="deck" r={district.radius}/>
    <path class="planks" d={planks(district.radius)}/>
    <g transform="translate(0 13)"><Building kind={district.kind}/></g>
    if not screen.is_narrow {
      <g transform="translate(0 {plate_drop})"><Plate name={district.name}/></g>
    }
  </Handle>
}

pub const plate_height = 18

// How far below the middle of its deck a name is, on a wide screen.
pub const plate_drop = 26

pub fn plate_width(name: Str) -> Int { 10 + 7 * name.size }

// A raft's name, with its middle at 0, 0.
pub view Plate(name: Str) {
  live width = plate_width(name)

  <rect
    class="plate"
    x={-@width / 2}
    y={-plate_height / 2}
    width={@width}
    height={plate_height}
    rx="4"
  />
  <text y="4.5" textLength={@width - 10} lengthAdjust="spacingAndGlyphs">{name}</text>
}
