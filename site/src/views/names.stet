// The rafts' names on a phone. To be read there, a name has to be wider than its deck, so each goes
// in the nearest place where it hides no anchor, no mark and no other name.
import ../state/planner
import ../state/screen
import ../state/watch
import ./chart_pointer { Handle }
import ./rafts { Plate, plate_drop, plate_height, plate_width }
import ./room { Patch, find_room }
import ./scene { Spot }

const magnification = 2.7

fn half_of(size: Int, scale: F64) -> Int { (F64(size + 2) * scale / 2.0).ceil().to_int_clamped() }

// The room that a plate needs, with its middle at this spot.
pub fn plate_patch(text: Str, spot: Spot, scale: F64) -> Patch {
  (half_width, half_height) = (half_of(plate_width(text), scale), half_of(plate_height, scale))
  Patch { ..spot.patch(0), half_width, half_height }
}

// Where the names are on a wide screen. They can't give way there, so other words have to.
pub fn names_on_deck(spots: [Spot]) -> List<Patch> {
  if screen.is_narrow { return [] }
  List.filled_by(spots.size, raft => {
    middle = Spot { ..spots[raft], y: spots[raft].y + F64(plate_drop) }
    plate_patch(planner.harbor.districts[raft].name, middle, 1.0)
  })
}

// The side of its raft that a name goes on, as a step of one meter. It's usually below. But a near
// miss's two rafts lie side by side, so to be told apart, their names go on their far sides.
fn side_for(raft: Size, spots: [Spot]) -> Spot {
  if watch.is_at_the_miss and watch.miss is some(miss) and [miss.from, miss.to].has(raft) {
    (own, other) = (spots[raft], spots[if raft == miss.from { miss.to } else { miss.from }])
    span = own.distance_to(other)
    return Spot { x: (own.x - other.x) / span, y: (own.y - other.y) / span }
  }

  Spot { x: 0.0, y: 1.0 }
}

// On a wider screen there are none, since the names fit on the decks.
pub fn name_places(spots: [Spot], take taken: List<Patch>) -> List<Patch> {
  if not screen.is_narrow { return [] }

  // A name may lie over the rim of a deck, but not over its middle.
  for raft, district in planner.harbor.districts {
    taken.push(spots[raft].patch(district.radius / 2))
  }

  var found = List<Patch>()
  for raft, district in planner.harbor.districts {
    middle = plate_patch(district.name, spots[raft], magnification)
    side = side_for(raft, spots)
    x = middle.x + (side.x * F64(middle.half_width)).to_int_clamped()
    y = middle.y + (side.y * F64(middle.half_height)).to_int_clamped()
    place = find_room(Patch { ..middle, x, y }, taken)
    taken.push(place)
    found.push(place)
  }

  found
}

pub view RaftNames(spots: [Spot], places: [Patch]) {
  for raft, place in places key raft {
    <path
      class="leader"
      transform="translate({spots[raft].text()})"
      d={place.leader_from(spots[raft].patch(0))}
    />
  }
  for raft, place in places key raft {
    <Handle
      raft={raft}
      part={:anchor}
      class="name"
      transform="translate({place.x} {place.y}) scale({magnification})"
    >
      <Plate name={planner.harbor.districts[raft].name}/>
    </Handle>
  }
}
