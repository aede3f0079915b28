// The rafts' names on a phone. To be read there, a name has to be wider than its deck, so each goes
// in the nearest place where it hides no anchor, no mark and no other name.
import ../state/planner
import ../state/screen
import ./marks
import ./rafts { Plate, plate_height, plate_width }
import ./room { Patch, find_room }
import ./scene { Spot }
import ./tackle { buoys, grab }

const magnification = 2.7

fn half_of(size: Int) -> Int {
  (F64(size + 2) * magnification / 2.0).ceil().to_int_clamped()
}

// On a wider screen there are none, since the names fit on the decks.
pub fn name_places(spots: [Spot]) -> List<Patch> {
  if not screen.is_narrow { return [] }
  var taken = buoys()
  for mark in marks.marks { taken.extend([mark.sign, mark.words]) }

  // A name may lie over the rim of a deck, but not over its middle.
  for raft, district in planner.harbor.districts {
    taken.push(spots[raft].patch(district.radius / 2))
  }

  var found = List<Patch>()
  for raft, district in planner.harbor.districts {
    (half_width, half_height) = (half_of(plate_width(district.name)), half_of(plate_height))
    middle = spots[raft].patch(0)
    place =
      find_room(Patch { x: middle.x, y: middle.y + half_height, half_width, half_height }, taken)
    taken.push(place)
    found.push(place)
  }

  found
}

pub view RaftNames(spots: [Spot], places: [Patch]) {
  for raft, place in places key raft {
    <path
      class="leader"
      transform="translate({spots[raft].text()})"
      d={place.leader_from(spots[raft].patch(0))}
    />
  }
  for raft, place in places key raft {
    <g
      class="name"
      transform="translate({place.x} {place.y}) scale({magnification})"
      on.pointerdown={grab(event, raft, :anchor)}
      on.pointermove={}
    >
      <Plate name={planner.harbor.districts[raft].name}/>
    </g>
  }
}
