// Where a resident is drawn. The rules only say which raft they're on, so the walk over the deck
// to meet another raft is made up here.
import ../rules/drift { Raft }
import ./scene { Spot }

const ticks_to_reach_the_edge = 3

// Each resident has a place of their own on every deck, on an arc that leaves the raft's name
// clear.
pub fn standing_angle(resident: Int, population: Int) -> F64 {
  (270.0 + 20.0 * (F64(resident) - F64(population - 1) / 2.0)).to_radians()
}

// `places` has the resident's raft at each tick, and `spots` has where each raft is at `time`.
pub fn walker_spot(places: [Size], rafts: [Raft], spots: [Spot], angle: F64, time: F64) -> Spot {
  tick = time.floor().to_int_clamped(0, places.size - 2)
  (here, next) = (places[tick], places[tick + 1])
  if here != next {
    return edge(rafts, spots, here, next, angle)
      .toward(edge(rafts, spots, next, here, angle), time - F64(tick))
  }

  rim = F64(rafts[here].radius) - 4.0
  var spot = Spot { x: spots[here].x + rim * angle.cos(), y: spots[here].y + rim * angle.sin() }
  for crossing in max(0, tick - ticks_to_reach_the_edge)..=min(
    places.size - 2,
    tick + ticks_to_reach_the_edge,
  ) {
    (from, to) = (places[crossing], places[crossing + 1])
    if from == to or (from != here and to != here) { continue }
    ticks_away = (time - (F64(crossing) + 0.5)).abs() - 0.5
    gangway = edge(rafts, spots, here, if from == here { to } else { from }, angle)
    spot = spot.toward(gangway, 1.0 - ticks_away / F64(ticks_to_reach_the_edge))
  }

  spot
}

// The place on one raft's deck that's nearest to another raft. People who cross together are set a
// little apart, by their angles, so that they show as a huddle.
fn edge(rafts: [Raft], spots: [Spot], raft: Size, facing: Size, angle: F64) -> Spot {
  span = max(1.0, spots[raft].distance_to(spots[facing]))
  nearest = spots[raft].toward(spots[facing], (F64(rafts[raft].radius) - 9.0) / span)
  Spot { x: nearest.x + 8.0 * (5.0 * angle).cos(), y: nearest.y + 8.0 * (5.0 * angle).sin() }
}
