// Where things are drawn on the chart, at times that may fall between two ticks.
import ../rules/drift { Frame }
import ../rules/geometry { Point, centimeters_per_meter }
import ./room { Patch }

// A place on the chart, in meters.
pub data Spot { x: F64, y: F64 }

pub fn Spot.of(point: Point) -> Spot {
  scale = F64(centimeters_per_meter)
  Spot { x: F64(point.x) / scale, y: F64(point.y) / scale }
}

pub fn Spot.distance_to(self, other: Spot) -> F64 { (other.x - @x).hypot(other.y - @y) }

pub fn Spot.toward(self, other: Spot, share: F64) -> Spot {
  Spot { x: @x + (other.x - @x) * share, y: @y + (other.y - @y) * share }
}

pub fn Spot.patch(self, radius: Int) -> Patch {
  Patch.around(@x.round().to_int_clamped(), @y.round().to_int_clamped(), radius)
}

// As a path or a transform writes it.
pub fn Spot.text(self) -> Text { "{@x.to_fixed(1)} {@y.to_fixed(1)}" }

pub fn raft_spots(frames: [Frame], time: F64) -> List<Spot> {
  tick = time.floor().to_int_clamped(0, frames.size - 2)
  List.filled_by(frames[tick].size, raft => {
    Spot.of(frames[tick][raft]).toward(Spot.of(frames[tick + 1][raft]), time - F64(tick))
  })
}

// A chain is straight when it's taut, and bows out by its slack.
pub fn chain_path(anchor: Spot, raft: Spot, length: Int) -> Text {
  span = max(1.0, anchor.distance_to(raft))
  bow = 0.7 * max(0.0, F64(length * length) - span * span).sqrt() / span
  middle = anchor.toward(raft, 0.5)
  pull = Spot { x: middle.x + (raft.y - anchor.y) * bow, y: middle.y - (raft.x - anchor.x) * bow }
  "M {anchor.text()} Q {pull.text()} {raft.text()}"
}
