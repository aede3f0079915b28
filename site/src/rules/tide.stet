// The tide is a current that's the same all over the harbor, and turns right round the compass.
import ./geometry { Point }

// A turn takes 12 hours and 25 minutes, so Tuesday's tides come 50 minutes later than Monday's.
pub const ticks_per_turn = 149

// How far a raft on a slack chain drifts in a tick, in centimeters.
const speed = 2400.0

// `first_bearing` is the way that the water runs at tick 0, in degrees clockwise from north.
pub data Tide { first_bearing: u16, is_clockwise: Bool = true }

pub fn Tide.bearing(self, time: F64) -> F64 {
  turned = 360.0 * time / F64(ticks_per_turn)
  (F64(@first_bearing) + (if @is_clockwise { turned } else { -turned })).floor_mod(360.0)
}

// How far the water moves during this tick.
pub fn Tide.current(self, tick: Int) -> Point {
  angle = @bearing(F64(tick)).to_radians()
  Point {
    x: (speed * angle.sin()).round().to_int_clamped(),
    y: (-speed * angle.cos()).round().to_int_clamped(),
  }
}

test "the current starts on its bearing, and is back there after a turn" {
  tide = Tide { first_bearing: 90 }
  expect tide.current(0) == Point { x: 2400, y: 0 }
  expect tide.current(149) == tide.current(0)
}

test "a quarter of a turn takes an eastward current south, or north if it turns the other way" {
  expect Tide { first_bearing: 90 }.current(37).y == 2400
  expect Tide { first_bearing: 90, is_clockwise: false }.current(37).y == -2400
}
