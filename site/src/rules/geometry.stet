// Places on the water. They're in whole centimeters, so that claims about distance are exact.

pub const centimeters_per_meter = 100

// x runs east and y runs south, as they do on the screen.
pub data Point { x: Int, y: Int }

pub fn Point.from_meters(x: Int, y: Int) -> Point {
  Point { x: x * centimeters_per_meter, y: y * centimeters_per_meter }
}

pub fn Point.plus(self, other: Point) -> Point { Point { x: @x + other.x, y: @y + other.y } }
pub fn Point.minus(self, other: Point) -> Point { Point { x: @x - other.x, y: @y - other.y } }
pub fn Point.length_squared(self) -> Int { @x * @x + @y * @y }

// Multiplies by a fraction, rounding toward zero.
pub fn Point.scaled(self, numerator: Int, denominator: Int) -> Point {
  Point { x: @x * numerator / denominator, y: @y * numerator / denominator }
}

pub fn Point.is_within(self, distance: Int, other: Point) -> Bool {
  (across, down) = (@x - other.x, @y - other.y)
  across * across + down * down <= distance * distance
}

// Where a chain that's `reach` long lets something be, when the water would take it to `wanted`.
pub fn tether(wanted: Point, anchor: Point, reach: Size) -> Point {
  claim result.is_within(reach, anchor)
  claim if wanted.is_within(reach, anchor) { result == wanted }
  claim min(wanted.x, anchor.x) <= result.x <= max(wanted.x, anchor.x)
  claim min(wanted.y, anchor.y) <= result.y <= max(wanted.y, anchor.y)

  if wanted.is_within(reach, anchor) { return wanted }
  offset = wanted.minus(anchor)

  // Rounding the distance up leaves any error on the slack side.
  distance = offset.length_squared().isqrt() + 1
  proof scales_within(offset.x, offset.y, reach, distance)
  anchor.plus(offset.scaled(reach, distance))
}

proof fn scales_within(x: Int, y: Int, reach: Int, distance: Int) {
  require reach >= 0 and distance > 0 and x * x + y * y <= distance * distance

  spec across = x * reach / distance
  spec down = y * reach / distance
  claim across * across + down * down <= reach * reach

  rounds_inward(x * reach, distance)
  rounds_inward(y * reach, distance)
}

proof fn rounds_inward(n: Int, divisor: Int) {
  require divisor > 0
  claim (n / divisor * divisor) * (n / divisor * divisor) <= n * n
}

test "a taut chain pulls straight back toward its anchor" {
  held = tether(Point { x: 7000, y: -7000 }, Point { x: 1000, y: 1000 }, 5000)
  expect held == Point { x: 3999, y: -2999 }
}
