// Finding room on the chart for words.
import ./water { chart_height, chart_width, margin }

// A rectangle on the chart, in meters. x and y are its middle.
pub data Patch { x: Int, y: Int, half_width: Int, half_height: Int }

pub const chart = Patch {
  x: chart_width / 2 - margin,
  y: chart_height / 2 - margin,
  half_width: chart_width / 2,
  half_height: chart_height / 2,
}

pub fn Patch.around(x: Int, y: Int, radius: Int) -> Patch {
  Patch { x, y, half_width: radius, half_height: radius }
}

pub fn Patch.overlaps(self, other: Patch) -> Bool {
  (@x - other.x).abs() < @half_width + other.half_width
    and (@y - other.y).abs() < @half_height + other.half_height
}

pub fn Patch.path(self) -> Text {
  "M{@x - @half_width} {@y - @half_height}h{2 * @half_width}v{2 * @half_height}h{-2 * @half_width}z"
}

// A path from the middle of what these words are about to their edge, with that middle as 0, 0.
pub fn Patch.leader_from(self, subject: Patch) -> Text {
  x = subject.x.clamp(@x - @half_width, @x + @half_width)
  y = subject.y.clamp(@y - @half_height, @y + @half_height)
  "M0 0L{x - subject.x} {y - subject.y}"
}

// The nearest place to the one that's wanted that's wholly on the chart and, if there's room
// anywhere, clear of all that's taken.
pub fn find_room(wanted: Patch, taken: [Patch]) -> Patch {
  (across, down) = (chart.half_width - wanted.half_width, chart.half_height - wanted.half_height)

  // In each direction, the nearest place is either the one that's wanted or hard against something.
  var columns: List<Int> = [wanted.x], rows: List<Int> = [wanted.y]
  for other in taken {
    for side in [1, -1] {
      columns.push(other.x + side * (other.half_width + wanted.half_width))
      rows.push(other.y + side * (other.half_height + wanted.half_height))
    }
  }

  for edit x in columns { x = x.clamp(chart.x - across, chart.x + across) }
  for edit y in rows { y = y.clamp(chart.y - down, chart.y + down) }

  var nearest = Patch { ..wanted, x: columns[0], y: rows[0] }, least = Int.max_value()
  for y in rows {
    for x in columns {
      distance = (x - wanted.x) * (x - wanted.x) + (y - wanted.y) * (y - wanted.y)
      if distance >= least { continue }
      place = Patch { ..wanted, x, y }
      if not taken.any(other => other.overlaps(place)) { (nearest, least) = (place, distance) }
    }
  }

  nearest
}
