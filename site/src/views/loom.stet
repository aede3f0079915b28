// The layout of the threads. Time runs to the right, each raft has a lane, and each resident has a
// line of their own in every lane, so that two threads never lie on top of each other.
import ../rules/clock { last_tick }
import ../rules/logbook { Meeting }

const label_width = 122
const tick_width = 2
const lane_padding = 7
const patch_inset = 3
const caption_height = 24
const letter_width = 7
const name_padding = 3

// This is about one tide, and less than a phone shows at once.
const nameless_stretch = 300

pub const top = 24
pub const row_height = 17
pub const width = label_width + last_tick * tick_width + 16

pub data Loom { rafts: Size, residents: Size }

pub fn x_of(tick: Int) -> Int { label_width + tick * tick_width }
pub fn x_at(time: F64) -> F64 { F64(label_width) + time * F64(tick_width) }

pub fn tick_at(x: F64) -> Int {
  ((x - F64(label_width)) / F64(tick_width)).round().to_int_clamped()
}

fn Loom.spacing(self) -> Int {
  if @residents > 8 { 3 } else if @residents > 6 { 4 } else { 5 }
}

pub fn Loom.lane_height(self) -> Int { (@residents - 1) * @spacing() + 2 * lane_padding }
pub fn Loom.lane_top(self, raft: Int) -> Int { top + raft * @lane_height() }
pub fn Loom.lane_middle(self, raft: Int) -> Int { @lane_top(raft) + @lane_height() / 2 }

// Under the lanes, every raft but the selected one has a row. So a drag never changes the height.
pub fn Loom.row_top(self, row: Int) -> Int { @lane_top(@rafts) + caption_height + row * row_height }
pub fn Loom.height(self) -> Int { @row_top(@rafts - 1) }

pub fn Loom.y_of(self, raft: Int, resident: Int) -> Int {
  @lane_top(raft) + lane_padding + resident * @spacing()
}

pub data Stripe { y: F64, height: F64 }

// One of `count` equal stripes of a lane, where a meeting's patch goes.
pub fn Loom.stripe(self, raft: Int, index: Int = 0, count: Int = 1) -> Stripe {
  height = F64(@lane_height() - 2 * patch_inset) / F64(count)
  Stripe { y: F64(@lane_top(raft) + patch_inset) + F64(index) * height, height }
}

// The line that joins a meeting's patches in its two rafts' lanes.
pub fn Loom.tie(self, meeting: Meeting) -> Text {
  (upper, lower) = meeting.pair
  x = (x_of(meeting.from) + x_of(meeting.until)) / 2
  "M {x} {@lane_top(upper + 1) - patch_inset} V {@lane_top(lower) + patch_inset}"
}

// The thread runs level while the resident stays aboard, and leaps between lanes where they cross.
pub fn Loom.thread(self, resident: Int, places: [Size]) -> Text {
  var path = "M {x_of(0)} {@y_of(places[0], resident)}"
  for tick in 1..places.size {
    if places[tick] != places[tick - 1] {
      path.add(" H {x_of(tick - 1)} L {x_of(tick)} {@y_of(places[tick], resident)}")
    }
  }

  "{path} H {x_of(places.size - 1)}"
}

pub data NamePlace { key x: Int, is_in_bar: Bool }

// Where to write a name of this many letters in a row of meetings: in each bar if it fits, or else
// just after or before it. Bars that are too close together to have one each share a neighbor's.
// If a long stretch has no room at all, a name is laid over its bars.
pub fn row_name_places(letters: Size, meetings: [Meeting]) -> List<NamePlace> {
  room = letters * letter_width + name_padding
  edges = meetings.flat_map(meeting => [x_of(meeting.from), x_of(meeting.until)])
  var places = List<NamePlace>(), free_from = x_of(0)
  for meeting in meetings {
    (left, right) = (x_of(meeting.from), x_of(meeting.until))
    clear = [left + name_padding, right + name_padding, left - room].first_where(x => {
      free_from <= x <= width - room and not edges.any(edge => x - name_padding < edge < x + room)
    })

    if clear is none and left < free_from + nameless_stretch { continue }
    x = clear else min(left + name_padding, width - room)
    places.push(NamePlace { x, is_in_bar: left < x and x + room <= right })
    free_from = x + room
  }

  places
}
