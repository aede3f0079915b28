// The record of which decks touched, and when. It's all that residents know of the water.
import ./drift { Frame, Raft }
import ./geometry { Point, centimeters_per_meter }

// Each deck has a fender a meter thick, so two decks touch when they're this many meters apart.
pub const fenders = 2

// Rafts are known by their places in the harbor's list. The earlier one comes first.
pub type Pair = (Size, Size)

// For each tick, the pairs of rafts that touch both at that tick and at the next.
pub data Logbook { raft_count: Size, touching: List<List<Pair>> }
  where touching.all(pairs => pairs.all(pair => pair.0 < pair.1 < raft_count))

// Two rafts touch from tick `from` to tick `until`.
pub data Meeting { pair: Pair, from: Size, until: Size }

pub fn Meeting.involves(self, raft: Int) -> Bool { @pair.0 == raft or @pair.1 == raft }

pub spec fn decks_touch(rafts: [Raft], frame: [Point], a: Int, b: Int) -> Bool {
  (across, down) = (frame[a].x - frame[b].x, frame[a].y - frame[b].y)
  reach = 100 * (rafts[a].radius + rafts[b].radius + 2)
  across * across + down * down <= reach * reach
}

// Whether someone on raft `a` at this tick can be on raft `b` at the next.
pub spec fn Logbook.joins(self, tick: Int, a: Size, b: Size) -> Bool {
  0 <= tick < @touching.size and (@touching[tick].has((a, b)) or @touching[tick].has((b, a)))
}

// Records every touch, and nothing else.
pub fn Logbook.record(rafts: [Raft], frames: [Frame]) -> Logbook {
  require frames.size > 0 and every frame in frames { frame.size == rafts.size }
  claim result.raft_count == rafts.size and result.touching.size == frames.size - 1
  claim result.has_no_repeats()
  claim every tick in 0..result.touching.size {
    are_all_touching(result.touching[tick], rafts, frames[tick], frames[tick + 1])
  }

  touching =
    List.filled_by(frames.size - 1, tick => touching_pairs(rafts, frames[tick], frames[tick + 1]))
  Logbook { raft_count: rafts.size, touching }
}

pub spec fn stay_in_touch(rafts: [Raft], now: [Point], next: [Point], pair: Pair) -> Bool {
  (a, b) = pair
  a < b < rafts.size and decks_touch(rafts, now, a, b) and decks_touch(rafts, next, a, b)
}

// `pairs` has just those rafts whose decks touch in both frames.
pub spec fn are_all_touching(pairs: [Pair], rafts: [Raft], now: [Point], next: [Point]) -> Bool {
  every pair: Pair { pairs.has(pair) == stay_in_touch(rafts, now, next, pair) }
}

fn touching_pairs(rafts: [Raft], now: [Point], next: [Point]) -> List<Pair> {
  require now.size == rafts.size and next.size == rafts.size
  claim are_all_touching(result, rafts, now, next) and are_distinct(result)

  var pairs = List<Pair>()
  for b in 0..rafts.size {
    for a in 0..b {
      invariant every pair: Pair {
        is_done = pair.1 < b or (pair.1 == b and pair.0 < a)
        pairs.has(pair) == (is_done and stay_in_touch(rafts, now, next, pair))
      }

      reach = (rafts[a].radius + rafts[b].radius + fenders) * centimeters_per_meter
      if now[a].is_within(reach, now[b]) and next[a].is_within(reach, next[b]) {
        pairs.push((a, b))
      }
    }
  }

  pairs
}

pub spec fn Logbook.records(self, tick: Int, pair: Pair) -> Bool {
  0 <= tick < @touching.size and @touching[tick].has(pair)
}

// The pair touch all through the meeting, and neither just before it nor just after.
pub spec fn Logbook.bears_out(self, meeting: Meeting) -> Bool {
  meeting.from < meeting.until
    and not @records(meeting.from - 1, meeting.pair)
    and not @records(meeting.until, meeting.pair)
    and every tick in meeting.from..meeting.until { @records(tick, meeting.pair) }
}

// Joins each pair's unbroken run of ticks into one meeting. They're in the order that they begin.
pub fn Logbook.meetings(self) -> List<Meeting> {
  claim every meeting in result { @bears_out(meeting) }
  claim every tick in 0..@touching.size {
    every pair in @touching[tick] { is_covered(result, tick, pair) }
  }

  claim every i in 1..result.size { result[i - 1].from <= result[i].from }
  claim if @has_no_repeats() { are_distinct(result) }

  var meetings = List<Meeting>()
  for from, pairs in @touching {
    for at, pair in pairs {
      invariant every meeting in meetings { @bears_out(meeting) and meeting.from <= from }
      invariant every tick in 0..from {
        every it in @touching[tick] { is_covered(meetings, tick, it) }
      }

      invariant every it in pairs[..at] { is_covered(meetings, from, it) }
      invariant every meeting in meetings { meeting.from < from or pairs[..at].has(meeting.pair) }
      invariant if @has_no_repeats() { are_distinct(meetings) }

      if from > 0 and @touching[from - 1].has(pair) { continue }
      var until = from + 1
      while until < @touching.size and @touching[until].has(pair) { until += 1 }
      meetings.push(Meeting { pair, from, until })
    }
  }

  meetings
}

pub spec fn is_covered(meetings: [Meeting], tick: Int, pair: Pair) -> Bool {
  any meeting in meetings {
    meeting.pair == pair and meeting.from <= tick < meeting.until
  }
}

pub spec fn Logbook.has_no_repeats(self) -> Bool {
  every pairs in @touching { are_distinct(pairs) }
}

pub spec fn are_distinct<T: Equal>(items: [T]) -> Bool {
  every later in 0..items.size {
    every earlier in 0..later { items[earlier] != items[later] }
  }
}
