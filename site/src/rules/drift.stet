// How rafts move. In each tick the current carries them, they shoulder each other aside, and the
// shore and their chains hold them back.
import json { Json }
import ./clock { last_tick }
import ./geometry { Point, centimeters_per_meter, tether }
import ./tide { Tide, ticks_per_turn }

part proofs/drift

// These lengths, and those of a Mooring and a Raft, are in meters.
pub const harbor_width = 1100
pub const harbor_height = 620
pub const shortest_chain = 20
pub const longest_chain = 300

// Pushing two rafts apart can push one into a third, so each tick settles them several times.
const settling_passes = 6

// In a crush, one deck can ride up on another by this many meters before the two jam.
const most_overlap = 5

pub type Chain = Int where shortest_chain <= it <= longest_chain
pub type Radius = Int where 30 <= it <= 60

pub data Mooring { x: Int, y: Int, chain: Chain }
pub Mooring is Json

pub data Raft { mooring: Mooring, radius: Radius }

// Where the middle of each raft is at one tick.
pub type Frame = List<Point>

pub fn Mooring.anchor(self) -> Point { Point.from_meters(@x, @y) }

// No raft is farther from its anchor than its chain is long.
pub spec fn chains_hold(rafts: [Raft], frame: [Point]) -> Bool {
  frame.size == rafts.size and every i in 0..rafts.size {
    mooring = rafts[i].mooring
    (across, down) = (frame[i].x - 100 * mooring.x, frame[i].y - 100 * mooring.y)
    across * across + down * down <= (100 * mooring.chain) * (100 * mooring.chain)
  }
}

// Every deck is wholly inside the harbor.
pub spec fn are_afloat(rafts: [Raft], frame: [Point]) -> Bool {
  frame.size == rafts.size and every i in 0..rafts.size {
    radius = 100 * rafts[i].radius
    radius <= frame[i].x <= 1100_00 - radius and radius <= frame[i].y <= 620_00 - radius
  }
}

// These two decks overlap by five meters or more.
pub spec fn are_crushed(rafts: [Raft], frame: [Point], a: Int, b: Int) -> Bool {
  (across, down) = (frame[a].x - frame[b].x, frame[a].y - frame[b].y)
  least = 100 * (rafts[a].radius + rafts[b].radius - 5)
  across * across + down * down <= least * least
}

pub spec fn are_clear(rafts: [Raft], frame: [Point]) -> Bool {
  frame.size == rafts.size and every b in 0..rafts.size {
    every a in 0..b { not are_crushed(rafts, frame, a, b) }
  }
}

pub spec fn is_shipshape(rafts: [Raft], frame: [Point]) -> Bool {
  chains_hold(rafts, frame) and are_afloat(rafts, frame) and are_clear(rafts, frame)
}

// Every raft has room to lie right over its anchor.
pub spec fn have_berths(rafts: [Raft]) -> Bool {
  every b in 0..rafts.size {
    60 <= rafts[b].mooring.x <= 1040 and 60 <= rafts[b].mooring.y <= 560 and every a in 0..b {
      (one, other) = (rafts[a].mooring, rafts[b].mooring)
      (across, down) = (one.x - other.x, one.y - other.y)
      across * across + down * down >= 120 * 120
    }
  }
}

// Returns a frame for each tick of the two days, including the last.
pub fn drift(rafts: [Raft], tide: Tide) -> List<Frame> {
  claim result.size == last_tick + 1
  claim every frame in result { chains_hold(rafts, frame) }
  claim if have_berths(rafts) {
    every frame in result { is_shipshape(rafts, frame) }
  }

  // The rafts get one tide to take up their slack before Monday begins.
  var frame = rafts.map(raft => raft.mooring.anchor())
  for tick in -ticks_per_turn..0 { frame = next_frame(rafts, frame, tide.current(tick)) }

  var frames = List<Frame>()
  for tick in 0..=last_tick {
    invariant if have_berths(rafts) { is_shipshape(rafts, frame) }

    frame = next_frame(rafts, frame, tide.current(tick))
    frames.push(frame)
  }

  frames
}

fn next_frame(rafts: [Raft], frame: [Point], current: Point) -> Frame {
  claim chains_hold(rafts, result)
  claim if have_berths(rafts) and is_shipshape(rafts, frame) { is_shipshape(rafts, result) }

  var next = restrain(rafts, frame.map(place => place.plus(current)))
  for _ in 0..settling_passes {
    invariant chains_hold(rafts, next) and if have_berths(rafts) { are_afloat(rafts, next) }

    parted = pushed_apart(rafts, copy next)
    if parted == next { break }
    next = restrain(rafts, parted)
  }

  restrain(rafts, without_jams(rafts, frame, next))
}

// Taut chains can leave two rafts no room to pass. They then stay where they were until the tide
// turns and frees them, and so does any raft that runs into them.
fn without_jams(rafts: [Raft], before: [Point], take after: Frame) -> Frame {
  require after.size == rafts.size
  claim result.size == rafts.size
  claim every i in 0..rafts.size { result[i] == (old after)[i] or before.get(i) == result[i] }
  claim if are_clear(rafts, before) { are_clear(rafts, result) }

  for round in 0..rafts.size {
    // Each round stops another raft, so there are enough rounds to stop them all.
    invariant if are_clear(rafts, before) { moved(before, after, rafts.size) <= rafts.size - round }

    jammed = jammed_rafts(rafts, after)
    if jammed.is_empty() { break }
    spec earlier = after
    for done, raft in jammed {
      invariant after.size == rafts.size and every i in 0..rafts.size {
        if jammed[..done].has(i) { before.get(i) == after[i] } else { after[i] == earlier[i] }
      }

      after[raft] = before[raft]
    }

    proof if are_clear(rafts, before) { fewer_move(before, earlier, after, rafts.size) }
  }

  after
}

fn jammed_rafts(rafts: [Raft], frame: [Point]) -> List<Int> {
  require frame.size == rafts.size
  claim result.is_empty() == are_clear(rafts, frame)
  claim every b in 0..rafts.size {
    every a in 0..b {
      if are_crushed(rafts, frame, a, b) { result.has(a) and result.has(b) }
    }
  }

  var jammed = List<Int>()
  for b in 0..rafts.size {
    for a in 0..b {
      invariant every later in 0..rafts.size {
        every earlier in 0..later {
          is_done = later < b or (later == b and earlier < a)
          if is_done and are_crushed(rafts, frame, earlier, later) {
            jammed.has(earlier) and jammed.has(later)
          }
        }
      }

      least = (rafts[a].radius + rafts[b].radius - most_overlap) * centimeters_per_meter
      if frame[a].is_within(least, frame[b]) { jammed.extend([a, b]) }
    }
  }

  jammed
}

// The chains have the last word, whatever the current, the shore and the other rafts have done.
fn restrain(rafts: [Raft], frame: [Point]) -> Frame {
  claim chains_hold(rafts, result)
  claim if have_berths(rafts) { are_afloat(rafts, result) }
  claim if chains_hold(rafts, frame) and are_afloat(rafts, frame) { result == frame }

  List.filled_by(rafts.size, i => {
    mooring = rafts[i].mooring
    afloat = off_the_shore(frame[i], rafts[i].radius)
    tether(afloat, mooring.anchor(), mooring.chain * centimeters_per_meter)
  })
}

fn off_the_shore(place: Point, radius: Radius) -> Point {
  low = Point.from_meters(radius, radius)
  high = Point.from_meters(harbor_width - radius, harbor_height - radius)
  Point { x: place.x.clamp(low.x, high.x), y: place.y.clamp(low.y, high.y) }
}

// Two rafts that overlap each give way by half.
fn pushed_apart(rafts: [Raft], take frame: Frame) -> Frame {
  for b in 0..rafts.size {
    for a in 0..b {
      room = (rafts[a].radius + rafts[b].radius) * centimeters_per_meter
      if not frame[a].is_within(room, frame[b]) { continue }

      // Rafts at the very same spot have no line between them, so they part east and west.
      offset = if frame[a] == frame[b] { Point { x: 1, y: 0 } } else { frame[b].minus(frame[a]) }
      distance = offset.length_squared().isqrt()
      shove = offset.scaled(room - distance, 2 * distance)
      frame[a] = frame[a].minus(shove)
      frame[b] = frame[b].plus(shove)
    }
  }

  frame
}
