// How rafts move. In each tick the current carries them, they shoulder each other aside, and the
// shore and their chains hold them back.
import json { Json }
import ./clock { last_tick }
import ./geometry { Point, centimeters_per_meter, tether }
import ./tide { Tide, ticks_per_turn }

// These lengths, and those of a Mooring and a Raft, are in meters.
pub const harbor_width = 1100
pub const harbor_height = 620
pub const shortest_chain = 20
pub const longest_chain = 300

// Pushing two rafts apart can push one into a third, so each tick settles them several times.
const settling_passes = 6

// In a crush, one deck can ride up on another by this many meters before the two jam.
const most_overlap = 5

pub type Chain = Int where shortest_chain <= it <= longest_chain
pub type Radius = Int where 30 <= it <= 60

pub data Mooring { x: Int, y: Int, chain: Chain }
pub Mooring is Json

pub data Raft { mooring: Mooring, radius: Radius }

// Where the middle of each raft is at one tick.
pub type Frame = List<Point>

pub fn Mooring.anchor(self) -> Point { Point.from_meters(@x, @y) }

// No raft is farther from its anchor than its chain is long.
pub spec fn chains_hold(rafts: [Raft], frame: [Point]) -> Bool {
  frame.size == rafts.size and every i in 0..rafts.size {
    mooring = rafts[i].mooring
    (across, down) = (frame[i].x - 100 * mooring.x, frame[i].y - 100 * mooring.y)
    across * across + down * down <= (100 * mooring.chain) * (100 * mooring.chain)
  }
}

// Returns a frame for each tick of the two days, including the last.
pub fn drift(rafts: [Raft], tide: Tide) -> List<Frame> {
  claim result.size == last_tick + 1
  claim every frame in result { chains_hold(rafts, frame) }

  // The rafts get one tide to take up their slack before Monday begins.
  var frame = rafts.map(raft => raft.mooring.anchor())
  for tick in -ticks_per_turn..0 { frame = next_frame(rafts, frame, tide.current(tick)) }

  var frames = List<Frame>()
  for tick in 0..=last_tick {
    frame = next_frame(rafts, frame, tide.current(tick))
    frames.push(frame)
  }

  frames
}

fn next_frame(rafts: [Raft], frame: [Point], current: Point) -> Frame {
  claim chains_hold(rafts, result)

  var next = restrain(rafts, frame.map(place => place.plus(current)))
  for _ in 0..settling_passes {
    parted = pushed_apart(rafts, copy next)
    if parted == next { break }
    next = restrain(rafts, parted)
  }

  restrain(rafts, without_jams(rafts, frame, next))
}

// Taut chains can leave two rafts no room to pass. They then stay where they were until the tide
// turns and frees them, and so does any raft that runs into them.
fn without_jams(rafts: [Raft], before: [Point], take after: Frame) -> Frame {
  for _ in 0..rafts.size {
    jammed = jammed_rafts(rafts, after)
    if jammed.is_empty() { break }
    for raft in jammed { after[raft] = before[raft] }
  }

  after
}

fn jammed_rafts(rafts: [Raft], frame: [Point]) -> List<Int> {
  var jammed = List<Int>()
  for b in 0..rafts.size {
    for a in 0..b {
      least = (rafts[a].radius + rafts[b].radius - most_overlap) * centimeters_per_meter
      if frame[a].is_within(least, frame[b]) { jammed.extend([a, b]) }
    }
  }

  jammed
}

// The chains have the last word, whatever the current, the shore and the other rafts have done.
fn restrain(rafts: [Raft], frame: [Point]) -> Frame {
  claim chains_hold(rafts, result)

  List.filled_by(rafts.size, i => {
    mooring = rafts[i].mooring
    afloat = off_the_shore(frame[i], rafts[i].radius)
    tether(afloat, mooring.anchor(), mooring.chain * centimeters_per_meter)
  })
}

fn off_the_shore(place: Point, radius: Radius) -> Point {
  low = Point.from_meters(radius, radius)
  high = Point.from_meters(harbor_width - radius, harbor_height - radius)
  Point { x: place.x.clamp(low.x, high.x), y: place.y.clamp(low.y, high.y) }
}

// Two rafts that overlap each give way by half.
fn pushed_apart(rafts: [Raft], take frame: Frame) -> Frame {
  for b in 0..rafts.size {
    for a in 0..b {
      room = (rafts[a].radius + rafts[b].radius) * centimeters_per_meter
      if not frame[a].is_within(room, frame[b]) { continue }

      // Rafts at the very same spot have no line between them, so they part east and west.
      offset = if frame[a] == frame[b] { Point { x: 1, y: 0 } } else { frame[b].minus(frame[a]) }
      distance = offset.length_squared().isqrt()
      shove = offset.scaled(room - distance, 2 * distance)
      frame[a] = frame[a].minus(shove)
      frame[b] = frame[b].plus(shove)
    }
  }

  frame
}
