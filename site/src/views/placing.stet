// Where words go on the chart, and how large they are. They're placed in this order of precedence:
//
// 1. The fixtures never give way. They're the buoys, the pilot's signs and the names on the decks.
// 2. The labels of a near miss keep clear of those, and of its outlines.
// 3. The pilot's words keep clear of all of the above.
// 4. So do a phone's large names, which stand in for the names on the decks.
// 5. An hour's mark can't move, so it's left out if a large name or a label has taken its place.
import ../rules/advice { in_the_way }
import ../rules/clock { last_tick, ticks_per_hour }
import ../state/pilot
import ../state/planner
import ../state/playback
import ../state/screen
import ../state/watch
import ./rafts { plate_drop, plate_height, plate_width }
import ./room { Patch, find_room }
import ./scene { Spot }

// On a phone the chart is a third of its usual size, so its words are drawn larger.
const phone_plate_scale = 2.7

pub live name_scale = if screen.is_narrow { phone_plate_scale } else { 1.0 }
pub live label_scale = if screen.is_narrow { phone_plate_scale } else { 1.3 }
pub live mark_scale = if screen.is_narrow { 1.8 } else { 1.0 }
pub live hour_scale = if screen.is_narrow { 2 } else { 1 }

// find_room breaks ties by the order of what's taken, so the order within each sum matters too.
pub live deck_names = place_deck_names()
live fixtures = buoys() + signs() + @deck_names

pub live labels = place_labels(@fixtures)
live taken_before_marks = @fixtures + taken_by_near_miss()

pub live marks = place_marks(@taken_before_marks)
live taken_before_names = @taken_before_marks + @marks.flat_map(mark => [mark.sign, mark.words])

pub live large_names = place_large_names(@taken_before_names)
live taken_from_hours = @large_names + @labels.map(label => label.place)

pub live marked_hours = legible_hours(@taken_from_hours)

// The room that a plate needs, with its middle at this spot.
fn plate_patch(text: Str, spot: Spot, scale: F64) -> Patch {
  (half_width, half_height) = (half_of(plate_width(text), scale), half_of(plate_height, scale))
  Patch { ..spot.patch(0), half_width, half_height }
}

fn half_of(size: Int, scale: F64) -> Int { (F64(size + 2) * scale / 2.0).ceil().to_int_clamped() }

// 1. The fixtures.

// The anchors' buoys, at their size on a phone.
fn buoys() -> List<Patch> { planner.moorings.map(it => Patch.around(it.x, it.y, 24)) }

fn signs() -> List<Patch> { pilot.marks.map(raft => sign_of(raft)) }

fn place_deck_names() -> List<Patch> {
  if screen.is_narrow { return [] }
  List.filled_by(rafts.spots.size, raft => {
    middle = Spot { ..rafts.spots[raft], y: rafts.spots[raft].y + F64(plate_drop) }
    plate_patch(planner.harbor.districts[raft].name, middle, @name_scale)
  })
}

// 2. The watched near miss.

// One of its two decks, where that lies at its time.
pub data Outline { key name: Text, middle: Spot, radius: Int }

// `subject` is what the words are about, and `place` is where there was room for them.
pub data Label { key text: Text, subject: Patch, place: Patch }

pub live outlines = outlined_decks()
live outline_patches = @outlines.map(deck => deck.middle.patch(deck.radius))

fn outlined_decks() -> List<Outline> {
  miss = watch.miss else return []
  [miss.from, miss.to].map(raft => Outline {
    name: planner.harbor.districts[raft].name,
    middle: Spot.of(planner.forecast.frames[miss.tick][raft]),
    radius: planner.harbor.districts[raft].radius,
  })
}

// The gap's label, and then each deck's if it needs one.
fn place_labels(take taken: List<Patch>) -> List<Label> {
  miss = watch.miss else return []
  (one, other) = (@outlines[0], @outlines[1])
  span = one.middle.distance_to(other.middle)
  between = one.middle.toward(other.middle, 0.5 + F64(one.radius - other.radius) / (2.0 * span))
  taken += @outline_patches

  var wanted: List<(Text, Spot, Int)> = [("{miss.gap} m apart", between, 0)]
  if not watch.is_at_the_miss {
    wanted += @outlines.map(deck => (deck.name, deck.middle, deck.radius))
  }

  var found = List<Label>()
  for (text, spot, radius) in wanted {
    place = find_room(plate_patch(text, spot, @label_scale), taken)
    taken.push(place)
    found.push(Label { text, subject: spot.patch(radius), place })
  }

  found
}

// Later words keep off an outline even when it's no label's subject.
fn taken_by_near_miss() -> List<Patch> {
  labeled = @labels.flat_map(label => [label.subject, label.place])
  if watch.is_at_the_miss { @outline_patches + labeled } else { labeled }
}

// 3. The pilot's marks.

// These are in meters, before they're scaled. Each line is fitted to its width, so that it needs
// the same room in any font.
pub const mark_letter_width = 8
pub const mark_line_height = 20
const mark_padding = 3
const sign_radius = 26

// `warning` has a text for each line, and none if the spot is free.
pub data Mark { key raft: Size, advice: Text, warning: List<Text>, sign: Patch, words: Patch }

fn place_marks(take taken: List<Patch>) -> List<Mark> {
  var found = List<Mark>()
  for raft in pilot.marks {
    advice = "{planner.harbor.districts[raft].name}, {planner.harbor.pilots_plan[raft].chain} m"
    (sign, warning) = (sign_of(raft), warning_of(raft))
    letters = max(advice.size, warning.map(line => line.size).max() else 0)
    half_width = at_mark_scale(letters * mark_letter_width / 2 + mark_padding)
    half_height = at_mark_scale((1 + warning.size) * mark_line_height / 2 + mark_padding)
    words = find_room(Patch { ..sign, half_width, half_height }, taken)
    taken.push(words)
    found.push(Mark { raft, advice, warning, sign, words })
  }

  found
}

fn at_mark_scale(meters: Int) -> Int { (F64(meters) * @mark_scale).ceil().to_int_clamped() }

fn sign_of(raft: Size) -> Patch {
  spot = planner.harbor.pilots_plan[raft]
  Patch.around(spot.x, spot.y, at_mark_scale(sign_radius))
}

fn warning_of(raft: Size) -> List<Text> {
  others = in_the_way(planner.harbor, planner.moorings, raft)
  if others.is_empty() { return [] }
  var pieces: List<Text> = ["In the way:"]
  for other in others {
    name = planner.harbor.districts[other].name
    pieces.push(if other == others.last() { name } else { "{name}," })
  }

  pieces.chunks(2).map(pair => pair.join(" "))
}

// 4. A phone's large names.

fn place_large_names(take taken: List<Patch>) -> List<Patch> {
  if not screen.is_narrow { return [] }

  // A name may lie over the rim of a deck, but not over its middle.
  for raft, district in planner.harbor.districts {
    taken.push(rafts.spots[raft].patch(district.radius / 2))
  }

  var found = List<Patch>()
  for raft, district in planner.harbor.districts {
    middle = plate_patch(district.name, rafts.spots[raft], @name_scale)
    side = side_for(raft)
    x = middle.x + (side.x * F64(middle.half_width)).to_int_clamped()
    y = middle.y + (side.y * F64(middle.half_height)).to_int_clamped()
    place = find_room(Patch { ..middle, x, y }, taken)
    taken.push(place)
    found.push(place)
  }

  found
}

// The side of its raft that a name goes on, as a step of one meter. It's usually below. But a near
// miss's two rafts lie side by side, so to be told apart, their names go on their far sides.
fn side_for(raft: Size) -> Spot {
  if watch.is_at_the_miss and watch.miss is some(miss) and [miss.from, miss.to].has(raft) {
    own = rafts.spots[raft]
    other = rafts.spots[if raft == miss.from { miss.to } else { miss.from }]
    span = own.distance_to(other)
    return Spot { x: (own.x - other.x) / span, y: (own.y - other.y) / span }
  }

  Spot { x: 0.0, y: 1.0 }
}

// 5. The selected raft's hours.

pub const hour_radius = 11

// On a chain that's shorter than this many meters, the hours would run into each other.
const shortest_marked_chain = 70

// Of the next twelve hours, those whose marks keep clear of what's taken, and of the earlier ones.
fn legible_hours(take taken: List<Patch>) -> List<Int> {
  if planner.moorings[planner.selected].chain < shortest_marked_chain { return [] }
  first_hour = playback.tick.round_up(ticks_per_hour)
  var ticks = List<Int>()
  for tick in first_hour..=min(last_tick, first_hour + 11 * ticks_per_hour) by ticks_per_hour {
    spot = Spot.of(planner.forecast.frames[tick][planner.selected])
    with_rim = spot.patch(@hour_scale * (hour_radius + 1))
    if taken.any(other => other.overlaps(with_rim)) { continue }
    ticks.push(tick)
    taken.push(with_rim)
  }

  ticks
}
