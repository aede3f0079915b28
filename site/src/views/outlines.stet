// The watched near miss on the chart: its two decks, where they lie at its time, and the gap.
import ../state/planner
import ../state/screen
import ../state/watch
import ./names { plate_patch }
import ./rafts { Plate }
import ./room { Patch, chart, find_room }
import ./scene { Spot }

live magnification = if screen.is_narrow { 2.7 } else { 1.3 }

data Outline { key name: Text, middle: Spot, radius: Int }

// `subject` is what the words are about, and `place` is where there was room for them.
pub data Label { key text: Text, subject: Patch, place: Patch }

live decks = outlined_decks()

fn outlined_decks() -> List<Outline> {
  miss = watch.miss else return []
  [miss.from, miss.to].map(raft => Outline {
    name: planner.harbor.districts[raft].name,
    middle: Spot.of(planner.forecast.frames[miss.tick][raft]),
    radius: planner.harbor.districts[raft].radius,
  })
}

live patches = @decks.map(deck => deck.middle.patch(deck.radius))

// Other words keep off an outline even when it's no label's subject.
pub fn unnamed_outlines() -> List<Patch> {
  if watch.is_at_the_miss { @patches } else { [] }
}

// The gap's label, and then each deck's if it needs one.
pub fn labels_clear_of(take taken: List<Patch>) -> List<Label> {
  miss = watch.miss else return []
  (one, other) = (@decks[0], @decks[1])
  span = one.middle.distance_to(other.middle)
  between = one.middle.toward(other.middle, 0.5 + F64(one.radius - other.radius) / (2.0 * span))
  taken += @patches

  var wanted: List<(Text, Spot, Int)> = [("{miss.gap} m apart", between, 0)]
  if not watch.is_at_the_miss {
    wanted += @decks.map(deck => (deck.name, deck.middle, deck.radius))
  }

  var found = List<Label>()
  for (text, spot, radius) in wanted {
    place = find_room(plate_patch(text, spot, @magnification), taken)
    taken.push(place)
    found.push(Label { text, subject: spot.patch(radius), place })
  }

  found
}

// A path round the whole chart, with a hole for each patch.
fn all_but(holes: [Patch]) -> Text { chart.path() + holes.map(hole => hole.path()).join("") }

// An outline that has no name of its own passes behind the `names` on the decks.
pub view Outlines(labels: [Label], names: [Patch]) {
  [one, other] = @decks else return
  span = one.middle.distance_to(other.middle)
  near = one.middle.toward(other.middle, F64(one.radius) / span)
  far = other.middle.toward(one.middle, F64(other.radius) / span)

  <g class="outlines">
    <clipPath id="off-the-names">
      <path clip-rule="evenodd" d={all_but(if watch.is_at_the_miss { names } else { [] })}/>
    </clipPath>
    <g clip-path="url(#off-the-names)">
      for deck in @decks {
        <circle class="outline" transform="translate({deck.middle.text()})" r={deck.radius}/>
      }
    </g>
    for label in labels {
      // A deck's line starts at its rim.
      <path
        class="leader"
        transform="translate({label.subject.x} {label.subject.y})"
        d={label.place.leader_from(label.subject)}
        stroke-dasharray="0 {label.subject.half_width} 1400"
      />
    }
    <path class="gap" d="M {near.text()} L {far.text()}"/>
  </g>
}

pub view OutlineLabels(labels: [Label]) {
  <g class="outlines">
    for label in labels {
      <g
        class="label"
        transform="translate({label.place.x} {label.place.y}) scale({@magnification})"
      >
        <Plate name={label.text}/>
      </g>
    }
  </g>
}
