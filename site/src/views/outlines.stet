// The watched near miss on the chart: its two decks, where they lie at its time, and the gap.
import ../state/watch
import ./placing
import ./rafts { Plate }
import ./room { Patch, chart }

// A path round the whole chart, with a hole for each patch.
fn all_but(holes: [Patch]) -> Text { chart.path() + holes.map(hole => hole.path()).join("") }

// An outline that has no name of its own passes behind the names on the decks.
pub view Outlines() {
  [one, other] = placing.outlines else return
  span = one.middle.distance_to(other.middle)
  near = one.middle.toward(other.middle, F64(one.radius) / span)
  far = other.middle.toward(one.middle, F64(other.radius) / span)

  <g class="outlines">
    <clipPath id="off-the-names">
      <path
        clip-rule="evenodd"
        d={all_but(if watch.is_at_the_miss { placing.deck_names } else { [] })}
      />
    </clipPath>
    <g clip-path="url(#off-the-names)">
      for deck in placing.outlines {
        <circle class="outline" transform="translate({deck.middle.text()})" r={deck.radius}/>
      }
    </g>
    for label in placing.labels {
      // A deck's line starts at its rim.
      <path
        class="leader"
        transform="translate({label.subject.x} {label.subject.y})"
        d={label.place.leader_from(label.subject)}
        stroke-dasharray="0 {label.subject.half_width} 1400"
      />
    }
    <path class="gap" d="M {near.text()} L {far.text()}"/>
  </g>
}

pub view OutlineLabels() {
  <g class="outlines">
    for label in placing.labels {
      <g
        class="label"
        transform="translate({label.place.x} {label.place.y}) scale({placing.label_scale})"
      >
        <Plate name={label.text}/>
      </g>
    }
  </g>
}
