// The residents, as counters on the chart.
import ../state/planner
import ../state/playback
import ./scene { Spot }
import ./walking { standing_angle, walker_spot }

// These are dark enough for a white initial, and neighbors in the list are far apart in hue.
const colors: List<Literal> = [
  "#cf3f2a", "#2465c2", "#b06f00", "#8a45b8", "#18804f", "#cc3380",
  "#0b7c8f", "#7a4a26", "#667a10", "#3f3d9e", "#8f1d3f", "#4a5662",
]

pub fn color_of(resident: Int) -> Literal { colors[resident % colors.size] }

pub view People(spots: [Spot]) {
  for index, resident in planner.harbor.residents key index {
    places = planner.forecast.journeys[index].places
    angle = standing_angle(index, planner.harbor.residents.size)
    spot = walker_spot(places, planner.forecast.rafts, spots, angle, playback.time)
    <g class="person" transform="translate({spot.text()})" aria-hidden="true">
      <circle r="8.5" fill={color_of(index)}/>
      <text y="4">{resident.name.first_bytes(1)}</text>
    </g>
  }
}
