// The residents, as counters on the chart and as names to press.
import ../rules/verdict { is_sleeping_out }
import ../state/following
import ../state/planner
import ../state/playback
import ./scene { Spot }
import ./walking { standing_angle, walker_spot }

// These are dark enough for a white initial, and neighbors in the list are far apart in hue.
const colors: List<Literal> = [
  "#cf3f2a", "#2465c2", "#b06f00", "#8a45b8", "#18804f", "#cc3380",
  "#0b7c8f", "#7a4a26", "#667a10", "#3f3d9e", "#8f1d3f", "#4a5662",
]

pub fn color_of(resident: Int) -> Literal { colors[resident % colors.size] }

pub view People(spots: [Spot]) {
  for index, resident in planner.harbor.residents key index {
    journey = planner.forecast.journeys[index]
    angle = standing_angle(index, planner.harbor.residents.size)
    spot = walker_spot(journey.places, planner.forecast.rafts, spots, angle, playback.time)
    <g class="person" transform="translate({spot.text()})" aria-hidden="true">
      if following.resident == index { <circle class="halo" r="16"/> }
      <circle r="8.5" fill={color_of(index)}/>
      <text y="4">{resident.name.first_bytes(1)}</text>
      if is_sleeping_out(journey, playback.tick) { <text class="snore" x="2" y="-13">"z"</text> }
    </g>
  }
}

// A resident's name, as a button that picks them out on the chart and among the threads.
pub view NameTag(index: Size) {
  live name = planner.harbor.residents[index].name

  <button
    class="plain tag"
    aria-pressed={following.resident == index}
    on.click={following.toggle(@name)}
  >
    <span class="dot" style.background-color={color_of(index)}></span>
    {@name}
  </button>
}
