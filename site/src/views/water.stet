// The chart's backdrop: the water, the shore round it, and the reserves on the seabed.
import ../rules/drift { harbor_height, harbor_width }
import ../rules/harbor { Reserve }
import ./scene { Spot }

// How many meters of land the chart shows on each side of the harbor.
pub const margin = 30

pub const chart_width = harbor_width + 2 * margin
pub const chart_height = harbor_height + 2 * margin

const coast = coastline()
const land = "M {-margin} {-margin} h {chart_width} v {chart_height} h {-chart_width} z {coast}"

// A ragged, rounded rectangle that lies just outside the water where rafts can go.
fn coastline() -> Text {
  (half_width, half_height) = (F64(harbor_width) / 2.0, F64(harbor_height) / 2.0)
  points = List.filled_by(360, degrees => {
    angle = F64(degrees).to_radians()
    squareness = (angle.cos().powi(14) + angle.sin().powi(14)).pow(-1.0 / 14.0)
    beach =
      14.0 + 5.0 * (7.0 * angle).sin() + 4.0 * (17.0 * angle).cos() + 2.0 * (41.0 * angle).sin()
    Spot {
      x: half_width + (half_width + beach) * squareness * angle.cos(),
      y: half_height + (half_height + beach) * squareness * angle.sin(),
    }.text()
  })

  "M {points.join(" L ")} z"
}

pub view Water(reserves: [Reserve]) {
  <path class="sea" d={coast}/>
  <path class="shallows" d={coast} stroke-width="90"/>
  <path class="shallows" d={coast} stroke-width="40"/>
  for reserve in reserves key reserve.name {
    <g class="reserve" transform="translate({reserve.x} {reserve.y})">
      <circle r={reserve.radius}/>
      <text>{reserve.name}</text>
      <text y="18" class="rule">"no anchoring"</text>
    </g>
  }
  <path class="land" d={land}/>
  <g class="scale" transform="translate(50 {harbor_height - 26})">
    <path d="M0-5v5h100v-5"/>
    <text x="50" y="-7">"100 m"</text>
  </g>
}
