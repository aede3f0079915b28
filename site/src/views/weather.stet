// What changes on the chart with the hour: the light, the ripples and the tide's dial.
import ../rules/clock { hour_of }
import ../rules/drift { harbor_height, harbor_width }
import ../rules/tide { Tide }
import ./scene { Spot }
import ./water { chart_height, chart_width, margin }

// This is 0 by day and 1 by night. Dawn is from four to six, and dusk from eight to ten.
pub fn darkness(time: F64) -> F64 { (((hour_of(time) - 13.0).abs() - 7.0) / 2.0).clamp(0.0, 1.0) }

expect [0.0, 12.0, 108.0, 204.0, 240.0].map(darkness) == [1.0, 0.5, 0.0, 0.5, 1.0]

pub view Nightfall(time: F64) {
  <rect
    class="night"
    x={-margin}
    y={-margin}
    width={chart_width}
    height={chart_height}
    opacity={0.62 * darkness(time)}
  />
}

// Small arrowheads that point downstream, and are carried round in a circle as the tide turns.
fn ripples(tide: Tide, time: F64) -> Text {
  angle = tide.bearing(time).to_radians()
  (east, south) = (angle.sin(), -angle.cos())
  swing = if tide.is_clockwise { 130.0 } else { -130.0 }
  var path = ""
  for i in 0..70 {
    // These two steps scatter points evenly, with no rows to be seen.
    x = (F64(i) * 830.4 + swing * south).floor_mod(F64(harbor_width))
    y = (F64(i) * 353.3 - swing * east).floor_mod(F64(harbor_height))
    left = Spot { x: x + 7.0 * south, y: y - 7.0 * east }
    tip = Spot { x: x + 9.0 * east, y: y + 9.0 * south }
    right = Spot { x: x - 7.0 * south, y: y + 7.0 * east }
    path.add("M {left.text()} Q {tip.text()} {right.text()} ")
  }

  path
}

pub view Current(tide: Tide, time: F64) {
  <path class="ripples" d={ripples(tide, time)}/>
  <g class="dial" transform="translate({harbor_width - 62} 62)">
    <circle r="30"/>
    <path class="points" d="M0-30v6M0 30v-6M-30 0h6M30 0h-6"/>
    <path
      class="needle"
      d="M0-23l10 17h-7v26h-6v-26h-7z"
      transform="rotate({tide.bearing(time).to_fixed(1)})"
    />
    <text y="50">
      if tide.is_clockwise { "tide ↻" } else { "tide ↺" }
    </text>
  </g>
}
