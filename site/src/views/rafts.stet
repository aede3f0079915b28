// The rafts, with their buildings and their names.
import ../rules/harbor { District }
import ./buildings { Building }
import ./scene { Spot }

fn planks(radius: Int) -> Text {
  var path = ""
  for y in 9 - radius..radius by 9 {
    half = (radius * radius - y * y).isqrt()
    path.add("M {-half} {y} H {half} ")
  }

  path
}

pub view Deck(district: District, spot: Spot, is_selected: Bool, ...g) {
  live plate_width = 10 + 7 * district.name.size

  <g
    class="raft"
    class.chosen={is_selected}
    class.fixed={district.is_fixed}
    transform="translate({spot.text()})"
    ...
  >
    <circle class="shadow" cy="5" r={district.radius + 2}/>
    <circle class="deck" r={district.radius}/>
    <path class="planks" d={planks(district.radius)}/>
    <g transform="translate(0 13)"><Building kind={district.kind}/></g>
    <rect class="plate" x={-@plate_width / 2} y="17" width={@plate_width} height="18" rx="4"/>
    <text y="30.5" textLength={@plate_width - 10} lengthAdjust="spacingAndGlyphs">
      {district.name}
    </text>
  </g>
}
