// The symbols that the threads and their legend share.

pub view Line(d: Str) { <path class="line" d={d}/> }

pub view Stay(from: Int, to: Int, y: Int) { <path class="stay" d="M {from} {y} H {to}"/> }

pub view Ring(x: Int, y: Int) { <circle class="late" cx={x} cy={y} r="4"/> }

pub view Flag(x: Int, y: Int) { <path class="due" d="M {x} {y} h 5 l -5 7 l -5 -7 z"/> }

pub view Cross(x: Int, y: Int) {
  <path class="missed" d="M {x - 4} {y - 4} l 8 8 m 0 -8 l -8 8"/>
}

pub view Moon(x: Int, y: Int) {
  <path class="moon" d="M {x} {y - 8} a 8 8 0 1 0 8 8 a 5.7 5.7 0 0 1 -8 -8 z"/>
}

// A real crossing is a solid, slanting line, so this is a dotted, upright one between diamonds.
pub view Shortfall(x: Int, from: Int, to: Int) {
  <g class="shortfall">
    <path class="backing" d="M {x} {from} V {to}"/>
    <path class="dots" d="M {x} {from} V {to}"/>
    for y in [from, to] { <path d="M {x} {y - 4} l 4 4 l -4 4 l -4 -4 z"/> }
  </g>
}
