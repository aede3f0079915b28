// The pilot's marks on the chart.
import ../rules/advice { in_the_way }
import ../state/pilot
import ../state/planner
import ../state/screen
import ./room { Patch, find_room }

const crosshairs = "M-26 0h16M10 0h16M0-26v16M0 10v16"
const cross = "M-9-9l18 18M9-9l-18 18"

// These are in meters, before they're magnified. Each line is fitted to its width, so that it needs
// the same room in any font.
const sign_radius = 26
const letter_width = 8
const line_height = 20
const padding = 3

live magnification = if screen.is_narrow { 1.8 } else { 1.0 }

fn magnified(meters: Int) -> Int { (F64(meters) * @magnification).ceil().to_int_clamped() }

// `warning` has a text for each line, and none if the spot is free.
pub data Mark { key raft: Size, advice: Text, warning: List<Text>, sign: Patch, words: Patch }

pub fn signs() -> List<Patch> { pilot.marks.map(raft => sign_of(raft)) }

pub fn marks_clear_of(take taken: List<Patch>) -> List<Mark> {
  var found = List<Mark>()
  for raft in pilot.marks {
    advice = "{planner.harbor.districts[raft].name}, {planner.harbor.pilots_plan[raft].chain} m"
    (sign, warning) = (sign_of(raft), warning_of(raft))
    letters = max(advice.size, warning.map(line => line.size).max() else 0)
    half_width = magnified(letters * letter_width / 2 + padding)
    half_height = magnified((1 + warning.size) * line_height / 2 + padding)
    words = find_room(Patch { ..sign, half_width, half_height }, taken)
    taken.push(words)
    found.push(Mark { raft, advice, warning, sign, words })
  }

  found
}

fn sign_of(raft: Size) -> Patch {
  spot = planner.harbor.pilots_plan[raft]
  Patch.around(spot.x, spot.y, magnified(sign_radius))
}

fn warning_of(raft: Size) -> List<Text> {
  others = in_the_way(planner.harbor, planner.moorings, raft)
  if others.is_empty() { return [] }
  var pieces: List<Text> = ["In the way:"]
  for other in others {
    name = planner.harbor.districts[other].name
    pieces.push(if other == others.last() { name } else { "{name}," })
  }

  pieces.chunks(2).map(pair => pair.join(" "))
}

pub view PilotsMarks(marks: [Mark]) {
  for mark in marks {
    (sign, words) = (mark.sign, mark.words)
    is_blocked = not mark.warning.is_empty()
    <g class="mark" class.blocked={is_blocked} transform="translate({sign.x} {sign.y})">
      <path class="leader" d={words.leader_from(sign)}/>
      <g transform="scale({@magnification})">
        <circle r="19"/>
        <path d={if is_blocked { cross } else { crosshairs }}/>
      </g>
      <g
        class="words"
        transform="translate({words.x - sign.x} {words.y - sign.y}) scale({@magnification})"
      >
        for row, line in [mark.advice] + mark.warning key row {
          <text
            class.caution={row > 0}
            y={(2 * row - mark.warning.size) * line_height / 2}
            textLength={line.size * letter_width}
            lengthAdjust="spacingAndGlyphs"
          >
            {line}
          </text>
        }
      </g>
    </g>
  }
}
