// The pilot's marks on the chart.
import ./placing { mark_letter_width, mark_line_height }

const crosshairs = "M-26 0h16M10 0h16M0-26v16M0 10v16"
const cross = "M-9-9l18 18M9-9l-18 18"

pub view PilotsMarks() {
  for mark in placing.marks {
    (sign, words) = (mark.sign, mark.words)
    is_blocked = not mark.warning.is_empty()
    <g class="mark" class.blocked={is_blocked} transform="translate({sign.x} {sign.y})">
      <path class="leader" d={words.leader_from(sign)}/>
      <g transform="scale({placing.mark_scale})">
        <circle r="19"/>
        <path d={if is_blocked { cross } else { crosshairs }}/>
      </g>
      <g
        class="words"
        transform="translate({words.x - sign.x} {words.y - sign.y}) scale({placing.mark_scale})"
      >
        for row, line in [mark.advice] + mark.warning key row {
          <text
            class.caution={row > 0}
            y={(2 * row - mark.warning.size) * mark_line_height / 2}
            textLength={line.size * mark_letter_width}
            lengthAdjust="spacingAndGlyphs"
          >
            {line}
          </text>
        }
      </g>
    </g>
  }
}
