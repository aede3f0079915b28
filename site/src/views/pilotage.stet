// The pilot's advice, and what comes after a harbor is solved.
import icons { Icon }
import ../rules/advice { in_the_way }
import ../rules/harbors { harbors }
import ../rules/plan { chain_used }
import ../state/grip
import ../state/pilot
import ../state/planner
import ./harbor_tabs { sail_to }

const crosshairs = "M-26 0h16M10 0h16M0-26v16M0 10v16"
const cross = "M-9-9l18 18M9-9l-18 18"

// The lines that name the rafts in the way of this one's mark. A free spot has none.
fn warning(raft: Size) -> List<Text> {
  others = in_the_way(planner.harbor, planner.moorings, raft)
  var pieces = List<Text>()
  for i, other in others {
    if i == 0 { pieces.push("In the way:") }
    name = planner.harbor.districts[other].name
    pieces.push(if i + 1 < others.size { "{name}," } else { name })
  }

  pieces.chunks(2).map(pair => pair.join(" "))
}

pub view PilotsMarks() {
  for raft in pilot.marks {
    mooring = planner.harbor.pilots_plan[raft]
    lines = warning(raft)
    <g
      class="mark"
      class.blocked={not lines.is_empty()}
      transform="translate({mooring.x} {mooring.y})"
    >
      <circle r="19"/>
      <path d={if lines.is_empty() { crosshairs } else { cross }}/>
      <text y="45">"{planner.harbor.districts[raft].name}, {mooring.chain} m"</text>
      for row, line in lines key row { <text class="caution" y={66 + 21 * row}>{line}</text> }
    </g>
  }
}

pub view NextStep() {
  if not planner.is_solved {
    <button
      disabled={not pilot.has_advice}
      data-tip="Marks a mooring on the chart"
      on.click={pilot.ask()}
    >
      <Icon name={icons.compass}/>
      "Ask the pilot"
    </button>
  } else if planner.harbor_index + 1 < harbors.size {
    <button class="onward" on.click={sail_to(planner.harbor_index + 1)}>
      "Next harbor"
      <Icon name={icons.arrow_right}/>
    </button>
  }
}

fn go_back_to_best() {
  grip.cancel()
  planner.go_back_to_best()
}

pub view Par() {
  best = planner.bests[planner.harbor_index] else return
  (used, par) = (best.length, chain_used(planner.harbor.pilots_plan))
  comparison = if used < par { "beats" } else if used == par { "matches" } else { "is more than" }

  <div class="row">
    <p class="par">
      "Your best, {used.with_commas()} m of chain, {comparison} the pilot's {par.with_commas()} m."
    </p>
    if best.plan is not none {
      <button disabled={planner.is_at_best} on.click={go_back_to_best()}>
        <Icon name={icons.trophy}/>
        "Back to my best"
      </button>
    }
  </div>
}
