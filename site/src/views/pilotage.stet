// The pilot's advice, and what comes after a harbor is solved.
import icons { Icon }
import ../rules/harbors { harbors }
import ../rules/plan { chain_used }
import ../state/pilot
import ../state/planner
import ./harbor_tabs { sail_to }

pub view PilotsMarks() {
  for raft in pilot.marks {
    mooring = planner.harbor.pilots_plan[raft]
    <g class="mark" transform="translate({mooring.x} {mooring.y})">
      <circle r="19"/>
      <path d="M-26 0h16M10 0h16M0-26v16M0 10v16"/>
      <text y="45">"{planner.harbor.districts[raft].name}, {mooring.chain} m"</text>
    </g>
  }
}

pub view NextStep() {
  if not planner.is_solved {
    <button
      disabled={not pilot.has_advice}
      data-tip="Marks a mooring on the chart"
      on.click={pilot.ask()}
    >
      <Icon name={icons.compass}/>
      "Ask the pilot"
    </button>
  } else if planner.harbor_index + 1 < harbors.size {
    <button class="onward" on.click={sail_to(planner.harbor_index + 1)}>
      "Next harbor"
      <Icon name={icons.arrow_right}/>
    </button>
  }
}

pub view Par() {
  best = planner.records.get(planner.harbor.id) else return
  par = chain_used(planner.harbor.pilots_plan)
  comparison = if best < par { "beats" } else if best == par { "matches" } else { "is more than" }

  <p class="par">
    "Your best, {best.with_commas()} m of chain, {comparison} the pilot's {par.with_commas()} m."
  </p>
}
