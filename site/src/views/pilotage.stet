// Asking the pilot, and what comes after a harbor is solved.
import icons { Icon }
import ../rules/harbors { harbors }
import ../rules/plan { chain_used }
import ../state/grip
import ../state/pilot
import ../state/planner
import ./harbor_tabs { sail_to }

pub view NextStep() {
  if not planner.is_solved {
    <button
      disabled={not pilot.has_advice}
      data-tip="Marks a mooring on the chart"
      on.click={pilot.ask()}
    >
      <Icon name={icons.compass}/>
      "Ask the pilot"
    </button>
  } else if planner.harbor_index + 1 < harbors.size {
    <button class="onward" on.click={sail_to(planner.harbor_index + 1)}>
      "Next harbor"
      <Icon name={icons.arrow_right}/>
    </button>
  }
}

fn go_back_to_best() {
  grip.give_up()
  planner.go_back_to_best()
}

pub view Par() {
  best = planner.bests[planner.harbor_index] else return
  (used, par) = (best.length, chain_used(planner.harbor.pilots_plan))
  comparison = if used < par { "beats" } else if used == par { "matches" } else { "is more than" }

  <div class="row">
    <p class="par">
      "Your best, {used.with_commas()} m of chain, {comparison} the pilot's {par.with_commas()} m."
    </p>
    if best.plan is not none {
      <button disabled={planner.is_at_best} on.click={go_back_to_best()}>
        <Icon name={icons.trophy}/>
        "Back to my best"
      </button>
    }
  </div>
}
