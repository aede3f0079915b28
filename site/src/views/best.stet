// The player's best in this harbor: how it compares with the pilot's plan, and the way back to it.
import icons { Icon }
import ../rules/plan { chain_used }
import ../state/grip
import ../state/planner

fn go_back_to_best() {
  grip.give_up()
  planner.go_back_to_best()
}

pub view BestAndWayBack() {
  best = planner.bests[planner.harbor_index] else return
  (used, par) = (best.length, chain_used(planner.harbor.pilots_plan))
  comparison = if used < par { "beats" } else if used == par { "matches" } else { "is more than" }

  <div class="row">
    <p class="par">
      "Your best, {used.with_commas()} m of chain, {comparison} the pilot's {par.with_commas()} m."
    </p>
    if best.plan is not none {
      <button disabled={planner.is_at_best} on.click={go_back_to_best()}>
        <Icon name={icons.trophy}/>
        "Back to my best"
      </button>
    }
  </div>
}
