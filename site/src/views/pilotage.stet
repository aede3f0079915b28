// Asking the pilot, and what comes after a harbor is solved.
import icons { Icon }
import ../rules/harbors { harbors }
import ../state/pilot
import ../state/planner
import ./harbor_tabs { sail_to }

pub view NextStep() {
  if not planner.is_solved {
    <button
      disabled={not pilot.has_advice}
      data-tip="Marks a mooring on the chart"
      on.click={pilot.ask()}
    >
      <Icon name={icons.compass}/>
      "Ask the pilot"
    </button>
  } else if planner.harbor_index + 1 < harbors.size {
    <button class="onward" on.click={sail_to(planner.harbor_index + 1)}>
      "Next harbor"
      <Icon name={icons.arrow_right}/>
    </button>
  }
}
