// The harbor that's being planned, the plan, and what comes of it.
import ../rules/harbors { harbors }
import ../rules/outcome { Outcome }
import ../rules/plan { starting_plan }

pub live harbor = harbors[0]
pub live moorings = starting_plan(@harbor)
pub live forecast = Outcome.of(@harbor, @moorings)
