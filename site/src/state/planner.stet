// The harbor that's being planned, the plan, and what comes of it.
import ../rules/drift { Chain, Mooring }
import ../rules/harbors { harbors }
import ../rules/outcome { Outcome }
import ../rules/plan { Plan, anchored_near, is_lawful, starting_plan }
import ../rules/verdict { are_all_content }

pub live harbor = harbors[0]

var kept = starting_plan(@harbor)

// The plan as it is partway through a gesture, which will either keep it or discard it.
var draft: Plan? = none

// The raft that the player is working on.
pub var selected: Size = 0

pub live moorings = @draft else @kept
pub live forecast = Outcome.of(@harbor, @moorings)
pub live is_solved = are_all_content(@forecast.journeys)

pub fn select(raft: Size) { @selected = raft }

pub fn try_chain(raft: Size, chain: Chain) {
  try_mooring(raft, Mooring { ..@moorings[raft], chain })
}

pub fn try_anchor(raft: Size, x: Int, y: Int) {
  try_mooring(raft, anchored_near(@harbor, @moorings, raft, x, y))
}

fn try_mooring(raft: Size, mooring: Mooring) {
  var changed = copy @moorings
  changed[raft] = mooring
  @selected = raft
  if is_lawful(@harbor, changed) { @draft = changed }
}

pub fn keep_draft() { @kept = @draft.take() else return }

pub fn discard_draft() { @draft = none }
