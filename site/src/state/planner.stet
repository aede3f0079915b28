// The harbor that's being planned, the plan, and what comes of it. Plans are saved in the browser.
import storage
import extra/undo
import ../rules/drift { Chain, Mooring }
import ../rules/harbors { harbors }
import ../rules/lawful_plan { LawfulPlan }
import ../rules/outcome { Outcome }
import ../rules/plan { anchored_near }
import ../rules/progress { Progress }
import ../rules/verdict { are_all_content }

var history = undo.History<LawfulPlan>.new()

live store = storage.slot("moorings", Progress(), on.outside_change: @history.clear())

// This is only read from storage as the page opens, so that two tabs can be in different harbors.
var chosen_harbor: Size = harbors.find_where(it => it.id == @store.value.last_harbor) else 0

// The plan as it is partway through a gesture, which will either keep it or discard it.
var draft: LawfulPlan? = none

var picked: Size? = none

live kept = @store.value.plan_for(@chosen_harbor)

// The harbor and the moorings on show are both read from this, so they always go together.
pub live in_use = @draft else @kept

pub live harbor_index = @in_use.harbor_index
pub live harbor = harbors[@harbor_index]
pub live moorings = @in_use.moorings

// The raft that the player is working on, which starts as the first that they can move.
pub live selected: Size = @picked else @harbor.districts.find_where(it => not it.is_fixed) else 0

pub live forecast = Outcome.of(@harbor, @moorings)
pub live is_solved = are_all_content(@forecast.journeys)
pub live records = @store.value.records
pub live can_undo = @history.can_undo()
pub live can_redo = @history.can_redo()

pub fn open_harbor(index: Size) {
  @chosen_harbor = index
  @draft = none
  @picked = none
  @history.clear()
  @store.change(progress => progress.last_harbor = harbors[index].id)
}

pub fn select(raft: Size) { @picked = raft }

pub fn try_chain(raft: Size, chain: Chain) {
  try_mooring(raft, Mooring { ..@moorings[raft], chain })
}

pub fn try_anchor(raft: Size, x: Int, y: Int) {
  try_mooring(raft, anchored_near(@harbor, @moorings, raft, x, y))
}

fn try_mooring(raft: Size, mooring: Mooring) {
  @picked = raft
  if @in_use.with_mooring(raft, mooring) is some(changed) { @draft = changed }
}

pub fn keep_draft() { adopt(@draft.take() else return) }

pub fn discard_draft() { @draft = none }

pub fn start_over() { adopt(LawfulPlan.starting(@harbor_index)) }

pub fn step_back() {
  var current = copy @kept
  if @history.undo(edit current) { save(current) }
}

pub fn step_forward() {
  var current = copy @kept
  if @history.redo(edit current) { save(current) }
}

// Changes the whole plan, as one step that can be undone.
pub fn adopt(chosen: LawfulPlan) {
  if chosen == @kept { return }
  @history.record(@kept)
  save(chosen)
}

fn save(chosen: LawfulPlan) {
  @draft = none
  @store.change(progress => progress.keep(chosen))
}
