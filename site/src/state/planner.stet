// The harbor that's being planned, the plan, and what comes of it. Plans are saved in the browser.
import json { Json }
import storage
import extra/undo
import ../rules/drift { Chain, Mooring }
import ../rules/harbors { harbors }
import ../rules/outcome { Outcome }
import ../rules/plan { Plan, anchored_near, chain_used, is_lawful, starting_plan }
import ../rules/verdict { are_all_content }

// The maps go by a harbor's id. A record is the least chain that has solved its harbor.
data Saved {
  last_harbor: Text = "",
  plans: Map<Text, Plan> = Map(),
  records: Map<Text, Int> = Map(),
}

Saved is Json

var history = undo.History<Plan>.new()

live store = storage.slot("moorings", Saved {}, on.outside_change: @history.clear())

// This is only read from storage as the page opens, so that two tabs can be in different harbors.
pub var harbor_index: Size = harbors.find_where(it => it.id == @store.value.last_harbor) else 0

// The plan as it is partway through a gesture, which will either keep it or discard it.
var draft: Plan? = none

var picked: Size? = none

pub live harbor = harbors[@harbor_index]

// The raft that the player is working on, which starts as the first that they can move.
pub live selected: Size = @picked else @harbor.districts.find_where(it => not it.is_fixed) else 0

live kept = match @store.value.plans.get(@harbor.id) {
  some(saved) if is_lawful(@harbor, saved) => saved
  else => starting_plan(@harbor)
}

pub live moorings = @draft else @kept
pub live forecast = Outcome.of(@harbor, @moorings)
pub live is_solved = are_all_content(@forecast.journeys)
pub live records = @store.value.records
pub live can_undo = @history.can_undo()
pub live can_redo = @history.can_redo()

pub fn open_harbor(index: Size) {
  @harbor_index = index
  @draft = none
  @picked = none
  @history.clear()
  @store.change(saved => saved.last_harbor = harbors[index].id)
}

pub fn select(raft: Size) { @picked = raft }

pub fn try_chain(raft: Size, chain: Chain) {
  try_mooring(raft, Mooring { ..@moorings[raft], chain })
}

pub fn try_anchor(raft: Size, x: Int, y: Int) {
  try_mooring(raft, anchored_near(@harbor, @moorings, raft, x, y))
}

fn try_mooring(raft: Size, mooring: Mooring) {
  var changed = copy @moorings
  changed[raft] = mooring
  @picked = raft
  if is_lawful(@harbor, changed) { @draft = changed }
}

pub fn keep_draft() { adopt(@draft.take() else return) }

pub fn discard_draft() { @draft = none }

pub fn start_over() { adopt(starting_plan(@harbor)) }

pub fn step_back() {
  var current = copy @kept
  if @history.undo(edit current) { save(current) }
}

pub fn step_forward() {
  var current = copy @kept
  if @history.redo(edit current) { save(current) }
}

// Changes the whole plan, as one step that can be undone.
pub fn adopt(chosen: Plan) {
  if chosen == @kept { return }
  @history.record(@kept)
  save(chosen)
}

fn save(chosen: Plan) {
  @draft = none
  id = copy @harbor.id
  does_solve = are_all_content(Outcome.of(@harbor, chosen).journeys)
  @store.change(saved => {
    saved.plans[id] = chosen
    if does_solve {
      saved.records[id] = min(chain_used(chosen), saved.records.get(id) else Int.max_value())
    }
  })
}
