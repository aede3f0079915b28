// The harbor that's being planned, the plan, and what comes of it. Plans are saved in the browser.
import storage
import extra/undo
import ../rules/drift { Chain, Mooring }
import ../rules/harbors { harbors }
import ../rules/lawful_plan { LawfulPlan }
import ../rules/near_miss { fates_of }
import ../rules/outcome { Outcome }
import ../rules/plan { Heading, anchored_near, nudged }
import ../rules/progress { Progress }
import ../rules/verdict { are_all_content }

// What Undo goes back to: the player's own plan, and any shared one that was on show over it.
data Stage { kept: LawfulPlan, shared: LawfulPlan? = none }

var history = undo.History<Stage>.new()

// The player's own plan as this tab's latest step left it. The history is good while that's saved.
var last_kept: LawfulPlan? = none

live store = storage.slot("moorings", Progress(), on.outside_change: hear_other_tab())

// This is only read from storage as the page opens, so that two tabs can be in different harbors.
var chosen_harbor: Size = harbors.find_where(it => it.id == @store.value.last_harbor) else 0

// A plan from a link. It's only looked at, and isn't saved or scored until the player changes it.
var shared: LawfulPlan? = none

// Whether this harbor was opened with one, which Undo or Redo may then bring back.
pub var has_had_shared = false

// The plan as it is partway through a gesture, which will either keep it or discard it.
var draft: LawfulPlan? = none

var picked: Size? = none

live kept = @store.value.plan_for(@chosen_harbor)
live stage = Stage { kept: @kept, shared: @shared }
live settled = @shared else @kept

// The harbor and the moorings on show are both read from this, so they always go together.
pub live in_use = @draft else @settled

pub live harbor_index = @in_use.harbor_index
pub live harbor = harbors[@harbor_index]
pub live moorings = @in_use.moorings

// The raft that the player is working on, which starts as the first that they can move.
pub live selected: Size = @picked else @harbor.districts.find_where(it => not it.is_fixed) else 0

pub live forecast = Outcome.of(@harbor, @moorings)
pub live fates = fates_of(@forecast)
pub live is_solved = are_all_content(@forecast.journeys)
pub live is_shared = @shared is not none
pub live has_draft = @draft is not none
pub live can_undo = @history.can_undo()
pub live can_redo = @history.can_redo()

// Checking a best takes a run of the tides. In two steps, that's only done when one has changed.
live saved_bests = List.filled_by(harbors.size, index => @store.value.saved_best(index))
pub live bests = @saved_bests.map(saved => saved.checked())

live best_plan = @bests[@harbor_index]?.plan
pub live is_at_best = @shared is none and @draft is none and @best_plan == @kept

pub fn open_harbor(index: Size) {
  @chosen_harbor = index
  @shared = none
  @has_had_shared = false
  @draft = none
  @picked = none
  @history.clear()
  @store.change(progress => progress.visit(index))
}

pub fn open_shared(plan: LawfulPlan) {
  open_harbor(plan.harbor_index)
  show_shared(plan)
}

fn show_shared(plan: LawfulPlan) {
  if plan == @kept { return }
  @history.record(@stage)
  @last_kept = @kept
  @shared = plan
  @has_had_shared = true
}

// If another tab has changed this harbor's plan, undoing an earlier step would erase its work.
fn hear_other_tab() {
  if @last_kept == @kept { return }
  @history.clear()
  if @shared.take() is some(plan) { show_shared(plan) }
}

pub fn select(raft: Size) { @picked = raft }

pub fn try_chain(raft: Size, chain: Chain) {
  try_mooring(raft, Mooring { ..@moorings[raft], chain })
}

pub fn try_anchor(raft: Size, x: Int, y: Int) {
  try_mooring(raft, anchored_near(@harbor, @moorings, raft, x, y))
}

pub fn try_nudge(raft: Size, heading: Heading) {
  try_mooring(raft, nudged(@harbor, @moorings, raft, heading))
}

fn try_mooring(raft: Size, mooring: Mooring) {
  @picked = raft
  changed = @in_use.with_mooring(raft, mooring) else return

  // A slider that's let go where it began sends no change event, so nothing would end its draft.
  @draft = if changed == @settled { none } else { changed }
}

pub fn keep_draft() { adopt(@draft.take() else return) }

pub fn discard_draft() { @draft = none }

pub fn start_over() { adopt(LawfulPlan.starting(@harbor_index)) }

pub fn go_back_to_best() {
  discard_draft()
  if @best_plan is some(plan) and not @is_at_best { make_own(plan) }
}

pub fn step_back() {
  var current = copy @stage
  if @history.undo(edit current) { move_to(current) }
}

pub fn step_forward() {
  var current = copy @stage
  if @history.redo(edit current) { move_to(current) }
}

fn adopt(chosen: LawfulPlan) {
  if chosen != @settled { make_own(chosen) }
}

// Changes the whole plan, as one step that can be undone.
fn make_own(chosen: LawfulPlan) {
  @history.record(@stage)
  move_to(Stage { kept: chosen })
}

fn move_to(next: Stage) {
  @draft = none
  @shared = next.shared
  @last_kept = next.kept
  @store.change(progress => progress.keep(next.kept))
}
