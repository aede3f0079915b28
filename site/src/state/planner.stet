// The harbor that's being planned, the plan, and what comes of it.
//
// There are up to three plans, in layers, and each hides those below it:
//
//     draft    The plan partway through a gesture, which will either keep it or discard it.
//     linked   A plan from a link. It's only looked at, and is neither saved nor scored.
//     own      The player's own plan, which is saved in the browser. There's always one.
//
// `in_use` is the topmost, and `settled` is the topmost but for the draft. A step makes some plan
// the player's own, and clears the layers above it.
import storage
import extra/undo
import ../rules/drift { Chain, Mooring }
import ../rules/harbors { harbors }
import ../rules/lawful_plan { LawfulPlan }
import ../rules/near_miss { fates_of }
import ../rules/outcome { Outcome }
import ../rules/plan { Heading, anchored_near, nudged }
import ../rules/progress { Progress }
import ../rules/verdict { are_all_content }

// What Undo goes back to: the two lower layers.
data Stage { own: LawfulPlan, linked: LawfulPlan? = none }

live store = storage.slot("moorings", Progress(), on.outside_change: hear_other_tab())

// This is only read from storage as the page opens, so that two tabs can be in different harbors.
var chosen_harbor: Size = harbors.find_where(it => it.id == @store.value.last_harbor) else 0

live own = @store.value.plan_for(@chosen_harbor)
var linked: LawfulPlan? = none
var draft: LawfulPlan? = none

live stage = Stage { own: @own, linked: @linked }
live settled = @linked else @own

// The harbor and the moorings on show are both read from this, so they always go together.
pub live in_use = @draft else @settled

var history = undo.History<Stage>.new()

// The history is only good while `own` is still this. If it isn't, another tab has changed it.
var own_at_last_step: LawfulPlan? = none

// Whether this harbor was opened with a linked plan, which Undo or Redo may then bring back.
pub var was_opened_by_link = false

var picked: Size? = none

pub live harbor_index = @in_use.harbor_index
pub live harbor = harbors[@harbor_index]
pub live moorings = @in_use.moorings

// The raft that the player is working on, which starts as the first that they can move.
pub live selected: Size = @picked else @harbor.districts.find_where(it => not it.is_fixed) else 0

pub live forecast = Outcome.of(@harbor, @moorings)
pub live fates = fates_of(@forecast)
pub live is_solved = are_all_content(@forecast.journeys)
pub live shows_linked = @linked is not none
pub live has_draft = @draft is not none
pub live can_undo = @history.can_undo()
pub live can_redo = @history.can_redo()

// Checking a best takes a run of the tides. In two steps, that's only done when one has changed.
live saved_bests = List.filled_by(harbors.size, index => @store.value.saved_best(index))
pub live bests = @saved_bests.map(saved => saved.checked())

live best_plan = @bests[@harbor_index]?.plan
pub live is_at_best = @linked is none and @draft is none and @best_plan == @own

pub fn open_harbor(index: Size) {
  @chosen_harbor = index
  @linked = none
  @was_opened_by_link = false
  @draft = none
  @picked = none
  @history.clear()
  @store.change(progress => progress.visit(index))
}

pub fn open_linked(plan: LawfulPlan) {
  open_harbor(plan.harbor_index)
  show_linked(plan)
}

fn show_linked(plan: LawfulPlan) {
  if plan == @own { return }
  @history.record(@stage)
  @own_at_last_step = @own
  @linked = plan
  @was_opened_by_link = true
}

// If another tab has changed this harbor's plan, undoing an earlier step would erase its work.
fn hear_other_tab() {
  if @own_at_last_step == @own { return }
  @history.clear()
  if @linked.take() is some(plan) { show_linked(plan) }
}

pub fn select(raft: Size) { @picked = raft }

pub fn try_chain(raft: Size, chain: Chain) {
  try_mooring(raft, Mooring { ..@moorings[raft], chain })
}

pub fn try_anchor(raft: Size, x: Int, y: Int) {
  try_mooring(raft, anchored_near(@harbor, @moorings, raft, x, y))
}

pub fn try_nudge(raft: Size, heading: Heading) {
  try_mooring(raft, nudged(@harbor, @moorings, raft, heading))
}

fn try_mooring(raft: Size, mooring: Mooring) {
  @picked = raft
  changed = @in_use.with_mooring(raft, mooring) else return

  // A slider that's let go where it began sends no change event, so nothing would end its draft.
  @draft = if changed == @settled { none } else { changed }
}

pub fn keep_draft() { take_step_if_changed(@draft.take() else return) }

pub fn discard_draft() { @draft = none }

pub fn start_over() { take_step_if_changed(LawfulPlan.starting(@harbor_index)) }

// It's a step even if a link's plan is the same as the best, since the best then becomes one's own.
pub fn go_back_to_best() {
  if @best_plan is some(plan) and not @is_at_best { take_step(plan) }
}

pub fn step_back() {
  var current = copy @stage
  if @history.undo(edit current) { show_and_save(current) }
}

pub fn step_forward() {
  var current = copy @stage
  if @history.redo(edit current) { show_and_save(current) }
}

fn take_step_if_changed(chosen: LawfulPlan) {
  if chosen != @settled { take_step(chosen) }
}

// Makes this plan the player's own, as one step that can be undone.
fn take_step(chosen: LawfulPlan) {
  @history.record(@stage)
  show_and_save(Stage { own: chosen })
}

// This leaves the history alone, so Undo and Redo use it too.
fn show_and_save(next: Stage) {
  @draft = none
  @linked = next.linked
  @own_at_last_step = next.own
  @store.change(progress => progress.keep(next.own))
}
