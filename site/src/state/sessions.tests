// Sessions in the first harbor, checked against a plain model of what's on show, what's
// saved and what can be undone. A plan is known by Kipper Row's chain.
import random
import test_tabs { BrowserTab, css, open_tab, role }
import ../views/readings { link_warning }
import ../views/setups { link_with_chain }

with test_tabs

const slider = "Chain of Kipper Row"
const back = "Back to my best"
const other_chains = 170

table Length | meters: Int | solves: Bool {
  starting   | 200         | false
  short      | 120         | false
  enough     | 260         | true
  ample      | 280         | true
}

type Step =
  | measure(Length)
  | open_link(Length)
  | start_over
  | back_to_best
  | undo
  | redo
  | reload
  | glance_at_the_gut
  | other_tab_measures(Length)
  | other_tab_goes_back_to_best
  | other_tab_works_in_the_gut(Length)

fn draw_steps(seed: u64) -> List<Step> {
  var rng = random.new(seed), steps = List<Step>()
  for _ in 0..25 {
    length = Length.all[rng.below(Length.all.size)]

    // Changes and Undo come up most often, so that a history builds up.
    choices: List<Step> = [
      :measure(length), :measure(length), :undo, :undo, :redo, :open_link(length), :start_over,
      :reload, :glance_at_the_gut, :other_tab_measures(length), :other_tab_works_in_the_gut(length),
      :back_to_best, :back_to_best, :other_tab_goes_back_to_best,
    ]
    steps.push(choices[rng.below(choices.size)])
  }

  steps
}

data Stage { shown: Length = :starting, saved: Length = :starting }

data Model {
  now: Stage = Stage {},
  past: List<Stage> = [],
  future: List<Stage> = [],
  best: Length? = none,
}

fn Model.change_to(edit self, length: Length) {
  if length != @now.shown { @make_own(length) }
}

fn Model.is_at_best(self) -> Bool { @best == @now.shown and @best == @now.saved }

fn Model.make_own(edit self, length: Length) {
  @past.push(@now)
  @future.clear()
  @now = Stage { shown: length, saved: length }
  @score(length)
}

fn Model.score(edit self, length: Length) {
  if length.solves and length.meters <= (@best else length).meters { @best = length }
}

fn Model.reopen(edit self) {
  @now.shown = @now.saved
  @past.clear()
  @future.clear()
}

fn Model.look_at(edit self, length: Length) {
  @reopen()
  if length != @now.saved { @past.push(@now) }
  @now.shown = length
}

// Undo mustn't erase the other tab's work, but it still leads back from a shared plan.
fn Model.hear_of(edit self, length: Length) {
  if length == @now.saved { return }
  shown = if @now.shown == @now.saved { length } else { @now.shown }
  @now.saved = length
  @score(length)
  @look_at(shown)
}

fn take_step(step: Step, tab: BrowserTab, other: BrowserTab, edit model: Model) {
  match step {
    :measure(length) => {
      tab.type(slider, "{length.meters}")
      model.change_to(length)
    }
    :open_link(length) => {
      tab.visit(link_with_chain(length.meters))
      model.look_at(length)
    }
    :start_over => {
      tab.click("Start over")
      model.change_to(:starting)
    }
    :back_to_best => if model.best is some(best) and not model.is_at_best() {
      tab.click(back)
      model.make_own(best)
    }
    :undo => {
      tab.press("ctrl+z")
      if model.past.pop() is some(stage) { model.future.push(replace(edit model.now, stage)) }
    }
    :redo => {
      tab.press("ctrl+shift+z")
      if model.future.pop() is some(stage) { model.past.push(replace(edit model.now, stage)) }
    }
    :reload => {
      tab.reload()
      model.reopen()
    }
    :glance_at_the_gut => {
      tab.click(role(:tab, "The Gut"))
      tab.click(css("[role=tab]", text: "Herring Sound"))
      model.reopen()
    }
    :other_tab_measures(length) => {
      other.type(slider, "{length.meters}")
      model.hear_of(length)
    }
    :other_tab_goes_back_to_best => if model.best is some(best) and best != model.now.saved {
      other.click(back)
      model.hear_of(best)
    }
    :other_tab_works_in_the_gut(length) => {
      other.click(css("[role=tab]", text: "The Gut"))
      other.type("Chain of Old Tub", "{length.meters}")
      other.click(css("[role=tab]", text: "Herring Sound"))
    }
  }
}

fn check_session(steps: [Step]) {
  // The second tab shows what's saved.
  (tab, other) = (open_tab("/"), open_tab("/"))
  var model = Model {}
  for step in steps {
    take_step(step, tab, other, edit model)
    expect tab.value(slider) == "{model.now.shown.meters}"
    expect other.value(slider) == "{model.now.saved.meters}"
    expect tab.is_visible(link_warning) == (model.now.shown != model.now.saved)
    expect not other.is_visible(link_warning)
    expect tab.is_disabled("Undo") == model.past.is_empty()
    expect tab.is_disabled("Redo") == model.future.is_empty()
    if model.best is some(best) {
      expect tab.has_text(css(".par"), "Your best, {best.meters + other_chains} m of chain")
      expect tab.is_disabled(back) == model.is_at_best()
      expect other.is_disabled(back) == (best == model.now.saved)
    } else {
      expect tab.count(css(".par")) == 0 and not tab.is_visible(back)
    }
  }
}

test "the plan, the best and Undo are as the model has them, all through a session" {
  set_time_limit(120s)
  check_session(draw_steps(u64(each(0..8))))
}

test "a shared plan can be compared with one's own, changed, and given up again" {
  check_session([
    :measure(:short), :open_link(:enough), :undo, :redo, :measure(:ample), :undo, :reload,
  ])
}

test "a shared plan stays on show while one's own is changed in another tab" {
  check_session([
    :open_link(:enough), :other_tab_measures(:short), :undo, :redo, :other_tab_measures(:enough),
  ])
}

test "the best can be had back from under any link, even one to that same plan" {
  (own, linked) = (each(Length.short, Length.ample), each(Length.enough, Length.ample))
  check_session([
    :measure(:ample),
    :measure(own),
    :open_link(linked),
    :back_to_best,
    :undo,
    :redo,
    :reload,
  ])
}
