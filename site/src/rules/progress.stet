// What's kept between visits: each harbor's plan, and its best.
import json { Json, RawJson }
import ./best { Best, SavedBest, solves }
import ./harbors { harbors }
import ./lawful_plan { LawfulPlan }
import ./outcome { Outcome }
import ./verdict { are_all_content }
import ./plan { Plan, chain_used, obeys_bylaws }

// The maps go by a harbor's id. Stored text may have been written by hand, so a plan is checked
// again as it's taken out.
pub type Progress {
  pub readonly last_harbor: Text = "",
  plans: Map<Text, Plan> = Map(),

  // The bests' lengths, which are all that an earlier version of the page reads or saves of them.
  records: Map<Text, Int> = Map(),

  // These are decoded one at a time, so that a damaged one takes nothing else with it.
  best_plans: Map<Text, RawJson> = Map(),
}
  // Every new best has the plan that earned it, and none is lost or made worse.
  claim every method {
    every index in 0..harbors.size {
      if (old self).best(index) returns was and @best(index) returns now {
        now == was
          or (now is some(it) and it.plan is not none and it.length <= (was else it).length)
      }
    }
  }

pub Progress is Json

pub fn Progress.new() -> Progress {
  claim every index in 0..harbors.size { result.best(index) is none }

  Progress {}
}

pub fn Progress.visit(edit self, harbor_index: Size) { @last_harbor = harbors[harbor_index].id }

// A harbor has its starting plan until a lawful one has been kept.
pub fn Progress.plan_for(self, harbor_index: Size) -> LawfulPlan {
  spec harbor = harbors[harbor_index]
  claim if @plans.get(harbor.id) is some(kept) and obeys_bylaws(harbor, kept) {
    result.harbor_index == harbor_index and result.moorings == kept
  } else {
    result == LawfulPlan.starting(harbor_index)
  }

  moorings = @plans.get(harbors[harbor_index].id) else return LawfulPlan.starting(harbor_index)
  LawfulPlan.of(harbor_index, moorings) else LawfulPlan.starting(harbor_index)
}

pub fn Progress.saved_best(self, harbor_index: Size) -> SavedBest {
  id = harbors[harbor_index].id
  SavedBest { harbor_index, length: @records.get(id), plan: @best_plans.get(id) }
}

fn Progress.best(self, harbor_index: Size) -> Best? { @saved_best(harbor_index).checked() }

pub fn Progress.keep(edit self, plan: LawfulPlan) {
  spec own = plan.harbor().id
  spec used = plan.moorings.sum(it => Int(it.chain))
  spec was = (old self).best(plan.harbor_index)
  claim @plans.get(own) == plan.moorings

  // A tie only displaces a best that has no plan.
  spec is_better = if was is some(it) {
    used < it.length or (used == it.length and it.plan is none)
  }

  claim if @best(plan.harbor_index) returns now {
    if are_all_content(Outcome.of(plan.harbor(), plan.moorings).journeys) and is_better {
      now?.plan == plan
    } else {
      now == was
    }
  }

  claim every other: Text {
    other == own
      or (@plans.get(other) == (old @plans).get(other)
        and @records.get(other) == (old @records).get(other)
        and @best_plans.get(other) == (old @best_plans).get(other))
  }

  (id, length) = (plan.harbor().id, chain_used(plan.moorings))
  if solves(plan) and takes_over(length, @best(plan.harbor_index)) {
    @records[id] = length
    @best_plans[id] = json.encode_raw(plan.moorings)
  }

  @plans[id] = plan.moorings
}

fn takes_over(length: Int, standing: Best?) -> Bool {
  best = standing else return true
  if best.plan is none { length <= best.length } else { length < best.length }
}
