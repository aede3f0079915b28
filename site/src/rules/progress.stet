// What's kept between visits: each harbor's plan, and the least chain that has solved it.
import json { Json }
import ./harbors { harbors }
import ./lawful_plan { LawfulPlan }
import ./outcome { Outcome }
import ./plan { Plan, chain_used, obeys_bylaws }
import ./verdict { are_all_content }

// The maps go by a harbor's id. Stored text may have been written by hand, so a plan is checked
// again as it's taken out.
pub type Progress {
  pub last_harbor: Text = "",
  plans: Map<Text, Plan> = Map(),
  pub readonly records: Map<Text, Int> = Map(),
}
  // Every new record was earned, and none is lost or made worse.
  claim every method {
    every id, length in @records {
      (old @records).get(id) == length or can_be_solved_with(id, length)
    }
  }
  claim every method {
    every id, length in old @records { @records.get(id) is some(now) and now <= length }
  }

pub Progress is Json

pub spec fn can_be_solved_with(id: Str, length: Int) -> Bool {
  any plan: LawfulPlan {
    plan.harbor().id == id and solves(plan) and length == plan.moorings.sum(it => Int(it.chain))
  }
}

pub fn solves(plan: LawfulPlan) -> Bool {
  are_all_content(Outcome.of(plan.harbor(), plan.moorings).journeys)
}

pub fn Progress.new() -> Progress {
  claim result.records.is_empty()

  Progress {}
}

// A harbor has its starting plan until a lawful one has been kept.
pub fn Progress.plan_for(self, harbor_index: Size) -> LawfulPlan {
  spec harbor = harbors[harbor_index]
  claim if @plans.get(harbor.id) is some(kept) and obeys_bylaws(harbor, kept) {
    result.harbor_index == harbor_index and result.moorings == kept
  } else {
    result == LawfulPlan.starting(harbor_index)
  }

  moorings = @plans.get(harbors[harbor_index].id) else return LawfulPlan.starting(harbor_index)
  LawfulPlan.of(harbor_index, moorings) else LawfulPlan.starting(harbor_index)
}

pub fn Progress.keep(edit self, plan: LawfulPlan) {
  spec own = plan.harbor().id
  claim @plans.get(own) == plan.moorings
  claim if are_all_content(Outcome.of(plan.harbor(), plan.moorings).journeys) {
    used = plan.moorings.sum(it => Int(it.chain))
    @records.get(own) is some(best) and best == min(used, (old @records).get(own) else used)
  } else {
    @records.get(own) == (old @records).get(own)
  }

  claim every other: Text {
    other == own
      or (@plans.get(other) == (old @plans).get(other)
        and @records.get(other) == (old @records).get(other))
  }

  (id, length) = (plan.harbor().id, chain_used(plan.moorings))
  @plans[id] = plan.moorings
  if solves(plan) { @records[id] = min(length, @records.get(id) else length) }
}
