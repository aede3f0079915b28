// The least chain that has solved a harbor, and the plan that did it.
import json { RawJson }
import ./lawful_plan { LawfulPlan }
import ./outcome { Outcome }
import ./plan { Plan, chain_used }
import ./verdict { are_all_content }

// A best that was saved before plans were kept has none.
pub type Best { pub readonly length: Int, pub readonly plan: LawfulPlan? }
  claim if @plan is some(plan) {
    are_all_content(Outcome.of(plan.harbor(), plan.moorings).journeys)
      and @length == plan.moorings.sum(it => Int(it.chain))
  }

pub fn solves(plan: LawfulPlan) -> Bool {
  are_all_content(Outcome.of(plan.harbor(), plan.moorings).journeys)
}

// A harbor's best as storage has it, where it may have been written by hand.
pub data SavedBest { harbor_index: Size, length: Int?, plan: RawJson? }

// If there's a plan, it alone decides. A length with no plan is taken on trust.
pub fn SavedBest.checked(self) -> Best? {
  claim if @plan is none { result?.length == @length and result?.plan is none }
  claim if @plan is some(saved) {
    (result is none or result?.plan is not none) and every plan: LawfulPlan {
      is_saved =
        plan.harbor_index == @harbor_index and json.try_decode<Plan>(saved.text()) == plan.moorings
      (result?.plan == plan) == (is_saved and solves(plan))
    }
  }

  saved = @plan else return Best { length: try @length, plan: none }
  plan = try LawfulPlan.of(@harbor_index, try json.try_decode<Plan>(saved.text()))
  if solves(plan) { Best { length: chain_used(plan.moorings), plan } } else { none }
}
