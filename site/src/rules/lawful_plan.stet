// A plan together with its harbor. The page holds only these, so no edit, Undo, link or reload can
// leave it with a plan that breaks the bylaws.
import ./drift { Mooring }
import ./harbor { Harbor }
import ./harbors { harbors }
import ./plan { Plan, is_lawful, obeys_bylaws, starting_plan }

pub type LawfulPlan { pub readonly harbor_index: Size, pub readonly moorings: Plan }
  claim @harbor_index < harbors.size and obeys_bylaws(harbors[@harbor_index], @moorings)

// The build works these out, so it fails if a harbor starts out unlawful.
const starting_plans = List.filled_by(harbors.size, index => {
  LawfulPlan.of(index, starting_plan(harbors[index])) else panic("a starting plan is unlawful")
})

pub fn LawfulPlan.of(harbor_index: Size, moorings: [Mooring]) -> LawfulPlan? {
  require harbor_index < harbors.size
  claim (result is not none) == obeys_bylaws(harbors[harbor_index], moorings)
  claim if result is some(it) { it.harbor_index == harbor_index and it.moorings == moorings }

  if not is_lawful(harbors[harbor_index], moorings) { return none }
  LawfulPlan { harbor_index, moorings }
}

pub fn LawfulPlan.starting(harbor_index: Size) -> LawfulPlan { starting_plans[harbor_index] }

pub fn LawfulPlan.harbor(self) -> read Harbor { harbors[@harbor_index] }

// Returns none if the change would break a bylaw.
pub fn LawfulPlan.with_mooring(self, raft: Size, mooring: Mooring) -> LawfulPlan? {
  spec wanted = @moorings.with_item_at(raft, mooring)
  claim (result is not none) == obeys_bylaws(@harbor(), wanted)
  claim if result is some(it) { it.harbor_index == @harbor_index and it.moorings == wanted }

  var changed = copy @moorings
  changed[raft] = mooring
  LawfulPlan.of(@harbor_index, changed)
}
