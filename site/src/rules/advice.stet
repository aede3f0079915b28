// Which mooring the pilot gives away next.
import ./drift { Mooring }
import ./harbor { Harbor }
import ./plan { has_room, obeys_bylaws }

// The raft's anchor may be dropped where the pilot would have it.
pub spec fn is_free(harbor: Harbor, plan: [Mooring], raft: Int) -> Bool {
  has_room(harbor, plan, raft, harbor.pilots_plan[raft].x, harbor.pilots_plan[raft].y)
}

// The raft isn't marked, and isn't moored as the pilot would have it.
pub spec fn needs_advice(harbor: Harbor, plan: [Mooring], marked: [Size], raft: Size) -> Bool {
  raft < plan.size and not marked.has(raft) and plan[raft] != harbor.pilots_plan[raft]
}

// The first raft that needs advice and can follow it now, or failing that, the first that needs it.
pub fn next_to_mark(harbor: Harbor, plan: [Mooring], marked: [Size]) -> Size? {
  require plan.size == harbor.pilots_plan.size
  claim if result is some(chosen) { needs_advice(harbor, plan, marked, chosen) }
  claim every raft: Size {
    if obeys_bylaws(harbor, harbor.pilots_plan) and needs_advice(harbor, plan, marked, raft) {
      result is some(chosen) and if is_free(harbor, plan, raft) == is_free(harbor, plan, chosen) {
        chosen <= raft
      } else {
        is_free(harbor, plan, chosen)
      }
    }
  }

  List
    .filled_by(plan.size, raft => Size(raft))
    .first_where(raft => not marked.has(raft) and plan[raft] != harbor.pilots_plan[raft])
}
