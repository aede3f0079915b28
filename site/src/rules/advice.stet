// Which mooring the pilot gives away next, and whose anchors are in its way.
import ./drift { Mooring }
import ./harbor { Harbor }
import ./plan { anchored_near, has_room, is_too_near, obeys_bylaws, spans }

// The raft's anchor may be dropped where the pilot would have it.
pub spec fn is_free(harbor: Harbor, plan: [Mooring], raft: Int) -> Bool {
  has_room(harbor, plan, raft, harbor.pilots_plan[raft].x, harbor.pilots_plan[raft].y)
}

// The raft isn't marked, and isn't moored as the pilot would have it.
pub spec fn needs_advice(harbor: Harbor, plan: [Mooring], marked: [Size], raft: Size) -> Bool {
  raft < plan.size and not marked.has(raft) and plan[raft] != harbor.pilots_plan[raft]
}

// The first raft that needs advice and can follow it now, or failing that, the first that needs it.
pub fn next_to_mark(harbor: Harbor, plan: [Mooring], marked: [Size]) -> Size? {
  require plan.size == harbor.pilots_plan.size
  claim if result is some(chosen) { needs_advice(harbor, plan, marked, chosen) }
  claim every raft: Size {
    if obeys_bylaws(harbor, harbor.pilots_plan) and needs_advice(harbor, plan, marked, raft) {
      result is some(chosen)
        and if is_free(harbor, plan, raft) == is_free(harbor, plan, chosen) {
          chosen <= raft
        } else {
          is_free(harbor, plan, chosen)
        }
    }
  }

  is_waiting = List.filled_by(
    plan.size,
    raft => not marked.has(raft) and plan[raft] != harbor.pilots_plan[raft],
  )
  for raft in 0..plan.size {
    if is_waiting[raft] and in_the_way(harbor, plan, raft).is_empty() { return raft }
  }

  is_waiting.find(true)
}

// The other rafts whose anchors are too near the pilot's spot for this one, in the list's order.
pub fn in_the_way(harbor: Harbor, plan: [Mooring], raft: Size) -> List<Size> {
  spec mark = harbor.pilots_plan[raft]
  claim every later in 1..result.size { result[later - 1] < result[later] }
  claim every other: Size {
    result.has(other)
      == (other < plan.size
        and other != raft
        and not spans(plan[other].x - mark.x, plan[other].y - mark.y, 180))
  }

  claim if obeys_bylaws(harbor, harbor.pilots_plan) {
    result.is_empty() == is_free(harbor, plan, raft)
  }

  spot = harbor.pilots_plan[raft]
  var others = List<Size>()
  for other, mooring in plan {
    if other != raft and is_too_near(mooring, spot.x, spot.y) { others.push(other) }
  }

  others
}

// The harm, in a player's terms: a mark has no warning exactly when its anchor, dropped on it,
// lands on it.
pub proof fn a_mark_can_be_believed(harbor: Harbor, plan: [Mooring], raft: Size) {
  require obeys_bylaws(harbor, plan) and obeys_bylaws(harbor, harbor.pilots_plan)
  require raft < plan.size

  spec mark = harbor.pilots_plan[raft]
  claim if in_the_way(harbor, plan, raft) returns others
      and anchored_near(harbor, plan, raft, mark.x, mark.y) returns landed {
    others.is_empty() == (landed.x == mark.x and landed.y == mark.y)
  }
}
