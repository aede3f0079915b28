// The player's plan, and the bylaws on where an anchor may go.
import ./drift { Mooring, harbor_height, harbor_width }
import ./harbor { Harbor }

// These are in meters. Without the spacing, the whole city could be lashed together for good.
pub const anchor_spacing = 180
pub const shore_margin = 60
pub const grid = 10
pub const chain_step = 5

// A mooring for each of a harbor's districts, in the same order.
pub type Plan = List<Mooring>

pub fn starting_plan(harbor: Harbor) -> Plan { harbor.districts.map(district => district.start) }

pub fn chain_used(plan: [Mooring]) -> Int { plan.sum(mooring => Int(mooring.chain)) }

// The bylaws, with their distances written out so that a slip in the code isn't repeated here.
pub spec fn obeys_bylaws(harbor: Harbor, plan: [Mooring]) -> Bool {
  plan.size == harbor.districts.size and every raft in 0..plan.size {
    (district, mooring) = (harbor.districts[raft], plan[raft])
    is_off_the_shore(mooring.x, mooring.y)
      and mooring.x % 10 == 0
      and mooring.y % 10 == 0
      and mooring.chain % 5 == 0
      and has_room(harbor, plan, raft, mooring.x, mooring.y)
      and (not district.is_fixed or mooring == district.start)
  }
}

pub spec fn is_off_the_shore(x: Int, y: Int) -> Bool { 60 <= x <= 1040 and 60 <= y <= 560 }

// This spot is outside every reserve, and at least 180 m from every other raft's anchor.
pub spec fn has_room(harbor: Harbor, plan: [Mooring], raft: Int, x: Int, y: Int) -> Bool {
  (every reserve in harbor.reserves { spans(reserve.x - x, reserve.y - y, reserve.radius) })
    and every other in 0..plan.size {
      other == raft or spans(plan[other].x - x, plan[other].y - y, 180)
    }
}

pub spec fn spans(across: Int, down: Int, least: Int) -> Bool {
  across * across + down * down >= least * least
}

// A plan that comes from a link or from storage has to pass this.
pub fn is_lawful(harbor: Harbor, plan: [Mooring]) -> Bool {
  claim result == obeys_bylaws(harbor, plan)

  // This comes first so that no distance below is large enough to overflow.
  if plan.size != harbor.districts.size or not plan.all(it => is_offshore(it.x, it.y)) {
    return false
  }

  plan.size.all_below(raft => {
    (district, mooring) = (harbor.districts[raft], plan[raft])
    if district.is_fixed and mooring != district.start { return false }
    mooring.chain % chain_step == 0 and may_anchor(harbor, plan, raft, mooring.x, mooring.y)
  })
}

// The raft's mooring, with its anchor at the lawful spot that's nearest to the one asked for.
pub fn anchored_near(harbor: Harbor, plan: [Mooring], raft: Size, x: Int, y: Int) -> Mooring {
  claim result.chain == plan[raft].chain
  claim result == plan[raft] or may_anchor(harbor, plan, raft, result.x, result.y)
  claim if obeys_bylaws(harbor, plan) and not harbor.districts[raft].is_fixed {
    obeys_bylaws(harbor, plan.with_item_at(raft, result))
  }

  // A lawful spot on the grid is never refused.
  spec is_granted =
    x % 10 == 0 and y % 10 == 0 and is_off_the_shore(x, y) and has_room(harbor, plan, raft, x, y)
  claim if is_granted { result.x == x and result.y == y }

  var best = plan[raft]
  for row in 0..harbor_height / grid {
    for column in 0..harbor_width / grid {
      invariant if is_granted and (y < row * grid or (y == row * grid and x < column * grid)) {
        best.x == x and best.y == y
      }

      (spot_x, spot_y) = (column * grid, row * grid)
      is_nearer = square(spot_x - x, spot_y - y) < square(best.x - x, best.y - y)
      if is_nearer and may_anchor(harbor, plan, raft, spot_x, spot_y) {
        best = Mooring { ..best, x: spot_x, y: spot_y }
      }
    }
  }

  best
}

pub table Heading | across: Int | down: Int {
  north           | 0           | -1
  east            | 1           | 0
  south           | 0           | 1
  west            | -1          | 0
}

// The raft's mooring, with its anchor at the next lawful spot in this direction, if there is one.
pub fn nudged(harbor: Harbor, plan: [Mooring], raft: Size, heading: Heading) -> Mooring {
  spec from = plan[raft]
  claim result.chain == from.chain
  claim result == from or may_anchor(harbor, plan, raft, result.x, result.y)

  // Whatever is in the way, the anchor moves toward each free spot ahead, and never passes one.
  claim every steps in 1..110 {
    (x, y) = (from.x + 10 * steps * heading.across, from.y + 10 * steps * heading.down)
    if obeys_bylaws(harbor, plan)
        and is_off_the_shore(x, y)
        and has_room(harbor, plan, raft, x, y) {
      result != from
        and min(from.x, x) <= result.x <= max(from.x, x)
        and min(from.y, y) <= result.y <= max(from.y, y)
    }
  }

  mooring = plan[raft]
  for step in 1..harbor_width / grid {
    (x, y) = (mooring.x + grid * step * heading.across, mooring.y + grid * step * heading.down)
    if may_anchor(harbor, plan, raft, x, y) { return Mooring { ..mooring, x, y } }
  }

  mooring
}

fn may_anchor(harbor: Harbor, plan: [Mooring], raft: Int, x: Int, y: Int) -> Bool {
  is_offshore(x, y)
    and x % grid == 0
    and y % grid == 0
    and harbor.reserves.all(it => square(it.x - x, it.y - y) >= it.radius * it.radius)
    and plan.size.all_below(other => other == raft or not is_too_near(plan[other], x, y))
}

// This mooring's anchor keeps any other from being dropped on that spot.
pub fn is_too_near(mooring: Mooring, x: Int, y: Int) -> Bool {
  square(mooring.x - x, mooring.y - y) < anchor_spacing * anchor_spacing
}

fn is_offshore(x: Int, y: Int) -> Bool {
  shore_margin <= x <= harbor_width - shore_margin
    and shore_margin <= y <= harbor_height - shore_margin
}

// The square of a distance.
fn square(across: Int, down: Int) -> Int { across * across + down * down }
