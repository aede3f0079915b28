// The player's plan, and the bylaws on where an anchor may go.
import ./drift { Mooring, harbor_height, harbor_width }
import ./harbor { Harbor }

// These are in meters. Without the spacing, the whole city could be lashed together for good.
pub const anchor_spacing = 180
pub const shore_margin = 60
pub const grid = 10
pub const chain_step = 5

// A mooring for each of a harbor's districts, in the same order.
pub type Plan = List<Mooring>

pub fn starting_plan(harbor: Harbor) -> Plan { harbor.districts.map(district => district.start) }

pub fn chain_used(plan: [Mooring]) -> Int { plan.sum(mooring => Int(mooring.chain)) }

// A plan that comes from a link or from storage has to pass this.
pub fn is_lawful(harbor: Harbor, plan: [Mooring]) -> Bool {
  // This comes first so that no distance below is large enough to overflow.
  if plan.size != harbor.districts.size or not plan.all(it => is_offshore(it.x, it.y)) {
    return false
  }

  plan.size.all_below(raft => {
    (district, mooring) = (harbor.districts[raft], plan[raft])
    if district.is_fixed { return mooring == district.start }
    may_anchor(harbor, plan, raft, mooring.x, mooring.y)
  })
}

// The raft's mooring, with its anchor at the lawful spot that's nearest to the one asked for.
pub fn anchored_near(harbor: Harbor, plan: [Mooring], raft: Size, x: Int, y: Int) -> Mooring {
  claim result.chain == plan[raft].chain
  claim result == plan[raft] or may_anchor(harbor, plan, raft, result.x, result.y)

  var best = plan[raft]
  for spot_y in shore_margin..=harbor_height - shore_margin by grid {
    for spot_x in shore_margin..=harbor_width - shore_margin by grid {
      is_nearer = square(spot_x - x, spot_y - y) < square(best.x - x, best.y - y)
      if is_nearer and may_anchor(harbor, plan, raft, spot_x, spot_y) {
        best = Mooring { ..best, x: spot_x, y: spot_y }
      }
    }
  }

  best
}

fn may_anchor(harbor: Harbor, plan: [Mooring], raft: Int, x: Int, y: Int) -> Bool {
  is_offshore(x, y)
    and harbor.reserves.all(it => square(it.x - x, it.y - y) >= it.radius * it.radius)
    and plan.size.all_below(other => {
      other == raft
        or square(plan[other].x - x, plan[other].y - y) >= anchor_spacing * anchor_spacing
    })
}

fn is_offshore(x: Int, y: Int) -> Bool {
  shore_margin <= x <= harbor_width - shore_margin
    and shore_margin <= y <= harbor_height - shore_margin
}

// The square of a distance.
fn square(across: Int, down: Int) -> Int { across * across + down * down }
