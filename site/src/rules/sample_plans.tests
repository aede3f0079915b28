// Lawful plans of every kind that a player might make, for other tests to try.
import random
import ./drift { Mooring }
import ./harbor { Harbor }
import ./harbors { harbors }
import ./plan { Plan, anchored_near, is_lawful, starting_plan }

// Rafts meet often near the pilot's plan, and players begin near the starting one. A scattered plan
// has its anchors anywhere. A huddled one packs them as tightly as the bylaws allow, often against
// the shore.
pub type Spread = near_pilots | near_start | scattered | huddled

pub fn sample_plan(harbor: Harbor, spread: Spread, seed: u64) -> Plan {
  match spread {
    :near_pilots => shaken(harbor, harbor.pilots_plan, seed)
    :near_start => shaken(harbor, starting_plan(harbor), seed)
    :scattered => scattered(harbor, seed)
    :huddled => huddled(harbor, seed)
  }
}

fn shaken(harbor: Harbor, take moorings: Plan, seed: u64) -> Plan {
  var rng = random.new(seed)
  for raft, district in harbor.districts {
    if district.is_fixed { continue }
    (x, y) = (moorings[raft].x + rng.below(81) - 40, moorings[raft].y + rng.below(81) - 40)
    moorings[raft] = anchored_near(harbor, moorings, raft, x, y)
    moorings[raft].chain = (moorings[raft].chain + 5 * rng.below(17) - 40).clamp(20, 300)
  }

  moorings
}

fn scattered(harbor: Harbor, seed: u64) -> Plan {
  var rng = random.new(seed), moorings = starting_plan(harbor)
  for _ in 0..400 {
    var changed = copy moorings
    raft = rng.below(moorings.size)
    changed[raft] = Mooring {
      x: 10 * rng.below(110),
      y: 10 * rng.below(62),
      chain: 20 + 5 * rng.below(57),
    }

    if is_lawful(harbor, changed) { moorings = changed }
  }

  moorings
}

fn huddled(harbor: Harbor, seed: u64) -> Plan {
  var rng = random.new(seed), moorings = starting_plan(harbor)
  (x, y) = (rng.below(1100), rng.below(620))
  for raft, district in harbor.districts {
    if district.is_fixed { continue }
    moorings[raft] = anchored_near(harbor, moorings, raft, x, y)
    moorings[raft].chain = [20, 90, 180, 300][rng.below(4)]
  }

  moorings
}

test "every sample is lawful" (spread: Spread, seed: u64) {
  for harbor in harbors { expect is_lawful(harbor, sample_plan(harbor, spread, seed)) }
}

test "scattered plans take each raft that can move to both ends of its harbor" {
  harbor = harbors[each(0..harbors.size)]
  plans = List.filled_by(30, seed => scattered(harbor, u64(seed)))
  for raft, district in harbor.districts {
    if district.is_fixed { continue }
    expect plans.any(it => it[raft].x < 300) and plans.any(it => it[raft].x > 800)
  }
}
