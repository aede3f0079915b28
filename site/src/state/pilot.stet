// The harbor pilot knows a plan that works, and gives it away one mooring at a time.
import ../rules/advice { next_to_mark }
import ./planner

// Each is a harbor's index and a raft's.
var revealed = Set<(Size, Size)>()

live differences = List
  .filled_by(planner.moorings.size, raft => Size(raft))
  .filter(raft => planner.moorings[raft] != planner.harbor.pilots_plan[raft])

// A mark leaves the chart once its advice has been taken.
pub live marks = @differences.filter(raft => @revealed.has((planner.harbor_index, raft)))

live next_mark = next_to_mark(planner.harbor, planner.moorings, @marks)
pub live has_advice = @next_mark is not none

pub fn ask() {
  raft = @next_mark else return
  @revealed.add((planner.harbor_index, raft))
  planner.select(raft)
}
