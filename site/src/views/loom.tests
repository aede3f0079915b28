import ../rules/harbors { harbors }
import ../rules/outcome { Outcome }
import ../rules/sample_plans { Spread, sample_plan }

// A name of seven letters is 49 wide, and needs 3 more on each side. Tick t is at x = 122 + 2t.
fn starts_on(bars: [(Size, Size)]) -> List<Int> {
  row_name_places(7, bars.map(((from, until)) => Meeting { pair: (0, 1), from, until }))
    .map(it => it.x)
}

test "a name goes in its bar if it fits, or else after it, or else before it" {
  expect starts_on([(0, 28)]) == [125] and starts_on([(0, 27)]) == [179]
  expect starts_on([(570, 576)]) == [1210]
  expect starts_on([(100, 105), (110, 115)]) == [270, 355]
}

test "bars that are close together share a name" {
  expect starts_on([(0, 5), (6, 10), (20, 24)]) == [173]
  expect starts_on([(0, 5), (6, 60)]) == [137]
  expect starts_on([(530, 535), (570, 576)]) == [1195]
}

test "a long stretch with no room has a name laid over it now and then" {
  bars = List.filled_by(29, i => (Size(20 * i), Size(20 * i + 10)))
  expect starts_on(bars) == [445, 805, 1165]
}

test "under any plan, a row that has a meeting has a name on it" (
  choice: u8,
  spread: Spread,
  seed: u64,
) {
  harbor = harbors[choice % harbors.size]
  meetings = Outcome.of(harbor, sample_plan(harbor, spread, seed)).logbook.meetings()
  for meeting in meetings {
    row = meetings.filter(other => other.pair == meeting.pair)
    for raft in [meeting.pair.0, meeting.pair.1] {
      expect not row_name_places(harbor.districts[raft].name.size, row).is_empty()
    }
  }
}

// With six residents, raft r's lane runs from y = 24 + 39r to the next.
test "a meeting's patches stop short of their lanes' edges, and its tie joins them" {
  loom = Loom { rafts: 4, residents: 6 }
  expect loom.stripe(1) == Stripe { y: 66.0, height: 33.0 }
  expect loom.stripe(3, index: 2, count: 3) == Stripe { y: 166.0, height: 11.0 }
  expect loom.tie(Meeting { pair: (1, 3), from: 63, until: 76 }) == "M 261 99 V 144"
}
