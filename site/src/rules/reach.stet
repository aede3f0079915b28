// For a trip that has from the tick `start` to the tick `due`: how soon it could be on each raft,
// and how late it could be there and still arrive.
import ./logbook { Logbook }
import ./route { can_reach }

// The first tick at which someone who sets out from `from` could be on each raft. It's after `due`
// for a raft that's out of reach.
pub fn first_chances(logbook: Logbook, from: Size, start: Size, due: Int) -> List<Int> {
  require from < logbook.raft_count and start <= due <= logbook.touching.size
  claim result.size == logbook.raft_count
  claim every raft in 0..logbook.raft_count {
    start <= result[raft] and every tick in start..=due {
      can_reach(logbook, from, start, raft, tick) == (result[raft] <= tick)
    }
  }

  var first = List.filled(logbook.raft_count, due + 1)
  first[from] = start
  for tick in start..due {
    for (a, b) in logbook.touching[tick] {
      if first[a] <= tick < first[b] { first[b] = tick + 1 }
      if first[b] <= tick < first[a] { first[a] = tick + 1 }
    }
  }

  first
}

// The last tick at which someone on each raft could still be on `goal` by `due`. It's before
// `start` for a raft that has no way there.
pub fn last_chances(logbook: Logbook, goal: Size, start: Size, due: Int) -> List<Int> {
  require goal < logbook.raft_count and start <= due <= logbook.touching.size
  claim result.size == logbook.raft_count
  claim every raft in 0..logbook.raft_count {
    result[raft] <= due and every tick in start..=due {
      can_reach(logbook, raft, tick, goal, due) == (tick <= result[raft])
    }
  }

  var last = List.filled(logbook.raft_count, start - 1)
  last[goal] = due
  for tick in reverse start..due {
    for (a, b) in logbook.touching[tick] {
      if last[b] < tick < last[a] { last[b] = tick }
      if last[a] < tick < last[b] { last[a] = tick }
    }
  }

  last
}
