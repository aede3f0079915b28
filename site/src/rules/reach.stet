// For a trip that has from the tick `start` to the tick `due`: how soon it could be on each raft,
// and how late it could be there and still arrive.
import ./logbook { Logbook }
import ./route { can_reach }

part proofs/reach

// The first tick at which someone who sets out from `from` could be on each raft. It's after `due`
// for a raft that's out of reach.
pub fn first_chances(logbook: Logbook, from: Size, start: Size, due: Int) -> List<Int> {
  require from < logbook.raft_count and start <= due <= logbook.touching.size
  claim result.size == logbook.raft_count
  claim every raft in 0..logbook.raft_count {
    start <= result[raft] and every tick in start..=due {
      can_reach(logbook, from, start, raft, tick) == (result[raft] <= tick)
    }
  }

  var first = List.filled(logbook.raft_count, due + 1)
  first[from] = start
  for tick in start..due {
    invariant first.size == logbook.raft_count and every raft in 0..first.size {
      (start <= first[raft] <= tick or first[raft] == due + 1) and every past in start..=tick {
        can_reach(logbook, from, start, raft, past) == (first[raft] <= past)
      }
    }

    spec before = first
    for at, (a, b) in logbook.touching[tick] {
      invariant first.size == before.size and every raft in 0..first.size {
        is_boarded = any it in logbook.touching[tick][..at] {
          (it.0 == raft and before[it.1] <= tick) or (it.1 == raft and before[it.0] <= tick)
        }

        first[raft] == if before[raft] > tick and is_boarded { tick + 1 } else { before[raft] }
      }

      if first[a] <= tick < first[b] { first[b] = tick + 1 }
      if first[b] <= tick < first[a] { first[a] = tick + 1 }
    }
  }

  first
}

// The last tick at which someone on each raft could still be on `goal` by `due`. It's before
// `start` for a raft that has no way there.
pub fn last_chances(logbook: Logbook, goal: Size, start: Size, due: Int) -> List<Int> {
  require goal < logbook.raft_count and start <= due <= logbook.touching.size
  claim result.size == logbook.raft_count
  claim every raft in 0..logbook.raft_count {
    result[raft] <= due and every tick in start..=due {
      can_reach(logbook, raft, tick, goal, due) == (tick <= result[raft])
    }
  }

  var last = List.filled(logbook.raft_count, start - 1)
  last[goal] = due
  for tick in reverse start..due {
    invariant last.size == logbook.raft_count and every raft in 0..last.size {
      (tick <= last[raft] <= due or last[raft] == start - 1) and every later in tick..=due {
        can_reach(logbook, raft, later, goal, due) == (later <= last[raft])
      }
    }

    prove every raft: Size { begins_with_a_step(logbook, raft, tick, goal, due) } by {
      first_step(logbook, raft, tick, goal, due)
    }

    spec before = last
    for at, (a, b) in logbook.touching[tick] {
      invariant last.size == before.size and every raft in 0..last.size {
        leads_on = any it in logbook.touching[tick][..at] {
          (it.0 == raft and before[it.1] > tick) or (it.1 == raft and before[it.0] > tick)
        }

        last[raft] == if before[raft] < tick and leads_on { tick } else { before[raft] }
      }

      if last[b] < tick < last[a] { last[b] = tick }
      if last[a] < tick < last[b] { last[a] = tick }
    }
  }

  last
}
