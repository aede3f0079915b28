// What one more touch would do for a trip.
part of near_miss

// A way to `middle`, and one on from there, make a way.
proof fn ways_join_up(
  logbook: Logbook,
  from: Size,
  start: Int,
  middle: Size,
  tick: Int,
  goal: Size,
  due: Int,
) {
  require start <= tick <= due and can_reach(logbook, from, start, middle, tick)
  decreases due - tick
  claim if can_reach(logbook, middle, tick, goal, due) {
    can_reach(logbook, from, start, goal, due)
  }

  if tick < due {
    prove every via: Size {
      if can_reach(logbook, middle, tick, via, due - 1) {
        can_reach(logbook, from, start, via, due - 1)
      }
    } by {
      ways_join_up(logbook, from, start, middle, tick, via, due - 1)
    }
  }
}

// A way over the amended logbook was there already, or crosses the new touch in one direction.
spec fn can_reach_with(
  logbook: Logbook,
  tick: Int,
  a: Size,
  b: Size,
  from: Size,
  start: Int,
  goal: Size,
  due: Int,
) -> Bool {
  forth = can_reach(logbook, from, start, a, tick) and can_reach(logbook, b, tick + 1, goal, due)
  back = can_reach(logbook, from, start, b, tick) and can_reach(logbook, a, tick + 1, goal, due)
  can_reach(logbook, from, start, goal, due) or (start <= tick < due and (forth or back))
}

proof fn one_more_touch(
  amended: Logbook,
  logbook: Logbook,
  tick: Int,
  a: Size,
  b: Size,
  from: Size,
  start: Int,
  goal: Size,
  due: Int,
) {
  require adds_touch(amended, logbook, tick, a, b)
  decreases max(0, due - start)
  claim can_reach(amended, from, start, goal, due)
    == can_reach_with(logbook, tick, a, b, from, start, goal, due)

  if start < due {
    prove every via: Size {
      can_reach(amended, from, start, via, due - 1)
        == can_reach_with(logbook, tick, a, b, from, start, via, due - 1)
    } by {
      one_more_touch(amended, logbook, tick, a, b, from, start, via, due - 1)
    }
  }
}

proof fn gaps_go_both_ways(outcome: Outcome, tick: Size, a: Size, b: Size) {
  claim gap_at(outcome, tick, a, b) == gap_at(outcome, tick, b, a)
}
