// `can_reach` is defined by a way's last step. A search that goes backward needs its first.
part of reach

spec fn begins_with_a_step(logbook: Logbook, from: Size, start: Int, goal: Size, due: Int) -> Bool {
  can_reach(logbook, from, start, goal, due)
    == (can_reach(logbook, from, start + 1, goal, due) or any next: Size {
      logbook.joins(start, from, next) and can_reach(logbook, next, start + 1, goal, due)
    })
}

proof fn first_step(logbook: Logbook, from: Size, start: Int, goal: Size, due: Int) {
  require start < due
  decreases due - start
  claim begins_with_a_step(logbook, from, start, goal, due)

  if start + 1 < due {
    prove every via: Size { begins_with_a_step(logbook, from, start, via, due - 1) } by {
      first_step(logbook, from, start, via, due - 1)
    }
  }
}
