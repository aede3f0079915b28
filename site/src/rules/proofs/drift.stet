// The steps that show that rafts keep clear of each other.
part of drift

// How many of the first `count` rafts aren't where they were.
spec fn moved(before: [Point], after: [Point], count: Int) -> Int {
  decreases max(0, count)
  claim 0 <= result <= max(0, count)
  claim if result == 0 {
    every i in 0..count { after.get(i) == before.get(i) }
  }

  if count <= 0 { return 0 }
  moved(before, after, count - 1)
    + if after.get(count - 1) == before.get(count - 1) { 0 } else { 1 }
}

proof fn fewer_move(before: [Point], earlier: [Point], later: [Point], count: Int) {
  require 0 <= count <= before.size and earlier.size == before.size and later.size == before.size
  require every i in 0..count { later[i] == earlier[i] or later[i] == before[i] }
  claim moved(before, later, count) <= moved(before, earlier, count)
  claim if any i in 0..count { later[i] != earlier[i] } {
    moved(before, later, count) < moved(before, earlier, count)
  }

  if count > 0 { fewer_move(before, earlier, later, count - 1) }
}
