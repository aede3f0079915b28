// The people of the city, and what they have to do each day.

// Everyone sets out at six, and hopes to be home by midnight.
pub const waking_hour = 6
pub const bedtime_hour = 24

// Nobody sets out on an errand for which they'd be more than this many hours late.
pub const hours_of_grace = 4

pub table Purpose | place: Str {
  work            | "work"
  school          | "school"
  market          | "the market"
  tavern          | "the tavern"
}

// A resident is due on `raft` by `due_hour`, and stays there for `hours` from when they arrive.
// Even at its latest, an errand is over when the day ends, at four in the morning.
pub data Errand { purpose: Purpose, raft: Size, due_hour: Size, hours: Size }
  where waking_hour <= due_hour and due_hour + hours_of_grace + hours <= 28

// The errands are run in this order, on both days.
pub data Resident { name: Text, trade: Text, home: Size, errands: List<Errand> }
