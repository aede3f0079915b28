// What the threads are drawn over: the hours, each raft's lane, and when people are due there.
import ../../rules/clock { Day, last_tick, time_text }
import ../../rules/resident { bedtime_hour, waking_hour }
import ../../state/planner
import ../loom { Loom, top, x_of }
import ./symbols { Flag }

// These are the hours from bedtime to waking.
const nights = [
  (0, Day.monday.at(waking_hour)),
  (Day.monday.at(bedtime_hour), Day.tuesday.at(waking_hour)),
  (Day.tuesday.at(bedtime_hour), last_tick),
]

pub view Hours(loom: Loom) {
  for i, night in nights key i {
    <rect
      class="night"
      x={x_of(night.0)}
      y={top}
      width={x_of(night.1) - x_of(night.0)}
      height={loom.height() - top}
    />
  }
  for day in Day.all {
    for hour in waking_hour..waking_hour + 24 by 3 {
      x = x_of(day.at(hour))
      <path class="ruling" d="M {x} {top} V {loom.height()}"/>
      <text class="time" class.dawn={hour == waking_hour} x={x} y="14">
        if hour == waking_hour { "{day.label} " }
        {time_text(day.at(hour))}
      </text>
    }
  }
}

pub view Lanes(loom: Loom) {
  for raft, district in planner.harbor.districts key raft {
    <text class="lane" y={loom.lane_middle(raft) + 5}>{district.name}</text>
  }
  for edge in 0..=loom.rafts {
    <path class="edge" d="M 0 {loom.lane_top(edge)} H {x_of(last_tick)}"/>
  }
}

pub view Deadlines(loom: Loom) {
  live errands = planner.harbor.residents.flat_map(resident => resident.errands)

  for i, errand in Set.of(@errands).keys() key i {
    for day in Day.all {
      <Flag x={x_of(day.at(errand.due_hour))} y={loom.lane_top(errand.raft)}/>
    }
  }
}
