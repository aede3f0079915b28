// A resident's thread, and the step that the watched resident couldn't take.
import ../../rules/clock { Day, ticks_per_hour }
import ../../rules/journey { Journey }
import ../../rules/resident { bedtime_hour }
import ../../rules/verdict { Verdict, bedtime, lateness }
import ../../state/following
import ../../state/planner
import ../../state/watch
import ../loom { Loom, x_of }
import ../people { color_of }
import ./symbols { Cross, Line, Moon, Ring, Shortfall, Stay }

pub view Thread(loom: Loom, index: Size, journey: Journey) {
  live is_faint = following.resident is some(other) and other != index

  <g
    class="thread"
    class.faint={@is_faint}
    style.color={color_of(index)}
    data-name={planner.harbor.residents[index].name}
  >
    <Line d={loom.thread(index, journey.places)}/>
    for i, trip in journey.trips key i {
      y = loom.y_of(trip.goal, index)
      if trip.arrival is some(tick) {
        if trip.errand is some(errand) {
          <Stay from={x_of(tick)} to={x_of(tick + errand.hours * ticks_per_hour)} y={y}/>
        }
        if lateness(trip) > 0 { <Ring x={x_of(tick)} y={y}/> }
      } else if trip.errand is some(errand) {
        <Cross x={x_of(trip.day.at(errand.due_hour))} y={y}/>
      }
    }
    for day in Day.all {
      if Verdict.of(journey, day) is :stranded(raft) {
        // Several people may share a floor, so their moons are spread through the night.
        spread = x_of(day.at(bedtime_hour)) + 15 * (index % 6)
        <Moon x={max(spread, x_of(bedtime(journey, day))) + 10} y={loom.y_of(raft, index)}/>
      }
    }
  </g>
}

pub view WatchedStep(loom: Loom) {
  trip = watch.trip else return
  miss = watch.miss else return
  (from, to) = (loom.y_of(miss.from, trip.resident), loom.y_of(miss.to, trip.resident))

  <Shortfall x={x_of(miss.tick)} from={from} to={to}/>
  <text class="gap" x={x_of(miss.tick) + 8} y={(from + to) / 2 + 4}>"{miss.gap} m apart"</text>
}
