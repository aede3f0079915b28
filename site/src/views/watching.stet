// Starting to watch a trip, and the line under the chart that follows it.
import icons { Icon }
import ../rules/miss_report { TripId, fate_text }
import ../rules/near_miss { NearMiss }
import ../state/planner
import ../state/playback
import ../state/watch

pub fn start_watching(trip: TripId, miss: NearMiss) {
  playback.stop_at(miss.tick)
  watch.start(trip)

  // The focus comes along, or the next Tab would scroll back to the report.
  Window.focus("watch")
  Window.scroll_into_view("chart")
}

pub view WatchLine() {
  trip = watch.trip else return
  fate = watch.fate else return

  <div class="watching" class.on-time={fate == :on_time}>
    <Icon name={if fate == :on_time { icons.check } else { icons.eye }}/>
    <p id="watch" role="status" tabindex="-1">
      "{trip.text(planner.harbor, planner.forecast.journeys)}: "
      <b>{fate_text(fate)}</b>
    </p>
    <button on.click={watch.stop()}>"Stop watching"</button>
  </div>
}
