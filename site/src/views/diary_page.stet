// The diary of the resident who's been picked out.
import icons { Icon }
import ../rules/clock { Day, time_text }
import ../rules/diary { diary }
import ../rules/miss_report { TripId, miss_text }
import ../state/planner
import ../state/playback
import ./watching { start_watching }

pub view DiaryPage(resident: Size) {
  <div class="both-days">
    for day in Day.all {
      <div class="diary {day.name}">
        <h3>"{planner.harbor.residents[resident].name}'s {day.label}"</h3>
        for i, entry in diary(planner.harbor, planner.forecast.journeys[resident], day) key i {
          <button
            class="plain"
            class.trouble={entry.is_trouble}
            on.click={playback.stop_at(entry.tick)}
          >
            <b>"{time_text(entry.tick)} "</b>
            {entry.text}
          </button>
          if entry.ended_trip is some(index) { <Hindsight trip={TripId { resident, index }}/> }
        }
      </div>
    }
  </div>
}

view Hindsight(trip: TripId) {
  match planner.fates[trip.resident][trip.index] {
    :on_time => {}
    :set_out_too_late => <p>"I set out too late to be on time."</p>
    :missed_by(miss) => <button class="plain near" on.click={start_watching(trip, miss)}>
      <Icon name={icons.eye}/>
      "Near miss: {miss_text(planner.harbor, miss)}."
    </button>
  }
}
