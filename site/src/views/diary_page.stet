// The diary of the resident who's been picked out.
import ../rules/clock { Day, time_text }
import ../rules/diary { diary }
import ../state/planner
import ../state/playback

pub view DiaryPage(resident: Size) {
  <div class="both-days">
    for day in Day.all {
      <div class="diary {day.name}">
        <h3>"{planner.harbor.residents[resident].name}'s {day.label}"</h3>
        for i, entry in diary(planner.harbor, planner.forecast.journeys[resident], day) key i {
          <button
            class="plain"
            class.trouble={entry.is_trouble}
            on.click={playback.stop_at(entry.tick)}
          >
            <b>"{time_text(entry.tick)} "</b>
            {entry.text}
          </button>
        }
      </div>
    }
  </div>
}
