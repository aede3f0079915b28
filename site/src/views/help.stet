// How to play.
import icons { Icon }
import widgets/dialog
import widgets/shortcuts
import ../rules/plan { anchor_spacing }
import ../rules/resident { hours_of_grace }
import ./commands { commands }

pub view Help() {
  var is_open = false

  <button class="ghost" on.click={@is_open = true}>
    <Icon name={icons.life_buoy}/>"How to play"
  </button>
  if @is_open {
    <dialog.Dialog aria-label="How to play" on.close={@is_open = false}>
      <article>
        <h2 tabindex="-1" autofocus>"How to play"</h2>
        <p>
          "Moor the rafts so that everyone has two " <b>"good days"</b>
          ": on time for every errand, and home by midnight. Then see how little chain you can do it with."
        </p>
        <h3>"The moorings"</h3>
        <p>
          "Drag an anchor or its raft, or click the water to drop the selected raft's anchor there. "
          "Anchors have to be {anchor_spacing} m apart. To measure out chain, drag the gold circle or "
          "use the raft's slider. The gold numbers show where the raft will be on each hour."
        </p>
        <h3>"The tide"</h3>
        <p>
          "The current turns full circle in 12 h 25 min, so a morning's meeting comes round again in "
          "the evening, and 50 minutes later on Tuesday. Rafts on equal chains swing in step and keep "
          "their distance. To bring two together, give one a long chain and the other a short one."
        </p>
        <h3>"The residents"</h3>
        <p>
          "They set out at six and take whichever way arrives first, over any decks that touch. They "
          "skip an errand if they'd be over {hours_of_grace} hours late. If there's no way home by "
          "four in the morning, they sleep where they are. Press a name to read that person's diary."
        </p>
        <p>
          "Of the ways that arrive first, they take the one with the fewest crossings. If there's still "
          "a choice, they compare the crossings from the last back to the first. At the first difference "
          "the earlier crossing wins, or if both are at the same time, the one that leaves the raft that "
          "comes first in the list. Crossings aren't scored."
        </p>
        <h3>"Near misses"</h3>
        <p>
          "If a trip is late or given up, the Gazette and the diary give its near miss: the smallest gap "
          "between two decks where one step would have made it on time. A trip that set out too late "
          "has none. Press a near miss to watch its trip. The chart outlines the two decks, and the line "
          "below it follows the gap as you change the plan. Closing one gap may open another, so keep "
          "an eye on the score."
        </p>
        <h3>"The keys"</h3>
        <p>
          "The arrows move an anchor that has the focus, over anything in its way, and farther with "
          "Shift. Escape gives up a drag."
        </p>
        <shortcuts.Sheet commands={commands}/>
        <button class="primary" on.click={@is_open = false}>"Back to the harbor"</button>
      </article>
    </dialog.Dialog>
  }
}
