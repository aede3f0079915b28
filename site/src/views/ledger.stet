// The panel beside the chart: the task, the score, and each raft's chain.
import icons { Icon }
import ../rules/clock { Day }
import ../rules/drift { longest_chain, shortest_chain }
import ../rules/harbor { District }
import ../rules/journey { head_counts }
import ../rules/plan { chain_step, chain_used }
import ../rules/report { headline }
import ../rules/verdict { good_days }
import ../state/planner
import ../state/playback
import ./buildings { Building }
import ./commands { HistoryButtons }
import ./pilotage { NextStep, Par }
import ./sharing { ShareButton }

pub view Ledger() {
  live aboard = head_counts(planner.forecast.journeys, planner.moorings.size, playback.tick)

  <aside>
    <header><h2>{planner.harbor.name}</h2><HistoryButtons/></header>
    <p class="brief">{planner.harbor.brief}</p>
    <Score/>
    <ul aria-label="Rafts">
      for raft, district in planner.harbor.districts key raft {
        <RaftRow raft={raft} district={district} aboard={@aboard[raft]}/>
      }
    </ul>
    <p class="tip">
      "Drag an anchor to move it, or the gold circle to let out chain. On a good day, a resident is "
      "on time everywhere and home by midnight."
    </p>
    <div class="row"><NextStep/><ShareButton/></div>
    <Par/>
  </aside>
}

view Score() {
  live good = good_days(planner.forecast.journeys)
  live possible = Day.all.size * planner.harbor.residents.size

  <div class="score" class.solved={planner.is_solved} role="status">
    <p class="days"><b>"{@good} of {@possible}"</b>" good days"</p>
    <p class="spent"><b>"{chain_used(planner.moorings).with_commas()} m"</b>" of chain"</p>
    <div class="bar"><div style.width="{100 * @good / @possible}%"></div></div>
    <p class="verdict">{headline(planner.harbor, planner.forecast.journeys)}</p>
  </div>
}

view RaftRow(raft: Size, district: District, aboard: Int) {
  live chain = planner.moorings[raft].chain

  <li class.chosen={raft == planner.selected}>
    <button class="plain" aria-pressed={raft == planner.selected} on.click={planner.select(raft)}>
      <svg viewBox="-36 -46 72 50" aria-hidden="true"><Building kind={district.kind}/></svg>
      {district.name}
    </button>
    if district.is_fixed {
      <span class="fixed"><Icon name={icons.lock}/>"Fixed"</span>
    } else {
      <input
        type="range"
        aria-label="Chain of {district.name}"
        min={shortest_chain}
        max={longest_chain}
        step={chain_step}
        value={@chain}
        on.input={planner.try_chain(raft, value)}
        on.change={planner.keep_draft()}
        on.pointercancel={planner.discard_draft()}
      />
    }
    <span class="length">"{@chain} m"</span>
    <span class="aboard">
      <Icon name={icons.user}/>"{aboard}"<span class="sr-only">" aboard"</span>
    </span>
  </li>
}
