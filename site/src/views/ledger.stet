// The panel beside the chart: the task, the score, and each raft's chain.
import browser
import icons { Icon }
import page
import ../rules/clock { Day }
import ../rules/drift { Chain, longest_chain, shortest_chain }
import ../rules/harbor { District }
import ../rules/journey { head_counts }
import ../rules/plan { chain_step, chain_used }
import ../rules/report { headline }
import ../rules/verdict { good_days }
import ../state/grip
import ../state/planner
import ../state/playback
import ../state/press { Press }
import ./best { BestAndWayBack }
import ./buildings { Building }
import ./commands { HistoryButtons }
import ./pilotage { NextStep }
import ./sharing { ShareButton }

pub view Ledger() {
  live aboard = head_counts(planner.forecast.journeys, planner.moorings.size, playback.tick)

  <aside>
    <header><h2>{planner.harbor.name}</h2><HistoryButtons/></header>
    <p class="brief">{planner.harbor.brief}</p>
    <Score/>
    <ul aria-label="Rafts">
      for raft, district in planner.harbor.districts key raft {
        <RaftRow raft={raft} district={district} aboard={@aboard[raft]}/>
      }
    </ul>
    <p class="tip">
      "Drag an anchor to move it, or the gold circle to let out chain. On a good day, a resident is "
      "on time everywhere and home by midnight."
    </p>
    <div class="row"><NextStep/><ShareButton/></div>
    <BestAndWayBack/>
  </aside>
}

view Score() {
  live good = good_days(planner.forecast.journeys)
  live possible = Day.all.size * planner.harbor.residents.size

  <div class="score" class.solved={planner.is_solved} role="status">
    <p class="days"><b>"{@good} of {@possible}"</b>" good days"</p>
    <p class="spent"><b>"{chain_used(planner.moorings).with_commas()} m"</b>" of chain"</p>
    <div class="bar"><div style.width="{100 * @good / @possible}%"></div></div>
    <Headline/>
  </div>
}

// It keeps its height while a slider is dragged, so that the sliders below it don't move.
view Headline() {
  var held_height: F64? = none

  task hold_height {
    restart on grip.holds_a_slider

    @held_height = none
    if grip.holds_a_slider {
      @held_height = page.rect("#headline")?.height else panic("it's drawn before any slider")
    }
  }

  <p
    id="headline"
    class="verdict"
    style.height={if @held_height is some(it) { "{it}px" } else { none }}
  >
    {headline(planner.harbor, planner.forecast.journeys)}
  </p>
}

view RaftRow(raft: Size, district: District, aboard: Int) {
  live chain = planner.moorings[raft].chain

  <li class.chosen={raft == planner.selected}>
    <button class="plain" aria-pressed={raft == planner.selected} on.click={planner.select(raft)}>
      <svg viewBox="-36 -46 72 50" aria-hidden="true"><Building kind={district.kind}/></svg>
      {district.name}
    </button>
    if district.is_fixed {
      <span class="fixed"><Icon name={icons.lock}/>"Fixed"</span>
    } else {
      <ChainSlider raft={raft} name={district.name} chain={@chain}/>
    }
    <span class="length">"{@chain} m"</span>
    <span class="aboard">
      <Icon name={icons.user}/>"{aboard}"<span class="sr-only">" aboard"</span>
    </span>
  </li>
}

view ChainSlider(raft: Size, name: Str, chain: Chain) {
  // The browser goes on dragging the thumb until it's let go, so it has to be put back each time.
  fn put_back(handle: EventHandle) {
    if browser.event_of(handle)?.target?.as<HTMLInputElement>() is some(input) {
      input.value = "{chain}"
    }
  }

  <input
    type="range"
    aria-label="Chain of {name}"
    min={shortest_chain}
    max={longest_chain}
    step={chain_step}
    value={chain}
    on.pointerdown={if event.button == 0 { grip.grab_slider(Press.of(event), raft) }}
    on.input={
      if grip.is_given_up(raft) { put_back(event.handle) } else { planner.try_chain(raft, value) }
    }
    on.change={planner.keep_draft()}
    on.pointerup={grip.release_slider(raft)}
    on.pointercancel={grip.lose_slider(raft)}
  />
}
