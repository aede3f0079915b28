// The panel beside the chart: the task, the score, and each raft's chain.
import browser
import icons { Icon }
import page
import ../rules/clock { Day }
import ../rules/drift { Chain, longest_chain, shortest_chain }
import ../rules/harbor { District }
import ../rules/journey { head_counts }
import ../rules/plan { chain_step, chain_used }
import ../rules/report { headline }
import ../rules/verdict { good_days }
import ../state/grip
import ../state/planner
import ../state/playback
import ./buildings { Building }
import ./commands { HistoryButtons }
import ./pilotage { NextStep, Par }
import ./sharing { ShareButton }

// The headline keeps its height while a slider is dragged, so that the sliders below it don't move.
var headline_height = 0.0

pub view Ledger() {
  live aboard = head_counts(planner.forecast.journeys, planner.moorings.size, playback.tick)

  <aside>
    <header><h2>{planner.harbor.name}</h2><HistoryButtons/></header>
    <p class="brief">{planner.harbor.brief}</p>
    <Score/>
    <ul aria-label="Rafts">
      for raft, district in planner.harbor.districts key raft {
        <RaftRow raft={raft} district={district} aboard={@aboard[raft]}/>
      }
    </ul>
    <p class="tip">
      "Drag an anchor to move it, or the gold circle to let out chain. On a good day, a resident is "
      "on time everywhere and home by midnight."
    </p>
    <div class="row"><NextStep/><ShareButton/></div>
    <Par/>
  </aside>
}

view Score() {
  live good = good_days(planner.forecast.journeys)
  live possible = Day.all.size * planner.harbor.residents.size

  <div class="score" class.solved={planner.is_solved} role="status">
    <p class="days"><b>"{@good} of {@possible}"</b>" good days"</p>
    <p class="spent"><b>"{chain_used(planner.moorings).with_commas()} m"</b>" of chain"</p>
    <div class="bar"><div style.width="{100 * @good / @possible}%"></div></div>
    <p
      class="verdict"
      style.height={if grip.sliders.is_empty() { none } else { "{@headline_height}px" }}
    >
      {headline(planner.harbor, planner.forecast.journeys)}
    </p>
  </div>
}

view RaftRow(raft: Size, district: District, aboard: Int) {
  live chain = planner.moorings[raft].chain

  <li class.chosen={raft == planner.selected}>
    <button class="plain" aria-pressed={raft == planner.selected} on.click={planner.select(raft)}>
      <svg viewBox="-36 -46 72 50" aria-hidden="true"><Building kind={district.kind}/></svg>
      {district.name}
    </button>
    if district.is_fixed {
      <span class="fixed"><Icon name={icons.lock}/>"Fixed"</span>
    } else {
      <ChainSlider raft={raft} name={district.name} chain={@chain}/>
    }
    <span class="length">"{@chain} m"</span>
    <span class="aboard">
      <Icon name={icons.user}/>"{aboard}"<span class="sr-only">" aboard"</span>
    </span>
  </li>
}

view ChainSlider(raft: Size, name: Str, chain: Chain) {
  var is_pressed = false

  live is_given_up = @is_pressed and not grip.sliders.has(raft)

  fn press(event: PointerEvent) {
    if event.button != 0 { return }
    @is_pressed = true
    @headline_height = page.rect(".verdict")?.height else panic("the score is always drawn")
    grip.grab_slider(raft)
  }

  // The browser goes on dragging the thumb until it's let go, so it has to be put back each time.
  fn put_back(handle: EventHandle) {
    if browser.event_of(handle)?.target?.as<HTMLInputElement>() is some(input) {
      input.value = "{chain}"
    }
  }

  fn let_go() {
    @is_pressed = false
    grip.release_slider(raft)
  }

  <input
    type="range"
    aria-label="Chain of {name}"
    min={shortest_chain}
    max={longest_chain}
    step={chain_step}
    value={chain}
    on.pointerdown={press(event)}
    on.input={if @is_given_up { put_back(event.handle) } else { planner.try_chain(raft, value) }}
    on.change={planner.keep_draft()}
    on.pointerup={let_go()}
    on.pointercancel={
      let_go()
      planner.discard_draft()
    }
  />
}
