// The harbor from above.
import ../state/grip
import ../state/planner
import ../state/playback
import ../state/press { Press }
import ./marks { PilotsMarks, marks_clear_of, signs }
import ./names { RaftNames, name_places, names_on_deck }
import ./outlines { OutlineLabels, Outlines, labels_clear_of, unnamed_outlines }
import ./people { People }
import ./rafts { Deck }
import ./scene { Spot, chain_path, raft_spots }
import ./tackle { Anchor, Clearances, Swing, buoys, grab, pointed_at }
import ./water { Water, chart_height, chart_width, margin }
import ./weather { Current, Nightfall, darkness }

fn drop_anchor(event: PointerEvent) {
  (x, y) = pointed_at(event)
  planner.try_anchor(planner.selected, x, y)
  planner.keep_draft()
}

fn drag(event: PointerEvent) {
  if not grip.holds_a_handle { return }
  (x, y) = pointed_at(event)
  grip.move_handle(Press.of(event), x, y)
}

pub view Chart() {
  live spots = raft_spots(planner.forecast.frames, playback.time)

  // Each kind of word keeps clear of those before it.
  live on_deck = names_on_deck(@spots)
  live fixtures = buoys() + signs() + @on_deck
  live labels = labels_clear_of(@fixtures)
  live taken =
    @fixtures + unnamed_outlines() + @labels.flat_map(label => [label.subject, label.place])
  live advice = marks_clear_of(@taken)
  live names = name_places(@spots, @taken + @advice.flat_map(mark => [mark.sign, mark.words]))

  // A press on a handle mustn't scroll the page, and browsers differ on touch-action inside an
  // <svg>. Nor may it drop an anchor, though a finger's short drag ends in a click on whatever is
  // left there. A touch is noted too, since a double tap's second pointerdown may be dropped.
  <svg
    id="chart"
    class.lamplit={darkness(playback.time) > 0.5}
    viewBox="{-margin} {-margin} {chart_width} {chart_height}"
    role="group"
    aria-label="Chart of {planner.harbor.name}"
    on.pointerdown={grip.note_chart_press()}
    on.touchstart={grip.note_chart_press()}
    on.pointermove={drag(event)}
    on.touchmove={if grip.began_on_handle { event.prevent_default() }}
    on.pointerup={grip.release_handle(event.id)}
    on.pointercancel={grip.give_up()}
  >
    <g
      class="water"
      role="presentation"
      on.click={if not grip.began_on_handle { drop_anchor(event) }}
    >
      <Water reserves={planner.harbor.reserves}/>
    </g>
    <Nightfall time={playback.time}/>
    <Current tide={planner.harbor.tide} time={playback.time}/>
    <Clearances/>
    for raft, mooring in planner.moorings key raft {
      <circle class="orbit" cx={mooring.x} cy={mooring.y} r={mooring.chain}/>
      <path class="chain" d={chain_path(Spot.of(mooring.anchor()), @spots[raft], mooring.chain)}/>
    }
    <Swing names={@names + @labels.map(label => label.place)}/>
    for raft, district in planner.harbor.districts key raft {
      <Deck
        district={district}
        spot={@spots[raft]}
        is_selected={raft == planner.selected}
        on.pointerdown={grab(event, raft, :anchor)}
        on.pointermove={}
      />
    }
    <Outlines labels={@labels} names={@on_deck}/>
    for raft, mooring in planner.moorings key raft {
      <Anchor raft={raft} mooring={mooring} spots={@spots}/>
    }
    <People spots={@spots}/>
    <RaftNames spots={@spots} places={@names}/>
    <OutlineLabels labels={@labels}/>
    <PilotsMarks marks={@advice}/>
  </svg>
}
