// The harbor from above.
import ../state/planner
import ../state/playback
import ./chart_pointer { Anchorage, Surface }
import ./marks { PilotsMarks, marks_clear_of, signs }
import ./names { RaftNames, name_places, names_on_deck }
import ./outlines { OutlineLabels, Outlines, labels_clear_of, unnamed_outlines }
import ./people { People }
import ./rafts { Deck }
import ./scene { Spot, chain_path, raft_spots }
import ./tackle { Anchor, Clearances, Swing, buoys }
import ./water { Water }
import ./weather { Current, Nightfall, darkness }

pub view Chart() {
  live spots = raft_spots(planner.forecast.frames, playback.time)

  // Each kind of word keeps clear of those before it.
  live on_deck = names_on_deck(@spots)
  live fixtures = buoys() + signs() + @on_deck
  live labels = labels_clear_of(@fixtures)
  live taken =
    @fixtures + unnamed_outlines() + @labels.flat_map(label => [label.subject, label.place])
  live advice = marks_clear_of(@taken)
  live names = name_places(@spots, @taken + @advice.flat_map(mark => [mark.sign, mark.words]))

  <Surface
    class.lamplit={darkness(playback.time) > 0.5}
    role="group"
    aria-label="Chart of {planner.harbor.name}"
  >
    <Anchorage><Water reserves={planner.harbor.reserves}/></Anchorage>
    <Nightfall time={playback.time}/>
    <Current tide={planner.harbor.tide} time={playback.time}/>
    <Clearances/>
    for raft, mooring in planner.moorings key raft {
      <circle class="orbit" cx={mooring.x} cy={mooring.y} r={mooring.chain}/>
      <path class="chain" d={chain_path(Spot.of(mooring.anchor()), @spots[raft], mooring.chain)}/>
    }
    <Swing names={@names + @labels.map(label => label.place)}/>
    for raft, district in planner.harbor.districts key raft {
      <Deck
        raft={raft}
        district={district}
        spot={@spots[raft]}
        is_selected={raft == planner.selected}
      />
    }
    <Outlines labels={@labels} names={@on_deck}/>
    for raft, mooring in planner.moorings key raft {
      <Anchor raft={raft} mooring={mooring} spots={@spots}/>
    }
    <People spots={@spots}/>
    <RaftNames spots={@spots} places={@names}/>
    <OutlineLabels labels={@labels}/>
    <PilotsMarks marks={@advice}/>
  </Surface>
}
