// The harbor from above.
import ../state/planner
import ../state/playback
import ./chart_pointer { Anchorage, Surface }
import ./marks { PilotsMarks }
import ./names { LargeNames }
import ./outlines { OutlineLabels, Outlines }
import ./people { People }
import ./rafts { Deck }
import ./scene { Spot, chain_path }
import ./tackle { Anchor, Clearances, HourMarks, Swing }
import ./water { Water }
import ./weather { Current, Nightfall, darkness }

pub view Chart() {
  <Surface
    class.lamplit={darkness(playback.time) > 0.5}
    role="group"
    aria-label="Chart of {planner.harbor.name}"
  >
    <Anchorage><Water reserves={planner.harbor.reserves}/></Anchorage>
    <Nightfall time={playback.time}/>
    <Current tide={planner.harbor.tide} time={playback.time}/>
    <Clearances/>
    for raft, mooring in planner.moorings key raft {
      <circle class="orbit" cx={mooring.x} cy={mooring.y} r={mooring.chain}/>
      <path
        class="chain"
        d={chain_path(Spot.of(mooring.anchor()), rafts.spots[raft], mooring.chain)}
      />
    }
    <Swing/>
    <HourMarks/>
    for raft, district in planner.harbor.districts key raft {
      <Deck
        raft={raft}
        district={district}
        spot={rafts.spots[raft]}
        is_selected={raft == planner.selected}
      />
    }
    <Outlines/>
    for raft, mooring in planner.moorings key raft {
      <Anchor raft={raft} mooring={mooring} spots={rafts.spots}/>
    }
    <People spots={rafts.spots}/>
    <LargeNames/>
    <OutlineLabels/>
    <PilotsMarks/>
  </Surface>
}
