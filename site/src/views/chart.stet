// The harbor from above.
import ../state/planner
import ../state/playback
import ./people { People }
import ./rafts { Deck }
import ./scene { Spot, chain_path, raft_spots }
import ./water { Water, chart_height, chart_width, margin }
import ./weather { Current, Nightfall, darkness }

pub view Chart() {
  live spots = raft_spots(planner.forecast.frames, playback.time)

  <svg
    id="chart"
    class.lamplit={darkness(playback.time) > 0.5}
    viewBox="{-margin} {-margin} {chart_width} {chart_height}"
    role="group"
    aria-label="Chart of {planner.harbor.name}"
  >
    <Water reserves={planner.harbor.reserves}/>
    <Nightfall time={playback.time}/>
    <Current tide={planner.harbor.tide} time={playback.time}/>
    for raft, mooring in planner.moorings key raft {
      <path class="chain" d={chain_path(Spot.of(mooring.anchor()), @spots[raft], mooring.chain)}/>
    }
    for raft, district in planner.harbor.districts key raft {
      <Deck district={district} spot={@spots[raft]}/>
    }
    <People spots={@spots}/>
  </svg>
}
