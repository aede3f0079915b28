// The harbor from above.
import ../state/planner
import ./rafts { Deck }
import ./scene { Spot, chain_path, raft_spots }
import ./water { Water, chart_height, chart_width, margin }

pub view Chart() {
  live spots = raft_spots(planner.forecast.frames, 0.0)

  <svg
    id="chart"
    viewBox="{-margin} {-margin} {chart_width} {chart_height}"
    role="group"
    aria-label="Chart of {planner.harbor.name}"
  >
    <Water reserves={planner.harbor.reserves}/>
    for raft, mooring in planner.moorings key raft {
      <path class="chain" d={chain_path(Spot.of(mooring.anchor()), @spots[raft], mooring.chain)}/>
    }
    for raft, district in planner.harbor.districts key raft {
      <Deck district={district} spot={@spots[raft]}/>
    }
  </svg>
}
