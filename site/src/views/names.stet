// The rafts' names on a phone. To be read there, a name has to be wider than its deck, so it's
// drawn beside its raft, at the end of a line.
import ../state/planner
import ./chart_pointer { Handle }
import ./placing
import ./rafts { Plate }

pub view LargeNames() {
  for raft, place in placing.large_names key raft {
    <path
      class="leader"
      transform="translate({rafts.spots[raft].text()})"
      d={place.leader_from(rafts.spots[raft].patch(0))}
    />
  }
  for raft, place in placing.large_names key raft {
    <Handle
      raft={raft}
      part={:anchor}
      class="name"
      transform="translate({place.x} {place.y}) scale({placing.name_scale})"
    >
      <Plate name={planner.harbor.districts[raft].name}/>
    </Handle>
  }
}
