// The rafts' meetings, in the lanes and in the rows under them.
import ../../rules/logbook { Meeting }
import ../../state/planner
import ../loom { Loom, row_height, row_name_places, x_of }

live meetings = planner.forecast.logbook.meetings()

// Whether this is a meeting of the selected raft with `partner`.
fn is_with(meeting: Meeting, partner: Size) -> Bool {
  meeting.pair == (min(planner.selected, partner), max(planner.selected, partner))
}

live others = List
  .filled_by(planner.harbor.districts.size, raft => Size(raft))
  .filter(raft => raft != planner.selected)

live partners = @others.filter(raft => @meetings.any(meeting => is_with(meeting, raft)))

// A meeting is a patch in each raft's lane, and a tie between the two. A busy harbor has dozens, so
// those of the selected raft stand out, and its lane has a stripe for each partner.
pub view Meetings(loom: Loom) {
  for i, meeting in @meetings key i {
    partner = @partners.find_where(it => is_with(meeting, it))
    <g class="meeting" class.elsewhere={partner is none}>
      <path d={loom.tie(meeting)}/>
      for raft in [meeting.pair.0, meeting.pair.1] {
        stripe = match partner {
          some(index) if raft == planner.selected =>
            loom.stripe(raft, index: index, count: @partners.size)
          else => loom.stripe(raft)
        }

        <rect
          x={x_of(meeting.from)}
          y={stripe.y}
          width={x_of(meeting.until) - x_of(meeting.from)}
          height={stripe.height}
          rx="3"
        />
      }
    </g>
  }
}

// A patch for the legend.
pub view SampleMeeting() {
  <g class="meeting"><rect y="2" width="20" height="16" rx="4"/></g>
}

// The selected raft's meetings again, where no thread hides their names.
pub view Partners(loom: Loom) {
  <text class="caption" y={loom.row_top(0) - 7}>
    "{planner.harbor.districts[planner.selected].name} touches:"
  </text>
  for row, raft in @others key raft { <Partner raft={raft} y={loom.row_top(row)}/> }
}

// Each bar is named as well as its row, since a phone scrolls the rows' names out of sight.
view Partner(raft: Size, y: Int) {
  live name = planner.harbor.districts[raft].name
  live own = @meetings.filter(meeting => is_with(meeting, raft))

  <g class="partner" transform="translate(0 {y})">
    <text class="row-name" x="10" y="11">{@name}</text>
    if @own.is_empty() { <text class="never" x={x_of(0) + 3} y="11">"never"</text> }
    for meeting in @own key meeting.from {
      <rect
        x={x_of(meeting.from)}
        width={x_of(meeting.until) - x_of(meeting.from)}
        height={row_height - 3}
        rx="3"
      />
    }
    for place in row_name_places(@name.size, @own) {
      <text class.backed={not place.is_in_bar} x={place.x} y="11">{@name}</text>
    }
  </g>
}
