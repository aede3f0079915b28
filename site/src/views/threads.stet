// Each resident's journey, drawn as a thread through time.
import ../rules/clock { Day, last_tick, ticks_per_hour, time_text }
import ../rules/journey { Journey }
import ../rules/logbook { Meeting }
import ../rules/resident { bedtime_hour, waking_hour }
import ../rules/verdict { Verdict, bedtime, lateness }
import ../state/following
import ../state/planner
import ../state/playback
import ../state/watch
import ./diary_page { DiaryPage }
import ./loom { Loom, row_name_places, row_height, tick_at, top, width, x_at, x_of }
import ./people { NameTag, color_of }

// These are the hours from bedtime to waking.
const nights = [
  (0, Day.monday.at(waking_hour)),
  (Day.monday.at(bedtime_hour), Day.tuesday.at(waking_hour)),
  (Day.tuesday.at(bedtime_hour), last_tick),
]

live meetings = planner.forecast.logbook.meetings()

// Whether this is a meeting of the selected raft with `partner`.
fn is_with(meeting: Meeting, partner: Size) -> Bool {
  meeting.pair == (min(planner.selected, partner), max(planner.selected, partner))
}

live others = List
  .filled_by(planner.harbor.districts.size, raft => Size(raft))
  .filter(raft => raft != planner.selected)

live partners = @others.filter(raft => @meetings.any(meeting => is_with(meeting, raft)))

live layout = Loom {
  rafts: planner.harbor.districts.size,
  residents: planner.harbor.residents.size,
}

pub view Threads() {
  var is_scrubbing = false

  fn scrub(event: PointerEvent) {
    if @is_scrubbing {
      playback.stop_at(tick_at(event.x * F64(width) / event.width))
    }
  }

  <section class="sheet">
    <header>
      <h2>"Threads through time"</h2>
      <span class="muted">"Follow"</span>
      for index in 0..planner.harbor.residents.size { <NameTag index={index}/> }
    </header>
    <div class="scroller">
      <svg
        id="threads"
        viewBox="0 0 {width} {@layout.height() + 2}"
        role="img"
        aria-label="Each resident's journey from raft to raft"
        on.pointerdown={
          @is_scrubbing = event.button == 0
          scrub(event)
        }
        on.pointermove={scrub(event)}
        on.pointerup={@is_scrubbing = false}
        on.pointercancel={@is_scrubbing = false}
      >
        <Hours/>
        <Lanes/>
        <Meetings/>
        <Deadlines/>
        for index, journey in planner.forecast.journeys key index {
          <Thread index={index} journey={journey}/>
        }
        <path class="now" d="M {x_at(playback.time).to_fixed(1)} {top - 4} V {@layout.height()}"/>
        <Partners/>
        <WatchedStep/>
      </svg>
    </div>
    <Legend/>
    if following.resident is some(resident) { <DiaryPage resident={resident}/> }
  </section>
}

view Hours() {
  for i, night in nights key i {
    <rect
      class="night"
      x={x_of(night.0)}
      y={top}
      width={x_of(night.1) - x_of(night.0)}
      height={@layout.height() - top}
    />
  }
  for day in Day.all {
    for hour in waking_hour..waking_hour + 24 by 3 {
      x = x_of(day.at(hour))
      <path class="ruling" d="M {x} {top} V {@layout.height()}"/>
      <text class="time" class.dawn={hour == waking_hour} x={x} y="14">
        if hour == waking_hour { "{day.label} " }
        {time_text(day.at(hour))}
      </text>
    }
  }
}

view Lanes() {
  for raft, district in planner.harbor.districts key raft {
    <text class="lane" y={@layout.lane_middle(raft) + 5}>{district.name}</text>
  }
  for edge in 0..=@layout.rafts {
    <path class="edge" d="M 0 {@layout.lane_top(edge)} H {x_of(last_tick)}"/>
  }
}

// A meeting is a patch in each raft's lane, and a tie between the two. A busy harbor has dozens, so
// those of the selected raft stand out, and its lane has a stripe for each partner.
view Meetings() {
  for i, meeting in @meetings key i {
    partner = @partners.find_where(it => is_with(meeting, it))
    <g class="meeting" class.elsewhere={partner is none}>
      <path d={@layout.tie(meeting)}/>
      for raft in [meeting.pair.0, meeting.pair.1] {
        stripe = match partner {
          some(index) if raft == planner.selected =>
            @layout.stripe(raft, index: index, count: @partners.size)
          else => @layout.stripe(raft)
        }

        <rect
          x={x_of(meeting.from)}
          y={stripe.y}
          width={x_of(meeting.until) - x_of(meeting.from)}
          height={stripe.height}
          rx="3"
        />
      }
    </g>
  }
}

// The selected raft's meetings again, where no thread hides their names.
view Partners() {
  <text class="caption" y={@layout.row_top(0) - 7}>
    "{planner.harbor.districts[planner.selected].name} touches:"
  </text>
  for row, raft in @others key raft { <Partner raft={raft} y={@layout.row_top(row)}/> }
}

// Each bar is named as well as its row, since a phone scrolls the rows' names out of sight.
view Partner(raft: Size, y: Int) {
  live name = planner.harbor.districts[raft].name
  live own = @meetings.filter(meeting => is_with(meeting, raft))

  <g class="partner" transform="translate(0 {y})">
    <text class="row-name" x="10" y="11">{@name}</text>
    if @own.is_empty() { <text class="never" x={x_of(0) + 3} y="11">"never"</text> }
    for meeting in @own key meeting.from {
      <rect
        x={x_of(meeting.from)}
        width={x_of(meeting.until) - x_of(meeting.from)}
        height={row_height - 3}
        rx="3"
      />
    }
    for place in row_name_places(@name.size, @own) {
      <text class.backed={not place.is_in_bar} x={place.x} y="11">{@name}</text>
    }
  </g>
}

view Deadlines() {
  live errands = planner.harbor.residents.flat_map(resident => resident.errands)

  for i, errand in Set.of(@errands).keys() key i {
    for day in Day.all {
      <Flag x={x_of(day.at(errand.due_hour))} y={@layout.lane_top(errand.raft)}/>
    }
  }
}

view Thread(index: Size, journey: Journey) {
  live is_faint = following.resident is some(other) and other != index

  <g
    class="thread"
    class.faint={@is_faint}
    style.color={color_of(index)}
    data-name={planner.harbor.residents[index].name}
  >
    <path class="line" d={@layout.thread(index, journey.places)}/>
    for i, trip in journey.trips key i {
      y = @layout.y_of(trip.goal, index)
      if trip.arrival is some(tick) {
        if trip.errand is some(errand) {
          <path class="stay" d="M {x_of(tick)} {y} H {x_of(tick + errand.hours * ticks_per_hour)}"/>
        }
        if lateness(trip) > 0 { <circle class="late" cx={x_of(tick)} cy={y} r="4"/> }
      } else if trip.errand is some(errand) {
        <Cross x={x_of(trip.day.at(errand.due_hour))} y={y}/>
      }
    }
    for day in Day.all {
      if Verdict.of(journey, day) is :stranded(raft) {
        // Several people may share a floor, so their moons are spread through the night.
        spread = x_of(day.at(bedtime_hour)) + 15 * (index % 6)
        <Moon x={max(spread, x_of(bedtime(journey, day))) + 10} y={@layout.y_of(raft, index)}/>
      }
    }
  </g>
}

// The step that the watched resident couldn't take. It's drawn over the line for the time, which
// starts out in the same place.
view WatchedStep() {
  trip = watch.trip else return
  miss = watch.miss else return
  (from, to) = (@layout.y_of(miss.from, trip.resident), @layout.y_of(miss.to, trip.resident))

  <Shortfall x={x_of(miss.tick)} from={from} to={to}/>
  <text class="gap" x={x_of(miss.tick) + 8} y={(from + to) / 2 + 4}>"{miss.gap} m apart"</text>
}

// A real crossing is a solid, slanting line, so this is a dotted, upright one between diamonds.
view Shortfall(x: Int, from: Int, to: Int) {
  <g class="shortfall">
    <path class="backing" d="M {x} {from} V {to}"/>
    <path class="dots" d="M {x} {from} V {to}"/>
    for y in [from, to] { <path d="M {x} {y - 4} l 4 4 l -4 4 l -4 -4 z"/> }
  </g>
}

view Flag(x: Int, y: Int) { <path class="due" d="M {x} {y} h 5 l -5 7 l -5 -7 z"/> }

view Cross(x: Int, y: Int) {
  <path class="missed" d="M {x - 4} {y - 4} l 8 8 m 0 -8 l -8 8"/>
}

view Moon(x: Int, y: Int) {
  <path class="moon" d="M {x} {y - 8} a 8 8 0 1 0 8 8 a 5.7 5.7 0 0 1 -8 -8 z"/>
}

view Legend() {
  <ul>
    <Key label="Decks touch">
      <g class="meeting"><rect y="2" width="20" height="16" rx="4"/></g>
    </Key>
    <Key label="Aboard"><path class="line" d="M 0 10 H 20"/></Key>
    <Key label="Busy there"><path class="stay" d="M 2 10 H 18"/></Key>
    <Key label="Due by"><Flag x={10} y={7}/></Key>
    <Key label="Late"><circle class="late" cx="10" cy="10" r="4"/></Key>
    <Key label="Never came"><Cross x={10} y={10}/></Key>
    <Key label="Stranded overnight"><Moon x={10} y={10}/></Key>
    if watch.trip is not none {
      <Key label="Near miss"><Shortfall x={10} from={4} to={16}/></Key>
    }
  </ul>
}

view Key(label: Str, children: view()) {
  <li><svg viewBox="0 0 20 20" width="18" aria-hidden="true">children()</svg>{label}</li>
}
