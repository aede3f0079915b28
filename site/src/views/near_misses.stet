// The Gazette's section on near misses.
import icons { Icon }
import ../rules/clock { Day }
import ../rules/miss_report { MissLine, miss_lines }
import ../state/planner
import ./watching { start_watching }

const lines_at_first = 3

pub view NearMisses() {
  live days = Day.all.map(day => miss_lines(planner.forecast.journeys, planner.fates, day))

  if @days.all(lines => lines.is_empty()) { return }
  <section class="near-misses" aria-label="Near misses">
    <h3>"Near misses"</h3>
    <div class="both-days">
      for day in Day.all { <DaysMisses day={day} lines={@days[Int(day)]}/> }
    </div>
  </section>
}

view DaysMisses(day: Day, lines: [MissLine]) {
  var shows_all = false

  fn toggle() {
    @shows_all = not @shows_all
    if @shows_all {
      Window.focus_match(".misses.{day.name} .miss", lines_at_first)
    }
  }

  <div class="misses {day.name}">
    <h4>{day.label}</h4>
    if lines.is_empty() { <p class="muted">"None."</p> }
    for i, line in lines key i {
      if i >= lines_at_first and not @shows_all { continue }
      <button class="plain miss" on.click={start_watching(line.first, line.miss)}>
        <Icon name={icons.eye}/>
        {line.sentence(planner.harbor)}
      </button>
    }
    if lines.size > lines_at_first {
      <button class="more" aria-expanded={@shows_all} on.click={toggle()}>
        if @shows_all { "Show fewer" } else { "{lines.size - lines_at_first} more" }
      </button>
    }
  </div>
}
