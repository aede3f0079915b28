// The moment of the two days that's on show, and whether it's moving.
import ../rules/clock { Day, last_tick, ticks_per_hour }
import ../rules/resident { waking_hour }

// Nobody stirs before this, so it's where a run begins.
const daybreak = F64(Day.monday.at(waking_hour))

pub table Pace | label: Str | hours_per_second: F64 {
  slow         | "Slow"     | 0.4
  steady       | "Steady"   | 1.0
  swift        | "Swift"    | 3.0
}

// This is in ticks, with a fraction so that things move smoothly.
pub var time = daybreak

pub var is_playing = false
pub var pace = Pace.steady

pub live tick: Size = @time.floor().to_int_clamped(0, last_tick)

pub fn toggle() {
  if not @is_playing and @tick == last_tick { @time = daybreak }
  @is_playing = not @is_playing
}

pub fn stop_at(wanted: Int) {
  @is_playing = false
  @time = F64(wanted.clamp(0, last_tick))
}

pub fn rewind() {
  @is_playing = false
  @time = daybreak
}

pub fn set_pace(chosen: Pace) { @pace = chosen }

task turn_the_tide {
  run while @is_playing

  var last_frame = await Window.next_frame()
  loop {
    now = await Window.next_frame()

    // A hidden tab gets no frames, and shouldn't leap ahead when it's shown again.
    seconds = min(now - last_frame, 250.0) / 1000.0
    last_frame = now
    @time = min(@time + seconds * @pace.hours_per_second * F64(ticks_per_hour), F64(last_tick))
    if @tick == last_tick { @is_playing = false }
  }
}
