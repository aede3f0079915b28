// The city's time, which passes in ticks of five minutes. A day runs from 04:00 to 04:00, so that
// each night belongs to one day. Tick 0 is 04:00 on Monday.

pub const minutes_per_tick = 5
pub const ticks_per_hour = 12
pub const ticks_per_day = 24 * ticks_per_hour
pub const last_tick = 2 * ticks_per_day

const first_hour = 4

pub table Day | label: Str | start: Size {
  monday      | "Monday"   | 0
  tuesday     | "Tuesday"  | ticks_per_day
}

pub fn Day.end(self) -> Int {
  claim result == @at(28)

  @start + ticks_per_day
}

// The tick at which this day's clocks strike `hour`, where midnight is 24.
pub fn Day.at(self, hour: Int) -> Int {
  claim result == 12 * ((if self == :monday { hour } else { 24 + hour }) - 4)

  @start + (hour - first_hour) * ticks_per_hour
}

// The hours since midnight, with their fraction, for things that change smoothly.
pub fn hour_of(time: F64) -> F64 {
  (time / F64(ticks_per_hour) + F64(first_hour)).floor_mod(24.0)
}

pub fn time_text(tick: Int) -> Text {
  minutes = first_hour * 60 + tick * minutes_per_tick
  "{(minutes / 60 % 24).zero_pad(2)}:{(minutes % 60).zero_pad(2)}"
}

// The day on the calendar, which changes at midnight.
pub fn weekday_text(tick: Int) -> Text {
  Day.all.first_where(day => tick < day.at(24))?.label else "Wednesday"
}

pub fn duration_text(ticks: Int) -> Text {
  match (ticks / ticks_per_hour, ticks % ticks_per_hour * minutes_per_tick) {
    (0, minutes) => "{minutes} min"
    (hours, 0) => "{hours} h"
    (hours, minutes) => "{hours} h {minutes} min"
  }
}

expect [0, 41, 240, last_tick].map(time_text) == ["04:00", "07:25", "00:00", "04:00"]
expect [239, 240, 527, 528].map(weekday_text) == ["Monday", "Tuesday", "Tuesday", "Wednesday"]
expect [0, 11, 12, 41].map(duration_text) == ["0 min", "55 min", "1 h", "3 h 25 min"]
expect Day.tuesday.at(9) == 348 and hour_of(246.0) == 0.5
