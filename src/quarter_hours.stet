// Quarter-hours are counted in elapsed time, and not on a local clock. A day on which the clocks
// change then needs no special case: it just has 92 or 100 of them between its two midnights.

import zone { Zone }
import ./local_time

pub const length = 15m

// A quarter-hour, as the number of them between the start of 1970 and its own start. The range
// covers every year that can be written with four digits.
pub type QuarterHour = Int where -300_000_000 <= it <= 300_000_000

// Returns none if no quarter-hour starts at exactly this moment.
pub fn starting_at(moment: Moment) -> QuarterHour? {
  claim if result is some(quarter_hour) { start_of(quarter_hour) == moment }
  claim every quarter_hour: QuarterHour {
    if start_of(quarter_hour) == moment { result == quarter_hour }
  }

  if moment.micros() % 900_000_000 != 0 { return none }
  QuarterHour.of(moment.micros() / 900_000_000)
}

pub fn start_of(quarter_hour: QuarterHour) -> Moment {
  claim result.micros() == quarter_hour * 15 * 60 * 1_000_000

  Moment.from_seconds(quarter_hour * 900)
}

// People know a quarter-hour by the local time at which it starts.
pub fn label(quarter_hour: QuarterHour, local_zone: Zone) -> Text {
  local_time.write(start_of(quarter_hour), local_zone)
}

// A little over 31 days.
pub const max_per_event = 3_000

// The quarter-hours from `first` up to `end`, which isn't one of them.
pub data Span { first: QuarterHour, end: QuarterHour } where first < end <= first + max_per_event

pub fn Span.size(self) -> Size {
  claim @first + result == @end

  @end - @first
}

pub fn Span.starts_at(self) -> Moment {
  claim result.micros() == @first * 15 * 60 * 1_000_000

  start_of(@first)
}

pub fn Span.ends_at(self) -> Moment {
  claim result.micros() - @starts_at().micros() == @size() * 15 * 60 * 1_000_000

  start_of(@end)
}

pub fn Span.has(self, quarter_hour: QuarterHour) -> Bool { @first <= quarter_hour < @end }
