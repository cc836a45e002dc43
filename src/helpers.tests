import time
import zone { Zone }
import ./baseline { Baseline }
import ./channels { Channel, Channels }
import ./local_time
import ./quarter_hours { QuarterHour, Span }
import ./settlement { WattHours }

// Its clocks went forward on 8 March 2026, and back on 1 November.
pub fn new_york() -> Zone { local_time.zone_named("America/New_York") }

pub fn moment(text: Str) -> Moment { time.parse(text) else panic("that isn't RFC 3339") }

pub fn quarter_hour(text: Str) -> QuarterHour {
  quarter_hours.starting_at(moment(text)) else panic("that isn't on a quarter-hour")
}

pub fn span(from: Str, to: Str) -> Span {
  Span { first: quarter_hour(from), end: quarter_hour(to) }
}

pub fn fall_back_day() -> Span {
  span("2026-11-01T00:00:00-04:00", "2026-11-02T00:00:00-05:00")
}

pub fn spring_forward_day() -> Span {
  span("2026-03-08T00:00:00-05:00", "2026-03-09T00:00:00-04:00")
}

// An interval file with a row for each of the span's quarter-hours, as `pattern` writes them in New
// York.
pub fn meter_file(covered: Span, pattern: Str = "%F %R", used_wh: fn(Int) -> Int) -> Text {
  var file = "start,wh\n"
  local_zone = new_york()
  for i in 0..covered.size() {
    file.add("{local_zone.format(pattern, covered.starts_at() + 15m * i)},{used_wh(i)}\n")
  }

  file
}

// A baseline in which no two amounts are alike: 1,000 Wh at midnight, and 10 more each
// quarter-hour.
pub fn rising_baseline() -> Baseline { List<WattHours>.filled_by(96, i => 1000 + 10 * i) }

pub const main_annex_solar: Channels = [
  Channel { name: "main", direction: :import },
  Channel { name: "annex", direction: :import },
  Channel { name: "solar", direction: :export },
]
