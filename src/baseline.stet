// What a facility would have used if it hadn't cut its load.
import zone { Zone }
import ./quarter_hours { QuarterHour, Span }
import ./settlement { WattHours }

// One amount for each quarter-hour on the facility's clock, from 00:00 to 23:45.
pub type Baseline = List<WattHours> where it.size == 96, "must have 96 amounts"

// How many whole quarter-hours the facility's clock shows since midnight, as this one starts.
spec fn clock_position(quarter_hour: QuarterHour, local_zone: Zone) -> Int {
  offset = local_zone.offset_at(quarter_hours.start_of(quarter_hour))
  (quarter_hour * 900 + offset.seconds).floor_mod(24 * 3600) / 900
}

// The years 3 to 9983, since a clock stops at the ends of the four-digit years.
pub spec fn has_clock_time(quarter_hour: Int) -> Bool { -69_000_000 <= quarter_hour <= 281_000_000 }

// Returns the baseline of each of the event's quarter-hours. An hour that the clocks repeat uses
// its amounts twice, and one that they skip doesn't use them.
pub fn during(event: Span, baseline: Baseline, local_zone: Zone) -> List<WattHours> {
  claim result.size == event.size()
  claim every i in 0..event.size() {
    if has_clock_time(event.first + i) {
      result[i] == baseline[clock_position(event.first + i, local_zone)]
    }
  }

  List<WattHours>.filled_by(event.size(), i => {
    clock = local_zone.to_local(quarter_hours.start_of(event.first + i)).time
    baseline[clock.hour * 4 + clock.minute / 15]
  })
}
