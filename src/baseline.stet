// What a facility would have used if it hadn't cut its load.
import zone { Zone }
import ./quarter_hours { Span }
import ./settlement { WattHours }

// One amount for each quarter-hour on the facility's clock, from 00:00 to 23:45.
pub type Baseline = List<WattHours> where it.size == 96, "must have 96 amounts"

// Returns the baseline of each of the event's quarter-hours. An hour that the clocks repeat uses
// its amounts twice, and one that they skip doesn't use them.
pub fn during(event: Span, baseline: Baseline, local_zone: Zone) -> List<WattHours> {
  claim result.size == event.size()

  List<WattHours>.filled_by(event.size(), i => {
    clock = local_zone.to_local(quarter_hours.start_of(event.first + i)).time
    baseline[clock.hour * 4 + clock.minute / 15]
  })
}
