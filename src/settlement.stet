// Decides whether a claim is accepted, and what reduction it has earned.
import server/store
import ./quarter_hours { QuarterHour, Span }

// The energy used in one quarter-hour. The limit is a load of 4 terawatts.
pub type WattHours = Int where 0 <= it <= 1_000_000_000_000

// `file` is the position of its file in the claim, from 1.
pub data Reading { quarter_hour: QuarterHour, used_wh: WattHours, file: Int, line: Int }

// One row of the curtailment log.
pub data Period { line: Int, shed: Moment, restored: Moment } where shed <= restored

// What's wrong with a claim. The quarter-hours are in order.
pub data Faults { missing: List<QuarterHour>, doubled: List<QuarterHour>, outside: List<Period> }

pub fn Faults.is_empty(self) -> Bool {
  @missing.is_empty() and @doubled.is_empty() and @outside.is_empty()
}

pub spec fn times_read(readings: [Reading], quarter_hour: Int) -> Int {
  readings.count(reading => reading.quarter_hour == quarter_hour)
}

// Each is later than the one before it, so none comes twice.
pub spec fn is_rising(listed: [QuarterHour]) -> Bool {
  every i in 1..listed.size { listed[i - 1] < listed[i] }
}

// Readings outside the event don't matter, since a meter's file usually covers a whole day.
pub fn find_faults(event: Span, readings: [Reading], log: [Period]) -> Faults {
  claim every quarter_hour: QuarterHour {
    result.missing.has(quarter_hour)
      == (event.first <= quarter_hour < event.end and times_read(readings, quarter_hour) == 0)
  }

  claim every quarter_hour: QuarterHour {
    result.doubled.has(quarter_hour)
      == (event.first <= quarter_hour < event.end and times_read(readings, quarter_hour) > 1)
  }

  claim every period: Period {
    result.outside.has(period)
      == (log.has(period)
        and (period.shed < event.starts_at() or period.restored > event.ends_at()))
  }

  claim is_rising(result.missing) and is_rising(result.doubled)
  claim result.outside
    == log.filter(period => period.shed < event.starts_at() or period.restored > event.ends_at())

  counts = count_readings(event, readings)
  var missing = List<QuarterHour>(), doubled = List<QuarterHour>()
  for quarter_hour in event.first..event.end {
    count = counts[quarter_hour - event.first]
    if count == 0 { missing.push(quarter_hour) }
    if count > 1 { doubled.push(quarter_hour) }
  }

  Faults { missing, doubled, outside: log.filter(period => not period.is_within(event)) }
}

fn count_readings(event: Span, readings: [Reading]) -> List<Int> {
  claim result.size == event.size()
  claim every i in 0..result.size { result[i] == times_read(readings, event.first + i) }

  var counts = List.filled(event.size(), 0)
  for reading in readings {
    if event.has(reading.quarter_hour) { counts[reading.quarter_hour - event.first] += 1 }
  }

  counts
}

fn Period.is_within(self, event: Span) -> Bool {
  event.starts_at() <= @shed and @restored <= event.ends_at()
}

pub data Interval { reading: Reading, baseline_wh: WattHours, reduction_wh: WattHours }

// Only `settle` can make one, and no code can change it afterward.
pub type Settlement { pub readonly intervals: List<Interval>, pub readonly reduction_wh: Int }
pub Settlement is store.Row

pub type Outcome = accepted(Settlement) | rejected(Faults)

// `baselines` has the facility's baseline for each of the event's quarter-hours.
pub fn settle(event: Span, baselines: [WattHours], readings: [Reading], log: [Period]) -> Outcome {
  require baselines.size == event.size()

  claim never panics
  claim (result is :accepted(_))
    == ((every quarter_hour in event.first..event.end { times_read(readings, quarter_hour) == 1 })
      and every period in log {
        event.starts_at() <= period.shed and period.restored <= event.ends_at()
      })

  claim if result is :rejected(faults) { faults == find_faults(event, readings, log) }
  claim if result is :accepted(settled) {
    settled.intervals.size == event.size()
      and settled.reduction_wh == settled.intervals.sum(interval => interval.reduction_wh)
      and every i, interval in settled.intervals {
        readings.has(interval.reading)
          and interval.reading.quarter_hour == event.first + i
          and interval.baseline_wh == baselines[i]
          and interval.reduction_wh == max(baselines[i] - interval.reading.used_wh, 0)
      }
  }

  // Nobody is left owing energy, or is credited with more than they'd have used.
  claim if result is :accepted(settled) { 0 <= settled.reduction_wh <= baselines.sum() }

  faults = find_faults(event, readings, log)
  if not faults.is_empty() { return :rejected(faults) }

  var intervals = List<Interval>()
  for i, found in line_up(event, readings) {
    reading = found else panic("no quarter-hour is missing")
    reduction_wh = max(baselines[i] - reading.used_wh, 0)
    intervals.push(Interval { reading, baseline_wh: baselines[i], reduction_wh })
  }

  :accepted(Settlement {
    reduction_wh: intervals.sum(interval => interval.reduction_wh),
    intervals,
  })
}

// Returns a reading for each of the event's quarter-hours that has one.
fn line_up(event: Span, readings: [Reading]) -> List<Reading?> {
  claim result.size == event.size()
  claim every i, found in result {
    match found {
      some(reading) => readings.has(reading) and reading.quarter_hour == event.first + i
      none => times_read(readings, event.first + i) == 0
    }
  }

  var lined_up = List<Reading?>.filled(event.size(), none)
  for reading in readings {
    if event.has(reading.quarter_hour) { lined_up[reading.quarter_hour - event.first] = reading }
  }

  lined_up
}
