// Decides whether a claim is accepted, and what reduction it has earned.
import server/store
import ./channels { channel_count, Channels, is_export }
import ./quarter_hours { QuarterHour, Span }

// The energy in one quarter-hour. The limit is a load of 4 terawatts.
pub type WattHours = Int where 0 <= it <= 1_000_000_000_000

// `file` is the position of its file in the claim, from 1, and `channel` is that of its channel
// among the facility's, from 0.
pub data Reading {
  quarter_hour: QuarterHour,
  amount_wh: WattHours,
  file: Int,
  line: Int,
  channel: Size = 0,  // A reading that was saved before channels has none, and is its one import's.
}

// The amount was called `used_wh` before channels, and keeps that name so that older data opens.
pub Reading is store.Row { amount_wh as "used_wh" }

// One row of the curtailment log.
pub data Period { line: Int, shed: Moment, restored: Moment } where shed <= restored

// What's wrong with one channel's readings. The quarter-hours are in order.
pub data ChannelFaults { channel: Size, missing: List<QuarterHour>, doubled: List<QuarterHour> }

// What's wrong with a claim. `channels` has just those at fault, in order.
pub data Faults { channels: List<ChannelFaults>, outside: List<Period> }

pub fn Faults.is_empty(self) -> Bool { @channels.is_empty() and @outside.is_empty() }

pub fn find_faults(event: Span, channels: Channels, readings: [Reading], log: [Period]) -> Faults {
  claim every channel in 0..channels_to_cover(channels) {
    result.channels.any(listed => listed.channel == channel)
      == not is_covered(event, readings, channel)
  }

  claim every listed in result.channels {
    listed.channel < channels_to_cover(channels)
      and listed == check_channel(event, readings, listed.channel)
  }

  claim every i in 1..result.channels.size {
    result.channels[i - 1].channel < result.channels[i].channel
  }

  claim result.outside == log.filter(period => not lies_within(period, event))

  var at_fault = List<ChannelFaults>()
  for channel in 0..channel_count(channels) {
    invariant every earlier in 0..channel {
      at_fault.any(listed => listed.channel == earlier) == not is_covered(event, readings, earlier)
    }

    found = check_channel(event, readings, channel)
    if not found.missing.is_empty() or not found.doubled.is_empty() { at_fault.push(found) }
  }

  Faults { channels: at_fault, outside: log.filter(period => not period.is_within(event)) }
}

// Readings outside the event don't matter, since a meter's file usually covers a whole day.
fn check_channel(event: Span, readings: [Reading], channel: Size) -> ChannelFaults {
  claim result.channel == channel
  claim every quarter_hour: QuarterHour {
    result.missing.has(quarter_hour)
      == (event.first <= quarter_hour < event.end
        and times_read(readings, channel, quarter_hour) == 0)
  }

  claim every quarter_hour: QuarterHour {
    result.doubled.has(quarter_hour)
      == (event.first <= quarter_hour < event.end
        and times_read(readings, channel, quarter_hour) > 1)
  }

  claim is_rising(result.missing) and is_rising(result.doubled)
  claim (result.missing.is_empty() and result.doubled.is_empty())
    == is_covered(event, readings, channel)

  counts = count_readings(event, readings, channel)
  var missing = List<QuarterHour>(), doubled = List<QuarterHour>()
  for quarter_hour in event.first..event.end {
    count = counts[quarter_hour - event.first]
    if count == 0 { missing.push(quarter_hour) }
    if count > 1 { doubled.push(quarter_hour) }
  }

  ChannelFaults { channel, missing, doubled }
}

fn count_readings(event: Span, readings: [Reading], channel: Size) -> List<Int> {
  claim result.size == event.size()
  claim every i in 0..result.size { result[i] == times_read(readings, channel, event.first + i) }

  var counts = List.filled(event.size(), 0)
  for reading in readings {
    if reading.channel == channel and event.has(reading.quarter_hour) {
      counts[reading.quarter_hour - event.first] += 1
    }
  }

  counts
}

fn Period.is_within(self, event: Span) -> Bool {
  event.starts_at() <= @shed and @restored <= event.ends_at()
}

// `readings` has one for each channel, in order. `used_wh` may be more than any of them can.
pub data Interval {
  quarter_hour: QuarterHour,
  readings: List<Reading>,
  used_wh: Int,
  baseline_wh: WattHours,
  reduction_wh: WattHours,
}

pub Interval is store.Row {
  version = 2
  fn upgrade(take old: IntervalV1) -> Interval {
    IntervalV1 { reading, baseline_wh, reduction_wh } = old
    Interval {
      quarter_hour: reading.quarter_hour,
      readings: [reading],
      used_wh: reading.amount_wh,
      baseline_wh,
      reduction_wh,
    }
  }
}

// An Interval as it was saved before facilities had channels.
data IntervalV1 { reading: Reading, baseline_wh: WattHours, reduction_wh: WattHours }
pub IntervalV1 is store.Row

// Only `settle` can make one, and no code can change it afterward. `channels` are the facility's at
// that time.
pub type Settlement {
  pub readonly intervals: List<Interval>,
  pub readonly reduction_wh: Int,
  pub readonly channels: Channels = [],  // One that was saved before channels has none.
}

pub Settlement is store.Row

pub type Outcome = accepted(Settlement) | rejected(Faults)

// `baselines` has the facility's baseline for each of the event's quarter-hours.
pub fn settle(
  event: Span,
  baselines: [WattHours],
  channels: Channels,
  readings: [Reading],
  log: [Period],
) -> Outcome {
  require baselines.size == event.size()

  claim never panics
  claim (result is :accepted(_)) == is_acceptable(event, channels, readings, log)
  claim if result is :rejected(faults) { faults == find_faults(event, channels, readings, log) }
  claim if result is :accepted(settled) {
    is_settlement_of(settled, event, baselines, channels, readings)
  }

  // Nobody is left owing energy, or is credited with more than they'd have used, however much they
  // exported.
  claim if result is :accepted(settled) {
    every i, interval in settled.intervals { 0 <= interval.reduction_wh <= baselines[i] }
  }

  faults = find_faults(event, channels, readings, log)
  if not faults.is_empty() { return :rejected(faults) }

  lined_up = List.filled_by(channel_count(channels), channel => line_up(event, readings, channel))
  var intervals = List<Interval>()
  for i, baseline_wh in baselines {
    found = lined_up.map(column => column[i] else panic("no quarter-hour is missing"))
    used_wh = net_use(channels, found)
    intervals.push(Interval {
      quarter_hour: event.first + i,
      readings: found,
      used_wh,
      baseline_wh,
      reduction_wh: max(baseline_wh - used_wh, 0),
    })
  }

  :accepted(Settlement {
    reduction_wh: intervals.sum(interval => interval.reduction_wh),
    intervals,
    channels,
  })
}

// We pay for load that's shed and never for power that's sold, so use stops at zero.
fn net_use(channels: Channels, readings: [Reading]) -> Int {
  claim result == max(imported(channels, readings) - exported(channels, readings), 0)

  var net_wh = 0
  for Reading { channel, amount_wh, .. } in readings {
    if is_export(channels, channel) { net_wh -= amount_wh } else { net_wh += amount_wh }
  }

  max(net_wh, 0)
}

// Returns the channel's reading for each of the event's quarter-hours that has one.
fn line_up(event: Span, readings: [Reading], channel: Size) -> List<Reading?> {
  claim result.size == event.size()
  claim every i, found in result {
    match found {
      some(reading) => readings.has(reading)
        and reading.channel == channel
        and reading.quarter_hour == event.first + i
      none => times_read(readings, channel, event.first + i) == 0
    }
  }

  var lined_up = List<Reading?>.filled(event.size(), none)
  for reading in readings {
    if reading.channel == channel and event.has(reading.quarter_hour) {
      lined_up[reading.quarter_hour - event.first] = reading
    }
  }

  lined_up
}

// ## Terms for the claims
//
// Some of these look like `channel_count`, `is_within` and `net_use`. Keep them separate from that
// code, or one slip would change both it and the claim that checks it.

// A facility that has registered no channels has one to cover.
pub spec fn channels_to_cover(channels: Channels) -> Int { max(channels.size, 1) }

pub spec fn times_read(readings: [Reading], channel: Int, quarter_hour: Int) -> Int {
  readings.count(reading => reading.channel == channel and reading.quarter_hour == quarter_hour)
}

// The channel has exactly one reading in each of the event's quarter-hours.
spec fn is_covered(event: Span, readings: [Reading], channel: Int) -> Bool {
  every quarter_hour in event.first..event.end { times_read(readings, channel, quarter_hour) == 1 }
}

// Each is later than the one before it, so none comes twice.
pub spec fn is_rising(listed: [QuarterHour]) -> Bool {
  every i in 1..listed.size { listed[i - 1] < listed[i] }
}

spec fn lies_within(period: Period, event: Span) -> Bool {
  event.starts_at() <= period.shed and period.restored <= event.ends_at()
}

// Every channel is covered, and every period lies within the event.
pub spec fn is_acceptable(
  event: Span,
  channels: Channels,
  readings: [Reading],
  log: [Period],
) -> Bool {
  (every channel in 0..channels_to_cover(channels) { is_covered(event, readings, channel) })
    and every period in log { lies_within(period, event) }
}

// It settles each of the event's quarter-hours in order, and its reduction is their sum.
pub spec fn is_settlement_of(
  settled: Settlement,
  event: Span,
  baselines: [WattHours],
  channels: Channels,
  readings: [Reading],
) -> Bool {
  settled.channels == channels
    and settled.intervals.size == event.size()
    and settled.reduction_wh == settled.intervals.sum(interval => interval.reduction_wh)
    and every i, interval in settled.intervals {
      interval.quarter_hour == event.first + i
        and interval.baseline_wh == baselines[i]
        and is_settled(interval, channels, readings)
    }
}

// The interval has each channel's reading for its quarter-hour, and earns what they come to.
spec fn is_settled(interval: Interval, channels: Channels, readings: [Reading]) -> Bool {
  interval.readings.size == channels_to_cover(channels)
    and (every channel, reading in interval.readings {
      readings.has(reading)
        and reading.channel == channel
        and reading.quarter_hour == interval.quarter_hour
    })
    and interval.used_wh
      == max(imported(channels, interval.readings) - exported(channels, interval.readings), 0)
    and interval.reduction_wh == max(interval.baseline_wh - interval.used_wh, 0)
}

spec fn imported(channels: Channels, readings: [Reading]) -> Int {
  readings.sum(reading => if goes_out(channels, reading) { 0 } else { reading.amount_wh })
}

spec fn exported(channels: Channels, readings: [Reading]) -> Int {
  readings.sum(reading => if goes_out(channels, reading) { reading.amount_wh } else { 0 })
}

spec fn goes_out(channels: Channels, reading: Reading) -> Bool {
  reading.channel < channels.size and channels[reading.channel].direction is :export
}
