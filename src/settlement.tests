import ./channels { Channel }

const hour = Span { first: 40, end: 44 }

fn readings_of(usage: [(QuarterHour, WattHours)], channel: Size = 0) -> List<Reading> {
  usage.map(((quarter_hour, amount_wh)) => Reading {
    quarter_hour,
    amount_wh,
    file: 1,
    line: 2,
    channel,
  })
}

fn period(shed: Moment, restored: Moment) -> Period { Period { line: 2, shed, restored } }

test "using more than the baseline counts as zero, and takes nothing from the other intervals" {
  readings = readings_of([(43, 0), (41, 900), (40, 100), (42, 500)])
  outcome = settle(hour, [500, 500, 500, 700], [], readings, [])
  :accepted(settled) = outcome else panic("it's complete")
  expect settled.intervals.map(interval => interval.reduction_wh) == [400, 0, 0, 700]
  expect settled.reduction_wh == 1100
}

test "a doubled interval doesn't make up for a missing one, even if its readings agree" {
  faults = find_faults(hour, [], readings_of([(40, 1), (41, 1), (41, 1), (43, 1)]), [])
  expect faults == Faults {
    channels: [ChannelFaults { channel: 0, missing: [42], doubled: [41] }],
    outside: [],
  }
}

test "readings outside the event don't matter" {
  readings = readings_of([(39, 1), (39, 1), (40, 1), (41, 1), (42, 1), (43, 1), (44, 1), (44, 1)])
  expect find_faults(hour, [], readings, []).is_empty()
}

test "with no readings, every interval is missing" {
  expect find_faults(hour, [], [], []).channels[0].missing == [40, 41, 42, 43]
}

test "a period may touch the event's edges, but not cross them" {
  (start, end) = (hour.starts_at(), hour.ends_at())
  outside = [period(start - 1us, end), period(start, end + 1us), period(end + 1h, end + 2h)]
  readings = readings_of([(40, 1), (41, 1), (42, 1), (43, 1)])
  outcome = settle(hour, [1, 1, 1, 1], [], readings, [period(start, end)] + outside)
  expect outcome == :rejected(Faults { channels: [], outside })
}

test "the longest event at the largest baseline doesn't overflow" {
  event = Span { first: 0, end: 3000 }
  readings = readings_of(List<(QuarterHour, WattHours)>.filled_by(3000, i => (i, 0)))
  outcome = settle(event, List<WattHours>.filled(3000, 1_000_000_000_000), [], readings, [])
  expect outcome is :accepted(settled) and settled.reduction_wh == 3_000_000_000_000_000
}

// ## With channels

const solar_first: Channels = [
  Channel { name: "solar", direction: :export },
  Channel { name: "main", direction: :import },
  Channel { name: "annex", direction: :import },
]

fn whole_hour(channel: Size, amounts: [WattHours]) -> List<Reading> {
  readings_of(List<(QuarterHour, WattHours)>.filled_by(4, i => (40 + i, amounts[i])), channel)
}

test "use is the imports less the exports, and power that's sold earns nothing" {
  readings = whole_hour(2, [20, 400, 10, 0])
    + whole_hour(0, [0, 30, 1_000_000_000_000, 60])
    + whole_hour(1, [100, 150, 50, 60])
  outcome = settle(hour, [500, 500, 500, 700], solar_first, readings, [])
  :accepted(settled) = outcome else panic("it's complete")
  expect settled.intervals.map(interval => interval.used_wh) == [120, 520, 0, 0]
  expect settled.intervals.map(interval => interval.reduction_wh) == [380, 0, 500, 700]
  expect settled.intervals[1].readings.map(reading => reading.amount_wh) == [30, 150, 400]
}

test "one channel's spare readings don't fill another's gap" {
  readings = readings_of([(40, 1), (41, 1), (41, 1), (42, 1), (43, 1)], channel: 2)
    + whole_hour(1, [1, 1, 1, 1])
    + readings_of([(40, 1), (42, 1), (43, 1)], channel: 0)
  expect find_faults(hour, solar_first, readings, []).channels == [
    ChannelFaults { channel: 0, missing: [41], doubled: [] },
    ChannelFaults { channel: 2, missing: [], doubled: [41] },
  ]
}

test "use may be more than any one reading can" {
  channels: Channels = List.filled_by(12, i => Channel { name: "c{i}", direction: :import })
  var readings = List<Reading>()
  for channel in 0..12 {
    readings += whole_hour(channel, List<WattHours>.filled(4, 1_000_000_000_000))
  }

  :accepted(settled) =
    settle(hour, [9, 9, 9, 9], channels, readings, []) else panic("it's complete")
  expect settled.reduction_wh == 0 and settled.intervals[0].used_wh == 12_000_000_000_000
}
