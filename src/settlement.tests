const hour = Span { first: 40, end: 44 }

fn readings_of(usage: [(QuarterHour, WattHours)]) -> List<Reading> {
  usage.map(((quarter_hour, used_wh)) => Reading { quarter_hour, used_wh, file: 1, line: 2 })
}

fn period(shed: Moment, restored: Moment) -> Period { Period { line: 2, shed, restored } }

test "using more than the baseline counts as zero, and takes nothing from the other intervals" {
  readings = readings_of([(43, 0), (41, 900), (40, 100), (42, 500)])
  outcome = settle(hour, [500, 500, 500, 700], readings, [])
  :accepted(settled) = outcome else panic("it's complete")
  expect settled.intervals.map(interval => interval.reduction_wh) == [400, 0, 0, 700]
  expect settled.reduction_wh == 1100
}

test "a doubled interval doesn't make up for a missing one, even if its readings agree" {
  faults = find_faults(hour, readings_of([(40, 1), (41, 1), (41, 1), (43, 1)]), [])
  expect faults == Faults { missing: [42], doubled: [41], outside: [] }
}

test "readings outside the event don't matter" {
  readings = readings_of([(39, 1), (39, 1), (40, 1), (41, 1), (42, 1), (43, 1), (44, 1), (44, 1)])
  expect find_faults(hour, readings, []).is_empty()
}

test "with no readings, every interval is missing" {
  expect find_faults(hour, [], []).missing == [40, 41, 42, 43]
}

test "a period may touch the event's edges, but not cross them" {
  (start, end) = (hour.starts_at(), hour.ends_at())
  outside = [period(start - 1us, end), period(start, end + 1us), period(end + 1h, end + 2h)]
  readings = readings_of([(40, 1), (41, 1), (42, 1), (43, 1)])
  outcome = settle(hour, [1, 1, 1, 1], readings, [period(start, end)] + outside)
  expect outcome == :rejected(Faults { missing: [], doubled: [], outside })
}

test "the longest event at the largest baseline doesn't overflow" {
  event = Span { first: 0, end: 3000 }
  readings = readings_of(List<(QuarterHour, WattHours)>.filled_by(3000, i => (i, 0)))
  outcome = settle(event, List<WattHours>.filled(3000, 1_000_000_000_000), readings, [])
  expect outcome is :accepted(settled) and settled.reduction_wh == 3_000_000_000_000_000
}
