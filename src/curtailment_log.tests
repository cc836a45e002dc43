import ./helpers { moment, new_york }

test "a log's times are local unless they have an offset" {
  log = """
    Equipment,Shed,Restored
    Chiller 2,2026-07-14 15:02:30,2026-07-14T20:00Z
    "Pump, east",2026-11-01T01:45-04:00,2026-11-01T01:15-05:00
    """
  expect read(log, new_york()) == [
    Period {
      line: 2,
      shed: moment("2026-07-14T19:02:30Z"),
      restored: moment("2026-07-14T20:00:00Z"),
    },
    Period {
      line: 3,
      shed: moment("2026-11-01T05:45:00Z"),
      restored: moment("2026-11-01T06:15:00Z"),
    },
  ]
}

// A period that went unread would never be checked against the event.
test "every row gives one period, however they overlap" (minutes: List<(u16, u8)>) {
  midnight = moment("2026-07-14T00:00:00Z")
  var log = "shed,restored\n", expected = List<Period>()
  for at, (offset, length) in minutes + [(0, 0), (0, 0), (0, 0)] {
    shed = midnight + 1m * Int(offset)
    restored = shed + 1m * Int(length)
    log.add("{shed},{restored}\n")
    expected.push(Period { line: at + 2, shed, restored })
  }

  expect read(log, new_york()) == expected
}

test "a period that's unfinished, backward or in doubt is refused" {
  (row, expected) = each(
    ("2026-07-14 15:00,", "restored must be a time such as 2027-07-14 15:00"),
    ("2026-07-14 15:00,2026-07-14 14:59", "restored can't be before shed"),
    ("2026-11-01 01:30,2026-11-01 03:00", "shed happens twice that day, so add its UTC offset"),
    ("2026-03-08 01:30,2026-03-08 02:30", "restored is skipped when the clocks go forward"),
  )
  expect read("shed,restored\n{row}", new_york()) fails Unreadable { line: 2, reason }
    and reason == expected
}

test "a log needs both columns and a period" {
  log = each("", "shed,restored\n", "shed\n2026-07-14 15:00")
  expect read(log, new_york()) fails Unreadable { line: 1, .. }
}
