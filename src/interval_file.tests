import ./helpers { fall_back_day, meter_file, span, spring_forward_day }
import ./uploaded_csv { Unreadable }

fn afternoon() -> Span {
  span("2026-07-14T15:00:00-04:00", "2026-07-14T16:00:00-04:00")
}

// Returns each reading's position in the event, and its energy.
fn usage(file: [u8], event: Span) -> List<(Int, Int)> {
  readings = read(file, 1, event, helpers.new_york())
  readings.map(reading => (reading.quarter_hour - event.first, Int(reading.used_wh)))
}

// A file for 1 November, from rows such as "01:15,7".
fn fall_back_file(rows: [Str]) -> Text {
  "start,wh\n" + rows.map(row => "2026-11-01 {row}\n").join("")
}

test "every row of a day lands on its own quarter-hour, however its times are written" {
  (day, size) = each((fall_back_day(), 100), (spring_forward_day(), 92))
  file = meter_file(day, each("%F %R", "%FT%T", "%FT%T%:z"), i => i)
  expect usage(file, day) == List<(Int, Int)>.filled_by(size, i => (i, i))
}

test "any event on a fall-back day gets its own rows from the day's file" (a: u8, b: u8) {
  (day, from, to) = (fall_back_day(), Int(min(a % 100, b % 100)), Int(max(a % 100, b % 100)) + 1)
  event = Span { first: day.first + from, end: day.first + to }
  expect usage(meter_file(day, i => i), event)
    == List<(Int, Int)>.filled_by(to - from, i => (i, from + i))
}

test "a gap in the first pass of the repeated hour isn't filled from the second" {
  file = fall_back_file(["01:00,1", "01:30,2", "01:00,3", "01:15,4", "01:15,5"])
  expect usage(file, fall_back_day()) == [(4, 1), (6, 2), (8, 3), (9, 4), (9, 5)]
}

test "the repeated hour isn't guessed at if the rows are newest first" {
  file = fall_back_file(["02:00,1", "01:45,2", "01:30,3"])
  event = span("2026-11-01T01:30:00-04:00", "2026-11-01T01:45:00-04:00")
  expect usage(file, event) fails Unreadable { line: 4, .. }
  expect usage(file, span("2026-11-01T02:00:00-05:00", "2026-11-01T03:00:00-05:00")) == [(0, 1)]
  expect usage(fall_back_file(["01:00-05:00,1", "01:00-04:00,2"]), fall_back_day())
    == [(8, 1), (4, 2)]
}

test "the repeated hour isn't guessed at after the rows have jumped back" {
  file = fall_back_file(["02:00,1", "00:45,2", "01:00,3"])
  expect usage(file, fall_back_day()) fails Unreadable { line: 4, .. }

  // The rows have been in the second pass, so the last one can't be the first.
  expect usage(fall_back_file(["01:45,1", "01:00,2", "00:45,3", "01:15,4"]), fall_back_day())
    == [(7, 1), (8, 2), (3, 3), (9, 4)]
}

test "a time that the clocks skip is refused, unless the event is at another hour" {
  file = "start,wh\n2026-03-08 02:15,0\n"
  expect usage(file, spring_forward_day()) fails Unreadable { line: 2, .. }
  expect usage(file, afternoon()) == []
}

test "a file may be in kWh and UTC, with other columns, blank rows and a byte-order mark" {
  file =
    concat(["\u{feff}Meter, KWH ,Start\r\n\"a,", [0xfc], "\", 1.25 ,2026-07-14T19:15Z\r\n,,\r\n"])
  expect usage(file, afternoon()) == [(1, 1250)]
}

test "a row outside the event needs only a time" {
  expect usage("start,wh\n2026-07-14 14:45,\n2026-07-14 16:00,-5\n2026-07-14 16:07,1", afternoon())
    == []
}

test "a file that can't be read says where" {
  (file, line) = each(
    ("", 1),
    ("time,wh\n2026-07-14 15:00,1", 1),
    ("start,wh,WH\n2026-07-14 15:00,1,2", 1),
    ("start,wh,kwh\n2026-07-14 15:00,1,2", 2),
    ("start,kw\n2026-07-14 15:00,1", 2),
    ("start,wh\n\n7/14/26 15:00,1", 3),
    ("start,wh\n2026-07-14 15:05,1", 2),
    ("start,wh\n2026-07-14 14:50,1", 2),
    ("start,wh\n2026-07-14 15:00,", 2),
    ("start,wh\n2026-07-14 15:00,-1", 2),
    ("start,wh\n2026-07-14 15:00,1.5", 2),
    ("start,wh\n2026-07-14 15:00,1,500", 2),
    ("start,wh\n2026-07-14 15:00,1000000000001", 2),
    ("start,kwh\n2026-07-14 15:00,0.0005", 2),
    ("start,wh\n2026-07-14 15:00,\"1", 2),
  )
  expect usage(file, afternoon()) fails Unreadable { line: found, .. } and found == line
}

test "no cell makes the reader panic" (start: Text, energy: Text, is_on_time: Bool) {
  file = "start,{each("wh", "kwh")}\n{if is_on_time { "2026-07-14 15:00" } else { start }},{energy}"
  _ = usage(file, afternoon()) catch _ { return }
}
