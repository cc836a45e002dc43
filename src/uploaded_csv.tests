import ./curtailment_log
import ./helpers
import ./interval_file
import ./settlement { Period, Reading }

// A column that neither reader asks for. There are so few names that they often repeat.
table Other | heading: Str {
  flag      | "flag"
  loud_flag | " FLAG"
  unnamed   | ""
  space     | " "
  end       | "end"
}

data Extra { other: Other, place: u8, cell: Text }
type Extras = List<Extra> where it.size <= 8

// Writes a header and one row, with the extra columns among their own.
fn with_columns(names: [Text], cells: [Text], extras: [Extra]) -> Text {
  var header = copy names, row = copy cells
  for Extra { other, place, cell } in extras {
    at = Int(place) % (header.size + 1)
    header.insert(at, other.heading)
    row.insert(at, cell)
  }

  var file = csv.Writer.for_programs(',')
  file.write_row(header)
  file.write_row(row)
  file.take_text()
}

test "other columns make no difference to an interval file or a log" (extras: Extras) {
  (from, to) = ("2026-07-14T19:00:00Z", "2026-07-14T19:15:00Z")
  (event, local_zone) = (helpers.span(from, to), helpers.new_york())

  file = with_columns(["start", each("wh", "kwh")], [from, "0"], extras)
  expect interval_file.read(file, 1, event, local_zone)
    == [Reading { quarter_hour: event.first, amount_wh: 0, file: 1, line: 2 }]

  log = with_columns(["shed", "restored"], [from, to], extras)
  expect curtailment_log.read(log, local_zone)
    == [Period { line: 2, shed: event.starts_at(), restored: event.ends_at() }]
}

test "a column that's read can't come twice" {
  (event, local_zone) = (helpers.fall_back_day(), helpers.new_york())
  header = each("start,wh, Start", "start,wh,wh", "start,kwh,KWH")
  expect interval_file.read("{header}\n2026-11-01,1,2", 1, event, local_zone) fails Unreadable {
    line: 1,
    ..,
  }

  log = "shed,restored,{each("shed", "restored")}\n2026-11-01,2026-11-01,2026-11-01"
  expect curtailment_log.read(log, local_zone) fails Unreadable { line: 1, .. }
}

// Its cells may have slipped into the wrong columns.
test "a row has as many cells as the header" {
  log = "shed,restored,note\n2026-11-01,2026-11-01{each("", ",a,b", ",a,")}"
  expect curtailment_log.read(log, helpers.new_york()) fails Unreadable { line: 2, .. }
}

test "a blank row is skipped, however many cells it has" {
  log = "shed,restored\n{each("", " ", ",", ", ,,")}\n2026-11-01,2026-11-01"
  expect curtailment_log.read(log, helpers.new_york()).map(period => period.line) == [3]
}

fn first_bad_line(file: Str) -> Int? {
  each_row(file, ["a"], optional: ["b"], row => {
    if row.get("a") == "x" { fail bad_row(row, "it's bad") }
  }) catch e {
    return e.line
  }

  none
}

// The files are every sequence of three of these lines, so each kind of fault comes in each place.
test "blank lines at the top move a fault's line down by as many" {
  lines = ["a", "b", "a,a", "a,b,b", "x", "\"", "a\"", "a\rb"]
  file = "{each(lines)}\n{each(lines)}\n{each(lines)}"
  expect first_bad_line("\n\r\n{file}") == first_bad_line(file).map(line => line + 2)
}
