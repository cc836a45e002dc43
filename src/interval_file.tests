import random
import ./helpers { fall_back_day, main_annex_solar, meter_file, span, spring_forward_day }
import ./uploaded_csv { Unreadable }

fn afternoon() -> Span {
  span("2026-07-14T15:00:00-04:00", "2026-07-14T16:00:00-04:00")
}

// Returns each reading's position in the event, and its energy.
fn usage(file: [u8], event: Span) -> List<(Int, Int)> {
  readings = read(file, 1, event, helpers.new_york())
  readings.map(reading => (reading.quarter_hour - event.first, Int(reading.amount_wh)))
}

// A file for 1 November, from rows such as "01:15,7".
fn fall_back_file(rows: [Str]) -> Text {
  "start,wh\n" + rows.map(row => "2026-11-01 {row}\n").join("")
}

test "every row of a day lands on its own quarter-hour, however its times are written" {
  (day, size) = each((fall_back_day(), 100), (spring_forward_day(), 92))
  file = meter_file(day, each("%F %R", "%FT%T", "%FT%T%:z"), i => i)
  expect usage(file, day) == List<(Int, Int)>.filled_by(size, i => (i, i))
}

test "any event on a fall-back day gets its own rows from the day's file" (a: u8, b: u8) {
  (day, from, to) = (fall_back_day(), Int(min(a % 100, b % 100)), Int(max(a % 100, b % 100)) + 1)
  event = Span { first: day.first + from, end: day.first + to }
  expect usage(meter_file(day, i => i), event)
    == List<(Int, Int)>.filled_by(to - from, i => (i, from + i))
}

// Each row's energy is its place in the day, so a reading shows where it belongs. The files are
// each run of at least an hour's rows near the change, whose repeated hour is places 4 to 11.
test "a reading is never moved to another quarter-hour, whichever way its file runs" {
  (day, is_newest_first) = (fall_back_day(), each(false, true))

  // A file that's oldest first and begins in the second pass looks like one with a gap (NOTES.md).
  from = if is_newest_first { each(0..14) } else { each(0..8) }
  for to in from + 4..=18 {
    whole = meter_file(Span { first: day.first + from, end: day.first + to }, i => from + i)
    rows = whole.lines()[1..]
    file = "start,wh\n" + if is_newest_first { rows.reversed().join("\n") } else { rows.join("\n") }

    for place in 0..18 {
      found = usage(file, Span { first: day.first + place, end: day.first + place + 1 }) catch _ {
        expect is_newest_first and 4 <= place < 12
        continue
      }

      expect found == if from <= place < to { [(0, place)] } else { [] }
    }
  }
}

test "a gap in the first pass of the repeated hour isn't filled from the second" {
  file = fall_back_file(["01:00,1", "01:30,2", "01:00,3", "01:15,4", "01:15,5"])
  expect usage(file, fall_back_day()) == [(4, 1), (6, 2), (8, 3), (9, 4), (9, 5)]
}

test "a time that comes twice running in the repeated hour is one pass and then the other" {
  expect usage(fall_back_file(["01:45,1", "01:45,2"]), fall_back_day()) == [(7, 1), (11, 2)]
}

test "a time that can't be placed is refused if either way of reading it is in the event" {
  (file, from, to) = each(
    (fall_back_file(["02:00,1", "01:30,2"]), "2026-11-01T05:30:00Z", "2026-11-01T05:45:00Z"),
    (fall_back_file(["02:00,1", "01:30,2"]), "2026-11-01T06:30:00Z", "2026-11-01T06:45:00Z"),
    (skipped_time_file(), "2026-03-08T06:15:00Z", "2026-03-08T06:30:00Z"),
    (skipped_time_file(), "2026-03-08T07:15:00Z", "2026-03-08T07:30:00Z"),
  )
  expect usage(file, span(from, to)) fails Unreadable { line: 3, .. }
}

fn skipped_time_file() -> Text { "start,wh\n2026-03-08 00:00,1\n2026-03-08 02:15,2" }

test "the repeated hour isn't guessed at if the rows are newest first" {
  file = fall_back_file(["02:00,1", "01:45,2", "01:30,3"])
  event = span("2026-11-01T01:30:00-04:00", "2026-11-01T01:45:00-04:00")
  expect usage(file, event) fails Unreadable { line: 4, .. }
  expect usage(file, span("2026-11-01T02:00:00-05:00", "2026-11-01T03:00:00-05:00")) == [(0, 1)]
  expect usage(fall_back_file(["01:00-05:00,1", "01:00-04:00,2"]), fall_back_day())
    == [(8, 1), (4, 2)]
}

test "a file that's newest first isn't guessed at if it begins in the repeated hour" {
  second_pass = ["01:45,0", "01:30,0", "01:15,0", "01:00,0"]
  first_pass = ["01:45,900", "01:30,900", "01:15,900", "01:00,900"]
  event = span("2026-11-01T01:45:00-04:00", "2026-11-01T01:00:00-05:00")
  expect usage(fall_back_file(second_pass[..] + first_pass), event) fails Unreadable { line: 4, .. }

  // This one stops before the second pass, so it has no reading for the event.
  later_event = span("2026-11-01T01:00:00-05:00", "2026-11-01T01:15:00-05:00")
  file = fall_back_file(["01:15,1", "01:00,2", "00:45,3"])
  expect usage(file, later_event) fails Unreadable { line: 4, .. }
}

test "the repeated hour isn't guessed at after the rows have jumped back" {
  file = fall_back_file(["02:00,1", "00:45,2", "01:00,3"])
  expect usage(file, fall_back_day()) fails Unreadable { line: 4, .. }

  // The first three rows may be newest first, so 01:00 may be in either pass.
  mixed = fall_back_file(["01:45,1", "01:00,2", "00:45,3", "01:15,4"])
  expect usage(mixed, fall_back_day()) fails Unreadable { line: 4, .. }
}

test "rows may go back before the repeated hour is reached, and after it's left" {
  file = fall_back_file(["00:45,1", "00:30,2", "01:45,3", "01:00,4", "02:00,5", "00:45,6"])
  expect usage(file, fall_back_day()) == [(3, 1), (2, 2), (7, 3), (8, 4), (12, 5), (3, 6)]
}

test "a time that the clocks skip is refused, unless the event is at another hour" {
  file = "start,wh\n2026-03-08 02:15,0\n"
  expect usage(file, spring_forward_day()) fails Unreadable { line: 2, .. }
  expect usage(file, afternoon()) == []
}

test "a file may be in kWh and UTC, with other columns, blank rows and a byte-order mark" {
  file =
    concat(["\u{feff}Meter, KWH ,Start\r\n\"a,", [0xfc], "\", 1.25 ,2026-07-14T19:15Z\r\n,,\r\n"])
  expect usage(file, afternoon()) == [(1, 1250)]
}

// The rows are in any order, and may be doubled or up to an hour outside the event.
test "every row in the event gives one reading, with its own energy and line" (
  rows: List<(u8, WattHours)>,
) {
  (event, is_kwh) = (afternoon(), each(false, true))
  var file: Text = if is_kwh { "start,kwh\n" } else { "start,wh\n" }, expected = List<Reading>()
  for at, (place, used_wh) in rows {
    position = Int(place % 12)
    energy: Text = if is_kwh {
      "{used_wh / 1000}.{(used_wh % 1000).zero_pad(3)}"
    } else {
      "{used_wh}"
    }

    file.add("2026-07-14 {14 + position / 4}:{(position % 4 * 15).zero_pad(2)} , {energy} \n")
    if 4 <= position < 8 {
      quarter_hour = event.first + position - 4
      expected.push(Reading { quarter_hour, amount_wh: used_wh, file: 7, line: at + 2 })
    }
  }

  expect read(file, 7, event, helpers.new_york()) == expected
}

test "columns that aren't read may share a name" {
  header = each(
    concat(["start,wh,flag,flag"]),
    concat(["start,wh, , "]),
    concat(["start,wh,Z", [0xe4], "hler,Z", [0xf6], "hler"]),
  )
  expect usage(concat([header, "\n2026-07-14 15:00,400,A,B"]), afternoon()) == [(0, 400)]
}

test "a file may have 1,000 columns, and no more" {
  expect usage(wide_file(1000), afternoon()) == [(0, 5)]
  expect usage(wide_file(1001), afternoon()) fails Unreadable { line: 1, .. }
}

fn wide_file(columns: Int) -> Text {
  names = List<Text>.filled_by(columns - 2, i => "c{i},").join("")
  "{names}start,wh\n{",".repeat(columns - 2)}2026-07-14 15:00,5"
}

test "a row outside the event needs only a time" {
  expect usage("start,wh\n2026-07-14 14:45,\n2026-07-14 16:00,-5\n2026-07-14 16:07,1", afternoon())
    == []
}

test "a file that can't be read says where" {
  (file, line) = each(
    ("", 1),
    ("time,wh\n2026-07-14 15:00,1", 1),
    ("\n\ntime,wh\n2026-07-14 15:00,1", 3),
    ("start,wh,WH\n2026-07-14 15:00,1,2", 1),
    ("start,wh,kwh\n2026-07-14 15:00,1,2", 2),
    ("start,kw\n2026-07-14 15:00,1", 2),
    ("start,wh\n\n7/14/26 15:00,1", 3),
    ("start,wh\n2026-07-14 15:05,1", 2),
    ("start,wh\n2026-07-14 14:50,1", 2),
    ("start,wh\n2026-07-14 15:59,1", 2),
    ("start,wh\n2026-07-14 15:00,", 2),
    ("start,wh\n2026-07-14 15:00,-1", 2),
    ("start,wh\n2026-07-14 15:00,1.5", 2),
    ("start,wh\n2026-07-14 15:00,1,500", 2),
    ("start,wh\n2026-07-14 15:00,1000000000001", 2),
    ("start,kwh\n2026-07-14 15:00,0.0005", 2),
    ("start,wh\n2026-07-14 15:00,\"1", 2),
  )
  expect usage(file, afternoon()) fails Unreadable { line: found, .. } and found == line
}

test "no cell makes the reader panic" (start: Text, energy: Text, is_on_time: Bool) {
  file = "start,{each("wh", "kwh")}\n{if is_on_time { "2026-07-14 15:00" } else { start }},{energy}"
  _ = usage(file, afternoon()) catch _ { return }
}

// ## With channels

// Returns each reading's channel, its position in the event, and its energy.
fn usage_by_channel(file: [u8], event: Span, sent_as: Size? = none) -> List<(Int, Int, Int)> {
  read(file, 1, event, helpers.new_york(), main_annex_solar, sent_as).map(reading => {
    (Int(reading.channel), reading.quarter_hour - event.first, Int(reading.amount_wh))
  })
}

test "a row is for the channel that it names, and any other row is ignored" {
  other = each("kvarh", "MAIN", "mai", "main.", "")
  rest = each("2026-07-14 15:00,1", "2026-07-14 15:07,-7", "Total,", "2026-07-14 15:00,x")
  file = " CHANNEL ,start,wh\n solar ,2026-07-14 15:15,7\n{other},{rest}\nmain,2026-07-14 15:00,8"
  expect usage_by_channel(file, afternoon()) == [(2, 1, 7), (0, 0, 8)]
}

test "a file that isn't sent as one channel's needs one channel column, and good rows" {
  (file, line) = each(
    ("start,wh", 1),
    ("\nstart,wh\n2026-07-14 15:00,1", 2),
    ("channel,start,wh,Channel\nmain,2026-07-14 15:00,1,main", 1),
    ("channel,start,wh\nsolar,2026-07-14 15:00,-1", 2),
    ("channel,start,wh\nannex,Total,1", 2),
    ("channel,start,wh\nkvarh,2026-07-14 15:00", 2),
  )
  expect usage_by_channel(file, afternoon()) fails Unreadable { line: found, .. } and found == line
}

test "a channel column is optional in one channel's file, and ignored if the facility has none" {
  (headings, cells, bad_line): (Str, Str, Int?) = each(
    ("", "", none),
    (",channel", ",solar", none),
    (",channel", ",main", 2),
    (",channel,channel", ",kvarh,", 1),
  )
  file = "start,wh{headings}\n2026-07-14 15:00,5{cells}"
  expect usage(file, afternoon()) == [(0, 5)]
  if bad_line is none {
    expect usage_by_channel(file, afternoon(), sent_as: 2) == [(2, 0, 5)]
  } else {
    expect usage_by_channel(file, afternoon(), sent_as: 2) fails Unreadable { line, .. }
      and line == bad_line
  }
}

test "a second header is told how it differs from the first" {
  (header, expected): (Text, Text) = each(
    ("channel,start,wh,unit", "a second header has 4 columns, and the first has 3"),
    ("main, START ,wh", `a second header has "main" where the first has "channel"`),
    (
      "channel,start,{"é".repeat(500)}",
      "a second header has \"{"é".repeat(30)}...\" where the first has \"wh\"",
    ),
  )
  expect usage_by_channel("channel,start,wh\n{header}", afternoon()) fails Unreadable { reason, .. }
    and reason == expected
}

// Each channel's rows are a run through the repeated hour, which may be backward. They're shuffled
// together with rows to ignore, keeping each one's order.
test "a channel's rows are read as they would be in a file of their own" (seed: u64) {
  var rng = random.new(seed), waiting = List<List<Text>>()
  var expected = List<(Int, Int, Int)>(), is_readable = true
  day = fall_back_day()
  for channel in 0..4 {
    run = Span { first: day.first + rng.below(8), end: day.first + 8 + rng.below(8) }
    var rows = meter_file(run, i => 100 * channel + i).lines()[1..].map(row => "{row}")
    if rng.below(6) == 0 { rows.reverse() }
    if channel < 3 {
      alone = usage("start,wh\n" + rows.join("\n"), day) catch _ {
        is_readable = false
        List<(Int, Int)>()
      }

      expected += alone.map(((position, amount)) => (Int(channel), position, amount))
    }

    name = ["main", "annex", "solar", "kvarh"][channel]
    waiting.push(rows.map(row => "{name},{row}\n"))
  }

  var file = "channel,start,wh\n"
  while not waiting.is_empty() {
    file.add(waiting[rng.below(waiting.size)].remove(0))
    waiting.retain(rows => not rows.is_empty())
  }

  if is_readable {
    expect usage_by_channel(file, day).sorted_by(found => found.0) == expected
  } else {
    expect usage_by_channel(file, day) fails Unreadable { .. }
  }
}

// ## Against a plain model of what a file says

// The cells that a channel column may have, and which of the facility's channels each one names.
table Label  | cell: Str | channel: Size? {
  main       | "main"    | 0
  annex      | " annex " | 1
  solar      | "solar"   | 2
  loud_solar | "Solar"   | none
  meter      | "Meter 7" | none
  blank      | ""        | none
}

// The times that a row may have, and where each one is in the afternoon's event.
table Start | cell: Str           | position: Int? {
  early     | "2026-07-14 14:45"  | none
  first     | "2026-07-14 15:00"  | 0
  second    | "2026-07-14T19:15Z" | 1
  last      | "2026-07-14 15:45"  | 3
  late      | "2026-07-14 16:00"  | none
}

// How a file is sent: by a facility with no channels, in `intervals`, or in `intervals.NAME`.
table Field    | has_channels: Bool | sent_as: Size? {
  unregistered | false              | none
  shared       | true               | none
  main         | true               | 0
  solar        | true               | 2
}

table Amounts | heading: Str | size_wh: Int | other_heading: Str {
  wh          | "wh"         | 1            | "kwh"
  kwh         | "kWh"        | 1000         | "Wh"
}

// The cells that a unit column may have, and the columns of amounts that each one suits.
table Unit | cell: Str | suits_wh: Bool | suits_kwh: Bool {
  blank    | ""        | true           | true
  space    | " "       | true           | true
  wh       | "Wh"      | true           | false
  loud_wh  | " WH "    | true           | false
  kwh      | "kWh"     | false          | true
  kw       | "kW"      | false          | false
  mwh      | "MWh"     | false          | false
}

// The headers of exports that may be joined to the file, where # is the heading of its amounts and
// ? is the other one. A spreadsheet begins each with a byte-order mark.
table Header   | cells: Str                     | is_repeat: Bool {
  same         | "start,channel,#,unit"         | true
  untidy       | " Start , CHANNEL,\"#\",Unit"  | true
  marked       | "\u{feff}start,channel,#,unit" | true
  other        | " START ,channel,?,unit"       | false
  marked_other | "\u{feff}start,channel,?,unit" | false
  reordered    | "start,#,channel,unit"         | false
  renamed      | "start,meter,#,unit"           | false
  unnamed      | "start,channel,#,"             | false
  shorter      | "start,channel,#"              | false
  longer       | "start,channel,#,unit,flag"    | false
}

data Entry { label: Label, start: Start, amount: u16, unit: Unit }
type Line = entry(Entry) | header(Header)
type Lines = List<Line> where it.size <= 12

// `credited` has a channel, a position in the event and an amount in watt-hours.
type Meaning = credited(Size, Int, Int) | ignored | unreadable

fn Line.written(self, amounts: Amounts) -> Text {
  match self {
    :entry(entry) => "{entry.start.cell},{entry.label.cell},{entry.amount},{entry.unit.cell}\n"
    :header(header) =>
      header.cells.replace("#", amounts.heading).replace("?", amounts.other_heading) + "\n"
  }
}

fn Line.meaning(self, field: Field, amounts: Amounts) -> Meaning {
  match self {
    :entry(entry) => entry.meaning(field, amounts)

    // A repeat is like any row that names no channel and has no time.
    :header(header) => if header.is_repeat and field is :shared { :ignored } else { :unreadable }
  }
}

fn Entry.meaning(self, field: Field, amounts: Amounts) -> Meaning {
  position = @start.position else return :ignored
  var channel: Size = 0
  if field.has_channels {
    channel = (field.sent_as else @label.channel) else return :ignored
    if @label.channel is some(named) and named != channel { return :unreadable }
  }

  suits = if amounts is :wh { @unit.suits_wh } else { @unit.suits_kwh }
  if suits { :credited(channel, position, Int(@amount) * amounts.size_wh) } else { :unreadable }
}

fn Field.read(self, file: Str) -> List<Reading> {
  channels: Channels = if @has_channels { main_annex_solar } else { [] }
  read(file, 1, afternoon(), helpers.new_york(), channels, @sent_as)
}

// Each line that's refused is then taken out, as a manager would, so that every line is tried.
test "a reading is credited as its file says, or the file is refused at that line" (lines: Lines) {
  (field, amounts) = (each(Field.all), each(Amounts.all))
  var file: Text = "start,channel,{amounts.heading},unit\n", expected = List<Reading>()
  for at, drawn in lines {
    line = file.count("\n") + 1
    match drawn.meaning(field, amounts) {
      :credited(channel, position, amount_wh) => {
        quarter_hour = afternoon().first + position
        expected.push(Reading { quarter_hour, amount_wh, file: 1, line, channel })
      }
      :ignored => {}
      :unreadable => {
        rest = lines[at..].map(later => later.written(amounts)).join("")
        expect field.read(file + rest) fails Unreadable { line: found, .. } and found == line
        continue
      }
    }

    file.add(drawn.written(amounts))
  }

  expect field.read(file) == expected
}
