// Reads a meter's interval file, which has a row for each quarter-hour of each of its channels.
import zone { Zone }
import ./channels { channel_count, Channels, position_of }
import ./quarter_hours { Span }
import ./settlement { Reading, WattHours }
import ./uploaded_csv { bad_row, quoted, Row }

// How a file says whose its rows are.
type ChannelSource =
  // The facility has no channels, so every row is for its one import.
  | unregistered
  // The file was sent in intervals.NAME, so every row is for that channel.
  | field(Size)
  // The file was sent in intervals, so each row names its channel in the `channel` column.
  | column

fn ChannelSource.of(channels: Channels, sent_as: Size?) -> ChannelSource {
  if channels.is_empty() { return :unregistered }
  if sent_as is some(channel) { :field(channel) } else { :column }
}

// Returns the columns that the file needs, and the others that are read if it has them.
fn ChannelSource.columns(self) -> (List<Str>, List<Str>) {
  match self {
    :unregistered => (["start"], ["wh", "kwh", "unit"])
    :field(_) => (["start"], ["wh", "kwh", "unit", "channel"])
    :column => (["start", "channel"], ["wh", "kwh", "unit"])
  }
}

// Returns the readings that fall in the event. Any other row needs only a readable time, so a gap
// in the meter's record at another hour doesn't hold up a claim. `sent_as` is the channel that the
// file's field named, if any.
//
// It fails at the first bad line, such as a second header that differs from the first. A row in the
// event is told the first of these faults that it has:
// 1. It names another of the facility's channels than the file's field did.
// 2. It doesn't start on a quarter-hour.
// 3. The file has both a `wh` and a `kwh` column, or neither.
// 4. Its `unit` isn't that of its amount's column.
// 5. Its amount can't be read.
pub fn read(
  content: [u8],
  file: Int,
  event: Span,
  local_zone: Zone,
  channels: Channels = [],
  sent_as: Size? = none,
) -> List<Reading> {
  claim if succeeds {
    every reading in result {
      reading.file == file and event.first <= reading.quarter_hour < event.end
    }
  }

  claim if succeeds and sent_as is some(channel) and channel < channels.size {
    every reading in result { reading.channel == channel }
  }

  source = ChannelSource.of(channels, sent_as)
  (required, optional) = source.columns()
  var readings = List<Reading>(), orders = List.filled(channel_count(channels), RowOrder {})
  uploaded_csv.each_row(content, required, optional, second_header_column: "start", row => {
    channel: Size = match source {
      :unregistered => 0
      :field(sent) => sent
      // Meters also list other things, such as reactive power.
      :column => named_channel(row, channels) else return
    }

    start = read_start(row, edit orders[channel], event, local_zone) else return
    if not touches(event, start) { return }

    if source is :field(sent) { check_channel_cell(row, channels, sent) }
    quarter_hour =
      quarter_hours.starting_at(start) else fail bad_row(row, "start must be on a quarter-hour")
    amount_wh = read_energy(row)
    readings.push(Reading { quarter_hour, amount_wh, file, line: row.line, channel })
  })

  readings
}

// Returns none if the row names none of the facility's channels.
fn named_channel(row: Row, channels: Channels) -> Size? {
  position_of(channels, try row.get("channel"))
}

// The file may have been sent in another channel's field by mistake.
fn check_channel_cell(row: Row, channels: Channels, sent_as: Size) {
  if named_channel(row, channels) is some(named) and named != sent_as {
    (said, sent) = (channels[named].name, channels[sent_as].name)
    fail bad_row(row, "channel says {said}, but the file was sent in intervals.{sent}")
  }
}

// Whether any part of a reading that begins at `start` is in the event.
fn touches(event: Span, start: Moment) -> Bool {
  claim if quarter_hours.starting_at(start) is some(quarter_hour) {
    result == (event.first <= quarter_hour < event.end)
  }

  start + quarter_hours.length > event.starts_at() and start < event.ends_at()
}

// Returns none for a time that the clocks skip, but that's outside the event however it's read.
fn read_start(row: Row, edit order: RowOrder, event: Span, local_zone: Zone) -> Moment? {
  placed = match uploaded_csv.read_time(row, "start", local_zone) {
    :unique(start) => {
      order.reach(start, is_guess: false)
      start
    }
    :ambiguous(first, second) => {
      if touches(event, first) or touches(event, second) { order.is_needed = true }
      order.guess_pass(first, second)
    }
    :skipped(earlier, later) => {
      if not touches(event, earlier) and not touches(event, later) { return none }
      fail bad_row(row, "start is skipped when the clocks go forward")
    }
  }

  if order.is_needed and order.is_broken {
    fail bad_row(row, "an hour happens twice, so add its UTC offsets or put the oldest row first")
  }

  placed
}

// Many meters write no offsets, and just list the repeated hour twice. Only the order of the rows
// then tells its two passes apart. Each channel's rows have their own.
type RowOrder {
  furthest: Moment? = none,
  is_furthest_a_guess: Bool = false,

  // A row in the repeated hour has no offset, and may be in the event.
  is_needed: Bool = false,

  // The rows have gone back into that hour or back from it, which puts every guess in doubt, even
  // an earlier one.
  is_broken: Bool = false,
}

fn RowOrder.reach(edit self, start: Moment, is_guess: Bool) {
  if @furthest is some(reached) and start < reached {
    if is_guess or @is_furthest_a_guess { @is_broken = true }
  } else {
    @furthest = start
    @is_furthest_a_guess = is_guess
  }
}

// A time is its first pass until the rows have reached that one, and then it's the second.
fn RowOrder.guess_pass(edit self, first: Moment, second: Moment) -> Moment {
  start = if @furthest is some(reached) and reached >= first { second } else { first }
  @reach(start, is_guess: true)
  start
}

// The columns that a file's amounts may be in, and what each one's cells must be.
table AmountColumn | must_be: Str {
  wh               | "a whole number from 0 to 1000000000000"
  kwh              | "from 0 to 1000000000, with at most three decimal places"
}

type KilowattHours = Decimal(3)

fn AmountColumn.parse(self, cell: Str) -> WattHours? {
  match self {
    :wh => WattHours.of(try cell.to_int())
    :kwh => WattHours.of(try KilowattHours.read(cell)?.units)
  }
}

fn read_energy(row: Row) -> WattHours {
  (column, cell) = match (row.get("wh"), row.get("kwh")) {
    (some(wh), none) => (AmountColumn.wh, wh)
    (none, some(kwh)) => (AmountColumn.kwh, kwh)
    _ => fail bad_row(row, "the file must have a column called wh or kwh, and not both")
  }

  check_unit(row, column)
  column.parse(cell) else fail bad_row(row, "{column.name} must be {column.must_be}")
}

// Nothing is converted, since either the unit or the column's name may be the mistake.
fn check_unit(row: Row, column: AmountColumn) {
  unit = row.get("unit") else return
  if not unit.is_empty() and not unit.equals_no_case_ascii(column.name) {
    fail bad_row(row, "unit says {quoted(unit)}, but the amount is under {column.name}")
  }
}
