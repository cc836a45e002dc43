// Reads a meter's interval file, which has a row for each quarter-hour of each of its channels.
import zone { Zone }
import ./channels { channel_count, Channels, position_of }
import ./quarter_hours { Span }
import ./settlement { Reading, WattHours }
import ./uploaded_csv { bad_row, quoted, Row }

type KilowattHours = Decimal(3)

// Returns the readings that fall in the event. Any other row needs only a readable time, so a gap
// in the meter's record at another hour doesn't hold up a claim.
//
// `sent_as` is the channel that the whole file is for, if its field named one.
pub fn read(
  content: [u8],
  file: Int,
  event: Span,
  local_zone: Zone,
  channels: Channels = [],
  sent_as: Size? = none,
) -> List<Reading> {
  claim if succeeds {
    every reading in result {
      reading.file == file and event.first <= reading.quarter_hour < event.end
    }
  }

  claim if succeeds and sent_as is some(channel) and channel < channels.size {
    every reading in result { reading.channel == channel }
  }

  only_channel: Size? = if channels.is_empty() { 0 } else { sent_as }
  required: List<Str> = if only_channel is none { ["start", "channel"] } else { ["start"] }
  var optional: List<Str> = ["wh", "kwh", "unit"]
  if not channels.is_empty() { optional.push("channel") }

  var readings = List<Reading>(), orders = List.filled(channel_count(channels), RowOrder {})
  uploaded_csv.each_row(content, required, optional, marker: "start", row => {
    // Meters also list other things, such as reactive power.
    channel = (only_channel else read_channel(row, channels)) else return
    start = read_start(row, edit orders[channel], event, local_zone) else return
    if not touches(event, start) { return }

    if read_channel(row, channels) is some(named) and named != channel {
      (said, sent) = (channels[named].name, channels[channel].name)
      fail bad_row(row, "channel says {said}, but the file was sent in intervals.{sent}")
    }

    quarter_hour =
      quarter_hours.starting_at(start) else fail bad_row(row, "start must be on a quarter-hour")
    amount_wh = read_energy(row)
    readings.push(Reading { quarter_hour, amount_wh, file, line: row.line, channel })
  })

  readings
}

// Returns none if the row names none of the facility's channels.
fn read_channel(row: Row, channels: Channels) -> Size? {
  if channels.is_empty() { none } else { position_of(channels, try row.get("channel")) }
}

// Whether any part of a reading that begins at `start` is in the event.
fn touches(event: Span, start: Moment) -> Bool {
  claim if quarter_hours.starting_at(start) is some(quarter_hour) {
    result == (event.first <= quarter_hour < event.end)
  }

  start + quarter_hours.length > event.starts_at() and start < event.ends_at()
}

// Returns none for a time that the clocks skip, but that's outside the event however it's read.
fn read_start(row: Row, edit order: RowOrder, event: Span, local_zone: Zone) -> Moment? {
  placed = match uploaded_csv.read_time(row, "start", local_zone) {
    :unique(start) => {
      order.reach(start, is_guess: false)
      start
    }
    :ambiguous(first, second) => {
      if touches(event, first) or touches(event, second) { order.is_needed = true }
      order.guess_pass(first, second)
    }
    :skipped(earlier, later) => {
      if not touches(event, earlier) and not touches(event, later) { return none }
      fail bad_row(row, "start is skipped when the clocks go forward")
    }
  }

  if order.is_needed and order.is_broken {
    fail bad_row(row, "an hour happens twice, so add its UTC offsets or put the oldest row first")
  }

  placed
}

// Many meters write no offsets, and just list the repeated hour twice. Only the order of the rows
// then tells its two passes apart. Each channel's rows have their own.
type RowOrder {
  furthest: Moment? = none,
  is_furthest_a_guess: Bool = false,

  // A row in the repeated hour has no offset, and may be in the event.
  is_needed: Bool = false,

  // The rows have gone back into that hour or back from it, which puts every guess in doubt, even
  // an earlier one.
  is_broken: Bool = false,
}

fn RowOrder.reach(edit self, start: Moment, is_guess: Bool) {
  if @furthest is some(reached) and start < reached {
    if is_guess or @is_furthest_a_guess { @is_broken = true }
  } else {
    @furthest = start
    @is_furthest_a_guess = is_guess
  }
}

// A time is its first pass until the rows have reached that one, and then it's the second.
fn RowOrder.guess_pass(edit self, first: Moment, second: Moment) -> Moment {
  start = if @furthest is some(reached) and reached >= first { second } else { first }
  @reach(start, is_guess: true)
  start
}

fn read_energy(row: Row) -> WattHours {
  match (row.get("wh"), row.get("kwh")) {
    (some(wh), none) => {
      check_unit(row, "wh")
      watt_hours(wh.to_int())
        else fail bad_row(row, "wh must be a whole number from 0 to 1000000000000")
    }
    (none, some(kwh)) => {
      check_unit(row, "kwh")
      watt_hours(KilowattHours.read(kwh)?.units) else fail bad_row(
        row,
        "kwh must be from 0 to 1000000000, with at most three decimal places",
      )
    }
    _ => fail bad_row(row, "the file must have a column called wh or kwh, and not both")
  }
}

// Nothing is converted, since either the unit or the column's name may be the mistake.
fn check_unit(row: Row, amount_column: Str) {
  unit = row.get("unit") else return
  if not unit.is_empty() and not unit.equals_no_case_ascii(amount_column) {
    fail bad_row(row, "unit says {quoted(unit)}, but the amount is under {amount_column}")
  }
}

fn watt_hours(amount: Int?) -> WattHours? { WattHours.of(try amount) }
