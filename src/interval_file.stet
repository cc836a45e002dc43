// Reads a meter's interval file, which has a row for each quarter-hour.
import csv
import zone { Zone }
import ./quarter_hours { Span }
import ./settlement { Reading, WattHours }
import ./uploaded_csv { bad_row }

type KilowattHours = Decimal(3)

// Returns the readings that fall in the event. Any other row needs only a readable time, so a gap
// in the meter's record at another hour doesn't hold up a claim.
pub fn read(content: [u8], file: Int, event: Span, local_zone: Zone) -> List<Reading> {
  claim if succeeds {
    every reading in result {
      reading.file == file and event.first <= reading.quarter_hour < event.end
    }
  }

  var readings = List<Reading>(), furthest: Moment? = none
  uploaded_csv.each_row(content, ["start"], row => {
    start = read_start(row, furthest, event, local_zone) else return
    furthest = max(furthest else start, start)
    if not touches(event, start) { return }

    quarter_hour =
      quarter_hours.starting_at(start) else fail bad_row(row, "start must be on a quarter-hour")
    readings.push(Reading { quarter_hour, used_wh: read_energy(row), file, line: row.line })
  })

  readings
}

// Whether any part of a reading that begins at `start` is in the event.
fn touches(event: Span, start: Moment) -> Bool {
  claim if quarter_hours.starting_at(start) is some(quarter_hour) {
    result == (event.first <= quarter_hour < event.end)
  }

  start + quarter_hours.length > event.starts_at() and start < event.ends_at()
}

// Returns none for a time that can't be placed, but is outside the event however it's read.
fn read_start(row: csv.Reader, furthest: Moment?, event: Span, local_zone: Zone) -> Moment? {
  match uploaded_csv.read_time(row, "start", local_zone) {
    :unique(start) => start
    :ambiguous(first, second) => {
      if pass_after(furthest, first, second) is some(start) { return start }
      if not touches(event, first) and not touches(event, second) { return none }
      fail bad_row(
        row,
        "start happens twice that day, so add its UTC offset or put the oldest row first",
      )
    }
    :skipped(earlier, later) => {
      if not touches(event, earlier) and not touches(event, later) { return none }
      fail bad_row(row, "start is skipped when the clocks go forward")
    }
  }
}

// Many meters write no offsets, and just list the repeated hour twice. So such a time is its first
// pass until the rows have reached that one. If they're beyond the second too, they aren't in
// order, and nothing says which it is.
fn pass_after(furthest: Moment?, first: Moment, second: Moment) -> Moment? {
  reached = furthest else return first
  if reached < first { first } else if reached <= second { second } else { none }
}

fn read_energy(row: csv.Reader) -> WattHours {
  match (row.get("wh"), row.get("kwh")) {
    (some(wh), none) => watt_hours(wh.trim().to_int())
      else fail bad_row(row, "wh must be a whole number from 0 to 1000000000000")
    (none, some(kwh)) => watt_hours(KilowattHours.read(kwh.trim())?.units)
      else fail bad_row(row, "kwh must be from 0 to 1000000000, with at most three decimal places")
    _ => fail bad_row(row, "the file must have a column called wh or kwh, and not both")
  }
}

fn watt_hours(amount: Int?) -> WattHours? { WattHours.of(try amount) }
