// The settlement sheet, which traces each quarter-hour's reduction to lines in the uploaded files.
import csv
import ./channels { Channel, Channels }
import ./local_time
import ./quarter_hours
import ./settlement { Reading }
import ./state { Claim }

// There's no row for the total, so that a sum of the column gives it.
pub fn of(accepted: Claim) -> csv.Writer {
  channels = accepted.settlement.channels
  var sheet = csv.Writer.for_people(',')
  sheet.write_row(header(channels))

  local_zone = local_time.zone_named(accepted.time_zone)
  for interval in accepted.settlement.intervals {
    var row: List<Text> = [
      quarter_hours.label(interval.quarter_hour, local_zone),
      "{interval.baseline_wh}",
      "{interval.used_wh}",
      "{interval.reduction_wh}",
    ]
    for Reading { amount_wh, file, line, .. } in interval.readings {
      // With no channels, the one reading's amount is already there as used_wh.
      if not channels.is_empty() { row.push("{amount_wh}") }
      row.extend(["{file}", accepted.files[file - 1].name, "{line}"])
    }

    sheet.write_row(row)
  }

  sheet
}

fn header(channels: Channels) -> List<Text> {
  var names: List<Text> = ["start", "baseline_wh", "used_wh", "reduction_wh"]
  if channels.is_empty() { names.extend(["file", "file_name", "line"]) }
  for Channel { name, direction } in channels {
    names.extend(["{name}.{direction.name}_wh", "{name}.file", "{name}.file_name", "{name}.line"])
  }

  names
}
