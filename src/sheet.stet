// The settlement sheet, which traces each quarter-hour's reduction to a line in an uploaded file.
import csv
import ./local_time
import ./quarter_hours
import ./settlement { Interval }
import ./state { Claim }

// There's no row for the total, so that a sum of the column gives it.
pub fn of(accepted: Claim) -> csv.Writer {
  var sheet = csv.Writer.for_people(',')
  sheet.write_row(["start", "baseline_wh", "used_wh", "reduction_wh", "file", "file_name", "line"])

  local_zone = local_time.zone_named(accepted.time_zone)
  for Interval { reading, baseline_wh, reduction_wh } in accepted.settlement.intervals {
    sheet.write_row([
      quarter_hours.label(reading.quarter_hour, local_zone),
      "{baseline_wh}",
      "{reading.used_wh}",
      "{reduction_wh}",
      "{reading.file}",
      accepted.files[reading.file - 1].name,
      "{reading.line}",
    ])
  }

  sheet
}
