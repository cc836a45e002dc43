// The settlement sheet, which traces each quarter-hour's reduction to a line in an uploaded file.
import csv
import ./local_time
import ./quarter_hours
import ./settlement { Interval, Reading }
import ./state { Claim }

// There's no row for the total, so that a sum of the column gives it.
pub fn of(accepted: Claim) -> csv.Writer {
  var sheet = csv.Writer.for_people(',')
  sheet.write_row(["start", "baseline_wh", "used_wh", "reduction_wh", "file", "file_name", "line"])

  local_zone = local_time.zone_named(accepted.time_zone)
  for Interval {
    quarter_hour,
    readings,
    used_wh,
    baseline_wh,
    reduction_wh,
  } in accepted.settlement.intervals {
    var row: List<Text> = [
      quarter_hours.label(quarter_hour, local_zone),
      "{baseline_wh}",
      "{used_wh}",
      "{reduction_wh}",
    ]
    for Reading { file, line, .. } in readings {
      row.extend(["{file}", accepted.files[file - 1].name, "{line}"])
    }

    sheet.write_row(row)
  }

  sheet
}
