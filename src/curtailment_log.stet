// Reads a curtailment log, which has a row for each time that equipment was shed and restored.
import zone { Zone }
import ./settlement { Period }
import ./uploaded_csv { bad_row, Row, Unreadable }

pub fn read(content: [u8], local_zone: Zone) -> List<Period> {
  claim if succeeds { result.size > 0 }

  var periods = List<Period>()
  uploaded_csv.each_row(content, ["shed", "restored"], row => {
    shed = read_moment(row, "shed", local_zone)
    restored = read_moment(row, "restored", local_zone)
    if restored < shed { fail bad_row(row, "restored can't be before shed") }
    periods.push(Period { line: row.line, shed, restored })
  })

  if periods.is_empty() {
    fail Unreadable { line: 1, reason: "the log has no periods" }
  }

  periods
}

// A log's rows can be in any order, so only an offset can settle a time that happens twice.
fn read_moment(row: Row, column: Str, local_zone: Zone) -> Moment {
  match uploaded_csv.read_time(row, column, local_zone) {
    :unique(moment) => moment
    :ambiguous(_, _) => fail bad_row(row, "{column} happens twice that day, so add its UTC offset")
    :skipped(_, _) => fail bad_row(row, "{column} is skipped when the clocks go forward")
  }
}
