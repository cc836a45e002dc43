// Decides a claim from its files, and words a rejection so that the manager can mend them.
import json { Json }
import zone { Zone }
import ./baseline { Baseline }
import ./claim_form { Upload }
import ./curtailment_log
import ./interval_file
import ./local_time
import ./quarter_hours { QuarterHour, Span }
import ./settlement { Faults, Period, Reading, Settlement }

// A line in one of the claim's files, which are numbered from 1.
pub data Place { file: Int, name: Text, line: Int }

// `readings` has only the first few, if `count` is large.
pub data Doubled { start: Text, count: Int, readings: List<Place> }

const max_readings_shown = 10

pub data Outside { line: Int, shed: Text, restored: Text }
pub data UnreadableFile { file: Int, name: Text, line: Int, reason: Text }

pub data Rejection is Json {
  error: Text = "claim_rejected",
  message: Text,
  unreadable: List<UnreadableFile> = [],
  missing: List<Text> = [],
  doubled: List<Doubled> = [],
  outside_event: List<Outside> = [],
}

pub type Verdict = accepted(Settlement) | rejected(Rejection)

pub fn assess(uploads: [Upload], event: Span, baseline_wh: Baseline, local_zone: Zone) -> Verdict {
  var readings = List<Reading>(), log = List<Period>(), unreadable = List<UnreadableFile>()
  for at, upload in uploads {
    file = at + 1
    {
      match upload.kind {
        :intervals => readings.append(interval_file.read(upload.content, file, event, local_zone))
        :log => log.append(curtailment_log.read(upload.content, local_zone))
      }
    } catch e {
      unreadable.push(UnreadableFile { file, name: upload.name, line: e.line, reason: e.reason })
    }
  }

  // Without those files, a list of missing intervals would only mislead.
  if not unreadable.is_empty() {
    return :rejected(Rejection { message: "Some of the files can't be read.", unreadable })
  }

  match settlement.settle(event, baseline.during(event, baseline_wh, local_zone), readings, log) {
    :accepted(settled) => :accepted(settled)
    :rejected(faults) => :rejected(explain(faults, readings, uploads, local_zone))
  }
}

fn explain(faults: Faults, readings: [Reading], uploads: [Upload], local_zone: Zone) -> Rejection {
  Rejection {
    message: "Each quarter-hour needs exactly one reading, and each period must be within the event.",
    missing: faults.missing.map(quarter_hour => quarter_hours.label(quarter_hour, local_zone)),
    doubled: locate(faults.doubled, readings, uploads, local_zone),
    outside_event: faults.outside.map(period => Outside {
      line: period.line,
      shed: local_time.write(period.shed, local_zone),
      restored: local_time.write(period.restored, local_zone),
    }),
  }
}

// Finds the lines that each doubled quarter-hour's readings came from.
fn locate(
  doubled: [QuarterHour],
  readings: [Reading],
  uploads: [Upload],
  local_zone: Zone,
) -> List<Doubled> {
  var found = Map<QuarterHour, Doubled>()
  for quarter_hour in doubled {
    start = quarter_hours.label(quarter_hour, local_zone)
    found[quarter_hour] = Doubled { start, count: 0, readings: [] }
  }

  for Reading { quarter_hour, file, line, .. } in readings {
    edit entry = found.get(quarter_hour) else continue
    entry.count += 1
    if entry.count <= max_readings_shown {
      entry.readings.push(Place { file, name: uploads[file - 1].name, line })
    }
  }

  found.values()
}
