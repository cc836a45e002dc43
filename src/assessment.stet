// Decides a claim from its files, and words a rejection so that the manager can mend them.
import json { Json }
import zone { Zone }
import ./baseline { Baseline }
import ./claim_form { Upload }
import ./curtailment_log
import ./interval_file
import ./local_time
import ./quarter_hours { QuarterHour, Span }
import ./settlement { ChannelFaults, Faults, Period, Reading, Settlement, times_read }

// A line in one of the claim's files, which are numbered from 1.
pub data Place { file: Int, name: Text, line: Int }

// `readings` has only the first few, if `count` is large.
pub data Doubled { start: Text, count: Int, readings: List<Place> }

const max_readings_shown = 10

pub data Outside { line: Int, shed: Text, restored: Text }
pub data UnreadableFile { file: Int, name: Text, line: Int, reason: Text }

pub data Rejection is Json {
  error: Text = "claim_rejected",
  message: Text,
  unreadable: List<UnreadableFile> = [],
  missing: List<Text> = [],
  doubled: List<Doubled> = [],
  outside_event: List<Outside> = [],
}

pub type Verdict = accepted(Settlement) | rejected(Rejection)

pub fn assess(uploads: [Upload], event: Span, baseline_wh: Baseline, local_zone: Zone) -> Verdict {
  spec sent = all_readings(uploads, event, local_zone)
  spec periods = all_periods(uploads, local_zone)
  spec bad_files = all_unreadable(uploads, event, local_zone)

  claim (result is :accepted(_))
    == (bad_files.is_empty() and settlement.is_covered(event, sent, 0) and every period in periods {
      event.starts_at() <= period.shed and period.restored <= event.ends_at()
    })

  claim if result is :accepted(settled) {
    settled.intervals.size == event.size()
      and settled.reduction_wh == settled.intervals.sum(interval => interval.reduction_wh)
      and every i, interval in settled.intervals {
        interval.quarter_hour == event.first + i
          and interval.baseline_wh == baseline.during(event, baseline_wh, local_zone)[i]
          and settlement.is_settled(interval, [], sent)
          and every reading in interval.readings { is_from_interval_file(reading, uploads) }
      }
  }

  claim if result is :rejected(rejection) { rejection.unreadable == bad_files }
  claim if result is :rejected(rejection) {
    if bad_files.is_empty() {
      lists(rejection, settlement.find_faults(event, [], sent, periods), sent, local_zone)
    } else {
      rejection.missing == [] and rejection.doubled == [] and rejection.outside_event == []
    }
  }

  Contents { readings, log, unreadable } = read_files(uploads, event, local_zone)

  // Without those files, a list of missing intervals would only mislead.
  if not unreadable.is_empty() {
    return :rejected(Rejection { message: "Some of the files can't be read.", unreadable })
  }

  match settlement.settle(
    event,
    baseline.during(event, baseline_wh, local_zone),
    [],
    readings,
    log,
  ) {
    :accepted(settled) => :accepted(settled)
    :rejected(faults) => :rejected(explain(faults, readings, uploads, local_zone))
  }
}

data Contents { readings: List<Reading>, log: List<Period>, unreadable: List<UnreadableFile> }

fn read_files(uploads: [Upload], event: Span, local_zone: Zone) -> Contents {
  claim result.readings == all_readings(uploads, event, local_zone)
  claim result.log == all_periods(uploads, local_zone)
  claim result.unreadable == all_unreadable(uploads, event, local_zone)
  claim every reading in result.readings { is_from_interval_file(reading, uploads) }

  var readings = List<Reading>(), log = List<Period>(), unreadable = List<UnreadableFile>()
  for at, upload in uploads {
    file = at + 1
    {
      match upload.kind {
        :intervals => readings.append(interval_file.read(upload.content, file, event, local_zone))
        :log => log.append(curtailment_log.read(upload.content, local_zone))
      }
    } catch e {
      unreadable.push(UnreadableFile { file, name: upload.name, line: e.line, reason: e.reason })
    }
  }

  Contents { readings, log, unreadable }
}

const no_faults = ChannelFaults { channel: 0, missing: [], doubled: [] }

fn explain(faults: Faults, readings: [Reading], uploads: [Upload], local_zone: Zone) -> Rejection {
  proved require every listed in faults.channels { settlement.is_rising(listed.doubled) }
  claim result.unreadable.is_empty() and lists(result, faults, readings, local_zone)

  ChannelFaults { missing, doubled, .. } = (faults.channels.first() else no_faults)
  Rejection {
    message: "Each quarter-hour needs exactly one reading, and each period must be within the event.",
    missing: missing.map(quarter_hour => quarter_hours.label(quarter_hour, local_zone)),
    doubled: locate(doubled, readings, uploads, local_zone),
    outside_event: faults.outside.map(period => Outside {
      line: period.line,
      shed: local_time.write(period.shed, local_zone),
      restored: local_time.write(period.restored, local_zone),
    }),
  }
}

// Finds the lines that each doubled quarter-hour's readings came from.
fn locate(
  doubled: [QuarterHour],
  readings: [Reading],
  uploads: [Upload],
  local_zone: Zone,
) -> List<Doubled> {
  proved require settlement.is_rising(doubled)
  claim result.size == doubled.size
  claim every i, entry in result {
    entry.start == quarter_hours.label(doubled[i], local_zone)
      and entry.count == times_read(readings, 0, doubled[i])
  }

  var found = Map<QuarterHour, Doubled>()
  for at, quarter_hour in doubled {
    invariant found.entry_list().size == at
    invariant every i, listed in found.entry_list() {
      listed.key == doubled[i]
        and listed.value.start == quarter_hours.label(doubled[i], local_zone)
        and listed.value.count == 0
    }

    prove every i in 0..at { doubled[i] < quarter_hour }
    prove not found.has(quarter_hour)
    start = quarter_hours.label(quarter_hour, local_zone)
    found[quarter_hour] = Doubled { start, count: 0, readings: [] }
  }

  for at, Reading { quarter_hour, file, line, .. } in readings {
    invariant found.entry_list().size == doubled.size
    invariant every i, listed in found.entry_list() {
      listed.key == doubled[i]
        and listed.value.start == quarter_hours.label(doubled[i], local_zone)
        and listed.value.count == times_read(readings[..at], 0, doubled[i])
    }

    edit entry = found.get(quarter_hour) else continue
    entry.count += 1
    if entry.count <= max_readings_shown {
      entry.readings.push(Place { file, name: uploads[file - 1].name, line })
    }
  }

  found.values()
}

// ## Terms for the claims

// What the readers make of the claim's files, one after another. A file that can't be read adds
// nothing to the first two.
spec fn all_readings(uploads: [Upload], event: Span, local_zone: Zone) -> [Reading] {
  range_list(0, uploads.size).flat_map(at => if uploads[at].kind is :intervals {
    interval_file.read(uploads[at].content, at + 1, event, local_zone) catch _ { [] }
  } else {
    []
  })
}

spec fn all_periods(uploads: [Upload], local_zone: Zone) -> [Period] {
  uploads.flat_map(upload => if upload.kind is :log {
    curtailment_log.read(upload.content, local_zone) catch _ { [] }
  } else {
    []
  })
}

spec fn all_unreadable(uploads: [Upload], event: Span, local_zone: Zone) -> [UnreadableFile] {
  range_list(0, uploads.size).flat_map(at => {
    Upload { kind, name, content } = uploads[at]
    match kind {
      :intervals => if interval_file.read(content, at + 1, event, local_zone) fails e {
        [UnreadableFile { file: at + 1, name, line: e.line, reason: e.reason }]
      } else {
        []
      }
      :log => if curtailment_log.read(content, local_zone) fails e {
        [UnreadableFile { file: at + 1, name, line: e.line, reason: e.reason }]
      } else {
        []
      }
    }
  })
}

pub spec fn is_from_interval_file(reading: Reading, uploads: [Upload]) -> Bool {
  1 <= reading.file <= uploads.size and uploads[reading.file - 1].kind is :intervals
}

// The rejection has an entry for each of the faults, in their order, and no others.
spec fn lists(rejection: Rejection, faults: Faults, readings: [Reading], local_zone: Zone) -> Bool {
  ChannelFaults { missing, doubled, .. } = (faults.channels.first() else no_faults)
  rejection.missing.size == missing.size
    and rejection.doubled.size == doubled.size
    and rejection.outside_event.size == faults.outside.size
    and (every i, quarter_hour in missing {
      rejection.missing[i] == quarter_hours.label(quarter_hour, local_zone)
    })
    and (every i, quarter_hour in doubled {
      rejection.doubled[i].start == quarter_hours.label(quarter_hour, local_zone)
        and rejection.doubled[i].count == times_read(readings, 0, quarter_hour)
    })
    and every i, period in faults.outside {
      rejection.outside_event[i].line == period.line
        and rejection.outside_event[i].shed == local_time.write(period.shed, local_zone)
        and rejection.outside_event[i].restored == local_time.write(period.restored, local_zone)
    }
}
