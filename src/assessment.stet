// Decides a claim from its files, and words a rejection so that the manager can mend them.
import json { Json }
import zone { Zone }
import ./baseline { Baseline }
import ./channels { Channels }
import ./claim_form { Upload }
import ./curtailment_log
import ./interval_file
import ./local_time
import ./quarter_hours { QuarterHour, Span }
import ./settlement { ChannelFaults, Faults, Period, Reading, Settlement, times_read }

// A line in one of the claim's files, which are numbered from 1.
pub data Place { file: Int, name: Text, line: Int }

// `readings` has only the first few, if `count` is large.
pub data Doubled { start: Text, count: Int, readings: List<Place> }

// These limit how many of its readings a doubled entry shows, since each repeats a file's name.
// With channels there may be 12 times as many entries, so ten of each could take a rejection from
// 50 MB to 200 MB. Two are enough to show a clash.
const max_shown_without_channels = 10
const max_shown_with_channels = 2

pub data ChannelAtFault { name: Text, missing: List<Text>, doubled: List<Doubled> }

pub data Outside { line: Int, shed: Text, restored: Text }
pub data UnreadableFile { file: Int, name: Text, line: Int, reason: Text }

// `missing` and `doubled` are for a facility that has no channels, and `channels` for any other.
pub data Rejection is Json {
  error: Text = "claim_rejected",
  message: Text,
  unreadable: List<UnreadableFile> = [],
  missing: List<Text> = [],
  doubled: List<Doubled> = [],
  outside_event: List<Outside> = [],
  channels: List<ChannelAtFault> = [],
}

pub type Verdict = accepted(Settlement) | rejected(Rejection)

pub fn assess(
  uploads: [Upload],
  event: Span,
  baseline_wh: Baseline,
  channels: Channels,
  local_zone: Zone,
) -> Verdict {
  spec sent = all_readings(uploads, event, channels, local_zone)
  spec periods = all_periods(uploads, local_zone)
  spec bad_files = all_unreadable(uploads, event, channels, local_zone)
  spec expected_baselines = baseline.during(event, baseline_wh, local_zone)

  claim (result is :accepted(_))
    == (bad_files.is_empty() and settlement.is_acceptable(event, channels, sent, periods))

  claim if result is :accepted(settled) {
    settlement.is_settlement_of(settled, event, expected_baselines, channels, sent)
      and every interval in settled.intervals {
        every reading in interval.readings { is_from_interval_file(reading, uploads) }
      }
  }

  claim if result is :rejected(rejection) { rejection.unreadable == bad_files }
  claim if result is :rejected(rejection) {
    if bad_files.is_empty() {
      lists(
        rejection,
        settlement.find_faults(event, channels, sent, periods),
        channels,
        sent,
        local_zone,
      )
    } else {
      rejection.missing == []
        and rejection.doubled == []
        and rejection.outside_event == []
        and rejection.channels == []
    }
  }

  Contents { readings, log, unreadable } = read_files(uploads, event, channels, local_zone)

  // Without those files, a list of missing intervals would only mislead.
  if not unreadable.is_empty() {
    return :rejected(Rejection { message: "Some of the files can't be read.", unreadable })
  }

  baselines = baseline.during(event, baseline_wh, local_zone)
  match settlement.settle(event, baselines, channels, readings, log) {
    :accepted(settled) => :accepted(settled)
    :rejected(faults) => :rejected(explain(faults, channels, readings, uploads, local_zone))
  }
}

data Contents { readings: List<Reading>, log: List<Period>, unreadable: List<UnreadableFile> }

fn read_files(uploads: [Upload], event: Span, channels: Channels, local_zone: Zone) -> Contents {
  claim result.readings == all_readings(uploads, event, channels, local_zone)
  claim result.log == all_periods(uploads, local_zone)
  claim result.unreadable == all_unreadable(uploads, event, channels, local_zone)
  claim every reading in result.readings { is_from_interval_file(reading, uploads) }

  var readings = List<Reading>(), log = List<Period>(), unreadable = List<UnreadableFile>()
  for at, upload in uploads {
    file = at + 1
    {
      match upload.kind {
        :intervals => readings.append(
          interval_file.read(upload.content, file, event, local_zone, channels, upload.channel)
        )
        :log => log.append(curtailment_log.read(upload.content, local_zone))
      }
    } catch e {
      unreadable.push(UnreadableFile { file, name: upload.name, line: e.line, reason: e.reason })
    }
  }

  Contents { readings, log, unreadable }
}

fn explain(
  faults: Faults,
  channels: Channels,
  readings: [Reading],
  uploads: [Upload],
  local_zone: Zone,
) -> Rejection {
  proved require every listed in faults.channels { settlement.is_rising(listed.doubled) }
  claim result.unreadable.is_empty() and lists(result, faults, channels, readings, local_zone)

  var rejection = Rejection {
    message: "Each quarter-hour needs exactly one reading, and each period must be within the event.",
    outside_event: faults.outside.map(period => Outside {
      line: period.line,
      shed: local_time.write(period.shed, local_zone),
      restored: local_time.write(period.restored, local_zone),
    }),
  }

  if not channels.is_empty() {
    rejection.channels = faults.channels.map(listed => ChannelAtFault {
      name: channels[listed.channel].name,
      missing: labels(listed.missing, local_zone),
      doubled: locate(listed, max_shown_with_channels, readings, uploads, local_zone),
    })
  } else if faults.channels.first() is some(only) {
    rejection.missing = labels(only.missing, local_zone)
    rejection.doubled = locate(only, max_shown_without_channels, readings, uploads, local_zone)
  }

  rejection
}

fn labels(listed: [QuarterHour], local_zone: Zone) -> List<Text> {
  listed.map(quarter_hour => quarter_hours.label(quarter_hour, local_zone))
}

// Finds the lines that each of a channel's doubled quarter-hours got its readings from.
fn locate(
  faults: ChannelFaults,
  max_shown: Int,
  readings: [Reading],
  uploads: [Upload],
  local_zone: Zone,
) -> List<Doubled> {
  proved require settlement.is_rising(faults.doubled)
  claim lists_doubled(result, faults, readings, local_zone)

  doubled = faults.doubled
  var found = Map<QuarterHour, Doubled>()
  for at, quarter_hour in doubled {
    invariant found.entry_list().size == at
    invariant every i, listed in found.entry_list() {
      listed.key == doubled[i]
        and listed.value.start == quarter_hours.label(doubled[i], local_zone)
        and listed.value.count == 0
    }

    prove every i in 0..at { doubled[i] < quarter_hour }
    prove not found.has(quarter_hour)
    start = quarter_hours.label(quarter_hour, local_zone)
    found[quarter_hour] = Doubled { start, count: 0, readings: [] }
  }

  for at, Reading { quarter_hour, file, line, channel, .. } in readings {
    invariant found.entry_list().size == doubled.size
    invariant every i, listed in found.entry_list() {
      listed.key == doubled[i]
        and listed.value.start == quarter_hours.label(doubled[i], local_zone)
        and listed.value.count == times_read(readings[..at], faults.channel, doubled[i])
    }

    if channel != faults.channel { continue }
    edit entry = found.get(quarter_hour) else continue
    entry.count += 1
    if entry.count <= max_shown {
      entry.readings.push(Place { file, name: uploads[file - 1].name, line })
    }
  }

  found.values()
}

// ## Terms for the claims

// What the readers make of the claim's files, one after another. A file that can't be read adds
// nothing to the first two.
spec fn all_readings(
  uploads: [Upload],
  event: Span,
  channels: Channels,
  local_zone: Zone,
) -> [Reading] {
  range_list(0, uploads.size).flat_map(at => if uploads[at].kind is :intervals {
    interval_file.read(
      uploads[at].content,
      at + 1,
      event,
      local_zone,
      channels,
      uploads[at].channel,
    ) catch _ {
      []
    }
  } else {
    []
  })
}

spec fn all_periods(uploads: [Upload], local_zone: Zone) -> [Period] {
  uploads.flat_map(upload => if upload.kind is :log {
    curtailment_log.read(upload.content, local_zone) catch _ { [] }
  } else {
    []
  })
}

spec fn all_unreadable(
  uploads: [Upload],
  event: Span,
  channels: Channels,
  local_zone: Zone,
) -> [UnreadableFile] {
  range_list(0, uploads.size).flat_map(at => {
    Upload { kind, name, content, channel } = uploads[at]
    match kind {
      :intervals => if interval_file.read(
        content,
        at + 1,
        event,
        local_zone,
        channels,
        channel,
      ) fails e {
        [UnreadableFile { file: at + 1, name, line: e.line, reason: e.reason }]
      } else {
        []
      }
      :log => if curtailment_log.read(content, local_zone) fails e {
        [UnreadableFile { file: at + 1, name, line: e.line, reason: e.reason }]
      } else {
        []
      }
    }
  })
}

pub spec fn is_from_interval_file(reading: Reading, uploads: [Upload]) -> Bool {
  1 <= reading.file <= uploads.size and uploads[reading.file - 1].kind is :intervals
}

// The rejection has an entry for each of the faults, in their order, and no others.
spec fn lists(
  rejection: Rejection,
  faults: Faults,
  channels: Channels,
  readings: [Reading],
  local_zone: Zone,
) -> Bool {
  lists_quarter_hours = if not channels.is_empty() {
    rejection.missing == []
      and rejection.doubled == []
      and rejection.channels.size == faults.channels.size
      and every i, listed in faults.channels {
        channels.get(listed.channel)?.name == rejection.channels[i].name
          and lists_missing(rejection.channels[i].missing, listed, local_zone)
          and lists_doubled(rejection.channels[i].doubled, listed, readings, local_zone)
      }
  } else if faults.channels.first() is some(only) {
    rejection.channels == []
      and lists_missing(rejection.missing, only, local_zone)
      and lists_doubled(rejection.doubled, only, readings, local_zone)
  } else {
    rejection.channels == [] and rejection.missing == [] and rejection.doubled == []
  }

  lists_quarter_hours
    and rejection.outside_event.size == faults.outside.size
    and every i, period in faults.outside {
      rejection.outside_event[i].line == period.line
        and rejection.outside_event[i].shed == local_time.write(period.shed, local_zone)
        and rejection.outside_event[i].restored == local_time.write(period.restored, local_zone)
    }
}

spec fn lists_missing(missing: [Text], faults: ChannelFaults, local_zone: Zone) -> Bool {
  missing.size == faults.missing.size and every i, quarter_hour in faults.missing {
    missing[i] == quarter_hours.label(quarter_hour, local_zone)
  }
}

spec fn lists_doubled(
  doubled: [Doubled],
  faults: ChannelFaults,
  readings: [Reading],
  local_zone: Zone,
) -> Bool {
  doubled.size == faults.doubled.size and every i, quarter_hour in faults.doubled {
    doubled[i].start == quarter_hours.label(quarter_hour, local_zone)
      and doubled[i].count == times_read(readings, faults.channel, quarter_hour)
  }
}
