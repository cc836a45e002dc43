import random
import ./helpers { fall_back_day, main_annex_solar, meter_file, new_york, rising_baseline, span }

fn intervals(content: Str, name: Str = "meter.csv") -> Upload {
  Upload { kind: :intervals, name, content: copy content.bytes }
}

fn log_of(row: Str) -> Upload {
  Upload { kind: :log, name: "log.csv", content: concat(["shed,restored\n", row]) }
}

fn good_log() -> Upload { log_of("2026-11-01 00:00,2026-11-02 00:00") }

// The event is all of the fall-back day, and the baseline rises through it.
fn verdict_on(uploads: [Upload], channels: Channels = []) -> Verdict {
  assess(uploads, fall_back_day(), rising_baseline(), channels, new_york())
}

fn rejection_of(uploads: [Upload], channels: Channels = []) -> Rejection {
  :rejected(rejection) = verdict_on(uploads, channels) else panic("it was accepted")
  rejection
}

test "a meter that knows only 96 quarter-hours misses the repeated hour" {
  var file = "start,wh\n"
  for i in 0..96 {
    file.add("2026-11-01 {(i / 4).zero_pad(2)}:{(i % 4 * 15).zero_pad(2)},1\n")
  }

  expect rejection_of([intervals(file), good_log()]).missing
    == ["00", "15", "30", "45"].map(minute => "2026-11-01T01:{minute}:00-05:00")
}

test "files that overlap are told which lines clash" {
  morning = meter_file(span("2026-11-01T00:00:00-04:00", "2026-11-01T12:15:00-05:00"), _ => 1)
  evening = meter_file(span("2026-11-01T12:00:00-05:00", "2026-11-02T06:00:00-05:00"), _ => 1)
  rejection = rejection_of([intervals(morning, "am.csv"), good_log(), intervals(evening, "pm.csv")])
  places = [Place { file: 1, name: "am.csv", line: 54 }, Place { file: 3, name: "pm.csv", line: 2 }]
  expect rejection.doubled
    == [Doubled { start: "2026-11-01T12:00:00-05:00", count: 2, readings: copy places }]
  expect rejection.missing == []
}

test "with no channels registered, files that cover the same day are doubled, and not added" {
  channels = List.filled(12, intervals(meter_file(fall_back_day(), _ => 1)))
  doubled = rejection_of(channels + [good_log()]).doubled
  expect doubled.size == 100
    and doubled.all(entry => entry.count == 12 and entry.readings.size == 10)
  expect doubled[99].readings
    == List.filled_by(10, i => Place { file: i + 1, name: "meter.csv", line: 101 })
}

test "a period outside the event is listed along with the missing intervals" {
  rejection = rejection_of([log_of("2026-10-31 23:59,2026-11-01 03:00")])
  expect rejection.missing.size == 100
  expect rejection.outside_event == [
    Outside { line: 2, shed: "2026-10-31T23:59:00-04:00", restored: "2026-11-01T03:00:00-05:00" },
  ]
}

test "every unreadable file is named, even if the others cover the event" {
  whole_day = intervals(meter_file(fall_back_day(), _ => 1))
  unreadable = rejection_of([whole_day, intervals("start,wh\nsoon,1"), log_of("")]).unreadable
  expect unreadable.map(entry => (entry.file, entry.line)) == [(2, 2), (3, 1)]
}

test "each reading meets the baseline for its own time of day, whatever the files' order" {
  before_midnight = intervals("start,wh\n2026-03-07 23:45,1")
  after_midnight =
    meter_file(span("2026-03-08T00:00:00-05:00", "2026-03-08T03:30:00-04:00"), _ => 2)
  uploads = [intervals(after_midnight), log_of("2026-03-08,2026-03-08"), before_midnight]
  event = span("2026-03-07T23:45:00-05:00", "2026-03-08T03:30:00-04:00")
  verdict = assess(uploads, event, rising_baseline(), [], new_york())
  :accepted(settled) = verdict else panic("it's complete")

  // The clocks skip from 02:00 to 03:00.
  expect settled.intervals.map(interval => interval.reduction_wh)
    == [1949, 998, 1008, 1018, 1028, 1038, 1048, 1058, 1068, 1118, 1128]
}

// Each of the day's rows is dealt to one of three files, and one may be dropped or sent twice.
test "the verdict matches a plain count, however the rows are shared out" (
  seed: u64,
  dropped: u8?,
  repeated: u8?,
) {
  var rng = random.new(seed), files = List<Text>.filled(3, "start,wh\n"), expected_wh = 0
  var missing = List<Text>(), doubled = List<Text>()
  for i in 0..100 {
    (hour, offset) = if i < 8 { (i / 4, "-04:00") } else { (i / 4 - 1, "-05:00") }
    start = "2026-11-01T{hour.zero_pad(2)}:{(i % 4 * 15).zero_pad(2)}:00{offset}"
    (baseline_wh, used_wh) = (1000 + 40 * hour + 10 * (i % 4), rng.below(3000))
    if used_wh < baseline_wh { expected_wh += baseline_wh - used_wh }

    copies = if dropped == u8(i) { 0 } else if repeated == u8(i) { 2 } else { 1 }
    for _ in 0..copies { files[rng.below(3)].add("{start},{used_wh}\n") }
    if copies == 0 { missing.push(start) }
    if copies == 2 { doubled.push(start) }
  }

  match verdict_on(files.map(file => intervals(file)) + [good_log()]) {
    :accepted(settled) =>
      expect missing == [] and doubled == [] and settled.reduction_wh == expected_wh
    :rejected(rejection) => {
      expect missing.size + doubled.size > 0
      expect rejection.missing == missing and rejection.doubled.map(entry => entry.start) == doubled
    }
  }
}

// ## With channels

test "a facility with just one channel is still told its faults by channel" {
  file = Upload { ..intervals(meter_file(fall_back_day(), _ => 1)), channel: 0 }
  rejection = rejection_of([file, file, file, good_log()], copy main_annex_solar[..1])
  expect rejection.doubled == [] and rejection.channels.map(entry => entry.name) == ["main"]
  expect rejection.channels[0].doubled.size == 100
}

test "a period outside the event puts no channel at fault" {
  file = intervals(meter_file(fall_back_day(), _ => 1))
  files = List.filled_by(3, channel => Upload { ..file, channel })
  rejection = rejection_of(files + [log_of("2026-10-31,2026-11-01")], main_annex_solar)
  expect rejection.channels == [] and rejection.outside_event.size == 1
}

data Slip { channel: u8, position: u8, copies: u8 }
type Slips = List<Slip> where it.size <= 3

// Files 1 to 3 are each one channel's, and files 4 and 5 have a channel column. Each row is dealt
// to a file that can hold it, and a slip sends it from none to three times.
test "with channels, the verdict matches a plain count, however the rows are shared out" (
  seed: u64,
  slips: Slips,
) {
  var rng = random.new(seed), files = List<Text>.filled(5, "channel,start,wh\n")
  var at_fault = List<ChannelAtFault>(), net_wh = List.filled(100, 0)
  for channel, name in ["main", "annex", "solar"] {
    var entry = ChannelAtFault { name, missing: [], doubled: [] }
    for i in 0..100 {
      (hour, offset) = if i < 8 { (i / 4, "-04:00") } else { (i / 4 - 1, "-05:00") }
      start = "2026-11-01T{hour.zero_pad(2)}:{(i % 4 * 15).zero_pad(2)}:00{offset}"
      amount_wh = rng.below(1500)
      net_wh[i] += if name == "solar" { -amount_wh } else { amount_wh }

      slip = slips.first_where(it => Int(it.channel % 3) == channel and Int(it.position % 100) == i)
      count = Int((slip?.copies else 1) % 4)
      var places = List<Place>()
      for _ in 0..count {
        at = [channel, 3, 4][rng.below(3)]
        files[at].add("{if at < 2 { "Meter 7" } else { name }},{start},{amount_wh}\n")
        places.push(Place { file: at + 1, name: "{at}.csv", line: files[at].count("\n") })
      }

      places.sort_by(place => place.file)
      if count == 0 { entry.missing.push(start) }
      if count > 1 {
        entry.doubled.push(Doubled { start, count, readings: copy places[..2] })
      }
    }

    if entry.missing.size + entry.doubled.size > 0 { at_fault.push(entry) }
  }

  uploads = List.filled_by(5, at => Upload {
    ..intervals(files[at], "{at}.csv"),
    channel: if at < 3 { at } else { none },
  })

  match verdict_on(uploads + [good_log()], main_annex_solar) {
    :accepted(settled) => {
      expect at_fault == [] and settled.intervals.size == 100
      for i, interval in settled.intervals {
        baseline_wh = 1000 + 10 * if i < 8 { i } else { i - 4 }
        expect interval.reduction_wh == (baseline_wh - net_wh[i]).clamp(0, baseline_wh)
      }
    }
    :rejected(rejection) => {
      expect at_fault != [] and rejection.channels == at_fault
      expect rejection.missing == [] and rejection.doubled == []
    }
  }
}
