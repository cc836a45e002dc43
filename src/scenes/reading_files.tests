// Which files are unreadable, as those that contradict themselves are, and which odd ones are read.
import server/scenarios { Reply }
import ./setup {
  afternoon, claim_path, Event, exported, Facility, File, imported, interval_file, log_file,
  log_for, register, Scene, send_claim, set_up_claim, sheet_of, solar_file, usual_readings,
  with_column, with_server,
}

with scenarios

fn with_solar() -> Facility { Facility { channels: [imported("main"), exported("solar")] } }

// Rows under the header channel,start,wh that all have one amount, from 15:00 to 15:30.
fn channel_rows(name: Str, amount: Int) -> Text {
  ["00", "15", "30"].map(minute => "{name},2026-07-14 15:{minute},{amount}\n").join("")
}

// The amounts are 1, 4 and 1, in the column called `heading`.
fn with_units(heading: Str, units: [Str]) -> Text {
  with_column(afternoon([1, 4, 1]).replace("wh", heading), ["unit"] + units)
}

// Returns the name, the line and the reason of each file that a rejection can't read.
fn unreadable_in(reply: Reply) -> List<Text> {
  expect reply.status() == 422
  List<Text>.filled_by(reply.int_at("unreadable.size"), i => {
    (name, line) = (reply.text_at("unreadable.{i}.name"), reply.int_at("unreadable.{i}.line"))
    "{name}:{line}: {reply.text_at("unreadable.{i}.reason")}"
  })
}

test "files that are sent in each other's fields are rejected" {
  main_rows = "channel,start,wh\n" + channel_rows("main", 5000)
  solar_rows = "channel,start,wh\n" + channel_rows("solar", 100)
  with_server(() => {
    Scene { grid, ann, event, path, .. } = set_up_claim(with_solar())
    swapped = [
      interval_file(solar_rows, "intervals.main", "s.csv"),
      interval_file(main_rows, "intervals.solar", "m.csv"),
      log_file(),
    ]
    expect unreadable_in(send_claim(ann, path, swapped)) == [
      "s.csv:2: channel says solar, but the file was sent in intervals.main",
      "m.csv:2: channel says main, but the file was sent in intervals.solar",
    ]

    right = [
      interval_file(main_rows, "intervals.main", "m.csv"),
      interval_file(solar_rows, "intervals.solar", "s.csv"),
      log_file(),
    ]
    expect send_claim(ann, path, right).int_at("reduction_wh") == 300

    without_channels = claim_path(register(grid, Facility { channels: [] }), event)
    reply = send_claim(ann, without_channels, [interval_file(solar_rows), log_file()])
    expect reply.int_at("reduction_wh") == 14700
  })
}

test "a channel cell is ignored outside the event, or if it names none of the channels" {
  readings = usual_readings.replace("wh\n", "wh\n2026-07-14 14:45,100\n")
  file = with_column(readings, ["channel", "solar", "Meter 7", "", "Solar"])
  with_server(() => {
    Scene { ann, path, .. } = set_up_claim(with_solar())
    reply = send_claim(ann, path, [interval_file(file, "intervals.main"), solar_file(), log_file()])
    expect reply.status() == 201 and reply.int_at("reduction_wh") == 10300
  })
}

test "two exports that are joined into one file need the same header" {
  facility = Facility { channels: [imported("main"), imported("annex")] }
  first = "channel,start,wh\n" + channel_rows("main", 1000)
  with_server(() => {
    Scene { ann, path, .. } = set_up_claim(facility)
    mixed = first + "channel,start,kwh\n" + channel_rows("annex", 3)
    expect unreadable_in(send_claim(ann, path, [interval_file(mixed), log_file()]))
      == ["m.csv:5: a second header has \"kwh\" where the first has \"wh\""]

    alike = first + "Channel, Start, Wh\n" + channel_rows("annex", 3000)
    reply = send_claim(ann, path, [interval_file(alike), log_file()])
    expect reply.status() == 201 and reply.int_at("reduction_wh") == 3000
  })
}

test "a reading's unit has to be blank, or the name of its amount's column" {
  twice = with_column(with_units("kwh", ["kWh"; 3]), ["Unit", "kWh", "kWh", "kWh"])
  refused: List<(Text, Text)> = [
    (with_units("wh", ["kWh"; 3]), `m.csv:2: unit says "kWh", but the amount is under wh`),
    (
      with_units("kwh", ["kWh", "kW", "kWh"]),
      `m.csv:3: unit says "kW", but the amount is under kwh`,
    ),
    (twice, "m.csv:1: two columns are called unit"),
  ]
  with_server(() => {
    Scene { ann, path, .. } = set_up_claim()
    for (file, fault) in refused {
      expect unreadable_in(send_claim(ann, path, [interval_file(file), log_file()])) == [fault]
    }

    good = with_units("kwh", ["kWh", "", " KWH "])
    reply = send_claim(ann, path, [interval_file(good), log_file()])
    expect reply.status() == 201 and reply.int_at("reduction_wh") == 9000
  })
}

test "a row that's ignored may have any unit" {
  file = """
    channel,start,wh,unit
    main,2026-07-14 15:00,1000,Wh
    kvarh,2026-07-14 15:00,7,kvarh
    main,2026-07-14 15:15,4000,Wh
    main,2026-07-14 15:30,500,Wh
    main,2026-07-14 15:45,2,kW
    """
  with_server(() => {
    Scene { ann, path, .. } = set_up_claim(Facility { channels: [imported("main")] })
    reply = send_claim(ann, path, [interval_file(file), log_file()])
    expect reply.status() == 201 and reply.int_at("reduction_wh") == 9500
  })
}

test "a row is told of its channel first, and then of its time, its unit and its amount" {
  (row, reason) = each(
    (
      "solar,2026-07-14 15:05,1.5,kWh",
      "channel says solar, but the file was sent in intervals.main",
    ),
    ("main,2026-07-14 15:05,1.5,kWh", "start must be on a quarter-hour"),
    ("main,2026-07-14 15:00,1.5,kWh", `unit says "kWh", but the amount is under wh`),
    ("main,2026-07-14 15:00,1.5,Wh", "wh must be a whole number from 0 to 1000000000000"),
  )
  form = [interval_file("channel,start,wh,unit\n{row}\n", "intervals.main"), log_file()]
  with_server(() => {
    Scene { ann, path, .. } = set_up_claim(with_solar())
    expect unreadable_in(send_claim(ann, path, form)) == ["m.csv:2: {reason}"]
  })
}

test "two logs that are joined are unreadable at the second one's header" {
  joined = File { ..log_file(), content: log_file().content + log_file().content }
  with_server(() => {
    Scene { ann, path, .. } = set_up_claim()
    expect unreadable_in(send_claim(ann, path, [interval_file(), joined]))
      == ["log.csv:3: shed must be a time such as 2027-07-14 15:00"]
  })
}

test "a line break in a quoted cell counts in the sheet's line numbers" {
  file = with_column(usual_readings, ["note", "\"two\nlines\"", "", ""])
  with_server(() => {
    Scene { ann, path, .. } = set_up_claim()
    reply = send_claim(ann, path, [interval_file(file), log_file()])
    expect reply.status() == 201 and reply.int_at("reduction_wh") == 9500
    expect sheet_of(ann, path).map(row => row[6]) == ["line", "2", "4", "5"]
  })
}

test "a half-hour that the clocks repeat is read as its first pass and then its second" {
  time_zone = "Australia/Lord_Howe"
  event = Event { time_zone, start: "2026-04-05T01:30+11:00", end: "2026-04-05T02:00+10:30" }
  file = """
    start,wh
    2026-04-05 01:30,1000
    2026-04-05 01:45,2000
    2026-04-05 01:30,3000
    2026-04-05 01:45,6000
    """
  with_server(() => {
    Scene { ann, path, .. } = set_up_claim(Facility { time_zone }, event)
    reply = send_claim(ann, path, [interval_file(file), log_for(event)])
    expect reply.status() == 201 and reply.int_at("reduction_wh") == 9000
    expect sheet_of(ann, path)[1..].map(row => row[..4].join(",")) == [
      "2026-04-05T01:30:00+11:00,5000,1000,4000",
      "2026-04-05T01:45:00+11:00,5000,2000,3000",
      "2026-04-05T01:30:00+10:30,5000,3000,2000",
      "2026-04-05T01:45:00+10:30,5000,6000,0",
    ]
  })
}
