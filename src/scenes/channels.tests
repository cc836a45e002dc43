// Claims from a facility that has several channels.
import json
import server/scenarios { count_writes_containing, kill, start }
import ../helpers
import ./setup {
  afternoon, Event, exported, Facility, flat_baseline, has_sheet, imported, interval_file, log_file,
  log_for, main_file, Scene, send_claim, set_up_claim, sheet_of, solar_file, three_channel_form,
  three_channels, update, with_column, with_server,
}

with scenarios

const three_channel_sheet = """
  start,baseline_wh,used_wh,reduction_wh,main.import_wh,main.file,main.file_name,main.line,annex.import_wh,annex.file,annex.file_name,annex.line,solar.export_wh,solar.file,solar.file_name,solar.line
  2026-07-14T15:00:00-04:00,5000,1200,3800,1000,1,m.csv,2,200,2,a.csv,2,0,3,s.csv,2
  2026-07-14T15:15:00-04:00,5000,5200,0,4000,1,m.csv,3,1500,2,a.csv,3,300,3,s.csv,3
  2026-07-14T15:30:00-04:00,5000,0,5000,500,1,m.csv,4,100,2,a.csv,4,2000,3,s.csv,4
  """

test "a file for each channel is settled, and no later change of channels alters its record" {
  swapped = [imported("solar"), exported("main")]
  updates: List<(Facility, Text)> = [
    (Facility { baseline_wh: flat_baseline(6000) }, json.encode(three_channels)),
    (Facility { channels: [] }, "[]"),
    (Facility { channels: copy swapped }, json.encode(swapped)),
  ]
  with_server(() => {
    Scene { grid, ann, mill, path, .. } = set_up_claim(Facility { channels: three_channels })
    reply = send_claim(ann, path, three_channel_form())
    expect reply.status() == 201 and reply.int_at("interval_count") == 3
    expect reply.int_at("reduction_wh") == 8800 and reply.text_at("files.2.kind") == "intervals"
    expect has_sheet(ann, path, three_channel_sheet)
    expect ann.get("{path}/files/3").bytes() == solar_file().content

    for (changed, shown) in updates {
      expect update(grid, mill, changed).status() == 204
      expect ann.get(mill).json_at("channels") == shown
      expect ann.get(path).body == reply.body and has_sheet(ann, path, three_channel_sheet)

      kill()
      start([])
      expect ann.get(mill).json_at("channels") == shown
      expect ann.get(path).body == reply.body and has_sheet(ann, path, three_channel_sheet)
    }
  })
}

test "one claim may name channels both in its fields and in its rows" {
  mixed = """
    Channel,start,kwh
    main,2026-07-14 15:00,1
    annex,2026-07-14 15:00,0.2
    kvarh,2026-07-14 15:00,-7
    main,2026-07-14 15:15,4
    annex,2026-07-14 15:15,1.5
    MAIN,2026-07-14 15:15,9
    main,2026-07-14 15:30,0.5
    annex,2026-07-14 15:30,0.1
    ,Total,9.3
    """
  solar = with_column(afternoon([0, 300, 2000]), ["channel", "solar", "PV", "solar"])
  form = [interval_file(mixed), interval_file(solar, "intervals.solar", "s.csv"), log_file()]
  with_server(() => {
    Scene { ann, path, .. } = set_up_claim(Facility { channels: three_channels })
    reply = send_claim(ann, path, form)
    expect reply.status() == 201 and reply.int_at("reduction_wh") == 8800

    sheet = sheet_of(ann, path)
    expect sheet.map(row => row[7]) == ["main.line", "2", "5", "8"]
    expect sheet.map(row => row[11]) == ["annex.line", "3", "6", "9"]
  })
}

test "one channel alone is told what the others are missing, and nothing is saved" {
  with_server(() => {
    Scene { ann, path, .. } = set_up_claim(Facility { channels: three_channels })
    reply = send_claim(ann, path, [main_file(), log_file()])
    expect reply.status() == 422 and reply.int_at("channels.size") == 2
    expect reply.json_at("missing") == "[]" and reply.json_at("doubled") == "[]"

    starts = List<Text>.filled_by(3, i => "2026-07-14T15:{(15 * i).zero_pad(2)}:00-04:00")
    for i, name in ["annex", "solar"] {
      entry = json.object().put("name", name).put("missing", starts).put("doubled", List<Text>())
      expect reply.json_at("channels.{i}") == entry.finish()
    }

    expect ann.get(path).status() == 404 and count_writes_containing("15:15,4000") == 0
  })
}

test "a channel's spare rows don't fill its gap" {
  annex = "start,wh\n2026-07-14 15:00,200\n" + "2026-07-14 15:15,1500\n".repeat(3)
  form = [
    main_file(),
    interval_file(annex, "intervals.annex", "a.csv"),
    solar_file(),
    log_file("2026-07-14 15:00,2026-07-14 15:50"),
  ]
  with_server(() => {
    Scene { ann, path, .. } = set_up_claim(Facility { channels: three_channels })
    reply = send_claim(ann, path, form)
    expect reply.status() == 422 and reply.int_at("channels.size") == 1
    expect reply.text_at("channels.0.name") == "annex"
    expect reply.json_at("channels.0.missing") == `["2026-07-14T15:30:00-04:00"]`
    expect reply.int_at("channels.0.doubled.size") == 1
    expect reply.text_at("channels.0.doubled.0.start") == "2026-07-14T15:15:00-04:00"
    expect reply.int_at("channels.0.doubled.0.count") == 3
    expect reply.json_at("channels.0.doubled.0.readings")
      == `[{"file":2,"name":"a.csv","line":3},{"file":2,"name":"a.csv","line":4}]`
    expect reply.int_at("outside_event.size") == 1 and reply.int_at("outside_event.0.line") == 2
  })
}

test "channels may alternate or follow one another through a fall-back day" {
  day = helpers.meter_file(helpers.fall_back_day(), _ => 0)
  times = day.lines()[1..].map(row => row.trim_suffix(",0"))
  rows = if each(false, true) {
    times.map(time => "main,{time},3000\nannex,{time},1000\n")
  } else {
    times.map(time => "main,{time},3000\n") + times.map(time => "annex,{time},1000\n")
  }

  facility = Facility { channels: [imported("main"), imported("annex")] }
  event = Event { start: "2026-11-01", end: "2026-11-02" }
  form = [interval_file("channel,start,wh\n" + rows.join("")), log_for(event)]
  with_server(() => {
    Scene { ann, path, .. } = set_up_claim(facility, event)
    reply = send_claim(ann, path, form)
    expect reply.status() == 201 and reply.int_at("interval_count") == 100
    expect reply.int_at("reduction_wh") == 100_000
  })
}

test "a file is refused if nothing says which of the facility's channels it's for" {
  with_server(() => {
    Scene { ann, path, .. } = set_up_claim(Facility { channels: three_channels })
    reply = send_claim(ann, path, [interval_file(field: "intervals"), log_file()])
    expect reply.status() == 422 and reply.int_at("unreadable.0.line") == 1
    expect reply.json_at("channels") == "[]"
    expect send_claim(ann, path, [interval_file(field: "intervals.Main"), log_file()]).status()
      == 400
  })
}
