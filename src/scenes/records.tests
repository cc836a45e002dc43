// An accepted claim's summary, sheet and files, and who sees them.
import codec
import json
import sha256
import server/scenarios
import ../helpers
import ./setup {
  call_event, claim_path, Event, Facility, File, flat_baseline, id_of, interval_file, log_file,
  log_for, record_paths, Scene, send_claim, set_up_claim, sheet_of, sign_up, update, usual_readings,
  with_server,
}

with scenarios

test "the sheet traces each interval to its line, and a later baseline doesn't change it" {
  event = Event { start: "2026-11-01T01:30-04:00", end: "2026-11-01T01:15-05:00" }
  form = [
    interval_file("start,kwh\n2026-11-01T06:00Z,0.25"),
    interval_file("start,wh\n2026-11-01 01:15,7\n2026-11-01 01:30,4900\n2026-11-01 01:45,5200"),
    log_file("2026-11-01T05:30Z,2026-11-01T06:15Z"),
  ]
  with_server(() => {
    Scene { grid, ann, mill, path, .. } = set_up_claim(event: event)
    expect send_claim(ann, path, form).int_at("reduction_wh") == 4850

    moved = Facility { time_zone: "Asia/Tokyo", baseline_wh: flat_baseline(5) }
    expect update(grid, mill, moved).status() == 204
    expect sheet_of(ann, path).map(row => row.join(",")) == [
      "start,baseline_wh,used_wh,reduction_wh,file,file_name,line",
      "2026-11-01T01:30:00-04:00,5000,4900,100,2,m.csv,3",
      "2026-11-01T01:45:00-04:00,5000,5200,0,2,m.csv,4",
      "2026-11-01T01:00:00-05:00,5000,250,4750,1,m.csv,2",
    ]
    expect ann.get("{mill}/claims").json_at("items") == "[{ann.get(path).body}]"
  })
}

test "the form and the sheet take each baseline from the facility's clock, as that goes back" {
  rising = helpers.rising_baseline().map(amount => Int(amount))

  // The event is called in New York, whose clocks went back an hour before Chicago's.
  in_chicago = Facility { time_zone: "America/Chicago", baseline_wh: rising }
  event = Event { start: "2026-11-01T01:30-05:00", end: "2026-11-01T02:30" }
  readings = """
    start,wh
    2026-11-01 01:30,100
    2026-11-01 01:45,1065
    2026-11-01 01:00,1065
    2026-11-01 01:15,400
    """
  expected: List<Text> = [
    "2026-11-01T01:30:00-05:00,1060,100,960",
    "2026-11-01T01:45:00-05:00,1070,1065,5",
    "2026-11-01T01:00:00-06:00,1040,1065,0",
    "2026-11-01T01:15:00-06:00,1050,400,650",
  ]
  with_server(() => {
    Scene { ann, path, .. } = set_up_claim(in_chicago, event)
    form = ann.get("{path}/form")
    expect form.int_at("intervals.size") == 4
    for i, row in expected {
      (start_at, baseline_at) = ("intervals.{i}.start", "intervals.{i}.baseline_wh")
      expect row.starts_with("{form.text_at(start_at)},{form.int_at(baseline_at)},")
    }

    log = log_file("2026-11-01T06:30Z,2026-11-01T07:30Z")
    expect send_claim(ann, path, [interval_file(readings), log]).int_at("reduction_wh") == 1615
    expect sheet_of(ann, path)[1..].map(row => row[..4].join(",")) == expected
  })
}

test "the summary, the sheet and the downloads agree about which file is which" {
  form = [
    interval_file("start,wh\n2026-07-14 15:30,3\n2026-07-14 15:45,4", name: "late.csv"),
    log_file(),
    interval_file("start,wh\n2026-07-14 15:15,2\n2026-07-14 15:00,1", name: "early.csv"),
  ]
  with_server(() => {
    Scene { grid, ann, path, .. } = set_up_claim(event: Event { end: "2026-07-14T16:00" })
    began = Clock.now()
    summary = send_claim(ann, path, form)
    expect began <= helpers.moment(summary.text_at("accepted_at")) <= Clock.now()

    for i, File { field, name, content, .. } in form {
      listed = json.object().put("file", i + 1).put("kind", field).put("name", name)
      digest = codec.hex(sha256.sha256(content))
      expect summary.json_at("files.{i}")
        == listed.put("bytes", content.size).put("sha256", digest).finish()

      download = grid.get("{path}/files/{i + 1}")
      expect download.bytes() == content and download.header("content-disposition").contains(name)
    }

    expect sheet_of(grid, path)[1..].map(row => row[4..].join(","))
      == ["3,early.csv,3", "3,early.csv,2", "1,late.csv,2", "1,late.csv,3"]
  })
}

test "files come back byte for byte, and a file's name can't run as a formula" {
  content = concat([
    "\u{feff}equipment,shed,restored\r\nK",
    [0xfc],
    "hler,2026-07-14 15:00,2026-07-14 15:01",
  ])
  log = File { field: "log", name: "../../store/journal", content, content_type: "text/html" }
  with_server(() => {
    Scene { grid, ann, path, .. } = set_up_claim()
    expect send_claim(ann, path, [log, interval_file(name: "=1+1")]).text_at("files.0.kind")
      == "log"

    expect grid.get("{path}/files/1").bytes() == content
    expect grid.get("{path}/files/2").body == usual_readings
    expect ["0", "3"].all(number => grid.get("{path}/files/{number}").status() == 404)
    expect sheet_of(grid, path)[1][5] == "'=1+1"
  })
}

test "a facility's claims come in pages, beginning with the event that was called last" {
  day_before = Event { start: "2026-07-13T15:00", end: "2026-07-13T15:45" }
  form = [interval_file(usual_readings.replace("07-14", "07-13")), log_for(day_before)]
  with_server(() => {
    Scene { grid, ann, mill, event, path } = set_up_claim()
    called_last = call_event(grid, day_before)
    expect send_claim(ann, claim_path(mill, called_last), form).status() == 201
    expect send_claim(ann, path).status() == 201

    first = ann.get("{mill}/claims?limit=1")
    second = ann.get("{mill}/claims?limit=1&from={first.text_at("next")}")
    expect first.int_at("items.size") == 1 and first.text_at("items.0.event") == id_of(called_last)
    expect second.int_at("items.size") == 1 and second.text_at("items.0.event") == id_of(event)
    expect second.json_at("next") == "null"
    expect ann.get("{mill}/claims?limit=200").status() == 200
    expect ann.get("{mill}/claims?limit=201").status() == 400
  })
}

test "a facility's records go to its new manager, and nobody else" {
  with_server(() => {
    Scene { grid, ann, mill, path, .. } = set_up_claim()
    expect send_claim(ann, path).status() == 201

    (bo, records) = (sign_up("bo"), record_paths(mill, path))
    expect records.all(at => ann.get(at).status() == 200 and bo.get(at).status() == 404)
    expect update(grid, mill, Facility { manager: "bo" }).status() == 204
    expect records.all(at => ann.get(at).status() == 404 and bo.get(at).status() == 200)
  })
}

test "an auditor sees every record until they're dismissed, and changes nothing" {
  with_server(() => {
    Scene { grid, ann, mill, path, .. } = set_up_claim()
    cy = sign_up("cy")
    expect cy.put("/auditors/cy", "").status() == 403
    expect grid.put("/auditors/cy", "").status() == 204
    expect send_claim(cy, path).status() == 403 and send_claim(ann, path).status() == 201

    expect cy.get("/facilities").int_at("items.size") == 1
    expect record_paths(mill, path).all(at => cy.get(at).status() == 200)
    expect update(cy, mill, Facility { manager: "cy" }).status() == 403
    expect cy.put("/auditors/ann", "").status() == 403

    expect grid.delete("/auditors/cy").status() == 204
    expect record_paths(mill, path).all(at => cy.get(at).status() == 404)
    expect grid.put("/auditors/nobody", "").status() == 404
    expect grid.delete("/auditors/grid").status() == 403
  })
}
