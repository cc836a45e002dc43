// Who may claim and when, the blank form, and the two verdicts.
import server/scenarios { kill, start }
import ../helpers
import ./setup {
  call_event, claim_path, Event, Facility, flat_baseline, interval_file, log_file, log_for,
  register, Scene, send_claim, set_up_claim, sign_up, update, usual_readings, whole_day,
  with_server,
}

with scenarios

test "a claim for a whole day is accepted when the clocks change, and survives a crash" {
  (day, event, size) = each(
    (helpers.fall_back_day(), Event { start: "2026-11-01T00:00", end: "2026-11-02T00:00" }, 100),
    (
      helpers.spring_forward_day(),
      Event { start: "2026-03-08T00:00", end: "2026-03-09T00:00" },
      92,
    ),
  )
  readings = helpers.meter_file(day, i => if i == 0 { 9000 } else { 4990 })
  with_server(() => {
    Scene { ann, path, .. } = set_up_claim(event: event)
    reply = send_claim(ann, path, [interval_file(readings), log_for(event)])
    expect reply.status() == 201 and reply.int_at("interval_count") == size
    expect reply.int_at("reduction_wh") == (size - 1) * 10
    expect reply.text_at("submitted_by") == "ann" and reply.int_at("files.0.bytes") == readings.size

    kill()
    start([])
    expect ann.get(path).body == reply.body
  })
}

test "a rejected claim lists its faults, isn't kept, and can be sent again" {
  faulty = [
    interval_file(usual_readings.replace("15:15", "15:30")),
    log_file("2026-07-14 15:30,2026-07-14 15:46"),
  ]
  with_server(() => {
    Scene { ann, path, .. } = set_up_claim()
    reply = send_claim(ann, path, faulty)
    expect reply.status() == 422 and reply.text_at("error") == "claim_rejected"
    expect reply.json_at("missing") == `["2026-07-14T15:15:00-04:00"]`
    expect reply.text_at("doubled.0.start") == "2026-07-14T15:30:00-04:00"
    expect reply.text_at("outside_event.0.restored") == "2026-07-14T15:46:00-04:00"
    expect ann.get(path).status() == 404
    expect ann.post(path, `{}`).status() == 415
    expect send_claim(ann, path).int_at("reduction_wh") == 9500
  })
}

test "only the manager claims, and only once the event is over" {
  with_server(() => {
    Scene { grid, ann, mill, path, .. } = set_up_claim()
    expect send_claim(sign_up("bo"), path).status() == 404
    expect send_claim(grid, path).status() == 403
    expect send_claim(ann, "{mill}/claims/unknown").status() == 404

    under_way = call_event(grid, Event { start: "2027-03-01T09:00Z", end: "2027-03-01T09:15Z" })
    expect send_claim(ann, claim_path(mill, under_way)).text_at("error") == "event_not_over"
  })
}

test "a facility can't claim the same time twice, even through another event" {
  overlapping = Event { start: "2026-07-14T15:30", end: "2026-07-14T17:00" }
  following = Event { start: "2026-07-14T15:45", end: "2026-07-14T17:00" }
  with_server(() => {
    Scene { grid, ann, mill, event, path } = set_up_claim()
    expect send_claim(ann, path).status() == 201
    expect send_claim(ann, path).text_at("error") == "already_claimed"

    form = [interval_file(whole_day()), log_for(following)]
    refused = send_claim(ann, claim_path(mill, call_event(grid, overlapping)), form)
    expect refused.text_at("error") == "already_claimed"

    expect send_claim(ann, claim_path(register(grid), event)).status() == 201
    expect send_claim(ann, claim_path(mill, call_event(grid, following)), form).status() == 201
  })
}

test "the form lists the event's quarter-hours on the facility's own clock" {
  in_chicago = Facility { time_zone: "America/Chicago", baseline_wh: flat_baseline(700) }
  with_server(() => {
    Scene { grid, ann, mill, path, .. } = set_up_claim()
    expect update(grid, mill, in_chicago).status() == 204

    form = ann.get("{path}/form")
    expect form.int_at("intervals.size") == 3
    expect form.json_at("intervals.0") == `{"start":"2026-07-14T14:00:00-05:00","baseline_wh":700}`

    // The files are read by that clock too.
    file = interval_file(whole_day())
    expect send_claim(ann, path, [file, log_file()]).int_at("outside_event.size") == 1
    log = log_file("2026-07-14 14:00,2026-07-14 14:45")
    expect send_claim(ann, path, [file, log]).int_at("reduction_wh") == 300
    expect ann.get("{path}/form").text_at("error") == "already_claimed"
  })
}

test "the operator can withdraw an event until it has a claim" {
  with_server(() => {
    Scene { grid, ann, mill, event, path } = set_up_claim()
    mistaken = call_event(grid)
    expect ann.delete(mistaken).status() == 403
    expect grid.delete(mistaken).status() == 204
    expect grid.delete(mistaken).status() == 404
    expect send_claim(ann, claim_path(mill, mistaken)).status() == 404
    expect send_claim(ann, path).status() == 201
    expect grid.delete(event).text_at("error") == "has_claims"
  })
}
