// Calling and listing events.
import server/scenarios { anonymous }
import ./setup { Event, log_in, post_event, sign_up, with_server }

with scenarios

test "a whole day has 96 quarter-hours, or 100 or 92 when the clocks change" {
  with_server(() => {
    grid = log_in("grid")
    ordinary = post_event(grid, Event { start: "2026-07-14T00:00", end: "2026-07-15T00:00" })
    expect ordinary.int_at("interval_count") == 96
    spring = post_event(grid, Event { start: "2026-03-08T00:00", end: "2026-03-09T00:00" })
    expect spring.int_at("interval_count") == 92

    fall_back = post_event(grid, Event { start: "2026-11-01T00:00", end: "2026-11-02T00:00" })
    expect fall_back.int_at("interval_count") == 100
    expect fall_back.text_at("start") == "2026-11-01T00:00:00-04:00"
    expect fall_back.text_at("end") == "2026-11-02T00:00:00-05:00"

    // These clocks go back by only half an hour.
    island = Event {
      time_zone: "Australia/Lord_Howe",
      start: "2026-04-05T00:00",
      end: "2026-04-06T00:00",
    }

    expect post_event(grid, island).int_at("interval_count") == 98
  })
}

test "an event has to start and end on quarter-hours that aren't in doubt" {
  with_server(() => {
    grid = log_in("grid")
    for (start, end, field) in [
      ("noon", "2026-07-14T16:00", "start"),
      ("2026-07-14T15:05", "2026-07-14T16:00", "start"),
      ("2026-07-14T15:00", "2026-07-14T16:00:00.001", "end"),
      ("2026-07-14T15:00", "2026-07-14T15:00", "end"),
      ("2026-07-01T00:00", "2026-08-01T06:15", "end"),
      ("2026-11-01T01:30", "2026-11-01T04:00", "start"),
      ("2026-03-08T00:00", "2026-03-08T02:30", "end"),
    ] {
      reply = post_event(grid, Event { start, end })
      expect reply.status() == 400 and reply.text_at("field") == field
    }

    expect post_event(grid, Event { time_zone: "Mars" }).status() == 400
    longest = Event { start: "2026-07-01T00:00", end: "2026-08-01T06:00" }
    expect post_event(grid, longest).int_at("interval_count") == 3000
    second_pass = Event { start: "2026-11-01T01:30-05:00", end: "2026-11-01T02:00" }
    expect post_event(grid, second_pass).int_at("interval_count") == 2
  })
}

test "an event isn't called in a year whose times can't be written" {
  with_server(() => {
    grid = log_in("grid")
    for (start, end) in [
      ("0000-01-01T00:00+14:00", "0000-01-01T01:00+14:00"),
      ("1826-07-14T15:00-04:00", "1826-07-14T16:00-04:00"),
      ("9999-12-31T23:00", "9999-12-31T24:00"),
    ] {
      reply = post_event(grid, Event { start, end })
      expect reply.status() == 400 and reply.text_at("field") == "start"
    }
  })
}

test "only the operator calls an event" {
  with_server(() => {
    expect post_event(sign_up("ann")).status() == 403
    expect post_event(anonymous()).status() == 401
  })
}

test "any member can page through the events, newest first" {
  with_server(() => {
    (grid, ann) = (log_in("grid"), sign_up("ann"))
    older = post_event(grid)
    newer = post_event(grid, Event { start: "2026-07-15T15:00", end: "2026-07-15T16:00" })

    page = ann.get("/events?limit=1")
    expect page.json_at("items") == "[{newer.body}]"
    expect ann.get("/events?from={page.text_at("next")}").json_at("items") == "[{older.body}]"
    expect ann.get("/events/{older.text_at("id")}").body == older.body
    expect ann.get("/events/unknown").status() == 404
    expect anonymous().get("/events").status() == 401
  })
}
