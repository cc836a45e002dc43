// These tests look for what any route gives away or breaks, and find new routes by themselves. Each
// topic's tests of the whole server are in scenes/.
import server/access_test { Customer }
import server/request_search
import server/scenarios
import server/two_worlds
import ./scenes/setup {
  call_event, claim_path, Event, exported, Facility, File, flat_baseline, imported, interval_file,
  log_in, post_facility, record_paths, register, send_claim, sign_up, update, with_server,
}

with scenarios

// These tests tell whose data a reply has by the names in it.
fn mill_of(manager: Str) -> Facility { Facility { name: "{manager}'s mill", manager } }

test "another manager can't tell that a facility exists, or that it has claimed" {
  set_time_limit(5m)
  two_worlds.run(with_server, worlds => {
    (grid, ann, bo) = (log_in("grid"), sign_up("ann"), sign_up("bo"))
    (bakery, dairy) = (register(grid, mill_of("bo")), register(grid, mill_of("bo")))
    event = call_event(grid)

    // A server's first upload takes longer, which would show in the time of Bo's claim below.
    expect send_claim(bo, claim_path(bakery, event)).status() == 201

    created = worlds.secretly(owner: ann, outsiders: [bo], () => {
      reply = post_facility(grid, mill_of("ann"))
      mill = "/facilities/{reply.text_at("id")}"
      expect send_claim(ann, claim_path(mill, event)).status() == 201
      reply
    })

    mill = "/facilities/{created.text_at("id")}"
    hidden = claim_path(mill, event)
    expect send_claim(bo, hidden).status() == 404
    expect send_claim(bo, claim_path(dairy, event)).status() == 201

    // `two_worlds` can't make these calls up.
    expect bo.put("/auditors/ann", "").status() == 403
      and bo.delete("/auditors/ann").status() == 403
    expect bo.delete(event).status() == 403

    worlds.also_get(record_paths(mill, hidden) + ["{hidden}/form", "/facilities?limit=2"])
    worlds.also_get(["/events", event, "{event}/claims", "{event}/claims?limit=2"])
  })
}

fn set_up_customer(name: Str) -> Customer {
  (manager, spare, grid) = (sign_up(name), log_in(name), log_in("grid"))
  mill = register(grid, mill_of(name))
  auditor = sign_up("{name}-auditor")
  _ = grid.put("/auditors/{name}-auditor", "")

  content = concat(["equipment,shed,restored\n{name},2026-07-14 15:30,2026-07-14 15:45\n"])
  log = File { field: "log", name: "log.csv", content }
  _ = send_claim(manager, claim_path(mill, call_event(grid)), [interval_file(), log])

  metered = Facility { ..mill_of(name), channels: [imported(name), exported("solar")] }
  _ = post_facility(grid, metered)
  _ = update(grid, mill, Facility { ..metered, baseline_wh: flat_baseline(2000) })
  unclaimed = call_event(grid, Event { start: "2026-07-15T15:00", end: "2026-07-15T16:00" })
  _ = manager.get("{claim_path(mill, unclaimed)}/form")
  Customer {
    people: [manager],
    staff: [grid, auditor],
    refused: [(auditor, "POST PUT DELETE /* except /join /login /logout")],
    staff_only: [
      "POST DELETE /events/*",
      "POST /facilities",
      "PUT /facilities/:facility",
      "/auditors/*",
    ],
    leavers: [(spare, spare.new_request("POST", "/logout", ""))],
  }
}

test "each route keeps customers apart" {
  set_time_limit(5m)

  // Events are for every facility, so a manager may use any event's id with their own facility.
  access_test.run(with_server, set_up_customer, [
    :shared_reply("GET /events"),
    :shared_input("GET /events/:event", "event"),
    :shared_input("GET /events/:event/claims", "event"),
    :shared_input("GET /facilities/:facility/claims/:event/form", "event"),
  ])
}

// This sends thousands of generated requests, and fails if one breaks a rule in state.stet, causes
// a panic or gets a 500.
test "no sequence of requests breaks a rule" (seed: request_search.Seed) {
  request_search.run(with_server, seed, set_up_customer)
}
