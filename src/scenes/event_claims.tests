// An event's totals and its list of claims.
import json
import tasks
import server/scenarios { TestClient, anonymous, kill, start }
import ../helpers
import ./setup {
  afternoon, call_event, claim_path, Event, expect_claims, exported, Facility, File, flat_baseline,
  id_of, imported, interval_file, items_of, listed_facilities, log_file, log_for, log_in, main_file,
  post_event, register, Scene, send_claim, set_up_claim, sign_up, solar_file, totals_of, update,
  whole_day, with_server,
}

with scenarios

// Ann manages the three facilities, and Cy is an auditor. The others are paths.
data HeatWave {
  grid: TestClient,
  ann: TestClient,
  cy: TestClient,
  mill: Text,
  plant: Text,
  shop: Text,
  heat: Text,
}

fn heat_wave() -> HeatWave {
  Scene { grid, ann, mill, event, .. } = set_up_claim()
  cy = sign_up("cy")
  expect grid.put("/auditors/cy", "").status() == 204
  plant =
    register(grid, Facility { name: "Plant", channels: [imported("main"), exported("solar")] })
  shop = register(grid, Facility { name: "Shop" })
  HeatWave { grid, ann, cy, mill, plant, shop, heat: event }
}

// They're sent in the opposite order to the one in which the facilities were registered.
fn HeatWave.claim_all(self) {
  forms: List<(Text, List<File>)> = [
    (@shop, [interval_file(afternoon([6000, 6000, 6000])), log_file()]),
    (@plant, [main_file(), solar_file(), log_file()]),
    (@mill, [interval_file(), log_file()]),
  ]
  for (facility, form) in forms {
    expect send_claim(@ann, claim_path(facility, @heat), form).status() == 201
  }
}

// What `claim_all` leaves in the event's list.
const heat_claims: List<Text> = ["Mill ann 9500", "Plant ann 10300", "Shop ann 0"]

test "an event has no claims until one is accepted" {
  with_server(() => {
    HeatWave { grid, ann, mill, heat, .. } = heat_wave()
    created = post_event(grid)
    expect created.body.ends_with(`"interval_count":3,"claim_count":0,"reduction_wh":0}`)
    expect grid.get("/events/{created.text_at("id")}").body == created.body
    expect grid.get("{heat}/claims").body == `{"items":[],"next":null}`
    with_gap = [interval_file(afternoon([1000, 4000])), log_file()]
    expect send_claim(ann, claim_path(mill, heat), with_gap).status() == 422
    for client in [grid, ann] { expect_claims(client, heat, []) }
  })
}

test "an event lists its claims in the facilities' order, even one that earned nothing" {
  with_server(() => {
    wave = heat_wave()
    wave.claim_all()
    page = wave.grid.get("{wave.heat}/claims")
    for client in [wave.grid, wave.cy, wave.ann] {
      expect_claims(client, wave.heat, heat_claims)
      expect totals_of(client, wave.heat) == (3, 19800)
      expect client.get("{wave.heat}/claims").body == page.body
    }

    for i, facility in listed_facilities(wave.grid) {
      summary = wave.grid.get(claim_path(facility, wave.heat))
      item = json.object()
        .put("facility", id_of(facility))
        .put("facility_name", wave.grid.get(facility).text_at("name"))
        .put("submitted_by", summary.text_at("submitted_by"))
        .put("accepted_at", summary.text_at("accepted_at"))
        .put("reduction_wh", summary.int_at("reduction_wh"))
      expect page.json_at("items.{i}") == item.finish()
    }
  })
}

test "an event's claims come in pages" {
  with_server(() => {
    wave = heat_wave()
    wave.claim_all()
    for client in [wave.grid, wave.ann] {
      first = client.get("{wave.heat}/claims?limit=2")
      second = client.get("{wave.heat}/claims?limit=2&from={first.text_at("next")}")
      expect items_of(first) == heat_claims[..2] and items_of(second) == heat_claims[2..]
      expect second.json_at("next") == "null"
      expect client.get("{wave.heat}/claims?limit=0").status() == 400
    }
  })
}

test "a claim counts only for the event that it was sent for" {
  overlapping = Event { start: "2026-07-14T15:30", end: "2026-07-14T16:00" }
  later = Event { start: "2026-07-14T18:00", end: "2026-07-14T18:15" }
  with_server(() => {
    wave = heat_wave()
    wave.claim_all()
    HeatWave { grid, ann, mill, heat, .. } = wave
    (overlap, evening) = (call_event(grid, overlapping), call_event(grid, later))
    file = interval_file(whole_day())
    expect send_claim(ann, claim_path(mill, overlap), [file, log_for(overlapping)]).status() == 409
    expect send_claim(ann, claim_path(mill, evening), [file, log_for(later)]).status() == 201

    for client in [grid, ann] {
      expect_claims(client, evening, ["Mill ann 4400"])
      expect_claims(client, overlap, [])
      expect_claims(client, heat, heat_claims)
    }

    expect grid.delete(overlap).status() == 204
    for client in [grid, ann] {
      expect [overlap, "/events/unknown"].all(at => client.get("{at}/claims").status() == 404)
    }

    expect anonymous().get("{heat}/claims").status() == 401
  })
}

test "an event's claims keep their reductions, and go with their facilities to a new manager" {
  with_server(() => {
    (wave, bo) = (heat_wave(), sign_up("bo"))
    wave.claim_all()
    expect_claims(bo, wave.heat, [])
    changed = Facility { name: "Old Mill", manager: "bo", baseline_wh: flat_baseline(9000) }
    expect update(wave.grid, wave.mill, changed).status() == 204

    renamed: List<Text> = ["Old Mill ann 9500", "Plant ann 10300", "Shop ann 0"]
    for restarts in [false, true] {
      if restarts {
        kill()
        start([])
      }

      for client in [wave.grid, wave.cy] { expect_claims(client, wave.heat, renamed) }
      expect_claims(bo, wave.heat, renamed[..1])
      expect_claims(wave.ann, wave.heat, renamed[1..])
      expect [wave.grid, bo, wave.ann].map(client => totals_of(client, wave.heat))
        == [(3, 19800), (1, 9500), (2, 10300)]
    }
  })
}

test "an auditor who manages a facility sees only its claim once they're dismissed" {
  with_server(() => {
    wave = heat_wave()
    wave.claim_all()
    expect update(wave.grid, wave.plant, Facility { name: "Plant", manager: "cy" }).status() == 204
    expect_claims(wave.cy, wave.heat, heat_claims)
    expect_claims(wave.ann, wave.heat, [heat_claims[0], heat_claims[2]])
    cursor = wave.cy.get("{wave.heat}/claims?limit=1").text_at("next")

    expect wave.grid.delete("/auditors/cy").status() == 204
    expect_claims(wave.cy, wave.heat, ["Plant ann 10300"])
    expect items_of(wave.cy.get("{wave.heat}/claims?from={cursor}")) == ["Plant ann 10300"]
  })
}

test "an event's totals are exact when its claims are the largest that there can be" {
  set_time_limit(2m)
  longest = Event { start: "2026-07-01T00:00:00-04:00", end: "2026-08-01T06:00:00-04:00" }
  span = helpers.span(longest.start, longest.end)
  form = [
    interval_file(helpers.meter_file(span, i => if i == 0 { 1 } else { 0 })),
    log_for(longest),
  ]
  with_server(() => {
    (grid, ann) = (log_in("grid"), sign_up("ann"))
    event = call_event(grid, longest)

    // These come to more than one of the store's totals can hold.
    for _ in 0..25 {
      facility = register(grid, Facility { baseline_wh: flat_baseline(1_000_000_000_000) })
      expect send_claim(ann, claim_path(facility, event), form).status() == 201
    }

    for client in [grid, ann] {
      expect totals_of(client, event) == (25, 74_999_999_999_999_975)
    }
  })
}

test "each of an event's claims counts as soon as it's accepted, when they arrive together" {
  with_server(() => {
    HeatWave { grid, ann, mill, shop, heat, .. } = heat_wave()
    paths = [mill, shop, mill].map(facility => claim_path(facility, heat))
    statuses = simulate(only: [], () => tasks.map_index(3, i => {
      readings = afternoon([if i == 1 { 3000 } else { 4000 }, 5000, 5000])
      status = send_claim(ann, paths[i], [interval_file(readings), log_file()]).status()
      for client in [grid, ann] {
        shown = client.get(heat)
        totals = (shown.int_at("claim_count"), shown.int_at("reduction_wh"))
        expect totals == (2, 3000) or totals == (1, if i == 1 { 2000 } else { 1000 })
      }

      status
    }))

    expect statuses.sorted() == [201, 201, 409]
    for client in [grid, ann] {
      expect_claims(client, heat, ["Mill ann 1000", "Shop ann 2000"])
    }
  })
}
