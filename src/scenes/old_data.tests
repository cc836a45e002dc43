// Opening the data that a build from before channels saved.
import json
import server/scenarios { TestClient, start }
import ../main
import ./setup {
  afternoon, call_event, claim_path, Event, expect_claims, Facility, has_sheet, interval_file,
  log_file, log_in, main_file, send_claim, sign_up, update,
}

with scenarios

// That build's data folder. It has Ann's facility, whose baseline is always 5,000 Wh, and its claim
// for 13 July.
const old_store = embed "../../test/before_channels/"
const old_mill = "/facilities/06647b87d15d403550c9ab237159b0a5"
const old_event = "/events/06647b87d37850db5301ac734ed08135"
const old_claim = claim_path(old_mill, old_event)

// A scene can't check the real password hashes in that folder, so this adds another operator.
fn with_old_data(scene: fn(TestClient)) {
  scenarios.run(main.main, autostart: false, () => {
    for (name, content) in old_store { scenarios.write_file("data/{name}", content) }
    start(["OPERATOR_NAME=relief", "OPERATOR_PASSWORD=relief password"])
    scene(log_in("relief"))
  })
}

// Ann can't log in either, so this gives her facility to Bo.
fn hand_over_to_bo(grid: TestClient) -> TestClient {
  bo = sign_up("bo")
  expect update(grid, old_mill, Facility { name: "bo's mill", manager: "bo" }).status() == 204
  bo
}

test "a claim that was saved before channels keeps its sheet, its files and its credit" {
  with_old_data(grid => {
    expect grid.get(old_mill).body == json.encode(Facility { name: "ann's mill", channels: [] })
    expect grid.get(old_claim).int_at("reduction_wh") == 8000
    expect grid.get("{old_claim}/files/2").body == "start,kwh\n2026-07-13 15:30,0.8\n"
    expect has_sheet(grid, old_claim, """
      start,baseline_wh,used_wh,reduction_wh,file,file_name,line
      2026-07-13T15:00:00-04:00,5000,1200,3800,1,a.csv,2
      2026-07-13T15:15:00-04:00,5000,5300,0,1,a.csv,3
      2026-07-13T15:30:00-04:00,5000,800,4200,2,b.csv,2
      """)

    bo = hand_over_to_bo(grid)
    overlapping = call_event(grid, Event { start: "2026-07-13T15:30", end: "2026-07-13T16:00" })
    expect bo.get("{claim_path(old_mill, overlapping)}/form").text_at("error") == "already_claimed"
  })
}

test "a claim that an older build saved counts for its event" {
  with_old_data(grid => {
    expect_claims(grid, old_event, ["ann's mill ann 8000"])
    expect_claims(hand_over_to_bo(grid), old_event, ["bo's mill ann 8000"])
  })
}

test "a facility that was saved before channels claims as it did" {
  with_old_data(grid => {
    bo = hand_over_to_bo(grid)
    path = claim_path(old_mill, call_event(grid))
    expect send_claim(bo, path, [main_file(), log_file()]).status() == 400

    second_meter = interval_file(afternoon([200, 1500, 100]))
    doubled = send_claim(bo, path, [interval_file(), second_meter, log_file()])
    expect doubled.status() == 422 and doubled.int_at("doubled.size") == 3
    expect doubled.json_at("channels") == "[]"

    reply = send_claim(bo, path)
    expect reply.status() == 201 and reply.int_at("reduction_wh") == 9500
    expect has_sheet(bo, path, """
      start,baseline_wh,used_wh,reduction_wh,file,file_name,line
      2026-07-14T15:00:00-04:00,5000,1000,4000,1,m.csv,2
      2026-07-14T15:15:00-04:00,5000,4000,1000,1,m.csv,3
      2026-07-14T15:30:00-04:00,5000,500,4500,1,m.csv,4
      """)
  })
}
