// What the scenes share. A scene runs the real server on a simulated network, disk and clock, from
// 1 March 2027. Each of the other files in this folder has one topic's scenes.
//
// This is the usual claim, which earns 9,500 Wh:
//
//     with_server(() => {
//       Scene { ann, path, .. } = set_up_claim()
//       expect send_claim(ann, path).status() == 201
//     })
//
// To vary it, give `set_up_claim` another `Facility` or `Event`, or give `send_claim` other files.
import csv
import json { Json }
import multipart
import tasks
import server/scenarios { Reply, TestClient, anonymous, as_user, wait }
import ../helpers
import ../main

// ## The server and its members

// The operator is called grid.
pub fn with_server(scene: fn()) {
  settings = ["OPERATOR_NAME=grid", "OPERATOR_PASSWORD=grid password"]
  scenarios.run(main.main, settings: settings, scene)
}

pub fn sign_up(name: Str) -> TestClient {
  as_user(name).with_login(anonymous().post("/join", "name={name}&password={name}+password", :form))
}

pub fn log_in(name: Str) -> TestClient {
  as_user(name)
    .with_login(anonymous().post("/login", "name={name}&password={name}+password", :form))
}

// ## Events

// What the operator sends to call an event. The defaults are the usual one.
pub data Event is Json {
  name: Text = "Peak",
  time_zone: Text = "America/New_York",
  start: Text = "2026-07-14T15:00",
  end: Text = "2026-07-14T15:45",
}

pub fn post_event(client: TestClient, event: Event = Event {}) -> Reply {
  client.post("/events", json.encode(event))
}

// Returns the new event's path.
pub fn call_event(grid: TestClient, event: Event = Event {}) -> Text {
  "/events/{post_event(grid, event).text_at("id")}"
}

// ## Facilities

pub data Channel is Json { name: Text, direction: Text }

pub fn imported(name: Str) -> Channel { Channel { name, direction: "import" } }
pub fn exported(name: Str) -> Channel { Channel { name, direction: "export" } }

pub const three_channels: List<Channel> = [imported("main"), imported("annex"), exported("solar")]

pub fn flat_baseline(amount_wh: Int) -> List<Int> { List.filled(96, amount_wh) }

// What the operator sends to register or update a facility. The defaults are the usual one, whose
// JSON leaves `channels` out.
pub data Facility is Json {
  name: Text = "Mill",
  time_zone: Text = "America/New_York",
  manager: Text = "ann",
  baseline_wh: List<Int> = flat_baseline(5000),
  channels: List<Channel>? = none,
}

pub fn post_facility(client: TestClient, facility: Facility = Facility {}) -> Reply {
  client.post("/facilities", json.encode(facility))
}

// Returns the new facility's path.
pub fn register(grid: TestClient, facility: Facility = Facility {}) -> Text {
  "/facilities/{post_facility(grid, facility).text_at("id")}"
}

pub fn update(client: TestClient, path: Str, facility: Facility) -> Reply {
  client.put(path, json.encode(facility))
}

// Returns the paths of those that the client sees, asking for one at a time.
pub fn listed_facilities(client: TestClient) -> List<Text> {
  var paths = List<Text>(), from = ""
  loop {
    page = client.get("/facilities?limit=1&from={from}")
    if page.int_at("items.size") > 0 { paths.push("/facilities/{page.text_at("items.0.id")}") }
    if page.json_at("next") == "null" { return paths }
    from = page.text_at("next")
  }
}

// ## Claims

pub fn id_of(path: Str) -> Str { path.cut_last('/').1 else panic("it's a path") }

// Returns the path of a facility's claim for an event, from their own paths.
pub fn claim_path(facility: Str, event: Str) -> Text { "{facility}/claims/{id_of(event)}" }

// `mill` and `event` are the paths of a facility and an event, and `path` is that of their claim.
pub data Scene { grid: TestClient, ann: TestClient, mill: Text, event: Text, path: Text }

// Does all that has to come before Ann can send a claim.
pub fn set_up_claim(facility: Facility = Facility {}, event: Event = Event {}) -> Scene {
  (grid, ann) = (log_in("grid"), sign_up("ann"))
  (mill, called) = (register(grid, facility), call_event(grid, event))
  Scene { grid, ann, mill, event: called, path: claim_path(mill, called) }
}

// One of a claim form's files.
pub data File { field: Text, name: Text, content: List<u8>, content_type: Text = "text/csv" }

// Returns an interval file's text, with a row for each amount from 15:00 on 14 July.
pub fn afternoon(amounts: [Int]) -> Text {
  rows =
    List<Text>.filled_by(amounts.size, i => "2026-07-14 15:{(15 * i).zero_pad(2)},{amounts[i]}\n")
  "start,wh\n" + rows.join("")
}

// Returns an interval file's text, with 600 Wh in each quarter-hour of 14 July.
pub fn whole_day() -> Text {
  day = helpers.span("2026-07-14T00:00:00-04:00", "2026-07-15T00:00:00-04:00")
  helpers.meter_file(day, _ => 600)
}

// Adds a column to a file's text, with these cells for its header and then its rows.
pub fn with_column(file: Str, cells: [Str]) -> Text {
  lines = file.lines()
  List<Text>.filled_by(lines.size, i => "{lines[i]},{cells[i]}\n").join("")
}

pub const usual_readings: Text = afternoon([1000, 4000, 500])

pub fn interval_file(
  content: [u8] = usual_readings,
  field: Str = "intervals",
  name: Str = "m.csv",
) -> File {
  File { field, name, content: copy content }
}

// A scene looks for this on the disk, to see whether a claim's files were written.
pub const log_header = "shed,restored"

// Each period is a row, as in "2026-07-14 15:00,2026-07-14 15:45".
pub fn log_file(periods: Str = "2026-07-14 15:00,2026-07-14 15:45") -> File {
  File { field: "log", name: "log.csv", content: concat(["{log_header}\n{periods}\n"]) }
}

// Its one period spans the event.
pub fn log_for(event: Event) -> File { log_file("{event.start},{event.end}") }

pub fn usual_form() -> List<File> { [interval_file(), log_file()] }

// These are for a facility that has some or all of `three_channels`.
pub fn main_file() -> File { interval_file(usual_readings, "intervals.main", "m.csv") }

pub fn annex_file() -> File {
  interval_file(afternoon([200, 1500, 100]), "intervals.annex", "a.csv")
}

pub fn solar_file() -> File {
  interval_file(afternoon([0, 300, 2000]), "intervals.solar", "s.csv")
}

pub fn three_channel_form() -> List<File> { [main_file(), annex_file(), solar_file(), log_file()] }

pub fn encode_form(form: [File]) -> multipart.EncodedForm {
  parts = form.map(it => multipart.Part.file(it.field, it.name, it.content_type, it.content))
  multipart.encode(parts) catch e { panic("{e}") }
}

pub fn send_claim(client: TestClient, path: Str, form: [File] = usual_form()) -> Reply {
  encoded = encode_form(form)
  sender = client.with_header("content-type", encoded.content_type)
  sender.call_with_bytes("POST", path, encoded.body)
}

// Sends a claim slowly, and calls `meanwhile` when half of it has arrived. By default it's all sent
// before the server's own check of sessions comes round, which could cut it off.
pub fn send_during(
  client: TestClient,
  path: Str,
  form: [File] = usual_form(),
  taking: Duration = 4s,
  meanwhile: concurrent fn(),
) -> Reply {
  (reply, _) = tasks.all(
    () => send_claim(client.with_slow_body(taking), path, form),
    () => {
      wait(taking / 2)
      meanwhile()
    },
  )

  reply
}

// ## An accepted claim's records

// Returns the path of each kind of record that a facility has, once it has the claim at `path`.
pub fn record_paths(facility: Str, path: Str) -> List<Text> {
  [facility, "{facility}/claims", path, "{path}/settlement.csv", "{path}/files/1"]
}

pub fn sheet_of(client: TestClient, path: Str) -> List<List<Text>> {
  csv.rows(client.get("{path}/settlement.csv").body, ',') catch e { panic("{e}") }
}

// Whether the claim's sheet is these lines, byte for byte.
pub fn has_sheet(client: TestClient, path: Str, lines: Str) -> Bool {
  client.get("{path}/settlement.csv").bytes() == "\u{feff}{lines.replace("\n", "\r\n")}\r\n".bytes
}

// ## An event's claims

// Returns each item's facility name, submitter and reduction.
pub fn items_of(page: Reply) -> List<Text> {
  List<Text>.filled_by(page.int_at("items.size"), i => {
    (name, by) = (page.text_at("items.{i}.facility_name"), page.text_at("items.{i}.submitted_by"))
    "{name} {by} {page.int_at("items.{i}.reduction_wh")}"
  })
}

// Returns the event's count and reduction, which have to be the same in the list of events.
pub fn totals_of(client: TestClient, event: Str) -> (Int, Int) {
  shown = client.get(event)
  expect client.get("/events").json_at("items").contains(shown.body)
  (shown.int_at("claim_count"), shown.int_at("reduction_wh"))
}

// Checks that the client is shown just these claims for the event, at any size of page, and that
// they're what its totals come to.
pub fn expect_claims(client: TestClient, event: Str, expected: [Text]) {
  totals = totals_of(client, event)
  for limit in [1, 50] {
    var items = List<Text>(), sum_wh = 0, from = ""
    loop {
      page = client.get("{event}/claims?limit={limit}&from={from}")
      items.append(items_of(page))
      for i in 0..page.int_at("items.size") { sum_wh += page.int_at("items.{i}.reduction_wh") }
      expect (page.json_at("next") == "null") == (items.size == expected.size)
      if items.size >= expected.size { break }
      from = page.text_at("next")
    }

    expect items == expected and totals == (items.size, sum_wh)
  }
}
