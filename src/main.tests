// These tests run the real server on a simulated network, disk and clock, from 1 March 2027.
import json
import multipart
import tasks
import server/access_test { Customer }
import server/request_search
import server/scenarios {
  Reply, TestClient, anonymous, as_user, becomes_true, count_files_containing,
  count_writes_containing, kill, set_disk_fault, start, wait,
}
import server/two_worlds
import ./helpers
import ./scenes/setup {
  expect_claims, totals_of, log_in, record_paths, sheet_of, sign_up, with_server,
}

with scenarios

fn call_event(
  client: TestClient,
  from: Str,
  to: Str,
  time_zone: Str = "America/New_York",
) -> Reply {
  event = json.object().put("name", "Peak").put("time_zone", time_zone)
  client.post("/events", event.put("start", from).put("end", to).finish())
}

// ## Facilities

fn details(
  manager: Str,
  baseline_wh: Int = 1000,
  amounts: Int = 96,
  time_zone: Str = "America/New_York",
) -> Text {
  details_with(manager, List.filled(amounts, baseline_wh), time_zone)
}

fn details_with(manager: Str, baseline_wh: List<Int>, time_zone: Str) -> Text {
  facility = json.object().put("name", "{manager}'s mill").put("time_zone", time_zone)
  facility.put("manager", manager).put("baseline_wh", baseline_wh).finish()
}

// Adds a field to a facility's details. `channels` is JSON.
fn with_channels(facility: Str, channels: Str) -> Text {
  "{facility.trim_suffix("}")},\"channels\":{channels}}"
}

// Registers a facility whose baseline is always 1,000 Wh, and returns its path.
fn register(grid: TestClient, manager: Str) -> Text {
  "/facilities/{grid.post("/facilities", details(manager)).text_at("id")}"
}

// Writes channels as JSON, from their names and directions.
fn channel_list(listed: [(Str, Str)]) -> Text {
  entries = listed.map(((name, direction)) => {
    json.object().put("name", name).put("direction", direction).finish()
  })

  "[{entries.join(",")}]"
}

// ## Claims

fn upload(client: TestClient, path: Str, interval_files: [Text], log: Str) -> Reply {
  parts =
    interval_files.map(file => multipart.Part.file("intervals", "meter.csv", "text/csv", file))
  send_form(client, path, parts + [:file("log", "log.csv", "text/csv", log)])
}

fn send_form(client: TestClient, path: Str, parts: [multipart.Part]) -> Reply {
  form = multipart.encode(parts) catch e { panic("{e}") }
  client.with_header("content-type", form.content_type).call_with_bytes("POST", path, form.body)
}

// Calls an event, and returns the path of the facility's claim for it.
fn claim_path(
  grid: TestClient,
  facility: Str,
  from: Str = "2026-07-14T15:00",
  to: Str = "2026-07-14T16:00",
) -> Text {
  "{facility}/claims/{call_event(grid, from, to).text_at("id")}"
}

const july_log = "equipment,shed,restored\nChiller,2026-07-14 15:30,2026-07-14 16:00\n"

// In each quarter-hour of 14 July, the facility used 600 Wh.
fn july_file() -> Text {
  helpers.meter_file(
    helpers.span("2026-07-14T00:00:00-04:00", "2026-07-15T00:00:00-04:00"),
    _ => 600,
  )
}

fn claim_july(client: TestClient, path: Str) -> Reply {
  upload(client, path, [july_file()], july_log)
}

fn event_of(path: Str) -> Text { "/events/{id_of(path)}" }

fn id_of(path: Str) -> Str { path.cut_last('/').1 else panic("it's a path") }

// ## Against a plain model

type Site = mill | dairy

// Events on the fall-back day, as positions among its 100 quarter-hours. Some of them overlap.
table Called | first: Int | end: Int {
  night      | 2          | 6
  change     | 5          | 10
  repeat     | 8          | 12
  late       | 98         | 100
}

type Meter = unregistered | single | with_solar | solar_first

fn Meter.channels(self) -> List<(Str, Str)> {
  match self {
    :unregistered => []
    :single => [("main", "import")]
    :with_solar => [("main", "import"), ("annex", "import"), ("solar", "export")]
    :solar_first => [("solar", "export"), ("main", "import")]
  }
}

type Flaw = row_dropped | row_doubled | late_restore

type Action =
  | claim_well(Site, Called, u8)
  | claim_badly(Site, Called, Flaw)
  | set_baseline(Site, u8)
  | set_channels(Site, Meter)
  | hand_over(Site)
  | withdraw(Called)
  | crash

type Actions = List<Action> where it.size <= 12

data ModelClaim { called: Called, by: Text, sheet: List<Text>, reduction_wh: Int, file: Text }

// `manager` is 0 for Ann and 1 for Bo.
data ModelSite {
  path: Text,
  manager: Size,
  slope: Int = 0,
  meter: Meter = :unregistered,
  claims: List<ModelClaim> = [],
}

// The model tells the time by itself, so that it shares no mistake with the server.
fn clock_position(position: Int) -> Int {
  if position < 8 { position } else { position - 4 }
}

fn written(position: Int) -> Text {
  if position == 100 { return "2026-11-02T00:00:00-05:00" }
  (hour, minute) = (clock_position(position) / 4, position % 4 * 15)
  "2026-11-01T{hour.zero_pad(2)}:{minute.zero_pad(2)}:00-0{if position < 8 { 4 } else { 5 }}:00"
}

fn ModelSite.manager_name(self) -> Text { ["ann", "bo"][@manager] }

fn ModelSite.details(self) -> Text {
  baseline_wh = List.filled_by(96, i => 1000 + @slope * i)
  details_with(@manager_name(), baseline_wh, "America/New_York")
}

fn ModelSite.settle(self, called: Called, seed: Int) -> ModelClaim {
  by = @manager_name()
  var model = ModelClaim { called, by, sheet: [], reduction_wh: 0, file: "channel,start,wh\n" }
  for position in called.first..called.end {
    baseline_wh = 1000 + @slope * clock_position(position)
    var used_wh = 0, traces = ""
    if @meter is :unregistered {
      used_wh = (seed + 1) * position * 97 % 2000
      traces = ",1,meter.csv,{model.file.count("\n") + 1}"
      model.file.add("ignored,{written(position)},{used_wh}\n")
    }

    for at, (name, direction) in @meter.channels() {
      amount_wh = (seed + 1 + 7 * at) * position * 97 % 2000
      if direction == "import" { used_wh += amount_wh } else { used_wh -= amount_wh }
      traces.add(",{amount_wh},1,meter.csv,{model.file.count("\n") + 1}")
      model.file.add("{name},{written(position)},{amount_wh}\n")
    }

    if used_wh < 0 { used_wh = 0 }
    saved_wh = if used_wh < baseline_wh { baseline_wh - used_wh } else { 0 }
    model.sheet.push("{written(position)},{baseline_wh},{used_wh},{saved_wh}{traces}")
    model.reduction_wh += saved_wh
  }

  model
}

// Makes a claim as each member, and adds it to the model if it should be accepted.
fn ModelSite.try_claim(
  edit self,
  clients: [TestClient],
  event_id: Str,
  is_withdrawn: Bool,
  model: ModelClaim,
  flaw: Flaw?,
) {
  called = model.called
  row = model.file.lines()[1]
  files: List<Text> = match flaw {
    some(:row_dropped) => [model.file.replace(row, "")]
    some(:row_doubled) => [model.file, "channel,start,wh\n{row}"]
    _ => [model.file]
  }

  var log = "shed,restored\n{written(called.first)},{written(called.end)}\n"
  if flaw == :late_restore { log.add("{written(called.first)},2026-11-02T00:01\n") }

  overlaps = @claims.any(kept => kept.called.first < called.end and called.first < kept.called.end)
  status = if is_withdrawn {
    404
  } else if overlaps {
    409
  } else if flaw is none {
    201
  } else {
    422
  }

  path = "{@path}/claims/{event_id}"
  expect upload(clients[1 - @manager], path, files, log).status() == 404
  expect upload(clients[@manager], path, files, log).status() == status
  if status == 201 { @claims.push(model) }
}

fn ModelSite.check_records(self, clients: [TestClient], event_ids: [Text]) {
  manager = clients[@manager]
  expect clients[1 - @manager].get("{@path}/claims").status() == 404
  listed = manager.get("{@path}/claims")
  expect listed.int_at("items.size") == @claims.size

  // The latest event to be called comes first.
  for i, model in @claims.sorted_by(kept => -Int(kept.called)) {
    event_id = event_ids[Int(model.called)]
    expect listed.text_at("items.{i}.event") == event_id
    expect listed.int_at("items.{i}.reduction_wh") == model.reduction_wh
    path = "{@path}/claims/{event_id}"
    expect sheet_of(manager, path)[1..].map(row => row.join(",")) == model.sheet
    expect manager.get("{path}/files/1").body == model.file
  }
}

// Returns what an event's list has for these sites. Each is named after its present manager.
fn model_items(sites: [ModelSite], called: Called) -> List<Text> {
  var items = List<Text>()
  for site in sites {
    kept = site.claims.first_where(model => model.called == called) else continue
    items.push("{site.manager_name()}'s mill {kept.by} {kept.reduction_wh}")
  }

  items
}

fn check_against_model(actions: [Action]) {
  with_server(() => {
    (grid, clients) = (log_in("grid"), [sign_up("ann"), sign_up("bo")])
    event_ids = Called.all.map(called => {
      call_event(grid, written(called.first), written(called.end)).text_at("id")
    })

    var withdrawn = List<Called>()
    var sites = [
      ModelSite { path: register(grid, "ann"), manager: 0 },
      ModelSite { path: register(grid, "bo"), manager: 1 },
    ]

    for action in actions {
      match action {
        :claim_well(at, called, seed) => {
          edit site = sites[Int(at)]
          model = site.settle(called, Int(seed))
          site.try_claim(clients, event_ids[Int(called)], withdrawn.has(called), model, none)
        }
        :claim_badly(at, called, flaw) => {
          edit site = sites[Int(at)]
          model = site.settle(called, 0)
          site.try_claim(clients, event_ids[Int(called)], withdrawn.has(called), model, flaw)
        }
        :set_baseline(at, slope) => {
          edit site = sites[Int(at)]
          site.slope = Int(slope)
          expect grid.put(site.path, site.details()).status() == 204
        }
        :set_channels(at, meter) => {
          edit site = sites[Int(at)]
          site.meter = meter
          update = with_channels(site.details(), channel_list(meter.channels()))
          expect grid.put(site.path, update).status() == 204
        }
        :hand_over(at) => {
          edit site = sites[Int(at)]
          site.manager = 1 - site.manager
          expect grid.put(site.path, site.details()).status() == 204
        }
        :withdraw(called) => {
          is_claimed = sites.any(site => site.claims.any(kept => kept.called == called))
          status = if withdrawn.has(called) { 404 } else if is_claimed { 409 } else { 204 }
          expect grid.delete("/events/{event_ids[Int(called)]}").status() == status
          if status == 204 { withdrawn.push(called) }
        }
        :crash => {
          kill()
          start([])
        }
      }

      for site in sites { site.check_records(clients, event_ids) }
    }

    for called in Called.all {
      event = "/events/{event_ids[Int(called)]}"
      if withdrawn.has(called) {
        expect grid.get("{event}/claims").status() == 404
        continue
      }

      expect_claims(grid, event, model_items(sites, called))
      for manager, client in clients {
        expect_claims(client, event, model_items(sites.filter(it => it.manager == manager), called))
      }
    }
  })
}

test "the server agrees with a plain model of claims" (actions: Actions) {
  set_time_limit(2m)
  check_against_model(actions)
}

test "two facilities that claim for the same events keep their own records" {
  check_against_model([
    :set_baseline(:mill, 7),
    :claim_well(:mill, :repeat, 1),
    :claim_well(:dairy, :repeat, 2),
    :withdraw(:repeat),
    :set_baseline(:mill, 20),
    :claim_well(:mill, :change, 3),
    :claim_badly(:mill, :night, :late_restore),
    :claim_well(:mill, :night, 4),
    :hand_over(:mill),
    :crash,
    :claim_well(:mill, :late, 5),
  ])
}

test "each claim keeps the channels that its facility had at the time" {
  check_against_model([
    :claim_well(:mill, :late, 1),
    :set_channels(:mill, :with_solar),
    :set_baseline(:mill, 9),
    :claim_badly(:mill, :night, :row_dropped),
    :claim_well(:mill, :night, 2),
    :claim_well(:dairy, :night, 3),
    :set_channels(:mill, :solar_first),
    :hand_over(:mill),
    :claim_badly(:mill, :repeat, :row_doubled),
    :claim_well(:mill, :repeat, 4),
    :set_channels(:mill, :unregistered),
    :crash,
  ])
}

// ## Privacy

test "another manager can't tell that a facility exists, or that it has claimed" {
  set_time_limit(5m)
  two_worlds.run(with_server, worlds => {
    (grid, ann, bo) = (log_in("grid"), sign_up("ann"), sign_up("bo"))
    (bakery, dairy) = (register(grid, "bo"), register(grid, "bo"))
    path = claim_path(grid, dairy)

    // A server's first upload takes longer, which would show in the time of Bo's claim below.
    expect claim_july(bo, path.replace(dairy, bakery)).status() == 201

    created = worlds.secretly(owner: ann, outsiders: [bo], () => {
      reply = grid.post("/facilities", details("ann"))
      mill = "/facilities/{reply.text_at("id")}"
      expect claim_july(ann, path.replace(dairy, mill)).status() == 201
      reply
    })

    mill = "/facilities/{created.text_at("id")}"
    hidden = path.replace(dairy, mill)
    expect claim_july(bo, hidden).status() == 404 and claim_july(bo, path).status() == 201
    worlds.also_get(record_paths(mill, hidden) + ["{hidden}/form", "/facilities?limit=2"])
    event = event_of(path)
    worlds.also_get(["/events", event, "{event}/claims", "{event}/claims?limit=2"])
  })
}

// ## Every route

fn set_up_customer(name: Str) -> Customer {
  (manager, spare, grid) = (sign_up(name), log_in(name), log_in("grid"))
  mill = register(grid, name)
  auditor = sign_up("{name}-auditor")
  _ = grid.put("/auditors/{name}-auditor", "")
  _ = upload(manager, claim_path(grid, mill), [july_file()], july_log.replace("Chiller", name))
  channels = channel_list([(name, "import"), ("solar", "export")])
  _ = grid.post("/facilities", with_channels(details(name), channels))
  _ = grid.put(mill, with_channels(details(name, 2000), channels))
  _ = manager.get("{claim_path(grid, mill, "2026-07-15T15:00", "2026-07-15T16:00")}/form")
  Customer {
    people: [manager],
    staff: [grid, auditor],
    refused: [(auditor, "POST PUT DELETE /* except /join /login /logout")],
    staff_only: [
      "POST DELETE /events/*",
      "POST /facilities",
      "PUT /facilities/:facility",
      "/auditors/*",
    ],
    leavers: [(spare, spare.new_request("POST", "/logout", ""))],
  }
}

test "each route keeps customers apart" {
  set_time_limit(5m)

  // Events are for every facility, so a manager may use any event's id with their own facility.
  access_test.run(with_server, set_up_customer, [
    :shared_reply("GET /events"),
    :shared_input("GET /events/:event", "event"),
    :shared_input("GET /events/:event/claims", "event"),
    :shared_input("GET /facilities/:facility/claims/:event/form", "event"),
  ])
}

// This sends thousands of generated requests, and fails if one breaks a rule in state.stet, causes
// a panic or gets a 500.
test "no sequence of requests breaks a rule" (seed: request_search.Seed) {
  request_search.run(with_server, seed, set_up_customer)
}
