// Runs sequences of claims and changes on both the server and a plain model, and compares them.
import server/scenarios { TestClient, kill, start }
import ./setup {
  call_event, Channel, claim_path, Event, expect_claims, exported, Facility, id_of, imported,
  interval_file, log_file, log_in, register, send_claim, sheet_of, sign_up, update, with_server,
}

with scenarios

type Site = mill | dairy

// Events on the fall-back day, as positions among its 100 quarter-hours. Some of them overlap.
table Called | first: Int | end: Int {
  night      | 2          | 6
  change     | 5          | 10
  repeat     | 8          | 12
  late       | 98         | 100
}

type Meter = unregistered | single | with_solar | solar_first

fn Meter.channels(self) -> List<Channel> {
  match self {
    :unregistered => []
    :single => [imported("main")]
    :with_solar => [imported("main"), imported("annex"), exported("solar")]
    :solar_first => [exported("solar"), imported("main")]
  }
}

type Flaw = row_dropped | row_doubled | late_restore

type Action =
  | claim_well(Site, Called, u8)
  | claim_badly(Site, Called, Flaw)
  | set_baseline(Site, u8)
  | set_channels(Site, Meter)
  | hand_over(Site)
  | withdraw(Called)
  | crash

type Actions = List<Action> where it.size <= 12

data ModelClaim { called: Called, by: Text, sheet: List<Text>, reduction_wh: Int, file: Text }

// `manager` is 0 for Ann and 1 for Bo.
data ModelSite {
  manager: Size,
  path: Text = "",
  slope: Int = 0,
  meter: Meter = :unregistered,
  claims: List<ModelClaim> = [],
}

// The model tells the time by itself, so that it shares no mistake with the server.
fn clock_position(position: Int) -> Int {
  if position < 8 { position } else { position - 4 }
}

fn written(position: Int) -> Text {
  if position == 100 { return "2026-11-02T00:00:00-05:00" }
  (hour, minute) = (clock_position(position) / 4, position % 4 * 15)
  "2026-11-01T{hour.zero_pad(2)}:{minute.zero_pad(2)}:00-0{if position < 8 { 4 } else { 5 }}:00"
}

fn ModelSite.manager_name(self) -> Text { ["ann", "bo"][@manager] }

// It leaves the channels out, so an update with it keeps them.
fn ModelSite.facility(self) -> Facility {
  Facility {
    name: "{@manager_name()}'s mill",
    manager: @manager_name(),
    baseline_wh: List.filled_by(96, i => 1000 + @slope * i),
  }
}

fn ModelSite.settle(self, called: Called, seed: Int) -> ModelClaim {
  by = @manager_name()
  var model = ModelClaim { called, by, sheet: [], reduction_wh: 0, file: "channel,start,wh\n" }
  for position in called.first..called.end {
    baseline_wh = 1000 + @slope * clock_position(position)
    var used_wh = 0, traces = ""
    if @meter is :unregistered {
      used_wh = (seed + 1) * position * 97 % 2000
      traces = ",1,m.csv,{model.file.count("\n") + 1}"
      model.file.add("ignored,{written(position)},{used_wh}\n")
    }

    for at, Channel { name, direction } in @meter.channels() {
      amount_wh = (seed + 1 + 7 * at) * position * 97 % 2000
      if direction == "import" { used_wh += amount_wh } else { used_wh -= amount_wh }
      traces.add(",{amount_wh},1,m.csv,{model.file.count("\n") + 1}")
      model.file.add("{name},{written(position)},{amount_wh}\n")
    }

    if used_wh < 0 { used_wh = 0 }
    saved_wh = if used_wh < baseline_wh { baseline_wh - used_wh } else { 0 }
    model.sheet.push("{written(position)},{baseline_wh},{used_wh},{saved_wh}{traces}")
    model.reduction_wh += saved_wh
  }

  model
}

// Makes a claim as each member, and adds it to the model if it should be accepted.
fn ModelSite.try_claim(
  edit self,
  clients: [TestClient],
  event: Str,
  is_withdrawn: Bool,
  model: ModelClaim,
  flaw: Flaw?,
) {
  called = model.called
  row = model.file.lines()[1]
  files: List<Text> = match flaw {
    some(:row_dropped) => [model.file.replace(row, "")]
    some(:row_doubled) => [model.file, "channel,start,wh\n{row}"]
    _ => [model.file]
  }

  var periods: Text = "{written(called.first)},{written(called.end)}"
  if flaw == :late_restore { periods.add("\n{written(called.first)},2026-11-02T00:01") }
  form = files.map(file => interval_file(file)) + [log_file(periods)]

  overlaps = @claims.any(kept => kept.called.first < called.end and called.first < kept.called.end)
  status = if is_withdrawn {
    404
  } else if overlaps {
    409
  } else if flaw is none {
    201
  } else {
    422
  }

  path = claim_path(@path, event)
  expect send_claim(clients[1 - @manager], path, form).status() == 404
  expect send_claim(clients[@manager], path, form).status() == status
  if status == 201 { @claims.push(model) }
}

fn ModelSite.check_records(self, clients: [TestClient], events: [Text]) {
  manager = clients[@manager]
  expect clients[1 - @manager].get("{@path}/claims").status() == 404
  listed = manager.get("{@path}/claims")
  expect listed.int_at("items.size") == @claims.size

  // The latest event to be called comes first.
  for i, model in @claims.sorted_by(kept => -Int(kept.called)) {
    event = events[Int(model.called)]
    expect listed.text_at("items.{i}.event") == id_of(event)
    expect listed.int_at("items.{i}.reduction_wh") == model.reduction_wh
    path = claim_path(@path, event)
    expect sheet_of(manager, path)[1..].map(row => row.join(",")) == model.sheet
    expect manager.get("{path}/files/1").body == model.file
  }
}

// Returns what an event's list has for these sites. Each is named after its present manager.
fn model_items(sites: [ModelSite], called: Called) -> List<Text> {
  var items = List<Text>()
  for site in sites {
    kept = site.claims.first_where(model => model.called == called) else continue
    items.push("{site.manager_name()}'s mill {kept.by} {kept.reduction_wh}")
  }

  items
}

fn check_against_model(actions: [Action]) {
  with_server(() => {
    (grid, clients) = (log_in("grid"), [sign_up("ann"), sign_up("bo")])
    events = Called.all.map(called => {
      call_event(grid, Event { start: written(called.first), end: written(called.end) })
    })

    var withdrawn = List<Called>()
    var sites = [ModelSite { manager: 0 }, ModelSite { manager: 1 }]
    for edit site in sites { site.path = register(grid, site.facility()) }

    for action in actions {
      match action {
        :claim_well(at, called, seed) => {
          edit site = sites[Int(at)]
          model = site.settle(called, Int(seed))
          site.try_claim(clients, events[Int(called)], withdrawn.has(called), model, none)
        }
        :claim_badly(at, called, flaw) => {
          edit site = sites[Int(at)]
          model = site.settle(called, 0)
          site.try_claim(clients, events[Int(called)], withdrawn.has(called), model, flaw)
        }
        :set_baseline(at, slope) => {
          edit site = sites[Int(at)]
          site.slope = Int(slope)
          expect update(grid, site.path, site.facility()).status() == 204
        }
        :set_channels(at, meter) => {
          edit site = sites[Int(at)]
          site.meter = meter
          changed = Facility { ..site.facility(), channels: meter.channels() }
          expect update(grid, site.path, changed).status() == 204
        }
        :hand_over(at) => {
          edit site = sites[Int(at)]
          site.manager = 1 - site.manager
          expect update(grid, site.path, site.facility()).status() == 204
        }
        :withdraw(called) => {
          is_claimed = sites.any(site => site.claims.any(kept => kept.called == called))
          status = if withdrawn.has(called) { 404 } else if is_claimed { 409 } else { 204 }
          expect grid.delete(events[Int(called)]).status() == status
          if status == 204 { withdrawn.push(called) }
        }
        :crash => {
          kill()
          start([])
        }
      }

      for site in sites { site.check_records(clients, events) }
    }

    for called in Called.all {
      event = events[Int(called)]
      if withdrawn.has(called) {
        expect grid.get("{event}/claims").status() == 404
        continue
      }

      expect_claims(grid, event, model_items(sites, called))
      for manager, client in clients {
        expect_claims(client, event, model_items(sites.filter(it => it.manager == manager), called))
      }
    }
  })
}

test "the server agrees with a plain model of claims" (actions: Actions) {
  set_time_limit(2m)
  check_against_model(actions)
}

test "two facilities that claim for the same events keep their own records" {
  check_against_model([
    :set_baseline(:mill, 7),
    :claim_well(:mill, :repeat, 1),
    :claim_well(:dairy, :repeat, 2),
    :withdraw(:repeat),
    :set_baseline(:mill, 20),
    :claim_well(:mill, :change, 3),
    :claim_badly(:mill, :night, :late_restore),
    :claim_well(:mill, :night, 4),
    :hand_over(:mill),
    :crash,
    :claim_well(:mill, :late, 5),
  ])
}

test "each claim keeps the channels that its facility had at the time" {
  check_against_model([
    :claim_well(:mill, :late, 1),
    :set_channels(:mill, :with_solar),
    :set_baseline(:mill, 9),
    :claim_badly(:mill, :night, :row_dropped),
    :claim_well(:mill, :night, 2),
    :claim_well(:dairy, :night, 3),
    :set_channels(:mill, :solar_first),
    :hand_over(:mill),
    :claim_badly(:mill, :repeat, :row_doubled),
    :claim_well(:mill, :repeat, 4),
    :set_channels(:mill, :unregistered),
    :crash,
  ])
}
