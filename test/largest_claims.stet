// Sends the largest claims that the limits allow to the built server, over real sockets and onto a
// real disk.
import csv
import exec
import multipart { Part }
import web
import ./built_server {
  call_event, Channel, ensure, filled, interval_count, max_form_bytes, moment_of, register,
  send_form, sign_in, start,
}

// Registers a facility and calls the longest event, and returns the path of their claim.
fn set_up(grid: web.Client, channels: [Channel]) -> Url {
  "/facilities/{register(grid, "ann", channels)}/claims/{call_event(grid, interval_count)}"
}

fn upload(manager: web.Client, path: Url, interval_files: [List<u8>], log: Str) -> web.Response {
  parts = interval_files.map(file => Part.file("intervals", "Zähler \"1\".csv", "text/csv", file))
  send_form(manager, path, parts, log)
}

fn try_bad_claims(manager: web.Client, path: Url, good_log: Str) {
  // These are the shortest rows that can be read, so there are as many as there can be.
  doubled = filled("start,wh\n", "2025300,1\n", max_form_bytes - (1 << 20) - 1000)
  outside = filled("shed,restored\n", "2025001,2025001\n", 1 << 20)
  rejection = upload(manager, path, [copy doubled.bytes], outside).json()
  ensure(rejection.at("missing").items().count() == interval_count - 1, "the rest are missing")
  ensure(rejection.at("doubled").item(0).at("count").int() > 1_500_000, "all are counted")
  ensure(rejection.at("outside_event").items().count() == 65_535, "every period is listed")

  for byte in [u8(0xff), ',', '"', '\n'] {
    junk = List.filled(max_form_bytes - 1000, byte)
    ensure(upload(manager, path, [junk], good_log).status == 422, "junk is rejected")
  }
}

// Deals the event's readings to as many files as a form can have, and pads them with earlier rows.
fn largest_good_files() -> List<List<u8>> {
  var files = List<Text>.filled(499, "start,wh\n")
  for i in 0..interval_count { files[i % 499].add("{moment_of(i)},400\n") }
  files.map(file => filled(file, "2025-01-01 00:00,5\n", 33_400).into_bytes())
}

// Eleven imports and an export, with the longest names.
fn most_channels() -> List<Channel> {
  List.filled_by(12, i => Channel {
    name: i.zero_pad(32),
    direction: if i < 11 { "import" } else { "export" },
  })
}

// Its quotes and commas take the most work to write, both in JSON and on the sheet.
fn awkward_name() -> Text { "\"\",=\"".repeat(51) }

fn try_doubled_channels(manager: web.Client, path: Url) {
  rows = List<Text>.filled_by(interval_count, i => "{moment_of(i)},1\n").join("")
  (file, name) = ("start,wh\n" + rows.repeat(16), awkward_name())
  fields: List<Text> = most_channels().map(channel => "intervals.{channel.name}")
  parts = fields.map(field => Part.file(field, name, "text/csv", file))
  outside = filled("shed,restored\n", "2025001,2025001\n", 1 << 20)
  rejection = send_form(manager, path, parts, outside).json()
  ensure(rejection.at("channels").items().count() == 12, "every channel is at fault")
  for channel in rejection.at("channels").items() {
    ensure(channel.at("doubled").items().count() == interval_count, "each of its faults is listed")
  }
}

// Deals every channel's readings to as many files as a form can have, and pads them with rows that
// are ignored.
fn claim_most_channels(manager: web.Client, path: Url, log: Str) {
  var files = List<Text>.filled(499, "channel,start,wh\n")
  for i in 0..interval_count {
    for at, channel in most_channels() {
      files[(12 * i + at) % 499].add("{channel.name},{moment_of(i)},30\n")
    }
  }

  (padded, name) = (files.map(file => filled(file, "kvarh,,\n", 32_900)), awkward_name())
  parts = padded.map(file => Part.file("intervals", name, "text/csv", file))
  ensure(send_form(manager, path, parts, log).status == 201, "12 channels are accepted")
}

fn check_most_channels(grid: web.Client, path: Url) {
  ensure(grid.get(path).json().at("reduction_wh").int() == 700 * interval_count, "they add up")
  rows =
    csv.rows(grid.request("{path}/settlement.csv", web.Request { max_body: 64 << 20 }).text(), ',')
  ensure(rows.size == 1 + interval_count, "their sheet has every interval")
  for i, row in rows[1..] {
    ensure(row.size == 4 + 4 * 12, "it has every channel")
    for at in 0..12 {
      (file, line) = ((12 * i + at) % 499 + 1, (12 * i + at) / 499 + 2)
      ensure(row[5 + 4 * at] == "{file}" and row[7 + 4 * at] == "{line}", "each reading is traced")
    }
  }
}

// `path` is the event's only claim.
fn check_event(client: web.Client, path: Url, reduction_wh: Int) {
  event_id = copy client.get(path).json().at("event").text()
  event = client.get("/events/{event_id}").json()
  ensure(event.at("claim_count").int() == 1, "the event counts its claim")
  ensure(event.at("reduction_wh").int() == reduction_wh, "the event has its reduction")
  listed = client.get("/events/{event_id}/claims").json()
  ensure(listed.at("items").item(0).at("reduction_wh").int() == reduction_wh, "it lists the claim")
}

fn main() {
  var server = start()
  (grid, ann) = (sign_in("/login", "grid"), sign_in("/join", "ann"))
  path = set_up(grid, [])
  ensure(
    ann.get("{path}/form").json().at("intervals").items().count() == interval_count,
    "it opens",
  )

  log = "shed,restored\n{moment_of(0)},{moment_of(interval_count)}\n"
  try_bad_claims(ann, path, log)
  files = largest_good_files()
  ensure(upload(ann, path, files, log).status == 201, "the claim is accepted")

  channels_path = set_up(grid, most_channels())
  try_doubled_channels(ann, channels_path)
  claim_most_channels(ann, channels_path, log)

  // The claims are really on the disk.
  _ = exec.stop(server, :kill, 0s)
  server = start()
  ensure(grid.get(path).json().at("reduction_wh").int() == 600 * interval_count, "it adds up")
  ensure(grid.get("{path}/files/499").body == files[498], "a file comes back as it was sent")
  sheet = grid.get("{path}/settlement.csv")
  ensure(sheet.text().lines().size == 1 + interval_count, "the sheet has every interval")
  check_most_channels(grid, channels_path)
  for client in [grid, ann] {
    check_event(client, path, 600 * interval_count)
    check_event(client, channels_path, 700 * interval_count)
  }

  ensure(exec.stop(server, :term, 10s) is :exited(0), "the server stops cleanly")
}
