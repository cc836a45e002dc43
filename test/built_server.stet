// What the scripts share. Each runs in an empty folder, with the built server's path in PROGRAM and
// its address in URL.
import exec
import json { Json }
import multipart { Part }
import settings
import time
import web

pub const max_form_bytes = 16 << 20
pub const interval_count = 3000
const event_start = "2025-10-15T00:00:00Z"

// Starts the server, and waits until it says that it's ready.
pub fn start(more_settings: [exec.EnvVar] = []) -> exec.Child {
  program = settings.program("PROGRAM") else panic("PROGRAM isn't set")
  options = exec.Start {
    output: :pipe,
    error: :inherit,
    settings: more_settings + [
      exec.EnvVar { name: "OPERATOR_NAME", value: "grid" },
      exec.EnvVar { name: "OPERATOR_PASSWORD", value: "a long password" },
    ],
    overrides: exec.any_environment(),
  }

  :started(server) = exec.start(program, options) else panic("the server didn't start")
  if Exec.stream(server, :output)?.next() is none { panic("the server didn't start") }
  server
}

pub fn ensure(holds: Bool, what: Str) {
  if not holds { panic("expected that {what}") }
}

fn post(api: web.Client, path: Url, body: json.Whole) -> json.Tree {
  api.post_json<json.Tree>(path, body)
}

pub fn sign_in(path: Url, name: Str) -> web.Client {
  url = settings.url("URL") else panic("URL isn't set")
  var api = web.Client { site: web.site(url), timeout: 60s }
  login = json.object().put("name", name).put("password", "a long password").finish()
  api.auth = web.bearer_from_secret(copy post(api, path, login).at("token").text(), url)
  api
}

pub fn moment_of(interval: Int) -> Text {
  time.format((time.parse(event_start) else panic("that's a time")) + 15m * interval)
}

pub data Channel is Json { name: Text, direction: Text }

// Registers a facility whose baseline is always 1,000 Wh, and returns its id.
pub fn register(grid: web.Client, manager: Str, channels: [Channel]) -> Text {
  facility = json.object()
    .put("name", "Big")
    .put("time_zone", "America/New_York")
    .put("manager", manager)
    .put("baseline_wh", List.filled(96, 1000))
    .put("channels", channels)
  post(grid, "/facilities", facility.finish()).at("id").text()
}

// Calls an event of this many quarter-hours, and returns its id.
pub fn call_event(grid: web.Client, size: Int) -> Text {
  event = json.object().put("name", "Big").put("time_zone", "America/New_York")
  post(grid, "/events", event.put("start", moment_of(0)).put("end", moment_of(size)).finish())
    .at("id")
    .text()
}

pub fn send_form(manager: web.Client, path: Url, parts: [Part], log: Str) -> web.Response {
  form = multipart.encode(parts + [:file("log", "log.csv", "text/csv", log)])
  call = web.Request {
    method: "POST",
    body: :bytes(form.content_type, form.body),
    max_body: 64 << 20,
  }

  began = Clock.monotonic()
  :response(response) = manager.send(path, call) else panic("there was no response")
  Log.line("{form.body.size} bytes got {response.status} in {Clock.monotonic() - began}")
  response
}

// Returns `start` and then as many copies of `row` as fit in `size` bytes.
pub fn filled(start: Str, row: Str, size: Int) -> Text {
  start + row.repeat((size - start.size) / row.size)
}
