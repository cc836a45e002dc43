// Sends claims to the built server until its memory is full, and looks at what's left on its disk.
// A simulation can't show this, since it never stops a request for the memory that it's using.
import exec
import io
import multipart { Part }
import tasks
import web
import ./built_server {
  call_event, Channel, ensure, filled, interval_count, moment_of, register, send_form, sign_in,
  start,
}

const max_refusals = 10

// Each is a run of the server. Between them, they have the largest of each thing that takes memory
// as a claim is saved. At least `min_accepted` claims have to fit.
pub table Run | memory: Setting | channels: Size | files: Size | file_bytes: Size | senders: Size
    | min_accepted: Int {
  gibibyte      | "1G"   | 12 | 12  | 0         | 1 | 330
  most_readings | "256M" | 12 | 12  | 0         | 1 | 60
  together      | "256M" | 12 | 12  | 0         | 4 | 55
  one_channel   | "64M"  | 1  | 1   | 0         | 1 | 30
  most_files    | "40M"  | 1  | 499 | 0         | 1 | 5
  most_bytes    | "128M" | 12 | 12  | 1_300_000 | 1 | 5
}

// Deals the readings to the files, and pads them with rows that are ignored.
fn Run.interval_files(self) -> List<Text> {
  var files = List<Text>.filled(@files, "start,wh\n")
  for i in 0..interval_count * @channels { files[i % @files].add("{moment_of(i / @channels)},5\n") }
  files.map(file => filled(file, "2025-01-01 00:00,5\n", max(@file_bytes, file.size)))
}

// Sends good claims until enough are refused, and returns the paths of the others. A refused claim
// is sent again.
fn Run.send_claims(
  self,
  grid: web.Client,
  ann: web.Client,
  event_id: Str,
  files: [Text],
  log: Str,
) -> List<Url> {
  channels = List.filled_by(@channels, i => Channel { name: "c{i}", direction: "import" })
  fields = List<Text>.filled_by(@files, i => "intervals.c{i % @channels}")
  parts = List.filled_by(@files, i => Part.file(fields[i], "m.csv", "text/csv", files[i]))

  var accepted = List<Url>(), refusals = 0
  loop {
    path: Url = "/facilities/{register(grid, "ann", channels)}/claims/{event_id}"
    loop {
      status = send_form(ann, path, parts, log).status
      if status == 201 { break }
      ensure(status is 503 | 507, "a good claim is refused only for memory")
      refusals += 1
      if refusals == max_refusals { return accepted }
    }

    accepted.push(path)
  }
}

pub fn Run.fill(self) {
  var server = start([exec.EnvVar { name: "STET_MEMORY", value: @memory }])
  (grid, ann) = (sign_in("/login", "grid"), sign_in("/join", "ann"))
  (event_id, files) = (call_event(grid, interval_count), @interval_files())
  log = "shed,restored\n{moment_of(0)},{moment_of(interval_count)}\n"
  accepted = tasks
    .map_index(@senders, _ => @send_claims(grid, ann, event_id, files, log))
    .flat_map(paths => paths)

  kept = io.list_names("data/blobs").count(name => not name.starts_with("-"))
  Log.line("{@name}: {accepted.size} claims were accepted, and {kept} files kept")
  ensure(kept == (@files + 1) * accepted.size, "only the accepted claims' files are kept")
  ensure(accepted.size >= @min_accepted, "claims aren't refused while there's room")
  all_files = files + [log]
  for path in accepted {
    for at, sent in all_files {
      ensure(grid.get("{path}/files/{at + 1}").body == sent.bytes, "each file comes back")
    }
  }

  ensure(exec.stop(server, :term, 10s) is :exited(0), "the server stops cleanly")
  io.remove_tree("data")
}

fn main() {
  // slow/full_gibibyte.stet has the other.
  for run in Run.all.filter(it => it is not :gibibyte) { run.fill() }
}
