// Sends claims to the built server until its memory is full, and looks at what's left on its disk.
// A simulation can't show this, since it never stops a request for the memory that it's using.
import exec
import io
import multipart { Part }
import ./built_server {
  call_event, Channel, ensure, interval_count, moment_of, register, send_form, sign_in, start,
}

const max_refusals = 10

fn fill(memory: Setting) {
  var server = start([exec.EnvVar { name: "STET_MEMORY", value: memory }])
  (grid, ann) = (sign_in("/login", "grid"), sign_in("/join", "ann"))
  event_id = call_event(grid, interval_count)
  channels = List.filled_by(12, i => Channel { name: "c{i}", direction: "import" })
  file = "start,wh\n" + List<Text>.filled_by(interval_count, i => "{moment_of(i)},5\n").join("")
  fields: List<Text> = channels.map(channel => "intervals.{channel.name}")
  parts = fields.map(field => Part.file(field, "m.csv", "text/csv", file))
  log = "shed,restored\n{moment_of(0)},{moment_of(interval_count)}\n"

  var accepted = List<Url>(), refusals = 0
  while refusals < max_refusals {
    path: Url = "/facilities/{register(grid, "ann", channels)}/claims/{event_id}"
    status = send_form(ann, path, parts, log).status
    if status == 201 {
      accepted.push(path)
    } else {
      ensure(status is 503 | 507, "a good claim is refused only for memory")
      refusals += 1
    }
  }

  kept = io.list_names("data/blobs").count(name => not name.starts_with("-"))
  Log.line("with {memory}, {accepted.size} claims were accepted, and {kept} files kept")
  ensure(kept == 13 * accepted.size, "only the accepted claims' files are kept")
  for path in accepted {
    for number in 1..=13 {
      sent = if number <= 12 { file[..] } else { log[..] }
      ensure(grid.get("{path}/files/{number}").body == sent.bytes, "each file comes back")
    }
  }

  ensure(exec.stop(server, :term, 10s) is :exited(0), "the server stops cleanly")
  io.remove_tree("data")
}

fn main() {
  fill("256M")
  fill("1G")
}
