import multipart { Part }
import ./helpers { main_annex_solar }

fn file(field: Str, content: [u8], name: Str = "a.csv") -> Part {
  :file(field, name, "text/csv", content)
}

fn receive_in_chunks(body: [u8], content_type: Str, chunk_size: Int) -> List<Upload> {
  var at = 0
  receive(content_type, main_annex_solar, () => {
    if at >= body.size { return none }
    at += chunk_size
    copy body[at - chunk_size..min(at, body.size)]
  })
}

fn send(parts: [Part], chunk_size: Int = 65_536) -> List<Upload> {
  form = multipart.encode(parts)
  receive_in_chunks(form.body, form.content_type, chunk_size)
}

test "files arrive whole and in order, however the body is cut up" (content: List<u8>, size: u8) {
  parts = [file("intervals", content), file("log", "b", "log.csv"), file("intervals", "c")]
  expect send(parts, Int(size) + 1) == [
    Upload { kind: :intervals, name: "a.csv", content },
    Upload { kind: :log, name: "log.csv", content: ['b'] },
    Upload { kind: :intervals, name: "a.csv", content: ['c'] },
  ]
}

test "a form has one log, and nothing but its files" {
  log = file("log", "x")
  expect send([file("intervals", "x")]) fails error.Error { status: 400, .. }
  expect send([log, log]) fails error.Error { status: 400, .. }
  expect send([log, file("interval", "x")]) fails error.Error { status: 400, .. }
  expect send([log, :field("intervals", "x")]) fails error.Error { status: 400, .. }
  expect send([file("log", "x", "n".repeat(256))]) fails error.Error { status: 400, .. }
}

test "an interval file's field may name one of the facility's channels, exactly" {
  log = file("log", "x")
  uploads =
    send([file("intervals.solar", "x"), file("intervals", "x"), file("intervals.main", "x"), log])
  expect uploads.map(upload => upload.channel) == [2, none, 0, none]
  expect uploads[..3].all(upload => upload.kind is :intervals)

  field =
    each("intervals.Main", "intervals.", "intervals. main", "intervals.main.", "log.main", "main")
  expect send([log, file(field, "x")]) fails error.Error { status: 400, .. }
  expect send([log, :field("intervals.main", "x")]) fails error.Error { status: 400, .. }
}

test "a form that's cut short is refused" {
  form = multipart.encode([file("log", "x"), file("intervals", "start,wh")])
  body = form.body[..form.body.size - each(5, 45, 55)]
  expect receive_in_chunks(body, form.content_type, 64) fails error.Error { status: 400, .. }
}

test "a form can reach its limits, but not pass them" {
  expect send([file("log", "x", "n".repeat(255))]).size == 1
  expect send([file("log", "x"), file("intervals", "x".repeat((1 << 20) + 1))]).size == 2
  expect send([file("log", "x".repeat(1 << 20))]).size == 1
  expect send([file("log", "x".repeat((1 << 20) + 1))]) fails error.Error { status: 413, .. }

  half = "x".repeat(8 << 20)
  expect send([
    file("log", "x"),
    file("intervals", half),
    file("intervals", half),
  ]) fails error.Error { status: 413, .. }

  var parts: List<Part> = [file("log", "x")]
  for _ in 1..500 { parts.push(file("intervals", "x")) }
  expect send(parts).size == 500
  parts.push(file("intervals", "x"))
  expect send(parts) fails error.Error { status: 413, .. }
}
