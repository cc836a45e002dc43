// How many uploads a member may have under way, and how long each may take.
import net
import tasks
import server/scenarios { TestClient, wait }
import ./setup {
  claim_path, encode_form, Facility, File, interval_file, log_file, register, Scene, send_claim,
  set_up_claim, sign_up, usual_form, with_server,
}

with scenarios

// Sends only the headers for a form. Returns the connection, and the body that's still to be sent.
fn begin_upload(client: TestClient, path: Str, form: [File]) -> (net.Conn, List<u8>) {
  encoded = encode_form(form)
  var head: Text = "POST {path} HTTP/1.1\r\nhost: 127.0.0.1\r\n"
  head.add("content-length: {encoded.body.size}\r\n")
  for (name, value) in client.with_header("content-type", encoded.content_type).headers {
    head.add("{name}: {value}\r\n")
  }

  connection = net.connect("127.0.0.1", scenarios.port)
  connection.add("{head}\r\n")
  (connection, encoded.body)
}

// Sends a form, and leaves the reply unread.
fn send_and_stall(client: TestClient, path: Str, form: [File]) -> net.Conn {
  (connection, body) = begin_upload(client, path, form)
  connection.add(body)
  connection
}

// Sends the usual form, a byte every half-minute at first, and returns the start of the reply.
fn trickle(client: TestClient, path: Str, minutes: Size) -> Text {
  (connection, body) = begin_upload(client, path, usual_form())
  for at in 0..minutes * 2 {
    connection.add(body[at..at + 1])
    wait(30s)
  }

  wait(1s)
  connection.add(body[minutes * 2..]) catch _ {}  // The server may have hung up.
  (connection.next() else panic("there was no reply")).utf8_lossy()
}

// Sends several faulty claims at once, which each take 20 s to arrive, and returns their statuses.
fn send_slow_claims(client: TestClient, path: Str, count: Int) -> List<Int> {
  tasks.map_index(count, _ => send_claim(client.with_slow_body(20s), path, [log_file()]).status())
}

test "a member has at most four uploads under way" {
  with_server(() => {
    Scene { ann, path, .. } = set_up_claim()
    expect send_slow_claims(ann, path, 5).sorted() == [422, 422, 422, 422, 429]
    expect send_claim(ann, path).status() == 201
  })
}

test "an upload is under way until its rejection has been read" {
  // Its rejection is far more than a connection holds.
  log = log_file("2026-07-13,2026-07-13\n".repeat(5000))
  with_server(() => {
    Scene { ann, path, .. } = set_up_claim()
    var stalled = List.filled_by(4, _ => send_and_stall(ann, path, [log]) catch e { panic("{e}") })
    wait(10s)
    expect send_claim(ann, path).status() == 429

    _ = stalled.pop()
    wait(1s)
    expect send_claim(ann, path, [interval_file(), log]).int_at("outside_event.size") == 5000
    expect send_claim(ann, path).status() == 201 and stalled.size == 3
  })
}

test "one member's uploads don't hold up another's" {
  with_server(() => {
    Scene { grid, ann, event, path, .. } = set_up_claim()
    bo = sign_up("bo")
    bos_path = claim_path(register(grid, Facility { manager: "bo" }), event)
    (anns, bos) = tasks.all(
      () => send_slow_claims(ann, path, 4),
      () => {
        wait(10s)
        send_claim(bo, bos_path).status()
      },
    )

    expect anns == [422, 422, 422, 422] and bos == 201
  })
}

// This client sends a body in a fixed number of pieces, so a slower one has longer silences.
test "an upload may be slow, but not silent for a minute" {
  with_server(() => {
    Scene { ann, path, .. } = set_up_claim()
    patient = ann.with_timeout(1h)
    expect send_claim(patient.with_slow_body(29m), path).status() == 408
    expect ann.get(path).status() == 404
    expect send_claim(patient.with_slow_body(15m), path).status() == 201
  })
}

test "an upload that keeps trickling has 30 minutes" {
  with_server(() => {
    Scene { ann, path, .. } = set_up_claim()
    for (minutes, status, lookup) in [(30, 504, 404), (29, 201, 200)] {
      reply = trickle(ann, path, minutes) catch e { panic("{e}") }
      expect reply.starts_with("HTTP/1.1 {status} ") and ann.get(path).status() == lookup
    }
  })
}
