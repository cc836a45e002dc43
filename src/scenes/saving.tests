// Saving a claim through races, crashes, disk faults and a shortage of memory.
import runtime
import tasks
import server/scenarios {
  becomes_true, count_files_containing, count_writes_containing, kill, set_disk_fault, start, wait,
}
import ./setup {
  call_event, claim_path, Event, expect_claims, interval_file, log_file, log_header, register,
  Scene, send_claim, set_up_claim, sheet_of, totals_of, usual_readings, whole_day, with_server,
}

with scenarios

test "of claims for the same time that arrive together, only one is accepted" {
  overlapping = Event { start: "2026-07-14T15:30", end: "2026-07-14T17:00" }
  form = [interval_file(whole_day()), log_file("2026-07-14 15:30,2026-07-14 15:45")]
  with_server(() => {
    Scene { grid, ann, mill, path, .. } = set_up_claim()
    paths = [path, path, claim_path(mill, call_event(grid, overlapping))]
    statuses = simulate(only: [], () => tasks.map(paths, at => send_claim(ann, at, form).status()))
    expect statuses.sorted() == [201, 409, 409]
    expect ann.get("{mill}/claims").int_at("items.size") == 1
  })
}

test "a rejected claim's files never reach the disk" {
  with_server(() => {
    Scene { ann, path, .. } = set_up_claim()
    expect send_claim(ann, path, [log_file()]).status() == 422
    expect count_writes_containing(log_header) == 0
    expect send_claim(ann, path).status() == 201 and count_files_containing(log_header) == 1
  })
}

// A real shortage can stop the request at any point, so a file that's written may never be deleted.
test "a claim that there's no memory for never reaches the disk, and can be sent again" {
  with_server(() => {
    Scene { ann, path, .. } = set_up_claim()
    runtime.simulate_memory_shortage(true)
    for reply in tasks.map_index(3, _ => send_claim(ann, path)) {
      expect reply.status() == 507 and reply.text_at("error") == "memory"
    }

    expect count_writes_containing(log_header) == 0 and ann.get(path).status() == 404
    expect send_claim(ann, path, [log_file()]).status() == 422

    runtime.simulate_memory_shortage(false)
    expect send_claim(ann, path).status() == 201 and count_files_containing(log_header) == 1
  })
}

// The library deletes nothing from a data folder that has yet to keep a file.
test "the files of a save that was cut off go at the next start, once any claim has been accepted" {
  with_server(() => {
    Scene { grid, ann, event, .. } = set_up_claim()
    for (row, left) in [("15:15,777", 1), ("15:15,888", 0)] {
      path = claim_path(register(grid), event)
      form = [interval_file(usual_readings.replace("15:15,4000", row)), log_file()]
      set_disk_fault(:slow(2s))
      expect send_claim(ann.with_timeout(1s), path, form).end is :gave_up
      expect becomes_true(1m, () => count_files_containing(row) == 1)

      kill()
      set_disk_fault(:ok)
      start([])
      expect count_files_containing(row) == left and send_claim(ann, path).status() == 201

      start([])
      expect count_files_containing(row) == 0 and ann.get("{path}/files/1").body == usual_readings
    }
  })
}

test "a claim that's sent again while it's still being saved is kept once" {
  with_server(() => {
    Scene { ann, mill, path, .. } = set_up_claim()
    set_disk_fault(:slow(2s))
    expect send_claim(ann.with_timeout(3s), path).end is :gave_up
    expect ann.get(path).status() == 404
    expect send_claim(ann, path).text_at("error") == "already_claimed"

    set_disk_fault(:ok)
    wait(1m)
    expect ann.get("{mill}/claims").int_at("items.size") == 1
    expect ann.get("{path}/files/2").bytes() == log_file().content
    expect count_files_containing(log_header) == 1
  })
}

// This runs many times, with a crash, a power loss, a full disk or a failed sync at each write.
test "whatever fails, a claim is kept whole or not at all, and an accepted one is kept" {
  set_time_limit(5m)
  with_server(() => {
    Scene { grid, ann, event, path, .. } = set_up_claim()
    reply = simulate(() => send_claim(ann, path))

    // A client that got no reply may have left a save under way.
    if reply.end is not :status(_) { wait(1m) }

    was_kept = ann.get(path).status() == 200
    if reply.end is :status(201) { expect was_kept }
    expect totals_of(grid, event) == if was_kept { (1, 9500) } else { (0, 0) }
    expect send_claim(ann, path).status() == if was_kept { 409 } else { 201 }

    expect ann.get(path).int_at("reduction_wh") == 9500 and sheet_of(ann, path).size == 4
    expect ann.get("{path}/files/1").body == usual_readings
    expect ann.get("{path}/files/2").bytes() == log_file().content
    expect_claims(grid, event, ["Mill ann 9500"])
  })
}
