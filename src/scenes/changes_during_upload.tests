// What a claim gets if its facility, its event or its sender changes while it's under way.
import json
import server/scenarios {
  Reply, becomes_true, count_files_containing, count_writes_containing, set_disk_fault,
}
import ./setup {
  afternoon, Channel, exported, Facility, File, flat_baseline, imported, interval_file, log_file,
  log_header, main_file, Scene, send_claim, send_during, set_up_claim, sign_up, three_channel_form,
  three_channels, update, usual_form, with_server,
}

with scenarios

// What may happen while Ann's claim is arriving.
type Change =
  | new_channel
  | new_baseline
  | withdrawn
  | handed_over
  | claimed
  | renamed
  | logged_out
  | made_auditor
  | dismissed_as_auditor

// `new_channel` replaces this facility's one channel, and `claimed` sends a claim for it.
fn with_old_channel() -> Facility { Facility { channels: [imported("old")] } }

fn old_channel_file(amounts: [Int]) -> File { interval_file(afternoon(amounts), "intervals.old") }

fn make_changes(scene: Scene, changes: [Change]) {
  Scene { grid, ann, mill, event, path } = scene
  if changes.has(:claimed) {
    expect send_claim(ann, path, [old_channel_file([1, 2, 3]), log_file()]).status() == 201
  }

  if changes.has(:withdrawn) {
    expect grid.delete(event).status() == if changes.has(:claimed) { 409 } else { 204 }
  }

  var changed = Facility {}
  if changes.has(:new_channel) { changed.channels = [imported("new")] }
  if changes.has(:new_baseline) { changed.baseline_wh = flat_baseline(700) }
  if changes.has(:handed_over) { changed.manager = "bo" }
  if changes.has(:renamed) { changed.name = "Old Mill" }
  expect update(grid, mill, changed).status() == 204

  if changes.has(:dismissed_as_auditor) { expect grid.delete("/auditors/ann").status() == 204 }
  if changes.has(:made_auditor) { expect grid.put("/auditors/ann", "").status() == 204 }
  if changes.has(:logged_out) { expect ann.post("/logout", "").status() == 204 }
}

// Sets up whatever the changes need, and then makes them during Ann's claim.
fn send_during_changes(scene: Scene, form: [File], changes: [Change]) -> Reply {
  if changes.has(:handed_over) { _ = sign_up("bo") }
  if changes.has(:dismissed_as_auditor) {
    expect scene.grid.put("/auditors/ann", "").status() == 204
  }

  send_during(scene.ann, scene.path, form, () => make_changes(scene, changes))
}

test "a slow upload isn't settled on terms that have changed meanwhile" {
  (change, status): (Change, Int) =
    each((:new_baseline, 409), (:handed_over, 404), (:withdrawn, 404))
  with_server(() => {
    scene = set_up_claim()
    expect send_during_changes(scene, usual_form(), [change]).status() == status
    expect scene.grid.get(scene.path).status() == 404 and count_files_containing(log_header) == 0
  })
}

test "a claim that's sent again after a change of time zone is read by the new clock" {
  with_server(() => {
    Scene { grid, ann, mill, path, .. } = set_up_claim()
    reply = send_during(ann, path, () => {
      expect update(grid, mill, Facility { time_zone: "America/Chicago" }).status() == 204
    })

    expect reply.status() == 409 and reply.text_at("error") == "facility_changed"

    again = send_claim(ann, path)
    starts = List<Text>.filled_by(3, i => "2026-07-14T14:{(15 * i).zero_pad(2)}:00-05:00")
    expect again.status() == 422 and again.json_at("missing") == json.encode(starts)
    expect again.int_at("outside_event.size") == 1 and again.int_at("outside_event.0.line") == 2
  })
}

test "a log that's too long gets 413, unless its event has been withdrawn meanwhile" {
  padded = File { ..log_file(), content: log_file().content + "\n".repeat(1 << 20).bytes }
  with_server(() => {
    scene = set_up_claim()
    expect send_claim(scene.ann, scene.path, [interval_file(), padded]).status() == 413
    expect send_during_changes(scene, [interval_file(), padded], [:withdrawn]).status() == 404
  })
}

test "a change of channels during an upload is reported, whatever the verdict would have been" {
  channels: List<Channel> = each(
    [],
    [imported("main")],
    [imported("annex"), imported("main"), exported("solar")],
    [imported("main"), exported("annex"), exported("solar")],
  )
  form: List<File> = each([main_file(), log_file()], three_channel_form())
  with_server(() => {
    Scene { grid, ann, mill, path, .. } = set_up_claim(Facility { channels: three_channels })
    reply = send_during(ann, path, form, () => {
      expect update(grid, mill, Facility { channels }).status() == 204
    })

    expect reply.status() == 409 and reply.text_at("error") == "facility_changed"
    expect ann.get(path).status() == 404
  })
}

test "a change of channels is noticed even while the claim's files are being written" {
  with_server(() => {
    Scene { grid, ann, mill, path, .. } = set_up_claim(Facility { channels: three_channels })
    set_disk_fault(:slow(2s))
    reply = send_during(ann.with_timeout(5m), path, three_channel_form(), taking: 0s, () => {
      expect becomes_true(1m, () => count_writes_containing("15:15,4000") > 0)
      expect update(grid, mill, Facility { channels: [] }).status() == 204
    })

    expect reply.text_at("error") == "facility_changed"
  })
}

test "an update that changes nothing doesn't disturb an upload" {
  unchanged = each(Facility {}, Facility { channels: three_channels })
  with_server(() => {
    Scene { grid, ann, mill, path, .. } = set_up_claim(Facility { channels: three_channels })
    reply = send_during(ann, path, three_channel_form(), () => {
      expect update(grid, mill, unchanged).status() == 204
    })

    expect reply.status() == 201
  })
}

test "a faulty claim isn't told to mend its files if it could no longer be begun" {
  (changes, status, code): (List<Change>, Int, Str) = each(
    ([:new_channel], 409, "facility_changed"),
    ([:withdrawn], 404, "not_found"),
    ([:withdrawn, :new_channel], 404, "not_found"),
    ([:handed_over], 404, "not_found"),
    ([:handed_over, :new_channel], 404, "not_found"),
    ([:claimed], 409, "already_claimed"),
    ([:renamed], 422, "claim_rejected"),
  )
  with_gap = [old_channel_file([1000, 4000]), log_file()]
  with_server(() => {
    reply = send_during_changes(set_up_claim(with_old_channel()), with_gap, changes)
    expect reply.status() == status and reply.text_at("error") == code
    if status == 422 {
      expect reply.json_at("channels")
        == `[{"name":"old","missing":["2026-07-14T15:30:00-04:00"],"doubled":[]}]`
    }
  })
}

// The status is what each gets if nothing changes.
table Sent    | amounts: List<Int> | has_log: Bool | status: Int {
  good        | [1000, 4000, 500]  | true          | 201
  with_gap    | [1000, 4000]       | true          | 422
  unreadable  | [1000, -4000, 500] | true          | 422
  without_log | [1000, 4000, 500]  | false         | 400
}

// The blank form shows whether a claim could be begun, and the same claim sent afresh shows the
// refusal.
test "after any two changes, a claim that could no longer be begun is refused as a fresh one is" {
  first = each(0..Change.all.size)
  changes = [Change.all[first], Change.all[each(first..Change.all.size)]]
  sent = each(Sent.all)
  var form: List<File> = [old_channel_file(sent.amounts)]
  if sent.has_log { form.push(log_file()) }

  with_server(() => {
    scene = set_up_claim(with_old_channel())
    reply = send_during_changes(scene, form, changes)
    could_begin = reply.status() == 201 or scene.ann.get("{scene.path}/form").status() == 200
    if not could_begin {
      fresh = send_claim(scene.ann, scene.path, form)
      expect reply.status() == fresh.status() and reply.body == fresh.body
      if reply.status() == 401 {
        expect reply.header("www-authenticate").starts_with("Bearer ")
      }
    } else if sent is :without_log {
      expect reply.status() == 400
    } else if changes.has(:new_channel) {
      expect reply.text_at("error") == "facility_changed"
    } else if sent is :good
        and changes.has(:dismissed_as_auditor)
        and not changes.has(:made_auditor) {
      expect reply.text_at("error") == "right_ended"
    } else if sent is :good and (changes.has(:renamed) or changes.has(:new_baseline)) {
      expect reply.text_at("error") == "facility_changed"
    } else {
      expect reply.status() == sent.status
    }

    if reply.status() == 201 {
      expect changes.all(change => change is :made_auditor | :dismissed_as_auditor)
    } else {
      expect count_files_containing("15:00,1000") == 0
    }
  })
}

test "a long upload is cut off if its session ends" {
  with_server(() => {
    Scene { ann, path, .. } = set_up_claim()
    reply = send_during(ann.with_timeout(5m), path, taking: 2m, () => {
      expect ann.post("/logout", "").status() == 204
    })

    expect reply.status() == 504 and count_writes_containing(log_header) == 0
  })
}
