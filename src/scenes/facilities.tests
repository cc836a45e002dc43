// Registering, updating and listing facilities.
import json
import server/scenarios
import ./setup {
  Channel, exported, Facility, flat_baseline, imported, listed_facilities, log_in, post_facility,
  register, Scene, set_up_claim, sign_up, three_channels, update, with_server,
}

with scenarios

test "a facility is seen by its manager and the operator, and changed only by the operator" {
  with_server(() => {
    (grid, ann, bo) = (log_in("grid"), sign_up("ann"), sign_up("bo"))
    mill = register(grid)
    shown = json.encode(Facility { channels: [] })
    expect ann.get(mill).body == shown and grid.get(mill).body == shown
    expect ann.get("/facilities").text_at("items.0.name") == "Mill"
    expect grid.get("/facilities").int_at("items.size") == 1
    expect bo.get(mill).status() == 404 and bo.get("/facilities").int_at("items.size") == 0
    expect update(ann, mill, Facility { baseline_wh: flat_baseline(9000) }).status() == 403

    changed = Facility { name: "Old Mill", manager: "bo", baseline_wh: flat_baseline(9000) }
    expect update(grid, mill, changed).status() == 204
    expect bo.get(mill).body == json.encode(Facility { ..changed, channels: [] })
    expect ann.get(mill).status() == 404 and ann.get("/facilities").int_at("items.size") == 0
  })
}

test "the operator pages through every facility, and a manager through their own" {
  with_server(() => {
    (grid, ann, _) = (log_in("grid"), sign_up("ann"), sign_up("bo"))
    paths = ["ann", "bo", "ann"].map(manager => register(grid, Facility { manager }))
    expect listed_facilities(grid) == paths
    expect listed_facilities(ann) == [paths[0], paths[2]]
  })
}

test "a facility needs a member to manage it, and a whole day's baseline" {
  with_server(() => {
    (grid, _) = (log_in("grid"), sign_up("ann"))
    expect post_facility(grid, Facility { manager: "nobody" }).text_at("field") == "manager"
    short_day = Facility { baseline_wh: List.filled(95, 5000) }
    expect post_facility(grid, short_day).text_at("field") == "baseline_wh"
    expect post_facility(grid, Facility { baseline_wh: flat_baseline(-1) }).status() == 400
    expect update(grid, "/facilities/unknown", Facility {}).status() == 404
  })
}

fn many_channels(count: Size) -> List<Channel> { List.filled_by(count, i => imported("c{i}")) }

test "a facility and its form show its channels, which an update keeps unless it has others" {
  others: List<List<Channel>> = [
    [exported("solar"), imported("main"), imported("Main")],
    [imported("_"), imported("0-Az_9-"), exported("n".repeat(32))],
    many_channels(12),
    [],
  ]
  with_server(() => {
    Scene { grid, ann, mill, path, .. } = set_up_claim(Facility { channels: three_channels })
    pages: List<Text> = [mill, "{path}/form"]
    expect pages.all(at => ann.get(at).json_at("channels") == json.encode(three_channels))

    raised = Facility { baseline_wh: flat_baseline(6000) }
    expect update(grid, mill, raised).status() == 204
    expect ann.get(mill).body == json.encode(Facility { ..raised, channels: three_channels })

    for channels in others {
      expect update(grid, mill, Facility { channels }).status() == 204
      expect pages.all(at => ann.get(at).json_at("channels") == json.encode(channels))
    }
  })
}

test "channels that break a rule are refused" {
  bad_names: List<Text> = ["a.b", "", "-a", " a", "a\n", "é", "n".repeat(33)]
  bad_lists: List<List<Channel>> = [
    [imported("main"), imported("main")],
    [imported("main"), imported("annex"), exported("main")],
    [exported("solar")],
    [imported("main"), Channel { name: "solar", direction: "both" }],
    [Channel { name: "main", direction: "Import" }],
    many_channels(13),
  ]
  bad_shapes: List<Text> = [
    `[{"name":"main"}]`,
    `[{"direction":"import"}]`,
    `[{"name":"main","direction":"import","unit":"wh"}]`,
    `[{"name":"main","direction":{"import":null}}]`,
    `[null]`,
    "null",
  ]
  bad_json = bad_names.map(name => json.encode([imported(name)]))
    + bad_lists.map(channels => json.encode(channels))
    + bad_shapes
  with_server(() => {
    Scene { grid, ann, mill, .. } = set_up_claim(Facility { channels: three_channels })
    for channels in bad_json {
      // A Facility can't hold the bad shapes.
      body = json.encode(Facility { channels: [] }).replace("[]", channels)
      expect grid.post("/facilities", body).status() == 400 and grid.put(mill, body).status() == 400
    }

    expect ann.get(mill).json_at("channels") == json.encode(three_channels)
  })
}
