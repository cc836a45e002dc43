// These tests break each rule in `State.rules` on purpose. The routes never do, so nothing else
// would notice if a rule were weakened or removed.

fn event_during(first: Int, end: Int) -> Event {
  Event { name: "Peak", time_zone: "UTC", span: Span { first, end } }
}

// Returns whether the rules let this user make this edit.
fn is_allowed(user_id: Str, role: Int, make_edit: fn(edit State)) -> Bool {
  var before = State {}
  before.events.put("peak", event_during(0, 4))
  var after = copy before, tx = saved_state.fake_tx(user_id, Moment.epoch(), role)
  make_edit(edit after)
  saved_state.run_rules(before, after, edit tx)
  tx.broken_rule is none
}

test "only the operator changes the events" {
  role = each(0..=2)
  expect is_allowed("grid", role, state => state.events.put("new", event_during(8, 9)))
    == (role == 2)
}

test "only the operator changes a facility or its manager" {
  role = each(0..=2)
  facility = Facility { name: "Mill", time_zone: "UTC", baseline_wh: List.filled(96, 1) }
  expect is_allowed("ann", role, state => state.facilities.put("mill", Private("mill", facility)))
    == (role == 2)
  expect is_allowed("ann", role, state => state.managers.put("mill", "bo")) == (role == 2)
}
