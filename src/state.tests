// These tests break each rule in `State.rules` on purpose. The routes never do, so nothing else
// would notice if a rule were weakened or removed.
import ./settlement { Reading }

fn event_during(first: Int, end: Int) -> Event {
  Event { name: "Peak", time_zone: "UTC", span: Span { first, end } }
}

fn claim_for(facility_id: Str, quarter_hour: QuarterHour) -> Private<Claim> {
  reading = Reading { quarter_hour, used_wh: 1, file: 1, line: 2 }
  outcome =
    settlement.settle(Span { first: quarter_hour, end: quarter_hour + 1 }, [5], [reading], [])
  :accepted(settled) = outcome else panic("it's complete")
  Private(facility_id, Claim {
    accepted_at: Moment.epoch(),
    submitted_by: "ann",
    time_zone: "UTC",
    settlement: settled,
    files: [],
  })
}

// Ann manages the mill, which has a claim for quarter-hour 3.
fn state_with_claim() -> State {
  var state = State {}
  state.events.put("peak", event_during(3, 4))
  state.events.put("later", event_during(4, 5))
  state.managers.put("mill", "ann")
  state.claims.put(("mill", "peak"), claim_for("mill", 3))
  state
}

// Returns whether the rules let this user make this edit.
fn is_allowed(user_id: Str, role: Int, make_edit: fn(edit State)) -> Bool {
  before = state_with_claim()
  var after = copy before, tx = saved_state.fake_tx(user_id, Moment.epoch(), role)
  make_edit(edit after)
  saved_state.run_rules(before, after, edit tx)
  tx.broken_rule is none
}

test "only the operator changes the events" {
  role = each(0..=2)
  expect is_allowed("grid", role, state => state.events.put("new", event_during(8, 9)))
    == (role == 2)
}

test "only the operator changes a facility or its manager" {
  role = each(0..=2)
  facility = Facility { name: "Mill", time_zone: "UTC", baseline_wh: List.filled(96, 1) }
  expect is_allowed("ann", role, state => state.facilities.put("mill", Private("mill", facility)))
    == (role == 2)
  expect is_allowed("ann", role, state => state.managers.put("mill", "bo")) == (role == 2)
}

test "an accepted claim is never changed or removed" {
  role = each(0..=2)
  expect not is_allowed("ann", role, state => state.claims.remove(("mill", "peak")))
  expect not is_allowed(
    "ann",
    role,
    state => state.claims.put(("mill", "peak"), claim_for("mill", 9)),
  )
}

test "only its manager claims for a facility" {
  key: ClaimKey = ("mill", "later")
  expect is_allowed("ann", 0, state => state.claims.insert(key, claim_for("mill", 4)))
  expect not is_allowed("bo", each(0..=2), state => state.claims.insert(key, claim_for("mill", 4)))
  expect not is_allowed("ann", 0, state => state.claims.insert(key, claim_for("dairy", 4)))
}

test "a facility can't be credited twice for a quarter-hour" {
  state = state_with_claim()
  expect state.claims.has_conflict(("mill", "later"), claim_for("mill", 3))
  expect not state.claims.has_conflict(("dairy", "peak"), claim_for("dairy", 3))

  (first, end) = (each(0..=4), each(1..=6))
  if first < end {
    expect state.is_credited_during("mill", Span { first, end }) == (first <= 3 < end)
    expect not state.is_credited_during("dairy", Span { first, end })
  }
}

test "a claim's event stays as it was" {
  expect is_allowed("grid", 2, state => state.events.remove("later"))
  expect not is_allowed("grid", 2, state => state.events.remove("peak"))
  expect not is_allowed("grid", 2, state => state.events.put("peak", event_during(0, 9)))
  expect not is_allowed(
    "ann",
    0,
    state => state.claims.insert(("mill", "unknown"), claim_for("mill", 4)),
  )
}
