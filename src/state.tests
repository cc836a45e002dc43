// These tests break each rule in `State.rules` on purpose. The routes never do, so nothing else
// would notice if a rule were weakened or removed.
import ./helpers { main_annex_solar }
import ./settlement { Reading, WattHours }

fn event_during(first: Int, end: Int) -> Event {
  Event { name: "Peak", time_zone: "UTC", span: Span { first, end } }
}

// Its last channel's last reading points to `file`. File 1 is an interval file, and file 2 is the
// log.
fn claim_during(
  facility_id: Str,
  span: Span,
  file: Int = 1,
  channels: Channels = [],
) -> Private<Claim> {
  count = span.size() * channel_count(channels)
  readings = List.filled_by(count, i => Reading {
    quarter_hour: span.first + i % span.size(),
    amount_wh: 1,
    file: if i == count - 1 { file } else { 1 },
    line: i + 2,
    channel: i / span.size(),
  })

  outcome = settlement.settle(span, List<WattHours>.filled(span.size(), 5), channels, readings, [])
  :accepted(settled) = outcome else panic("it's complete")
  Private(facility_id, Claim {
    accepted_at: Moment.epoch(),
    submitted_by: "ann",
    time_zone: "UTC",
    settlement: Frozen.of(settled),
    files: Kind.all.map(kind => KeptFile { kind, name: "a.csv", stored: attachments.fake_file() }),
  })
}

fn claim_for(facility_id: Str, quarter_hour: QuarterHour) -> Private<Claim> {
  claim_during(facility_id, Span { first: quarter_hour, end: quarter_hour + 1 })
}

fn mill_with(channels: Channels) -> Private<Facility> {
  Private("mill", Facility {
    name: "Mill",
    time_zone: "UTC",
    baseline_wh: List.filled(96, 5),
    channels,
  })
}

// Ann manages the mill, which has a claim for quarter-hour 3.
fn state_with_claim() -> State {
  var state = State {}
  state.events.put("peak", event_during(3, 4))
  state.events.put("later", event_during(4, 5))
  state.events.put("evening", event_during(10, 14))
  state.facilities.put("mill", mill_with([]))
  state.managers.put("mill", "ann")
  state.claims.put(("mill", "peak"), claim_for("mill", 3))
  state
}

// Returns the name of the first rule that this user would break by making this edit.
fn rule_broken_by(user_id: Str, role: Int, make_edit: fn(edit State)) -> Text? {
  before = state_with_claim()
  var after = copy before, tx = saved_state.fake_tx(user_id, Moment.epoch(), role)
  make_edit(edit after)
  saved_state.run_rules(before, after, edit tx)
  "{(try tx.broken_rule).text()}"
}

fn is_allowed(user_id: Str, role: Int, make_edit: fn(edit State)) -> Bool {
  rule_broken_by(user_id, role, make_edit) is none
}

test "only the operator changes the events" {
  role = each(0..=2)
  expect is_allowed("grid", role, state => state.events.put("new", event_during(8, 9)))
    == (role == 2)
}

test "only the operator changes a facility or its manager" {
  role = each(0..=2)
  facility = Facility { name: "Mill", time_zone: "UTC", baseline_wh: List.filled(96, 1) }
  expect is_allowed("ann", role, state => state.facilities.put("mill", Private("mill", facility)))
    == (role == 2)
  expect is_allowed("ann", role, state => state.managers.put("mill", "bo")) == (role == 2)
}

test "an accepted claim is never changed or removed" {
  role = each(0..=2)
  expect not is_allowed("ann", role, state => state.claims.remove(("mill", "peak")))
  changed = claim_for("mill", 9)
  expect rule_broken_by("ann", role, state => state.claims.put(("mill", "peak"), changed))
    == "an accepted claim is never changed or removed"
}

test "only its manager claims for a facility" {
  key: ClaimKey = ("mill", "later")
  expect is_allowed("ann", 0, state => state.claims.insert(key, claim_for("mill", 4)))
  expect not is_allowed("bo", each(0..=2), state => state.claims.insert(key, claim_for("mill", 4)))
  expect not is_allowed("ann", 0, state => state.claims.insert(key, claim_for("dairy", 4)))
}

test "a facility can't be credited twice for a quarter-hour" {
  state = state_with_claim()
  expect state.claims.has_conflict(("mill", "later"), claim_for("mill", 3))
  expect not state.claims.has_conflict(("dairy", "peak"), claim_for("dairy", 3))

  (first, end) = (each(0..=4), each(1..=6))
  if first < end {
    expect state.is_credited_during("mill", Span { first, end }) == (first <= 3 < end)
    expect not state.is_credited_during("dairy", Span { first, end })
  }
}

test "a claim's event stays as it was" {
  expect is_allowed("grid", 2, state => state.events.remove("later"))
  expect not is_allowed("grid", 2, state => state.events.remove("peak"))
  expect not is_allowed("grid", 2, state => state.events.put("peak", event_during(0, 9)))
  stray = claim_for("mill", 4)
  expect rule_broken_by("ann", 0, state => state.claims.insert(("mill", "unknown"), stray))
    == "a claim's event stays as it was"
}

test "a claim has just its event's quarter-hours" {
  span = Span { first: each(9..=11), end: each(13..=15) }
  added = claim_during("mill", span)
  broken = rule_broken_by("ann", 0, state => state.claims.insert(("mill", "evening"), added))
  if span == (Span { first: 10, end: 14 }) {
    expect broken is none
  } else {
    expect broken == "a claim has just its event's quarter-hours"
  }
}

test "a reading is from its claim's interval file" {
  channels: Channels = if each(false, true) { main_annex_solar } else { [] }
  added = claim_during("mill", Span { first: 10, end: 14 }, each(-1, 0, 2, 3), channels)
  expect rule_broken_by("ann", 0, state => state.claims.insert(("mill", "evening"), added))
    == "a reading is from its claim's interval file"
}

test "a new claim has its facility's channels" {
  (registered, settled_on) =
    (copy main_annex_solar[..each(0..=3)], copy main_annex_solar[..each(0..=3)])
  added = claim_during("mill", Span { first: 10, end: 14 }, channels: settled_on)
  broken = rule_broken_by("ann", 2, state => {
    state.facilities.put("mill", mill_with(registered))
    state.claims.insert(("mill", "evening"), added)
  })

  if registered == settled_on {
    expect broken is none
  } else {
    expect broken == "a new claim has its facility's channels"
  }
}
