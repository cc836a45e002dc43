// Whether a claim may go ahead. Much can change during a slow upload, so that's asked as the claim
// is begun, once its form has arrived, and again as it's saved.
import error
import server/http { SignedIn }
import server/private_rows { Private }
import ./access
import ./quarter_hours { Span }
import ./state { database, Facility, State }

// What a claim is settled against.
pub data Terms { event: Span, facility: Facility }

// A claim that has been begun. `terms` are as they stood then.
pub type Attempt {
  pub readonly caller: read SignedIn<Text>,
  pub readonly facility_id: Str,
  pub readonly event_id: Str,
  pub readonly terms: Terms,
}

// Fails unless the caller may claim for this event now.
pub fn begin(caller: SignedIn<Text>, facility_id: Str, event_id: Str) -> Attempt {
  terms = terms_for(database.state(), caller, facility_id, event_id, Clock.now())
  Attempt { caller, facility_id, event_id, terms }
}

// For a form that can't be taken apart. There's no use in mending one that could no longer be sent.
pub fn Attempt.check_before_refusing(self) { _ = @fresh_terms() }

// For a form that has arrived. Even a rejection would mislead, if it listed faults in channels that
// have since been changed.
pub fn Attempt.check_before_assessing(self) {
  if @fresh_terms().facility.channels != @terms.facility.channels { fail facility_changed() }
}

// For a good claim, in the change that saves it. The store checks the caller's session itself.
pub fn Attempt.check_before_saving(self, state: State, now: Moment) {
  if terms_for(state, @caller, @facility_id, @event_id, now) != @terms { fail facility_changed() }
}

// Fails as a claim would if it were begun now, by the same session.
fn Attempt.fresh_terms(self) -> Terms {
  state = database.state()
  access.check_still_claimant(state, database.members(), @caller, @facility_id)
  terms_for(state, @caller, @facility_id, @event_id, Clock.now())
}

fn facility_changed() -> error.Error {
  error.conflict(
    "The facility was changed during the upload, so send it again.",
    code: "facility_changed",
  )
}

// The rule behind each of those checks.
fn terms_for(
  state: State,
  caller: SignedIn<Text>,
  facility_id: Str,
  event_id: Str,
  now: Moment,
) -> Terms {
  claim succeeds
    == (state.managers.row(facility_id) == caller.id
      and state.facilities.row(facility_id)?.owner == facility_id
      and state.events.row(event_id) is some(called)
      and called.span.ends_at() <= now
      and not state.is_credited_during(facility_id, called.span))

  claim if succeeds {
    state.events.row(event_id)?.span == result.event
      and state.facilities.row(facility_id) == Private(facility_id, result.facility)
  }

  claim if not access.may_see(state, caller, facility_id) {
    fails refusal and identical(refusal, error.not_found())
  }

  viewer = access.claimant_for(state, caller, facility_id)
  event = error.found(state.events.get(event_id)).span
  if now < event.ends_at() {
    fail error.conflict("The event isn't over.", code: "event_not_over")
  }

  if state.is_credited_during(facility_id, event) {
    fail error.conflict("The facility already has a claim for that time.", code: "already_claimed")
  }

  Terms { event, facility: access.facility(state, viewer) }
}
