// Who may do what. Handlers look inside rows only through these functions, and don't test the
// caller themselves.
//
// The operator calls events and registers facilities. Auditors see everything. Any other member
// sees the events, and the facilities that they manage. Only its manager claims for a facility,
// whatever their role.

import error
import server/http { SignedIn }
import server/members { Members }
import server/private_rows { Reader }
import server/rules
import ./state { Claim, Facility, State }

pub const member_role = 0
pub const auditor_role = 1
pub const operator_role = 2

// main.stet makes the operator's role the one that counts as staff.
pub type Operator = http.Staff<Text>

pub fn sees_every_facility(caller: SignedIn<Text>) -> Bool { is_overseer(caller.role) }

// Whether it's the role of an auditor or the operator.
fn is_overseer(role: Int) -> Bool { role >= auditor_role }

pub spec fn may_see(state: State, caller: SignedIn<Text>, facility_id: Str) -> Bool {
  state.managers.row(facility_id) is some(manager_id)
    and (manager_id == caller.id or caller.role >= auditor_role)
}

// The right to see one facility's rows.
pub check Viewer { reader: Reader }

// Someone else's facility gets the same 404 as one that doesn't exist.
pub fn viewer_for(state: State, caller: SignedIn<Text>, facility_id: Str) -> Viewer {
  claim succeeds == may_see(state, caller, facility_id)
  claim if succeeds { result.reader.owner == facility_id }
  claim if fails refusal { identical(refusal, error.not_found()) }

  manager_id = error.found(state.managers.get(facility_id))
  if manager_id != caller.id and not sees_every_facility(caller) { fail error.not_found() }
  Viewer { reader: private_rows.read_as(facility_id) }
}

// Like `viewer_for`, for someone who wants to make a claim.
pub fn claimant_for(state: State, caller: SignedIn<Text>, facility_id: Str) -> Viewer {
  claim succeeds == (state.managers.row(facility_id) == caller.id)
  claim if succeeds { result.reader.owner == facility_id }
  claim if fails refusal and not may_see(state, caller, facility_id) {
    identical(refusal, error.not_found())
  }

  check_manager(state, caller.id, caller.role, facility_id)
  viewer_for(state, caller, facility_id)
}

// `caller` is as they were when their request began, and a slow one can outlast their session or
// their role. This refuses them as sign-in and `claimant_for` would refuse a new request. So put
// any new rule on who may claim in `check_manager`, which both use.
pub fn check_still_claimant(
  state: State,
  members: Members,
  caller: SignedIn<Text>,
  facility_id: Str,
) {
  if not has_session(members, caller) { fail error.new(401, "sign in to do this", code: "bad_key") }
  member = members.get(caller.id) else panic("members are never removed")
  check_manager(state, caller.id, member.role, facility_id)
}

// Only someone who may see the facility is told that they aren't its manager.
fn check_manager(state: State, member_id: Str, role: Int, facility_id: Str) {
  if error.found(state.managers.get(facility_id)) == member_id { return }
  if not is_overseer(role) { fail error.not_found() }
  fail error.forbidden("Only the facility's manager can claim for it.")
}

fn has_session(members: Members, caller: SignedIn<Text>) -> Bool {
  members.list_sessions(rules.caller(caller)).any(session => session.is_current) catch e {
    // It gives 401 if the session has ended, and otherwise 403 if the role has been lowered.
    if e.status is not 401 | 403 { fail e }
    e.status == 403
  }
}

pub fn Viewer.facility_id(self) -> Str { @reader.owner }

pub fn facility(state: State, viewer: Viewer) -> Facility {
  claim if state.facilities.row(viewer.reader.owner)?.read(viewer.reader) is some(row) {
    succeeds and result == row
  } else {
    fails
  }

  stored = error.found(state.facilities.get(viewer.facility_id()))
  error.found(stored.read(viewer.reader))
}

pub fn accepted_claim(state: State, viewer: Viewer, event_id: Str) -> Claim {
  claim if state.claims.row((viewer.reader.owner, event_id))?.read(viewer.reader) is some(row) {
    succeeds and identical(result, row)
  } else {
    fails
  }

  stored = error.found(state.claims.get((viewer.facility_id(), event_id)))
  error.found(stored.read(viewer.reader))
}

// Returns none if the facility hasn't claimed for the event. It doesn't copy the list of files, as
// `accepted_claim` does.
pub fn claimed_wh(state: State, viewer: Viewer, event_id: Str) -> Int? {
  state.claims.read((viewer.facility_id(), event_id), stored => {
    error.found(stored.read(viewer.reader)).settlement.reduction_wh
  })
}
