// What has been claimed for an event. Every member sees the events, so each is shown only the
// claims of the facilities that they may see.
import error
import json { Json }
import server/http { Request, SignedIn }
import server/private_rows
import server/verbs { Verbs }
import ./access
import ./paging { Page, Wanted }
import ./state { database, State, Totals }

pub fn add_routes(edit router: http.Router<Text>) { router.read("GET /events/:event/claims", list) }

// The count and the sum of what `list` gives this caller.
pub fn totals(state: State, caller: SignedIn<Text>, event_id: Str) -> Totals {
  claim before State.whole_totals() { caller.role >= access.auditor_role }

  // Nobody else's claim adds to a manager's totals, and none of theirs is left out.
  spec managed = state.managers.all_with_key(it => it.member, caller.id).keys()
  claim if succeeds and caller.role < access.auditor_role {
    (every id: Text { managed.has(id) == (state.managers.row(id) == caller.id) })
      and result.claim_count == managed.count(id => state.claims.row((id, event_id)) is not none)
      and result.reduction_wh == managed.sum(id => saved_wh(state, id, event_id))
  }

  if access.sees_every_facility(caller) { return state.whole_totals(event_id) }

  var own = Totals {}
  for id in state.managers.all_with_key(it => it.member, caller.id).keys() {
    viewer = access.viewer_for(state, caller, id)
    own.reduction_wh += access.claimed_wh(state, viewer, event_id) else continue
    own.claim_count += 1
  }

  own
}

// It's 0 if the facility hasn't claimed for the event.
spec fn saved_wh(state: State, facility_id: Str, event_id: Str) -> Int {
  reader = private_rows.read_as(facility_id)
  state.claims.row((facility_id, event_id))?.read(reader)?.settlement.reduction_wh else 0
}

data Listed is Json {
  facility: Text,
  facility_name: Text,
  submitted_by: Text,
  accepted_at: Moment,
  reduction_wh: Int,
}

// Both walks go in the order of the facilities' ids, as their own list does.
fn list(caller: SignedIn<Text>, request: Request, event: Str, wanted: Wanted) -> Page<Listed> {
  database.read(request, state => {
    if not state.events.has(event) { fail error.not_found() }
    paging.of(
      if access.sees_every_facility(caller) {
        claims = state.claims.all_with_key(it => it.event, event)
        claims.page(wanted.from, wanted.limit, ((id, _), _) => listed(state, caller, id, event))
      } else {
        managed = state.managers.all_with_key(it => it.member, caller.id)
        managed.page(wanted.from, wanted.limit, (id, _) => listed(state, caller, id, event))
      }
    )
  })
}

// Returns none if the facility hasn't claimed for the event.
fn listed(state: State, caller: SignedIn<Text>, facility_id: Str, event_id: Str) -> Listed? {
  claim if succeeds {
    access.may_see(state, caller, facility_id)
      and (result is none) == (state.claims.row((facility_id, event_id)) is none)
  }

  spec reader = private_rows.read_as(facility_id)
  claim if succeeds and result is some(item) {
    item.facility == facility_id
      and state.facilities.row(facility_id)?.read(reader)?.name == item.facility_name
      and state.claims.row((facility_id, event_id))?.read(reader) is some(saved)
      and item.submitted_by == saved.submitted_by
      and item.accepted_at == saved.accepted_at
      and item.reduction_wh == saved.settlement.reduction_wh
  }

  viewer = access.viewer_for(state, caller, facility_id)
  if not state.claims.has((facility_id, event_id)) { return none }
  accepted = access.accepted_claim(state, viewer, event_id)
  Listed {
    facility: facility_id,
    facility_name: access.facility(state, viewer).name,
    submitted_by: accepted.submitted_by,
    accepted_at: accepted.accepted_at,
    reduction_wh: accepted.settlement.reduction_wh,
  }
}
