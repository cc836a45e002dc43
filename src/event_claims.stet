// What has been claimed for an event. Every member sees the events, so each is shown only the
// claims of the facilities that they may see.
import error
import json { Json }
import server/http { Request, SignedIn }
import server/verbs { Verbs }
import ./access
import ./paging { Page, Wanted }
import ./state { database, State, Totals }

pub fn add_routes(edit router: http.Router<Text>) { router.read("GET /events/:event/claims", list) }

// The count and the sum of what `list` gives this caller.
pub fn totals(state: State, caller: SignedIn<Text>, event_id: Str) -> Totals {
  if access.sees_every_facility(caller) { return state.whole_totals(event_id) }

  var own = Totals {}
  for id in state.managers.all_with_key(it => it.member, caller.id).keys() {
    viewer = access.viewer_for(state, caller, id)
    own.reduction_wh += access.claimed_wh(state, viewer, event_id) else continue
    own.claim_count += 1
  }

  own
}

data Listed is Json {
  facility: Text,
  facility_name: Text,
  submitted_by: Text,
  accepted_at: Moment,
  reduction_wh: Int,
}

// Both walks go in the order of the facilities' ids, as their own list does.
fn list(caller: SignedIn<Text>, request: Request, event: Str, wanted: Wanted) -> Page<Listed> {
  database.read(request, state => {
    if not state.events.has(event) { fail error.not_found() }
    paging.of(
      if access.sees_every_facility(caller) {
        claims = state.claims.all_with_key(it => it.event, event)
        claims.page(wanted.from, wanted.limit, ((id, _), _) => listed(state, caller, id, event))
      } else {
        managed = state.managers.all_with_key(it => it.member, caller.id)
        managed.page(wanted.from, wanted.limit, (id, _) => listed(state, caller, id, event))
      }
    )
  })
}

// Returns none if the facility hasn't claimed for the event.
fn listed(state: State, caller: SignedIn<Text>, facility_id: Str, event_id: Str) -> Listed? {
  viewer = access.viewer_for(state, caller, facility_id)
  if not state.claims.has((facility_id, event_id)) { return none }
  accepted = access.accepted_claim(state, viewer, event_id)
  Listed {
    facility: facility_id,
    facility_name: access.facility(state, viewer).name,
    submitted_by: accepted.submitted_by,
    accepted_at: accepted.accepted_at,
    reduction_wh: accepted.settlement.reduction_wh,
  }
}
