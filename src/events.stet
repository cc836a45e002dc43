// The routes for the demand-response events that the grid operator calls.
import error
import json { Json }
import zone { Zone }
import server/http { Created, Reply, Request, Response, SignedIn }
import server/verbs { Verbs }
import ./access { Operator }
import ./baseline
import ./event_claims
import ./local_time { ZoneName }
import ./paging { Page, Wanted }
import ./quarter_hours { QuarterHour, Span }
import ./state { database, Event, Name, Totals }

pub fn add_routes(edit router: http.Router<Text>) {
  router.write("POST /events", create)
  router.write("DELETE /events/:event", withdraw)
  router.read("GET /events", list)
  router.read("GET /events/:event", show)
}

data EventResponse is Json {
  id: Text,
  name: Text,
  time_zone: Text,
  start: Text,
  end: Text,
  interval_count: Int,
  claim_count: Int,
  reduction_wh: json.Number,  // since an i128 would be written in quotes
}

fn describe(id: Str, event: Event, totals: Totals) -> EventResponse {
  event_zone = local_time.zone_named(event.time_zone)
  EventResponse {
    id,
    name: event.name,
    time_zone: event.time_zone,
    start: local_time.write(event.span.starts_at(), event_zone),
    end: local_time.write(event.span.ends_at(), event_zone),
    interval_count: event.span.size(),
    claim_count: totals.claim_count,
    reduction_wh: json.Number.of("{totals.reduction_wh}") else panic("an integer is a number"),
  }
}

// The newest come first.
fn list(caller: SignedIn<Text>, request: Request, wanted: Wanted) -> Page<EventResponse> {
  database.read(request, state => {
    rows = state.events.all().reversed()
    paging.of(rows.page(wanted.from, wanted.limit, (id, event) => {
      some(describe(id, event, event_claims.totals(state, caller, id)))
    }))
  })
}

fn show(caller: SignedIn<Text>, request: Request, event: Str) -> EventResponse {
  database.read(request, state => {
    describe(event, error.found(state.events.get(event)), event_claims.totals(state, caller, event))
  })
}

data NewEvent is Json { name: Name, time_zone: ZoneName, start: Text, end: Text }

fn create(operator: Operator, request: Request, new: NewEvent) -> Response {
  event = Event { name: new.name, time_zone: new.time_zone, span: new.span() }
  database.write(request, operator, (state, tx) => {
    id = tx.new_id()
    state.events.insert(id, event)
    Created(describe(id, event, Totals {})).respond()
  })
}

// The starts of 1980 and 9000 in UTC, from the days since 1970. Some older clocks weren't a whole
// number of quarter-hours from UTC, and no time can be written after the year 9999.
const earliest = 3_652 * 96
const latest = 2_567_655 * 96

fn NewEvent.span(self) -> Span {
  // So the claim about which baseline a quarter-hour gets leaves none of an event's out.
  claim if succeeds {
    every quarter_hour in result.first..result.end { baseline.has_clock_time(quarter_hour) }
  }

  event_zone = local_time.zone_named(@time_zone)
  first = read_boundary("start", @start, event_zone)
  end = read_boundary("end", @end, event_zone)
  if not (earliest <= first < latest) { fail invalid("start", "must be in the years 1980 to 8999") }
  if end <= first { fail invalid("end", "must be after the start") }
  if end - first > quarter_hours.max_per_event {
    fail invalid("end", "must be within {quarter_hours.max_per_event} quarter-hours of the start")
  }

  Span { first, end }
}

fn read_boundary(field: Str, text: Str, event_zone: Zone) -> QuarterHour {
  match local_time.read(text, event_zone) {
    some(:unique(moment)) =>
      error.check_field(field, quarter_hours.starting_at(moment), "must be on a quarter-hour")
    some(:ambiguous(_, _)) => fail invalid(field, "happens twice that day, so add its UTC offset")
    some(:skipped(_, _)) => fail invalid(field, "is skipped when the clocks go forward")
    none => fail invalid(field, "must be a time such as 2027-07-14T15:00")
  }
}

fn invalid(field: Str, take reason: error.Sentence) -> error.Error {
  error.with_field(error.new_with_cause(400, reason, :invalid), field)
}

// An event can't be edited, so this is how the operator mends a mistake.
fn withdraw(operator: Operator, request: Request, event: Str) -> Response {
  database.write(request, operator, (state, _) => {
    if not state.events.has(event) { fail error.not_found() }
    if state.has_claims_for(event) {
      fail error.conflict("The event has accepted claims.", code: "has_claims")
    }

    state.events.remove(event)
    http.empty(204)
  })
}
