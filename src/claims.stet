// The routes that open a claim form and take it back, keeping the claim if it's accepted.
import error
import json { Json }
import server/attachments
import server/http { Request, Response, SignedIn }
import server/private_rows { Private }
import server/rules
import server/slots
import server/verbs { Verbs }
import ./access
import ./assessment { Rejection }
import ./baseline
import ./channels { channel_count, Channels }
import ./claim_form { Upload }
import ./local_time
import ./memory
import ./quarter_hours { Span }
import ./records
import ./settlement { Settlement }
import ./state { Claim, database, Facility, KeptFile, State }

pub fn add_routes(edit router: http.Router<Text>) {
  router.read("GET /facilities/:facility/claims/:event/form", open_form)

  // The largest form takes about half a second and 200 MB to assess.
  options = http.Options {
    max_body: claim_form.max_bytes,
    stream_body: true,
    time_limit: 30m,
    cpu: 15s,
    memory: 512 << 20,
  }

  router.with(options, group => {
    group.write_stream("POST /facilities/:facility/claims/:event", submit)
  })
}

// What a claim is settled against.
data Terms { event: Span, facility: Facility }

// Fails unless the caller may claim for this event now.
fn terms_for(
  state: State,
  caller: SignedIn<Text>,
  facility_id: Str,
  event_id: Str,
  now: Moment,
) -> Terms {
  claim succeeds
    == (state.managers.row(facility_id) == caller.id
      and state.facilities.row(facility_id)?.owner == facility_id
      and state.events.row(event_id) is some(called)
      and called.span.ends_at() <= now
      and not state.is_credited_during(facility_id, called.span))

  claim if succeeds {
    state.events.row(event_id)?.span == result.event
      and state.facilities.row(facility_id) == Private(facility_id, result.facility)
  }

  claim if not access.may_see(state, caller, facility_id) {
    fails refusal and identical(refusal, error.not_found())
  }

  viewer = access.claimant_for(state, caller, facility_id)
  event = error.found(state.events.get(event_id)).span
  if now < event.ends_at() {
    fail error.conflict("The event isn't over.", code: "event_not_over")
  }

  if state.is_credited_during(facility_id, event) {
    fail error.conflict("The facility already has a claim for that time.", code: "already_claimed")
  }

  Terms { event, facility: access.facility(state, viewer) }
}

data NeededInterval { start: Text, baseline_wh: Int }
data BlankForm is Json { time_zone: Text, channels: Channels, intervals: List<NeededInterval> }

// Shows what the files have to cover. It saves nothing, so a claim can be sent without it.
fn open_form(caller: SignedIn<Text>, facility: Str, event: Str) -> BlankForm {
  blank_form(terms_for(database.state(), caller, facility, event, Clock.now()))
}

fn blank_form(terms: Terms) -> BlankForm {
  spec facility_zone = local_time.zone_named(terms.facility.time_zone)
  claim result.channels == terms.facility.channels
  claim result.intervals.size == terms.event.size()
  claim every i, needed in result.intervals {
    needed.start == quarter_hours.label(terms.event.first + i, facility_zone)
      and needed.baseline_wh
        == baseline.during(terms.event, terms.facility.baseline_wh, facility_zone)[i]
  }

  local_zone = local_time.zone_named(terms.facility.time_zone)
  baselines = baseline.during(terms.event, terms.facility.baseline_wh, local_zone)
  BlankForm {
    time_zone: terms.facility.time_zone,
    channels: terms.facility.channels,
    intervals: List.filled_by(baselines.size, i => NeededInterval {
      start: quarter_hours.label(terms.event.first + i, local_zone),
      baseline_wh: baselines[i],
    }),
  }
}

// Each upload is held in memory until it's decided, and then its reply is until it's been read. A
// rejection can take nearly 50 MB, and the library doesn't limit how many of those wait.
const uploads_per_member = slots.Limit { name: "uploads", max_per_key: 4 }

fn submit(
  caller: SignedIn<Text>,
  edit out: http.Stream,
  facility: Str,
  event: Str,
  request: Request,
) {
  terms = terms_for(database.state(), caller, facility, event, Clock.now())
  slots.try_run(uploads_per_member, caller.id, () => {
    content_type = request.header("content-type")
    uploads = claim_form.receive(
      content_type,
      terms.facility.channels,
      () => out.next_chunk(request),
    ) catch e {
      // There's no use in mending a form that could no longer be sent.
      if e.status is 400 | 413 { _ = fresh_terms(caller, facility, event) }
      fail e
    }

    response = memory.in_turn(load_of(terms, uploads), () => {
      // Even a rejection would mislead, if it listed faults in channels that have since been
      // changed.
      if fresh_terms(caller, facility, event).facility.channels != terms.facility.channels {
        fail facility_changed()
      }

      decide(caller, facility, event, terms, uploads, request)
    })

    deliver(edit out, response)
  }) else fail error.new(429, "You have too many uploads under way.", code: "busy")
}

fn load_of(terms: Terms, uploads: [Upload]) -> memory.Load {
  memory.Load {
    quarter_hours: terms.event.size(),
    channels: channel_count(terms.facility.channels),
    files: uploads.size,
    file_bytes: uploads.sum(upload => upload.content.size),
  }
}

// Fails as a claim would if it were begun now, by the same session.
fn fresh_terms(caller: SignedIn<Text>, facility_id: Str, event_id: Str) -> Terms {
  state = database.state()
  access.check_still_claimant(state, database.members(), caller, facility_id)
  terms_for(state, caller, facility_id, event_id, Clock.now())
}

fn facility_changed() -> error.Error {
  error.conflict(
    "The facility was changed during the upload, so send it again.",
    code: "facility_changed",
  )
}

// Sends a JSON response, and waits while the client reads a long one.
fn deliver(edit out: http.Stream, response: Response) {
  body = response.bytes() else panic("nothing in it is secret")
  out.send_with(http.json(response.status, ""), writer => {
    writer.set_length(body.size)
    writer.add(body)
  })
}

fn decide(
  caller: SignedIn<Text>,
  facility_id: Str,
  event_id: Str,
  terms: Terms,
  uploads: [Upload],
  request: Request,
) -> Response {
  spec facility_zone = local_time.zone_named(terms.facility.time_zone)
  spec expected = assessment.assess(
    uploads, terms.event, terms.facility.baseline_wh, terms.facility.channels, facility_zone,
  )

  claim before keep(_, kept_facility, kept_event, approved) {
    kept_facility == facility_id
      and kept_event == event_id
      and approved.terms == terms
      and approved.uploads == uploads
      and expected is :accepted(settled)
      and approved.settled == settled
  }

  claim if succeeds and expected is :accepted(_) { keep returned _ }
  claim if succeeds and expected is :rejected(rejection) {
    identical(result, http.json(422, json.encode(rejection)))
  }

  verdict = request.compute(() => {
    local_zone = local_time.zone_named(terms.facility.time_zone)
    assessment.assess(
      uploads, terms.event, terms.facility.baseline_wh, terms.facility.channels, local_zone,
    )
  })

  match verdict {
    :accepted(settled) => keep(caller, facility_id, event_id, Approved { terms, uploads, settled })
    :rejected(rejection) => reject(rejection, request)
  }
}

fn reject(rejection: Rejection, request: Request) -> Response {
  claim if succeeds { identical(result, http.json(422, json.encode(rejection))) }

  http.json(422, request.compute(() => json.encode(rejection)))
}

// A claim that's ready to be saved. The store's rules are proved from its claims.
type Approved { terms: Terms, uploads: [Upload], settled: Settlement }
  claim @settled.channels == @terms.facility.channels
  claim @settled.intervals.size == @terms.event.size()
  claim every i, interval in @settled.intervals {
    interval.quarter_hour == @terms.event.first + i
      and interval.readings.size == max(@settled.channels.size, 1)
      and every reading in interval.readings { assessment.is_from_interval_file(reading, @uploads) }
  }

// `stored` has a file for each upload.
fn Approved.to_claim(self, now: Moment, manager: Str, stored: [attachments.File]) -> Claim {
  claim result.covers(@terms.event) and result.is_traceable()
  claim result.settlement == @settled and result.time_zone == @terms.facility.time_zone

  Claim {
    accepted_at: now,
    submitted_by: manager,
    time_zone: @terms.facility.time_zone,
    settlement: Frozen.of(@settled),
    files: List.filled_by(@uploads.size, i => KeptFile {
      kind: @uploads[i].kind,
      name: @uploads[i].name,
      stored: stored[i],
    }),
  }
}

// Saves the files and the settlement in one change.
fn keep(caller: SignedIn<Text>, facility_id: Str, event_id: Str, approved: Approved) -> Response {
  memory.check_room_to_save(load_of(approved.terms, approved.uploads))
  contents = approved.uploads.map(upload => upload.content[..])
  folder = database.upload_folder()
  summary = attachments.create_many(
    rules.caller(caller),
    facility_id,
    folder,
    contents,
    database,
    (state, tx, stored) => {
      // Much can change during a slow upload, so everything is checked again.
      if terms_for(state, caller, facility_id, event_id, tx.now) != approved.terms {
        fail facility_changed()
      }

      manager = tx.members.get(tx.user_id) else panic("the caller is a member")
      accepted = approved.to_claim(tx.now, manager.name, stored)
      state.claims.insert((facility_id, event_id), Private(facility_id, accepted))
      records.summarize(event_id, accepted)
    },
  )

  http.json_of(201, summary)
}
