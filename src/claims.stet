// The routes that open a claim form and take it back, keeping the claim if it's accepted.
import error
import json { Json }
import server/attachments
import server/http { Request, Response, SignedIn }
import server/private_rows { Private }
import server/rules
import server/saved_state { Tx }
import server/slots
import server/verbs { Verbs }
import ./assessment { Rejection }
import ./attempts { Attempt, Terms }
import ./baseline
import ./channels { channel_count, Channels }
import ./claim_form { Upload }
import ./local_time
import ./memory
import ./quarter_hours
import ./records
import ./settlement { Settlement }
import ./state { Claim, database, KeptFile, State }

pub fn add_routes(edit router: http.Router<Text>) {
  router.read("GET /facilities/:facility/claims/:event/form", open_form)

  // The largest form takes about half a second and 200 MB to assess.
  options = http.Options {
    max_body: claim_form.max_bytes,
    stream_body: true,
    time_limit: 30m,
    cpu: 15s,
    memory: 512 << 20,
  }

  router.with(options, group => {
    group.write_stream("POST /facilities/:facility/claims/:event", submit)
  })
}

data NeededInterval { start: Text, baseline_wh: Int }
data BlankForm is Json { time_zone: Text, channels: Channels, intervals: List<NeededInterval> }

// Shows what the files have to cover. It saves nothing, so a claim can be sent without it.
fn open_form(caller: SignedIn<Text>, facility: Str, event: Str) -> BlankForm {
  blank_form(attempts.begin(caller, facility, event).terms)
}

fn blank_form(terms: Terms) -> BlankForm {
  spec facility_zone = local_time.zone_named(terms.facility.time_zone)
  claim result.channels == terms.facility.channels
  claim result.intervals.size == terms.event.size()
  claim every i, needed in result.intervals {
    needed.start == quarter_hours.label(terms.event.first + i, facility_zone)
      and needed.baseline_wh
        == baseline.during(terms.event, terms.facility.baseline_wh, facility_zone)[i]
  }

  local_zone = local_time.zone_named(terms.facility.time_zone)
  baselines = baseline.during(terms.event, terms.facility.baseline_wh, local_zone)
  BlankForm {
    time_zone: terms.facility.time_zone,
    channels: terms.facility.channels,
    intervals: List.filled_by(baselines.size, i => NeededInterval {
      start: quarter_hours.label(terms.event.first + i, local_zone),
      baseline_wh: baselines[i],
    }),
  }
}

// Each upload is held in memory until it's decided, and then its reply is until it's been read. A
// rejection can take nearly 50 MB, and the library doesn't limit how many of those wait.
const uploads_per_member = slots.Limit { name: "uploads", max_per_key: 4 }

// A claim gets the first of these refusals that applies:
// 1. It can't be begun (404, 403 or 409).
// 2. Its sender has too many uploads under way (429).
// 3. Its form doesn't arrive, or isn't a form at all (such as 408 or 415).
// 4. It could no longer be begun, so it gets what a fresh one would (401, 404, 403 or 409).
// 5. Its form has the wrong parts, or is too large (400 or 413).
// 6. Its facility's channels have changed (409).
// 7. Its files are faulty (422).
// 8. There's no memory to save it (507).
// 9. As it's saved, it could no longer be begun, or its facility has changed in any way (409).
fn submit(
  caller: SignedIn<Text>,
  edit out: http.Stream,
  facility: Str,
  event: Str,
  request: Request,
) {
  attempt = attempts.begin(caller, facility, event)
  slots.try_run(uploads_per_member, caller.id, () => receive_and_answer(attempt, request, edit out))
    else fail error.new(429, "You have too many uploads under way.", code: "busy")
}

fn receive_and_answer(attempt: Attempt, request: Request, edit out: http.Stream) {
  uploads = receive(attempt, request, edit out)
  submission = Submission { attempt, uploads, load: load_of(attempt.terms, uploads) }
  response = memory.in_turn(submission.load, () => decide(submission, request))
  deliver(edit out, response)
}

fn receive(attempt: Attempt, request: Request, edit out: http.Stream) -> List<Upload> {
  (content_type, channels) = (request.header("content-type"), attempt.terms.facility.channels)
  claim_form.receive(content_type, channels, () => out.next_chunk(request)) catch e {
    if e.status is 400 | 413 { attempt.check_before_refusing() }
    fail e
  }
}

// A claim whose form has arrived.
data Submission { attempt: read Attempt, uploads: [Upload], load: memory.Load }

fn load_of(terms: Terms, uploads: [Upload]) -> memory.Load {
  memory.Load {
    quarter_hours: terms.event.size(),
    channels: channel_count(terms.facility.channels),
    files: uploads.size,
    file_bytes: uploads.sum(upload => upload.content.size),
  }
}

fn decide(submission: Submission, request: Request) -> Response {
  spec terms = submission.attempt.terms
  spec expected = assessment.assess(
    submission.uploads,
    terms.event,
    terms.facility.baseline_wh,
    terms.facility.channels,
    local_time.zone_named(terms.facility.time_zone),
  )

  claim before keep(approved) {
    identical(approved.submission, submission)
      and expected is :accepted(settled)
      and approved.settled == settled
  }

  claim if succeeds and expected is :accepted(_) { keep returned _ }
  claim if succeeds and expected is :rejected(rejection) {
    identical(result, http.json(422, json.encode(rejection)))
  }

  submission.attempt.check_before_assessing()
  Terms { event, facility } = submission.attempt.terms
  verdict = request.compute(() => {
    local_zone = local_time.zone_named(facility.time_zone)
    assessment.assess(
      submission.uploads, event, facility.baseline_wh, facility.channels, local_zone,
    )
  })

  match verdict {
    :accepted(settled) => keep(Approved { submission, settled })
    :rejected(rejection) => reject(rejection, request)
  }
}

fn reject(rejection: Rejection, request: Request) -> Response {
  claim if succeeds { identical(result, http.json(422, json.encode(rejection))) }

  http.json(422, request.compute(() => json.encode(rejection)))
}

// A claim that's ready to be saved. The store's rules are proved from its claims.
type Approved { submission: Submission, settled: Settlement }
  claim @settled.channels == @submission.attempt.terms.facility.channels
  claim @settled.intervals.size == @submission.attempt.terms.event.size()
  claim every i, interval in @settled.intervals {
    interval.quarter_hour == @submission.attempt.terms.event.first + i
      and interval.readings.size == settlement.channels_to_cover(@settled.channels)
      and every reading in interval.readings {
        assessment.is_from_interval_file(reading, @submission.uploads)
      }
  }

// `stored` has a file for each upload.
fn Approved.to_claim(self, now: Moment, manager: Str, stored: [attachments.File]) -> Claim {
  spec terms = @submission.attempt.terms
  claim result.covers(terms.event) and result.is_traceable()
  claim result.settlement == @settled and result.time_zone == terms.facility.time_zone

  Submission { attempt, uploads, .. } = @submission
  Claim {
    accepted_at: now,
    submitted_by: manager,
    time_zone: attempt.terms.facility.time_zone,
    settlement: Frozen.of(@settled),
    files: List.filled_by(uploads.size, i => KeptFile {
      kind: uploads[i].kind,
      name: uploads[i].name,
      stored: stored[i],
    }),
  }
}

// Saves the files and the settlement in one change.
fn keep(approved: Approved) -> Response {
  Submission { attempt, uploads, load } = approved.submission
  memory.check_room_to_save(load)
  contents = uploads.map(upload => upload.content[..])
  summary = attachments.create_many(
    rules.caller(attempt.caller),
    attempt.facility_id,
    database.upload_folder(),
    contents,
    database,
    (state, tx, stored) => approved.insert(edit state, tx, stored),
  )

  http.json_of(201, summary)
}

fn Approved.insert(self, edit state: State, tx: Tx, stored: [attachments.File]) -> records.Summary {
  attempt = @submission.attempt
  attempt.check_before_saving(state, tx.now)
  manager = tx.members.get(tx.user_id) else panic("the caller is a member")
  accepted = @to_claim(tx.now, manager.name, stored)
  Attempt { facility_id, event_id, .. } = attempt
  state.claims.insert((facility_id, event_id), Private(facility_id, accepted))
  records.summarize(event_id, accepted)
}

// Sends a JSON response, and waits while the client reads a long one.
fn deliver(edit out: http.Stream, response: Response) {
  body = response.bytes() else panic("nothing in it is secret")
  out.send_with(http.json(response.status, ""), writer => {
    writer.set_length(body.size)
    writer.add(body)
  })
}
