// The routes that show accepted claims, to their managers and to the auditors.
import error
import json { Json }
import server/attachments
import server/http { Request, Response, SignedIn }
import server/sheets
import server/verbs { Verbs }
import ./access
import ./claim_form { Kind }
import ./paging { Page, Wanted }
import ./sheet
import ./state { Claim, database, KeptFile, State }

pub fn add_routes(edit router: http.Router<Text>) {
  router.read("GET /facilities/:facility/claims", list)
  router.read("GET /facilities/:facility/claims/:event", show)
  router.read("GET /facilities/:facility/claims/:event/settlement.csv", download_sheet)
  router.stream("GET /facilities/:facility/claims/:event/files/:file", download_file)
}

pub data FileSummary { file: Int, kind: Kind, name: Text, bytes: Int, sha256: Text }

pub data Summary is Json {
  event: Text,
  accepted_at: Moment,
  submitted_by: Text,
  interval_count: Int,
  reduction_wh: Int,
  files: List<FileSummary>,
}

pub fn summarize(event_id: Str, accepted: Claim) -> Summary {
  Summary {
    event: event_id,
    accepted_at: accepted.accepted_at,
    submitted_by: accepted.submitted_by,
    interval_count: accepted.settlement.intervals.size,
    reduction_wh: accepted.settlement.reduction_wh,
    files: List.filled_by(accepted.files.size, i => {
      KeptFile { kind, name, stored } = accepted.files[i]
      FileSummary { file: i + 1, kind, name, bytes: stored.blob.size, sha256: stored.sha256 }
    }),
  }
}

fn find(state: State, caller: SignedIn<Text>, facility_id: Str, event_id: Str) -> Claim {
  // An outsider gets the same refusal whether or not there's a claim.
  claim if not access.may_see(state, caller, facility_id) {
    fails refusal and identical(refusal, error.not_found())
  }

  access.accepted_claim(state, access.viewer_for(state, caller, facility_id), event_id)
}

fn show(caller: SignedIn<Text>, facility: Str, event: Str) -> Summary {
  summarize(event, find(database.state(), caller, facility, event))
}

fn list(caller: SignedIn<Text>, request: Request, facility: Str, wanted: Wanted) -> Page<Summary> {
  database.read(request, state => {
    viewer = access.viewer_for(state, caller, facility)
    rows = state.claims.all().under(facility).reversed()
    paging.of(rows.page(wanted.from, wanted.limit, ((_, event_id), _) => {
      some(summarize(event_id, access.accepted_claim(state, viewer, event_id)))
    }))
  })
}

fn download_sheet(caller: SignedIn<Text>, request: Request, facility: Str, event: Str) -> Response {
  accepted = find(database.state(), caller, facility, event)

  // With 12 channels and long file names, writing it can take most of a request's usual CPU time.
  sheets.download("settlement-{event}.csv", request.compute(() => sheet.of(accepted)))
}

type FileNumber = Int where it >= 1

fn download_file(
  caller: SignedIn<Text>,
  edit out: http.Stream,
  facility: Str,
  event: Str,
  file: FileNumber,
  request: Request,
) {
  accepted = find(database.state(), caller, facility, event)
  kept = error.found(accepted.files.get(file - 1))
  attachments.send(request, database.upload_folder(), kept.stored, "text/csv", kept.name, edit out)
}
