// The routes that show accepted claims, to their managers and to the auditors.
import json { Json }
import server/http { SignedIn }
import server/verbs { Verbs }
import ./access
import ./claim_form { Kind }
import ./state { Claim, database, KeptFile }

pub fn add_routes(edit router: http.Router<Text>) {
  router.read("GET /facilities/:facility/claims/:event", show)
}

pub data FileSummary { file: Int, kind: Kind, name: Text, bytes: Int, sha256: Text }

pub data Summary is Json {
  event: Text,
  accepted_at: Moment,
  submitted_by: Text,
  interval_count: Int,
  reduction_wh: Int,
  files: List<FileSummary>,
}

pub fn summarize(event_id: Str, accepted: Claim) -> Summary {
  Summary {
    event: event_id,
    accepted_at: accepted.accepted_at,
    submitted_by: accepted.submitted_by,
    interval_count: accepted.settlement.intervals.size,
    reduction_wh: accepted.settlement.reduction_wh,
    files: List.filled_by(accepted.files.size, i => {
      KeptFile { kind, name, stored } = accepted.files[i]
      FileSummary { file: i + 1, kind, name, bytes: stored.blob.size, sha256: stored.sha256 }
    }),
  }
}

fn find(caller: SignedIn<Text>, facility_id: Str, event_id: Str) -> Claim {
  state = database.state()
  access.accepted_claim(state, access.viewer_for(state, caller, facility_id), event_id)
}

fn show(caller: SignedIn<Text>, facility: Str, event: Str) -> Summary {
  summarize(event, find(caller, facility, event))
}
