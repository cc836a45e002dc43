// A service that settles claims for the energy that facilities didn't use during demand-response
// events. NOTES.md lists the rules that must always hold, and README.md says what checks each.

import cores
import settings
import system
import server/attachments
import server/auth
import server/config
import server/http
import server/members
import server/private_rows
import server/saved_state
import server/slots
import ./access
import ./accounts
import ./claims
import ./event_claims
import ./events
import ./facilities
import ./memory
import ./records
import ./state { database }

// With the claims on `viewer_for`, these show that a facility's rows are only opened for its
// manager, an auditor or the operator, apart from indexing a new claim and checking it.
claim never uses private_rows.read_as except [access.viewer_for, state.State.rules]
claim never uses private_rows.Private.read_for_index except [state.ClaimIndexes.add_keys]

// An event's whole totals are only given out by `event_claims.totals`, whose claim says to whom.
claim never uses state.State.whole_totals except [event_claims.totals]

// An upload's verdict waits for its client in one of the member's slots. On a route that writes,
// nothing else limits how many replies can wait in memory.
claim never uses http.Stream.send except [attachments.send, http.Stream.send_with]
claim never uses http.Stream.respond except [attachments.send]

claim never uses http.Stream.write except [
  attachments.send,
  http.Stream.send_with,
  http.BodyWriter.add,
]

claim never uses http.Stream.write_shared except [attachments.send, http.Stream.send_with]
claim before http.Stream.send_with() inside slots.try_run, attachments.send { true }

// Every file is written after a check for memory, since a save that's stopped can't delete it.
claim never uses attachments.receive
claim never uses attachments.receive_only
claim never uses attachments.create

claim before attachments.create_many() inside memory.in_turn {
  memory.check_room_to_save returned _
}

fn add_routes(edit router: http.Router<Text>) {
  accounts.add_routes(edit router)
  events.add_routes(edit router)
  event_claims.add_routes(edit router)
  facilities.add_routes(edit router)
  claims.add_routes(edit router)
  records.add_routes(edit router)
  router.health("/healthz", () => true)
}

fn sign_in(request: http.SignInRequest) -> auth.SignIn<Text> {
  members.identify_caller(request, database.members())
}

// The quota is each facility's. Its files are never deleted, so it has to last.
const store_options = saved_state.Options {
  files: attachments.Options { max_bytes_per_owner: 16 << 30 },
}

fn main() {
  system.private_file_modes()  // so that this machine's other users can't read what it saves
  host = settings.host("HOST") else "127.0.0.1"
  port = settings.port("PORT") else 8080
  http_config = http.Config {
    max_body: 65_536,
    staff_role: access.operator_role,
    logged_params: ["facility", "event"],
  }

  // Check the settings first, since opening the data may upgrade it, and that can't be undone.
  http_config.validate(host)
  with saved_state.Store = database.open(store_options), slots.Slots = slots.SlotTable.new() {
    members.add_admin_from_env("OPERATOR_NAME", "OPERATOR_PASSWORD", database, access.operator_role)
    cores.each(config.core_count(port), _ => {
      http.serve(
        host,
        port,
        http_config,
        sign_in,
        http.coded_errors,
        add_routes,
        store: database.upkeep(),
      )
    })
  }
}
