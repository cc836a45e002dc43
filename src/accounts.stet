// Signing up, logging in and out, and appointing auditors.
import error
import server/http { Anyone, NoLimit, Request, Response, SignedIn }
import server/members
import server/verbs { Verbs }
import ./access { Operator }
import ./state { database }

pub fn add_routes(edit router: http.Router<Text>) {
  router.write("POST /logout", log_out)
  router.write("PUT /auditors/:name", appoint_auditor)
  router.write("DELETE /auditors/:name", dismiss_auditor)

  // These hash a password, so they get a longer time limit.
  router.with(members.slow, group => {
    group.write("POST /join", join)
    group.write("POST /login", log_in)
  })
}

// server/members limits the rate of these two itself.
fn join(_: Anyone<NoLimit>, request: Request) -> Response {
  members.sign_up_by_name(request, database)
}

fn log_in(_: Anyone<NoLimit>, request: Request) -> Response {
  members.log_in_by_name(request, database)
}

fn log_out(caller: SignedIn<Text>, request: Request) -> Response {
  members.log_out(request, caller, database)
}

fn appoint_auditor(operator: Operator, request: Request, name: Str) -> Response {
  set_role(operator, request, name, access.auditor_role)
}

fn dismiss_auditor(operator: Operator, request: Request, name: Str) -> Response {
  set_role(operator, request, name, access.member_role)
}

fn set_role(operator: Operator, request: Request, name: Str, role: Int) -> Response {
  database.write(request, operator, (_, tx) => {
    member = error.found(tx.members.by_name(name))
    members.set_role(edit tx, member.id, role, members.as_staff(operator), database)
    http.empty(204)
  })
}
