// The routes for facilities. The operator keeps them, so a manager can't raise their own baseline.
import error
import json { Json }
import server/http { Created, Reply, Request, Response, SignedIn }
import server/private_rows { Private }
import server/saved_state { Tx }
import server/verbs { Verbs }
import ./access { Operator }
import ./baseline { Baseline }
import ./channels { Channels }
import ./local_time { ZoneName }
import ./paging { Page, Wanted }
import ./state { database, Facility, Name, State }

pub fn add_routes(edit router: http.Router<Text>) {
  router.write("POST /facilities", create)
  router.write("PUT /facilities/:facility", update)
  router.read("GET /facilities", list)
  router.read("GET /facilities/:facility", show)
}

// `manager` is a member's name. An update that leaves out `channels` keeps them.
data Details {
  name: Name,
  time_zone: ZoneName,
  manager: Text,
  baseline_wh: Baseline,
  channels: Channels?,
}

// A null could mean either keeping the channels or removing them, so it's refused.
Details is Json { null_is_none = false }

data CreatedFacility is Json { id: Text }

fn create(operator: Operator, request: Request, details: Details) -> Response {
  database.write(request, operator, (state, tx) => {
    id = tx.new_id()
    save(edit state, tx, id, details, old_channels: [])
    Created(CreatedFacility { id }).respond()
  })
}

fn update(operator: Operator, request: Request, facility: Str, details: Details) -> Response {
  database.write(request, operator, (state, tx) => {
    viewer = access.viewer_for(state, http.caller_of_staff(operator), facility)
    save(edit state, tx, facility, details, access.facility(state, viewer).channels)
    http.empty(204)
  })
}

fn save(edit state: State, tx: Tx, id: Str, details: Details, old_channels: Channels) {
  manager = error.check_field("manager", tx.members.by_name(details.manager), "isn't a member")
  Details { name, time_zone, baseline_wh, .. } = details
  channels = details.channels else old_channels
  state.facilities.put(id, Private(id, Facility { name, time_zone, baseline_wh, channels }))
  state.managers.put(id, manager.id)
}

data Listed is Json { id: Text, name: Text }

fn list(caller: SignedIn<Text>, request: Request, wanted: Wanted) -> Page<Listed> {
  database.read(request, state => {
    paging.of(
      if access.sees_every_facility(caller) {
        state.managers.all()
          .page(wanted.from, wanted.limit, (id, _) => some(listed(state, caller, id)))
      } else {
        managed = state.managers.all_with_key(it => it.member, caller.id)
        managed.page(wanted.from, wanted.limit, (id, _) => some(listed(state, caller, id)))
      }
    )
  })
}

fn listed(state: State, caller: SignedIn<Text>, id: Str) -> Listed {
  Listed { id, name: access.facility(state, access.viewer_for(state, caller, id)).name }
}

fn show(caller: SignedIn<Text>, facility: Str) -> Details {
  state = database.state()
  viewer = access.viewer_for(state, caller, facility)
  Facility { name, time_zone, baseline_wh, channels } = access.facility(state, viewer)
  manager_id = state.managers.get(facility) else panic("every facility has a manager")
  manager = database.members().get(manager_id) else panic("members are never removed")
  Details { name, time_zone, manager: manager.name, baseline_wh, channels }
}
