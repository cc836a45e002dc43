// The stored data, and the rules that it follows. Rows are kept in memory, and each change is
// synced to a log on disk before its response is sent.
import server/private_rows { Private }
import server/saved_state { Tx }
import server/store
import ./access
import ./baseline { Baseline }
import ./local_time { ZoneName }
import ./quarter_hours { Span }

pub type Name = Text where 1 <= it.size <= 200

// `time_zone` is only for reading and showing the event's start and end.
pub data Event { name: Name, time_zone: ZoneName, span: Span }

// Its meter files, its log and its baseline all go by the clocks of `time_zone`.
pub data Facility { name: Name, time_zone: ZoneName, baseline_wh: Baseline }

pub data ManagerIndexes { member: store.Index<Text> }

pub ManagerIndexes is store.Indexes<Text, Text> {
  fn add_keys(edit self, _facility_id: Text, member_id: Text) { @member.add(member_id) }
}

// A `Private` row's owner is its facility's id, and only access.stet can look inside one.
pub type State {
  pub events: store.Table<Text, Event> = store.Table(),
  pub facilities: store.Table<Text, Private<Facility>> = store.Table(),

  // The id of the member who manages each facility.
  pub managers: store.Table<Text, Text, store.InMemory, ManagerIndexes> = store.Table(),
}

pub State is store.Tables

pub const database = saved_state.Database<State>.new()

pub State is saved_state.Stored {
  keeps_members = true

  // This runs after every change, whichever route made it. If a rule is broken, nothing is saved.
  fn rules(before: State, after: State, edit tx: Tx) {
    // A new table won't compile until it's listed here.
    State { events, facilities, managers } = after

    by_operator = tx.role >= access.operator_role
    events_by_operator = events.all_changes(before.events, (_, _, _) => by_operator)
    tx.guard_rule("only the operator changes the events", events_by_operator)

    facilities_by_operator = facilities.all_changes(before.facilities, (_, _, _) => by_operator)
      and managers.all_changes(before.managers, (_, _, _) => by_operator)
    tx.guard_rule("only the operator changes a facility or its manager", facilities_by_operator)
  }
}
