// The stored data, and the rules that it follows. Rows are kept in memory, and each change is
// synced to a log on disk before its response is sent.
import server/saved_state { Tx }
import server/store
import ./access
import ./local_time { ZoneName }
import ./quarter_hours { Span }

pub type Name = Text where 1 <= it.size <= 200

// `time_zone` is only for reading and showing the event's start and end.
pub data Event { name: Name, time_zone: ZoneName, span: Span }

pub type State { pub events: store.Table<Text, Event> = store.Table() }
pub State is store.Tables

pub const database = saved_state.Database<State>.new()

pub State is saved_state.Stored {
  keeps_members = true

  // This runs after every change, whichever route made it. If a rule is broken, nothing is saved.
  fn rules(before: State, after: State, edit tx: Tx) {
    State { events } = after  // A new table won't compile until it's listed here.

    by_operator = tx.role >= access.operator_role
    events_by_operator = events.all_changes(before.events, (_, _, _) => by_operator)
    tx.guard_rule("only the operator changes the events", events_by_operator)
  }
}
