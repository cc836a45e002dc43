// The stored data, and the rules that it follows. Rows are kept in memory, and each change is
// synced to a log on disk before its response is sent.
import server/attachments
import server/private_rows { Private }
import server/saved_state { Tx }
import server/store
import ./access
import ./baseline { Baseline }
import ./channels { channel_count, Channels }
import ./claim_form { FileName, Kind }
import ./local_time { ZoneName }
import ./quarter_hours { QuarterHour, Span }
import ./settlement { Settlement }

pub type Name = Text where 1 <= it.size <= 200

// `time_zone` is only for reading and showing the event's start and end.
pub data Event { name: Name, time_zone: ZoneName, span: Span }

// Its meter files, its log and its baseline all go by the clocks of `time_zone`.
pub data Facility {
  name: Name,
  time_zone: ZoneName,
  baseline_wh: Baseline,
  channels: Channels = [],
}

pub data ManagerIndexes { member: store.Index<Text> }

pub ManagerIndexes is store.Indexes<Text, Text> {
  fn add_keys(edit self, _facility_id: Text, member_id: Text) { @member.add(member_id) }
}

pub data KeptFile { kind: Kind, name: FileName, stored: attachments.File }

// An accepted claim. Its sheet is written from this alone, so a later change to the facility can't
// alter that. `submitted_by` is the manager's name.
pub data Claim {
  accepted_at: Moment,
  submitted_by: Text,
  time_zone: ZoneName,
  settlement: Frozen<Settlement>,  // so that looking up a claim doesn't copy its readings
  files: List<KeptFile>,
}

// Whether it has each of the event's quarter-hours once, in order, and no others.
pub fn Claim.covers(self, event: Span) -> Bool {
  @settlement.intervals.size == event.size()
    and every i, interval in @settlement.intervals { interval.quarter_hour == event.first + i }
}

// Whether each channel has a reading throughout, which points to one of the claim's interval files.
pub fn Claim.is_traceable(self) -> Bool {
  @settlement.intervals.all(interval => {
    interval.readings.size == channel_count(@settlement.channels)
      and interval.readings.all(reading => {
        1 <= reading.file <= @files.size and @files[reading.file - 1].kind is :intervals
      })
  })
}

// The ids of a claim's facility and its event.
pub type ClaimKey = (Text, Text)

// An index's total stops at 2^56, which 25 of the largest claims would pass. So an event's
// reduction is kept as two totals, of whole blocks and of what's left over.
const block_wh = 1 << 26

pub data ClaimIndexes {
  event: store.Index<Text>,
  credited: store.Index<(Text, QuarterHour)>,
  whole_blocks: store.Index<Text>,
  spare_wh: store.Index<Text>,
}

pub ClaimIndexes is store.Indexes<ClaimKey, Private<Claim>> {
  fn add_keys(edit self, key: ClaimKey, stored: Private<Claim>) {
    claim @event.has(key.1)

    @event.add(key.1)

    reduction_wh = stored.read_for_index(@whole_blocks).settlement.reduction_wh
    @whole_blocks.add_amount(key.1, reduction_wh / block_wh)
    @spare_wh.add_amount(key.1, reduction_wh % block_wh)

    // These are unique, so the store won't credit a facility twice even if two events overlap.
    for interval in stored.read_for_index(@credited).settlement.intervals {
      @credited.add_unique((key.0, interval.quarter_hour))
    }
  }
}

// A `Private` row's owner is its facility's id, and only access.stet can look inside one.
pub type State {
  pub events: store.Table<Text, Event> = store.Table(),
  pub facilities: store.Table<Text, Private<Facility>> = store.Table(),

  // The id of the member who manages each facility.
  pub managers: store.Table<Text, Text, store.InMemory, ManagerIndexes> = store.Table(),

  pub claims: store.Table<ClaimKey, Private<Claim>, store.InMemory, ClaimIndexes> = store.Table(),
}

pub State is store.Tables

pub const database = saved_state.Database<State>.new()

pub fn State.has_claims_for(self, event_id: Str) -> Bool {
  // The rule that a claim's event stays as it was relies on this.
  claim every key: ClaimKey {
    if key.1 == event_id and @claims.row(key) is not none { result }
  }

  @claims.count_by(it => it.event, event_id) > 0
}

// A few thousand of the largest claims come to more than an Int holds.
pub data Totals { claim_count: Int = 0, reduction_wh: i128 = 0 }

// These count every facility's claim, so they aren't for every member to see.
pub fn State.whole_totals(self, event_id: Str) -> Totals {
  blocks = i128(@claims.sum_by(it => it.whole_blocks, event_id))
  Totals {
    claim_count: @claims.count_by(it => it.event, event_id),
    reduction_wh: blocks * block_wh + @claims.sum_by(it => it.spare_wh, event_id),
  }
}

pub fn State.is_credited_during(self, facility_id: Str, event: Span) -> Bool {
  credits = @claims.all_by(it => it.credited)
  credits.from((facility_id, event.first)).before((facility_id, event.end)).limit(1).count() > 0
}

pub State is saved_state.Stored {
  keeps_members = true
  keeps_files = true

  // This runs after every change, whichever route made it. If a rule is broken, nothing is saved.
  fn rules(before: State, after: State, edit tx: Tx) {
    // A new table won't compile until it's listed here.
    State { events, facilities, managers, claims } = after

    by_operator = tx.role >= access.operator_role
    events_by_operator = events.all_changes(before.events, (_, _, _) => by_operator)
    tx.guard_rule("only the operator changes the events", events_by_operator)

    facilities_by_operator = facilities.all_changes(before.facilities, (_, _, _) => by_operator)
      and managers.all_changes(before.managers, (_, _, _) => by_operator)
    tx.guard_rule("only the operator changes a facility or its manager", facilities_by_operator)

    claims_are_final = claims.all_old_rows(before.claims, _ => false)
    kept_final = tx.keeps_rule("an accepted claim is never changed or removed", claims_are_final)
    proved require kept_final

    claims_by_manager = claims.all_changes(before.claims, ((facility_id, _), _, stored) => {
      managers.get(facility_id) == tx.user_id and stored?.owner == facility_id
    })

    tx.guard_rule("only its manager claims for a facility", claims_by_manager)

    events_are_fixed = events.all_changes(before.events, (id, old_event, _) => {
      old_event is none or not after.has_claims_for(id)
    })

    events_exist = claims.all_changes(before.claims, ((_, event_id), _, _) => events.has(event_id))
    kept_event = tx.keeps_rule("a claim's event stays as it was", events_are_fixed and events_exist)
    proved require kept_event

    // The index of credited quarter-hours and the sheet both rely on these two.
    claims_cover_events = claims.all_changes(before.claims, ((_, event_id), _, stored) => {
      row = stored else return true
      accepted = row.read(private_rows.read_as(row.owner)) else return false
      events.get(event_id) is some(event) and accepted.covers(event.span)
    })

    kept_covering = tx.keeps_rule("a claim has just its event's quarter-hours", claims_cover_events)
    proved require kept_covering

    readings_have_files = claims.all_changes(before.claims, (_, _, stored) => {
      row = stored else return true
      accepted = row.read(private_rows.read_as(row.owner)) else return false
      accepted.is_traceable()
    })

    kept_files = tx.keeps_rule("a reading is from its claim's interval file", readings_have_files)
    proved require kept_files

    claims_have_channels = claims.all_changes(before.claims, ((facility_id, _), _, stored) => {
      row = stored else return true
      reader = private_rows.read_as(row.owner)
      accepted = row.read(reader) else return false
      facility = facilities.get(facility_id) else return false
      facility.read(reader)?.channels == accepted.settlement.channels
    })

    kept_channels = tx.keeps_rule("a new claim has its facility's channels", claims_have_channels)
    proved require kept_channels
  }
}
