// What the server saves, and the rules that it follows. Rows are held in memory, and each change is
// synced to a log on disk before the reply is sent.
part clashes
part occupancy
part rules

import unicode
import server/members
import server/private_rows { Private }
import server/saved_state
import server/store
import ../share/plan { Period, Stop }
import ../share/sizes { Dimensions }
import ./apron { Apron, Stand }
import ./booking { Booking, BookingIndexes, Event }
import ./entry { Entry, EntryIndexes }
import ./roles { Role }
import ./serving

// A form shows the message that follows each `where`.
pub type UserName = Text
  where not it.is_blank() and it.char_count() <= 100, "Enter a name of up to 100 characters."

pub type AgencyName = Text
  where not it.is_blank() and it.char_count() <= 60, "Enter a name of up to 60 characters."

pub data Agency { name: AgencyName }

pub data AgencyIndexes { name: store.Index<Text> }

pub AgencyIndexes is store.Indexes<Text, Agency> {
  fn add_keys(edit self, _id: Text, agency: Agency) {
    @name.add_unique(unicode.name_key(agency.name))
  }
}

pub data StandIndexes { name: store.Index<Text> }

pub StandIndexes is store.Indexes<Text, Stand> {
  fn add_keys(edit self, _id: Text, stand: Stand) {
    @name.add_unique(unicode.name_key(stand.details.name))
  }
}

pub type State {
  // By user id. Show these to others, and not email addresses.
  pub names: store.Table<Text, UserName> = store.Table(),
  pub agencies: store.Table<Text, Agency, store.InMemory, AgencyIndexes> = store.Table(),  // by id
  pub agents: store.Table<Text, Text> = store.Table(),  // each agent's agency, by user id
  pub stands: store.Table<Text, Stand, store.InMemory, StandIndexes> = store.Table(),  // by id
  // by id
  pub bookings: store.Table<Text, Booking, store.InMemory, BookingIndexes> = store.Table(),

  // By booking id, and then in order.
  pub history: store.Table<(Text, Text), Private<Event>> = store.Table(),

  // The waiting list, by id, which puts the oldest first. Entries stay here once they've ended.
  pub entries: store.Table<Text, Entry, store.InMemory, EntryIndexes> = store.Table(),
}

pub State is store.Tables

pub const database = saved_state.Database<State>.new()

// Users sign in with an email address that they've shown is theirs. Their session is in a cookie.
pub const store_options: saved_state.Options = saved_state.Options {
  members: members.Options {
    token_transport: :cookie,
    names: :confirmed_emails,
    // So that an admin who leaves can be removed by another.
    top_role: Role.admin.rank(),
  },
}

pub State is saved_state.Stored {
  keeps_members = true
  keeps_jobs = true
  staff_role = Role.coordinator.rank()  // The lowest rank for an export that takes `Staff`.

  fn add_to_change(before: State, edit after: State, edit tx: saved_state.Tx) {
    serving.keep_up(before, edit after, edit tx)
  }

  // This runs after every change, whichever mutation, job or sign-up made it. If a rule is broken,
  // nothing is saved. Each is a function in rules.stet.
  fn rules(before: State, after: State, edit tx: saved_state.Tx) {
    // A new table won't compile until it's listed here, so think about its rules then.
    State { names: _, agencies: _, agents: _, stands: _, bookings: _, history: _, entries: _ } =
      after

    only_own_name_is_set(before, after, edit tx)
    only_coordinator_changes_airport(before, after, edit tx)

    only_own_bookings_change(before, after, edit tx)
    bookings_stay_in_book(before, after, edit tx)
    ended_bookings_never_change(before, after, edit tx)
    nothing_is_booked_in_past(before, after, edit tx)
    history_never_changes(before, after, edit tx)

    // Between them, these two keep every aircraft on a stand that it fits.
    stands_suit = stands_suit_aircraft(before, after, edit tx)
    nobody_displaced = stands_displace_nobody(before, after, edit tx)
    proved require if stands_suit and nobody_displaced and before.all_fit(tx.now) {
      after.all_fit(tx.now)
    }

    pairs_are_needed(before, after, edit tx)
    short_stops_are_shortest(before, after, edit tx)

    only_own_entries_change(before, after, edit tx)
    entries_keep_their_terms(before, after, edit tx)

    // No entry is left waiting while it could be served.
    proof serving.less_room_serves_nobody(before, after, tx.now)
    proved require if serving.is_settled(before, tx.now) { serving.is_settled(after, tx.now) }
  }

  // A release also tests this on the rows that it starts with.
  fn invariants(before: State, after: State, edit checks: saved_state.Checks) {
    // A release starts from an empty State, so every booking that it finds counts as new. Testing
    // those one at a time would read the whole book for each.
    is_start = before.bookings.size() == 0
    no_clashes = is_start
      or after.bookings.all_changes(
        before.bookings,
        (id, was, row) => after.adds_no_clash(id, was, row),
      )
    kept_apart = checks.keeps_rule("two aircraft never have the same stand at once", no_clashes)
    proved require kept_apart

    starts_apart = not is_start or after.has_no_clashes()
    checks.guard_rule("no two saved bookings have the same stand at once", starts_apart)
    prove if is_start and starts_apart { after.is_valid() }
    proved require if before.is_valid() and checks.have_passed() { after.is_valid() }
  }
}

pub type Names = store.Table<Text, UserName>
pub type Agencies = store.Table<Text, Agency, store.InMemory, AgencyIndexes>

pub fn agency_name(agencies: Agencies, booking: Booking) -> Text {
  agencies.get(booking.agency_id())?.name else panic("agencies are never removed")
}

// A booking's history, oldest first, with each line's key.
pub fn State.history_of(self, booking_id: Str) -> List<((Text, Text), Private<Event>)> {
  claim every (key, event) in result {
    identical(@history.row(key), some(event)) and key.0 == booking_id
  }

  claim every key: (Text, Text) {
    if key.0 == booking_id and @history.row(key) is some(event) { result.has((key, event)) }
  }

  claim result.strictly_sorted((one, other) => one.0.1 < other.0.1)

  @history.all().under(booking_id).to_list()
}

// The entries that are waiting, with their ids, oldest first.
pub fn State.waiting_at(self, now: Moment) -> List<(Text, Entry)> {
  claim every (id, entry) in result {
    identical(@entries.row(id), some(entry)) and entry.is_waiting(now)
  }

  claim every id: Text {
    if @entries.row(id) is some(entry) and entry.is_waiting(now) { result.has((id, entry)) }
  }

  claim every j in 0..result.size {
    every i in 0..j { result[i].0 <= result[j].0 }
  }

  var rows = @entries.all_by(it => it.lapse).after(now).to_list()
  prove every (id, entry) in rows {
    identical(@entries.row(id), some(entry)) and entry.is_waiting(now)
  }

  prove every id: Text {
    if @entries.row(id) is some(entry) and entry.is_waiting(now) { rows.has((id, entry)) }
  }

  rows.sort_by(row => row.0[..])
  rows
}

// A booking's entries, with their ids, oldest first.
pub fn State.entries_of(self, booking_id: Str) -> List<(Text, Entry)> {
  claim every (id, entry) in result {
    identical(@entries.row(id), some(entry)) and entry.booking_id == booking_id
  }

  claim every id: Text {
    if @entries.row(id) is some(entry) and entry.booking_id == booking_id {
      result.has((id, entry))
    }
  }

  claim result.strictly_sorted((one, other) => one.0 < other.0)

  @entries.all_with_key(it => it.booking, booking_id).to_list()
}
