// What the server saves, and the rules that it follows. Rows are held in memory, and each change is
// synced to a log on disk before the reply is sent.
part clashes
part occupancy

import unicode
import server/members
import server/private_rows { Private }
import server/saved_state
import server/store
import ../share/plan { Period, Stop }
import ../share/sizes { Dimensions }
import ./apron { Apron, Stand }
import ./booking { Booking, BookingIndexes, Event }
import ./entry { Entry, EntryIndexes }
import ./roles { Role }
import ./serving

// A form shows the message that follows each `where`.
pub type UserName = Text
  where not it.is_blank() and it.char_count() <= 100, "Enter a name of up to 100 characters."

pub type AgencyName = Text
  where not it.is_blank() and it.char_count() <= 60, "Enter a name of up to 60 characters."

pub data Agency { name: AgencyName }

pub data AgencyIndexes { name: store.Index<Text> }

pub AgencyIndexes is store.Indexes<Text, Agency> {
  fn add_keys(edit self, _id: Text, agency: Agency) {
    @name.add_unique(unicode.name_key(agency.name))
  }
}

pub data StandIndexes { name: store.Index<Text> }

pub StandIndexes is store.Indexes<Text, Stand> {
  fn add_keys(edit self, _id: Text, stand: Stand) {
    @name.add_unique(unicode.name_key(stand.details.name))
  }
}

pub type State {
  // By user id. Show these to others, and not email addresses.
  pub names: store.Table<Text, UserName> = store.Table(),
  pub agencies: store.Table<Text, Agency, store.InMemory, AgencyIndexes> = store.Table(),  // by id
  pub agents: store.Table<Text, Text> = store.Table(),  // each agent's agency, by user id
  pub stands: store.Table<Text, Stand, store.InMemory, StandIndexes> = store.Table(),  // by id
  // by id
  pub bookings: store.Table<Text, Booking, store.InMemory, BookingIndexes> = store.Table(),

  // By booking id, and then in order.
  pub history: store.Table<(Text, Text), Private<Event>> = store.Table(),

  // The waiting list, by id, which puts the oldest first. Entries stay here once they've ended.
  pub entries: store.Table<Text, Entry, store.InMemory, EntryIndexes> = store.Table(),
}

pub State is store.Tables

pub const database = saved_state.Database<State>.new()

// Users sign in with an email address that they've shown is theirs. Their session is in a cookie.
pub const store_options: saved_state.Options = saved_state.Options {
  members: members.Options {
    token_transport: :cookie,
    names: :confirmed_emails,
    // So that an admin who leaves can be removed by another.
    top_role: Role.admin.rank(),
  },
}

pub State is saved_state.Stored {
  keeps_members = true
  keeps_jobs = true
  staff_role = Role.coordinator.rank()  // The lowest rank for an export that takes `Staff`.

  fn add_to_change(before: State, edit after: State, edit tx: saved_state.Tx) {
    serving.keep_up(before, edit after, edit tx)
  }

  // This runs after every change, whichever mutation, job or sign-up made it. If a rule is broken,
  // nothing is saved.
  fn rules(before: State, after: State, edit tx: saved_state.Tx) {
    State { names, agencies, agents, stands, bookings, history, entries } = after
    is_coordinator = tx.role >= Role.coordinator.rank()

    only_own_name = names.all_changes(before.names, (member_id, _, _) => member_id == tx.user_id)
    tx.guard_rule("only a coordinator can set someone else's name", only_own_name or is_coordinator)

    same_airport = stands.all_changes(before.stands, (_, _, _) => false)
      and agencies.all_changes(before.agencies, (_, _, _) => false)
      and agents.all_changes(before.agents, (_, _, _) => false)
    kept_airport = tx.keeps_rule(
      "only a coordinator can change the stands, agencies and agents",
      same_airport or is_coordinator,
    )
    proved require kept_airport

    only_own_bookings = bookings.all_changes(before.bookings, (id, _, booking) => {
      is_coordinator
        or before.agents.get(tx.user_id) == booking?.flight.owner
        or (booking is some(given) and before.was_asked_for(id, given, tx.now))
    })

    kept_own_bookings = tx.keeps_rule(
      "only its agency or a coordinator can change a booking, except as its entry asked",
      only_own_bookings,
    )
    proved require kept_own_bookings

    stays_in_book = bookings.all_changes(before.bookings, (_, was, now) => {
      was is none or now?.flight.owner == was?.flight.owner
    })

    kept_book =
      tx.keeps_rule("a booking is never erased, or given to another agency", stays_in_book)
    proved require kept_book

    stays_closed = bookings.all_old_rows(
      before.bookings,
      was => not was.is_canceled and was.departure() > tx.now,
    )
    kept_closed = tx.keeps_rule("a booking that's canceled or over never changes", stays_closed)
    proved require kept_closed

    times_are_ahead = bookings.all_changes(before.bookings, (_, was, now) => {
      stay = now?.plan.stay() else return true
      stay.end > tx.now and (stay.start >= tx.now or stay.start == was?.plan.stay().start)
    })

    kept_ahead = tx.keeps_rule("nothing is booked in the past", times_are_ahead)
    proved require kept_ahead

    stands_suit = bookings.all_changes(before.bookings, (_, was, now) => {
      booking = now else return true
      booking.is_canceled
        or (after.suits(booking.plan.first(), booking, was, tx.now)
          and after.suits(booking.plan.last(), booking, was, tx.now))
    })

    kept_stands_suit = tx.keeps_rule("an aircraft gets only a stand that suits it", stands_suit)
    proved require kept_stands_suit

    pairs_are_needed = bookings.all_changes(before.bookings, (id, was, now) => {
      booking = now else return true
      is_callers = is_coordinator or before.agents.get(tx.user_id) == booking.flight.owner

      // Serving the list may open a full stay just after the caller has accepted their pair.
      not is_new_pair(was, booking, tx.now)
        or not after.has_full_stay_for(id, booking)
        or (is_callers and not before.has_full_stay_for(id, booking))
    })

    kept_pairs_needed =
      tx.keeps_rule("a pair is only given if no stand is free throughout", pairs_are_needed)
    proved require kept_pairs_needed

    stops_are_short = bookings.all_changes(before.bookings, (_, was, now) => {
      booking = now else return true
      not is_new_pair(was, booking, tx.now)
        or (after.is_shortest(booking.plan.first()) and after.is_shortest(booking.plan.last()))
    })

    kept_stops_short =
      tx.keeps_rule("a short stop lasts just its stand's shortest stop", stops_are_short)
    proved require kept_stops_short

    nobody_displaced = stands.all_changes(before.stands, (id, was, now) => {
      was is none or (now is some(stand) and after.displaced_by(id, stand, tx.now).is_empty())
    })

    kept_places =
      tx.keeps_rule("a stand never changes under an aircraft that's booked on it", nobody_displaced)
    proved require kept_places

    // Between them, the rules for bookings and for stands keep every aircraft on one that it fits.
    proved require if stands_suit and nobody_displaced and before.all_fit(tx.now) {
      after.all_fit(tx.now)
    }

    kept_history = tx.keeps_rule(
      "the history is never changed",
      history.all_old_rows(before.history, _ => false),
    )
    proved require kept_history

    only_own_entries = entries.all_changes(before.entries, (_, was, entry) => {
      is_coordinator
        or before.agents.get(tx.user_id) == entry?.flight.owner
        or (was is some(earlier) and entry is some(later) and after.has_served(earlier, later))
    })

    kept_own_entries = tx.keeps_rule(
      "only its agency or a coordinator can make or end an entry, except by serving it",
      only_own_entries,
    )
    proved require kept_own_entries

    terms_are_fixed = entries.all_changes(before.entries, (_, was, now) => {
      earlier = was else return true
      earlier.is_waiting(tx.now) and now is some(entry) and entry.follows(earlier)
    })

    kept_terms = tx.keeps_rule("an entry is never edited, erased or revived", terms_are_fixed)
    proved require kept_terms

    // No entry is left waiting while it could be served.
    proof serving.less_room_serves_nobody(before, after, tx.now)
    proved require if serving.is_settled(before, tx.now) { serving.is_settled(after, tx.now) }
  }

  // A release also tests this on the rows that it starts with.
  fn invariants(before: State, after: State, edit checks: saved_state.Checks) {
    // A release starts from an empty State, so every booking that it finds counts as new. Testing
    // those one at a time would read the whole book for each.
    is_start = before.bookings.size() == 0
    no_clashes = is_start
      or after.bookings.all_changes(
        before.bookings,
        (id, was, now) => after.adds_no_clash(id, was, now),
      )
    kept_apart = checks.keeps_rule("two aircraft never have the same stand at once", no_clashes)
    proved require kept_apart

    starts_apart = not is_start or after.has_no_clashes()
    checks.guard_rule("no two saved bookings have the same stand at once", starts_apart)
    prove if is_start and starts_apart { after.is_valid() }
    proved require if before.is_valid() and checks.have_passed() { after.is_valid() }
  }
}

pub type Names = store.Table<Text, UserName>
pub type Agencies = store.Table<Text, Agency, store.InMemory, AgencyIndexes>

pub fn agency_name(agencies: Agencies, booking: Booking) -> Text {
  agencies.get(booking.agency_id())?.name else panic("agencies are never removed")
}

// A booking's history, oldest first, with each line's key.
pub fn State.history_of(self, booking_id: Str) -> List<((Text, Text), Private<Event>)> {
  claim every (key, event) in result {
    identical(@history.row(key), some(event)) and key.0 == booking_id
  }

  claim every key: (Text, Text) {
    if key.0 == booking_id and @history.row(key) is some(event) { result.has((key, event)) }
  }

  claim result.strictly_sorted((one, other) => one.0.1 < other.0.1)

  @history.all().under(booking_id).to_list()
}

// The entries that are waiting, with their ids, oldest first.
pub fn State.waiting_at(self, now: Moment) -> List<(Text, Entry)> {
  claim every (id, entry) in result {
    identical(@entries.row(id), some(entry)) and entry.is_waiting(now)
  }

  claim every id: Text {
    if @entries.row(id) is some(entry) and entry.is_waiting(now) { result.has((id, entry)) }
  }

  claim every j in 0..result.size {
    every i in 0..j { result[i].0 <= result[j].0 }
  }

  var rows = @entries.all_by(it => it.lapse).after(now).to_list()
  prove every (id, entry) in rows {
    identical(@entries.row(id), some(entry)) and entry.is_waiting(now)
  }

  prove every id: Text {
    if @entries.row(id) is some(entry) and entry.is_waiting(now) { rows.has((id, entry)) }
  }

  rows.sort_by(row => row.0[..])
  rows
}

// A booking's entries, with their ids, oldest first.
pub fn State.entries_of(self, booking_id: Str) -> List<(Text, Entry)> {
  claim every (id, entry) in result {
    identical(@entries.row(id), some(entry)) and entry.booking_id == booking_id
  }

  claim every id: Text {
    if @entries.row(id) is some(entry) and entry.booking_id == booking_id {
      result.has((id, entry))
    }
  }

  claim result.strictly_sorted((one, other) => one.0 < other.0)

  @entries.all_with_key(it => it.booking, booking_id).to_list()
}

// Whether an entry is waiting for the booking `id` to become this.
fn State.was_asked_for(self, id: Str, booking: Booking, now: Moment) -> Bool {
  @entries_of(id).any(((_, entry)) => entry.is_waiting(now) and entry.asks_for(booking))
}

// Whether the entry has changed because it got its full stay, or a pair to be going on with.
pub fn State.has_served(self, earlier: Entry, later: Entry) -> Bool {
  @bookings.has(earlier.booking_id)
    and (later.ending?.outcome == :served
      or (later.ending is none and later == earlier.given_pair()))
}

// A stop that the booking already had was tested when it was booked. So it only has to hold a new
// size, and not even that once it's over.
pub fn State.suits(self, stop: Stop, booking: Booking, was: Booking?, now: Moment) -> Bool {
  stand = @stands.get(stop.stand_id)
  if was is some(earlier) and earlier.holds(stop) {
    earlier.size == booking.size
      or stop.period.end <= now
      or (stand is some(listed) and booking.size.fits_in(listed.details.largest))
  } else {
    stand?.accepts(booking.size, stop.period) == true
  }
}

// Every stop that isn't over is on a stand that's large enough for the size that its booking has.
spec fn State.all_fit(self, now: Moment) -> Bool {
  every id: Text {
    if @bookings.row(id) is some(booking) and not booking.is_canceled {
      every stop in [booking.plan.first(), booking.plan.last()] {
        if stop.period.end > now {
          @stands.row(stop.stand_id) is some(stand)
            and booking.size.wingspan <= stand.details.largest.wingspan
            and booking.size.length <= stand.details.largest.length
        }
      }
    }
  }
}

// Whether a change gives this booking two short stops afresh. It doesn't if the same aircraft keeps
// their times, as in a move, or if the booking keeps its drop-off once that has begun.
pub fn is_new_pair(was: Booking?, booking: Booking, now: Moment) -> Bool {
  if booking.plan is :full_stay(_) { return false }
  earlier = was else return true
  drop_off = booking.plan.first()
  has_landed = drop_off == earlier.plan.first() and now >= drop_off.period.start
  not has_landed and (earlier.size != booking.size or not booking.plan.has_times_of(earlier.plan))
}

fn State.has_full_stay_for(self, id: Str, booking: Booking) -> Bool {
  claim result == @has_room_throughout(booking.size, booking.plan.stay(), id)

  period = booking.plan.stay()
  room = @apron(period.start, id)
  room.stands.any((stand_id, _) => room.is_open(booking.size, Stop { stand_id, period }))
}

pub fn State.is_shortest(self, stop: Stop) -> Bool {
  @stands.get(stop.stand_id) is some(stand)
    and stop.period.length() == 1m * stand.details.shortest_stop
}
