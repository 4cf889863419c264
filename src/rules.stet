// The rules that every change has to pass, which `State.rules` lists. Each is checked before the
// change is saved, and `proved require` also has it proved of every change that the server can
// make.
//
// `all_changes` gives each changed row as it `was` and as it is afterward. Either is none if the
// row wasn't there.
part of state

fn is_by_coordinator(tx: saved_state.Tx) -> Bool { tx.role >= Role.coordinator.rank() }

// Whether the caller is a coordinator, or works for this agency.
fn State.caller_acts_for(self, tx: saved_state.Tx, agency_id: Str?) -> Bool {
  is_by_coordinator(tx) or @agents.get(tx.user_id) == agency_id
}

// ## People and the airport

fn only_own_name_is_set(before: State, after: State, edit tx: saved_state.Tx) {
  holds = after.names.all_changes(before.names, (member_id, _, _) => member_id == tx.user_id)
  tx.guard_rule("only a coordinator can set someone else's name", holds or is_by_coordinator(tx))
}

fn only_coordinator_changes_airport(before: State, after: State, edit tx: saved_state.Tx) {
  is_same = after.stands.all_changes(before.stands, (_, _, _) => false)
    and after.agencies.all_changes(before.agencies, (_, _, _) => false)
    and after.agents.all_changes(before.agents, (_, _, _) => false)
  kept = tx.keeps_rule(
    "only a coordinator can change the stands, agencies and agents",
    is_same or is_by_coordinator(tx),
  )
  proved require kept
}

// ## Bookings

fn only_own_bookings_change(before: State, after: State, edit tx: saved_state.Tx) {
  holds = after.bookings.all_changes(before.bookings, (id, _, booking) => {
    before.caller_acts_for(tx, booking?.flight.owner)
      or (booking is some(given) and before.was_asked_for(id, given, tx.now))
  })

  kept = tx.keeps_rule(
    "only its agency or a coordinator can change a booking, except as its entry asked",
    holds,
  )
  proved require kept
}

// Whether an entry is waiting for the booking `id` to become this.
fn State.was_asked_for(self, id: Str, booking: Booking, now: Moment) -> Bool {
  @entries_of(id).any(((_, entry)) => entry.is_waiting(now) and entry.asks_for(booking))
}

fn bookings_stay_in_book(before: State, after: State, edit tx: saved_state.Tx) {
  holds = after.bookings.all_changes(before.bookings, (_, was, booking) => {
    was is none or booking?.flight.owner == was?.flight.owner
  })

  kept = tx.keeps_rule("a booking is never erased, or given to another agency", holds)
  proved require kept
}

fn ended_bookings_never_change(before: State, after: State, edit tx: saved_state.Tx) {
  holds = after.bookings.all_old_rows(
    before.bookings,
    was => not was.is_canceled and was.departure() > tx.now,
  )
  kept = tx.keeps_rule("a booking that's canceled or over never changes", holds)
  proved require kept
}

fn nothing_is_booked_in_past(before: State, after: State, edit tx: saved_state.Tx) {
  holds = after.bookings.all_changes(before.bookings, (_, was, booking) => {
    stay = booking?.plan.stay() else return true
    stay.end > tx.now and (stay.start >= tx.now or stay.start == was?.plan.stay().start)
  })

  kept = tx.keeps_rule("nothing is booked in the past", holds)
  proved require kept
}

fn history_never_changes(before: State, after: State, edit tx: saved_state.Tx) {
  holds = after.history.all_old_rows(before.history, _ => false)
  kept = tx.keeps_rule("the history is never changed", holds)
  proved require kept
}

// ## Aircraft and their stands
// These two rules return whether they hold, since `all_fit` is proved from them.

fn stands_suit_aircraft(before: State, after: State, edit tx: saved_state.Tx) -> Bool {
  holds = after.bookings.all_changes(before.bookings, (_, was, row) => {
    booking = row else return true
    booking.is_canceled
      or (after.suits(booking.plan.first(), booking, was, tx.now)
        and after.suits(booking.plan.last(), booking, was, tx.now))
  })

  kept = tx.keeps_rule("an aircraft gets only a stand that suits it", holds)
  proved require kept
  holds
}

// A stop that the booking already had was tested when it was booked. So it only has to hold a new
// size, and not even that once it's over.
pub fn State.suits(self, stop: Stop, booking: Booking, was: Booking?, now: Moment) -> Bool {
  stand = @stands.get(stop.stand_id)
  if was is some(earlier) and earlier.holds(stop) {
    earlier.size == booking.size
      or stop.period.end <= now
      or (stand is some(listed) and booking.size.fits_in(listed.details.largest))
  } else {
    stand?.accepts(booking.size, stop.period) == true
  }
}

fn stands_displace_nobody(before: State, after: State, edit tx: saved_state.Tx) -> Bool {
  holds = after.stands.all_changes(before.stands, (id, was, row) => {
    was is none or (row is some(stand) and after.displaced_by(id, stand, tx.now).is_empty())
  })

  kept = tx.keeps_rule("a stand never changes under an aircraft that's booked on it", holds)
  proved require kept
  holds
}

// Every stop that isn't over is on a stand that's large enough for the size that its booking has.
spec fn State.all_fit(self, now: Moment) -> Bool {
  every id: Text {
    if @bookings.row(id) is some(booking) and not booking.is_canceled {
      every stop in [booking.plan.first(), booking.plan.last()] {
        if stop.period.end > now {
          @stands.row(stop.stand_id) is some(stand)
            and booking.size.wingspan <= stand.details.largest.wingspan
            and booking.size.length <= stand.details.largest.length
        }
      }
    }
  }
}

// ## Pairs

fn pairs_are_needed(before: State, after: State, edit tx: saved_state.Tx) {
  holds = after.bookings.all_changes(before.bookings, (id, was, row) => {
    booking = row else return true
    is_callers = before.caller_acts_for(tx, booking.flight.owner)

    // Serving the list may open a full stay just after the caller has accepted their pair.
    not is_new_pair(was, booking, tx.now)
      or not after.has_full_stay_for(id, booking)
      or (is_callers and not before.has_full_stay_for(id, booking))
  })

  kept = tx.keeps_rule("a pair is only given if no stand is free throughout", holds)
  proved require kept
}

// Whether a change gives this booking two short stops afresh. It doesn't if the same aircraft keeps
// their times, as in a move, or if the booking keeps its drop-off once that has begun.
pub fn is_new_pair(was: Booking?, booking: Booking, now: Moment) -> Bool {
  if booking.plan is :full_stay(_) { return false }
  earlier = was else return true
  drop_off = booking.plan.first()
  has_landed = drop_off == earlier.plan.first() and now >= drop_off.period.start
  not has_landed and (earlier.size != booking.size or not booking.plan.has_times_of(earlier.plan))
}

fn State.has_full_stay_for(self, id: Str, booking: Booking) -> Bool {
  claim result == @has_room_throughout(booking.size, booking.plan.stay(), id)

  period = booking.plan.stay()
  room = @apron(period.start, id)
  room.stands.any((stand_id, _) => room.is_open(booking.size, Stop { stand_id, period }))
}

fn short_stops_are_shortest(before: State, after: State, edit tx: saved_state.Tx) {
  holds = after.bookings.all_changes(before.bookings, (_, was, row) => {
    booking = row else return true
    not is_new_pair(was, booking, tx.now)
      or (after.is_shortest(booking.plan.first()) and after.is_shortest(booking.plan.last()))
  })

  kept = tx.keeps_rule("a short stop lasts just its stand's shortest stop", holds)
  proved require kept
}

pub fn State.is_shortest(self, stop: Stop) -> Bool {
  @stands.get(stop.stand_id) is some(stand)
    and stop.period.length() == 1m * stand.details.shortest_stop
}

// ## The waiting list

fn only_own_entries_change(before: State, after: State, edit tx: saved_state.Tx) {
  holds = after.entries.all_changes(before.entries, (_, was, entry) => {
    before.caller_acts_for(tx, entry?.flight.owner)
      or (was is some(earlier) and entry is some(later) and after.has_served(earlier, later))
  })

  kept = tx.keeps_rule(
    "only its agency or a coordinator can make or end an entry, except by serving it",
    holds,
  )
  proved require kept
}

// Whether the entry has changed because it got its full stay, or a pair to be going on with.
pub fn State.has_served(self, earlier: Entry, later: Entry) -> Bool {
  @bookings.has(earlier.booking_id)
    and (later.ending?.outcome == :served
      or (later.ending is none and later == earlier.given_pair()))
}

fn entries_keep_their_terms(before: State, after: State, edit tx: saved_state.Tx) {
  holds = after.entries.all_changes(before.entries, (_, was, entry) => {
    earlier = was else return true
    earlier.is_waiting(tx.now) and entry is some(later) and later.follows(earlier)
  })

  kept = tx.keeps_rule("an entry is never edited, erased or revived", holds)
  proved require kept
}
