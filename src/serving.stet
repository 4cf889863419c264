// Gives open room to the waiting list. This ends every change, so no export has to remember it, and
// nobody else can get in first.
part serving_proof

import server/backend { Tx }
import server/private_rows { Private }
import ../share/flight { aircraft_key }
import ../share/plan { Period, Plan, Stop }
import ../share/sizes { Dimensions }
import ./access
import ./apron { Apron }
import ./booking { Booking, Event }
import ./booking_mail
import ./entry { Entry }
import ./offers
import ./other_visits { visits_among }
import ./state { State }
import ./untouched { has_same_airport, has_same_caller, keeps_history }

// No stand's shortest stop is longer.
const longest_short_stop = 4h

pub fn keep_up(before: State, edit db: State, edit tx: Tx) {
  claim if only_takes_room(before, old db) {
    identical(db, old db) and identical(tx, old tx)
  } else {
    is_settled(db, tx.now)
  }

  claim only_serves_bookings(old db, db, tx.now) and pairs_are_needed(old db, db)
  claim adds_no_clash(old db, db) and if (old db).is_valid() { db.is_valid() }
  claim only_ends_or_serves_entries(before, old db, db, tx.now) and keeps_history(old db, db)
  claim has_same_airport(old db, db) and has_same_caller(old tx, tx)

  if only_takes_room(before, db) { return }

  end_outdated(before, edit db, tx.now)
  serve(edit db, edit tx)
  proof serving_adds_no_clash(old db, db, tx.now)
}

// Most changes, such as a new booking or a sign-in, needn't look at the list at all.
fn only_takes_room(before: State, after: State) -> Bool {
  after.stands.all_changes(before.stands, (_, _, _) => false)
    and after.entries.all_changes(before.entries, (_, _, entry) => entry?.ending is not none)
    and after.bookings.all_old_rows(before.bookings, _ => false)
}

// Ends the entries of the bookings that this change has canceled, or given new times or a new size.
fn end_outdated(before: State, edit db: State, now: Moment) {
  claim identical(db, State { ..old db, entries: db.entries })
  claim every id: Text {
    identical(db.entries.row(id), (old db).entries.row(id))
      or is_outdated(before, old db, db, id, now)
  }

  for (id, entry) in db.waiting_at(now) {
    was = before.bookings.get(entry.booking_id) else continue
    booking = db.bookings.get(entry.booking_id) else panic("a booking is never erased")
    if not entry.is_for(was) { continue }
    if booking.is_canceled {
      db.entries.put(id, entry.ended(:canceled, now))
    } else if booking.size != was.size or booking.plan.stay() != was.plan.stay() {
      db.entries.put(id, entry.ended(:changed, now))
    }
  }
}

// Serves the oldest entry that can be served, and starts again, until none can.
fn serve(edit db: State, edit tx: Tx) {
  claim is_settled(db, tx.now)
  claim only_serves_bookings(old db, db, tx.now) and pairs_are_needed(old db, db)
  claim only_serves_entries(old db, db, tx.now) and keeps_history(old db, db)
  claim has_same_airport(old db, db) and has_same_caller(old tx, tx)

  now = tx.now
  ids = db.waiting_at(now).map(row => row.0)
  if ids.is_empty() { return }

  // The book is read once and then kept in step. An entry that's stuck isn't tried again until a
  // booking gives up something that was in its way.
  var current = db.bookings_after(now), stuck = Map<Text, Entry>(), at = 0
  while at < ids.size {
    invariant has_same_airport(old db, db) and has_same_caller(old tx, tx)
    invariant only_serves_bookings(old db, db, now) and pairs_wait_on(old db, db, now)
    invariant only_serves_entries(old db, db, now) and keeps_history(old db, db)
    invariant lists_current(db, current, now)
    invariant 0 <= at <= ids.size and every i in 0..at { stuck.has(ids[i]) }
    invariant every id, entry in stuck {
      identical(db.entries.row(id), some(entry)) and is_stuck(db, entry, now)
    }

    id = ids[at]
    if stuck.has(id) {
      at += 1
      continue
    }

    entry = db.entries.get(id) else panic("an entry is never erased")
    plan = offer_for(db, current, entry, now) else {
      stuck[id] = entry
      continue
    }

    was = db.bookings.get(entry.booking_id)
    spec earlier = db
    booking = give(edit db, edit tx, id, entry, plan)
    proof still_only_serves(old db, earlier, db, id, entry, booking, now)
    current.retain(row => row.0 != entry.booking_id)
    current.push((entry.booking_id, booking))
    stuck.retain((_, other) => not may_gain(db, other, entry.booking_id, was))
    prove every _, other in stuck { is_stuck(db, other, now) } by {
      stays_stuck(earlier, db, entry.booking_id, other, now)
    }

    at = 0
  }

  proof settled_pairs_are_needed(old db, db, now)
}

// What asking for the entry's times would be offered, if the entry would take that. `current` has
// the bookings that aren't over or canceled.
fn offer_for(db: State, current: [(Text, Booking)], entry: Entry, now: Moment) -> Plan? {
  proved require lists_current(db, current, now)

  claim if result is some(plan) { can_give(db, entry, plan, now) } else { is_stuck(db, entry, now) }
  claim if result is some(:drop_and_go(_)) {
    not db.has_room_throughout(entry.size, entry.stay, entry.booking_id)
  }

  Entry { booking_id, size, stay, .. } = entry
  own = db.bookings.get(booking_id)
  if not entry.is_waiting(now) or (own is some(booking) and not entry.is_for(booking)) {
    return none
  }

  near = current.filter(((_, it)) => it.plan.spans_any_of(stay))
  prove lists_during(db, near, stay)
  room = apron_of(db, near, stay, booking_id)
  proof apron.no_pair_is_missed(room, size, stay)
  plan = try room.offer(size, stay)
  if plan is :drop_and_go(_) and not entry.takes_pair { return none }

  // A pair that waits for its full stay keeps its times, so no other visit can be in its way.
  if own?.plan.stay() != stay and overlaps_other_visit(entry, own, near) { none } else { plan }
}

// What the planner needs for this stay, given the bookings that overlap it.
fn apron_of(db: State, near: [(Text, Booking)], stay: Period, own_id: Str) -> Apron {
  proved require lists_during(db, near, stay)

  claim every id: Text { result.stands.get(id) == db.stands.row(id) }
  claim every stop: Stop {
    if stay.covers(stop.period) { result.is_taken(stop) != db.nobody_else_has(stop, own_id) }
  }

  claim every size: Dimensions {
    result.has_full_stay(size, stay) == db.has_room_throughout(size, stay, own_id)
  }

  Apron { stands: state.by_id(db.stands), taken: state.stops_of(near, own_id) }
}

fn overlaps_other_visit(entry: Entry, own: Booking?, rows: [(Text, Booking)]) -> Bool {
  claim if every (_, other) in rows { not other.is_canceled } {
    result
      == any (id, other) in rows { id != entry.booking_id and is_other_visit(entry, own, other) }
  }

  viewer = access.on_behalf_of(entry)
  registration = access.entry_flight(viewer, entry, own).registration
  not visits_among(rows, viewer, entry.booking_id, entry.agency_id(), registration, entry.stay)
    .is_empty()
}

// Whether an entry that was stuck might not be, now that the booking `id` is no longer as it was.
fn may_gain(db: State, entry: Entry, id: Str, was: Booking?) -> Bool {
  claim result or entry.booking_id != id
  claim every now: Moment {
    if was is some(gone) and was_in_way(db, entry, gone, now) { result }
  }

  if entry.booking_id == id { return true }
  gone = was else return false
  gone.plan.spans_any_of(entry.stay)
    and (could_use(db, entry, gone.plan.first())
      or (gone.plan is :drop_and_go(pair) and could_use(db, entry, pair.pick_up))
      or overlaps_other_visit(entry, db.bookings.get(entry.booking_id), [(id, gone)]))
}

// Whether the stop that was freed could become part of the entry's full stay, or of a short stop.
fn could_use(db: State, entry: Entry, freed: Stop) -> Bool {
  Period { start, end } = entry.stay
  is_near_an_end =
    freed.period.start < start + longest_short_stop or freed.period.end > end - longest_short_stop
  (entry.takes_pair and is_near_an_end)
    or db.is_free(Stop { ..freed, period: entry.stay }, entry.booking_id)
}

// Returns the booking as it's saved.
fn give(edit db: State, edit tx: Tx, id: Str, entry: Entry, plan: Plan) -> Booking {
  // Nobody jumps the queue.
  proved require identical(db.entries.row(id), some(entry)) and can_give(db, entry, plan, tx.now)
  proved require every older_id: Text {
    if older_id < id and db.entries.row(older_id) is some(older) { is_stuck(db, older, tx.now) }
  }

  claim result.plan == plan and gives(old db, db, id, entry, result, tx.now)
  claim has_same_caller(old tx, tx)

  (viewer, is_pair) = (access.on_behalf_of(entry), plan is :drop_and_go(_))
  (booking_id, agency_id) = (entry.booking_id, entry.agency_id())
  var flight = access.entry_flight(viewer, entry, db.bookings.get(booking_id))
  if is_pair {
    flight.waits_at = access.entry_flight(viewer, entry, none).waits_at
  }

  booking = Booking { size: entry.size, plan, flight: Private(agency_id, flight) }
  db.bookings.put(booking_id, booking)
  db.entries.put(id, if is_pair { entry.given_pair() } else { entry.ended(:served, tx.now) })

  // The caller is whoever freed the room, which the entry's agency mustn't learn.
  event = Event { time: tx.now, person_id: entry.person_id, step: :served, plan }
  db.history.insert((booking_id, tx.new_id()), Private(agency_id, event))
  booking_mail.tell_of_serving(db, edit tx, agency_id, booking_id, flight.registration, plan)
  booking
}
