// Gives open room to the waiting list. This ends every change, so no export has to remember it, and
// nobody else can get in first.
import server/backend { Tx }
import server/private_rows { Private }
import ../share/plan { Period, Plan, Stop }
import ./access
import ./apron { Apron }
import ./booking { Booking, Event }
import ./entry { Entry }
import ./offers
import ./state { State }
import ./waiting_mail

// No stand's shortest stop is longer.
const longest_short_stop = 4h

pub fn keep_up(before: State, edit db: State, edit tx: Tx) {
  if only_takes_room(before, db) { return }

  end_outdated(before, edit db, tx.now)
  serve(edit db, edit tx)
}

// Most changes, such as a new booking or a sign-in, needn't look at the list at all.
fn only_takes_room(before: State, after: State) -> Bool {
  after.stands.all_changes(before.stands, (_, _, _) => false)
    and after.entries.all_changes(before.entries, (_, _, entry) => entry?.ending is not none)
    and after.bookings.all_changes(before.bookings, (id, was, _) => {
      was is none and after.entries_of(id).is_empty()
    })
}

// Ends the entries of the bookings that this change has canceled, or given new times or a new size.
fn end_outdated(before: State, edit db: State, now: Moment) {
  for (id, entry) in db.waiting_at(now) {
    was = before.bookings.get(entry.booking_id) else continue
    booking = db.bookings.get(entry.booking_id) else panic("a booking is never erased")
    if not entry.is_for(was) { continue }
    if booking.is_canceled {
      db.entries.put(id, entry.ended(:canceled, now))
    } else if booking.size != was.size or booking.plan.stay() != was.plan.stay() {
      db.entries.put(id, entry.ended(:changed, now))
    }
  }
}

// Serves the oldest entry that can be served, and starts again, until none can.
fn serve(edit db: State, edit tx: Tx) {
  now = tx.now
  ids = db.waiting_at(now).map(row => row.0)
  if ids.is_empty() { return }

  // The book is read once and then kept in step. An entry that's stuck isn't tried again until a
  // booking gives up something that was in its way.
  var current = db.bookings_after(now), stuck = Map<Text, Entry>(), at = 0
  while at < ids.size {
    id = ids[at]
    if stuck.has(id) {
      at += 1
      continue
    }

    entry = db.entries.get(id) else panic("an entry is never erased")
    plan = offer_for(db, current, entry, now) else {
      stuck[id] = entry
      continue
    }

    was = db.bookings.get(entry.booking_id)
    booking = give(edit db, edit tx, id, entry, plan)
    current.retain(row => row.0 != entry.booking_id)
    current.push((entry.booking_id, booking))
    stuck.retain((_, other) => not may_gain(db, other, entry.booking_id, was))
    at = 0
  }
}

// What asking for the entry's times would be offered, if the entry would take that. `current` has
// the bookings that aren't over or canceled.
fn offer_for(db: State, current: [(Text, Booking)], entry: Entry, now: Moment) -> Plan? {
  Entry { booking_id, size, stay, .. } = entry
  own = db.bookings.get(booking_id)
  if not entry.is_waiting(now) or (own is some(booking) and not entry.is_for(booking)) {
    return none
  }

  near = current.filter(((_, it)) => it.plan.spans_any_of(stay))
  room = Apron { stands: state.by_id(db.stands), taken: state.stops_of(near, booking_id) }
  plan = try room.offer(size, stay)
  if plan is :drop_and_go(_) and not entry.takes_pair { return none }

  // A pair that waits for its full stay keeps its times, so no other visit can be in its way.
  if own?.plan.stay() != stay and overlaps_other_visit(entry, own, near) { none } else { plan }
}

fn overlaps_other_visit(entry: Entry, own: Booking?, rows: [(Text, Booking)]) -> Bool {
  viewer = access.on_behalf_of(entry)
  registration = access.entry_flight(viewer, entry, own).registration
  not offers.visits_among(
    rows,
    viewer,
    entry.booking_id,
    entry.agency_id(),
    registration,
    entry.stay,
  ).is_empty()
}

// Whether an entry that was stuck might not be, now that the booking `id` is no longer as it was.
fn may_gain(db: State, entry: Entry, id: Str, was: Booking?) -> Bool {
  if entry.booking_id == id { return true }
  gone = was else return false
  gone.plan.spans_any_of(entry.stay)
    and (could_use(db, entry, gone.plan.first())
      or (gone.plan is :drop_and_go(pair) and could_use(db, entry, pair.pick_up))
      or overlaps_other_visit(entry, db.bookings.get(entry.booking_id), [(id, gone)]))
}

// Whether the stop that was freed could become part of the entry's full stay, or of a short stop.
fn could_use(db: State, entry: Entry, freed: Stop) -> Bool {
  Period { start, end } = entry.stay
  is_near_an_end =
    freed.period.start < start + longest_short_stop or freed.period.end > end - longest_short_stop
  (entry.takes_pair and is_near_an_end)
    or db.is_free(Stop { ..freed, period: entry.stay }, entry.booking_id)
}

// Returns the booking as it's saved.
fn give(edit db: State, edit tx: Tx, id: Str, entry: Entry, plan: Plan) -> Booking {
  (viewer, is_pair) = (access.on_behalf_of(entry), plan is :drop_and_go(_))
  (booking_id, agency_id) = (entry.booking_id, entry.agency_id())
  var flight = access.entry_flight(viewer, entry, db.bookings.get(booking_id))
  if is_pair {
    flight.waits_at = access.entry_flight(viewer, entry, none).waits_at
  }

  booking = Booking { size: entry.size, plan, flight: Private(agency_id, flight) }
  db.bookings.put(booking_id, booking)
  db.entries.put(id, if is_pair { entry.given_pair() } else { entry.ended(:served, tx.now) })

  // The caller is whoever freed the room, which the entry's agency mustn't learn.
  event = Event { time: tx.now, person_id: entry.person_id, step: :served, plan }
  db.history.insert((booking_id, tx.new_id()), Private(agency_id, event))
  waiting_mail.tell_agents(db, edit tx, agency_id, booking_id, flight.registration, plan)
  booking
}
