// Gives open room to the waiting list. This ends every change, so no export has to remember it, and
// nobody else can get in first.
import server/backend { Tx }
import server/private_rows { Private }
import ../share/plan { Plan }
import ./access
import ./booking { Booking, Event }
import ./entry { Entry }
import ./offers
import ./state { State }
import ./waiting_mail

pub fn keep_up(before: State, edit db: State, edit tx: Tx) {
  if only_takes_room(before, db) { return }

  end_outdated(before, edit db, tx.now)
  loop {
    (id, entry, plan) = oldest_to_serve(db, tx.now) else return
    give(edit db, edit tx, id, entry, plan)
  }
}

// Most changes, such as a new booking or a sign-in, needn't look at the list at all.
fn only_takes_room(before: State, after: State) -> Bool {
  after.stands.all_changes(before.stands, (_, _, _) => false)
    and after.bookings.all_old_rows(before.bookings, _ => false)
    and after.entries.all_changes(before.entries, (_, _, entry) => entry?.ending is not none)
}

// Ends the entries of the bookings that this change has canceled, or given new times or a new size.
fn end_outdated(before: State, edit db: State, now: Moment) {
  for (id, entry) in db.waiting_at(now) {
    was = before.bookings.get(entry.booking_id) else continue
    booking = db.bookings.get(entry.booking_id) else panic("a booking is never erased")
    if booking.is_canceled {
      db.entries.put(id, entry.ended(:canceled, now))
    } else if booking.size != was.size or booking.plan.stay() != was.plan.stay() {
      db.entries.put(id, entry.ended(:changed, now))
    }
  }
}

fn oldest_to_serve(db: State, now: Moment) -> (Text, Entry, Plan)? {
  for (id, entry) in db.waiting_at(now) {
    if offer_for(db, entry) is some(plan) { return (id, entry, plan) }
  }

  none
}

// What asking for the entry's times would be offered, if the entry would take that.
fn offer_for(db: State, entry: Entry) -> Plan? {
  Entry { booking_id, size, stay, .. } = entry
  plan = try db.apron(stay.start, booking_id).offer(size, stay)
  if plan is :drop_and_go(_) and not entry.takes_pair { return none }

  viewer = access.on_behalf_of(entry)
  registration = access.entry_flight(viewer, entry, db.bookings.get(booking_id)).registration
  visits = offers.other_visits(db, viewer, booking_id, entry.agency_id(), registration, stay)
  if visits.is_empty() { plan } else { none }
}

fn give(edit db: State, edit tx: Tx, id: Str, entry: Entry, plan: Plan) {
  (viewer, is_pair) = (access.on_behalf_of(entry), plan is :drop_and_go(_))
  var flight = access.entry_flight(viewer, entry, db.bookings.get(entry.booking_id))
  if is_pair {
    flight.waits_at = access.entry_flight(viewer, entry, none).waits_at
  }

  db.bookings.put(entry.booking_id, Booking {
    size: entry.size,
    plan,
    flight: Private(entry.agency_id(), flight),
  })

  db.entries.put(id, if is_pair { entry.given_pair() } else { entry.ended(:served, tx.now) })

  // The caller is whoever freed the room, which the entry's agency mustn't learn.
  event = Event { time: tx.now, person_id: entry.person_id, step: :served, plan }
  db.history.insert((entry.booking_id, tx.new_id()), Private(entry.agency_id(), event))
  waiting_mail.tell_agents(
    db,
    edit tx,
    entry.agency_id(),
    entry.booking_id,
    flight.registration,
    plan,
  )
}
