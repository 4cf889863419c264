// Joining the waiting list, and leaving it.
import calls { Seen }
import server/backend { Tx, User }
import server/private_rows { Private }
import ../share/airport_time
import ../share/flight { Flight }
import ../share/plan { Period }
import ../share/request { Request, Visit }
import ../share/sizes { Dimensions }
import ./access { Viewer }
import ./apron { Apron }
import ./booking { Booking }
import ./bookings { Reservation }
import ./entries { Terms }
import ./entry { Entry, notice }
import ./offers
import ./other_visits { check_not_booked_twice }
import ./parking
import ./state { State }
import ./typed_times { stay_of }

// Naming where the aircraft would wait agrees to a pair. Returns the entry's id.
export mutation for_request(
  user: User,
  edit db: State,
  edit tx: Tx,
  request: Request,
  agency_id: Text,
  waits_at: flight.Airport = "",
) -> Text {
  viewer = access.viewer(db, user)
  access.check_may_book_for(db, viewer, agency_id)
  wish = Wish {
    booking_id: tx.new_id(),
    agency_id,
    size: request.visit.size,
    stay: stay_of(request.visit),
    flight: Flight { ..parking.tidied(request.flight), waits_at },
  }

  add(edit db, edit tx, new_entry(db, viewer, wish, wish.stay.start, tx.now))
}

export mutation for_full_stay(
  user: User,
  edit db: State,
  edit tx: Tx,
  seen: Seen<Reservation>,
) -> Text {
  viewer = access.viewer(db, user)
  saved = parking.current_booking(db, viewer, seen, tx.now)
  if saved.plan is :full_stay(_) { fail calls.invalid("This is already a full stay.") }

  entry = booking_entry(db, viewer, seen.value.id, saved, saved.plan.stay(), "", tx.now)
  add(edit db, edit tx, entry)
}

// The booking keeps its stops meanwhile.
export mutation for_other_times(
  user: User,
  edit db: State,
  edit tx: Tx,
  id: Text,
  visit: Visit,
  waits_at: flight.Airport = "",
) -> Text {
  viewer = access.viewer(db, user)
  (saved, stay) = (parking.changeable(db, viewer, id, tx.now), stay_of(visit))
  if visit.size != saved.size {
    fail calls.invalid("A booking can only wait with the size that it has, {saved.size.label()}.")
  }

  if stay == saved.plan.stay() { fail calls.invalid("The booking already has those times.") }

  add(edit db, edit tx, booking_entry(db, viewer, id, saved, stay, waits_at, tx.now))
}

data Wish { booking_id: Text, agency_id: Text, size: Dimensions, stay: Period, flight: Flight }

fn booking_entry(
  db: State,
  viewer: Viewer,
  id: Str,
  saved: Booking,
  stay: Period,
  waits_at: flight.Airport,
  now: Moment,
) -> Entry {
  if access.entries_of(db, viewer, id).any(((_, it)) => it.is_waiting(now)) {
    fail calls.invalid("This booking is already on the waiting list. Withdraw that entry first.")
  }

  booked = access.flight(viewer, saved) else panic("the viewer was given this booking")
  wish = Wish {
    booking_id: id,
    agency_id: saved.agency_id(),
    size: saved.size,
    stay,
    flight: Flight { ..booked, waits_at },
  }

  new_entry(db, viewer, wish, min(stay.start, saved.plan.stay().start), now)
}

// `arrival` is the earlier of the wish's and its booking's.
fn new_entry(db: State, viewer: Viewer, wish: Wish, arrival: Moment, now: Moment) -> Entry {
  Wish { booking_id, agency_id, size, stay, .. } = wish
  check_could_be_offered(db, size, stay, now)
  if arrival - now <= notice {
    fail calls.invalid(
      "It's too late to wait for that. Crews need two hours' notice, and the arrival is {airport_time.day_and_clock(arrival)}."
    )
  }

  check_not_booked_twice(db, viewer, booking_id, agency_id, wish.flight.registration, stay)
  Entry {
    booking_id,
    size,
    stay,
    flight: Private(agency_id, wish.flight),
    takes_pair: not wish.flight.waits_at.is_blank(),
    person_id: viewer.id,
    joined_at: now,
    lapses_at: arrival - notice,
  }
}

// There's no use in waiting for what would be refused with every stand in use free and open.
fn check_could_be_offered(db: State, size: Dimensions, stay: Period, now: Moment) {
  var stands = state.by_id(db.stands)
  for _, edit stand in stands { stand.closures.clear() }
  _ = offers.plan_for(Apron { stands, taken: [] }, size, stay, now)
}

// If its room is already open, it's served as this change ends.
fn add(edit db: State, edit tx: Tx, entry: Entry) -> Text {
  id = tx.new_id()
  db.entries.insert(id, entry)
  id
}

// Any booking that the entry has stays as it is.
export mutation withdraw(user: User, edit db: State, edit tx: Tx, seen: Seen<Terms>) {
  viewer = access.viewer(db, user)
  saved = access.entry(db, viewer, seen.value.id)
  if saved.ending_by(tx.now) is some(ending) {
    fail calls.invalid("This entry has already ended. {ending.outcome.label}.")
  }

  seen.check_unchanged(Terms(seen.value.id, saved, viewer))
  db.entries.put(seen.value.id, saved.ended(:withdrawn, tx.now))
}
