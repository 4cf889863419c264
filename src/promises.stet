// Proves that what an agent is shown agrees with what they can then save. Nothing calls this code.
// Each function asks for a quote and then acts on it, by the same exports that the page calls.
import server/backend { Tx, User }
import ../share/airport_time
import ../share/flight { Flight }
import ../share/plan { Period, Plan }
import ../share/request { Request, Visit }
import ../share/sizes { Dimensions }
import ./access
import ./apron
import ./nearby
import ./offers
import ./parking
import ./state { State }

// A request's offer is just what booking it gives. The exceptions are a pair with nowhere to wait,
// and times that overlap the aircraft's other visit.
pub fn offer_is_what_is_booked(
  user: User,
  edit db: State,
  edit tx: Tx,
  asked: Request,
  agency_id: Text,
  accepted: Plan,
) -> ProofOnly<Bool> fails nothing {
  claim result

  Request { visit, flight } = asked
  viewer = access.viewer(db, user) catch _ { return proof_only(true) }
  access.check_may_book_for(db, viewer, agency_id) catch _ { return proof_only(true) }
  quote = offers.quote(user, db, tx.now, visit, flight.registration, agency_id) catch _ {
    return proof_only(false)
  }

  stay = offers.stay_of(visit) catch _ { return proof_only(quote.offer is none) }
  (room, whole) = (offers.room_near(db, none, stay), db.apron(stay.start, none))
  proof apron.same_offer(room, whole, visit.size, stay)
  id = parking.book(user, edit db, edit tx, accepted, asked, agency_id) catch _ {
    return proof_only(
      quote.offer != accepted
        or has_nowhere_to_wait(accepted, flight)
        or offers.is_here_already(old db, viewer, none, agency_id, flight.registration, stay)
    )
  }

  proof_only(db.bookings.row(id)?.plan == quote.offer)
}

// Each suggestion for a request can be booked, and the booking gets just the stops that were shown.
pub fn suggestion_can_be_booked(
  user: User,
  edit db: State,
  edit tx: Tx,
  asked: Request,
  agency_id: Text,
  place: Int,
) -> ProofOnly<Bool> fails nothing {
  claim result

  Request { visit, flight } = asked
  viewer = access.viewer(db, user) catch _ { return proof_only(true) }
  access.check_may_book_for(db, viewer, agency_id) catch _ { return proof_only(true) }
  quote = offers.quote(user, db, tx.now, visit, flight.registration, agency_id) catch _ {
    return proof_only(false)
  }

  shown = copy quote.nearby.get(place) else return proof_only(true)
  if has_nowhere_to_wait(shown, flight) { return proof_only(true) }

  stay = offers.stay_of(visit) catch _ { return proof_only(false) }
  room = offers.room_near(db, none, stay)
  whole = db.apron(shown.stay().start, none)
  prove nearby.reach(stay).covers(shown.stay())
  prove room.offer(visit.size, shown.stay()) == shown
  prove offers.can_be_asked(shown.stay()) and offers.is_in_book(shown.stay(), tx.now)
  prove not offers.is_here_already(db, viewer, none, agency_id, flight.registration, shown.stay())
  proof apron.same_offer(room, whole, visit.size, shown.stay())
  wanted = Request { visit: typed(visit.size, shown.stay()), flight }
  prove offers.stay_of(wanted.visit) == shown.stay()
  id = parking.book(user, edit db, edit tx, shown, wanted, agency_id) catch _ {
    return proof_only(false)
  }

  proof_only(db.bookings.row(id)?.plan == shown)
}

// Whatever times within reach could have been booked in place of a request that gets no offer, the
// first suggestion is at least as near.
pub fn nearest_request_is_suggested(
  user: User,
  edit db: State,
  edit tx: Tx,
  asked: Request,
  agency_id: Text,
  other: Plan,
) -> ProofOnly<Bool> fails nothing {
  claim result

  Request { visit, flight } = asked
  stay = offers.stay_of(visit) catch _ { return proof_only(true) }
  quote = offers.quote(user, db, tx.now, visit, flight.registration, agency_id) catch _ {
    return proof_only(true)
  }

  if quote.offer is not none or stay.start < tx.now { return proof_only(true) }

  moved = other.stay()
  room = offers.room_near(db, none, stay)
  whole = db.apron(moved.start, none)
  wanted = Request { visit: typed(visit.size, moved), flight }
  id = parking.book(user, edit db, edit tx, other, wanted, agency_id) catch _ {
    return proof_only(true)
  }

  booked = db.bookings.get(id)?.plan else return proof_only(false)
  prove booked.stay() == moved and offers.can_be_asked(moved)
  prove if nearby.is_in_reach(stay, moved) { room.offer(visit.size, moved) == booked } by {
    prove nearby.reach(stay).covers(moved)
    apron.same_offer(room, whole, visit.size, moved)
  }

  proof_only(
    if nearby.is_in_reach(stay, moved) {
      quote.nearby.first() is some(nearest) and nearby.is_as_near(stay, nearest, booked)
    }
  )
}

fn has_nowhere_to_wait(plan: Plan, flight: Flight) -> Bool {
  plan is :drop_and_go(_) and flight.waits_at.is_blank()
}

// What the form sends for this stay.
fn typed(size: Dimensions, stay: Period) -> Visit {
  Visit { size, arrival: airport_time.local(stay.start), departure: airport_time.local(stay.end) }
}
