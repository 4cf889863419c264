// Proves that what an agent is shown agrees with what they can then save. Nothing calls this code.
// Each function asks for a quote and then acts on it, by the same exports that the page calls.
import server/backend { Tx, User }
import ../share/airport_time
import ../share/plan { Period, Plan }
import ../share/request { Request, Visit }
import ../share/sizes { Dimensions }
import ./access
import ./apron
import ./nearby
import ./offers
import ./parking
import ./state { State }

// Each suggestion for a request can be booked, and the booking gets just the stops that were shown.
pub fn suggestion_can_be_booked(
  user: User,
  edit db: State,
  edit tx: Tx,
  asked: Request,
  agency_id: Text,
  place: Int,
) -> ProofOnly<Bool> fails nothing {
  claim result

  Request { visit, flight } = asked
  viewer = access.viewer(db, user) catch _ { return proof_only(true) }
  access.check_may_book_for(db, viewer, agency_id) catch _ { return proof_only(true) }
  quote = offers.quote(user, db, tx.now, visit, flight.registration, agency_id) catch _ {
    return proof_only(false)
  }

  shown = copy quote.nearby.get(place) else return proof_only(true)
  if shown is :drop_and_go(_) and flight.waits_at.is_blank() { return proof_only(true) }

  stay = offers.stay_of(visit) catch _ { return proof_only(false) }
  room = offers.room_near(db, none, stay)
  whole = db.apron(shown.stay().start, none)
  prove nearby.reach(stay).covers(shown.stay())
  prove room.offer(visit.size, shown.stay()) == shown
  prove offers.can_be_asked(shown.stay())
  prove not offers.is_here_already(db, viewer, none, agency_id, flight.registration, shown.stay())
  proof apron.same_offer(room, whole, visit.size, shown.stay())
  wanted = Request { visit: typed(visit.size, shown.stay()), flight }
  id = parking.book(user, edit db, edit tx, shown, wanted, agency_id) catch _ {
    return proof_only(false)
  }

  proof_only(db.bookings.row(id)?.plan == shown)
}

// What the form sends for this stay.
fn typed(size: Dimensions, stay: Period) -> Visit {
  Visit { size, arrival: airport_time.local(stay.start), departure: airport_time.local(stay.end) }
}
