// Joining the waiting list, and leaving it.
import calls { Seen }
import server/backend { Tx, User }
import server/private_rows { Private }
import ../share/airport_time
import ../share/flight { Flight }
import ../share/plan { Period }
import ../share/request { Request }
import ../share/sizes { Dimensions }
import ./access
import ./apron { Apron, Stand }
import ./entries { Terms }
import ./entry { Entry, notice }
import ./offers
import ./parking
import ./state { State }

// Naming where the aircraft would wait agrees to a pair. Returns the entry's id.
export mutation for_request(
  user: User,
  edit db: State,
  edit tx: Tx,
  request: Request,
  agency_id: Text,
  waits_at: flight.Airport = "",
) -> Text {
  viewer = access.viewer(db, user)
  access.check_may_book_for(db, viewer, agency_id)
  (size, stay) = (request.visit.size, offers.stay_of(request.visit))
  check_could_be_offered(db, size, stay, tx.now)
  lapses_at = lapse_before(stay.start, tx.now)
  offers.check_not_booked_twice(db, viewer, none, agency_id, request.flight.registration, stay)

  id = tx.new_id()
  db.entries.insert(id, Entry {
    booking_id: tx.new_id(),
    size,
    stay,
    flight: Private(agency_id, Flight { ..parking.tidied(request.flight), waits_at }),
    takes_pair: not waits_at.is_blank(),
    person_id: tx.user_id,
    joined_at: tx.now,
    lapses_at,
  })

  id
}

// There's no use in waiting for what would be refused with every stand in use free and open.
fn check_could_be_offered(db: State, size: Dimensions, stay: Period, now: Moment) {
  var stands = state.by_id(db.stands)
  for _, edit stand in stands { stand.closures.clear() }
  _ = offers.plan_for(Apron { stands, taken: [] }, size, stay, now)
}

fn lapse_before(arrival: Moment, now: Moment) -> Moment {
  if arrival - now <= notice {
    fail calls.invalid(
      "It's too late to wait for that. An entry lapses two hours before the arrival at {airport_time.clock(arrival)}, since crews need notice."
    )
  }

  arrival - notice
}

// Any booking that the entry has stays as it is.
export mutation withdraw(user: User, edit db: State, edit tx: Tx, seen: Seen<Terms>) {
  viewer = access.viewer(db, user)
  saved = access.entry(db, viewer, seen.value.id)
  if saved.ending_by(tx.now) is some(ending) {
    fail calls.invalid("This entry has already ended. {ending.outcome.label}.")
  }

  seen.check_unchanged(Terms(seen.value.id, saved, viewer))
  db.entries.put(seen.value.id, saved.ended(:withdrawn, tx.now))
}
