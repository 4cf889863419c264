// Making a booking, and everything that's done to it afterward. Each is one transaction, so a
// refusal leaves the booking just as it was.
import calls
import server/backend { Tx, User }
import server/private_rows { Private }
import ../share/flight { Flight }
import ../share/plan { Plan }
import ../share/request { Request }
import ./access { Viewer }
import ./booking { Booking, Event, Step }
import ./offers
import ./state { State }

// `offered` is what the agent was shown. It comes from the browser, so it's only compared.
export mutation book(
  user: User,
  edit db: State,
  edit tx: Tx,
  agency_id: Text,
  offered: Plan,
  request: Request,
) -> Text {
  viewer = access.viewer(db, user)
  access.check_may_book_for(db, viewer, agency_id)

  id = tx.new_id()
  size = request.visit.size
  plan = offers.plan_for(db, id, size, offers.stay_of(request.visit), tx.now)
  offers.check_as_offered(plan, offered)
  booking = Booking { size, plan, flight: Private(agency_id, checked_flight(request.flight, plan)) }
  check_not_booked_twice(db, viewer, id, booking)
  db.bookings.insert(id, booking)
  record(edit db, edit tx, id, booking, :booked)
  id
}

fn checked_flight(flight: Flight, plan: Plan) -> Flight {
  if plan is :drop_and_go(_) and flight.waits_at.is_blank() {
    fail calls.invalid(
      "Say where the aircraft will wait between its stops.",
      field: "flight.waits_at",
    )
  }

  Flight { ..flight, registration: flight.registration.trim().upper_ascii() }
}

// This only looks at the same agency's bookings, or its refusal would give another's away.
fn check_not_booked_twice(db: State, viewer: Viewer, id: Str, booking: Booking) {
  stay = booking.plan.stay()
  aircraft = access.flight(viewer, booking)?.aircraft_key()
  for (other_id, other) in db.bookings_after(stay.start) {
    if other_id != id
        and other.agency_id() == booking.agency_id()
        and other.plan.stay().overlaps(stay)
        and access.flight(viewer, other)?.aircraft_key() == aircraft {
      fail calls.invalid(
        "This aircraft already has a booking for some of that time.",
        field: "flight.registration",
      )
    }
  }
}

fn record(edit db: State, edit tx: Tx, id: Str, booking: Booking, step: Step, reason: Str = "") {
  event = Event { time: tx.now, person_id: tx.user_id, step, plan: booking.plan, reason }
  db.history.insert((id, tx.new_id()), Private(booking.agency_id(), event))
}
