// Finds an aircraft's other visits, so that its agency doesn't book it twice at once.
import calls
import ../share/flight { aircraft_key }
import ../share/plan { Period }
import ./access { Viewer }
import ./booking { Booking }
import ./state { State }

// A quote makes this check too, or it could offer what can't be saved.
pub fn check_not_booked_twice(
  db: State,
  viewer: Viewer,
  id: Str?,
  agency_id: Str,
  registration: Str,
  stay: Period,
) {
  if not other_visits(db, viewer, id, agency_id, registration, stay).is_empty() {
    fail calls.invalid(
      "This aircraft already has a booking for some of that time.",
      field: "flight.registration",
    )
  }
}

// When the aircraft is booked to be here during this period, apart from the booking `id`. This only
// looks at one agency's bookings, or it would give another's away.
pub fn other_visits(
  db: State,
  viewer: Viewer,
  id: Str?,
  agency_id: Str,
  registration: Str,
  period: Period,
) -> List<Period> {
  claim result.is_empty() != is_here_already(db, viewer, id, agency_id, registration, period)
  claim every stay: Period {
    if period.covers(stay) {
      result.any(it => it.overlaps(stay))
        == is_here_already(db, viewer, id, agency_id, registration, stay)
    }
  }

  if registration.is_blank() { return [] }

  rows = access.bookings_after(db, viewer, period.start)
  visits_among(rows, viewer, id, agency_id, registration, period)
}

// The same for bookings that have been read already, none of which is canceled.
pub fn visits_among(
  rows: [(Text, Booking)],
  viewer: Viewer,
  id: Str?,
  agency_id: Str,
  registration: Str,
  period: Period,
) -> List<Period> {
  aircraft = aircraft_key(registration)
  rows
    .filter(((other_id, other)) => {
      other_id != id
        and other.agency_id() == agency_id
        and other.plan.stay().overlaps(period)
        and access.flight(viewer, other) is some(theirs)
        and aircraft_key(theirs.registration) == aircraft
    })
    .map(((_, other)) => other.plan.stay())
}

// Whether the agency has booked this aircraft for some of the period, apart from the booking `id`.
pub spec fn is_here_already(
  db: State,
  viewer: Viewer,
  id: Str?,
  agency_id: Str,
  registration: Str,
  period: Period,
) -> Bool {
  opaque

  not registration.is_blank() and any other_id: Text {
    other_id != id
      and db.bookings.row(other_id) is some(other)
      and not other.is_canceled
      and other.agency_id() == agency_id
      and other.plan.stay().overlaps(period)
      and access.flight(viewer, other) is some(theirs)
      and aircraft_key(theirs.registration) == aircraft_key(registration)
  }
}
