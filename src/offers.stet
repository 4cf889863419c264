// Answers an agent who asks for a stand. An offer holds nothing, so it's worked out again when it's
// accepted.
import calls { CallError }
import zone { LocalTime }
import server/backend { Now, User }
import ../share/airport_time
import ../share/flight { aircraft_key }
import ../share/plan { Period, Plan, Stop }
import ../share/request { Visit }
import ../share/sizes { Dimensions }
import ./access { Viewer }
import ./apron { Apron }
import ./booking { Booking }
import ./nearby
import ./state { State }

const longest_stay = 24h * 30
const furthest_ahead = 24h * 366

// If there's no offer, `refusal` says why, and `nearby` has offers at slightly different times.
// `frees_stand` is the stand that the aircraft is due on now, if the offer would give that stop up.
pub data Quote {
  offer: Plan? = none,
  refusal: Text = "",
  nearby: List<Plan> = [],
  frees_stand: Text? = none,
}

// `asked` is none while the form is incomplete. The registration and the agency may still be blank,
// and until both are given, the aircraft's other visits aren't known.
export query quote(
  user: User,
  db: State,
  now: Now,
  asked: Visit?,
  registration: Text = "",
  agency_id: Text = "",
) -> Quote {
  // A full stay is offered whenever there's room for one and the aircraft has no other visit then.
  claim if succeeds and asked is some(visit) and stay_of(visit) returns stay {
    (result.offer is some(:full_stay(_)))
      == (is_in_book(stay, now)
        and db.has_room_throughout(visit.size, stay, none)
        and not is_here_already(db, access.viewer(db, user), none, agency_id, registration, stay))
  }

  // A pair is never offered if there's room for a full stay.
  claim if succeeds
      and asked is some(visit)
      and stay_of(visit) returns stay
      and result.offer is some(:drop_and_go(_)) {
    not db.has_room_throughout(visit.size, stay, none)
  }

  viewer = access.viewer(db, user)
  visit = asked else return Quote {}
  stay = stay_of(visit) catch refusal { return Quote { refusal: refusal.message } }
  room = room_near(db, none, stay)
  prove room.has_full_stay(visit.size, stay) == db.has_room_throughout(visit.size, stay, none)
  is_past = stay.start < now
  offer = {
    if not is_past {
      check_not_booked_twice(db, viewer, none, agency_id, registration, stay)
    }

    plan_for(room, visit.size, stay, now)
  } catch refusal {
    if is_past { return Quote { refusal: refusal.message } }

    visits = other_visits(db, viewer, none, agency_id, registration, nearby.reach(stay))
    return refused(refusal, stay, visits, moved => plan_for(room, visit.size, moved, now))
  }

  Quote { offer }
}

// What the planner needs for this stay, or for any that could be suggested in its place.
pub fn room_near(db: State, id: Str?, stay: Period) -> Apron {
  claim identical(result.stands, state.by_id(db.stands))
  claim every stand_id: Text { result.stands.get(stand_id) == db.stands.row(stand_id) }
  claim every stop: Stop {
    if nearby.reach(stay).covers(stop.period) {
      result.is_taken(stop) != db.nobody_else_has(stop, id)
    }
  }

  reach = nearby.reach(stay)
  db.apron(reach.start, id).during(reach)
}

// A quote makes this check too, or it could offer what can't be saved.
pub fn check_not_booked_twice(
  db: State,
  viewer: Viewer,
  id: Str?,
  agency_id: Str,
  registration: Str,
  stay: Period,
) {
  if not other_visits(db, viewer, id, agency_id, registration, stay).is_empty() {
    fail calls.invalid(
      "This aircraft already has a booking for some of that time.",
      field: "flight.registration",
    )
  }
}

// When the aircraft is booked to be here during this period, apart from the booking `id`. This only
// looks at one agency's bookings, or it would give another's away.
pub fn other_visits(
  db: State,
  viewer: Viewer,
  id: Str?,
  agency_id: Str,
  registration: Str,
  period: Period,
) -> List<Period> {
  claim result.is_empty() != is_here_already(db, viewer, id, agency_id, registration, period)
  claim every stay: Period {
    if period.covers(stay) {
      result.any(it => it.overlaps(stay))
        == is_here_already(db, viewer, id, agency_id, registration, stay)
    }
  }

  if registration.is_blank() { return [] }

  rows = access.bookings_after(db, viewer, period.start)
  visits_among(rows, viewer, id, agency_id, registration, period)
}

// The same for bookings that have been read already, none of which is canceled.
pub fn visits_among(
  rows: [(Text, Booking)],
  viewer: Viewer,
  id: Str?,
  agency_id: Str,
  registration: Str,
  period: Period,
) -> List<Period> {
  aircraft = aircraft_key(registration)
  rows
    .filter(((other_id, other)) => {
      other_id != id
        and other.agency_id() == agency_id
        and other.plan.stay().overlaps(period)
        and access.flight(viewer, other) is some(theirs)
        and aircraft_key(theirs.registration) == aircraft
    })
    .map(((_, other)) => other.plan.stay())
}

// Whether the agency has booked this aircraft for some of the period, apart from the booking `id`.
pub spec fn is_here_already(
  db: State,
  viewer: Viewer,
  id: Str?,
  agency_id: Str,
  registration: Str,
  period: Period,
) -> Bool {
  opaque

  not registration.is_blank() and any other_id: Text {
    other_id != id
      and db.bookings.row(other_id) is some(other)
      and not other.is_canceled
      and other.agency_id() == agency_id
      and other.plan.stay().overlaps(period)
      and access.flight(viewer, other) is some(theirs)
      and aircraft_key(theirs.registration) == aircraft_key(registration)
  }
}

// `offer_for` has to be what the quote itself uses, so that asking for a suggestion gets that very
// offer. One that overlapped any of the aircraft's other `visits` couldn't be accepted.
pub fn refused(
  refusal: CallError,
  stay: Period,
  visits: [Period],
  offer_for: pure fn(Period) -> Plan? fails CallError,
) -> Quote {
  claim result.offer is none
  claim every plan in result.nearby {
    any moved: Period {
      nearby.reach(stay).covers(moved)
        and can_be_asked(moved)
        and not visits.any(it => it.overlaps(moved))
        and offer_for(moved) returns offer
        and offer == plan
    }
  }

  claim every moved: Period {
    if nearby.is_in_reach(stay, moved)
        and can_be_asked(moved)
        and not visits.any(it => it.overlaps(moved))
        and offer_for(moved) returns some(plan) {
      result.nearby.first() is some(nearest) and nearby.is_as_near(stay, nearest, plan)
    }
  }

  found = nearby.offers(stay, moved => {
    if not can_be_asked(moved) or visits.any(it => it.overlaps(moved)) { return none }
    offer_for(moved) catch _ { none }
  })

  Quote { refusal: refusal.message, nearby: found }
}

// Whether typing its times would ask for this very stay. It wouldn't if it's too long, or has an
// end in the second of the two hours that the clocks show alike.
pub fn can_be_asked(stay: Period) -> Bool {
  (arrival, departure) = (airport_time.local(stay.start), airport_time.local(stay.end))
  typed = stay_between(arrival, departure) catch _ { return false }
  typed == stay
}

// Times are shown to the minute, so seconds would hold a stand where nobody could see them.
pub fn moment_at(wall: LocalTime) -> Moment {
  if wall.time.second != 0 or wall.time.ms != 0 {
    fail calls.invalid("Give times in whole minutes.")
  }

  airport_time.moment_at(wall)
    else fail calls.invalid("The clocks go forward then, so there's no such time.")
}

pub fn stay_of(visit: Visit) -> Period { stay_between(visit.arrival, visit.departure) }

fn stay_between(arrival: LocalTime, departure: LocalTime) -> Period {
  stay = Period.between(moment_at(arrival), moment_at(departure))
    else fail calls.invalid("The departure has to be after the arrival.")
  if stay.length() > longest_stay { fail calls.invalid("A stay can be up to 30 days long.") }

  stay
}

// A stay can be booked until its arrival, from a year before.
pub spec fn is_in_book(stay: Period, now: Moment) -> Bool {
  now <= stay.start and stay.start - now <= 24h * 366
}

// The best that's open for a stay that hasn't begun.
pub fn plan_for(room: Apron, size: Dimensions, stay: Period, now: Moment) -> Plan {
  claim succeeds == (is_in_book(stay, now) and room.offer(size, stay) is not none)
  claim if succeeds { room.offer(size, stay) == result }

  if stay.start < now { fail calls.invalid("That arrival has already passed.") }
  if stay.start - now > furthest_ahead {
    fail calls.invalid("The book is only open for a year ahead.")
  }

  room.offer(size, stay) else fail calls.invalid(why_no_offer(room, size, stay))
}

fn why_no_offer(room: Apron, size: Dimensions, stay: Period) -> Text {
  in_use = room.stands.values().filter(stand => stand.is_in_use).map(stand => stand.details)
  if in_use.is_empty() { return "The coordinator hasn't listed any stands yet." }

  shortest = in_use.filter(it => size.fits_in(it.largest)).map(it => it.least_time()).min()
    else return "No stand here is large enough for this aircraft."
  if stay.length() < shortest {
    return "The shortest stop for this aircraft is {airport_time.length(shortest)}."
  }

  if not room.has_short_stop(size, :drop_off, stay) {
    "No stand is free at the arrival, even for a short stop."
  } else if not room.has_short_stop(size, :pick_up, stay) {
    "No stand is free at the departure, even for a short stop."
  } else {
    "No stand is free throughout, and the stay is too short to fly away and come back."
  }
}

// An agent agrees to times, and not to a stand. So another stand will do, but two short stops are
// never booked for someone who was shown a full stay.
pub fn check_as_offered(plan: Plan, offered: Plan) {
  claim if succeeds { (plan is :full_stay(_)) == (offered is :full_stay(_)) }

  if plan.has_times_of(offered) { return }
  fail calls.invalid(match (offered, plan) {
    (:full_stay(_), :drop_and_go(_)) =>
      "Someone has just taken that full stay, so nothing was saved. Two short stops are still open."
    (:drop_and_go(_), :full_stay(_)) =>
      "A full stay has just opened, so nothing was saved. You can take that instead."
    else => "The offer has just changed, so nothing was saved. Please check its times again."
  })
}
