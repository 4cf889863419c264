// Answers an agent who asks for a stand. An offer holds nothing, so it's worked out again when it's
// accepted.
import calls { CallError }
import server/backend { Now, User }
import ../share/airport_time
import ../share/plan { Period, Plan, Stop }
import ../share/request { Visit }
import ../share/sizes { Dimensions }
import ./access
import ./apron { Apron }
import ./nearby
import ./other_visits { check_not_booked_twice, is_here_already, other_visits }
import ./state { State }
import ./typed_times { can_be_asked, stay_of }

const furthest_ahead = 24h * 366

// If there's no offer, `refusal` says why, and `nearby` has offers at slightly different times.
// `frees_stand` is the stand that the aircraft is due on now, if the offer would give that stop up.
pub data Quote {
  offer: Plan? = none,
  refusal: Text = "",
  nearby: List<Plan> = [],
  frees_stand: Text? = none,
}

// `asked` is none while the form is incomplete. The registration and the agency may still be blank,
// and until both are given, the aircraft's other visits aren't known.
export query quote(
  user: User,
  db: State,
  now: Now,
  asked: Visit?,
  registration: Text = "",
  agency_id: Text = "",
) -> Quote {
  // A full stay is offered whenever there's room for one and the aircraft has no other visit then.
  claim if succeeds and asked is some(visit) and stay_of(visit) returns stay {
    (result.offer is some(:full_stay(_)))
      == (is_in_book(stay, now)
        and db.has_room_throughout(visit.size, stay, none)
        and not is_here_already(db, access.viewer(db, user), none, agency_id, registration, stay))
  }

  // A pair is never offered if there's room for a full stay.
  claim if succeeds
      and asked is some(visit)
      and stay_of(visit) returns stay
      and result.offer is some(:drop_and_go(_)) {
    not db.has_room_throughout(visit.size, stay, none)
  }

  viewer = access.viewer(db, user)
  visit = asked else return Quote {}

  // These refusals come first, and get no suggestions.
  stay = stay_of(visit) catch refusal { return Quote { refusal: refusal.message } }
  check_arrival_is_ahead(stay, now) catch refusal { return Quote { refusal: refusal.message } }

  // Any other comes with the nearest times that work.
  room = room_near(db, none, stay)
  prove room.has_full_stay(visit.size, stay) == db.has_room_throughout(visit.size, stay, none)
  offer = {
    check_not_booked_twice(db, viewer, none, agency_id, registration, stay)
    plan_for(room, visit.size, stay, now)
  } catch refusal {
    visits = other_visits(db, viewer, none, agency_id, registration, nearby.reach(stay))
    return refused(refusal, stay, visits, moved => plan_for(room, visit.size, moved, now))
  }

  Quote { offer }
}

// What the planner needs for this stay, or for any that could be suggested in its place.
pub fn room_near(db: State, id: Str?, stay: Period) -> Apron {
  claim identical(result.stands, state.by_id(db.stands))
  claim every stand_id: Text { result.stands.get(stand_id) == db.stands.row(stand_id) }
  claim every stop: Stop {
    if nearby.reach(stay).covers(stop.period) {
      result.is_taken(stop) != db.nobody_else_has(stop, id)
    }
  }

  reach = nearby.reach(stay)
  db.apron(reach.start, id).during(reach)
}

// `offer_for` has to be what the quote itself uses, so that asking for a suggestion gets that very
// offer. One that overlapped any of the aircraft's other `visits` couldn't be accepted.
pub fn refused(
  refusal: CallError,
  stay: Period,
  visits: [Period],
  offer_for: pure fn(Period) -> Plan? fails CallError,
) -> Quote {
  claim result.offer is none
  claim every plan in result.nearby {
    any moved: Period {
      nearby.reach(stay).covers(moved)
        and can_be_asked(moved)
        and not visits.any(it => it.overlaps(moved))
        and offer_for(moved) returns offer
        and offer == plan
    }
  }

  claim every moved: Period {
    if nearby.is_in_reach(stay, moved)
        and can_be_asked(moved)
        and not visits.any(it => it.overlaps(moved))
        and offer_for(moved) returns some(plan) {
      result.nearby.first() is some(nearest) and nearby.is_as_near(stay, nearest, plan)
    }
  }

  found = nearby.offers(stay, moved => {
    if not can_be_asked(moved) or visits.any(it => it.overlaps(moved)) { return none }
    offer_for(moved) catch _ { none }
  })

  Quote { refusal: refusal.message, nearby: found }
}

// A stay can be booked until its arrival, from a year before.
pub spec fn is_in_book(stay: Period, now: Moment) -> Bool {
  now <= stay.start and stay.start - now <= 24h * 366
}

// The best that's open for a stay that hasn't begun.
pub fn plan_for(room: Apron, size: Dimensions, stay: Period, now: Moment) -> Plan {
  claim succeeds == (is_in_book(stay, now) and room.offer(size, stay) is not none)
  claim if succeeds { room.offer(size, stay) == result }

  check_arrival_is_ahead(stay, now)
  if stay.start - now > furthest_ahead {
    fail calls.invalid("The book is only open for a year ahead.")
  }

  room.offer(size, stay) else fail calls.invalid(why_no_offer(room, size, stay))
}

pub fn check_arrival_is_ahead(stay: Period, now: Moment) {
  if stay.start < now { fail calls.invalid("That arrival has already passed.") }
}

fn why_no_offer(room: Apron, size: Dimensions, stay: Period) -> Text {
  in_use = room.stands.values().filter(stand => stand.is_in_use).map(stand => stand.details)
  if in_use.is_empty() { return "The coordinator hasn't listed any stands yet." }

  shortest = in_use.filter(it => size.fits_in(it.largest)).map(it => it.least_time()).min()
    else return "No stand here is large enough for this aircraft."
  if stay.length() < shortest {
    return "The shortest stop for this aircraft is {airport_time.length(shortest)}."
  }

  if not room.has_short_stop(size, :drop_off, stay) {
    "No stand is free at the arrival, even for a short stop."
  } else if not room.has_short_stop(size, :pick_up, stay) {
    "No stand is free at the departure, even for a short stop."
  } else {
    "No stand is free throughout, and the stay is too short to fly away and come back."
  }
}

// An agent agrees to times, and not to a stand. So another stand will do, but two short stops are
// never booked for someone who was shown a full stay.
pub fn check_as_offered(plan: Plan, offered: Plan) {
  claim if succeeds { (plan is :full_stay(_)) == (offered is :full_stay(_)) }

  if plan.has_times_of(offered) { return }
  fail calls.invalid(match (offered, plan) {
    (:full_stay(_), :drop_and_go(_)) =>
      "Someone has just taken that full stay, so nothing was saved. Two short stops are still open."
    (:drop_and_go(_), :full_stay(_)) =>
      "A full stay has just opened, so nothing was saved. You can take that instead."
    else => "The offer has just changed, so nothing was saved. Please check its times again."
  })
}
