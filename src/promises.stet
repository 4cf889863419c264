// Proves that what an agent is shown agrees with what they can then save. Nothing calls this code.
// Each function asks for a quote and then acts on it, by the same exports that the page calls.
import server/backend { Tx, User }
import ../share/airport_time
import ../share/flight { Flight }
import ../share/plan { Period, Plan }
import ../share/request { Request, Visit }
import ../share/sizes { Dimensions }
import ./access { Viewer }
import ./apron
import ./booking { Booking }
import ./changes { edit_of }
import ./nearby
import ./offers
import ./other_visits { is_here_already, other_visits }
import ./parking
import ./state { State }
import ./tick
import ./typed_times { can_be_asked, stay_of }

// ## Requests

// A request's offer is just what booking it gives. The exception is a pair with nowhere to wait.
pub fn offer_is_what_is_booked(
  user: User,
  edit db: State,
  edit tx: Tx,
  asked: Request,
  agency_id: Text,
  accepted: Plan,
) -> ProofOnly<Bool> fails nothing {
  claim result

  Request { visit, flight } = asked
  viewer = access.viewer(db, user) catch _ { return proof_only(true) }
  access.check_may_book_for(db, viewer, agency_id) catch _ { return proof_only(true) }
  quote = offers.quote(user, db, tx.now, visit, flight.registration, agency_id) catch _ {
    return proof_only(false)
  }

  stay = stay_of(visit) catch _ { return proof_only(quote.offer is none) }
  (room, whole) = (offers.room_near(db, none, stay), db.apron(stay.start, none))
  proof apron.same_offer(room, whole, visit.size, stay)
  id = parking.book(user, edit db, edit tx, accepted, asked, agency_id) catch _ {
    return proof_only(quote.offer != accepted or has_nowhere_to_wait(accepted, flight))
  }

  proof_only(db.bookings.row(id)?.plan == quote.offer)
}

// Each suggestion for a request can be booked, and the booking gets just the stops that were shown.
pub fn suggestion_can_be_booked(
  user: User,
  edit db: State,
  edit tx: Tx,
  asked: Request,
  agency_id: Text,
  place: Int,
) -> ProofOnly<Bool> fails nothing {
  claim result

  Request { visit, flight } = asked
  viewer = access.viewer(db, user) catch _ { return proof_only(true) }
  access.check_may_book_for(db, viewer, agency_id) catch _ { return proof_only(true) }
  quote = offers.quote(user, db, tx.now, visit, flight.registration, agency_id) catch _ {
    return proof_only(false)
  }

  shown = copy quote.nearby.get(place) else return proof_only(true)
  if has_nowhere_to_wait(shown, flight) { return proof_only(true) }

  stay = stay_of(visit) catch _ { return proof_only(false) }
  room = offers.room_near(db, none, stay)
  whole = db.apron(shown.stay().start, none)
  prove nearby.reach(stay).covers(shown.stay())
  prove room.offer(visit.size, shown.stay()) == shown
  prove can_be_asked(shown.stay()) and offers.is_in_book(shown.stay(), tx.now)
  prove not is_here_already(db, viewer, none, agency_id, flight.registration, shown.stay())
  proof apron.same_offer(room, whole, visit.size, shown.stay())
  wanted = Request { visit: typed(visit.size, shown.stay()), flight }
  prove stay_of(wanted.visit) == shown.stay()
  id = parking.book(user, edit db, edit tx, shown, wanted, agency_id) catch _ {
    return proof_only(false)
  }

  proof_only(db.bookings.row(id)?.plan == shown)
}

// Whatever times within reach could have been booked in place of a request that gets no offer, the
// first suggestion is at least as near.
pub fn nearest_request_is_suggested(
  user: User,
  edit db: State,
  edit tx: Tx,
  asked: Request,
  agency_id: Text,
  other: Plan,
) -> ProofOnly<Bool> fails nothing {
  claim result

  Request { visit, flight } = asked
  stay = stay_of(visit) catch _ { return proof_only(true) }
  quote = offers.quote(user, db, tx.now, visit, flight.registration, agency_id) catch _ {
    return proof_only(true)
  }

  if quote.offer is not none or stay.start < tx.now { return proof_only(true) }

  moved = other.stay()
  viewer = access.viewer(db, user) catch _ { return proof_only(false) }
  (room, whole) = (offers.room_near(db, none, stay), db.apron(moved.start, none))
  visits = other_visits(db, viewer, none, agency_id, flight.registration, nearby.reach(stay))
  found = some(offers.plan_for(room, visit.size, moved, tx.now)) catch _ { none }
  is_tried = can_be_asked(moved) and not visits.any(it => it.overlaps(moved))
  prove if nearby.is_in_reach(stay, moved) and is_tried and found is some(plan) {
    quote.nearby.first() is some(nearest) and nearby.is_as_near(stay, nearest, plan)
  }

  best = some(offers.plan_for(whole, visit.size, moved, tx.now)) catch _ { none }
  prove if nearby.is_in_reach(stay, moved) { nearby.reach(stay).covers(moved) }
  prove if nearby.is_in_reach(stay, moved) { found == best } by {
    apron.same_offer(room, whole, visit.size, moved)
  }

  booked = booked_instead(user, viewer, edit db, edit tx, asked, agency_id, other)
    else return proof_only(true)
  proof_only(
    if nearby.is_in_reach(stay, moved) {
      quote.nearby.first() is some(nearest) and nearby.is_as_near(stay, nearest, booked)
    }
  )
}

// Accepts the other plan's times for the same flight, and returns what's booked.
fn booked_instead(
  user: User,
  viewer: Viewer,
  edit db: State,
  edit tx: Tx,
  asked: Request,
  agency_id: Text,
  other: Plan,
) -> Plan? fails nothing {
  proved require identical(access.viewer(db, user), viewer)

  claim if result is some(booked) {
    stay = other.stay()
    can_be_asked(stay)
      and not is_here_already(old db, viewer, none, agency_id, asked.flight.registration, stay)
      and offers.plan_for((old db).apron(stay.start, none), asked.visit.size, stay, (old tx).now)
        == booked
  }

  wanted = Request { visit: typed(asked.visit.size, other.stay()), flight: asked.flight }
  id = parking.book(user, edit db, edit tx, other, wanted, agency_id) catch _ { return none }
  prove stay_of(wanted.visit) == other.stay()
  db.bookings.get(id)?.plan
}

// ## Changes

// A change's offer is just what saving it gives, with the same exception as for a request. The box
// is only ticked if the quote asks for it.
pub fn offer_is_what_is_saved(
  user: User,
  edit db: State,
  edit tx: Tx,
  id: Text,
  asked: Request,
  accepted: Plan,
) -> ProofOnly<Bool> fails nothing {
  claim result

  Request { visit, flight } = asked
  current = changes.current(user, db, tx.now, id) catch _ { return proof_only(true) }
  saved = db.bookings.get(id) else return proof_only(false)
  quote = changes.quote(user, db, tx.now, id, visit, flight.registration) catch _ {
    return proof_only(false)
  }

  stay = stay_of(visit) catch _ { return proof_only(quote.offer is none) }
  (room, whole) = (offers.room_near(db, id, stay), db.apron(stay.start, id))
  proof changes.same_new_plan(room, whole, saved, visit.size, stay, tx.now)
  proof changes.same_new_plan(whole, room, saved, visit.size, stay, tx.now)
  viewer = access.viewer(db, user) catch _ { return proof_only(false) }
  best = some(changes.new_plan(whole, saved, visit.size, stay, tx.now)) catch _ { none }
  prove quote.offer
    == if is_here_already(db, viewer, id, saved.agency_id(), flight.registration, stay) {
      none
    } else {
      best
    }

  prove if quote.offer is not none {
    quote.frees_stand == tick.frees_stand(saved.plan, best, tx.now)
  }

  _ = changes.save(
    user,
    edit db,
    edit tx,
    id,
    accepted,
    edit_of(current, asked),
    quote.frees_stand,
  ) catch _ {
    return proof_only(quote.offer != accepted or has_nowhere_to_wait(accepted, flight))
  }

  proof_only(db.bookings.row(id)?.plan == quote.offer)
}

// Each suggestion for a change can be saved, and the booking gets just the stops that were shown.
pub fn suggestion_can_be_saved(
  user: User,
  edit db: State,
  edit tx: Tx,
  id: Text,
  asked: Request,
  registration: Text?,
  place: Int,
) -> ProofOnly<Bool> fails nothing {
  claim result

  Request { visit, flight } = asked
  viewer = access.viewer(db, user) catch _ { return proof_only(true) }
  current = changes.current(user, db, tx.now, id) catch _ { return proof_only(true) }
  if (registration else current.flight.registration) != flight.registration {
    return proof_only(true)
  }

  saved = db.bookings.get(id) else return proof_only(false)
  quote = changes.quote(user, db, tx.now, id, visit, registration) catch _ {
    return proof_only(false)
  }

  shown = copy quote.nearby.get(place) else return proof_only(true)
  if has_nowhere_to_wait(shown, flight) { return proof_only(true) }

  stay = stay_of(visit) catch _ { return proof_only(false) }
  room = offers.room_near(db, id, stay)
  whole = db.apron(shown.stay().start, id)
  prove nearby.reach(stay).covers(shown.stay())
  prove changes.new_plan(room, saved, visit.size, shown.stay(), tx.now) == shown
  prove can_be_asked(shown.stay())
  prove not is_here_already(db, viewer, id, saved.agency_id(), flight.registration, shown.stay())
  proof changes.same_new_plan(room, whole, saved, visit.size, shown.stay(), tx.now)
  wanted = Request { visit: typed(visit.size, shown.stay()), flight }
  prove stay_of(wanted.visit) == shown.stay()
  ticked = saved.plan.stand_at(tx.now)
  _ = changes.save(user, edit db, edit tx, id, shown, edit_of(current, wanted), ticked) catch _ {
    return proof_only(false)
  }

  proof_only(db.bookings.row(id)?.plan == shown)
}

// Whatever times within reach could have been saved in place of a change that gets no offer, the
// first suggestion is at least as near.
pub fn nearest_change_is_suggested(
  user: User,
  edit db: State,
  edit tx: Tx,
  id: Text,
  asked: Request,
  registration: Text?,
  other: Plan,
) -> ProofOnly<Bool> fails nothing {
  claim result

  Request { visit, flight } = asked
  current = changes.current(user, db, tx.now, id) catch _ { return proof_only(true) }
  if (registration else current.flight.registration) != flight.registration {
    return proof_only(true)
  }

  saved = db.bookings.get(id) else return proof_only(false)
  stay = stay_of(visit) catch _ { return proof_only(true) }
  quote = changes.quote(user, db, tx.now, id, visit, registration) catch _ {
    return proof_only(false)
  }

  if quote.offer is not none { return proof_only(true) }

  // Once the visit has begun, and its arrival is left alone, only the departure moves.
  moved = other.stay()
  if stay.start == saved.plan.stay().start and stay.start <= tx.now {
    if moved.start != stay.start or stay.end <= tx.now { return proof_only(true) }
  } else if stay.start < tx.now {
    return proof_only(true)
  }

  viewer = access.viewer(db, user) catch _ { return proof_only(false) }
  (room, whole) = (offers.room_near(db, id, stay), db.apron(moved.start, id))
  visits = other_visits(db, viewer, id, saved.agency_id(), flight.registration, nearby.reach(stay))
  found = some(changes.new_plan(room, saved, visit.size, moved, tx.now)) catch _ { none }
  is_tried = can_be_asked(moved) and not visits.any(it => it.overlaps(moved))
  prove if nearby.is_in_reach(stay, moved) and is_tried and found is some(plan) {
    quote.nearby.first() is some(nearest) and nearby.is_as_near(stay, nearest, plan)
  }

  best = some(changes.new_plan(whole, saved, visit.size, moved, tx.now)) catch _ { none }
  prove if nearby.is_in_reach(stay, moved) and best is not none { found == best } by {
    prove nearby.reach(stay).covers(moved)
    changes.same_new_plan(whole, room, saved, visit.size, moved, tx.now)
  }

  prove if nearby.is_in_reach(stay, moved) { nearby.reach(stay).covers(moved) }
  booked = saved_instead(user, viewer, edit db, edit tx, id, saved, current, asked, other)
    else return proof_only(true)
  proof_only(
    if nearby.is_in_reach(stay, moved) {
      quote.nearby.first() is some(nearest) and nearby.is_as_near(stay, nearest, booked)
    }
  )
}

// Accepts the other plan's times for the same flight, and returns what the booking then has.
fn saved_instead(
  user: User,
  viewer: Viewer,
  edit db: State,
  edit tx: Tx,
  id: Text,
  saved: Booking,
  current: Request,
  asked: Request,
  other: Plan,
) -> Plan? fails nothing {
  proved require identical(access.viewer(db, user), viewer)
    and db.bookings.row(id) is some(row)
    and identical(row, saved)

  claim if result is some(booked) {
    stay = other.stay()
    can_be_asked(stay)
      and not is_here_already(
        old db,
        viewer,
        id,
        saved.agency_id(),
        asked.flight.registration,
        stay,
      )
      and changes.new_plan(
        (old db).apron(stay.start, id),
        saved,
        asked.visit.size,
        stay,
        (old tx).now,
      ) == booked
  }

  wanted = Request { visit: typed(asked.visit.size, other.stay()), flight: asked.flight }
  ticked = saved.plan.stand_at(tx.now)
  _ = changes.save(user, edit db, edit tx, id, other, edit_of(current, wanted), ticked) catch _ {
    return none
  }

  prove stay_of(wanted.visit) == other.stay()
  db.bookings.get(id)?.plan
}

// ## Helpers

fn has_nowhere_to_wait(plan: Plan, flight: Flight) -> Bool {
  plan is :drop_and_go(_) and flight.waits_at.is_blank()
}

// What the form sends for this stay.
fn typed(size: Dimensions, stay: Period) -> Visit {
  Visit { size, arrival: airport_time.local(stay.start), departure: airport_time.local(stay.end) }
}
