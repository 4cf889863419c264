// Making a booking, and everything that's done to it afterward. Each is one transaction, so a
// refusal leaves the booking just as it was. The claims here are about the call itself. The waiting
// list is served after it, in the same transaction (serving.stet).
import calls { Seen }
import server/backend { Tx, User }
import server/private_rows { Private }
import ../share/flight { Flight, Note }
import ../share/plan { Part, Period, Plan, Stop }
import ../share/request { Request }
import ./access { Viewer }
import ./booking { Booking, Event, Step }
import ./bookings { Reservation }
import ./offers
import ./other_visits { check_not_booked_twice, is_here_already }
import ./roles { Role }
import ./state { State }
import ./tick
import ./typed_times { stay_of }

// `offered` is what the agent was shown. It comes from the browser, so it's only compared.
export mutation book(
  user: User,
  edit db: State,
  edit tx: Tx,
  offered: Plan,
  request: Request,
  agency_id: Text,
) -> Text {
  claim succeeds
    == (access.works_for(old db, user, agency_id)
      and (old db).agencies.row(agency_id) is not none
      and access.viewer(old db, user) returns viewer
      and stay_of(request.visit) returns stay
      and offers.plan_for(
        (old db).apron(stay.start, none),
        request.visit.size,
        stay,
        (old tx).now,
      ) returns plan
      and plan.has_times_of(offered)
      and (plan is :full_stay(_) or not request.flight.waits_at.is_blank())
      and not is_here_already(old db, viewer, none, agency_id, request.flight.registration, stay))
  claim if fails { identical(db, old db) }
  claim if succeeds {
    stay = stay_of(request.visit)
    db.bookings.differs_only_at(old db.bookings, result)
      and (old db).bookings.row(result) is none
      and (every entry_id: Text { db.entries.row(entry_id)?.booking_id != result })
      and db.bookings.row(result) is some(booking)
      and booking.plan == (old db).apron(stay.start, none).offer(request.visit.size, stay)
      and booking.size == request.visit.size
      and booking.agency_id() == agency_id
      and not booking.is_canceled
  }

  claim if succeeds {
    booking =
      new_booking(old db, access.viewer(old db, user), offered, request, agency_id, (old tx).now)
    identical((result, db), after_adding(old db, old tx, booking))
  }

  booking = new_booking(db, access.viewer(db, user), offered, request, agency_id, tx.now)
  add(edit db, edit tx, booking)
}

// What the request would be booked as, if it's still on offer.
pub fn new_booking(
  db: State,
  viewer: Viewer,
  offered: Plan,
  request: Request,
  agency_id: Str,
  now: Moment,
) -> Booking {
  claim if succeeds {
    result.flight.owner == agency_id and viewer.acts_for(agency_id)
  }

  access.check_may_book_for(db, viewer, agency_id)

  (size, stay) = (request.visit.size, stay_of(request.visit))
  plan = offers.plan_for(db.apron(stay.start, none), size, stay, now)
  offers.check_as_offered(plan, offered)
  flight = checked_flight(request.flight, plan)
  check_not_booked_twice(db, viewer, none, agency_id, request.flight.registration, stay)
  Booking { size, plan, flight: Private(agency_id, flight) }
}

// Swaps two short stops for a full stay in one step. They're never given up first, in the hope of
// getting it.
export mutation convert(user: User, edit db: State, edit tx: Tx, seen: Seen<Reservation>) {
  claim succeeds
    == ((old db).bookings.row(seen.value.id) is some(before)
      and access.works_for(old db, user, before.agency_id())
      and is_as_seen(seen.value, access.viewer(old db, user), before)
      and can_convert(old db, seen.value.id, before, (old tx).now))
  claim if fails { identical(db, old db) }
  claim db.bookings.differs_only_at(old db.bookings, seen.value.id)
  claim tick.keeps_stand(old db, db, seen.value.id, (old tx).now, none)
  claim if succeeds {
    (old db).bookings.row(seen.value.id) is some(before)
      and db.bookings.row(seen.value.id) is some(after)
      and not after.is_canceled
      and after.plan is :full_stay(stop)
      and stop.period == before.plan.stay()
      and identical(after, Booking { ..before, plan: after.plan })
      and ((old tx).now < stop.period.start or stop.stand_id == before.plan.first().stand_id)
  }

  claim if succeeds {
    booking = converted(old db, access.viewer(old db, user), seen, (old tx).now)
    identical(db, after_saving(old db, old tx, seen.value.id, booking, :converted))
  }

  booking = converted(db, access.viewer(db, user), seen, tx.now)
  save(edit db, edit tx, seen.value.id, booking, :converted)
}

pub fn converted(db: State, viewer: Viewer, seen: Seen<Reservation>, now: Moment) -> Booking {
  saved = current_booking(db, viewer, seen, now)
  stop = db.opening_for(seen.value.id, saved, now)
    else fail calls.invalid(why_no_opening(saved.plan, now))
  Booking { ..saved, plan: :full_stay(stop) }
}

// Any stand will do until the aircraft lands, and then only its own, until the drop-off is over.
spec fn can_convert(db: State, id: Str, booking: Booking, now: Moment) -> Bool {
  :drop_and_go(pair) = booking.plan else return false
  if booking.is_canceled or now >= pair.drop_off.period.end { return false }

  period = Period { start: pair.drop_off.period.start, end: pair.pick_up.period.end }
  if now < period.start { return db.has_room_throughout(booking.size, period, id) }
  db.has_room(booking.size, Stop { stand_id: pair.drop_off.stand_id, period }, id)
}

fn why_no_opening(plan: Plan, now: Moment) -> Text {
  if plan is :full_stay(_) {
    "This is already a full stay."
  } else if now >= plan.first().period.end {
    "It's too late, since the drop-off is over. You still have your pick-up."
  } else {
    "That full stay is no longer open. You still have both short stops."
  }
}

export mutation move(
  user: User,
  edit db: State,
  edit tx: Tx,
  seen: Seen<Reservation>,
  part: Part,
  stand_id: Text,
) {
  claim succeeds
    == (user.role >= Role.coordinator.rank()
      and (old db).bookings.row(seen.value.id) is some(before)
      and is_as_seen(seen.value, access.viewer(old db, user), before)
      and can_move(old db, seen.value.id, before, part, stand_id, (old tx).now))
  claim db.bookings.differs_only_at(old db.bookings, seen.value.id)
  claim if succeeds {
    (old db).bookings.row(seen.value.id) is some(before)
      and before.plan.moved(part, stand_id) is some(moved)
      and identical(db.bookings.row(seen.value.id), some(Booking { ..before, plan: moved }))
  }

  viewer = access.viewer(db, user)
  access.check_is_coordinator(viewer)
  (id, saved) = (seen.value.id, current_booking(db, viewer, seen, tx.now))
  plan = saved.plan.moved(part, stand_id) else fail calls.invalid("This booking has no such stop.")
  stop = if part is :pick_up { plan.last() } else { plan.first() }
  if stop.period.end <= tx.now { fail calls.invalid("That stop is over.") }
  if not db.apron(stop.period.start, id).is_open(saved.size, stop) {
    fail calls.invalid("That stand can't take this stop now, so nothing was moved.")
  }

  save(edit db, edit tx, id, Booking { ..saved, plan }, :moved)
}

// A stop can move until it's over, to a stand that has room for all of it.
spec fn can_move(
  db: State,
  id: Str,
  booking: Booking,
  part: Part,
  stand_id: Text,
  now: Moment,
) -> Bool {
  not booking.is_canceled and any (own, stop) in booking.plan.parts() {
    own == part
      and now < stop.period.end
      and db.has_room(booking.size, Stop { ..stop, stand_id }, id)
  }
}

// This frees both short stops, or the full stay. It's allowed after the arrival's time, since the
// aircraft may never have come. `not_on_stand` is the stand that the person says it isn't on.
export mutation cancel(
  user: User,
  edit db: State,
  edit tx: Tx,
  seen: Seen<Reservation>,
  reason: Note,
  not_on_stand: Text? = none,
) {
  claim succeeds
    == ((old db).bookings.row(seen.value.id) is some(before)
      and access.works_for(old db, user, before.agency_id())
      and is_as_seen(seen.value, access.viewer(old db, user), before)
      and not before.is_canceled
      and (old tx).now < before.plan.stay().end
      and (before.plan.stand_at((old tx).now) is none
        or before.plan.stand_at((old tx).now) == not_on_stand))
  claim if fails { identical(db, old db) }
  claim tick.keeps_stand(old db, db, seen.value.id, (old tx).now, not_on_stand)
  claim db.bookings.differs_only_at(old db.bookings, seen.value.id)
  claim if succeeds {
    (old db).bookings.row(seen.value.id) is some(before)
      and identical(db.bookings.row(seen.value.id), some(Booking { ..before, is_canceled: true }))
  }

  saved = current_booking(db, access.viewer(db, user), seen, tx.now)
  frees_stand = tick.frees_stand(saved.plan, after: none, tx.now)
  tick.check(frees_stand, tick.one_box(not_on_stand))
  canceled = Booking { ..saved, is_canceled: true }
  save(edit db, edit tx, seen.value.id, canceled, :canceled, reason, frees_stand: frees_stand)
}

pub fn changeable(db: State, viewer: Viewer, id: Str, now: Moment) -> Booking {
  saved = access.booking(db, viewer, id)
  if saved.is_canceled { fail calls.invalid("This booking has been canceled.") }
  if saved.departure() <= now { fail calls.invalid("This visit is over.") }

  saved
}

// Returns the booking if it can still be changed, and is as the person saw it.
pub fn current_booking(db: State, viewer: Viewer, seen: Seen<Reservation>, now: Moment) -> Booking {
  saved = changeable(db, viewer, seen.value.id, now)
  flight = access.flight(viewer, saved) else panic("the viewer was given this booking")
  seen.check_unchanged(Reservation(seen.value.id, saved, flight))
  saved
}

// Whether the booking is for the aircraft that the person saw, and has the stops that they saw.
spec fn is_as_seen(seen: Reservation, viewer: Viewer, booking: Booking) -> Bool {
  access.flight(viewer, booking)?.registration == seen.registration
    and booking.size == seen.size
    and booking.plan == seen.plan
    and booking.is_canceled == seen.is_canceled
}

pub fn checked_flight(flight: Flight, plan: Plan) -> Flight {
  if plan is :drop_and_go(_) and flight.waits_at.is_blank() {
    fail calls.invalid(
      "Say where the aircraft will wait between its stops.",
      field: "flight.waits_at",
    )
  }

  tidied(flight)
}

pub fn tidied(flight: Flight) -> Flight {
  Flight { ..flight, registration: flight.registration.trim().upper_ascii() }
}

fn add(edit db: State, edit tx: Tx, booking: Booking) -> Text {
  id = tx.new_id()
  if db.entries.count_by(it => it.booking, id) > 0 {
    panic("no entry has a new id for its booking")
  }

  db.bookings.insert(id, booking)
  record(edit db, edit tx, id, booking, :booked)
  proof state.own_row_is_ignored(old db, db, id, none, booking.size, booking.plan.stay())
  id
}

// The same as a value, for claims.
pub fn after_adding(db: State, tx: Tx, booking: Booking) -> (Text, State) {
  var after = copy db, scratch = copy tx

  // allow(lost-edit): only the book is wanted.
  id = add(edit after, edit scratch, booking)
  (id, after)
}

pub fn save(
  edit db: State,
  edit tx: Tx,
  id: Str,
  booking: Booking,
  step: Step,
  reason: Str = "",
  frees_stand: Text? = none,
) {
  db.bookings.put(id, booking)
  record(edit db, edit tx, id, booking, step, reason, frees_stand: frees_stand)
  proof state.own_row_is_ignored(old db, db, id, id, booking.size, booking.plan.stay())
  proof state.stays_valid(old db, db, id)
}

// The same as a value, for claims.
pub fn after_saving(
  db: State,
  tx: Tx,
  id: Str,
  booking: Booking,
  step: Step,
  frees_stand: Text? = none,
) -> State {
  var after = copy db, scratch = copy tx

  // allow(lost-edit): only the book is wanted.
  save(edit after, edit scratch, id, booking, step, frees_stand: frees_stand)
  after
}

// Adds a line to the booking's history. If the step frees a stand, its tick has been checked.
pub fn record(
  edit db: State,
  edit tx: Tx,
  id: Str,
  booking: Booking,
  step: Step,
  reason: Str = "",
  frees_stand: Text? = none,
) {
  event = Event {
    time: tx.now,
    person_id: tx.user_id,
    step,
    plan: booking.plan,
    reason,
    not_on_stand: frees_stand,
  }

  db.history.insert((id, tx.new_id()), Private(booking.agency_id(), event))
}
