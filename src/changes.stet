// Changing a booking's times, its aircraft or its note. The booking keeps what it has until the new
// plan is saved in its place.
import calls { Edit }
import server/backend { Now, Tx, User }
import server/private_rows { Private }
import ../share/airport_time
import ../share/plan { Period, Plan }
import ../share/request { Request, RequestForm, Visit }
import ../share/sizes { Dimensions }
import ./access { Viewer }
import ./apron { Apron }
import ./booking { Booking }
import ./nearby
import ./offers { Quote }
import ./other_visits { check_not_booked_twice, is_here_already, other_visits }
import ./parking
import ./state { State }
import ./tick
import ./typed_times { stay_of }

export query current(user: User, db: State, now: Now, id: Text) -> Request {
  viewer = access.viewer(db, user)
  request_of(viewer, parking.changeable(db, viewer, id, now))
}

// `asked` is none while the form is incomplete. The registration is the booking's own if none is
// given.
export query quote(
  user: User,
  db: State,
  now: Now,
  id: Text,
  asked: Visit?,
  registration: Text? = none,
) -> Quote {
  viewer = access.viewer(db, user)
  saved = parking.changeable(db, viewer, id, now)
  visit = asked else return Quote {}

  // These refusals come first, and get no suggestions.
  stay = stay_of(visit) catch refusal { return Quote { refusal: refusal.message } }
  room = offers.room_near(db, id, stay)
  keeps_arrival = saved.keeps_arrival(stay, now)
  {
    if keeps_arrival {
      check_can_go_on(room, saved, visit.size, stay, now)
    } else {
      offers.check_arrival_is_ahead(stay, now)
    }
  } catch refusal {
    return Quote { refusal: refusal.message }
  }

  // Any other comes with the nearest times that work.
  aircraft = registration else request_of(viewer, saved).flight.registration
  offer = {
    check_not_booked_twice(db, viewer, id, saved.agency_id(), aircraft, stay)
    new_plan(room, saved, visit.size, stay, now)
  } catch refusal {
    visits = other_visits(db, viewer, id, saved.agency_id(), aircraft, nearby.reach(stay))
    return offers.refused(refusal, stay, visits, moved => {
      if keeps_arrival and moved.start != stay.start { return none }
      new_plan(room, saved, visit.size, moved, now)
    })
  }

  Quote { offer, frees_stand: tick.frees_stand(saved.plan, offer, now) }
}

// `not_on_stand` is the stand that the person says the aircraft isn't on.
export mutation save(
  user: User,
  edit db: State,
  edit tx: Tx,
  id: Text,
  offered: Plan,
  change: Edit<RequestForm>,
  not_on_stand: Text? = none,
) -> RequestForm {
  claim succeeds
    == ((old db).bookings.row(id) is some(before)
      and access.works_for(old db, user, before.agency_id())
      and not before.is_canceled
      and (old tx).now < before.plan.stay().end
      and access.viewer(old db, user) returns viewer
      and edited(change, viewer, before) returns request
      and stay_of(request.visit) returns stay
      and new_plan(
        (old db).apron(stay.start, id),
        before,
        request.visit.size,
        stay,
        (old tx).now,
      ) returns plan
      and plan.has_times_of(offered)
      and (stay.start == before.plan.stay().start
        or before.plan.stand_at((old tx).now) is none
        or before.plan.stand_at((old tx).now) == not_on_stand)
      and (plan is :full_stay(_) or not request.flight.waits_at.is_blank())
      and not is_here_already(
        old db,
        viewer,
        id,
        before.agency_id(),
        request.flight.registration,
        stay,
      ))
  claim if fails { identical(db, old db) }
  claim db.bookings.differs_only_at(old db.bookings, id)
  claim tick.keeps_stand(old db, db, id, (old tx).now, not_on_stand)
  claim if succeeds {
    (old db).bookings.row(id) is some(before)
      and db.bookings.row(id) is some(after)
      and edited(change, access.viewer(old db, user), before) returns request
      and stay_of(request.visit) returns stay
      and after.plan
        == new_plan((old db).apron(stay.start, id), before, request.visit.size, stay, (old tx).now)
      and after.size == request.visit.size
      and not after.is_canceled
  }

  claim if succeeds and (old db).bookings.row(id) is some(before) {
    viewer = access.viewer(old db, user)
    request = edited(change, viewer, before)
    after = changed_booking(old db, viewer, id, before, request, offered, (old tx).now)
    identical(
      db,
      if after == before {
        old db
      } else {
        frees_stand = tick.frees_stand(before.plan, after.plan, (old tx).now)
        parking.after_saving(old db, old tx, id, after, :changed, frees_stand: frees_stand)
      },
    )
  }

  viewer = access.viewer(db, user)
  saved = parking.changeable(db, viewer, id, tx.now)
  changed = changed_booking(db, viewer, id, saved, edited(change, viewer, saved), offered, tx.now)
  frees_stand = tick.frees_stand(saved.plan, changed.plan, tx.now)
  tick.check(frees_stand, tick.one_box(not_on_stand))
  as_saved = RequestForm(request_of(viewer, changed))
  if changed != saved {
    parking.save(edit db, edit tx, id, changed, :changed, frees_stand: frees_stand)
  }

  prove if (old db).is_valid() { db.is_valid() }
  as_saved
}

// What was typed. This fails if the booking is no longer as the person saw it.
pub fn edited(change: Edit<RequestForm>, viewer: Viewer, saved: Booking) -> Request {
  // `save` and its claims both rely on this, so only this claim would notice it skipping the check.
  claim succeeds == (change.over(RequestForm(request_of(viewer, saved))) returns _)

  change.over(RequestForm(request_of(viewer, saved))).request()
}

// What the form would send, for claims and tests.
pub fn edit_of(was: Request, wanted: Request) -> Edit<RequestForm> {
  Edit.of(RequestForm(was), RequestForm(wanted))
}

// What the booking becomes, if this change is still on offer.
pub fn changed_booking(
  db: State,
  viewer: Viewer,
  id: Str,
  saved: Booking,
  request: Request,
  offered: Plan,
  now: Moment,
) -> Booking {
  proved require identical(db.bookings.row(id), some(saved)) and not saved.is_canceled

  // These are what the rules of the saved data will ask of it.
  claim if succeeds {
    db.may_have(result.plan.first(), id) and db.may_have(result.plan.last(), id)
  }

  claim if succeeds {
    db.suits(result.plan.first(), result, saved, now)
      and db.suits(result.plan.last(), result, saved, now)
  }

  claim if succeeds and state.is_new_pair(saved, result, now) {
    not db.has_room_throughout(result.size, result.plan.stay(), id)
      and db.is_shortest(result.plan.first())
      and db.is_shortest(result.plan.last())
  }

  (size, stay) = (request.visit.size, stay_of(request.visit))
  plan = new_plan(db.apron(stay.start, id), saved, size, stay, now)
  offers.check_as_offered(plan, offered)
  (agency_id, flight) = (saved.agency_id(), parking.checked_flight(request.flight, plan))
  check_not_booked_twice(db, viewer, id, agency_id, request.flight.registration, stay)
  Booking { size, plan, flight: Private(agency_id, flight) }
}

pub fn new_plan(room: Apron, saved: Booking, size: Dimensions, stay: Period, now: Moment) -> Plan {
  claim if succeeds { result.stay() == stay }
  claim if succeeds and now < saved.departure() {
    now < stay.end and (now <= stay.start or stay.start == saved.plan.stay().start)
  }

  // Changing anything but the times or the size leaves the stops alone.
  claim if stay == saved.plan.stay() and size == saved.size { succeeds and result == saved.plan }

  // Any other pair is one that a new request would get, unless the aircraft has landed.
  claim if succeeds and state.is_new_pair(saved, Booking { ..saved, size, plan: result }, now) {
    room.offer(size, stay) == result
  }

  // Once the visit has begun, the stops also stay for a new size that fits those that aren't over.
  claim if stay == saved.plan.stay()
      and stay.start <= now
      and room.still_fits(size, saved.plan, now) {
    succeeds and result == saved.plan
  }

  // A new departure or size never takes an aircraft off the stand that it's on, changes a stop
  // that's over, or gives an aircraft that's away a stand for time that has passed.
  claim if succeeds
      and stay.start == saved.plan.stay().start
      and stay.start <= now < saved.departure() {
    (first, last) = (saved.plan.first(), saved.plan.last())
    if first.period.has(now) {
      result.first().stand_id == first.stand_id and result.first().period.has(now)
    } else if last.period.has(now) {
      result.first() == first
        and result.last().stand_id == last.stand_id
        and result.last().period.start == last.period.start
    } else {
      result.first() == first and (result.last() == last or result.last().period.start >= now)
    }
  }

  old_stay = saved.plan.stay()
  if stay == old_stay and size == saved.size { return saved.plan }

  // A flight that's running late can be given a new arrival even after its old one has passed.
  if not saved.keeps_arrival(stay, now) { return offers.plan_for(room, size, stay, now) }
  if stay == old_stay and room.still_fits(size, saved.plan, now) { return saved.plan }

  check_can_go_on(room, saved, size, stay, now)
  room.with_departure(size, saved.plan, stay.end, now)
    else fail calls.invalid("This visit has begun, and there's no room for it to end at that time.")
}

// Refuses a visit that keeps its arrival, if it has outgrown the stand that it's due on now, or
// would already have left.
fn check_can_go_on(room: Apron, saved: Booking, size: Dimensions, stay: Period, now: Moment) {
  if size != saved.size
      and saved.plan.stop_at(now) is some(stop)
      and not room.is_large_enough(size, stop) {
    fail calls.invalid(
      "This aircraft's stand is too small for that size. A coordinator has to move the aircraft first."
    )
  }

  if stay.end <= now { fail calls.invalid("That departure has already passed.") }
}

pub fn request_of(viewer: Viewer, saved: Booking) -> Request {
  stay = saved.plan.stay()
  Request {
    visit: Visit {
      size: saved.size,
      arrival: airport_time.local(stay.start),
      departure: airport_time.local(stay.end),
    },
    flight: access.flight(viewer, saved) else panic("the viewer was given this booking"),
  }
}

// A stop that's outside the new stay can't change what's offered for it.
pub proof fn same_new_plan(
  one: Apron,
  other: Apron,
  saved: Booking,
  size: Dimensions,
  stay: Period,
  now: Moment,
) {
  require one.agrees_with(other, stay)

  claim if new_plan(one, saved, size, stay, now) returns plan {
    new_plan(other, saved, size, stay, now) == plan
  }

  apron.same_offer(one, other, size, stay)
  if stay.start == saved.plan.stay().start {
    apron.same_departure(one, other, size, saved.plan, stay, now)
  }
}
