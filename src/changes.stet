// Changing a booking's times, its aircraft or its note. The booking keeps what it has until the new
// plan is saved in its place.
import calls { Edit }
import server/backend { Now, Tx, User }
import server/private_rows { Private }
import ../share/airport_time
import ../share/plan { Plan }
import ../share/request { Request, Visit }
import ./access { Viewer }
import ./booking { Booking }
import ./offers { Quote }
import ./parking
import ./state { State }

export query current(user: User, db: State, now: Now, id: Text) -> Request {
  viewer = access.viewer(db, user)
  request_of(viewer, parking.changeable(db, viewer, id, now))
}

// `asked` is none while the form is incomplete.
export query quote(user: User, db: State, now: Now, id: Text, asked: Visit?) -> Quote {
  saved = parking.changeable(db, access.viewer(db, user), id, now)
  visit = asked else return Quote {}
  offer = new_plan(db, id, saved, visit, now) catch refusal {
    stay = offers.stay_of(visit) catch _ { return Quote { refusal: refusal.message } }
    return offers.refused(offers.room_near(db, id, stay), visit.size, stay, now, refusal.message)
  }

  Quote { offer }
}

export mutation save(
  user: User,
  edit db: State,
  edit tx: Tx,
  id: Text,
  offered: Plan,
  change: Edit<Request>,
) -> Request {
  claim if fails { identical(db, old db) }

  viewer = access.viewer(db, user)
  saved = parking.changeable(db, viewer, id, tx.now)
  request = change.over(request_of(viewer, saved))
  plan = new_plan(db, id, saved, request.visit, tx.now)
  offers.check_as_offered(plan, offered)
  flight = Private(saved.agency_id(), parking.checked_flight(request.flight, plan))
  changed = Booking { size: request.visit.size, plan, flight }
  parking.check_not_booked_twice(db, viewer, id, changed)

  as_saved = request_of(viewer, changed)
  if changed != saved { parking.save(edit db, edit tx, id, changed, :changed) }
  as_saved
}

fn new_plan(db: State, id: Str, saved: Booking, visit: Visit, now: Moment) -> Plan {
  (stay, old_stay) = (offers.stay_of(visit), saved.plan.stay())
  is_same_arrival = stay.start == old_stay.start and visit.size == saved.size
  if is_same_arrival and stay.end == old_stay.end { return saved.plan }

  // A flight that's running late can be given a new arrival even after its old one has passed.
  if not is_same_arrival or now < stay.start {
    return offers.plan_for(db.apron(stay.start, id), visit.size, stay, now)
  }

  if stay.end <= now { fail calls.invalid("That departure has already passed.") }

  db.apron(stay.start, id).with_departure(saved.size, saved.plan, stay.end, now)
    else fail calls.invalid("This visit has begun, and there's no room for it to end at that time.")
}

fn request_of(viewer: Viewer, saved: Booking) -> Request {
  stay = saved.plan.stay()
  Request {
    visit: Visit {
      size: saved.size,
      arrival: airport_time.local(stay.start),
      departure: airport_time.local(stay.end),
    },
    flight: access.flight(viewer, saved) else panic("the viewer was given this booking"),
  }
}
