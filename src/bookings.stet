// Reading bookings. An agent gets their own agency's, and a coordinator everyone's.
import calls
import json { Json }
import server/backend { Now, User }
import ../share/flight { Flight }
import ../share/plan { Part, Period, Plan, Stop }
import ../share/sizes { Dimensions }
import ./access { Viewer }
import ./account
import ./booking { Booking }
import ./entries { ListedEntry }
import ./state { Agencies, State, agency_name }
import ./tick

pub type Step = booking.Step

// What a booking held, and for which aircraft, when someone decided to convert, move or cancel it.
// The page sends this back, and is refused if it's out of date.
pub data Reservation {
  id: Text,
  registration: Text,
  size: Dimensions,
  plan: Plan,
  is_canceled: Bool,
}

pub fn Reservation.new(id: Str, saved: Booking, flight: Flight) -> Reservation {
  Booking { size, plan, is_canceled, .. } = saved
  Reservation { id, registration: flight.registration, size, plan, is_canceled }
}

// Where the plan has the aircraft now. The book doesn't know where it really is.
pub table Phase | label: Str {
  expected      | "Expected"
  on_stand      | "On stand"
  away          | "Away"
  departed      | "Departed"
  canceled      | "Canceled"
}

pub data Summary { reservation: Reservation, agency: Text, flight: Flight, phase: Phase }

pub data HistoryLine {
  time: Moment,
  person: Text,
  step: Step,
  plan: Plan,
  reason: Text,
  not_on_stand: Text?,
}

// The other stands that a coordinator could move one stop to.
pub data Move { part: Part, period: Period, stand_ids: List<Text> }

// `opening` is the full stay that a pair of short stops could be converted to, and `frees_stand` is
// the stand that canceling would need a tick for. `entry` is its latest on the waiting list.
pub data Details {
  summary: Summary,
  opening: Stop?,
  frees_stand: Text?,
  moves: List<Move>,
  history: List<HistoryLine>,
  entry: ListedEntry?,
}

// A page that was loaded from an earlier release reads it by this name.
Details is Json { frees_stand as "due_on" }

export query one(user: User, db: State, now: Now, id: Text) -> Details {
  viewer = access.viewer(db, user)
  saved = access.booking(db, viewer, id)
  history = access.history(db, viewer, id).map(event => HistoryLine {
    time: event.time,
    person: account.name_of(db, event.person_id),
    step: event.step,
    plan: event.plan,
    reason: event.reason,
    not_on_stand: event.not_on_stand,
  })

  summary = summarize(db.agencies, viewer, id, saved, now) else fail calls.not_found()
  moves = if viewer.is_coordinator { possible_moves(db, id, saved, now) } else { [] }
  Details {
    summary,
    opening: db.opening_for(id, saved, now),
    frees_stand: tick.frees_stand(saved.plan, after: none, now),
    moves,
    history,
    entry: entries.latest_of(db, viewer, id, now),
  }
}

fn possible_moves(db: State, id: Str, saved: Booking, now: Moment) -> List<Move> {
  room = db.apron(saved.plan.stay().start, id)
  unfinished = saved.plan.parts().filter(((_, stop)) => saved.holds(stop) and stop.period.end > now)
  unfinished.map(((part, stop)) => {
    others = room.open_stops(saved.size, :whole_stay, stop.period).filter(it => it != stop)
    Move { part, period: stop.period, stand_ids: others.map(it => it.stand_id) }
  })
}

// Returns none for another agency's booking.
pub fn summarize(
  agencies: Agencies,
  viewer: Viewer,
  id: Str,
  saved: Booking,
  now: Moment,
) -> Summary? {
  flight = try access.flight(viewer, saved)
  Summary {
    flight,
    reservation: Reservation(id, saved, flight),
    agency: agency_name(agencies, saved),
    phase: phase_of(saved, now),
  }
}

fn phase_of(saved: Booking, now: Moment) -> Phase {
  (first, last) = (saved.plan.first().period, saved.plan.last().period)
  if saved.is_canceled {
    :canceled
  } else if now < first.start {
    :expected
  } else if first.has(now) or last.has(now) {
    :on_stand
  } else if now < last.start {
    :away
  } else {
    :departed
  }
}
