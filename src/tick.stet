// The book can't know where an aircraft is. So a step only frees the stand that one is due on now
// if the person ticks a box to say that it isn't there, and the history then records that.
//
// `frees_stand` is always the stand that a step would free, and `not_on_stand` is what was ticked.
import calls
import ../share/plan { Plan }
import ./state { State }

// The stand that the aircraft is due on now, unless it's still there in the plan `after`, which is
// none for a cancellation. A new arrival always gives that stop up, even for one on the same stand.
pub fn frees_stand(before: Plan, after: Plan?, now: Moment) -> Text? {
  stand_id = try before.stand_at(now)
  stays_there = after is some(plan)
    and plan.stay().start == before.stay().start
    and plan.stand_at(now) == stand_id
  if stays_there { none } else { stand_id }
}

// The tick has to be for this very stand, since the aircraft may have been moved, or come back to
// another, while the form was open. A form that has a box for each of several aircraft passes
// `registration`, so that the refusal can say which.
pub fn check(frees_stand: Text?, not_on_stand: [Text], registration: Str? = none) {
  stand_id = frees_stand else return
  if not_on_stand.has(stand_id) { return }

  if registration is some(aircraft) {
    fail calls.invalid(
      "{aircraft} is due on its stand now, so nothing was saved. If it isn't there, tick its box."
    )
  }

  fail calls.invalid(
    "This aircraft is due on its stand now, so nothing was saved. If it isn't there, tick the box.",
    field: "not_on_stand",
  )
}

// What a form with just one box has ticked.
pub fn one_box(not_on_stand: Text?) -> List<Text> {
  if not_on_stand is some(stand_id) { [stand_id] } else { [] }
}

// ## What the steps claim
// These go by the saved rows, and use nothing above, so a slip there can't fool them.

// Whether the booking still has the stand that it had at this moment, or else the aircraft was said
// not to be on that stand.
pub spec fn keeps_stand(
  before: State,
  after: State,
  id: Str,
  now: Moment,
  not_on_stand: Text?,
) -> Bool {
  was = before.bookings.row(id) else return true
  every stop in [was.plan.first(), was.plan.last()] {
    if was.holds(stop) and stop.period.has(now) and stop.stand_id != not_on_stand {
      after.bookings.row(id) is some(booking)
        and any kept in [booking.plan.first(), booking.plan.last()] {
          booking.holds(kept) and kept.period.has(now) and kept.stand_id == stop.stand_id
        }
    }
  }
}

// Every stop that's under way is still held, on its own stand, unless the aircraft was said not to
// be there.
pub spec fn keeps_parked_stands(
  start: State,
  db: State,
  now: Moment,
  not_on_stand: [Text],
) -> Bool {
  every id: Text {
    if start.bookings.row(id) is some(was) {
      every stop in [was.plan.first(), was.plan.last()] {
        if was.holds(stop) and stop.period.has(now) and not not_on_stand.has(stop.stand_id) {
          db.bookings.row(id) is some(booking) and booking.holds(stop)
        }
      }
    }
  }
}
