// What clearing a stand has to do, in terms of the saved rows.
part of clearing

// Each effect has come true, and no other booking has changed.
pub spec fn does_just(
  start: State,
  db: State,
  effects: [Effect],
  closed: Stop,
  now: Moment,
) -> Bool {
  (every effect in effects { has_come_true(start, db, effect, closed, now) }) and every id: Text {
    identical(db.bookings.row(id), start.bookings.row(id))
      or any effect in effects { effect.id == id }
  }
}

spec fn has_come_true(start: State, db: State, effect: Effect, closed: Stop, now: Moment) -> Bool {
  Effect { id, plan, fate, frees_stand, .. } = effect
  was = start.bookings.row(id) else return false
  not was.is_canceled and was.plan == plan and has_stop_in_way(plan, closed, now) and match fate {
    :moved(moved) => identical(db.bookings.row(id), some(Booking { ..was, plan: moved }))
      and is_moved_clear(db, id, was, moved, closed, now)
      and frees_stand
        == (if plan.stop_at(now) is some(stop) and is_in_way(stop, closed, now) {
          some(stop.stand_id)
        } else {
          none
        })
    :canceled => identical(db.bookings.row(id), some(Booking { ..was, is_canceled: true }))
      and frees_stand == plan.stand_at(now)
  }
}

// Whether each stop in the way has its times on another stand that has room, and the rest is as it
// was.
spec fn is_moved_clear(
  db: State,
  id: Str,
  was: Booking,
  plan: Plan,
  closed: Stop,
  now: Moment,
) -> Bool {
  (plan is :full_stay(_)) == (was.plan is :full_stay(_))
    and may_become(db, id, was.size, was.plan.first(), plan.first(), closed, now)
    and may_become(db, id, was.size, was.plan.last(), plan.last(), closed, now)
}

spec fn may_become(
  db: State,
  id: Str,
  size: Dimensions,
  stop: Stop,
  new: Stop,
  closed: Stop,
  now: Moment,
) -> Bool {
  if not is_in_way(stop, closed, now) { return new == stop }
  new.period == stop.period and new.stand_id != stop.stand_id and db.has_room(size, new, id)
}

// Whether the stop is in the way, and no other stand has room for it.
spec fn is_trapped(
  db: State,
  id: Str,
  size: Dimensions,
  stop: Stop,
  closed: Stop,
  now: Moment,
) -> Bool {
  is_in_way(stop, closed, now) and every stand_id: Text {
    stand_id == stop.stand_id or not db.has_room(size, Stop { ..stop, stand_id }, id)
  }
}

spec fn is_out_of_way(db: State, id: Str, closed: Stop, now: Moment) -> Bool {
  if db.bookings.row(id) is some(booking) {
    booking.is_canceled or not has_stop_in_way(booking.plan, closed, now)
  }
}

// Whether each stop that's under way, and would be moved or canceled, is on one of these stands.
pub spec fn are_ticked(effects: [Effect], not_on_stand: [Text]) -> Bool {
  every effect in effects {
    if effect.frees_stand is some(stand_id) { not_on_stand.has(stand_id) }
  }
}

// The stand has gained just this closure, no other has changed, and nobody is left without a place.
pub spec fn has_closed(start: State, db: State, closed: Stop, reason: Str, now: Moment) -> Bool {
  db.stands.differs_only_at(start.stands, closed.stand_id)
    and start.stands.row(closed.stand_id) is some(was)
    and db.stands.row(closed.stand_id) is some(stand)
    and stand.details == was.details
    and stand.is_in_use == was.is_in_use
    and stand.closures.last() is some(added)
    and stand.closures == was.closures + [added]
    and added.period == closed.period
    and added.reason == reason
    and every id: Text {
      if db.bookings.row(id) is some(booking) and not booking.is_canceled {
        every stop in [booking.plan.first(), booking.plan.last()] {
          if stop.stand_id == closed.stand_id and stop.period.end > now {
            stand.can_hold(booking.size, stop.period)
          }
        }
      }
    }
}

pub proof fn stays_valid(start: State, db: State, effects: [Effect], closed: Stop, now: Moment) {
  require does_just(start, db, effects, closed, now)

  claim if start.is_valid() { db.is_valid() }
}
