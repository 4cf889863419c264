// The first screen's apron leaves out the stops that are over, and a pair's own stops are told by
// their times. This proves that it still gives just the full stay that converting would.
part of listing

pub fn opening_is_what_converting_gives(db: State, id: Str, booking: Booking, now: Moment) -> Bool {
  proved require db.is_valid()
    and identical(db.bookings.row(id), some(booking))
    and not booking.is_canceled

  claim result

  Booking { size, plan, .. } = booking
  (whole, own) = (db.apron(now, none), db.apron(plan.stay().start, id))
  near = whole.around(plan)
  rows = db.bookings_after(now)
  prove every other_id: Text {
    if other_id != id and db.bookings.row(other_id) is some(other) {
      not other.blocks(plan.first()) and not other.blocks(plan.last())
    }
  }

  prove every stop in whole.taken {
    any other_id: Text { db.bookings.row(other_id)?.holds(stop) == true }
  }

  prove every (_, other) in rows {
    whole.taken.has(other.plan.first()) and whole.taken.has(other.plan.last())
  }

  prove every (other_id, other) in rows {
    other_id == id or (not plan.has(other.plan.first()) and not plan.has(other.plan.last()))
  }

  prove every stop: Stop {
    if stop.period == plan.stay() and near.is_taken(stop) { not db.nobody_else_has(stop, id) }
  }

  prove every stop: Stop {
    every (other_id, other) in rows {
      if stop.period == plan.stay() and other_id != id and other.blocks(stop) {
        near.is_taken(stop)
      }
    }
  }

  prove every stop: Stop {
    every other_id: Text {
      if apron.could_convert_to(plan, stop, now)
          and other_id != id
          and db.bookings.row(other_id) is some(other)
          and other.blocks(stop) {
        rows.has((other_id, other))
      }
    }
  }

  prove every stop: Stop {
    if apron.could_convert_to(plan, stop, now) and not db.nobody_else_has(stop, id) {
      near.is_taken(stop)
    }
  }

  proof apron.same_conversion(near, own, size, plan, now)
  opening(whole, size, plan, now) == db.opening_for(id, booking, now)
}
