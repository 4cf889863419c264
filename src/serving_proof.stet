// What serving the list has to do, in terms of the saved rows, and the lemmas for proving it.
part of serving

// Whether the entry could have this plan now.
spec fn can_give(db: State, entry: Entry, plan: Plan, now: Moment) -> Bool {
  Entry { booking_id, size, stay, .. } = entry
  own = db.bookings.row(booking_id)
  entry.is_waiting(now)
    and (if own is some(booking) { entry.is_for(booking) })
    and plan.stay() == stay
    and db.has_room(size, plan.first(), booking_id)
    and db.has_room(size, plan.last(), booking_id)
    and (plan is :full_stay(_)
      or (entry.takes_pair and db.is_shortest(plan.first()) and db.is_shortest(plan.last())))
    and (own?.plan.stay() == stay or not is_passed_over(db, entry))
}

spec fn is_passed_over(db: State, entry: Entry) -> Bool {
  any id: Text {
    id != entry.booking_id
      and db.bookings.row(id) is some(other)
      and is_other_visit(entry, db.bookings.row(entry.booking_id), other)
  }
}

// Whether the other booking is for the entry's aircraft, during some of its stay.
spec fn is_other_visit(entry: Entry, own: Booking?, other: Booking) -> Bool {
  viewer = access.on_behalf_of(entry)
  not other.is_canceled
    and other.agency_id() == entry.agency_id()
    and other.plan.stay().overlaps(entry.stay)
    and access.open(viewer, other.flight) is some(theirs)
    and access.open(viewer, own?.flight else entry.flight) is some(ours)
    and aircraft_key(theirs.registration) == aircraft_key(ours.registration)
}

spec fn is_stuck(db: State, entry: Entry, now: Moment) -> Bool {
  opaque
  every plan: Plan { not can_give(db, entry, plan, now) }
}

// No entry is waiting that could be served.
pub spec fn is_settled(db: State, now: Moment) -> Bool {
  opaque
  every id: Text {
    if db.entries.row(id) is some(entry) { is_stuck(db, entry, now) }
  }
}

// Time alone never lets an entry be served, so the list stays settled between changes.
pub proof fn stays_settled(db: State, now: Moment, later: Moment) {
  claim is_settled(State {}, now)
  claim if is_settled(db, now) and now <= later { is_settled(db, later) }
}

// ## What serving may change

// An entry is as it was, or else it was waiting and has been given a pair, its full stay or both.
spec fn only_serves_entries(start: State, db: State, now: Moment) -> Bool {
  every id: Text {
    identical(db.entries.row(id), start.entries.row(id)) or is_served(start, db, id, now)
  }
}

spec fn only_ends_or_serves_entries(before: State, start: State, db: State, now: Moment) -> Bool {
  every id: Text {
    identical(db.entries.row(id), start.entries.row(id))
      or is_served(start, db, id, now)
      or is_outdated(before, start, db, id, now)
  }
}

spec fn is_served(start: State, db: State, id: Str, now: Moment) -> Bool {
  start.entries.row(id) is some(earlier)
    and db.entries.row(id) is some(later)
    and earlier.is_waiting(now)
    and later.follows(earlier)
    and db.has_served(earlier, later)
}

// Whether the entry has ended because the change from `before` to `start` edited its booking.
spec fn is_outdated(before: State, start: State, db: State, id: Str, now: Moment) -> Bool {
  start.entries.row(id) is some(earlier)
    and db.entries.row(id) is some(later)
    and earlier.is_waiting(now)
    and later.ending is not none
    and later.follows(earlier)
    and before.bookings.row(earlier.booking_id) is some(was)
    and was.agency_id() == earlier.agency_id()
    and start.bookings.row(earlier.booking_id) != was
}

// A booking is as it was, or else it has just what an entry was waiting for.
spec fn only_serves_bookings(start: State, db: State, now: Moment) -> Bool {
  every id: Text {
    identical(db.bookings.row(id), start.bookings.row(id))
      or (db.bookings.row(id) is some(booking)
        and was_wanted(start, id, booking, now)
        and has_its_room(db, id, booking))
  }
}

// Both the new stay and any that it replaces are more than two hours away.
spec fn was_wanted(start: State, id: Str, booking: Booking, now: Moment) -> Bool {
  not booking.is_canceled
    and is_well_ahead(booking, now)
    and (if start.bookings.row(id) is some(was) {
      not was.is_canceled
        and was.agency_id() == booking.agency_id()
        and was.size == booking.size
        and is_well_ahead(was, now)
    })
    and any entry_id: Text {
      start.entries.row(entry_id) is some(entry)
        and entry.booking_id == id
        and entry.is_waiting(now)
        and entry.asks_for(booking)
    }
}

spec fn is_well_ahead(booking: Booking, now: Moment) -> Bool {
  booking.plan.stay().start.micros() - now.micros() > 2 * 3_600_000_000
}

spec fn has_its_room(db: State, id: Str, booking: Booking) -> Bool {
  Booking { size, plan, .. } = booking
  db.has_room(size, plan.first(), id)
    and db.has_room(size, plan.last(), id)
    and (plan is :full_stay(_) or (db.is_shortest(plan.first()) and db.is_shortest(plan.last())))
}

// A stop has its stand to itself, unless it's one that didn't before.
spec fn adds_no_clash(start: State, db: State) -> Bool {
  every id: Text {
    if db.bookings.row(id) is some(booking) and not booking.is_canceled {
      every stop in [booking.plan.first(), booking.plan.last()] {
        db.nobody_else_has(stop, id)
          or (identical(start.bookings.row(id), some(booking))
            and not start.nobody_else_has(stop, id))
      }
    }
  }
}

// Each pair that has been given has an entry that goes on waiting for its full stay.
spec fn pairs_wait_on(start: State, db: State, now: Moment) -> Bool {
  every id: Text {
    if is_given_pair(start, db, id) and db.bookings.row(id) is some(booking) {
      any entry_id: Text {
        db.entries.row(entry_id) is some(entry)
          and entry.booking_id == id
          and entry.is_waiting(now)
          and entry.is_for(booking)
          and entry.stay == booking.plan.stay()
      }
    }
  }
}

spec fn is_given_pair(start: State, db: State, id: Str) -> Bool {
  db.bookings.row(id)?.plan is some(:drop_and_go(_))
    and not identical(db.bookings.row(id), start.bookings.row(id))
}

spec fn pairs_are_needed(start: State, db: State) -> Bool {
  every id: Text {
    if is_given_pair(start, db, id) and db.bookings.row(id) is some(booking) {
      not db.has_room_throughout(booking.size, booking.plan.stay(), id)
    }
  }
}

// Whether these are the bookings that aren't over or canceled.
spec fn lists_current(db: State, rows: [(Text, Booking)], now: Moment) -> Bool {
  (every (id, booking) in rows {
    identical(db.bookings.row(id), some(booking)) and not booking.is_canceled
  })
    and every id: Text {
      if db.bookings.row(id) is some(booking)
          and not booking.is_canceled
          and booking.departure() > now {
        rows.has((id, booking))
      }
    }
}

// Whether these are the bookings that aren't canceled and that overlap the period.
spec fn lists_during(db: State, rows: [(Text, Booking)], period: Period) -> Bool {
  (every (id, booking) in rows {
    identical(db.bookings.row(id), some(booking)) and not booking.is_canceled
  })
    and every id: Text {
      if db.bookings.row(id) is some(booking)
          and not booking.is_canceled
          and booking.plan.stay().overlaps(period) {
        rows.has((id, booking))
      }
    }
}

// Whether the change has done no more than end entries, and add bookings that no entry is for.
pub spec fn has_less_room(before: State, after: State) -> Bool {
  (every id: Text { after.stands.row(id) == before.stands.row(id) })
    and (every id: Text {
      before.bookings.row(id) is none or after.bookings.row(id) == before.bookings.row(id)
    })
    and every id: Text {
      if after.entries.row(id) is some(entry) and entry.ending is none {
        before.entries.row(id) == entry
          and after.bookings.row(entry.booking_id) == before.bookings.row(entry.booking_id)
      }
    }
}

// Whether the booking, as it was, could have been what kept the entry from a plan.
spec fn was_in_way(db: State, entry: Entry, was: Booking, now: Moment) -> Bool {
  is_other_visit(entry, db.bookings.row(entry.booking_id), was) or any plan: Plan {
    can_give(db, entry, plan, now) and (was.blocks(plan.first()) or was.blocks(plan.last()))
  }
}

// Whether `after` is `before` with this plan given to the entry `id`.
spec fn gives(
  before: State,
  after: State,
  id: Str,
  entry: Entry,
  booking: Booking,
  now: Moment,
) -> Bool {
  has_same_airport(before, after)
    and keeps_history(before, after)
    and after.bookings.differs_only_at(before.bookings, entry.booking_id)
    and identical(after.bookings.row(entry.booking_id), some(booking))
    and entry.asks_for(booking)
    and after.entries.differs_only_at(before.entries, id)
    and after.entries.row(id) is some(later)
    and identical(
      later,
      if booking.plan is :full_stay(_) { entry.ended(:served, now) } else { entry.given_pair() },
    )
}

// ## Lemmas

pub proof fn less_room_serves_nobody(before: State, after: State, now: Moment) {
  claim if has_less_room(before, after) and is_settled(before, now) { is_settled(after, now) }

  if not has_less_room(before, after) { return }

  prove every id: Text {
    every plan: Plan {
      if after.entries.row(id) is some(entry) and can_give(after, entry, plan, now) {
        can_give(before, entry, plan, now)
      }
    }
  }
}

proof fn settled_pairs_are_needed(start: State, db: State, now: Moment) {
  require is_settled(db, now), pairs_wait_on(start, db, now)

  claim pairs_are_needed(start, db)

  prove every id: Text {
    every stand_id: Text {
      if db.entries.row(id) is some(entry) {
        not can_give(db, entry, :full_stay(Stop { stand_id, period: entry.stay }), now)
      }
    }
  }
}

proof fn serving_adds_no_clash(start: State, db: State, now: Moment) {
  require only_serves_bookings(start, db, now)

  claim adds_no_clash(start, db)
  claim if start.is_valid() { db.is_valid() }
}

proof fn stays_stuck(before: State, after: State, id: Str, entry: Entry, now: Moment) {
  require identical(after.stands, before.stands),
    after.bookings.differs_only_at(before.bookings, id)
  require is_stuck(before, entry, now), entry.booking_id != id
  require if before.bookings.row(id) is some(was) { not was_in_way(after, entry, was, now) }

  claim is_stuck(after, entry, now)

  prove every plan: Plan {
    if can_give(after, entry, plan, now) { can_give(before, entry, plan, now) }
  }
}

proof fn still_only_serves(
  start: State,
  before: State,
  after: State,
  id: Str,
  entry: Entry,
  booking: Booking,
  now: Moment,
) {
  require identical(before.entries.row(id), some(entry)), can_give(before, entry, booking.plan, now)
  require gives(before, after, id, entry, booking, now)
  require only_serves_entries(start, before, now), only_serves_bookings(start, before, now)
  require pairs_wait_on(start, before, now)

  claim only_serves_entries(start, after, now)
  claim only_serves_bookings(start, after, now)
  claim pairs_wait_on(start, after, now)
}
