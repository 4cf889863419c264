// Which stands are taken. This reads every agency's bookings, but never their flights.
part of state

// The bookings that aren't canceled and that end after `since`, with their ids. The index saves
// reading earlier summers. Their order depends on nothing that's private.
pub fn State.bookings_after(self, since: Moment) -> List<(Text, Booking)> {
  claim every (id, booking) in result {
    @bookings.row(id) == booking and not booking.is_canceled and booking.departure() > since
  }

  claim every id: Text {
    if @bookings.row(id) is some(booking)
        and not booking.is_canceled
        and booking.departure() > since {
      result.has((id, booking))
    }
  }

  claim result.strictly_sorted((one, other) => order_of(one) < order_of(other))

  rows = @bookings.all_by(it => it.departure).after(since).to_list()

  // The store promises this order, but a proof isn't told how it breaks ties.
  for i in 1..rows.size {
    if not is_before(rows[i - 1], rows[i]) {
      panic("an index is walked in order of its keys, and then of ids")
    }
  }

  rows
}

fn is_before(one: (Text, Booking), other: (Text, Booking)) -> Bool {
  (one.1.departure(), one.0[..]) < (other.1.departure(), other.0[..])
}

pub spec fn order_of(row: (Text, Booking)) -> (Moment, Text) { (row.1.departure(), row.0) }

// Whether no booking has this stand at this time, apart from `own_id`.
pub spec fn State.nobody_else_has(self, stop: Stop, own_id: Str?) -> Bool {
  every id: Text { id == own_id or @bookings.row(id)?.blocks(stop) != true }
}

// Whether the booking `own_id` could have this stop, for an aircraft of this size.
pub spec fn State.has_room(self, size: Dimensions, stop: Stop, own_id: Str?) -> Bool {
  @stands.row(stop.stand_id)?.accepts(size, stop.period) == true and @nobody_else_has(stop, own_id)
}

pub spec fn State.has_room_throughout(self, size: Dimensions, stay: Period, own_id: Str?) -> Bool {
  opaque
  any stand_id: Text { @has_room(size, Stop { stand_id, period: stay }, own_id) }
}

pub fn State.is_free(self, stop: Stop, own_id: Str?) -> Bool {
  claim result == @nobody_else_has(stop, own_id)

  // Anything that's in the way is the stand's next stop after our own two, so look there first.
  (stand_id, start) = (stop.stand_id, stop.period.start)
  for row in @bookings.all_by(it => it.stop).under(stand_id).after((stand_id, start)).limit(3) {
    if row.key() != own_id and row.value().blocks(stop) { return false }
  }

  not @bookings_on(stand_id, start).any(((id, other)) => id != own_id and other.blocks(stop))
}

// The bookings with a stop on this stand that ends after `since`, with their ids. They're in the
// order in which those stops end.
pub fn State.bookings_on(self, stand_id: Text, since: Moment) -> List<(Text, Booking)> {
  claim every (id, booking) in result { @bookings.row(id) == booking }
  claim every id: Text {
    if @bookings.row(id) is some(booking) and not booking.is_canceled {
      every stop in [booking.plan.first(), booking.plan.last()] {
        if stop.stand_id == stand_id and stop.period.end > since { result.has((id, booking)) }
      }
    }
  }

  @bookings.all_by(it => it.stop).after((stand_id, since)).under(stand_id).to_list()
}

// What the planner needs for a stay that begins at `since` or later. The booking `own_id` is left
// out, since it isn't in its own way. A new request has none.
pub fn State.apron(self, since: Moment, own_id: Str?) -> Apron {
  claim identical(result.stands, by_id(@stands))
  claim every id: Text { result.stands.get(id) == @stands.row(id) }
  claim every stop: Stop {
    if stop.period.start >= since { result.is_taken(stop) != @nobody_else_has(stop, own_id) }
  }

  claim every size: Dimensions {
    every stay: Period {
      if stay.start >= since {
        result.has_full_stay(size, stay) == @has_room_throughout(size, stay, own_id)
      }
    }
  }

  claim identical(result.taken, stops_of(@bookings_after(since), own_id))

  Apron { stands: by_id(@stands), taken: stops_of(@bookings_after(since), own_id) }
}

pub fn stops_of(rows: [(Text, Booking)], own_id: Str?) -> List<Stop> {
  others = rows.filter(((id, _)) => id != own_id)
  others.map(((_, it)) => it.plan.first()) + others.map(((_, it)) => it.plan.last())
}

pub fn by_id(stands: store.Table<Text, Stand, store.InMemory, StandIndexes>) -> Map<Text, Stand> {
  stands.all().to_map()
}

// The full stay that this booking could be converted to.
pub fn State.opening_for(self, id: Str, booking: Booking, now: Moment) -> Stop? {
  if booking.is_canceled { return none }
  @apron(booking.plan.stay().start, id).conversion(booking.size, booking.plan, now)
}

// The bookings that would lose their place if the stand with this id became `stand`. Stops that are
// over don't count.
pub fn State.displaced_by(self, stand_id: Str, stand: Stand, now: Moment) -> List<(Text, Booking)> {
  claim result.is_empty() == every id: Text {
    if @bookings.row(id) is some(booking) and not booking.is_canceled {
      every stop in [booking.plan.first(), booking.plan.last()] {
        if stop.stand_id == stand_id and stop.period.end > now {
          stand.can_hold(booking.size, stop.period)
        }
      }
    }
  }

  @bookings_after(now).filter(((_, booking)) => {
    [booking.plan.first(), booking.plan.last()].any(stop => {
      stop.stand_id == stand_id
        and stop.period.end > now
        and not stand.can_hold(booking.size, stop.period)
    })
  })
}

// What a booking holds makes no difference to the room that there is for it.
pub proof fn own_row_is_ignored(
  before: State,
  after: State,
  id: Str,
  own_id: Str?,
  size: Dimensions,
  stay: Period,
) {
  require identical(before.stands, after.stands)
  require after.bookings.differs_only_at(before.bookings, id)
  require own_id == id or (own_id is none and before.bookings.row(id) is none)

  claim after.has_room_throughout(size, stay, id) == before.has_room_throughout(size, stay, own_id)

  prove every stop: Stop {
    after.nobody_else_has(stop, id) == before.nobody_else_has(stop, own_id)
  }
}
