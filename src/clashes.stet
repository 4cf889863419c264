// What `State.invariants` uses to keep two aircraft off one stand.
part of state

// Only the stops that a change has added need testing.
fn State.adds_no_clash(self, id: Str, was: Booking?, row: Booking?) -> Bool {
  booking = row else return true
  (first, last) = (booking.plan.first(), booking.plan.last())
  booking.is_canceled
    or ((was?.holds(first) == true or @is_free(first, id))
      and (was?.holds(last) == true or @is_free(last, id)))
}

// Tests the whole book. Once the stops are in order, each only has to be compared with the next.
fn State.has_no_clashes(self) -> Bool {
  claim if result { @is_valid() }

  var held = @held_stops()
  held.sort_by(((_, stop)) => (stop.stand_id[..], stop.period.start))
  for i in 1..held.size {
    if not comes_before(held[i - 1].1, held[i].1) { return false }
  }

  prove every j in 0..held.size {
    every i in 0..j { comes_before(held[i].1, held[j].1) }
  }

  prove every one in held {
    every other in held { one.0 == other.0 or not one.1.clashes_with(other.1) }
  }

  true
}

// The stops of the bookings that aren't canceled, each with its booking's id.
fn State.held_stops(self) -> List<(Text, Stop)> {
  claim every id: Text {
    if @bookings.row(id) is some(booking) and not booking.is_canceled {
      result.has((id, booking.plan.first())) and result.has((id, booking.plan.last()))
    }
  }

  var held = List<(Text, Stop)>()
  for (id, booking) in @bookings.all().to_list() {
    if booking.is_canceled { continue }
    held.push((id, booking.plan.first()))
    if booking.plan is :drop_and_go(pair) { held.push((id, pair.pick_up)) }
  }

  held
}

fn comes_before(one: Stop, other: Stop) -> Bool {
  one.stand_id < other.stand_id
    or (one.stand_id == other.stand_id and one.period.end <= other.period.start)
}

// At no moment do two aircraft have the same stand.
pub spec fn State.is_valid(self) -> Bool {
  opaque

  every id: Text {
    every other_id: Text {
      if id != other_id
          and @bookings.row(id) is some(one)
          and @bookings.row(other_id) is some(other) {
        one.is_canceled or not (other.blocks(one.plan.first()) or other.blocks(one.plan.last()))
      }
    }
  }
}

pub proof fn new_state_is_valid() { claim State {}.is_valid() }

// Testing just the stops that one booking has gained is enough.
pub proof fn stays_valid(before: State, after: State, id: Str) {
  require after.bookings.differs_only_at(before.bookings, id)

  claim if before.is_valid() and after.bookings.row(id) is some(booking) {
    after.is_valid()
      or not before.may_have(booking.plan.first(), id)
      or not before.may_have(booking.plan.last(), id)
  }
}

// Whether the booking has this stop already, or else nobody does.
pub spec fn State.may_have(self, stop: Stop, id: Str) -> Bool {
  @bookings.row(id)?.holds(stop) == true or @nobody_else_has(stop, id)
}
