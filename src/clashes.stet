// What `State.invariants` uses to keep two aircraft off one stand.
part of state

// Only the stops that a change has added need testing.
fn State.adds_no_clash(self, id: Str, was: Booking?, now: Booking?) -> Bool {
  booking = now else return true
  (first, last) = (booking.plan.first(), booking.plan.last())
  booking.is_canceled
    or ((was?.holds(first) == true or @is_free(first, id))
      and (was?.holds(last) == true or @is_free(last, id)))
}

fn State.has_no_clashes(self) -> Bool {
  claim if result { @is_valid() }

  for (id, booking) in @bookings.all().to_list() {
    if not @adds_no_clash(id, none, booking) { return false }
  }

  true
}

// At no moment do two aircraft have the same stand.
pub spec fn State.is_valid(self) -> Bool {
  opaque

  every id: Text {
    every other_id: Text {
      if id != other_id
          and @bookings.row(id) is some(one)
          and @bookings.row(other_id) is some(other) {
        one.is_canceled or not (other.blocks(one.plan.first()) or other.blocks(one.plan.last()))
      }
    }
  }
}

pub proof fn new_state_is_valid() { claim State {}.is_valid() }

// Testing just the stops that one booking has gained is enough.
pub proof fn stays_valid(before: State, after: State, id: Str) {
  require after.bookings.differs_only_at(before.bookings, id)

  claim if before.is_valid() and after.bookings.row(id) is some(booking) {
    after.is_valid()
      or not before.may_have(booking.plan.first(), id)
      or not before.may_have(booking.plan.last(), id)
  }
}

// Whether the booking has this stop already, or else nobody does.
pub spec fn State.may_have(self, stop: Stop, id: Str) -> Bool {
  @bookings.row(id)?.holds(stop) == true or @nobody_else_has(stop, id)
}
