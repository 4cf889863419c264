// A booking, as it's saved.
import server/private_rows { Private }
import server/store
import ../share/flight { Flight }
import ../share/plan { Period, Plan, Stop }
import ../share/sizes { Dimensions }

// Both of an aircraft's short stops are in its one row, so they're saved together or not at all.
// The planner and the rules need everyone's sizes and plans, so only the flight is private. Its
// owner is the agency.
pub data Booking {
  size: Dimensions,
  plan: Plan,
  flight: Private<Flight>,
  is_canceled: Bool = false,
}

pub fn Booking.agency_id(self) -> Str { @flight.owner }

pub fn Booking.departure(self) -> Moment { @plan.last().period.end }

pub fn Booking.holds(self, stop: Stop) -> Bool { not @is_canceled and @plan.has(stop) }

pub fn Booking.blocks(self, stop: Stop) -> Bool { not @is_canceled and @plan.clashes_with(stop) }

// Whether the visit has begun, and a change to this stay would leave its arrival alone. Only its
// departure can then move.
pub fn Booking.keeps_arrival(self, stay: Period, now: Moment) -> Bool {
  stay.start == @plan.stay().start and stay.start <= now
}

// `stop` has each stop's stand and end.
pub data BookingIndexes {
  agency: store.Index<Text>,
  departure: store.Index<Moment>,
  stop: store.Index<(Text, Moment)>,
}

pub BookingIndexes is store.Indexes<Text, Booking> {
  fn add_keys(edit self, _id: Text, booking: Booking) {
    @agency.add(booking.flight.owner)
    if booking.is_canceled { return }

    (first, last) = (booking.plan.first(), booking.plan.last())
    @departure.add(booking.departure())
    @stop.add((first.stand_id, first.period.end))
    @stop.add((last.stand_id, last.period.end))
  }
}

pub type Step = booked | converted | changed | moved | canceled | served

// A line in a booking's history. `plan` is what the booking had afterward. If the step gave up a
// stop that was under way, `not_on_stand` is the stand that the person said the aircraft wasn't on.
// If the waiting list served it, the person is the one who made the entry.
pub data Event {
  time: Moment,
  person_id: Text,
  step: Step,
  plan: Plan,
  reason: Text = "",
  not_on_stand: Text? = none,
}
