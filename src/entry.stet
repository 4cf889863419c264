// An entry on the waiting list, as it's saved.
import server/private_rows { Private }
import server/store
import ../share/flight { Flight }
import ../share/plan { Period }
import ../share/sizes { Dimensions }
import ./booking { Booking }

// Crews need this much notice, so an entry lapses this long before an arrival.
pub const notice = 2h

pub table Outcome | label: Str {
  served          | "Got its full stay"
  withdrawn       | "Withdrawn"
  canceled        | "Its booking was canceled"
  changed         | "Its booking got new times or a new size"
  lapsed          | "Lapsed"
}

pub data Ending { outcome: Outcome, time: Moment }

// `booking_id` is the booking that serving would change, or for a request, the one that it would
// add. `flight` is as it was on joining, but says where a pair would wait. Its owner is the agency.
// `takes_pair` is cleared once the entry has been given one.
pub data Entry {
  booking_id: Text,
  size: Dimensions,
  stay: Period,
  flight: Private<Flight>,
  takes_pair: Bool,
  person_id: Text,
  joined_at: Moment,
  lapses_at: Moment,
  ending: Ending? = none,
} where lapses_at < stay.start and stay.start - lapses_at >= notice

pub fn Entry.agency_id(self) -> Str { @flight.owner }

pub fn Entry.is_waiting(self, now: Moment) -> Bool { @ending is none and now < @lapses_at }

// Lapsing isn't saved, so it doesn't depend on a job that could run late.
pub fn Entry.ending_by(self, now: Moment) -> Ending? {
  claim (result is none) == @is_waiting(now)

  if @ending is none and now >= @lapses_at {
    Ending { outcome: :lapsed, time: @lapses_at }
  } else {
    @ending
  }
}

pub fn Entry.ended(self, outcome: Outcome, now: Moment) -> Entry {
  Entry { ..self, ending: Ending { outcome, time: now } }
}

// It goes on waiting for the full stay, and its booking now arrives when that would.
pub fn Entry.given_pair(self) -> Entry {
  Entry { ..self, takes_pair: false, lapses_at: @stay.start - notice }
}

// Whether this is the same entry as the earlier one, and asks for nothing more.
pub fn Entry.follows(self, earlier: Entry) -> Bool {
  waiting = Entry { ..self, ending: none }
  waiting == earlier or (earlier.takes_pair and waiting == earlier.given_pair())
}

// An entry ends before this could stop being true of its booking. It's tested all the same, since
// setting the clock back would revive an entry that had lapsed.
pub fn Entry.is_for(self, booking: Booking) -> Bool {
  arrival = booking.plan.stay().start
  not booking.is_canceled
    and booking.agency_id() == @agency_id()
    and booking.size == @size
    and @lapses_at < arrival
    and arrival - @lapses_at >= notice
}

// Whether the booking is just what this entry is waiting for.
pub fn Entry.asks_for(self, booking: Booking) -> Bool {
  not booking.is_canceled
    and booking.agency_id() == @agency_id()
    and booking.size == @size
    and booking.plan.stay() == @stay
    and (booking.plan is :full_stay(_) or @takes_pair)
}

pub data EntryIndexes {
  agency: store.Index<Text>,
  booking: store.Index<Text>,
  lapse: store.Index<Moment>,
}

pub EntryIndexes is store.Indexes<Text, Entry> {
  fn add_keys(edit self, _id: Text, entry: Entry) {
    @agency.add(entry.flight.owner)
    @booking.add(entry.booking_id)
    if entry.ending is none { @lapse.add(entry.lapses_at) }
  }
}
