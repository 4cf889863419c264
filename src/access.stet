// Who may see and do what. Queries and mutations get their rows from these functions, and don't
// test the user themselves.
import calls
import extra/text_order
import server/backend { User }
import server/private_rows { Private }
import ../share/flight { Flight }
import ../share/plan { Plan }
import ./apron { Stand }
import ./booking { Booking, Event }
import ./entry { Entry }
import ./roles { Role }
import ./state { Agency, State }

// Someone who has been let in. Only this module can make one, so an export can't skip the check.
pub check Viewer {
  pub readonly id: Text,
  pub readonly is_coordinator: Bool,
  pub readonly agency_id: Text?,
}

pub fn viewer(db: State, user: User) -> Viewer {
  claim if succeeds {
    result.is_coordinator == (user.role >= Role.coordinator.rank())
      and result.agency_id == db.agents.get(user.id)
  }

  is_coordinator = user.role >= Role.coordinator.rank()
  agency_id = db.agents.get(user.id)
  if not is_coordinator and agency_id is none {
    fail calls.forbidden(
      "You've joined. Now ask the airport's coordinator to add you to your agency."
    )
  }

  Viewer { id: user.id, is_coordinator, agency_id }
}

// The waiting list acts as whoever made the entry, and for its agency alone.
pub fn on_behalf_of(saved: Entry) -> Viewer {
  claim not result.is_coordinator and result.agency_id == saved.agency_id()

  Viewer { id: saved.person_id, is_coordinator: false, agency_id: saved.agency_id() }
}

// A coordinator acts for every agency, and an agent for their own.
pub fn Viewer.acts_for(self, agency_id: Str) -> Bool { @is_coordinator or @agency_id == agency_id }

// The same from the saved rows, for claims about what an export does for a user.
pub spec fn works_for(db: State, user: User, agency_id: Str) -> Bool {
  user.role >= Role.coordinator.rank() or db.agents.row(user.id) == agency_id
}

// The agencies that the viewer acts for, with their ids.
pub fn agencies(db: State, viewer: Viewer) -> List<(Text, Agency)> {
  db.agencies.all().to_list().filter(((id, _)) => viewer.acts_for(id))
}

// Every stand, with its id. They're in the order of their names, in which 2 comes before 10.
pub fn stands(db: State, _viewer: Viewer) -> List<(Text, Stand)> {
  var all = db.stands.all().to_list()
  text_order.sort_by(edit all, ((_, stand)) => stand.details.name)
  all
}

pub fn check_is_coordinator(viewer: Viewer) {
  if not viewer.is_coordinator { fail calls.forbidden("Only a coordinator can do that.") }
}

pub fn stand_to_edit(db: State, viewer: Viewer, id: Str) -> Stand {
  check_is_coordinator(viewer)
  db.stands.get(id) else fail calls.not_found("There's no such stand.")
}

pub fn check_may_book_for(db: State, viewer: Viewer, agency_id: Str) {
  if not viewer.acts_for(agency_id) or not db.agencies.has(agency_id) {
    fail calls.not_found("That isn't an agency that you can book for.")
  }
}

// This is the only way to look inside a private row. It gives none for another agency's.
pub fn open<T>(viewer: Viewer, stored: Private<T>) -> read T? {
  from stored

  claim if result is not none { viewer.is_coordinator or viewer.agency_id == stored.owner }

  if not viewer.acts_for(stored.owner) { return none }
  stored.read(private_rows.read_as(stored.owner))
}

pub fn flight(viewer: Viewer, booking: Booking) -> Flight? { open(viewer, booking.flight) }

// Another agency's booking is answered as if it didn't exist.
pub fn booking(db: State, viewer: Viewer, id: Str) -> Booking {
  if db.bookings.get(id) is some(saved) and viewer.acts_for(saved.agency_id()) { return saved }
  fail calls.not_found("There's no such booking.")
}

// The viewer's bookings that aren't canceled and that end after `since`, with their ids.
pub fn bookings_after(db: State, viewer: Viewer, since: Moment) -> List<(Text, Booking)> {
  db.bookings_after(since).filter(((_, it)) => viewer.acts_for(it.agency_id()))
}

// Of another agency's booking, the viewer gets only where and when it has a stand.
pub type Sighting = own(id: Text, booking: Booking) | taken(Plan)

pub fn Sighting.plan(self) -> Plan {
  match self {
    :own(_, saved) => saved.plan
    :taken(plan) => plan
  }
}

// Everyone's bookings that aren't canceled and that end after `since`.
pub fn sightings_after(db: State, viewer: Viewer, since: Moment) -> List<Sighting> {
  db.bookings_after(since).map(row => sighting(viewer, row))
}

pub fn sighting(viewer: Viewer, row: (Text, Booking)) -> Sighting {
  (id, saved) = row
  if viewer.acts_for(saved.agency_id()) { :own(id, saved) } else { :taken(saved.plan) }
}

// Every booking that the viewer may see, with its id.
pub fn bookings(db: State, viewer: Viewer) -> List<(Text, Booking)> {
  claim every (id, saved) in result {
    identical(db.bookings.row(id), some(saved)) and viewer.acts_for(saved.agency_id())
  }

  claim every id: Text {
    if db.bookings.row(id) is some(saved) and viewer.acts_for(saved.agency_id()) {
      result.has((id, saved))
    }
  }

  claim result.strictly_sorted((one, other) => one.0 < other.0)

  if viewer.is_coordinator { return db.bookings.all().to_list() }
  db.bookings.all_with_key(it => it.agency, viewer.agency_id else return []).to_list()
}

pub fn history(db: State, viewer: Viewer, booking_id: Str) -> List<Event> {
  db.history_of(booking_id).filter_map(((_, stored)) => copy open(viewer, stored))
}

// Another agency's entry is answered as if it didn't exist.
pub fn entry(db: State, viewer: Viewer, id: Str) -> Entry {
  if db.entries.get(id) is some(saved) and viewer.acts_for(saved.agency_id()) { return saved }
  fail calls.not_found("There's no such entry.")
}

// Every entry that the viewer may see, with its id, oldest first.
pub fn entries(db: State, viewer: Viewer) -> List<(Text, Entry)> {
  claim every (id, saved) in result {
    identical(db.entries.row(id), some(saved)) and viewer.acts_for(saved.agency_id())
  }

  claim every id: Text {
    if db.entries.row(id) is some(saved) and viewer.acts_for(saved.agency_id()) {
      result.has((id, saved))
    }
  }

  claim result.strictly_sorted((one, other) => one.0 < other.0)

  if viewer.is_coordinator { return db.entries.all().to_list() }
  db.entries.all_with_key(it => it.agency, viewer.agency_id else return []).to_list()
}

// Those of them that are for one booking.
pub fn entries_of(db: State, viewer: Viewer, booking_id: Str) -> List<(Text, Entry)> {
  claim every (id, saved) in result {
    identical(db.entries.row(id), some(saved))
      and saved.booking_id == booking_id
      and viewer.acts_for(saved.agency_id())
  }

  claim every id: Text {
    if db.entries.row(id) is some(saved)
        and saved.booking_id == booking_id
        and viewer.acts_for(saved.agency_id()) {
      result.has((id, saved))
    }
  }

  claim result.strictly_sorted((one, other) => one.0 < other.0)

  db.entries_of(booking_id).filter(((_, it)) => viewer.acts_for(it.agency_id()))
}

// Once an entry has a booking, that has the flight's latest details.
pub fn entry_flight(viewer: Viewer, saved: Entry, its_booking: Booking?) -> Flight {
  stored = its_booking?.flight else saved.flight
  copy open(viewer, stored) else panic("the viewer was given this entry")
}
