// Reading the waiting list. An agent gets their own agency's entries, and a coordinator everyone's.
import extra/data_table { Query, ServerPage }
import server/backend { Now, User }
import ../share/plan { Period }
import ../share/sizes { Dimensions }
import ./access { Viewer }
import ./booking { Booking }
import ./entry { Entry }
import ./offers
import ./other_visits { visits_among }
import ./state { Agencies, Names, State }

pub type Ending = entry.Ending

// What an entry is waiting for. It would also take a pair if `waits_at` says where. The page sends
// this back to withdraw it.
pub data Terms { id: Text, size: Dimensions, stay: Period, waits_at: Text? }

pub fn Terms.new(id: Str, saved: Entry, viewer: Viewer) -> Terms {
  waits_at = if saved.takes_pair {
    some(access.entry_flight(viewer, saved, none).waits_at)
  } else {
    none
  }

  Terms { id, size: saved.size, stay: saved.stay, waits_at }
}

// A request has no `booking_id` until it's served.
pub data ListedEntry {
  terms: Terms,
  registration: Text,
  model: Text,
  agency: Text,
  person: Text,
  booking_id: Text?,
  joined_at: Moment,
  lapses_at: Moment,
  is_passed_over: Bool,
  ending: Ending?,
}

pub type Shelf = waiting | ended

// Both shelves start with the oldest.
export query page(
  user: User,
  db: State,
  now: Now,
  shelf: Shelf,
  query: Query,
) -> ServerPage<ListedEntry> {
  viewer = access.viewer(db, user)
  found = paged(access.entries(db, viewer), shelf, query, now)
  ServerPage { rows: listed(db, viewer, found.rows, now), total: found.total, query: found.query }
}

fn paged(
  take rows: List<(Text, Entry)>,
  shelf: Shelf,
  query: Query,
  now: Moment,
) -> ServerPage<(Text, Entry)> {
  rows.retain(((_, it)) => it.is_waiting(now) == (shelf is :waiting))
  if query.order("joined").is_descending { rows.reverse() }
  query.page_of(rows)
}

export query one(user: User, db: State, now: Now, id: Text) -> ListedEntry {
  viewer = access.viewer(db, user)
  listed(db, viewer, [(id, access.entry(db, viewer, id))], now)[0]
}

pub fn latest_of(db: State, viewer: Viewer, booking_id: Str, now: Moment) -> ListedEntry? {
  own = access.entries_of(db, viewer, booking_id)
  listed(db, viewer, [try own.last()], now)[0]
}

fn listed(db: State, viewer: Viewer, rows: [(Text, Entry)], now: Moment) -> List<ListedEntry> {
  described(rows, access.bookings(db, viewer), db.names, db.agencies, viewer, now)
}

fn described(
  rows: [(Text, Entry)],
  bookings: [(Text, Booking)],
  names: Names,
  agencies: Agencies,
  viewer: Viewer,
  now: Moment,
) -> List<ListedEntry> {
  by_id = Map.of(bookings, row => row)
  current = bookings.filter(((_, it)) => not it.is_canceled and it.departure() > now)
  rows.map(((id, saved)) => {
    Entry { booking_id, stay, joined_at, lapses_at, .. } = saved
    flight = access.entry_flight(viewer, saved, by_id.get(booking_id))
    ListedEntry {
      terms: Terms(id, saved, viewer),
      registration: flight.registration,
      model: flight.model,
      agency: agencies.get(saved.agency_id())?.name else panic("agencies are never removed"),
      person: names.get(saved.person_id) else "",
      booking_id: if by_id.has(booking_id) { some(booking_id) } else { none },
      joined_at,
      lapses_at,
      is_passed_over: saved.is_waiting(now)
        and not visits_among(
          current,
          viewer,
          booking_id,
          saved.agency_id(),
          flight.registration,
          stay,
        ).is_empty(),
      ending: saved.ending_by(now),
    }
  })
}
