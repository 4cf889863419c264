// What it means for two books to look alike to an agency, and the lemmas that privacy.stet needs.
import server/backend { Tx }
import ../share/plan { Period, Plan }
import ./access { Viewer }
import ./booking { Booking, Step }
import ./entry { Entry }
import ./offers
import ./other_visits { other_visits }
import ./parking
import ./state { State, order_of }

// All that an agency may know about a row. Of another's booking, that's only where and when it has
// a stand, and not its agency, its aircraft's size or its flight.
pub spec type Sight = own(Booking) | taken(Plan) | nothing

pub spec fn sight_of(row: Booking?, agency_id: Str?) -> Sight {
  booking = row else return :nothing
  if booking.flight.owner == agency_id {
    :own(booking)
  } else if booking.is_canceled {
    :nothing
  } else {
    :taken(booking.plan)
  }
}

// Whether the two books differ only in what's hidden from this agency.
pub spec fn look_alike(one: State, other: State, agency_id: Str?) -> Bool {
  identical(one.names, other.names)
    and identical(one.agencies, other.agencies)
    and identical(one.agents, other.agents)
    and identical(one.stands, other.stands)
    and every id: Text {
      identical(
        sight_of(one.bookings.row(id), agency_id),
        sight_of(other.bookings.row(id), agency_id),
      )
    }
    and every key: (Text, Text) {
      is_anothers(one.bookings.row(key.0), agency_id)
        or is_anothers(other.bookings.row(key.0), agency_id)
        or identical(one.history.row(key), other.history.row(key))
    }
    and every id: Text {
      identical(
        own_entry(one.entries.row(id), agency_id),
        own_entry(other.entries.row(id), agency_id),
      )
    }
}

// Of another's entry, an agency may not even know that it exists.
spec fn own_entry(row: Entry?, agency_id: Str?) -> Entry? {
  if row is some(entry) and entry.flight.owner == agency_id { row } else { none }
}

spec fn is_anothers(row: Booking?, agency_id: Str?) -> Bool {
  row is some(booking) and booking.flight.owner != agency_id
}

// ## Lemmas
// Those that are ordinary functions make the calls that they compare, so that a proof knows that
// those return.

pub spec fn rows_match(a: [(Text, Booking)], b: [(Text, Booking)], agency_id: Str?) -> Bool {
  a.size == b.size and every i in 0..a.size {
    a[i].0 == b[i].0
      and identical(a[i].1.plan, b[i].1.plan)
      and identical(sight_of(a[i].1, agency_id), sight_of(b[i].1, agency_id))
  }
}

// Whether these rows are what `bookings_after` gives.
spec fn lists_after(db: State, since: Moment, rows: [(Text, Booking)]) -> Bool {
  (every (id, booking) in rows {
    identical(db.bookings.row(id), some(booking))
      and not booking.is_canceled
      and booking.departure() > since
  })
    and (every id: Text {
      if db.bookings.row(id) is some(booking)
          and not booking.is_canceled
          and booking.departure() > since {
        rows.has((id, booking))
      }
    })
    and rows.strictly_sorted((one, other) => order_of(one) < order_of(other))
}

proof fn same_order(
  one: State,
  other: State,
  agency_id: Str?,
  since: Moment,
  a: [(Text, Booking)],
  b: [(Text, Booking)],
) {
  require look_alike(one, other, agency_id),
    lists_after(one, since, a),
    lists_after(other, since, b)

  claim rows_match(a, b, agency_id)

  prove every row in a {
    other.bookings.row(row.0) is some(twin)
      and b.has((row.0, twin))
      and order_of((row.0, twin)) == order_of(row)
  }

  prove every row in b {
    one.bookings.row(row.0) is some(twin)
      and a.has((row.0, twin))
      and order_of((row.0, twin)) == order_of(row)
  }

  prove every row in a { b.map(order_of).has(order_of(row)) }
  prove every row in b { a.map(order_of).has(order_of(row)) }

  same_members_sorted(a.map(order_of), b.map(order_of), (x, y) => x < y)
  prove every i in 0..a.size { a.map(order_of)[i] == b.map(order_of)[i] }
}

pub fn same_apron(one: State, other: State, agency_id: Str?, since: Moment, own_id: Str?) {
  proved require look_alike(one, other, agency_id)

  claim identical(one.apron(since, own_id), other.apron(since, own_id))

  (a, b) = (one.bookings_after(since), other.bookings_after(since))
  _ = (one.apron(since, own_id), other.apron(since, own_id))
  proof same_order(one, other, agency_id, since, a, b)
  proof picks_alike(a, b, ((id, _)) => id != own_id, ((_, it)) => it.plan.first())
  proof picks_alike(a, b, ((id, _)) => id != own_id, ((_, it)) => it.plan.last())
}

proof fn picks_alike<T: Exact, U: Exact>(a: [T], b: [T], keep: fn(T) -> Bool, f: fn(T) -> U) {
  require a.size == b.size
  require every i in 0..a.size {
    keep(a[i]) == keep(b[i]) and (not keep(a[i]) or identical(f(a[i]), f(b[i])))
  }

  claim identical(a.filter(keep).map(f), b.filter(keep).map(f))

  if a.size > 0 { picks_alike(a[..a.size - 1], b[..b.size - 1], keep, f) }
}

pub fn same_bookings_after(one: State, other: State, viewer: Viewer, since: Moment) {
  proved require look_alike(one, other, viewer.agency_id) and not viewer.is_coordinator

  claim identical(
    access.bookings_after(one, viewer, since),
    access.bookings_after(other, viewer, since),
  )

  (a, b) = (one.bookings_after(since), other.bookings_after(since))
  _ = (access.bookings_after(one, viewer, since), access.bookings_after(other, viewer, since))
  proof same_order(one, other, viewer.agency_id, since, a, b)
  proof picks_alike(a, b, ((_, it)) => viewer.acts_for(it.agency_id()), row => row)
}

pub fn same_visits(
  one: State,
  other: State,
  viewer: Viewer,
  id: Str?,
  agency_id: Str,
  registration: Str,
  period: Period,
) {
  proved require look_alike(one, other, viewer.agency_id) and not viewer.is_coordinator

  claim identical(
    other_visits(one, viewer, id, agency_id, registration, period),
    other_visits(other, viewer, id, agency_id, registration, period),
  )

  same_bookings_after(one, other, viewer, period.start)
  _ = (
    other_visits(one, viewer, id, agency_id, registration, period),
    other_visits(other, viewer, id, agency_id, registration, period),
  )
}

pub fn same_bookings(one: State, other: State, viewer: Viewer) {
  proved require look_alike(one, other, viewer.agency_id) and not viewer.is_coordinator

  claim identical(access.bookings(one, viewer), access.bookings(other, viewer))

  (a, b) = (access.bookings(one, viewer), access.bookings(other, viewer))
  prove every row in a { b.has(row) }
  prove every row in b { a.has(row) }
  proof same_members_sorted(a, b, (x, y) => x.0 < y.0)
}

pub fn same_entries(one: State, other: State, viewer: Viewer) {
  proved require look_alike(one, other, viewer.agency_id) and not viewer.is_coordinator

  claim identical(access.entries(one, viewer), access.entries(other, viewer))

  (a, b) = (access.entries(one, viewer), access.entries(other, viewer))
  prove every row in a { b.has(row) }
  prove every row in b { a.has(row) }
  proof same_members_sorted(a, b, (x, y) => x.0 < y.0)
}

pub fn same_entries_of(one: State, other: State, viewer: Viewer, id: Str) {
  proved require look_alike(one, other, viewer.agency_id) and not viewer.is_coordinator

  claim identical(access.entries_of(one, viewer, id), access.entries_of(other, viewer, id))

  (a, b) = (access.entries_of(one, viewer, id), access.entries_of(other, viewer, id))
  prove every row in a { b.has(row) }
  prove every row in b { a.has(row) }
  proof same_members_sorted(a, b, (x, y) => x.0 < y.0)
}

pub fn same_history(one: State, other: State, viewer: Viewer, id: Str) {
  proved require look_alike(one, other, viewer.agency_id) and not viewer.is_coordinator
  proved require one.bookings.row(id) is some(booking) and booking.flight.owner == viewer.agency_id

  claim identical(access.history(one, viewer, id), access.history(other, viewer, id))

  (a, b) = (one.history_of(id), other.history_of(id))
  _ = (access.history(one, viewer, id), access.history(other, viewer, id))
  prove every row in a { b.has(row) }
  prove every row in b { a.has(row) }
  proof same_members_sorted(a, b, (x, y) => x.0.1 < y.0.1)
}

pub fn same_sightings(one: State, other: State, viewer: Viewer, since: Moment) {
  proved require look_alike(one, other, viewer.agency_id) and not viewer.is_coordinator

  claim identical(
    access.sightings_after(one, viewer, since),
    access.sightings_after(other, viewer, since),
  )

  (a, b) = (one.bookings_after(since), other.bookings_after(since))
  (seen, twins) =
    (access.sightings_after(one, viewer, since), access.sightings_after(other, viewer, since))
  proof same_order(one, other, viewer.agency_id, since, a, b)
  prove every i in 0..a.size { identical(seen[i], twins[i]) }
}

pub fn same_saves(
  one: State,
  other: State,
  agency_id: Text?,
  tx: Tx,
  id: Str,
  booking: Booking,
  step: Step,
  frees_stand: Text? = none,
) {
  proved require look_alike(one, other, agency_id) and booking.flight.owner == agency_id
  proved require one.bookings.row(id)?.flight.owner == agency_id

  claim look_alike(
    parking.after_saving(one, tx, id, booking, step, frees_stand: frees_stand),
    parking.after_saving(other, tx, id, booking, step, frees_stand: frees_stand),
    agency_id,
  )

  _ = (
    parking.after_saving(one, tx, id, booking, step, frees_stand: frees_stand),
    parking.after_saving(other, tx, id, booking, step, frees_stand: frees_stand),
  )
}

pub fn same_additions(one: State, other: State, agency_id: Text?, tx: Tx, booking: Booking) {
  proved require look_alike(one, other, agency_id) and booking.flight.owner == agency_id

  claim parking.after_adding(one, tx, booking).0 == parking.after_adding(other, tx, booking).0
  claim look_alike(
    parking.after_adding(one, tx, booking).1,
    parking.after_adding(other, tx, booking).1,
    agency_id,
  )

  _ = (parking.after_adding(one, tx, booking), parking.after_adding(other, tx, booking))
}
