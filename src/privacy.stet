// Proves that an agent learns nothing of another agency's aircraft or entries. Nothing calls this
// code. Each function makes one call on two books that look alike to the caller, and claims that
// the replies or the refusals are identical.
import calls { Edit, Seen }
import time { Date }
import extra/data_table { Query }
import server/backend { Now, Tx, User }
import ../share/airport_time
import ../share/flight { Airport, Note }
import ../share/plan { Part, Plan }
import ../share/request { Request, RequestForm, Visit }
import ./access
import ./alike { look_alike }
import ./agencies
import ./bookings { Reservation }
import ./changes
import ./entries { Terms }
import ./listing { Shelf }
import ./schedule { DayCount }
import ./stands
import ./nearby
import ./offers
import ./parking
import ./roles { Role }
import ./state { State }
import ./tick
import ./typed_times { stay_of }
import ./waiting

type Outcome<T, E> = replied(T) | refused(E)

fn outcome<T, E>(call: fn() -> T fails E) -> Outcome<T, E> {
  :replied(call() catch refusal { return :refused(refusal) })
}

spec fn look_alike_to(user: User, one: State, other: State) -> Bool {
  user.role < Role.coordinator.rank() and look_alike(one, other, one.agents.row(user.id))
}

// ## Queries

pub fn quote_is_the_same(
  user: User,
  one: State,
  other: State,
  now: Now,
  asked: Visit?,
  registration: Text,
  agency_id: Text,
) -> ProofOnly<Bool> fails nothing {
  proved require look_alike_to(user, one, other)

  claim result

  if outcome(() => access.viewer(one, user)) is :replied(viewer)
      and asked is some(visit)
      and outcome(() => stay_of(visit)) is :replied(stay) {
    alike.same_apron(one, other, viewer.agency_id, nearby.reach(stay).start, none)
    alike.same_visits(one, other, viewer, none, agency_id, registration, stay)
    alike.same_visits(one, other, viewer, none, agency_id, registration, nearby.reach(stay))
  }

  a = outcome(() => offers.quote(user, one, now, asked, registration, agency_id))
  b = outcome(() => offers.quote(user, other, now, asked, registration, agency_id))
  proof_only(identical(a, b))
}

pub fn change_quote_is_the_same(
  user: User,
  one: State,
  other: State,
  now: Now,
  id: Text,
  asked: Visit?,
  registration: Text?,
) -> ProofOnly<Bool> fails nothing {
  proved require look_alike_to(user, one, other)

  claim result

  if outcome(() => access.viewer(one, user)) is :replied(viewer)
      and outcome(() => access.booking(one, viewer, id)) is :replied(saved)
      and asked is some(visit)
      and outcome(() => stay_of(visit)) is :replied(stay) {
    alike.same_apron(one, other, viewer.agency_id, nearby.reach(stay).start, id)
    aircraft = registration else changes.request_of(viewer, saved).flight.registration
    alike.same_visits(one, other, viewer, id, saved.agency_id(), aircraft, stay)
    alike.same_visits(one, other, viewer, id, saved.agency_id(), aircraft, nearby.reach(stay))
  }

  a = outcome(() => changes.quote(user, one, now, id, asked, registration))
  b = outcome(() => changes.quote(user, other, now, id, asked, registration))
  proof_only(identical(a, b))
}

pub fn current_is_the_same(
  user: User,
  one: State,
  other: State,
  now: Now,
  id: Text,
) -> ProofOnly<Bool> fails nothing {
  proved require look_alike_to(user, one, other)

  claim result

  a = outcome(() => changes.current(user, one, now, id))
  b = outcome(() => changes.current(user, other, now, id))
  proof_only(identical(a, b))
}

pub fn booking_is_the_same(
  user: User,
  one: State,
  other: State,
  now: Now,
  id: Text,
) -> ProofOnly<Bool> fails nothing {
  proved require look_alike_to(user, one, other)

  claim result

  if outcome(() => access.viewer(one, user)) is :replied(viewer)
      and outcome(() => access.booking(one, viewer, id)) is :replied(saved) {
    alike.same_apron(one, other, viewer.agency_id, saved.plan.stay().start, id)
    alike.same_history(one, other, viewer, id)
    alike.same_entries_of(one, other, viewer, id)
    alike.same_bookings(one, other, viewer)
  }

  a = outcome(() => bookings.one(user, one, now, id))
  b = outcome(() => bookings.one(user, other, now, id))
  proof_only(identical(a, b))
}

pub fn overview_is_the_same(user: User, one: State, other: State, now: Now) -> ProofOnly<Bool>
    fails nothing {
  proved require look_alike_to(user, one, other)

  claim result

  if outcome(() => access.viewer(one, user)) is :replied(viewer) {
    alike.same_apron(one, other, viewer.agency_id, now, none)
    alike.same_bookings_after(one, other, viewer, now)
  }

  a = outcome(() => listing.overview(user, one, now))
  b = outcome(() => listing.overview(user, other, now))
  proof_only(identical(a, b))
}

pub fn page_is_the_same(
  user: User,
  one: State,
  other: State,
  now: Now,
  shelf: Shelf,
  query: Query,
) -> ProofOnly<Bool> fails nothing {
  proved require look_alike_to(user, one, other)

  claim result

  if outcome(() => access.viewer(one, user)) is :replied(viewer) {
    alike.same_bookings(one, other, viewer)
    alike.same_bookings_after(one, other, viewer, now)
  }

  a = outcome(() => listing.page(user, one, now, shelf, query))
  b = outcome(() => listing.page(user, other, now, shelf, query))
  proof_only(identical(a, b))
}

pub fn schedule_is_the_same(
  user: User,
  one: State,
  other: State,
  now: Now,
  first_day: Date?,
  count: DayCount,
) -> ProofOnly<Bool> fails nothing {
  proved require look_alike_to(user, one, other)

  claim result

  if outcome(() => access.viewer(one, user)) is :replied(viewer)
      and airport_time.days_from(first_day else airport_time.date_of(now), count) is some(window) {
    alike.same_sightings(one, other, viewer, window.start)
  }

  a = outcome(() => schedule.days(user, one, now, first_day, count))
  b = outcome(() => schedule.days(user, other, now, first_day, count))
  proof_only(identical(a, b))
}

pub fn stands_are_the_same(user: User, one: State, other: State, now: Now) -> ProofOnly<Bool>
    fails nothing {
  proved require look_alike_to(user, one, other)

  claim result

  a = outcome(() => stands.list(user, one, now))
  b = outcome(() => stands.list(user, other, now))
  proof_only(identical(a, b))
}

pub fn agencies_are_the_same(user: User, one: State, other: State) -> ProofOnly<Bool>
    fails nothing {
  proved require look_alike_to(user, one, other)

  claim result

  a = outcome(() => agencies.list(user, one))
  b = outcome(() => agencies.list(user, other))
  proof_only(identical(a, b))
}

pub fn entries_are_the_same(
  user: User,
  one: State,
  other: State,
  now: Now,
  shelf: entries.Shelf,
  query: Query,
) -> ProofOnly<Bool> fails nothing {
  proved require look_alike_to(user, one, other)

  claim result

  if outcome(() => access.viewer(one, user)) is :replied(viewer) {
    alike.same_entries(one, other, viewer)
    alike.same_bookings(one, other, viewer)
  }

  a = outcome(() => entries.page(user, one, now, shelf, query))
  b = outcome(() => entries.page(user, other, now, shelf, query))
  proof_only(identical(a, b))
}

pub fn entry_is_the_same(
  user: User,
  one: State,
  other: State,
  now: Now,
  id: Text,
) -> ProofOnly<Bool> fails nothing {
  proved require look_alike_to(user, one, other)

  claim result

  if outcome(() => access.viewer(one, user)) is :replied(viewer) {
    alike.same_bookings(one, other, viewer)
  }

  a = outcome(() => entries.one(user, one, now, id))
  b = outcome(() => entries.one(user, other, now, id))
  proof_only(identical(a, b))
}

// ## Mutations
// The books still look alike afterward. The list is served once the reply has been made, and that
// may take or free stands in just one of them.

pub fn book_is_the_same(
  user: User,
  edit one: State,
  edit other: State,
  edit tx: Tx,
  edit other_tx: Tx,
  offered: Plan,
  request: Request,
  agency_id: Text,
) -> ProofOnly<Bool> fails nothing {
  proved require look_alike_to(user, one, other) and identical(tx, other_tx)

  claim result

  if outcome(() => access.viewer(one, user)) is :replied(viewer)
      and outcome(() => stay_of(request.visit)) is :replied(stay) {
    alike.same_apron(one, other, viewer.agency_id, stay.start, none)
    alike.same_visits(one, other, viewer, none, agency_id, request.flight.registration, stay)
  }

  first = outcome(
    () => parking.new_booking(one, access.viewer(one, user), offered, request, agency_id, tx.now)
  )
  second = outcome(
    () => parking.new_booking(
      other,
      access.viewer(other, user),
      offered,
      request,
      agency_id,
      tx.now,
    )
  )
  prove identical(first, second)
  if first is :replied(booking) {
    alike.same_additions(one, other, one.agents.get(user.id), tx, booking)
  }

  a = outcome(() => parking.book(user, edit one, edit tx, offered, request, agency_id))
  b = outcome(() => parking.book(user, edit other, edit other_tx, offered, request, agency_id))
  prove identical(a, b)
  proof_only(identical(a, b) and look_alike_to(user, one, other))
}

pub fn save_is_the_same(
  user: User,
  edit one: State,
  edit other: State,
  edit tx: Tx,
  edit other_tx: Tx,
  id: Text,
  offered: Plan,
  change: Edit<RequestForm>,
  not_on_stand: Text?,
) -> ProofOnly<Bool> fails nothing {
  proved require look_alike_to(user, one, other) and identical(tx, other_tx)

  claim result

  if outcome(() => access.viewer(one, user)) is :replied(viewer)
      and outcome(() => parking.changeable(one, viewer, id, tx.now)) is :replied(saved)
      and outcome(() => changes.edited(change, viewer, saved)) is :replied(request) {
    prove identical(other.bookings.row(id), some(saved))
    if outcome(() => stay_of(request.visit)) is :replied(stay) {
      alike.same_apron(one, other, viewer.agency_id, stay.start, id)
      alike.same_visits(
        one,
        other,
        viewer,
        id,
        saved.agency_id(),
        request.flight.registration,
        stay,
      )
    }

    first = outcome(() => changes.changed_booking(one, viewer, id, saved, request, offered, tx.now))
    second =
      outcome(() => changes.changed_booking(other, viewer, id, saved, request, offered, tx.now))
    prove identical(first, second)
    if first is :replied(booking) {
      frees_stand = tick.frees_stand(saved.plan, booking.plan, tx.now)
      alike.same_saves(
        one,
        other,
        viewer.agency_id,
        tx,
        id,
        booking,
        :changed,
        frees_stand: frees_stand,
      )
    }
  }

  a = outcome(() => changes.save(user, edit one, edit tx, id, offered, change, not_on_stand))
  b = outcome(
    () => changes.save(user, edit other, edit other_tx, id, offered, change, not_on_stand)
  )
  prove identical(a, b)
  proof_only(identical(a, b) and look_alike_to(user, one, other))
}

pub fn convert_is_the_same(
  user: User,
  edit one: State,
  edit other: State,
  edit tx: Tx,
  edit other_tx: Tx,
  seen: Seen<Reservation>,
) -> ProofOnly<Bool> fails nothing {
  proved require look_alike_to(user, one, other) and identical(tx, other_tx)

  claim result

  id = seen.value.id
  if outcome(() => access.viewer(one, user)) is :replied(viewer)
      and outcome(() => access.booking(one, viewer, id)) is :replied(saved) {
    alike.same_apron(one, other, viewer.agency_id, saved.plan.stay().start, id)
  }

  first = outcome(() => parking.converted(one, access.viewer(one, user), seen, tx.now))
  second = outcome(() => parking.converted(other, access.viewer(other, user), seen, tx.now))
  prove identical(first, second)
  if first is :replied(booking) {
    alike.same_saves(one, other, one.agents.get(user.id), tx, id, booking, :converted)
  }

  a = outcome(() => parking.convert(user, edit one, edit tx, seen))
  b = outcome(() => parking.convert(user, edit other, edit other_tx, seen))
  prove identical(a, b)
  proof_only(identical(a, b) and look_alike_to(user, one, other))
}

pub fn cancel_is_the_same(
  user: User,
  edit one: State,
  edit other: State,
  edit tx: Tx,
  edit other_tx: Tx,
  seen: Seen<Reservation>,
  reason: Note,
  not_on_stand: Text?,
) -> ProofOnly<Bool> fails nothing {
  proved require look_alike_to(user, one, other) and identical(tx, other_tx)

  claim result

  a = outcome(() => parking.cancel(user, edit one, edit tx, seen, reason, not_on_stand))
  b = outcome(() => parking.cancel(user, edit other, edit other_tx, seen, reason, not_on_stand))
  prove identical(a, b)
  proof_only(identical(a, b) and look_alike_to(user, one, other))
}

pub fn move_is_the_same(
  user: User,
  edit one: State,
  edit other: State,
  edit tx: Tx,
  edit other_tx: Tx,
  seen: Seen<Reservation>,
  part: Part,
  stand_id: Text,
) -> ProofOnly<Bool> fails nothing {
  proved require look_alike_to(user, one, other) and identical(tx, other_tx)

  claim result

  a = outcome(() => parking.move(user, edit one, edit tx, seen, part, stand_id))
  b = outcome(() => parking.move(user, edit other, edit other_tx, seen, part, stand_id))
  proof_only(identical(a, b) and look_alike_to(user, one, other))
}

pub fn waiting_for_request_is_the_same(
  user: User,
  edit one: State,
  edit other: State,
  edit tx: Tx,
  edit other_tx: Tx,
  request: Request,
  agency_id: Text,
  waits_at: Airport,
) -> ProofOnly<Bool> fails nothing {
  proved require look_alike_to(user, one, other) and identical(tx, other_tx)

  claim result

  if outcome(() => access.viewer(one, user)) is :replied(viewer)
      and outcome(() => stay_of(request.visit)) is :replied(stay) {
    var scratch = copy tx

    // allow(lost-edit): only the id is wanted.
    booking_id = scratch.new_id()
    registration = parking.tidied(request.flight).registration
    alike.same_visits(one, other, viewer, booking_id, agency_id, registration, stay)
  }

  a = outcome(() => waiting.for_request(user, edit one, edit tx, request, agency_id, waits_at))
  b = outcome(
    () => waiting.for_request(user, edit other, edit other_tx, request, agency_id, waits_at)
  )
  prove identical(a, b)
  proof_only(identical(a, b) and look_alike_to(user, one, other))
}

pub fn waiting_for_full_stay_is_the_same(
  user: User,
  edit one: State,
  edit other: State,
  edit tx: Tx,
  edit other_tx: Tx,
  seen: Seen<Reservation>,
) -> ProofOnly<Bool> fails nothing {
  proved require look_alike_to(user, one, other) and identical(tx, other_tx)

  claim result

  id = seen.value.id
  if outcome(() => access.viewer(one, user)) is :replied(viewer)
      and outcome(() => access.booking(one, viewer, id)) is :replied(saved) {
    alike.same_entries_of(one, other, viewer, id)
    if access.flight(viewer, saved) is some(flight) {
      alike.same_visits(
        one,
        other,
        viewer,
        id,
        saved.agency_id(),
        flight.registration,
        saved.plan.stay(),
      )
    }
  }

  a = outcome(() => waiting.for_full_stay(user, edit one, edit tx, seen))
  b = outcome(() => waiting.for_full_stay(user, edit other, edit other_tx, seen))
  prove identical(a, b)
  proof_only(identical(a, b) and look_alike_to(user, one, other))
}

pub fn waiting_for_other_times_is_the_same(
  user: User,
  edit one: State,
  edit other: State,
  edit tx: Tx,
  edit other_tx: Tx,
  id: Text,
  visit: Visit,
  waits_at: Airport,
) -> ProofOnly<Bool> fails nothing {
  proved require look_alike_to(user, one, other) and identical(tx, other_tx)

  claim result

  if outcome(() => access.viewer(one, user)) is :replied(viewer)
      and outcome(() => access.booking(one, viewer, id)) is :replied(saved)
      and outcome(() => stay_of(visit)) is :replied(stay) {
    alike.same_entries_of(one, other, viewer, id)
    if access.flight(viewer, saved) is some(flight) {
      alike.same_visits(one, other, viewer, id, saved.agency_id(), flight.registration, stay)
    }
  }

  a = outcome(() => waiting.for_other_times(user, edit one, edit tx, id, visit, waits_at))
  b = outcome(() => waiting.for_other_times(user, edit other, edit other_tx, id, visit, waits_at))
  prove identical(a, b)
  proof_only(identical(a, b) and look_alike_to(user, one, other))
}

pub fn withdraw_is_the_same(
  user: User,
  edit one: State,
  edit other: State,
  edit tx: Tx,
  edit other_tx: Tx,
  seen: Seen<Terms>,
) -> ProofOnly<Bool> fails nothing {
  proved require look_alike_to(user, one, other) and identical(tx, other_tx)

  claim result

  a = outcome(() => waiting.withdraw(user, edit one, edit tx, seen))
  b = outcome(() => waiting.withdraw(user, edit other, edit other_tx, seen))
  prove identical(a, b)
  proof_only(identical(a, b) and look_alike_to(user, one, other))
}
