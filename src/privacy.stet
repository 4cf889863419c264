// Proves that an agent learns nothing of another agency's aircraft. Nothing calls this code.
// Each function makes one call on two books that look alike to the caller, and claims that the
// replies or the refusals are identical.
import time { Date }
import extra/data_table { Query }
import server/backend { Now, User }
import ../share/airport_time
import ../share/request { Visit }
import ./access
import ./alike { look_alike }
import ./agencies
import ./bookings
import ./changes
import ./listing { Shelf }
import ./schedule { DayCount }
import ./stands
import ./nearby
import ./offers
import ./roles { Role }
import ./state { State }

type Outcome<T, E> = replied(T) | refused(E)

fn outcome<T, E>(call: fn() -> T fails E) -> Outcome<T, E> {
  :replied(call() catch refusal { return :refused(refusal) })
}

spec fn look_alike_to(user: User, one: State, other: State) -> Bool {
  user.role < Role.coordinator.rank() and look_alike(one, other, one.agents.row(user.id))
}

// ## Queries

pub fn quote_is_the_same(
  user: User,
  one: State,
  other: State,
  now: Now,
  asked: Visit?,
  registration: Text,
  agency_id: Text,
) -> ProofOnly<Bool> fails nothing {
  proved require look_alike_to(user, one, other)

  claim result

  if outcome(() => access.viewer(one, user)) is :replied(viewer)
      and asked is some(visit)
      and outcome(() => offers.stay_of(visit)) is :replied(stay) {
    alike.same_apron(one, other, viewer.agency_id, nearby.reach(stay).start, none)
    alike.same_visits(one, other, viewer, none, agency_id, registration, nearby.reach(stay))
  }

  a = outcome(() => offers.quote(user, one, now, asked, registration, agency_id))
  b = outcome(() => offers.quote(user, other, now, asked, registration, agency_id))
  proof_only(identical(a, b))
}

pub fn change_quote_is_the_same(
  user: User,
  one: State,
  other: State,
  now: Now,
  id: Text,
  asked: Visit?,
  registration: Text?,
) -> ProofOnly<Bool> fails nothing {
  proved require look_alike_to(user, one, other)

  claim result

  if outcome(() => access.viewer(one, user)) is :replied(viewer)
      and outcome(() => access.booking(one, viewer, id)) is :replied(saved)
      and asked is some(visit)
      and outcome(() => offers.stay_of(visit)) is :replied(stay) {
    alike.same_apron(one, other, viewer.agency_id, nearby.reach(stay).start, id)
    alike.same_visits(
      one,
      other,
      viewer,
      id,
      saved.agency_id(),
      registration else changes.request_of(viewer, saved).flight.registration,
      nearby.reach(stay),
    )
  }

  a = outcome(() => changes.quote(user, one, now, id, asked, registration))
  b = outcome(() => changes.quote(user, other, now, id, asked, registration))
  proof_only(identical(a, b))
}

pub fn current_is_the_same(
  user: User,
  one: State,
  other: State,
  now: Now,
  id: Text,
) -> ProofOnly<Bool> fails nothing {
  proved require look_alike_to(user, one, other)

  claim result

  a = outcome(() => changes.current(user, one, now, id))
  b = outcome(() => changes.current(user, other, now, id))
  proof_only(identical(a, b))
}

pub fn booking_is_the_same(
  user: User,
  one: State,
  other: State,
  now: Now,
  id: Text,
) -> ProofOnly<Bool> fails nothing {
  proved require look_alike_to(user, one, other)

  claim result

  if outcome(() => access.viewer(one, user)) is :replied(viewer)
      and outcome(() => access.booking(one, viewer, id)) is :replied(saved) {
    alike.same_apron(one, other, viewer.agency_id, saved.plan.stay().start, id)
    alike.same_history(one, other, viewer, id)
  }

  a = outcome(() => bookings.one(user, one, now, id))
  b = outcome(() => bookings.one(user, other, now, id))
  proof_only(identical(a, b))
}

pub fn overview_is_the_same(user: User, one: State, other: State, now: Now) -> ProofOnly<Bool>
    fails nothing {
  proved require look_alike_to(user, one, other)

  claim result

  if outcome(() => access.viewer(one, user)) is :replied(viewer) {
    alike.same_apron(one, other, viewer.agency_id, now, none)
    alike.same_bookings_after(one, other, viewer, now)
  }

  a = outcome(() => listing.overview(user, one, now))
  b = outcome(() => listing.overview(user, other, now))
  proof_only(identical(a, b))
}

pub fn page_is_the_same(
  user: User,
  one: State,
  other: State,
  now: Now,
  shelf: Shelf,
  query: Query,
) -> ProofOnly<Bool> fails nothing {
  proved require look_alike_to(user, one, other)

  claim result

  if outcome(() => access.viewer(one, user)) is :replied(viewer) {
    alike.same_bookings(one, other, viewer)
    alike.same_bookings_after(one, other, viewer, now)
  }

  a = outcome(() => listing.page(user, one, now, shelf, query))
  b = outcome(() => listing.page(user, other, now, shelf, query))
  proof_only(identical(a, b))
}

pub fn schedule_is_the_same(
  user: User,
  one: State,
  other: State,
  now: Now,
  first_day: Date?,
  count: DayCount,
) -> ProofOnly<Bool> fails nothing {
  proved require look_alike_to(user, one, other)

  claim result

  if outcome(() => access.viewer(one, user)) is :replied(viewer)
      and airport_time.days_from(first_day else airport_time.date_of(now), count) is some(window) {
    alike.same_sightings(one, other, viewer, window.start)
  }

  a = outcome(() => schedule.days(user, one, now, first_day, count))
  b = outcome(() => schedule.days(user, other, now, first_day, count))
  proof_only(identical(a, b))
}

pub fn stands_are_the_same(user: User, one: State, other: State, now: Now) -> ProofOnly<Bool>
    fails nothing {
  proved require look_alike_to(user, one, other)

  claim result

  a = outcome(() => stands.list(user, one, now))
  b = outcome(() => stands.list(user, other, now))
  proof_only(identical(a, b))
}

pub fn agencies_are_the_same(user: User, one: State, other: State) -> ProofOnly<Bool>
    fails nothing {
  proved require look_alike_to(user, one, other)

  claim result

  a = outcome(() => agencies.list(user, one))
  b = outcome(() => agencies.list(user, other))
  proof_only(identical(a, b))
}
