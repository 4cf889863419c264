// The first screen's figures, its list of bookings, and the full stays that have opened.
part opening_proof

import text_search
import extra/data_table { Query, ServerPage }
import server/backend { Now, User }
import ../share/airport_time
import ../share/flight { aircraft_key }
import ../share/plan { Plan, Stop }
import ../share/sizes { Dimensions }
import ./access { Viewer }
import ./apron { Apron }
import ./booking { Booking }
import ./bookings { Reservation, Summary }
import ./state { Agencies, State }

pub data Opening { summary: Summary, stop: Stop }

pub data Overview {
  on_stand: Int,
  arriving_today: Int,
  full_stays: Int,
  pairs: Int,
  openings: List<Opening>,
}

// This counts the viewer's bookings that aren't over or canceled.
export query overview(user: User, db: State, now: Now) -> Overview {
  summaries = current(db, access.viewer(db, user), now)
  pairs = summaries.filter(it => it.reservation.plan is :drop_and_go(_))
  today = airport_time.date_of(now)
  Overview {
    on_stand: summaries.count(it => it.phase is :on_stand),
    arriving_today: summaries.count(
      it => it.phase is :expected and airport_time.date_of(arrival(it)) == today
    ),
    full_stays: summaries.size - pairs.size,
    pairs: pairs.size,
    openings: openings(db.apron(now, none), pairs, now),
  }
}

// In high summer there are hundreds of pairs, so the apron is read once for them all.
fn openings(whole_apron: Apron, pairs: [Summary], now: Moment) -> List<Opening> {
  found = pairs.filter_map(summary => {
    Reservation { size, plan, .. } = summary.reservation
    Opening { summary, stop: try opening(whole_apron, size, plan, now) }
  })

  found.sorted_by(it => it.stop.period.start)
}

fn opening(whole_apron: Apron, size: Dimensions, plan: Plan, now: Moment) -> Stop? {
  whole_apron.around(plan).conversion(size, plan, now)
}

pub type Shelf = current | past

// Current bookings start with the first to arrive, and past or canceled ones with the last.
export query page(
  user: User,
  db: State,
  now: Now,
  shelf: Shelf,
  query: Query,
) -> ServerPage<Summary> {
  viewer = access.viewer(db, user)
  found = if shelf is :current { current(db, viewer, now) } else { past(db, viewer, now) }
  searched(found, shelf, query)
}

fn searched(take found: List<Summary>, shelf: Shelf, query: Query) -> ServerPage<Summary> {
  words = query.search_words()
  found.retain(it => {
    registration = it.flight.registration
    text = "{registration} {aircraft_key(registration)} {it.flight.model} {it.agency}"
    words.all(word => text_search.contains(text, word))
  })

  order = query.order(if shelf is :current { "arrival" } else { "-arrival" })
  match order.field {
    "aircraft" => found.sort_by(it => aircraft_key(it.flight.registration))
    "departure" => found.sort_by(it => it.reservation.plan.stay().end)
    else => found.sort_by(arrival)
  }

  if order.is_descending { found.reverse() }
  query.page_of(found)
}

fn arrival(summary: Summary) -> Moment { summary.reservation.plan.stay().start }

fn current(db: State, viewer: Viewer, now: Moment) -> List<Summary> {
  summaries_of(access.bookings_after(db, viewer, now), db.agencies, viewer, now)
}

fn past(db: State, viewer: Viewer, now: Moment) -> List<Summary> {
  over = access.bookings(db, viewer).filter(((_, it)) => it.is_canceled or it.departure() <= now)
  summaries_of(over, db.agencies, viewer, now)
}

fn summaries_of(
  rows: [(Text, Booking)],
  agencies: Agencies,
  viewer: Viewer,
  now: Moment,
) -> List<Summary> {
  rows.filter_map(((id, saved)) => bookings.summarize(agencies, viewer, id, saved, now))
}
