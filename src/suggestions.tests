// Checks offers and suggestions against a slow model, which asks for every time within reach.
import random { Rng }
import server/backend { fake_user }
import server/private_rows { Private }
import server/saved_state
import ../share/airport_time { greek, local }
import ../share/flight { Flight }
import ../share/plan { Period, Plan, Stop }
import ../share/request { Request, Visit }
import ../share/sizes { Dimensions }
import ./apron { Closure, heavy_jet, light_jet, stand_for }
import ./booking { Booking }
import ./changes
import ./offers { Quote }
import ./parking
import ./state { Agency, State }
import ./typed_times { stay_of }

// ## The model

// Some times that work, and how many minutes each end has moved.
data Working { plan: Plan, arrival: Int, departure: Int }

// All the times that work, with the nearest first. `ask` gives the offer for what's typed.
fn all_that_work(
  asked: Period,
  size: Dimensions,
  other_visit: Period,
  ask: fn(Visit) -> Plan?,
) -> List<Working> {
  var found = List<Working>()
  for arrival in -240..=240 by 15 {
    for departure in -240..=240 by 15 {
      (start, end) = (asked.start + 1m * arrival, asked.end + 1m * departure)
      if start < other_visit.end and other_visit.start < end { continue }
      plan = ask(Visit { size, arrival: local(start), departure: local(end) }) else continue

      // The second time that the clocks show an hour can't be typed.
      if (plan.stay().start, plan.stay().end) == (start, end) {
        found.push(Working { plan, arrival, departure })
      }
    }
  }

  found.sorted_by(it => {
    minutes = it.arrival.abs() + it.departure.abs()
    (minutes, it.plan is :drop_and_go(_), it.arrival.abs(), it.arrival, it.departure)
  })
}

fn expect_answer(quote: Quote, working: [Working]) {
  expect quote.offer == working.first_where(it => it.arrival == 0 and it.departure == 0)?.plan
  if quote.offer is not none { return }

  suggested = quote.nearby
  expect suggested.first() == working.first()?.plan
  expect suggested.size <= 4

  // Each one works, they're in order, and none is given twice.
  shown = working.filter(it => suggested.has(it.plan))
  expect suggested == shown.map(it => it.plan)

  // Neither side of what's in the way is left out, at either end.
  for side in [-1, 1] {
    expect shown.any(it => it.arrival * side >= 0) == working.any(it => it.arrival * side >= 0)
    expect shown.any(it => it.departure * side >= 0) == working.any(it => it.departure * side >= 0)
  }
}

// ## Drawn cases

// An ordinary day, and the nights when the clocks go forward and back.
fn some_time(edit rng: Rng) -> Moment {
  days: List<Text> = ["2027-07-10T11:00", "2027-03-28T02:00", "2027-10-31T02:00"]
  greek(days[rng.below(3)]) + 5m * (rng.below(72) - 36)
}

// Most stays are short enough for one end to get in the other's way, and some are near the limit.
fn some_length(edit rng: Rng) -> Duration {
  match rng.below(6) {
    0 => 24h * 30 - 5m * rng.below(24)
    1 | 2 => 5m * (1 + rng.below(144))
    else => 5m * (1 + rng.below(48))
  }
}

fn visit_for(size: Dimensions, start: Moment, end: Moment) -> Visit {
  Visit { size, arrival: local(start), departure: local(end) }
}

fn two_stand_book(edit rng: Rng) -> State {
  var db = State {}
  db.agencies.put("meltemi", Agency { name: "Meltemi" })
  db.agents.put("ann", "meltemi")
  db.stands.put("small", stand_for(light_jet, "1", 5 * (4 + rng.below(8))))
  db.stands.put("large", stand_for(heavy_jet, "2", 5 * (4 + rng.below(16))))
  db
}

const jet = Flight { registration: "SX-ANN", model: "Jet", waits_at: "Athens" }

// Another agency books what it can, around both ends of the stay.
fn crowd(edit db: State, edit rng: Rng, stay: Period) {
  for number in 0..1 + rng.below(6) {
    start = [stay.start, stay.end][rng.below(2)] + 5m * (rng.below(96) - 60)
    size = [light_jet, heavy_jet][rng.below(2)]
    period = Period { start, end: start + 5m * (4 + rng.below(60)) }
    plan = db.apron(start, none).offer(size, period) else continue
    db.bookings.put("{number}", Booking { size, plan, flight: Private("zephyr", jet) })
  }
}

// Gives the same aircraft another visit, around one end of the stay, and returns its times.
fn add_other_visit(edit db: State, edit rng: Rng, stay: Period) -> Period {
  gap = 5m * (rng.below(120) - 24)
  start = [stay.start - gap - 1h, stay.end + gap][rng.below(2)]
  period = Period { start, end: start + 1h }
  plan = Plan.full_stay(Stop { stand_id: "another", period })
  db.bookings.put("other", Booking { size: light_jet, plan, flight: Private("meltemi", jet) })
  period
}

// The offer, or else the suggestions.
fn shown_in(quote: Quote) -> List<Plan> {
  if quote.offer is some(plan) { [plan] } else { quote.nearby }
}

test "a request is shown its offer or else the nearest times, and each can be booked" (seed: u64) {
  set_time_limit(2m)
  var rng = random.new(seed), db = two_stand_book(edit rng)
  (size, arrival) = ([light_jet, heavy_jet][rng.below(2)], some_time(edit rng))
  visit = visit_for(size, arrival, arrival + some_length(edit rng))
  asked = stay_of(visit) catch _ { return }
  crowd(edit db, edit rng, asked)
  other_visit = add_other_visit(edit db, edit rng, asked)

  // The arrival is soon, or near the end of the year that the book is open for.
  now = asked.start - [1m * rng.below(400), 24h * 366 + 1m * (rng.below(400) - 200)][rng.below(2)]
  quote = offers.quote(fake_user("ann"), db, now, visit, jet.registration, "meltemi")
  room = db.apron(Moment.epoch(), none)
  working = all_that_work(asked, size, other_visit, typed => {
    some(offers.plan_for(room, size, stay_of(typed), now)) catch _ { none }
  })

  expect_answer(quote, working)
  expect quote.refusal.contains("already has a booking") == asked.overlaps(other_visit)

  for plan in shown_in(quote) {
    var after = copy db, tx = saved_state.fake_tx("ann", now, 0)
    request = Request { visit: visit_for(size, plan.stay().start, plan.stay().end), flight: jet }
    id = parking.book(fake_user("ann"), edit after, edit tx, plan, request, "meltemi")
    expect after.bookings.get(id)?.plan == plan
  }
}

test "a change is shown its offer or else the nearest times, and each can be saved" (seed: u64) {
  set_time_limit(2m)
  var rng = random.new(seed), db = two_stand_book(edit rng)
  (size, arrival) = ([light_jet, heavy_jet][rng.below(2)], some_time(edit rng))
  booked = stay_of(visit_for(size, arrival, arrival + 3h + some_length(edit rng))) catch _ {
    return
  }

  // Half of the bookings are pairs, around a closure that may then be lifted.
  open_stands = copy db.stands
  middle = Period { start: booked.start + 100m, end: booked.start + 110m }
  if rng.below(2) == 0 {
    for id in ["small", "large"] {
      _ = db.stands.update(id, it => it.closures.push(Closure { id, period: middle, reason: "" }))
    }
  }

  held = db.apron(booked.start, none).offer(size, booked) else return
  db.bookings.put("own", Booking { size, plan: held, flight: Private("meltemi", jet) })
  if rng.below(2) == 0 { db.stands = open_stands }
  crowd(edit db, edit rng, booked)
  other_visit = add_other_visit(edit db, edit rng, booked)

  // It's around one end of the visit, and the agent mostly leaves the arrival and the size alone.
  now = [booked.start, booked.end - 2h][rng.below(2)] + 5m * (rng.below(48) - 24)
  new_arrival = booked.start + 15m * [0, 0, rng.below(24) - 8][rng.below(3)]
  new_size = [size, light_jet, heavy_jet][rng.below(3)]
  visit = visit_for(new_size, new_arrival, booked.end + 5m * (rng.below(96) - 36))
  asked = stay_of(visit) catch _ { return }
  quote = changes.quote(fake_user("ann"), db, now, "own", visit)

  keeps_arrival = now >= booked.start and asked.start == booked.start
  is_past = if keeps_arrival { asked.end <= now } else { asked.start < now }
  working =
    all_that_work(asked, new_size, other_visit, typed => changes.offer_for(db, "own", typed, now))
  expect_answer(quote, working.filter(it => not is_past and (it.arrival == 0 or not keeps_arrival)))

  current = changes.current(fake_user("ann"), db, now, "own")
  for plan in shown_in(quote) {
    var after = copy db, tx = saved_state.fake_tx("ann", now, 0)
    wanted = Request { visit: visit_for(new_size, plan.stay().start, plan.stay().end), flight: jet }
    ticked = changes.quote(fake_user("ann"), db, now, "own", wanted.visit).frees_stand
    _ = changes.save(
      fake_user("ann"),
      edit after,
      edit tx,
      "own",
      plan,
      changes.edit_of(current, wanted),
      ticked,
    )
    expect after.bookings.get("own")?.plan == plan
  }
}
