// Closes a stand in drawn books, and compares that with a coordinator who moves or cancels each
// booking by hand.
import random
import server/backend { Tx, fake_user }
import server/saved_state
import ../share/airport_time { greek }
import ../share/flight { Flight }
import ../share/plan { Part, Period, Stop }
import ../share/request { Request, Visit }
import ../share/sizes { Dimensions, Meters }
import ./access { coordinator }
import ./apron { Closure, stand_for }
import ./booking { Booking }
import ./clearing { Effect }
import ./offers
import ./parking
import ./roles { Role }
import ./state { Agency, State }

fn parts_in_way(held: Booking, closed: Stop, now: Moment) -> List<(Part, Stop)> {
  held.plan.parts().filter(((_, stop)) => {
    not held.is_canceled
      and stop.stand_id == closed.stand_id
      and max(stop.period.start, closed.period.start) < min(stop.period.end, closed.period.end)
      and now < stop.period.end
  })
}

// Of the stands that the usual move would accept.
fn smallest_other(db: State, id: Str, size: Dimensions, stop: Stop) -> Text? {
  room = db.apron(stop.period.start, id)
  others = db.stands.all().to_list().filter(((stand_id, _)) => {
    stand_id != stop.stand_id and room.is_open(size, Stop { ..stop, stand_id })
  })

  others.min_by(((_, it)) => it.details.largest.wingspan.units * it.details.largest.length.units)?.0
}

fn add_closure(edit db: State, closed: Stop) {
  var stand = db.stands.get(closed.stand_id) else never
  stand.closures.push(Closure { id: "new", period: closed.period, reason: "Repairs" })
  db.stands.put(closed.stand_id, stand)
}

// Returns the ids of the bookings that were in the way, in the order that they were taken.
pub fn close_by_hand(edit db: State, edit tx: Tx, closed: Stop) -> List<Text> {
  var queue = List<(Moment, Text)>()
  for (id, held) in db.bookings.all().to_list() {
    if parts_in_way(held, closed, tx.now) is [(_, first), ..] {
      queue.push((first.period.start, id))
    }
  }

  queue.sort()
  for (_, id) in queue {
    held = db.bookings.get(id) else never
    var moved = some(copy held.plan), towed_from: Text? = none
    for (part, stop) in parts_in_way(held, closed, tx.now) {
      if stop.period.start <= tx.now { towed_from = stop.stand_id }
      moved = if smallest_other(db, id, held.size, stop) is some(to) {
        moved?.moved(part, to)
      } else {
        none
      }
    }

    if moved is some(plan) {
      parking.save(edit db, edit tx, id, Booking { ..held, plan }, :moved, frees_stand: towed_from)
    } else {
      (canceled, frees_stand) = (Booking { ..held, is_canceled: true }, held.plan.stand_at(tx.now))
      parking.save(edit db, edit tx, id, canceled, :canceled, "Repairs", frees_stand: frees_stand)
    }
  }

  add_closure(edit db, closed)
  queue.map(it => it.1)
}

// Confirms the preview, with every box ticked, and returns it.
pub fn close_in_one_step(edit db: State, edit tx: Tx, closed: Stop) -> List<Effect> {
  (shown, ticks) = (clearing.effects_of(db, coordinator(), closed, tx.now), db.stands.all().keys())
  clearing.carry_out(edit db, edit tx, coordinator(), closed, "Repairs", shown, ticks)
  add_closure(edit db, closed)
  shown
}

fn drawn_size(edit rng: random.Rng, sides: [Meters]) -> Dimensions {
  Dimensions { wingspan: sides[rng.below(sides.size)], length: sides[rng.below(sides.size)] }
}

fn drawn_period(edit rng: random.Rng, half_hours: Int) -> Period {
  start = greek("2027-03-02T00:00") + 30m * rng.below(48)
  Period { start, end: start + 30m * (1 + rng.below(half_hours)) }
}

// Four stands, some with closures, and a day's requests, of which some have been canceled.
fn drawn_book(edit rng: random.Rng) -> State {
  var db = State {}
  db.agencies.put("meltemi", Agency { name: "Meltemi" })
  for name in ["1", "2", "3", "4"] {
    var stand = stand_for(drawn_size(edit rng, [20.0, 30.0, 36.0]), name, 30 * (1 + rng.below(2)))
    if rng.below(4) == 0 {
      stand.closures.push(Closure { id: "earlier", period: drawn_period(edit rng, 4), reason: "" })
    }

    db.stands.put(name, stand)
  }

  db.agents.put("ann", "meltemi")
  ann = fake_user("ann")
  var tx = saved_state.fake_tx("ann", greek("2027-03-01T11:00"))
  for number in 0..30 {
    stay = drawn_period(edit rng, if number < 14 { 5 } else { 20 })
    visit = Visit {
      size: drawn_size(edit rng, [16.0, 20.0, 30.0]),
      arrival: airport_time.local(stay.start),
      departure: airport_time.local(stay.end),
    }

    offer = offers.quote(ann, db, tx.now, visit).offer else continue
    flight = Flight { registration: "SX-{number}", model: "Jet", waits_at: "Kos" }
    _ = parking.book(ann, edit db, edit tx, offer, Request { visit, flight }, "meltemi")
  }

  for id in db.bookings.all().keys() {
    if rng.below(4) == 0 {
      _ = db.bookings.update(id, it => { it.is_canceled = true })
    }
  }

  db
}

fn compare_closure(seed: u64) -> List<Effect> {
  var rng = random.new(seed)
  db = drawn_book(edit rng)
  closed = Stop { stand_id: "{1 + rng.below(4)}", period: drawn_period(edit rng, 48) }
  now = closed.period.start + min(30m * (rng.below(16) - 8), closed.period.length() - 30m)
  caller = saved_state.fake_tx("kostas", now, Role.coordinator.rank())

  var real = copy db, tx = copy caller, by_hand = copy db, hand_tx = copy caller
  shown = close_in_one_step(edit real, edit tx, closed)
  expect shown.map(it => it.id) == close_by_hand(edit by_hand, edit hand_tx, closed)
  for id in db.bookings.all().keys() {
    expect real.bookings.get(id) == by_hand.bookings.get(id)
    expect access.history(real, coordinator(), id) == access.history(by_hand, coordinator(), id)
  }

  saved_state.run_rules(db, real, edit tx)
  expect tx.broken_rule is none
  shown
}

test "a closure does just what a coordinator would by hand" (seed: u64) {
  set_time_limit(2m)
  _ = compare_closure(seed)
}

test "the drawn closures move and cancel full stays, pairs and stops that are under way" {
  set_time_limit(2m)
  effects = List.filled_by(200, seed => compare_closure(u64(seed))).flat_map(it => it)
  for is_pair in [false, true] {
    alike = effects.filter(it => (it.plan is :drop_and_go(_)) == is_pair)
    expect alike.count(it => it.fate is :moved(_)) >= 10
    expect alike.count(it => it.fate is :moved(_) and it.frees_stand is not none) >= 1
    expect alike.count(it => it.fate is :canceled and it.frees_stand is none) >= 10
    expect alike.count(it => it.fate is :canceled and it.frees_stand is not none) >= 3
  }
}
