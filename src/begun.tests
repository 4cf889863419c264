// Draws visits that have begun, and checks what can still be done to them against a plain model.
import calls { Edit, Seen }
import random { Rng }
import server/backend { fake_user }
import server/private_rows { Private }
import server/saved_state
import ../share/airport_time { greek, local }
import ../share/flight { Flight }
import ../share/plan { Period, Plan, Stop, pair }
import ../share/request { Request, Visit }
import ../share/sizes { Dimensions }
import ./apron { heavy_jet, light_jet, stand_for }
import ./booking { Booking }
import ./bookings { Reservation }
import ./changes
import ./parking
import ./state { Agency, State }

// ## Drawn visits

const jet = Flight { registration: "SX-ANN", model: "Jet", waits_at: "Athens" }
const arrival = greek("2027-07-10T10:00")

// From the smallest stand to the largest.
const stand_ids: List<Text> = ["small", "medium", "large"]
const stand_sizes = [light_jet, Dimensions { wingspan: 20.0, length: 20.0 }, heavy_jet]

// Some of these are too large for a stand in just one direction.
fn some_size(edit rng: Rng) -> Dimensions {
  Dimensions {
    wingspan: stand_sizes[rng.below(3)].wingspan,
    length: stand_sizes[rng.below(3)].length,
  }
}

// Ann's booking is `own` in the book, and the clock is somewhere in its stay.
data Scene { db: State, own: Booking, now: Moment }

fn stop_on(stand_id: Str, start: Moment, length: Duration) -> Stop {
  Stop { stand_id, period: Period { start, end: start + length } }
}

// The shortest stops are drawn apart from the plan, as if they'd been raised or lowered since.
fn some_scene(edit rng: Rng) -> Scene {
  var db = State {}
  db.agencies.put("meltemi", Agency { name: "Meltemi" })
  db.agents.put("ann", "meltemi")
  for i, id in stand_ids {
    db.stands.put(id, stand_for(stand_sizes[i], id, 20 + 20 * rng.below(3)))
  }

  least = rng.below(3)
  first = stop_on(stand_ids[least + rng.below(3 - least)], arrival, 40m)
  last = stop_on(stand_ids[least + rng.below(3 - least)], arrival + 130m + 10m * rng.below(20), 40m)
  plan = if rng.below(3) == 0 {
    Plan.full_stay(stop_on(first.stand_id, arrival, 40m + 10m * rng.below(30)))
  } else {
    pair(first, last)
  }

  own = Booking { size: stand_sizes[least], plan, flight: Private("meltemi", jet) }
  db.bookings.put("own", own)
  for number in 0..rng.below(8) {
    stop = stop_on(stand_ids[rng.below(3)], arrival + 10m * rng.below(45), 20m * (1 + rng.below(6)))
    if db.is_free(stop, none) {
      other = Booking { size: light_jet, plan: :full_stay(stop), flight: Private("zephyr", jet) }
      db.bookings.put("{number}", other)
    }
  }

  // It's at or near the start or the end of a stop.
  period = [plan.first(), plan.last()][rng.below(2)].period
  near = [period.start, period.end][rng.below(2)] + 1m * [-30, -1, 0, 0, 1, 30][rng.below(6)]
  Scene { db, own, now: max(arrival, min(near, own.departure() - 1m)) }
}

// ## A new size or departure

fn Scene.is_large_enough(self, stop: Stop, size: Dimensions) -> Bool {
  largest = (@db.stands.get(stop.stand_id) else panic("it's listed")).details.largest
  size.wingspan <= largest.wingspan and size.length <= largest.length
}

fn Scene.shortest_stop(self, stand_id: Str) -> Duration {
  1m * (@db.stands.get(stand_id) else panic("it's listed")).details.shortest_stop
}

// The stop from `start` to `end`, if Ann could be given it.
fn Scene.open_stop(self, stand_id: Str, start: Moment, end: Moment, size: Dimensions) -> Stop? {
  if end - start < @shortest_stop(stand_id) { return none }
  stop = stop_on(stand_id, start, end - start)
  is_taken = @db.bookings.all().to_list().any(((id, other)) => {
    theirs = other.plan.first()
    id != "own"
      and theirs.stand_id == stand_id
      and theirs.period.start < end
      and start < theirs.period.end
  })

  if @is_large_enough(stop, size) and not is_taken { stop } else { none }
}

fn Scene.stops_left(self, plan: Plan) -> List<Stop> {
  plan.parts().map(it => it.1).filter(stop => stop.period.end > @now)
}

fn Scene.has_outgrown_stand(self, size: Dimensions) -> Bool {
  @stops_left(@own.plan).any(stop => stop.period.start <= @now and not @is_large_enough(stop, size))
}

// What Ann should be offered if she leaves the arrival alone.
fn Scene.model_offer(self, size: Dimensions, departure: Moment) -> Plan? {
  held = @own.plan
  if @has_outgrown_stand(size) or departure <= @now { return none }
  if departure == @own.departure() and @stops_left(held).all(stop => @is_large_enough(stop, size)) {
    return held
  }

  (first, last) = (held.first(), held.last())
  if @now < first.period.end
      and @open_stop(first.stand_id, arrival, departure, size) is some(stop) {
    return :full_stay(stop)
  }

  if held is :full_stay(_) { return none }
  if @now >= last.period.start {
    return pair(first, try @open_stop(last.stand_id, last.period.start, departure, size))
  }

  for stand_id in stand_ids {
    start = departure - @shortest_stop(stand_id)
    if start < @now or start < first.period.end + 90m { continue }
    if @open_stop(stand_id, start, departure, size) is some(stop) { return pair(first, stop) }
  }

  none
}

// The nearest departure that works, and the earlier of two that are as near.
fn Scene.model_suggestion(self, size: Dimensions, departure: Moment) -> Plan? {
  if departure <= @now { return none }
  working =
    List.filled_by(33, i => departure + 15m * (i - 16)).filter_map(it => @model_offer(size, it))
  working.min_by(plan => ((plan.stay().end - departure).ms().abs(), plan is :drop_and_go(_)))
}

test "a visit that has begun gets the model's answer to any size and departure" (seed: u64) {
  var rng = random.new(seed)
  for _ in 0..10 {
    scene = some_scene(edit rng)
    Scene { db, own, now } = scene
    size = some_size(edit rng)
    departure = own.departure() + 10m * [0, rng.below(24) - 3][rng.below(2)]
    visit = Visit { size, arrival: local(arrival), departure: local(departure) }
    quote = changes.quote(fake_user("ann"), db, now, "own", visit)
    expect quote.offer == scene.model_offer(size, departure)
    expect quote.refusal.contains("too small") == scene.has_outgrown_stand(size)
    offer = quote.offer else {
      expect quote.nearby.first() == scene.model_suggestion(size, departure)
      continue
    }

    var after = copy db, tx = saved_state.fake_tx("ann", now, 0)
    current = changes.current(fake_user("ann"), db, now, "own")
    edited = changes.edit_of(current, Request { visit, flight: jet })
    _ = changes.save(fake_user("ann"), edit after, edit tx, "own", offer, edited)
    saved_state.run_rules(db, after, edit tx)
    expect tx.broken_rule is none
    expect after.bookings.get("own") == Booking { ..own, size, plan: offer }
    expect scene.stops_left(offer).all(stop => scene.is_large_enough(stop, size))
  }
}

// ## Giving up a stop that's under way

// The stands that the booking has at this moment.
fn stands_at(booking: Booking, now: Moment) -> List<Text> {
  stops = booking.plan.parts().map(it => it.1)
  stops.filter(stop => not booking.is_canceled and stop.period.has(now)).map(stop => stop.stand_id)
}

// All that an agent can do to a booking.
type Action = cancel | convert | new_arrival | new_departure | new_size | new_note

fn Scene.wanted(self, edit rng: Rng, action: Action) -> Request {
  var wanted = changes.current(fake_user("ann"), @db, @now, "own")
  match action {
    :new_arrival => {
      start = @now + 10m * rng.below(12)
      wanted.visit.arrival = local(start)
      wanted.visit.departure = local(max(@own.departure(), start + 1h))
    }
    :new_departure => wanted.visit.departure = local(@now + 10m * (1 + rng.below(30)))
    :new_size => wanted.visit.size = some_size(edit rng)
    :new_note => wanted.flight.note = "Two dogs"
    :cancel | :convert => {}
  }

  wanted
}

// Accepts whatever is on offer for the action. Returns the book afterward, even if that's refused.
fn Scene.after(self, action: Action, wanted: Request, not_on_stand: Text?) -> State {
  var db = copy @db, tx = saved_state.fake_tx("ann", @now, 0)
  (user, seen) = (fake_user("ann"), Seen.of(Reservation("own", @own, jet)))
  edited = changes.edit_of(changes.current(user, db, @now, "own"), wanted)
  offer = changes.quote(user, db, @now, "own", wanted.visit).offer else @own.plan
  {
    match action {
      :cancel => parking.cancel(user, edit db, edit tx, seen, "", not_on_stand)
      :convert => parking.convert(user, edit db, edit tx, seen)
      else => _ = changes.save(user, edit db, edit tx, "own", offer, edited, not_on_stand)
    }
  } catch _ {}

  db
}

test "nothing frees a stand that's in use, unless the aircraft is said not to be on it" (
  seed: u64,
) {
  var rng = random.new(seed)
  scene = some_scene(edit rng)
  due_on = stands_at(scene.own, scene.now).first()
  for action in Action.all {
    wanted = scene.wanted(edit rng, action)
    for not_on_stand in stand_ids.map(id => some(id)) + [none] {
      after = scene.after(action, wanted, not_on_stand)
      booking = after.bookings.get("own") else panic("a booking is never erased")
      if due_on is some(stand_id) and stand_id != not_on_stand {
        expect stands_at(booking, scene.now) == [stand_id]
      }

      // The history has a confirmation just if one was needed.
      gives_up = booking.is_canceled or booking.plan.stay().start != arrival
      history = bookings.one(fake_user("ann"), after, scene.now, "own").history
      expect history.last()?.not_on_stand == if gives_up { due_on } else { none }
      if action is :cancel {
        expect gives_up == (due_on is none or due_on == not_on_stand)
      }
    }
  }
}
