// These tests break each rule on purpose. The mutations never do, so nothing else would notice if a
// rule were weakened or removed.
import ../share/flight { Flight }
import ../share/plan { Plan, minute, pair, period, stop }
import ../share/sizes { Dimensions }
import ./apron { Closure, heavy_jet, light_jet, stand_for }

fn booking(agency_id: Str, plan: Plan, size: Dimensions = light_jet) -> Booking {
  Booking {
    size,
    plan,
    flight: Private(agency_id, Flight { registration: "SX-ABC", model: "Jet" }),
  }
}

const anns_stops = pair(stop("small", 0, 40), stop("large", 600, 640))

const called_off = Booking {
  ..booking("meltemi", :full_stay(stop("small", 100, 200))),
  is_canceled: true,
}

// Meltemi's request for a heavy jet's full stay.
fn request_entry() -> Entry {
  Entry {
    booking_id: "wanted",
    size: heavy_jet,
    stay: period(1000, 1400),
    flight: called_off.flight,
    takes_pair: false,
    person_id: "ann",
    joined_at: minute(-10),
    lapses_at: minute(880),
  }
}

// Ann works for Meltemi, which has a pair of short stops, a canceled stay and a request that's
// waiting. Bo works for Zephyr.
fn sample() -> State {
  var db = State {}
  db.agents.put("ann", "meltemi")
  db.agents.put("bo", "zephyr")
  db.stands.put("small", stand_for(light_jet, "1"))
  db.stands.put("large", stand_for(heavy_jet, "2"))
  db.bookings.put("first", booking("meltemi", anns_stops))
  db.bookings.put("called off", called_off)
  event = Event { time: minute(0), person_id: "ann", step: :booked, plan: anns_stops }
  db.history.put(("first", "1"), Private("meltemi", event))
  db.entries.put("request", request_entry())
  db
}

// Returns the name of the rule that stops this person from making this edit, or else "". Kostas is
// a coordinator.
fn broken(user_id: Str, now: Int = 0, make_edit: fn(edit State)) -> Text {
  before = sample()
  role: Role = if user_id == "kostas" { :coordinator } else { :agent }
  var after = copy before, tx = saved_state.fake_tx(user_id, minute(now), role.rank())
  make_edit(edit after)
  saved_state.run_rules(before, after, edit tx)
  tx.broken_rule.map(error => "{error.text()}") else ""
}

test "only a coordinator can set someone else's name" {
  expect broken(each("ann", "kostas"), db => db.names.put("ann", "Ann")) == ""
  expect broken("bo", db => db.names.put("ann", "Ann")).contains("someone else's name")
}

test "only a coordinator can change the stands, agencies and agents" {
  expect broken("kostas", db => db.stands.put("new", stand_for(heavy_jet, "3"))) == ""
  rule = "only a coordinator"
  expect broken("ann", db => db.stands.put(each("small", "new"), stand_for(heavy_jet, "3")))
    .contains(rule)
  expect broken("ann", db => db.agents.put("ann", "zephyr")).contains(rule)
  expect broken("ann", db => db.agencies.put("mine", Agency { name: "Mine" })).contains(rule)
}

test "only its agency or a coordinator can change a booking, and nobody can erase or take it" {
  canceled = Booking { ..booking("meltemi", anns_stops), is_canceled: true }
  expect broken(each("ann", "kostas"), db => db.bookings.put("first", canceled)) == ""
  expect broken(each("bo", "cy"), db => db.bookings.put(each("first", "new"), canceled))
    .contains("only its agency")
  expect broken("bo", db => db.bookings.put("first", booking("zephyr", anns_stops)))
    .contains("never erased")
  expect broken("kostas", db => db.bookings.remove("first")).contains("never erased")
  expect broken("kostas", db => db.history.remove(("first", "1"))).contains("history")
}

test "a booking that's over can't be changed or canceled" {
  changed = each(
    Booking { ..booking("meltemi", anns_stops), is_canceled: true },
    booking("meltemi", :full_stay(stop("small", 0, 700))),
  )
  user_id = each("ann", "kostas")
  expect broken(user_id, now: 639, db => db.bookings.put("first", changed)) == ""
  expect broken(user_id, now: 640, db => db.bookings.put("first", changed)).contains("or over")
}

test "a booking that's canceled can't be revived or changed" {
  changed =
    each(Booking { ..called_off, is_canceled: false }, Booking { ..called_off, size: heavy_jet })
  expect broken(each("ann", "kostas"), db => db.bookings.put("called off", changed))
    .contains("canceled or over")
}

test "nothing is booked in the past, though a visit that has begun keeps its arrival" {
  new = booking("meltemi", :full_stay(stop("small", 100, 200)))
  id = each("new", "first")
  expect broken("ann", now: 100, db => db.bookings.put(id, new)) == ""
  expect broken("ann", now: 101, db => db.bookings.put(id, new)).contains("in the past")

  shorter = booking("meltemi", :full_stay(stop("small", 0, 200)))
  expect broken("ann", now: 199, db => db.bookings.put("first", shorter)) == ""
  expect broken("ann", now: 200, db => db.bookings.put("first", shorter)).contains("in the past")
}

test "an aircraft gets only a stand that suits it, for each of its stops" {
  on_large = Plan.full_stay(stop("large", 100, 140))
  expect broken("bo", db => db.bookings.put("new", booking("zephyr", on_large, size: heavy_jet)))
    == ""

  plan = each(
    Plan.full_stay(stop("small", 100, 140)),
    Plan.full_stay(stop("large", 100, 139)),
    Plan.full_stay(stop("missing", 100, 140)),
    pair(stop("large", 100, 140), stop("small", 300, 340)),
    pair(stop("small", 100, 140), stop("large", 300, 340)),
  )
  expect broken("bo", db => db.bookings.put("new", booking("zephyr", plan, size: heavy_jet)))
    .contains("suits")
}

test "a larger aircraft can't take over the stops of a smaller one" {
  swapped = booking("meltemi", anns_stops, size: heavy_jet)
  expect broken("ann", db => db.bookings.put("first", swapped)).contains("suits")
}

test "a new size has to fit each stop until that's over" {
  larger = booking("meltemi", anns_stops, size: heavy_jet)
  expect broken("ann", now: 39, db => db.bookings.put("first", larger)).contains("suits")
  expect broken("ann", now: 40, db => db.bookings.put("first", larger)) == ""

  too_long = booking("meltemi", anns_stops, size: Dimensions { wingspan: 30.0, length: 30.1 })
  expect broken("ann", now: each(40, 639), db => db.bookings.put("first", too_long))
    .contains("suits")
}

test "two aircraft never have the same stand at once" {
  between = booking("zephyr", :full_stay(stop(each("small", "large"), 40, 600)))
  expect broken("bo", db => db.bookings.put("new", between)) == ""

  plan = each(
    Plan.full_stay(stop("small", 39, 100)),
    Plan.full_stay(stop("large", 100, 900)),
    pair(stop("large", 0, 40), stop("large", 561, 601)),
  )
  expect broken("bo", db => db.bookings.put("new", booking("zephyr", plan))).contains("same stand")
}

test "a pair is only given if no stand is free throughout" {
  // The small stand is free from 40 on, but a heavy jet doesn't fit it.
  around_ann = pair(stop("large", 100, 140), stop("large", 700, 740))
  expect broken("bo", db => db.bookings.put("new", booking("zephyr", around_ann, size: heavy_jet)))
    == ""
  expect broken("bo", db => db.bookings.put("new", booking("zephyr", around_ann)))
    .contains("free throughout")
}

test "a pair can outlast the need for it, but gets new times only once it has landed" {
  moved = booking("meltemi", pair(stop("large", 0, 40), stop("small", 600, 640)))
  expect broken("kostas", now: -1, db => db.bookings.put("first", moved)) == ""

  later = booking("meltemi", pair(stop("small", 0, 40), stop("large", 700, 740)))
  expect broken("ann", now: 0, db => db.bookings.put("first", later)) == ""

  smaller = booking("meltemi", anns_stops, size: Dimensions { wingspan: 10.0, length: 10.0 })
  expect broken("ann", now: -1, db => db.bookings.put("first", each(later, smaller)))
    .contains("free throughout")
}

test "a short stop lasts just its stand's shortest stop" {
  plan = each(
    pair(stop("large", 100, 141), stop("large", 700, 740)),
    pair(stop("large", 100, 140), stop("large", 699, 740)),
  )
  expect broken("bo", db => db.bookings.put("new", booking("zephyr", plan, size: heavy_jet)))
    .contains("lasts just")
}

test "a stand can't be shrunk, closed or retired until the stops on it are over" {
  large = stand_for(heavy_jet, "2")
  changed = each(
    stand_for(Dimensions { wingspan: 15.9, length: 30.0 }, "2"),
    Stand { ..large, is_in_use: false },
    Stand { ..large, closures: [Closure { id: "1", period: period(639, 700), reason: "Paint" }] },
  )
  expect broken("kostas", now: 639, db => db.stands.put("large", changed)).contains("never changes")
  expect broken("kostas", now: 640, db => db.stands.put("large", changed)) == ""
  expect broken("kostas", now: 640, db => db.stands.remove("large")).contains("never changes")
}

test "only its agency or a coordinator can make or end an entry" {
  (id, withdrawn) = (each("request", "new"), request_entry().ended(:withdrawn, minute(0)))
  expect broken(each("ann", "kostas"), db => db.entries.put(id, withdrawn)) == ""
  expect broken("bo", db => db.entries.put(id, withdrawn)).contains("make or end an entry")
}

// Gives the request these stops, as the waiting list would.
fn serve(edit db: State, plan: Plan, size: Dimensions = heavy_jet, agency_id: Str = "meltemi") {
  db.bookings.put("wanted", booking(agency_id, plan, size))
  db.entries.put("request", request_entry().ended(:served, minute(0)))
}

test "another agency's change can give an entry just what it's waiting for" {
  asked = Plan.full_stay(stop("large", 1000, 1400))
  expect broken("bo", now: 879, db => serve(edit db, asked)) == ""

  rule = "except as its entry asked"
  expect broken("bo", now: 880, db => serve(edit db, asked)).contains(rule)
  expect broken("bo", db => serve(edit db, asked, size: light_jet)).contains(rule)
  expect broken("bo", db => serve(edit db, asked, agency_id: "boreas")).contains(rule)
  other = each(
    Plan.full_stay(stop("large", 1000, 1399)),
    pair(stop("large", 1000, 1040), stop("large", 1360, 1400)),
  )
  expect broken("bo", db => serve(edit db, other)).contains(rule)
  expect broken("bo", db => db.bookings.put("first", booking("meltemi", asked, heavy_jet)))
    .contains(rule)
  expect broken("bo", db => db.entries.put("request", request_entry().ended(:served, minute(0))))
    .contains("except by serving it")
}

test "the list never gives a pair that the same change has made needless" {
  var before = sample()
  before.entries.put("request", Entry { ..request_entry(), takes_pair: true })
  in_the_way = booking("zephyr", :full_stay(stop("large", 1100, 1200)))
  before.bookings.put("in the way", in_the_way)

  var after = copy before, tx = saved_state.fake_tx("bo", minute(0))
  after.bookings.put("in the way", Booking { ..in_the_way, is_canceled: true })
  stops = pair(stop("large", 1000, 1040), stop("large", 1360, 1400))
  after.bookings.put("wanted", booking("meltemi", stops, heavy_jet))

  // run_rules serves the list too, which would mend the pair if its entry were still waiting.
  after.entries.put("request", request_entry().ended(:served, minute(0)))
  saved_state.run_rules(before, after, edit tx)
  expect tx.broken_rule is some(rule) and "{rule.text()}".contains("free throughout")
}

test "an entry is never edited or erased, and doesn't change once it has lapsed" {
  edited = each(
    Entry { ..request_entry(), stay: period(1000, 1401) },
    Entry { ..request_entry(), size: light_jet },
    Entry { ..request_entry(), takes_pair: true },
    Entry { ..request_entry(), lapses_at: minute(500) },
    Entry { ..request_entry(), booking_id: "first" },
  )
  expect broken("kostas", db => db.entries.put("request", edited)).contains("never edited")
  expect broken("kostas", db => db.entries.remove("request")).contains("never edited")

  withdrawn = request_entry().ended(:withdrawn, minute(880))
  expect broken("ann", now: 879, db => db.entries.put("request", withdrawn)) == ""
  expect broken("ann", now: 880, db => db.entries.put("request", withdrawn)).contains("revived")
}

// ## Starting a release

// A release that changes the invariants tests every saved booking as if it were new, and answers
// nobody until it's done. Returns the name of the rule that would stop it, or else "".
fn broken_at_start(bookings: [Booking]) -> Text {
  var db = State {}, tx = saved_state.fake_tx("kostas", minute(0), Role.coordinator.rank())
  for number, saved in bookings {
    db.bookings.put("{number}", saved)
    for (_, stop) in saved.plan.parts() {
      db.stands.put(stop.stand_id, stand_for(heavy_jet, stop.stand_id))
    }
  }

  saved_state.run_rules(State {}, db, edit tx)
  tx.broken_rule.map(error => "{error.text()}") else ""
}

// Every stand is taken for an hour at a time, with no gaps.
fn hourly_bookings(count: Int, stands: Int) -> List<Booking> {
  List.filled_by(count, number => {
    start = number / stands * 60
    booking("meltemi", :full_stay(stop("{number % stands}", start, start + 60)))
  })
}

// The test's time limit is what fails if that takes minutes.
test "a release starts promptly on five summers of bookings, however they're spread" {
  expect broken_at_start(hourly_bookings(12_000, each(1, 20, 12_000))) == ""
}

test "a release doesn't start on a book that has a clash" {
  extra = booking("zephyr", :full_stay(stop("3", 119, 179)))
  expect broken_at_start(hourly_bookings(40, 20) + [extra]).contains("same stand")
  expect broken_at_start(hourly_bookings(40, 20) + [Booking { ..extra, is_canceled: true }]) == ""
}

type Hour = Int where 0 <= it <= 11
type Hours = Int where 1 <= it <= 4
data DrawnStop { is_on_large: Bool, start: Hour, length: Hours }
data DrawnBooking { first: DrawnStop, pick_up: DrawnStop?, is_canceled: Bool }

fn DrawnStop.after(self, hour: Int) -> Stop {
  start = (hour + @start) * 60
  stop(if @is_on_large { "large" } else { "small" }, start, start + @length * 60)
}

fn DrawnBooking.plan(self) -> Plan {
  pick_up = @pick_up else return :full_stay(@first.after(0))
  pair(@first.after(0), pick_up.after(@first.start + @first.length + 2))
}

test "a start finds a clash exactly if two aircraft share a stand in some hour" (
  drawn: [DrawnBooking; 4],
) {
  var db = State {}, taken = Set<(Text, Int)>(), is_shared = false
  for number, one in drawn {
    saved = Booking { ..booking("meltemi", one.plan()), is_canceled: one.is_canceled }
    db.bookings.put("{number}", saved)
    for (_, held) in saved.plan.parts() {
      for hour in 0..36 {
        if one.is_canceled or not held.period.has(minute(hour * 60)) { continue }
        if taken.has((held.stand_id, hour)) { is_shared = true }
        taken.add((held.stand_id, hour))
      }
    }

    expect db.has_no_clashes() == not is_shared
  }
}
