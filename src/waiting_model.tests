// Plays drawn days on two books. One has the waiting list. In the other, a clerk keeps the list on
// paper, and after every step retypes each request into the usual forms.
import calls { Seen }
import random
import server/backend { Tx, fake_user }
import server/saved_state
import ../share/airport_time { greek }
import ../share/flight { Flight }
import ../share/plan { Plan, Stop }
import ../share/request { Request, Visit }
import ./access
import ./apron { heavy_jet, light_jet, stand_for }
import ./bookings
import ./changes
import ./clearing_model { close_by_hand, close_in_one_step }
import ./entries
import ./entry { Outcome }
import ./offers
import ./parking
import ./roles { Role }
import ./serving
import ./state { Agency, State }
import ./typed_times { stay_of }
import ./waiting

// The two books have different ids, so each visit is known by the label in its note.
fn find(db: State, now: Moment, label: Str) -> bookings.Summary? {
  for (id, saved) in db.bookings.all().to_list() {
    viewer = access.viewer(db, fake_user(saved.agency_id()))
    summary = bookings.summarize(db.agencies, viewer, id, saved, now) else never
    if summary.flight.note == label { return summary }
  }

  none
}

type Deed =
  | book
  | ask
  | wait_for_stay
  | wait_for_times
  | withdraw
  | cancel
  | change
  | convert
  | add_stand
  | close_stand

// `label` is the visit that it's about. `wanted` has any new times, size or registration.
data Step { deed: Deed, agency: Text, label: Text, wanted: Request, waits_at: Text }

// A closure is of stand 2, for the times that the step wants.
fn Step.closed(self) -> Stop { Stop { stand_id: "2", period: stay_of(@wanted.visit) } }

// Each agency has one agent, whose id is its own.
fn do_as_usual(edit db: State, edit tx: Tx, step: Step) {
  if step.deed is :add_stand {
    if db.stands.has("3") { fail calls.invalid("") }
    return db.stands.put("3", stand_for(heavy_jet, "3", 120))
  }

  user = fake_user(tx.user_id)
  if step.deed is :book {
    offer = offers.quote(user, db, tx.now, step.wanted.visit).offer else fail calls.invalid("")
    _ = parking.book(user, edit db, edit tx, offer, step.wanted, step.agency)
    return
  }

  held = copy find(db, tx.now, step.label)?.reservation else fail calls.not_found()
  match step.deed {
    :cancel => parking.cancel(user, edit db, edit tx, Seen.of(held), "", held.plan.stand_at(tx.now))
    :convert => parking.convert(user, edit db, edit tx, Seen.of(held))
    else => {
      offer = changes.quote(user, db, tx.now, held.id, step.wanted.visit).offer
        else fail calls.invalid("")
      change = changes.edit_of(changes.current(user, db, tx.now, held.id), step.wanted)
      _ = changes.save(user, edit db, edit tx, held.id, offer, change, held.plan.stand_at(tx.now))
    }
  }
}

// ## The clerk's list

data Line { agency: Text, label: Text, wanted: Request, waits_at: Text, outcome: Outcome? = none }

data Clerk { db: State, lines: List<Line> = [], swaps: Int = 0 }

// A fake change's ids come from its time, so each change of the clerk's has its own.
fn Clerk.new_tx(self, agency: Str, now: Moment) -> Tx {
  saved_state.fake_tx(agency, now + 1ms * @db.history.size())
}

fn Clerk.cross_out_lapsed(edit self, now: Moment) {
  for edit line in @lines {
    if line.outcome is not none { continue }
    asked = stay_of(line.wanted.visit).start
    booked = find(@db, now, line.label)?.reservation.plan.stay().start else asked
    if now >= min(asked, booked) - 2h { line.outcome = :lapsed }
  }
}

fn Clerk.cross_out(edit self, label: Str, outcome: Outcome) {
  for edit line in @lines {
    if line.label == label and line.outcome is none { line.outcome = outcome }
  }
}

// Returns whether the line got anything.
fn Clerk.retype(edit self, at: Int, now: Moment) -> Bool {
  Line { agency, label, wanted, waits_at, .. } = copy @lines[at]
  (user, held) = (fake_user(agency), find(@db, now, label))
  var tx = @new_tx(agency, now), request = copy wanted
  if held is some(booked) { request.flight = booked.flight }

  if held is some(booked) and booked.reservation.plan.stay() == stay_of(wanted.visit) {
    parking.convert(user, edit @db, edit tx, Seen.of(booked.reservation)) catch _ { return false }
  } else {
    quote = match held {
      some(booked) => changes.quote(user, @db, now, booked.reservation.id, wanted.visit)
      none => offers.quote(user, @db, now, wanted.visit, wanted.flight.registration, agency)
    }

    offer = quote.offer else return false
    if offer is :drop_and_go(_) and waits_at.is_empty() { return false }
    if offer is :drop_and_go(_) or held is none { request.flight.waits_at = waits_at }
    if held?.reservation.id is some(id) {
      change = changes.edit_of(changes.current(user, @db, now, id), request)
      _ = changes.save(user, edit @db, edit tx, id, offer, change)
      @swaps += 1
    } else {
      _ = parking.book(user, edit @db, edit tx, offer, request, agency)
    }
  }

  if find(@db, now, label)?.reservation.plan is some(:full_stay(_)) { @lines[at].outcome = :served }
  true
}

fn Clerk.serve(edit self, now: Moment) {
  var at = 0
  while at < @lines.size {
    at = if @lines[at].outcome is none and @retype(at, now) { 0 } else { at + 1 }
  }
}

// Follows a step that the real book has accepted.
fn Clerk.follow(edit self, step: Step, caller: Tx) {
  Step { agency, label, wanted, waits_at, .. } = step
  now = caller.now
  was = find(@db, now, label)?.reservation
  match step.deed {
    :ask | :wait_for_times => @lines.push(Line { agency, label, wanted, waits_at })
    :wait_for_stay => {
      booked = changes.current(fake_user(agency), @db, now, was?.id else never)
      @lines.push(Line { agency, label, wanted: booked, waits_at: "" })
    }
    :withdraw => @cross_out(label, :withdrawn)
    :close_stand => {
      var tx = copy caller
      _ = close_by_hand(edit @db, edit tx, step.closed())
      for other in @lines.map(it => it.label) {
        if find(@db, now, other)?.reservation.is_canceled == true { @cross_out(other, :canceled) }
      }
    }
    else => {
      var tx = copy caller
      do_as_usual(edit @db, edit tx, step)
      after = find(@db, now, label)?.reservation
      if after?.is_canceled == true { @cross_out(label, :canceled) }
      if after?.size != was?.size or after?.plan.stay() != was?.plan.stay() {
        @cross_out(label, :changed)
      }
    }
  }

  @serve(now)
}

// ## The real list

fn do_with_list(edit db: State, edit tx: Tx, step: Step, entry_ids: Map<Text, Text>) -> Text? {
  (user, held) = (fake_user(tx.user_id), find(db, tx.now, step.label)?.reservation)
  match step.deed {
    :ask => waiting.for_request(user, edit db, edit tx, step.wanted, step.agency, step.waits_at)
    :wait_for_stay =>
      waiting.for_full_stay(user, edit db, edit tx, Seen.of(held else fail calls.not_found()))
    :wait_for_times => {
      id = held?.id else fail calls.not_found()
      waiting.for_other_times(user, edit db, edit tx, id, step.wanted.visit, step.waits_at)
    }
    :withdraw => {
      id = entry_ids.get(step.label) else fail calls.not_found()
      waiting.withdraw(user, edit db, edit tx, Seen.of(entries.one(user, db, tx.now, id).terms))
      none
    }
    :close_stand => {
      _ = close_in_one_step(edit db, edit tx, step.closed())
      none
    }
    else => {
      do_as_usual(edit db, edit tx, step)
      none
    }
  }
}

// ## Comparing them

const deeds: List<Deed> = [
  :book, :book, :book, :ask, :ask, :wait_for_stay, :wait_for_stay, :wait_for_times, :wait_for_times,
  :wait_for_times, :withdraw, :cancel, :cancel, :change, :change, :convert,
]

// Eight aircraft of two agencies want the same day, on two stands and later a third. At the end,
// one is closed for a while.
fn drawn_step(edit rng: random.Rng, db: State, now: Moment, number: Int) -> Step {
  deed = match number {
    0..=9 => Deed.book
    45 => :add_stand
    60 => :close_stand
    else => deeds[rng.below(deeds.size)]
  }

  // Most steps are about a visit that's booked.
  known = List.filled_by(number, it => it).filter(it => {
    find(db, now, "{it}")?.reservation.is_canceled == false or rng.below(8) == 0
  })

  visit_number = if deed is :book | :ask or known.is_empty() {
    number
  } else {
    known[rng.below(known.size)]
  }

  label: Text = "{visit_number}"
  held = find(db, now, label)
  arrival = greek("2027-03-02T06:00") + 1h * rng.below(14)
  var visit = Visit {
    size: held?.reservation.size else heavy_jet,
    arrival: airport_time.local(arrival),
    departure: airport_time.local(arrival + 1h * (1 + rng.below(9))),
  }

  if deed is :change and rng.below(3) == 0 and held?.reservation.plan.stay() is some(stay) {
    (visit.arrival, visit.departure) =
      (airport_time.local(stay.start), airport_time.local(stay.end))
  }

  if deed is not :wait_for_times and rng.below(4) == 0 { visit.size = light_jet }
  flight = Flight { registration: "SX-{rng.below(8)}", model: "Jet", waits_at: "Kos", note: label }
  Step {
    deed,
    agency: if visit_number % 2 == 0 { "meltemi" } else { "zephyr" },
    label,
    wanted: Request { visit, flight },
    waits_at: if rng.below(2) == 0 { "Paros" } else { "" },
  }
}

fn summary_of(db: State, now: Moment, label: Str) -> (Plan, Bool, Flight)? {
  found = try find(db, now, label)
  (found.reservation.plan, found.reservation.is_canceled, found.flight)
}

// Returns the clerk, to show what the day had in it.
fn compare_day(seed: u64) -> Clerk {
  var db = State {}
  for agency in ["meltemi", "zephyr"] {
    db.agencies.put(agency, Agency { name: agency })
    db.agents.put(agency, agency)
  }

  db.stands.put("1", stand_for(if seed % 2 == 0 { light_jet } else { heavy_jet }, "1", 40))
  db.stands.put("2", stand_for(heavy_jet, "2", 60))
  var clerk = Clerk { db: copy db }, rng = random.new(seed), entry_ids = Map<Text, Text>()
  for number in 0..=60 {
    now = greek("2027-03-01T20:00") + 15m * number
    step = drawn_step(edit rng, db, now, number)
    caller = if step.deed is :add_stand | :close_stand {
      saved_state.fake_tx("kostas", now, Role.coordinator.rank())
    } else {
      saved_state.fake_tx(step.agency, now)
    }

    clerk.cross_out_lapsed(now)
    var after = copy db, tx = copy caller
    entry_id = do_with_list(edit after, edit tx, step, entry_ids) catch _ { continue }
    if entry_id is some(id) { entry_ids[step.label] = id }

    // This serves a copy of the book before it tests the rules.
    var rules_tx = copy tx
    saved_state.run_rules(db, after, edit rules_tx)
    expect rules_tx.broken_rule is none

    serving.keep_up(db, edit after, edit tx)
    db = after
    clerk.follow(step, caller)
    expect db.entries.all().values().map(it => it.ending_by(now)?.outcome)
      == clerk.lines.map(it => it.outcome)
    expect db.history.size() == clerk.db.history.size()
    for label in 0..=number {
      expect summary_of(db, now, "{label}") == summary_of(clerk.db, now, "{label}")
    }
  }

  clerk
}

test "the list books just what a clerk would, who retyped every request" (seed: u64) {
  set_time_limit(2m)
  _ = compare_day(seed)
}

test "the drawn days have swaps, and entries that end in every way" {
  set_time_limit(2m)
  clerks = List.filled_by(40, seed => compare_day(u64(seed)))
  expect clerks.sum(it => it.swaps) >= 20
  for outcome in Outcome.all {
    expect clerks.sum(it => it.lines.count(line => line.outcome == outcome)) >= 3
  }
}
