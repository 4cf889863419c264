// Moves or cancels the bookings that are in a closure's way. `closed` is always the stand and the
// times of that closure.
part clearing_proof

import calls
import server/backend { Tx }
import ../share/plan { Pair, Plan, Stop }
import ../share/sizes { Dimensions }
import ./access { Viewer }
import ./apron { Apron }
import ./booking { Booking }
import ./booking_mail
import ./parking
import ./state { State, agency_name }
import ./tick
import ./untouched { has_same_caller, keeps_history }

pub type Fate = moved(Plan) | canceled

fn Fate.plan(self) -> Plan? {
  if self is :moved(plan) { plan } else { none }
}

// What becomes of one booking, as the coordinator is shown it. `plan` is what it had before.
// `frees_stand` is the stand that the aircraft is due on now, if that stop is moved or canceled.
pub data Effect {
  key id: Text,
  registration: Text,
  agency: Text,
  plan: Plan,
  fate: Fate,
  frees_stand: Text?,
}

fn is_in_way(stop: Stop, closed: Stop, now: Moment) -> Bool {
  // The code and its claims both rely on this, so it's stated a second way.
  claim result
    == (stop.stand_id == closed.stand_id
      and max(stop.period.start, closed.period.start) < min(stop.period.end, closed.period.end)
      and now < stop.period.end)

  stop.clashes_with(closed) and stop.period.end > now
}

fn has_stop_in_way(plan: Plan, closed: Stop, now: Moment) -> Bool {
  is_in_way(plan.first(), closed, now) or is_in_way(plan.last(), closed, now)
}

// What `clear` would do.
pub fn effects_of(db: State, viewer: Viewer, closed: Stop, now: Moment) -> List<Effect> {
  var trial = copy db

  // allow(lost-edit): only the effects are wanted.
  clear(edit trial, viewer, closed, now)
}

// Fails unless this does just what was `shown`, which comes from the browser and is only compared.
// `not_on_stand` has the stands that the coordinator says are empty, though an aircraft is due.
pub fn carry_out(
  edit db: State,
  edit tx: Tx,
  viewer: Viewer,
  closed: Stop,
  reason: Str,
  shown: [Effect],
  not_on_stand: [Text],
) {
  spec now = (old tx).now
  claim succeeds
    == (effects_of(old db, viewer, closed, now) == shown and are_ticked(shown, not_on_stand))
  claim if succeeds { does_just(old db, db, shown, closed, now) }
  claim if succeeds { tick.keeps_parked_stands(old db, db, now, not_on_stand) }
  claim identical(db, State { ..old db, bookings: db.bookings, history: db.history })
  claim keeps_history(old db, db) and has_same_caller(old tx, tx)

  effects = clear(edit db, viewer, closed, tx.now)
  if effects != shown {
    fail calls.invalid("What this closure would do has changed, so nothing was saved.")
      .with_code("effects_changed")
  }

  for effect in effects {
    Effect { id, registration, plan, fate, frees_stand, .. } = effect
    tick.check(frees_stand, not_on_stand, registration)
    booking = db.bookings.get(id) else panic("a booking is never erased")
    match fate {
      :moved(_) => parking.record(edit db, edit tx, id, booking, :moved, frees_stand: frees_stand)
      :canceled => {
        parking.record(edit db, edit tx, id, booking, :canceled, reason, frees_stand: frees_stand)
        agency_id = booking.agency_id()
        booking_mail.tell_of_closure(db, edit tx, agency_id, id, registration, plan, reason)
      }
    }
  }
}

// Each booking is saved before the next is looked at, which can then have the room that it gave up.
fn clear(edit db: State, viewer: Viewer, closed: Stop, now: Moment) -> List<Effect> {
  claim identical(db, State { ..old db, bookings: db.bookings })
  claim does_just(old db, db, result, closed, now)
  claim every id: Text { is_out_of_way(db, id, closed, now) }

  // A stand's stops never overlap, so these are in the order in which they begin. A pair may come
  // twice, and has nothing in the way the second time.
  ids = db.bookings_on(closed.stand_id, max(now, closed.period.start)).map(row => row.0)
  var effects = List<Effect>()
  for at, id in ids {
    invariant identical(db, State { ..old db, bookings: db.bookings })
    invariant does_just(old db, db, effects, closed, now)
    invariant every other: Text {
      is_out_of_way(db, other, closed, now) or ids[at..].has(other)
    }

    saved = db.bookings.get(id) else panic("a booking is never erased")
    if saved.is_canceled or not has_stop_in_way(saved.plan, closed, now) { continue }

    flight = access.flight(viewer, saved) else panic("a coordinator sees every flight")
    fate = fate_of(db, id, saved, closed, now)
    effect = Effect {
      id,
      registration: flight.registration,
      agency: agency_name(db.agencies, saved),
      plan: saved.plan,
      fate,
      frees_stand: tick.frees_stand(saved.plan, fate.plan(), now),
    }

    db.bookings.put(id, with_fate(saved, effect.fate))
    effects.push(effect)
  }

  effects
}

fn with_fate(saved: Booking, fate: Fate) -> Booking {
  match fate {
    :moved(plan) => Booking { ..saved, plan }
    :canceled => Booking { ..saved, is_canceled: true }
  }
}

fn fate_of(db: State, id: Str, saved: Booking, closed: Stop, now: Moment) -> Fate {
  claim (result is :canceled) == any stop in [saved.plan.first(), saved.plan.last()] {
    is_trapped(db, id, saved.size, stop, closed, now)
  }

  claim if result is :moved(plan) { is_moved_clear(db, id, saved, plan, closed, now) }

  first = out_of_way(db, id, saved.size, saved.plan.first(), closed, now) else return :canceled
  :drop_and_go(pair) = saved.plan else return :moved(:full_stay(first))
  last = out_of_way(db, id, saved.size, pair.pick_up, closed, now) else return :canceled
  :moved(:drop_and_go(Pair { drop_off: first, pick_up: last }))
}

// The stop itself if it isn't in the way, or else its times on the smallest other stand with room.
fn out_of_way(
  db: State,
  id: Str,
  size: Dimensions,
  stop: Stop,
  closed: Stop,
  now: Moment,
) -> Stop? {
  claim (result is none) == is_trapped(db, id, size, stop, closed, now)
  claim if result is some(new) { may_become(db, id, size, stop, new, closed, now) }

  if not is_in_way(stop, closed, now) { return stop }

  // Asking each stand what it has booked saves reading the whole book for every stop.
  unbooked = Apron { stands: state.by_id(db.stands), taken: [] }
  unbooked.open_stops(size, :whole_stay, stop.period)
    .first_where(it => it.stand_id != stop.stand_id and db.is_free(it, id))
}
