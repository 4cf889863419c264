// The airport's stands, which a coordinator lists, edits and closes.
import calls { Edit }
import unicode
import zone { LocalTime }
import server/backend { Now, Staff, Tx, User }
import ../share/airport_time
import ../share/plan { Period, Stop }
import ../share/stand { StandDetails }
import ./access { Viewer }
import ./apron { Closure, Stand }
import ./clearing { Effect }
import ./offers
import ./roles { Role }
import ./state { State }
import ./tick
import ./typed_times { moment_at }
import ./untouched { has_same_caller, keeps_history }

pub type Reason = Text
  where not it.is_blank() and it.char_count() <= 60, "Give a reason of up to 60 characters."

pub data ListedClosure { key id: Text, period: Period, reason: Text }

// `closures` has those that aren't over, earliest first.
pub data ListedStand {
  key id: Text,
  details: StandDetails,
  is_in_use: Bool,
  closures: List<ListedClosure>,
}

fn listed(id: Str, stand: Stand, now: Moment) -> ListedStand {
  closures = stand.closures
    .filter(it => it.period.end > now)
    .map(it => ListedClosure { id: it.id, period: it.period, reason: it.reason })
    .sorted_by(it => it.period.start)
  ListedStand { id, details: stand.details, is_in_use: stand.is_in_use, closures }
}

export query list(user: User, db: State, now: Now) -> List<ListedStand> {
  access.stands(db, access.viewer(db, user)).map(((id, stand)) => listed(id, stand, now))
}

export query one(user: User, db: State, now: Now, id: Text) -> ListedStand {
  listed(id, access.stand_to_edit(db, access.viewer(db, user), id), now)
}

export mutation add(_: Staff, edit db: State, edit tx: Tx, details: StandDetails) -> Text {
  id = tx.new_id()
  check_name(db, id, details.name)
  db.stands.insert(id, Stand { details })
  id
}

export mutation update(
  user: User,
  edit db: State,
  edit tx: Tx,
  id: Text,
  change: Edit<StandDetails>,
) -> StandDetails {
  viewer = access.viewer(db, user)
  var stand = access.stand_to_edit(db, viewer, id)
  stand.details = change.over(stand.details)
  check_name(db, id, stand.details.name)
  save(edit db, viewer, id, stand, tx.now)
  stand.details
}

// A stand is never removed, since past bookings name it.
export mutation set_in_use(user: User, edit db: State, edit tx: Tx, id: Text, is_in_use: Bool) {
  viewer = access.viewer(db, user)
  save(edit db, viewer, id, Stand { ..access.stand_to_edit(db, viewer, id), is_in_use }, tx.now)
}

// What closing the stand would do to each booking that's in the way, in the order they're taken.
export query preview_closure(
  staff: Staff,
  db: State,
  now: Now,
  id: Text,
  start: LocalTime,
  end: LocalTime,
) -> List<Effect> {
  claim if succeeds { User.of_staff(staff).role >= Role.coordinator.rank() }

  viewer = access.viewer(db, User.of_staff(staff))
  _ = access.stand_to_edit(db, viewer, id)
  closed = Stop { stand_id: id, period: closure_period(start, end, now) }
  clearing.effects_of(db, viewer, closed, now)
}

// `shown` is the preview that the coordinator has confirmed. The waiting list is served after all
// of this, in the same transaction, so it can't fill the stand as that's cleared.
export mutation close(
  user: User,
  edit db: State,
  edit tx: Tx,
  id: Text,
  start: LocalTime,
  end: LocalTime,
  reason: Reason,
  shown: List<Effect> = [],
  not_on_stand: List<Text> = [],
) {
  spec now = (old tx).now
  claim if succeeds {
    closed = Stop { stand_id: id, period: closure_period(start, end, now) }
    user.role >= Role.coordinator.rank()
      and shown == clearing.effects_of(old db, access.viewer(old db, user), closed, now)
      and clearing.does_just(old db, db, shown, closed, now)
      and tick.keeps_parked_stands(old db, db, now, not_on_stand)
      and clearing.has_closed(old db, db, closed, reason, now)
  }

  claim identical(db, State {
    ..old db,
    stands: db.stands,
    bookings: db.bookings,
    history: db.history,
  })

  claim keeps_history(old db, db) and has_same_caller(old tx, tx)
  claim if succeeds and (old db).is_valid() { db.is_valid() }

  viewer = access.viewer(db, user)
  var stand = access.stand_to_edit(db, viewer, id)
  period = closure_period(start, end, tx.now)
  closed = Stop { stand_id: id, period }
  clearing.carry_out(edit db, edit tx, viewer, closed, reason, shown, not_on_stand)
  stand.closures.push(Closure { id: tx.new_id(), period, reason })
  save(edit db, viewer, id, stand, tx.now)
  proof clearing.stays_valid(old db, db, shown, closed, tx.now)
}

export mutation reopen(user: User, edit db: State, edit tx: Tx, id: Text, closure_id: Text) {
  viewer = access.viewer(db, user)
  var stand = access.stand_to_edit(db, viewer, id)
  stand.closures.retain(closure => closure.id != closure_id)
  save(edit db, viewer, id, stand, tx.now)
}

fn closure_period(start: LocalTime, end: LocalTime, now: Moment) -> Period {
  period = Period.between(moment_at(start), moment_at(end))
    else fail calls.invalid("It has to reopen after it closes.", field: "end")
  if period.end <= now {
    fail calls.invalid("That time has already passed.", field: "end")
  }

  period
}

fn check_name(db: State, id: Str, name: Str) {
  if db.stands.find(it => it.name, unicode.name_key(name)) is some((other_id, _))
      and other_id != id {
    fail calls.invalid("There's already a stand with that name.", field: "name")
  }
}

// Refuses, and names the aircraft, if any would lose its place.
fn save(edit db: State, viewer: Viewer, id: Str, stand: Stand, now: Moment) {
  displaced = db.displaced_by(id, stand, now)
  if displaced is [(_, first), ..] {
    aircraft = access.flight(viewer, first)?.registration else "An aircraft"
    others = if displaced.size > 1 { " and {displaced.size - 1} more" } else { "" }
    arrival = airport_time.day(first.plan.stay().start)
    fail calls.invalid(
      "That would leave {aircraft} (arriving {arrival}){others} with nowhere to park. Move or cancel what's booked first."
    )
  }

  db.stands.put(id, stand)
}
