// The store makes one change at a time, so a race ends as some order of its calls would. A scene
// only tries some of those. This tries them all, on the mutations themselves.
import calls { Edit, Seen }
import server/backend { Tx, fake_user }
import server/private_rows { Private }
import server/saved_state
import ../share/airport_time { greek }
import ../share/flight { Flight }
import ../share/plan { Period, Plan, Stop, pair }
import ./airport { request }
import ./apron { heavy_jet, stand_for }
import ./booking { Booking }
import ./bookings { Reservation }
import ./changes
import ./parking
import ./state { Agency, State }

// Ann has a pair on the only stand, and the time between its stops is free. From screens that all
// show that, she converts it, cancels it, and changes it to a longer full stay. Bo asks twice for
// time between her stops, and once for the hours after them.
type Call = convert | cancel | lengthen | take_morning | take_noon | take_evening

table Call.caller(self) -> Str {
  :convert or :cancel or :lengthen => "ann"
  else                             => "bo"
}

// Each call succeeds unless one of these has.
table Call.is_beaten_by(self, other: Call) -> Bool {
  :convert      | :cancel or :lengthen or :take_morning or :take_noon => true
  :cancel       | :convert or :lengthen                  => true
  :lengthen     | :cancel or :take_morning or :take_noon or :take_evening => true
  :take_morning | :convert or :lengthen or :take_noon    => true
  :take_noon    | :convert or :lengthen or :take_morning => true
  :take_evening | :lengthen                              => true
  _             | _                                      => false
}

fn on_stand(start: Str, end: Str) -> Stop {
  period = Period { start: greek("2027-03-{start}"), end: greek("2027-03-{end}") }
  Stop { stand_id: "1", period }
}

fn anns_flight() -> Flight { request("SX-ANN", "02T10:00", "04T18:00").flight }

fn anns_pair() -> Booking {
  plan = pair(on_stand("02T10:00", "02T11:00"), on_stand("04T17:00", "04T18:00"))
  Booking { size: heavy_jet, plan, flight: Private("meltemi", anns_flight()) }
}

fn make_call(edit db: State, edit tx: Tx, call: Call) {
  (user, seen) =
    (fake_user(call.caller()), Seen.of(Reservation("pair", anns_pair(), anns_flight())))
  match call {
    :convert => parking.convert(user, edit db, edit tx, seen)
    :cancel => parking.cancel(user, edit db, edit tx, seen, "")
    :lengthen => {
      change = changes.edit_of(
        request("SX-ANN", "02T10:00", "04T18:00"),
        request("SX-ANN", "02T10:00", "04T19:00"),
      )
      offered = Plan.full_stay(on_stand("02T10:00", "04T19:00"))
      _ = changes.save(user, edit db, edit tx, "pair", offered, change)
    }
    :take_morning => book_for_bo(edit db, edit tx, "SX-B1", "03T08:00", "03T12:00")
    :take_noon => book_for_bo(edit db, edit tx, "SX-B2", "03T11:00", "03T14:00")
    :take_evening => book_for_bo(edit db, edit tx, "SX-B3", "04T18:00", "04T20:00")
  }
}

fn book_for_bo(edit db: State, edit tx: Tx, registration: Str, start: Str, end: Str) {
  (offered, wanted) = (Plan.full_stay(on_stand(start, end)), request(registration, start, end))
  _ = parking.book(fake_user("bo"), edit db, edit tx, offered, wanted, "zephyr")
}

// Makes each of the calls that are left in turn, and then the rest in every order. Returns how many
// orders that was.
fn try_orders(db: State, succeeded: List<Call>, left: List<Call>) -> Int {
  if left.is_empty() { return 1 }

  // A fake change's ids come from its time, so no two calls may have the same.
  now = greek("2027-03-01T11:00") - 1s * left.size
  var orders = 0
  for call in left {
    var after = copy db, tx = saved_state.fake_tx(call.caller(), now)
    is_saved = {
      make_call(edit after, edit tx, call)
      true
    } catch _ {
      false
    }

    expect is_saved == not succeeded.any(other => call.is_beaten_by(other))

    saved_state.run_rules(db, after, edit tx)
    expect tx.broken_rule is none

    done = if is_saved { succeeded + [call] } else { copy succeeded }
    expect_what_was_accepted(after, done)
    orders += try_orders(after, done, left.filter(other => other != call))
  }

  orders
}

fn expect_what_was_accepted(db: State, succeeded: [Call]) {
  anns = db.bookings.get("pair") else panic("a booking is never erased")
  expect anns.is_canceled == succeeded.has(:cancel)
  expect anns.plan
    == if succeeded.has(:lengthen) {
      Plan.full_stay(on_stand("02T10:00", "04T19:00"))
    } else if succeeded.has(:convert) {
      Plan.full_stay(on_stand("02T10:00", "04T18:00"))
    } else {
      anns_pair().plan
    }

  expect db.bookings.size() == 1 + succeeded.count(call => call.caller() == "bo")
  expect db.history.size() == succeeded.size
}

test "in every order of six calls for one stand, each succeeds unless a rival has" {
  var db = State {}
  db.agencies.put("meltemi", Agency { name: "Meltemi" })
  db.agencies.put("zephyr", Agency { name: "Zephyr" })
  db.agents.put("ann", "meltemi")
  db.agents.put("bo", "zephyr")
  db.stands.put("1", stand_for(heavy_jet, "1", 60))
  db.bookings.put("pair", anns_pair())
  expect try_orders(db, [], Call.all) == 720
}
