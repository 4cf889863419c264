// These tests close stand 2 from Wednesday 3 March at 08:00 until Thursday at 08:00.
import calls { ExportCall, Seen }
import sim
import tasks
import server/scenarios { TestClient }
import ../share/airport_time { wall }
import ./agencies { agent }
import ./airport {
  accepting, add_stand, book, cancel, edit_stand, held, offered, request, seen, stand_id, stops,
  three_stand_airport, wait_until,
}
import ./bookings
import ./changes { change }
import ./main { play }
import ./parking
import ./schedule
import ./stands
import ./waiting { booking_of, entry_of, got, join, waiting_for_times }

pub const closes = wall("2027-03-03T08:00")
pub const reopens = wall("2027-03-04T08:00")

// A stand of this size takes a heavy jet, and is smaller than stand 3.
const middling = Dimensions { wingspan: 32.0, length: 32.0 }

// An agent called "a", of "Agency A", books SX-A. Returns the booking's id.
pub fn visit(letter: Str, arrival: Str, departure: Str) -> Text {
  person = agent(letter.lower_ascii(), "Agency {letter}")
  book(person, request("SX-{letter}", arrival, departure))
}

pub fn move_to(office: TestClient, id: Str, name: Str) {
  office.send(Server.parking.move(seen(office, id), :whole_stay, stand_id(office, name)))
}

pub fn visit_on_3(office: TestClient, letter: Str, arrival: Str, departure: Str) -> Text {
  id = visit(letter, arrival, departure)
  move_to(office, id, "3")
  id
}

pub fn preview(office: TestClient) -> List<Effect> {
  office.send(Server.stands.preview_closure(stand_id(office, "2"), closes, reopens))
}

// Such as "SX-A to 3", with a stand for each stop.
pub fn fates(office: TestClient) -> List<Text> {
  preview(office).map(effect => match effect.fate {
    :moved(plan) =>
      "{effect.registration} to {stops(office, plan).map(it => Text(it.cut(':').0)).join(" and ")}"
    :canceled => "{effect.registration} canceled"
  })
}

// The call that confirms what's shown now. `ticked` has the names of stands.
pub fn confirming(office: TestClient, ticked: [Str] = []) -> ExportCall<()> {
  (id, ticks) = (stand_id(office, "2"), ticked.map(name => stand_id(office, name)))
  Server.stands.close(id, closes, reopens, "Resurfacing", preview(office), ticks)
}

pub fn is_closed(office: TestClient, name: Str = "2") -> Bool {
  not office.send(Server.stands.one(stand_id(office, name))).closures.is_empty()
}

// The booking's history after the line that booked it, such as "Admin canceled Resurfacing".
pub fn later_history(office: TestClient, id: Str) -> List<Text> {
  lines = office.send(Server.bookings.one(id)).history
  lines[1..].map(line => Text("{line.person} {line.step.name} {line.reason}".trim()))
}

// Each of these books some flights, and returns the id of SX-A's booking.

// SX-A's stay is in the way, and stand 3 is free. SX-B arrives just as stand 2 reopens.
pub fn book_movable_stay() -> Text {
  _ = visit("B", "04T08:00", "04T10:00")
  visit("A", "02T10:00", "03T12:00")
}

// SX-A's and SX-B's stays are in the way. SX-C has stand 3 for some of SX-A's.
pub fn book_trapped_and_movable_stays() -> Text {
  id = visit("A", "03T10:00", "03T14:00")
  _ = (visit("B", "03T16:00", "03T18:00"), visit("C", "03T13:00", "03T15:00"))
  id
}

// SX-A has a pair on stand 2, whose drop-off is the day before the closure.
pub fn book_pair_with_pick_up_in_way() -> Text {
  _ = (visit("B", "02T14:00", "02T16:00"), visit("C", "02T14:00", "02T16:00"))
  visit("A", "02T10:00", "03T18:00")
}

// SX-A's drop-off is in the way, and can't move. Its pick-up has the room on stand 3 that SX-B
// needs.
pub fn book_trapped_pair_and_later_stay(office: TestClient) -> Text {
  _ = (visit("B", "03T16:00", "03T19:00"), visit_on_3(office, "C", "03T08:00", "03T12:00"))
  visit("A", "03T09:00", "03T18:00")
}

test "only the booking that's in the way is shown, and showing it saves nothing" with scenarios {
  play(() => {
    office = three_stand_airport().office
    id = book_movable_stay()
    [effect] = preview(office) else never
    expect (effect.id, effect.registration, effect.agency) == (id, "SX-A", "Agency A")
    expect stops(office, effect.plan) == ["2: Tue 2 Mar, 10:00 – Wed 3 Mar, 12:00"]
    expect fates(office) == ["SX-A to 3"]
    expect held(office, id) == ["2: Tue 2 Mar, 10:00 – Wed 3 Mar, 12:00"]

    _ = add_stand(office, "4", middling)
    expect fates(office) == ["SX-A to 4"]
  })
}

test "a booking that can't move would be canceled" with scenarios {
  play(() => {
    office = three_stand_airport().office
    _ = book_trapped_and_movable_stays()
    expect fates(office) == ["SX-A canceled", "SX-B to 3"]
  })
}

test "only the stop that's in the way would move, to a stand that allows it" with scenarios {
  play(() => {
    office = three_stand_airport().office
    _ = book_pair_with_pick_up_in_way()
    expect fates(office) == ["SX-A to 2 and 3"]
    edit_stand(office, "3", it => it.shortest_stop = 90)
    expect fates(office) == ["SX-A canceled"]
  })
}

test "room that one booking gives up can go to a later one" with scenarios {
  play(() => {
    office = three_stand_airport().office
    id = book_trapped_pair_and_later_stay(office)
    expect held(office, id) == ["2: Wed 3 Mar, 09:00 – 10:00", "3: Wed 3 Mar, 17:00 – 18:00"]
    expect fates(office) == ["SX-A canceled", "SX-B to 3"]
  })
}

test "a pair goes by its first stop in the way, so its room is too late for an earlier booking"
    with scenarios {
  play(() => {
    office = three_stand_airport().office
    _ = (visit("B", "03T08:00", "03T12:00"), visit_on_3(office, "C", "03T16:00", "03T19:00"))
    id = visit("A", "03T07:30", "03T18:00")
    expect held(office, id) == ["3: Wed 3 Mar, 07:30 – 08:30", "2: Wed 3 Mar, 17:00 – 18:00"]
    expect fates(office) == ["SX-B canceled", "SX-A canceled"]
  })
}

test "a pair with both stops in the way is shown once, and moves only if both can" with scenarios {
  play(() => {
    office = three_stand_airport().office
    _ = (visit("B", "03T12:00", "03T14:00"), visit("C", "03T12:00", "03T14:00"))
    _ = visit("A", "03T09:00", "03T18:00")
    expect fates(office) == ["SX-A to 3 and 3", "SX-B canceled"]
    _ = visit("D", "03T17:00", "03T19:00")
    expect fates(office) == ["SX-A canceled", "SX-B canceled"]
  })
}

test "a stop that's over or canceled isn't in the way, and a parked aircraft needs all of its time"
    with scenarios {
  play(() => {
    office = three_stand_airport().office
    _ = (visit("A", "03T08:00", "03T09:00"), visit("B", "03T09:00", "03T14:00"))
    _ = visit("C", "03T09:00", "03T10:00")
    cancel(office, visit("D", "03T16:00", "03T18:00"))
    expect fates(office) == ["SX-A to 3", "SX-B canceled"]

    // Stand 3 has been free since 10:00.
    wait_until("03T11:00")
    [effect] = preview(office) else never
    expect effect.fate is :canceled and effect.frees_stand == stand_id(office, "2")
  })
}

// ## Confirming

test "confirming moves the booking and closes the stand" with scenarios {
  play(() => {
    office = three_stand_airport().office
    id = book_movable_stay()
    office.send(confirming(office))
    expect held(office, id) == ["3: Tue 2 Mar, 10:00 – Wed 3 Mar, 12:00"]
    expect later_history(office, id) == ["Admin moved"]
    [closure] = office.send(Server.stands.one(stand_id(office, "2"))).closures else never
    expect airport_time.from_to(closure.period) == "Wed 3 Mar, 08:00 – Thu 4 Mar, 08:00"
    expect closure.reason == "Resurfacing"
  })
}

test "confirming cancels one booking, moves another, and leaves the third alone" with scenarios {
  play(() => {
    office = three_stand_airport().office
    is_full_stay = each(true, false)
    id = if is_full_stay {
      book_trapped_and_movable_stays()
    } else {
      book_trapped_pair_and_later_stay(office)
    }

    (had, moved_id) = (held(office, id), copy preview(office)[1].id)
    office.send(confirming(office))
    expect seen(office, id).value.is_canceled and held(office, id) == had
    expect later_history(office, id) == ["Admin canceled Resurfacing"]
    expect later_history(office, moved_id) == ["Admin moved"]

    lane = office.send(Server.schedule.days(closes.date, 1)).lanes[2]
    expect lane.blocks.map(it => airport_time.from_to(it.period))
      == if is_full_stay {
        ["Wed 3 Mar, 13:00 – 15:00", "Wed 3 Mar, 16:00 – 18:00"]
      } else {
        ["Wed 3 Mar, 08:00 – 12:00", "Wed 3 Mar, 16:00 – 19:00"]
      }
  })
}

test "a pair's pick-up moves alone, or else both stops are given up" with scenarios {
  play(() => {
    office = three_stand_airport().office
    id = book_pair_with_pick_up_in_way()
    is_raised = each(false, true)
    if is_raised { edit_stand(office, "3", it => it.shortest_stop = 90) }

    office.send(confirming(office))
    expect seen(office, id).value.is_canceled == is_raised
    if is_raised {
      expect offered(office, request("SX-D", "02T10:00", "02T11:00"))
        == ["2: Tue 2 Mar, 10:00 – 11:00"]
    } else {
      expect held(office, id) == ["2: Tue 2 Mar, 10:00 – 11:00", "3: Wed 3 Mar, 17:00 – 18:00"]
    }
  })
}

test "the waiting list is only served once the stand is closed" with scenarios {
  play(() => {
    office = three_stand_airport().office
    _ = (visit("A", "03T10:00", "05T18:00"), visit("C", "02T08:00", "05T20:00"))
    first = join(agent("d", "Agency D"), request("SX-D", "03T12:00", "03T14:00"))
    second = join(agent("e", "Agency E"), request("SX-E", "04T12:00", "04T14:00"))
    expect fates(office) == ["SX-A canceled"]
    office.send(confirming(office))
    expect got(office, second) == ["2: Thu 4 Mar, 12:00 – 14:00"]
    expect later_history(office, booking_of(office, second)).is_empty()
    expect entry_of(office, first).ending is none and entry_of(office, first).booking_id is none
  })
}

test "a canceled booking's entry ends, and a moved one's can be served in the same step"
    with scenarios {
  play(() => {
    office = three_stand_airport().office
    _ = (visit("B", "02T14:00", "03T09:00"), visit("C", "02T14:00", "02T16:00"))
    id = visit("A", "02T10:00", "03T18:00")
    entry_id = office.send(Server.waiting.for_full_stay(seen(office, id)))
    if each(true, false) {
      edit_stand(office, "3", it => it.shortest_stop = 90)
      office.send(confirming(office))
      expect entry_of(office, entry_id).ending?.outcome == :canceled
    } else {
      _ = office.send(Server.waiting.withdraw(Seen.of(entry_of(office, entry_id).terms)))
      _ = office.send(waiting_for_times(id, request("SX-A", "02T14:00", "02T16:00")))
      expect fates(office) == ["SX-B canceled", "SX-A to 2 and 3"]
      office.send(confirming(office))
      expect held(office, id) == ["2: Tue 2 Mar, 14:00 – 16:00"]
      expect later_history(office, id) == ["Admin moved", "Admin served"]
    }
  })
}

type Meanwhile = take_room | add_smaller_stand | book_in_way | cancel | lengthen | register_anew

test "nothing is saved if what would happen is no longer what was shown" with scenarios {
  play(() => {
    office = three_stand_airport().office
    id = book_movable_stay()
    shown = confirming(office)
    match each(Meanwhile.all) {
      :take_room => _ = visit("C", "03T09:00", "03T11:00")
      :add_smaller_stand => _ = add_stand(office, "4", middling)
      :book_in_way => _ = visit("C", "03T14:00", "03T16:00")
      :cancel => cancel(office, id)
      :lengthen => change(office, id, request("SX-A", "02T10:00", "03T13:00"))
      :register_anew => change(office, id, request("SX-NEW", "02T10:00", "03T12:00"))
    }

    before = office.send(Server.bookings.one(id))
    expect office.send(shown) fails e and e.code == "effects_changed"
    expect office.send(Server.bookings.one(id)) == before and not is_closed(office)
    office.send(confirming(office))
    expect is_closed(office)
  })
}

test "a change that makes no difference to what was shown doesn't stop a closure" with scenarios {
  play(() => {
    office = three_stand_airport().office
    id = book_movable_stay()
    shown = confirming(office)
    _ = visit_on_3(office, "C", "05T09:00", "05T11:00")
    var noted = request("SX-A", "02T10:00", "03T12:00")
    noted.flight.note = "Two dogs"
    change(office, id, noted)
    office.send(shown)
    expect held(office, id) == ["3: Tue 2 Mar, 10:00 – Wed 3 Mar, 12:00"]
    expect office.send(Server.changes.current(id)) == noted
  })
}

test "only a coordinator closes a stand, and only a closure clears one" with scenarios {
  play(() => {
    office = three_stand_airport().office
    id = book_movable_stay()
    (owner, second) = (agent("mate", "Agency A"), stand_id(office, "2"))
    expect owner.send(Server.stands.preview_closure(second, closes, reopens)) fails e
      and e.kind is :forbidden
    expect owner.send(confirming(office)) fails e and e.kind is :forbidden
    expect office.send(Server.stands.set_in_use(second, false)) fails e
      and e.message.contains("Move or cancel what's booked first.")
    expect office.send(Server.stands.close(second, closes, reopens, "Resurfacing")) fails e
      and e.code == "effects_changed"
    expect later_history(office, id).is_empty() and not is_closed(office)

    office.send(Server.stands.close(stand_id(office, "1"), closes, reopens, "Resurfacing"))
    expect is_closed(office, "1")
  })
}

// SX-A is due on stand 2 from Tuesday 10:00, and SX-B's drop-off is on stand 3 until 11:00. Neither
// can move. Returns their bookings' ids.
pub fn two_due_on_tuesday(office: TestClient) -> (Text, Text) {
  first = visit("A", "02T10:00", "03T12:00")
  _ = visit("C", "02T14:00", "04T12:00")
  ids = (first, visit("B", "02T10:00", "03T18:00"))
  expect fates(office) == ["SX-A canceled", "SX-B canceled"]
  ids
}

test "a stop that's under way is only canceled with a tick for its own stand" with scenarios {
  play(() => {
    office = three_stand_airport().office
    (first, second) = two_due_on_tuesday(office)
    early = confirming(office, ["2", "3"])
    wait_until("02T10:00")
    expect office.send(early) fails e and e.code == "effects_changed"
    expect office.send(confirming(office)) fails e and e.message.starts_with("SX-A is due")
    expect office.send(confirming(office, ["3"])) fails e and e.message.starts_with("SX-A is due")
    expect office.send(confirming(office, ["1", "2"])) fails e
      and e.message.starts_with("SX-B is due")
    expect later_history(office, first).is_empty() and not is_closed(office)
    expect not seen(office, first).value.is_canceled

    office.send(confirming(office, ["2", "3"]))
    for (id, name) in [(first, "2"), (second, "3")] {
      line = office.send(Server.bookings.one(id)).history[1]
      expect line.step is :canceled and line.not_on_stand == stand_id(office, name)
    }
  })
}

test "a parked aircraft only moves with a tick for the stand that it leaves, and keeps a drop-off that's over"
    with scenarios {
  play(() => {
    office = three_stand_airport().office
    id = book_pair_with_pick_up_in_way()
    wait_until("03T17:30")
    expect office.send(confirming(office, ["3"])) fails e and e.message.starts_with("SX-A is due")
    office.send(confirming(office, ["2"]))
    expect held(office, id) == ["2: Tue 2 Mar, 10:00 – 11:00", "3: Wed 3 Mar, 17:00 – 18:00"]
  })
}

// ## Races and crashes

test "of two confirmations and a booking for the same room, one wins" (_seed: sim.Seed)
    with scenarios {
  play(() => {
    office = three_stand_airport().office
    (id, cy) = (book_movable_stay(), agent("cy", "Boreas"))
    (closing, grabbing) =
      (confirming(office), accepting(cy, request("SX-C", "03T09:00", "03T11:00")))
    replies = simulate(only: [], () => {
      tasks.map_index(3, i => if i == 0 {
        cy.post_call(grabbing)
      } else {
        office.post_call(closing)
      })
    })

    expect replies.count(it => it.status() < 300) == 1
    closures = if replies[0].status() < 300 { 0 } else { 1 }
    expect office.send(Server.stands.one(stand_id(office, "2"))).closures.size == closures
    expect later_history(office, id).size == closures
    expect held(office, id) == ["{2 + closures}: Tue 2 Mar, 10:00 – Wed 3 Mar, 12:00"]
  })
}

test "a crash saves the closure, its move and its cancellation together, or none" with scenarios {
  play(() => {
    office = three_stand_airport().office
    id = book_trapped_and_movable_stays()
    moved_id = copy preview(office)[1].id
    (same_call, closing) = (office.with_header("idempotency-key", "k1"), confirming(office))
    _ = simulate(() => same_call.post_call(closing))
    expect seen(office, id).value.is_canceled == is_closed(office)
    expect held(office, moved_id)[0].starts_with("3") == is_closed(office)
    same_call.send(closing)
    expect later_history(office, id) == ["Admin canceled Resurfacing"] and is_closed(office)
    expect later_history(office, moved_id) == ["Admin moved"]
  })
}
