import calls { ExportCall }
import test_tabs { css }
import server/scenarios { TestClient, becomes_true, wait }
import ../share/airport_time { greek }
import ./airport {
  Airport, anns_stops, at_times_of, book, cancel, held, offered, one_stand_airport, open_airport,
  request, seen, stand_id, stops, wait_until,
}
import ./apron { heavy_jet, light_jet }
import ./clearing { confirming, is_closed }
import ./main { play }
import ./stands
import ./bookings

// The call that accepts whatever is on offer now for the change.
fn changing(
  person: TestClient,
  id: Str,
  wanted: Request,
  not_on_stand: Text? = none,
) -> ExportCall<RequestForm> {
  answer = person.send(Server.changes.quote(id, wanted.visit))
  offer = answer.offer else panic("no offer: {answer.refusal}")
  Server.changes.save(
    id,
    offer,
    edit_of(person.send(Server.changes.current(id)), wanted),
    not_on_stand,
  )
}

pub fn change(person: TestClient, id: Str, wanted: Request) {
  _ = person.send(changing(person, id, wanted))
}

fn refusal(person: TestClient, id: Str, wanted: Request) -> Text {
  person.send(Server.changes.quote(id, wanted.visit)).refusal
}

test "an agent shortens a stay, and its own stops aren't in its way" with scenarios, test_tabs {
  play(() => {
    airport = open_airport()
    id = airport.book_pair().0
    tab = airport.ann.open_tab("/bookings/{id}")
    tab.click("Change")
    expect tab.is_visible("What you have now")
    tab.type("Departure (Greek time)", "2027-03-03T10:00")
    tab.click("Change to this full stay")
    expect tab.address() == "/bookings/{id}" and tab.has_text(css(".history"), "ann changed it")
    expect held(airport.ann, id) == ["2: Tue 2 Mar, 10:00 – Wed 3 Mar, 10:00"]
  })
}

test "editing the note or where it waits leaves the stops alone" with scenarios, test_tabs {
  play(() => {
    airport = open_airport()
    (id, in_the_way) = airport.book_pair()
    cancel(airport.bo, in_the_way)
    tab = airport.ann.open_tab("/bookings/{id}/change")
    tab.type("Where will it wait?", "Paros")
    tab.type("Note (optional)", "Two dogs")
    tab.click("Save")
    expect tab.is_visible("Waits at Paros") and tab.is_visible("Two dogs")
    expect held(airport.ann, id) == anns_stops
  })
}

test "saving a form that hasn't changed adds nothing to the history" with scenarios, test_tabs {
  play(() => {
    ann = open_airport().ann
    id = book(ann, request("SX-ANN", "02T10:00", "02T18:00"))
    tab = ann.open_tab("/bookings/{id}")
    tab.click("Change")
    tab.click("Save")
    expect tab.address() == "/bookings/{id}" and tab.count(css(".history li")) == 1
  })
}

test "a larger aircraft is given a larger stand, or else nothing changes" with scenarios {
  play(() => {
    Airport { ann, bo, .. } = open_airport()
    id = book(ann, request("SX-ANN", "02T10:00", "02T12:00", size: light_jet))
    swap = changing(ann, id, request("SX-BIG", "02T10:00", "02T12:00"))
    in_the_way = book(bo, request("SX-BO", "02T09:00", "02T11:00"))
    expect ann.send(swap) fails e and e.message.contains("No stand is free")
    expect held(ann, id) == ["1: Tue 2 Mar, 10:00 – 12:00"]

    cancel(bo, in_the_way)
    _ = ann.send(swap)
    expect held(ann, id) == ["2: Tue 2 Mar, 10:00 – 12:00"]
  })
}

test "a change can't undo a colleague's, or come from another agency" with scenarios {
  play(() => {
    Airport { office, ann, bo } = open_airport()
    id = book(ann, request("SX-ANN", "02T10:00", "02T12:00"))
    late = changing(ann, id, request("SX-ANN", "02T10:00", "02T13:00"))
    expect bo.send(late) fails e and e.kind is :not_found
    change(office, id, request("SX-ANN", "02T10:00", "02T15:00"))
    expect ann.send(late) fails e and e.code == "changed_elsewhere"
    cancel(ann, id)
    expect ann.send(late) fails e and e.message == "This booking has been canceled."
  })
}

test "an aircraft that's parked can stay longer, but only on its own stand" with scenarios {
  play(() => {
    Airport { ann, bo, .. } = open_airport()
    id = book(ann, request("SX-ANN", "01T12:00", "01T14:00", size: light_jet))
    _ = book(bo, request("SX-BO", "01T16:00", "01T18:00", size: light_jet))
    wait(2h)
    expect refusal(ann, id, request("SX-ANN", "01T12:00", "01T16:01", size: light_jet))
      .contains("no room")
    expect refusal(ann, id, request("SX-ANN", "01T12:00", "01T12:59", size: light_jet))
      .contains("already passed")
    change(ann, id, request("SX-ANN", "01T12:00", "01T16:00", size: light_jet))
    expect held(ann, id) == ["1: Mon 1 Mar, 12:00 – 16:00"]
  })
}

test "an aircraft that's away gets a new pick-up, which can run late too" with scenarios {
  play(() => {
    airport = open_airport()
    (ann, id) = (airport.ann, airport.book_pair().0)
    wait(30h)  // It's now 17:00 on 2 March.
    for too_soon in ["02T17:30", "03T12:30"] {
      expect refusal(ann, id, request("SX-ANN", "02T10:00", too_soon)).contains("no room")
    }

    change(ann, id, request("SX-ANN", "02T10:00", "02T19:00"))
    expect held(ann, id) == ["2: Tue 2 Mar, 10:00 – 11:00", "2: Tue 2 Mar, 18:00 – 19:00"]
    wait(90m)
    change(ann, id, request("SX-ANN", "02T10:00", "02T20:00"))
    expect held(ann, id) == ["2: Tue 2 Mar, 10:00 – 11:00", "2: Tue 2 Mar, 18:00 – 20:00"]
  })
}

test "a flight that has missed its arrival can be given a later one" with scenarios {
  play(() => {
    ann = open_airport().ann
    id = book(ann, request("SX-ANN", "01T12:00", "01T18:00"))
    wait(90m)
    stand_id = seen(ann, id).value.plan.first().stand_id
    _ = ann.send(changing(ann, id, request("SX-ANN", "01T14:00", "01T18:00"), stand_id))
    expect held(ann, id) == ["2: Mon 1 Mar, 14:00 – 18:00"]
  })
}

// ## A new size, once the visit has begun

// Gives Ann a pair from Tuesday 10:00 to Thursday 18:00, and waits until Wednesday 11:00, when
// other aircraft have both stands.
pub fn between_stops(airport: Airport, size: Dimensions) -> Text {
  _ = book(airport.bo, request("SX-B1", "03T10:00", "03T12:00", size: light_jet))
  _ = book(airport.bo, request("SX-B2", "03T10:00", "03T12:00"))
  id = book(airport.ann, request("SX-ANN", "02T10:00", "04T18:00", size: size))
  wait(48h)
  id
}

const small_drop_off = "1: Tue 2 Mar, 10:00 – 10:40"

test "a larger aircraft that comes for the pick-up gets a larger stand" with scenarios, test_tabs {
  play(() => {
    airport = open_airport()
    id = between_stops(airport, light_jet)
    tab = airport.ann.open_tab("/bookings/{id}/change")
    tab.type("Wingspan (m)", "30")
    tab.type("Length (m)", "30")
    expect tab.texts(css(".stop .stand-sign")) == ["Stand 1", "Stand 2"]
    expect tab.texts(css(".stop .clock")) == ["10:00", "10:40", "17:00", "18:00"]
    tab.click("Change to these two stops")
    expect tab.is_visible("Jet · 30.0 × 30.0 m · Meltemi")
    expect held(airport.ann, id) == [small_drop_off, "2: Thu 4 Mar, 17:00 – 18:00"]
    expect offered(airport.bo, request("SX-B3", "04T17:00", "04T18:00", size: light_jet))
      == ["1: Thu 4 Mar, 17:00 – 18:00"]
  })
}

test "a larger aircraft with no stand for its pick-up is shown the nearest one" with scenarios {
  play(() => {
    airport = open_airport()
    (ann, id) = (airport.ann, between_stops(airport, light_jet))
    larger = request("SX-ANN", "02T10:00", "04T18:00")
    _ = book(airport.bo, request("SX-B3", "04T15:00", "04T17:30"))
    edited = edit_of(ann.send(Server.changes.current(id)), larger)
    expect ann.send(Server.changes.save(id, seen(ann, id).value.plan, edited)) fails e
      and e.message.contains("no room")
    expect held(ann, id) == [small_drop_off, "1: Thu 4 Mar, 17:20 – 18:00"]
    expect seen(ann, id).value.size == light_jet

    take_nearest(ann, id, larger)
    expect held(ann, id) == [small_drop_off, "2: Thu 4 Mar, 17:30 – 18:30"]
  })
}

test "a smaller aircraft that comes for the pick-up keeps both stops" with scenarios {
  play(() => {
    airport = open_airport()
    (ann, id) = (airport.ann, between_stops(airport, heavy_jet))
    change(ann, id, request("SX-ANN", "02T10:00", "04T18:00", size: light_jet))
    expect held(ann, id) == anns_stops and seen(ann, id).value.size == light_jet
  })
}

test "a parked aircraft's size is corrected once it's on a stand that's large enough"
    with scenarios {
  play(() => {
    Airport { office, ann, .. } = open_airport()
    id = book(ann, request("SX-ANN", "01T12:00", "05T18:00", size: light_jet))
    large = office.send(Server.stands.list())[1].id
    corrected =
      request("SX-ANN", "01T12:00", "05T18:00", Dimensions { wingspan: 20.0, length: 20.0 })
    wait(24h)
    answer = ann.send(Server.changes.quote(id, corrected.visit))
    expect answer.offer is none and answer.nearby.is_empty()
    expect answer.refusal
      == "This aircraft's stand is too small for that size. A coordinator has to move the aircraft first."

    office.send(Server.parking.move(seen(office, id), :whole_stay, large))
    change(ann, id, corrected)
    expect held(ann, id) == ["2: Mon 1 Mar, 12:00 – Fri 5 Mar, 18:00"]
    expect seen(ann, id).value.size == corrected.visit.size
  })
}

// ## Giving up a stop that's under way

test "a parked aircraft's stand isn't freed unless someone says that it's not there"
    with scenarios {
  play(() => {
    Airport { office, ann, bo } = open_airport()
    id = book(ann, request("SX-ANN", "01T12:00", "05T18:00"))
    wait(48h)
    person = each(ann, office)
    reply = if each(true, false) {
      person.post_call(changing(person, id, request("SX-ANN", "04T12:00", "05T18:00")))
    } else {
      person.post_call(Server.parking.cancel(seen(person, id), ""))
    }

    expect reply.status() == 400
    expect held(ann, id) == ["2: Mon 1 Mar, 12:00 – Fri 5 Mar, 18:00"]
    expect offered(bo, request("SX-BO", "03T12:00", "03T18:00")).is_empty()
  })
}

test "a tick for another stand doesn't let a cancellation, a new arrival or a closure through"
    with scenarios {
  play(() => {
    Airport { office, ann, .. } = open_airport()
    id = book(ann, request("SX-A", "02T10:00", "03T18:00"))
    wait_until("02T12:00")
    (before, ticked) = (office.send(Server.bookings.one(id)), stand_id(office, "1"))

    refusal = "This aircraft is due on its stand now, so nothing was saved. If it isn't there, tick the box."
    expect ann.send(Server.parking.cancel(seen(ann, id), "", ticked)) fails e
      and e.message == refusal
    expect ann.send(changing(ann, id, request("SX-A", "02T14:00", "03T18:00"), ticked)) fails e
      and e.message == refusal
    expect office.send(confirming(office, ["1"])) fails e
      and e.message
        == "SX-A is due on its stand now, so nothing was saved. If it isn't there, tick its box."
    expect office.send(Server.bookings.one(id)) == before and not is_closed(office)
  })
}

const box = "The aircraft is not on stand 2"

test "a new arrival or a cancellation goes through once the box is ticked, and the history says so"
    with scenarios, test_tabs {
  set_time_limit(2m)
  play(() => {
    Airport { office, ann, bo } = open_airport()
    id = book(ann, request("SX-ANN", "01T12:00", "05T18:00"))
    wait(48h)
    (person, name) = each((ann, "ann"), (office, "Admin"))
    tab = person.open_tab("/bookings/{id}")
    button = if each(true, false) {
      tab.click("Change")
      tab.type("Arrival (Greek time)", "2027-03-04T12:00")
      "Change to this full stay"
    } else {
      tab.click("Cancel booking")
      "Yes, cancel it"
    }

    expect not tab.is_checked(box)
    tab.click(button)
    expect tab.has_text(css("form"), "so nothing was saved")
    next = request("SX-BO", "03T12:00", "03T18:00")
    expect offered(bo, next).is_empty()

    tab.click(box)
    tab.click(button)
    expect tab.has_text(css(".history"), "{name} confirmed that the aircraft was not on stand 2")
    expect offered(bo, next) == ["2: Wed 3 Mar, 12:00 – 18:00"]
  })
}

test "a stop that begins while the form is open needs the tick too" with scenarios, test_tabs {
  play(() => {
    ann = open_airport().ann
    id = book(ann, request("SX-ANN", "01T12:00", "05T18:00"))
    wait(greek("2027-03-01T11:59:40") - Clock.now())
    tab = ann.open_tab("/bookings/{id}")
    button = if each(true, false) {
      tab.click("Change")
      tab.type("Arrival (Greek time)", "2027-03-04T12:00")
      "Change to this full stay"
    } else {
      tab.click("Cancel booking")
      "Yes, cancel it"
    }

    wait(greek("2027-03-01T11:59:59") - Clock.now())
    expect tab.count(css("[type=checkbox]")) == 0
    tab.set_network(:late_request(2s))
    tab.click(button)
    tab.set_network(:ok)
    expect becomes_true(
      5s,
      () => tab.is_visible(box) and tab.has_text(css("form"), "so nothing was saved"),
    )
    expect held(ann, id) == ["2: Mon 1 Mar, 12:00 – Fri 5 Mar, 18:00"]

    tab.click(box)
    tab.click(button)
    expect tab.has_text(css(".history"), "ann confirmed that the aircraft was not on stand 2")
  })
}

test "there's no box between two stops, or for a new departure or note" with scenarios, test_tabs {
  play(() => {
    airport = open_airport()
    (field, typed, button) = each(
      ("Reason (optional)", "Called off", "Yes, cancel it"),
      ("Departure (Greek time)", "2027-03-04T12:00", "Change to this full stay"),
      ("Note (optional)", "Two dogs", "Save"),
    )
    is_canceling = button == "Yes, cancel it"
    id = if is_canceling {
      between_stops(airport, light_jet)
    } else {
      parked = book(airport.ann, request("SX-ANN", "01T12:00", "05T18:00"))
      wait(48h)
      parked
    }

    tab = airport.ann.open_tab("/bookings/{id}")
    tab.click(if is_canceling { "Cancel booking" } else { "Change" })
    tab.type(field, typed)
    expect tab.count(css("[type=checkbox]")) == 0
    tab.click(button)
    expect tab.count(css(".history li")) == 2 and not tab.has_text(css(".history"), "confirmed")
  })
}

test "a tick isn't kept through a reload, a second asking, or a move to another stand"
    with scenarios, test_tabs {
  play(() => {
    Airport { office, ann, .. } = open_airport()
    id = book(ann, request("SX-ANN", "01T12:00", "05T18:00", size: light_jet))
    wait(48h)
    small_box = "The aircraft is not on stand 1"
    tab = ann.open_tab("/bookings/{id}")
    tab.click("Cancel booking")
    tab.click(small_box)
    tab.click("Keep it")
    tab.click("Cancel booking")
    expect not tab.is_checked(small_box)

    tab.visit("/bookings/{id}/change")
    tab.type("Arrival (Greek time)", "2027-03-04T12:00")
    tab.click(small_box)
    tab.reload()
    tab.type("Arrival (Greek time)", "2027-03-04T12:00")
    expect not tab.is_checked(small_box)

    tab.click(small_box)
    large = office.send(Server.stands.list())[1].id
    office.send(Server.parking.move(seen(office, id), :whole_stay, large))
    expect becomes_true(15s, () => tab.is_visible(box))
    expect not tab.is_checked(box)
  })
}

// ## The nearest times

// What asking for this change gets, with no search for other times.
pub fn offer_for(db: State, id: Str, visit: Visit, now: Moment) -> Plan? {
  (room, saved) = (db.apron(Moment.epoch(), id), try db.bookings.get(id))
  some(new_plan(room, saved, visit.size, stay_of(visit), now)) catch _ { none }
}

// Saves the first suggestion for a change that's refused, just as it was shown.
fn take_nearest(person: TestClient, id: Str, wanted: Request) {
  answer = person.send(Server.changes.quote(id, wanted.visit))
  expect answer.offer is none
  first = answer.nearby.first() else panic("no suggestion")
  edited = edit_of(person.send(Server.changes.current(id)), at_times_of(wanted, first))
  _ = person.send(Server.changes.save(id, first, edited))
}

test "an aircraft that's parked is shown the nearest departure, and its agent accepts it"
    with scenarios, test_tabs {
  play(() => {
    Airport { ann, bo, .. } = one_stand_airport()
    id = book(ann, request("SX-ANN", "01T12:00", "01T18:00"))
    _ = book(bo, request("SX-BO", "01T18:30", "01T21:00"))
    wait(2h)  // It's now 13:00.
    tab = ann.open_tab("/bookings/{id}/change")
    tab.type("Departure (Greek time)", "2027-03-01T19:00")
    expect tab.is_visible("This visit has begun, and there's no room for it to end at that time.")
    expect tab.texts(css(".answer li div")) == ["Mon 1 Mar, 12:00 – 18:30"]
    tab.click("Use Mon 1 Mar, 12:00 – 18:30")
    tab.click("Change to this full stay")
    expect held(ann, id) == ["1: Mon 1 Mar, 12:00 – 18:30"]
  })
}

test "an aircraft that's away keeps its drop-off, and is shown the nearest pick-up" with scenarios {
  play(() => {
    airport = one_stand_airport(shortest_stop: 60)
    (ann, id) = (airport.ann, airport.book_pair().0)
    wait(30h)  // It's now 17:00 on 2 March.
    take_nearest(ann, id, request("SX-ANN", "02T10:00", "03T12:00"))
    expect held(ann, id) == ["1: Tue 2 Mar, 10:00 – 11:00", "1: Wed 3 Mar, 12:00 – 13:00"]
  })
}

test "a booking's own times are suggested as the stops that it has" with scenarios {
  play(() => {
    airport = open_airport()
    (ann, (id, in_the_way)) = (airport.ann, airport.book_pair())
    cancel(airport.bo, in_the_way)
    _ = book(airport.bo, request("SX-BO", "04T18:00", "04T23:00"))
    take_nearest(ann, id, request("SX-ANN", "02T10:00", "04T18:15"))
    expect held(ann, id) == anns_stops
  })
}

test "a change isn't shown times that overlap the aircraft's next visit" with scenarios, test_tabs {
  play(() => {
    Airport { ann, bo, .. } = open_airport()
    id = book(ann, request("SX-ANN", "02T10:00", "02T12:00"))
    _ = book(bo, request("SX-BO", "02T14:00", "02T23:00"))
    _ = book(ann, request("SX-ANN", "02T13:30", "02T18:00", size: light_jet))
    tab = ann.open_tab("/bookings/{id}/change")
    tab.type("Departure (Greek time)", "2027-03-02T14:30")
    expect tab.texts(css(".answer li div")) == ["Tue 2 Mar, 10:00 – 13:30"]
    tab.type("Registration", "SX-TWO")
    expect tab.texts(css(".answer li div")) == ["Tue 2 Mar, 10:00 – 14:00"]

    take_nearest(ann, id, request("SX-ANN", "02T10:00", "02T14:30"))
    expect held(ann, id) == ["2: Tue 2 Mar, 10:00 – 13:30"]
  })
}

test "a new registration gets no offer if that aircraft has a visit then"
    with scenarios, test_tabs {
  play(() => {
    ann = open_airport().ann
    _ = book(ann, request("SX-A", "02T10:00", "02T14:00", size: light_jet))
    id = book(ann, request("SX-ANN", "02T13:00", "02T16:00"))
    tab = ann.open_tab("/bookings/{id}/change")
    tab.type("Registration", "sxa")
    expect tab.is_visible("This aircraft already has a booking for some of that time.")
    expect not tab.is_visible("Save")
    tab.click("Use Tue 2 Mar, 14:00 – 16:00")
    tab.click("Change to this full stay")
    expect held(ann, id) == ["2: Tue 2 Mar, 14:00 – 16:00"]
  })
}

test "a time that's past, or a stand that's too small, is named before an overlap" with scenarios {
  play(() => {
    ann = open_airport().ann
    id = book(ann, request("SX-ANN", "01T12:00", "01T18:00", size: light_jet))
    _ = book(ann, request("SX-ANN", "01T19:00", "01T21:00"))
    wait(2h)
    expect refusal(ann, id, request("SX-ANN", "01T12:30", "01T20:00")).contains("already passed")
    expect refusal(ann, id, request("SX-ANN", "01T12:00", "01T20:00")).contains("too small")
    expect refusal(ann, id, request("SX-ANN", "01T12:00", "01T20:00", size: light_jet))
      .contains("already has a booking")
  })
}

test "a visit that has begun gets no suggestions for times that are past" with scenarios {
  play(() => {
    ann = open_airport().ann
    id = book(ann, request("SX-ANN", "01T12:00", "01T18:00"))
    wait(2h)
    wanted = each(
      request("SX-ANN", "01T12:00", "01T12:45"),
      request("SX-ANN", "01T12:15", "01T18:00"),
      request("SX-ANN", "01T12:00", "01T12:45", size: light_jet),
    )
    answer = ann.send(Server.changes.quote(id, wanted.visit))
    expect answer.refusal.contains("already passed") and answer.nearby.is_empty()
  })
}
