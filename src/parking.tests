import sim
import tasks
import server/scenarios { anonymous, kill, start, wait }
import ./account { joined }
import ./agencies { agent }
import ./airport {
  Airport, accepting, add_stand, anns_full_stay, anns_stops, book, cancel, edit_stand, held,
  offered, open_airport, request, seen,
}
import ./apron { light_jet }
import ./changes { change }
import ./main { play }
import ./stands
import ./listing
import ./waiting

test "an agent who was shown a full stay is never given short stops instead" with scenarios {
  play(() => {
    Airport { ann, bo, .. } = open_airport()
    late = accepting(ann, request("SX-ANN", "02T10:00", "04T18:00"))
    _ = book(bo, request("SX-BO", "03T10:00", "03T12:00"))
    expect ann.send(late) fails e and e.message.contains("Someone has just taken that full stay")
  })
}

test "a pair isn't booked once its stops have grown, or once a full stay has opened"
    with scenarios {
  play(() => {
    Airport { office, ann, bo } = open_airport()
    in_the_way = book(bo, request("SX-BO", "03T10:00", "03T12:00"))
    wanted = request("SX-ANN", "02T10:00", "04T18:00")
    expect offered(ann, wanted) == anns_stops
    shorter = accepting(ann, wanted)
    edit_stand(office, "2", it => it.shortest_stop = 90)
    expect ann.send(shorter) fails e
      and e.message
        == "The offer has just changed, so nothing was saved. Please check its times again."

    expect offered(ann, wanted) == ["2: Tue 2 Mar, 10:00 – 11:30", "2: Thu 4 Mar, 16:30 – 18:00"]
    longer = accepting(ann, wanted)
    cancel(bo, in_the_way)
    expect ann.send(longer) fails e
      and e.message
        == "A full stay has just opened, so nothing was saved. You can take that instead."
    overview = ann.send(Server.listing.overview())
    expect (overview.full_stays, overview.pairs) == (0, 0)
  })
}

test "another stand will do, if it's free at the times that were offered" with scenarios {
  play(() => {
    Airport { ann, bo, .. } = open_airport()
    late = accepting(ann, request("SX-ANN", "02T10:00", "02T18:00", size: light_jet))
    _ = book(bo, request("SX-BO", "02T10:00", "02T18:00", size: light_jet))
    _ = ann.send(late)
    expect offered(bo, request("SX-BO2", "02T10:00", "02T18:00", size: light_jet)).is_empty()
  })
}

test "if either short stop has gone, the other isn't reserved" with scenarios {
  play(() => {
    Airport { ann, bo, .. } = open_airport()
    _ = book(bo, request("SX-BO", "03T10:00", "03T12:00"))
    late = accepting(ann, request("SX-ANN", "02T10:00", "04T18:00"))
    (drop_off, pick_up) =
      (request("SX-B1", "02T10:00", "02T11:00"), request("SX-B2", "04T17:00", "04T18:00"))
    (taken, other) = each((drop_off, pick_up), (pick_up, drop_off))
    _ = book(bo, taken)
    expect ann.send(late) fails e and e.message.contains("No stand is free at the")
    expect offered(bo, other).size == 1
  })
}

// A scene tries few orders by itself, so each race takes a seed, and each seed tries others.
test "five requests race for two stands, and exactly two get one" (_seed: sim.Seed) with scenarios {
  play(() => {
    Airport { ann, bo, .. } = open_airport()
    agents = [copy ann, copy bo, copy ann, copy bo, copy ann]
    calls_made = List.filled_by(
      5,
      i => accepting(agents[i], request("SX-{i}", "02T10:00", "03T10:00", size: light_jet)),
    )
    replies = simulate(only: [], () => tasks.map_index(5, i => agents[i].post_call(calls_made[i])))
    expect replies.count(reply => reply.status() == 200) == 2
  })
}

test "a booking outlasts a restart, and isn't made twice if it's sent again" with scenarios {
  play(() => {
    Airport { ann, bo, .. } = open_airport()
    booking = accepting(ann, request("SX-ANN", "02T10:00", "02T18:00", size: light_jet))
    same_call = ann.with_header("idempotency-key", "k1")
    id = same_call.send(booking)
    kill()
    start([])
    expect same_call.send(booking) == id
    expect offered(bo, request("SX-BO", "02T10:00", "02T18:00", size: light_jet))
      == ["2: Tue 2 Mar, 10:00 – 18:00"]
  })
}

test "an offer can't be accepted once its arrival has passed" with scenarios {
  play(() => {
    ann = open_airport().ann
    late = accepting(ann, request("SX-ANN", "01T12:00", "02T18:00"))
    wait(1h)
    expect ann.send(late) fails e and e.message == "That arrival has already passed."
  })
}

test "nobody books for an agency that isn't theirs" with scenarios {
  play(() => {
    Airport { ann, bo, .. } = open_airport()
    anns = accepting(ann, request("SX-ANN", "02T10:00", "02T18:00"))
    expect bo.send(anns) fails e and e.kind is :not_found
    expect joined("mal").send(anns) fails e and e.kind is :forbidden
    expect anonymous().send(anns) fails e and e.kind is :signed_out
  })
}

test "an agency can't book one aircraft twice at once, however it's spelled" with scenarios {
  play(() => {
    Airport { ann, bo, .. } = open_airport()
    _ = book(ann, request("SX-ANN", "02T10:00", "02T18:00", size: light_jet))
    again = request(" sxann", "02T17:00", "02T20:00", size: light_jet)
    expect book(ann, again) fails e and e.message.contains("already has a booking")
    _ = book(bo, again)
    _ = book(ann, request("SX-ANN", "02T18:00", "02T20:00", size: light_jet))
  })
}

// ## Converting and canceling

test "a pair is converted once a full stay opens, and not before" with scenarios {
  play(() => {
    airport = open_airport()
    (ann, (id, in_the_way)) = (airport.ann, airport.book_pair())
    expect ann.send(Server.bookings.one(id)).opening is none
    expect ann.send(Server.parking.convert(seen(ann, id))) fails _
    expect held(ann, id) == anns_stops

    cancel(airport.bo, in_the_way)
    expect ann.send(Server.bookings.one(id)).opening is not none
    ann.send(Server.parking.convert(seen(ann, id)))
    expect held(ann, id) == anns_full_stay
    expect ann.send(Server.parking.convert(seen(ann, id))) fails e and e.message.contains("already")
  })
}

test "a full stay can't be converted, or wait for its full stay" with scenarios {
  play(() => {
    ann = open_airport().ann
    full_stay = seen(ann, book(ann, request("SX-ANN", "02T10:00", "02T18:00")))
    refusal = "This is already a full stay."
    expect ann.send(Server.parking.convert(full_stay)) fails e and e.message == refusal
    expect ann.send(Server.waiting.for_full_stay(full_stay)) fails e and e.message == refusal
  })
}

test "converting to another stand frees both short stops" with scenarios {
  play(() => {
    airport = open_airport()
    Airport { office, ann, bo } = airport
    (id, _) = airport.book_pair()
    _ = add_stand(office, "3")
    ann.send(Server.parking.convert(seen(ann, id)))
    expect held(ann, id) == ["3: Tue 2 Mar, 10:00 – Thu 4 Mar, 18:00"]
    expect offered(bo, request("SX-B", "02T10:00", "04T18:00")) == anns_stops
  })
}

test "whoever wins a race for the full stay, the pair never ends up with nothing" (_seed: sim.Seed)
    with scenarios {
  play(() => {
    airport = open_airport()
    Airport { ann, bo, .. } = airport
    (id, in_the_way) = airport.book_pair()
    cancel(bo, in_the_way)
    converting = Server.parking.convert(seen(ann, id))
    taking = accepting(bo, request("SX-BO", "03T08:00", "03T20:00"))
    replies = simulate(only: [], () => {
      tasks.map_index(2, i => if i == 0 { ann.post_call(converting) } else { bo.post_call(taking) })
    })

    is_ok = replies.map(reply => reply.status() < 300)
    expect is_ok[0] != is_ok[1]
    expect held(ann, id) == if is_ok[0] { anns_full_stay } else { anns_stops }
  })
}

test "a crash while converting leaves either both stops or the full stay" with scenarios {
  play(() => {
    airport = open_airport()
    (ann, (id, in_the_way)) = (airport.ann, airport.book_pair())
    cancel(airport.bo, in_the_way)
    (same_call, converting) =
      (ann.with_header("idempotency-key", "k1"), Server.parking.convert(seen(ann, id)))
    _ = simulate(() => same_call.post_call(converting))
    expect [anns_stops, anns_full_stay].has(held(ann, id))
    same_call.send(converting)
    expect held(ann, id) == anns_full_stay
    expect ann.send(Server.bookings.one(id)).history.map(it => it.step) == [:booked, :converted]
  })
}

test "an aircraft that has landed can stay on its own stand, until it has left" with scenarios {
  play(() => {
    airport = open_airport()
    Airport { office, ann, bo } = airport
    (id, in_the_way) = airport.book_pair()
    _ = add_stand(office, "3")
    wait(23h)
    expect ann.send(Server.bookings.one(id)).opening is none

    cancel(bo, in_the_way)
    if each(true, false) {
      ann.send(Server.parking.convert(seen(ann, id)))
      expect held(ann, id) == anns_full_stay
    } else {
      wait(1h)
      expect ann.send(Server.parking.convert(seen(ann, id))) fails e
        and e.message.contains("too late")
    }
  })
}

test "canceling frees both stops, and is final" with scenarios {
  play(() => {
    airport = open_airport()
    (ann, (id, in_the_way)) = (airport.ann, airport.book_pair())
    cancel(each(airport.ann, airport.office), id)
    expect offered(airport.bo, request("SX-B", "02T10:00", "04T18:00")) == anns_stops
    cancel(airport.bo, in_the_way)
    expect ann.send(Server.bookings.one(id)).opening is none
    expect ann.send(Server.parking.convert(seen(ann, id))) fails e
      and e.message.contains("canceled")
  })
}

test "a booking isn't canceled from a screen that's behind, or once it's over" with scenarios {
  play(() => {
    airport = open_airport()
    (ann, (id, in_the_way)) = (airport.ann, airport.book_pair())
    as_a_pair = seen(airport.office, id)
    cancel(airport.bo, in_the_way)
    ann.send(Server.parking.convert(seen(ann, id)))
    expect airport.office.send(Server.parking.cancel(as_a_pair, "")) fails e
      and e.code == "changed_elsewhere"
    wait(79h)
    expect cancel(ann, id) fails e and e.message == "This visit is over."
  })
}

// What a colleague can edit, and whether someone who decides on the booking has to have seen it.
table Edited   | matters: Bool {
  registration | true
  wingspan     | true
  length       | true
  arrival      | true
  departure    | true
  waits_at     | false
  note         | false
}

fn with_edit(take wanted: Request, edited: Edited) -> Request {
  match edited {
    :registration => wanted.flight.registration = "SX-NEW"
    :wingspan => wanted.visit.size.wingspan = 29.0
    :length => wanted.visit.size.length = 29.0
    :arrival => wanted.visit.arrival.time.hour = 9
    :departure => wanted.visit.departure.time.hour = 19
    :waits_at => wanted.flight.waits_at = "Rhodes"
    :note => wanted.flight.note = "Two dogs"
  }

  wanted
}

test "every decision is refused if the aircraft or its times have changed, and only then"
    with scenarios {
  play(() => {
    airport = open_airport()
    Airport { office, ann, .. } = airport
    id = airport.book_pair().0
    (before, edited) = (seen(office, id), each(Edited.all))
    change(ann, id, with_edit(ann.send(Server.changes.current(id)), edited))
    spare = add_stand(office, "3")
    decision = each(
      Server.parking.cancel(before, ""),
      Server.parking.convert(before),
      Server.parking.move(before, :pick_up, spare),
    )
    if edited.matters {
      expect office.send(decision) fails e and e.code == "changed_elsewhere"
    } else {
      office.send(decision)
    }
  })
}

test "another agency can't see, convert or cancel a booking, but a colleague can" with scenarios {
  play(() => {
    airport = open_airport()
    (bo, (id, in_the_way)) = (airport.bo, airport.book_pair())
    cancel(bo, in_the_way)
    anns = seen(airport.ann, id)
    expect bo.send(Server.bookings.one(id)) fails e and e.kind is :not_found
    expect bo.send(Server.parking.convert(anns)) fails e and e.kind is :not_found
    expect bo.send(Server.parking.cancel(anns, "")) fails e and e.kind is :not_found
    agent("cy", "Meltemi").send(Server.parking.convert(anns))
  })
}

test "only a coordinator moves a stop, and only to a stand that suits it" with scenarios {
  play(() => {
    airport = open_airport()
    Airport { office, ann, bo } = airport
    id = airport.book_pair().0
    small = office.send(Server.stands.list())[0].id
    large = add_stand(office, "3")
    expect ann.send(Server.parking.move(seen(ann, id), :pick_up, large)) fails e
      and e.kind is :forbidden
    for stand_id in [small, "missing"] {
      expect office.send(Server.parking.move(seen(ann, id), :pick_up, stand_id)) fails e
        and e.message.contains("can't take")
    }

    expect office.send(Server.parking.move(seen(ann, id), :whole_stay, large)) fails e
      and e.message.contains("no such stop")

    _ = book(bo, request("SX-B", "02T10:30", "02T12:00"))
    expect office.send(Server.parking.move(seen(ann, id), :drop_off, large)) fails e
      and e.message.contains("can't take")
    wait(24h)
    expect office.send(Server.parking.move(seen(ann, id), :drop_off, large)) fails e
      and e.message == "That stop is over."
    office.send(Server.parking.move(seen(ann, id), :pick_up, large))
    expect held(ann, id) == ["2: Tue 2 Mar, 10:00 – 11:00", "3: Thu 4 Mar, 17:00 – 18:00"]
  })
}

test "a stand that's shown as free from 12:00 isn't held for seconds longer" with scenarios {
  play(() => {
    Airport { ann, bo, .. } = open_airport()
    answer = bo.send(Server.offers.quote(request("SX-BO", "02T10:00", "02T12:00:30").visit))
    expect answer.offer is none and answer.refusal == "Give times in whole minutes."
    expect offered(ann, request("SX-ANN", "02T12:00", "02T14:00"))
      == ["2: Tue 2 Mar, 12:00 – 14:00"]
  })
}
