import calls { Edit }
import sim
import tasks
import server/scenarios { kill, start }
import ../share/airport_time { greek, wall }
import ../share/flight { Flight }
import ../share/plan { Plan, Stop }
import ../share/stand { StandDetails }
import ./agencies { agent }
import ./airport {
  Airport, add_stand, anns_full_stay, anns_stops, book, cancel, held, long_stay_airport, offered,
  open_airport, request, seen, wait_until,
}
import ./apron { heavy_jet, light_jet }
import ./bookings
import ./changes { change }
import ./entry { Outcome }
import ./main { play }
import ./parking
import ./stands
import ./waiting {
  booking_of, entry_of, got, join, joining, on_shelf, waiting_for_times, withdrawing,
}
import ./listing

test "a cancellation serves an entry from before a restart" with scenarios {
  play(() => {
    (Airport { ann, bo, .. }, long) = long_stay_airport()
    id = join(ann, request("SX-A", "03T10:00", "04T18:00"))
    kill()
    start([])
    cancel(bo, long)
    expect offered(bo, request("SX-B", "03T12:00", "03T14:00")).is_empty()
    expect got(ann, id) == ["2: Wed 3 Mar, 10:00 – Thu 4 Mar, 18:00"]
    expect entry_of(ann, id).ending?.outcome == :served

    history = ann.send(Server.bookings.one(booking_of(ann, id))).history
    expect history.map(it => "{it.person} {it.step.name}") == ["ann served"]
  })
}

test "a new stand serves an entry" with scenarios {
  play(() => {
    Airport { office, ann, .. } = long_stay_airport().0
    id = join(ann, request("SX-A", "03T10:00", "04T18:00"))
    _ = add_stand(office, "3")
    expect got(ann, id) == ["3: Wed 3 Mar, 10:00 – Thu 4 Mar, 18:00"]
  })
}

type Opener = enlarge | shorten_stop | reopen | put_in_use | move

test "a coordinator's move, or any change to a stand that opens room, serves the list"
    with scenarios {
  play(() => {
    Airport { office, ann, bo } = long_stay_airport().0
    opener = each(Opener.all)
    usual = StandDetails { name: "3", largest: heavy_jet, shortest_stop: 60 }
    first = match opener {
      :enlarge => StandDetails { ..usual, largest: light_jet }
      :shorten_stop => StandDetails { ..usual, shortest_stop: 180 }
      else => usual
    }

    stand_id = office.send(Server.stands.add(first))
    if opener is :reopen {
      (from, to) = (wall("2027-03-03T00:00"), wall("2027-03-04T00:00"))
      office.send(Server.stands.close(stand_id, from, to, "Painting"))
    }

    if opener is :put_in_use { office.send(Server.stands.set_in_use(stand_id, false)) }
    small = book(bo, request("SX-B", "03T09:00", "03T13:00", light_jet))
    small_stand = copy seen(bo, small).value.plan.first().stand_id
    if opener is :move {
      office.send(Server.parking.move(seen(bo, small), :whole_stay, stand_id))
    }

    id = join(ann, request("SX-A", "03T10:00", "03T12:00"))
    expect got(ann, id).is_empty()

    match opener {
      :enlarge | :shorten_stop =>
        _ = office.send(Server.stands.update(stand_id, Edit.of(first, usual)))
      :reopen => {
        closure_id = office.send(Server.stands.one(stand_id)).closures[0].id
        office.send(Server.stands.reopen(stand_id, closure_id))
      }
      :put_in_use => office.send(Server.stands.set_in_use(stand_id, true))
      :move => office.send(Server.parking.move(seen(bo, small), :whole_stay, small_stand))
    }

    expect got(ann, id) == ["3: Wed 3 Mar, 10:00 – 12:00"]
  })
}

test "the oldest that can be served goes first, and the others keep their places" with scenarios {
  play(() => {
    (Airport { office, ann, bo }, long) = long_stay_airport()
    (cy, di) = (agent("cy", "Boreas"), agent("di", "Notos"))
    _ = join(ann, request("SX-A", "02T10:00", "03T18:00"))
    cys = join(cy, request("SX-B", "04T10:00", "04T14:00"))
    dis = join(di, request("SX-C", "04T12:00", "04T16:00"))
    change(bo, long, request("SX-LONG", "02T08:00", "03T20:00"))
    expect got(cy, cys) == ["2: Thu 4 Mar, 10:00 – 14:00"]
    expect on_shelf(office, :waiting) == ["SX-A", "SX-C"]

    cancel(cy, booking_of(cy, cys))
    expect got(di, dis) == ["2: Thu 4 Mar, 12:00 – 16:00"]
    expect on_shelf(office, :waiting) == ["SX-A"]
  })
}

test "a pair gets its full stay only if it's waiting for that" with scenarios {
  play(() => {
    airport = open_airport()
    (ann, (id, in_the_way)) = (copy airport.ann, airport.book_pair())
    (joins, withdraws) = each((true, false), (true, true), (false, false))
    if joins {
      entry_id = ann.send(Server.waiting.for_full_stay(seen(ann, id)))
      if withdraws { ann.send(withdrawing(ann, entry_id)) }
    }

    expect held(ann, id) == anns_stops
    cancel(airport.bo, in_the_way)
    if not joins or withdraws {
      expect held(ann, id) == anns_stops
      ann.send(Server.parking.convert(seen(ann, id)))
    }

    expect held(ann, id) == anns_full_stay and on_shelf(ann, :waiting).is_empty()
  })
}

test "an entry that's given a pair goes on waiting in the same place" with scenarios {
  play(() => {
    (Airport { office, ann, bo }, long) = long_stay_airport()
    (cy, waits_at) = (agent("cy", "Boreas"), each("Athens", "", " "))
    id = join(ann, request("SX-A", "03T10:00", "05T18:00"), waits_at)
    _ = join(cy, request("SX-B", "04T09:00", "04T13:00"))
    change(bo, long, request("SX-LONG", "04T10:00", "04T12:00"))
    if waits_at.is_blank() {
      expect got(ann, id).is_empty()
    } else {
      expect got(ann, id) == ["2: Wed 3 Mar, 10:00 – 11:00", "2: Fri 5 Mar, 17:00 – 18:00"]
      expect ann.send(Server.changes.current(booking_of(ann, id))).flight.waits_at == "Athens"
    }

    expect on_shelf(office, :waiting) == ["SX-A", "SX-B"]

    cancel(bo, long)
    expect got(ann, id) == ["2: Wed 3 Mar, 10:00 – Fri 5 Mar, 18:00"]
    expect on_shelf(office, :waiting) == ["SX-B"]
  })
}

test "the room that a served booking gives up goes to an older entry" with scenarios {
  play(() => {
    Airport { ann, bo, .. } = open_airport()
    (cy, changes_first) = (agent("cy", "Boreas"), each(false, true))
    other = book(bo, request("SX-BO", "02T10:00", "02T14:00"))
    id = book(ann, request("SX-A", "02T14:00", "02T18:00"))
    cys = join(cy, request("SX-B", "02T15:00", "02T17:00"))
    anns = ann.send(waiting_for_times(id, request("SX-A", "02T10:00", "02T14:00")))
    expect held(ann, id) == ["2: Tue 2 Mar, 14:00 – 18:00"]

    if changes_first { change(ann, id, request("SX-A", "02T14:00", "02T19:00")) }
    cancel(bo, other)
    if changes_first {
      expect entry_of(ann, anns).ending?.outcome == :changed
      expect held(ann, id) == ["2: Tue 2 Mar, 14:00 – 19:00"] and got(cy, cys).is_empty()
    } else {
      expect held(ann, id) == ["2: Tue 2 Mar, 10:00 – 14:00"]
      expect got(cy, cys) == ["2: Tue 2 Mar, 15:00 – 17:00"]
    }
  })
}

test "room that opens at 07:59 is served, and at 08:00 it's anyone's" with scenarios {
  play(() => {
    (Airport { ann, bo, .. }, long) = long_stay_airport()
    (wanted, is_in_time) = (request("SX-A", "03T10:00", "03T14:00"), each(true, false))
    id = join(ann, wanted)
    wait_until(if is_in_time { "03T07:59" } else { "03T08:00" })
    change(bo, long, request("SX-LONG", "02T08:00", "03T09:00"))
    hours: List<Text> = ["2: Wed 3 Mar, 10:00 – 14:00"]
    if is_in_time {
      expect got(ann, id) == hours and offered(bo, wanted).is_empty()
    } else {
      expect got(ann, id).is_empty() and offered(bo, wanted) == hours
      expect entry_of(ann, id).ending?.outcome == :lapsed
    }
  })
}

test "an entry is passed over while it overlaps its aircraft's other visit" with scenarios {
  play(() => {
    (Airport { ann, bo, .. }, long) = long_stay_airport()
    id = join(ann, request("SX-A", "05T18:00", "05T22:00"))
    other = book(ann, request("SX-A", "05T20:00", "05T23:00"))
    cancel(bo, long)
    expect entry_of(ann, id).is_passed_over and got(ann, id).is_empty()

    cancel(ann, other)
    expect got(ann, id) == ["2: Fri 5 Mar, 18:00 – 22:00"]
  })
}

test "an entry with room is passed over too, until the other visit gets a new registration"
    with scenarios {
  play(() => {
    (Airport { ann, bo, .. }, long) = long_stay_airport()
    id = join(ann, request("SX-A", "03T10:00", "03T14:00"))
    other = book(ann, request("SXA", "03T13:00", "03T15:00", light_jet))
    cancel(bo, long)
    expect entry_of(ann, id).is_passed_over and got(ann, id).is_empty()

    change(ann, other, request("SX-B", "03T13:00", "03T15:00", light_jet))
    expect got(ann, id) == ["2: Wed 3 Mar, 10:00 – 14:00"]
  })
}

test "an entry whose room has just opened is booked at once" with scenarios {
  play(() => {
    (Airport { ann, bo, .. }, long) = long_stay_airport()
    call = joining(ann, request("SX-A", "03T10:00", "03T14:00"))
    cancel(bo, long)
    expect got(ann, ann.send(call)) == ["2: Wed 3 Mar, 10:00 – 14:00"]
  })
}

test "a served booking keeps its latest details, but a new pair waits where the entry said"
    with scenarios {
  play(() => {
    (Airport { ann, bo, .. }, long) = long_stay_airport()
    id = book(ann, request("SX-A", "02T06:00", "02T08:00"))
    wanted = request("SX-A", "03T10:00", "05T18:00")
    entry_id = ann.send(waiting_for_times(id, wanted, "Paros"))
    stale = withdrawing(ann, entry_id)
    var renamed = request("SX-NEW", "02T06:00", "02T08:00")
    renamed.flight.note = "Two dogs"
    change(ann, id, renamed)
    expect entry_of(ann, entry_id).registration == "SX-NEW"

    change(bo, long, request("SX-LONG", "04T10:00", "04T12:00"))
    expect held(ann, id) == ["2: Wed 3 Mar, 10:00 – 11:00", "2: Fri 5 Mar, 17:00 – 18:00"]
    expect ann.send(Server.changes.current(id)).flight
      == Flight { ..renamed.flight, waits_at: "Paros" }
    expect entry_of(ann, entry_id).lapses_at == greek("2027-03-03T08:00")
    expect ann.send(stale) fails e and e.code == "changed_elsewhere"

    var elsewhere = copy wanted
    elsewhere.flight = Flight { ..renamed.flight, waits_at: "Kos" }
    change(ann, id, elsewhere)
    cancel(bo, long)
    expect held(ann, id) == ["2: Wed 3 Mar, 10:00 – Fri 5 Mar, 18:00"]
    expect ann.send(Server.changes.current(id)) == elsewhere
  })
}

type Deed = cancel | resize | move | convert

test "canceling or a new size ends an entry, and a move or a conversion doesn't" with scenarios {
  play(() => {
    airport = open_airport()
    (ann, (id, in_the_way)) = (copy airport.ann, airport.book_pair())
    third_id = add_stand(airport.office, "3")
    for name in ["SX-ONE", "SX-TWO"] { _ = book(airport.bo, request(name, "05T10:00", "05T12:00")) }
    entry_id = ann.send(waiting_for_times(id, request("SX-ANN", "05T10:00", "05T12:00")))
    cancel(airport.bo, in_the_way)
    deed = each(Deed.all)
    match deed {
      :cancel => cancel(airport.office, id)
      :resize => change(ann, id, request("SX-ANN", "02T10:00", "04T18:00", light_jet))
      :move => airport.office.send(Server.parking.move(seen(ann, id), :pick_up, third_id))
      :convert => ann.send(Server.parking.convert(seen(ann, id)))
    }

    expect entry_of(ann, entry_id).ending?.outcome == match deed {
      :cancel => some(Outcome.canceled)
      :resize => some(Outcome.changed)
      else => none
    }
  })
}

// Ann's old hours go to Bo, whose old hours were all that kept her from a full stay.
test "a change gets the pair that it was offered, though serving then opens its full stay"
    with scenarios {
  play(() => {
    Airport { ann, bo, .. } = open_airport()
    id = book(ann, request("SX-ANN", "05T10:00", "05T12:00"))
    bos = book(bo, request("SX-BO", "03T10:00", "03T12:00"))
    _ = bo.send(waiting_for_times(bos, request("SX-BO", "05T10:00", "05T12:00")))
    change(ann, id, request("SX-ANN", "02T10:00", "04T18:00"))
    expect held(ann, id) == anns_stops and held(bo, bos) == ["2: Fri 5 Mar, 10:00 – 12:00"]
    expect ann.send(Server.bookings.one(id)).opening is not none
  })
}

test "nobody who races a cancellation gets the room ahead of an entry" (_seed: sim.Seed)
    with scenarios {
  play(() => {
    (Airport { office, ann, bo }, long) = long_stay_airport()
    (cy, wanted) = (agent("cy", "Boreas"), request("SX-C", "03T10:00", "03T14:00"))
    id = join(ann, request("SX-A", "03T10:00", "03T14:00"))
    stay = entry_of(ann, id).terms.stay
    room = Plan.full_stay(Stop { ..seen(bo, long).value.plan.first(), period: stay })
    (canceling, withdrawal, queuing) =
      (Server.parking.cancel(seen(bo, long), ""), withdrawing(ann, id), joining(cy, wanted))
    grabbing = Server.parking.book(room, wanted, bo.send(Server.agencies.list())[0].id)
    replies = simulate(only: [], () => {
      tasks.map_index(4, i => match i {
        0 => bo.post_call(canceling)
        1 => ann.post_call(withdrawal)
        2 => cy.post_call(queuing)
        else => bo.post_call(grabbing)
      })
    })

    [true, is_withdrawn, true, is_grabbed] = replies.map(it => it.status() < 300) else never
    expect got(ann, id).is_empty() == is_withdrawn
    expect is_withdrawn or not is_grabbed
    expect on_shelf(cy, :waiting).is_empty() == (is_withdrawn and not is_grabbed)
    expect office.send(Server.listing.overview()).full_stays == 1
  })
}

test "a crash saves a cancellation and what it served together, or neither" with scenarios {
  play(() => {
    (Airport { ann, bo, .. }, long) = long_stay_airport()
    id = join(ann, request("SX-A", "03T10:00", "03T14:00"))
    (same_call, canceling) =
      (bo.with_header("idempotency-key", "k1"), Server.parking.cancel(seen(bo, long), ""))
    _ = simulate(() => same_call.post_call(canceling))
    expect got(ann, id).is_empty() != seen(bo, long).value.is_canceled
    same_call.send(canceling)
    expect ann.send(Server.bookings.one(booking_of(ann, id))).history.size == 1
  })
}
