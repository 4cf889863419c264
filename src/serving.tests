import calls { Edit }
import server/scenarios { TestClient, kill, start }
import ../share/airport_time { wall }
import ../share/stand { StandDetails }
import ./agencies { agent }
import ./airport { Airport, book, cancel, held, offered, open_airport, request, seen }
import ./apron { heavy_jet, light_jet }
import ./bookings
import ./changes { change }
import ./main { play }
import ./parking
import ./stands
import ./waiting { busy_airport, entry_of, join, joining, on_shelf, wait_until }

// The stops that the entry's booking has, if it has one.
pub fn got(person: TestClient, entry_id: Str) -> List<Text> {
  held(person, entry_of(person, entry_id).booking_id else return [])
}

pub fn booking_of(person: TestClient, entry_id: Str) -> Text {
  copy entry_of(person, entry_id).booking_id else panic("it hasn't been served")
}

test "case 1: a cancellation serves an entry from before a restart" with scenarios {
  play(() => {
    (Airport { ann, bo, .. }, long) = busy_airport()
    id = join(ann, request("SX-A", "03T10:00", "04T18:00"))
    kill()
    start([])
    cancel(bo, long)
    expect offered(bo, request("SX-B", "03T12:00", "03T14:00")).is_empty()
    expect got(ann, id) == ["2: Wed 3 Mar, 10:00 – Thu 4 Mar, 18:00"]
    expect entry_of(ann, id).ending?.outcome == :served

    history = ann.send(Server.bookings.one(booking_of(ann, id))).history
    expect history.map(it => "{it.person} {it.step.name}") == ["ann served"]
  })
}

test "case 1: a new stand serves an entry" with scenarios {
  play(() => {
    Airport { office, ann, .. } = busy_airport().0
    id = join(ann, request("SX-A", "03T10:00", "04T18:00"))
    third = StandDetails { name: "3", largest: heavy_jet, shortest_stop: 60 }
    _ = office.send(Server.stands.add(third))
    expect got(ann, id) == ["3: Wed 3 Mar, 10:00 – Thu 4 Mar, 18:00"]
  })
}

type Opener = enlarge | shorten_stop | reopen | put_in_use | move

test "a coordinator's move, or any change to a stand that opens room, serves the list"
    with scenarios {
  play(() => {
    Airport { office, ann, bo } = busy_airport().0
    opener = each(Opener.all)
    usual = StandDetails { name: "3", largest: heavy_jet, shortest_stop: 60 }
    first = match opener {
      :enlarge => StandDetails { ..usual, largest: light_jet }
      :shorten_stop => StandDetails { ..usual, shortest_stop: 180 }
      else => usual
    }

    stand_id = office.send(Server.stands.add(first))
    if opener is :reopen {
      (from, to) = (wall("2027-03-03T00:00"), wall("2027-03-04T00:00"))
      office.send(Server.stands.close(stand_id, from, to, "Painting"))
    }

    if opener is :put_in_use { office.send(Server.stands.set_in_use(stand_id, false)) }
    small = book(bo, request("SX-B", "03T09:00", "03T13:00", light_jet))
    small_stand = copy seen(bo, small).value.plan.first().stand_id
    if opener is :move {
      office.send(Server.parking.move(seen(bo, small), :whole_stay, stand_id))
    }

    id = join(ann, request("SX-A", "03T10:00", "03T12:00"))
    expect got(ann, id).is_empty()

    match opener {
      :enlarge | :shorten_stop =>
        _ = office.send(Server.stands.update(stand_id, Edit.of(first, usual)))
      :reopen => {
        closure_id = office.send(Server.stands.one(stand_id)).closures[0].id
        office.send(Server.stands.reopen(stand_id, closure_id))
      }
      :put_in_use => office.send(Server.stands.set_in_use(stand_id, true))
      :move => office.send(Server.parking.move(seen(bo, small), :whole_stay, small_stand))
    }

    expect got(ann, id) == ["3: Wed 3 Mar, 10:00 – 12:00"]
  })
}

test "case 2: the oldest that can be served goes first, and the others keep their places"
    with scenarios {
  play(() => {
    (Airport { office, ann, bo }, long) = busy_airport()
    (cy, di) = (agent("cy", "Boreas"), agent("di", "Notos"))
    _ = join(ann, request("SX-A", "02T10:00", "03T18:00"))
    cys = join(cy, request("SX-B", "04T10:00", "04T14:00"))
    dis = join(di, request("SX-C", "04T12:00", "04T16:00"))
    change(bo, long, request("SX-LONG", "02T08:00", "03T20:00"))
    expect got(cy, cys) == ["2: Thu 4 Mar, 10:00 – 14:00"]
    expect on_shelf(office, :waiting) == ["SX-A", "SX-C"]

    cancel(cy, booking_of(cy, cys))
    expect got(di, dis) == ["2: Thu 4 Mar, 12:00 – 16:00"]
    expect on_shelf(office, :waiting) == ["SX-A"]
  })
}

test "case 4: an entry that's given a pair goes on waiting in the same place" with scenarios {
  play(() => {
    (Airport { office, ann, bo }, long) = busy_airport()
    (cy, waits_at) = (agent("cy", "Boreas"), each("Athens", "", " "))
    id = join(ann, request("SX-A", "03T10:00", "05T18:00"), waits_at)
    _ = join(cy, request("SX-B", "04T09:00", "04T13:00"))
    change(bo, long, request("SX-LONG", "04T10:00", "04T12:00"))
    if waits_at.is_blank() {
      expect got(ann, id).is_empty()
    } else {
      expect got(ann, id) == ["2: Wed 3 Mar, 10:00 – 11:00", "2: Fri 5 Mar, 17:00 – 18:00"]
      expect ann.send(Server.changes.current(booking_of(ann, id))).flight.waits_at == "Athens"
    }

    expect on_shelf(office, :waiting) == ["SX-A", "SX-B"]

    cancel(bo, long)
    expect got(ann, id) == ["2: Wed 3 Mar, 10:00 – Fri 5 Mar, 18:00"]
    expect on_shelf(office, :waiting) == ["SX-B"]
  })
}

test "case 6: room that opens at 07:59 is served, and at 08:00 it's anyone's" with scenarios {
  play(() => {
    (Airport { ann, bo, .. }, long) = busy_airport()
    (wanted, is_in_time) = (request("SX-A", "03T10:00", "03T14:00"), each(true, false))
    id = join(ann, wanted)
    wait_until(if is_in_time { "03T07:59" } else { "03T08:00" })
    change(bo, long, request("SX-LONG", "02T08:00", "03T09:00"))
    hours: List<Text> = ["2: Wed 3 Mar, 10:00 – 14:00"]
    if is_in_time {
      expect got(ann, id) == hours and offered(bo, wanted).is_empty()
    } else {
      expect got(ann, id).is_empty() and offered(bo, wanted) == hours
      expect entry_of(ann, id).ending?.outcome == :lapsed
    }
  })
}

test "case 7: an entry is passed over while it overlaps its aircraft's other visit" with scenarios {
  play(() => {
    (Airport { ann, bo, .. }, long) = busy_airport()
    id = join(ann, request("SX-A", "05T18:00", "05T22:00"))
    other = book(ann, request("SX-A", "05T20:00", "05T23:00"))
    cancel(bo, long)
    expect entry_of(ann, id).is_passed_over and got(ann, id).is_empty()

    cancel(ann, other)
    expect got(ann, id) == ["2: Fri 5 Mar, 18:00 – 22:00"]
  })
}

test "an entry with room is passed over too, until the other visit gets a new registration"
    with scenarios {
  play(() => {
    (Airport { ann, bo, .. }, long) = busy_airport()
    id = join(ann, request("SX-A", "03T10:00", "03T14:00"))
    other = book(ann, request("SXA", "03T13:00", "03T15:00", light_jet))
    cancel(bo, long)
    expect entry_of(ann, id).is_passed_over and got(ann, id).is_empty()

    change(ann, other, request("SX-B", "03T13:00", "03T15:00", light_jet))
    expect got(ann, id) == ["2: Wed 3 Mar, 10:00 – 14:00"]
  })
}

test "case 8: an entry whose room has just opened is booked at once" with scenarios {
  play(() => {
    (Airport { ann, bo, .. }, long) = busy_airport()
    call = joining(ann, request("SX-A", "03T10:00", "03T14:00"))
    cancel(bo, long)
    expect got(ann, ann.send(call)) == ["2: Wed 3 Mar, 10:00 – 14:00"]
  })
}
