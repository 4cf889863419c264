// The ticket's cases all close stand 2 from Wednesday 3 March at 08:00 until Thursday at 08:00.
import calls { Edit }
import server/scenarios { TestClient }
import ../share/airport_time { wall }
import ../share/sizes { Meters }
import ../share/stand { StandDetails }
import ./account { signed_in }
import ./agencies { agent }
import ./airport { book, cancel, held, request, seen, stops }
import ./main { play }
import ./parking
import ./stands
import ./waiting { wait_until }

pub const closes = wall("2027-03-03T08:00")
pub const reopens = wall("2027-03-04T08:00")

pub fn add_stand(office: TestClient, name: Str, side: Meters) {
  largest = Dimensions { wingspan: side, length: side }
  _ = office.send(Server.stands.add(StandDetails { name, largest, shortest_stop: 60 }))
}

// Returns the coordinator.
pub fn three_stands() -> TestClient {
  office = signed_in("admin")
  add_stand(office, "1", 16.0)
  add_stand(office, "2", 30.0)
  add_stand(office, "3", 36.0)
  office
}

pub fn stand_id(office: TestClient, name: Str) -> Text {
  office.send(Server.stands.list()).first_where(it => it.details.name == name)?.id else never
}

// An agent called "a", of "Agency A", books SX-A. Returns the booking's id.
pub fn visit(letter: Str, arrival: Str, departure: Str) -> Text {
  person = agent(letter.lower_ascii(), "Agency {letter}")
  book(person, request("SX-{letter}", arrival, departure))
}

pub fn move_to(office: TestClient, id: Str, name: Str) {
  office.send(Server.parking.move(seen(office, id), :whole_stay, stand_id(office, name)))
}

pub fn visit_on_3(office: TestClient, letter: Str, arrival: Str, departure: Str) -> Text {
  id = visit(letter, arrival, departure)
  move_to(office, id, "3")
  id
}

pub fn preview(office: TestClient) -> List<Effect> {
  office.send(Server.stands.preview_closure(stand_id(office, "2"), closes, reopens))
}

// Such as "SX-A to 3", with a stand for each stop.
pub fn fates(office: TestClient) -> List<Text> {
  preview(office).map(effect => match effect.fate {
    :moved(plan) =>
      "{effect.registration} to {stops(office, plan).map(it => Text(it.cut(':').0)).join(" and ")}"
    :canceled(_) => "{effect.registration} canceled"
  })
}

// Each of these books a case's flights, and returns the id of SX-A's booking.

pub fn case_1() -> Text {
  _ = visit("B", "04T08:00", "04T10:00")
  visit("A", "02T10:00", "03T12:00")
}

pub fn case_2() -> Text {
  id = visit("A", "03T10:00", "03T14:00")
  _ = (visit("B", "03T16:00", "03T18:00"), visit("C", "03T13:00", "03T15:00"))
  id
}

pub fn case_3() -> Text {
  _ = (visit("B", "02T14:00", "02T16:00"), visit("C", "02T14:00", "02T16:00"))
  visit("A", "02T10:00", "03T18:00")
}

pub fn case_4(office: TestClient) -> Text {
  _ = (visit("B", "03T16:00", "03T19:00"), visit_on_3(office, "C", "03T08:00", "03T12:00"))
  visit("A", "03T09:00", "03T18:00")
}

pub fn raise_shortest_stop(office: TestClient, name: Str) {
  id = stand_id(office, name)
  details = office.send(Server.stands.one(id)).details
  longer = Edit.of(details, StandDetails { ..details, shortest_stop: 90 })
  _ = office.send(Server.stands.update(id, longer))
}

test "case 1: only the booking that's in the way is shown, and showing it saves nothing"
    with scenarios {
  play(() => {
    office = three_stands()
    id = case_1()
    [effect] = preview(office) else never
    expect (effect.id, effect.registration, effect.agency) == (id, "SX-A", "Agency A")
    expect stops(office, effect.plan) == ["2: Tue 2 Mar, 10:00 – Wed 3 Mar, 12:00"]
    expect fates(office) == ["SX-A to 3"]
    expect held(office, id) == ["2: Tue 2 Mar, 10:00 – Wed 3 Mar, 12:00"]

    add_stand(office, "4", 32.0)
    expect fates(office) == ["SX-A to 4"]
  })
}

test "case 2: a booking that can't move would be canceled" with scenarios {
  play(() => {
    office = three_stands()
    _ = case_2()
    expect fates(office) == ["SX-A canceled", "SX-B to 3"]
  })
}

test "case 3: only the stop that's in the way would move, to a stand that allows it"
    with scenarios {
  play(() => {
    office = three_stands()
    _ = case_3()
    expect fates(office) == ["SX-A to 2 and 3"]
    raise_shortest_stop(office, "3")
    expect fates(office) == ["SX-A canceled"]
  })
}

test "case 4: room that one booking gives up can go to a later one" with scenarios {
  play(() => {
    office = three_stands()
    id = case_4(office)
    expect held(office, id) == ["2: Wed 3 Mar, 09:00 – 10:00", "3: Wed 3 Mar, 17:00 – 18:00"]
    expect fates(office) == ["SX-A canceled", "SX-B to 3"]
  })
}

test "a pair goes by its first stop in the way, so its room is too late for an earlier booking"
    with scenarios {
  play(() => {
    office = three_stands()
    _ = (visit("B", "03T08:00", "03T12:00"), visit_on_3(office, "C", "03T16:00", "03T19:00"))
    id = visit("A", "03T07:30", "03T18:00")
    expect held(office, id) == ["3: Wed 3 Mar, 07:30 – 08:30", "2: Wed 3 Mar, 17:00 – 18:00"]
    expect fates(office) == ["SX-B canceled", "SX-A canceled"]
  })
}

test "a pair with both stops in the way is shown once, and moves only if both can" with scenarios {
  play(() => {
    office = three_stands()
    _ = (visit("B", "03T12:00", "03T14:00"), visit("C", "03T12:00", "03T14:00"))
    _ = visit("A", "03T09:00", "03T18:00")
    expect fates(office) == ["SX-A to 3 and 3", "SX-B canceled"]
    _ = visit("D", "03T17:00", "03T19:00")
    expect fates(office) == ["SX-A canceled", "SX-B canceled"]
  })
}

test "a stop that's over or canceled isn't in the way, and a parked aircraft needs all of its time"
    with scenarios {
  play(() => {
    office = three_stands()
    _ = (visit("A", "03T08:00", "03T09:00"), visit("B", "03T09:00", "03T14:00"))
    _ = visit("C", "03T09:00", "03T10:00")
    cancel(office, visit("D", "03T16:00", "03T18:00"))
    expect fates(office) == ["SX-A to 3", "SX-B canceled"]

    // Stand 3 has been free since 10:00.
    wait_until("03T11:00")
    expect preview(office).map(it => it.fate) == [Fate.canceled(stand_id(office, "2"))]
  })
}
