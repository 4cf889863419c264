import calls { ExportCall }
import extra/data_table { Query }
import server/scenarios { TestClient, wait }
import ../share/airport_time { greek, wall }
import ./airport {
  Airport, book, cancel, held, long_stay_airport, offered, open_airport, request, seen, wait_until,
}
import ./apron { light_jet }
import ./changes { change }
import ./entries { ListedEntry, Shelf }
import ./main { play }
import ./stands
import ./agencies

pub fn joining(person: TestClient, wanted: Request, waits_at: Str = "") -> ExportCall<Text> {
  Server.waiting.for_request(wanted, person.send(Server.agencies.list())[0].id, waits_at)
}

pub fn join(person: TestClient, wanted: Request, waits_at: Str = "") -> Text {
  person.send(joining(person, wanted, waits_at))
}

pub fn waiting_for_times(id: Str, wanted: Request, waits_at: Str = "") -> ExportCall<Text> {
  Server.waiting.for_other_times(id, wanted.visit, waits_at)
}

pub fn entry_of(person: TestClient, id: Str) -> ListedEntry { person.send(Server.entries.one(id)) }

// The stops that the entry's booking has, if it has one.
pub fn got(person: TestClient, entry_id: Str) -> List<Text> {
  held(person, entry_of(person, entry_id).booking_id else return [])
}

pub fn booking_of(person: TestClient, entry_id: Str) -> Text {
  copy entry_of(person, entry_id).booking_id else panic("it hasn't been served")
}

pub fn withdrawing(person: TestClient, id: Str) -> ExportCall<()> {
  Server.waiting.withdraw(Seen.of(entry_of(person, id).terms))
}

// The registrations on a shelf, in order.
pub fn on_shelf(person: TestClient, shelf: Shelf) -> List<Text> {
  page = person.send(Server.entries.page(shelf, Query {}))
  expect page.total == page.rows.size
  page.rows.map(it => it.registration)
}

pub fn refusal(person: TestClient, call: ExportCall<Text>) -> Text {
  _ = person.send(call) catch e { return "{e.kind.name}: {e.message}" }
  "accepted"
}

test "an entry says what it's waiting for, and when it lapses" with scenarios {
  play(() => {
    ann = long_stay_airport().0.ann
    listed = entry_of(ann, join(ann, request(" sx-a", "03T10:00", "04T18:00")))
    expect (listed.registration, listed.agency, listed.person) == ("SX-A", "Meltemi", "ann")
    expect listed.terms.stay.end == greek("2027-03-04T18:00") and listed.terms.waits_at is none
    expect listed.lapses_at == greek("2027-03-03T08:00")
    expect listed.booking_id is none and listed.ending is none and not listed.is_passed_over

    second = join(ann, request("SX-B", "02T12:00", "04T18:00"), "Paros")
    expect entry_of(ann, second).terms.waits_at == "Paros"
    expect on_shelf(ann, :waiting) == ["SX-A", "SX-B"] and on_shelf(ann, :ended).is_empty()
  })
}

test "joining is refused for what could never be offered" with scenarios {
  play(() => {
    Airport { ann, bo, .. } = long_stay_airport().0
    huge = request("SX-A", "03T10:00", "03T14:00", Dimensions { wingspan: 31.0, length: 31.0 })
    expect refusal(ann, joining(ann, huge))
      == "invalid: No stand here is large enough for this aircraft."
    expect refusal(ann, joining(ann, request("SX-A", "03T10:00", "03T10:30")))
      == "invalid: The shortest stop for this aircraft is 1 h."
    expect refusal(bo, joining(bo, request("sxlong", "03T10:00", "03T14:00")))
      == "invalid: This aircraft already has a booking for some of that time."
    expect refusal(ann, joining(ann, request("SX-A", "01T10:00", "03T14:00")))
      == "invalid: That arrival has already passed."
    var far = request("SX-A", "03T10:00", "03T14:00")
    (far.visit.arrival, far.visit.departure) = (wall("2028-03-03T10:00"), wall("2028-03-03T14:00"))
    expect refusal(ann, joining(ann, far)) == "invalid: The book is only open for a year ahead."
    expect on_shelf(ann, :waiting).is_empty() and on_shelf(bo, :waiting).is_empty()
  })
}

test "one can wait for a stand that's closed, but not for one that's out of use" with scenarios {
  play(() => {
    Airport { office, ann, .. } = open_airport()
    stand_id = office.send(Server.stands.list())[1].id
    (start, end) = (wall("2027-03-03T00:00"), wall("2027-03-04T00:00"))
    office.send(Server.stands.close(stand_id, start, end, "Painting"))
    call = joining(ann, request("SX-A", "03T10:00", "03T14:00"))
    expect refusal(ann, call) == "accepted"

    office.send(Server.stands.set_in_use(stand_id, false))
    expect refusal(ann, call).contains("No stand here is large enough")
  })
}

test "only its agency and a coordinator can see or withdraw an entry" with scenarios {
  play(() => {
    Airport { office, ann, bo } = long_stay_airport().0
    wanted = request("SX-A", "05T18:00", "05T22:00")
    before = bo.send(Server.offers.quote(wanted.visit))
    id = join(ann, wanted)
    expect bo.send(Server.offers.quote(wanted.visit)) == before
    expect offered(bo, request("SX-B", "05T20:00", "05T22:00")) == ["2: Fri 5 Mar, 20:00 – 22:00"]
    expect on_shelf(bo, :waiting).is_empty() and on_shelf(office, :waiting) == ["SX-A"]
    expect bo.send(Server.entries.one(id)) fails e and e.kind is :not_found
    expect bo.send(withdrawing(ann, id)) fails e and e.kind is :not_found
    expect bo.send(joining(ann, wanted)) fails e and e.kind is :not_found

    each(office, ann).send(withdrawing(ann, id))
    expect entry_of(ann, id).ending?.outcome == :withdrawn
    expect on_shelf(ann, :ended) == ["SX-A"] and on_shelf(bo, :ended).is_empty()
    expect ann.send(withdrawing(ann, id)) fails e and e.message.contains("already ended")
  })
}

test "two hours before its arrival, an entry lapses and joining is refused" with scenarios {
  play(() => {
    ann = long_stay_airport().0.ann
    wanted = request("SX-A", "03T10:00", "03T14:00")
    wait_until("03T07:59")
    id = join(ann, wanted)
    expect entry_of(ann, id).ending is none

    wait_until("03T08:00")
    expect entry_of(ann, id).ending?.outcome == :lapsed
    expect on_shelf(ann, :waiting).is_empty() and on_shelf(ann, :ended) == ["SX-A"]
    expect refusal(ann, joining(ann, wanted)).contains("too late to wait")
    expect ann.send(withdrawing(ann, id)) fails e and e.message.contains("Lapsed")
  })
}

test "a booking has one entry at most, for its own size" with scenarios {
  play(() => {
    airport = open_airport()
    (ann, (id, _)) = (copy airport.ann, airport.book_pair())
    (full_stay, later) =
      (Server.waiting.for_full_stay(seen(ann, id)), request("SX-ANN", "03T10:00", "03T14:00"))
    expect refusal(airport.bo, each(full_stay, waiting_for_times(id, later)))
      == "not_found: There's no such booking."
    expect refusal(ann, waiting_for_times(id, request("SX-ANN", "03T10:00", "03T14:00", light_jet)))
      .contains("the size that it has")
    expect refusal(ann, waiting_for_times(id, request("SX-ANN", "02T10:00", "04T18:00")))
      .contains("already has those times")

    first = ann.send(full_stay)
    expect refusal(ann, each(full_stay, waiting_for_times(id, later))).contains("already on the")
    ann.send(withdrawing(ann, first))
    expect refusal(ann, waiting_for_times(id, later)) == "accepted"
  })
}

test "a booking can't wait over its aircraft's other visit, or once it's changed or canceled"
    with scenarios {
  play(() => {
    airport = open_airport()
    (ann, (id, _)) = (copy airport.ann, airport.book_pair())
    friday = book(ann, request("SX-ANN", "05T10:00", "05T12:00"))
    expect refusal(ann, waiting_for_times(id, request("SX-ANN", "02T10:00", "05T11:00")))
      .contains("already has a booking")
    expect refusal(ann, Server.waiting.for_full_stay(seen(ann, friday))).contains("already a full")

    stale = Server.waiting.for_full_stay(seen(ann, id))
    change(ann, id, request("SX-ANN", "02T10:00", "04T19:00"))
    expect ann.send(stale) fails e and e.code == "changed_elsewhere"
    cancel(ann, id)
    expect refusal(ann, waiting_for_times(id, request("SX-ANN", "03T10:00", "03T14:00")))
      .contains("has been canceled")
  })
}

test "an entry lapses two hours before its booking's arrival, if that's earlier" with scenarios {
  play(() => {
    airport = open_airport()
    (ann, (id, _)) = (copy airport.ann, airport.book_pair())
    call = waiting_for_times(id, request("SX-ANN", "03T10:00", "03T14:00"))
    entry_id = ann.send(call)
    expect entry_of(ann, entry_id).lapses_at == greek("2027-03-02T08:00")

    wait_until("02T08:00")
    expect refusal(ann, call).contains("the arrival is Tue 2 Mar, 10:00")

    // A later arrival doesn't bring it back, or change how it ended.
    change(ann, id, request("SX-ANN", "04T10:00", "04T18:00"))
    expect entry_of(ann, entry_id).ending?.outcome == :lapsed
  })
}
