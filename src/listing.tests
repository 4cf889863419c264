import test_tabs { css }
import server/scenarios { becomes_true, wait }
import ./account { signed_in }
import ./airport { Airport, anns_full_stay, book, cancel, held, open_airport, request }
import ./apron { light_jet }
import ./main { play }
import ./people { id_of }

// Ann has a pair, an aircraft that lands at noon and another that's due this evening. Bo has one.
fn airport_with_mixed_bookings() -> Airport {
  airport = open_airport()
  _ = airport.book_pair()
  _ = book(airport.ann, request("SX-NOW", "01T12:00", "01T15:00", size: light_jet))
  _ = book(airport.ann, request("G-LATE", "01T23:00", "05T08:00", size: light_jet))
  cancel(airport.ann, book(airport.ann, request("SX-OFF", "01T18:00", "01T20:00")))
  wait(2h)
  airport
}

test "an agent's list and figures cover their own agency's current bookings"
    with scenarios, test_tabs {
  play(() => {
    tab = airport_with_mixed_bookings().ann.open_tab("/")
    expect tab.texts(css(".stats dd")) == ["1", "1", "2", "1"]
    expect tab.texts(css("tbody td")) == [
      "SX-NOW Jet", "Mon 1 Mar, 12:00", "Mon 1 Mar, 15:00", "Full stay Stand 1", "On stand",
      "G-LATE Jet", "Mon 1 Mar, 23:00", "Fri 5 Mar, 08:00", "Full stay Stand 1", "Expected",
      "SX-ANN Jet", "Tue 2 Mar, 10:00", "Thu 4 Mar, 18:00", "Drop and go Stand 2", "Expected",
    ]

    wait(2h)
    tab.click("Past and canceled")
    expect tab.texts(css(".registration")) == ["SX-OFF", "SX-NOW"]
  })
}

test "a coordinator sorts and searches every agency's bookings" with scenarios, test_tabs {
  play(() => {
    tab = airport_with_mixed_bookings().office.open_tab("/")
    expect tab.texts(css(".stats dd")) == ["1", "1", "3", "1"]
    tab.click("Departs")
    expect tab.texts(css(".registration")) == ["SX-NOW", "SX-BO", "SX-ANN", "G-LATE"]
    tab.type("Search bookings", each("zephyr", "sxbo"))
    expect becomes_true(5s, () => tab.texts(css(".registration")) == ["SX-BO"])
  })
}

test "an agent who's made a coordinator counts every booking, and is then back in their agency"
    with scenarios, test_tabs {
  play(() => {
    airport = open_airport()
    Airport { office, ann, .. } = airport
    _ = airport.book_pair()
    office.send(Server.people.set_role(id_of(office, "ann"), :coordinator))
    expect ann.open_tab("/").texts(css(".stats dd")) == ["0", "0", "1", "1"]

    office.send(Server.people.set_role(id_of(office, "ann"), :agent))
    tab = ann.open_tab("/")
    expect tab.is_visible("Meltemi · Greek time")
    expect tab.texts(css(".stats dd")) == ["0", "0", "0", "1"]
  })
}

test "the list offers just the full stays that are really open" with scenarios, test_tabs {
  play(() => {
    airport = open_airport()
    (anns, in_the_way) = airport.book_pair()
    bos = book(airport.bo, request("SX-TWO", "02T12:00", "04T16:00"))
    cancel(airport.bo, in_the_way)

    // Bo's stops are inside Ann's stay, so only his can be converted.
    (ann, bo) = (airport.ann.open_tab("/"), airport.bo.open_tab("/"))
    expect ann.count(css(".opening")) == 0
    expect bo.has_text(css(".opening"), "Stand 2, Tue 2 Mar, 12:00 – Thu 4 Mar, 16:00")

    cancel(airport.bo, bos)
    expect becomes_true(15s, () => ann.is_visible("A full stay has opened for SX-ANN"))
    ann.click("Convert SX-ANN to a full stay")
    expect held(airport.ann, anns) == anns_full_stay and ann.count(css(".opening")) == 0
  })
}

test "a new airport tells its coordinator where to begin" with scenarios, test_tabs {
  play(() => {
    tab = signed_in("admin").open_tab("/")
    expect tab.texts(css(".stats dd")) == ["0", "0", "0", "0"]
    tab.click("list the airport's stands")
    expect tab.address() == "/stands"
  })
}

test "a list that's left open follows the clock" with scenarios, test_tabs {
  play(() => {
    ann = open_airport().ann
    _ = book(ann, request("SX-ANN", "01T11:05", "01T15:00"))
    tab = ann.open_tab("/")
    expect tab.texts(css(".status")) == ["Expected"]
    wait(6m)
    expect tab.texts(css(".status")) == ["On stand"]
  })
}

test "short stops on two stands name both, in order" with scenarios, test_tabs {
  play(() => {
    Airport { ann, bo, .. } = open_airport()
    _ = book(bo, request("SX-ONE", "02T08:00", "02T12:00", size: light_jet))
    _ = book(bo, request("SX-TWO", "02T14:00", "02T20:00"))
    _ = book(ann, request("SX-ANN", "02T10:00", "02T18:00", size: light_jet))
    expect ann.open_tab("/").is_visible("Drop and go Stands 2 and 1")
  })
}

test "the three earliest openings are shown, and the rest on request" with scenarios, test_tabs {
  play(() => {
    Airport { ann, bo, .. } = open_airport()
    for day in [5, 2, 4, 3] {
      in_the_way = book(bo, request("SX-BO", "0{day}T12:00", "0{day}T13:00"))
      _ = book(ann, request("SX-{day}", "0{day}T10:00", "0{day}T18:00"))
      cancel(bo, in_the_way)
    }

    tab = ann.open_tab("/")
    expect tab.texts(css(".opening strong"))
      == [2, 3, 4].map(day => "A full stay has opened for SX-{day}")
    tab.click("Show 1 more")
    expect tab.count(css(".opening")) == 4
  })
}
