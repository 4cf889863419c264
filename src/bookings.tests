import test_tabs { css }
import server/scenarios { becomes_true, wait }
import ./apron { light_jet }
import ./airport { Airport, anns_full_stay, anns_stops, book, cancel, held, open_airport, request }
import ./changes { change }
import ./main { play }

test "a booking's screen has both stops, in Greek time and UTC" with scenarios, test_tabs {
  play(() => {
    airport = open_airport()
    tab = airport.ann.open_tab("/bookings/{airport.book_pair().0}")
    expect tab.texts(css(".stop-title strong")) == ["Drop-off", "Pick-up"]
    expect tab.texts(css(".stand-sign")) == ["Stand 2", "Stand 2"]
    expect tab.texts(css(".stop dd")) == [
      "10:00", "Tue 2 Mar · 08:00Z", "11:00", "Tue 2 Mar · 09:00Z",
      "17:00", "Thu 4 Mar · 15:00Z", "18:00", "Thu 4 Mar · 16:00Z",
    ]
    expect tab.is_visible("Waits at Athens") and tab.is_visible("Away for 2 d 6 h")
    expect tab.is_visible("Jet · 30.0 × 30.0 m · Meltemi")
  })
}

test "an opening shows up by itself, and one press converts to it" with scenarios, test_tabs {
  play(() => {
    airport = open_airport()
    (id, in_the_way) = airport.book_pair()
    tab = airport.ann.open_tab("/bookings/{id}")
    expect tab.count(css(".opening")) == 0
    cancel(airport.bo, in_the_way)
    expect becomes_true(15s, () => tab.is_visible("A full stay has opened for SX-ANN"))

    tab.set_network(each(:ok, :lost_reply(1)))
    tab.click("Convert SX-ANN to a full stay")
    expect becomes_true(45s, () => tab.texts(css(".stop-title strong")) == ["Full stay"])
    expect held(airport.ann, id) == anns_full_stay
    expect tab.texts(css(".history small")) == [
      "Drop and go · Stand 2 · Tue 2 Mar, 10:00 – Thu 4 Mar, 18:00",
      "Full stay · Stand 2 · Tue 2 Mar, 10:00 – Thu 4 Mar, 18:00",
    ]
  })
}

test "an agent who is beaten to the full stay is told so, and keeps both stops"
    with scenarios, test_tabs {
  play(() => {
    airport = open_airport()
    (id, in_the_way) = airport.book_pair()
    cancel(airport.bo, in_the_way)
    tab = airport.ann.open_tab("/bookings/{id}")
    tab.set_network(:late_request(2s))
    tab.click("Convert SX-ANN to a full stay")
    _ = book(airport.bo, request("SX-BO", "03T08:00", "03T20:00"))
    expect becomes_true(15s, () => {
      tab.has_text(
        css("body"),
        "That full stay is no longer open. You still have both short stops.",
      )
    })

    expect held(airport.ann, id) == anns_stops
  })
}

test "an agent sees why a coordinator canceled their booking" with scenarios, test_tabs {
  play(() => {
    airport = open_airport()
    address = "/bookings/{airport.book_pair().0}"
    office = airport.office.open_tab(address)
    office.click("Cancel booking")
    office.type("Reason (optional)", "Runway closed")
    office.click("Yes, cancel it")

    tab = airport.ann.open_tab(address)
    expect tab.is_visible("Canceled") and not tab.is_visible("Cancel booking")
    expect tab.has_text(css(".history"), "Admin canceled it") and tab.is_visible("Runway closed")
  })
}

test "a booking's status follows the clock" with scenarios {
  play(() => {
    airport = open_airport()
    id = airport.book_pair().0
    steps: List<(Duration, Phase)> = [
      (22h + 59m, :expected),
      (1m, :on_stand),
      (1h, :away),
      (54h, :on_stand),
      (1h, :departed),
    ]
    for (time, phase) in steps {
      wait(time)
      expect airport.ann.send(Server.bookings.one(id)).summary.phase == phase
    }
  })
}

test "a coordinator moves an aircraft aside, which opens a full stay for another"
    with scenarios, test_tabs {
  play(() => {
    Airport { office, ann, bo } = open_airport()
    first = book(bo, request("SX-ONE", "03T10:00", "03T12:00", size: light_jet))
    in_the_way = book(bo, request("SX-TWO", "03T10:00", "03T12:00", size: light_jet))
    id = book(ann, request("SX-ANN", "02T10:00", "04T18:00"))
    expect not bo.open_tab("/bookings/{in_the_way}").is_visible("Move stand")

    tab = office.open_tab("/bookings/{in_the_way}")
    tab.click("Move stand")
    expect tab.is_visible("No other stand can take this stop.")
    cancel(bo, first)
    expect becomes_true(15s, () => tab.is_visible("Full stay to stand 1"))
    tab.click("Full stay to stand 1")
    expect held(bo, in_the_way) == ["1: Wed 3 Mar, 10:00 – 12:00"]
    expect ann.open_tab("/bookings/{id}").is_visible("A full stay has opened for SX-ANN")
  })
}

test "canceling for one aircraft doesn't cancel the one that has replaced it"
    with scenarios, test_tabs {
  play(() => {
    Airport { office, ann, .. } = open_airport()
    id = book(ann, request("SX-ANN", "02T10:00", "02T12:00"))
    tab = ann.open_tab("/bookings/{id}")
    tab.click("Cancel booking")
    change(office, id, request("SX-NEW", "02T10:00", "02T12:00"))
    tab.click("Yes, cancel it")
    expect ann.send(Server.bookings.one(id)).summary.phase == :expected

    // Having been told, she can still cancel it.
    expect becomes_true(15s, () => tab.is_visible("Cancel SX-NEW's booking?"))
    wait(1s)
    tab.click("Yes, cancel it")
    expect ann.send(Server.bookings.one(id)).summary.phase == :canceled
  })
}

test "a time soon after midnight says that it's still the day before in UTC"
    with scenarios, test_tabs {
  play(() => {
    ann = open_airport().ann
    id = book(ann, request("SX-ANN", "02T01:00", "02T02:00"))
    expect ann.open_tab("/bookings/{id}").texts(css(".stop dd"))
      == ["01:00", "Tue 2 Mar · 23:00Z on 1 Mar", "02:00", "Tue 2 Mar · 00:00Z"]
    expect ann.open_tab("/apron?day=2027-03-02").texts(css("tbody td:first-child"))
      == ["Tue 2 Mar, 01:00 23:00Z on 1 Mar", "Tue 2 Mar, 02:00 00:00Z"]
  })
}
