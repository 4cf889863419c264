import test_tabs { css }
import server/scenarios { TestClient, becomes_true, wait }
import ../share/airport_time { wall }
import ../share/request as requests { Request }
import ./airport {
  Airport, at_times_of, book, held, offered, one_stand_airport, open_airport, request, stand_id,
  stops,
}
import ./apron { heavy_jet, light_jet }
import ./listing
import ./main { play }
import ./request_form { fill_in, pick_type, type_size, type_times }
import ./schedule
import ./agencies
import ./parking
import ./stands

// What a heavy jet is told. These times have their year and month.
fn quote_for(person: TestClient, arrival: Str, departure: Str) -> Quote {
  visit = Visit { size: heavy_jet, arrival: wall(arrival), departure: wall(departure) }
  person.send(Server.offers.quote(visit))
}

test "a full stay is offered until it's taken, and then two short stops" with scenarios {
  play(() => {
    Airport { ann, bo, .. } = open_airport()
    wanted = request("SX-ANN", "02T10:00", "04T18:00")
    expect offered(ann, wanted) == ["2: Tue 2 Mar, 10:00 – Thu 4 Mar, 18:00"]
    _ = book(bo, request("SX-BO", "02T11:00", "04T17:00"))
    expect offered(ann, wanted) == ["2: Tue 2 Mar, 10:00 – 11:00", "2: Thu 4 Mar, 17:00 – 18:00"]

    smaller = request("SX-ANN", "02T10:00", "04T18:00", size: light_jet)
    expect offered(ann, smaller) == ["1: Tue 2 Mar, 10:00 – Thu 4 Mar, 18:00"]
  })
}

test "when there's no offer, the agent is told why" with scenarios {
  play(() => {
    Airport { ann, bo, .. } = open_airport()
    _ = book(bo, request("SX-BO", "02T11:00", "02T12:00"))
    airliner = Dimensions { wingspan: 35.8, length: 30.0 }
    next_year = Visit {
      size: light_jet,
      arrival: wall("2028-03-03T10:00"),
      departure: wall("2028-03-04T10:00"),
    }

    cases: List<(Visit, Text)> = [
      (request("SX-A", "02T11:30", "03T10:00").visit, "No stand is free at the arrival"),
      (request("SX-A", "01T14:00", "02T12:30").visit, "No stand is free at the departure"),
      (request("SX-A", "02T10:00", "02T13:29").visit, "too short to fly away"),
      (
        request("SX-A", "05T10:00", "05T10:59").visit,
        "The shortest stop for this aircraft is 1 h.",
      ),
      (request("SX-A", "05T10:00", "06T10:00", size: airliner).visit, "large enough"),
      (request("SX-A", "01T10:59", "01T18:00").visit, "already passed"),
      (request("SX-A", "05T10:00", "05T10:00").visit, "has to be after the arrival"),
      (request("SX-A", "28T03:30", "29T10:00").visit, "The clocks go forward"),
      (request("SX-A", "01T12:00", "31T13:01").visit, "up to 30 days"),
      (next_year, "a year ahead"),
    ]

    for (visit, reason) in cases {
      quote = ann.send(Server.offers.quote(visit))
      expect quote.offer is none and quote.refusal.contains(reason)
    }
  })
}

test "a free stand whose shortest stop would outlast the stay isn't said to be taken"
    with scenarios {
  play(() => {
    Airport { ann, bo, .. } = open_airport()
    _ = book(bo, request("SX-BO", "02T09:00", "02T12:00", size: light_jet))
    wanted = request("SX-ANN", "02T10:00", "02T10:45", size: light_jet)
    expect ann.send(Server.offers.quote(wanted.visit)).refusal.contains("too short to fly away")
  })
}

test "a stay can last 30 days by the time that passes, and begin 366 days ahead" with scenarios {
  play(() => {
    ann = open_airport().ann

    // The clocks go forward on 28 March.
    longest = quote_for(ann, "2027-03-02T10:00", "2027-04-01T11:00")
    expect stops(ann, longest.offer) == ["2: Tue 2 Mar, 10:00 – Thu 1 Apr, 11:00"]
    expect quote_for(ann, "2027-03-02T10:00", "2027-04-01T11:01")
      == Quote { refusal: "A stay can be up to 30 days long." }

    furthest = quote_for(ann, "2028-03-01T11:00", "2028-03-01T18:00")
    expect stops(ann, furthest.offer) == ["2: Wed 1 Mar, 11:00 – 18:00"]
    too_far = quote_for(ann, "2028-03-01T11:10", "2028-03-01T18:00")
    expect too_far.offer is none and too_far.refusal == "The book is only open for a year ahead."
    expect stops(ann, too_far.nearby.first()) == ["2: Wed 1 Mar, 10:55 – 18:00"]
  })
}

test "stands that are out of use count as not listed, and nothing is suggested" with scenarios {
  play(() => {
    Airport { office, ann, .. } = open_airport()
    for (name, refusal) in [
      ("2", "No stand here is large enough for this aircraft."),
      ("1", "The coordinator hasn't listed any stands yet."),
    ] {
      office.send(Server.stands.set_in_use(stand_id(office, name), false))
      expect quote_for(ann, "2027-03-02T10:00", "2027-03-02T18:00") == Quote { refusal }
    }
  })
}

// ## The nearest times

test "the first suggestion has the nearest times that work, and can be booked" with scenarios {
  play(() => {
    Airport { ann, bo, .. } = one_stand_airport()
    (taken, asked, nearest) = each(
      (("06:00", "13:00"), ("11:00", "12:00"), "13:00 – 13:45"),
      (("10:00", "12:00"), ("11:00", "12:00"), "12:00 – 12:45"),
      (("11:00", "11:45"), ("10:00", "12:30"), "10:00 – 10:40, 12:20 – 13:00"),
      (("06:00", "15:00"), ("11:00", "12:00"), "15:00 – 15:45"),
    )
    _ = book(bo, request("SX-BO", "02T{taken.0}", "02T{taken.1}"))
    wanted = request("SX-ANN", "02T{asked.0}", "02T{asked.1}")
    first = ann.send(Server.offers.quote(wanted.visit)).nearby.first() else panic("no suggestion")

    agency_id = ann.send(Server.agencies.list())[0].id
    id = ann.send(Server.parking.book(first, at_times_of(wanted, first), agency_id))
    expect held(ann, id).join(", ").replace("1: Tue 2 Mar, ", "") == nearest
  })
}

test "nothing is suggested if the stand is taken for over four hours either way" with scenarios {
  play(() => {
    Airport { ann, bo, .. } = one_stand_airport()
    _ = book(bo, request("SX-BO", "02T06:00", "02T15:05"))
    quote = ann.send(Server.offers.quote(request("SX-ANN", "02T11:00", "02T12:00").visit))
    expect quote.offer is none and quote.nearby.is_empty()
  })
}

test "a stay that's shorter than the shortest stop is shown longer ones" with scenarios {
  play(() => {
    ann = one_stand_airport().ann
    quote = ann.send(Server.offers.quote(request("SX-ANN", "02T10:00", "02T10:20").visit))
    expect quote.refusal == "The shortest stop for this aircraft is 40 min."
    expect stops(ann, quote.nearby.first()) == ["1: Tue 2 Mar, 10:00 – 10:50"]
  })
}

test "times that are past, out of order, skipped or too far apart get no suggestions"
    with scenarios {
  play(() => {
    ann = one_stand_airport().ann
    for (arrival, departure) in [
      ("01T10:59", "01T18:00"),
      ("05T10:00", "05T10:00"),
      ("05T10:15", "05T10:00"),
      ("28T03:30", "29T10:00"),
      ("01T12:00", "31T13:01"),
    ] {
      quote = ann.send(Server.offers.quote(request("SX-ANN", arrival, departure).visit))
      expect quote.offer is none and quote.nearby.is_empty()
    }
  })
}

test "a time in the hour that the clocks repeat isn't suggested, since it can't be asked for"
    with scenarios {
  play(() => {
    Airport { ann, bo, .. } = one_stand_airport()
    _ = book(bo, in_october("SX-BO", "30T20:00", "31T03:55"))
    wanted = in_october("SX-ANN", "31T03:00", "31T12:00")
    first = ann.send(Server.offers.quote(wanted.visit)).nearby.first() else panic("no suggestion")
    expect offered(ann, at_times_of(wanted, first)) == ["1: Sun 31 Oct, 04:00 – 12:00"]
  })
}

test "the suggestions don't tell one agency when another's aircraft is here" with scenarios {
  play(() => {
    Airport { ann, bo, .. } = open_airport()
    _ = book(bo, request("SX-BO", "02T10:00", "02T12:00", size: light_jet))
    (visit, bos_agency) =
      (request("SX-BO", "02T10:00", "02T10:20").visit, bo.send(Server.agencies.list())[0].id)
    plain = ann.send(Server.offers.quote(visit))
    expect ann.send(Server.offers.quote(visit, "SX-BO", bos_agency)) == plain
    expect bo.send(Server.offers.quote(visit, "SX-BO", bos_agency)) != plain
  })
}

fn in_october(registration: Str, arrival: Str, departure: Str) -> Request {
  var wanted = request(registration, arrival, departure)
  wanted.visit.arrival = wall("2027-10-{arrival}")
  wanted.visit.departure = wall("2027-10-{departure}")
  wanted
}

// ## Through the page

test "an agent picks a type, and books its full stay once, whatever the network does"
    with scenarios, test_tabs {
  play(() => {
    ann = open_airport().ann
    tab = ann.open_tab("/")
    tab.click("Request a stand")
    tab.type("Registration", "sx-ann")
    pick_type(tab, "g550")
    type_times(tab, "02T10:00", "04T18:00")
    expect (tab.value("Wingspan (m)"), tab.value("Length (m)")) == ("28.5", "29.4")
    expect tab.texts(css(".stop-title")) == ["Full stay 2 d 8 h Stand 2"]
    expect tab.texts(css(".lane-name .stand-sign")) == ["2"]

    tab.set_network(each(:ok, :lost_request(1), :lost_reply(1)))
    tab.click("Book the full stay")
    expect becomes_true(45s, () => tab.is_visible("Gulfstream G550 · 28.5 × 29.4 m · Meltemi"))
    expect tab.texts(css("h1")) == ["SX-ANN"]
    expect ann.send(Server.listing.overview()).full_stays == 1
  })
}

test "an agent who is beaten to a full stay is offered two stops, and says where to wait"
    with scenarios, test_tabs {
  play(() => {
    Airport { ann, bo, .. } = open_airport()
    tab = ann.open_tab("/request")
    fill_in(tab, "sx-ann", "02T10:00", "04T18:00")
    tab.set_network(:late_request(2s))
    tab.click("Book the full stay")
    _ = book(bo, request("SX-BO", "03T10:00", "03T12:00"))
    expect becomes_true(
      15s,
      () => tab.has_text(css("form"), "Someone has just taken that full stay"),
    )
    tab.set_network(:ok)
    wait(10s)
    expect tab.texts(css(".stop .clock")) == ["10:00", "11:00", "17:00", "18:00"]
    expect tab.count(css(".bar.offered")) == 2 and tab.count(css(".bar.taken")) == 1

    tab.click("Accept both stops")
    expect tab.has_text(css("form"), "Say where the aircraft will wait between its stops.")
    tab.type("Where will it wait?", "Rhodes")
    tab.click("Accept both stops")
    expect tab.address().starts_with("/bookings/") and tab.is_visible("Waits at Rhodes")
  })
}

test "a coordinator books for the agency that they choose" with scenarios, test_tabs {
  play(() => {
    Airport { office, bo, .. } = open_airport()
    tab = office.open_tab("/request")
    fill_in(tab, "sx-ann", "02T10:00", "04T18:00")
    tab.type("Agency", "Zephyr")
    tab.click("Book the full stay")
    expect bo.open_tab("/").texts(css(".registration")) == ["SX-ANN"]
  })
}

test "the form says why there's no offer, and has nothing to accept" with scenarios, test_tabs {
  play(() => {
    tab = open_airport().ann.open_tab("/request")
    fill_in(tab, "sx-ann", "02T10:00", "04T18:00")
    tab.type("Length (m)", "30.1")
    expect tab.is_visible("No stand here is large enough for this aircraft.")
    expect tab.texts(css("form button")) == ["Join the waiting list"]
  })
}

test "with no room at the arrival, an agent takes one of the nearest times"
    with scenarios, test_tabs {
  play(() => {
    Airport { ann, bo, .. } = open_airport()
    _ = book(bo, request("SX-BO", "02T09:30", "02T10:40"))
    tab = ann.open_tab("/request")
    fill_in(tab, "sx-ann", "02T10:00", "04T18:00")
    expect tab.texts(css(".answer li .kind")) == ["Full stay", "Drop and go"]
    expect tab.is_visible("Tue 2 Mar, 08:30 – Thu 4 Mar, 18:00")
    tab.click("Use Tue 2 Mar, 10:45 – Thu 4 Mar, 18:00")
    tab.click("Book the full stay")
    expect tab.address().starts_with("/bookings/")
    expect tab.texts(css(".stop .clock")) == ["10:45", "18:00"]
  })
}

test "times that overlap the aircraft's own other visit aren't suggested"
    with scenarios, test_tabs {
  play(() => {
    Airport { office, ann, bo } = open_airport()
    _ = book(bo, request("SX-BO", "04T17:30", "04T18:30"))
    _ = book(ann, request("SXANN", "04T19:15", "04T21:00", size: light_jet))
    is_coordinator = each(false, true)
    tab = (if is_coordinator { office } else { ann }).open_tab("/request")
    fill_in(tab, "sx-ann", "02T10:00", "04T18:00")
    if is_coordinator { tab.type("Agency", "Meltemi") }
    (before, after) = ("Tue 2 Mar, 10:00 – Thu 4 Mar, 17:30", "Tue 2 Mar, 10:00 – Thu 4 Mar, 19:30")
    expect tab.texts(css(".answer li div")) == [before]

    // Another agency may book the same aircraft, and this one may book another.
    if is_coordinator { tab.type("Agency", "Zephyr") } else { tab.type("Registration", "SX-TWO") }
    expect tab.texts(css(".answer li div")) == [before, after]
    tab.click("Use {after}")
    tab.type("Where will it wait?", "Rhodes")
    tab.click("Accept both stops")
    expect tab.address().starts_with("/bookings/")
  })
}

test "times that overlap the aircraft's other visit get no offer, and the nearest are suggested"
    with scenarios, test_tabs {
  play(() => {
    Airport { ann, bo, .. } = open_airport()
    _ = book(ann, request("SX-A", "02T10:00", "02T14:00", size: light_jet))
    (anns, bos) = (ann.open_tab("/request"), bo.open_tab("/request"))
    for tab in [anns, bos] {
      fill_in(tab, none, "02T13:00", "02T16:00", light_jet)
      tab.type("Registration", "SX-A")
    }

    expect bos.texts(css(".stop-title")) == ["Full stay 3 h Stand 2"]
    expect anns.count(css(".stop")) == 0
    expect anns.is_visible("This aircraft already has a booking for some of that time.")
    expect anns.texts(css(".answer li div")).first() == "Tue 2 Mar, 14:00 – 16:00"
    anns.click("Use Tue 2 Mar, 14:00 – 16:00")
    anns.click("Book the full stay")
    expect anns.address().starts_with("/bookings/")
    expect anns.texts(css(".stop-title")) == ["Full stay 2 h Stand 1"]
  })
}

test "a form with no registration yet isn't taken for an aircraft that's booked as dashes"
    with scenarios {
  play(() => {
    ann = open_airport().ann
    wanted = request("--", "02T10:00", "02T14:00", size: light_jet)
    _ = book(ann, wanted)
    agency_id = ann.send(Server.agencies.list())[0].id
    expect ann.send(Server.offers.quote(wanted.visit, "", agency_id)).offer is not none
  })
}

test "dates at the ends of the calendar are refused in words" with scenarios {
  play(() => {
    ann = open_airport().ann
    (arrival, departure) = each(
      ("0000-01-01T00:00", "0000-01-01T05:00"),
      ("9999-12-31T12:00", "9999-12-31T23:59"),
      ("0000-01-01T00:00", "9999-12-31T23:59"),
    )
    quote = ann.send(Server.offers.quote(Visit {
      size: light_jet,
      arrival: wall(arrival),
      departure: wall(departure),
    }))

    expect quote.offer is none and quote.nearby.is_empty() and not quote.refusal.is_empty()
    expect ann.send(Server.schedule.days(wall("9999-12-31T00:00").date, 7)) fails e
      and e.message == "That's beyond the calendar."
  })
}

test "the chart draws an offer on just the stand that it's for" with scenarios, test_tabs {
  play(() => {
    tab = open_airport().ann.open_tab("/request")
    fill_in(tab, "sx-ann", "02T10:00", "04T18:00")
    type_size(tab, "16", "16")
    expect tab.texts(css(".lane-name .stand-sign")) == ["1", "2"]
    expect tab.count(css(".bar.offered")) == 1
    expect tab.attribute(css("[aria-label='Stand 1'] .offered"), "aria-label")
      == "On offer: Full stay, Tue 2 Mar, 10:00 – Thu 4 Mar, 18:00"
  })
}
