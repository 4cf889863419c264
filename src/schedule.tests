import calls { Edit }
import test_tabs { BrowserTab, css }
import server/scenarios { wait }
import ../share/airport_time { day_and_clock, greek, wall }
import ../share/plan { Plan, Stop }
import ./agencies
import ./airport { Airport, book, cancel, offered, open_airport, request, seen }
import ./apron { light_jet }
import ./changes
import ./main { play }
import ./parking
import ./stands

fn is_drawn(tab: BrowserTab, stand: Str, bar: Str) -> Bool {
  tab.count(css("[aria-label='Stand {stand}'] .bar[aria-label='{bar}']")) == 1
}

test "an agent sees their own stops by name, and others' only as taken" with scenarios, test_tabs {
  play(() => {
    airport = open_airport()
    _ = airport.book_pair()
    cancel(airport.bo, book(airport.bo, request("SX-OFF", "02T06:00", "02T09:00")))
    tab = airport.ann.open_tab("/apron?day=2027-03-02&span=three")
    expect tab.count(css(".bar")) == 3
    expect is_drawn(tab, "2", "SX-ANN, Drop-off, Tue 2 Mar, 10:00 – 11:00")
    expect is_drawn(tab, "2", "Taken, Wed 3 Mar, 10:00 – 12:00")
    expect is_drawn(tab, "2", "SX-ANN, Pick-up, Thu 4 Mar, 17:00 – 18:00")
    expect not tab.screen().contains("SX-BO")
    expect is_drawn(
      airport.office.open_tab("/apron?day=2027-03-03"),
      "2",
      "SX-BO, Full stay, Wed 3 Mar, 10:00 – 12:00",
    )
  })
}

test "a bar is drawn at its times, and is cut off at midnight" with scenarios, test_tabs {
  play(() => {
    ann = open_airport().ann
    _ = book(ann, request("SX-ANN", "01T18:00", "02T03:00"))
    tab = ann.open_tab("/apron")
    expect tab.texts(css(".scale .mark"))[..3] == ["Mon 1 Mar 00", "02", "04"]
    expect tab.attribute(css(".bar"), "style") == "left: 75%; width: 25%;"
    tab.click("Later")
    expect tab.attribute(css(".bar"), "style") == "left: 0%; width: 12.5%;"
    tab.click("Later")
    expect tab.count(css(".bar")) == 0
    tab.click("Today")
    expect tab.value("First day") == "2027-03-01"
  })
}

test "a day's movements are in order, with a departure before the arrival that follows it"
    with scenarios, test_tabs {
  play(() => {
    airport = open_airport()
    _ = airport.book_pair()
    _ = book(airport.bo, request("SX-ONE", "01T20:00", "02T10:00"))
    _ = book(airport.bo, request("SX-TWO", "02T10:30", "03T00:00", size: light_jet))
    tab = airport.office.open_tab("/apron?day=2027-03-02")
    expect tab.texts(css("tbody td")) == [
      "Tue 2 Mar, 10:00 08:00Z", "SX-ONE Jet", "Departs", "2", "Full stay", "Zephyr",
      "Tue 2 Mar, 10:00 08:00Z", "SX-ANN Jet", "Arrives", "2", "Drop-off", "Meltemi",
      "Tue 2 Mar, 10:30 08:30Z", "SX-TWO Jet", "Arrives", "1", "Full stay", "Zephyr",
      "Tue 2 Mar, 11:00 09:00Z", "SX-ANN Jet", "Departs", "2", "Drop-off", "Meltemi",
      "Wed 3 Mar, 00:00 22:00Z on 2 Mar", "SX-TWO Jet", "Departs", "1", "Full stay", "Zephyr",
    ]
  })
}

test "a line marks the present, on today's chart only" with scenarios, test_tabs {
  play(() => {
    ann = open_airport().ann
    wait(1h)
    tab = ann.open_tab("/apron")
    expect tab.attribute(css("[aria-label='Stand 1'] .now"), "style")?.starts_with("left: 50.0")
      == true
    tab.click("Later")
    expect tab.count(css(".now")) == 0
  })
}

test "a departure at midnight is listed with the day that it ends" with scenarios, test_tabs {
  play(() => {
    ann = open_airport().ann
    _ = book(ann, request("SX-ANN", "01T20:00", "03T00:00"))
    expect ann.open_tab("/apron?day=2027-03-02").texts(css("tbody td"))
      == ["Wed 3 Mar, 00:00 22:00Z on 2 Mar", "SX-ANN Jet", "Departs", "2", "Full stay"]
  })
}

test "paging through the days lists every arrival and departure just once"
    with scenarios, test_tabs {
  set_time_limit(2m)
  play(() => {
    airport = open_airport()
    _ = book(airport.bo, request("SX-BO", "04T10:00", "04T12:00"))

    // The light jet's stay is on stand 1, and the heavy one gets a pair of stops on stand 2.
    (arrival, departure) =
      (each("01T23:00", "01T23:59", "02T00:00"), each("04T23:59", "05T00:00", "05T01:00"))
    ids = [
      book(airport.ann, request("SX-ONE", arrival, departure, size: light_jet)),
      book(airport.ann, request("SX-TWO", arrival, departure)),
    ]
    var expected = List<Text>()
    for id in ids {
      for (_, stop) in seen(airport.ann, id).value.plan.parts() {
        expected.extend([day_and_clock(stop.period.start), day_and_clock(stop.period.end)])
      }
    }

    spans: List<(Text, Int)> = [("span=day&day=2027-03-01", 5), ("span=three&day=2027-02-27", 3)]
    for (address, pages) in spans {
      tab = airport.ann.open_tab("/apron?{address}")
      var listed = List<Text>()
      for _ in 0..pages {
        listed.extend(tab.texts(css("tbody td:first-child")))
        tab.click("Later")
      }

      expect listed.size == 6
      for i, time in expected.sorted() { expect listed.sorted()[i].starts_with(time) }
    }
  })
}

test "the keyboard can find out just when a stand is taken" with scenarios, test_tabs {
  play(() => {
    Airport { ann, bo, .. } = open_airport()
    _ = book(bo, request("SX-BO", "01T12:10", "01T13:25"))
    tab = ann.open_tab("/apron")
    tab.press_in("Stands and their stops", "tab")
    wait(1s)
    expect tab.texts(css("[role=tooltip]")) == ["Taken, Mon 1 Mar, 12:10 – 13:25"]
  })
}

test "whatever has a tooltip can be reached by the keyboard, or is a link to the same facts"
    with scenarios, test_tabs {
  play(() => {
    airport = open_airport()
    Airport { office, ann, .. } = airport
    id = airport.book_pair().0
    small = office.send(Server.stands.list())[0].id
    office.send(
      Server.stands.close(small, wall("2027-03-03T10:00"), wall("2027-03-03T12:00"), "Paint")
    )

    // Between them, these draw every kind of bar.
    tab = ann.open_tab("/bookings/{id}/change")
    tab.type("Departure (Greek time)", "2027-03-04T19:00")
    expect tab.count(css(".bar.offered")) == 2
    for screen in [tab, each(ann, office).open_tab("/apron?day=2027-03-02&span=three")] {
      expect screen.count(css("[data-tip]")) >= 4
      expect screen.count(css("[data-tip]"))
        == screen.count(css("[data-tip][tabindex='0'], button[data-tip], a[href] > [data-tip]"))
    }
  })
}

test "a time only gets into the book if it's a whole minute, as it will be shown" with scenarios {
  play(() => {
    Airport { office, ann, .. } = open_airport()
    (id, stand_id) = (
      book(ann, request("SX-ANN", "02T10:00", "02T12:00")),
      office.send(Server.stands.list())[1].id,
    )
    seconds = each("", ":00.001", ":59")
    (start, end) = each(("03T10:00{seconds}", "03T12:00"), ("03T10:00", "03T12:00{seconds}"))
    wanted = request("SX-ANN", start, end)
    (arrival, departure) = (wanted.visit.arrival, wanted.visit.departure)
    period = Period { start: greek("2027-03-{start}"), end: greek("2027-03-{end}") }
    offer = Plan.full_stay(Stop { stand_id, period })

    // These are the calls that take a time.
    edited = changes.edit_of(ann.send(Server.changes.current(id)), wanted)
    agency_id = ann.send(Server.agencies.list())[0].id
    reply = match each(0..3) {
      0 => ann.post_call(Server.parking.book(offer, wanted, agency_id))
      1 => ann.post_call(Server.changes.save(id, offer, edited))
      else => office.post_call(Server.stands.close(stand_id, arrival, departure, "Paint"))
    }

    expect reply.status() == if seconds.is_empty() { 200 } else { 400 }
  })
}

test "a stand that's out of use isn't drawn as if it were free" with scenarios, test_tabs {
  play(() => {
    Airport { office, ann, .. } = open_airport()
    _ = book(ann, request("SX-ANN", "01T12:00", "01T14:00"))
    wait(3h)
    office.send(Server.stands.set_in_use(office.send(Server.stands.list())[1].id, false))
    expect ann.open_tab("/apron").texts(css(".lane-name small")) == ["16.0 × 16.0 m", "Out of use"]
  })
}

type Obstacle = nothing | booking | closure | out_of_use

test "a stand looks free on the chart exactly if it's offered" with scenarios, test_tabs {
  play(() => {
    Airport { office, ann, bo } = open_airport()
    large = office.send(Server.stands.list())[1].id
    close = Server.stands.close(large, wall("2027-03-01T16:00"), wall("2027-03-01T18:00"), "Paint")

    // Something else that day keeps its lane on the chart.
    if each(true, false) {
      _ = book(bo, request("SX-BO", "01T12:00", "01T13:00"))
    } else {
      office.send(
        Server.stands.close(large, wall("2027-03-01T21:00"), wall("2027-03-01T22:00"), "Sweep")
      )
    }

    wait(2h)
    wanted = request("SX-TWO", "01T16:00", "01T18:00")
    match each(Obstacle.all) {
      :nothing => {}
      :booking => _ = book(bo, wanted)
      :closure => office.send(close)
      :out_of_use => office.send(Server.stands.set_in_use(large, false))
    }

    tab = ann.open_tab("/apron")
    looks_free = tab.count(css("[aria-label='Stand 2'] [aria-label$='16:00 – 18:00']")) == 0
      and not tab.has_text(css("[aria-label='Stand 2']"), "Out of use")
    expect looks_free == not offered(ann, wanted).is_empty()
  })
}
