import test_tabs { BrowserTab, css }
import server/scenarios { wait }
import ../share/airport_time { wall }
import ./account { signed_in }
import ./airport { Airport, anns_full_stay, anns_stops, book, held, offered, open_airport, request }
import ./schedule
import ./main { play }

fn add_by_form(tab: BrowserTab, name: Str, wingspan: Str, length: Str) {
  tab.click("Add a stand")
  tab.type("Name", name)
  tab.type("Widest wingspan (m)", wingspan)
  tab.type("Longest aircraft (m)", length)
  tab.type("Shortest stop (minutes)", "45")
  tab.click("Save")
}

test "a coordinator lists the stands, which are shown in order" with scenarios, test_tabs {
  play(() => {
    tab = signed_in("admin").open_tab("/stands")
    expect tab.has_text(css("main"), "There are no stands yet")
    add_by_form(tab, "10", "36", "40.5")
    add_by_form(tab, "2", "18", "20")
    expect tab.texts(css(".stand-sign")) == ["2", "10"]
    expect tab.texts(css("tbody td:not(:first-child)"))
      == ["18.0 × 20.0 m", "45 min", "Open", "36.0 × 40.5 m", "45 min", "Open"]
  })
}

test "a stand's name can't be used twice, and its size has to make sense"
    with scenarios, test_tabs {
  play(() => {
    tab = signed_in("admin").open_tab("/stands")
    add_by_form(tab, "A1", "36", "40")
    add_by_form(tab, "a1", "0", "20")
    expect tab.is_visible("Enter from 1 to 99.9 meters, such as 19.6.")
    tab.type("Widest wingspan (m)", "18")
    tab.click("Save")
    expect tab.is_visible("There's already a stand with that name.")
  })
}

test "an agent can't add, edit, close or retire a stand" with scenarios {
  play(() => {
    ann = open_airport().ann
    ListedStand { id, details, .. } = ann.send(Server.stands.list())[0]
    (start, end) = (wall("2027-03-02T10:00"), wall("2027-03-02T12:00"))
    replies = [
      ann.post_call(Server.stands.add(StandDetails { ..details, name: "3" })),
      ann.post_call(Server.stands.update(id, Edit.of(details, StandDetails {
        ..details,
        name: "3",
      }))),
      ann.post_call(Server.stands.close(id, start, end, "Mine")),
      ann.post_call(Server.stands.reopen(id, "any")),
      ann.post_call(Server.stands.set_in_use(id, false)),
    ]
    expect replies.all(reply => reply.status() == 403)
  })
}

fn close_by_form(tab: BrowserTab, start: Str, end: Str) {
  tab.type("Closes (Greek time)", "2027-03-{start}")
  tab.type("Reopens (Greek time)", "2027-03-{end}")
  tab.type("Reason, which agents will see", "Painting")
  tab.click("Close the stand")
}

test "a closure turns a full stay into two stops, until it's removed" with scenarios, test_tabs {
  play(() => {
    Airport { office, ann, .. } = open_airport()
    tab = office.open_tab("/stands")
    tab.click("Edit stand 2")
    close_by_form(tab, "03T10:00", "03T09:00")
    expect tab.is_visible("It has to reopen after it closes.")
    close_by_form(tab, "03T10:00", "03T12:00")

    wanted = request("SX-ANN", "02T10:00", "04T18:00")
    expect offered(ann, wanted) == anns_stops
    expect ann.open_tab("/stands").is_visible("Closed Wed 3 Mar, 10:00 – 12:00")
    expect ann.open_tab("/apron?day=2027-03-03").texts(css(".bar.closed")) == ["Painting"]
    tab.click("Remove Painting")
    expect offered(ann, wanted) == anns_full_stay
  })
}

test "a coordinator is told which aircraft a change would leave with no stand"
    with scenarios, test_tabs {
  play(() => {
    airport = open_airport()
    _ = airport.book_pair()
    tab = airport.office.open_tab("/stands")
    tab.click("Edit stand 2")
    if each(true, false) {
      tab.type("Widest wingspan (m)", "29.9")
      tab.click("Save")
    } else {
      tab.click("Take out of use")
    }

    expect tab.has_text(css("body"), "SX-BO (arriving Wed 3 Mar) and 1 more")
  })
}

test "a longer shortest stop applies to new bookings only" with scenarios, test_tabs {
  play(() => {
    airport = open_airport()
    id = airport.book_pair().0
    tab = airport.office.open_tab("/stands")
    tab.click("Edit stand 2")
    tab.type("Shortest stop (minutes)", "90")
    tab.click("Save")
    expect held(airport.ann, id) == anns_stops
    expect offered(airport.bo, request("SX-B", "01T12:00", "05T12:00"))
      == ["2: Mon 1 Mar, 12:00 – 13:30", "2: Fri 5 Mar, 10:30 – 12:00"]
  })
}

test "a stand can be taken out of use once its last visit is over" with scenarios {
  play(() => {
    Airport { office, ann, .. } = open_airport()
    _ = book(ann, request("SX-ANN", "01T12:00", "01T14:00"))
    wait(3h)
    office.send(Server.stands.set_in_use(office.send(Server.stands.list())[1].id, false))
    expect offered(ann, request("SX-ANN", "02T12:00", "02T14:00")).is_empty()
    expect ann.send(Server.schedule.days(none, 1)).lanes.size == 2
    expect ann.send(Server.schedule.days(wall("2027-03-02T00:00").date, 1)).lanes.size == 1
  })
}

test "a closure is listed until it's over" with scenarios {
  play(() => {
    office = open_airport().office
    id = office.send(Server.stands.list())[0].id
    office.send(
      Server.stands.close(id, wall("2027-03-01T10:00"), wall("2027-03-01T12:00"), "Spill")
    )
    expect office.send(Server.stands.one(id)).closures.size == 1
    wait(1h)
    expect office.send(Server.stands.one(id)).closures.is_empty()
  })
}
