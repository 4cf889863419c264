import test_tabs { BrowserTab, css }
import server/scenarios { TestClient, checkpoint, consistently, wait }
import ../share/airport_time { wall }
import ./account { signed_in }
import ./airport {
  Airport, anns_full_stay, anns_stops, book, cancel, held, offered, open_airport, request, seen,
  stand_id, three_stand_airport, wait_until,
}
import ./clearing {
  book_movable_stay, book_pair_with_pick_up_in_way, book_trapped_pair_and_later_stay, is_closed,
  two_due_on_tuesday, visit,
}
import ./schedule
import ./main { play }
import ./bookings

fn add_by_form(tab: BrowserTab, name: Str, wingspan: Str, length: Str) {
  tab.click("Add a stand")
  tab.type("Name", name)
  tab.type("Widest wingspan (m)", wingspan)
  tab.type("Longest aircraft (m)", length)
  tab.type("Shortest stop (minutes)", "45")
  tab.click("Save")
}

test "a coordinator lists the stands, which are shown in order" with scenarios, test_tabs {
  play(() => {
    tab = signed_in("admin").open_tab("/stands")
    expect tab.has_text(css("main"), "There are no stands yet")
    add_by_form(tab, "10", "36", "40.5")
    add_by_form(tab, "2", "18", "20")
    expect tab.texts(css(".stand-sign")) == ["2", "10"]
    expect tab.texts(css("tbody td:not(:first-child)"))
      == ["18.0 × 20.0 m", "45 min", "Open", "36.0 × 40.5 m", "45 min", "Open"]
  })
}

test "a stand's name can't be used twice, and its size has to make sense"
    with scenarios, test_tabs {
  play(() => {
    tab = signed_in("admin").open_tab("/stands")
    add_by_form(tab, "A1", "36", "40")
    add_by_form(tab, "a1", "0", "20")
    expect tab.is_visible("Enter from 1 to 99.9 meters, such as 19.6.")
    tab.type("Widest wingspan (m)", "18")
    tab.click("Save")
    expect tab.is_visible("There's already a stand with that name.")
  })
}

test "an agent can't add, edit, close or retire a stand" with scenarios {
  play(() => {
    ann = open_airport().ann
    ListedStand { id, details, .. } = ann.send(Server.stands.list())[0]
    (start, end) = (wall("2027-03-02T10:00"), wall("2027-03-02T12:00"))
    replies = [
      ann.post_call(Server.stands.add(StandDetails { ..details, name: "3" })),
      ann.post_call(Server.stands.update(id, Edit.of(details, StandDetails {
        ..details,
        name: "3",
      }))),
      ann.post_call(Server.stands.close(id, start, end, "Mine")),
      ann.post_call(Server.stands.reopen(id, "any")),
      ann.post_call(Server.stands.set_in_use(id, false)),
    ]
    expect replies.all(reply => reply.status() == 403)
  })
}

fn close_by_form(tab: BrowserTab, start: Str, end: Str) {
  tab.type("Closes (Greek time)", "2027-03-{start}")
  tab.type("Reopens (Greek time)", "2027-03-{end}")
  tab.type("Reason, which agents will see", "Painting")
  tab.click("Close the stand")
}

test "a closure turns a full stay into two stops, until it's removed" with scenarios, test_tabs {
  play(() => {
    Airport { office, ann, .. } = open_airport()
    tab = office.open_tab("/stands")
    tab.click("Edit stand 2")
    close_by_form(tab, "03T10:00", "03T09:00")
    expect tab.is_visible("It has to reopen after it closes.")
    close_by_form(tab, "03T10:00", "03T12:00")

    wanted = request("SX-ANN", "02T10:00", "04T18:00")
    expect offered(ann, wanted) == anns_stops
    expect ann.open_tab("/stands").is_visible("Closed Wed 3 Mar, 10:00 – 12:00")
    expect ann.open_tab("/apron?day=2027-03-03").texts(css(".bar.closed")) == ["Painting"]
    tab.click("Remove Painting")
    expect offered(ann, wanted) == anns_full_stay
  })
}

test "a coordinator is told which aircraft a change would leave with no stand"
    with scenarios, test_tabs {
  play(() => {
    airport = open_airport()
    _ = airport.book_pair()
    tab = airport.office.open_tab("/stands")
    tab.click("Edit stand 2")
    if each(true, false) {
      tab.type("Widest wingspan (m)", "29.9")
      tab.click("Save")
    } else {
      tab.click("Take out of use")
    }

    expect tab.has_text(css("body"), "SX-BO (arriving Wed 3 Mar) and 1 more")
  })
}

test "a longer shortest stop applies to new bookings only" with scenarios, test_tabs {
  play(() => {
    airport = open_airport()
    id = airport.book_pair().0
    tab = airport.office.open_tab("/stands")
    tab.click("Edit stand 2")
    tab.type("Shortest stop (minutes)", "90")
    tab.click("Save")
    expect held(airport.ann, id) == anns_stops
    expect offered(airport.bo, request("SX-B", "01T12:00", "05T12:00"))
      == ["2: Mon 1 Mar, 12:00 – 13:30", "2: Fri 5 Mar, 10:30 – 12:00"]
  })
}

test "a stand can be taken out of use once its last visit is over" with scenarios {
  play(() => {
    Airport { office, ann, .. } = open_airport()
    _ = book(ann, request("SX-ANN", "01T12:00", "01T14:00"))
    wait(3h)
    office.send(Server.stands.set_in_use(office.send(Server.stands.list())[1].id, false))
    expect offered(ann, request("SX-ANN", "02T12:00", "02T14:00")).is_empty()
    expect ann.send(Server.schedule.days(none, 1)).lanes.size == 2
    expect ann.send(Server.schedule.days(wall("2027-03-02T00:00").date, 1)).lanes.size == 1
  })
}

test "a closure is listed until it's over" with scenarios {
  play(() => {
    office = open_airport().office
    id = office.send(Server.stands.list())[0].id
    office.send(
      Server.stands.close(id, wall("2027-03-01T10:00"), wall("2027-03-01T12:00"), "Spill")
    )
    expect office.send(Server.stands.one(id)).closures.size == 1
    wait(1h)
    expect office.send(Server.stands.one(id)).closures.is_empty()
  })
}

// ## Closing a stand that has bookings

// Asks to close stand 2 from Wednesday at 08:00 until Thursday at 08:00.
fn ask_to_close(office: TestClient) -> BrowserTab {
  tab = office.open_tab("/stands/{stand_id(office, "2")}")
  close_by_form(tab, "03T08:00", "04T08:00")
  tab
}

fn shown_fates(tab: BrowserTab) -> List<Text> { tab.texts(css("dialog tbody td:last-child")) }

test "a closure's move is shown, and is only saved once it's confirmed" with scenarios, test_tabs {
  play(() => {
    office = three_stand_airport().office
    id = book_movable_stay()
    tab = ask_to_close(office)
    expect tab.texts(css("dialog tbody td")) == [
      "SX-A",
      "Agency A",
      "Full stay on stand 2: Tue 2 Mar, 10:00 – Wed 3 Mar, 12:00",
      "Full stay moves to stand 3",
    ]
    expect tab.is_visible("Painting · Wed 3 Mar, 08:00 – Thu 4 Mar, 08:00")
    expect tab.is_visible("1 booking would move, and 0 would be canceled.")
    tab.click("Go back")
    expect held(office, id) == ["2: Tue 2 Mar, 10:00 – Wed 3 Mar, 12:00"] and not is_closed(office)

    tab.click("Close the stand")
    tab.click("Yes, close it")
    expect held(office, id) == ["3: Tue 2 Mar, 10:00 – Wed 3 Mar, 12:00"]
    expect tab.count(css("dialog[open]")) == 0 and tab.is_visible("Remove Painting")
    expect tab.value("Reason, which agents will see") == ""
    tab.reload()
    expect tab.value("Reason, which agents will see") == ""
    tab.visit("/bookings/{id}")
    expect tab.has_text(css(".history"), "Admin moved it")
  })
}

test "a pair is shown with both its stops, and what becomes of them" with scenarios, test_tabs {
  play(() => {
    office = three_stand_airport().office
    if each(true, false) {
      _ = book_pair_with_pick_up_in_way()
      expect shown_fates(ask_to_close(office)) == ["Pick-up moves to stand 3"]
    } else {
      _ = book_trapped_pair_and_later_stay(office)
      tab = ask_to_close(office)
      expect shown_fates(tab) == ["Canceled", "Full stay moves to stand 3"]
      expect tab.texts(css("dialog tbody td:nth-child(3) .lines span")) == [
        "Drop-off on stand 2: Wed 3 Mar, 09:00 – 10:00",
        "Pick-up on stand 3: Wed 3 Mar, 17:00 – 18:00",
        "Full stay on stand 2: Wed 3 Mar, 16:00 – 19:00",
      ]
    }
  })
}

test "a list that's out of date saves nothing, and is shown afresh" with scenarios, test_tabs {
  play(() => {
    office = three_stand_airport().office
    id = book_movable_stay()
    tab = ask_to_close(office)
    is_gone = each(false, true)
    if is_gone { cancel(office, id) } else { _ = visit("C", "03T09:00", "03T11:00") }
    wait(2m)
    tab.click("Yes, close it")
    expect tab.has_text(css("dialog[open]"), "nothing was saved") and not is_closed(office)
    expect tab.is_visible("Nothing is in the way any longer.") == is_gone
    expect is_gone or shown_fates(tab) == ["Canceled"]

    wait(2s)
    tab.click("Yes, close it")
    expect seen(office, id).value.is_canceled and is_closed(office)
  })
}

test "a closure with nothing in its way is saved at once" with scenarios, test_tabs {
  play(() => {
    office = three_stand_airport().office
    _ = book_movable_stay()
    tab = office.open_tab("/stands/{stand_id(office, "1")}")
    close_by_form(tab, "03T08:00", "04T08:00")
    expect is_closed(office, "1") and tab.count(css("dialog[open]")) == 0
    expect tab.value("Reason, which agents will see") == ""
  })
}

test "each stop that's under way has its own box, which starts unticked" with scenarios, test_tabs {
  play(() => {
    office = three_stand_airport().office
    (first, _) = two_due_on_tuesday(office)
    wait_until("02T09:59")
    tab = ask_to_close(office)
    expect tab.count(css("dialog input[type=checkbox]")) == 0
    wait(1m)
    tab.click("Yes, close it")
    expect tab.has_text(css("dialog[open]"), "SX-B is due on its stand now")
    tab.click("The aircraft is not on stand 2")
    tab.click("Yes, close it")
    expect tab.has_text(css(".form-error"), "SX-B is due on its stand now, so nothing was saved.")

    _ = visit("D", "03T20:00", "03T22:00")
    tab.click("The aircraft is not on stand 3")
    tab.click("Yes, close it")
    for name in ["2", "3"] {
      expect not tab.is_checked("The aircraft is not on stand {name}")
      tab.click("The aircraft is not on stand {name}")
    }

    tab.click("Yes, close it")
    tab.visit("/bookings/{first}")
    expect tab.has_text(css(".history"), "Admin confirmed that the aircraft was not on stand 2")
  })
}

// SX-A has stand 2 from Tuesday 10:00 until next Monday 18:00. At this time on Tuesday, the
// coordinator asks to close that stand for the Monday.
fn ask_to_close_under_long_stay(office: TestClient, time: Str) -> (Text, BrowserTab) {
  id = visit("A", "02T10:00", "08T18:00")
  wait_until("02T{time}")
  tab = office.open_tab("/stands/{stand_id(office, "2")}")
  close_by_form(tab, "08T08:00", "08T20:00")
  expect shown_fates(tab) == ["Full stay moves to stand 3"]
  (id, tab)
}

const box = "The aircraft is not on stand 2"

test "a closure only moves a parked aircraft with a tick, which its history records"
    with scenarios, test_tabs {
  play(() => {
    Airport { office, bo, .. } = three_stand_airport()
    (id, tab) = ask_to_close_under_long_stay(office, "12:00")
    since = checkpoint()
    tab.click("Yes, close it")
    expect offered(bo, request("SX-BO", "02T12:30", "02T16:00")) == ["3: Tue 2 Mar, 12:30 – 16:00"]
    expect tab.has_text(css(".form-error"), "SX-A is due on its stand now, so nothing was saved.")
    expect not tab.is_checked(box) and not is_closed(office)

    tab.click(box)
    tab.click("Yes, close it")
    expect held(office, id) == ["3: Tue 2 Mar, 10:00 – Mon 8 Mar, 18:00"] and is_closed(office)
    tab.visit("/bookings/{id}")
    expect tab.texts(css(".history li:last-child small")).last()
      == "Admin confirmed that the aircraft was not on stand 2"
    expect consistently(1m, () => since.outgoing_calls("MAIL").is_empty())
  })
}

test "a move is shown afresh, with its box, if its stop has begun since it was shown"
    with scenarios, test_tabs {
  play(() => {
    office = three_stand_airport().office
    (id, tab) = ask_to_close_under_long_stay(office, "09:58")
    expect tab.count(css("dialog input[type=checkbox]")) == 0
    is_late = each(false, true)
    wait_until(if is_late { "02T10:01" } else { "02T09:59" })
    tab.click("Yes, close it")
    expect is_closed(office) != is_late and held(office, id)[0].starts_with("2") == is_late
    if is_late {
      expect tab.has_text(css("dialog[open]"), "nothing was saved") and not tab.is_checked(box)
      expect shown_fates(tab) == ["Full stay moves to stand 3"]
    }
  })
}

test "a pick-up moves with no box while the drop-off is under way" with scenarios, test_tabs {
  play(() => {
    office = three_stand_airport().office
    id = book_pair_with_pick_up_in_way()
    wait_until("02T10:30")
    tab = office.open_tab("/stands/{stand_id(office, "2")}")
    close_by_form(tab, "03T08:00", "03T20:00")
    expect shown_fates(tab) == ["Pick-up moves to stand 3"]
    expect tab.count(css("dialog input[type=checkbox]")) == 0
    tab.click("Yes, close it")
    expect held(office, id) == ["2: Tue 2 Mar, 10:00 – 11:00", "3: Wed 3 Mar, 17:00 – 18:00"]
    expect office.send(Server.bookings.one(id)).history[1].not_on_stand is none
  })
}

// SX-100 to SX-129 each have stand 2 for an hour, from Wednesday 08:00.
fn book_thirty_hours(ann: TestClient) {
  for hour in 8..38 {
    [start, end] =
      [hour, hour + 1].map(it => "0{3 + it / 24}T{(it % 24).zero_pad(2)}:00") else never
    _ = book(ann, request("SX-{92 + hour}", start, end))
  }
}

test "a long list has pages, and is confirmed as a whole" with scenarios, test_tabs {
  play(() => {
    Airport { office, ann, .. } = three_stand_airport()
    book_thirty_hours(ann)
    tab = office.open_tab("/stands/{stand_id(office, "2")}")
    close_by_form(tab, "03T08:00", "05T08:00")
    expect tab.is_visible("30 bookings would move, and 0 would be canceled.")
    tab.click("Next page")
    expect tab.texts(css("dialog .registration")).last() == "SX-129" and not is_closed(office)
    tab.click("Yes, close it")
    expect office.send(Server.schedule.days(none, 7)).lanes[2].blocks.size == 30
  })
}

test "a confirmation that's too late says why" with scenarios, test_tabs {
  play(() => {
    office = three_stand_airport().office
    _ = visit("A", "04T07:00", "04T10:00")
    wait_until("04T07:59")
    tab = ask_to_close(office)
    wait(1m)
    tab.click("Yes, close it")
    expect tab.has_text(css("dialog[open]"), "That time has already passed.")
  })
}

test "a confirmation whose reply is lost is saved once" with scenarios, test_tabs {
  play(() => {
    office = three_stand_airport().office
    id = book_movable_stay()
    tab = ask_to_close(office)
    tab.set_network(:lost_reply(1))
    tab.click("Yes, close it")
    wait(1m)
    expect tab.count(css("dialog[open]")) == 0 and tab.is_visible("Remove Painting")
    expect office.send(Server.bookings.one(id)).history.size == 2
  })
}
