import test_tabs { css }
import server/scenarios { becomes_true }
import ./airport {
  Airport, anns_stops, book, cancel, held, long_stay_airport, open_airport, request, wait_until,
}
import ./apron { light_jet }
import ./changes { change }
import ./main { play }
import ./request_form { fill_in }
import ./waiting { join, on_shelf }

test "the screen shows an agency its own entries, and a coordinator all, oldest first"
    with scenarios, test_tabs {
  play(() => {
    Airport { office, ann, bo } = long_stay_airport().0
    tab = ann.open_tab("/")
    tab.click("Waiting list")
    expect tab.is_visible("There are no entries here.")

    _ = join(ann, request("SX-Z", "04T10:00", "04T18:00"), "Paros")
    _ = join(bo, request("SX-B", "03T10:00", "03T14:00"))
    _ = join(office, request("SX-A", "02T10:00", "03T12:00"))
    _ = book(ann, request("SX-A", "03T11:00", "03T13:00", light_jet))
    tab.reload()
    expect tab.texts(css("tbody td")) == [
      "SX-Z Jet",
      "Thu 4 Mar, 10:00 – 18:00 A full stay, or two short stops with a wait at Paros",
      "Mon 1 Mar, 11:00 ann",
      "Thu 4 Mar, 08:00",
      "Withdraw",
      "SX-A Jet",
      "Tue 2 Mar, 10:00 – Wed 3 Mar, 12:00 A full stay Passed over, since the aircraft has another booking for some of that time",
      "Mon 1 Mar, 11:00 Admin",
      "Tue 2 Mar, 08:00",
      "Withdraw",
    ]

    everyone = office.open_tab("/waiting")
    expect everyone.texts(css("tbody .registration")) == ["SX-Z", "SX-B", "SX-A"]
    expect everyone.has_text(css("tbody"), "Zephyr")
    everyone.click("Joined")
    expect everyone.texts(css("tbody .registration")) == ["SX-A", "SX-B", "SX-Z"]
  })
}

test "ended entries are listed apart, with how they ended" with scenarios, test_tabs {
  play(() => {
    (Airport { ann, bo, .. }, long) = long_stay_airport()
    _ = join(ann, request("SX-A", "04T10:00", "04T18:00"))
    _ = join(ann, request("SX-B", "02T10:00", "02T12:00"))
    _ = join(ann, request("SX-C", "03T10:00", "03T12:00"))
    wait_until("02T09:00")
    tab = ann.open_tab("/waiting")
    tab.click("Withdraw SX-C, Wed 3 Mar, 10:00 – 12:00")
    tab.click(css("dialog button", text: "Withdraw"))
    expect tab.texts(css("tbody .registration")) == ["SX-A"]

    change(bo, long, request("SX-LONG", "02T08:00", "02T20:00"))
    expect becomes_true(20s, () => tab.is_visible("There are no entries here."))
    tab.click("Ended")
    expect tab.texts(css("tbody td:last-child")) == [
      "Got its full stay Tue 2 Mar, 09:00",
      "Lapsed Tue 2 Mar, 08:00",
      "Withdrawn Tue 2 Mar, 09:00",
    ]

    tab.click("SX-A")
    expect tab.has_text(css(".history"), "ann asked for this, and it came from the waiting list")
  })
}

const join_button = "Join the waiting list"
const pair_field = "To take two short stops meanwhile, say where it would wait (optional)"

test "a request that's offered no full stay joins from its form" with scenarios, test_tabs {
  set_time_limit(2m)
  play(() => {
    Airport { office, ann, bo } = long_stay_airport().0
    is_coordinator = each(false, true)
    tab = (if is_coordinator { office } else { ann }).open_tab("/request")
    if is_coordinator { tab.type("Agency", "Meltemi") }
    fill_in(tab, none, "06T10:00", "06T14:00")
    expect tab.is_visible("Book the full stay") and not tab.is_visible(join_button)

    fill_in(tab, none, "03T10:00", "03T10:30")
    tab.click(join_button)
    expect tab.address() == "/request" and tab.count(css(".field-error")) == 1
    tab.type("Registration", "SX-A")
    tab.click(join_button)
    expect tab.has_text(css(".form-error"), "The shortest stop for this aircraft is 1 h.")

    fill_in(tab, none, "03T10:00", "03T14:00")
    tab.type(pair_field, "Paros")
    tab.click(join_button)
    expect tab.address() == "/waiting" and tab.is_visible("It's on the waiting list.")
    expect tab.texts(css("tbody td"))
      .has("Wed 3 Mar, 10:00 – 14:00 A full stay, or two short stops with a wait at Paros")
    expect on_shelf(ann, :waiting) == ["SX-A"] and on_shelf(bo, :waiting).is_empty()

    // The next request starts afresh, so it doesn't agree to a pair unawares.
    tab.visit("/request")
    fill_in(tab, none, "03T10:00", "03T14:00")
    expect tab.value("Registration") == "" and tab.value(pair_field) == ""
  })
}

test "a request that's offered a pair takes it by the list only if it agrees there"
    with scenarios, test_tabs {
  play(() => {
    Airport { ann, bo, .. } = open_airport()
    _ = book(bo, request("SX-BO", "03T10:00", "03T12:00"))
    (tab, agrees) = (ann.open_tab("/request"), each(false, true))
    fill_in(tab, "SX-A", "02T10:00", "04T18:00")
    tab.type("Where will it wait?", "Kos")
    if agrees { tab.type(pair_field, "Paros") }
    tab.press_in(pair_field, "enter")
    expect tab.address() == "/request"

    tab.click(join_button)
    expect on_shelf(ann, :waiting) == ["SX-A"]
    expect if agrees { tab.is_visible("Waits at Paros") } else { tab.address() == "/waiting" }
  })
}

test "a request whose room opens on its way to the server says that it's booked"
    with scenarios, test_tabs {
  play(() => {
    (Airport { ann, bo, .. }, long) = long_stay_airport()
    tab = ann.open_tab("/request")
    fill_in(tab, "SX-A", "03T10:00", "03T14:00")
    tab.set_network(:late_request(2s))
    tab.click(join_button)
    cancel(bo, long)
    tab.set_network(:ok)
    expect becomes_true(20s, () => tab.is_visible("There was room after all, so it's booked."))
    expect becomes_true(20s, () => tab.has_text(css("main"), "Got its full stay on Mon 1 Mar"))
  })
}

test "a pair waits for its full stay from its page, which shows the entry"
    with scenarios, test_tabs {
  play(() => {
    airport = open_airport()
    (id, in_the_way) = airport.book_pair()
    tab = airport.ann.open_tab("/bookings/{id}")
    expect tab.count(css(".entry")) == 0
    tab.click("Wait for the full stay")
    expect tab.texts(css(".entry .lines")) == [
      "Tue 2 Mar, 10:00 – Thu 4 Mar, 18:00 A full stay ann joined on Mon 1 Mar, 11:00 · Lapses on Tue 2 Mar, 08:00",
    ]
    expect not tab.is_visible("Wait for the full stay")

    tab.click("Withdraw SX-ANN, Tue 2 Mar, 10:00 – Thu 4 Mar, 18:00")
    tab.click(css("dialog button", text: "Withdraw"))
    expect tab.has_text(css(".entry"), "Withdrawn on Mon 1 Mar, 11:00")

    tab.click("Wait for the full stay")
    cancel(airport.bo, in_the_way)
    expect becomes_true(20s, () => tab.has_text(css(".entry"), "Got its full stay on Mon 1 Mar"))
    expect tab.texts(css(".history li > div"))[1]
      == "ann asked for this, and it came from the waiting list Full stay · Stand 2 · Tue 2 Mar, 10:00 – Thu 4 Mar, 18:00"
  })
}

test "a booking waits for other times from its change form, with the size that it has"
    with scenarios, test_tabs {
  play(() => {
    airport = open_airport()
    id = airport.book_pair().0
    tab = airport.ann.open_tab("/bookings/{id}/change")
    expect not tab.is_visible(join_button)
    tab.type("Arrival (Greek time)", "2027-03-03T11:00")
    tab.type("Wingspan (m)", "29")
    expect not tab.is_visible(join_button)

    tab.type("Wingspan (m)", "30")
    tab.type(pair_field, "Paros")
    tab.click(join_button)
    expect tab.address() == "/bookings/{id}" and held(airport.ann, id) == anns_stops
    expect tab.has_text(css(".entry"), "Wed 3 Mar, 11:00 – Thu 4 Mar, 18:00")
    expect tab.has_text(css(".entry"), "with a wait at Paros")

    tab.click("Change")
    expect tab.value("Arrival (Greek time)") == "2027-03-02T10:00"
  })
}
