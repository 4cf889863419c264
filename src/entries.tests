import test_tabs { css }
import server/scenarios { becomes_true }
import ./airport { Airport, book, request }
import ./apron { light_jet }
import ./changes { change }
import ./main { play }
import ./waiting { busy_airport, join, wait_until }

test "the screen shows an agency its own entries, and a coordinator all, oldest first"
    with scenarios, test_tabs {
  play(() => {
    Airport { office, ann, bo } = busy_airport().0
    tab = ann.open_tab("/")
    tab.click("Waiting list")
    expect tab.is_visible("There are no entries here.")

    _ = join(ann, request("SX-Z", "04T10:00", "04T18:00"), "Paros")
    _ = join(bo, request("SX-B", "03T10:00", "03T14:00"))
    _ = join(office, request("SX-A", "02T10:00", "03T12:00"))
    _ = book(ann, request("SX-A", "03T11:00", "03T13:00", light_jet))
    tab.reload()
    expect tab.texts(css("tbody td")) == [
      "SX-Z Jet",
      "Thu 4 Mar, 10:00 – 18:00 A full stay, or two short stops with a wait at Paros",
      "Mon 1 Mar, 11:00 ann",
      "Thu 4 Mar, 08:00",
      "Withdraw",
      "SX-A Jet",
      "Tue 2 Mar, 10:00 – Wed 3 Mar, 12:00 A full stay Passed over, since the aircraft has another booking for some of that time",
      "Mon 1 Mar, 11:00 Admin",
      "Tue 2 Mar, 08:00",
      "Withdraw",
    ]

    everyone = office.open_tab("/waiting")
    expect everyone.texts(css("tbody .registration")) == ["SX-Z", "SX-B", "SX-A"]
    expect everyone.has_text(css("tbody"), "Zephyr")
    everyone.click("Joined")
    expect everyone.texts(css("tbody .registration")) == ["SX-A", "SX-B", "SX-Z"]
  })
}

test "ended entries are listed apart, with how they ended" with scenarios, test_tabs {
  play(() => {
    (Airport { ann, bo, .. }, long) = busy_airport()
    _ = join(ann, request("SX-A", "04T10:00", "04T18:00"))
    _ = join(ann, request("SX-B", "02T10:00", "02T12:00"))
    _ = join(ann, request("SX-C", "03T10:00", "03T12:00"))
    wait_until("02T09:00")
    tab = ann.open_tab("/waiting")
    tab.click("Withdraw SX-C, Wed 3 Mar, 10:00 – 12:00")
    tab.click(css("dialog button", text: "Withdraw"))
    expect tab.texts(css("tbody .registration")) == ["SX-A"]

    change(bo, long, request("SX-LONG", "02T08:00", "02T20:00"))
    expect becomes_true(20s, () => tab.is_visible("There are no entries here."))
    tab.click("Ended")
    expect tab.texts(css("tbody td:last-child")) == [
      "Got its full stay Tue 2 Mar, 09:00",
      "Lapsed Tue 2 Mar, 08:00",
      "Withdrawn Tue 2 Mar, 09:00",
    ]

    tab.click("SX-A")
    expect tab.has_text(css(".history"), "ann asked for this, and it came from the waiting list")
  })
}
