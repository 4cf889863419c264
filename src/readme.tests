// Follows the example in README.md, so change the two together.
import test_tabs { BrowserTab, css }
import server/scenarios
import ./account { signed_in }
import ./main { play }
import ./request_form { pick_type, type_times }

fn ask_for_gulfstream(tab: BrowserTab, registration: Str, arrival: Str, departure: Str) {
  tab.click("Bookings")
  tab.click("Request a stand")
  tab.type("Registration", registration)
  pick_type(tab, "G550")
  expect (tab.value("Wingspan (m)"), tab.value("Length (m)")) == ("28.5", "29.4")
  type_times(tab, arrival, departure)
}

test "the README's example goes from an empty book to a converted pair" with scenarios, test_tabs {
  play(() => {
    tab = signed_in("admin").open_tab("/")
    tab.click("Stands")
    tab.click("Add a stand")
    tab.type("Name", "1")
    tab.type("Shortest stop (minutes)", "60")
    tab.type("Widest wingspan (m)", "30")
    tab.type("Longest aircraft (m)", "30")
    tab.click("Save")
    expect tab.texts(css("tbody td:not(:first-child)")) == ["30.0 × 30.0 m", "60 min", "Open"]

    tab.click("People")
    tab.type("New agency", "Meltemi")
    tab.click("Add agency")
    expect tab.texts(css(".card li")) == ["Meltemi 0 agents"]

    ask_for_gulfstream(tab, "SX-ONE", "10T10:00", "10T12:00")
    expect tab.is_visible("Park for the whole stay")
    tab.click("Book the full stay")
    expect tab.texts(css("h1")) == ["SX-ONE"]
    expect tab.texts(css(".stop-title")) == ["Full stay 2 h Stand 1"]

    ask_for_gulfstream(tab, "SX-TWO", "09T10:00", "11T18:00")
    expect tab.texts(css(".answer h2")) == ["Drop and go"]
    expect tab.texts(css(".stop .clock")) == ["10:00", "11:00", "17:00", "18:00"]
    tab.type("Where will it wait?", "Rhodes")
    tab.click("Accept both stops")
    expect tab.texts(css("h1")) == ["SX-TWO"] and tab.is_visible("Waits at Rhodes")
    expect tab.texts(css(".stop-title")) == ["Drop-off 1 h Stand 1", "Pick-up 1 h Stand 1"]

    tab.click("Bookings")
    tab.click("SX-ONE")
    tab.click("Cancel booking")
    tab.click("Yes, cancel it")
    expect tab.is_visible("Canceled")

    tab.click("Bookings")
    expect tab.is_visible("A full stay has opened for SX-TWO")
    tab.click(css("button", text: "Convert to a full stay"))
    expect tab.is_visible("SX-TWO now has a full stay.")
    expect tab.texts(css("tbody td")) == [
      "SX-TWO Gulfstream G550", "Meltemi", "Tue 9 Mar, 10:00", "Thu 11 Mar, 18:00",
      "Full stay Stand 1", "Expected",
    ]
  })
}
