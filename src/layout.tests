// Text has to be readable in full, on a phone or anything wider. These run in Chromium.
import calls { Edit }
import test_tabs { BrowserTab, css }
import server/scenarios { TestClient }
import ../share/stand { StandDetails }
import ./airport { Airport, book, open_airport, request, seen, three_stand_airport }
import ./clearing { stand_id }
import ./main { play }
import ./waiting { wait_until }
import ./stands
import ./parking

fn is_cut_off(tab: BrowserTab, selector: Str) -> Bool {
  tab.overflows_horizontally(css(selector)) or tab.overflows_horizontally(css("html"))
}

fn rename(office: TestClient, name: Str, new_name: Str) {
  id = stand_id(office, name)
  details = office.send(Server.stands.one(id)).details
  renamed = Edit.of(details, StandDetails { ..details, name: new_name })
  _ = office.send(Server.stands.update(id, renamed))
}

test "case 8: a history shows the whole reason, the tick and the times" with scenarios, test_tabs {
  play(() => {
    Airport { office, ann, .. } = three_stand_airport()
    id = book(ann, request("SX-A", "02T10:00", "02T18:00"))
    wait_until("02T11:00")
    reason = "Crew out of hours. Please rebook for Saturday 9:00".repeat(10)
    office.send(Server.parking.cancel(seen(office, id), reason, stand_id(office, "2")))

    tab = ann.open_tab("/bookings/{id}")
    tab.resize(each(390, 1280), 800)
    expect tab.texts(css(".history small")) == [
      "Full stay · Stand 2 · Tue 2 Mar, 10:00 – 18:00",
      reason,
      "Admin confirmed that the aircraft was not on stand 2",
    ]
    expect not is_cut_off(tab, ".history *")
  })
}

test "case 8: a phone shows when a waiting pair's entry lapses" with scenarios, test_tabs {
  play(() => {
    airport = open_airport()
    (ann, id) = (airport.ann, airport.book_pair().0)
    _ = ann.send(Server.waiting.for_full_stay(seen(ann, id)))
    tab = ann.open_tab("/bookings/{id}")
    tab.resize(390, 800)
    expect tab.has_text(css(".entry"), "Lapses on Tue 2 Mar, 08:00")
    expect not is_cut_off(tab, ".entry *")
  })
}

test "case 8: a phone's chart shows each stand's whole name" with scenarios, test_tabs {
  play(() => {
    office = open_airport().office
    for number in ["1", "2"] { rename(office, number, "Apron North{number}") }
    tab = office.open_tab("/apron")
    tab.resize(390, 800)
    expect tab.texts(css(".lane-name .stand-sign")) == ["Apron North1", "Apron North2"]
    expect not is_cut_off(tab, ".lane-name, .lane-name *")
  })
}
