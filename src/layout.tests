// Text has to be readable in full, on a phone or anything wider. These run in Chromium.
import test_tabs { BrowserTab, css }
import server/scenarios
import ../share/airport_time { wall }
import ../share/flight { Flight }
import ./agencies { agent }
import ./airport {
  Airport, book, edit_stand, open_airport, request, seen, stand_id, three_stand_airport, wait_until,
}
import ./main { play }
import ./waiting { waiting_for_times }
import ./stands
import ./parking

fn is_cut_off(tab: BrowserTab, selector: Str) -> Bool {
  tab.overflows_horizontally(css(selector)) or tab.overflows_horizontally(css("html"))
}

test "a history shows the whole reason, the tick and the times" with scenarios, test_tabs {
  play(() => {
    Airport { office, ann, .. } = three_stand_airport()
    id = book(ann, request("SX-A", "02T10:00", "02T18:00"))
    wait_until("02T11:00")
    reason = "Crew out of hours. Please rebook for Saturday 9:00".repeat(10)
    office.send(Server.parking.cancel(seen(office, id), reason, stand_id(office, "2")))

    tab = ann.open_tab("/bookings/{id}")
    tab.resize(each(390, 1280), 800)
    expect tab.texts(css(".history small")) == [
      "Full stay · Stand 2 · Tue 2 Mar, 10:00 – 18:00",
      reason,
      "Admin confirmed that the aircraft was not on stand 2",
    ]
    expect not is_cut_off(tab, ".history *")
  })
}

test "a phone shows when a waiting pair's entry lapses" with scenarios, test_tabs {
  play(() => {
    airport = open_airport()
    (ann, id) = (airport.ann, airport.book_pair().0)
    _ = ann.send(Server.waiting.for_full_stay(seen(ann, id)))
    tab = ann.open_tab("/bookings/{id}")
    tab.resize(390, 800)
    expect tab.has_text(css(".entry"), "Lapses on Tue 2 Mar, 08:00")
    expect not is_cut_off(tab, ".entry *")
  })
}

test "a phone's chart shows each stand's whole name" with scenarios, test_tabs {
  play(() => {
    office = open_airport().office
    for number in ["1", "2"] {
      edit_stand(office, number, it => it.name = "Apron North{number}")
    }

    tab = office.open_tab("/apron")
    tab.resize(390, 800)
    expect tab.texts(css(".lane-name .stand-sign")) == ["Apron North1", "Apron North2"]
    expect not is_cut_off(tab, ".lane-name, .lane-name *")
  })
}

// ## Every screen

// A text of just this length, which is either words or one long word of the widest letter.
fn longest(length: Int, has_spaces: Bool) -> Text {
  (if has_spaces { "Crew out of hours. " } else { "W" }).repeat(length)[..length]
}

// Fills the book with the longest texts that it takes, and returns the screens that show them.
fn screens_with_long_texts(airport: Airport, has_spaces: Bool) -> List<Text> {
  Airport { office, .. } = airport
  (short, long) = (longest(60, has_spaces), longest(500, has_spaces))
  (pair_id, in_the_way) = airport.book_pair()
  _ = office.send(Server.waiting.for_full_stay(seen(office, pair_id)))

  cy = agent("w".repeat(60), short)
  var wanted = request("WWWWWWWWWW", "01T18:00", "05T18:00")
  wanted.flight = Flight { ..wanted.flight, model: short, waits_at: short, note: long }
  id = book(cy, wanted)
  _ = cy.send(waiting_for_times(id, request("SX-A", "03T10:00", "03T12:00"), short))
  cy.send(Server.parking.cancel(seen(cy, id), long))
  kept_id = book(cy, wanted)
  _ = cy.send(waiting_for_times(kept_id, request("SX-A", "03T10:00", "03T12:00"), short))

  small = stand_id(office, "1")
  office.send(Server.stands.close(small, wall("2027-03-01T12:00"), wall("2027-03-02T12:00"), short))
  for name in ["1", "2"] {
    edit_stand(office, name, it => it.name = "{longest(11, has_spaces)}{name}")
  }

  screens: List<Text> = ["/", "/waiting", "/apron", "/apron?span=week", "/stands", "/people"]
  screens
    + ["/stands/{small}", "/bookings/{kept_id}/change"]
    + [pair_id, in_the_way, id, kept_id].map(it => "/bookings/{it}")
}

// All that holds text, apart from the chart's bars, which have theirs in a tooltip.
const text_holders = "h1, h2, p, td, .list > li, .list > li > div:first-of-type, .list small, .lines > *, .itinerary *, .lane-name"

test "no screen cuts off its text, however long that is" with scenarios, test_tabs {
  set_time_limit(3m)
  play(() => {
    airport = open_airport()
    tab = airport.office.open_tab("/")
    for address in screens_with_long_texts(airport, each(true, false)) {
      tab.visit(address)
      for width in [390, 600, 800, 1024, 1280] {
        tab.resize(width, 800)
        expect not is_cut_off(tab, text_holders)
      }
    }
  })
}
