// The airports that scenes start from, and short ways to use them.
import calls { Edit, ExportCall, Seen }
import server/scenarios { TestClient, checkpoint, wait }
import ../share/airport_time { greek, wall }
import ../share/flight { Flight }
import ../share/plan { Plan }
import ../share/request { Request, Visit }
import ../share/sizes { Dimensions }
import ../share/stand { StandDetails }
import ./account { signed_in }
import ./agencies { agent }
import ./apron { heavy_jet, light_jet }
import ./bookings { Reservation }
import ./offers
import ./parking
import ./stands

// ## Airports

// Ann works for Meltemi, and Bo for Zephyr.
pub data Airport { office: TestClient, ann: TestClient, bo: TestClient }

fn staffed(office: TestClient) -> Airport {
  Airport { office, ann: agent("ann", "Meltemi"), bo: agent("bo", "Zephyr") }
}

// Stand 1 takes a light jet for 40 minutes or more, and stand 2 a heavy one for an hour or more.
pub fn open_airport() -> Airport {
  office = signed_in("admin")
  _ = (add_stand(office, "1", light_jet, shortest_stop: 40), add_stand(office, "2"))
  staffed(office)
}

// The same, where Bo's SX-LONG has stand 2 from Tuesday 08:00 to Friday 20:00. Returns that
// booking's id too.
pub fn long_stay_airport() -> (Airport, Text) {
  airport = open_airport()
  id = book(airport.bo, request("SX-LONG", "02T08:00", "05T20:00"))
  (airport, id)
}

// Stand 1 is the only one, and takes a heavy jet.
pub fn one_stand_airport(shortest_stop: Int = 40) -> Airport {
  office = signed_in("admin")
  _ = add_stand(office, "1", shortest_stop: shortest_stop)
  staffed(office)
}

// Each stand is larger than the one before, and stand 2 is the first that takes a heavy jet.
pub fn three_stand_airport() -> Airport {
  office = signed_in("admin")
  _ = add_stand(office, "1", Dimensions { wingspan: 20.0, length: 25.0 })
  _ = add_stand(office, "2")
  _ = add_stand(office, "3", Dimensions { wingspan: 36.0, length: 40.0 })
  staffed(office)
}

// ## Stands

// Returns its id.
pub fn add_stand(
  office: TestClient,
  name: Str,
  largest: Dimensions = heavy_jet,
  shortest_stop: Int = 60,
) -> Text {
  office.send(Server.stands.add(StandDetails { name, largest, shortest_stop }))
}

pub fn stand_id(person: TestClient, name: Str) -> Text {
  person.send(Server.stands.list()).first_where(it => it.details.name == name)?.id else never
}

pub fn edit_stand(office: TestClient, name: Str, make_edit: fn(edit StandDetails)) {
  id = stand_id(office, name)
  details = office.send(Server.stands.one(id)).details
  var edited = copy details
  make_edit(edit edited)
  _ = office.send(Server.stands.update(id, Edit.of(details, edited)))
}

// ## Times and bookings
// A scene starts on Monday 1 March 2027 at 11:00, Greek time. "02T10:00" is the next morning.

pub fn wait_until(time: Str) {
  wait(greek("2027-03-{time}") - Moment.from_ms(checkpoint().at))
}

pub fn request(
  registration: Str,
  arrival: Str,
  departure: Str,
  size: Dimensions = heavy_jet,
) -> Request {
  Request {
    visit: Visit {
      size,
      arrival: wall("2027-03-{arrival}"),
      departure: wall("2027-03-{departure}"),
    },
    flight: Flight { registration, model: "Jet", waits_at: "Athens" },
  }
}

// The call that accepts whatever is on offer now.
pub fn accepting(person: TestClient, wanted: Request) -> ExportCall<Text> {
  quote = person.send(Server.offers.quote(wanted.visit))
  offer = quote.offer else panic("no offer: {quote.refusal}")
  Server.parking.book(offer, wanted, person.send(Server.agencies.list())[0].id)
}

pub fn book(person: TestClient, wanted: Request) -> Text { person.send(accepting(person, wanted)) }

// Each stop's stand and times, as in "2: Tue 2 Mar, 10:00 – 11:00".
pub fn stops(person: TestClient, plan: Plan?) -> List<Text> {
  listed = person.send(Server.stands.list())
  (plan else return []).parts().map(((_, stop)) => {
    name = listed.first_where(it => it.id == stop.stand_id)?.details.name else "?"
    "{name}: {airport_time.from_to(stop.period)}"
  })
}

pub fn offered(person: TestClient, wanted: Request) -> List<Text> {
  stops(person, person.send(Server.offers.quote(wanted.visit)).offer)
}

// The same flight, at the times of a suggestion.
pub fn at_times_of(wanted: Request, plan: Plan) -> Request {
  stay = plan.stay()
  (arrival, departure) = (airport_time.local(stay.start), airport_time.local(stay.end))
  Request { ..wanted, visit: Visit { ..wanted.visit, arrival, departure } }
}

pub fn seen(person: TestClient, id: Str) -> Seen<Reservation> {
  Seen.of(person.send(Server.bookings.one(id)).summary.reservation)
}

pub fn held(person: TestClient, id: Str) -> List<Text> {
  stops(person, seen(person, id).value.plan)
}

pub fn cancel(person: TestClient, id: Str) {
  person.send(Server.parking.cancel(seen(person, id), ""))
}

// Gives Ann two short stops on stand 2, on 2 and 4 March, either side of a stay of Bo's. Returns
// the ids of her booking and his.
pub fn Airport.book_pair(self) -> (Text, Text) {
  bos = book(@bo, request("SX-BO", "03T10:00", "03T12:00"))
  (book(@ann, request("SX-ANN", "02T10:00", "04T18:00")), bos)
}

pub const anns_stops: List<Text> = ["2: Tue 2 Mar, 10:00 – 11:00", "2: Thu 4 Mar, 17:00 – 18:00"]
pub const anns_full_stay: List<Text> = ["2: Tue 2 Mar, 10:00 – Thu 4 Mar, 18:00"]
