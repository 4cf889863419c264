// A small airport for scenes, and short ways to use it.
import calls { ExportCall, Seen }
import server/scenarios { TestClient }
import ../share/airport_time { day_and_clock, wall }
import ../share/flight { Flight }
import ../share/plan { Plan }
import ../share/request { Request, Visit }
import ../share/sizes { Dimensions, Meters }
import ../share/stand { StandDetails }
import ./account { signed_in }
import ./agencies { agent }
import ./apron { heavy_jet, light_jet }
import ./bookings { Reservation }
import ./offers
import ./parking
import ./stands

// Ann works for Meltemi, and Bo for Zephyr.
pub data Airport { office: TestClient, ann: TestClient, bo: TestClient }

// Stand 1 takes a light jet for 40 minutes or more, and stand 2 a heavy one for an hour or more.
pub fn open_airport() -> Airport {
  office = signed_in("admin")
  _ = office.send(Server.stands.add(StandDetails {
    name: "1",
    largest: light_jet,
    shortest_stop: 40,
  }))

  _ = office.send(Server.stands.add(StandDetails {
    name: "2",
    largest: heavy_jet,
    shortest_stop: 60,
  }))

  Airport { office, ann: agent("ann", "Meltemi"), bo: agent("bo", "Zephyr") }
}

// Stand 1 is the only one, and takes a heavy jet.
pub fn one_stand_airport(shortest_stop: Int = 40) -> Airport {
  office = signed_in("admin")
  _ = office.send(Server.stands.add(StandDetails { name: "1", largest: heavy_jet, shortest_stop }))
  Airport { office, ann: agent("ann", "Meltemi"), bo: agent("bo", "Zephyr") }
}

// Stand 1 takes 20 × 25 m, stand 2 takes 30 × 30 m and stand 3 takes 36 × 40 m, each for an hour or
// more.
pub fn three_stand_airport() -> Airport {
  office = signed_in("admin")
  sizes: List<(Meters, Meters)> = [(20.0, 25.0), (30.0, 30.0), (36.0, 40.0)]
  for i, (wingspan, length) in sizes {
    largest = Dimensions { wingspan, length }
    _ = office.send(Server.stands.add(StandDetails { name: "{i + 1}", largest, shortest_stop: 60 }))
  }

  Airport { office, ann: agent("ann", "Meltemi"), bo: agent("bo", "Zephyr") }
}

// A scene starts on Monday 1 March 2027 at 11:00, Greek time. "02T10:00" is the next morning.
pub fn request(
  registration: Str,
  arrival: Str,
  departure: Str,
  size: Dimensions = heavy_jet,
) -> Request {
  Request {
    visit: Visit {
      size,
      arrival: wall("2027-03-{arrival}"),
      departure: wall("2027-03-{departure}"),
    },
    flight: Flight { registration, model: "Jet", waits_at: "Athens" },
  }
}

// The call that accepts whatever is on offer now.
pub fn accepting(person: TestClient, wanted: Request) -> ExportCall<Text> {
  quote = person.send(Server.offers.quote(wanted.visit))
  offer = quote.offer else panic("no offer: {quote.refusal}")
  Server.parking.book(offer, wanted, person.send(Server.agencies.list())[0].id)
}

pub fn book(person: TestClient, wanted: Request) -> Text { person.send(accepting(person, wanted)) }

// Each stop's stand and times, as in "2: Tue 2 Mar, 10:00 – 11:00".
pub fn stops(person: TestClient, plan: Plan?) -> List<Text> {
  listed = person.send(Server.stands.list())
  (plan else return []).parts().map(((_, stop)) => {
    name = listed.first_where(it => it.id == stop.stand_id)?.details.name else "?"
    "{name}: {airport_time.from_to(stop.period)}"
  })
}

pub fn offered(person: TestClient, wanted: Request) -> List<Text> {
  stops(person, person.send(Server.offers.quote(wanted.visit)).offer)
}

// The same flight, at the times of a suggestion.
pub fn at_times_of(wanted: Request, plan: Plan) -> Request {
  stay = plan.stay()
  (arrival, departure) = (airport_time.local(stay.start), airport_time.local(stay.end))
  Request { ..wanted, visit: Visit { ..wanted.visit, arrival, departure } }
}

pub fn seen(person: TestClient, id: Str) -> Seen<Reservation> {
  Seen.of(person.send(Server.bookings.one(id)).summary.reservation)
}

pub fn held(person: TestClient, id: Str) -> List<Text> {
  stops(person, seen(person, id).value.plan)
}

pub fn cancel(person: TestClient, id: Str) {
  person.send(Server.parking.cancel(seen(person, id), ""))
}

// Gives Ann two short stops on stand 2, on 2 and 4 March, either side of a stay of Bo's. Returns
// the ids of her booking and his.
pub fn Airport.book_pair(self) -> (Text, Text) {
  bos = book(@bo, request("SX-BO", "03T10:00", "03T12:00"))
  (book(@ann, request("SX-ANN", "02T10:00", "04T18:00")), bos)
}

pub const anns_stops: List<Text> = ["2: Tue 2 Mar, 10:00 – 11:00", "2: Thu 4 Mar, 17:00 – 18:00"]
pub const anns_full_stay: List<Text> = ["2: Tue 2 Mar, 10:00 – Thu 4 Mar, 18:00"]
