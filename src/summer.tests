// A crowded week at a realistic airport.
import calls { Seen }
import random
import server/scenarios { TestClient, wait }
import ../share/airport_time { greek }
import ../share/flight { Flight }
import ../share/request { Request, Visit }
import ../share/sizes { Dimensions, Meters }
import ../share/stand { StandDetails }
import ./account { signed_in }
import ./agencies { agent }
import ./airport { Airport, book, cancel }
import ./listing
import ./main { play }
import ./offers
import ./schedule
import ./stands
import ./parking

const stand_list: List<(Text, Meters, Meters, Int)> = [
  ("1", 18.0, 18.0, 30), ("2", 18.0, 18.0, 30), ("3", 24.0, 27.0, 40), ("4", 24.0, 27.0, 40),
  ("5", 32.0, 34.0, 45), ("6", 32.0, 34.0, 45), ("7", 36.0, 40.0, 60),
]

const fleet: List<(Text, Meters, Meters)> = [
  ("Embraer Phenom 300", 16.0, 15.7),
  ("Cessna Citation XLS", 17.2, 16.0),
  ("Bombardier Challenger 350", 21.1, 21.0),
  ("Embraer Legacy 650", 21.2, 26.4),
  ("Dassault Falcon 7X", 26.3, 23.4),
  ("Gulfstream G650", 30.4, 30.5),
]

fn some_request(edit rng: random.Rng, number: Int) -> Request {
  (model, wingspan, length) = fleet[rng.below(fleet.size)]
  arrival = greek("2027-03-02T07:00") + 24h * rng.below(6) + 15m * rng.below(44)
  departure = arrival + 24h * rng.below(3) + 15m * (8 + rng.below(16))
  prefix = ["9H-V", "OE-L", "CS-D", "D-CA", "HB-J"][number % 5]
  Request {
    visit: Visit {
      size: Dimensions { wingspan, length },
      arrival: airport_time.local(arrival),
      departure: airport_time.local(departure),
    },
    flight: Flight {
      registration: "{prefix}{Char(u8(65 + number % 26))}{Char(u8(70 + number / 26))}",
      model,
      waits_at: "Athens (LGAV)",
    },
  }
}

// Two agencies ask for far more than there's room for, and cancel a few.
pub fn crowded_airport(seed: u64 = 3) -> Airport {
  office = signed_in("admin")
  for (name, wingspan, length, shortest_stop) in stand_list {
    _ = office.send(Server.stands.add(StandDetails {
      name,
      largest: Dimensions { wingspan, length },
      shortest_stop,
    }))
  }

  agents = [agent("eleni", "Meltemi Aviation"), agent("nikos", "Zephyr Handling")]
  var rng = random.new(seed), ids = List<Text>()
  for number in 0..70 {
    (person, wanted) = (agents[number % 2], some_request(edit rng, number))
    if person.send(Server.offers.quote(wanted.visit)).offer is not none {
      ids.push(book(person, wanted))
    }
  }

  for i in 0..ids.size by 4 { cancel(office, ids[i]) }
  Airport { office, ann: agents[0], bo: agents[1] }
}

test "after a crowded week's converting, every aircraft fits and has its stand to itself"
    with scenarios {
  set_time_limit(2m)
  play(() => {
    office = crowded_airport(seed: each(1, 2, 3)).office
    before = office.send(Server.listing.overview())
    expect not before.openings.is_empty()

    // Some of these want the same stand, so not all can succeed.
    converted = before.openings.count(opening => {
      office.post_call(Server.parking.convert(Seen.of(opening.summary.reservation))).status() < 300
    })

    after = office.send(Server.listing.overview())
    expect converted > 0
    expect (after.full_stays, after.pairs)
      == (before.full_stays + converted, before.pairs - converted)

    lanes = office.send(Server.schedule.days(none, 14)).lanes
    expect lanes.sum(lane => lane.blocks.size) == after.full_stays + 2 * after.pairs
    for lane in lanes {
      for i, block in lane.blocks {
        expect i == 0 or lane.blocks[i - 1].period.end <= block.period.start
        :visit(visitor) = block.use else never
        (_, wingspan, length) = fleet.first_where(it => it.0 == visitor.model) else never
        expect wingspan <= lane.stand.largest.wingspan and length <= lane.stand.largest.length
      }
    }
  })
}
