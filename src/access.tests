import server/access_test { Customer }
import server/scenarios { TestClient, anonymous }
import server/two_worlds
import ../share/airport_time { wall }
import ../share/plan { Part }
import ../share/sizes { Dimensions }
import ../share/stand { StandDetails }
import ./account { joined, signed_in }
import ./agencies { agent }
import ./airport {
  Airport, accepting, book, cancel, long_stay_airport, one_stand_airport, open_airport, request,
  seen,
}
import ./changes { change }
import ./apron { heavy_jet, light_jet }
import ./main { play }
import ./people { id_of, invited }
import ./stands
import ./offers
import ./parking
import ./waiting { got, join, joining, waiting_for_times, withdrawing }

// For tests that have no server, where every user is an agent.
pub fn coordinator() -> Viewer {
  Viewer { id: "kostas", is_coordinator: true, agency_id: none }
}

// This fails if a user can see or change what's another's, or use what's only for staff. It finds
// each export by itself. What the app is meant to share is listed here.
test "each route keeps users apart" with scenarios {
  set_time_limit(5m)
  access_test.run(play_with_stand, set_up_users, [
    :shared("/_calls/account/join"),
    :shared("/_calls/reset/*"),
    :shared("/_calls/stands/list"),
    :shared("/_calls/offers/quote"),
    // Anyone may wait for any times, including those that another agency has asked for.
    :shared_input("POST /_calls/waiting/*", "arrival"),
    :shared_input("POST /_calls/waiting/*", "departure"),
  ])
}

fn play_with_stand(scene: fn()) {
  play(() => {
    stand = StandDetails { name: "1", largest: heavy_jet, shortest_stop: 40 }
    _ = signed_in("admin").send(Server.stands.add(stand))
    scene()
  })
}

// The test above lets a `:shared` route send anything. This one plays a scene twice, changing only
// a secret, and fails if any route then sends an outsider something different.
test "only staff can tell what a member's email address is" with scenarios {
  set_time_limit(5m)
  two_worlds.run(play, worlds => {
    Airport { office: admin, bo, .. } = one_stand_airport()
    _ = worlds.secretly_either(
      owner: admin,
      outsiders: [copy bo, anonymous()],
      () => admin.post_call(Server.people.invite("Eve", "eve@example.com", :agent)),
      () => admin.post_call(Server.people.invite("Eve", "eva@example.com", :agent)),
    )

    send_writes(bo)
  })
}

test "an agent can't tell whose aircraft has a stand, or which aircraft it is" with scenarios {
  set_time_limit(5m)
  two_worlds.run(play, worlds => {
    Airport { office, ann, bo } = open_airport()
    cy = agent("cy", "Boreas")
    ids = [copy ann, cy].map(it => it.send(Server.agencies.list())[0].id)
    (first, second) = (
      request("SX-ONE", "02T10:00", "02T18:00"),
      request("SX-TWO", "02T10:00", "02T18:00", size: Dimensions { wingspan: 20.0, length: 25.0 }),
    )
    offer = ann.send(Server.offers.quote(first.visit)).offer else never
    _ = worlds.secretly_either(
      owner: office,
      outsiders: [copy bo, anonymous()],
      () => office.post_call(Server.parking.book(offer, first, ids[0])),
      () => office.post_call(Server.parking.book(offer, second, ids[1])),
    )

    // Nor may being refused because it's in the way.
    around = book(bo, request("SX-BO", "02T08:00", "02T20:00"))
    expect bo.send(Server.parking.convert(seen(bo, around))) fails e and e.kind is :invalid
    moving = Server.parking.move(seen(bo, around), :drop_off, offer.first().stand_id)
    expect bo.send(moving) fails e and e.kind is :forbidden
    bos_agency = bo.send(Server.agencies.list())[0].id
    expect bo.send(Server.parking.book(offer, first, bos_agency)) fails e and e.kind is :invalid
    later = changes.edit_of(
      bo.send(Server.changes.current(around)),
      request("SX-BO", "02T11:00", "02T20:00"),
    )
    expect bo.send(Server.changes.save(around, offer, later)) fails e and e.kind is :invalid

    // Booking the same aircraft at the same time mustn't give it away either.
    id = book(bo, request("SX-ONE", "02T10:00", "02T18:00", size: light_jet))
    change(bo, id, request("SX-TWO", "02T11:00", "02T18:00", size: light_jet))
    send_writes(bo)
  })
}

// Offers and suggestions leave out an aircraft's other visits, so they could tell whose aircraft is
// here.
test "an agent can't find another's aircraft by naming it in a question" with scenarios {
  set_time_limit(5m)
  two_worlds.run(play, worlds => {
    Airport { office, ann, bo } = open_airport()
    ids = office.send(Server.agencies.list()).map(it => it.id)
    anns = ann.send(Server.agencies.list())[0].id
    (first, second) = (
      request("SX-ONE", "02T10:00", "02T12:00", size: light_jet),
      request("SX-TWO", "02T10:00", "02T12:00", size: light_jet),
    )
    offer = ann.send(Server.offers.quote(first.visit)).offer else never
    _ = worlds.secretly_either(
      owner: ann,
      outsiders: [copy bo, anonymous()],
      () => ann.post_call(Server.parking.book(offer, first, anns)),
      () => ann.post_call(Server.parking.book(offer, second, anns)),
    )

    // This is too short, and the nearest times that work overlap the secret visit.
    too_short = request("SX-ONE", "02T10:00", "02T10:20").visit
    id = book(bo, request("SX-BO", "03T10:00", "03T12:00"))
    for registration in ["SX-ONE", "SX-TWO"] {
      expect not bo.send(Server.changes.quote(id, too_short, registration)).nearby.is_empty()
      for agency_id in ids {
        expect not bo.send(Server.offers.quote(too_short, registration, agency_id)).nearby
          .is_empty()
        expect bo.send(Server.offers.quote(first.visit, registration, agency_id)).offer is not none
      }
    }

    send_writes(bo)
  })
}

test "an agent can't tell that another agency has an entry" with scenarios {
  set_time_limit(5m)
  two_worlds.run(play, worlds => {
    Airport { ann, bo, .. } = long_stay_airport().0
    wanted = request("SX-ONE", "05T18:00", "05T22:00")
    _ = worlds.secretly(
      owner: ann,
      outsiders: [copy bo, anonymous()],
      () => ann.post_call(joining(ann, wanted)),
    )

    // Nor by waiting for the same aircraft and times, or booking some of them.
    bo.send(withdrawing(bo, join(bo, wanted)))
    _ = join(bo, wanted)
    _ = book(bo, request("SX-ONE", "05T20:00", "05T22:00"))
    send_writes(bo, "06")
  })
}

test "an agent can't tell whose entry took the room that they freed" with scenarios {
  set_time_limit(5m)
  two_worlds.run(play, worlds => {
    (Airport { office, ann, bo }, long) = long_stay_airport()
    ids = [copy ann, agent("cy", "Boreas")].map(it => it.send(Server.agencies.list())[0].id)
    (first, second) = (
      request("SX-ONE", "03T10:00", "03T18:00"),
      request("SX-TWO", "03T10:00", "03T18:00", size: Dimensions { wingspan: 20.0, length: 25.0 }),
    )
    _ = worlds.secretly_either(
      owner: office,
      outsiders: [copy bo, anonymous()],
      () => office.post_call(Server.waiting.for_request(first, ids[0])),
      () => office.post_call(Server.waiting.for_request(second, ids[1], "Paros")),
    )

    (behind, after) = (join(bo, first), join(bo, request("SX-BO", "04T10:00", "04T18:00")))
    cancel(bo, long)
    expect got(bo, behind).is_empty() and not got(bo, after).is_empty()
    send_writes(bo)
  })
}

// The first test can't have a leaver try a booking, since each only works once.
test "someone who has left can't send a booking that they had ready" with scenarios {
  play(() => {
    Airport { office, ann, bo } = open_airport()
    (clerk, clerk_id) = invited("clerk", :coordinator)
    (ann_id, booking) =
      (id_of(office, "ann"), accepting(ann, request("SX-ANN", "02T10:00", "02T18:00")))
    office.send(Server.people.set_disabled(clerk_id, true))
    expect clerk.send(booking) fails e and e.kind is :signed_out

    office.send(Server.agencies.assign(ann_id, none))
    expect ann.send(booking) fails e and e.kind is :forbidden
    office.send(Server.agencies.assign(ann_id, bo.send(Server.agencies.list())[0].id))
    expect ann.send(booking) fails e and e.kind is :not_found

    _ = office.send(booking)
  })
}

// two_worlds can't make up these calls, so an outsider sends them in each scene.
fn send_writes(user: TestClient, day: Str = "05") {
  id = pair_with_opening("bo", user, day)
  change(user, id, request("SX-NEW", "{day}T10:00", "{day}T18:00"))
  user.send(Server.parking.convert(seen(user, id)))

  // A closure's preview would name any aircraft that's here this week.
  (start, end) = (wall("2027-03-02T00:00"), wall("2027-03-08T00:00"))
  for stand in user.send(Server.stands.list()) {
    expect user.send(Server.stands.preview_closure(stand.id, start, end)) fails e
      and e.kind is :forbidden
  }

  _ = invited("di")  // This has a visitor choose a password.
}

// List what a lower role may use after `except`, so that a route that's added later is refused too.
const only_for_admins = """
  /_calls/people/* except /_calls/people/list /_calls/people/invite /_calls/people/withdraw
  /_calls/people/set_disabled
  """

// This is called for each of two users, on one server. If the test can't make an export work, it
// prints a line to add here, and a release waits for that.
fn set_up_users(name: Str) -> Customer {
  (user, signed_out, admin) =
    (agent(name, "{name} Handling"), joined("old-{name}"), signed_in("admin"))
  expect signed_out.post("/_calls/sign_out", "").status() == 204
  ((clerk, _), (leaver, leaver_id)) =
    (invited("clerk-{name}", :coordinator), invited("left-{name}", :coordinator))
  set_up_bookings(name, user, admin)
  Customer {
    people: [user],
    staff: [copy admin, copy clerk],  // They may see every user's data.
    staff_only: [
      "/_calls/people/*",
      "/_calls/stands/* except /_calls/stands/list",
      "/_calls/parking/move",
      "/_calls/agencies/add",
      "/_calls/agencies/assign",
    ],
    refused: [(signed_out, "/_calls/account/my_name"), (clerk, only_for_admins)],
    leavers: [(leaver, admin.new_call(Server.people.set_disabled(leaver_id, true)))],
  }
}

// Each agency has days of its own. The test can't make up these calls, so it copies them.
fn set_up_bookings(name: Str, user: TestClient, admin: TestClient) {
  is_first = name == access_test.names[0]
  days: List<Text> = if is_first { ["02", "03", "04"] } else { ["05", "06", "07"] }

  user.send(Server.parking.convert(seen(user, pair_with_opening(name, user, days[0]))))
  pair_id = pair_with_opening(name, user, days[1])
  change(user, pair_id, request("SX-C{days[1]}", "{days[1]}T10:00", "{days[1]}T18:00"))
  stand_id = admin.send(Server.stands.list())[0].id
  for part in [Part.drop_off, :pick_up] {
    admin.send(Server.parking.move(seen(admin, pair_id), part, stand_id))
  }

  // If these were two hours apart, one's time in UTC would look like a leak of the other's Greek
  // time.
  hour = if is_first { 14 } else { 17 }
  var today = request("SX-{hour}", "01T{hour}:00", "01T{hour}:45")
  id = book(user, today)
  today.flight.model = "{name} jet"
  change(user, id, today)

  (start, end) = (wall("2027-03-{days[2]}T10:00"), wall("2027-03-{days[2]}T12:00"))
  admin.send(Server.stands.close(stand_id, start, end, "Painting"))

  // The aircraft's other visit keeps this waiting, however many stands the test adds.
  var wanted = request("SX-W{days[2]}", "{days[2]}T10:00", "{days[2]}T16:00")
  wanted.flight.model = "{name} jet"
  entry_id = join(user, wanted)
  if got(user, entry_id).is_empty() {
    _ = book(user, request("SX-W{days[2]}", "{days[2]}T15:00", "{days[2]}T19:00"))
  }
}

fn pair_with_opening(name: Str, user: TestClient, day: Str) -> Text {
  // The access test has coordinators add stands, so this takes them all, for the longest that a
  // shortest stop can be.
  var in_the_way = List<Text>()
  loop {
    noon = request("SX-A{day}{in_the_way.size}", "{day}T12:00", "{day}T16:00")
    if user.send(Server.offers.quote(noon.visit)).offer is none { break }
    in_the_way.push(book(user, noon))
  }

  var wanted = request("SX-B{day}", "{day}T10:00", "{day}T18:00")
  wanted.flight.model = "{name} jet"
  id = book(user, wanted)

  // Each way of joining the waiting list is made once, for the tests to copy.
  noon = request("SX-W{day}", "{day}T12:00", "{day}T16:00")
  for call in [
    joining(user, noon),
    Server.waiting.for_full_stay(seen(user, id)),
    waiting_for_times(id, noon),
  ] {
    user.send(withdrawing(user, user.send(call)))
  }

  for other_id in in_the_way { cancel(user, other_id) }
  id
}
