// Proves that an agent learns nothing of another agency's aircraft. Nothing calls this code.
// Each function makes one call on two books that look alike to the caller, and claims that the
// replies or the refusals are identical.
import server/backend { Now, User }
import ../share/request { Visit }
import ./access
import ./alike { look_alike }
import ./nearby
import ./offers
import ./roles { Role }
import ./state { State }

type Outcome<T, E> = replied(T) | refused(E)

fn outcome<T, E>(call: fn() -> T fails E) -> Outcome<T, E> {
  :replied(call() catch refusal { return :refused(refusal) })
}

spec fn look_alike_to(user: User, one: State, other: State) -> Bool {
  user.role < Role.coordinator.rank() and look_alike(one, other, one.agents.row(user.id))
}

pub fn quote_is_the_same(
  user: User,
  one: State,
  other: State,
  now: Now,
  asked: Visit?,
  registration: Text,
  agency_id: Text,
) -> ProofOnly<Bool> fails nothing {
  proved require look_alike_to(user, one, other)

  claim result

  if outcome(() => access.viewer(one, user)) is :replied(viewer)
      and asked is some(visit)
      and outcome(() => offers.stay_of(visit)) is :replied(stay) {
    alike.same_apron(one, other, viewer.agency_id, nearby.reach(stay).start, none)
    alike.same_visits(one, other, viewer, none, agency_id, registration, nearby.reach(stay))
  }

  a = outcome(() => offers.quote(user, one, now, asked, registration, agency_id))
  b = outcome(() => offers.quote(user, other, now, asked, registration, agency_id))
  proof_only(identical(a, b))
}
