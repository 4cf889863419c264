// What's on each stand over some days. Of another agency's stop, an agent gets only its times.
import calls
import time { Date }
import server/backend { Now, User }
import ../share/airport_time
import ../share/flight { Flight }
import ../share/plan { Part, Period }
import ../share/stand { StandDetails }
import ./access { Sighting, Viewer }
import ./apron { Stand }
import ./state { Agencies, State, agency_name }

pub type DayCount = Int where 1 <= it <= 32

pub data Visitor { booking_id: Text, registration: Text, model: Text, agency: Text, part: Part }

pub type Use = taken | closed(reason: Text) | visit(Visitor)

pub data Block { period: Period, use: Use }

pub data Lane { key stand_id: Text, stand: StandDetails, is_in_use: Bool, blocks: List<Block> }

pub data Schedule { window: Period, lanes: List<Lane> }

// With no first day, this starts today.
export query days(user: User, db: State, now: Now, first_day: Date?, count: DayCount) -> Schedule {
  viewer = access.viewer(db, user)
  window = airport_time.days_from(first_day else airport_time.date_of(now), count)
    else fail calls.invalid("That's beyond the calendar.")
  stops =
    stops_by_stand(access.sightings_after(db, viewer, window.start), db.agencies, viewer, window)
  Schedule { window, lanes: lanes(access.stands(db, viewer), stops, window) }
}

// Each stand's stops and closures that overlap the window, earliest first. A stand that's out of
// use is left out, unless it had some.
fn lanes(stands: [(Text, Stand)], stops: Map<Text, List<Block>>, window: Period) -> List<Lane> {
  stands.filter_map(((stand_id, stand)) => {
    closures = stand.closures.map(it => Block { period: it.period, use: :closed(it.reason) })
    blocks = (closures + (stops.get(stand_id) else [])).filter(it => it.period.overlaps(window))
    if blocks.is_empty() and not stand.is_in_use { return none }
    Lane {
      stand_id,
      stand: stand.details,
      is_in_use: stand.is_in_use,
      blocks: blocks.sorted_by(it => it.period.start),
    }
  })
}

fn stops_by_stand(
  sightings: [Sighting],
  agencies: Agencies,
  viewer: Viewer,
  window: Period,
) -> Map<Text, List<Block>> {
  var blocks = Map<Text, List<Block>>()
  for sighting in sightings {
    plan = sighting.plan()
    if not plan.stay().overlaps(window) { continue }
    for (part, stop) in plan.parts() {
      use = use_of(sighting, part, agencies, viewer)
      blocks.get_or_insert(stop.stand_id, []).push(Block { period: stop.period, use })
    }
  }

  blocks
}

fn use_of(sighting: Sighting, part: Part, agencies: Agencies, viewer: Viewer) -> Use {
  :own(booking_id, booking) = sighting else return :taken
  Flight { registration, model, .. } =
    access.flight(viewer, booking) else panic("it's the viewer's booking")
  :visit(Visitor { booking_id, registration, model, agency: agency_name(agencies, booking), part })
}
