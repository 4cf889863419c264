// Reads the Greek times that someone has typed, or says why they won't do.
import calls
import zone { LocalTime }
import ../share/airport_time
import ../share/plan { Period }
import ../share/request { Visit }

const longest_stay = 24h * 30

// Times are shown to the minute, so seconds would hold a stand where nobody could see them.
pub fn moment_at(wall: LocalTime) -> Moment {
  if wall.time.second != 0 or wall.time.ms != 0 {
    fail calls.invalid("Give times in whole minutes.")
  }

  airport_time.moment_at(wall)
    else fail calls.invalid("The clocks go forward then, so there's no such time.")
}

pub fn stay_of(visit: Visit) -> Period { stay_between(visit.arrival, visit.departure) }

fn stay_between(arrival: LocalTime, departure: LocalTime) -> Period {
  stay = Period.between(moment_at(arrival), moment_at(departure))
    else fail calls.invalid("The departure has to be after the arrival.")
  if stay.length() > longest_stay { fail calls.invalid("A stay can be up to 30 days long.") }

  stay
}

// Whether typing its times would ask for this very stay. It wouldn't if it's too long, or has an
// end in the second of the two hours that the clocks show alike.
pub fn can_be_asked(stay: Period) -> Bool {
  (arrival, departure) = (airport_time.local(stay.start), airport_time.local(stay.end))
  typed = stay_between(arrival, departure) catch _ { return false }
  typed == stay
}
