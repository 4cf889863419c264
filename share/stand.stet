// A stand is a space where one aircraft parks.
import ./sizes { Dimensions }

pub type StandName = Text
  where not it.is_blank() and it.char_count() <= 12, "Enter a name of up to 12 characters."

pub type Minutes = Int where 5 <= it <= 240, "Enter from 5 to 240 minutes."

pub data StandDetails { name: StandName, largest: Dimensions, shortest_stop: Minutes }

pub fn StandDetails.least_time(self) -> Duration { 1m * @shortest_stop }
