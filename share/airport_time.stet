// Times are typed and shown by the airport's clock, wherever the reader is.
import time { Date }
import tzdata
import zone { LocalTime }
import ./plan { Period }

const greece = tzdata.load("Europe/Athens") else panic("tzdata has every zone")

pub fn local(moment: Moment) -> LocalTime { greece.to_local(moment) }

// Returns none for a time that the clocks skip in spring. One that they repeat means the first.
pub fn moment_at(wall: LocalTime) -> Moment? {
  match greece.to_moment(wall) {
    :unique(moment) | :ambiguous(moment, _) => moment
    :skipped(_, _) => none
  }
}

pub fn date_of(moment: Moment) -> Date { local(moment).date }

// From midnight to midnight. This is none if it runs off the calendar.
pub fn days_from(first: Date, count: Int) -> Period? {
  Period.between(greece.start_of_day(first), greece.start_of_day(try first.plus_days(count)))
}

pub fn clock(moment: Moment) -> Text { greece.format("%H:%M", moment) }

// Flight plans are filed in UTC. This is shown beside the Greek day, so it names its own if that
// differs.
pub fn utc_clock(moment: Moment) -> Text {
  if time.date(moment) == date_of(moment) {
    zone.format("%H:%MZ", moment)
  } else {
    zone.format("%H:%MZ on %-d %b", moment)
  }
}

pub fn day(moment: Moment) -> Text { greece.format("%a %-d %b", moment) }

pub fn long_day(moment: Moment) -> Text { greece.format("%A %-d %B %Y", moment) }

pub fn day_and_clock(moment: Moment) -> Text { "{day(moment)}, {clock(moment)}" }

// The day is only given once if it's the same at both ends.
pub fn from_to(period: Period) -> Text {
  Period { start, end } = period
  is_one_day = date_of(start) == date_of(end)
  "{day_and_clock(start)} – {if is_one_day { clock(end) } else { day_and_clock(end) }}"
}

// Such as "2 d 6 h" or "40 min".
pub fn length(duration: Duration) -> Text {
  minutes = duration.ms() / 60_000
  amounts: List<(Int, Text)> = [
    (minutes / 1440, "d"),
    (minutes / 60 % 24, "h"),
    (minutes % 60, "min"),
  ]
  amounts.filter(it => it.0 > 0).map(((count, unit)) => "{count} {unit}").join(" ")
}
