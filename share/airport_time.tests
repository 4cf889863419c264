// Reads a time such as "2027-07-10T14:00".
pub fn wall(text: Str) -> LocalTime {
  (zone.parse_iso8601(text) else panic("that isn't a time")).local_time()
}

pub fn greek(text: Str) -> Moment {
  moment_at(wall(text)) else panic("the clocks skip that time")
}

test "Greek time is three hours ahead of UTC in summer, and two in winter" {
  expect utc_clock(greek("2027-07-10T14:00")) == "11:00Z"
  expect utc_clock(greek("2027-03-10T14:00")) == "12:00Z"
  expect day_and_clock(greek("2027-07-10T00:30")) == "Sat 10 Jul, 00:30"
}

test "the clocks skip an hour in March, and repeat one in October" {
  expect moment_at(wall("2027-03-28T03:30")) is none
  expect utc_clock(greek("2027-10-31T03:30")) == "00:30Z"
  expect days_from(wall("2027-03-28T12:00").date, 1)?.length() == 23h
}

test "periods and lengths are written briefly" {
  start = greek("2027-07-10T23:00")
  expect from_to(Period { start, end: start + 40m }) == "Sat 10 Jul, 23:00 – 23:40"
  expect from_to(Period { start, end: start + 1h }) == "Sat 10 Jul, 23:00 – Sun 11 Jul, 00:00"
  expect [40m, 2h, 54h + 5m].map(length) == ["40 min", "2 h", "2 d 6 h 5 min"]
}

type MinuteOfYear = Int where 0 <= it < 365 * 1440

// The screens put a UTC time beside its Greek day, which a reader takes it to be on unless it says
// otherwise.
test "a reader gets the right UTC day and time" (start: MinuteOfYear) {
  for hour in 0..24 {
    moment = greek("2027-01-01T00:00") + 1m * start + 1h * hour
    (time_read, own_day) = utc_clock(moment).cut_text(" on ")
    day_read = own_day else day(moment)[4..]
    expect "{day_read} {time_read}" == zone.format("%-d %b %H:%MZ", moment)
  }
}
