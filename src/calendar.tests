fn day(text: Str) -> Day { Date.parse(text) else panic("that's a date") }

fn minutes_in(time_zone: Str, date: Str) -> Int? {
  Calendar(time_zone).span_of(day(date), day(date))?.size()
}

test "a day is as long as the port's clocks make it" {
  expect minutes_in("America/Los_Angeles", "2027-03-14") == 23 * 60
  expect minutes_in("America/Los_Angeles", "2027-11-07") == 25 * 60
  expect minutes_in("Pacific/Apia", "2011-12-30") is none
}

test "the first and the last days fit, at either end of the world" {
  expect minutes_in(each("Etc/GMT-14", "Etc/GMT+12"), each("2000-01-01", "2999-12-31")) == 24 * 60
}
