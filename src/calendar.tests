fn day(text: Str) -> Day { Date.parse(text) else panic("that's a date") }

fn minutes_in(time_zone: Str, date: Str) -> Int? {
  Calendar(time_zone).span_of(day(date), day(date))?.size()
}

test "a day is as long as the port's clocks make it" {
  expect minutes_in("America/Los_Angeles", "2027-03-14") == 23 * 60
  expect minutes_in("America/Los_Angeles", "2027-11-07") == 25 * 60
  expect minutes_in("Pacific/Apia", "2011-12-30") is none
}

test "the first and the last days fit, at either end of the world" {
  expect minutes_in(each("Etc/GMT-14", "Etc/GMT+12"), each("2000-01-01", "2999-12-31")) == 24 * 60
}

fn Calendar.on_the_clock(self, minute: Int) -> Date {
  @zone.to_local(instant(minute).moment()).date
}

test "in every zone, the days around each change of the clocks begin when the port's date does" {
  set_time_limit(120s)
  for name in tzdata.names() {
    local = Calendar(name)
    var after = local.start_of(day("2000-01-03"))
    while local.zone.next_change(after) is some(change)
        and change < local.start_of(day("2040-01-01")) {
      changed_on = local.date_of(minute_at(change))
      for days in -1..=1 {
        date = changed_on.plus_days(days) else panic("that's a date")
        first = local.first_minute(date)
        expect instant(first).moment() == local.start_of(date)
        expect local.on_the_clock(first - 1) < date <= local.on_the_clock(first)
        expect local.date_of(first - 1) < date <= local.date_of(first)
        expect local.date_of(local.minute_after(date) - 1) <= date
        expect local.date_of(local.minute_after(date)) > date
      }

      // Whichever way the clocks move, the minutes on both sides are inside the days that they get.
      for minute in minute_at(change) - 1..=minute_at(change) {
        date = local.date_of(minute)
        expect local.first_minute(date) <= minute < local.minute_after(date)
      }

      after = change
    }
  }
}

// Until 2011, Newfoundland's clocks went back from 00:01 to 23:01.
test "a day that has begun doesn't begin again" {
  expect minutes_in("America/St_Johns", "2010-11-06") == 24 * 60
  expect minutes_in("America/St_Johns", "2010-11-07") == 25 * 60
}
