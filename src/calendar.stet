// A contract's dates, which are local to its port, and the instants that stoppages are logged in.
import time { Date, Timestamp }
import tzdata
import zone { Zone }
import ./minutes { Minute, Span }

// The range keeps every deadline printable, and every total of pay inside an Int.
pub type Day = Date where 2000 <= it.year <= 2999, "must be in the years 2000 to 2999"

pub type ZoneName = Text where tzdata.load(it) is not none, "must be an IANA time zone"

// It's read with any offset from UTC, and written in UTC.
pub type Instant = Timestamp where is_whole_minute(it), "must be a whole minute"

fn is_whole_minute(at: Timestamp) -> Bool {
  (seconds, nanoseconds) = at.to_parts()
  seconds % 60 == 0 and nanoseconds == 0
}

pub type Calendar { zone: Zone }

pub fn Calendar.new(time_zone: Str) -> Calendar {
  Calendar { zone: tzdata.load(time_zone) else panic("the zone was checked before it was saved") }
}

pub fn Calendar.start_of(self, day: Date) -> Moment { @zone.start_of_day(day) }

pub fn minute_at(at: Moment) -> Minute { at.seconds() / 60 }

pub fn instant(minute: Int) -> Timestamp { Timestamp.of(Moment.from_seconds(minute * 60)) }

pub fn Calendar.first_minute(self, day: Day) -> Minute { minute_at(@start_of(day)) }

// The first minute after the day, which isn't always 24 hours after its first.
pub fn Calendar.minute_after(self, day: Day) -> Minute { minute_at(@start_of(day_after(day))) }

pub fn day_after(day: Date) -> Date {
  day.plus_days(1) else panic("days and deadlines are long before the last Date")
}

// Both days are included. It's none if the port's clocks skipped them, as Samoa's did a day in
// 2011.
pub fn Calendar.span_of(self, first_day: Day, last_day: Day) -> Span? {
  (from, to) = (@first_minute(first_day), @minute_after(last_day))
  if from < to { Span { from, to } } else { none }
}

pub fn Calendar.date_of(self, minute: Int) -> Date {
  // It's the last day to have begun, so a later minute never has an earlier date.
  claim every day: Day {
    (day <= result) == (@start_of(day) <= instant(minute).moment())
  }

  at = instant(minute).moment()
  var date = @zone.to_local(at).date

  // The clocks may have gone back across midnight, as Newfoundland's did until 2010.
  while @start_of(day_after(date)) <= at { date = day_after(date) }
  date
}
