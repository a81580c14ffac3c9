// A contract's dates, which are local to its port, and the instants that stoppages are logged in.
import time { Date, Timestamp }
import tzdata
import zone { Zone }

// The range keeps every deadline printable, and every total of pay inside an Int.
pub type Day = Date where 2000 <= it.year <= 2999, "must be in the years 2000 to 2999"

pub type ZoneName = Text where tzdata.load(it) is not none, "must be an IANA time zone"

// It's read with any offset from UTC, and written in UTC.
pub type Instant = Timestamp where is_whole_minute(it), "must be a whole minute"

fn is_whole_minute(at: Timestamp) -> Bool {
  (seconds, nanoseconds) = at.to_parts()
  seconds % 60 == 0 and nanoseconds == 0
}

pub type Calendar { zone: Zone }

pub fn Calendar.new(time_zone: Str) -> Calendar {
  Calendar { zone: tzdata.load(time_zone) else panic("the zone was checked before it was saved") }
}

pub fn Calendar.start_of(self, day: Date) -> Moment { @zone.start_of_day(day) }
