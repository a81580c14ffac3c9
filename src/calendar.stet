// A contract's dates, which are local to its port.
import time { Date }
import tzdata

// The range keeps every deadline printable, and every total of pay inside an Int.
pub type Day = Date where 2000 <= it.year <= 2999, "must be in the years 2000 to 2999"

pub type ZoneName = Text where tzdata.load(it) is not none, "must be an IANA time zone"
