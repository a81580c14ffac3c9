// What a contract says about delays.
import json { Json }
import sql { Row }

pub type Cause = port | contractor | weather
pub Cause is Json
pub Cause is Row

// When stoppages overlap, the minute goes to the cause that's listed first.
pub type Precedence = [Cause; 3]
  where it[0] != it[1] and it[0] != it[2] and it[1] != it[2], "must list each cause once"

pub type Money = Decimal(2)
pub type Rate = Money where 0 <= it <= 100_000_000

// There's no field for the contractor's own delays, which never earn anything.
pub data Terms {
  precedence: Precedence,
  port_pay_per_hour: Rate,
  port_earns_time: Bool,
  weather_pay_per_hour: Rate,
  weather_earns_time: Bool,
}

pub Terms is Json
pub Terms is Row
