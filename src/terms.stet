// What a contract says about delays, and which version of that is in force.
import json { Json }
import sql { Row }
import ./minutes { Minute, end_of_time }

pub type Cause = port | contractor | weather
pub Cause is Json
pub Cause is Row

// When stoppages overlap, the minute goes to the cause that's listed first.
pub type Precedence = [Cause; 3]
  where it[0] != it[1] and it[0] != it[2] and it[1] != it[2], "must list each cause once"

pub type Money = Decimal(2)
pub type Rate = Money where 0 <= it <= 100_000_000

// There's no field for the contractor's own delays, which never earn anything.
pub data Terms {
  precedence: Precedence,
  port_pay_per_hour: Rate,
  port_earns_time: Bool,
  weather_pay_per_hour: Rate,
  weather_earns_time: Bool,
}

pub Terms is Json
pub Terms is Row

// Whether `cause` is listed before `other`, or is the same cause.
pub spec fn outranks(precedence: Precedence, cause: Cause, other: Cause) -> Bool {
  cause == other or cause == precedence[0] or other == precedence[2]
}

// Returns the cause that a minute goes to, out of those that stopped the dredger in it.
pub fn Terms.prevailing(self, causes: [Cause]) -> Cause? {
  claim (result is none) == causes.is_empty()
  claim if result is some(cause) {
    causes.has(cause) and every other in causes { outranks(@precedence, cause, other) }
  }

  for cause in @precedence {
    if causes.has(cause) { return cause }
  }

  none
}

// What a stopped minute earns the contractor.
pub data Remedy { pay_per_hour: Rate, earns_time: Bool }

pub fn Terms.remedy(self, cause: Cause, is_broken_down: Bool, is_closed: Bool) -> Remedy {
  (pay_per_hour, earns_time): (Rate, Bool) = match cause {
    :port => (@port_pay_per_hour, @port_earns_time)
    :weather => (@weather_pay_per_hour, @weather_earns_time)
    :contractor => (0, false)
  }

  Remedy {
    pay_per_hour: if is_broken_down or is_closed { 0 } else { pay_per_hour },
    earns_time: earns_time and not is_closed,
  }
}

// A version of the terms, and the minute when it takes effect.
pub data Period { id: Int, from: Minute, terms: Terms }

// A contract's versions in order. Of two that begin together, the later in the list is in force.
pub type Schedule = List<Period>
  where it.size > 0 and every j in 0..it.size {
    every i in 0..j { it[i].from <= it[j].from }
  }

// The last version to have taken effect is in force. Before any has, the first is.
pub spec fn is_in_force(schedule: [Period], period: Period, minute: Int) -> Bool {
  any at in 0..schedule.size {
    schedule[at] == period
      and (at == 0 or period.from <= minute)
      and every later in at + 1..schedule.size { minute < schedule[later].from }
  }
}

// Returns the version that's in force at `from`, and when the next one takes effect.
pub fn in_force(schedule: Schedule, from: Minute) -> (Period, Minute) {
  require from < end_of_time
  claim from < result.1
  claim every minute in from..result.1 { is_in_force(schedule, result.0, minute) }

  next = max(schedule.partition_point(period => period.from <= from), 1)
  (schedule[next - 1], schedule.get(next)?.from else end_of_time)
}
