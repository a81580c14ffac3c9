import time { Date }
import ./terms { Terms, in_force }

const agreed = Terms {
  precedence: [:contractor, :weather, :port],
  port_pay_per_hour: 1200,
  port_earns_time: true,
  weather_pay_per_hour: 0,
  weather_earns_time: true,
}

fn version(id: Int, day: Str) -> Version {
  effective_on = Date.parse(day) else panic("that's a date")
  Version { id, effective_on, terms: agreed, recorded_at: Moment.from_seconds(0) }
}

test "versions are put in order by their day, and then by when they were recorded" {
  versions = [version(4, "2027-02-01"), version(2, "2027-03-01"), version(3, "2027-02-01")]
  expect schedule_of(versions, Calendar("UTC")).map(period => period.id) == [3, 4, 2]
}

test "a version for a day that the clocks skipped gives way to the next day's" {
  versions = [version(1, "2011-12-31"), version(2, "2011-12-30")]
  schedule = schedule_of(versions, Calendar("Pacific/Apia"))
  expect schedule[0].from == schedule[1].from
  expect in_force(schedule, schedule[0].from).0.id == 1
}
