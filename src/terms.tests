const terms = Terms {
  precedence: [:weather, :port, :contractor],
  port_pay_per_hour: 1200,
  port_earns_time: true,
  weather_pay_per_hour: 300,
  weather_earns_time: false,
}

test "the cause that's listed first prevails" {
  expect terms.prevailing([:contractor, :port]) == :port
  expect terms.prevailing([:port, :contractor, :weather]) == :weather
  expect terms.prevailing([]) is none
}

test "a breakdown stops pay, and a closed season stops both pay and time" {
  expect terms.remedy(:port, false, false) == Remedy { pay_per_hour: 1200, earns_time: true }
  expect terms.remedy(:weather, false, false) == Remedy { pay_per_hour: 300, earns_time: false }
  expect terms.remedy(:port, true, false) == Remedy { pay_per_hour: 0, earns_time: true }
  expect terms.remedy(:port, false, true) == Remedy { pay_per_hour: 0, earns_time: false }
  expect terms.remedy(:contractor, true, false) == Remedy { pay_per_hour: 0, earns_time: false }
}

test "an amendment is in force from its first minute, and a correction takes its place" {
  schedule: Schedule = [
    Period { id: 1, from: 10, terms },
    Period { id: 2, from: 20, terms },
    Period { id: 3, from: 20, terms },
  ]
  expect in_force(schedule, 19) == (schedule[0], 20)
  expect in_force(schedule, 20) == (schedule[2], end_of_time)
}
