import ./log_book { Kind }
import ./terms { Precedence, Terms }

fn period(id: Int, from: Minute, precedence: Precedence) -> Period {
  Period {
    id,
    from,
    terms: Terms {
      precedence,
      port_pay_per_hour: 1200,
      port_earns_time: true,
      weather_pay_per_hour: 0,
      weather_earns_time: true,
    },
  }
}

fn entry(kind: Kind, from: Minute, to: Minute, status: Status = :accepted) -> Entry {
  require from < to

  Entry { id: 0, kind, status, span: Span { from, to } }
}

fn describe(
  entries: [Entry],
  schedule: Schedule = [period(1, 0, [:contractor, :weather, :port])],
  closed: [Span] = [],
  until: Minute = end_of_time,
) -> List<Text> {
  assign(Record { entries, schedule, closed }, [:accepted], until).map(line => {
    pay = if line.remedy.pay_per_hour > 0 { " pay" } else { "" }
    time = if line.remedy.earns_time { " time" } else { "" }
    "{line.span.from}-{line.span.to} {line.cause}{pay}{time}"
  })
}

expect describe([]).is_empty()

test "overlapping causes share the minutes out by precedence" {
  entries = [entry(:rough_water, 20, 50), entry(:passing_ship, 10, 60), entry(:breakdown, 30, 40)]
  expect describe(entries) == [
    "10-20 port pay time",
    "20-30 weather time",
    "30-40 contractor",
    "40-50 weather time",
    "50-60 port pay time",
  ]
}

test "a ship that two captains logged is counted once" {
  entries = [entry(:passing_ship, 10, 30), entry(:passing_ship, 20, 40)]
  expect describe(entries) == ["10-40 port pay time"]
}

test "terms that put the port first give time during a breakdown, but still no pay" {
  schedule: Schedule = [
    period(1, 0, [:contractor, :weather, :port]),
    period(2, 20, [:port, :weather, :contractor]),
  ]
  expect describe([entry(:passing_ship, 10, 40), entry(:breakdown, 10, 30)], schedule)
    == ["10-20 contractor", "20-30 port time", "30-40 port pay time"]
}

test "a breakdown stops pay before it's accepted, and until it's withdrawn" {
  ship = entry(:passing_ship, 10, 30)
  expect describe([ship, entry(:breakdown, 0, 20, each(Status.pending, Status.disputed))])
    == ["10-20 port time", "20-30 port pay time"]
  expect describe([ship, entry(:breakdown, 0, 20, :withdrawn)]) == ["10-30 port pay time"]
}

test "a stoppage in a closed season has a cause, and earns nothing" {
  expect describe([entry(:passing_ship, 10, 40)], closed: [Span { from: 20, to: 30 }])
    == ["10-20 port pay time", "20-30 port", "30-40 port pay time"]
}

test "a stoppage that runs past the cut is cut there, and one that begins at it is left out" {
  entries = [entry(:passing_ship, 10, 40), entry(:breakdown, 30, 50)]
  expect describe(entries, until: 10).is_empty()
  expect describe(entries, until: 30) == ["10-30 port pay time"]
  expect describe(entries, until: 31) == ["10-30 port pay time", "30-31 contractor"]
}
