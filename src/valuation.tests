import ./figures { StoppedMinutes }
import ./log_book { Entry, Kind }
import ./minutes { Span, end_of_time }
import ./terms { Period, Rate, Terms }

fn record_of(kind: Kind, from: Minute, to: Minute, rate: Rate) -> Record {
  require from < to

  terms = Terms {
    precedence: [:contractor, :weather, :port],
    port_pay_per_hour: rate,
    port_earns_time: true,
    weather_pay_per_hour: rate,
    weather_earns_time: true,
  }

  Record {
    entries: [Entry { id: 1, kind, status: :accepted, span: Span { from, to } }],
    schedule: [Period { id: 1, from: 0, terms }],
    closed: [],
  }
}

fn issue(edit earlier: List<Earlier>, record: Record, until: Minute) -> Valuation {
  valued = value(record, 1000, earlier, until)
  earlier.push(Earlier { until, net: valued.net, billed: valued.period })
  for at, figures in valued.billed { earlier[at].billed = figures }
  valued
}

test "a wait that's certified a minute at a time is paid what it would be whole" {
  var earlier = List<Earlier>()
  for minute, rounding in ["0.00", "-0.01", "0.00"] {
    valued = issue(edit earlier, record_of(:passing_ship, 0, 3, 100), minute + 1)
    expect valued.period.waiting_pay == 1.67 and "{valued.rounding}" == rounding
    expect valued.corrections.is_empty()
  }

  expect Figures.total(earlier.map(it => it.net)).waiting_pay == 5
}

test "a change of cause alone is a correction, which is made once" {
  var earlier = List<Earlier>()
  _ = issue(edit earlier, record_of(:passing_ship, 0, 10, 60), 10)
  swell = record_of(:rough_water, 0, 10, 60)
  change = Figures {
    stopped_minutes: StoppedMinutes { port: -10, contractor: 0, weather: 10, total: 0 },
    waiting_pay: 0,
    extra_minutes: 0,
  }

  expect issue(edit earlier, swell, 20).corrections == [Correction { number: 1, change }]
  expect issue(edit earlier, swell, 30).corrections.is_empty()
}

test "a day that the clocks skipped is worth nothing, even in the middle of a stoppage" {
  var earlier = List<Earlier>()
  for until in [Minute(5), 5, 10] {
    _ = issue(edit earlier, record_of(:passing_ship, 0, 10, 60), until)
  }

  expect earlier.map(it => it.billed.extra_minutes) == [5, 0, 5]
}

test "the longest wait at the highest rate is taken back exactly" {
  var earlier = List<Earlier>()
  last = end_of_time - 1
  paid = issue(edit earlier, record_of(:passing_ship, 0, last, 100_000_000), last)
  refunded = issue(edit earlier, record_of(:passing_ship, 0, last, 0), end_of_time)
  expect paid.net.waiting_pay == 908_333_331_666_666.67
  expect refunded.net.waiting_pay == -908_333_331_666_666.67 and refunded.rounding == 0
}
