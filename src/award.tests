import ./log_book { Kind }
import ./minutes { Span, end_of_time }
import ./terms { Period, Rate, Schedule, Terms }

fn ships_pay(rate: Rate) -> Schedule {
  agreed = Terms {
    precedence: [:contractor, :weather, :port],
    port_pay_per_hour: rate,
    port_earns_time: true,
    weather_pay_per_hour: 0,
    weather_earns_time: true,
  }

  [Period { id: 1, from: 0, terms: agreed }]
}

fn ship(from: Minute, to: Minute) -> Entry {
  require from < to

  Entry { id: 0, kind: :passing_ship, status: :accepted, span: Span { from, to } }
}

fn pay_for(entries: [Entry], rate: Rate) -> Money {
  settle(
    Record { entries, schedule: ships_pay(rate), closed: [] },
    1000,
    end_of_time,
  ).award.figures.waiting_pay
}

test "pay is rounded once, and half a cent goes up" {
  expect pay_for([ship(0, 1)], 100) == 1.67
  expect pay_for([ship(0, 1), ship(2, 3), ship(4, 5)], 100) == 5
  expect pay_for([ship(0, 30)], 0.01) == 0.01
  expect pay_for([ship(0, 29)], 0.01) == 0
}

test "the longest wait at the highest rate is paid exactly" {
  expect pay_for([ship(0, end_of_time)], 100_000_000) == 908_333_333_333_333.33
}

test "accepting a stoppage can lower the pay, if its cause comes first and pays less" {
  swell = Entry { ..ship(0, 30), kind: :rough_water, status: :disputed }
  settled = settle(
    Record { entries: [ship(0, 60), swell], schedule: ships_pay(100), closed: [] },
    1000,
    end_of_time,
  )
  expect settled.award.figures.waiting_pay == 100
    and settled.disputed.if_accepted.figures.waiting_pay == 50
}

// ## A slow model, written from README.md, that looks at each minute by itself

type Early = Int where 0 <= it <= 40
type Length = Int where 1 <= it <= 20
data Logged { kind: Kind, status: Status, from: Early, length: Length }

data Amended {
  from: Early,
  order: u8,
  port_pay: u16,
  weather_pay: u16,
  port_time: Bool,
  weather_time: Bool,
}

data Case {
  logged: List<Logged>,
  first: Amended,
  amendments: List<Amended>,
  seasons: List<(Early, Length)>,
  due: Early,
}

fn Amended.terms(self) -> Terms {
  var causes: [Cause; 3] = [:port, :contractor, :weather]
  causes.swap(0, @order % 3)
  causes.swap(1, 1 + @order / 3 % 2)
  Terms {
    precedence: causes,
    port_pay_per_hour: Money.units(@port_pay),
    port_earns_time: @port_time,
    weather_pay_per_hour: Money.units(@weather_pay),
    weather_earns_time: @weather_time,
  }
}

fn Case.is_closed(self, minute: Int) -> Bool {
  @seasons.any(((from, length)) => from <= minute < from + length)
}

fn Case.terms_at(self, minute: Int) -> Terms {
  var latest = Amended { ..@first, from: 0 }
  for amended in @amendments {
    if latest.from <= amended.from <= minute { latest = amended }
  }

  latest.terms()
}

fn Case.model(self, also_counted: Status, until: Int = 60) -> Award {
  var port = 0, contractor = 0, weather = 0, owed = 0, extra = 0
  for minute in 0..until {
    now = @logged.filter(it => it.from <= minute < it.from + it.length and it.status != :withdrawn)
    counted = now.filter(it => it.status == :accepted or it.status == also_counted)
    agreed = @terms_at(minute)
    may_dig = not @is_closed(minute)
    may_pay = may_dig and not now.any(it => it.kind == :breakdown)
    first = agreed.precedence.first_where(
      cause => counted.any(
        it => it.kind == match cause {
          :port => Kind.passing_ship
          :contractor => Kind.breakdown
          :weather => Kind.rough_water
        }
      )
    )

    match first else continue {
      :contractor => contractor += 1
      :port => {
        port += 1
        if may_pay { owed += agreed.port_pay_per_hour.units }
        if may_dig and agreed.port_earns_time { extra += 1 }
      }
      :weather => {
        weather += 1
        if may_pay { owed += agreed.weather_pay_per_hour.units }
        if may_dig and agreed.weather_earns_time { extra += 1 }
      }
    }
  }

  var ends = Int(@due), left = extra
  while left > 0 {
    if not @is_closed(ends) { left -= 1 }
    ends += 1
  }

  figures = Figures {
    stopped_minutes: StoppedMinutes {
      port,
      contractor,
      weather,
      total: port + contractor + weather,
    },
    waiting_pay: Money.units((owed + 30) / 60),
    extra_minutes: extra,
  }

  Award { figures, deadline: ends }
}

fn Case.record(self) -> Record {
  versions = [Amended { ..@first, from: 0 }] + @amendments.sorted_by(it => it.from)
  Record {
    entries: @logged.map(it => Entry {
      id: 0,
      kind: it.kind,
      status: it.status,
      span: Span { from: it.from, to: it.from + it.length },
    }),
    schedule: versions.map(it => Period { id: 0, from: it.from, terms: it.terms() }),
    closed: @seasons.map(((from, length)) => Span { from, to: from + length }),
  }
}

test "every total matches the model" (case: Case) {
  settled = settle(case.record(), case.due, end_of_time)
  expect settled.award == case.model(:accepted)
  expect settled.disputed.if_accepted == case.model(:disputed)
  expect settled.pending.if_accepted == case.model(:pending)
}

test "every total up to a cut matches the model" (case: Case, until: Early) {
  settled = settle(case.record(), case.due, until)
  expect settled.award == case.model(:accepted, until)
  expect settled.disputed.if_accepted == case.model(:disputed, until)
  expect settled.pending.if_accepted == case.model(:pending, until)
}
