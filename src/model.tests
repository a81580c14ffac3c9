// Draws a contract, enters it through the routes, and says what it has earned. The other
// *_model.tests files compare the server with this. It's written from README.md, looks at each
// minute by itself and has its own clocks, so keep it apart from the code that it checks.
import json { Json }
import random { Rng }
import time { Date, Timestamp }
import ./log_book { Status }
import ./scenes { Job, add_job_from, admin }

// ## Clocks

// A change of the clocks, with the minutes that the port was ahead of UTC before it and after it.
pub table Change   | zone: Str             | at: Str                | before: Int | after: Int {
  forward          | "America/Los_Angeles" | "2025-03-09T10:00:00Z" | -480        | -420
  back             | "America/Los_Angeles" | "2025-11-02T09:00:00Z" | -420        | -480
  skips_midnight   | "America/Santiago"    | "2024-09-08T04:00:00Z" | -240        | -180
  delays_midnight  | "America/Santiago"    | "2024-04-07T03:00:00Z" | -180        | -240
  repeats_midnight | "America/Havana"      | "2024-11-03T05:00:00Z" | -240        | -300
  repeats_a_date   | "America/St_Johns"    | "2010-11-07T02:31:00Z" | -150        | -210
  half_hour        | "Australia/Lord_Howe" | "2024-10-05T15:30:00Z" | 630         | 660
  skips_a_day      | "Pacific/Apia"        | "2011-12-30T10:00:00Z" | -600        | 840
}

// The model's minutes and days are counted from the start of 1970.
fn utc(minute: Int) -> Timestamp { Timestamp.of(Moment.from_seconds(minute * 60)) }

pub fn date(day: Int) -> Date { Date.from_day_number(day) }

pub fn Case.day_of(self, minute: Int) -> Int {
  if minute < @changes_at { return (minute + @change.before) / 1440 }

  // A day that has begun goes on, even if the clocks go back to the one before.
  max((minute + @change.after) / 1440, (@changes_at - 1 + @change.before) / 1440)
}

// ## A drawn contract

// Stoppages begin within this many minutes of the change, and last no longer.
pub const reach = 36 * 60

pub type Usd = Decimal(2)

pub data Terms is Json {
  precedence: List<Text>,
  port_pay_per_hour: Usd,
  port_earns_time: Bool,
  weather_pay_per_hour: Usd,
  weather_earns_time: Bool,
}

pub data Version { day: Int, terms: Terms }
pub data Season { first_day: Int, last_day: Int, is_canceled: Bool }
pub data Logged { id: Int, kind: Text, cause: Text, status: Status, from: Int, to: Int }

// The lists are in the order that they're entered, and the first version is the contract's own.
pub data Case {
  change: Change,
  changes_at: Int,
  due_day: Int = 0,
  versions: List<Version> = [],
  seasons: List<Season> = [],
  logged: List<Logged> = [],
}

pub fn draw_terms(edit rng: Rng) -> Terms {
  var precedence: List<Text> = ["port", "contractor", "weather"]
  rng.shuffle(edit precedence)
  Terms {
    precedence,
    port_pay_per_hour: Usd.units(rng.below(200_000)),
    port_earns_time: rng.below(4) > 0,
    weather_pay_per_hour: Usd.units(rng.below(200_000)),
    weather_earns_time: rng.below(4) > 0,
  }
}

// It's on a half hour, or a minute from one, so that edges often meet each other or a midnight.
fn draw_minutes(edit rng: Rng, most: Int) -> Int { 30 * rng.below(most / 30) + rng.below(3) - 1 }

pub fn Case.draw(change: Change, edit rng: Rng) -> Case {
  var case = Case { change, changes_at: Timestamp.parse(change.at).moment().seconds() / 60 }
  first_day = case.day_of(case.changes_at - 1) - 2
  case.due_day = first_day + rng.below(4)
  case.versions.push(Version { day: first_day, terms: draw_terms(edit rng) })
  for _ in 0..rng.below(5) {
    case.versions.push(Version { day: first_day + rng.below(5), terms: draw_terms(edit rng) })
  }

  for _ in 0..rng.below(4) {
    day = first_day + rng.below(6)
    is_canceled = rng.below(4) == 0
    case.seasons.push(Season { first_day: day, last_day: day + rng.below(2), is_canceled })
  }

  kinds = [("breakdown", "contractor"), ("passing_ship", "port"), ("rough_water", "weather")]
  statuses = [Status.accepted, :accepted, :accepted, :pending, :disputed, :withdrawn]
  for id in 1..=3 + rng.below(6) {
    (kind, cause) = kinds[rng.below(3)]
    from = case.changes_at - reach + 30 + draw_minutes(edit rng, 2 * reach - 30)
    to = from + max(draw_minutes(edit rng, reach), 1)
    case.logged.push(Logged { id, kind, cause, status: statuses[rng.below(6)], from, to })
  }

  case
}

// It's the server's only contract, so its stoppages and its versions are numbered from 1.
pub fn Case.enter(self) -> Job {
  job = add_job_from(
    json.object()
      .put("name", "north")
      .put("currency", "USD")
      .put("time_zone", @change.zone)
      .put("starts_on", date(@versions[0].day))
      .put("due_on", date(@due_day))
      .put("terms", @versions[0].terms)
      .finish()
  )

  for version in @versions[1..] {
    expect job.amend("{date(version.day)}", json.encode(version.terms)).status() == 201
  }

  for season in @seasons {
    path = job.close("{date(season.first_day)}", "{date(season.last_day)}")
    if season.is_canceled { expect admin().post("{path}/cancel", "").status() == 200 }
  }

  for it in @logged {
    body =
      json.object().put("kind", it.kind).put("starts_at", utc(it.from)).put("ends_at", utc(it.to))
    expect job.captain.client.post("{job.path}/stoppages", body.finish()).int_at("id") == it.id
    job.take_to(it.kind, "{job.path}/stoppages/{it.id}", it.status)
  }

  job
}

// ## The model

pub data Line is Json {
  starts_at: Timestamp,
  ends_at: Timestamp,
  minutes: Int,
  cause: Text,
  overlaps: List<Text>,
  terms_id: Int,
  broken_down: Bool,
  closed_season: Bool,
  pay_per_hour: Usd,
  extra_minutes: Int,
}

fn Case.is_closed(self, minute: Int) -> Bool {
  @seasons.any(it => not it.is_canceled and it.first_day <= @day_of(minute) <= it.last_day)
}

// Returns a line for just this minute, or none if the dredger wasn't stopped.
fn Case.line_at(self, minute: Int, also_counted: Status) -> Line? {
  var in_force = 0
  for at, version in @versions {
    if @versions[in_force].day <= version.day <= @day_of(minute) { in_force = at }
  }

  terms = @versions[in_force].terms
  now = @logged.filter(it => it.from <= minute < it.to and it.status != :withdrawn)
  causes = ["port", "contractor", "weather"].filter(
    cause => now.any(it => it.cause == cause and [Status.accepted, also_counted].has(it.status))
  )

  cause = try terms.precedence.first_where(listed => causes.has(listed))
  (broken_down, closed_season) = (now.any(it => it.kind == "breakdown"), @is_closed(minute))
  (rate, earns_time): (Usd, Bool) = match cause {
    "port" => (terms.port_pay_per_hour, terms.port_earns_time)
    "weather" => (terms.weather_pay_per_hour, terms.weather_earns_time)
    else => (0, false)
  }

  Line {
    starts_at: utc(minute),
    ends_at: utc(minute + 1),
    minutes: 1,
    cause,
    overlaps: causes.filter(other => other != cause).map(other => copy other),
    terms_id: in_force + 1,
    broken_down,
    closed_season,
    pay_per_hour: if broken_down or closed_season { 0 } else { rate },
    extra_minutes: if earns_time and not closed_season { 1 } else { 0 },
  }
}

fn Line.facts(self) -> (Text, List<Text>, Int, Bool, Bool) {
  (@cause, @overlaps, @terms_id, @broken_down, @closed_season)
}

pub fn Case.lines(self, also_counted: Status) -> List<Line> { @lines_on(also_counted, _ => true) }

pub fn Case.lines_on(self, also_counted: Status, has_day: fn(Int) -> Bool) -> List<Line> {
  var lines = List<Line>()
  for minute in @changes_at - reach..@changes_at + 2 * reach {
    if not has_day(@day_of(minute)) { continue }
    next = @line_at(minute, also_counted) else continue
    if edit lines.last() is some(last)
        and last.ends_at == next.starts_at
        and last.facts() == next.facts() {
      last.ends_at = next.ends_at
      last.minutes += 1
      last.extra_minutes += next.extra_minutes
    } else {
      lines.push(next)
    }
  }

  lines
}

pub fn Case.award(self, lines: [Line]) -> Text {
  extra_minutes = lines.sum(line => line.extra_minutes)
  var deadline = @changes_at - 4 * 1440, left = extra_minutes
  while @day_of(deadline) <= @due_day { deadline += 1 }
  while left > 0 {
    if not @is_closed(deadline) { left -= 1 }
    deadline += 1
  }

  var stopped = json.object()
  for cause in ["port", "contractor", "weather"] {
    stopped =
      stopped.put(cause, lines.sum(line => if line.cause == cause { line.minutes } else { 0 }))
  }

  cents = (lines.sum(line => line.minutes * line.pay_per_hour.units) + 30) / 60
  json
    .object()
    .object("stopped_minutes", stopped.put("total", lines.sum(line => line.minutes)))
    .put("waiting_pay", Usd.units(cents))
    .put("extra_minutes", extra_minutes)
    .put("deadline", utc(deadline))
    .put("completion_date", date(@day_of(deadline - 1)))
    .finish()
}

pub fn Case.listed(self, status: Status) -> Text {
  stoppages = @logged.filter(it => it.status == status).sorted_by(it => it.from).map(it => {
    json.object()
      .put("id", it.id)
      .put("kind", it.kind)
      .put("cause", it.cause)
      .put("starts_at", utc(it.from))
      .put("ends_at", utc(it.to))
      .put("minutes", it.to - it.from)
      .finish()
  })

  "[{stoppages.join(",")}]"
}
