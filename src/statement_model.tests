// Enters a drawn contract through the routes, and compares its statement, its certificates and what
// `accept-pending` takes with a slow model. The model is written from README.md. It looks at each
// minute by itself, and has its own clocks.
import json { Json }
import keys
import random { Rng }
import sim
import time { Date, Timestamp }
import server/scenarios
import ./log_book { Status }
import ./scenes { Job, add_job_from, admin, test_keys, with_server }

with scenarios
with Keys, keys.KeyChecks = test_keys()

// ## Clocks

// A change of the clocks, with the minutes that the port was ahead of UTC before it and after it.
table Change       | zone: Str             | at: Str                | before: Int | after: Int {
  forward          | "America/Los_Angeles" | "2025-03-09T10:00:00Z" | -480        | -420
  back             | "America/Los_Angeles" | "2025-11-02T09:00:00Z" | -420        | -480
  skips_midnight   | "America/Santiago"    | "2024-09-08T04:00:00Z" | -240        | -180
  delays_midnight  | "America/Santiago"    | "2024-04-07T03:00:00Z" | -180        | -240
  repeats_midnight | "America/Havana"      | "2024-11-03T05:00:00Z" | -240        | -300
  repeats_a_date   | "America/St_Johns"    | "2010-11-07T02:31:00Z" | -150        | -210
  half_hour        | "Australia/Lord_Howe" | "2024-10-05T15:30:00Z" | 630         | 660
  skips_a_day      | "Pacific/Apia"        | "2011-12-30T10:00:00Z" | -600        | 840
}

// The model's minutes and days are counted from the start of 1970.
fn utc(minute: Int) -> Timestamp { Timestamp.of(Moment.from_seconds(minute * 60)) }

fn date(day: Int) -> Date { Date.from_day_number(day) }

fn Case.day_of(self, minute: Int) -> Int {
  if minute < @changes_at { return (minute + @change.before) / 1440 }

  // A day that has begun goes on, even if the clocks go back to the one before.
  max((minute + @change.after) / 1440, (@changes_at - 1 + @change.before) / 1440)
}

// ## A drawn contract

// Stoppages begin within this many minutes of the change, and last no longer.
const reach = 36 * 60

type Usd = Decimal(2)

data Terms is Json {
  precedence: List<Text>,
  port_pay_per_hour: Usd,
  port_earns_time: Bool,
  weather_pay_per_hour: Usd,
  weather_earns_time: Bool,
}

data Version { day: Int, terms: Terms }
data Season { first_day: Int, last_day: Int, is_canceled: Bool }
data Logged { id: Int, kind: Text, cause: Text, status: Status, from: Int, to: Int }

// The lists are in the order that they're entered, and the first version is the contract's own.
data Case {
  change: Change,
  changes_at: Int,
  due_day: Int = 0,
  versions: List<Version> = [],
  seasons: List<Season> = [],
  logged: List<Logged> = [],
}

fn draw_terms(edit rng: Rng) -> Terms {
  var precedence: List<Text> = ["port", "contractor", "weather"]
  rng.shuffle(edit precedence)
  Terms {
    precedence,
    port_pay_per_hour: Usd.units(rng.below(200_000)),
    port_earns_time: rng.below(4) > 0,
    weather_pay_per_hour: Usd.units(rng.below(200_000)),
    weather_earns_time: rng.below(4) > 0,
  }
}

// It's on a half hour, or a minute from one, so that edges often meet each other or a midnight.
fn draw_minutes(edit rng: Rng, most: Int) -> Int { 30 * rng.below(most / 30) + rng.below(3) - 1 }

fn Case.draw(change: Change, edit rng: Rng) -> Case {
  var case = Case { change, changes_at: Timestamp.parse(change.at).moment().seconds() / 60 }
  first_day = case.day_of(case.changes_at - 1) - 2
  case.due_day = first_day + rng.below(4)
  case.versions.push(Version { day: first_day, terms: draw_terms(edit rng) })
  for _ in 0..rng.below(5) {
    case.versions.push(Version { day: first_day + rng.below(5), terms: draw_terms(edit rng) })
  }

  for _ in 0..rng.below(4) {
    day = first_day + rng.below(6)
    is_canceled = rng.below(4) == 0
    case.seasons.push(Season { first_day: day, last_day: day + rng.below(2), is_canceled })
  }

  kinds = [("breakdown", "contractor"), ("passing_ship", "port"), ("rough_water", "weather")]
  statuses = [Status.accepted, :accepted, :accepted, :pending, :disputed, :withdrawn]
  for id in 1..=3 + rng.below(6) {
    (kind, cause) = kinds[rng.below(3)]
    from = case.changes_at - reach + 30 + draw_minutes(edit rng, 2 * reach - 30)
    to = from + max(draw_minutes(edit rng, reach), 1)
    case.logged.push(Logged { id, kind, cause, status: statuses[rng.below(6)], from, to })
  }

  case
}

// It's the server's only contract, so its stoppages and its versions are numbered from 1.
fn Case.enter(self) -> Job {
  job = add_job_from(
    json.object()
      .put("name", "north")
      .put("currency", "USD")
      .put("time_zone", @change.zone)
      .put("starts_on", date(@versions[0].day))
      .put("due_on", date(@due_day))
      .put("terms", @versions[0].terms)
      .finish()
  )

  for version in @versions[1..] {
    expect job.amend("{date(version.day)}", json.encode(version.terms)).status() == 201
  }

  for season in @seasons {
    path = job.close("{date(season.first_day)}", "{date(season.last_day)}")
    if season.is_canceled { expect admin().post("{path}/cancel", "").status() == 200 }
  }

  for it in @logged {
    body =
      json.object().put("kind", it.kind).put("starts_at", utc(it.from)).put("ends_at", utc(it.to))
    expect job.captain.client.post("{job.path}/stoppages", body.finish()).int_at("id") == it.id
    job.take_to(it.kind, "{job.path}/stoppages/{it.id}", it.status)
  }

  job
}

// ## The model

data Line is Json {
  starts_at: Timestamp,
  ends_at: Timestamp,
  minutes: Int,
  cause: Text,
  overlaps: List<Text>,
  terms_id: Int,
  broken_down: Bool,
  closed_season: Bool,
  pay_per_hour: Usd,
  extra_minutes: Int,
}

fn Case.is_closed(self, minute: Int) -> Bool {
  @seasons.any(it => not it.is_canceled and it.first_day <= @day_of(minute) <= it.last_day)
}

// Returns a line for just this minute, or none if the dredger wasn't stopped.
fn Case.line_at(self, minute: Int, also_counted: Status) -> Line? {
  var in_force = 0
  for at, version in @versions {
    if @versions[in_force].day <= version.day <= @day_of(minute) { in_force = at }
  }

  terms = @versions[in_force].terms
  now = @logged.filter(it => it.from <= minute < it.to and it.status != :withdrawn)
  causes = ["port", "contractor", "weather"].filter(
    cause => now.any(it => it.cause == cause and [Status.accepted, also_counted].has(it.status))
  )

  cause = try terms.precedence.first_where(listed => causes.has(listed))
  (broken_down, closed_season) = (now.any(it => it.kind == "breakdown"), @is_closed(minute))
  (rate, earns_time): (Usd, Bool) = match cause {
    "port" => (terms.port_pay_per_hour, terms.port_earns_time)
    "weather" => (terms.weather_pay_per_hour, terms.weather_earns_time)
    else => (0, false)
  }

  Line {
    starts_at: utc(minute),
    ends_at: utc(minute + 1),
    minutes: 1,
    cause,
    overlaps: causes.filter(other => other != cause).map(other => copy other),
    terms_id: in_force + 1,
    broken_down,
    closed_season,
    pay_per_hour: if broken_down or closed_season { 0 } else { rate },
    extra_minutes: if earns_time and not closed_season { 1 } else { 0 },
  }
}

fn Line.facts(self) -> (Text, List<Text>, Int, Bool, Bool) {
  (@cause, @overlaps, @terms_id, @broken_down, @closed_season)
}

fn Case.lines(self, also_counted: Status) -> List<Line> { @lines_on(also_counted, _ => true) }

fn Case.lines_on(self, also_counted: Status, has_day: fn(Int) -> Bool) -> List<Line> {
  var lines = List<Line>()
  for minute in @changes_at - reach..@changes_at + 2 * reach {
    if not has_day(@day_of(minute)) { continue }
    next = @line_at(minute, also_counted) else continue
    if edit lines.last() is some(last)
        and last.ends_at == next.starts_at
        and last.facts() == next.facts() {
      last.ends_at = next.ends_at
      last.minutes += 1
      last.extra_minutes += next.extra_minutes
    } else {
      lines.push(next)
    }
  }

  lines
}

fn Case.award(self, lines: [Line]) -> Text {
  extra_minutes = lines.sum(line => line.extra_minutes)
  var deadline = @changes_at - 4 * 1440, left = extra_minutes
  while @day_of(deadline) <= @due_day { deadline += 1 }
  while left > 0 {
    if not @is_closed(deadline) { left -= 1 }
    deadline += 1
  }

  var stopped = json.object()
  for cause in ["port", "contractor", "weather"] {
    stopped =
      stopped.put(cause, lines.sum(line => if line.cause == cause { line.minutes } else { 0 }))
  }

  cents = (lines.sum(line => line.minutes * line.pay_per_hour.units) + 30) / 60
  json
    .object()
    .object("stopped_minutes", stopped.put("total", lines.sum(line => line.minutes)))
    .put("waiting_pay", Usd.units(cents))
    .put("extra_minutes", extra_minutes)
    .put("deadline", utc(deadline))
    .put("completion_date", date(@day_of(deadline - 1)))
    .finish()
}

fn Case.listed(self, status: Status) -> Text {
  stoppages = @logged.filter(it => it.status == status).sorted_by(it => it.from).map(it => {
    json.object()
      .put("id", it.id)
      .put("kind", it.kind)
      .put("cause", it.cause)
      .put("starts_at", utc(it.from))
      .put("ends_at", utc(it.to))
      .put("minutes", it.to - it.from)
      .finish()
  })

  "[{stoppages.join(",")}]"
}

test "the whole statement matches the model, around each kind of change of the clocks" (
  seed: sim.Seed,
) {
  set_time_limit(120s)
  var rng = random.new(u64(seed))
  case = Case.draw(Change.all[seed % Change.all.size], edit rng)
  with_server(() => {
    job = case.enter()
    shown = job.statement()
    lines = case.lines(:accepted)
    expect shown.json_at("lines") == json.encode(lines)
    expect shown.json_at("award") == case.award(lines)
    for status in [Status.disputed, :pending] {
      expect shown.json_at("{status}.stoppages") == case.listed(status)
      expect shown.json_at("{status}.if_accepted") == case.award(case.lines(status))
    }

    for it in case.logged.filter(it => it.status == :disputed) {
      expect job.accept("{job.path}/stoppages/{it.id}").status() == 200
    }

    settled = job.statement()
    expect settled.json_at("award") == shown.json_at("disputed.if_accepted")
  })
}

// ## Certificates

// The minutes of the port, the contractor and the weather, the pay in cents, and the extra minutes.
type Figures = [Int; 5]

fn Case.figures(self, from: Int, through: Int) -> Figures {
  lines = @lines_on(:accepted, day => from <= day <= through)
  [
    lines.filter(line => line.cause == "port").sum(line => line.minutes),
    lines.filter(line => line.cause == "contractor").sum(line => line.minutes),
    lines.filter(line => line.cause == "weather").sum(line => line.minutes),
    (lines.sum(line => line.minutes * line.pay_per_hour.units) + 30) / 60,
    lines.sum(line => line.extra_minutes),
  ]
}

fn less(whole: Figures, parts: [Figures]) -> Figures {
  var left = whole
  for at in 0..5 { left[at] -= parts.sum(part => part[at]) }
  left
}

fn figures_json(figures: Figures, number: Int? = none) -> Text {
  [port, contractor, weather, cents, extra_minutes] = figures
  stopped = json.object().put("port", port).put("contractor", contractor).put("weather", weather)
  start = if number is some(n) { json.object().put("number", n) } else { json.object() }
  start.object("stopped_minutes", stopped.put("total", port + contractor + weather))
    .put("waiting_pay", Usd.units(cents))
    .put("extra_minutes", extra_minutes)
    .finish()
}

// `billed` has its period as issued, and then each correction to it.
data Issued { from: Int, through: Int, to_date: Figures, billed: List<Figures>, body: Text }

// Issues the next certificate, and compares it with the model's.
fn Case.certify(self, job: Job, edit issued: List<Issued>, through: Int) {
  shown = job.certify("{date(through)}")
  from = if issued.last() is some(last) { last.through + 1 } else { @versions[0].day }
  expect shown.int_at("number") == issued.size + 1 and shown.text_at("from") == "{date(from)}"

  (period, to_date) = (@figures(from, through), @figures(@versions[0].day, through))
  net = less(to_date, issued.last_items(1).map(last => last.to_date))
  var corrections = List<Text>(), rounding = net[3] - period[3]
  for at in 0..issued.size {
    change = less(@figures(issued[at].from, issued[at].through), issued[at].billed)
    if change != [0; 5] { corrections.push(figures_json(change, at + 1)) }
    issued[at].billed.push(change)
    rounding -= change[3]
  }

  expect shown.json_at("to_date") == @award(@lines_on(:accepted, day => day <= through))
  expect shown.json_at("period") == figures_json(period)
  expect shown.json_at("corrections") == "[{corrections.join(",")}]"
  expect shown.json_at("net") == figures_json(net)
  expect shown.json_at("rounding") == "{Usd.units(rounding)}"

  begun = Case { ..self, logged: @logged.filter(it => @day_of(it.from) <= through) }
  for status in [Status.disputed, :pending] {
    expect shown.json_at("{status}.stoppages") == begun.listed(status)
    expect shown.json_at("{status}.if_accepted") == @award(@lines_on(status, day => day <= through))
  }

  statement = job.statement()
  whole = @figures(0, Int.max_value())
  expect statement.json_at("certified") == figures_json(to_date)
  expect statement.json_at("uncertified") == figures_json(less(whole, [to_date]))
  issued.push(Issued { from, through, to_date, billed: [period], body: shown.body })
}

// Makes a decision, an amendment or a season, on any of the contract's days.
fn Case.change_late(edit self, job: Job, edit rng: Rng) {
  day = @versions[0].day + rng.below(5)
  match rng.below(6) {
    0 => {
      _ = job.close("{date(day)}", "{date(day)}")
      @seasons.push(Season { first_day: day, last_day: day, is_canceled: false })
    }
    1 | 2 => {
      terms = draw_terms(edit rng)
      expect job.amend("{date(day)}", json.encode(terms)).status() == 201
      @versions.push(Version { day, terms })
    }
    else => {
      edit chosen = @logged[rng.below(@logged.size)]
      if chosen.status is :withdrawn { return }
      chosen.status = match chosen.status {
        :accepted => :disputed
        :disputed if rng.below(2) == 0 => :withdrawn
        else => :accepted
      }

      path = "{job.path}/stoppages/{chosen.id}"
      expect job.decide(chosen.kind, path, chosen.status).status() == 200
    }
  }
}

test "certificates match the model, however the days are divided and whatever changes late" (
  seed: sim.Seed,
) {
  set_time_limit(120s)
  var rng = random.new(u64(seed))
  var case = Case.draw(Change.all[seed % Change.all.size], edit rng)
  first_day = case.versions[0].day
  with_server(() => {
    job = case.enter()
    var issued = List<Issued>()
    for day in first_day..first_day + 8 {
      if rng.below(3) > 0 { case.certify(job, edit issued, day) }
      for _ in 0..rng.below(3) { case.change_late(job, edit rng) }
    }

    for at, certificate in issued {
      expect admin().get("{job.path}/certificates/{at + 1}").body == certificate.body
    }
  })
}

// ## Accepting the pending stoppages

// Sends one request, and compares its reply and the whole record with the model's.
fn Case.accept_pending(edit self, job: Job, through: Int, last_id: Int?) {
  before = List.filled_by(@logged.size, at => decision_count(job, at + 1))
  var ids = List<Int>()
  for at in 0..@logged.size {
    (id, day) = (@logged[at].id, @day_of(@logged[at].from))
    if @logged[at].status is :pending and day <= through and id <= (last_id else id) {
      @logged[at].status = :accepted
      ids.push(id)
    }
  }

  expect job.accept_pending("{date(through)}", last_id).json_at("accepted") == json.encode(ids)
  for at, it in @logged {
    expect admin().get("{job.path}/stoppages/{it.id}").text_at("status") == it.status.name
    expect decision_count(job, it.id) == before[at] + if ids.has(it.id) { 1 } else { 0 }
  }

  expect job.statement().json_at("award") == @award(@lines(:accepted))
}

fn decision_count(job: Job, id: Int) -> Int {
  admin().get("{job.path}/stoppages/{id}/decisions").int_at("items.size")
}

test "accepting pending stoppages matches the model, at each of the port's midnights" (
  seed: sim.Seed,
) {
  set_time_limit(120s)
  var rng = random.new(u64(seed))
  var case = Case.draw(Change.all[seed % Change.all.size], edit rng)

  // One more stoppage begins in each day's last minute, and one in the next day's first.
  for minute in case.changes_at - reach + 1..case.changes_at + reach {
    if case.day_of(minute - 1) == case.day_of(minute) { continue }
    for from in [minute, minute - 1] {
      (id, to) = (case.logged.size + 1, from + 30)
      case.logged.push(Logged {
        id,
        kind: "passing_ship",
        cause: "port",
        status: :pending,
        from,
        to,
      })
    }
  }

  first_day = case.versions[0].day
  with_server(() => {
    job = case.enter()
    for day in first_day..first_day + 6 {
      if rng.below(2) == 0 {
        case.accept_pending(job, day, rng.below(case.logged.size + 2))
      }

      case.accept_pending(job, day, none)
    }
  })
}
