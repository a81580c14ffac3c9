// Compares a drawn contract's certificates with a slow model, which builds on model.tests.
import json
import keys
import random { Rng }
import sim
import server/scenarios
import ./log_book { Status }
import ./model { Case, Change, Season, Usd, Version, date, draw_terms }
import ./scenes { Job, admin, test_keys, with_server }

with scenarios
with Keys, keys.KeyChecks = test_keys()

// The minutes of the port, the contractor and the weather, the pay in cents, and the extra minutes.
type Figures = [Int; 5]

fn Case.figures(self, from: Int, through: Int) -> Figures {
  lines = @lines_on(:accepted, day => from <= day <= through)
  [
    lines.filter(line => line.cause == "port").sum(line => line.minutes),
    lines.filter(line => line.cause == "contractor").sum(line => line.minutes),
    lines.filter(line => line.cause == "weather").sum(line => line.minutes),
    (lines.sum(line => line.minutes * line.pay_per_hour.units) + 30) / 60,
    lines.sum(line => line.extra_minutes),
  ]
}

fn less(whole: Figures, parts: [Figures]) -> Figures {
  var left = whole
  for at in 0..5 { left[at] -= parts.sum(part => part[at]) }
  left
}

fn figures_json(figures: Figures, number: Int? = none) -> Text {
  [port, contractor, weather, cents, extra_minutes] = figures
  stopped = json.object().put("port", port).put("contractor", contractor).put("weather", weather)
  start = if number is some(n) { json.object().put("number", n) } else { json.object() }
  start.object("stopped_minutes", stopped.put("total", port + contractor + weather))
    .put("waiting_pay", Usd.units(cents))
    .put("extra_minutes", extra_minutes)
    .finish()
}

// `billed` has its period as issued, and then each correction to it.
data Issued { from: Int, through: Int, to_date: Figures, billed: List<Figures>, body: Text }

// Issues the next certificate, and compares it with the model's.
fn Case.certify(self, job: Job, edit issued: List<Issued>, through: Int) {
  shown = job.certify("{date(through)}")
  from = if issued.last() is some(last) { last.through + 1 } else { @versions[0].day }
  expect shown.int_at("number") == issued.size + 1 and shown.text_at("from") == "{date(from)}"

  (period, to_date) = (@figures(from, through), @figures(@versions[0].day, through))
  net = less(to_date, issued.last_items(1).map(last => last.to_date))
  var corrections = List<Text>(), rounding = net[3] - period[3]
  for at in 0..issued.size {
    change = less(@figures(issued[at].from, issued[at].through), issued[at].billed)
    if change != [0; 5] { corrections.push(figures_json(change, at + 1)) }
    issued[at].billed.push(change)
    rounding -= change[3]
  }

  expect shown.json_at("to_date") == @award(@lines_on(:accepted, day => day <= through))
  expect shown.json_at("period") == figures_json(period)
  expect shown.json_at("corrections") == "[{corrections.join(",")}]"
  expect shown.json_at("net") == figures_json(net)
  expect shown.json_at("rounding") == "{Usd.units(rounding)}"

  begun = Case { ..self, logged: @logged.filter(it => @day_of(it.from) <= through) }
  for status in [Status.disputed, :pending] {
    expect shown.json_at("{status}.stoppages") == begun.listed(status)
    expect shown.json_at("{status}.if_accepted") == @award(@lines_on(status, day => day <= through))
  }

  statement = job.statement()
  whole = @figures(0, Int.max_value())
  expect statement.json_at("certified") == figures_json(to_date)
  expect statement.json_at("uncertified") == figures_json(less(whole, [to_date]))
  issued.push(Issued { from, through, to_date, billed: [period], body: shown.body })
}

// Makes a decision, an amendment or a season, on any of the contract's days.
fn Case.change_late(edit self, job: Job, edit rng: Rng) {
  day = @versions[0].day + rng.below(5)
  match rng.below(6) {
    0 => {
      _ = job.close("{date(day)}", "{date(day)}")
      @seasons.push(Season { first_day: day, last_day: day, is_canceled: false })
    }
    1 | 2 => {
      terms = draw_terms(edit rng)
      expect job.amend("{date(day)}", json.encode(terms)).status() == 201
      @versions.push(Version { day, terms })
    }
    else => {
      edit chosen = @logged[rng.below(@logged.size)]
      if chosen.status is :withdrawn { return }
      chosen.status = match chosen.status {
        :accepted => :disputed
        :disputed if rng.below(2) == 0 => :withdrawn
        else => :accepted
      }

      path = "{job.path}/stoppages/{chosen.id}"
      expect job.decide(chosen.kind, path, chosen.status).status() == 200
    }
  }
}

test "certificates match the model, however the days are divided and whatever changes late" (
  seed: sim.Seed,
) {
  set_time_limit(120s)
  var rng = random.new(u64(seed))
  var case = Case.draw(Change.all[seed % Change.all.size], edit rng)
  first_day = case.versions[0].day
  with_server(() => {
    job = case.enter()
    var issued = List<Issued>()
    for day in first_day..first_day + 8 {
      if rng.below(3) > 0 { case.certify(job, edit issued, day) }
      for _ in 0..rng.below(3) { case.change_late(job, edit rng) }
    }

    for at, certificate in issued {
      expect admin().get("{job.path}/certificates/{at + 1}").body == certificate.body
    }
  })
}
