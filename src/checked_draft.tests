// An engineer who follows README.md's "Certifying a month" never pays more than they saw.
import json
import keys
import random
import sim
import server/scenarios { Reply }
import ./figures { Figures }
import ./scenes { Job, add_job, ids_at, terms_body, test_keys, with_server }

with scenarios
with Keys, keys.KeyChecks = test_keys()

const through: Str = "2027-01-31"

fn figures_at(reply: Reply, path: Str) -> Figures { json.decode<Figures>(reply.json_at(path)) }

// `seen` is what the engineer last read and agreed to.
data Certified { seen: Figures, net: Figures }

// Follows README.md's steps for a contract's first month, with nothing to dispute. `meanwhile` runs
// after each read of the draft.
fn certify_month(job: Job, meanwhile: fn()) -> Certified {
  draft = job.draft(through)
  meanwhile()
  expect job.accept_pending(through, ids_at(draft, "pending.stoppages").max() else 0).status()
    == 200
  seen = figures_at(job.draft(through), "net")
  meanwhile()
  Certified { seen, net: figures_at(job.certify(through), "net") }
}

test "withdrawing the rough water over a ship doesn't get more certified than the engineer saw" {
  with_server(() => {
    job = add_job()
    swell = job.log("rough_water", "01-10T08:00", "01-10T12:00")
    _ = job.log("passing_ship", "01-10T08:00", "01-10T12:00")
    certified = certify_month(job, () => { _ = job.withdraw(swell) })
    expect certified.net.waiting_pay == certified.seen.waiting_pay
  })
}

test "the second draft shows what a withdrawal added, and it stays out once it's disputed" {
  with_server(() => {
    job = add_job()
    swell = job.log("rough_water", "01-10T08:00", "01-10T12:00")
    ship = job.log("passing_ship", "01-10T08:00", "01-10T12:00")
    first = job.draft(through)
    expect figures_at(first, "pending.if_accepted").waiting_pay == 0

    expect job.withdraw(swell).status() == 200
    expect job.accept_pending(through, ids_at(first, "pending.stoppages").max())
        .int_at("accepted.size")
      == 1
    raised = figures_at(job.draft(through), "net")
    expect raised.waiting_pay == 4800 and raised.extra_minutes == 240

    expect job.dispute(ship).status() == 200
    checked = figures_at(job.draft(through), "net")
    expect checked.waiting_pay == 0 and checked.extra_minutes == 0

    expect job.withdraw(ship).status() == 200
    _ = job.log("passing_ship", "01-10T08:00", "01-10T12:00")
    expect figures_at(job.certify(through), "net") == checked
  })
}

// Most are ships and rough water, which captains can withdraw, and many overlap.
fn log_drawn(job: Job, edit rng: random.Rng) -> Text {
  kind = ["passing_ship", "rough_water", "passing_ship", "rough_water", "breakdown"][rng.below(5)]
  from = rng.below(4)
  job.log(kind, "01-10T0{from}:00", "01-10T0{from + 1 + rng.below(4)}:00")
}

test "whatever captains log and withdraw, no more is certified than the engineer saw" (
  seed: sim.Seed,
) {
  var rng = random.new(u64(seed))
  with_server(() => {
    job = add_job()
    var precedence: List<Str> = ["contractor", "weather", "port"]
    rng.shuffle(edit precedence)
    expect job.amend("2027-01-01", terms_body(precedence)).status() == 201

    var stoppages = List<Text>()
    for _ in 0..5 {
      stoppage = log_drawn(job, edit rng)
      match rng.below(5) {
        0 => expect job.accept(stoppage).status() == 200
        1 => expect job.dispute(stoppage).status() == 200
        else => {}
      }

      stoppages.push(stoppage)
    }

    certified = certify_month(job, () => {
      for _ in 0..rng.below(3) { stoppages.push(log_drawn(job, edit rng)) }
      for stoppage in stoppages {
        if rng.below(2) == 0 { expect job.withdraw(stoppage).status() is 200 | 403 | 409 }
      }
    })

    expect certified.net.waiting_pay <= certified.seen.waiting_pay
    expect certified.net.extra_minutes <= certified.seen.extra_minutes
  })
}
