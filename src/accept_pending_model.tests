// Compares what `accept-pending` takes with a slow model, which builds on model.tests.
import json
import keys
import random
import sim
import server/scenarios
import ./model { Case, Change, Logged, date, reach }
import ./scenes { Job, admin, test_keys, with_server }

with scenarios
with Keys, keys.KeyChecks = test_keys()

// Sends one request, and compares its reply and the whole record with the model's.
fn Case.accept_pending(edit self, job: Job, through: Int, last_id: Int?) {
  before = List.filled_by(@logged.size, at => decision_count(job, at + 1))
  var ids = List<Int>()
  for at in 0..@logged.size {
    (id, day) = (@logged[at].id, @day_of(@logged[at].from))
    if @logged[at].status is :pending and day <= through and id <= (last_id else id) {
      @logged[at].status = :accepted
      ids.push(id)
    }
  }

  expect job.accept_pending("{date(through)}", last_id).json_at("accepted") == json.encode(ids)
  for at, it in @logged {
    expect admin().get("{job.path}/stoppages/{it.id}").text_at("status") == it.status.name
    expect decision_count(job, it.id) == before[at] + if ids.has(it.id) { 1 } else { 0 }
  }

  expect job.statement().json_at("award") == @award(@lines(:accepted))
}

fn decision_count(job: Job, id: Int) -> Int {
  admin().get("{job.path}/stoppages/{id}/decisions").int_at("items.size")
}

test "accepting pending stoppages matches the model, at each of the port's midnights" (
  seed: sim.Seed,
) {
  set_time_limit(120s)
  var rng = random.new(u64(seed))
  var case = Case.draw(Change.all[seed % Change.all.size], edit rng)

  // One more stoppage begins in each day's last minute, and one in the next day's first.
  for minute in case.changes_at - reach + 1..case.changes_at + reach {
    if case.day_of(minute - 1) == case.day_of(minute) { continue }
    for from in [minute, minute - 1] {
      (id, to) = (case.logged.size + 1, from + 30)
      case.logged.push(Logged {
        id,
        kind: "passing_ship",
        cause: "port",
        status: :pending,
        from,
        to,
      })
    }
  }

  first_day = case.versions[0].day
  with_server(() => {
    job = case.enter()
    for day in first_day..first_day + 6 {
      if rng.below(2) == 0 {
        case.accept_pending(job, day, rng.below(case.logged.size + 2))
      }

      case.accept_pending(job, day, none)
    }
  })
}
