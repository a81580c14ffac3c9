// Compares a drawn contract's statement with the slow model in model.tests.
import json
import keys
import random
import sim
import server/scenarios
import ./log_book { Status }
import ./model { Case, Change }
import ./scenes { test_keys, with_server }

with scenarios
with Keys, keys.KeyChecks = test_keys()

test "the whole statement matches the model, around each kind of change of the clocks" (
  seed: sim.Seed,
) {
  set_time_limit(120s)
  var rng = random.new(u64(seed))
  case = Case.draw(Change.all[seed % Change.all.size], edit rng)
  with_server(() => {
    job = case.enter()
    shown = job.statement()
    lines = case.lines(:accepted)
    expect shown.json_at("lines") == json.encode(lines)
    expect shown.json_at("award") == case.award(lines)
    for status in [Status.disputed, :pending] {
      expect shown.json_at("{status}.stoppages") == case.listed(status)
      expect shown.json_at("{status}.if_accepted") == case.award(case.lines(status))
    }

    for it in case.logged.filter(it => it.status == :disputed) {
      expect job.accept("{job.path}/stoppages/{it.id}").status() == 200
    }

    settled = job.statement()
    expect settled.json_at("award") == shown.json_at("disputed.if_accepted")
  })
}
