// Once a breakdown is logged, only the port can let its minutes earn waiting pay.
import keys
import random
import sim
import server/scenarios
import ./scenes { add_job, add_person, admin, amendment_body, contract_body, season_body }
import ./scenes { stoppage_body, terms_body, test_keys, with_server }

with scenarios
with Keys, keys.KeyChecks = test_keys()

// Returns the body that would serve a captain best, if the route let them in.
fn body_for(pattern: Str) -> Text {
  match pattern.trim_prefix("/contracts/:contract/") {
    "/accounts" => `{"name":"spare","role":"staff"}`
    "/contracts" => contract_body()
    "seats/:account" => `{"post":"engineer"}`
    "terms" => amendment_body("2027-01-01", terms_body(["port", "weather", "contractor"], "9000"))
    "closed-seasons" => season_body("2027-04-01", "2027-06-30")
    "stoppages" => stoppage_body("passing_ship", "01-10T00:00", "01-10T08:00")
    "stoppages/:id/dispute" => `{"reason":"The vessel was working."}`
    else => ""
  }
}

// The dredger waits for eight hours, and some of those are logged as breakdowns. The engineer only
// accepts and disputes them. The routes come from the server, so a new one is tried too.
test "nothing that captains send makes a logged breakdown earn pay" (seed: sim.Seed) {
  set_time_limit(120s)
  var rng = random.new(u64(seed))
  with_server(() => {
    (job, mate) = (add_job(), add_person("mate"))
    expect job.seat(mate, "captain").status() == 204
    expect job.accept(job.log("passing_ship", "01-10T00:00", "01-10T08:00")).status() == 200

    var writes = scenarios.served_routes().filter(((method, _)) => method != "GET")
    var breakdowns = List<Text>(), broken_hours = Set<Int>()
    for _ in 0..4 {
      hour = rng.below(8)
      breakdowns.push(job.log("breakdown", "01-10T0{hour}:00", "01-10T0{hour + 1}:00"))
      broken_hours.add(hour)

      breakdown = breakdowns[rng.below(breakdowns.size)]
      for _ in 0..rng.below(3) {
        _ = if rng.below(2) == 0 { job.accept(breakdown) } else { job.dispute(breakdown) }
      }

      captain = if rng.below(2) == 0 { job.captain } else { mate }
      rng.shuffle(edit writes)
      for (method, pattern) in writes {
        path = pattern
          .replace("/contracts/:contract/stoppages/:id", breakdown)
          .replace("/contracts/:contract", job.path)
          .replace(":account", "{captain.id}")
          .replace(":id", "{job.engineer.id}")
        expect captain.client.call(method, path, body_for(pattern)).status() < 500
      }

      pay = admin().get("{job.path}/statement").json_at("award.waiting_pay")
      expect pay == "{(8 - broken_hours.size) * 1200}.00"
    }
  })
}
