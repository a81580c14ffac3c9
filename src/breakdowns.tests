// Once a breakdown is logged, only the port can let its minutes earn waiting pay.
import keys
import random
import sim
import server/scenarios
import ./scenes { Job, add_job, add_person, admin, test_keys, with_server }
import ./writes { Write, routes_that_write, write_to }

with scenarios
with Keys, keys.KeyChecks = test_keys()

// The dredger waits for eight hours, and some of those are logged as breakdowns. The engineer only
// accepts and disputes them. The routes come from the server, so a new one is tried too.
test "nothing that captains send makes a logged breakdown earn pay" (seed: sim.Seed) {
  set_time_limit(120s)
  var rng = random.new(u64(seed))
  with_server(() => {
    (job, staff) = (add_job(), add_person("staff", "staff"))
    mate = job.with_second_captain().captain
    expect job.accept(job.log("passing_ship", "01-10T00:00", "01-10T08:00")).status() == 200

    var routes = routes_that_write()
    var breakdowns = List<Text>(), broken_hours = Set<Int>()
    for _ in 0..4 {
      hour = rng.below(8)
      breakdowns.push(job.log("breakdown", "01-10T0{hour}:00", "01-10T0{hour + 1}:00"))
      broken_hours.add(hour)

      breakdown = breakdowns[rng.below(breakdowns.size)]
      for _ in 0..rng.below(3) {
        _ = if rng.below(2) == 0 { job.accept(breakdown) } else { job.dispute(breakdown) }
      }

      captain = if rng.below(2) == 0 { job.captain } else { mate }
      rng.shuffle(edit routes)
      for (method, pattern) in routes {
        write = write_to(method, pattern, Job { ..job, captain }, staff, breakdown)
        expect Write { ..write, by: captain }.call().send().status() < 500
      }

      expect job.pay() == "{(8 - broken_hours.size) * 1200}.00"
    }
  })
}

test "a wrong breakdown is corrected by logging the right one, and the engineer withdraws it" {
  with_server(() => {
    (job, other) = (add_job("north"), add_job("south"))
    (ann, bo) = (job.captain, job.engineer)
    expect job.accept(job.log("passing_ship", "01-10T08:00", "01-10T12:00")).status() == 200
    wrong = job.log("breakdown", "01-10T09:00", "01-10T11:00")
    expect ann.withdraw(wrong).status() == 403 and bo.withdraw(wrong).status() == 409
    expect job.pay() == "2400.00"

    expect job.dispute(wrong).status() == 200
    expect ann.withdraw(wrong).status() == 403
    expect admin().post("{wrong}/withdraw", "").status() == 403
    expect other.engineer.withdraw(wrong).status() == 404
    expect admin().get(wrong).text_at("status") == "disputed"
    expect admin().get("{wrong}/decisions").int_at("items.size") == 1
    expect job.pay() == "2400.00"

    right = job.log("breakdown", "01-10T09:30", "01-10T11:30")
    expect job.accept(right).status() == 200 and job.pay() == "1800.00"
    expect bo.withdraw(wrong).status() == 200
    history = ann.client.get("{wrong}/decisions")
    expect history.int_at("items.size") == 2 and history.text_at("items.1.status") == "withdrawn"
    expect history.int_at("items.1.decided_by") == bo.id

    shown = job.statement()
    expect shown.json_at("award.stopped_minutes")
      == `{"port":120,"contractor":120,"weather":0,"total":240}`
    expect job.pay() == "2400.00" and shown.int_at("award.extra_minutes") == 120
    expect bo.withdraw(wrong).status() == 409 and job.accept(wrong).status() == 409
    expect bo.withdraw(right).status() == 409
  })
}

test "an engineer can't withdraw rough water, or a breakdown that they logged as a captain" {
  with_server(() => {
    job = add_job()
    (ann, bo) = (job.captain, job.engineer)
    swell = job.log("rough_water", "01-10T14:00", "01-10T15:00")
    expect bo.withdraw(swell).status() == 403
    expect job.dispute(swell).status() == 200
    expect bo.withdraw(swell).status() == 403 and ann.withdraw(swell).status() == 200

    breakdown = job.log("breakdown", "01-10T16:00", "01-10T17:00")
    expect job.dispute(breakdown).status() == 200
    expect job.seat(ann, "engineer").status() == 204
    expect ann.withdraw(breakdown).status() == 403 and bo.withdraw(breakdown).status() == 200
  })
}
