import keys
import server/access_test { Customer }
import server/scenarios
import server/test_db
import ./scenes { add_job, add_person, admin, terms_body, test_keys, with_server }

with scenarios
with Keys, keys.KeyChecks = test_keys()

fn set_up_contract(name: Str) -> Customer {
  (job, spare) = (add_job(name), add_person("{name} spare"))
  _ = job.seat(spare, "engineer")
  _ = job.amend("2027-02-01", terms_body())
  _ = job.close("2027-04-01", "2027-06-30", name)
  _ = job.accept(job.log("passing_ship", "01-10T08:00", "01-10T09:00", name))
  _ = job.dispute(job.log("rough_water", "01-11T08:00", "01-11T09:00", name), name)
  _ = job.withdraw(job.log("rough_water", "01-12T08:00", "01-12T09:00", name))
  _ = job.log("passing_ship", "01-13T08:00", "01-13T09:00", name)

  (captain, engineer) = (job.captain.client, job.engineer.client)
  Customer {
    people: [engineer, captain],
    staff: [admin()],
    staff_only: [
      "/accounts/*",
      "POST /contracts",
      "PUT DELETE /contracts/:contract/seats/:account",
      "POST /contracts/:contract/terms",
      "POST /contracts/:contract/closed-seasons/*",
    ],
    never_changes: [
      ([engineer, captain], "select * from contract"),
      ([engineer, captain], "select * from seat"),
      ([engineer, captain], "select * from terms"),
      ([engineer, captain], "select * from closed_season"),
      ([captain], "select * from decision where status <> 'withdrawn'"),
      ([engineer], "select id from stoppage"),
    ],
    leavers: [(spare.client, admin().new_request("DELETE", "{job.path}/seats/{spare.id}", ""))],
  }
}

// This finds each route by itself, and fails if someone on one contract can see or change another's
// data, if a side changes what isn't theirs, or if someone who has left still has access.
test "each route keeps contracts apart" {
  set_time_limit(5m)
  access_test.run(with_server, set_up_contract, read_rows: test_db.rows)
}
