import keys
import server/access_test { Customer }
import server/request_search
import server/scenarios
import server/test_db
import server/two_worlds
import ./scenes { add_job, admin, contract_body, terms_body, test_keys, with_server }

with scenarios
with Keys, keys.KeyChecks = test_keys()

test "someone on a contract who may not use a route is told who may" {
  with_server(() => {
    job = add_job()
    (ship, breakdown) = (job.log_as("passing_ship", :pending), job.log_as("breakdown", :disputed))
    (captain, engineer) = (job.captain.client, job.engineer.client)
    for (client, path, who) in [
      (engineer, "{job.path}/terms", "only staff may do that"),
      (engineer, "{job.path}/stoppages", "only a captain may do that"),
      (captain, "{ship}/accept", "only an engineer may do that"),
      (admin(), "{ship}/withdraw", "only a captain or an engineer may do that"),
      (engineer, "{ship}/withdraw", "only a captain may do that"),
      (
        captain,
        "{breakdown}/withdraw",
        "only an engineer who didn't log it may withdraw a breakdown",
      ),
    ] {
      refusal = client.post(path, "")
      expect refusal.status() == 403 and refusal.text_at("error") == who
    }
  })
}

fn set_up_contract(name: Str) -> Customer {
  job = add_job(name)
  spare = job.with_second_engineer().engineer
  for terms in [
    terms_body(["port", "contractor", "weather"]),
    terms_body(["weather", "port", "contractor"], earns_time: false),
    terms_body(),
  ] {
    expect job.amend("2027-02-01", terms).status() == 201
    expect admin().post("/contracts", contract_body(name, terms: terms)).status() == 201
  }

  _ = job.close("2027-04-01", "2027-06-30", name)
  _ = job.accept(job.log("passing_ship", "01-10T08:00", "01-10T09:00", name))
  _ = job.dispute(job.log("rough_water", "01-11T08:00", "01-11T09:00", name), name)
  _ = job.log("passing_ship", "01-11T10:00", "01-11T11:00", name)
  expect job.accept_pending("2027-01-11").int_at("accepted.size") == 1
  _ = job.withdraw(job.log("rough_water", "01-12T08:00", "01-12T09:00", name))
  _ = job.log("passing_ship", "01-13T08:00", "01-13T09:00", name)
  _ = job.dispute(job.log("breakdown", "01-14T08:00", "01-14T09:00", name), name)
  job.take_to("breakdown", job.log("breakdown", "01-15T08:00", "01-15T09:00", name), :withdrawn)
  expect job.certify("2027-01-12").status() == 201

  (captain, engineer) = (job.captain.client, job.engineer.client)
  Customer {
    people: [engineer, captain],
    staff: [admin()],
    staff_only: [
      "/accounts/*",
      "POST /contracts",
      "PUT DELETE /contracts/:contract/seats/:account",
      "POST /contracts/:contract/terms",
      "POST /contracts/:contract/closed-seasons/*",
    ],
    never_changes: [
      ([engineer, captain], "select * from contract"),
      ([engineer, captain], "select * from seat"),
      ([engineer, captain], "select * from terms"),
      ([engineer, captain], "select * from closed_season"),
      ([captain, admin()], "select * from certificate"),
      ([captain], "select * from decision where status <> 'withdrawn'"),
      ([captain], "select id from stoppage where kind = 'breakdown' and status = 'withdrawn'"),
      ([engineer], "select id from stoppage where kind <> 'breakdown' and status = 'withdrawn'"),
      ([engineer], "select id from stoppage"),
    ],
    leavers: [(spare.client, admin().new_request("DELETE", "{job.path}/seats/{spare.id}", ""))],
  }
}

// This finds each route by itself, and fails if someone on one contract can see or change another's
// data, if a side changes what isn't theirs, or if someone who has left still has access.
test "each route keeps contracts apart" {
  set_time_limit(5m)
  access_test.run(with_server, set_up_contract, read_rows: test_db.rows)
}

// The database refuses a write that breaks one of its rules, so a route that tried one gets a 500.
test "no run of requests breaks a rule or gets a 500" (seed: request_search.Seed) {
  set_time_limit(5m)
  request_search.run(with_server, seed, set_up_contract, requests: 200)
}

// The first test knows a leak by its text. This one would also notice one in a total or a refusal.
// Both worlds add as many rows, since ids run across all contracts and give that number away.
test "an outsider can't tell what was logged, decided, agreed or certified on a contract" {
  set_time_limit(5m)
  two_worlds.run(with_server, worlds => {
    (job, other) = (add_job("north"), add_job("south"))
    _ = other.log_as("passing_ship", :accepted)
    _ = worlds.secretly_either(
      owner: job.engineer.client,
      outsiders: [other.captain.client, other.engineer.client],
      () => {
        _ = job.close("2027-01-01", "2027-01-02")
        _ = job.amend("2027-01-05", terms_body(port_pay: "1"))
        _ = job.certify("2027-01-01")
        job.accept(job.log("breakdown", "01-10T08:00", "01-10T09:00"))
      },
      () => {
        _ = job.close("2027-01-08", "2027-12-31")
        _ = job.amend("2027-02-05", terms_body(port_pay: "2"))
        _ = job.certify("2027-02-28")
        job.withdraw(job.log("rough_water", "01-11T08:00", "01-11T12:00"))
      },
    )
  })
}
