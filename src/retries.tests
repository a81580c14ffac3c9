// A client that hears nothing sends its write again, under the same idempotency key.
import keys
import tasks
import server/scenarios { Call, Reply, TestClient }
import ./log_book { Status }
import ./scenes {
  Job, add_job, add_person, admin, amendment_body, certificate_body, contract_body, cutoff_body,
  keyed, season_body, stoppage_body, terms_body, test_keys, with_server, with_token,
}
import ./writes { for_each_write, saved_rows }

with scenarios
with Keys, keys.KeyChecks = test_keys()

// Sends a call while the server may crash or lose the database's replies, and then again. Returns
// the second reply, which has to repeat the first if that was a success.
fn retried(call: Call) -> Reply {
  first = simulate(only: [:lost_reply, :crash], () => call.send())
  again = call.send()
  if first.end is :status(200 | 201) { expect again.body == first.body }
  again
}

fn decision(job: Job, stoppage: Str, status: Status) -> Call {
  match status {
    :accepted => keyed(job.engineer.client, "{stoppage}/accept")
    :disputed => keyed(job.engineer.client, "{stoppage}/dispute", `{"reason":"No ship called."}`)
    else => keyed(job.captain.client, "{stoppage}/withdraw")
  }
}

fn bulk_acceptance(job: Job) -> Call {
  keyed(job.engineer.client, "{job.path}/accept-pending", cutoff_body("2027-01-31"))
}

fn amendment(job: Job) -> Call {
  keyed(admin(), "{job.path}/terms", amendment_body("2027-02-01", terms_body(port_pay: "9")))
}

fn season(job: Job) -> Call {
  keyed(admin(), "{job.path}/closed-seasons", season_body("2027-04-01", "2027-06-30"))
}

fn certificate(job: Job) -> Call {
  keyed(job.engineer.client, "{job.path}/certificates", certificate_body("2027-01-31"))
}

fn count(path: Str) -> Int { admin().get(path).int_at("size") }

test "a stoppage is logged once, even if a reply is lost" {
  with_server(() => {
    job = add_job()
    ship = stoppage_body("passing_ship", "01-10T08:00", "01-10T09:00")
    expect retried(keyed(job.captain.client, "{job.path}/stoppages", ship)).status() == 201
    expect admin().get("{job.path}/stoppages").int_at("items.size") == 1
  })
}

test "a decision is saved once, even if a reply is lost" {
  status = each(Status.accepted, :disputed, :withdrawn)
  with_server(() => {
    job = add_job()
    ship = job.log_as("passing_ship", :pending)
    again = retried(decision(job, ship, status))
    expect again.status() == 200 and again.text_at("status") == status.name
    expect admin().get(ship).text_at("status") == status.name
    expect admin().get("{ship}/decisions").int_at("items.size") == 1
  })
}

test "pending stoppages are accepted once, and listed, even if a reply is lost" {
  with_server(() => {
    job = add_job()
    ships = List.filled_by(2, _ => job.log_as("passing_ship", :pending))
    expect retried(bulk_acceptance(job)).body == `{"accepted":[1,2]}`
    for ship in ships {
      expect admin().get(ship).text_at("status") == "accepted"
      expect admin().get("{ship}/decisions").int_at("items.size") == 1
    }
  })
}

test "an amendment is saved once, even if a reply is lost" {
  with_server(() => {
    job = add_job()
    expect retried(amendment(job)).status() == 201
    expect count("{job.path}/terms") == 2
  })
}

test "a closed season is saved once, even if a reply is lost" {
  with_server(() => {
    job = add_job()
    expect retried(season(job)).status() == 201
    expect count("{job.path}/closed-seasons") == 1
  })
}

test "a contract is saved once, with its terms, even if a reply is lost" {
  with_server(() => {
    id = retried(keyed(admin(), "/contracts", contract_body())).int_at("id")
    expect admin().get("/contracts").int_at("items.size") == 1
    expect count("/contracts/{id}/terms") == 1
  })
}

test "a certificate is issued once, even if a reply is lost" {
  with_server(() => {
    job = add_job()
    again = retried(certificate(job))
    expect again.status() == 201 and again.body == admin().get("{job.path}/certificates/1").body
    expect admin().get("{job.path}/certificates").int_at("items.size") == 1
  })
}

test "a retry that overtakes its first try is saved once" {
  with_server(() => {
    job = add_job()
    call = amendment(job)
    replies = simulate(only: [], () => tasks.map_index(2, _ => call.send()))
    expect replies.all(reply => reply.status() == 201 and reply.body == replies[0].body)
    expect count("{job.path}/terms") == 2
  })
}

test "a late retry doesn't overturn a later dispute" {
  with_server(() => {
    job = add_job()
    ship = job.log_as("passing_ship", :pending)
    acceptance = decision(job, ship, :accepted)
    expect acceptance.send().status() == 200 and job.dispute(ship).status() == 200
    expect acceptance.send().status() == 200
    expect admin().get(ship).text_at("status") == "disputed"
  })
}

test "a late retry doesn't accept what has been logged since" {
  with_server(() => {
    job = add_job()
    _ = job.log_as("passing_ship", :pending)
    expect bulk_acceptance(job).send().body == `{"accepted":[1]}`
    later = job.log("passing_ship", "01-06T10:00", "01-06T11:00")
    again = bulk_acceptance(job).send()
    expect again.status() == 200 and again.body == `{"accepted":[1]}`
    expect admin().get(later).text_at("status") == "pending"
  })
}

test "a late retry gets the same list of those accepted, unless its sender has left" {
  with_server(() => {
    job = add_job()
    ship = job.log_as("passing_ship", :pending)
    expect bulk_acceptance(job).send().body == `{"accepted":[1]}`
    expect job.dispute(ship).status() == 200
    expect bulk_acceptance(job).send().body == `{"accepted":[1]}`
    expect admin().get(ship).text_at("status") == "disputed"

    expect admin().delete("{job.path}/seats/{job.engineer.id}").status() == 204
    again = bulk_acceptance(job).send()
    expect again.status() == 409 and again.text_at("code") == "already_done"
  })
}

test "a late retry doesn't undo a correction of the terms" {
  with_server(() => {
    job = add_job()
    expect job.accept(job.log("passing_ship", "02-10T08:00", "02-10T09:00")).status() == 200
    expect amendment(job).send().status() == 201
    expect job.amend("2027-02-01", terms_body(port_pay: "900")).status() == 201
    expect amendment(job).send().status() == 201
    expect job.pay() == "900.00"
  })
}

test "a late retry doesn't bring back a canceled season" {
  with_server(() => {
    job = add_job()
    id = season(job).send().int_at("id")
    expect admin().post("{job.path}/closed-seasons/{id}/cancel", "").status() == 200
    expect season(job).send().int_at("id") == id
    expect count("{job.path}/closed-seasons") == 1
    expect admin().get("{job.path}/closed-seasons").contains("canceled_at")
  })
}

test "a late retry doesn't end the token that was handed out" {
  with_server(() => {
    issue = keyed(admin(), "/accounts/{add_person("ann").id}/token")
    token = issue.send().text_at("token")
    again = issue.send()
    expect with_token("ann", token).get("/contracts").status() == 200
    expect again.status() == 409 and again.text_at("code") == "already_done"
    expect not again.contains(token)
  })
}

test "someone who has left isn't sent the stoppage again by retrying" {
  with_server(() => {
    job = add_job()
    acceptance = decision(job, job.log_as("passing_ship", :pending), :accepted)
    expect acceptance.send().status() == 200
    expect admin().delete("{job.path}/seats/{job.engineer.id}").status() == 204
    again = acceptance.send()
    expect again.status() == 409 and again.text_at("code") == "already_done"
    expect not again.contains("passing_ship")
  })
}

test "a late retry gets the certificate as it was issued, unless its sender has left" {
  with_server(() => {
    job = add_job()
    first = certificate(job).send()
    _ = job.log_as("passing_ship", :accepted)
    expect job.certify("2027-02-28").status() == 201
    expect first.status() == 201 and certificate(job).send().body == first.body

    expect admin().delete("{job.path}/seats/{job.engineer.id}").status() == 204
    again = certificate(job).send()
    expect again.status() == 409 and again.text_at("code") == "already_done"
    expect not again.contains("waiting_pay")
  })
}

test "no route does a write twice under one key" {
  with_server(() => for_each_write(write => {
    call = keyed(write.by.client, write.path, write.body, write.method)
    before = saved_rows()
    first = call.send()
    after = saved_rows()
    expect first.status() < 300 and after != before

    again = call.send()
    expect saved_rows() == after
    if first.body.contains(`"token"`) {
      expect again.status() == 409 and again.text_at("code") == "already_done"
    } else {
      expect again.status() == first.status() and again.body == first.body
    }
  }))
}
