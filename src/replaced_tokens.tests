// Once a token has been replaced, nothing that was sent with it is saved.
import keys
import tasks
import server/scenarios { Call, Reply, wait }
import ./scenes { Person, account_body, add_job, add_person, admin, amendment_body }
import ./scenes {
  certificate_body, cutoff_body, stoppage_body, terms_body, test_keys, with_server, with_token,
}

with scenarios
with Keys, keys.KeyChecks = test_keys()

// Returns the same person with their new token.
fn replace_token(person: Person) -> Person {
  issued = admin().post("/accounts/{person.id}/token", "")
  Person { id: person.id, client: with_token(person.client.name, issued.text_at("token")) }
}

fn posting(sender: Person, path: Str, body: Str) -> Call {
  sender.client.new_request("POST", path, body)
}

// Replaces that person's token while the call's body is still arriving.
fn hold(call: Call, edit replaced: Person, held_for: Duration = 1s) -> Reply {
  (reply, renewed) = tasks.all(
    () => Call { ..call, send_duration: held_for }.send(),
    () => {
      wait(100ms)
      replace_token(replaced)
    },
  )

  replaced = renewed
  reply
}

test "a request for a token that's held until its own is replaced gets 401" {
  with_server(() => {
    var cy = add_person("Cy", "staff")
    expect hold(posting(cy, "/accounts/{cy.id}/token", `{}`), edit cy).status() == 401
    expect cy.client.get("/accounts").status() == 200
  })
}

test "a held write is refused if its sender's token is replaced, and not if someone else's is" {
  with_server(() => {
    job = add_job()
    var ann = copy job.captain, bo = copy job.engineer, cy = add_person("Cy", "staff")
    ship = job.log("passing_ship", "01-10T08:00", "01-10T12:00")

    spare = account_body("Spare", "staff")
    expect hold(posting(cy, "/accounts", spare), edit cy).status() == 401
    raise = amendment_body("2027-01-01", terms_body(port_pay: "9999"))
    expect hold(posting(cy, "{job.path}/terms", raise), edit cy).status() == 401
    another = stoppage_body("passing_ship", "01-11T08:00", "01-11T12:00")
    expect hold(posting(ann, "{job.path}/stoppages", another), edit ann).status() == 401
    (accept_pending, cutoff) = ("{job.path}/accept-pending", cutoff_body("2027-01-31"))
    expect hold(posting(bo, accept_pending, cutoff), edit bo).status() == 401
    january = certificate_body("2027-01-31")
    expect hold(posting(bo, "{job.path}/certificates", january), edit bo).status() == 401

    expect admin().get("/accounts").int_at("items.size") == 4
    expect admin().get("{job.path}/terms").int_at("size") == 1
    expect admin().get("{job.path}/certificates").int_at("items.size") == 0
    expect admin().get("{job.path}/stoppages").int_at("items.size") == 1
    expect admin().get(ship).text_at("status") == "pending"

    expect hold(posting(bo, accept_pending, cutoff), edit ann).status() == 200
    expect admin().get("{job.path}/statement").json_at("award.waiting_pay") == "4800.00"
  })
}
