// Once a token has been replaced, nothing that was sent with it is saved.
import keys
import tasks
import server/db
import server/scenarios { Call, Reply, wait }
import server/test_db
import ./scenes {
  Person, account_body, add_job, add_person, admin, amendment_body, certificate_body, contract_body,
  cutoff_body, keyed, stoppage_body, terms_body, test_keys, with_server, with_token,
}
import ./writes { for_each_write, saved_rows }

with scenarios
with Keys, keys.KeyChecks = test_keys()

// Returns the same person with their new token.
fn replace_token(person: Person) -> Person {
  issued = admin().post("/accounts/{person.id}/token", "")
  Person { id: person.id, client: with_token(person.client.name, issued.text_at("token")) }
}

fn posting(sender: Person, path: Str, body: Str) -> Call {
  sender.client.new_request("POST", path, body)
}

fn after(delay: Duration, call: Call) -> Reply {
  wait(delay)
  call.send()
}

// Replaces that person's token while the call's body is still arriving.
fn hold(call: Call, edit replaced: Person, held_for: Duration = 1s) -> Reply {
  (reply, renewed) = tasks.all(
    () => Call { ..call, send_duration: held_for }.send(),
    () => {
      wait(100ms)
      replace_token(replaced)
    },
  )

  replaced = renewed
  reply
}

test "a request for a token that's held until its own is replaced gets 401" {
  with_server(() => {
    var cy = add_person("Cy", "staff")
    expect hold(posting(cy, "/accounts/{cy.id}/token", `{}`), edit cy).status() == 401
    expect cy.client.get("/accounts").status() == 200
  })
}

test "a held write is refused if its sender's token is replaced, and not if someone else's is" {
  with_server(() => {
    job = add_job()
    var ann = copy job.captain, bo = copy job.engineer, cy = add_person("Cy", "staff")
    ship = job.log("passing_ship", "01-10T08:00", "01-10T12:00")

    spare = account_body("Spare", "staff")
    expect hold(posting(cy, "/accounts", spare), edit cy).status() == 401
    raise = amendment_body("2027-01-01", terms_body(port_pay: "9999"))
    expect hold(posting(cy, "{job.path}/terms", raise), edit cy).status() == 401
    another = stoppage_body("passing_ship", "01-11T08:00", "01-11T12:00")
    expect hold(posting(ann, "{job.path}/stoppages", another), edit ann).status() == 401
    (accept_pending, cutoff) = ("{job.path}/accept-pending", cutoff_body("2027-01-31"))
    expect hold(posting(bo, accept_pending, cutoff), edit bo).status() == 401
    january = certificate_body("2027-01-31")
    expect hold(posting(bo, "{job.path}/certificates", january), edit bo).status() == 401

    expect admin().get("/accounts").int_at("items.size") == 4
    expect admin().get("{job.path}/terms").int_at("size") == 1
    expect admin().get("{job.path}/certificates").int_at("items.size") == 0
    expect admin().get("{job.path}/stoppages").int_at("items.size") == 1
    expect admin().get(ship).text_at("status") == "pending"

    expect hold(posting(bo, accept_pending, cutoff), edit ann).status() == 200
    expect job.pay() == "4800.00"
  })
}

// After 3 s the library looks the caller up again, and refuses them in a way of its own.
test "on every route, a write that's still arriving when its token is replaced gets 401" {
  held_for = each(1s, 5s)
  with_server(() => for_each_write(write => {
    var slow = copy write
    if slow.body.is_empty() { slow.body = `{}` }
    (reply, rows) = tasks.all(
      () => Call { ..slow.call(), send_duration: held_for }.send(),
      () => {
        wait(100ms)
        _ = replace_token(write.by)
        saved_rows()
      },
    )

    expect reply.status() == 401 and saved_rows() == rows

    slow.by = replace_token(write.by)
    expect Call { ..slow.call(), send_duration: held_for }.send().status() < 300
  }))
}

// Makes every write wait for a second, apart from those to accounts.
fn lock_contracts() {
  with db.Pool = db.new_pool(), db.Db = test_db.of_scene() {
    db.transaction_no_retry(tx => {
      _ = tx.execute_and_count(
        "lock contract, seat, terms, closed_season, stoppage, certificate in exclusive mode"
      )
      wait(1s)
    })
  }
}

// The write has been let in by then. Either it's refused, or the replacement has to wait for it.
test "on every route, a write that waits in the database isn't saved after its token is replaced" {
  with_server(() => for_each_write(write => {
    (_, reply, rows) = tasks.all(
      lock_contracts,
      () => after(100ms, write.call()),
      () => {
        wait(200ms)
        _ = replace_token(write.by)
        saved_rows()
      },
    )

    expect (reply.status() < 300 or reply.status() == 401) and saved_rows() == rows
  }))
}

test "later writes can't put off a replacement that's waiting for an earlier one" {
  with_server(() => {
    cy = add_person("Cy", "staff")
    (_, _, _, later) = tasks.all(
      lock_contracts,
      () => after(100ms, posting(cy, "/contracts", contract_body())),
      () => after(200ms, admin().new_request("POST", "/accounts/{cy.id}/token", "")),
      () => after(300ms, posting(cy, "/contracts", contract_body())),
    )
    expect later.status() == 401
  })
}

test "when two staff replace each other's tokens at once, just one of them succeeds" {
  with_server(() => {
    staff = [add_person("Cy", "staff"), add_person("Di", "staff")]
    replies = simulate(only: [], () => tasks.map_index(2, at => {
      staff[at].client.post("/accounts/{staff[1 - at].id}/token", "")
    }))

    expect replies.map(reply => reply.status()).sorted() == [201, 401]
  })
}

fn adding_under_key(staff: Person) -> Call {
  keyed(staff.client, "/accounts", account_body("Spare", "staff"))
}

test "a held repeat gets 401 too, and the new token can still repeat the first request" {
  with_server(() => {
    var cy = add_person("Cy", "staff")
    first = adding_under_key(cy).send()
    expect hold(adding_under_key(cy), edit cy).status() == 401
    expect first.status() == 201 and adding_under_key(cy).send().body == first.body
  })
}
