import json
import keys
import random
import sim
import tasks
import server/scenarios { TestClient, anonymous, start, wait }
import ./scenes {
  Person, account_body, add_person, admin, ids_at, test_keys, with_server, with_token,
}

with scenarios
with Keys, keys.KeyChecks = test_keys()

test "only staff hand out tokens, and a new token ends the last one" {
  with_server(() => {
    ann = add_person("ann")
    expect ann.client.post("/accounts/{ann.id}/token", "").status() == 403
    expect admin().post("/accounts/{ann.id}/token", "").status() == 201
    expect ann.client.post("/accounts/{ann.id}/token", "").status() == 401
  })
}

test "there's no token for an account that doesn't exist" {
  with_server(() => {
    expect admin().post("/accounts/9999/token", "").status() == 404
  })
}

test "staff see every account, whoever added it, and nothing of its token" {
  with_server(() => {
    (_, bo, cy) = (add_person("Ann"), add_person("Bo"), add_person("Cy", "staff"))
    expect cy.client.post("/accounts", account_body("Spare", "staff")).status() == 201
    expect cy.client.get("/accounts").json_at("items")
      == `[{"id":1,"name":"admin","role":"staff"},{"id":2,"name":"Ann","role":"member"},`
        + `{"id":3,"name":"Bo","role":"member"},{"id":4,"name":"Cy","role":"staff"},`
        + `{"id":5,"name":"Spare","role":"staff"}]`
    expect bo.client.get("/accounts").status() == 403
    expect anonymous().get("/accounts").status() == 401
  })
}

// Returns the ids on each page, following `next` to the end.
fn pages_of_accounts(staff: TestClient) -> List<List<Int>> {
  var pages = List<List<Int>>(), query = ""
  loop {
    page = staff.get("/accounts{query}")
    pages.push(ids_at(page, "items"))
    next = json.parse(page.body).at("next").opt_text() else return pages
    query = "?after={next.percent_encode()}"
  }
}

test "following `next` gives each account once, in order of id" {
  with_server(() => {
    for _ in 0..104 {
      expect admin().post("/accounts", account_body("Ann", "member")).status() == 201
    }

    // Postgres stores a row that's changed after the others.
    expect admin().post("/accounts/2/token", "").status() == 201
    expect pages_of_accounts(admin())
      == [List.filled_by(100, at => at + 1), List.filled_by(5, at => at + 101)]
  })
}

// Restarts the server with a new ADMIN_TOKEN, and returns a client who has it.
fn change_admin_token() -> TestClient {
  token = "another token for the admin"
  Keys.put("ADMIN_TOKEN", token.bytes)
  start([])
  with_token("new admin", token)
}

test "account 1 signs in by the current ADMIN_TOKEN alone" {
  with_server(() => {
    expect add_person("Cy", "staff").client.post("/accounts/1/token", "").status() == 409
    expect add_person("Ann").client.post("/accounts/1/token", "").status() == 403
    expect admin().post("/accounts/1/token", "").status() == 409
    expect admin().get("/contracts").status() == 200

    expect change_admin_token().get("/contracts").status() == 200
    expect admin().get("/contracts").status() == 401
  })
}

// Cy knows ADMIN_TOKEN. Cy adds accounts and asks for anyone's token, with any token that Cy holds.
test "someone who is shut out has no token that works, whatever they did first" (seed: sim.Seed) {
  var rng = random.new(u64(seed))
  with_server(() => {
    _ = add_person("Ann")
    cy = add_person("Cy", "staff")
    var held: List<TestClient> = [admin(), cy.client], last_id = cy.id
    for _ in 0..12 {
      client = held[rng.below(held.size)]
      if rng.below(3) == 0 {
        role = if rng.below(2) == 0 { "staff" } else { "member" }
        added = client.post("/accounts", account_body("Spare", role))
        if added.status() == 201 { last_id = added.int_at("id") }
      } else {
        issued = client.post("/accounts/{1 + rng.below(last_id)}/token", "")
        expect issued.status() < 500
        if issued.status() == 201 { held.push(with_token("Cy", issued.text_at("token"))) }
      }
    }

    // Account 1's token is ADMIN_TOKEN, so changing that has to be enough for it.
    owner = change_admin_token()
    for page in pages_of_accounts(owner) {
      for id in page.filter(id => id != 1) {
        expect owner.post("/accounts/{id}/token", "").status() == 201
      }
    }

    for client in held { expect client.get("/contracts").status() == 401 }
  })
}

// Follows steps 2 and 3 of README.md's "Shutting someone out" until their final check passes.
fn replace_every_token(owner: TestClient) {
  loop {
    listed = pages_of_accounts(owner)
    tokens = listed
      .flat_map(page => page.filter(id => id != 1))
      .map(id => owner.post("/accounts/{id}/token", "").text_at("token"))
    if pages_of_accounts(owner) == listed
        and tokens.all(token => with_token("owner", token).get("/contracts").status() == 200) {
      return
    }
  }
}

// Sends slow requests for tokens and spare accounts, each with the last token that Cy got. Returns
// every token that Cy got.
fn cling_on(cy: Person, seed: u64) -> List<TestClient> {
  var rng = random.new(seed), held: List<TestClient> = [cy.client], id = cy.id
  for _ in 0..5 {
    client = held[held.size - 1].with_slow_body(Duration.from_ms(rng.below(1 << rng.below(13))))
    if rng.below(3) == 0 {
      added = client.post("/accounts", account_body("Spare", "staff"))
      if added.status() == 201 { id = added.int_at("id") }
    } else {
      issued = client.post("/accounts/{id}/token", `{}`)
      if issued.status() == 201 { held.push(with_token("Cy", issued.text_at("token"))) }
    }
  }

  held
}

test "someone who is shut out has no token that works, however their requests are timed" (
  seed: sim.Seed,
) {
  var rng = random.new(u64(seed))
  seeds = List.filled_by(3, _ => u64(rng.below(1 << 32)))
  begins_after = Duration.from_ms(rng.below(1 << rng.below(10)))
  with_server(() => {
    cy = add_person("Cy", "staff")
    (held, _) = tasks.all(
      () => tasks.map(seeds, one => cling_on(cy, one)),
      () => {
        wait(begins_after)
        replace_every_token(admin())
      },
    )

    for clients in held {
      for client in clients { expect client.get("/contracts").status() == 401 }
    }
  })
}
