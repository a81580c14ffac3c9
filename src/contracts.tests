import keys
import server/scenarios { anonymous }
import ./scenes {
  add_job, add_person, admin, contract_body, stoppage_body, terms_body, test_keys, with_server,
}

with scenarios
with Keys, keys.KeyChecks = test_keys()

test "only staff enter a contract" {
  with_server(() => {
    expect anonymous().post("/contracts", contract_body()).status() == 401
    expect add_person("ann").client.post("/contracts", contract_body()).status() == 403
    added = admin().post("/contracts", contract_body())
    expect added.status() == 201 and added.text_at("due_on") == "2027-03-31"
  })
}

test "a contract that makes no sense is refused" {
  with_server(() => {
    for (good, bad) in [
      ("UTC", "Atlantis/Harbor"),
      ("USD", "usd"),
      ("North channel", ""),
      ("2027-03-31", "2026-12-31"),
      ("2027-03-31", "2027-02-30"),
      ("2027-03-31", "9999-12-31"),
    ] {
      expect admin().post("/contracts", contract_body().replace(good, bad)).status() == 400
    }
  })
}

test "each route that takes a day refuses one before the contract's first, and names the field" {
  with_server(() => {
    job = add_job(year: 2026)
    ship = stoppage_body("passing_ship", "12-31T08:00", "12-31T12:00", year: 2025)
    for (field, reply) in [
      ("starts_at", job.captain.client.post("{job.path}/stoppages", ship)),
      ("effective_on", job.amend("2025-12-31", terms_body())),
      ("through", job.accept_pending("2025-12-31")),
      ("through", job.certify("2025-12-31")),
      ("through", job.draft("2025-12-31")),
    ] {
      expect reply.status() == 400 and reply.text_at("code") == "before_contract"
      expect reply.text_at("error") == "{field} is before the contract's first day"
    }
  })
}
