import keys
import server/scenarios { anonymous }
import ./scenes { add_person, admin, contract_body, test_keys, with_server }

with scenarios
with Keys, keys.KeyChecks = test_keys()

test "only staff enter a contract" {
  with_server(() => {
    expect anonymous().post("/contracts", contract_body()).status() == 401
    expect add_person("ann").client.post("/contracts", contract_body()).status() == 403
    added = admin().post("/contracts", contract_body())
    expect added.status() == 201 and added.text_at("due_on") == "2027-03-31"
  })
}

test "a contract that makes no sense is refused" {
  with_server(() => {
    for (good, bad) in [
      ("UTC", "Atlantis/Harbor"),
      ("USD", "usd"),
      ("North channel", ""),
      ("2027-03-31", "2026-12-31"),
      ("2027-03-31", "2027-02-30"),
      ("2027-03-31", "9999-12-31"),
    ] {
      expect admin().post("/contracts", contract_body().replace(good, bad)).status() == 400
    }
  })
}
