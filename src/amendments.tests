import keys
import server/scenarios
import ./scenes {
  add_job, admin, amendment_body, contract_body, terms_body, test_keys, with_server,
}

with scenarios
with Keys, keys.KeyChecks = test_keys()

test "a contract begins with its terms, and staff add amendments in any order" {
  with_server(() => {
    job = add_job()
    expect job.amend("2027-03-01", terms_body(port_pay: "1500")).status() == 201
    expect job.amend("2027-02-01", terms_body(port_pay: "1300.5")).status() == 201
    expect job.amend("2026-12-31", terms_body()).status() == 400

    versions = job.captain.client.get("{job.path}/terms")
    expect versions.text_at("0.effective_on") == "2027-01-01"
    expect versions.text_at("1.effective_on") == "2027-02-01"
    expect versions.json_at("1.terms") == terms_body(port_pay: "1300.50")
    expect versions.text_at("2.effective_on") == "2027-03-01"
  })
}

test "neither side amends the terms by itself" {
  with_server(() => {
    job = add_job()
    body = amendment_body("2027-02-01", terms_body())
    expect job.captain.client.post("{job.path}/terms", body).status() == 403
    expect job.engineer.client.post("{job.path}/terms", body).status() == 403
  })
}

test "terms that leave a cause out, or have an impossible rate, are refused" {
  with_server(() => {
    job = add_job()
    for bad in [
      terms_body(precedence: ["port", "port", "weather"]),
      terms_body(precedence: ["port", "weather"]),
      terms_body(port_pay: "-1"),
      terms_body(port_pay: "0.001"),
      terms_body(port_pay: "100000000.01"),
    ] {
      expect job.amend("2027-02-01", bad).status() == 400
      expect admin().post("/contracts", contract_body().replace(terms_body(), bad)).status() == 400
    }
  })
}
