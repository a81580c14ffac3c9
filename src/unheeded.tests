// A write either heeds all that it's sent, or is refused and changes nothing.
import keys
import server/scenarios
import ./scenes { add_job, admin, test_keys, with_server }

with scenarios
with Keys, keys.KeyChecks = test_keys()

test "a decision that takes no body is refused if it's sent one" {
  with_server(() => {
    job = add_job()
    (ann, bo) = (job.captain.client, job.engineer.client)
    a = job.log("passing_ship", "01-10T08:00", "01-10T12:00")
    b = job.log("passing_ship", "01-11T08:00", "01-11T12:00")
    expect bo.post("{a}/accept", `{"minutes": 120}`).status() == 400
    expect ann.post("{b}/withdraw", `{"reason": "Logged twice"}`).status() == 400
    for ship in [a, b] {
      expect bo.get(ship).text_at("status") == "pending"
      expect bo.get("{ship}/decisions").int_at("items.size") == 0
    }

    expect bo.post("{a}/accept", `{}`).status() == 200
    expect ann.post("{b}/withdraw", "").status() == 200
  })
}

test "a write by staff that takes no body is refused if it's sent one" {
  with_server(() => {
    job = add_job()
    (season, ann) = (job.close("2027-04-01", "2027-06-30"), job.captain.id)
    expect admin().post("{season}/cancel", `{"from": "2027-06-01"}`).status() == 400
    expect admin().call("DELETE", "{job.path}/seats/{ann}", `{"on": "2027-02-01"}`).status() == 400
    expect admin().post("/accounts/{ann}/token", `{"expires": "2027-02-01"}`).status() == 400

    expect not admin().get("{job.path}/closed-seasons").contains("canceled_at")
    expect admin().get(job.log_as("passing_ship", :pending)).int_at("logged_by") == ann
  })
}
