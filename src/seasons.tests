import keys
import server/scenarios
import ./scenes { add_job, admin, season_body, test_keys, with_server }

with scenarios
with Keys, keys.KeyChecks = test_keys()

test "staff record a closed season, and one that's canceled stays on the record" {
  with_server(() => {
    job = add_job()
    salmon = job.close("2027-04-01", "2027-06-30")
    expect not job.captain.client.get("{job.path}/closed-seasons").contains("canceled_at")

    canceled_at = admin().post("{salmon}/cancel", "").text_at("canceled_at")
    scenarios.wait(1m)
    expect admin().post("{salmon}/cancel", "").status() == 200
    expect admin().get("{job.path}/closed-seasons").text_at("0.canceled_at") == canceled_at
  })
}

test "a season is refused if it's backward, or comes from either side" {
  with_server(() => {
    (job, other) = (add_job("north"), add_job("south"))
    (path, one_day) = ("{job.path}/closed-seasons", season_body("2027-04-01", "2027-04-01"))
    expect admin().post(path, season_body("2027-04-02", "2027-04-01")).status() == 400
    expect job.captain.client.post(path, one_day).status() == 403
    expect job.engineer.client.post(path, one_day).status() == 403

    season = job.close("2027-04-01", "2027-04-01")
    expect job.engineer.client.post("{season}/cancel", "").status() == 403
    expect admin().post("{season.replace(job.path, other.path)}/cancel", "").status() == 404
  })
}
