import keys
import server/scenarios
import ./scenes { add_job, admin, stoppage_body, test_keys, with_server }

with scenarios
with Keys, keys.KeyChecks = test_keys()

fn ship() -> Text { stoppage_body("passing_ship", "01-10T08:00", "01-10T09:00") }

test "a captain logs a stoppage, and it waits for the engineer" {
  with_server(() => {
    job = add_job()
    local_time = ship().replace("08:00:00Z", "00:00:00-08:00")
    expect job.captain.client.post("{job.path}/stoppages", local_time).status() == 201

    pending = job.engineer.client.get("{job.path}/stoppages?status=pending")
    expect pending.text_at("items.0.starts_at") == "2027-01-10T08:00:00Z"
    expect pending.int_at("items.0.logged_by") == job.captain.id
    expect admin().get("{job.path}/stoppages?status=accepted").int_at("items.size") == 0
  })
}

test "only the contract's own captains log its stoppages" {
  with_server(() => {
    (north, south) = (add_job("north"), add_job("south"))
    expect north.engineer.client.post("{north.path}/stoppages", ship()).status() == 403
    expect admin().post("{north.path}/stoppages", ship()).status() == 403
    expect south.captain.client.post("{north.path}/stoppages", ship()).status() == 404

    logged = north.log("breakdown", "01-10T08:00", "01-10T09:00")
    expect north.engineer.client.get(logged).status() == 200
    expect south.engineer.client.get(logged.replace(north.path, south.path)).status() == 404
  })
}

test "a stoppage is whole minutes, in the past, from the port's first midnight on" {
  with_server(() => {
    job = add_job(time_zone: "America/Los_Angeles")
    for (body, status) in [
      (stoppage_body("breakdown", "01-01T08:00", "03-01T09:00"), 201),
      (stoppage_body("breakdown", "01-01T07:59", "03-01T09:00"), 400),
      (stoppage_body("breakdown", "01-01T08:00", "03-01T09:01"), 400),
      (stoppage_body("breakdown", "01-10T08:00", "01-10T08:00"), 400),
      (stoppage_body("breakdown", "01-10T09:00", "01-10T08:00"), 400),
      (stoppage_body("lunch", "01-10T08:00", "01-10T09:00"), 400),
      (ship().replace("08:00:00Z", "08:00:30Z"), 400),
      (ship().replace("08:00:00Z", "08:00:00.000000001Z"), 400),
      (ship().replace("09:00:00Z", "23:59:60Z"), 400),
      (ship().replace("2027-01-10T08", "0000-01-01T00"), 400),
      (ship().replace("2027-01-10T09", "9999-12-31T23"), 400),
    ] {
      expect job.captain.client.post("{job.path}/stoppages", body).status() == status
    }
  })
}

test "a note and a reason have up to 2,000 characters, however many bytes those take" {
  with_server(() => {
    job = add_job(year: 2026)
    (longest, too_long) = ("é".repeat(2000), "é".repeat(2001))
    replies = [longest, too_long].map(
      note => job.captain.client.post(
        "{job.path}/stoppages",
        stoppage_body("passing_ship", "01-10T08:00", "01-10T12:00", note, job.year),
      )
    )
    expect replies[0].status() == 201 and replies[1].status() == 400
    logged = "{job.path}/stoppages/{replies[0].int_at("id")}"
    expect admin().get(logged).text_at("note") == longest

    expect job.dispute(logged, too_long).status() == 400
    expect admin().get(logged).text_at("status") == "pending"
    expect job.dispute(logged, longest).status() == 200
    decisions = admin().get("{logged}/decisions")
    expect decisions.int_at("items.size") == 1 and decisions.text_at("items.0.reason") == longest
  })
}
