import keys
import server/scenarios { Reply }
import ./scenes {
  Job, add_job, add_job_from, admin, contract_body, terms_body, test_keys, with_server,
}

with scenarios
with Keys, keys.KeyChecks = test_keys()

fn log_accepted(job: Job, kind: Str, from: Str, to: Str) {
  expect job.accept(job.log(kind, from, to)).status() == 200
}

test "with no stoppages, the work is due at the end of the port's day" {
  with_server(() => {
    shown = add_job(time_zone: "America/Los_Angeles").statement()
    expect shown.json_at("award.waiting_pay") == "0.00" and shown.int_at("lines.size") == 0
    expect shown.text_at("award.deadline") == "2027-04-01T07:00:00Z"
    expect shown.text_at("award.completion_date") == "2027-03-31"
  })
}

test "overlapping stoppages are shared out, and the deadline skips a closed season" {
  with_server(() => {
    job = add_job()
    log_accepted(job, "passing_ship", "01-10T08:00", "01-10T12:00")
    log_accepted(job, "breakdown", "01-10T09:00", "01-10T09:30")
    log_accepted(job, "rough_water", "01-10T11:00", "01-10T14:00")
    salmon = job.close("2027-04-01", "2027-06-30")

    shown = job.statement()
    expect shown.json_at("award.stopped_minutes")
      == `{"port":150,"contractor":30,"weather":180,"total":360}`
    expect shown.json_at("award.waiting_pay") == "3000.00"
    expect shown.int_at("award.extra_minutes") == 330
    expect shown.text_at("award.deadline") == "2027-07-01T05:30:00Z"
    expect shown.text_at("award.completion_date") == "2027-07-01"
    expect shown.int_at("lines.size") == 5
    expect shown.json_at("lines.1")
      == `{"starts_at":"2027-01-10T09:00:00Z","ends_at":"2027-01-10T09:30:00Z","minutes":30,`
        + `"cause":"contractor","overlaps":["port"],"terms_id":1,"broken_down":true,`
        + `"closed_season":false,"pay_per_hour":0.00,"extra_minutes":0}`

    expect admin().post("{salmon}/cancel", "").status() == 200
    expect job.statement().text_at("award.deadline") == "2027-04-01T05:30:00Z"
  })
}

test "disputed and pending stoppages are shown apart, and earn nothing until they're accepted" {
  with_server(() => {
    job = add_job()
    log_accepted(job, "passing_ship", "01-10T08:00", "01-10T09:00")
    doubtful = job.log("passing_ship", "01-10T08:30", "01-10T10:00")
    expect job.dispute(doubtful).status() == 200
    _ = job.log("rough_water", "01-11T08:00", "01-11T08:20")
    expect job.withdraw(job.log("passing_ship", "01-12T08:00", "01-12T09:00")).status() == 200

    shown = job.statement()
    expect shown.json_at("award.waiting_pay") == "1200.00" and shown.int_at("lines.size") == 1
    expect shown.int_at("disputed.stoppages.size") == 1
    expect shown.int_at("disputed.stoppages.0.minutes") == 90
    expect shown.json_at("disputed.if_accepted.waiting_pay") == "2400.00"
    expect shown.int_at("pending.stoppages.size") == 1
    expect shown.text_at("pending.stoppages.0.cause") == "weather"
    expect shown.int_at("pending.if_accepted.extra_minutes") == 80

    expect job.accept(doubtful).status() == 200
    expect job.statement().json_at("award") == shown.json_at("disputed.if_accepted")
  })
}

test "a breakdown stops pay from when it's logged until it's withdrawn" {
  with_server(() => {
    job = add_job()
    log_accepted(job, "passing_ship", "01-10T08:00", "01-10T09:00")
    breakdown = job.log("breakdown", "01-10T08:15", "01-10T10:00")
    expect job.pay() == "300.00"
    expect job.dispute(breakdown).status() == 200
    expect job.pay() == "300.00"
    expect job.engineer.withdraw(breakdown).status() == 200
    expect job.pay() == "1200.00"
  })
}

test "terms change at the port's midnight, and the last that was recorded for a day is in force" {
  with_server(() => {
    job = add_job(time_zone: "America/Los_Angeles")
    log_accepted(job, "passing_ship", "02-01T07:00", "02-01T09:00")
    log_accepted(job, "rough_water", "02-01T07:00", "02-01T09:00")
    _ = job.amend("2027-02-20", terms_body(port_pay: "7"))
    _ = job.amend("2027-02-01", terms_body(port_pay: "9"))
    corrected = job.amend("2027-02-01", terms_body(["port", "weather", "contractor"], "2000"))

    shown = job.statement()
    expect shown.text_at("lines.0.cause") == "weather" and shown.text_at("lines.1.cause") == "port"
    expect shown.text_at("lines.1.starts_at") == "2027-02-01T08:00:00Z"
    expect shown.int_at("lines.1.terms_id") == corrected.int_at("id")
    expect shown.json_at("award.waiting_pay") == "2000.00"
  })
}

test "a closed season runs from the port's midnight to the end of its last day" {
  with_server(() => {
    job = add_job(time_zone: "America/Los_Angeles")
    _ = job.close("2027-02-01", "2027-02-02")
    log_accepted(job, "passing_ship", "02-01T07:00", "02-03T08:30")

    shown = job.statement()
    expect shown.int_at("award.stopped_minutes.port") == 60 + 48 * 60 + 30
    expect shown.int_at("award.extra_minutes") == 90
    expect shown.json_at("award.waiting_pay") == "1800.00"
    expect shown.json_at("lines.1.closed_season") == "true"
  })
}

// Los Angeles goes from UTC-8 to UTC-7 on 2027-03-14, and back on 2027-11-07.
test "terms and a closed season keep to the port's midnight when the clocks go forward" {
  with_server(() => {
    scenarios.move_clock(30 * 24h)
    job = add_job(time_zone: "America/Los_Angeles")
    _ = job.close("2027-03-14", "2027-03-14")
    _ = job.amend("2027-03-15", terms_body(port_pay: "60"))
    log_accepted(job, "passing_ship", "03-14T07:00", "03-15T09:00")

    shown = job.statement()
    expect shown.text_at("lines.1.starts_at") == "2027-03-14T08:00:00Z"
    expect shown.int_at("lines.1.minutes") == 23 * 60
    expect shown.text_at("lines.2.starts_at") == "2027-03-15T07:00:00Z"
    expect shown.json_at("award.waiting_pay") == "1320.00"
    expect shown.int_at("award.extra_minutes") == 3 * 60
  })
}

test "extra time is counted in real minutes when the clocks go back" {
  with_server(() => {
    job = add_job(time_zone: "America/Los_Angeles")
    _ = job.close("2027-04-01", "2027-11-06")
    log_accepted(job, "rough_water", "01-10T08:00", "01-11T09:00")
    whole_day = job.statement()
    expect whole_day.text_at("award.deadline") == "2027-11-08T08:00:00Z"
    expect whole_day.text_at("award.completion_date") == "2027-11-07"

    log_accepted(job, "rough_water", "01-12T08:00", "01-12T08:01")
    expect job.statement().text_at("award.completion_date") == "2027-11-08"

    _ = job.close("2027-11-07", "2027-11-07")
    expect job.statement().text_at("award.deadline") == "2027-11-09T09:01:00Z"
  })
}

test "a deadline can pass the last day that a contract can name" {
  with_server(() => {
    job = add_job(time_zone: "Etc/GMT+12")
    _ = job.close("2027-04-01", "2999-12-31")
    log_accepted(job, "rough_water", "01-10T08:00", "01-10T08:01")
    shown = job.statement()
    expect shown.text_at("award.deadline") == "3000-01-01T12:01:00Z"
    expect shown.text_at("award.completion_date") == "3000-01-01"
  })
}

test "the captain, the engineer and staff read the same statement" {
  with_server(() => {
    job = add_job()
    log_accepted(job, "passing_ship", "01-10T08:00", "01-10T09:00")
    expect job.pay() == "1200.00"
    for client in [job.captain.client, job.engineer.client] {
      expect client.get("{job.path}/statement").body == job.statement().body
    }
  })
}

test "one contract's stoppages, terms and seasons don't reach another's statement" {
  with_server(() => {
    (north, south) = (add_job("north"), add_job("south"))
    log_accepted(north, "passing_ship", "01-10T08:00", "01-10T09:00")
    before = north.statement().body

    log_accepted(south, "breakdown", "01-10T08:00", "01-10T09:00")
    _ = south.amend("2027-01-01", terms_body(port_pay: "1"))
    _ = south.close("2027-01-01", "2027-12-31")
    expect north.statement().body == before
    expect south.captain.client.get("{north.path}/statement").status() == 404
  })
}

// At 00:01 on 2010-11-07, Newfoundland's clocks went back to 23:01 on the day before.
test "extra time never moves the completion date back, or into a closed season" {
  with_server(() => {
    job = add_job_from(contract_body(time_zone: "America/St_Johns", year: 2010, due_on: "10-31"))
    _ = job.close("2010-11-01", "2010-11-06")
    log_accepted(job, "rough_water", "01-10T08:00", "01-10T08:01")
    expect job.statement().text_at("award.completion_date") == "2010-11-07"

    log_accepted(job, "rough_water", "01-10T08:01", "01-10T08:30")
    shown = job.statement()
    expect shown.text_at("award.deadline") == "2010-11-07T03:00:00Z"
    expect shown.text_at("award.completion_date") == "2010-11-07"
  })
}
