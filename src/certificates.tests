// The contracts here start on 2026-01-01, so that their months have ended by the scenes' clock.
import keys
import tasks
import server/scenarios { Reply }
import ./scenes { Job, add_job, admin, id_of, ids_at, terms_body, test_keys, with_server }

with scenarios
with Keys, keys.KeyChecks = test_keys()

fn read(job: Job, path: Str) -> Reply { job.captain.client.get("{job.path}/{path}") }

fn issued(job: Job, through: Str) -> Reply {
  reply = job.certify(through)
  expect reply.status() == 201
  reply
}

fn heading(certificate: Reply) -> Text {
  "{certificate.int_at("number")}: {certificate.text_at("from")} to {certificate.text_at("through")}"
}

// The JSON fields for these figures. Each of the port's minutes earns one of extra time.
fn fields(port: Int, pay: Str, contractor: Int = 0) -> Text {
  `"stopped_minutes":{`
    + "\"port\":{port},\"contractor\":{contractor},\"weather\":0,\"total\":{port + contractor}},"
    + "\"waiting_pay\":{pay},\"extra_minutes\":{port}"
}

fn worth(port: Int, pay: Str, contractor: Int = 0) -> Text { "\{{fields(port, pay, contractor)}}" }

fn correction(number: Int, change: Str) -> Text { "\{\"number\":{number},{change}}" }

fn award(earned: Str, day: Str, time: Str) -> Text {
  "\{{earned},\"deadline\":\"{day}T{time}:00Z\",\"completion_date\":\"{day}\"}"
}

test "late changes to certified months are carried forward as corrections" {
  with_server(() => {
    job = add_job(year: 2026)
    salmon = job.close("2026-04-01", "2026-06-30")
    _ = job.accept(job.log("passing_ship", "01-10T08:00", "01-10T12:00"))
    doubtful = job.log("passing_ship", "01-20T08:00", "01-20T09:00")
    _ = job.dispute(doubtful)
    _ = job.accept(job.log("passing_ship", "01-31T23:00", "02-01T02:00"))

    draft = job.draft("2026-01-31")
    expect not draft.contains("issued_") and read(job, "certificates").json_at("items") == "[]"

    january = issued(job, "2026-01-31")
    expect january.body.starts_with(draft.body.trim_suffix("}") + `,"issued_by":`)
    expect heading(january) == "1: 2026-01-01 to 2026-01-31"
    expect january.int_at("issued_by") == job.engineer.id
    expect january.text_at("issued_at").starts_with("2027-03-01T09:00:")
    expect january.json_at("period") == worth(300, "6000.00")
    expect january.json_at("corrections") == "[]" and january.json_at("rounding") == "0.00"
    expect january.json_at("net") == worth(300, "6000.00")
    expect january.json_at("to_date") == award(fields(300, "6000.00"), "2026-07-01", "05:00")
    expect january.int_at("disputed.stoppages.size") == 1
    expect january.text_at("disputed.stoppages.0.starts_at") == "2026-01-20T08:00:00Z"
    expect january.json_at("disputed.if_accepted.waiting_pay") == "7200.00"

    shown = job.statement()
    expect shown.json_at("award.waiting_pay") == "8400.00"
    expect shown.json_at("certified") == worth(300, "6000.00")
    expect shown.json_at("uncertified") == worth(120, "2400.00")

    // The breakdown stops two hours' pay while it's still pending.
    _ = job.accept(doubtful)
    breakdown = job.log("breakdown", "01-10T09:00", "01-10T11:00")
    february = issued(job, "2026-02-28")
    expect heading(february) == "2: 2026-02-01 to 2026-02-28"
    expect february.json_at("period") == worth(120, "2400.00")
    expect february.json_at("corrections")
      == `[{"number":1,"stopped_minutes":{"port":60,"contractor":0,"weather":0,"total":60},`
        + `"waiting_pay":-1200.00,"extra_minutes":60}]`
    expect february.json_at("net") == worth(180, "1200.00")
    expect february.json_at("to_date") == award(fields(480, "7200.00"), "2026-07-01", "08:00")
    expect february.int_at("pending.stoppages.size") == 1
    expect february.text_at("pending.stoppages.0.kind") == "breakdown"
    expect read(job, "certificates/1").body == january.body

    _ = job.accept(breakdown)
    _ = job.amend("2026-02-01", terms_body(port_pay: "600"))
    march = issued(job, "2026-03-31")
    expect march.json_at("period") == worth(0, "0.00") and march.int_at("corrections.size") == 2
    expect march.json_at("corrections.0") == correction(1, fields(-120, "0.00", contractor: 120))
    expect march.json_at("corrections.1") == correction(2, fields(0, "-1200.00"))
    expect march.json_at("net") == worth(-120, "-1200.00", contractor: 120)
    expect march.json_at("to_date") == award(fields(360, "6000.00", 120), "2026-07-01", "06:00")
    expect job.statement().json_at("uncertified") == worth(0, "0.00")

    _ = admin().post("{salmon}/cancel", "")
    april = issued(job, "2026-04-30")
    expect april.json_at("corrections") == "[]" and april.json_at("net") == worth(0, "0.00")
    expect april.text_at("to_date.deadline") == "2026-04-01T06:00:00Z"
    expect read(job, "certificates/3").body == march.body
    expect read(job, "certificates/5").status() == 404

    listed = read(job, "certificates")
    expect listed.int_at("items.size") == 4
    for at, pay in ["6000.00", "1200.00", "-1200.00", "0.00"] {
      expect listed.int_at("items.{at}.number") == at + 1
      expect listed.json_at("items.{at}.net.waiting_pay") == pay
    }
  })
}

test "a stoppage is divided at the port's midnight, and the odd cent is shown as rounding" {
  with_server(() => {
    _ = issued(add_job(year: 2026), "2026-06-30")
    job = add_job("north", "America/Los_Angeles", terms_body(port_pay: "1000"), year: 2026)
    _ = job.accept(job.log("passing_ship", "03-31T23:59-07:00", "04-01T00:01-07:00"))
    march = issued(job, "2026-03-31")
    expect march.int_at("number") == 1 and march.json_at("net") == worth(1, "16.67")

    april = issued(job, "2026-04-30")
    expect april.json_at("period") == worth(1, "16.67") and april.json_at("corrections") == "[]"
    expect april.json_at("rounding") == "-0.01" and april.json_at("net") == worth(1, "16.66")
    expect april.json_at("to_date.waiting_pay") == "33.33"
  })
}

test "a ship that was logged twice is paid through one copy while the other is disputed" {
  with_server(() => {
    job = add_job(year: 2026)
    a = job.log("passing_ship", "01-10T08:00", "01-10T12:00")
    b = job.log("passing_ship", "01-10T08:00", "01-10T12:00")
    expect job.dispute(a).status() == 200
    expect job.accept_pending("2026-01-31").json_at("accepted") == "[{id_of(b)}]"

    january = issued(job, "2026-01-31")
    expect january.json_at("net") == worth(240, "4800.00")
    expect ids_at(january, "disputed.stoppages") == [id_of(a)]
    expect january.json_at("disputed.if_accepted") == january.json_at("to_date")
  })
}

test "an engineer certifies what they logged as a captain, but only what another has accepted" {
  with_server(() => {
    job = add_job(year: 2026)
    expect job.accept(job.log("passing_ship", "01-10T08:00", "01-10T12:00")).status() == 200
    b = job.log("passing_ship", "01-11T08:00", "01-11T12:00")
    expect job.seat(job.captain, "engineer").status() == 204
    promoted = Job { ..job, engineer: job.captain }
    accepted = promoted.accept_pending("2026-01-31")
    expect accepted.status() == 200 and accepted.body == `{"accepted":[]}`

    january = issued(promoted, "2026-01-31")
    expect january.int_at("issued_by") == job.captain.id
    expect january.json_at("net.waiting_pay") == "4800.00"
    expect ids_at(january, "pending.stoppages") == [id_of(b)]
    expect january.json_at("pending.if_accepted.waiting_pay") == "9600.00"
  })
}

test "only the contract's engineers issue certificates, and only its readers see them" {
  with_server(() => {
    (job, other) = (add_job(year: 2026), add_job("south"))
    _ = issued(job, "2026-04-30")
    for (client, status) in [
      (job.captain.client, 403),
      (admin(), 403),
      (other.engineer.client, 404),
    ] {
      expect client.post("{job.path}/certificates", `{"through":"2026-05-31"}`).status() == status
    }

    for path in ["certificates", "certificates/1", "draft-certificate?through=2026-05-31"] {
      expect other.engineer.client.get("{job.path}/{path}").status() == 404
      for client in [job.captain.client, job.engineer.client, admin()] {
        expect client.get("{job.path}/{path}").status() == 200
      }
    }

    expect read(job, "certificates/2").status() == 404
    expect read(other, "certificates/1").status() == 404
  })
}

fn expect_refusal(job: Job, through: Str, status: Int) {
  (drafted, refused) = (job.draft(through), job.certify(through))
  expect drafted.status() == status and refused.status() == status
}

test "a day that can't be certified gets 400, and one that has been gets 409" {
  with_server(() => {
    job = add_job(year: 2026)
    _ = issued(job, "2026-04-30")
    for through in ["2026-04-30", "2026-03-15", "2026-01-01"] { expect_refusal(job, through, 409) }
    for through in [
      "2025-12-31", "2026-02-30", "2027-03-01", "2999-12-31", "9999-12-31", "May", "",
    ] {
      expect_refusal(job, through, 400)
    }

    expect job.engineer.client.post("{job.path}/certificates", `{}`).status() == 400
    expect read(job, "draft-certificate").status() == 400
    expect heading(issued(job, "2026-05-01")) == "2: 2026-05-01 to 2026-05-01"
  })
}

// The scene begins at 23:00 on February 28 in Honolulu.
test "a day can be certified from the minute that it ends at the port" {
  with_server(() => {
    job = add_job(time_zone: "Pacific/Honolulu", year: 2026)
    scenarios.move_clock(59m)
    expect_refusal(job, "2027-02-28", 400)
    scenarios.move_clock(1m)
    _ = issued(job, "2027-02-28")
  })
}

test "certificates are listed in order, a page at a time" {
  with_server(() => {
    job = add_job(year: 2026)
    for through in ["2026-01-01", "2026-01-31", "2026-02-28"] { _ = issued(job, through) }
    first = read(job, "certificates?limit=2")
    expect first.int_at("items.size") == 2 and first.int_at("items.1.number") == 2
    expect read(job, "certificates?limit=2&after={first.text_at("next")}").json_at("items")
      == `[{"number":3,"from":"2026-02-01","through":"2026-02-28","net":` + worth(0, "0.00") + "}]"
  })
}

// Returns the same contract for each of its two engineers. Its one stoppage is on May 10.
fn with_two_engineers() -> List<Job> {
  job = add_job(year: 2026)
  _ = job.accept(job.log("passing_ship", "05-10T08:00", "05-10T09:00"))
  [job.with_second_engineer(), job]
}

test "when two engineers issue the same month at once, one of them gets 409" {
  with_server(() => {
    jobs = with_two_engineers()
    for day in ["01-31", "02-28", "03-31", "04-30"] { _ = issued(jobs[0], "2026-{day}") }
    replies = simulate(only: [], () => tasks.map(jobs, job => job.certify("2026-05-31")))
      .sorted_by(reply => reply.status())
    expect replies.map(reply => reply.status()) == [201, 409] and replies[0].int_at("number") == 5
    expect read(jobs[0], "certificates/5").body == replies[0].body

    expect issued(jobs[0], "2026-06-30").int_at("number") == 6
    expect read(jobs[0], "certificates").int_at("items.size") == 6
  })
}

test "when two engineers issue through different days at once, each day is paid once" {
  with_server(() => {
    (jobs, days) = (with_two_engineers(), ["2026-05-31", "2026-06-30"])
    replies = simulate(only: [], () => tasks.map_index(2, at => jobs[at].certify(days[at])))
    if replies[0].status() == 201 {
      expect heading(replies[0]) == "1: 2026-01-01 to 2026-05-31"
      expect heading(replies[1]) == "2: 2026-06-01 to 2026-06-30"
    } else {
      expect replies[0].status() == 409 and heading(replies[1]) == "1: 2026-01-01 to 2026-06-30"
    }

    expect jobs[0].statement().json_at("certified") == worth(60, "1200.00")
  })
}
