// An engineer accepts the rest of a month's stoppages in one request.
import json
import keys
import tasks
import server/db
import server/scenarios { Reply }
import server/test_db
import ./log_book { Status }
import ./scenes { Job, add_job, admin, cutoff_body, id_of, ids_at, test_keys, with_server }
import ./writes { saved_rows }

with scenarios
with Keys, keys.KeyChecks = test_keys()

fn status_of(stoppage: Str) -> Text { admin().get(stoppage).text_at("status") }

// Returns each of a stoppage's decisions, with the account that made it.
fn history(stoppage: Str) -> List<(Text, Int)> {
  listed = admin().get("{stoppage}/decisions")
  List.filled_by(
    listed.int_at("items.size"),
    at => (listed.text_at("items.{at}.status"), listed.int_at("items.{at}.decided_by")),
  )
}

fn lists(reply: Reply, stoppages: [Text]) -> Bool {
  reply.status() == 200
    and reply.body == json.object().put("accepted", stoppages.map(path => id_of(path))).finish()
}

test "what's pending at the port's end of a month is accepted, and then certified" {
  with_server(() => {
    job = add_job(time_zone: "America/Los_Angeles", year: 2026)
    a = job.log("passing_ship", "01-10T08:00-08:00", "01-10T12:00-08:00")
    b = job.log("breakdown", "01-10T09:00-08:00", "01-10T09:30-08:00")
    c = job.log("rough_water", "01-15T06:00-08:00", "01-15T08:00-08:00")
    d = job.log("passing_ship", "01-20T08:00-08:00", "01-20T09:00-08:00")
    e = job.log("passing_ship", "01-21T08:00-08:00", "01-21T09:00-08:00")
    f = job.log("passing_ship", "01-31T23:00-08:00", "02-01T02:00-08:00")
    g = job.log("rough_water", "02-01T00:00-08:00", "02-01T01:00-08:00")
    expect job.dispute(d).status() == 200 and job.withdraw(e).status() == 200
    expect lists(job.accept_pending("2026-01-31"), [a, b, c, f])
    for stoppage in [a, b, c, f] { expect history(stoppage) == [("accepted", job.engineer.id)] }
    expect status_of(d) == "disputed" and status_of(e) == "withdrawn" and status_of(g) == "pending"
    shown = job.statement()
    expect shown.json_at("award.stopped_minutes")
      == `{"port":390,"contractor":30,"weather":120,"total":540}`
    expect shown.json_at("award.waiting_pay") == "7800.00"
    expect shown.int_at("award.extra_minutes") == 510

    expect lists(job.accept_pending("2026-01-31"), []) and history(a).size == 1
    january = job.certify("2026-01-31")
    expect january.json_at("net.waiting_pay") == "5400.00"
    expect january.int_at("net.extra_minutes") == 390
    expect january.json_at("pending.stoppages") == "[]"
    expect ids_at(january, "disputed.stoppages") == [id_of(d)]
  })
}

test "the next month takes in what was logged late, as far as last_id" {
  with_server(() => {
    job = add_job(time_zone: "America/Los_Angeles", year: 2026)
    overnight = job.log("passing_ship", "01-31T23:00-08:00", "02-01T02:00-08:00")
    swell = job.log("rough_water", "02-01T00:00-08:00", "02-01T01:00-08:00")
    expect lists(job.accept_pending("2026-01-31"), [overnight])
    expect job.certify("2026-01-31").status() == 201

    late = job.log("passing_ship", "01-25T10:00-08:00", "01-25T10:30-08:00")
    later = job.log("passing_ship", "01-05T10:00-08:00", "01-05T11:00-08:00")
    expect lists(job.accept_pending("2026-02-28", id_of(late)), [swell, late])
    expect status_of(later) == "pending"

    february = job.certify("2026-02-28")
    expect february.json_at("period.waiting_pay") == "1200.00"
    expect february.int_at("period.extra_minutes") == 120
    expect february.int_at("corrections.size") == 1 and february.int_at("corrections.0.number") == 1
    expect february.json_at("corrections.0.waiting_pay") == "600.00"
    expect february.int_at("corrections.0.extra_minutes") == 30
  })
}

test "a certified month can be accepted again, which leaves a later dispute alone" {
  with_server(() => {
    job = add_job()
    ship = job.log("passing_ship", "01-10T08:00", "01-10T12:00")
    expect lists(job.accept_pending("2027-01-31"), [ship])
    expect job.certify("2027-01-31").status() == 201 and job.dispute(ship).status() == 200

    late = job.log("passing_ship", "01-05T10:00", "01-05T11:00")
    expect lists(job.accept_pending("2027-01-31"), [late]) and status_of(ship) == "disputed"
    expect job.pay() == "1200.00"
  })
}

// Adds 3,000 of five minutes each, which would be slow to log one at a time. Returns their ids.
fn add_march_ships(job: Job) -> List<Int> {
  contract = id_of(job.path)
  with db.Pool = db.new_pool(), db.Db = test_db.of_scene() {
    db.transaction(tx => tx.execute_all<Int>("""
      insert into stoppage (contract_id, kind, starts_at, ends_at, note, logged_by)
      select {contract}, 'passing_ship', start, start + interval '5 min', '', {job.captain.id}
      from generate_series(timestamptz '2026-03-02Z', '2026-03-22T19:50Z', '10 min') as start
      returning id
      """))
  }
}

test "a backlog of 3,000 is accepted in one request" {
  set_time_limit(120s)
  with_server(() => {
    job = add_job(time_zone: "America/Los_Angeles", year: 2026)
    ships = add_march_ships(job)
    expect ships.size == 3000
    expect job.accept_pending("2026-03-31").json_at("accepted") == json.encode(ships)
    expect job.pay() == "300000.00"
  })
}

test "a request that's refused accepts nothing" {
  with_server(() => {
    job = add_job(time_zone: "America/Los_Angeles", year: 2026)
    (other, mate) = (add_job("south"), job.with_second_captain().captain)
    ship = job.log("passing_ship", "01-01T10:00-08:00", "01-01T11:00-08:00")
    (path, before) = ("{job.path}/accept-pending", saved_rows())
    for (client, status) in [
      (job.captain.client, 403),
      (mate.client, 403),
      (admin(), 403),
      (other.engineer.client, 404),
    ] {
      expect client.post(path, cutoff_body("2026-01-31")).status() == status
    }

    expect job.engineer.client.post(path, `{}`).status() == 400
    for through in ["2025-12-31", "2026-02-30", "9999-12-31", "May", ""] {
      expect job.accept_pending(through).status() == 400
    }

    for last_id in [`"soon"`, `"1"`, "1.5", "true", "null", "9223372036854775808"] {
      body = json.object().put("through", "2026-01-31").raw("last_id", last_id).finish()
      expect job.engineer.client.post(path, body).status() == 400
    }

    expect saved_rows() == before
    expect lists(job.accept_pending("2026-01-01"), [ship])
  })
}

test "through needn't have ended, and last_id needn't be a stoppage's" {
  with_server(() => {
    job = add_job()
    ship = job.log_as("passing_ship", :pending)
    for last_id in [0, -1, Int.min_value()] {
      expect lists(job.accept_pending("2999-12-31", last_id), [])
    }

    expect lists(job.accept_pending("2999-12-31", Int.max_value()), [ship])
  })
}

test "an engineer's own stoppages are left for another engineer, and the rest are accepted" {
  with_server(() => {
    job = add_job()
    own = job.log_as("passing_ship", :pending)
    mates = job.with_second_captain().log_as("passing_ship", :pending)
    expect job.seat(job.captain, "engineer").status() == 204
    expect lists(Job { ..job, engineer: job.captain }.accept_pending("2027-01-31"), [mates])
    expect status_of(own) == "pending" and history(own).is_empty()
    expect lists(job.accept_pending("2027-01-31"), [own])
  })
}

// ## Races

test "when two engineers accept the pending stoppages at once, one of them gets an empty list" {
  with_server(() => {
    job = add_job(time_zone: "America/Los_Angeles", year: 2026)
    jobs = [job.with_second_engineer(), job]
    ship = job.log("passing_ship", "01-06T10:00-08:00", "01-06T11:00-08:00")
    replies = simulate(only: [], () => tasks.map(jobs, one => one.accept_pending("2027-03-01")))
    winner = if lists(replies[0], [ship]) { 0 } else { 1 }
    expect lists(replies[winner], [ship]) and lists(replies[1 - winner], [])
    expect history(ship) == [("accepted", jobs[winner].engineer.id)]
  })
}

test "a decision that's made at the same moment is never overturned or doubled" {
  rival = each(Status.disputed, :withdrawn, :accepted)
  with_server(() => {
    job = add_job()
    second = job.with_second_engineer()
    (quiet, ship) = (job.log_as("passing_ship", :pending), job.log_as("passing_ship", :pending))
    replies = simulate(only: [], () => tasks.map_index(2, at => {
      if at == 0 {
        job.accept_pending("2027-01-31")
      } else {
        second.decide("passing_ship", ship, rival)
      }
    }))

    in_bulk = ("accepted", job.engineer.id)
    by_rival = (rival.name, if rival is :withdrawn { job.captain.id } else { second.engineer.id })
    expect history(quiet) == [in_bulk]
    if lists(replies[0], [quiet]) {
      expect replies[1].status() == 200 and history(ship) == [by_rival]
    } else if rival is :disputed {
      expect lists(replies[0], [quiet, ship])
      expect replies[1].status() == 200 and history(ship) == [in_bulk, by_rival]
    } else {
      expect lists(replies[0], [quiet, ship])
      expect replies[1].status() == 409 and history(ship) == [in_bulk]
    }

    expect status_of(ship) == if replies[1].status() == 200 { rival.name } else { "accepted" }
  })
}

// Ids are handed out before a commit, so a lower one could otherwise turn up behind `last_id`.
test "last_id leaves out whatever was still being logged when the draft was read" {
  with_server(() => {
    job = add_job()
    drafts = simulate(only: [], () => tasks.map_index(2, _ => {
      _ = job.log("passing_ship", "01-10T08:00", "01-10T09:00")
      job.draft("2027-01-31")
    }))

    first =
      drafts.min_by(draft => draft.int_at("pending.stoppages.size")) else panic("there are two")
    seen = ids_at(first, "pending.stoppages")
    expect job.accept_pending("2027-01-31", seen.max()).json_at("accepted") == json.encode(seen)
  })
}
