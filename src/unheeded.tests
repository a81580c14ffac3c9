// A write either heeds all that it's sent, or is refused and changes nothing.
import keys
import server/scenarios { anonymous }
import ./scenes {
  add_job, add_person, admin, certificate_body, cutoff_body, id_of, ids_at, test_keys, with_server,
}
import ./writes { Write, for_each_write, saved_rows }

with scenarios
with Keys, keys.KeyChecks = test_keys()

test "a decision that takes no body is refused if it's sent one" {
  with_server(() => {
    job = add_job()
    (ann, bo) = (job.captain.client, job.engineer.client)
    a = job.log("passing_ship", "01-10T08:00", "01-10T12:00")
    b = job.log("passing_ship", "01-11T08:00", "01-11T12:00")
    expect bo.post("{a}/accept", `{"minutes": 120}`).status() == 400
    expect ann.post("{b}/withdraw", `{"reason": "Logged twice"}`).status() == 400
    for ship in [a, b] {
      expect bo.get(ship).text_at("status") == "pending"
      expect bo.get("{ship}/decisions").int_at("items.size") == 0
    }

    expect bo.post("{a}/accept", `{}`).status() == 200
    expect ann.post("{b}/withdraw", "").status() == 200
  })
}

test "a write by staff that takes no body is refused if it's sent one" {
  with_server(() => {
    job = add_job()
    (season, ann) = (job.close("2027-04-01", "2027-06-30"), job.captain.id)
    expect admin().post("{season}/cancel", `{"from": "2027-06-01"}`).status() == 400
    expect admin().call("DELETE", "{job.path}/seats/{ann}", `{"on": "2027-02-01"}`).status() == 400
    expect admin().post("/accounts/{ann}/token", `{"expires": "2027-02-01"}`).status() == 400

    expect not admin().get("{job.path}/closed-seasons").contains("canceled_at")
    expect admin().get(job.log_as("passing_ship", :pending)).int_at("logged_by") == ann
  })
}

test "last_id and draft are refused in a write's URL, and a read still takes a parameter" {
  with_server(() => {
    (job, outsider) = (add_job(), add_person("outsider"))
    bo = job.engineer.client
    ships = [10, 11, 12].map(day => job.log("passing_ship", "01-{day}T08:00", "01-{day}T12:00"))
    ids = ships.map(ship => id_of(ship))
    for (client, status) in [(bo, 400), (job.captain.client, 403), (outsider.client, 404)] {
      path = "{job.path}/accept-pending?last_id={ids[0]}"
      expect client.post(path, cutoff_body("2027-01-31")).status() == status
    }

    expect ships.all(ship => bo.get(ship).text_at("status") == "pending")
    expect job.accept_pending("2027-01-31", ids[0]).json_at("accepted") == "[{ids[0]}]"

    january = certificate_body("2027-01-31")
    expect bo.post("{job.path}/certificates?draft=true", january).status() == 400
    expect bo.get("{job.path}/certificates").int_at("items.size") == 0

    expect ids_at(bo.get("{job.path}/stoppages?status=pending"), "items") == [ids[1], ids[2]]
  })
}

test "a read ignores a parameter that it doesn't know, but refuses a bad value for one it does" {
  with_server(() => {
    job = add_job(year: 2026)
    ship = job.log("passing_ship", "01-10T08:00", "01-10T12:00")
    expect job.accept(ship).status() == 200
    expect admin().get("{job.path}/statement?through=2026-01-05").body == job.statement().body

    misspelled = admin().get("{job.path}/stoppages?staus=pending")
    expect misspelled.status() == 200 and ids_at(misspelled, "items") == [id_of(ship)]
    expect admin().get("{job.path}/stoppages?status=lost").status() == 400
  })
}

// `spoiled` are forms of the write that each have something which its route has no use for.
fn check_refused(write: Write, spoiled: [Write]) {
  outsider = add_person("outsider")
  before = saved_rows()
  for bad in spoiled { expect bad.call().send().status() == 400 }

  // Someone who may not use the route is told just that.
  (captain, engineer) = (write.job.captain, write.job.engineer)
  var others = [anonymous(), outsider.client, captain.client, engineer.client].filter(
    client => client != write.by.client
  )
  if write.by == captain or write.by == engineer { others.push(admin()) }
  for client in others {
    refusal = client.call(write.method, write.path, write.body).status()
    expect refusal is 401 | 403 | 404
    expect client.call(write.method, spoiled[0].path, spoiled[0].body).status() == refusal
  }

  expect saved_rows() == before
}

// Returns the body once for each of its objects, with one more name in that object.
fn with_stray_name(body: Str) -> List<Text> {
  var bodies = List<Text>()
  for at, byte in body.bytes {
    if byte == '{' {
      bodies.push(body[..at + 1] + `"minutes":120,` + body[at + 1..])
    }
  }

  bodies
}

test "every route refuses a body that has something it wouldn't heed" {
  with_server(() => for_each_write(write => {
    var bodies: List<Text> = [`{"minutes":120}`, `{"":null}`, "[]", "null", "0", `""`, " ", "a=1"]
    object: Text = if write.body.is_empty() { ` { } ` } else { write.body }
    bodies.append(with_stray_name(write.body))
    bodies.append([object + `{"minutes":120}`, "[{object}]", object.trim().trim_suffix(`}`)])
    check_refused(write, bodies.map(body => Write { ..write, body }))
    expect Write { ..write, body: object }.call().send().status() < 300
  }))
}

test "every route that writes refuses a parameter in its URL" {
  with_server(() => for_each_write(write => {
    queries = ["draft=true", "through=2027-01-31", "after=", "draft", "=1", "&a=1&a=2", "%zz"]
    check_refused(write, queries.map(query => Write { ..write, path: "{write.path}?{query}" }))
    expect Write { ..write, path: "{write.path}?" }.call().send().status() < 300
  }))
}
