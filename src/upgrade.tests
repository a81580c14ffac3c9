// These start the server on a database that an older build wrote, so it migrates those rows.
import keys
import sql { Sql }
import server/db { Schema }
import server/scenarios
import server/test_db
import ./database
import ./main
import ./scenes { Job, Person, admin, test_keys, with_token }

with scenarios
with Keys, keys.KeyChecks = test_keys()

// How many migrations there were when captains could withdraw breakdowns, and account 1 could be
// issued a token.
const old_steps = 23

// Ann waited four hours for a ship. She logged two of them as a breakdown, and withdrew that when
// Bo disputed it.
const old_rows: Sql = """
  update account set token_hash = sha256('token of account 1') where id = 1;
  insert into account (name, role, token_hash)
  values ('Ann', 'member', sha256('token of Ann')), ('Bo', 'member', sha256('token of Bo'));
  with signed as (
    insert into contract (name, currency, time_zone, starts_on, due_on)
    values ('North channel', 'USD', 'UTC', '2027-01-01', '2027-03-31'))
  insert into terms (contract_id, effective_on, precedence, port_pay_per_hour, port_earns_time,
    weather_pay_per_hour, weather_earns_time)
  values (1, '2027-01-01', array['contractor', 'weather', 'port'], 1200, true, 0, true);
  insert into seat values (1, 2, 'captain'), (1, 3, 'engineer');
  with logged as (
    insert into stoppage (contract_id, kind, starts_at, ends_at, note, logged_by, status)
    values (1, 'passing_ship', '2027-01-10 08:00Z', '2027-01-10 12:00Z', '', 2, 'accepted'),
      (1, 'breakdown', '2027-01-10 09:00Z', '2027-01-10 11:00Z', '', 2, 'withdrawn'))
  insert into decision (stoppage_id, status, reason, decided_by)
  values (1, 'accepted', null, 3), (2, 'disputed', 'Too short.', 3), (2, 'withdrawn', null, 2)
  """

fn with_old_database(scene: fn()) {
  test_db.run(main.main, database.Migrations.steps[..old_steps], inserts: [old_rows], scene)
}

test "a breakdown that a captain once withdrew stays withdrawn, and its contract goes on" {
  with_old_database(() => {
    ann = Person { id: 2, client: with_token("ann", "token of Ann") }
    bo = Person { id: 3, client: with_token("bo", "token of Bo") }
    job = Job { path: "/contracts/1", captain: ann, engineer: bo }
    expect job.statement().json_at("award")
      == `{"stopped_minutes":{"port":240,"contractor":0,"weather":0,"total":240},`
        + `"waiting_pay":4800.00,"extra_minutes":240,`
        + `"deadline":"2027-04-01T04:00:00Z","completion_date":"2027-04-01"}`

    breakdown = "{job.path}/stoppages/2"
    expect bo.client.get("{breakdown}/decisions").int_at("items.1.decided_by") == ann.id
    expect bo.withdraw(breakdown).status() == 409 and job.accept(breakdown).status() == 409

    expect job.accept(job.log("passing_ship", "01-11T08:00", "01-11T09:00")).status() == 200
    expect job.pay() == "6000.00"
  })
}

test "a token that was once issued for account 1 stops working, and no other does" {
  with_old_database(() => {
    expect with_token("cy", "token of account 1").get("/contracts").status() == 401
    for client in [admin(), with_token("ann", "token of Ann"), with_token("bo", "token of Bo")] {
      expect client.get("/contracts").status() == 200
    }
  })
}

test "a contract from before certificates has nothing certified, and its first outlasts a restart" {
  with_old_database(() => {
    bo = with_token("bo", "token of Bo")
    shown = bo.get("/contracts/1/statement")
    expect shown.json_at("certified")
      == `{"stopped_minutes":{"port":0,"contractor":0,"weather":0,"total":0},`
        + `"waiting_pay":0.00,"extra_minutes":0}`
    expect shown.json_at("uncertified")
      == `{"stopped_minutes":{"port":240,"contractor":0,"weather":0,"total":240},`
        + `"waiting_pay":4800.00,"extra_minutes":240}`

    first = bo.post("/contracts/1/certificates", `{"through":"2027-01-31"}`)
    expect first.int_at("number") == 1 and first.json_at("net") == shown.json_at("uncertified")

    scenarios.kill()
    scenarios.start([])
    expect bo.get("/contracts/1/certificates/1").body == first.body
  })
}

// Each certificate reads this from the last one, which an older build may have issued.
test "what has been billed is saved in the form that it always had" {
  with_old_database(() => {
    bo = with_token("bo", "token of Bo")
    expect bo.post("/contracts/1/certificates", `{"through":"2027-01-31"}`).status() == 201
    saved = `{"periods": [{"waiting_pay": 4800.00, "extra_minutes": 240, `
      + `"stopped_minutes": {"port": 240, "total": 240, "weather": 0, "contractor": 0}}]}`
    expect test_db.rows("select billed::text from certificate") == [[saved]]
  })
}
