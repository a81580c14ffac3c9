// Helpers for tests that run the real server beside an empty database, on a simulated network and
// clock. The clock starts on 2027-03-01, just after 09:00 UTC.
import json
import keys { FakeKeys }
import server/db { Schema }
import server/scenarios { Call, Reply, TestClient, as_user }
import server/test_db
import ./database
import ./log_book { Status }
import ./main

const admin_token: Str = "the admin's token for tests"

// The test database accepts any client, so its password is empty.
pub fn test_keys() -> FakeKeys {
  FakeKeys.with_keys([("DATABASE_URL", "".bytes), ("ADMIN_TOKEN", admin_token.bytes)])
}

pub fn with_server(scene: fn()) { test_db.run(main.main, database.Migrations.steps, scene) }

// ## People and requests

pub fn with_token(name: Str, token: Str) -> TestClient {
  as_user(name).with_header("authorization", "Bearer {token}")
}

pub fn admin() -> TestClient { with_token("admin", admin_token) }

pub data Person { id: Int, client: TestClient }

pub fn account_body(name: Str, role: Str) -> Text {
  json.object().put("name", name).put("role", role).finish()
}

pub fn add_person(name: Str, role: Str = "member") -> Person {
  id = admin().post("/accounts", account_body(name, role)).int_at("id")
  Person { id, client: with_token(name, admin().post("/accounts/{id}/token", "").text_at("token")) }
}

// Returns a write with an idempotency key, which is always the same one.
pub fn keyed(client: TestClient, path: Str, body: Str = "", method: Str = "POST") -> Call {
  client.with_header("idempotency-key", "k").new_request(method, path, body)
}

// Returns the `id` of each item of the reply's list at `path`.
pub fn ids_at(reply: Reply, path: Str) -> List<Int> {
  List.filled_by(reply.int_at("{path}.size"), at => reply.int_at("{path}.{at}.id"))
}

// Returns the id of the contract or the stoppage at `path`.
pub fn id_of(path: Str) -> Int { admin().get(path).int_at("id") }

// ## Contracts

// Unless a test says otherwise, ships earn pay and time, and the weather earns only time.
pub fn terms_body(
  precedence: [Str] = ["contractor", "weather", "port"],
  port_pay: Str = "1200.00",
  weather_pay: Str = "0.00",
  earns_time: Bool = true,
) -> Text {
  json.object()
    .put("precedence", precedence)
    .raw("port_pay_per_hour", port_pay)
    .put("port_earns_time", earns_time)
    .raw("weather_pay_per_hour", weather_pay)
    .put("weather_earns_time", earns_time)
    .finish()
}

// Only January and February of this year have ended, so a test of later months uses the one before.
const this_year = 2027

// The contract starts on January 1 of `year`, and is due later in that year.
pub fn contract_body(
  name: Str = "North channel",
  time_zone: Str = "UTC",
  terms: Str = terms_body(),
  year: Int = this_year,
  due_on: Str = "03-31",
) -> Text {
  json.object()
    .put("name", name)
    .put("currency", "USD")
    .put("time_zone", time_zone)
    .put("starts_on", "{year}-01-01")
    .put("due_on", "{year}-{due_on}")
    .raw("terms", terms)
    .finish()
}

// A contract, with the path that its routes are under, and one person in each post. `log` puts its
// stoppages in `year`.
pub data Job { path: Text, captain: Person, engineer: Person, year: Int = this_year }

pub fn add_job(
  name: Str = "north",
  time_zone: Str = "UTC",
  terms: Str = terms_body(),
  year: Int = this_year,
) -> Job {
  Job { ..add_job_from(contract_body(name, time_zone, terms, year)), year }
}

pub fn add_job_from(body: Str) -> Job {
  added = admin().post("/contracts", body)
  (id, name) = (added.int_at("id"), added.text_at("name"))
  job = Job {
    path: "/contracts/{id}",
    captain: add_person("{name} captain"),
    engineer: add_person("{name} engineer"),
  }

  expect job.seat(job.captain, "captain").status() == 204
  expect job.seat(job.engineer, "engineer").status() == 204
  job
}

pub fn Job.seat(self, person: Person, post: Str) -> Reply {
  admin().put("{@path}/seats/{person.id}", json.object().put("post", post).finish())
}

// Seats another captain, and returns the same contract with them as its `captain`.
pub fn Job.with_second_captain(self) -> Job {
  Job { ..self, captain: @add_second(@captain, "captain") }
}

// Seats another engineer, and returns the same contract with them as its `engineer`.
pub fn Job.with_second_engineer(self) -> Job {
  Job { ..self, engineer: @add_second(@engineer, "engineer") }
}

fn Job.add_second(self, first: Person, post: Str) -> Person {
  person = add_person("second {first.client.name}")
  expect @seat(person, post).status() == 204
  person
}

// ## Stoppages and decisions

// `time` is in UTC, as in "01-10T08:00", unless it has an offset, as in "01-10T08:00-08:00".
fn timestamp(year: Int, time: Str) -> Text {
  (minute, offset) = (time[..11], time[11..])
  "{year}-{minute}:00{if offset.is_empty() { "Z" } else { offset }}"
}

pub fn stoppage_body(kind: Str, from: Str, to: Str, note: Str = "", year: Int = this_year) -> Text {
  json.object()
    .put("kind", kind)
    .put("starts_at", timestamp(year, from))
    .put("ends_at", timestamp(year, to))
    .put("note", note)
    .finish()
}

// Returns the new stoppage's path.
pub fn Job.log(self, kind: Str, from: Str, to: Str, note: Str = "") -> Text {
  logged = @captain.client.post("{@path}/stoppages", stoppage_body(kind, from, to, note, @year))
  "{@path}/stoppages/{logged.int_at("id")}"
}

pub fn Job.accept(self, stoppage: Str) -> Reply { @engineer.client.post("{stoppage}/accept", "") }

pub fn cutoff_body(through: Str, last_id: Int? = none) -> Text {
  body = json.object().put("through", through)
  if last_id is some(id) { body.put("last_id", id).finish() } else { body.finish() }
}

pub fn Job.accept_pending(self, through: Str, last_id: Int? = none) -> Reply {
  @engineer.client.post("{@path}/accept-pending", cutoff_body(through, last_id))
}

pub fn Job.dispute(self, stoppage: Str, reason: Str = "The gauge says otherwise.") -> Reply {
  @engineer.client.post("{stoppage}/dispute", json.object().put("reason", reason).finish())
}

pub fn Person.withdraw(self, stoppage: Str) -> Reply { @client.post("{stoppage}/withdraw", "") }

pub fn Job.withdraw(self, stoppage: Str) -> Reply { @captain.withdraw(stoppage) }

// Sends the decision that leads to `status`, from the person whose job that is.
pub fn Job.decide(self, kind: Str, stoppage: Str, status: Status) -> Reply {
  match status {
    :accepted => @accept(stoppage)
    :disputed => @dispute(stoppage)
    :withdrawn if kind == "breakdown" => @engineer.withdraw(stoppage)
    :withdrawn => @captain.withdraw(stoppage)
    :pending => panic("no decision leads back to pending")
  }
}

// Makes the decisions that take a pending stoppage of any kind to `status`.
pub fn Job.take_to(self, kind: Str, stoppage: Str, status: Status) {
  if status is :withdrawn { expect @dispute(stoppage).status() == 200 }
  if status is not :pending { expect @decide(kind, stoppage, status).status() == 200 }
}

// Returns the new stoppage's path.
pub fn Job.log_as(self, kind: Str, status: Status) -> Text {
  stoppage = @log(kind, "01-10T08:00", "01-10T09:00")
  @take_to(kind, stoppage, status)
  stoppage
}

// ## Terms and closed seasons

pub fn amendment_body(effective_on: Str, terms: Str) -> Text {
  json.object().put("effective_on", effective_on).raw("terms", terms).finish()
}

pub fn Job.amend(self, effective_on: Str, terms: Str) -> Reply {
  admin().post("{@path}/terms", amendment_body(effective_on, terms))
}

pub fn season_body(first_day: Str, last_day: Str, name: Str = "Salmon run") -> Text {
  json.object().put("name", name).put("first_day", first_day).put("last_day", last_day).finish()
}

// Returns the new closed season's path.
pub fn Job.close(self, first_day: Str, last_day: Str, name: Str = "Salmon run") -> Text {
  added = admin().post("{@path}/closed-seasons", season_body(first_day, last_day, name))
  "{@path}/closed-seasons/{added.int_at("id")}"
}

// ## The statement and certificates

pub fn Job.statement(self) -> Reply { admin().get("{@path}/statement") }

// The statement's waiting pay, as in "4800.00".
pub fn Job.pay(self) -> Text { @statement().json_at("award.waiting_pay") }

pub fn Job.draft(self, through: Str) -> Reply {
  @engineer.client.get("{@path}/draft-certificate?through={through}")
}

pub fn certificate_body(through: Str) -> Text { json.object().put("through", through).finish() }

pub fn Job.certify(self, through: Str) -> Reply {
  @engineer.client.post("{@path}/certificates", certificate_body(through))
}
