// Helpers for tests of what has to hold on every route that writes.
import server/scenarios { Call }
import server/test_db
import ./scenes { Job, Person, account_body, add_job, add_person, amendment_body, certificate_body }
import ./scenes { contract_body, cutoff_body, season_body, stoppage_body, terms_body }

// A request, and someone who may send it.
pub data Write { job: Job, by: Person, method: Text, path: Text, body: Text }

pub fn Write.call(self) -> Call { @by.client.new_request(@method, @path, @body) }

// The routes come from the server, so a new one fails these tests until `write_to` has it.
pub fn routes_that_write() -> List<(Text, Text)> {
  routes = scenarios.served_routes().filter(((method, _)) => method != "GET")
  expect not routes.is_empty()
  routes
}

// Each write succeeds if it's sent as it is. Its contract and its people are its own.
pub fn for_each_write(f: fn(Write)) {
  for at, (method, pattern) in routes_that_write() {
    job = add_job("job {at}")
    (staff, ship) = (add_person("staff", "staff"), job.log_as("passing_ship", :pending))
    f(write_to(method, pattern, job, staff, ship))
  }
}

// Where there's a choice, it's the write that would serve the captain best on January 10, since
// breakdowns.tests has captains send every one.
pub fn write_to(method: Str, pattern: Str, job: Job, staff: Person, stoppage: Str) -> Write {
  (captain, engineer) = (job.captain, job.engineer)
  route = pattern.trim_prefix("/contracts/:contract/")
  (path, seat) = ("{job.path}/{route}", "{job.path}/seats/{captain.id}")
  generous = terms_body(["port", "weather", "contractor"], "9000")
  sent: (Person, Text, Text) = match (method, route) {
    ("POST", "/accounts") => (staff, "/accounts", account_body("spare", "staff"))
    ("POST", "/accounts/:id/token") => (staff, "/accounts/{engineer.id}/token", "")
    ("POST", "/contracts") => (staff, "/contracts", contract_body())
    ("PUT", "seats/:account") => (staff, seat, `{"post":"engineer"}`)
    ("DELETE", "seats/:account") => (staff, seat, "")
    ("POST", "terms") => (staff, path, amendment_body("2027-01-01", generous))
    ("POST", "closed-seasons") => (staff, path, season_body("2027-04-01", "2027-06-30"))
    ("POST", "closed-seasons/:id/cancel") =>
      (staff, "{job.close("2027-04-01", "2027-06-30")}/cancel", "")
    ("POST", "stoppages") =>
      (captain, path, stoppage_body("passing_ship", "01-10T00:00", "01-10T08:00"))
    ("POST", "stoppages/:id/accept") => (engineer, "{stoppage}/accept", "")
    ("POST", "stoppages/:id/dispute") => (engineer, "{stoppage}/dispute", `{"reason":"No."}`)
    ("POST", "stoppages/:id/withdraw") => (captain, "{stoppage}/withdraw", "")
    ("POST", "accept-pending") => (engineer, path, cutoff_body("2027-01-31"))
    ("POST", "certificates") => (engineer, path, certificate_body("2027-01-31"))
    else => panic("there's no call for {method} {pattern}")
  }

  Write { job, by: sent.0, method, path: sent.1, body: sent.2 }
}

// `ctid` is where a row is stored, which changes even if it's written again with the same values.
pub fn saved_rows() -> List<List<Text?>> {
  test_db.rows("""
    select ctid::text, account::text from account
    union all select ctid::text, contract::text from contract
    union all select ctid::text, seat::text from seat
    union all select ctid::text, terms::text from terms
    union all select ctid::text, closed_season::text from closed_season
    union all select ctid::text, stoppage::text from stoppage
    union all select ctid::text, decision::text from decision
    union all select ctid::text, certificate::text from certificate
    order by 2, 1
    """)
}
