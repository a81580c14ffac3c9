// These send statements that no route does, to see that the database refuses them.
import keys
import sql
import server/scenarios
import server/test_db
import ./log_book { Kind, Status, may_become }
import ./scenes { Person, add_job, admin, id_of, terms_body, test_keys, with_server }

with scenarios
with Keys, keys.KeyChecks = test_keys()

// Returns none if the statement is saved.
fn refusal(statement: sql.Statement) -> Text? {
  with db.Pool = db.new_pool(), db.Db = test_db.of_scene() {
    db.transaction(tx => tx.execute(statement)) catch e { return "{e.detail().text()}" }
  }

  none
}

fn breaks(rule: Str, statement: sql.Statement) -> Bool {
  refusal(statement) is some(why) and why.contains(rule)
}

// Saves a decision and the status that goes with it, as a route that checked nothing would.
fn deciding(stoppage: Str, status: Status, by: Person) -> sql.Statement {
  id = id_of(stoppage)
  """
    with changed as (update stoppage set status = {status} where id = {id})
    insert into decision (stoppage_id, status, reason, decided_by)
    values ({id}, {status}, 'By hand.', {by.id})
    """
}

test "what was logged or decided is never rewritten" {
  with_server(() => {
    job = add_job()
    _ = job.log("breakdown", "01-10T08:00", "01-10T09:00")
    ship = job.log("passing_ship", "01-10T08:00", "01-10T09:00")
    expect job.accept(ship).status() == 200 and job.dispute(ship).status() == 200

    expect breaks("only_status_changes", "update stoppage set kind = 'rough_water'")
    expect breaks("status_is_last_decision", "update stoppage set status = 'accepted'")
    expect breaks("stoppage_is_kept", "delete from stoppage where kind = 'breakdown'")
    expect breaks("decision_is_final", "update decision set reason = 'None.'")
    expect breaks("decision_is_kept", "delete from decision where status = 'accepted'")
  })
}

test "what was agreed is never rewritten" {
  with_server(() => {
    expect add_job().amend("2027-02-01", terms_body()).status() == 201
    expect breaks("contract_is_final", "update contract set due_on = '2027-12-31'")
    expect breaks("terms_are_final", "update terms set port_pay_per_hour = 1")
    expect breaks("terms_are_kept", "delete from terms where effective_on = '2027-02-01'")
    expect breaks(
      "terms_begin_with_contract",
      """
        insert into contract (name, currency, time_zone, starts_on, due_on)
        values ('No terms', 'USD', 'UTC', '2027-01-01', '2027-03-31')
        """,
    )
  })
}

test "a closed season can be canceled, and nothing else" {
  with_server(() => {
    season = add_job().close("2027-04-01", "2027-06-30")
    expect admin().post("{season}/cancel", "").status() == 200
    expect breaks("season_is_only_canceled", "update closed_season set last_day = '2027-07-31'")
    expect breaks("season_is_only_canceled", "update closed_season set canceled_at = null")
    expect breaks("season_is_kept", "delete from closed_season")
  })
}

test "the database saves just the decisions that the table allows" {
  with_server(() => {
    job = add_job()
    for kind in Kind.all {
      for from in Status.all {
        for to in [Status.accepted, :disputed, :withdrawn] {
          by = if to is :withdrawn and kind is not :breakdown { job.captain } else { job.engineer }
          decision = deciding(job.log_as(kind.name, from), to, by)
          if may_become(kind, from, to) {
            expect refusal(decision) is none
          } else if from is :withdrawn and to is not :withdrawn {
            expect breaks("withdrawn_is_final", decision)
          } else {
            expect breaks("decision_follows_the_last", decision)
          }
        }
      }
    }
  })
}

test "a withdrawal can't be slipped in behind a later decision" {
  with_server(() => {
    job = add_job()
    _ = job.log_as("passing_ship", :accepted)
    expect breaks(
      "withdrawn_is_final",
      """
        insert into decision (id, stoppage_id, status, decided_by)
        select 0, id, 'withdrawn', logged_by from stoppage
        """,
    )
  })
}

test "two decisions can't have one id, even on different stoppages" {
  with_server(() => {
    job = add_job()
    for status in [Status.accepted, :pending] { _ = job.log_as("passing_ship", status) }
    expect breaks(
      "decision_id_is_unique",
      """
        insert into decision (id, stoppage_id, status, decided_by)
        values (1, 2, 'accepted', {job.engineer.id})
        """,
    )
  })
}

test "a captain who becomes an engineer has no say on what they logged" {
  with_server(() => {
    job = add_job()
    ship = job.log_as("passing_ship", :pending)
    expect job.seat(job.captain, "engineer").status() == 204
    for status in [Status.accepted, :disputed] {
      expect breaks("nobody_reviews_their_own", deciding(ship, status, job.captain))
    }
  })
}

test "whoever logged a breakdown can't withdraw it" {
  with_server(() => {
    job = add_job()
    withdrawal = deciding(job.log_as("breakdown", :disputed), :withdrawn, job.captain)
    expect breaks("nobody_withdraws_their_own_breakdown", withdrawal)
  })
}

test "no token is stored for account 1" {
  with_server(() => {
    issue: sql.Statement = "update account set token_hash = sha256('a token') where id = 1"
    expect breaks("admin_has_no_stored_token", issue)
  })
}

test "a certificate is never changed or removed" {
  with_server(() => {
    expect add_job().certify("2027-01-31").status() == 201
    expect breaks("certificate_is_final", "update certificate set document = ''")
    expect breaks("certificate_is_kept", "delete from certificate")
  })
}

fn certifying(contract: Int, number: Int, first_day: Str, last_day: Str) -> sql.Statement {
  """
    insert into certificate (contract_id, number, first_day, last_day, net, billed, document)
    values ({contract}, {number}, {first_day}::text::date, {last_day}::text::date, '0', '0', '')
    """
}

test "certificates leave no gap in their numbers or their days, and never overlap" {
  with_server(() => {
    expect add_job("north").certify("2027-01-31").status() == 201
    _ = add_job("south")
    for (contract, number, first_day) in [
      (1, 2, "2027-01-31"),
      (1, 2, "2027-02-02"),
      (1, 3, "2027-02-01"),
      (1, 0, "2027-01-01"),
      (2, 1, "2027-01-02"),
      (2, 2, "2027-02-01"),
    ] {
      expect breaks(
        "certificate_follows_the_last",
        certifying(contract, number, first_day, "2027-02-28"),
      )
    }

    expect breaks("certificate_pkey", certifying(1, 1, "2027-01-01", "2027-02-28"))
    expect breaks("certificate_check", certifying(1, 2, "2027-02-01", "2027-01-15"))
    expect refusal(certifying(1, 2, "2027-02-01", "2027-02-01")) is none
  })
}
