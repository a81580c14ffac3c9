// These send statements that no route does, to see that the database refuses them.
import keys
import sql
import server/scenarios
import server/test_db
import ./scenes { add_job, admin, terms_body, test_keys, with_server }

with scenarios
with Keys, keys.KeyChecks = test_keys()

fn breaks(rule: Str, statement: sql.Statement) -> Bool {
  with db.Pool = db.new_pool(), db.Db = test_db.of_scene() {
    db.transaction(tx => tx.execute(statement)) catch e { return e.detail().text().contains(rule) }
  }

  false
}

test "what was logged or decided is never rewritten" {
  with_server(() => {
    job = add_job()
    _ = job.log("breakdown", "01-10T08:00", "01-10T09:00")
    ship = job.log("passing_ship", "01-10T08:00", "01-10T09:00")
    expect job.accept(ship).status() == 200 and job.dispute(ship).status() == 200

    expect breaks("only_status_changes", "update stoppage set kind = 'rough_water'")
    expect breaks("status_is_last_decision", "update stoppage set status = 'accepted'")
    expect breaks("stoppage_is_kept", "delete from stoppage where kind = 'breakdown'")
    expect breaks("decision_is_final", "update decision set reason = 'None.'")
    expect breaks("decision_is_kept", "delete from decision where status = 'accepted'")
  })
}

test "what was agreed is never rewritten" {
  with_server(() => {
    expect add_job().amend("2027-02-01", terms_body()).status() == 201
    expect breaks("contract_is_final", "update contract set due_on = '2027-12-31'")
    expect breaks("terms_are_final", "update terms set port_pay_per_hour = 1")
    expect breaks("terms_are_kept", "delete from terms where effective_on = '2027-02-01'")
    expect breaks(
      "terms_begin_with_contract",
      """
        insert into contract (name, currency, time_zone, starts_on, due_on)
        values ('No terms', 'USD', 'UTC', '2027-01-01', '2027-03-31')
        """,
    )
  })
}

test "a closed season can be canceled, and nothing else" {
  with_server(() => {
    season = add_job().close("2027-04-01", "2027-06-30")
    expect admin().post("{season}/cancel", "").status() == 200
    expect breaks("season_is_only_canceled", "update closed_season set last_day = '2027-07-31'")
    expect breaks("season_is_only_canceled", "update closed_season set canceled_at = null")
    expect breaks("season_is_kept", "delete from closed_season")
  })
}
