// These send statements that no route does, to see that the database refuses them.
import keys
import sql
import server/scenarios
import server/test_db
import ./scenes { add_job, test_keys, with_server }

with scenarios
with Keys, keys.KeyChecks = test_keys()

fn breaks(rule: Str, statement: sql.Statement) -> Bool {
  with db.Pool = db.new_pool(), db.Db = test_db.of_scene() {
    db.transaction(tx => tx.execute(statement)) catch e { return e.detail().text().contains(rule) }
  }

  false
}

test "what was logged or decided is never rewritten" {
  with_server(() => {
    job = add_job()
    _ = job.log("breakdown", "01-10T08:00", "01-10T09:00")
    ship = job.log("passing_ship", "01-10T08:00", "01-10T09:00")
    expect job.accept(ship).status() == 200 and job.dispute(ship).status() == 200

    expect breaks("only_status_changes", "update stoppage set kind = 'rough_water'")
    expect breaks("status_is_last_decision", "update stoppage set status = 'accepted'")
    expect breaks("stoppage_is_kept", "delete from stoppage where kind = 'breakdown'")
    expect breaks("decision_is_final", "update decision set reason = 'None.'")
    expect breaks("decision_is_kept", "delete from decision where status = 'accepted'")
  })
}
