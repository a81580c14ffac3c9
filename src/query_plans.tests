// Postgres plans each of its rules by statistics, which may come from a few odd rows. However
// misleading they are, a decision has to be checked without reading other stoppages' rows.
import keys
import random
import sim
import server/db
import server/row
import server/scenarios
import server/test_db
import ./scenes { Job, add_job, id_of, test_keys, with_server }

with scenarios
with Keys, keys.KeyChecks = test_keys()

const backlog = 500

// Makes up to 64 decisions, on up to 8 stoppages.
fn argue(job: Job, edit rng: random.Rng) {
  ships = List.filled_by(1 << rng.below(4), _ => job.log_as("passing_ship", :pending))
  for _ in 0..1 << rng.below(6) {
    ship = ships[rng.below(ships.size)]
    expect job.dispute(ship).status() == 200 and job.accept(ship).status() == 200
  }

  if rng.below(2) == 0 { _ = job.log_as("rough_water", :withdrawn) }
}

fn rows_read(edit tx: db.Tx) -> Int {
  row.required(tx.one<Int>("""
    select sum(seq_tup_read + idx_tup_fetch)::bigint from pg_stat_xact_user_tables
    where relname in ('stoppage', 'decision')
    """))
}

// Postgres only gives exact counts inside a transaction, so this can't go through the route.
fn rows_read_to_check_backlog(job: Job) -> Int {
  contract = id_of(job.path)
  db.transaction(tx => {
    _ = tx.execute_and_count("""
      with logged as (
        insert into stoppage (contract_id, kind, starts_at, ends_at, note, logged_by, status)
        select {contract}, 'passing_ship', '2027-02-01 08:00Z', '2027-02-01 08:05Z', '',
          {job.captain.id}, 'accepted'
        from generate_series(1, {backlog}::int) returning id)
      insert into decision (stoppage_id, status, decided_by)
      select id, 'accepted', {job.engineer.id} from logged
      """)
    before = rows_read(edit tx)
    _ = tx.execute_and_count("set constraints all immediate")
    rows_read(edit tx) - before
  })
}

test "checking a decision reads a few rows, whatever the statistics came from" (seed: sim.Seed) {
  var rng = random.new(u64(seed))
  with_server(() => {
    jobs = [add_job("north"), add_job("south")]
    with db.Pool = db.new_pool(), db.Db = test_db.of_scene() {
      argue(jobs[0], edit rng)
      _ = db.execute("analyze stoppage, decision")

      // Each decision's stoppage has to be read, so a lower count would have missed the checks.
      expect backlog <= rows_read_to_check_backlog(jobs[rng.below(2)]) <= 20 * backlog
    }
  })
}
