// Engineers accept or dispute stoppages, and withdraw breakdowns. Captains withdraw the other
// kinds. Each decision is kept, even when many stoppages are accepted at once.
import error
import json { Json }
import sql { Row }
import server/db { Page, Tx }
import server/http
import server/owned
import server/verbs { Verbs }
import ./access { Bearer, Engineer, Reader, Stoppages, Withdrawer }
import ./calendar { Day, instant }
import ./contracts
import ./log_book { Status, may_become }
import ./no_body { NoBody }
import ./refusals { before_contract }
import ./stoppages { Stoppage }

pub fn add_routes(edit router: http.Router<Bearer>) {
  router.change("POST /contracts/:contract/stoppages/:id/accept", accept)
  router.change("POST /contracts/:contract/stoppages/:id/dispute", dispute)
  router.change("POST /contracts/:contract/stoppages/:id/withdraw", withdraw)
  router.query("GET /contracts/:contract/stoppages/:id/decisions", list_decisions)

  // The database checks its rules for each stoppage, which for a full contract comes close to the
  // usual limit.
  router.with(http.Options { time_limit: 5m }, group => {
    group.change("POST /contracts/:contract/accept-pending", accept_pending)
  })
}

fn accept(engineer: Engineer, edit tx: Tx, id: Int, _: NoBody) -> Stoppage {
  decide(edit tx, engineer.reader, access.stoppages_to_review(engineer), id, :accepted)
}

type Reason = Text where not it.is_blank() and it.char_count() <= 2000
data Objection is Json { reason: Reason }

fn dispute(engineer: Engineer, edit tx: Tx, id: Int, objection: Objection) -> Stoppage {
  rows = access.stoppages_to_review(engineer)
  decide(edit tx, engineer.reader, rows, id, :disputed, objection.reason)
}

fn withdraw(by: Withdrawer, edit tx: Tx, _: NoBody) -> Stoppage {
  decide(edit tx, by.reader, access.stoppage_to_withdraw(by), by.stoppage, :withdrawn)
}

fn decide(
  edit tx: Tx,
  by: Reader,
  rows: sql.Writable<Stoppages, sql.Everyone>,
  id: Int,
  status: Status,
  reason: Str? = none,
) -> Stoppage {
  stoppage = stoppages.load(by, edit tx, id)
  if not may_become(stoppage.kind, stoppage.status, status) {
    fail error.conflict(
      "a {stoppage.kind} that's {stoppage.status} can't be {status}",
      code: "wrong_status",
    )
  }

  tx.must_change("update {rows} set status = {status} where id = {id}")
  tx.execute("""
    insert into {access.decisions_on(rows)} (stoppage_id, status, reason, decided_by)
    values ({id}, {status}, {reason}, {by.account})
    """)
  Stoppage { ..stoppage, status }
}

// A null isn't read as "left out", since that would accept more than the engineer may have seen.
data Cutoff { through: Day, last_id: Int? }
Cutoff is Json { null_is_none = false }

data Acceptances is Json { accepted: List<Int> }

fn accept_pending(engineer: Engineer, edit tx: Tx, cutoff: Cutoff) -> Acceptances {
  reader = engineer.reader
  contract = contracts.load(reader, edit tx)
  if cutoff.through < contract.starts_on { fail before_contract("through") }

  // Those that the engineer logged as a captain are left for another engineer.
  rows = access.stoppages_to_review(engineer)
  end = instant(contract.calendar().minute_after(cutoff.through)).moment()
  var chosen =
    rows.where("status = 'pending' and starts_at < {end} and logged_by <> {reader.account}")
  if cutoff.last_id is some(last_id) { chosen = chosen.where("id <= {last_id}") }

  accepted = tx.execute_all<Int>("update {chosen} set status = 'accepted' returning id").sorted()
  tx.execute("""
    insert into {access.decisions_on(rows)} (stoppage_id, status, decided_by)
    select id, 'accepted', {reader.account} from unnest({accepted}::bigint[]) as id
    """)
  Acceptances { accepted }
}

data Decision is Json, Row {
  id: Int,
  status: Status,
  reason: Text?,
  decided_by: Int,
  decided_at: Moment,
}

fn list_decisions(
  reader: Reader,
  edit tx: Tx,
  id: Int,
  paging: owned.Wanted<100>,
) -> Page<Decision> {
  stoppage = stoppages.load(reader, edit tx, id)
  rows = access.decisions(reader).where("stoppage_id = {stoppage.id}")
  tx.page<Decision>(rows, "id", paging.page())
}
