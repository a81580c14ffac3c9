// Captains log the times when the dredger stood still.
import error
import json { Json }
import sql { Row }
import time { Timestamp }
import server/db { Page, Tx }
import server/http { Created }
import server/owned
import server/row
import server/row_ids { Id }
import server/verbs { Verbs }
import ./access { Bearer, Captain, Reader, Stoppages }
import ./calendar { Instant, minute_at }
import ./contracts
import ./log_book { Entry, Kind, Status }
import ./minutes { Span }
import ./refusals { before_contract, over_quota }

pub fn add_routes(edit router: http.Router<Bearer>) {
  router.change("POST /contracts/:contract/stoppages", log_stoppage)
  router.query("GET /contracts/:contract/stoppages", list_stoppages)
  router.query("GET /contracts/:contract/stoppages/:id", load)
}

// A statement covers all of a contract's stoppages, so this bounds its time and memory.
const max_stoppages = 50_000

// It includes the minute that begins at `starts_at`, and not the one that begins at `ends_at`.
pub data Stoppage is Json, Row {
  id: Id<Stoppages>,
  kind: Kind,
  starts_at: Timestamp,
  ends_at: Timestamp,
  note: Text,
  logged_by: Int,
  logged_at: Moment,
  status: Status,
}

type Note = Text where it.char_count() <= 2000
data NewStoppage is Json { kind: Kind, starts_at: Instant, ends_at: Instant, note: Note = "" }

fn log_stoppage(captain: Captain, edit tx: Tx, new: NewStoppage) -> Created<Stoppage> {
  reader = captain.reader
  contract = contracts.load(reader, edit tx)
  (from, to) = (new.starts_at.moment(), new.ends_at.moment())
  error.check(from < to, "ends_at has to be after starts_at", code: "out_of_order")
  error.check(to <= Clock.now(), "ends_at is in the future", code: "in_the_future")
  if from < contract.calendar().start_of(contract.starts_on) { fail before_contract("starts_at") }

  if row.required(tx.one<Int>("select count(*) from {access.stoppages(reader)}")) >= max_stoppages {
    fail over_quota("stoppages")
  }

  Created(row.required(tx.execute_one<Stoppage>("""
    insert into {access.stoppages_to_log(captain)}
      (contract_id, kind, starts_at, ends_at, note, logged_by)
    values ({reader.contract}, {new.kind}, {from}, {to}, {new.note}, {reader.account})
    returning *
    """)))
}

data Filter is http.Query { status: Status? = none }

fn list_stoppages(
  reader: Reader,
  edit tx: Tx,
  filter: Filter,
  paging: owned.Wanted<100>,
) -> Page<Stoppage> {
  var rows = access.stoppages(reader)
  if filter.status is some(status) { rows = rows.where("status = {status}") }
  tx.page<Stoppage>(rows, "id", paging.page())
}

pub fn load(reader: Reader, edit tx: Tx, id: Int) -> Stoppage {
  error.found(tx.find<Stoppage>(access.stoppages(reader), id))
}

data Timed is Row { id: Int, kind: Kind, status: Status, starts_at: Moment, ends_at: Moment }

// Returns all of a contract's stoppages, earliest first.
pub fn load_entries(reader: Reader, edit tx: Tx) -> List<Entry> {
  rows = tx.all<Timed>("""
    select id, kind, status, starts_at, ends_at from {access.stoppages(reader)}
    order by starts_at, id
    """)
  rows.map(timed => Entry {
    id: timed.id,
    kind: timed.kind,
    status: timed.status,
    span: Span { from: minute_at(timed.starts_at), to: minute_at(timed.ends_at) },
  })
}
