// Engineers certify what a contract's days have earned. A certificate is never changed, so a late
// change to its days reaches the next one as a correction.
import error
import format { Flat }
import json { AsText, Json }
import sql { Row }
import server/db { Page, Tx }
import server/http { Noted }
import server/owned
import server/verbs { Verbs }
import ./access { Bearer, Engineer, Reader }
import ./calendar { Day, day_after, minute_at }
import ./contracts { Contract }
import ./figures { Figures }
import ./records
import ./refusals { before_contract, over_quota }
import ./terms { Money }
import ./timeline { Record }
import ./valuation { Earlier, value }
import ./views { AwardView, SetAsideView }

pub fn add_routes(edit router: http.Router<Bearer>) {
  // A certificate is worked out inside its transaction, which for the largest contract comes close
  // to the usual limit. It can be too large to keep with its idempotency key, so a repeat reads it.
  router.with(http.Options { cpu: 2s }, group => {
    group.change_then("POST /contracts/:contract/certificates", issue, show_issued)
  })

  router.read("GET /contracts/:contract/draft-certificate", show_draft)
  router.query("GET /contracts/:contract/certificates", list_certificates)
  router.query("GET /contracts/:contract/certificates/:number", show_certificate)
}

const max_certificates = 1000

// ## Issuing

data NewCertificate is Json { through: Day }

fn issue(engineer: Engineer, edit tx: Tx, new: NewCertificate) -> Noted<db.NoNote, Int> {
  (reader, now) = (engineer.reader, Clock.now())
  draft = load_basis(reader, edit tx, new.through, now).draft()
  document =
    json.encode(Certificate { draft: Flat(draft), issued_by: reader.account, issued_at: now })
  tx.execute("""
    insert into {access.certificates_to_issue(engineer)}
      (contract_id, number, first_day, last_day, net, billed, document)
    values ({reader.contract}, {draft.number}, {draft.from}, {draft.through},
      {AsText(draft.net)}, {AsText(BilledColumn { billed: draft.billed })}, {document})
    """)
  Noted { note: (), reply: draft.number }
}

data WantedDraft is http.Query { through: Day }

fn show_draft(reader: Reader, request: http.Request, wanted: WantedDraft) -> http.Response {
  basis = db.snapshot(tx => load_basis(reader, edit tx, wanted.through, Clock.now()))
  http.json(200, request.compute(() => json.encode(basis.draft())))
}

// For each certificate so far, in order, its period as issued plus every correction to it. This is
// saved with each new one, so that the next needn't read them all.
data BilledColumn { billed: List<Figures> }

BilledColumn is Json {
  is_saved = true
  billed as "periods"
}

// All that the next certificate is worked out from.
data Basis {
  contract: Contract,
  record: Record,
  issued: List<Summary>,
  billed: List<Figures>,
  through: Day,
}

// Fails if no certificate can be issued through that day.
fn load_basis(reader: Reader, edit tx: Tx, through: Day, now: Moment) -> Basis {
  contract = contracts.load(reader, edit tx)
  issued = load_summaries(reader, edit tx)
  check_is_next(contract, issued, through, now)

  latest = tx.one<AsText<BilledColumn>>(
    "select billed from {access.certificates(reader)} order by number desc limit 1"
  )
  billed = latest?.value.billed else []
  Basis { contract, record: records.load(reader, edit tx, contract), issued, billed, through }
}

fn check_is_next(contract: Contract, issued: [Summary], through: Day, now: Moment) {
  if through < contract.starts_on { fail before_contract("through") }
  error.check(
    contract.calendar().minute_after(through) <= minute_at(now),
    "through hasn't yet ended at the port",
    code: "in_the_future",
  )

  if issued.last() is some(last) and through <= last.through {
    fail error.conflict("that day has already been certified", code: "already_certified")
  }

  if issued.size >= max_certificates { fail over_quota("certificates") }
}

// ## What a certificate says

data Certificate is Json { draft: Flat<Draft>, issued_by: Int, issued_at: Moment }

// `billed` is saved with the certificate, and isn't shown.
data Draft {
  number: Int,
  from: Day,
  through: Day,
  to_date: AwardView,
  period: Figures,
  corrections: List<CorrectionView>,
  rounding: Money,
  net: Figures,
  disputed: SetAsideView,
  pending: SetAsideView,
  billed: List<Figures> = [],
}

Draft is Json { skip billed }

data CorrectionView { number: Int, change: Flat<Figures> }

fn Basis.draft(self) -> Draft {
  local = @contract.calendar()
  earlier = List.filled_by(@issued.size, at => Earlier {
    until: local.minute_after(@issued[at].through),
    net: @issued[at].net.value,
    billed: @billed[at],
  })

  valued =
    value(@record, local.minute_after(@contract.due_on), earlier, local.minute_after(@through))
  Draft {
    number: @issued.size + 1,
    from: if @issued.last() is some(last) { day_after(last.through) } else { @contract.starts_on },
    through: @through,
    to_date: AwardView.of(valued.to_date.award, local),
    period: valued.period,
    corrections: valued.corrections.map(it => CorrectionView {
      number: it.number,
      change: Flat(it.change),
    }),
    rounding: valued.rounding,
    net: valued.net,
    disputed: SetAsideView.of(valued.to_date.disputed, local),
    pending: SetAsideView.of(valued.to_date.pending, local),
    billed: valued.billed,
  }
}

// ## Reading those that were issued

fn show_issued(engineer: Engineer, edit tx: Tx, number: Int) -> http.Response? {
  http.json(201, try load_document(engineer.reader, edit tx, number))
}

fn show_certificate(reader: Reader, edit tx: Tx, number: Int) -> http.Response {
  http.json(200, error.found(load_document(reader, edit tx, number)))
}

// It's kept as the JSON that was first sent, so no later build can word it differently.
fn load_document(reader: Reader, edit tx: Tx, number: Int) -> Text? {
  tx.one<Text>("select document from {access.certificates(reader)} where number = {number}")
}

data Summary { contract_id: Int = 0, number: Int, from: Day, through: Day, net: AsText<Figures> }
Summary is Json { skip contract_id }

Summary is Row {
  from as "first_day"
  through as "last_day"
}

// Every contract has the same numbers, so a cursor needs the contract too to name one row.
fn list_certificates(reader: Reader, edit tx: Tx, paging: owned.Wanted<100>) -> Page<Summary> {
  tx.page<Summary>(access.certificates(reader), "contract_id, number", paging.page())
}

fn load_summaries(reader: Reader, edit tx: Tx) -> List<Summary> {
  tx.all<Summary>("""
    select contract_id, number, first_day, last_day, net from {access.certificates(reader)}
    order by number
    """)
}

pub fn load_nets(reader: Reader, edit tx: Tx) -> List<Figures> {
  load_summaries(reader, edit tx).map(summary => summary.net.value)
}
