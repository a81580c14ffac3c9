// The statement is worked out afresh for each request, so it can't disagree with the log.
import json { Json }
import time { Timestamp }
import server/db { Tx }
import server/http
import server/verbs { Verbs }
import ./access { Bearer, Reader }
import ./award { assigned_to, length, settle }
import ./calendar { instant }
import ./certificates
import ./contracts { Contract }
import ./figures { Figures, is_difference, is_total }
import ./minutes { end_of_time }
import ./records
import ./terms { Cause, Money }
import ./timeline { Line, Record }
import ./views { AwardView, SetAsideView, is_minute, shows_award, shows_entries }

pub fn add_routes(edit router: http.Router<Bearer>) {
  router.read("GET /contracts/:contract/statement", show_statement)
}

// A large contract takes a while, so the work is done after the database has been let go.
fn show_statement(reader: Reader, request: http.Request) -> http.Response {
  (contract, record, nets) = db.snapshot(tx => load(reader, edit tx))
  http.json(200, request.compute(() => json.encode(Statement.of(contract, record, nets))))
}

fn load(reader: Reader, edit tx: Tx) -> (Contract, Record, List<Figures>) {
  contract = contracts.load(reader, edit tx)
  (contract, records.load(reader, edit tx, contract), certificates.load_nets(reader, edit tx))
}

data Statement is Json {
  contract: Contract,
  award: AwardView,
  certified: Figures,
  uncertified: Figures,
  lines: List<LineView>,
  disputed: SetAsideView,
  pending: SetAsideView,
}

// `nets` has what each certificate awarded.
fn Statement.of(contract: Contract, record: Record, nets: [Figures]) -> Statement {
  // It shows what was settled, with the work first due at the end of `due_on`.
  claim if settle(
    record,
    contract.calendar().minute_after(contract.due_on),
    end_of_time,
  ) returns settled {
    shows_award(result.award, settled.award)
      and is_total(result.certified, nets)
      and is_difference(result.uncertified, settled.award.figures, result.certified)
      and shows_award(result.disputed.if_accepted, settled.disputed.if_accepted)
      and shows_award(result.pending.if_accepted, settled.pending.if_accepted)
      and shows_entries(result.disputed.stoppages, settled.disputed.entries)
      and shows_entries(result.pending.stoppages, settled.pending.entries)
      and result.lines.size == settled.lines.size
      and every at in 0..result.lines.size { shows_line(result.lines[at], settled.lines[at]) }
  }

  // Someone who checks the award against the lines that they were sent finds nothing amiss.
  claim result.award.figures.value.stopped_minutes.total == result.lines.sum(line => line.minutes)
  claim result.award.figures.value.extra_minutes == result.lines.sum(line => line.extra_minutes)
  claim -30
    < result.award.figures.value.waiting_pay.units * 60
      - result.lines.sum(line => line.minutes * line.pay_per_hour.units)
    <= 30

  // No line asks the port to pay for a breakdown, or earns anything when nobody could dig.
  claim every line in result.lines {
    if line.broken_down { line.pay_per_hour == 0 }
  }

  claim every line in result.lines {
    if line.closed_season or line.cause == :contractor {
      line.pay_per_hour == 0 and line.extra_minutes == 0
    }
  }

  local = contract.calendar()
  settled = settle(record, local.minute_after(contract.due_on), end_of_time)
  lines = settled.lines.map(LineView.of)
  proof same_sums(lines, settled.lines)
  certified = Figures.total(nets)
  Statement {
    contract,
    award: AwardView.of(settled.award, local),
    certified,
    uncertified: settled.award.figures.minus(certified),
    lines,
    disputed: SetAsideView.of(settled.disputed, local),
    pending: SetAsideView.of(settled.pending, local),
  }
}

data LineView {
  starts_at: Timestamp,
  ends_at: Timestamp,
  minutes: Int,
  cause: Cause,
  overlaps: List<Cause>,
  terms_id: Int,
  broken_down: Bool,
  closed_season: Bool,
  pay_per_hour: Money,
  extra_minutes: Int,
}

fn LineView.of(line: Line) -> LineView {
  claim shows_line(result, line)

  LineView {
    starts_at: instant(line.span.from),
    ends_at: instant(line.span.to),
    minutes: line.span.size(),
    cause: line.cause,
    overlaps: line.facts.causes.filter(cause => cause != line.cause),
    terms_id: line.facts.period.id,
    broken_down: line.facts.is_broken_down,
    closed_season: line.facts.is_closed,
    pay_per_hour: line.remedy.pay_per_hour,
    extra_minutes: if line.remedy.earns_time { line.span.size() } else { 0 },
  }
}

// ## For the claims

spec fn shows_line(view: LineView, line: Line) -> Bool {
  is_minute(view.starts_at, line.span.from)
    and is_minute(view.ends_at, line.span.to)
    and view.minutes == line.span.to - line.span.from
    and view.cause == line.cause
    and view.terms_id == line.facts.period.id
    and view.broken_down == line.facts.is_broken_down
    and view.closed_season == line.facts.is_closed
    and view.pay_per_hour == line.remedy.pay_per_hour
    and view.extra_minutes == (if line.remedy.earns_time { view.minutes } else { 0 })
}

proof fn same_sums(views: [LineView], lines: [Line]) {
  require views.size == lines.size, every at in 0..lines.size { shows_line(views[at], lines[at]) }
  decreases lines.size
  claim views.sum(view => view.minutes)
    == assigned_to(lines, :port) + assigned_to(lines, :contractor) + assigned_to(lines, :weather)
  claim views.sum(view => view.extra_minutes)
    == lines.sum(line => if line.remedy.earns_time { length(line) } else { 0 })
  claim views.sum(view => view.minutes * view.pay_per_hour.units)
    == lines.sum(line => length(line) * line.remedy.pay_per_hour.units)

  if lines.size > 0 { same_sums(views[..lines.size - 1], lines[..lines.size - 1]) }
}
