// The statement is worked out afresh for each request, so it can't disagree with the log.
import json { Json }
import time { Date, Timestamp }
import server/db { Tx }
import server/http
import server/verbs { Verbs }
import ./access { Reader }
import ./amendments
import ./award { Award, SetAside, StoppedMinutes, settle }
import ./calendar { Calendar, instant }
import ./contracts { Contract }
import ./dated
import ./log_book { Entry, Kind }
import ./seasons
import ./stoppages
import ./terms { Cause, Money }
import ./timeline { Line, Record }

pub fn add_routes(edit router: http.Router<Text>) {
  router.read("GET /contracts/:contract/statement", show_statement)
}

// A large contract takes a while, so the work is done after the database has been let go.
fn show_statement(reader: Reader, request: http.Request) -> http.Response {
  (contract, record) = db.snapshot(tx => load(reader, edit tx))
  http.json(200, request.compute(() => json.encode(Statement.of(contract, record))))
}

fn load(reader: Reader, edit tx: Tx) -> (Contract, Record) {
  contract = contracts.load(reader, edit tx)
  local = contract.calendar()
  schedule = dated.schedule_of(amendments.load_all(reader, edit tx), local)
  closed = dated.closed_spans(seasons.load_all(reader, edit tx), local)
  (contract, Record { entries: stoppages.load_entries(reader, edit tx), schedule, closed })
}

data Statement is Json {
  contract: Contract,
  award: AwardView,
  lines: List<LineView>,
  disputed: SetAsideView,
  pending: SetAsideView,
}

fn Statement.of(contract: Contract, record: Record) -> Statement {
  local = contract.calendar()
  settled = settle(record, local.minute_after(contract.due_on))
  Statement {
    contract,
    award: AwardView.of(settled.award, local),
    lines: settled.lines.map(LineView.of),
    disputed: SetAsideView.of(settled.disputed, local),
    pending: SetAsideView.of(settled.pending, local),
  }
}

// `completion_date` is the port's date in the last minute before `deadline`.
data AwardView {
  stopped_minutes: StoppedMinutes,
  waiting_pay: Money,
  extra_minutes: Int,
  deadline: Timestamp,
  completion_date: Date,
}

fn AwardView.of(earned: Award, local: Calendar) -> AwardView {
  AwardView {
    stopped_minutes: earned.minutes,
    waiting_pay: earned.waiting_pay,
    extra_minutes: earned.extra_minutes,
    deadline: instant(earned.deadline),
    completion_date: local.date_of(earned.deadline - 1),
  }
}

data LineView {
  starts_at: Timestamp,
  ends_at: Timestamp,
  minutes: Int,
  cause: Cause,
  overlaps: List<Cause>,
  terms_id: Int,
  broken_down: Bool,
  closed_season: Bool,
  pay_per_hour: Money,
  extra_minutes: Int,
}

fn LineView.of(line: Line) -> LineView {
  LineView {
    starts_at: instant(line.span.from),
    ends_at: instant(line.span.to),
    minutes: line.span.size(),
    cause: line.cause,
    overlaps: line.facts.causes.filter(cause => cause != line.cause),
    terms_id: line.facts.period.id,
    broken_down: line.facts.is_broken_down,
    closed_season: line.facts.is_closed,
    pay_per_hour: line.remedy.pay_per_hour,
    extra_minutes: if line.remedy.earns_time { line.span.size() } else { 0 },
  }
}

data SetAsideView { stoppages: List<EntryView>, if_accepted: AwardView }

fn SetAsideView.of(set_aside: SetAside, local: Calendar) -> SetAsideView {
  SetAsideView {
    stoppages: set_aside.entries.map(EntryView.of),
    if_accepted: AwardView.of(set_aside.if_accepted, local),
  }
}

data EntryView {
  id: Int,
  kind: Kind,
  cause: Cause,
  starts_at: Timestamp,
  ends_at: Timestamp,
  minutes: Int,
}

fn EntryView.of(entry: Entry) -> EntryView {
  EntryView {
    id: entry.id,
    kind: entry.kind,
    cause: entry.kind.cause,
    starts_at: instant(entry.span.from),
    ends_at: instant(entry.span.to),
    minutes: entry.span.size(),
  }
}
