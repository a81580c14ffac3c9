// What the stoppages are worth, a minute at a time and with no lines. Only claims use this.
import ./award { Award, adds_up }
import ./deadline { later_gives_more, open_minutes }
import ./log_book { Status }
import ./minutes { covers, end_of_time }
import ./terms { Cause, Terms }
import ./timeline {
  Line, Record, are_in_order, assign, follows_terms, hold_at, is_assigned, is_broken_down,
  is_stopped, is_stopped_by,
}

// `pay` is in sixtieths of a cent.
type Measure = minutes_of(Cause) | pay | extra_time

spec fn terms_at(record: Record, minute: Int) -> Terms {
  record.schedule[record.schedule.find_last_where(period => period.from <= minute) else 0].terms
}

spec fn cause_at(record: Record, counted: [Status], minute: Int) -> Cause? {
  order = terms_at(record, minute).precedence
  if is_stopped_by(record.entries, counted, order[0], minute) { return order[0] }
  if is_stopped_by(record.entries, counted, order[1], minute) { return order[1] }
  if is_stopped_by(record.entries, counted, order[2], minute) { return order[2] }
  none
}

spec fn worth_of_minute(record: Record, counted: [Status], measure: Measure, minute: Int) -> Int {
  cause = cause_at(record, counted, minute) else return 0
  agreed = terms_at(record, minute)
  may_dig = not covers(record.closed, minute)
  may_pay = may_dig and not is_broken_down(record.entries, minute)
  match (measure, cause) {
    (:minutes_of(wanted), _) if wanted == cause => 1
    (:pay, :port) if may_pay => agreed.port_pay_per_hour.units
    (:pay, :weather) if may_pay => agreed.weather_pay_per_hour.units
    (:extra_time, :port) if may_dig and agreed.port_earns_time => 1
    (:extra_time, :weather) if may_dig and agreed.weather_earns_time => 1
    else => 0
  }
}

// Adds up each minute before `until`.
spec fn worth(record: Record, counted: [Status], measure: Measure, until: Int) -> Int {
  decreases until

  if until <= 0 { return 0 }
  worth(record, counted, measure, until - 1) + worth_of_minute(record, counted, measure, until - 1)
}

pub spec fn is_owed(award: Award, record: Record, counted: [Status], due: Int) -> Bool {
  (minutes, ends) = (award.figures.stopped_minutes, award.deadline)
  minutes.port == worth(record, counted, :minutes_of(:port), end_of_time)
    and minutes.contractor == worth(record, counted, :minutes_of(:contractor), end_of_time)
    and minutes.weather == worth(record, counted, :minutes_of(:weather), end_of_time)
    and minutes.total == minutes.port + minutes.contractor + minutes.weather
    and -30 < award.figures.waiting_pay.units * 60 - worth(record, counted, :pay, end_of_time) <= 30
    and award.figures.extra_minutes == worth(record, counted, :extra_time, end_of_time)
    and open_minutes(record.closed, due, ends) == award.figures.extra_minutes
    and (ends == due or ends > due and not covers(record.closed, ends - 1))
}

// ## Lines add up to the same

pub proof fn sum_is_owed(award: Award, lines: [Line], record: Record, counted: [Status], due: Int) {
  require lines == assign(record, counted), adds_up(award, lines, record, due)
  claim is_owed(award, record, counted, due)

  lines_agree(lines, record, counted, :minutes_of(:port), end_of_time)
  lines_agree(lines, record, counted, :minutes_of(:contractor), end_of_time)
  lines_agree(lines, record, counted, :minutes_of(:weather), end_of_time)
  lines_agree(lines, record, counted, :pay, end_of_time)
  lines_agree(lines, record, counted, :extra_time, end_of_time)
}

spec fn per_minute(line: Line, measure: Measure) -> Int {
  match measure {
    :minutes_of(cause) => if line.cause == cause { 1 } else { 0 }
    :pay => line.remedy.pay_per_hour.units
    :extra_time => if line.remedy.earns_time { 1 } else { 0 }
  }
}

spec fn worth_of_lines(lines: [Line], measure: Measure) -> Int {
  lines.sum(line => (line.span.to - line.span.from) * per_minute(line, measure))
}

// `lines` are what `assign` claims, for the minutes before `until`.
proof fn lines_agree(
  lines: [Line],
  record: Record,
  counted: [Status],
  measure: Measure,
  until: Int,
) {
  require until >= 0, are_in_order(lines)
  require every line in lines { line.span.to <= until and follows_terms(line) }
  require every line in lines {
    every minute in line.span.from..line.span.to { hold_at(line.facts, record, counted, minute) }
  }

  require every minute in 0..until {
    if is_stopped(record.entries, counted, minute) { is_assigned(lines, minute) }
  }

  decreases lines.size
  claim worth_of_lines(lines, measure) == worth(record, counted, measure, until)

  if lines.last() is some(last) {
    (from, to) = (last.span.from, last.span.to)
    lines_agree(lines[..lines.size - 1], record, counted, measure, from)
    steady(record, counted, measure, from, to, per_minute(last, measure))
    steady(record, counted, measure, to, until, 0)
  }
}

proof fn steady(
  record: Record,
  counted: [Status],
  measure: Measure,
  from: Int,
  to: Int,
  each: Int,
) {
  require 0 <= from <= to
  require every minute in from..to { worth_of_minute(record, counted, measure, minute) == each }
  decreases to - from
  claim worth(record, counted, measure, to)
    == worth(record, counted, measure, from) + (to - from) * each

  if from < to { steady(record, counted, measure, from, to - 1, each) }
}

// ## Counting a status is the same as accepting it

// `after` is `before`, once the engineer has accepted every stoppage that had this status.
pub spec fn accepts_all(before: Record, status: Status, after: Record) -> Bool {
  after.schedule == before.schedule
    and after.closed == before.closed
    and after.entries.size == before.entries.size
    and every at in 0..before.entries.size {
      after.entries[at].kind == before.entries[at].kind
        and after.entries[at].span == before.entries[at].span
        and after.entries[at].status
          == (if before.entries[at].status == status {
            :accepted
          } else {
            before.entries[at].status
          })
    }
}

pub proof fn same_award(
  shown: Award,
  given: Award,
  before: Record,
  status: Status,
  after: Record,
  due: Int,
) {
  require status != :withdrawn, accepts_all(before, status, after)
  require is_owed(shown, before, [:accepted, status], due), is_owed(given, after, [:accepted], due)
  claim shown == given

  accepting_agrees(before, status, after, :minutes_of(:port), end_of_time)
  accepting_agrees(before, status, after, :minutes_of(:contractor), end_of_time)
  accepting_agrees(before, status, after, :minutes_of(:weather), end_of_time)
  accepting_agrees(before, status, after, :pay, end_of_time)
  accepting_agrees(before, status, after, :extra_time, end_of_time)
  later_gives_more(
    before.closed,
    due,
    min(shown.deadline, given.deadline),
    max(shown.deadline, given.deadline),
  )
}

proof fn accepting_agrees(
  before: Record,
  status: Status,
  after: Record,
  measure: Measure,
  until: Int,
) {
  require status != :withdrawn, accepts_all(before, status, after)
  decreases until
  claim worth(before, [:accepted, status], measure, until)
    == worth(after, [:accepted], measure, until)

  if until > 0 {
    accepting_agrees(before, status, after, measure, until - 1)
    prove is_broken_down(before.entries, until - 1) == is_broken_down(after.entries, until - 1)
  }
}
