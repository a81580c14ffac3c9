// What the stoppages are worth, a minute at a time and with no lines. Only claims use this.
import ./award { Award, is_sum_of }
import ./deadline { later_gives_more, open_minutes }
import ./figures { Figures }
import ./log_book { Status, may_become }
import ./minutes { covers }
import ./terms { Cause, Terms }
import ./timeline { Line, Record, account_for, is_broken_down, is_stopped_by }

// `pay` is in sixtieths of a cent.
type Measure = minutes_of(Cause) | pay | extra_time

spec fn terms_at(record: Record, minute: Int) -> Terms {
  record.schedule[record.schedule.find_last_where(period => period.from <= minute) else 0].terms
}

spec fn cause_at(record: Record, counted: [Status], minute: Int) -> Cause? {
  order = terms_at(record, minute).precedence
  if is_stopped_by(record.entries, counted, order[0], minute) { return order[0] }
  if is_stopped_by(record.entries, counted, order[1], minute) { return order[1] }
  if is_stopped_by(record.entries, counted, order[2], minute) { return order[2] }
  none
}

spec fn worth_of_minute(record: Record, counted: [Status], measure: Measure, minute: Int) -> Int {
  cause = cause_at(record, counted, minute) else return 0
  agreed = terms_at(record, minute)
  may_dig = not covers(record.closed, minute)
  may_pay = may_dig and not is_broken_down(record.entries, minute)
  match (measure, cause) {
    (:minutes_of(wanted), _) if wanted == cause => 1
    (:pay, :port) if may_pay => agreed.port_pay_per_hour.units
    (:pay, :weather) if may_pay => agreed.weather_pay_per_hour.units
    (:extra_time, :port) if may_dig and agreed.port_earns_time => 1
    (:extra_time, :weather) if may_dig and agreed.weather_earns_time => 1
    else => 0
  }
}

// Adds up each minute in `from..until`.
spec fn worth(record: Record, counted: [Status], measure: Measure, from: Int, until: Int) -> Int {
  decreases until - from

  if until <= from { return 0 }
  worth(record, counted, measure, from, until - 1)
    + worth_of_minute(record, counted, measure, until - 1)
}

// Whether these are the figures for the minutes in `from..until`, with their pay rounded once.
pub spec fn is_worth(
  figures: Figures,
  record: Record,
  counted: [Status],
  from: Int,
  until: Int,
) -> Bool {
  minutes = figures.stopped_minutes
  minutes.port == worth(record, counted, :minutes_of(:port), from, until)
    and minutes.contractor == worth(record, counted, :minutes_of(:contractor), from, until)
    and minutes.weather == worth(record, counted, :minutes_of(:weather), from, until)
    and minutes.total == minutes.port + minutes.contractor + minutes.weather
    and -30 < figures.waiting_pay.units * 60 - worth(record, counted, :pay, from, until) <= 30
    and figures.extra_minutes == worth(record, counted, :extra_time, from, until)
}

pub spec fn is_owed(award: Award, record: Record, counted: [Status], due: Int, until: Int) -> Bool {
  ends = award.deadline
  is_worth(award.figures, record, counted, 0, until)
    and open_minutes(record.closed, due, ends) == award.figures.extra_minutes
    and (ends == due or ends > due and not covers(record.closed, ends - 1))
}

// ## Lines add up to the same

pub proof fn sum_is_worth(
  figures: Figures,
  lines: [Line],
  record: Record,
  counted: [Status],
  from: Int,
  until: Int,
) {
  require 0 <= from <= until, account_for(lines, record, counted, from, until)
  require is_sum_of(figures, lines)
  claim is_worth(figures, record, counted, from, until)

  lines_agree(lines, record, counted, :minutes_of(:port), from, until)
  lines_agree(lines, record, counted, :minutes_of(:contractor), from, until)
  lines_agree(lines, record, counted, :minutes_of(:weather), from, until)
  lines_agree(lines, record, counted, :pay, from, until)
  lines_agree(lines, record, counted, :extra_time, from, until)
}

spec fn per_minute(line: Line, measure: Measure) -> Int {
  match measure {
    :minutes_of(cause) => if line.cause == cause { 1 } else { 0 }
    :pay => line.remedy.pay_per_hour.units
    :extra_time => if line.remedy.earns_time { 1 } else { 0 }
  }
}

spec fn worth_of_lines(lines: [Line], measure: Measure) -> Int {
  lines.sum(line => (line.span.to - line.span.from) * per_minute(line, measure))
}

proof fn lines_agree(
  lines: [Line],
  record: Record,
  counted: [Status],
  measure: Measure,
  since: Int,
  until: Int,
) {
  require 0 <= since <= until, account_for(lines, record, counted, since, until)
  decreases lines.size
  claim worth_of_lines(lines, measure) == worth(record, counted, measure, since, until)

  if lines.last() is some(last) {
    (from, to) = (last.span.from, last.span.to)
    lines_agree(lines[..lines.size - 1], record, counted, measure, since, from)
    steady(record, counted, measure, since, from, to, per_minute(last, measure))
    steady(record, counted, measure, since, to, until, 0)
  }
}

proof fn steady(
  record: Record,
  counted: [Status],
  measure: Measure,
  since: Int,
  from: Int,
  to: Int,
  each: Int,
) {
  require since <= from <= to
  require every minute in from..to { worth_of_minute(record, counted, measure, minute) == each }
  decreases to - from
  claim worth(record, counted, measure, since, to)
    == worth(record, counted, measure, since, from) + (to - from) * each

  if from < to { steady(record, counted, measure, since, from, to - 1, each) }
}

// ## Counting a status is the same as accepting it

// `after` is `before`, once the engineer has accepted every stoppage that had this status and began
// before `until`.
pub spec fn accepts_all(before: Record, status: Status, after: Record, until: Int) -> Bool {
  after.schedule == before.schedule
    and after.closed == before.closed
    and after.entries.size == before.entries.size
    and every at in 0..before.entries.size {
      after.entries[at].kind == before.entries[at].kind
        and after.entries[at].span == before.entries[at].span
        and after.entries[at].status
          == (if before.entries[at].status == status and before.entries[at].span.from < until {
            :accepted
          } else {
            before.entries[at].status
          })
    }
}

pub proof fn same_award(
  shown: Award,
  given: Award,
  before: Record,
  status: Status,
  after: Record,
  due: Int,
  until: Int,
) {
  require status != :withdrawn, accepts_all(before, status, after, until)
  require is_owed(shown, before, [:accepted, status], due, until),
    is_owed(given, after, [:accepted], due, until)
  claim shown == given

  accepting_agrees(before, status, after, :minutes_of(:port), until, until)
  accepting_agrees(before, status, after, :minutes_of(:contractor), until, until)
  accepting_agrees(before, status, after, :minutes_of(:weather), until, until)
  accepting_agrees(before, status, after, :pay, until, until)
  accepting_agrees(before, status, after, :extra_time, until, until)
  later_gives_more(
    before.closed,
    due,
    min(shown.deadline, given.deadline),
    max(shown.deadline, given.deadline),
  )
}

proof fn accepting_agrees(
  before: Record,
  status: Status,
  after: Record,
  measure: Measure,
  until: Int,
  to: Int,
) {
  require status != :withdrawn, accepts_all(before, status, after, until), to <= until
  decreases to
  claim worth(before, [:accepted, status], measure, 0, to)
    == worth(after, [:accepted], measure, 0, to)

  if to > 0 {
    accepting_agrees(before, status, after, measure, until, to - 1)
    prove is_broken_down(before.entries, to - 1) == is_broken_down(after.entries, to - 1)
  }
}

// ## Captains can't add to what was accepted

// `after` is `before`, once captains have logged any stoppages and withdrawn any that they may.
pub spec fn differs_by_captains(before: Record, after: Record) -> Bool {
  after.schedule == before.schedule
    and after.closed == before.closed
    and (every entry in before.entries {
      after.entries.has(entry)
        or entry.kind != :breakdown and may_become(entry.kind, entry.status, :withdrawn)
    })
    and every entry in after.entries {
      before.entries.has(entry) or entry.status is :pending | :withdrawn
    }
}

pub proof fn earns_no_more(
  shown: Figures,
  given: Figures,
  before: Record,
  after: Record,
  until: Int,
) {
  require differs_by_captains(before, after)
  require is_worth(shown, before, [:accepted], 0, until),
    is_worth(given, after, [:accepted], 0, until)
  claim given.waiting_pay <= shown.waiting_pay and given.extra_minutes == shown.extra_minutes

  worth_no_more(before, after, until)
}

proof fn worth_no_more(before: Record, after: Record, to: Int) {
  require differs_by_captains(before, after)
  decreases to
  claim worth(after, [:accepted], :pay, 0, to) <= worth(before, [:accepted], :pay, 0, to)
  claim worth(after, [:accepted], :extra_time, 0, to)
    == worth(before, [:accepted], :extra_time, 0, to)

  if to > 0 {
    worth_no_more(before, after, to - 1)
    prove every cause: Cause {
      is_stopped_by(before.entries, [:accepted], cause, to - 1)
        == is_stopped_by(after.entries, [:accepted], cause, to - 1)
    }

    prove if is_broken_down(before.entries, to - 1) { is_broken_down(after.entries, to - 1) }
  }
}
