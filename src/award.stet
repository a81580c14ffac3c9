// Adds up what a contract's stoppages have earned, and sets aside those that aren't accepted.
import ./deadline { Deadline, extend, open_minutes }
import ./figures { Figures, StoppedMinutes }
import ./log_book { Entry, Status }
import ./minutes { Minute, covers }
import ./owed { accepts_all, is_owed, same_award, sum_is_worth }
import ./terms { Cause, Money }
import ./timeline { Line, Record, assign, is_assigned }

// `deadline` is the first minute that's too late.
pub data Award { figures: Figures, deadline: Deadline }

// Stoppages that earn nothing yet, and what the whole award would be if they were all accepted.
pub data SetAside { entries: List<Entry>, if_accepted: Award }

pub data Settlement { lines: List<Line>, award: Award, disputed: SetAside, pending: SetAside }

// Only the stopped minutes before `until` count. The deadline skips later closed seasons too.
pub fn settle(record: Record, due: Minute, until: Minute) -> Settlement {
  claim result.lines == assign(record, [:accepted], until)
  claim adds_up(result.award, result.lines, record, due)

  // Only a minute that the engineer accepted can earn anything.
  claim every minute: Int {
    if is_assigned(result.lines, minute) {
      any entry in record.entries {
        entry.status == :accepted and entry.span.from <= minute < entry.span.to
      }
    }
  }

  claim result.disputed.entries
    == record.entries.filter(entry => entry.status == :disputed and entry.span.from < until)
  claim result.pending.entries
    == record.entries.filter(entry => entry.status == :pending and entry.span.from < until)

  // Each award is what its minutes are worth, one by one.
  claim is_owed(result.award, record, [:accepted], due, until)
  claim is_owed(result.disputed.if_accepted, record, [:accepted, :disputed], due, until)
  claim is_owed(result.pending.if_accepted, record, [:accepted, :pending], due, until)

  lines = assign(record, [:accepted], until)
  award = add_up(lines, record, due)
  proof sum_is_worth(award.figures, lines, record, [:accepted], 0, until)
  Settlement {
    award,
    lines,
    disputed: set_aside(record, due, until, :disputed),
    pending: set_aside(record, due, until, :pending),
  }
}

fn set_aside(record: Record, due: Minute, until: Minute, status: Status) -> SetAside {
  claim result.entries
    == record.entries.filter(entry => entry.status == status and entry.span.from < until)
  claim is_owed(result.if_accepted, record, [:accepted, status], due, until)

  lines = assign(record, [:accepted, status], until)
  if_accepted = add_up(lines, record, due)
  proof sum_is_worth(if_accepted.figures, lines, record, [:accepted, status], 0, until)
  SetAside {
    entries: record.entries.filter(entry => entry.status == status and entry.span.from < until),
    if_accepted,
  }
}

// Neither side is surprised: accepting those stoppages gives the very award that they were shown.
pub proof fn if_accepted_comes_true(
  before: Record,
  status: Status,
  after: Record,
  due: Minute,
  until: Minute,
) {
  require status is :disputed | :pending, accepts_all(before, status, after, until)
  claim if settle(before, due, until) returns shown and settle(after, due, until) returns given {
    given.award == shown_for(shown, status)
  }

  if settle(before, due, until) returns shown and settle(after, due, until) returns given {
    same_award(shown_for(shown, status), given.award, before, status, after, due, until)
  }
}

spec fn shown_for(settled: Settlement, status: Status) -> Award {
  if status is :disputed { settled.disputed.if_accepted } else { settled.pending.if_accepted }
}

pub spec fn length(line: Line) -> Int { line.span.to - line.span.from }

pub spec fn assigned_to(lines: [Line], cause: Cause) -> Int {
  lines.sum(line => if line.cause == cause { length(line) } else { 0 })
}

pub spec fn is_sum_of(figures: Figures, lines: [Line]) -> Bool {
  minutes = figures.stopped_minutes
  sixtieths_of_a_cent = lines.sum(line => length(line) * line.remedy.pay_per_hour.units)
  earned_minutes = lines.sum(line => if line.remedy.earns_time { length(line) } else { 0 })

  minutes.port == assigned_to(lines, :port)
    and minutes.contractor == assigned_to(lines, :contractor)
    and minutes.weather == assigned_to(lines, :weather)
    and minutes.total == minutes.port + minutes.contractor + minutes.weather
    and -30 < figures.waiting_pay.units * 60 - sixtieths_of_a_cent <= 30
    and figures.extra_minutes == earned_minutes
}

pub spec fn adds_up(award: Award, lines: [Line], record: Record, due: Int) -> Bool {
  ends = award.deadline
  is_sum_of(award.figures, lines)
    and open_minutes(record.closed, due, ends) == award.figures.extra_minutes
    and (ends == due or ends > due and not covers(record.closed, ends - 1))
}

fn add_up(lines: [Line], record: Record, due: Minute) -> Award {
  claim adds_up(result, lines, record, due)

  figures = figures_of(lines)
  Award { figures, deadline: extend(due, figures.extra_minutes, record.closed) }
}

pub fn figures_of(lines: [Line]) -> Figures {
  claim is_sum_of(result, lines)

  port = minutes_of(lines, :port)
  contractor = minutes_of(lines, :contractor)
  weather = minutes_of(lines, :weather)
  extra_minutes = lines.sum(line => if line.remedy.earns_time { line.span.size() } else { 0 })

  // Pay is rounded once, so that logging a wait in many pieces earns no more than logging it whole.
  sixty_times_pay = lines.sum(line => line.span.size() * line.remedy.pay_per_hour.units)
  Figures {
    stopped_minutes: StoppedMinutes {
      port,
      contractor,
      weather,
      total: port + contractor + weather,
    },
    waiting_pay: Money.units(sixty_times_pay).div(60, :half_up),
    extra_minutes,
  }
}

fn minutes_of(lines: [Line], cause: Cause) -> Int {
  lines.sum(line => if line.cause == cause { line.span.size() } else { 0 })
}
