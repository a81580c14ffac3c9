// Adds up what a contract's stoppages have earned, and sets aside those that aren't accepted.
import ./deadline { extend, open_minutes }
import ./log_book { Entry, Status }
import ./minutes { Minute, covers }
import ./terms { Cause, Money }
import ./timeline { Line, Record, assign, is_assigned }

pub data StoppedMinutes { port: Int, contractor: Int, weather: Int, total: Int }

// `deadline` is the first minute that's too late.
pub data Award { minutes: StoppedMinutes, waiting_pay: Money, extra_minutes: Int, deadline: Int }

// Stoppages that earn nothing yet, and what the whole award would be if they were all accepted.
pub data SetAside { entries: List<Entry>, if_accepted: Award }

pub data Settlement { lines: List<Line>, award: Award, disputed: SetAside, pending: SetAside }

pub fn settle(record: Record, due: Minute) -> Settlement {
  claim result.lines == assign(record, [:accepted])
  claim adds_up(result.award, result.lines, record, due)

  // Only a minute that the engineer accepted can earn anything.
  claim every minute: Int {
    if is_assigned(result.lines, minute) {
      any entry in record.entries {
        entry.status == :accepted and entry.span.from <= minute < entry.span.to
      }
    }
  }

  claim result.disputed.entries == record.entries.filter(entry => entry.status == :disputed)
  claim result.pending.entries == record.entries.filter(entry => entry.status == :pending)

  lines = assign(record, [:accepted])
  Settlement {
    award: add_up(lines, record, due),
    lines,
    disputed: set_aside(record, due, :disputed),
    pending: set_aside(record, due, :pending),
  }
}

fn set_aside(record: Record, due: Minute, status: Status) -> SetAside {
  SetAside {
    entries: record.entries.filter(entry => entry.status == status),
    if_accepted: add_up(assign(record, [:accepted, status]), record, due),
  }
}

spec fn length(line: Line) -> Int { line.span.to - line.span.from }

spec fn assigned_to(lines: [Line], cause: Cause) -> Int {
  lines.sum(line => if line.cause == cause { length(line) } else { 0 })
}

spec fn adds_up(award: Award, lines: [Line], record: Record, due: Int) -> Bool {
  (minutes, ends) = (award.minutes, award.deadline)
  sixtieths_of_a_cent = lines.sum(line => length(line) * line.remedy.pay_per_hour.units)
  earned_minutes = lines.sum(line => if line.remedy.earns_time { length(line) } else { 0 })

  minutes.port == assigned_to(lines, :port)
    and minutes.contractor == assigned_to(lines, :contractor)
    and minutes.weather == assigned_to(lines, :weather)
    and minutes.total == minutes.port + minutes.contractor + minutes.weather
    and -30 < award.waiting_pay.units * 60 - sixtieths_of_a_cent <= 30
    and award.extra_minutes == earned_minutes
    and open_minutes(record.closed, due, ends) == earned_minutes
    and (ends == due or ends > due and not covers(record.closed, ends - 1))
}

fn add_up(lines: [Line], record: Record, due: Minute) -> Award {
  claim adds_up(result, lines, record, due)

  port = minutes_of(lines, :port)
  contractor = minutes_of(lines, :contractor)
  weather = minutes_of(lines, :weather)
  extra_minutes = lines.sum(line => if line.remedy.earns_time { line.span.size() } else { 0 })

  // Pay is rounded once, so that logging a wait in many pieces earns no more than logging it whole.
  sixty_times_pay = lines.sum(line => line.span.size() * line.remedy.pay_per_hour.units)
  Award {
    minutes: StoppedMinutes { port, contractor, weather, total: port + contractor + weather },
    waiting_pay: Money.units(sixty_times_pay).div(60, :half_up),
    extra_minutes,
    deadline: extend(due, extra_minutes, record.closed),
  }
}

fn minutes_of(lines: [Line], cause: Cause) -> Int {
  lines.sum(line => if line.cause == cause { line.span.size() } else { 0 })
}
