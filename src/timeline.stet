// Cuts a contract's overlapping stoppages into lines, each of which has one cause and one remedy.
import ./log_book { Entry, Status }
import ./minutes { Cover, Minute, Span, covers, end_of_time, overlap }
import ./terms { Cause, Period, Remedy, Schedule, in_force, is_in_force, outranks }

// All that an award depends on. The entries and the closed seasons may be in any order.
pub data Record { entries: List<Entry>, schedule: Schedule, closed: List<Span> }

// What was true throughout a line. `causes` has each one that stopped the dredger.
pub data Facts { causes: List<Cause>, period: Period, is_broken_down: Bool, is_closed: Bool }

pub data Line { span: Span, facts: Facts, cause: Cause, remedy: Remedy }

// ## The rules, a minute at a time

// Only the stoppages whose status is in `counted` stop the dredger.
pub spec fn is_stopped_by(entries: [Entry], counted: [Status], cause: Cause, minute: Int) -> Bool {
  any entry in entries {
    counted.has(entry.status)
      and entry.kind.cause == cause
      and entry.span.from <= minute < entry.span.to
  }
}

pub spec fn is_stopped(entries: [Entry], counted: [Status], minute: Int) -> Bool {
  any entry in entries {
    counted.has(entry.status) and entry.span.from <= minute < entry.span.to
  }
}

// The contractor's own word is enough for this, whatever the engineer has decided.
pub spec fn is_broken_down(entries: [Entry], minute: Int) -> Bool {
  any entry in entries {
    entry.kind == :breakdown
      and entry.status != :withdrawn
      and entry.span.from <= minute < entry.span.to
  }
}

pub spec fn hold_at(facts: Facts, record: Record, counted: [Status], minute: Int) -> Bool {
  facts.causes.has(:port) == is_stopped_by(record.entries, counted, :port, minute)
    and facts.causes.has(:contractor) == is_stopped_by(record.entries, counted, :contractor, minute)
    and facts.causes.has(:weather) == is_stopped_by(record.entries, counted, :weather, minute)
    and is_in_force(record.schedule, facts.period, minute)
    and facts.is_broken_down == is_broken_down(record.entries, minute)
    and facts.is_closed == covers(record.closed, minute)
}

pub spec fn follows_terms(line: Line) -> Bool {
  (facts, terms) = (line.facts, line.facts.period.terms)
  (rate, earns_time) = match line.cause {
    :port => (terms.port_pay_per_hour.units, terms.port_earns_time)
    :weather => (terms.weather_pay_per_hour.units, terms.weather_earns_time)
    :contractor => (0, false)
  }

  facts.causes.has(line.cause)
    and (every other in facts.causes { outranks(terms.precedence, line.cause, other) })
    and line.remedy.pay_per_hour.units
      == (if facts.is_broken_down or facts.is_closed { 0 } else { rate })
    and line.remedy.earns_time == (earns_time and not facts.is_closed)
}

pub spec fn is_assigned(lines: [Line], minute: Int) -> Bool {
  any line in lines { line.span.from <= minute < line.span.to }
}

pub spec fn are_in_order(lines: [Line]) -> Bool {
  every j in 0..lines.size {
    every i in 0..j { lines[i].span.to <= lines[j].span.from }
  }
}

// Whether the lines have each stopped minute in `from..until` once, as the rules above give it.
pub spec fn account_for(
  lines: [Line],
  record: Record,
  counted: [Status],
  from: Int,
  until: Int,
) -> Bool {
  are_in_order(lines)
    and (every line in lines {
      from <= line.span.from and line.span.to <= until and follows_terms(line)
    })
    and (every line in lines {
      every minute in line.span.from..line.span.to { hold_at(line.facts, record, counted, minute) }
    })
    and every minute in from..until {
      if is_stopped(record.entries, counted, minute) { is_assigned(lines, minute) }
    }
}

// ## Working them out

// It leaves out the minutes from `until` on, so a stoppage that runs past then is cut there.
pub fn assign(record: Record, counted: [Status], until: Minute) -> List<Line> {
  // Every stopped minute is in exactly one line, and no other minute is in any.
  claim are_in_order(result)
  claim every minute: Int {
    is_assigned(result, minute) == (minute < until and is_stopped(record.entries, counted, minute))
  }

  // Each of a line's minutes gets the cause and the remedy that the terms then in force give it.
  claim every line in result {
    every minute in line.span.from..line.span.to { hold_at(line.facts, record, counted, minute) }
  }

  claim every line in result { line.span.to <= until and follows_terms(line) }

  // The port never pays for a minute that the contractor says its vessel was broken down.
  claim every line in result {
    every entry in record.entries {
      if entry.kind == :breakdown
          and entry.status != :withdrawn
          and overlap(line.span, entry.span) {
        line.remedy.pay_per_hour == 0
      }
    }
  }

  // Nothing is earned for a minute when nobody was allowed to dig.
  claim every line in result {
    every season in record.closed {
      if overlap(line.span, season) { not line.remedy.earns_time and line.remedy.pay_per_hour == 0 }
    }
  }

  layers = Layers.of(record, counted)
  var lines = List<Line>(), from: Minute = 0
  while from < until {
    // The lines so far account for each minute before `from`, once.
    invariant from <= until and are_in_order(lines)
    invariant every line in lines { line.span.to <= from and follows_terms(line) }

    // No stopped minute has been left out, and no other has been taken in.
    invariant every minute: Int {
      is_assigned(lines, minute) == (minute < from and is_stopped(record.entries, counted, minute))
    }

    invariant every line in lines {
      every minute in line.span.from..line.span.to { hold_at(line.facts, record, counted, minute) }
    }

    (facts, changes_at) = layers.facts_from(record.schedule, from)
    to = min(changes_at, until)
    terms = facts.period.terms
    if terms.prevailing(facts.causes) is some(cause) {
      remedy = terms.remedy(cause, facts.is_broken_down, facts.is_closed)
      lines.push(Line { span: Span { from, to }, facts, cause, remedy })
    }

    from = to
  }

  // If two spans overlap, they share the minute when the later one begins.
  prove every line in lines {
    every entry in record.entries {
      if overlap(line.span, entry.span) {
        hold_at(line.facts, record, counted, max(line.span.from, entry.span.from))
      }
    }
  }

  prove every line in lines {
    every season in record.closed {
      if overlap(line.span, season) {
        hold_at(line.facts, record, counted, max(line.span.from, season.from))
      }
    }
  }

  lines
}

// Returns the parts of the lines that are in `from..until`. The lines have to be in order.
pub fn cut(lines: [Line], from: Minute, until: Minute) -> List<Line> {
  claim every record: Record, end: Int {
    if until <= end and account_for(lines, record, [:accepted], 0, end) {
      account_for(result, record, [:accepted], from, until)
    }
  }

  if until <= from { return [] }
  rest = lines[lines.partition_point(line => line.span.to <= from)..]
  rest[..rest.partition_point(line => line.span.from < until)].map(line => {
    Line { ..line, span: Span { from: max(line.span.from, from), to: min(line.span.to, until) } }
  })
}

// The minutes in which each fact holds.
data Layers { port: Cover, contractor: Cover, weather: Cover, broken_down: Cover, closed: Cover }

fn Layers.of(record: Record, counted: [Status]) -> Layers {
  Layers {
    port: stopped_by(record.entries, counted, :port),
    contractor: stopped_by(record.entries, counted, :contractor),
    weather: stopped_by(record.entries, counted, :weather),
    broken_down: stopped_by(record.entries, [:pending, :accepted, :disputed], :contractor),
    closed: Cover.of(record.closed),
  }
}

fn stopped_by(entries: [Entry], counted: [Status], cause: Cause) -> Cover {
  claim every minute: Int {
    covers(result.runs, minute) == is_stopped_by(entries, counted, cause, minute)
  }

  chosen = entries.filter(entry => counted.has(entry.status) and entry.kind.cause == cause)
  Cover.of(chosen.map(entry => entry.span))
}

// Returns what's true at `from`, and the first later minute when any of it changes.
fn Layers.facts_from(self, schedule: Schedule, from: Minute) -> (Facts, Minute) {
  require from < end_of_time

  port = @port.stretch_from(from)
  contractor = @contractor.stretch_from(from)
  weather = @weather.stretch_from(from)
  broken_down = @broken_down.stretch_from(from)
  closed = @closed.stretch_from(from)
  (period, amended_at) = in_force(schedule, from)

  var causes = List<Cause>()
  if port.is_covered { causes.push(:port) }
  if contractor.is_covered { causes.push(:contractor) }
  if weather.is_covered { causes.push(:weather) }

  stoppages_change = min(min(port.until, contractor.until), min(weather.until, broken_down.until))
  (
    Facts { causes, period, is_broken_down: broken_down.is_covered, is_closed: closed.is_covered },
    min(stoppages_change, min(closed.until, amended_at)),
  )
}
