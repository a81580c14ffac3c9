// Time as a contract counts it: whole minutes, spans of them, and sets of them.

// This is in the year 3006, which is after any date that a contract can name.
pub const end_of_time = 545_000_000

// A minute is known by how many came before it, since the start of 1970.
pub type Minute = Int where 0 <= it <= end_of_time

// It includes the minute `from`, and not the minute `to`.
pub data Span { from: Minute, to: Minute } where from < to

pub fn Span.size(self) -> Int { @to - @from }

pub spec fn covers(spans: [Span], minute: Int) -> Bool {
  any span in spans { span.from <= minute < span.to }
}

pub spec fn overlap(a: Span, b: Span) -> Bool { a.from < b.to and b.from < a.to }

// Each span ends before the next begins, with a gap between them.
spec fn are_apart(spans: [Span]) -> Bool {
  every j in 0..spans.size {
    every i in 0..j { spans[i].to < spans[j].from }
  }
}

// A set of minutes, in which each counts once however many spans it came from.
pub type Cover { pub readonly runs: List<Span> }
  claim are_apart(@runs)

pub fn Cover.of(spans: [Span]) -> Cover {
  claim every minute: Int { covers(result.runs, minute) == covers(spans, minute) }

  sorted = spans.sorted_by(span => span.from)
  var runs = List<Span>()
  for at, span in sorted {
    // The runs so far are apart, so a span that starts no earlier can only join the last one.
    invariant are_apart(runs)
    invariant every run in runs {
      every later in sorted[at..] { run.from <= later.from }
    }

    invariant every minute: Int { covers(runs, minute) == covers(sorted[..at], minute) }

    if runs.last() is some(last) and span.from <= last.to {
      runs[runs.size - 1] = Span { from: last.from, to: max(last.to, span.to) }
    } else {
      runs.push(span)
    }
  }

  Cover { runs }
}

// Whether a minute is in a Cover, and the first later minute for which the answer may differ.
pub data Stretch { is_covered: Bool, until: Minute }

pub fn Cover.stretch_from(self, from: Minute) -> Stretch {
  require from < end_of_time
  claim from < result.until
  claim every minute in from..result.until { covers(@runs, minute) == result.is_covered }

  next = @runs.get(@runs.partition_point(run => run.to <= from))
    else return Stretch { is_covered: false, until: end_of_time }
  if from < next.from { return Stretch { is_covered: false, until: next.from } }
  Stretch { is_covered: true, until: next.to }
}
