// Moves a deadline later by extra time, which only passes while digging is allowed.
import ./minutes { Cover, Minute, Span, covers, end_of_time }

// Extra time can carry it past the last date that a contract can name.
pub type Deadline = Int where 0 <= it <= 2 * end_of_time

// The number of minutes in `from..to` when digging is allowed.
pub spec fn open_minutes(closed: [Span], from: Int, to: Int) -> Int {
  decreases to - from

  if to <= from { return 0 }
  open_minutes(closed, from, to - 1) + if covers(closed, to - 1) { 0 } else { 1 }
}

// Returns the new deadline. Like `due`, it's the first minute that's too late.
pub fn extend(due: Minute, extra: Minute, closed: [Span]) -> Deadline {
  // The contractor gets exactly the extra time to dig in.
  claim result >= due and open_minutes(closed, due, result) == extra

  // The port waits no longer than that takes.
  claim if extra == 0 { result == due } else { not covers(closed, result - 1) }

  runs = Cover.of(closed).runs
  var at: Minute = due, left = Int(extra)
  if extra == 0 { return due }
  for index, run in runs {
    invariant due <= at and 0 < left <= extra
    invariant open_minutes(closed, due, at) == extra - left
    invariant every passed in runs[..index] { passed.to <= at }

    if run.to <= at { continue }
    open = max(run.from - at, 0)
    if left <= open {
      proof all_open(closed, due, at, at + left)
      return at + left
    }

    proof all_open(closed, due, at, at + open)
    left -= open
    at = run.to
  }

  proof all_open(closed, due, at, at + left)
  at + left
}

proof fn all_open(closed: [Span], due: Int, from: Int, to: Int) {
  require due <= from <= to, every minute in from..to { not covers(closed, minute) }
  decreases to - from
  claim open_minutes(closed, due, to) == open_minutes(closed, due, from) + to - from

  if from < to { all_open(closed, due, from, to - 1) }
}

// Two different deadlines can't both leave the same digging time and end on an open minute.
pub proof fn later_gives_more(closed: [Span], due: Int, early: Int, late: Int) {
  require due <= early <= late
  decreases late - early
  claim open_minutes(closed, due, early) <= open_minutes(closed, due, late)
  claim if early < late and not covers(closed, late - 1) {
    open_minutes(closed, due, early) < open_minutes(closed, due, late)
  }

  if early < late { later_gives_more(closed, due, early, late - 1) }
}
