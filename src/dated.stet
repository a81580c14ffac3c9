// Turns the terms and the closed seasons, which are agreed in the port's days, into minutes.
import ./amendments { Version }
import ./calendar { Calendar }
import ./minutes { Span, covers }
import ./seasons { Season }
import ./terms { Period, Schedule, is_in_force }

// Whether `version` takes the place of `other` once both have begun, or is that same version.
spec fn supersedes(version: Version, other: Version) -> Bool {
  other.effective_on < version.effective_on
    or other.effective_on == version.effective_on and other.id <= version.id
}

// The versions may be in any order. The database keeps at least one for each contract.
pub fn schedule_of(versions: [Version], local: Calendar) -> Schedule {
  require not versions.is_empty()

  // Once any version has begun, the one in force has too, and supersedes all the others that have.
  claim every period: Period, minute: Int {
    if is_in_force(result, period, minute) {
      any version in versions {
        period.id == version.id and period.terms == version.terms and every other in versions {
          if local.first_minute(other.effective_on) <= minute {
            local.first_minute(version.effective_on) <= minute and supersedes(version, other)
          }
        }
      }
    }
  }

  sorted = versions.sorted_by(version => (version.effective_on, version.id))
  periods = sorted.map(version => {
    Period { id: version.id, from: local.first_minute(version.effective_on), terms: version.terms }
  })

  // A later day never begins earlier, so `Schedule` has no order left to check as the server runs.
  prove every j in 0..periods.size {
    every i in 0..j { periods[i].from <= periods[j].from }
  }

  periods
}

pub fn closed_spans(all: [Season], local: Calendar) -> List<Span> {
  // Digging is barred from a season's first day to the end of its last, unless it's canceled.
  claim every minute: Int {
    covers(result, minute) == any season in all {
      season.canceled_at is none
        and local.first_minute(season.first_day) <= minute < local.minute_after(season.last_day)
    }
  }

  all
    .filter(season => season.canceled_at is none)
    .filter_map(season => local.span_of(season.first_day, season.last_day))
}
