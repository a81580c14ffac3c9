// How an award, and the stoppages that are set aside, look in a statement and in a certificate.
import format { Flat }
import time { Date, Timestamp }
import ./award { Award, SetAside }
import ./calendar { Calendar, instant }
import ./figures { Figures }
import ./log_book { Entry, Kind }
import ./terms { Cause }

// `completion_date` is the port's day that has the last minute before `deadline`.
pub data AwardView { figures: Flat<Figures>, deadline: Timestamp, completion_date: Date }

pub fn AwardView.of(earned: Award, local: Calendar) -> AwardView {
  claim shows_award(result, earned)

  AwardView {
    figures: Flat(earned.figures),
    deadline: instant(earned.deadline),
    completion_date: local.date_of(earned.deadline - 1),
  }
}

pub data SetAsideView { stoppages: List<EntryView>, if_accepted: AwardView }

pub fn SetAsideView.of(set_aside: SetAside, local: Calendar) -> SetAsideView {
  SetAsideView {
    stoppages: set_aside.entries.map(EntryView.of),
    if_accepted: AwardView.of(set_aside.if_accepted, local),
  }
}

pub data EntryView {
  id: Int,
  kind: Kind,
  cause: Cause,
  starts_at: Timestamp,
  ends_at: Timestamp,
  minutes: Int,
}

fn EntryView.of(entry: Entry) -> EntryView {
  EntryView {
    id: entry.id,
    kind: entry.kind,
    cause: entry.kind.cause,
    starts_at: instant(entry.span.from),
    ends_at: instant(entry.span.to),
    minutes: entry.span.size(),
  }
}

// ## For the claims

pub spec fn is_minute(at: Timestamp, minute: Int) -> Bool { at.to_parts() == (minute * 60, 0) }

pub spec fn shows_award(view: AwardView, earned: Award) -> Bool {
  view.figures.value == earned.figures and is_minute(view.deadline, earned.deadline)
}

pub spec fn shows_entries(views: [EntryView], entries: [Entry]) -> Bool {
  views.size == entries.size and every at in 0..views.size { views[at].id == entries[at].id }
}
