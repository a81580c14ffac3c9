// What some stopped minutes are worth, or a change in that, which may be negative.
import json { Json }
import ./terms { Money }

pub data StoppedMinutes { port: Int, contractor: Int, weather: Int, total: Int }

pub data Figures { stopped_minutes: StoppedMinutes, waiting_pay: Money, extra_minutes: Int }
pub Figures is Json

pub fn Figures.minus(self, other: Figures) -> Figures {
  claim is_difference(result, self, other)

  (ours, theirs) = (@stopped_minutes, other.stopped_minutes)
  Figures {
    stopped_minutes: StoppedMinutes {
      port: ours.port - theirs.port,
      contractor: ours.contractor - theirs.contractor,
      weather: ours.weather - theirs.weather,
      total: ours.total - theirs.total,
    },
    waiting_pay: @waiting_pay - other.waiting_pay,
    extra_minutes: @extra_minutes - other.extra_minutes,
  }
}

pub fn Figures.total(parts: [Figures]) -> Figures {
  claim is_total(result, parts)

  Figures {
    stopped_minutes: StoppedMinutes {
      port: parts.sum(part => part.stopped_minutes.port),
      contractor: parts.sum(part => part.stopped_minutes.contractor),
      weather: parts.sum(part => part.stopped_minutes.weather),
      total: parts.sum(part => part.stopped_minutes.total),
    },
    waiting_pay: Money.units(parts.sum(part => part.waiting_pay.units)),
    extra_minutes: parts.sum(part => part.extra_minutes),
  }
}

// ## For the claims

pub spec fn is_total(whole: Figures, parts: [Figures]) -> Bool {
  whole.stopped_minutes.port == parts.sum(part => part.stopped_minutes.port)
    and whole.stopped_minutes.contractor == parts.sum(part => part.stopped_minutes.contractor)
    and whole.stopped_minutes.weather == parts.sum(part => part.stopped_minutes.weather)
    and whole.stopped_minutes.total == parts.sum(part => part.stopped_minutes.total)
    and whole.waiting_pay.units == parts.sum(part => part.waiting_pay.units)
    and whole.extra_minutes == parts.sum(part => part.extra_minutes)
}

pub spec fn is_difference(change: Figures, after: Figures, before: Figures) -> Bool {
  is_total(after, [before, change])
}
