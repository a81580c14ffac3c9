// Works out the figures of a contract's next certificate, from the record as it now stands.
import ./award { Settlement, figures_of, settle }
import ./figures { Figures, is_difference, is_total }
import ./minutes { Minute }
import ./owed { differs_by_captains, earns_no_more, is_worth, sum_is_worth }
import ./terms { Money }
import ./timeline { Line, Record, account_for, cut }

// A certificate that has been issued. Its days end at `until`, and `billed` is its period as issued
// plus every correction to it so far.
pub data Earlier { until: Minute, net: Figures, billed: Figures }

pub data Correction { number: Int, change: Figures }

// `billed` has each certificate's `billed` once the new one, which is last, has been issued. That's
// just what its days are worth now.
pub data Valuation {
  to_date: Settlement,
  billed: List<Figures>,
  period: Figures,
  corrections: List<Correction>,
  rounding: Money,
  net: Figures,
}

// `earlier` has all of the contract's certificates in order, and the new one's days end at `until`.
pub fn value(record: Record, due: Minute, earlier: [Earlier], until: Minute) -> Valuation {
  require every certificate in earlier { certificate.until <= until }
  claim result.to_date == settle(record, due, until)

  // Nothing is paid twice or lost, whatever the earlier certificates covered or awarded.
  claim is_worth(result.to_date.award.figures, record, [:accepted], 0, until)
  claim is_total(result.to_date.award.figures, earlier.map(it => it.net) + [result.net])

  // Each certificate's own days are valued by themselves, from where the one before it ends.
  claim are_worth(result.billed, record, earlier.map(it => it.until) + [until])
  claim result.billed.last() == result.period
  claim are_corrections(result.corrections, earlier, result.billed)

  to_date = settle(record, due, until)
  worth = divide(to_date.lines, earlier.map(it => it.until) + [until])
  period = worth[earlier.size]
  corrections = corrections_to(earlier, worth)

  // The earlier nets add up to the last certificate's `to_date`, since its own was found this way.
  net = to_date.award.figures.minus(Figures.total(earlier.map(it => it.net)))
  corrected = Money.units(corrections.sum(it => it.change.waiting_pay.units))
  rounding = net.waiting_pay - period.waiting_pay - corrected
  Valuation { to_date, billed: worth, period, corrections, rounding, net }
}

// Nothing that captains do between a draft and its certificate raises what that awards.
pub proof fn captains_cant_raise_net(
  before: Record,
  after: Record,
  due: Minute,
  earlier: [Earlier],
  until: Minute,
) {
  require differs_by_captains(before, after)
  require every certificate in earlier { certificate.until <= until }
  claim if value(before, due, earlier, until) returns draft
      and value(after, due, earlier, until) returns issued {
    issued.net.waiting_pay <= draft.net.waiting_pay
      and issued.net.extra_minutes == draft.net.extra_minutes
  }

  if value(before, due, earlier, until) returns draft
      and value(after, due, earlier, until) returns issued {
    earns_no_more(draft.to_date.award.figures, issued.to_date.award.figures, before, after, until)
  }
}

// Returns the figures for the minutes up to each of `ends`, from the one before it.
fn divide(lines: [Line], ends: [Minute]) -> List<Figures> {
  claim every record: Record, end: Int {
    if account_for(lines, record, [:accepted], 0, end) and ends.all(until => until <= end) {
      are_worth(result, record, ends)
    }
  }

  var worth = List<Figures>(), from: Minute = 0
  for at, until in ends {
    invariant from == start_of(ends, at)
    invariant every record: Record, end: Int {
      if account_for(lines, record, [:accepted], 0, end) and ends.all(it => it <= end) {
        are_worth(worth, record, ends[..at])
      }
    }

    part = cut(lines, from, until)
    figures = figures_of(part)
    prove every record: Record {
      if from <= until and account_for(part, record, [:accepted], from, until) {
        is_worth(figures, record, [:accepted], from, until)
      }
    } by {
      sum_is_worth(figures, part, record, [:accepted], from, until)
    }

    worth.push(figures)
    from = until
  }

  worth
}

fn corrections_to(earlier: [Earlier], worth: [Figures]) -> List<Correction> {
  require earlier.size <= worth.size
  claim are_corrections(result, earlier, worth)

  var corrections = List<Correction>()
  for at, certificate in earlier {
    invariant are_corrections(corrections, earlier[..at], worth)

    if worth[at] != certificate.billed {
      corrections.push(Correction { number: at + 1, change: worth[at].minus(certificate.billed) })
    }
  }

  corrections
}

// ## For the claims

spec fn start_of(ends: [Minute], at: Int) -> Int { ends.get(at - 1) else 0 }

spec fn are_worth(worth: [Figures], record: Record, ends: [Minute]) -> Bool {
  worth.size == ends.size and every at in 0..ends.size {
    is_worth(worth[at], record, [:accepted], start_of(ends, at), ends[at])
  }
}

// Each certificate whose days are worth something else has one, for the difference, in order.
spec fn are_corrections(corrections: [Correction], earlier: [Earlier], worth: [Figures]) -> Bool {
  earlier.size <= worth.size
    and (every it in corrections {
      1 <= it.number <= earlier.size
        and worth[it.number - 1] != earlier[it.number - 1].billed
        and is_difference(it.change, worth[it.number - 1], earlier[it.number - 1].billed)
    })
    and (every at in 0..earlier.size {
      worth[at] == earlier[at].billed or any it in corrections { it.number == at + 1 }
    })
    and every at in 1..corrections.size { corrections[at - 1].number < corrections[at].number }
}
