// Works out the figures of a contract's next certificate, from the record as it now stands.
import ./award { Settlement, figures_of, settle }
import ./figures { Figures, is_total }
import ./minutes { Minute }
import ./owed { is_worth }
import ./terms { Money }
import ./timeline { Line, Record, cut }

// A certificate that has been issued. Its days end at `until`, and `billed` is its period as issued
// plus every correction to it so far.
pub data Earlier { until: Minute, net: Figures, billed: Figures }

pub data Correction { number: Int, change: Figures }

// `worth` has what each certificate's days are worth now, with the new one's last. Once that's
// issued, these are what they've all been billed.
pub data Valuation {
  to_date: Settlement,
  worth: List<Figures>,
  period: Figures,
  corrections: List<Correction>,
  rounding: Money,
  net: Figures,
}

// `earlier` has all of the contract's certificates in order, and the new one's days end at `until`.
pub fn value(record: Record, due: Minute, earlier: [Earlier], until: Minute) -> Valuation {
  claim result.to_date == settle(record, due, until)

  // Nothing is paid twice or lost, whatever the earlier certificates covered or awarded.
  claim is_worth(result.to_date.award.figures, record, [:accepted], 0, until)
  claim is_total(result.to_date.award.figures, earlier.map(it => it.net) + [result.net])

  to_date = settle(record, due, until)
  worth = divide(to_date.lines, earlier.map(it => it.until) + [until])
  period = worth[earlier.size]
  corrections = corrections_to(earlier, worth)

  // The earlier nets add up to the last certificate's `to_date`, since its own was found this way.
  net = to_date.award.figures.minus(Figures.total(earlier.map(it => it.net)))
  corrected = Money.units(corrections.sum(it => it.change.waiting_pay.units))
  rounding = net.waiting_pay - period.waiting_pay - corrected
  Valuation { to_date, worth, period, corrections, rounding, net }
}

// Returns the figures for the minutes up to each of `ends`, from the one before it.
fn divide(lines: [Line], ends: [Minute]) -> List<Figures> {
  var worth = List<Figures>(), from: Minute = 0
  for until in ends {
    worth.push(figures_of(cut(lines, from, until)))
    from = until
  }

  worth
}

fn corrections_to(earlier: [Earlier], worth: [Figures]) -> List<Correction> {
  require earlier.size <= worth.size

  var corrections = List<Correction>()
  for at, certificate in earlier {
    if worth[at] != certificate.billed {
      corrections.push(Correction { number: at + 1, change: worth[at].minus(certificate.billed) })
    }
  }

  corrections
}
