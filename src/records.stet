// Reads all that a contract's award depends on, for a statement or a certificate.
import server/db { Tx }
import ./access { Reader }
import ./amendments
import ./contracts { Contract }
import ./dated
import ./seasons
import ./stoppages
import ./timeline { Record }

pub fn load(reader: Reader, edit tx: Tx, contract: Contract) -> Record {
  local = contract.calendar()
  schedule = dated.schedule_of(amendments.load_all(reader, edit tx), local)
  closed = dated.closed_spans(seasons.load_all(reader, edit tx), local)
  Record { entries: stoppages.load_entries(reader, edit tx), schedule, closed }
}
