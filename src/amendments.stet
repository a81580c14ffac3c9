// The versions of a contract's terms. One is never edited: a later one takes its place.
import json { Json }
import sql { Row }
import server/db { Tx }
import server/http { Created }
import server/row
import server/row_ids { Id }
import server/verbs { Verbs }
import ./access { Bearer, Contracts, Reader, Registrar, Versions }
import ./calendar { Day }
import ./contracts
import ./refusals { before_contract, over_quota }
import ./terms { Terms }

pub fn add_routes(edit router: http.Router<Bearer>) {
  router.change("POST /contracts/:contract/terms", amend)
  router.query("GET /contracts/:contract/terms", load_all)
}

const max_versions = 200

// It's in force from the start of `effective_on`, until the next version's day.
pub data Version is Json, Row { id: Int, effective_on: Day, terms: Terms, recorded_at: Moment }

data Amendment is Json { effective_on: Day, terms: Terms }

fn amend(registrar: Registrar, edit tx: Tx, new: Amendment) -> Created<Version> {
  contract = contracts.load(registrar.reader, edit tx)
  if new.effective_on < contract.starts_on { fail before_contract("effective_on") }
  if load_all(registrar.reader, edit tx).size >= max_versions { fail over_quota("amendments") }

  versions = access.versions_to_add(registrar)
  Created(record(edit tx, versions, contract.id, new.effective_on, new.terms))
}

pub fn record(
  edit tx: Tx,
  versions: sql.Writable<Versions, sql.Everyone>,
  contract: Id<Contracts>,
  effective_on: Day,
  new: Terms,
) -> Version {
  row.required(tx.execute_one<Version>("""
    insert into {versions} (contract_id, effective_on, precedence,
      port_pay_per_hour, port_earns_time, weather_pay_per_hour, weather_earns_time)
    values ({contract}, {effective_on}, {new.precedence}::text[],
      {new.port_pay_per_hour}, {new.port_earns_time},
      {new.weather_pay_per_hour}, {new.weather_earns_time})
    returning *
    """))
}

// They're in the order that they take effect. Of those for one day, the last recorded comes last.
pub fn load_all(reader: Reader, edit tx: Tx) -> List<Version> {
  tx.all<Version>("select * from {access.versions(reader)} order by effective_on, id")
}
