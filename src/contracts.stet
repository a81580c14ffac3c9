// Staff enter the contracts that a port and a contractor have signed.
import error
import json { Json }
import sql { Row }
import server/db { Page, Tx }
import server/http { Created, MaybeStaff }
import server/owned
import server/row
import server/row_ids { Id }
import server/verbs { Verbs }
import ./access { Bearer, Contracts, Reader, StaffWriter }
import ./amendments
import ./calendar { Calendar, Day, ZoneName }
import ./terms { Terms }

pub fn add_routes(edit router: http.Router<Bearer>) {
  router.change("POST /contracts", add_contract)
  router.read("GET /contracts", list_contracts)
  router.query("GET /contracts/:contract", load)
}

type Name = Text where 1 <= it.char_count() <= 200

type Currency = Text
  where it.size == 3 and it.bytes.all(b => b is 'A'..='Z'), "must be three capital letters"

// The work is due by the end of `due_on`, before any extra time.
pub data Contract is Json, Row {
  id: Id<Contracts>,
  name: Text,
  currency: Text,
  time_zone: Text,
  starts_on: Day,
  due_on: Day,
}

pub fn Contract.calendar(self) -> Calendar { Calendar(@time_zone) }

data NewContract is Json {
  name: Name,
  currency: Currency,
  time_zone: ZoneName,
  starts_on: Day,
  due_on: Day,
  terms: Terms,
}

fn add_contract(staff: StaffWriter, edit tx: Tx, new: NewContract) -> Created<Contract> {
  error.check(new.starts_on <= new.due_on, "due_on is before starts_on", code: "out_of_order")
  contract = row.required(tx.execute_one<Contract>("""
    insert into {access.contracts_for_staff(staff)} (name, currency, time_zone, starts_on, due_on)
    values ({new.name}, {new.currency}, {new.time_zone}, {new.starts_on}, {new.due_on})
    returning *
    """))

  versions = access.versions_for_staff(staff)
  _ = amendments.record(edit tx, versions, contract.id, new.starts_on, new.terms)
  Created(contract)
}

fn list_contracts(user: MaybeStaff<Bearer>, paging: owned.Wanted<100>) -> Page<Contract> {
  db.page<Contract>(access.visible_contracts(user), "id", paging.page())
}

pub fn load(reader: Reader, edit tx: Tx) -> Contract {
  row.required(tx.one<Contract>("select * from {access.contract(reader)}"))
}
