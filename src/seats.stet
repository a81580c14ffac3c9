// Staff say who a contract's captains and engineers are. A person has one post on each contract.
import json { Json }
import sql { Row }
import server/db { Page, Tx }
import server/http
import server/owned
import server/verbs { Verbs }
import ./access { Bearer, Post, Reader, Registrar }
import ./no_body { NoBody }

pub fn add_routes(edit router: http.Router<Bearer>) {
  router.query("GET /contracts/:contract/seats", list_seats)
  router.change("PUT /contracts/:contract/seats/:account", give_seat)
  router.change("DELETE /contracts/:contract/seats/:account", remove_seat)
}

data Seat is Json, Row { account_id: Int, post: Post }

fn list_seats(reader: Reader, edit tx: Tx, paging: owned.Wanted<100>) -> Page<Seat> {
  tx.page<Seat>(access.seats(reader), "account_id", paging.page())
}

data NewSeat is Json { post: Post }

fn give_seat(registrar: Registrar, edit tx: Tx, account: Int, new: NewSeat) {
  access.check_may_be_seated(edit tx, registrar, account)
  tx.execute("""
    insert into {access.seats_to_change(registrar)} (contract_id, account_id, post)
    values ({registrar.reader.contract}, {account}, {new.post})
    on conflict (contract_id, account_id) do update set post = excluded.post
    """)
}

fn remove_seat(registrar: Registrar, edit tx: Tx, account: Int, _: NoBody) {
  tx.must_change("delete from {access.seats_to_change(registrar)} where account_id = {account}")
}
