// The seasons when digging is barred to protect fish. They may overlap.
import error
import json { Json }
import sql { Row }
import server/db { Tx }
import server/http { Created }
import server/row
import server/row_ids { Id }
import server/verbs { Verbs }
import ./access { Bearer, Reader, Registrar, Seasons }
import ./calendar { Day }
import ./no_body { NoBody }
import ./refusals { over_quota }

pub fn add_routes(edit router: http.Router<Bearer>) {
  router.change("POST /contracts/:contract/closed-seasons", add_season)
  router.change("POST /contracts/:contract/closed-seasons/:id/cancel", cancel)
  router.query("GET /contracts/:contract/closed-seasons", load_all)
}

const max_seasons = 1000

// Both days are included. One that's canceled stays on the record, and bars nothing.
pub data Season is Json, Row {
  id: Id<Seasons>,
  name: Text,
  first_day: Day,
  last_day: Day,
  recorded_at: Moment,
  canceled_at: Moment?,
}

type Name = Text where 1 <= it.char_count() <= 200
data NewSeason is Json { name: Name, first_day: Day, last_day: Day }

fn add_season(registrar: Registrar, edit tx: Tx, new: NewSeason) -> Created<Season> {
  error.check(new.first_day <= new.last_day, "last_day is before first_day", code: "out_of_order")
  if load_all(registrar.reader, edit tx).size >= max_seasons { fail over_quota("closed seasons") }

  Created(row.required(tx.execute_one<Season>("""
    insert into {access.seasons_to_change(registrar)} (contract_id, name, first_day, last_day)
    values ({registrar.reader.contract}, {new.name}, {new.first_day}, {new.last_day})
    returning *
    """)))
}

fn cancel(registrar: Registrar, edit tx: Tx, id: Int, _: NoBody) -> Season {
  error.found(tx.execute_one<Season>("""
    update {access.seasons_to_change(registrar)} set canceled_at = coalesce(canceled_at, now())
    where id = {id} returning *
    """))
}

pub fn load_all(reader: Reader, edit tx: Tx) -> List<Season> {
  tx.all<Season>("select * from {access.seasons(reader)} order by first_day, id")
}
