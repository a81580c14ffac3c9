// Once a token has been replaced, nothing that was sent with it is saved.
part of access

fn token_replaced() -> error.Error { error.new(401, "this token has been replaced") }

// The key of a lock that an account's writes share, and that replacing its token takes alone. It's
// granted in order. A lock on the row isn't, so a run of writes could put the replacement off.
fn token_lock(account: Int) -> sql.Fragment<Bearer> {
  "hashtextextended(current_schema() || '.token', {account})"
}

// `sign_in` runs when a request's headers arrive, which may be long before its write. So a write
// looks its token up again, and keeps that from being replaced until it has committed.
fn hold_token(edit tx: Tx, bearer: Bearer) {
  hash = bearer.token_hash else return

  // `change_then` also admits its caller in a snapshot, to reply once the write has been saved.
  if tx.one<Text>("select current_setting('transaction_read_only')") == "on" { return }

  // A plain read would miss a replacement that was saved after this transaction began.
  _ = tx.one<Int>("select 1 from pg_advisory_xact_lock_shared({token_lock(bearer.account)})")
  _ = tx.one<Int>("select id from {Accounts.rows()} where token_hash = {hash} for share")
    else fail token_replaced()
}

// Waits for the writes that hold the account's token, and makes later ones wait for this one.
pub fn account_to_replace_token(
  edit tx: Tx,
  _: StaffWriter,
  id: Int,
) -> sql.Writable<Accounts, sql.Everyone> {
  _ = tx.one<Int>("select 1 from pg_advisory_xact_lock({token_lock(id)})")
  Accounts.rows().where("id = {id}")
}

// The usual order of refusals, except that a write whose token has been replaced always gets 401.
// The library would give 503 to one that had waited for over 3 s, and 409 to a repeat.
pub data RefusalOrder {}

pub RefusalOrder is http.Order<Bearer> {
  fn answer(
    self,
    edit arrived: http.Arrived<Bearer>,
    steps: http.OrderSteps<Bearer>,
  ) -> http.Response {
    arrived.require_path()
    route = arrived.require_route()
    bearer = if route.writes { arrived.caller() } else { none }
    arrived.run(steps, route) catch e {
      if e.cause is :not_started | :already_done
          and bearer?.token_hash is some(hash)
          and find_owner(hash) is none {
        fail token_replaced()
      }

      fail e
    }
  }
}
