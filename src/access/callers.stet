// What each caller may do. A handler names one as its first parameter.
part of access

// No write reads its query string, so whatever its sender meant by one would be ignored. A caller
// checks this last, so that someone who may not use the route is told just that.
fn refuse_query(request: http.Request) {
  (_, query) = request.target().cut('?')
  error.check(
    (query else "").is_empty(),
    "a write takes no parameters in its URL",
    code: "has_query",
  )
}

data Anywhere { request: http.Request }

// Staff, writing something that isn't under a contract's path.
pub check StaffWriter {}

pub StaffWriter is verbs.Caller<Bearer> {
  checks = ["staff"]
  fn admit(take by: Staff<Bearer>, given: Anywhere, edit tx: Tx) -> StaffWriter {
    hold_token(edit tx, by.id)
    refuse_query(given.request)
    StaffWriter {}
  }
}

// What someone does on one contract. A captain speaks for the contractor, and an engineer for the
// port.
pub type Post = captain | engineer
pub Post is Json
pub Post is Row

data InContract { contract: Int, request: http.Request }

// Someone who may read the contract in the path: its captains, its engineers, and staff. To anyone
// else it doesn't exist.
pub check Reader { pub readonly contract: Int, pub readonly account: Int, post: Post? }

pub Reader is verbs.Caller<Bearer> {
  checks = ["on the contract"]
  may_write = false
  fn admit(take by: MaybeStaff<Bearer>, given: InContract, edit tx: Tx) -> Reader {
    admit_reader(edit tx, by, given.contract)
  }
}

fn admit_reader(edit tx: Tx, user: MaybeStaff<Bearer>, id: Int) -> Reader {
  contract = error.found(tx.one<Int>("select id from {visible_contracts(user)} where id = {id}"))
  account = user.caller.id.account
  post = tx.one<Post>(
    "select post from {Seats.rows()} where contract_id = {contract} and account_id = {account}"
  )
  Reader { contract, account, post }
}

fn admit_writer(edit tx: Tx, user: MaybeStaff<Bearer>, id: Int) -> Reader {
  hold_token(edit tx, user.caller.id)
  admit_reader(edit tx, user, id)
}

// Staff, who keep the record of what both sides agreed to, acting on the contract in the path.
pub check Registrar { pub readonly reader: Reader }

pub Registrar is verbs.Caller<Bearer> {
  checks = ["on the contract", "staff"]
  fn admit(take by: MaybeStaff<Bearer>, given: InContract, edit tx: Tx) -> Registrar {
    reader = admit_writer(edit tx, by, given.contract)
    if by.staff is none { fail error.forbidden("only staff may do that") }
    refuse_query(given.request)
    Registrar { reader }
  }
}

// A captain on the contract in the path.
pub check Captain { pub readonly reader: Reader }

pub Captain is verbs.Caller<Bearer> {
  checks = ["on the contract", "captain"]
  fn admit(take by: MaybeStaff<Bearer>, given: InContract, edit tx: Tx) -> Captain {
    reader = admit_writer(edit tx, by, given.contract)
    if reader.post != :captain { fail error.forbidden("only a captain may do that") }
    refuse_query(given.request)
    Captain { reader }
  }
}

// An engineer on the contract in the path.
pub check Engineer { pub readonly reader: Reader }

pub Engineer is verbs.Caller<Bearer> {
  checks = ["on the contract", "engineer"]
  fn admit(take by: MaybeStaff<Bearer>, given: InContract, edit tx: Tx) -> Engineer {
    reader = admit_writer(edit tx, by, given.contract)
    if reader.post != :engineer { fail error.forbidden("only an engineer may do that") }
    refuse_query(given.request)
    Engineer { reader }
  }
}

// Withdrawing a breakdown can only cost the port, so that's the port's decision.
table may_withdraw(post: Post, kind: Kind, is_their_own: Bool) -> Bool {
  :engineer | :breakdown                    | false => true
  :captain  | :passing_ship or :rough_water | _     => true
  _         | _                             | _     => false
}

data AtStoppage { contract: Int, id: Int, request: http.Request }
data Logged is Row { id: Int, kind: Kind, logged_by: Int }

// Someone whose job it is to withdraw the stoppage in the path, whatever its status.
pub check Withdrawer { pub readonly reader: Reader, pub readonly stoppage: Int }

pub Withdrawer is verbs.Caller<Bearer> {
  checks = ["on the contract", "may withdraw the stoppage"]
  fn admit(take by: MaybeStaff<Bearer>, given: AtStoppage, edit tx: Tx) -> Withdrawer {
    reader = admit_writer(edit tx, by, given.contract)
    post = reader.post else fail error.forbidden("only a captain or an engineer may do that")
    logged = error.found(tx.find<Logged>(stoppages(reader), given.id))
    if not may_withdraw(post, logged.kind, logged.logged_by == reader.account) {
      fail error.forbidden(match logged.kind {
        :breakdown => "only an engineer who didn't log it may withdraw a breakdown"
        else => "only a captain may do that"
      })
    }

    refuse_query(given.request)
    Withdrawer { reader, stoppage: logged.id }
  }
}
