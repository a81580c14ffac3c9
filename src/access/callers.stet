// What each caller may do. A handler names one as its first parameter. Those that write are
// all let in by `admit_write`.
part of access

data Anywhere { request: http.Request }

// Staff, writing something that isn't under a contract's path.
pub check StaffWriter {}

pub StaffWriter is verbs.Caller<Bearer> {
  checks = ["staff"]
  fn admit(take by: Staff<Bearer>, given: Anywhere, edit tx: Tx) -> StaffWriter {
    admit_write(edit tx, by.id, given.request, _ => StaffWriter {})
  }
}

// What someone does on one contract. A captain speaks for the contractor, and an engineer for the
// port.
pub type Post = captain | engineer
pub Post is Json
pub Post is Row

data InContract { contract: Int, request: http.Request }

// Someone who may read the contract in the path: its captains, its engineers, and staff. To anyone
// else it doesn't exist.
pub check Reader { pub readonly contract: Int, pub readonly account: Int, post: Post? }

pub Reader is verbs.Caller<Bearer> {
  checks = ["on the contract"]
  may_write = false
  fn admit(take by: MaybeStaff<Bearer>, given: InContract, edit tx: Tx) -> Reader {
    admit_reader(edit tx, by, given.contract)
  }
}

fn admit_reader(edit tx: Tx, user: MaybeStaff<Bearer>, id: Int) -> Reader {
  contract = error.found(tx.one<Int>("select id from {visible_contracts(user)} where id = {id}"))
  account = user.caller.id.account
  post = tx.one<Post>(
    "select post from {Seats.rows()} where contract_id = {contract} and account_id = {account}"
  )
  Reader { contract, account, post }
}

// Those who write to the contract in the path. Staff keep the record of what both sides agreed to.
pub type Registrar = Acting<AsStaff>
pub type Captain = Acting<AsCaptain>
pub type Engineer = Acting<AsEngineer>

pub check Acting<As> { pub readonly reader: Reader }

pub Acting<As: InCapacity> is verbs.Caller<Bearer> {
  checks = ["on the contract", As.capacity.name]
  fn admit(take by: MaybeStaff<Bearer>, given: InContract, edit tx: Tx) -> Acting<As> {
    admit_write(edit tx, by.caller.id, given.request, same_tx => {
      reader = admit_reader(edit same_tx, by, given.contract)
      check_capacity(As.capacity, by, reader)
      Acting<As> { reader }
    })
  }
}

type Capacity = staff | captain | engineer

fn check_capacity(needed: Capacity, by: MaybeStaff<Bearer>, reader: Reader) {
  match needed {
    :staff => if by.staff is none { fail error.forbidden("only staff may do that") }
    :captain => if reader.post != :captain { fail error.forbidden("only a captain may do that") }
    :engineer => if reader.post != :engineer {
      fail error.forbidden("only an engineer may do that")
    }
  }
}

// Each capacity is also a type, so that a captain can't be passed where an engineer is needed.
trait InCapacity { const capacity: Capacity }

type AsStaff {}
pub AsStaff is InCapacity { capacity = :staff }

type AsCaptain {}
pub AsCaptain is InCapacity { capacity = :captain }

type AsEngineer {}
pub AsEngineer is InCapacity { capacity = :engineer }

// Withdrawing a breakdown can only cost the port, so that's the port's decision.
table may_withdraw(post: Post, kind: Kind, is_their_own: Bool) -> Bool {
  :engineer | :breakdown                    | false => true
  :captain  | :passing_ship or :rough_water | _     => true
  _         | _                             | _     => false
}

data AtStoppage { contract: Int, id: Int, request: http.Request }
data Logged is Row { id: Int, kind: Kind, logged_by: Int }

// Someone whose job it is to withdraw the stoppage in the path, whatever its status.
pub check Withdrawer { pub readonly reader: Reader, pub readonly stoppage: Int }

pub Withdrawer is verbs.Caller<Bearer> {
  checks = ["on the contract", "may withdraw the stoppage"]
  fn admit(take by: MaybeStaff<Bearer>, given: AtStoppage, edit tx: Tx) -> Withdrawer {
    admit_write(edit tx, by.caller.id, given.request, same_tx => {
      admit_withdrawer(edit same_tx, admit_reader(edit same_tx, by, given.contract), given.id)
    })
  }
}

fn admit_withdrawer(edit tx: Tx, reader: Reader, id: Int) -> Withdrawer {
  post = reader.post else fail error.forbidden("only a captain or an engineer may do that")
  logged = error.found(tx.find<Logged>(stoppages(reader), id))
  if not may_withdraw(post, logged.kind, logged.logged_by == reader.account) {
    fail error.forbidden(match logged.kind {
      :breakdown => "only an engineer who didn't log it may withdraw a breakdown"
      else => "only a captain may do that"
    })
  }

  Withdrawer { reader, stoppage: logged.id }
}
