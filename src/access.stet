// Who is calling, and which rows they may reach. A statement takes each table from one of these
// functions, so a handler can't forget whose rows it may touch.

import error
import json { Json }
import keys
import sql { Row }
import server/auth
import server/db { Tx }
import server/http { MaybeStaff, Staff }
import server/row_ids { Id }
import server/tables
import server/verbs
import ./log_book { Kind }

// ## Callers

// In order of rank, since the library knows a role by its number.
pub type Role = member | staff
pub Role is Json
pub Role is Row

// The first migration adds this account, which is staff.
pub const admin_id = 1

// Who sent a request, and the stored token that they sent. ADMIN_TOKEN isn't one of those.
pub type Bearer { account: Int, token_hash: [u8; 32]? }

fn Bearer.account_id(self) -> Text { "{@account}" }

data TokenOwner is Row { id: Int, role: Role }

// The admin's token is a setting, and the database refuses to store one for that account. Every
// other is stored, as its hash.
pub fn sign_in(request: http.SignInRequest, admin_token: keys.Key) -> auth.SignIn<Bearer> {
  proof = auth.verify_key("ADMIN_TOKEN", request.bearer(), admin_token) catch e {
    return auth.key_unavailable(e)
  }

  if proof is not none {
    admin = Bearer { account: admin_id, token_hash: none }
    return auth.by_proof_lookup_with_id(
      proof,
      _ => :found(admin, Int(Role.staff)),
      Bearer.account_id,
    )
  }

  auth.by_hash_with_id(request.bearer(), hash => {
    owner = find_owner(hash) else return :unknown
    :found(Bearer { account: owner.id, token_hash: hash }, Int(owner.role))
  }, Bearer.account_id)
}

fn find_owner(hash: [u8; 32]) -> TokenOwner? {
  Accounts.whole().find_by_token<TokenOwner>("token_hash", hash)
}

// ## Tokens that are replaced during a write

fn token_replaced() -> error.Error { error.new(401, "this token has been replaced") }

// The key of a lock that an account's writes share, and that replacing its token takes alone. It's
// granted in order. A lock on the row isn't, so a run of writes could put the replacement off.
fn token_lock(account: Int) -> sql.Fragment<Bearer> {
  "hashtextextended(current_schema() || '.token', {account})"
}

// `sign_in` runs when a request's headers arrive, which may be long before its write. So a write
// looks its token up again, and keeps that from being replaced until it has committed.
fn hold_token(edit tx: Tx, bearer: Bearer) {
  hash = bearer.token_hash else return

  // `change_then` also admits its caller in a snapshot, to reply once the write has been saved.
  if tx.one<Text>("select current_setting('transaction_read_only')") == "on" { return }

  // A plain read would miss a replacement that was saved after this transaction began.
  _ = tx.one<Int>("select 1 from pg_advisory_xact_lock_shared({token_lock(bearer.account)})")
  _ = tx.one<Int>("select id from {Accounts.rows()} where token_hash = {hash} for share")
    else fail token_replaced()
}

// Waits for the writes that hold the account's token, and makes later ones wait for this one.
pub fn account_to_replace_token(
  edit tx: Tx,
  _: StaffWriter,
  id: Int,
) -> sql.Writable<Accounts, sql.Everyone> {
  _ = tx.one<Int>("select 1 from pg_advisory_xact_lock({token_lock(id)})")
  Accounts.rows().where("id = {id}")
}

// The usual order of refusals, except that a write whose token has been replaced always gets 401.
// The library would give 503 to one that had waited for over 3 s, and 409 to a repeat.
pub data Refusals {}

pub Refusals is http.Order<Bearer> {
  fn answer(
    self,
    edit arrived: http.Arrived<Bearer>,
    steps: http.OrderSteps<Bearer>,
  ) -> http.Response {
    arrived.require_path()
    route = arrived.require_route()
    bearer = if route.writes { arrived.caller() } else { none }
    arrived.run(steps, route) catch e {
      if e.cause is :not_started | :already_done
          and bearer?.token_hash is some(hash)
          and find_owner(hash) is none {
        fail token_replaced()
      }

      fail e
    }
  }
}

// ## What each caller may do

// No write reads its query string, so whatever its sender meant by one would be ignored. A caller
// checks this last, so that someone who may not use the route is told just that.
fn refuse_query(request: http.Request) {
  (_, query) = request.target().cut('?')
  error.check(
    (query else "").is_empty(),
    "a write takes no parameters in its URL",
    code: "has_query",
  )
}

data Anywhere { request: http.Request }

// Staff, writing something that isn't under a contract's path.
pub check StaffWriter {}

pub StaffWriter is verbs.Caller<Bearer> {
  checks = ["staff"]
  fn admit(take by: Staff<Bearer>, given: Anywhere, edit tx: Tx) -> StaffWriter {
    hold_token(edit tx, by.id)
    refuse_query(given.request)
    StaffWriter {}
  }
}

// What someone does on one contract. A captain speaks for the contractor, and an engineer for the
// port.
pub type Post = captain | engineer
pub Post is Json
pub Post is Row

data InContract { contract: Int, request: http.Request }

// Someone who may read the contract in the path: its captains, its engineers, and staff. To anyone
// else it doesn't exist.
pub check Reader { pub readonly contract: Int, pub readonly account: Int, post: Post? }

pub Reader is verbs.Caller<Bearer> {
  checks = ["on the contract"]
  may_write = false
  fn admit(take by: MaybeStaff<Bearer>, given: InContract, edit tx: Tx) -> Reader {
    admit_reader(edit tx, by, given.contract)
  }
}

fn admit_reader(edit tx: Tx, user: MaybeStaff<Bearer>, id: Int) -> Reader {
  contract = error.found(tx.one<Int>("select id from {visible_contracts(user)} where id = {id}"))
  account = user.caller.id.account
  post = tx.one<Post>(
    "select post from {Seats.rows()} where contract_id = {contract} and account_id = {account}"
  )
  Reader { contract, account, post }
}

fn admit_writer(edit tx: Tx, user: MaybeStaff<Bearer>, id: Int) -> Reader {
  hold_token(edit tx, user.caller.id)
  admit_reader(edit tx, user, id)
}

// Staff, who keep the record of what both sides agreed to, acting on the contract in the path.
pub check Registrar { pub readonly reader: Reader }

pub Registrar is verbs.Caller<Bearer> {
  checks = ["on the contract", "staff"]
  fn admit(take by: MaybeStaff<Bearer>, given: InContract, edit tx: Tx) -> Registrar {
    reader = admit_writer(edit tx, by, given.contract)
    if by.staff is none { fail error.forbidden("only staff may do that") }
    refuse_query(given.request)
    Registrar { reader }
  }
}

// A captain on the contract in the path.
pub check Captain { pub readonly reader: Reader }

pub Captain is verbs.Caller<Bearer> {
  checks = ["on the contract", "captain"]
  fn admit(take by: MaybeStaff<Bearer>, given: InContract, edit tx: Tx) -> Captain {
    reader = admit_writer(edit tx, by, given.contract)
    if reader.post != :captain { fail error.forbidden("only a captain may do that") }
    refuse_query(given.request)
    Captain { reader }
  }
}

// An engineer on the contract in the path.
pub check Engineer { pub readonly reader: Reader }

pub Engineer is verbs.Caller<Bearer> {
  checks = ["on the contract", "engineer"]
  fn admit(take by: MaybeStaff<Bearer>, given: InContract, edit tx: Tx) -> Engineer {
    reader = admit_writer(edit tx, by, given.contract)
    if reader.post != :engineer { fail error.forbidden("only an engineer may do that") }
    refuse_query(given.request)
    Engineer { reader }
  }
}

// Withdrawing a breakdown can only cost the port, so that's the port's decision.
table may_withdraw(post: Post, kind: Kind, is_their_own: Bool) -> Bool {
  :engineer | :breakdown                    | false => true
  :captain  | :passing_ship or :rough_water | _     => true
  _         | _                             | _     => false
}

data AtStoppage { contract: Int, id: Int, request: http.Request }
data Logged is Row { id: Int, kind: Kind, logged_by: Int }

// Someone whose job it is to withdraw the stoppage in the path, whatever its status.
pub check Withdrawer { pub readonly reader: Reader, pub readonly stoppage: Int }

pub Withdrawer is verbs.Caller<Bearer> {
  checks = ["on the contract", "may withdraw the stoppage"]
  fn admit(take by: MaybeStaff<Bearer>, given: AtStoppage, edit tx: Tx) -> Withdrawer {
    reader = admit_writer(edit tx, by, given.contract)
    post = reader.post else fail error.forbidden("only a captain or an engineer may do that")
    logged = error.found(tx.find<Logged>(stoppages(reader), given.id))
    if not may_withdraw(post, logged.kind, logged.logged_by == reader.account) {
      fail error.forbidden(match logged.kind {
        :breakdown => "only an engineer who didn't log it may withdraw a breakdown"
        else => "only a captain may do that"
      })
    }

    refuse_query(given.request)
    Withdrawer { reader, stoppage: logged.id }
  }
}

// ## Tables

pub type Accounts {}

Accounts is tables.Shared { name = "account" }

pub fn accounts(_: Staff<Bearer>) -> sql.Rows<Accounts> { Accounts.rows().read_only() }

pub fn accounts_for_staff(_: StaffWriter) -> sql.Writable<Accounts, sql.Everyone> {
  Accounts.rows()
}

pub type Contracts {}
Contracts is tables.Shared { name = "contract" }

pub Contracts is row_ids.Table {
  Key = Int
  fn column() -> row_ids.Column { Contracts.whole().ids_in("id") }
}

pub fn contracts_for_staff(_: StaffWriter) -> sql.Writable<Contracts, sql.Everyone> {
  Contracts.rows()
}

pub fn visible_contracts(user: MaybeStaff<Bearer>) -> sql.Rows<Contracts> {
  if user.staff is not none { return Contracts.rows().read_only() }
  account = user.caller.id.account
  Contracts.rows()
    .where("id in (select seat.contract_id from {Seats.rows()} where seat.account_id = {account})")
    .read_only()
}

pub fn contract(reader: Reader) -> sql.Rows<Contracts> {
  Contracts.rows().where("id = {reader.contract}").read_only()
}

pub type Seats {}

Seats is tables.Shared {
  name = "seat"
  fixed = ["contract_id", "account_id"]
}

pub fn seats(reader: Reader) -> sql.Rows<Seats> {
  Seats.rows().where("contract_id = {reader.contract}").read_only()
}

pub fn seats_to_change(registrar: Registrar) -> sql.Writable<Seats, sql.Everyone> {
  Seats.rows().restrict_to("contract_id = {registrar.reader.contract}")
}

// Staff record the terms, so they can't also take a side.
pub fn check_may_be_seated(edit tx: Tx, _: Registrar, account: Int) {
  role = error.found(tx.one<Role>("select role from {Accounts.rows()} where id = {account}"))
  if role is :staff {
    fail error.conflict("staff can't take a seat", code: "is_staff")
  }
}

pub type Stoppages {}

Stoppages is tables.Shared {
  name = "stoppage"
  fixed = ["contract_id", "kind", "starts_at", "ends_at", "note", "logged_by", "logged_at"]
}

pub Stoppages is row_ids.Table {
  Key = Int
  fn column() -> row_ids.Column { Stoppages.whole().ids_in("id") }
}

pub fn stoppages(reader: Reader) -> sql.Rows<Stoppages> {
  Stoppages.rows().where("contract_id = {reader.contract}").read_only()
}

pub fn stoppages_to_log(captain: Captain) -> sql.Writable<Stoppages, sql.Everyone> {
  Stoppages.rows().restrict_to("contract_id = {captain.reader.contract}")
}

pub fn stoppage_to_withdraw(by: Withdrawer) -> sql.Writable<Stoppages, sql.Everyone> {
  Stoppages.rows().where("contract_id = {by.reader.contract} and id = {by.stoppage}")
}

// An engineer who used to be a captain gets 403 for the stoppages that they logged then.
pub fn stoppages_to_review(engineer: Engineer) -> sql.Writable<Stoppages, sql.Everyone> {
  Stoppages.rows()
    .where("contract_id = {engineer.reader.contract}")
    .restrict_to("true", after_write: "logged_by <> {engineer.reader.account}")
}

pub type Decisions {}

// A `tables.OfParent` could only be added to under one stoppage at a time.
Decisions is tables.Shared {
  name = "decision"
  fixed = ["stoppage_id"]
}

pub fn decisions(reader: Reader) -> sql.Rows<Decisions> {
  decisions_on(Stoppages.rows().where("contract_id = {reader.contract}")).read_only()
}

pub fn decisions_on(
  stoppages: sql.Writable<Stoppages, sql.Everyone>,
) -> sql.Writable<Decisions, sql.Everyone> {
  Decisions.rows()
    .restrict_to("exists (select 1 from {stoppages} where stoppage.id = decision.stoppage_id)")
}

pub type Versions {}
Versions is tables.Shared { name = "terms" }

pub fn versions(reader: Reader) -> sql.Rows<Versions> {
  Versions.rows().where("contract_id = {reader.contract}").read_only()
}

pub fn versions_to_add(registrar: Registrar) -> sql.Writable<Versions, sql.Everyone> {
  Versions.rows().restrict_to("contract_id = {registrar.reader.contract}")
}

// For a new contract's first terms.
pub fn versions_for_staff(_: StaffWriter) -> sql.Writable<Versions, sql.Everyone> {
  Versions.rows()
}

pub type Seasons {}
Seasons is tables.Shared { name = "closed_season" }

pub Seasons is row_ids.Table {
  Key = Int
  fn column() -> row_ids.Column { Seasons.whole().ids_in("id") }
}

pub fn seasons(reader: Reader) -> sql.Rows<Seasons> {
  Seasons.rows().where("contract_id = {reader.contract}").read_only()
}

pub fn seasons_to_change(registrar: Registrar) -> sql.Writable<Seasons, sql.Everyone> {
  Seasons.rows().restrict_to("contract_id = {registrar.reader.contract}")
}

pub type Certificates {}
Certificates is tables.Shared { name = "certificate" }

pub fn certificates(reader: Reader) -> sql.Rows<Certificates> {
  Certificates.rows().where("contract_id = {reader.contract}").read_only()
}

pub fn certificates_to_issue(engineer: Engineer) -> sql.Writable<Certificates, sql.Everyone> {
  Certificates.rows().restrict_to("contract_id = {engineer.reader.contract}")
}
