// A statement takes each table from one of these functions, so a handler can't forget whose rows it
// may touch.
part of access

pub type Accounts {}

Accounts is tables.Shared { name = "account" }

pub fn accounts(_: Staff<Bearer>) -> sql.Rows<Accounts> { Accounts.rows().read_only() }

pub fn accounts_for_staff(_: StaffWriter) -> sql.Writable<Accounts, sql.Everyone> {
  Accounts.rows()
}

pub type Contracts {}
Contracts is tables.Shared { name = "contract" }

pub Contracts is row_ids.Table {
  Key = Int
  fn column() -> row_ids.Column { Contracts.whole().ids_in("id") }
}

pub fn contracts_for_staff(_: StaffWriter) -> sql.Writable<Contracts, sql.Everyone> {
  Contracts.rows()
}

pub fn visible_contracts(user: MaybeStaff<Bearer>) -> sql.Rows<Contracts> {
  if user.staff is not none { return Contracts.rows().read_only() }
  account = user.caller.id.account
  Contracts.rows()
    .where("id in (select seat.contract_id from {Seats.rows()} where seat.account_id = {account})")
    .read_only()
}

pub fn contract(reader: Reader) -> sql.Rows<Contracts> {
  Contracts.rows().where("id = {reader.contract}").read_only()
}

pub type Seats {}

Seats is tables.Shared {
  name = "seat"
  fixed = ["contract_id", "account_id"]
}

pub fn seats(reader: Reader) -> sql.Rows<Seats> {
  Seats.rows().where("contract_id = {reader.contract}").read_only()
}

pub fn seats_to_change(registrar: Registrar) -> sql.Writable<Seats, sql.Everyone> {
  Seats.rows().restrict_to("contract_id = {registrar.reader.contract}")
}

// Staff record the terms, so they can't also take a side.
pub fn check_may_be_seated(edit tx: Tx, _: Registrar, account: Int) {
  role = error.found(tx.one<Role>("select role from {Accounts.rows()} where id = {account}"))
  if role is :staff {
    fail error.conflict("staff can't take a seat", code: "is_staff")
  }
}

pub type Stoppages {}

Stoppages is tables.Shared {
  name = "stoppage"
  fixed = ["contract_id", "kind", "starts_at", "ends_at", "note", "logged_by", "logged_at"]
}

pub Stoppages is row_ids.Table {
  Key = Int
  fn column() -> row_ids.Column { Stoppages.whole().ids_in("id") }
}

pub fn stoppages(reader: Reader) -> sql.Rows<Stoppages> {
  Stoppages.rows().where("contract_id = {reader.contract}").read_only()
}

pub fn stoppages_to_log(captain: Captain) -> sql.Writable<Stoppages, sql.Everyone> {
  Stoppages.rows().restrict_to("contract_id = {captain.reader.contract}")
}

pub fn stoppage_to_withdraw(by: Withdrawer) -> sql.Writable<Stoppages, sql.Everyone> {
  Stoppages.rows().where("contract_id = {by.reader.contract} and id = {by.stoppage}")
}

// An engineer who used to be a captain gets 403 for the stoppages that they logged then.
pub fn stoppages_to_review(engineer: Engineer) -> sql.Writable<Stoppages, sql.Everyone> {
  Stoppages.rows()
    .where("contract_id = {engineer.reader.contract}")
    .restrict_to("true", after_write: "logged_by <> {engineer.reader.account}")
}

pub type Decisions {}

// A `tables.OfParent` could only be added to under one stoppage at a time.
Decisions is tables.Shared {
  name = "decision"
  fixed = ["stoppage_id"]
}

pub fn decisions(reader: Reader) -> sql.Rows<Decisions> {
  decisions_on(Stoppages.rows().where("contract_id = {reader.contract}")).read_only()
}

pub fn decisions_on(
  stoppages: sql.Writable<Stoppages, sql.Everyone>,
) -> sql.Writable<Decisions, sql.Everyone> {
  Decisions.rows()
    .restrict_to("exists (select 1 from {stoppages} where stoppage.id = decision.stoppage_id)")
}

pub type Versions {}
Versions is tables.Shared { name = "terms" }

pub fn versions(reader: Reader) -> sql.Rows<Versions> {
  Versions.rows().where("contract_id = {reader.contract}").read_only()
}

pub fn versions_to_add(registrar: Registrar) -> sql.Writable<Versions, sql.Everyone> {
  Versions.rows().restrict_to("contract_id = {registrar.reader.contract}")
}

// For a new contract's first terms.
pub fn versions_for_staff(_: StaffWriter) -> sql.Writable<Versions, sql.Everyone> {
  Versions.rows()
}

pub type Seasons {}
Seasons is tables.Shared { name = "closed_season" }

pub Seasons is row_ids.Table {
  Key = Int
  fn column() -> row_ids.Column { Seasons.whole().ids_in("id") }
}

pub fn seasons(reader: Reader) -> sql.Rows<Seasons> {
  Seasons.rows().where("contract_id = {reader.contract}").read_only()
}

pub fn seasons_to_change(registrar: Registrar) -> sql.Writable<Seasons, sql.Everyone> {
  Seasons.rows().restrict_to("contract_id = {registrar.reader.contract}")
}

pub type Certificates {}
Certificates is tables.Shared { name = "certificate" }

pub fn certificates(reader: Reader) -> sql.Rows<Certificates> {
  Certificates.rows().where("contract_id = {reader.contract}").read_only()
}

pub fn certificates_to_issue(engineer: Engineer) -> sql.Writable<Certificates, sql.Everyone> {
  Certificates.rows().restrict_to("contract_id = {engineer.reader.contract}")
}
