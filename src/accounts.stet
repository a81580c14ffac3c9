// Staff add and list accounts, and hand out their tokens.
import error
import json { Json }
import sql { Row }
import server/auth
import server/db { Page, Tx }
import server/http { Created, Staff }
import server/owned
import server/row
import server/verbs { Verbs }
import ./access { Bearer, Role, StaffWriter }
import ./no_body { NoBody }

pub fn add_routes(edit router: http.Router<Bearer>) {
  router.change("POST /accounts", add_account)
  router.query("GET /accounts", list_accounts)

  // A token is never stored, so a repeat can't be sent the same one, and gets 409.
  router.change("POST /accounts/:id/token", replace_token)
}

type Name = Text where 1 <= it.char_count() <= 100

data NewAccount is Json { name: Name, role: Role }
data Added is Json, Row { id: Int }

fn add_account(staff: StaffWriter, edit tx: Tx, new: NewAccount) -> Created<Added> {
  Created(row.required(tx.execute_one<Added>("""
    insert into {access.accounts_for_staff(staff)} (name, role) values ({new.name}, {new.role})
    returning *
    """)))
}

data Account is Json, Row { id: Int, name: Text, role: Role }

fn list_accounts(staff: Staff<Bearer>, edit tx: Tx, paging: owned.Wanted<100>) -> Page<Account> {
  tx.page<Account>(access.accounts(staff), "id", paging.page())
}

// The account's last token stops working. `must_change` fails with 404 if no row matches.
fn replace_token(staff: StaffWriter, edit tx: Tx, id: Int, _: NoBody) -> http.Response {
  if id == access.admin_id {
    fail error.conflict("this account signs in by ADMIN_TOKEN alone", code: "is_admin")
  }

  (account, token) = (access.account_to_replace_token(edit tx, staff, id), auth.new_token())
  tx.must_change("update {account} set token_hash = {token.hash}")
  http.json_with_token(201, "token", token)
}
