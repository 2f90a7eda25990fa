// Admins add accounts, and hand out their tokens.
import error
import json { Json }
import sql { Row }
import server/auth
import server/db { Page, Tx }
import server/http { Created }
import server/row
import server/verbs { Verbs }
import ./access { Admin, Login, Role }
import ./catalog
import ./codes { Code }
import ./lists { Paging }

pub fn add_routes(edit router: http.Router<Login>) {
  router.query("GET /accounts", list_accounts)
  router.change("POST /accounts", add_account)
  router.change("DELETE /accounts/:id", delete_account)

  // A token is never stored, so a retry can't be sent the same one. It gets a new one.
  router.change("POST /accounts/:id/token", replace_token, key: :ignored)
}

type Name = Text where 1 <= it.char_count() <= 100

data Account is Json, Row { id: Int, name: Text, role: Role, region: Text? }

fn list_accounts(admin: Admin, edit tx: Tx, paging: Paging) -> Page<Account> {
  tx.page<Account>(access.accounts(admin), "id", paging.page())
}

data NewAccount is Json { name: Name, role: Role, region: Code? }
data Added is Json, Row { id: Int }

fn add_account(admin: Admin, edit tx: Tx, new: NewAccount) -> Created<Added> {
  error.check(
    (new.role == :manager) == (new.region is not none),
    "a manager needs a region, and nobody else has one",
  )
  if new.region is some(region) { catalog.require_known(edit tx, :region, [region]) }

  Created(row.required(tx.execute_one<Added>("""
    insert into {access.accounts(admin)} (name, role, region)
    values ({new.name}, {new.role}, {new.region}) returning *
    """)))
}

fn delete_account(admin: Admin, edit tx: Tx, id: Int) {
  refuse_first_admin(id)
  tx.must_change("delete from {access.accounts(admin)} where id = {id}")
}

// The account's last token stops working. `must_change` fails with 404 if no row matches.
fn replace_token(admin: Admin, edit tx: Tx, id: Int) -> http.Response {
  refuse_first_admin(id)
  token = auth.new_token()
  tx.must_change("update {access.accounts(admin)} set token_hash = {token.hash} where id = {id}")
  http.json_with_token(201, "token", token)
}

fn refuse_first_admin(id: Int) {
  if id == access.admin_id { fail error.conflict("ADMIN_TOKEN signs in to this account") }
}
