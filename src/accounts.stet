// An admin adds accounts, and hands out and revokes their tokens.
import error
import json { Json }
import sql { Row }
import server/auth
import server/db { Page, Tx }
import server/http { Created, Staff }
import server/row
import server/verbs { Verbs }
import ./access { Admin, Bearer, Role }
import ./catalog
import ./fields { Added, Name, Paging }

pub fn add_routes(edit router: http.Router<Bearer>) {
  router.read("GET /accounts", list_accounts)
  router.change("POST /accounts", add_account)
  router.change("DELETE /accounts/:id/token", revoke_token)

  // A token is never stored, so a retry can't be sent the same one. It gets a new one.
  router.change("POST /accounts/:id/token", replace_token, key: :ignored)
}

data Account is Json, Row { id: Int, name: Text, role: Role, subsidiary_id: Int? }

fn list_accounts(admin: Staff<Bearer>, paging: Paging) -> Page<Account> {
  db.page<Account>(access.accounts(admin), "id", paging.page())
}

data NewAccount is Json { name: Name, role: Role, subsidiary_id: Int? = none }

fn add_account(admin: Admin, edit tx: Tx, new: NewAccount) -> Created<Added> {
  error.check(
    (new.role is :owner) == (new.subsidiary_id is not none),
    "A system owner belongs to a subsidiary, and nobody else does.",
    code: "subsidiary_and_role",
  )
  if new.subsidiary_id is some(id) { catalog.check_subsidiaries(edit tx, [id]) }

  Created(row.required(tx.execute_one<Added>("""
    insert into {access.accounts_to_edit(admin)} (name, role, subsidiary_id)
    values ({new.name}, {new.role}, {new.subsidiary_id}) returning id
    """)))
}

// The account's last token stops working.
fn replace_token(admin: Admin, edit tx: Tx, id: Int) -> http.Response {
  check_token_is_stored(id)
  token = auth.new_token()
  tx.must_change(
    "update {access.accounts_to_edit(admin)} set token_hash = {token.hash} where id = {id}"
  )
  http.json_with_token(201, "token", token)
}

fn revoke_token(admin: Admin, edit tx: Tx, id: Int) {
  check_token_is_stored(id)
  tx.must_change("update {access.accounts_to_edit(admin)} set token_hash = null where id = {id}")
}

fn check_token_is_stored(id: Int) {
  if id == access.first_admin_id {
    fail error.conflict("Change ADMIN_TOKEN and restart instead.", code: "token_is_a_setting")
  }
}
