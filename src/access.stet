// Who is calling, and which rows they may reach. A statement takes each table from one of these
// functions, so a handler can't forget the rule.

import json { Json }
import keys
import sql { Everyone, Row, Rows, Writable }
import server/auth
import server/http { Staff }
import server/tables
import server/verbs

// ## Callers

// The library knows a role by its position. An admin can't do the others' jobs.
pub type Role = owner | purchaser | auditor | admin
pub Role is Json
pub Role is Row

pub type Admin = Staff<Text>

// Anyone but a system owner. They see the whole company.
pub type Office = verbs.HasRole<Text, 1>

// The first migration adds this account.
const admin_id: Str = "1"

data TokenOwner is Row { id: Int, role: Role }

// The admin's token is a setting. Every other is stored, as its hash.
pub fn sign_in(request: http.SignInRequest, admin_token: keys.Key) -> auth.SignIn<Text> {
  proof = auth.verify_key("ADMIN_TOKEN", request.bearer(), admin_token) catch e {
    return auth.key_unavailable(e)
  }

  if proof is not none {
    return auth.by_proof_lookup(proof, _ => :found(copy admin_id, Int(Role.admin)))
  }

  auth.by_hash(request.bearer(), hash => {
    owner = Accounts.whole().find_by_token<TokenOwner>("token_hash", hash) else return :unknown
    :found("{owner.id}", Int(owner.role))
  })
}

// ## Accounts

pub type Accounts {}

Accounts is tables.OfMember {
  name = "account"
  member_column = "id"
}

pub fn accounts(admin: Admin) -> Writable<Accounts, Everyone> { Accounts.whole().for_staff(admin) }

// ## The catalog, which anyone who is signed in may read

pub type Subsidiaries {}
Subsidiaries is tables.Shared { name = "subsidiary" }

pub fn subsidiaries() -> Rows<Subsidiaries> { Subsidiaries.rows().read_only() }
pub fn subsidiaries_to_edit(_: Admin) -> Writable<Subsidiaries, Everyone> { Subsidiaries.rows() }

pub type Products {}
Products is tables.Shared { name = "product" }

pub fn products() -> Rows<Products> { Products.rows().read_only() }
pub fn products_to_edit(_: Office) -> Writable<Products, Everyone> { Products.rows() }

pub type Editions {}
Editions is tables.Shared { name = "edition" }

pub fn editions() -> Rows<Editions> { Editions.rows().read_only() }
pub fn editions_to_edit(_: Office) -> Writable<Editions, Everyone> { Editions.rows() }
