// Who is calling, and which rows they may reach. A statement takes each table from one of these
// functions, so a handler can't forget the rule. main.stet claims who may reach them, so name a new
// one there too.

import error
import json { Json }
import keys
import sql { Everyone, Row, Rows, Writable }
import server/auth
import server/db { Tx }
import server/http { SignedIn, Staff }
import server/row
import server/tables
import server/verbs

// ## Callers

// The library knows a role by its position. An admin can't do the others' jobs.
pub type Role = owner | purchaser | auditor | admin
pub Role is Json
pub Role is Row

// Only an owner is outside the office, and only an admin is staff.
claim every role: Role {
  (Int(role) > Int(Role.owner)) == (role != :owner)
    and (Int(role) >= Int(Role.admin)) == (role == :admin)
}

// Who signed in, and with which stored token. That's none for ADMIN_TOKEN.
pub type Bearer { account_id: Int, token_hash: [u8; 32]? }

fn Bearer.account_name(self) -> Text { "{@account_id}" }

// Anyone but a system owner. They see the whole company.
pub check Office {}

pub Office is verbs.Caller<Bearer> {
  checks = ["office"]
  role = Int(Role.purchaser)
  fn admit(take by: SignedIn<Bearer>, _: (), edit _: verbs.NoDatabase) -> Office {
    claim succeeds == (by.role > Int(Role.owner))

    if by.role <= Int(Role.owner) { fail error.forbidden() }
    Office {}
  }
}

// A migration adds this account, and its token is ADMIN_TOKEN.
pub const first_admin_id = 1

data TokenOwner is Row { id: Int, role: Role }

// The first admin's token is a setting. Every other is stored, as its hash.
pub fn sign_in(request: http.SignInRequest, admin_token: keys.Key) -> auth.SignIn<Bearer> {
  proof = auth.verify_key("ADMIN_TOKEN", request.bearer(), admin_token) catch e {
    return auth.key_unavailable(e)
  }

  if proof is not none {
    admin = Bearer { account_id: first_admin_id, token_hash: none }
    return auth.by_proof_lookup_with_id(
      proof,
      _ => :found(admin, Int(Role.admin)),
      Bearer.account_name,
    )
  }

  auth.by_hash_with_id(request.bearer(), find_bearer, Bearer.account_name)
}

fn find_bearer(take hash: [u8; 32]) -> auth.LookupResult<Bearer> {
  owner = Accounts.whole().find_by_token<TokenOwner>("token_hash", hash) else return :unknown
  :found(Bearer { account_id: owner.id, token_hash: hash }, Int(owner.role))
}

// A token can be revoked after its request has signed in. So each caller who may write looks it up
// again, and keeps it from being revoked until the commit. The lock isn't a shared one, since
// overlapping requests could then put a revocation off for good.
pub fn hold_token(by: SignedIn<Bearer>, edit tx: Tx) {
  hash = by.id.token_hash else return
  held = tx.one<Int>(
    "select id from {Accounts.writable(by.owner())} where token_hash = {hash} for update"
  )
  if held is none {
    fail error.new(401, "That token has been revoked.", code: "token_revoked")
  }
}

// An admin who is making a change.
pub check Admin { staff: Staff<Bearer> }

pub Admin is verbs.Caller<Bearer> {
  checks = ["admin"]
  fn admit(take by: Staff<Bearer>, _: (), edit tx: Tx) -> Admin {
    hold_token(http.caller_of_staff(by), edit tx)
    Admin { staff: by }
  }
}

// Someone in the office who is adding to the catalog.
pub check Cataloger {}

pub Cataloger is verbs.Caller<Bearer> {
  checks = ["office"]
  role = Int(Role.purchaser)
  fn admit(take by: SignedIn<Bearer>, _: (), edit tx: Tx) -> Cataloger {
    claim if succeeds { by.role > Int(Role.owner) }

    if by.role <= Int(Role.owner) { fail error.forbidden() }
    hold_token(by, edit tx)
    Cataloger {}
  }
}

// Changes to orders, installations and audits take turns, across all copies of the server. So what
// one has read is still true when it commits. Admitting a caller who makes them waits for the turn.
pub check Turn {}

// A change may wait for others, and then match a large product or copy every assignment.
pub const turn_limits = http.Options { time_limit: 5m, cpu: longest_match, memory: 1 << 30 }
pub const longest_match = 10s

type Ledger {}
Ledger is tables.Shared { name = "ledger" }

data Account is Row { id: Int, role: Role, subsidiary_id: Int? }

fn Account.own_subsidiary(self) -> Int {
  @subsidiary_id else panic("a constraint gives each owner a subsidiary")
}

fn account_of(by: SignedIn<Bearer>, edit tx: Tx) -> Account {
  row.required(tx.one<Account>("select * from {Accounts.readable(by.owner())}"))
}

// Whether this call found the account to be the caller's, with that role.
spec fn is_caller(id: Int, role: Role) -> Bool {
  any account_of(_, _) returned account { account.id == id and account.role == role }
}

fn wait_for_turn(by: SignedIn<Bearer>, edit tx: Tx, role: Role) -> (Account, Turn) {
  account = account_of(by, edit tx)
  if account.role != role { fail error.forbidden() }
  _ = row.required(tx.one<Int>("select id from {Ledger.rows()} for update"))
  hold_token(by, edit tx)  // This comes second, so that a revocation needn't wait for the queue.
  (account, Turn {})
}

pub check Purchaser { pub readonly id: Int, pub readonly turn: Turn }

pub Purchaser is verbs.Caller<Bearer> {
  checks = ["purchaser"]
  fn admit(take by: SignedIn<Bearer>, _: (), edit tx: Tx) -> Purchaser {
    claim if succeeds { is_caller(result.id, :purchaser) }

    (account, turn) = wait_for_turn(by, edit tx, :purchaser)
    Purchaser { id: account.id, turn }
  }
}

pub check Auditor { pub readonly id: Int, pub readonly turn: Turn }

pub Auditor is verbs.Caller<Bearer> {
  checks = ["auditor"]
  fn admit(take by: SignedIn<Bearer>, _: (), edit tx: Tx) -> Auditor {
    claim if succeeds { is_caller(result.id, :auditor) }

    (account, turn) = wait_for_turn(by, edit tx, :auditor)
    Auditor { id: account.id, turn }
  }
}

pub check Owner { pub readonly id: Int, pub readonly subsidiary_id: Int, pub readonly turn: Turn }

pub Owner is verbs.Caller<Bearer> {
  checks = ["owner"]
  fn admit(take by: SignedIn<Bearer>, _: (), edit tx: Tx) -> Owner {
    claim if succeeds { is_caller(result.id, :owner) }
    claim if succeeds {
      any account_of(_, _) returned account { account.subsidiary_id == some(result.subsidiary_id) }
    }

    (account, turn) = wait_for_turn(by, edit tx, :owner)
    Owner { id: account.id, subsidiary_id: account.own_subsidiary(), turn }
  }
}

// An admin who is moving an installation. Unlike an admin's other changes, that takes a turn.
pub check Mover { pub readonly turn: Turn }

pub Mover is verbs.Caller<Bearer> {
  checks = ["admin"]
  fn admit(take by: Staff<Bearer>, _: (), edit tx: Tx) -> Mover {
    claim if succeeds {
      any account_of(_, _) returned account { account.role == :admin }
    }

    (_, turn) = wait_for_turn(http.caller_of_staff(by), edit tx, :admin)
    Mover { turn }
  }
}

// Anyone who is signed in. A system owner is limited to one subsidiary.
pub check Viewer { limited_to: Int? }

pub Viewer is verbs.Caller<Bearer> {
  checks = []
  fn admit(take by: SignedIn<Bearer>, _: (), edit tx: Tx) -> Viewer {
    claim if succeeds {
      any account_of(_, _) returned account {
        if account.role is :owner {
          result.limited_to is not none and result.limited_to == account.subsidiary_id
        } else {
          result.limited_to is none
        }
      }
    }

    account = account_of(by, edit tx)
    Viewer { limited_to: if account.role is :owner { account.own_subsidiary() } else { none } }
  }
}

// ## Accounts

pub type Accounts {}

Accounts is tables.OfMember {
  name = "account"
  member_column = "id"
}

pub fn accounts(staff: Staff<Bearer>) -> Rows<Accounts> {
  Accounts.whole().for_staff(staff).read_only()
}

pub fn accounts_to_edit(admin: Admin) -> Writable<Accounts, Everyone> {
  Accounts.whole().for_staff(admin.staff)
}

// A signed audit's evidence shows the columns that are listed as `fixed` below, so no statement may
// update them.

// ## The catalog, which anyone who is signed in may read

pub type Subsidiaries {}

Subsidiaries is tables.Shared {
  name = "subsidiary"
  fixed = ["name"]
}

pub fn subsidiaries() -> Rows<Subsidiaries> { Subsidiaries.rows().read_only() }
pub fn subsidiaries_to_edit(_: Admin) -> Writable<Subsidiaries, Everyone> { Subsidiaries.rows() }

pub type Products {}

Products is tables.Shared {
  name = "product"
  fixed = ["name", "cores_per_unit", "minimum_cores"]
}

pub fn products() -> Rows<Products> { Products.rows().read_only() }
pub fn products_to_edit(_: Cataloger) -> Writable<Products, Everyone> { Products.rows() }

pub type Editions {}

Editions is tables.Shared {
  name = "edition"
  fixed = ["name", "product_id"]
}

pub fn editions() -> Rows<Editions> { Editions.rows().read_only() }
pub fn editions_to_edit(_: Cataloger) -> Writable<Editions, Everyone> { Editions.rows() }

// ## Purchases

pub type Orders {}

Orders is tables.Shared {
  name = "purchase_order"
  fixed = ["reference", "supplier", "purchased_on"]
}

pub fn orders() -> Rows<Orders> { Orders.rows().read_only() }
pub fn orders_to_edit(_: Purchaser) -> Writable<Orders, Everyone> { Orders.rows() }

pub type Lines {}
Lines is tables.Shared { name = "purchase_line" }

pub fn lines() -> Rows<Lines> { Lines.rows().read_only() }
pub fn lines_to_edit(_: Purchaser) -> Writable<Lines, Everyone> { Lines.rows() }

// The lines that grant rights, and consume units if they're upgrades.
pub fn lines_in_force() -> Rows<Lines> {
  lines().where("""
    exists (select 1 from {orders()} bought
      where bought.id = purchase_line.order_id and bought.voided_at is null)
    """)
}

// ## Installations

pub type Installations {}

Installations is tables.Shared {
  name = "installation"
  fixed = ["edition_id", "system", "declared_by", "declared_at"]
}

pub fn own_installations(owner: Owner) -> Writable<Installations, Everyone> {
  Installations.rows().restrict_to("subsidiary_id = {owner.subsidiary_id}")
}

pub fn installations_to_move(_: Mover) -> Writable<Installations, Everyone> { Installations.rows() }

pub fn visible_installations(viewer: Viewer) -> Rows<Installations> {
  rows = Installations.rows().read_only()
  if viewer.limited_to is some(id) { rows.where("subsidiary_id = {id}") } else { rows }
}

pub fn all_installations(_: Office) -> Rows<Installations> { Installations.rows().read_only() }

// Everyone's. package.stet says which modules may call this.
pub fn installations_to_count() -> Rows<Installations> { Installations.rows().read_only() }

// ## Assignments

pub type Assignments {}
Assignments is tables.Shared { name = "assignment" }

pub fn visible_assignments(viewer: Viewer) -> Rows<Assignments> {
  rows = Assignments.rows().read_only()
  if viewer.limited_to is some(id) { rows.where("subsidiary_id = {id}") } else { rows }
}

// Everyone's. package.stet says which modules may call this.
pub fn assignments_to_count() -> Rows<Assignments> { Assignments.rows().read_only() }

// A change at one subsidiary may move licenses at all of them. An owner has a turn too, so
// main.stet claims which functions may call this.
pub fn assignable(_: Turn) -> Writable<Assignments, Everyone> { Assignments.rows() }

// ## Audits

pub type Audits {}
Audits is tables.Shared { name = "audit" }

pub fn audits() -> Rows<Audits> { Audits.rows().read_only() }
pub fn audits_to_edit(_: Auditor) -> Writable<Audits, Everyone> { Audits.rows() }

// An order makes the drafts stale, and can't sign one.
pub fn drafts_to_mark(_: Purchaser) -> Writable<Audits, Everyone> {
  Audits.rows().restrict_to("status <> 'signed'")
}

pub type AuditAssignments {}
AuditAssignments is tables.Shared { name = "audit_assignment" }

pub fn audit_assignments() -> Rows<AuditAssignments> { AuditAssignments.rows().read_only() }

pub fn audit_assignments_to_edit(_: Auditor) -> Writable<AuditAssignments, Everyone> {
  AuditAssignments.rows()
}

pub type Tallies {}
Tallies is tables.Shared { name = "audit_tally" }

pub fn tallies() -> Rows<Tallies> { Tallies.rows().read_only() }
pub fn tallies_to_edit(_: Auditor) -> Writable<Tallies, Everyone> { Tallies.rows() }

pub type Closings {}
Closings is tables.Shared { name = "closing" }

pub fn closings() -> Rows<Closings> { Closings.rows().read_only() }
pub fn closings_to_edit(_: Purchaser) -> Writable<Closings, Everyone> { Closings.rows() }

pub type Outdated {}
Outdated is tables.Shared { name = "outdated_product" }

pub fn outdated() -> Rows<Outdated> { Outdated.rows().read_only() }
pub fn outdated_to_edit(_: Purchaser) -> Writable<Outdated, Everyone> { Outdated.rows() }

pub type Checkpoints {}
Checkpoints is tables.Shared { name = "true_up_checkpoint" }

pub fn checkpoints(_: Purchaser) -> Writable<Checkpoints, Everyone> { Checkpoints.rows() }
