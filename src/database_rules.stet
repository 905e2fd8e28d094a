// The rules that the database checks today, before each commit. The code keeps them by itself, so
// they only stop a bug from being saved. Keys and column checks are with their tables, in
// database.stet.
//
// Each of these is a migration, so never edit one. To replace it, move it as it is into its place
// in database.stet, with any file of its own into sql/replaced/, and write the new one here.
import sql
import server/db
import server/db_rules

// ## Units

pub const unit_is_used_once = db_rules.always(
  "unit_is_used_once",
  "purchase_line",
  """
    (select coalesce(sum(units), 0) from assignment where assignment.line_id = purchase_line.id)
    + (select coalesce(sum(upgrade.quantity), 0) from purchase_line upgrade
        join purchase_order bought on bought.id = upgrade.order_id
        where upgrade.upgrades_line_id = purchase_line.id and bought.voided_at is null)
    <= (select case when own.voided_at is null then purchase_line.quantity else 0 end
        from purchase_order own where own.id = purchase_line.order_id)
    """,
)

// This checks units_add_up and unit_is_entitled. As db_rules, they would double the time that it
// takes to shift many units.
pub const check_units = db.step("check_units", check_units_sql)
const check_units_sql: Sql = embed "sql/in_force/check_units.sql"

// ## Orders, installations and the catalog

// An audit's evidence only has ids, so what it shows of the rows that they name is final too.
pub const order_is_final = db_rules.on_update(
  "order_is_final",
  "purchase_order",
  """
    old.voided_at is null
    and (new.id, new.reference, new.supplier, new.purchased_on, new.entered_by)
      = (old.id, old.reference, old.supplier, old.purchased_on, old.entered_by)
    """,
)

pub const declaration_is_unchanged = db_rules.on_update(
  "declaration_is_unchanged",
  "installation",
  """
    old.retired_at is null
    and (new.id, new.edition_id, new.system, new.declared_by, new.declared_at)
      = (old.id, old.edition_id, old.system, old.declared_by, old.declared_at)
    """,
)

pub const line_is_final = db_rules.on_update("line_is_final", "purchase_line", "false")
pub const subsidiary_is_final = db_rules.on_update("subsidiary_is_final", "subsidiary", "false")
pub const product_is_final = db_rules.on_update("product_is_final", "product", "false")
pub const edition_is_final = db_rules.on_update("edition_is_final", "edition", "false")

// A foreign key doesn't stop one statement from deleting a row and adding another with its id.
pub const order_is_kept = db_rules.on_delete("order_is_kept", "purchase_order", "false")
pub const installation_is_kept = db_rules.on_delete("installation_is_kept", "installation", "false")
pub const line_is_kept = db_rules.on_delete("line_is_kept", "purchase_line", "false")
pub const subsidiary_is_kept = db_rules.on_delete("subsidiary_is_kept", "subsidiary", "false")
pub const product_is_kept = db_rules.on_delete("product_is_kept", "product", "false")
pub const edition_is_kept = db_rules.on_delete("edition_is_kept", "edition", "false")

// ## Audits

pub const signed_audit_is_final =
  db_rules.on_update("signed_audit_is_final", "audit", "old.status <> 'signed'")

pub const signed_audit_is_kept =
  db_rules.on_delete("signed_audit_is_kept", "audit", "old.status <> 'signed'")

pub const audit_totals_are_final = db_rules.on_update(
  "audit_totals_are_final",
  "audit",
  """
    (new.installed, new.shortfall, new.last_order_id)
      = (old.installed, old.shortfall, old.last_order_id)
    """,
)

pub const evidence_is_final = db_rules.on_update("evidence_is_final", "audit_assignment", "false")

pub const evidence_is_added_to_draft = db_rules.on_insert(
  "evidence_is_added_to_draft",
  "audit_assignment",
  "exists (select 1 from audit where audit.id = new.audit_id and audit.status = 'draft')",
)

pub const evidence_goes_with_audit = db_rules.on_delete(
  "evidence_goes_with_audit",
  "audit_assignment",
  "not exists (select 1 from audit where audit.id = old.audit_id)",
)

// This checks audit_is_of_everything when one is taken, and signed_audit_adds_up and
// signed_shortfall_is_smallest when it's signed, by the triggers that the step check_audit made. As
// db_rules, they would run a trigger for each installation and each row of evidence.
pub const check_audit_subsidiaries =
  db.step("check_audit_subsidiaries", check_audit_subsidiaries_sql)

const check_audit_subsidiaries_sql: Sql = embed "sql/in_force/check_audit_subsidiaries.sql"

// ## True-ups

pub const true_up_is_final = db_rules.on_update("true_up_is_final", "audit_tally", "false")

pub const true_up_is_added_to_draft = db_rules.on_insert(
  "true_up_is_added_to_draft",
  "audit_tally",
  "exists (select 1 from audit where audit.id = new.audit_id and audit.status = 'draft')",
)

pub const true_up_goes_with_audit = db_rules.on_delete(
  "true_up_goes_with_audit",
  "audit_tally",
  "not exists (select 1 from audit where audit.id = old.audit_id)",
)

pub const true_up_is_closed_once = db_rules.always(
  "true_up_is_closed_once",
  "audit_tally",
  "uncovered >= (select coalesce(sum(quantity), 0) from closing where tally_id = audit_tally.id)",
)

pub const closing_is_final = db_rules.on_update("closing_is_final", "closing", "false")

pub const closing_is_by_later_order = db_rules.always(
  "closing_is_by_later_order",
  "closing",
  """
    exists (select 1 from audit_tally tally join audit on audit.id = tally.audit_id
      where tally.id = closing.tally_id
        and audit.status = 'signed' and audit.last_order_id < closing.order_id)
    and exists (select 1 from purchase_order bought
      where bought.id = closing.order_id and bought.voided_at is null)
    """,
)

// This checks closing_is_within_purchase: an order isn't credited with more of a product than its
// units that fit one of the audit's installations. It runs once for each statement that adds
// closings, by the trigger that the step check_closings made.
pub const check_closings_by_key = db.step("check_closings_by_key", check_closings_by_key_sql)
const check_closings_by_key_sql: Sql = embed "sql/in_force/check_closings_by_key.sql"

// ## Outdated lines

pub const outdated_is_final = db_rules.on_update("outdated_is_final", "outdated_product", "false")

pub const outdated_goes_with_audit = db_rules.on_delete(
  "outdated_goes_with_audit",
  "outdated_product",
  "not exists (select 1 from audit where audit.id = old.audit_id)",
)

pub const outdated_line_is_not_closed = db_rules.on_insert(
  "outdated_line_is_not_closed",
  "closing",
  """
    not exists (
      select 1 from outdated_product outdated
      where outdated.audit_id = (select audit_id from audit_tally where id = new.tally_id)
        and outdated.product_id = (select product_id from edition
          where id = (select edition_id from audit_tally where id = new.tally_id)))
    """,
)
