// The database's history. database_rules.stet has the rules that are in force, and any rule that's
// written out here has since been replaced.
import sql
import server/db
import server/db_rules
import server/idempotency_sql
import ./database_rules as rules

pub type Migrations {}

// At startup the server runs any of these that it hasn't run before. To change a table, add a step
// at the end, and never edit one that has run.
pub Migrations is db.Schema {
  steps = [
    // Another app has another id, so neither starts on the other's database.
    db.app_id("284e83ebdc636064"),
    idempotency_sql.create_table,
    db.step(
      "create_subsidiary",
      """
        create table subsidiary (
          id bigserial primary key,
          name text not null,
          name_key text not null unique)
        """,
    ),
    db.step(
      "create_account",
      """
        create table account (
          id bigserial primary key,
          name text not null,
          role text not null,
          subsidiary_id bigint references subsidiary,
          token_hash bytea unique,
          check ((role = 'owner') = (subsidiary_id is not null)));
        insert into account (name, role) values ('admin', 'admin')
        """,
    ),
    db.step(
      "create_product",
      """
        create table product (
          id bigserial primary key,
          name text not null,
          name_key text not null unique);
        create table edition (
          id bigserial primary key,
          product_id bigint not null references product,
          name text not null,
          name_key text not null,
          rank bigint not null,
          unique (product_id, name_key),
          unique (product_id, rank))
        """,
    ),
    db.step(
      "create_purchase_order",
      """
        create table ledger (id bigint primary key);
        insert into ledger values (1);
        create table purchase_order (
          id bigserial primary key,
          reference text not null,
          reference_key text not null constraint reference_once unique,
          supplier text not null,
          purchased_on date not null,
          entered_by bigint not null references account,
          entered_at timestamptz not null default now());
        create table purchase_line (
          id bigserial primary key,
          order_id bigint not null references purchase_order,
          edition_id bigint not null references edition,
          quantity bigint not null check (quantity > 0),
          downgrade_ids bigint[] not null,
          subsidiary_ids bigint[]);
        create index on purchase_line (order_id);
        create index on purchase_line (edition_id)
        """,
    ),
    db.step(
      "create_installation",
      """
        create table installation (
          id bigserial primary key,
          subsidiary_id bigint not null references subsidiary,
          edition_id bigint not null references edition,
          system text not null,
          system_key text not null,
          declared_by bigint not null references account,
          declared_at timestamptz not null default now(),
          retired_by bigint references account,
          retired_at timestamptz);
        create unique index declared_once on installation (subsidiary_id, system_key, edition_id)
          where retired_at is null
        """,
    ),
    db.step(
      "add_assignment",
      """
        alter table installation
          add line_id bigint references purchase_line,
          add constraint retired_has_no_license check (retired_at is null or line_id is null);
        create index on installation (line_id);
        create index on installation (edition_id, subsidiary_id, line_id, id)
          where retired_at is null
        """,
    ),
    db.step(
      "add_upgrade",
      """
        alter table purchase_line add upgrades_line_id bigint references purchase_line;
        create index on purchase_line (upgrades_line_id)
        """,
    ),
    db.step(
      "add_void",
      """
        alter table purchase_order
          add voided_by bigint references account,
          add voided_at timestamptz,
          drop constraint reference_once;
        create unique index reference_once on purchase_order (reference_key) where voided_at is null
        """,
    ),
    db_rules.always(
      "units_are_used_once",
      "purchase_line",
      """
        (select count(*) from installation where installation.line_id = purchase_line.id)
        + (select coalesce(sum(upgrade.quantity), 0) from purchase_line upgrade
            join purchase_order bought on bought.id = upgrade.order_id
            where upgrade.upgrades_line_id = purchase_line.id and bought.voided_at is null)
        <= (select case when own.voided_at is null then purchase_line.quantity else 0 end
            from purchase_order own where own.id = purchase_line.order_id)
        """,
    ),
    db_rules.on_insert("installation_starts_uncovered", "installation", "new.line_id is null"),
    db_rules.on_update(
      "license_is_entitled",
      "installation",
      """
        new.line_id is null or exists (
          select 1 from purchase_line line
          where line.id = new.line_id
            and (line.edition_id = new.edition_id or new.edition_id = any(line.downgrade_ids))
            and (line.subsidiary_ids is null or new.subsidiary_id = any(line.subsidiary_ids)))
        """,
    ),
    rules.line_is_final,
    db.step(
      "create_audit",
      """
        create table audit (
          id bigserial primary key,
          name text not null,
          status text not null default 'draft',
          installed bigint not null,
          shortfall bigint not null,
          taken_by bigint not null references account,
          taken_at timestamptz not null default now(),
          signed_by bigint references account,
          signed_at timestamptz,
          check ((status = 'signed') = (signed_by is not null and signed_at is not null)));
        create table audit_assignment (
          audit_id bigint not null references audit on delete cascade,
          installation_id bigint not null references installation,
          line_id bigint references purchase_line,
          primary key (audit_id, installation_id))
        """,
    ),
    rules.signed_audit_is_final,
    rules.signed_audit_is_kept,
    rules.evidence_is_final,
    rules.evidence_is_added_to_draft,
    rules.evidence_goes_with_audit,
    db.step(
      "create_true_up",
      """
        alter table audit add last_order_id bigint not null;
        create table audit_tally (
          id bigserial primary key,
          audit_id bigint not null references audit on delete cascade,
          edition_id bigint not null references edition,
          subsidiary_id bigint not null references subsidiary,
          installed bigint not null,
          uncovered bigint not null,
          unique (audit_id, edition_id, subsidiary_id));
        create index on audit_tally (edition_id);
        create table closing (
          tally_id bigint not null references audit_tally,
          order_id bigint not null references purchase_order,
          quantity bigint not null check (quantity > 0),
          primary key (tally_id, order_id));
        create index on closing (order_id)
        """,
    ),
    rules.true_up_is_final,
    rules.true_up_is_closed_once,
    db.step(
      "create_checkpoint",
      """
        create table true_up_checkpoint (
          product_id bigint not null references product,
          audit_id bigint not null references audit,
          order_id bigint not null references purchase_order,
          line_count bigint not null,
          standing text not null,
          primary key (product_id, audit_id, order_id))
        """,
    ),
    db.step(
      "index_evidence_by_line",
      "create index concurrently if not exists evidence_by_line on audit_assignment (line_id, audit_id)",
    ),
    rules.true_up_is_added_to_draft,
    rules.true_up_goes_with_audit,
    db_rules.on_update(
      "declaration_is_final",
      "installation",
      """
        old.retired_at is null
        and (new.id, new.subsidiary_id, new.edition_id, new.system, new.declared_by, new.declared_at)
          = (old.id, old.subsidiary_id, old.edition_id, old.system, old.declared_by, old.declared_at)
        """,
    ),
    rules.order_is_final,
    rules.subsidiary_is_final,
    rules.product_is_final,
    rules.edition_is_final,
    rules.installation_is_kept,
    rules.order_is_kept,
    rules.line_is_kept,
    rules.subsidiary_is_kept,
    rules.product_is_kept,
    rules.edition_is_kept,
    rules.closing_is_final,
    rules.closing_is_by_later_order,
    // This is only for new closings, since those that earlier releases worked out aren't corrected.
    db_rules.on_insert(
      "closing_is_within_purchase",
      "closing",
      """
        exists (
          select 1 from audit_tally own join edition listed on listed.id = own.edition_id
          where own.id = new.tally_id
            and (select coalesce(sum(closing.quantity), 0) from closing
                join audit_tally tally on tally.id = closing.tally_id
                join edition on edition.id = tally.edition_id
                where closing.order_id = new.order_id
                  and tally.audit_id = own.audit_id and edition.product_id = listed.product_id)
              <= (select coalesce(sum(line.quantity), 0) from purchase_line line
                join edition on edition.id = line.edition_id
                where line.order_id = new.order_id and edition.product_id = listed.product_id
                  and exists (select 1 from audit_tally fitted
                    where fitted.audit_id = own.audit_id
                      and fitted.edition_id = any(line.downgrade_ids || line.edition_id)
                      and (line.subsidiary_ids is null
                        or fitted.subsidiary_id = any(line.subsidiary_ids)))))
        """,
    ),
    rules.audit_totals_are_final,
    db.step("check_audit", check_audit),
    // A stored token would outlast a change of ADMIN_TOKEN.
    db.step(
      "store_no_token_for_first_admin",
      """
        update account set token_hash = null where id = 1;
        alter table account add constraint first_admin_has_no_stored_token
          check (id <> 1 or token_hash is null)
        """,
    ),
    // This takes over from a rule that added up all of an order's closings again for each of them.
    db.step("check_closings", check_closings),
    db_rules.drop("closing_is_within_purchase"),
    // An older build would go on closing outdated lines, so it must not start.
    db.step(
      "create_outdated_product",
      """
        create table outdated_product (
          product_id bigint not null references product,
          audit_id bigint not null references audit on delete cascade,
          primary key (audit_id, product_id))
        """,
    ).block_rollback(),
    rules.outdated_is_final,
    rules.outdated_goes_with_audit,
    rules.outdated_line_is_not_closed,
    // For the voids that are already on file, only the times say whether the audit came first.
    db.step(
      "fill_outdated_product",
      """
        insert into outdated_product (audit_id, product_id)
        select distinct audit.id, edition.product_id from purchase_line line
        join edition on edition.id = line.edition_id
        join purchase_order bought on bought.id = line.order_id
        join audit on audit.last_order_id >= bought.id and audit.taken_at <= bought.voided_at
        where line.upgrades_line_id is not null
        on conflict do nothing
        """,
    ),
    // Two stored names may now have one key, so it goes beside the key that has to be unique. The
    // catalog's rules refuse every update, and are off while that column is filled.
    db.step("create_refolded", refolded),
    db.step(
      "refold_subsidiary",
      """
        alter table subsidiary add refolded_key text, disable trigger user;
        update subsidiary set refolded_key = refolded(name_key);
        alter table subsidiary enable trigger user
        """,
    ),
    db.step(
      "refold_product",
      """
        alter table product add refolded_key text, disable trigger user;
        update product set refolded_key = refolded(name_key);
        alter table product enable trigger user
        """,
    ),
    db.step(
      "refold_edition",
      """
        alter table edition add refolded_key text, disable trigger user;
        update edition set refolded_key = refolded(name_key);
        alter table edition enable trigger user
        """,
    ),
    db.step(
      "refold_order",
      """
        alter table purchase_order add refolded_key text;
        create index on purchase_order (refolded_key) where refolded_key is not null;
        update purchase_order set refolded_key = refolded(reference_key)
        where voided_at is null and refolded(reference_key) is not null
        """,
    ),
    db.step(
      "refold_installation",
      """
        alter table installation add refolded_key text;
        create index on installation (subsidiary_id, refolded_key) where refolded_key is not null;
        update installation set refolded_key = refolded(system_key)
        where retired_at is null and refolded(system_key) is not null
        """,
    ),
    rules.check_closings_by_key,
    // An older build would cover any number of cores with one unit, so it must not start.
    db.step(
      "add_per_core",
      """
        alter table product
          add cores_per_unit bigint check (cores_per_unit between 1 and 1024),
          add minimum_cores bigint check (minimum_cores between 1 and 1024),
          add check ((cores_per_unit is null) = (minimum_cores is null))
        """,
    ).block_rollback(),
    db.step(
      "add_cores",
      "alter table installation add cores bigint check (cores between 1 and 1024)",
    ),
    // An installation has a row for each line that gives it units, and one with no line for those
    // that it's missing. Each repeats its edition and subsidiary, so the matching needs no join.
    db_rules.drop("units_are_used_once"),
    db_rules.drop("installation_starts_uncovered"),
    db_rules.drop("license_is_entitled"),
    db.step(
      "create_assignment",
      """
        create table assignment (
          id bigserial primary key,
          installation_id bigint not null references installation,
          edition_id bigint not null,
          subsidiary_id bigint not null,
          line_id bigint references purchase_line,
          units bigint not null check (units > 0));
        insert into assignment (installation_id, edition_id, subsidiary_id, line_id, units)
        select id, edition_id, subsidiary_id, line_id, 1 from installation
        where retired_at is null order by id;
        create unique index on assignment (installation_id, coalesce(line_id, 0));
        create index on assignment (line_id, edition_id, subsidiary_id, installation_id);
        create index on assignment (edition_id, subsidiary_id, line_id, installation_id);
        alter table installation drop line_id;
        create index on installation (edition_id, subsidiary_id, id) where retired_at is null;
        analyze assignment
        """,
    ),
    rules.unit_is_used_once,
    rules.check_units,
    db.step(
      "count_evidence_in_units",
      """
        alter table audit_assignment
          add units bigint not null default 1 check (units > 0),
          add cores bigint,
          drop constraint audit_assignment_pkey;
        create unique index on audit_assignment (audit_id, installation_id, coalesce(line_id, 0))
        """,
    ),
    db.step("check_audit_units", check_audit_units),
    // No installation has moved yet, so each is where its audits saw it. An older build would show
    // a moved one's new subsidiary in a signed audit, so it must not start.
    db.step(
      "add_evidence_subsidiary",
      """
        alter table audit_assignment add subsidiary_id bigint, disable trigger user;
        update audit_assignment
        set subsidiary_id = (select subsidiary_id from installation where id = installation_id);
        alter table audit_assignment alter subsidiary_id set not null, enable trigger user;
        analyze audit_assignment
        """,
    ).block_rollback(),
    rules.check_audit_subsidiaries,
    // This is declaration_is_final without the subsidiary, which evidence now has its own copy of.
    rules.declaration_is_unchanged,
    db_rules.drop("declaration_is_final"),
  ]
}

const check_audit: Sql = embed "sql/replaced/check_audit.sql"
const check_audit_units: Sql = embed "sql/replaced/check_audit_units.sql"
const check_closings: Sql = embed "sql/replaced/check_closings.sql"
const refolded: Sql = embed "sql/refolded.sql"
