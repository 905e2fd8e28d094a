import keys
import server/scenarios
import server/test_db
import ./scene {
  Wanted, broken_by, broken_by_assigning, install, is_saved, new_company, test_keys, with_server,
}

with scenarios, Keys, keys.KeyChecks = test_keys()

const rules_source: Str = embed "database_rules.stet"
const files_in_force = embed "sql/in_force/"

test "database_rules.stet has just the rules that the migrations leave in force" {
  declared = rules_source.split_text("pub const ")
    .filter(it => it.cut('=').1.map(value => value.trim().starts_with("db_rules.")) == true)
    .map(it => copy it.cut(' ').0)
  with_server(() => {
    with db.Pool = db.new_pool(), db.Db = test_db.of_scene() {
      in_force = db.all<Text>("""
        select distinct substring(tgname::text from 'st_rule_(.*)_[0-9]+') from pg_trigger
        where starts_with(tgname::text, 'st_rule_')
        """)
      expect in_force.sorted() == declared.sorted()

      bodies = db.all<Text>("""
        select distinct prosrc from pg_trigger join pg_proc on pg_proc.oid = tgfoid
        where not tgisinternal and not starts_with(tgname::text, 'st_rule_')
        """)
      expect bodies.sorted() == files_in_force.flat_map(it => function_bodies(it.1)).sorted()
    }
  })
}

// Each is between a pair of $$.
fn function_bodies(file: [u8]) -> List<Text> {
  pieces = file.utf8_lossy().split_text("$$").map(it => copy it)
  pieces.chunks(2).filter_map(pair => copy pair.get(1))
}

test "the database refuses a unit that's used twice, consumed, void or not entitled" {
  with_server(() => {
    it = new_company()
    line = Wanted { edition_id: it.v1, subsidiaries: :only([it.mobile]) }
    _ = it.order("PO-1", [line, line])
    _ = it.order("PO-2", [Wanted { edition_id: it.v2, upgrades_line_id: 2 }])
    for system in ["a", "b"] { _ = install(it.mobile_owner, system, it.v1) }
    _ = install(it.cloud_owner, "c", it.v1)

    expect broken_by_assigning([1, 1, 0]) == "unit_is_used_once"
    expect broken_by_assigning([1, 2, 0]) == "unit_is_used_once"
    expect broken_by_assigning([1, 3, 0]) == "unit_is_entitled"
    expect broken_by_assigning([0, 0, 1]) == "unit_is_entitled"
    expect broken_by("update assignment set line_id = 3 where installation_id = 2")
      == "unit_is_entitled"
    expect broken_by("update assignment set subsidiary_id = 1 where installation_id = 3")
      == "unit_is_entitled"
    expect broken_by("""
      with gone as (delete from assignment where installation_id = 3 returning *)
      insert into assignment select id, installation_id, edition_id, 1, line_id, units from gone
      """)
      == "unit_is_entitled"
    expect broken_by("update installation set subsidiary_id = 2") == "unit_is_entitled"
    expect broken_by("""
      with moved as (update installation set subsidiary_id = 2 where id = 1)
      update assignment set subsidiary_id = 2 where installation_id = 1
      """)
      == "unit_is_entitled"
    expect broken_by("update purchase_order set voided_at = now() where id = 1")
      == "unit_is_used_once"
    expect broken_by("update purchase_line set quantity = 9") == "line_is_final"
    expect broken_by("""
      insert into purchase_line (order_id, edition_id, quantity, downgrade_ids, upgrades_line_id)
      select order_id, 3, 1, downgrade_ids, 2 from purchase_line where id = 3
      """)
      == "unit_is_used_once"
    expect broken_by_assigning([0, 1, 0]) is none
  })
}

test "the database keeps what an installation has and is missing equal to what it needs" {
  with_server(() => {
    it = new_company()
    _ = it.order("PO-1", [Wanted { edition_id: it.v1, quantity: 9 }])
    for edition_id in [it.v1, it.v2] { _ = install(it.mobile_owner, "a", edition_id) }

    expect broken_by("update assignment set units = 2 where line_id = 1") == "units_add_up"
    expect broken_by("delete from assignment where line_id is null") == "units_add_up"
    expect broken_by("update installation set retired_at = now() where id = 1") == "units_add_up"
    expect broken_by("""
      insert into installation (subsidiary_id, edition_id, system, system_key, declared_by)
      values (1, 1, 'b', 'b', 4)
      """)
      == "units_add_up"
  })
}

test "the database refuses any change to a signed audit" {
  with_server(() => {
    it = new_company()
    _ = it.order("PO-1", [Wanted { edition_id: it.v1 }])
    _ = install(it.mobile_owner, "a", it.v1)
    _ = it.signed_audit()
    _ = install(it.mobile_owner, "b", it.v1)

    expect broken_by("update audit set name = 'another'") == "signed_audit_is_final"
    expect broken_by("delete from audit") == "signed_audit_is_kept"
    expect broken_by("update audit_assignment set line_id = null") == "evidence_is_final"
    expect broken_by("update audit_assignment set subsidiary_id = 2") == "evidence_is_final"
    expect broken_by("delete from audit_assignment") == "evidence_goes_with_audit"
    expect broken_by("insert into audit_assignment values (1, 2, null, 1, null, 1)")
      == "evidence_is_added_to_draft"
    expect broken_by("update audit_tally set uncovered = 1") == "true_up_is_final"
    expect broken_by("delete from audit_tally") == "true_up_goes_with_audit"
    expect broken_by("""
      insert into audit_tally (audit_id, edition_id, subsidiary_id, installed, uncovered)
      values (1, 2, 1, 1, 1)
      """)
      == "true_up_is_added_to_draft"

    _ = it.order("PO-2", [Wanted { edition_id: it.v1 }])
    expect broken_by("insert into closing values (1, 2, 1)")
      == "true_up_is_closed_once"  // Nothing was short.

    draft = it.draft_audit()
    expect is_saved("delete from audit where id = {draft}")
  })
}

test "the database refuses a change to any row that a signed audit's evidence shows" {
  with_server(() => {
    it = new_company()
    _ = it.order("PO-1", [Wanted { edition_id: it.v1 }])
    _ = install(it.mobile_owner, "a", it.v2)
    _ = it.signed_audit()

    expect broken_by("update installation set system = 'b'") == "declaration_is_unchanged"
    expect broken_by("update installation set edition_id = 3") == "declaration_is_unchanged"
    expect broken_by("update installation set declared_by = 5") == "declaration_is_unchanged"
    expect broken_by("update installation set declared_at = declared_at - interval '1 day'")
      == "declaration_is_unchanged"
    expect broken_by("update purchase_order set reference = 'PO-2'") == "order_is_final"
    expect broken_by("update purchase_order set supplier = 'another'") == "order_is_final"
    expect broken_by("update purchase_order set purchased_on = purchased_on - 1")
      == "order_is_final"
    expect broken_by("update subsidiary set name = 'another'") == "subsidiary_is_final"
    expect broken_by("update product set name = 'another'") == "product_is_final"
    expect broken_by("update edition set name = 'another'") == "edition_is_final"

    // Nor can a row be swapped for another.
    expect broken_by("""
      with gone as (delete from installation returning *)
      insert into installation (id, subsidiary_id, edition_id, system, system_key, declared_by)
      select id, subsidiary_id, edition_id, 'b', 'b', declared_by from gone
      """)
      == "installation_is_kept"
    expect broken_by("""
      with gone as (delete from purchase_order returning *)
      insert into purchase_order (id, reference, reference_key, supplier, purchased_on, entered_by)
      select id, 'PO-2', 'po-2', supplier, purchased_on, entered_by from gone
      """)
      == "order_is_kept"
    expect broken_by("""
      with gone as (delete from product returning *)
      insert into product select id, 'another', 'another' from gone
      """)
      == "product_is_kept"
    expect broken_by("delete from purchase_line") == "line_is_kept"
    expect broken_by("delete from edition where id = 3") == "edition_is_kept"
    _ = scene.new_subsidiary("Unused")
    expect broken_by("delete from subsidiary where id = 3") == "subsidiary_is_kept"

    // Retiring and voiding change nothing that it shows, and can't be undone.
    expect is_saved(
      "with freed as (delete from assignment) update installation set retired_at = now()"
    )
    expect is_saved("update purchase_order set voided_at = now()")
    expect broken_by("update installation set retired_at = null") == "declaration_is_unchanged"
    expect broken_by("update installation set subsidiary_id = 2") == "declaration_is_unchanged"
    expect broken_by("update purchase_order set voided_at = null") == "order_is_final"
  })
}

// Replaces all the closings. The true-ups' lines are numbered by audit, and then by edition.
fn broken_by_closings(order_id: Int, tally_ids: [Int]) -> Text? {
  expect is_saved("delete from closing")
  broken_by("insert into closing select unnest({tally_ids}::bigint[]), {order_id}, 1")
}

test "the database only lets a line be closed by an order in force from after its signed audit" {
  with_server(() => {
    it = new_company()
    for system in ["a", "b"] { _ = install(it.mobile_owner, system, it.v1) }
    _ = it.order("PO-1", [Wanted { edition_id: it.v1 }])
    _ = (it.signed_audit(), it.draft_audit())
    for reference in ["PO-2", "PO-3"] { _ = it.order(reference, [Wanted { edition_id: it.v1 }]) }
    _ = it.void(2)

    expect broken_by_closings(1, [1]) == "closing_is_by_later_order"
    expect broken_by_closings(2, [1]) == "closing_is_by_later_order"
    expect broken_by_closings(3, [2]) == "closing_is_by_later_order"
    expect broken_by_closings(3, [1]) is none

    expect broken_by("update closing set quantity = 1") == "closing_is_final"
    scene.uncover_all()
    expect broken_by("update purchase_order set voided_at = now() where id = 3")
      == "closing_is_by_later_order"
  })
}

test "the database only credits an order with its units that fit one of the audit's installations" {
  with_server(() => {
    it = new_company()
    editor = scene.new_product("Editor", ["1"])[0]
    for edition_id in [it.v1, it.v2, editor] { _ = install(it.mobile_owner, "a", edition_id) }
    _ = (it.signed_audit(), it.signed_audit())
    _ = it.order("PO-1", [
      Wanted { edition_id: it.v3, downgrade_ids: [it.v1, it.v2] },
      Wanted { edition_id: it.v3 },
      Wanted { edition_id: it.v1, subsidiaries: :only([it.cloud]) },
      Wanted { edition_id: editor, quantity: 9 },
    ])
    _ = it.order("PO-2", [Wanted { edition_id: it.v3 }, Wanted { edition_id: editor }])

    expect broken_by_closings(1, [1, 2]) == "closing_is_within_purchase"
    expect broken_by_closings(2, [1]) == "closing_is_within_purchase"
    expect broken_by_closings(1, [1, 3, 5, 6]) is none

    // What earlier statements have saved counts too.
    expect broken_by("insert into closing values (2, 1, 1)") == "closing_is_within_purchase"
  })
}

test "the database keeps a line outdated, and lets nothing more close it" {
  with_server(() => {
    it = new_company()
    editor = scene.new_product("Editor", ["1"])[0]
    _ = it.order("PO-1", [Wanted { edition_id: it.v1 }])
    _ = it.order("PO-2", [Wanted { edition_id: it.v2, upgrades_line_id: 1 }])
    for edition_id in [it.v3, editor] { _ = install(it.mobile_owner, "a", edition_id) }
    _ = (it.signed_audit(), it.void(2), it.signed_audit())
    _ = it.order("PO-3", [Wanted { edition_id: it.v3 }, Wanted { edition_id: editor }])

    expect broken_by_closings(3, [1]) == "outdated_line_is_not_closed"
    expect broken_by_closings(3, [2, 3, 4]) is none
    expect broken_by("update outdated_product set audit_id = 2") == "outdated_is_final"
    expect broken_by("delete from outdated_product") == "outdated_goes_with_audit"
  })
}

// ## What an auditor signs

fn broken_by_signing(audit_id: Int) -> Text? {
  broken_by(
    "update audit set status = 'signed', signed_by = 3, signed_at = now() where id = {audit_id}"
  )
}

test "the database refuses to sign a shortfall that rearranging would make smaller" {
  with_server(() => {
    it = new_company()
    _ = it.order("PO-1", [
      Wanted { edition_id: it.v3, downgrade_ids: [it.v2] },
      Wanted { edition_id: it.v2, downgrade_ids: [it.v1] },
      Wanted { edition_id: it.v1, subsidiaries: :only([it.mobile]) },
    ])
    for edition_id in [it.v3, it.v2, it.v1] { _ = install(it.mobile_owner, "a", edition_id) }
    _ = install(it.cloud_owner, "a", it.v1)

    // Each installation's line, or 0 for none. The first leaves line 3 spare, two moves away.
    for (line_ids, broken) in [
      ([0, 1, 2, 0], some("signed_shortfall_is_smallest")),
      ([0, 2, 3, 0], some("signed_shortfall_is_smallest")),
      ([1, 2, 0, 0], some("signed_shortfall_is_smallest")),
      ([1, 2, 3, 0], none),
      ([0, 1, 3, 2], none),
    ] {
      expect broken_by_assigning(line_ids) is none
      expect broken_by_signing(it.draft_audit()) == broken
    }
  })
}

test "an auditor can't sign a shortfall that a bug has left too large" {
  with_server(() => {
    it = new_company()
    _ = it.order("PO-1", [Wanted { edition_id: it.v1 }])
    _ = install(it.mobile_owner, "a", it.v1)
    scene.uncover_all()

    id = it.draft_audit()
    expect it.sign(id).status() == 500
    expect it.auditor.get("/audits/{id}").text_at("status") == "draft"
  })
}

test "the database refuses to sign evidence that the orders have left behind" {
  with_server(() => {
    it = new_company()
    _ = it.order("PO-1", [Wanted { edition_id: it.v1 }])
    _ = install(it.mobile_owner, "a", it.v1)
    before_order = it.draft_audit()
    _ = it.order("PO-2", [Wanted { edition_id: it.v3 }])
    expect broken_by_signing(before_order) == "signed_audit_adds_up"

    before_void = it.draft_audit()
    _ = it.void(1)
    expect broken_by_signing(before_void) == "signed_shortfall_is_smallest"
  })
}

test "the database refuses an audit that leaves something out, or doesn't add up" {
  with_server(() => {
    it = new_company()
    _ = install(it.mobile_owner, "a", it.v1)
    (with_extra_line, with_extra_evidence) = (it.draft_audit(), it.draft_audit())
    expect broken_by("""
      insert into audit (name, taken_by, installed, shortfall, last_order_id)
      values ('no evidence', 3, {each(0, 1)}, 0, 0)
      """)
      == "audit_is_of_everything"
    expect broken_by("update audit set shortfall = 0") == "audit_totals_are_final"

    expect is_saved("""
      insert into audit_tally (audit_id, edition_id, subsidiary_id, installed, uncovered)
      values ({with_extra_line}, 2, 1, 0, 1)
      """)
    expect broken_by_signing(with_extra_line) == "signed_audit_adds_up"

    later = install(it.mobile_owner, "b", it.v1)
    expect is_saved(
      "insert into audit_assignment values ({with_extra_evidence}, {later}, null, 1, null, 1)"
    )
    expect broken_by_signing(with_extra_evidence) == "signed_audit_adds_up"
  })
}

test "the database refuses an audit that has an installation at another subsidiary" {
  with_server(() => {
    it = new_company()
    _ = install(it.mobile_owner, "a", it.v1)
    for subsidiary_id in [it.cloud, it.mobile] {
      copying = broken_by("""
        with added as (
          insert into audit (name, taken_by, installed, shortfall, last_order_id)
          values ('copy', 3, 1, 1, 0) returning id)
        insert into audit_assignment (audit_id, installation_id, subsidiary_id)
        select id, 1, {subsidiary_id} from added
        """)
      expect copying
        == if subsidiary_id == it.mobile { none } else { some("audit_is_of_everything") }
    }
  })
}

test "the database holds an installation's units to its cores, live and in an audit" {
  with_server(() => {
    it = new_company(scene.two_to_a_unit)
    editor = scene.new_product("Editor", ["1"])[0]
    _ = it.order("PO-1", [Wanted { edition_id: it.v1, quantity: 3 }, Wanted { edition_id: it.v1 }])
    _ = (install(it.mobile_owner, "a", it.v1, 5), install(it.mobile_owner, "a", editor))

    for (id, cores) in [(1, some(7)), (1, some(4)), (1, none), (2, some(1))] {
      expect broken_by("update installation set cores = {cores} where id = {id}") == "units_add_up"
    }

    expect broken_by("""
      with added as (
        insert into installation (subsidiary_id, edition_id, system, system_key, declared_by, cores)
        values (1, 1, 'b', 'b', 4, 2) returning id)
      insert into assignment (installation_id, edition_id, subsidiary_id, units)
      select id, 1, 1, 1 from added
      """)
      == "units_add_up"
    expect broken_by("update product set cores_per_unit = 4 where id = 1") == "product_is_final"

    // A copy of that draft has to have the same cores.
    id = it.draft_audit()
    cores = each(5, 6)
    copying = broken_by("""
      with added as (
        insert into audit (name, taken_by, installed, shortfall, last_order_id)
        values ('copy', 3, 2, 1, 1) returning id)
      insert into audit_assignment
      select added.id, installation_id, line_id, units, cores - 5 + {cores}, subsidiary_id
      from added, audit_assignment
      """)
    expect copying == if cores == 5 { none } else { some("audit_is_of_everything") }

    expect broken_by("update audit_assignment set cores = 6") == "evidence_is_final"
    expect is_saved("insert into audit_assignment values ({id}, 1, 2, 1, 5, 1)")
    expect broken_by_signing(id) == "signed_audit_adds_up"
  })
}
