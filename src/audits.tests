import keys
import tasks
import server/scenarios { kill, start }
import ./reports { lines_in_use }
import ./scene { Wanted, install, new_company, refusal, test_keys, with_server }

with scenarios, Keys, keys.KeyChecks = test_keys()

test "a signed audit keeps its evidence, while the live assignments move on" {
  with_server(() => {
    it = new_company()
    _ = it.order("PO-1", [Wanted { edition_id: it.v2, downgrade_ids: [it.v1] }])
    _ = install(it.mobile_owner, "a", it.v1)
    _ = install(it.cloud_owner, "b", it.v2)
    live = it.auditor.get("/installations").body
    id = it.signed_audit()
    summary = it.auditor.get("/audits/{id}")
    expect summary.text_at("status") == "signed" and summary.int_at("signed_by") == 3
    expect summary.int_at("installed") == 2 and summary.int_at("shortfall") == 1

    _ = it.order("PO-2", [Wanted { edition_id: it.v1 }])
    expect lines_in_use(it.auditor) == [2, 1]
    expect lines_in_use(it.auditor, "/audits/{id}/evidence") == [1, none]

    _ = it.order("PO-3", [Wanted { edition_id: it.v3, upgrades_line_id: 1 }])
    expect it.void(3).status() == 204 and it.void(1).status() == 204
    expect it.mobile_owner.delete("/installations/1").status() == 204
    _ = install(it.cloud_owner, "c", it.v1)
    kill()
    start([])
    expect it.auditor.get("/audits/{id}/evidence").body == live
    expect it.auditor.get("/audits/{id}").body == summary.body
    expect refusal(it.auditor.delete("/audits/{id}")) == "409 already_signed"
    expect refusal(it.sign(id)) == "409 already_signed"
  })
}

test "a draft can't be signed once an order has been entered or voided" {
  with_server(() => {
    it = new_company()
    _ = install(it.mobile_owner, "a", it.v1)
    before_order = it.draft_audit()
    _ = it.order("PO-1", [Wanted { edition_id: it.v1 }])
    expect refusal(it.sign(before_order)) == "409 stale"

    before_void = it.draft_audit()
    _ = it.void(1)
    expect refusal(it.sign(before_void)) == "409 stale"
    expect it.auditor.delete("/audits/{before_void}").status() == 204
    expect it.auditor.get("/audits/{before_void}/evidence").status() == 404

    before_declaration = it.draft_audit()
    _ = install(it.mobile_owner, "b", it.v1)
    expect it.sign(before_declaration).status() == 204
    expect it.auditor.get("/audits/{before_declaration}/evidence").int_at("items.size") == 1
  })
}

test "audits are listed with their status and totals, and one of nothing has nothing to buy" {
  with_server(() => {
    it = new_company()
    empty = it.signed_audit()
    _ = install(it.mobile_owner, "a", it.v1)
    _ = it.draft_audit()
    _ = it.order("PO-1", [Wanted { edition_id: it.v1 }])
    _ = it.draft_audit()

    true_up = it.auditor.get("/audits/{empty}/true-up")
    expect true_up.text_at("status") == "closed" and true_up.json_at("lines") == "[]"

    listed = it.auditor.get("/audits")
    expect listed.int_at("items.size") == 3
    expect [0, 1, 2].map(at => listed.text_at("items.{at}.status")) == ["signed", "stale", "draft"]
    expect [0, 1, 2].map(at => listed.int_at("items.{at}.installed")) == [0, 1, 1]
    expect [0, 1, 2].map(at => listed.int_at("items.{at}.shortfall")) == [0, 1, 0]
  })
}

test "when an audit is signed and discarded at once, only one of them happens" {
  with_server(() => {
    it = new_company()
    id = it.draft_audit()
    statuses = tasks.map_index(2, n => {
      if n == 0 { it.sign(id).status() } else { it.auditor.delete("/audits/{id}").status() }
    })

    expect statuses == [204, 409] or statuses == [404, 204]
  })
}

test "an audit keeps an installation where it was, whether that moves before or after it's signed" {
  with_server(() => {
    it = new_company()
    _ = it.order("PO-1", [Wanted { edition_id: it.v1, subsidiaries: :only([it.cloud]) }])
    _ = it.order("PO-2", [Wanted { edition_id: it.v2, subsidiaries: :only([it.mobile]) }])
    ids = [it.v1, it.v2].map(edition_id => install(it.mobile_owner, "a", edition_id))
    live = it.auditor.get("/installations").body
    (signed, draft) = (it.signed_audit(), it.draft_audit())
    true_up = it.auditor.get("/audits/{signed}/true-up").body

    for id in ids { _ = scene.move(id, it.cloud) }
    expect lines_in_use(it.auditor) == [1, none]
    expect it.sign(draft).status() == 204
    for id in [signed, draft] {
      expect it.auditor.get("/audits/{id}/evidence").body == live
      expect it.auditor.get("/audits/{id}/evidence?subsidiary_id={it.mobile}").body == live
      expect lines_in_use(it.auditor, "/audits/{id}/evidence?subsidiary_id={it.cloud}") == []
      expect it.auditor.get("/audits/{id}/true-up").body == true_up
    }

    later = it.signed_audit()
    expect it.auditor.get("/audits/{later}/evidence").body == it.auditor.get("/installations").body
    expect it.auditor.get("/audits/{later}/true-up").text_at("lines.0.subsidiary") == "Cloud"
  })
}

// ## Data from the release before evidence had subsidiaries

// A has an uncovered installation, and B has a covered one. Both audits are drafts.
const before_subsidiaries: Sql = """
  insert into subsidiary (name, name_key) values ('A', 'a'), ('B', 'b');
  insert into product (name, name_key) values ('Q', 'q');
  insert into edition (product_id, name, name_key, rank) values (1, 'q1', 'q1', 1);
  insert into purchase_order (reference, reference_key, supplier, purchased_on, entered_by)
    values ('Q', 'q', 'S', '2026-01-01', 1);
  insert into purchase_line (order_id, edition_id, quantity, downgrade_ids, subsidiary_ids)
    values (1, 1, 1, array[]::bigint[], array[2]);
  with declared as (
    insert into installation (subsidiary_id, edition_id, system, system_key, declared_by)
    values (1, 1, 'a', 'a', 1), (2, 1, 'b', 'b', 1))
  insert into assignment (installation_id, edition_id, subsidiary_id, line_id, units)
    values (1, 1, 1, null, 1), (2, 1, 2, 1, 1);
  with taken as (
    insert into audit (name, installed, shortfall, taken_by, last_order_id)
    values ('first', 2, 1, 1, 1), ('second', 2, 1, 1, 1) returning id)
  insert into audit_assignment select taken.id, installation_id, line_id from taken, assignment;
  insert into audit_tally (audit_id, edition_id, subsidiary_id, installed, uncovered)
    values (1, 1, 1, 1, 1), (1, 1, 2, 1, 0), (2, 1, 1, 1, 1), (2, 1, 2, 1, 0)
  """

test "the audits that are on file keep each installation's subsidiary, even once it has moved" {
  inserts: [Sql] = [
    before_subsidiaries,
    "update audit set status = 'signed', signed_by = 1, signed_at = taken_at where id = 1",
  ]
  scene.with_earlier_data(:before_moves, inserts, () => {
    auditor = scene.new_account("ahn", "auditor")
    live = auditor.get("/installations")
    expect [0, 1].map(at => live.text_at("items.{at}.subsidiary")) == ["A", "B"]

    expect scene.move(1, 2).status() == 204 and scene.move(2, 1).status() == 204
    expect auditor.post("/audits/2/sign", "").status() == 204
    for id in [1, 2] {
      expect auditor.get("/audits/{id}/evidence").body == live.body
    }

    expect scene.broken_by("update audit_assignment set subsidiary_id = 1") == "evidence_is_final"
  })
}
