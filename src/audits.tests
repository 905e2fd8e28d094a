import keys
import tasks
import server/scenarios { kill, start }
import ./scene { Wanted, install, lines_in_use, new_company, refusal, test_keys, with_server }

with scenarios, Keys, keys.KeyChecks = test_keys()

test "a signed audit keeps its evidence, while the live assignments move on" {
  with_server(() => {
    it = new_company()
    _ = it.order("PO-1", [Wanted { edition_id: it.v2, downgrade_ids: [it.v1] }])
    _ = install(it.mobile_owner, "a", it.v1)
    _ = install(it.cloud_owner, "b", it.v2)
    live = it.auditor.get("/installations").body
    id = it.signed_audit()
    summary = it.auditor.get("/audits/{id}")
    expect summary.text_at("status") == "signed" and summary.int_at("signed_by") == 3
    expect summary.int_at("installed") == 2 and summary.int_at("shortfall") == 1

    _ = it.order("PO-2", [Wanted { edition_id: it.v1 }])
    expect lines_in_use(it.auditor) == [2, 1]
    expect lines_in_use(it.auditor, "/audits/{id}/evidence") == [1, none]

    _ = it.order("PO-3", [Wanted { edition_id: it.v3, upgrades_line_id: 1 }])
    expect it.void(3).status() == 204 and it.void(1).status() == 204
    expect it.mobile_owner.delete("/installations/1").status() == 204
    _ = install(it.cloud_owner, "c", it.v1)
    kill()
    start([])
    expect it.auditor.get("/audits/{id}/evidence").body == live
    expect it.auditor.get("/audits/{id}").body == summary.body
    expect refusal(it.auditor.delete("/audits/{id}")) == "409 already_signed"
    expect refusal(it.sign(id)) == "409 already_signed"
  })
}

test "a draft can't be signed once an order has been entered or voided" {
  with_server(() => {
    it = new_company()
    _ = install(it.mobile_owner, "a", it.v1)
    before_order = it.draft_audit()
    _ = it.order("PO-1", [Wanted { edition_id: it.v1 }])
    expect refusal(it.sign(before_order)) == "409 stale"

    before_void = it.draft_audit()
    _ = it.void(1)
    expect refusal(it.sign(before_void)) == "409 stale"
    expect it.auditor.delete("/audits/{before_void}").status() == 204
    expect it.auditor.get("/audits/{before_void}/evidence").status() == 404

    before_declaration = it.draft_audit()
    _ = install(it.mobile_owner, "b", it.v1)
    expect it.sign(before_declaration).status() == 204
    expect it.auditor.get("/audits/{before_declaration}/evidence").int_at("items.size") == 1
  })
}

test "when an audit is signed and discarded at once, only one of them happens" {
  with_server(() => {
    it = new_company()
    id = it.draft_audit()
    statuses = tasks.map_index(2, n => {
      if n == 0 { it.sign(id).status() } else { it.auditor.delete("/audits/{id}").status() }
    })

    expect statuses == [204, 409] or statuses == [404, 204]
  })
}
