import keys
import server/scenarios
import ./scene { Wanted, install, is_saved, new_company, test_keys, with_server }

with scenarios, Keys, keys.KeyChecks = test_keys()

test "the database refuses a unit that's used twice, consumed, void or not entitled" {
  with_server(() => {
    it = new_company()
    line = Wanted { edition_id: it.v1, subsidiaries: :only([it.mobile]) }
    _ = it.order("PO-1", [line, line])
    _ = it.order("PO-2", [Wanted { edition_id: it.v2, upgrades_line_id: 2 }])
    for system in ["a", "b"] { _ = install(it.mobile_owner, system, it.v1) }
    _ = install(it.cloud_owner, "c", it.v1)

    expect not is_saved("update installation set line_id = 1 where id = 2")
    expect not is_saved("update installation set line_id = 2 where id = 2")
    expect not is_saved("update installation set line_id = 3 where id = 2")
    expect not is_saved("update installation set line_id = case id when 3 then 1 end")
    expect not is_saved("update purchase_order set voided_at = now() where id = 1")
    expect not is_saved("update purchase_line set quantity = 9")
    expect not is_saved("""
      insert into purchase_line (order_id, edition_id, quantity, downgrade_ids, upgrades_line_id)
      select order_id, 3, 1, downgrade_ids, 2 from purchase_line where id = 3
      """)
    expect is_saved("update installation set line_id = case id when 2 then 1 end")
  })
}

test "the database refuses any change to a signed audit" {
  with_server(() => {
    it = new_company()
    _ = it.order("PO-1", [Wanted { edition_id: it.v1 }])
    _ = install(it.mobile_owner, "a", it.v1)
    _ = it.signed_audit()
    _ = install(it.mobile_owner, "b", it.v1)

    expect not is_saved("update audit set shortfall = 1")
    expect not is_saved("delete from audit")
    expect not is_saved("update audit_assignment set line_id = null")
    expect not is_saved("delete from audit_assignment")
    expect not is_saved("insert into audit_assignment values (1, 2, null)")
    expect not is_saved("update audit_tally set uncovered = 1")
    expect not is_saved("insert into closing values (1, 1, 1)")  // Nothing was short.

    draft = it.draft_audit()
    expect is_saved("delete from audit where id = {draft}")
  })
}
