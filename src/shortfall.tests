import keys
import server/scenarios
import ./scene { Wanted, install, new_company, test_keys, with_server }

with scenarios, Keys, keys.KeyChecks = test_keys()

test "the shortfall has a line for each edition and subsidiary that lacks licenses" {
  with_server(() => {
    it = new_company()
    expect it.purchaser.get("/shortfall").body
      == `{"installed":0,"covered":0,"shortfall":0,"lines":[]}`

    _ = it.order("PO-1", [Wanted { edition_id: it.v1, quantity: 5 }])
    _ = install(it.mobile_owner, "a", it.v1)
    for system in ["a", "b"] { _ = install(it.cloud_owner, system, it.v2) }
    shown = it.purchaser.get("/shortfall")
    expect shown.int_at("installed") == 3 and shown.int_at("covered") == 1
    expect shown.json_at("lines")
      == `[{"subsidiary_id":2,"subsidiary":"Cloud","product_id":1,"product":"Database",`
        + `"edition_id":2,"edition":"v2","quantity":2}]`
  })
}
