import keys
import server/scenarios
import ./scene { Wanted, install, new_company, test_keys, with_server }

with scenarios, Keys, keys.KeyChecks = test_keys()

test "evidence names the purchase, the right, and each license that was upgraded" {
  with_server(() => {
    it = new_company()
    id = install(it.mobile_owner, "과금-01", it.v2)
    uncovered = it.mobile_owner.get("/installations/{id}")
    expect uncovered.text_at("basis") == "uncovered" and not uncovered.contains("license")

    _ = it.order("PO-1", [Wanted { edition_id: it.v1 }])
    _ = it.order("PO-2", [Wanted { edition_id: it.v2, upgrades_line_id: 1 }])
    expect it.auditor.get("/installations/{id}").text_at("basis") == "same_edition"

    _ = it.order("PO-3", [
      Wanted { edition_id: it.v3, upgrades_line_id: 2, downgrade_ids: [it.v2] },
    ])
    shown = it.auditor.get("/installations/{id}")
    for (path, expected) in [
      ("system", "과금-01"),
      ("subsidiary", "Mobile"),
      ("product", "Database"),
      ("edition", "v2"),
      ("basis", "downgrade"),
      ("license.edition", "v3"),
      ("license.reference", "PO-3"),
      ("license.supplier", "한빛소프트"),
      ("license.subsidiaries", "all"),
      ("upgraded_from.0.reference", "PO-2"),
      ("upgraded_from.1.reference", "PO-1"),
    ] {
      expect shown.text_at(path) == expected
    }

    expect shown.int_at("upgraded_from.size") == 2
    expect it.cloud_owner.get("/installations/{id}").status() == 404
  })
}

test "evidence is filtered and paged" {
  with_server(() => {
    it = new_company()
    editor = scene.new_product("Editor", ["1"])[0]
    _ = it.order("PO-1", [Wanted { edition_id: it.v1 }])
    _ = install(it.mobile_owner, "a", it.v1)
    _ = install(it.cloud_owner, "a", it.v1)
    _ = install(it.mobile_owner, "a", editor)

    for (query, id) in [
      ("covered=true", 1),
      ("subsidiary_id={it.cloud}", 2),
      ("product_id=2", 3),
      ("covered=false&product_id=1", 2),
      ("after={it.auditor.get("/installations?limit=2").text_at("next")}", 3),
    ] {
      found = it.auditor.get("/installations?{query}")
      expect found.int_at("items.size") == 1 and found.int_at("items.0.id") == id
    }

    expect it.mobile_owner.get("/installations?subsidiary_id={it.cloud}").json_at("items") == "[]"
  })
}

test "a misspelled filter filters nothing" {
  with_server(() => {
    it = new_company()
    _ = install(it.mobile_owner, "a", it.v1)
    _ = it.order("PO-1", [Wanted { edition_id: it.v1 }])
    expect it.auditor.get("/installations?covered=false").int_at("items.size") == 0
    expect it.auditor.get("/installations?coverd=false").int_at("items.size") == 1
  })
}
