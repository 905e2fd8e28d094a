import keys
import server/access_test { Customer }
import server/scenarios { anonymous }
import server/two_worlds
import ./scene { Company, Wanted, admin, declaration, install, new_company, test_keys, with_server }

with scenarios, Keys, keys.KeyChecks = test_keys()

test "each route admits the roles that it's for, and no others" {
  with_server(() => {
    it = new_company()
    callers = [
      ("admin", admin()),
      ("auditor", it.auditor),
      ("purchaser", it.purchaser),
      ("owner", it.mobile_owner),
    ]
    (office, everyone) = ("admin auditor purchaser", "admin auditor purchaser owner")
    for (method, path, admitted) in [
      ("GET", "/accounts", "admin"),
      ("POST", "/accounts", "admin"),
      ("POST", "/accounts/9/token", "admin"),
      ("DELETE", "/accounts/9/token", "admin"),
      ("GET", "/subsidiaries", everyone),
      ("POST", "/subsidiaries", "admin"),
      ("GET", "/products", everyone),
      ("POST", "/products", office),
      ("GET", "/products/1/editions", everyone),
      ("POST", "/products/1/editions", office),
      ("GET", "/orders", office),
      ("GET", "/orders/1", office),
      ("POST", "/orders", "purchaser"),
      ("POST", "/orders/1/void", "purchaser"),
      ("GET", "/installations", everyone),
      ("GET", "/installations/1", everyone),
      ("POST", "/installations", "owner"),
      ("POST", "/installations/1/resize", "owner"),
      ("POST", "/installations/1/move", "admin"),
      ("DELETE", "/installations/1", "owner"),
      ("GET", "/shortfall", office),
      ("GET", "/audits", office),
      ("GET", "/audits/1", office),
      ("GET", "/audits/1/evidence", office),
      ("GET", "/audits/1/true-up", office),
      ("POST", "/audits", "auditor"),
      ("POST", "/audits/1/sign", "auditor"),
      ("DELETE", "/audits/1", "auditor"),
    ] {
      expect anonymous().call(method, path, "").status() == 401
      allowed = callers.filter(caller => caller.1.call(method, path, "").status() != 403)
      expect (method, path, allowed.map(caller => caller.0).join(" ")) == (method, path, admitted)
    }
  })
}

// ## Tests that find each route by themselves, including those that are added later

fn with_catalog(scene_steps: fn()) {
  with_server(() => {
    _ = scene.new_product("Database", ["v1", "v2"])
    _ = scene.new_product("By the core", ["v1"], scene.two_to_a_unit)
    _ = scene.new_account("park", "purchaser")
      .post("/orders", scene.order_body("PO-1", [Wanted { edition_id: 1, quantity: 1_000 }]))
    scene_steps()
  })
}

fn set_up_subsidiary(name: Str) -> Customer {
  subsidiary_id = scene.new_subsidiary(name)
  owner = scene.new_account(name, "owner", subsidiary_id)
  for system in ["{name} web", "{name} mail"] { _ = install(owner, system, 1) }
  _ = scene.resize(owner, install(owner, "{name} db", 3, 4), 8)
  _ = scene.move(install(owner, "{name} moved", 1), subsidiary_id)
  _ = owner.get("/installations?after={owner.get("/installations?limit=1").text_at("next")}")

  (purchaser, auditor) =
    (scene.new_account("{name} buyer", "purchaser"), scene.new_account("{name} clerk", "auditor"))
  upgrade = Wanted { edition_id: 2, upgrades_line_id: 1 }
  _ = purchaser.post("/orders", scene.order_body("{name} order", [upgrade]))
  audit_id = auditor.post("/audits", scene.named("{name} audit")).int_at("id")
  _ = auditor.post("/audits/{audit_id}/sign", "")
  Customer {
    people: [copy owner],
    staff: [scene.new_account("{name} admin", "admin"), copy auditor, copy purchaser],
    staff_only: ["/accounts/*", "/orders/*", "/installations/:id/move", "/shortfall", "/audits/*"],
    refused: [
      (copy owner, "/* except /installations/* /subsidiaries /products/* /healthz"),
      (copy owner, "POST PUT PATCH DELETE /* except /installations/*"),
      (auditor, "POST PUT PATCH DELETE /* except /audits/* /products/*"),
      (purchaser, "POST PUT PATCH DELETE /* except /orders/* /products/*"),
      (
        admin(),
        "POST PUT PATCH DELETE /* except /accounts/* /subsidiaries /products/* /installations/:id/move",
      ),
    ],
  }
}

test "each route keeps the subsidiaries' owners apart, and each role to its own job" {
  set_time_limit(5m)
  access_test.run(with_catalog, set_up_subsidiary, [
    :shared("/subsidiaries"),
    :shared("/products/*"),
  ])
}

// Mobile and Cloud each have a covered installation and an uncovered one, and don't compete for
// units.
fn company_with_own_units() -> Company {
  it = new_company()
  _ = it.order("PO-1", [
    Wanted { edition_id: it.v1, subsidiaries: :only([it.mobile]) },
    Wanted { edition_id: it.v1, quantity: 2, subsidiaries: :only([it.cloud]) },
  ])
  for owner in [it.mobile_owner, it.cloud_owner] {
    for edition_id in [it.v1, it.v2] { _ = install(owner, "web", edition_id) }
  }

  it
}

// Both worlds declare one, since the ids tell an owner how many the others have declared
// (NOTES.md).
test "an owner can't tell what another subsidiary has declared, or whether it's covered" {
  set_time_limit(5m)
  two_worlds.run(with_server, worlds => {
    it = company_with_own_units()
    _ = worlds.secretly_either(
      owner: it.cloud_owner,
      outsiders: [it.mobile_owner, anonymous()],
      () => it.cloud_owner.post("/installations", declaration([("payroll", it.v1)])),
      () => it.cloud_owner.post("/installations", declaration([("billing", it.v3)])),
    )
    _ = it.signed_audit()
    _ = it.mobile_owner.post("/installations", declaration([("payroll", it.v1)]))
    _ = scene.resize(it.mobile_owner, 5, 8)
    worlds.also_get(filtered_lists())
  })
}

test "an owner can't tell that another subsidiary has retired an installation" {
  set_time_limit(5m)
  two_worlds.run(with_server, worlds => {
    it = company_with_own_units()
    _ = worlds.secretly(
      owner: it.cloud_owner,
      outsiders: [it.mobile_owner, anonymous()],
      () => it.cloud_owner.delete("/installations/3"),
    )
    _ = it.signed_audit()
    _ = it.mobile_owner.delete("/installations/3")
    _ = scene.resize(it.mobile_owner, 3, 8)
    worlds.also_get(filtered_lists())
  })
}

fn filtered_lists() -> List<Text> {
  ["subsidiary_id=2", "installation_id=3", "installation_id=5", "covered=false", "limit=2"].map(
    filter => "/installations?{filter}"
  )
}

test "an owner can tell that a unit which they could share is taken, but not who has it" {
  with_server(() => {
    it = new_company()
    _ = it.order("PO-1", [Wanted { edition_id: it.v1 }])
    _ = install(it.cloud_owner, "payroll", it.v1)
    expect install(it.mobile_owner, "web", it.v1) == 2

    shown = it.mobile_owner.get("/installations")
    expect shown.text_at("items.0.basis") == "uncovered"
    expect not shown.contains("payroll") and not shown.contains("Cloud")
  })
}
