import keys
import server/access_test { Customer }
import server/scenarios { anonymous }
import ./scene { Wanted, admin, install, new_company, test_keys, with_server }

with scenarios, Keys, keys.KeyChecks = test_keys()

test "each route admits the roles that it's for, and no others" {
  with_server(() => {
    it = new_company()
    callers = [
      ("admin", admin()),
      ("auditor", it.auditor),
      ("purchaser", it.purchaser),
      ("owner", it.mobile_owner),
    ]
    (office, everyone) = ("admin auditor purchaser", "admin auditor purchaser owner")
    for (method, path, admitted) in [
      ("GET", "/accounts", "admin"),
      ("POST", "/accounts", "admin"),
      ("POST", "/accounts/9/token", "admin"),
      ("DELETE", "/accounts/9/token", "admin"),
      ("GET", "/subsidiaries", everyone),
      ("POST", "/subsidiaries", "admin"),
      ("GET", "/products", everyone),
      ("POST", "/products", office),
      ("GET", "/products/1/editions", everyone),
      ("POST", "/products/1/editions", office),
      ("GET", "/orders", office),
      ("GET", "/orders/1", office),
      ("POST", "/orders", "purchaser"),
      ("POST", "/orders/1/void", "purchaser"),
      ("GET", "/installations", everyone),
      ("GET", "/installations/1", everyone),
      ("POST", "/installations", "owner"),
      ("DELETE", "/installations/1", "owner"),
      ("GET", "/shortfall", office),
      ("GET", "/audits", office),
      ("GET", "/audits/1", office),
      ("GET", "/audits/1/evidence", office),
      ("GET", "/audits/1/true-up", office),
      ("POST", "/audits", "auditor"),
      ("POST", "/audits/1/sign", "auditor"),
      ("DELETE", "/audits/1", "auditor"),
    ] {
      expect anonymous().call(method, path, "").status() == 401
      allowed = callers.filter(caller => caller.1.call(method, path, "").status() != 403)
      expect (method, path, allowed.map(caller => caller.0).join(" ")) == (method, path, admitted)
    }
  })
}

fn with_catalog(scene_steps: fn()) {
  with_server(() => {
    _ = scene.new_product("Database", ["v1"])
    _ = scene.new_account("park", "purchaser")
      .post("/orders", scene.order_body("PO-1", [Wanted { edition_id: 1, quantity: 1_000 }]))
    scene_steps()
  })
}

fn set_up_subsidiary(name: Str) -> Customer {
  owner = scene.new_account(name, "owner", scene.new_subsidiary(name))
  for system in ["{name} web", "{name} mail"] { _ = install(owner, system, 1) }
  _ = owner.get("/installations?after={owner.get("/installations?limit=1").text_at("next")}")
  Customer { people: [owner] }
}

// This finds each route by itself, including those that are added later.
test "each route keeps the subsidiaries' owners apart" {
  set_time_limit(5m)
  access_test.run(with_catalog, set_up_subsidiary, [
    :shared("/subsidiaries"),
    :shared("/products/*"),
    // The test above shows that these refuse every owner.
    :untested("/accounts/*"),
    :untested("/orders/*"),
    :untested("/shortfall"),
    :untested("/audits/*"),
  ])
}
