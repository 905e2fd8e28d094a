import keys
import server/scenarios
import ./scene { declaration, new_company, refusal, test_keys, with_server }

with scenarios, Keys, keys.KeyChecks = test_keys()

test "an owner sees and retires only their subsidiary's installations" {
  with_server(() => {
    it = new_company()
    id = scene.install(it.mobile_owner, "billing-01", it.v1)
    _ = scene.install(it.cloud_owner, "billing-01", it.v1)
    expect it.auditor.get("/installations").int_at("items.size") == 2
    expect it.mobile_owner.get("/installations").int_at("items.size") == 1

    expect it.cloud_owner.delete("/installations/{id}").status() == 404
    expect it.mobile_owner.delete("/installations/{id}").status() == 204
    expect it.mobile_owner.delete("/installations/{id}").status() == 404
    expect it.mobile_owner.get("/installations").int_at("items.size") == 0
  })
}

test "an installation is declared once, until it's retired" {
  with_server(() => {
    it = new_company()
    send = declaration([("db", it.v2), ("db", it.v1)])
    expect it.mobile_owner.post("/installations", send).json_at("ids") == "[1,2]"

    for (second, expected) in [
      (("DB ", it.v1), "409 already_declared"),
      (("web", it.v1), "409 already_declared"),
      (("mail", 99), "400 unknown_edition"),
    ] {
      reply = it.mobile_owner.post("/installations", declaration([("web", it.v1), second]))
      expect refusal(reply) == expected
    }

    expect it.auditor.get("/installations").int_at("items.size") == 2
    _ = it.mobile_owner.delete("/installations/2")
    expect scene.install(it.mobile_owner, "db", it.v1) == 3
  })
}
