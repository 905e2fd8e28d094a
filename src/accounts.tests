import keys
import tasks
import server/scenarios { anonymous, set_peer, wait }
import ./scene { new_account, new_subsidiary, admin, refusal, test_keys, with_server, with_token }

with scenarios, Keys, keys.KeyChecks = test_keys()

test "only an admin hands out tokens, and a token that's replaced or revoked stops working" {
  with_server(() => {
    ann = new_account("ann", "auditor")
    expect ann.get("/subsidiaries").status() == 200
    expect anonymous().get("/subsidiaries").status() == 401
    expect ann.post("/accounts/2/token", "").status() == 403

    renewed = with_token("ann", admin().post("/accounts/2/token", "").text_at("token"))
    expect ann.get("/subsidiaries").status() == 401
    expect renewed.get("/subsidiaries").status() == 200

    expect admin().delete("/accounts/2/token").status() == 204
    expect renewed.get("/subsidiaries").status() == 401
  })
}

test "a system owner has a subsidiary, and nobody else does" {
  with_server(() => {
    owner = `{"name":"bo","role":"owner","subsidiary_id":1}`
    expect refusal(admin().post("/accounts", owner)) == "400 unknown_subsidiary"

    _ = new_subsidiary("Mobile")
    for bad in [`{"name":"bo","role":"owner"}`, owner.replace("owner", "auditor")] {
      expect refusal(admin().post("/accounts", bad)) == "400 subsidiary_and_role"
    }

    expect admin().post("/accounts", owner).status() == 201
    expect admin().get("/accounts").int_at("items.1.subsidiary_id") == 1
  })
}

test "revoking the first admin's token is refused, since ADMIN_TOKEN would go on working" {
  with_server(() => {
    for reply in [admin().delete("/accounts/1/token"), admin().post("/accounts/1/token", "")] {
      expect reply.status() == 409 and reply.text_at("code") == "token_is_a_setting"
    }

    expect admin().get("/accounts").status() == 200
  })
}

test "once any account's token is said to be revoked or replaced, it no longer works" {
  (at, method) = (each(0..5), each("DELETE", "POST"))
  with_server(() => {
    holders = [
      admin(),
      new_account("ann", "admin"),
      new_account("ahn", "auditor"),
      new_account("park", "purchaser"),
      new_account("min", "owner", new_subsidiary("Mobile")),
    ]
    is_done = admin().call(method, "/accounts/{at + 1}/token", "").status() < 300
    expect holders[at].get("/subsidiaries").status() == if is_done { 401 } else { 200 }
  })
}

test "a token that an earlier release stored for the first admin stops working" {
  inserts: [Sql] = [
    "insert into account (name, role, token_hash) values ('ann', 'admin', sha256('ann''s token'))",
    "update account set token_hash = sha256('a stored token') where id = 1",
  ]
  scene.with_earlier_data(:with_stored_admin_token, inserts, () => {
    expect with_token("ann", "ann's token").get("/accounts").status() == 200
    expect with_token("thief", "a stored token").get("/accounts").status() == 401
  })
}

// ## Requests that are under way

test "an admin can't undo their revocation by a request that they had begun" {
  with_server(() => {
    ann = new_account("ann", "admin").with_slow_body(500ms)
    (status, _) = tasks.all(
      () => ann.post("/accounts/2/token", `{}`).status(),
      () => {
        wait(100ms)
        expect admin().delete("/accounts/2/token").status() == 204
      },
    )

    expect status == 401
  })
}

test "an installation that's waiting for its turn isn't saved once its owner's token is revoked" {
  with_server(() => {
    it = scene.new_company()
    long_order = List.filled(30, scene.Wanted { edition_id: it.v1 })
    set_peer("sql", :slow(100ms))
    (_, status, _) = tasks.all(
      () => expect it.order("PO-1", long_order).status() == 201,
      () => {
        wait(2s)
        it.mobile_owner.post("/installations", scene.declaration([("db", it.v1)])).status()
      },
      () => {
        wait(4s)
        expect admin().delete("/accounts/4/token").status() == 204
        expect it.auditor.get("/orders").int_at("items.size") == 0  // The order still has the turn.
      },
    )

    expect status == 401 and it.auditor.get("/installations").int_at("items.size") == 0
  })
}

test "no route makes a change for a token that ended while the request was being sent" {
  set_time_limit(2m)
  ending = each("DELETE", "POST")
  with_server(() => {
    it = scene.new_company()
    _ = new_account("ann", "admin")
    _ = it.order("PO-1", [scene.Wanted { edition_id: it.v1 }])
    _ = scene.install(it.mobile_owner, "a", it.v1)
    by_core = scene.new_product("By the core", ["v1"], scene.two_to_a_unit)[0]
    _ = scene.install(it.mobile_owner, "a", by_core, 4)
    _ = (it.draft_audit(), it.draft_audit())

    (purchaser, auditor, owner, ann) = (2, 3, 4, 6)
    changes: List<(Int, Text, Text, Text)> = [
      (ann, "POST", "/accounts", `{"name":"bo","role":"admin"}`),
      (ann, "POST", "/accounts/5/token", `{}`),
      (ann, "DELETE", "/accounts/5/token", `{}`),
      (ann, "POST", "/subsidiaries", scene.named("Media")),
      (auditor, "POST", "/products", scene.named("Editor")),
      (purchaser, "POST", "/products/1/editions", `{"name":"v4","rank":4}`),
      (auditor, "POST", "/audits", scene.named("2027 Q2")),
      (auditor, "POST", "/audits/1/sign", `{}`),
      (auditor, "DELETE", "/audits/2", `{}`),
      (owner, "POST", "/installations", scene.declaration([("b", it.v1)])),
      (owner, "POST", "/installations/2/resize", `{"cores":8}`),
      (owner, "DELETE", "/installations/1", `{}`),
      (ann, "POST", "/installations/2/move", `{"subsidiary_id":2}`),
      (purchaser, "POST", "/orders", scene.order_body("PO-2", [scene.Wanted { edition_id: 1 }])),
      (purchaser, "POST", "/orders/1/void", `{}`),
    ]
    for (id, method, path, body) in changes {
      slow = with_new_token(id).with_slow_body(500ms)
      (status, _) = tasks.all(
        () => slow.call(method, path, body).status(),
        () => {
          wait(100ms)
          expect admin().call(ending, "/accounts/{id}/token", "").status() < 300
        },
      )

      expect (method, path, status) == (method, path, 401)
      expect with_new_token(id).call(method, path, body).status() < 300
    }
  })
}

fn with_new_token(id: Int) -> scenarios.TestClient {
  with_token("account {id}", admin().post("/accounts/{id}/token", "").text_at("token"))
}

test "when two admins revoke each other at once, only one of them does" {
  with_server(() => {
    admins = [new_account("ann", "admin"), new_account("bo", "admin")]
    statuses = tasks.map_index(2, n => {
      admins[n].with_slow_body(500ms).call("DELETE", "/accounts/{3 - n}/token", `{}`).status()
    })

    expect statuses.sorted() == [204, 401]
  })
}
