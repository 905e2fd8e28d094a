import keys
import tasks
import server/db { Schema }
import server/scenarios { anonymous, set_peer, wait }
import server/test_db
import ./database
import ./main
import ./scene { new_account, new_subsidiary, admin, refusal, test_keys, with_server, with_token }

with scenarios, Keys, keys.KeyChecks = test_keys()

test "only an admin hands out tokens, and a token that's replaced or revoked stops working" {
  with_server(() => {
    ann = new_account("ann", "auditor")
    expect ann.get("/subsidiaries").status() == 200
    expect anonymous().get("/subsidiaries").status() == 401
    expect ann.post("/accounts/2/token", "").status() == 403

    renewed = with_token("ann", admin().post("/accounts/2/token", "").text_at("token"))
    expect ann.get("/subsidiaries").status() == 401
    expect renewed.get("/subsidiaries").status() == 200

    expect admin().delete("/accounts/2/token").status() == 204
    expect renewed.get("/subsidiaries").status() == 401
  })
}

test "a system owner has a subsidiary, and nobody else does" {
  with_server(() => {
    owner = `{"name":"bo","role":"owner","subsidiary_id":1}`
    expect refusal(admin().post("/accounts", owner)) == "400 unknown_subsidiary"

    _ = new_subsidiary("Mobile")
    for bad in [`{"name":"bo","role":"owner"}`, owner.replace("owner", "auditor")] {
      expect refusal(admin().post("/accounts", bad)) == "400 subsidiary_and_role"
    }

    expect admin().post("/accounts", owner).status() == 201
    expect admin().get("/accounts").int_at("items.1.subsidiary_id") == 1
  })
}

test "revoking the first admin's token is refused, since ADMIN_TOKEN would go on working" {
  with_server(() => {
    for reply in [admin().delete("/accounts/1/token"), admin().post("/accounts/1/token", "")] {
      expect reply.status() == 409 and reply.text_at("code") == "token_is_a_setting"
    }

    expect admin().get("/accounts").status() == 200
  })
}

test "once any account's token is said to be revoked or replaced, it no longer works" {
  (at, method) = (each(0..5), each("DELETE", "POST"))
  with_server(() => {
    holders = [
      admin(),
      new_account("ann", "admin"),
      new_account("ahn", "auditor"),
      new_account("park", "purchaser"),
      new_account("min", "owner", new_subsidiary("Mobile")),
    ]
    is_done = admin().call(method, "/accounts/{at + 1}/token", "").status() < 300
    expect holders[at].get("/subsidiaries").status() == if is_done { 401 } else { 200 }
  })
}

test "a token that an earlier release stored for the first admin stops working" {
  earlier = database.Migrations.steps[..43]
  inserts: [Sql] = [
    "insert into account (name, role, token_hash) values ('ann', 'admin', sha256('ann''s token'))",
    "update account set token_hash = sha256('a stored token') where id = 1",
  ]
  test_db.run(main.main, earlier, inserts: inserts, () => {
    expect with_token("ann", "ann's token").get("/accounts").status() == 200
    expect with_token("thief", "a stored token").get("/accounts").status() == 401
  })
}

// ## Requests that are under way

test "an admin can't undo their revocation by a request that they had begun" {
  with_server(() => {
    ann = new_account("ann", "admin").with_slow_body(500ms)
    (status, _) = tasks.all(
      () => ann.post("/accounts/2/token", `{}`).status(),
      () => {
        wait(100ms)
        expect admin().delete("/accounts/2/token").status() == 204
      },
    )

    expect status == 401
  })
}

test "an installation that's waiting for its turn isn't saved once its owner's token is revoked" {
  with_server(() => {
    it = scene.new_company()
    long_order = List.filled(30, scene.Wanted { edition_id: it.v1 })
    set_peer("sql", :slow(100ms))
    (_, status, _) = tasks.all(
      () => expect it.order("PO-1", long_order).status() == 201,
      () => {
        wait(2s)
        it.mobile_owner.post("/installations", scene.declaration([("db", it.v1)])).status()
      },
      () => {
        wait(4s)
        expect admin().delete("/accounts/4/token").status() == 204
        expect it.auditor.get("/orders").int_at("items.size") == 0  // The order still has the turn.
      },
    )

    expect status == 401 and it.auditor.get("/installations").int_at("items.size") == 0
  })
}
