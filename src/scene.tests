// Steps for the tests that run the real server beside an empty database.
import json
import keys { FakeKeys }
import server/db { Schema }
import server/scenarios { Reply, TestClient, as_user }
import server/test_db
import ./database
import ./main

const admin_token: Str = "the admin's token for tests"

// The test database accepts any client, so its password is empty.
pub fn test_keys() -> FakeKeys {
  FakeKeys.with_keys([("DATABASE_URL", "".bytes), ("ADMIN_TOKEN", admin_token.bytes)])
}

pub fn with_server(scene: fn()) { test_db.run(main.main, database.Migrations.steps, scene) }

pub fn with_token(name: Str, token: Str) -> TestClient {
  as_user(name).with_header("authorization", "Bearer {token}")
}

pub fn admin() -> TestClient { with_token("admin", admin_token) }

pub fn named(name: Str) -> Text { json.object().put("name", name).finish() }

// A refusal's status and code, as in "409 name_taken".
pub fn refusal(reply: Reply) -> Text { "{reply.status()} {reply.text_at("code")}" }

pub fn new_subsidiary(name: Str) -> Int { admin().post("/subsidiaries", named(name)).int_at("id") }

pub fn new_account(name: Str, role: Str, subsidiary_id: Int? = none) -> TestClient {
  body = json.object().put("name", name).put("role", role).put("subsidiary_id", subsidiary_id)
  id = admin().post("/accounts", body.finish()).int_at("id")
  with_token(name, admin().post("/accounts/{id}/token", "").text_at("token"))
}

// Returns the ids of its editions, which are given from the oldest to the newest.
pub fn new_product(name: Str, editions: [Str]) -> List<Int> {
  id = admin().post("/products", named(name)).int_at("id")
  List.filled_by(editions.size, rank => {
    body = json.object().put("name", editions[rank]).put("rank", rank).finish()
    admin().post("/products/{id}/editions", body).int_at("id")
  })
}
