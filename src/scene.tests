// Steps for the tests that run the real server beside an empty database.
import json { Json }
import keys { FakeKeys }
import sql
import server/db { Schema }
import server/scenarios { Reply, TestClient, as_user }
import server/test_db
import ./database
import ./main
import ./per_core { PerCore }

const admin_token: Str = "the admin's token for tests"

// The test database accepts any client, so its password is empty.
pub fn test_keys() -> FakeKeys {
  FakeKeys.with_keys([("DATABASE_URL", "".bytes), ("ADMIN_TOKEN", admin_token.bytes)])
}

pub fn with_server(scene: fn()) { test_db.run(main.main, database.Migrations.steps, scene) }

// The earlier releases, each with how many of the migrations it had. The comments name the next.
pub table Release         | migration_count: Size {
  with_stored_admin_token | 43  // store_no_token_for_first_admin
  before_outdated_lines   | 46  // create_outdated_product. Its names weren't folded either.
  before_cores            | 58  // add_per_core
  before_moves            | 68  // add_evidence_subsidiary
}

// Starts on a database in which an earlier release saved `inserts`.
pub fn with_earlier_data(release: Release, inserts: [Sql], scene: fn()) {
  test_db.run(
    main.main,
    database.Migrations.steps[..release.migration_count],
    inserts: inserts,
    scene,
  )
}

pub fn with_token(name: Str, token: Str) -> TestClient {
  as_user(name).with_header("authorization", "Bearer {token}")
}

pub fn admin() -> TestClient { with_token("admin", admin_token) }

pub fn named(name: Str) -> Text { json.object().put("name", name).finish() }

// A refusal's status and code, as in "409 name_taken".
pub fn refusal(reply: Reply) -> Text { "{reply.status()} {reply.text_at("code")}" }

// The field that a 400 names. It's none for any other status.
pub fn bad_field(reply: Reply) -> Text? {
  if reply.status() == 400 { reply.text_at("field") } else { none }
}

pub fn new_subsidiary(name: Str) -> Int { admin().post("/subsidiaries", named(name)).int_at("id") }

pub fn new_account(name: Str, role: Str, subsidiary_id: Int? = none) -> TestClient {
  body = json.object().put("name", name).put("role", role).put("subsidiary_id", subsidiary_id)
  id = admin().post("/accounts", body.finish()).int_at("id")
  with_token(name, admin().post("/accounts/{id}/token", "").text_at("token"))
}

// Returns the ids of its editions, which are given from the oldest to the newest.
pub fn new_product(name: Str, editions: [Str], per_core: PerCore? = none) -> List<Int> {
  product = json.object().put("name", name).put("per_core", per_core)
  id = admin().post("/products", product.finish()).int_at("id")
  List.filled_by(editions.size, rank => {
    body = json.object().put("name", editions[rank]).put("rank", rank).finish()
    admin().post("/products/{id}/editions", body).int_at("id")
  })
}

// Two subsidiaries with an owner each, and one product with three editions.
pub data Company {
  mobile: Int,
  cloud: Int,
  v1: Int,
  v2: Int,
  v3: Int,
  purchaser: TestClient,
  auditor: TestClient,
  mobile_owner: TestClient,
  cloud_owner: TestClient,
}

pub fn new_company(per_core: PerCore? = none) -> Company {
  (mobile, cloud) = (new_subsidiary("Mobile"), new_subsidiary("Cloud"))
  editions = new_product("Database", ["v1", "v2", "v3"], per_core)
  Company {
    mobile,
    cloud,
    v1: editions[0],
    v2: editions[1],
    v3: editions[2],
    purchaser: new_account("park", "purchaser"),
    auditor: new_account("ahn", "auditor"),
    mobile_owner: new_account("min", "owner", mobile),
    cloud_owner: new_account("choi", "owner", cloud),
  }
}

// Gives the company's product a fourth edition.
pub fn new_v4() -> Int {
  admin().post("/products/1/editions", `{"name":"v4","rank":3}`).int_at("id")
}

pub const two_to_a_unit = PerCore { cores_per_unit: 2, minimum_cores: 4 }

pub type Permitted = all | only(List<Int>)
pub Permitted is Json

// A line of an order.
pub data Wanted is Json {
  edition_id: Int,
  quantity: Int = 1,
  subsidiaries: Permitted = :all,
  downgrade_ids: List<Int> = [],
  upgrades_line_id: Int? = none,
}

pub fn order_body(reference: Str, lines: [Wanted], purchased_on: Str = "2027-02-26") -> Text {
  json.object()
    .put("reference", reference)
    .put("supplier", "한빛소프트")
    .put("purchased_on", purchased_on)
    .put("lines", lines)
    .finish()
}

pub fn Company.order(self, reference: Str, lines: [Wanted]) -> Reply {
  @purchaser.post("/orders", order_body(reference, lines))
}

data Installed is Json { system: Text, edition_id: Int, cores: Int? = none }

pub fn declaration(installed: [(Str, Int)]) -> Text {
  items = installed.map(((system, edition_id)) => Installed { system, edition_id })
  json.object().put("installations", items).finish()
}

pub fn install(owner: TestClient, system: Str, edition_id: Int, cores: Int? = none) -> Int {
  body = json.object().put("installations", [Installed { system, edition_id, cores }])
  owner.post("/installations", body.finish()).int_at("ids.0")
}

pub fn install_many(owner: TestClient, edition_id: Int, count: Size) {
  for n in 0..count { _ = install(owner, "system {n}", edition_id) }
}

pub fn resize(owner: TestClient, id: Int, cores: Int) -> Reply {
  owner.post("/installations/{id}/resize", json.object().put("cores", cores).finish())
}

pub fn move(id: Int, subsidiary_id: Int, by: TestClient? = none) -> Reply {
  body = json.object().put("subsidiary_id", subsidiary_id).finish()
  (by else admin()).post("/installations/{id}/move", body)
}

pub fn Company.void(self, order_id: Int) -> Reply { @purchaser.post("/orders/{order_id}/void", "") }

// Sends a statement straight to the scene's database, as a bug in the server might. Returns the
// name of the rule that refuses it, so that a mistake in the statement can't pass for a refusal.
pub fn broken_by(statement: sql.Statement) -> Text? {
  with db.Pool = db.new_pool(), db.Db = test_db.of_scene() {
    db.transaction(tx => tx.execute(statement)) catch e {
      return match e.code[..] {
        // The functions in sql/in_force/ raise these.
        "P0101" => "audit_is_of_everything"
        "P0102" => "signed_audit_adds_up"
        "P0103" => "signed_shortfall_is_smallest"
        "P0104" => "closing_is_within_purchase"
        "P0105" => "units_add_up"
        "P0106" => "unit_is_entitled"
        else => "{e}".trim_prefix("it broke the rule ")
      }
    }
  }

  none
}

// Replaces each installation's line, in the order that they were declared. With 0, it has none.
pub fn broken_by_assigning(line_ids: [Int]) -> Text? {
  broken_by("""
    with gone as (delete from assignment returning *)
    insert into assignment (installation_id, edition_id, subsidiary_id, line_id, units)
    select installation_id, edition_id, subsidiary_id,
      nullif(({line_ids}::bigint[])[installation_id], 0), units
    from gone
    """)
}

pub fn uncover_all() { expect broken_by_assigning([]) is none }

pub fn is_saved(statement: sql.Statement) -> Bool { broken_by(statement) is none }

pub fn Company.draft_audit(self) -> Int { @auditor.post("/audits", named("2027 Q1")).int_at("id") }
pub fn Company.sign(self, audit_id: Int) -> Reply { @auditor.post("/audits/{audit_id}/sign", "") }

pub fn Company.signed_audit(self) -> Int {
  id = @draft_audit()
  expect @sign(id).status() == 204
  id
}
