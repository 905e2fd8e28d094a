import keys
import sql
import server/scenarios { TestClient }
import server/test_db
import ./database
import ./main
import ./scene {
  Company, Wanted, install, new_company, refusal, test_keys, two_to_a_unit, with_server,
}

with scenarios, Keys, keys.KeyChecks = test_keys()

data Bought { line_id: Int }
data Grant { units: Int, license: Bought }
data Shown is Json { basis: Text, missing: Int, licenses: List<Grant> }

// Each installation's basis, what it's missing, and its units by line, as in "partial -1 2x3".
fn summary(viewer: TestClient, path: Str = "/installations") -> List<Text> {
  json.decode<List<Shown>>(viewer.get(path).json_at("items")).map(item => {
    var words: List<Text> = [item.basis]
    if item.missing != 0 { words.push("-{item.missing}") }
    (words + item.licenses.map(it => "{it.units}x{it.license.line_id}")).join(" ")
  })
}

fn Company.shortfall(self) -> Int { @auditor.get("/shortfall").int_at("shortfall") }

fn Company.buy(self, reference: Str, quantity: Int) {
  expect @order(reference, [Wanted { edition_id: @v1, quantity }]).status() == 201
}

// A true-up's status, and how much of it is outstanding.
fn Company.true_up(self, audit_id: Int) -> Text {
  shown = @auditor.get("/audits/{audit_id}/true-up")
  "{shown.text_at("status")} {shown.int_at("outstanding")}"
}

test "only a per-core installation has cores, and it has to" {
  with_server(() => {
    it = new_company(two_to_a_unit)
    expect scene.new_product("Q", ["q1"]) == [4]
    for (items, expected, field) in [
      (`{"system":"a","edition_id":1}`, "400 cores_required", "installations[0]"),
      (
        `{"system":"a","edition_id":1,"cores":4},{"system":"a","edition_id":4,"cores":4}`,
        "400 not_per_core",
        "installations[1]",
      ),
    ] {
      reply = it.mobile_owner.post("/installations", `{"installations":[` + items + "]}")
      expect refusal(reply) == expected and reply.text_at("field") == field
    }

    for cores in ["0", "1025", "2.5"] {
      body = `{"installations":[{"system":"a","edition_id":1,"cores":` + cores + "}]}"
      expect it.mobile_owner.post("/installations", body).status() == 400
    }

    expect it.auditor.get("/installations").int_at("items.size") == 0
    _ = install(it.mobile_owner, "a", it.v1, 1_024)
    expect it.shortfall() == 512
  })
}

test "an installation's units may come from several lines, which are upgraded unit by unit" {
  with_server(() => {
    it = new_company(two_to_a_unit)
    it.buy("X", 5)
    upgrade = Wanted { edition_id: it.v2, upgrades_line_id: 1 }
    _ = it.order("Y", [Wanted { ..upgrade, quantity: 3, downgrade_ids: [it.v1] }])
    _ = install(it.mobile_owner, "a", it.v1, 10)
    expect summary(it.auditor) == ["downgrade 2x1 3x2"]

    shown = it.mobile_owner.get("/installations/1")
    expect shown.text_at("licenses.0.basis") == "same_edition"
    expect shown.json_at("licenses.0.upgraded_from") == "[]"
    expect shown.text_at("licenses.1.basis") == "downgrade"
    expect shown.text_at("licenses.1.license.reference") == "Y"
    expect shown.json_at("licenses.1.upgraded_from") == "[{shown.json_at("licenses.0.license")}]"

    _ = it.order("Z", [Wanted { ..upgrade, quantity: 2 }])
    expect summary(it.auditor) == ["partial -2 3x2"]
    _ = it.void(3)
    expect it.mobile_owner.get("/installations/1").body == shown.body
  })
}

test "some of an installation's units move when that covers more" {
  with_server(() => {
    it = new_company(two_to_a_unit)
    it.buy("X", 4)
    _ = (install(it.mobile_owner, "a", it.v1, 8), install(it.cloud_owner, "b", it.v1, 6))
    expect summary(it.auditor) == ["same_edition 4x1", "uncovered -3"]

    _ = it.order("Y", [Wanted { edition_id: it.v1, quantity: 2, subsidiaries: :only([it.mobile]) }])
    expect summary(it.auditor) == ["same_edition 2x1 2x2", "partial -1 2x1"]
    expect it.shortfall() == 1
  })
}

test "true-ups are closed and outdated unit by unit" {
  with_server(() => {
    it = new_company(two_to_a_unit)
    it.buy("PO-1", 6)
    _ = install(it.mobile_owner, "a", it.v1, 16)
    live = it.auditor.get("/installations").body
    first = it.signed_audit()
    expect it.true_up(first) == "open 2"

    _ = it.order("PO-2", [Wanted { edition_id: it.v2, quantity: 6, upgrades_line_id: 1 }])
    it.buy("PO-3", 2)
    expect it.true_up(first) == "closed 0" and it.shortfall() == 6
    second = it.signed_audit()
    expect it.true_up(second) == "open 6"

    _ = it.void(2)
    expect it.shortfall() == 0
    expect it.true_up(first) == "closed 0" and it.true_up(second) == "outdated 6"
    expect it.auditor.get("/audits/{first}/evidence").body == live
  })
}

// ## Data from the release before cores

// Q has an uncovered installation of q1, a covered one of q2 and a retired one.
const before_cores: Sql = """
  insert into subsidiary (name, name_key) values ('A', 'a');
  insert into product (name, name_key) values ('Q', 'q');
  insert into edition (product_id, name, name_key, rank) values (1, 'q1', '1', 1), (1, 'q2', '2', 2);
  insert into purchase_order (reference, reference_key, supplier, purchased_on, entered_by)
    values ('Q', 'q', 'S', '2026-01-01', 1);
  insert into purchase_line (order_id, edition_id, quantity, downgrade_ids)
    values (1, 2, 1, array[]::bigint[]);
  insert into installation
      (subsidiary_id, edition_id, system, system_key, declared_by, declared_at, retired_at)
    values (1, 1, 'a', 'a', 1, '2026-01-02', null), (1, 2, 'a', 'a', 1, '2026-01-02', null),
      (1, 2, 'b', 'b', 1, '2026-01-02', '2026-01-03');
  update installation set line_id = 1 where id = 2;
  with taken as (
    insert into audit (name, installed, shortfall, taken_by, last_order_id)
    values ('signed', 2, 1, 1, 1), ('draft', 2, 1, 1, 1) returning id)
  insert into audit_assignment
    select taken.id, installation.id, line_id from taken, installation where retired_at is null;
  insert into audit_tally (audit_id, edition_id, subsidiary_id, installed, uncovered)
    values (1, 1, 1, 1, 1), (1, 2, 1, 1, 0), (2, 1, 1, 1, 1), (2, 2, 1, 1, 0)
  """

const evidence_before_cores: Str =
  `[{"id":1,"system":"a","subsidiary_id":1,"subsidiary":"A","product_id":1,"product":"Q",`
    + `"edition_id":1,"edition":"q1","declared_by":1,"declared_at":"2026-01-02T00:00:00.000Z",`
    + `"basis":"uncovered","upgraded_from":[]},`
    + `{"id":2,"system":"a","subsidiary_id":1,"subsidiary":"A","product_id":1,"product":"Q",`
    + `"edition_id":2,"edition":"q2","declared_by":1,"declared_at":"2026-01-02T00:00:00.000Z",`
    + `"basis":"same_edition","license":{"line_id":1,"edition_id":2,"edition":"q2",`
    + `"subsidiaries":"all","order_id":1,"reference":"Q","supplier":"S","purchased_on":"2026-01-01"},`
    + `"upgraded_from":[]}]`

test "what's on file reads as it did, and its totals add up with a per-core product's" {
  inserts: [Sql] = [
    before_cores,
    "update audit set status = 'signed', signed_by = 1, signed_at = taken_at where id = 1",
  ]
  test_db.run(main.main, database.Migrations.steps[..58], inserts: inserts, () => {
    (owner, purchaser, auditor) = (
      scene.new_account("min", "owner", 1),
      scene.new_account("park", "purchaser"),
      scene.new_account("ahn", "auditor"),
    )
    expect auditor.get("/installations").json_at("items") == evidence_before_cores
    expect auditor.post("/audits/2/sign", "").status() == 204

    v1 = scene.new_product("D", ["v1", "v2"], two_to_a_unit)[0]
    ids = List.filled_by(4, at => install(owner, "s{at}", v1, [1, 5, 5, 16][at]))
    expect ids.map(id => owner.get("/installations/{id}").int_at("units")) == [2, 3, 3, 8]
    totals = ["installed", "covered", "shortfall", "lines.0.quantity", "lines.1.quantity"]
    expect totals.map(path => auditor.get("/shortfall").int_at(path)) == [6, 1, 17, 1, 16]

    _ = purchaser.post("/orders", scene.order_body("D", [Wanted { edition_id: v1, quantity: 6 }]))
    expect summary(auditor, "/installations?product_id=2")
      == ["same_edition 2x2", "same_edition 3x2", "partial -2 1x2", "uncovered -8"]
    expect totals.map(path => auditor.get("/shortfall").int_at(path)) == [6, 3, 11, 1, 10]
    expect auditor.get("/orders/2").int_at("lines.0.assigned") == 6
    expect auditor.get("/installations/7").body
      .ends_with(`"basis":"uncovered","cores":16,"units":8,"missing":8,"licenses":[]}`)

    _ = auditor.post("/audits", scene.named("with cores"))
    for path in ["/installations", "/audits/3/evidence"] {
      expect listed_ids(auditor, "{path}?covered=false") == [1, 6, 7]
      expect listed_ids(auditor, "{path}?covered=true") == [2, 4, 5]
    }

    expect auditor.get("/audits/1/evidence").json_at("items") == evidence_before_cores
    expect auditor.get("/audits/1/true-up").int_at("outstanding") == 1
  })
}

data Listed is Json { id: Int }

fn listed_ids(viewer: TestClient, path: Str) -> List<Int> {
  json.decode<List<Listed>>(viewer.get(path).json_at("items")).map(item => item.id)
}
