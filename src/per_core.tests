import keys
import sql
import tasks
import server/scenarios { TestClient }
import ./reports { live_shortfall, read_evidence, read_per_core_evidence, true_up }
import ./scene {
  Company, Wanted, install, new_company, refusal, resize, test_keys, two_to_a_unit, with_server,
}

with scenarios, Keys, keys.KeyChecks = test_keys()

// Each installation's basis, what it's missing, and its units by line, as in "partial -1 2x3".
fn summary(viewer: TestClient, path: Str = "/installations") -> List<Text> {
  read_per_core_evidence(viewer, path).map(item => {
    var words: List<Text> = [item.basis]
    if item.missing != 0 { words.push("-{item.missing}") }
    (words + item.licenses.map(it => "{it.units}x{it.license.line_id}")).join(" ")
  })
}

fn Company.buy(self, reference: Str, quantity: Int) {
  expect @order(reference, [Wanted { edition_id: @v1, quantity }]).status() == 201
}

// A true-up's status, and how much of it is outstanding.
fn Company.progress(self, audit_id: Int) -> Text {
  shown = true_up(self, audit_id)
  "{shown.status} {shown.outstanding}"
}

test "only a per-core installation has cores, and it has to" {
  with_server(() => {
    it = new_company(two_to_a_unit)
    expect scene.new_product("Q", ["q1"]) == [4]
    for (items, expected, field) in [
      (`{"system":"a","edition_id":1}`, "400 cores_required", "installations[0]"),
      (
        `{"system":"a","edition_id":1,"cores":4},{"system":"a","edition_id":4,"cores":4}`,
        "400 not_per_core",
        "installations[1]",
      ),
    ] {
      reply = it.mobile_owner.post("/installations", `{"installations":[` + items + "]}")
      expect refusal(reply) == expected and reply.text_at("field") == field
    }

    for cores in ["0", "1025", "2.5"] {
      body = `{"installations":[{"system":"a","edition_id":1,"cores":` + cores + "}]}"
      expect it.mobile_owner.post("/installations", body).status() == 400
    }

    expect it.auditor.get("/installations").int_at("items.size") == 0
    _ = install(it.mobile_owner, "a", it.v1, 1_024)
    expect live_shortfall(it) == 512
  })
}

test "an installation's units may come from several lines, which are upgraded unit by unit" {
  with_server(() => {
    it = new_company(two_to_a_unit)
    it.buy("X", 5)
    upgrade = Wanted { edition_id: it.v2, upgrades_line_id: 1 }
    _ = it.order("Y", [Wanted { ..upgrade, quantity: 3, downgrade_ids: [it.v1] }])
    _ = install(it.mobile_owner, "a", it.v1, 10)
    expect summary(it.auditor) == ["downgrade 2x1 3x2"]

    shown = it.mobile_owner.get("/installations/1")
    expect shown.text_at("licenses.0.basis") == "same_edition"
    expect shown.json_at("licenses.0.upgraded_from") == "[]"
    expect shown.text_at("licenses.1.basis") == "downgrade"
    expect shown.text_at("licenses.1.license.reference") == "Y"
    expect shown.json_at("licenses.1.upgraded_from") == "[{shown.json_at("licenses.0.license")}]"

    _ = it.order("Z", [Wanted { ..upgrade, quantity: 2 }])
    expect summary(it.auditor) == ["partial -2 3x2"]
    _ = it.void(3)
    expect it.mobile_owner.get("/installations/1").body == shown.body
  })
}

test "some of an installation's units move when that covers more" {
  with_server(() => {
    it = new_company(two_to_a_unit)
    it.buy("X", 4)
    _ = (install(it.mobile_owner, "a", it.v1, 8), install(it.cloud_owner, "b", it.v1, 6))
    expect summary(it.auditor) == ["same_edition 4x1", "uncovered -3"]

    _ = it.order("Y", [Wanted { edition_id: it.v1, quantity: 2, subsidiaries: :only([it.mobile]) }])
    expect summary(it.auditor) == ["same_edition 2x1 2x2", "partial -1 2x1"]
    expect live_shortfall(it) == 1
  })
}

test "true-ups are closed and outdated unit by unit" {
  with_server(() => {
    it = new_company(two_to_a_unit)
    it.buy("PO-1", 6)
    _ = install(it.mobile_owner, "a", it.v1, 16)
    live = it.auditor.get("/installations").body
    first = it.signed_audit()
    expect it.progress(first) == "open 2"

    _ = it.order("PO-2", [Wanted { edition_id: it.v2, quantity: 6, upgrades_line_id: 1 }])
    it.buy("PO-3", 2)
    expect it.progress(first) == "closed 0" and live_shortfall(it) == 6
    second = it.signed_audit()
    expect it.progress(second) == "open 6"

    _ = it.void(2)
    expect live_shortfall(it) == 0
    expect it.progress(first) == "closed 0" and it.progress(second) == "outdated 6"
    expect it.auditor.get("/audits/{first}/evidence").body == live
  })
}

test "an upgrade's units are replaced in full before its order supplies any that were missing" {
  with_server(() => {
    it = new_company(two_to_a_unit)
    it.buy("PO-1", 8)
    _ = (install(it.cloud_owner, "s1", it.v1, 16), install(it.mobile_owner, "s2", it.v1, 8))
    _ = it.order("PO-2", [
      Wanted { edition_id: it.v2, quantity: 8, downgrade_ids: [it.v1], upgrades_line_id: 1 },
      Wanted { edition_id: it.v1 },
    ])
    (s1, s2) = (it.auditor.get("/installations/1"), it.auditor.get("/installations/2"))
    expect s1.int_at("missing") == 0
    expect s2.text_at("basis") == "partial" and s2.int_at("missing") == 3
  })
}

// ## Resizing

test "a resized installation keeps its units and its place, and what it frees goes to others" {
  with_server(() => {
    it = new_company(two_to_a_unit)
    it.buy("PO-1", 8)
    for at, cores in [8, 8, 4] { _ = install(it.mobile_owner, "s{at}", it.v1, cores) }

    expect resize(it.mobile_owner, 1, 12).status() == 204
    expect summary(it.auditor) == ["partial -2 4x1", "same_edition 4x1", "uncovered -2"]
    expect live_shortfall(it) == 4

    _ = resize(it.mobile_owner, 2, 2)
    expect summary(it.auditor) == ["same_edition 6x1", "same_edition 2x1", "uncovered -2"]
    expect live_shortfall(it) == 2 and it.auditor.get("/installations/2").int_at("cores") == 2

    _ = it.mobile_owner.delete("/installations/2")
    expect live_shortfall(it) == 0
  })
}

test "one that shrinks frees the units that others can use, so nothing else has to move" {
  with_server(() => {
    it = new_company(two_to_a_unit)
    for reference in ["X", "Y"] { it.buy(reference, 2) }
    _ = it.order("Z", [Wanted { edition_id: it.v1, quantity: 2, subsidiaries: :only([it.mobile]) }])
    _ = (install(it.mobile_owner, "a", it.v1, 4), install(it.mobile_owner, "b", it.v1, 8))
    _ = install(it.cloud_owner, "c", it.v1, 4)
    expect summary(it.auditor) == ["same_edition 2x1", "same_edition 2x2 2x3", "uncovered -2"]

    _ = resize(it.mobile_owner, 2, 4)
    expect summary(it.auditor) == ["same_edition 2x1", "same_edition 2x3", "same_edition 2x2"]
  })
}

test "if nobody lacks units, one that shrinks keeps those of its oldest lines" {
  with_server(() => {
    it = new_company(two_to_a_unit)
    for reference in ["X", "Y", "Z"] { it.buy(reference, 2) }
    _ = resize(it.mobile_owner, install(it.mobile_owner, "a", it.v1, 12), 6)
    expect summary(it.auditor) == ["same_edition 2x1 1x2"]
  })
}

test "an audit keeps the sizes that it was taken with, and its true-up is closed against those" {
  with_server(() => {
    it = new_company(two_to_a_unit)
    it.buy("PO-1", 5)
    _ = install(it.mobile_owner, "a", it.v1, 16)
    id = it.draft_audit()
    evidence = it.auditor.get("/audits/{id}/evidence")
    expect ["cores", "units", "missing"].map(field => evidence.int_at("items.0.{field}"))
      == [16, 8, 3]

    _ = resize(it.mobile_owner, 1, 4)
    expect it.sign(id).status() == 204
    signed = it.auditor.get("/audits/{id}")
    expect signed.int_at("installed") == 1 and signed.int_at("shortfall") == 3
    expect it.progress(id) == "open 3" and live_shortfall(it) == 0
    expect it.auditor.get("/audits/{id}/evidence").body == evidence.body

    _ = resize(it.mobile_owner, 1, 32)
    expect it.progress(id) == "open 3" and live_shortfall(it) == 11

    it.buy("PO-2", 2)
    it.buy("PO-3", 4)
    expect it.progress(id) == "closed 0" and live_shortfall(it) == 5
    expect it.auditor.get("/audits/{id}/true-up").json_at("lines.0.closed_by")
      == `[{"order_id":2,"reference":"PO-2","quantity":2},`
        + `{"order_id":3,"reference":"PO-3","quantity":1}]`

    _ = it.void(2)
    expect it.progress(id) == "closed 0"
    expect it.auditor.get("/audits/{id}/true-up").json_at("lines.0.closed_by")
      == `[{"order_id":3,"reference":"PO-3","quantity":3}]`
    expect it.auditor.get("/audits/{id}/evidence").body == evidence.body
  })
}

test "a resize is refused as retiring is, and then if it isn't per core" {
  with_server(() => {
    it = new_company(two_to_a_unit)
    plain = install(it.mobile_owner, "a", scene.new_product("Q", ["q1"])[0])
    by_core = install(it.mobile_owner, "a", it.v1, 4)
    for body in [`{"cores":0}`, `{"cores":1025}`, `{"cores":2.5}`, `{}`] {
      expect it.mobile_owner.post("/installations/{by_core}/resize", body).status() == 400
    }

    expect refusal(resize(it.mobile_owner, plain, 8)) == "400 not_per_core"
    for id in [plain, by_core] {
      for (caller, status) in [(it.cloud_owner, 404), (it.purchaser, 403)] {
        refused = resize(caller, id, 8)
        expect refused.status() == status
        expect refused.body == caller.delete("/installations/{id}").body
      }
    }

    expect live_shortfall(it) == 3
    for id in [plain, by_core] {
      expect it.mobile_owner.delete("/installations/{id}").status() == 204
      expect resize(it.mobile_owner, id, 8).status() == 404
    }
  })
}

test "any owner at a subsidiary may resize and retire, and bad cores are refused before a lookup" {
  with_server(() => {
    it = new_company(two_to_a_unit)
    it.buy("PO-1", 4)
    id = install(it.mobile_owner, "a", it.v1, 8)
    declared_by = it.auditor.get("/installations/{id}").int_at("declared_by")

    colleague = scene.new_account("moon", "owner", it.mobile)
    expect resize(colleague, id, 9).status() == 204
    expect summary(it.auditor) == ["partial -1 4x1"]
    expect it.auditor.get("/installations/{id}").int_at("declared_by") == declared_by

    expect colleague.delete("/installations/{id}").status() == 204
    expect resize(colleague, id, 0).status() == 400 and resize(colleague, id, 8).status() == 404
  })
}

test "when owners resize and retire while an order and an audit are entered, the units add up" {
  with_server(() => {
    it = new_company(two_to_a_unit)
    it.buy("PO-1", 8)
    for system in ["a", "b"] { _ = install(it.mobile_owner, system, it.v1, 8) }
    _ = install(it.cloud_owner, "c", it.v1, 8)

    first = each(0..6)
    statuses = tasks.map_index(6, n => match (n + first) % 6 {
      0 => resize(it.mobile_owner, 1, 2).status()
      1 => resize(it.cloud_owner, 3, 20).status()
      2 => resize(it.mobile_owner, 2, 32).status()
      3 => it.mobile_owner.delete("/installations/2").status()
      4 => it.order("PO-2", [Wanted { edition_id: it.v1 }]).status()
      else => it.auditor.post("/audits", scene.named("2027")).status()
    })

    // Installation 2 may be retired before it's resized.
    for n, status in statuses {
      expect ((n + first) % 6, status) is (0..=3, 204) | (2, 404) | (4 | 5, 201)
    }

    expect summary(it.auditor).map(shown => shown.cut(' ').0) == ["same_edition", "partial"]
    expect live_shortfall(it) == 3
  })
}

// ## Moving

test "a move replaces as many units as it can, and any more go to the earliest declared" {
  with_server(() => {
    it = new_company(two_to_a_unit)
    it.buy("X", 4)
    _ = it.order("Y", [Wanted { edition_id: it.v1, quantity: 3, subsidiaries: :only([it.mobile]) }])
    _ = (install(it.mobile_owner, "a", it.v1, 4), install(it.mobile_owner, "b", it.v1, 12))
    _ = install(it.mobile_owner, "c", it.v1, 4)
    expect summary(it.auditor) == ["same_edition 2x1", "partial -1 2x1 3x2", "uncovered -2"]

    _ = scene.move(2, it.cloud)
    expect summary(it.auditor) == ["same_edition 2x2", "partial -2 4x1", "partial -1 1x2"]

    _ = it.order("Z", [Wanted { edition_id: it.v1, quantity: 2, subsidiaries: :only([it.mobile]) }])
    _ = scene.move(2, it.mobile)
    expect summary(it.auditor)[1] == "partial -1 4x1 1x3"
  })
}

// ## Data from the release before cores

// Q has an uncovered installation of q1, a covered one of q2 and a retired one.
const before_cores: Sql = """
  insert into subsidiary (name, name_key) values ('A', 'a');
  insert into product (name, name_key) values ('Q', 'q');
  insert into edition (product_id, name, name_key, rank) values (1, 'q1', '1', 1), (1, 'q2', '2', 2);
  insert into purchase_order (reference, reference_key, supplier, purchased_on, entered_by)
    values ('Q', 'q', 'S', '2026-01-01', 1);
  insert into purchase_line (order_id, edition_id, quantity, downgrade_ids)
    values (1, 2, 1, array[]::bigint[]);
  insert into installation
      (subsidiary_id, edition_id, system, system_key, declared_by, declared_at, retired_at)
    values (1, 1, 'a', 'a', 1, '2026-01-02', null), (1, 2, 'a', 'a', 1, '2026-01-02', null),
      (1, 2, 'b', 'b', 1, '2026-01-02', '2026-01-03');
  update installation set line_id = 1 where id = 2;
  with taken as (
    insert into audit (name, installed, shortfall, taken_by, last_order_id)
    values ('signed', 2, 1, 1, 1), ('draft', 2, 1, 1, 1) returning id)
  insert into audit_assignment
    select taken.id, installation.id, line_id from taken, installation where retired_at is null;
  insert into audit_tally (audit_id, edition_id, subsidiary_id, installed, uncovered)
    values (1, 1, 1, 1, 1), (1, 2, 1, 1, 0), (2, 1, 1, 1, 1), (2, 2, 1, 1, 0)
  """

const evidence_before_cores: Str =
  `[{"id":1,"system":"a","subsidiary_id":1,"subsidiary":"A","product_id":1,"product":"Q",`
    + `"edition_id":1,"edition":"q1","declared_by":1,"declared_at":"2026-01-02T00:00:00.000Z",`
    + `"basis":"uncovered","upgraded_from":[]},`
    + `{"id":2,"system":"a","subsidiary_id":1,"subsidiary":"A","product_id":1,"product":"Q",`
    + `"edition_id":2,"edition":"q2","declared_by":1,"declared_at":"2026-01-02T00:00:00.000Z",`
    + `"basis":"same_edition","license":{"line_id":1,"edition_id":2,"edition":"q2",`
    + `"subsidiaries":"all","order_id":1,"reference":"Q","supplier":"S","purchased_on":"2026-01-01"},`
    + `"upgraded_from":[]}]`

test "what's on file reads as it did, and its totals add up with a per-core product's" {
  inserts: [Sql] = [
    before_cores,
    "update audit set status = 'signed', signed_by = 1, signed_at = taken_at where id = 1",
  ]
  scene.with_earlier_data(:before_cores, inserts, () => {
    (owner, purchaser, auditor) = (
      scene.new_account("min", "owner", 1),
      scene.new_account("park", "purchaser"),
      scene.new_account("ahn", "auditor"),
    )
    expect auditor.get("/installations").json_at("items") == evidence_before_cores
    expect auditor.post("/audits/2/sign", "").status() == 204

    v1 = scene.new_product("D", ["v1", "v2"], two_to_a_unit)[0]
    ids = List.filled_by(4, at => install(owner, "s{at}", v1, [1, 5, 5, 16][at]))
    expect ids.map(id => owner.get("/installations/{id}").int_at("units")) == [2, 3, 3, 8]
    totals = ["installed", "covered", "shortfall", "lines.0.quantity", "lines.1.quantity"]
    expect totals.map(path => auditor.get("/shortfall").int_at(path)) == [6, 1, 17, 1, 16]

    _ = purchaser.post("/orders", scene.order_body("D", [Wanted { edition_id: v1, quantity: 6 }]))
    expect summary(auditor, "/installations?product_id=2")
      == ["same_edition 2x2", "same_edition 3x2", "partial -2 1x2", "uncovered -8"]
    expect totals.map(path => auditor.get("/shortfall").int_at(path)) == [6, 3, 11, 1, 10]
    expect auditor.get("/orders/2").int_at("lines.0.assigned") == 6
    expect auditor.get("/installations/7").body
      .ends_with(`"basis":"uncovered","cores":16,"units":8,"missing":8,"licenses":[]}`)

    _ = auditor.post("/audits", scene.named("with cores"))
    for path in ["/installations", "/audits/3/evidence"] {
      expect read_evidence(auditor, "{path}?covered=false").map(item => item.id) == [1, 6, 7]
      expect read_evidence(auditor, "{path}?covered=true").map(item => item.id) == [2, 4, 5]
    }

    expect auditor.get("/audits/1/evidence").json_at("items") == evidence_before_cores
    expect auditor.get("/audits/1/true-up").int_at("outstanding") == 1
  })
}
