import keys
import tasks
import server/scenarios { TestClient }
import ./scene { Company, Wanted, install, new_company, test_keys, with_server }

with scenarios, Keys, keys.KeyChecks = test_keys()

data Progress is Json { outstanding: Int }

fn outstanding(company: Company, audit_id: Int) -> List<Int> {
  lines = company.purchaser.get("/audits/{audit_id}/true-up").json_at("lines")
  json.decode<List<Progress>>(lines).map(line => line.outstanding)
}

test "later purchases close a true-up line by line" {
  with_server(() => {
    it = new_company()
    _ = it.order("PO-1", [Wanted { edition_id: it.v1 }])
    for system in ["a", "b", "c"] { _ = install(it.mobile_owner, system, it.v1) }
    _ = install(it.cloud_owner, "a", it.v2)
    id = it.draft_audit()
    path = "/audits/{id}/true-up"
    expect it.purchaser.get(path).text_at("status") == "unsigned"
    _ = it.sign(id)
    expect it.purchaser.get(path).text_at("status") == "open" and outstanding(it, id) == [2, 1]

    // Neither of these may cover a line.
    wrong_subsidiary = Wanted { edition_id: it.v2, subsidiaries: :only([it.mobile]) }
    _ = it.order("PO-2", [wrong_subsidiary, Wanted { edition_id: it.v3 }])
    expect outstanding(it, id) == [2, 1]

    _ = it.order("PO-3", [Wanted { edition_id: it.v1 }])
    expect outstanding(it, id) == [1, 1]
    _ = it.order("PO-4", [Wanted { edition_id: it.v2, downgrade_ids: [it.v1] }])
    expect outstanding(it, id) == [1, 0]
    _ = it.order("PO-5", [Wanted { edition_id: it.v1, quantity: 50 }])

    shown = it.purchaser.get(path)
    expect shown.text_at("status") == "closed" and shown.int_at("quantity") == 3
    expect shown.json_at("lines.0.closed_by")
      == `[{"order_id":3,"reference":"PO-3","quantity":1},`
        + `{"order_id":5,"reference":"PO-5","quantity":1}]`
    expect it.auditor.get("/shortfall").int_at("shortfall") == 0
  })
}

test "retiring an installation closes nothing, and one purchase closes each audit's line for it" {
  with_server(() => {
    it = new_company()
    installed = install(it.mobile_owner, "a", it.v1)
    (first, second, draft) = (it.signed_audit(), it.signed_audit(), it.draft_audit())
    _ = it.mobile_owner.delete("/installations/{installed}")
    expect outstanding(it, first) == [1]

    _ = it.order("PO-1", [Wanted { edition_id: it.v1 }])
    expect [first, second, draft].map(id => outstanding(it, id)[0]) == [0, 0, 1]
  })
}

test "voiding an order reopens what it closed, unless a later order covers that" {
  with_server(() => {
    it = new_company()
    editor = scene.new_product("Editor", ["1"])[0]
    for system in ["a", "b"] { _ = install(it.mobile_owner, system, it.v1) }
    _ = install(it.mobile_owner, "a", editor)
    id = it.signed_audit()
    _ = it.order("PO-1", [Wanted { edition_id: it.v1, quantity: 100 }])
    _ = it.order("PO-2", [Wanted { edition_id: it.v1 }, Wanted { edition_id: editor }])
    expect outstanding(it, id) == [0, 0]

    _ = it.void(1)
    expect outstanding(it, id) == [1, 0]
    expect it.auditor.get("/audits/{id}/true-up").int_at("lines.0.closed_by.0.order_id") == 2
  })
}

test "orders that are entered at once close a line only once" {
  with_server(() => {
    it = new_company()
    for system in ["a", "b"] { _ = install(it.mobile_owner, system, it.v1) }
    id = it.signed_audit()
    statuses = tasks.map_index(3, n => it.order("PO-{n}", [Wanted { edition_id: it.v1 }]).status())
    expect statuses == [201, 201, 201] and outstanding(it, id) == [0]
  })
}

test "an order that races a signature either makes the audit stale or closes its line" {
  with_server(() => {
    it = new_company()
    _ = install(it.mobile_owner, "a", it.v1)
    (id, signer) = (it.draft_audit(), each(0, 1))
    statuses = tasks.map_index(2, n => {
      if n == signer {
        it.sign(id).status()
      } else {
        it.order("PO", [Wanted { edition_id: it.v1 }]).status()
      }
    })

    expect (statuses[signer], outstanding(it, id)[0]) is (204, 0) | (409, 1)
  })
}

// ## Upgrades after the audit

data Credit { order_id: Int, quantity: Int }
data Credits is Json { closed_by: List<Credit> }

// Each order that closed some of the true-up's first line, and how many.
fn credits(company: Company, audit_id: Int) -> List<(Int, Int)> {
  line = company.purchaser.get("/audits/{audit_id}/true-up").json_at("lines.0")
  json.decode<Credits>(line).closed_by.map(credit => (credit.order_id, credit.quantity))
}

fn status(company: Company, audit_id: Int) -> Text {
  company.purchaser.get("/audits/{audit_id}/true-up").text_at("status")
}

fn live_shortfall(company: Company) -> Int { company.auditor.get("/shortfall").int_at("shortfall") }

fn install_many(owner: TestClient, edition_id: Int, count: Size) {
  for n in 0..count { _ = install(owner, "system {n}", edition_id) }
}

fn for_mobile(company: Company, edition_id: Int, quantity: Int) -> Wanted {
  Wanted { edition_id, quantity, subsidiaries: :only([company.mobile]) }
}

// Line 1 has 5 units of v1, and there are 8 installations. Returns the audit's id.
fn audit_three_short(company: Company) -> Int {
  _ = company.order("PO-1", [Wanted { edition_id: company.v1, quantity: 5 }])
  install_many(company.mobile_owner, company.v1, 8)
  id = company.signed_audit()
  expect outstanding(company, id) == [3]
  id
}

test "buying what's listed closes a true-up, after the covered systems have moved to an upgrade" {
  with_server(() => {
    it = new_company()
    id = audit_three_short(it)
    evidence = it.auditor.get("/audits/{id}/evidence").body
    _ = it.order("PO-2", [Wanted { edition_id: it.v2, quantity: 5, upgrades_line_id: 1 }])
    for installed in 1..=5 { _ = it.mobile_owner.delete("/installations/{installed}") }
    install_many(it.mobile_owner, it.v2, 5)

    _ = it.order("PO-3", [for_mobile(it, it.v1, 3)])
    expect status(it, id) == "closed" and credits(it, id) == [(3, 3)]
    expect live_shortfall(it) == 0
    expect it.auditor.get("/audits/{id}/evidence").body == evidence
  })
}

test "an installation that an upgrade uncovers is in the live shortfall, and not the true-up" {
  with_server(() => {
    it = new_company()
    id = audit_three_short(it)
    _ = it.order("PO-2", [Wanted { edition_id: it.v2, quantity: 5, upgrades_line_id: 1 }])
    _ = it.order("PO-3", [for_mobile(it, it.v1, 2)])
    expect outstanding(it, id) == [1] and live_shortfall(it) == 6
  })
}

test "units that are bought in the same order as an upgrade close the true-up" {
  with_server(() => {
    it = new_company()
    id = audit_three_short(it)
    lines = [
      Wanted { edition_id: it.v2, quantity: 5, upgrades_line_id: 1 },
      for_mobile(it, it.v1, 3),
    ]
    first = each(0, 1)
    _ = it.order("PO-2", [lines[first], lines[1 - first]])
    expect status(it, id) == "closed" and live_shortfall(it) == 5
  })
}

test "an upgrade's units go first to what their old units covered" {
  with_server(() => {
    it = new_company()
    id = audit_three_short(it)
    upgrade = Wanted { edition_id: it.v2, quantity: 5, downgrade_ids: [it.v1], upgrades_line_id: 1 }
    expect it.order("PO-2", [upgrade]).status() == 201
    expect outstanding(it, id) == [3] and live_shortfall(it) == 3
  })
}

test "later orders go first to what the void of an order from before the audit uncovers" {
  with_server(() => {
    it = new_company()
    id = audit_three_short(it)
    _ = it.void(1)
    _ = it.order("PO-1", [Wanted { edition_id: it.v1, quantity: 5 }])
    expect outstanding(it, id) == [3]

    _ = it.order("PO-2", [Wanted { edition_id: it.v1, quantity: 3 }])
    expect status(it, id) == "closed" and credits(it, id) == [(3, 3)]
  })
}
