import keys
import tasks
import server/scenarios
import ./reports { credits, listed, live_shortfall, outdated, outstanding, status, true_up }
import ./scene {
  Company, Wanted, install, install_many, is_saved, new_company, test_keys, with_server,
}

with scenarios, Keys, keys.KeyChecks = test_keys()

test "later purchases close a true-up line by line" {
  with_server(() => {
    it = new_company()
    _ = it.order("PO-1", [Wanted { edition_id: it.v1 }])
    for system in ["a", "b", "c"] { _ = install(it.mobile_owner, system, it.v1) }
    _ = install(it.cloud_owner, "a", it.v2)
    id = it.draft_audit()
    path = "/audits/{id}/true-up"
    expect it.purchaser.get(path).text_at("status") == "unsigned"
    _ = it.sign(id)
    expect it.purchaser.get(path).text_at("status") == "open" and outstanding(it, id) == [2, 1]

    // Neither of these may cover a line.
    wrong_subsidiary = Wanted { edition_id: it.v2, subsidiaries: :only([it.mobile]) }
    _ = it.order("PO-2", [wrong_subsidiary, Wanted { edition_id: it.v3 }])
    expect outstanding(it, id) == [2, 1]

    _ = it.order("PO-3", [Wanted { edition_id: it.v1 }])
    expect outstanding(it, id) == [1, 1]
    _ = it.order("PO-4", [Wanted { edition_id: it.v2, downgrade_ids: [it.v1] }])
    expect outstanding(it, id) == [1, 0]
    _ = it.order("PO-5", [Wanted { edition_id: it.v1, quantity: 50 }])

    shown = it.purchaser.get(path)
    expect shown.text_at("status") == "closed" and shown.int_at("quantity") == 3
    expect shown.json_at("lines.0.closed_by")
      == `[{"order_id":3,"reference":"PO-3","quantity":1},`
        + `{"order_id":5,"reference":"PO-5","quantity":1}]`
    expect it.auditor.get("/shortfall").int_at("shortfall") == 0
  })
}

test "a line isn't closed ahead of an earlier one because its audit covered others of its kind" {
  with_server(() => {
    it = new_company()
    _ = it.order("PO-1", [Wanted { edition_id: it.v1, subsidiaries: :only([it.cloud]) }])
    install_many(it.mobile_owner, it.v1, 1)
    install_many(it.cloud_owner, it.v1, 2)
    id = it.signed_audit()
    expect outstanding(it, id) == [1, 1]

    _ = it.order("PO-2", [Wanted { edition_id: it.v1 }])
    expect outstanding(it, id) == [0, 1]
  })
}

test "retiring an installation closes nothing, and one purchase closes each audit's line for it" {
  with_server(() => {
    it = new_company()
    installed = install(it.mobile_owner, "a", it.v1)
    (first, second, draft) = (it.signed_audit(), it.signed_audit(), it.draft_audit())
    _ = it.mobile_owner.delete("/installations/{installed}")
    expect outstanding(it, first) == [1]

    _ = it.order("PO-1", [Wanted { edition_id: it.v1 }])
    expect [first, second, draft].map(id => outstanding(it, id)[0]) == [0, 0, 1]
  })
}

test "voiding an order reopens what it closed, unless a later order covers that" {
  with_server(() => {
    it = new_company()
    editor = scene.new_product("Editor", ["1"])[0]
    for system in ["a", "b"] { _ = install(it.mobile_owner, system, it.v1) }
    _ = install(it.mobile_owner, "a", editor)
    id = it.signed_audit()
    _ = it.order("PO-1", [Wanted { edition_id: it.v1, quantity: 100 }])
    _ = it.order("PO-2", [Wanted { edition_id: it.v1 }, Wanted { edition_id: editor }])
    expect outstanding(it, id) == [0, 0]

    _ = it.void(1)
    expect outstanding(it, id) == [1, 0]
    expect it.auditor.get("/audits/{id}/true-up").int_at("lines.0.closed_by.0.order_id") == 2
  })
}

test "orders that are entered at once close a line only once" {
  with_server(() => {
    it = new_company()
    for system in ["a", "b"] { _ = install(it.mobile_owner, system, it.v1) }
    id = it.signed_audit()
    statuses = tasks.map_index(3, n => it.order("PO-{n}", [Wanted { edition_id: it.v1 }]).status())
    expect statuses == [201, 201, 201] and outstanding(it, id) == [0]
  })
}

test "an order that races a signature either makes the audit stale or closes its line" {
  with_server(() => {
    it = new_company()
    _ = install(it.mobile_owner, "a", it.v1)
    (id, signer) = (it.draft_audit(), each(0, 1))
    statuses = tasks.map_index(2, n => {
      if n == signer {
        it.sign(id).status()
      } else {
        it.order("PO", [Wanted { edition_id: it.v1 }]).status()
      }
    })

    expect (statuses[signer], outstanding(it, id)[0]) is (204, 0) | (409, 1)
  })
}

test "a true-up is closed against the subsidiaries in its audit, wherever installations have moved" {
  with_server(() => {
    it = new_company()
    _ = it.order("PO-1", [Wanted { edition_id: it.v1 }])
    (covered, short) = (install(it.mobile_owner, "a", it.v1), install(it.mobile_owner, "b", it.v1))
    id = it.signed_audit()
    for moved in [covered, short] { _ = scene.move(moved, it.cloud) }

    // This would free the first unit, if the audit had its installation at Cloud.
    _ = it.order("PO-2", [Wanted { edition_id: it.v1, subsidiaries: :only([it.cloud]) }])
    expect outstanding(it, id) == [1] and live_shortfall(it) == 0

    _ = it.void(2)
    _ = it.order("PO-3", [for_mobile(it, it.v1, 1)])
    expect status(it, id) == "closed" and live_shortfall(it) == 1
  })
}

// ## Upgrades after the audit

fn for_mobile(company: Company, edition_id: Int, quantity: Int) -> Wanted {
  Wanted { edition_id, quantity, subsidiaries: :only([company.mobile]) }
}

// Line 1 has 5 units of v1, and there are 8 installations. Returns the audit's id.
fn audit_three_short(company: Company) -> Int {
  _ = company.order("PO-1", [Wanted { edition_id: company.v1, quantity: 5 }])
  install_many(company.mobile_owner, company.v1, 8)
  id = company.signed_audit()
  expect outstanding(company, id) == [3]
  id
}

test "buying what's listed closes a true-up, after the covered systems have moved to an upgrade" {
  with_server(() => {
    it = new_company()
    id = audit_three_short(it)
    evidence = it.auditor.get("/audits/{id}/evidence").body
    _ = it.order("PO-2", [Wanted { edition_id: it.v2, quantity: 5, upgrades_line_id: 1 }])
    for installed in 1..=5 { _ = it.mobile_owner.delete("/installations/{installed}") }
    install_many(it.mobile_owner, it.v2, 5)

    _ = it.order("PO-3", [for_mobile(it, it.v1, 3)])
    expect status(it, id) == "closed" and credits(it, id) == [(3, 3)]
    expect live_shortfall(it) == 0
    expect it.auditor.get("/audits/{id}/evidence").body == evidence
  })
}

test "an installation that an upgrade uncovers is in the live shortfall, and not the true-up" {
  with_server(() => {
    it = new_company()
    id = audit_three_short(it)
    _ = it.order("PO-2", [Wanted { edition_id: it.v2, quantity: 5, upgrades_line_id: 1 }])
    _ = it.order("PO-3", [for_mobile(it, it.v1, 2)])
    expect outstanding(it, id) == [1] and live_shortfall(it) == 6
  })
}

test "units that are bought in the same order as an upgrade close the true-up" {
  with_server(() => {
    it = new_company()
    id = audit_three_short(it)
    lines = [
      Wanted { edition_id: it.v2, quantity: 5, upgrades_line_id: 1 },
      for_mobile(it, it.v1, 3),
    ]
    first = each(0, 1)
    _ = it.order("PO-2", [lines[first], lines[1 - first]])
    expect status(it, id) == "closed" and live_shortfall(it) == 5
  })
}

test "an upgrade's units go first to what their old units covered" {
  with_server(() => {
    it = new_company()
    id = audit_three_short(it)
    upgrade = Wanted { edition_id: it.v2, quantity: 5, downgrade_ids: [it.v1], upgrades_line_id: 1 }
    expect it.order("PO-2", [upgrade]).status() == 201
    expect outstanding(it, id) == [3] and live_shortfall(it) == 3
  })
}

test "a unit that's upgraded again frees another for the installation that lost it, and closes nothing" {
  (is_exchanged, keeps_right) = (each(false, true), each(false, true))
  with_server(() => {
    it = new_company()
    (short, owner, other) = if is_exchanged {
      (it.cloud, it.cloud_owner, it.mobile_owner)
    } else {
      (it.mobile, it.mobile_owner, it.cloud_owner)
    }

    _ = it.order("PO-1", [Wanted { edition_id: it.v1, quantity: 2 }])
    _ = (install(owner, "s1", it.v1), install(other, "s2", it.v1), install(owner, "s3", it.v1))
    id = it.signed_audit()
    asked = Wanted { edition_id: it.v1, subsidiaries: :only([short]) }
    expect listed(it) == [asked]

    downgrade_ids: List<Int> = if keeps_right { [it.v1] } else { [] }
    _ = it.order("PO-2", [Wanted { edition_id: it.v2, downgrade_ids, upgrades_line_id: 1 }])
    _ = it.order("PO-3", [
      Wanted { ..asked, edition_id: it.v3, downgrade_ids: [it.v1], upgrades_line_id: 2 },
    ])
    expect status(it, id) == "open" and outstanding(it, id) == [1] and credits(it, id) == []

    _ = it.order("PO-4", [asked])
    expect status(it, id) == "closed" and credits(it, id) == [(4, 1)] and live_shortfall(it) == 0
  })
}

test "a unit that's upgraded again frees another for an installation of a different edition" {
  with_server(() => {
    it = new_company()
    v4 = scene.new_v4()
    _ = it.order("PO-1", [Wanted { edition_id: it.v2, quantity: 2, downgrade_ids: [it.v1] }])
    for at, edition_id in [it.v1, it.v2, it.v1] {
      _ = install(it.mobile_owner, "s{at}", edition_id)
    }

    id = it.signed_audit()
    expect listed(it) == [for_mobile(it, it.v1, 1)]

    _ = it.order("PO-2", [Wanted { edition_id: it.v3, upgrades_line_id: 1 }])
    again = Wanted { edition_id: v4, downgrade_ids: [it.v1], upgrades_line_id: 2 }
    expect it.order("PO-3", [again]).status() == 201
    expect status(it, id) == "open" and outstanding(it, id) == [1]
  })
}

test "what an upgrade closed stays closed when its unit is upgraded again" {
  with_server(() => {
    it = new_company()
    _ = it.order("PO-1", [Wanted { edition_id: it.v1 }])
    _ = (install(it.mobile_owner, "s1", it.v1), install(it.mobile_owner, "s2", it.v2))
    id = it.signed_audit()
    expect listed(it) == [for_mobile(it, it.v2, 1)]

    _ = it.order("PO-2", [Wanted { edition_id: it.v2, upgrades_line_id: 1 }])
    expect status(it, id) == "closed"
    again = Wanted { edition_id: it.v3, downgrade_ids: [it.v1], upgrades_line_id: 2 }
    expect it.order("PO-3", [again]).status() == 201
    expect status(it, id) == "closed" and credits(it, id) == [(2, 1)]
  })
}

test "two upgrades can close a line that going straight leaves open" {
  is_straight = each(false, true)
  with_server(() => {
    it = new_company()
    _ = it.order("PO-1", [Wanted { edition_id: it.v1 }])
    _ = it.order("PO-2", [Wanted { edition_id: it.v2, downgrade_ids: [it.v1] }])
    for edition_id in [it.v1, it.v2, it.v3] { _ = install(it.mobile_owner, "a", edition_id) }
    id = it.signed_audit()
    expect listed(it) == [for_mobile(it, it.v3, 1)]

    to_v3 = Wanted { edition_id: it.v3, downgrade_ids: [it.v1], upgrades_line_id: 1 }
    if is_straight {
      expect it.order("PO-3", [to_v3]).status() == 201
      expect status(it, id) == "open" and outstanding(it, id) == [1]
    } else {
      _ = it.order("PO-3", [Wanted { edition_id: it.v2, upgrades_line_id: 1 }])
      _ = it.order("PO-4", [Wanted { ..to_v3, upgrades_line_id: 3 }])
      expect status(it, id) == "closed"
      expect it.auditor.get("/installations/3").text_at("basis") == "uncovered"
    }
  })
}

test "units that closed a line close another once they're upgraded, whatever the upgrade's date" {
  with_server(() => {
    it = new_company()
    for edition_id in [it.v1, it.v2] { install_many(it.mobile_owner, edition_id, 5) }
    id = it.signed_audit()
    for (date, line) in [
      ("2027-01-04", Wanted { edition_id: it.v1, quantity: 5 }),
      ("2020-01-01", Wanted { edition_id: it.v2, quantity: 5, upgrades_line_id: 1 }),
    ] {
      expect it.purchaser.post("/orders", scene.order_body(date, [line], date)).status() == 201
    }

    expect true_up(it, id).lines.map(line => line.closed_by[0].quantity) == [5, 5]
    expect status(it, id) == "closed" and live_shortfall(it) == 5
  })
}

test "later orders go first to what the void of an order from before the audit uncovers" {
  with_server(() => {
    it = new_company()
    id = audit_three_short(it)
    _ = it.void(1)
    _ = it.order("PO-1", [Wanted { edition_id: it.v1, quantity: 5 }])
    expect outstanding(it, id) == [3]

    _ = it.order("PO-2", [Wanted { edition_id: it.v1, quantity: 3 }])
    expect status(it, id) == "closed" and credits(it, id) == [(3, 3)]
  })
}

// ## Outdated lines

// Orders 5 of v1, and upgrades them to v2 in a second order.
fn buy_and_upgrade_five(company: Company) {
  base_id =
    company.order("PO-1", [Wanted { edition_id: company.v1, quantity: 5 }]).int_at("line_ids.0")
  upgrade = Wanted { edition_id: company.v2, quantity: 5, upgrades_line_id: base_id }
  expect company.order("PO-2", [upgrade]).status() == 201
}

test "correcting an upgrade from before the audit closes nothing, and calls for a new audit" {
  with_server(() => {
    it = new_company()
    buy_and_upgrade_five(it)
    install_many(it.mobile_owner, it.v1, 5)
    first = it.signed_audit()
    evidence = it.auditor.get("/audits/{first}/evidence").body
    expect status(it, first) == "open"

    expect it.void(2).status() == 204 and it.void(1).status() == 204
    buy_and_upgrade_five(it)
    expect outstanding(it, first) == [5] and credits(it, first) == []
    expect status(it, first) == "outdated" and outdated(it, first) == [true]
    shown = it.purchaser.get("/audits/{first}/true-up").body

    second = it.signed_audit()
    expect status(it, second) == "open" and outdated(it, second) == [false]
    expect outstanding(it, second) == [5]
    _ = it.order("PO-3", [Wanted { edition_id: it.v1, quantity: 5 }])
    expect status(it, second) == "closed"
    expect it.purchaser.get("/audits/{first}/true-up").body == shown
    expect it.auditor.get("/audits/{first}/evidence").body == evidence
  })
}

test "an upgrade that's entered again before it's voided leaves the true-up outdated" {
  with_server(() => {
    it = new_company()
    _ = it.order("PO-1", [Wanted { edition_id: it.v1, quantity: 10 }])
    upgrade = Wanted { edition_id: it.v2, quantity: 5, upgrades_line_id: 1 }
    _ = it.order("PO-2", [upgrade])
    install_many(it.mobile_owner, it.v2, 8)
    first = it.signed_audit()
    evidence = it.auditor.get("/audits/{first}/evidence").body
    expect outstanding(it, first) == [3]

    _ = it.order("PO-2 again", [upgrade])
    expect status(it, first) == "closed"
    expect it.void(2).status() == 204
    expect status(it, first) == "outdated"
    expect outstanding(it, first) == [0] and outdated(it, first) == [true]
    expect credits(it, first) == [(3, 3)] and live_shortfall(it) == 3
    expect it.auditor.get("/audits/{first}/evidence").body == evidence

    second = it.signed_audit()
    expect status(it, second) == "open" and outstanding(it, second) == [3]
  })
}

test "correcting an order with an upgrade and a purchase closes nothing, and other products go on" {
  with_server(() => {
    it = new_company()
    editor = scene.new_product("Editor", ["1"])[0]
    _ = it.order("PO-1", [Wanted { edition_id: it.v1, quantity: 10 }])
    lines = [
      Wanted { edition_id: it.v2, quantity: 10, upgrades_line_id: 1 },
      Wanted { edition_id: it.v1, quantity: 5 },
    ]
    _ = it.order("PO-2", lines)
    install_many(it.mobile_owner, it.v1, 8)
    install_many(it.mobile_owner, editor, 2)
    id = it.signed_audit()
    expect outstanding(it, id) == [3, 2]

    expect it.void(2).status() == 204 and it.order("PO-2", lines).status() == 201
    _ = it.order("PO-3", [Wanted { edition_id: editor, quantity: 2 }])
    expect outstanding(it, id) == [3, 0]
    expect outdated(it, id) == [true, false] and status(it, id) == "outdated"
  })
}

test "an outdated line keeps what had closed it, until that order is voided" {
  with_server(() => {
    it = new_company()
    buy_and_upgrade_five(it)
    install_many(it.mobile_owner, it.v1, 5)
    id = it.signed_audit()
    _ = it.order("C", [Wanted { edition_id: it.v1, quantity: 2 }])
    _ = it.order("D", [Wanted { edition_id: it.v1, quantity: 3 }])
    _ = it.order("E", [Wanted { edition_id: it.v1, quantity: 9 }])
    expect status(it, id) == "closed" and outdated(it, id) == [false]

    _ = it.void(2)
    expect status(it, id) == "outdated" and outdated(it, id) == [true]
    expect outstanding(it, id) == [0] and credits(it, id) == [(3, 2), (4, 3)]

    _ = it.void(3)
    expect status(it, id) == "outdated" and outstanding(it, id) == [2]
    expect credits(it, id) == [(4, 3)]
  })
}

test "voiding anything but an upgrade that was in force at the audit outdates nothing" {
  with_server(() => {
    it = new_company()
    buy_and_upgrade_five(it)
    _ = it.void(2)
    install_many(it.mobile_owner, it.v1, 8)
    id = it.signed_audit()
    _ = it.order("PO-2", [Wanted { edition_id: it.v2, quantity: 5, upgrades_line_id: 1 }])
    expect it.void(3).status() == 204 and it.void(1).status() == 204
    _ = it.order("PO-1", [Wanted { edition_id: it.v1, quantity: 5 }])
    expect status(it, id) == "open" and outstanding(it, id) == [3] and outdated(it, id) == [false]

    _ = it.order("PO-3", [Wanted { edition_id: it.v1, quantity: 3 }])
    expect status(it, id) == "closed" and credits(it, id) == [(5, 3)]
  })
}

test "a void order's other products aren't outdated, and their lines can still be closed" {
  with_server(() => {
    it = new_company()
    editor = scene.new_product("Editor", ["1"])[0]
    _ = it.order("PO-1", [Wanted { edition_id: it.v1 }])
    upgrade = Wanted { edition_id: it.v2, upgrades_line_id: 1 }
    _ = it.order("PO-2", [upgrade, Wanted { edition_id: editor }])
    install_many(it.mobile_owner, it.v1, 1)
    install_many(it.mobile_owner, editor, 2)
    id = it.signed_audit()
    _ = it.order("PO-3", [Wanted { edition_id: it.v1 }])

    _ = it.void(2)
    expect outdated(it, id) == [true, false] and outstanding(it, id) == [0, 1]
    expect status(it, id) == "outdated"
    _ = it.order("PO-4", [Wanted { edition_id: editor, quantity: 2 }])
    expect status(it, id) == "outdated" and outstanding(it, id) == [0, 0]
  })
}

test "an unsigned audit's lines are outdated too, and it can still be discarded" {
  with_server(() => {
    it = new_company()
    buy_and_upgrade_five(it)
    install_many(it.mobile_owner, it.v1, 1)
    id = it.draft_audit()
    _ = it.void(2)
    expect status(it, id) == "unsigned" and outdated(it, id) == [true]
    expect it.auditor.delete("/audits/{id}").status() == 204
  })
}

test "an upgrade's void that races an audit outdates it just if the audit saw the upgrade" {
  with_server(() => {
    it = new_company()
    buy_and_upgrade_five(it)
    install_many(it.mobile_owner, it.v1, 6)
    voider = each(0, 1)
    _ = tasks.map_index(2, n => if n == voider { it.void(2).status() } else { it.draft_audit() })
    expect (outstanding(it, 1)[0], outdated(it, 1)[0]) is (6, true) | (1, false)
  })
}

// Order 2 is an upgrade. It was entered after audit 1, and voided between audits 2 and 3. Its base
// was voided after all three. Each audit asks for 5, and its evidence is left out.
const voids_on_file: Sql = """
  insert into subsidiary (name, name_key) values ('A', 'a');
  insert into product (name, name_key) values ('P', 'p');
  insert into edition (product_id, name, name_key, rank) values (1, '1', '1', 1), (1, '2', '2', 2);
  insert into purchase_order (reference, reference_key, supplier, purchased_on, entered_by, voided_at)
    values ('1', '1', 'S', '2026-01-01', 1, '2026-06-01'),
      ('2', '2', 'S', '2026-01-01', 1, '2026-04-01'), ('3', '3', 'S', '2026-01-01', 1, null);
  insert into purchase_line (order_id, edition_id, quantity, downgrade_ids, upgrades_line_id)
    values (1, 1, 5, array[]::bigint[], null), (2, 2, 5, array[]::bigint[], 1),
      (3, 1, 2, array[]::bigint[], null);
  alter table audit disable trigger check_new_audit, disable trigger check_signed_audit;
  insert into audit (name, installed, shortfall, taken_by, taken_at, last_order_id)
    values ('1', 5, 5, 1, '2026-02-01', 0), ('2', 5, 5, 1, '2026-03-01', 2),
      ('3', 5, 5, 1, '2026-05-01', 2);
  insert into audit_tally (audit_id, edition_id, subsidiary_id, installed, uncovered)
    select id, 1, 1, 5, 5 from audit order by id
  """

test "a void that was already on file outdates the audits that had its upgrade in force" {
  inserts: [Sql] = [
    voids_on_file,
    "update audit set status = 'signed', signed_by = 1, signed_at = taken_at",
    "insert into closing select id, 3, 2 from audit_tally",
  ]
  scene.with_earlier_data(:before_outdated_lines, inserts, () => {
    purchaser = scene.new_account("park", "purchaser")
    order = scene.order_body("4", [Wanted { edition_id: 1, quantity: 3 }])
    expect purchaser.post("/orders", order).status() == 201

    shown = [1, 2, 3].map(id => purchaser.get("/audits/{id}/true-up"))
    expect shown.map(it => it.text_at("status")) == ["closed", "outdated", "closed"]
    expect shown.map(it => it.json_at("lines.0.outdated")) == ["false", "true", "false"]
    expect shown[1].int_at("outstanding") == 3
  })
}

test "a true-up on file that was closed in full is outdated if its line is" {
  inserts: [Sql] = [
    voids_on_file,
    "update audit set status = 'signed', signed_by = 1, signed_at = taken_at",
    """
      insert into purchase_line (order_id, edition_id, quantity, downgrade_ids)
        values (3, 1, 3, array[]::bigint[]);
      insert into closing select id, 3, 5 from audit_tally
      """,
  ]
  scene.with_earlier_data(:before_outdated_lines, inserts, () => {
    shown = [1, 2, 3].map(id => scene.admin().get("/audits/{id}/true-up"))
    expect shown.map(it => it.text_at("status")) == ["closed", "outdated", "closed"]
    expect shown.all(it => it.int_at("lines.0.closed_by.0.quantity") == 5)
  })
}

// ## Data from a release that kept no checkpoints

test "earlier orders keep what they closed, and the next is credited with just its own units" {
  with_server(() => {
    it = new_company()
    id = audit_three_short(it)
    _ = it.order("PO-2", [Wanted { edition_id: it.v1 }])
    _ = it.order("PO-3", [Wanted { edition_id: it.v2, quantity: 5, upgrades_line_id: 1 }])
    _ = it.order("PO-4", [Wanted { edition_id: it.v1, quantity: 2 }])

    // That release gave PO-4's units to what the upgrade had uncovered.
    expect is_saved("delete from closing where order_id = 4")
    expect is_saved("delete from true_up_checkpoint")
    _ = it.order("PO-5", [Wanted { edition_id: it.v3 }])
    expect credits(it, id) == [(2, 1)]
    _ = it.order("PO-6", [Wanted { edition_id: it.v1 }])
    expect credits(it, id) == [(2, 1), (6, 1)]

    // Voiding an order has the later ones worked out by today's rules.
    _ = it.void(3)
    expect credits(it, id) == [(2, 1), (4, 2)]
  })
}

test "a checkpoint isn't used once such a release has voided an order behind it" {
  with_server(() => {
    it = new_company()
    id = audit_three_short(it)
    _ = it.order("PO-2", [Wanted { edition_id: it.v3 }])
    scene.uncover_all()
    expect is_saved("update purchase_order set voided_at = now() where id = 1")

    _ = it.order("PO-3", [Wanted { edition_id: it.v1, quantity: 6 }])
    expect credits(it, id) == [(3, 1)]
  })
}
