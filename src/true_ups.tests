import keys
import random
import tasks
import server/scenarios
import ./reports {
  Evidence, TrueUpLine, credits, listed, live_shortfall, outdated, outstanding, read_evidence,
  status, true_up,
}
import ./scene {
  Company, Wanted, install, install_many, is_saved, new_company, test_keys, with_server,
}

with scenarios, Keys, keys.KeyChecks = test_keys()

test "later purchases close a true-up line by line" {
  with_server(() => {
    it = new_company()
    _ = it.order("PO-1", [Wanted { edition_id: it.v1 }])
    for system in ["a", "b", "c"] { _ = install(it.mobile_owner, system, it.v1) }
    _ = install(it.cloud_owner, "a", it.v2)
    id = it.draft_audit()
    path = "/audits/{id}/true-up"
    expect it.purchaser.get(path).text_at("status") == "unsigned"
    _ = it.sign(id)
    expect it.purchaser.get(path).text_at("status") == "open" and outstanding(it, id) == [2, 1]

    // Neither of these may cover a line.
    wrong_subsidiary = Wanted { edition_id: it.v2, subsidiaries: :only([it.mobile]) }
    _ = it.order("PO-2", [wrong_subsidiary, Wanted { edition_id: it.v3 }])
    expect outstanding(it, id) == [2, 1]

    _ = it.order("PO-3", [Wanted { edition_id: it.v1 }])
    expect outstanding(it, id) == [1, 1]
    _ = it.order("PO-4", [Wanted { edition_id: it.v2, downgrade_ids: [it.v1] }])
    expect outstanding(it, id) == [1, 0]
    _ = it.order("PO-5", [Wanted { edition_id: it.v1, quantity: 50 }])

    shown = it.purchaser.get(path)
    expect shown.text_at("status") == "closed" and shown.int_at("quantity") == 3
    expect shown.json_at("lines.0.closed_by")
      == `[{"order_id":3,"reference":"PO-3","quantity":1},`
        + `{"order_id":5,"reference":"PO-5","quantity":1}]`
    expect it.auditor.get("/shortfall").int_at("shortfall") == 0
  })
}

test "a line isn't closed ahead of an earlier one because its audit covered others of its kind" {
  with_server(() => {
    it = new_company()
    _ = it.order("PO-1", [Wanted { edition_id: it.v1, subsidiaries: :only([it.cloud]) }])
    install_many(it.mobile_owner, it.v1, 1)
    install_many(it.cloud_owner, it.v1, 2)
    id = it.signed_audit()
    expect outstanding(it, id) == [1, 1]

    _ = it.order("PO-2", [Wanted { edition_id: it.v1 }])
    expect outstanding(it, id) == [0, 1]
  })
}

test "retiring an installation closes nothing, and one purchase closes each audit's line for it" {
  with_server(() => {
    it = new_company()
    installed = install(it.mobile_owner, "a", it.v1)
    (first, second, draft) = (it.signed_audit(), it.signed_audit(), it.draft_audit())
    _ = it.mobile_owner.delete("/installations/{installed}")
    expect outstanding(it, first) == [1]

    _ = it.order("PO-1", [Wanted { edition_id: it.v1 }])
    expect [first, second, draft].map(id => outstanding(it, id)[0]) == [0, 0, 1]
  })
}

test "voiding an order reopens what it closed, unless a later order covers that" {
  with_server(() => {
    it = new_company()
    editor = scene.new_product("Editor", ["1"])[0]
    for system in ["a", "b"] { _ = install(it.mobile_owner, system, it.v1) }
    _ = install(it.mobile_owner, "a", editor)
    id = it.signed_audit()
    _ = it.order("PO-1", [Wanted { edition_id: it.v1, quantity: 100 }])
    _ = it.order("PO-2", [Wanted { edition_id: it.v1 }, Wanted { edition_id: editor }])
    expect outstanding(it, id) == [0, 0]

    _ = it.void(1)
    expect outstanding(it, id) == [1, 0]
    expect it.auditor.get("/audits/{id}/true-up").int_at("lines.0.closed_by.0.order_id") == 2
  })
}

test "orders that are entered at once close a line only once" {
  with_server(() => {
    it = new_company()
    for system in ["a", "b"] { _ = install(it.mobile_owner, system, it.v1) }
    id = it.signed_audit()
    statuses = tasks.map_index(3, n => it.order("PO-{n}", [Wanted { edition_id: it.v1 }]).status())
    expect statuses == [201, 201, 201] and outstanding(it, id) == [0]
  })
}

test "an order that races a signature either makes the audit stale or closes its line" {
  with_server(() => {
    it = new_company()
    _ = install(it.mobile_owner, "a", it.v1)
    (id, signer) = (it.draft_audit(), each(0, 1))
    statuses = tasks.map_index(2, n => {
      if n == signer {
        it.sign(id).status()
      } else {
        it.order("PO", [Wanted { edition_id: it.v1 }]).status()
      }
    })

    expect (statuses[signer], outstanding(it, id)[0]) is (204, 0) | (409, 1)
  })
}

test "a true-up is closed against the subsidiaries in its audit, wherever installations have moved" {
  with_server(() => {
    it = new_company()
    _ = it.order("PO-1", [Wanted { edition_id: it.v1 }])
    (covered, short) = (install(it.mobile_owner, "a", it.v1), install(it.mobile_owner, "b", it.v1))
    id = it.signed_audit()
    for moved in [covered, short] { _ = scene.move(moved, it.cloud) }

    // This would free the first unit, if the audit had its installation at Cloud.
    _ = it.order("PO-2", [Wanted { edition_id: it.v1, subsidiaries: :only([it.cloud]) }])
    expect outstanding(it, id) == [1] and live_shortfall(it) == 0

    _ = it.void(2)
    _ = it.order("PO-3", [for_mobile(it, it.v1, 1)])
    expect status(it, id) == "closed" and live_shortfall(it) == 1
  })
}

// ## Upgrades after the audit

fn for_mobile(company: Company, edition_id: Int, quantity: Int) -> Wanted {
  Wanted { edition_id, quantity, subsidiaries: :only([company.mobile]) }
}

// Line 1 has 5 units of v1, and there are 8 installations. Returns the audit's id.
fn audit_three_short(company: Company) -> Int {
  _ = company.order("PO-1", [Wanted { edition_id: company.v1, quantity: 5 }])
  install_many(company.mobile_owner, company.v1, 8)
  id = company.signed_audit()
  expect outstanding(company, id) == [3]
  id
}

test "buying what's listed closes a true-up, after the covered systems have moved to an upgrade" {
  with_server(() => {
    it = new_company()
    id = audit_three_short(it)
    evidence = it.auditor.get("/audits/{id}/evidence").body
    _ = it.order("PO-2", [Wanted { edition_id: it.v2, quantity: 5, upgrades_line_id: 1 }])
    for installed in 1..=5 { _ = it.mobile_owner.delete("/installations/{installed}") }
    install_many(it.mobile_owner, it.v2, 5)

    _ = it.order("PO-3", [for_mobile(it, it.v1, 3)])
    expect status(it, id) == "closed" and credits(it, id) == [(3, 3)]
    expect live_shortfall(it) == 0
    expect it.auditor.get("/audits/{id}/evidence").body == evidence
  })
}

test "an installation that an upgrade uncovers is in the live shortfall, and not the true-up" {
  with_server(() => {
    it = new_company()
    id = audit_three_short(it)
    _ = it.order("PO-2", [Wanted { edition_id: it.v2, quantity: 5, upgrades_line_id: 1 }])
    _ = it.order("PO-3", [for_mobile(it, it.v1, 2)])
    expect outstanding(it, id) == [1] and live_shortfall(it) == 6
  })
}

test "units that are bought in the same order as an upgrade close the true-up" {
  with_server(() => {
    it = new_company()
    id = audit_three_short(it)
    lines = [
      Wanted { edition_id: it.v2, quantity: 5, upgrades_line_id: 1 },
      for_mobile(it, it.v1, 3),
    ]
    first = each(0, 1)
    _ = it.order("PO-2", [lines[first], lines[1 - first]])
    expect status(it, id) == "closed" and live_shortfall(it) == 5
  })
}

test "an upgrade's units go first to what their old units covered" {
  with_server(() => {
    it = new_company()
    id = audit_three_short(it)
    upgrade = Wanted { edition_id: it.v2, quantity: 5, downgrade_ids: [it.v1], upgrades_line_id: 1 }
    expect it.order("PO-2", [upgrade]).status() == 201
    expect outstanding(it, id) == [3] and live_shortfall(it) == 3
  })
}

test "a unit that's upgraded again frees another for the installation that lost it, and closes nothing" {
  (is_exchanged, keeps_right) = (each(false, true), each(false, true))
  with_server(() => {
    it = new_company()
    (short, owner, other) = if is_exchanged {
      (it.cloud, it.cloud_owner, it.mobile_owner)
    } else {
      (it.mobile, it.mobile_owner, it.cloud_owner)
    }

    _ = it.order("PO-1", [Wanted { edition_id: it.v1, quantity: 2 }])
    _ = (install(owner, "s1", it.v1), install(other, "s2", it.v1), install(owner, "s3", it.v1))
    id = it.signed_audit()
    asked = Wanted { edition_id: it.v1, subsidiaries: :only([short]) }
    expect listed(it) == [asked]

    downgrade_ids: List<Int> = if keeps_right { [it.v1] } else { [] }
    _ = it.order("PO-2", [Wanted { edition_id: it.v2, downgrade_ids, upgrades_line_id: 1 }])
    _ = it.order("PO-3", [
      Wanted { ..asked, edition_id: it.v3, downgrade_ids: [it.v1], upgrades_line_id: 2 },
    ])
    expect status(it, id) == "open" and outstanding(it, id) == [1] and credits(it, id) == []

    _ = it.order("PO-4", [asked])
    expect status(it, id) == "closed" and credits(it, id) == [(4, 1)] and live_shortfall(it) == 0
  })
}

test "a unit that's upgraded again frees another for an installation of a different edition" {
  with_server(() => {
    it = new_company()
    v4 = scene.new_v4()
    _ = it.order("PO-1", [Wanted { edition_id: it.v2, quantity: 2, downgrade_ids: [it.v1] }])
    for at, edition_id in [it.v1, it.v2, it.v1] {
      _ = install(it.mobile_owner, "s{at}", edition_id)
    }

    id = it.signed_audit()
    expect listed(it) == [for_mobile(it, it.v1, 1)]

    _ = it.order("PO-2", [Wanted { edition_id: it.v3, upgrades_line_id: 1 }])
    again = Wanted { edition_id: v4, downgrade_ids: [it.v1], upgrades_line_id: 2 }
    expect it.order("PO-3", [again]).status() == 201
    expect status(it, id) == "open" and outstanding(it, id) == [1]
  })
}

test "what an upgrade closed stays closed when its unit is upgraded again" {
  with_server(() => {
    it = new_company()
    _ = it.order("PO-1", [Wanted { edition_id: it.v1 }])
    _ = (install(it.mobile_owner, "s1", it.v1), install(it.mobile_owner, "s2", it.v2))
    id = it.signed_audit()
    expect listed(it) == [for_mobile(it, it.v2, 1)]

    _ = it.order("PO-2", [Wanted { edition_id: it.v2, upgrades_line_id: 1 }])
    expect status(it, id) == "closed"
    again = Wanted { edition_id: it.v3, downgrade_ids: [it.v1], upgrades_line_id: 2 }
    expect it.order("PO-3", [again]).status() == 201
    expect status(it, id) == "closed" and credits(it, id) == [(2, 1)]
  })
}

test "two upgrades can close a line that going straight leaves open" {
  is_straight = each(false, true)
  with_server(() => {
    it = new_company()
    _ = it.order("PO-1", [Wanted { edition_id: it.v1 }])
    _ = it.order("PO-2", [Wanted { edition_id: it.v2, downgrade_ids: [it.v1] }])
    for edition_id in [it.v1, it.v2, it.v3] { _ = install(it.mobile_owner, "a", edition_id) }
    id = it.signed_audit()
    expect listed(it) == [for_mobile(it, it.v3, 1)]

    to_v3 = Wanted { edition_id: it.v3, downgrade_ids: [it.v1], upgrades_line_id: 1 }
    if is_straight {
      expect it.order("PO-3", [to_v3]).status() == 201
      expect status(it, id) == "open" and outstanding(it, id) == [1]
    } else {
      _ = it.order("PO-3", [Wanted { edition_id: it.v2, upgrades_line_id: 1 }])
      _ = it.order("PO-4", [Wanted { ..to_v3, upgrades_line_id: 3 }])
      expect status(it, id) == "closed"
      expect it.auditor.get("/installations/3").text_at("basis") == "uncovered"
    }
  })
}

test "units that closed a line close another once they're upgraded, whatever the upgrade's date" {
  with_server(() => {
    it = new_company()
    for edition_id in [it.v1, it.v2] { install_many(it.mobile_owner, edition_id, 5) }
    id = it.signed_audit()
    for (date, line) in [
      ("2027-01-04", Wanted { edition_id: it.v1, quantity: 5 }),
      ("2020-01-01", Wanted { edition_id: it.v2, quantity: 5, upgrades_line_id: 1 }),
    ] {
      expect it.purchaser.post("/orders", scene.order_body(date, [line], date)).status() == 201
    }

    expect true_up(it, id).lines.map(line => line.closed_by[0].quantity) == [5, 5]
    expect status(it, id) == "closed" and live_shortfall(it) == 5
  })
}

test "later orders go first to what the void of an order from before the audit uncovers" {
  with_server(() => {
    it = new_company()
    id = audit_three_short(it)
    _ = it.void(1)
    _ = it.order("PO-1", [Wanted { edition_id: it.v1, quantity: 5 }])
    expect outstanding(it, id) == [3]

    _ = it.order("PO-2", [Wanted { edition_id: it.v1, quantity: 3 }])
    expect status(it, id) == "closed" and credits(it, id) == [(3, 3)]
  })
}

// ## Outdated lines

// Orders 5 of v1, and upgrades them to v2 in a second order.
fn buy_and_upgrade_five(company: Company) {
  base_id =
    company.order("PO-1", [Wanted { edition_id: company.v1, quantity: 5 }]).int_at("line_ids.0")
  upgrade = Wanted { edition_id: company.v2, quantity: 5, upgrades_line_id: base_id }
  expect company.order("PO-2", [upgrade]).status() == 201
}

test "correcting an upgrade from before the audit closes nothing, and calls for a new audit" {
  with_server(() => {
    it = new_company()
    buy_and_upgrade_five(it)
    install_many(it.mobile_owner, it.v1, 5)
    first = it.signed_audit()
    evidence = it.auditor.get("/audits/{first}/evidence").body
    expect status(it, first) == "open"

    expect it.void(2).status() == 204 and it.void(1).status() == 204
    buy_and_upgrade_five(it)
    expect outstanding(it, first) == [5] and credits(it, first) == []
    expect status(it, first) == "outdated" and outdated(it, first) == [true]
    shown = it.purchaser.get("/audits/{first}/true-up").body

    second = it.signed_audit()
    expect status(it, second) == "open" and outdated(it, second) == [false]
    expect outstanding(it, second) == [5]
    _ = it.order("PO-3", [Wanted { edition_id: it.v1, quantity: 5 }])
    expect status(it, second) == "closed"
    expect it.purchaser.get("/audits/{first}/true-up").body == shown
    expect it.auditor.get("/audits/{first}/evidence").body == evidence
  })
}

test "an upgrade that's entered again before it's voided leaves the true-up outdated" {
  with_server(() => {
    it = new_company()
    _ = it.order("PO-1", [Wanted { edition_id: it.v1, quantity: 10 }])
    upgrade = Wanted { edition_id: it.v2, quantity: 5, upgrades_line_id: 1 }
    _ = it.order("PO-2", [upgrade])
    install_many(it.mobile_owner, it.v2, 8)
    first = it.signed_audit()
    evidence = it.auditor.get("/audits/{first}/evidence").body
    expect outstanding(it, first) == [3]

    _ = it.order("PO-2 again", [upgrade])
    expect status(it, first) == "closed"
    expect it.void(2).status() == 204
    expect status(it, first) == "outdated"
    expect outstanding(it, first) == [0] and outdated(it, first) == [true]
    expect credits(it, first) == [(3, 3)] and live_shortfall(it) == 3
    expect it.auditor.get("/audits/{first}/evidence").body == evidence

    second = it.signed_audit()
    expect status(it, second) == "open" and outstanding(it, second) == [3]
  })
}

test "correcting an order with an upgrade and a purchase closes nothing, and other products go on" {
  with_server(() => {
    it = new_company()
    editor = scene.new_product("Editor", ["1"])[0]
    _ = it.order("PO-1", [Wanted { edition_id: it.v1, quantity: 10 }])
    lines = [
      Wanted { edition_id: it.v2, quantity: 10, upgrades_line_id: 1 },
      Wanted { edition_id: it.v1, quantity: 5 },
    ]
    _ = it.order("PO-2", lines)
    install_many(it.mobile_owner, it.v1, 8)
    install_many(it.mobile_owner, editor, 2)
    id = it.signed_audit()
    expect outstanding(it, id) == [3, 2]

    expect it.void(2).status() == 204 and it.order("PO-2", lines).status() == 201
    _ = it.order("PO-3", [Wanted { edition_id: editor, quantity: 2 }])
    expect outstanding(it, id) == [3, 0]
    expect outdated(it, id) == [true, false] and status(it, id) == "outdated"
  })
}

test "an outdated line keeps what had closed it, until that order is voided" {
  with_server(() => {
    it = new_company()
    buy_and_upgrade_five(it)
    install_many(it.mobile_owner, it.v1, 5)
    id = it.signed_audit()
    _ = it.order("C", [Wanted { edition_id: it.v1, quantity: 2 }])
    _ = it.order("D", [Wanted { edition_id: it.v1, quantity: 3 }])
    _ = it.order("E", [Wanted { edition_id: it.v1, quantity: 9 }])
    expect status(it, id) == "closed" and outdated(it, id) == [false]

    _ = it.void(2)
    expect status(it, id) == "outdated" and outdated(it, id) == [true]
    expect outstanding(it, id) == [0] and credits(it, id) == [(3, 2), (4, 3)]

    _ = it.void(3)
    expect status(it, id) == "outdated" and outstanding(it, id) == [2]
    expect credits(it, id) == [(4, 3)]
  })
}

test "voiding anything but an upgrade that was in force at the audit outdates nothing" {
  with_server(() => {
    it = new_company()
    buy_and_upgrade_five(it)
    _ = it.void(2)
    install_many(it.mobile_owner, it.v1, 8)
    id = it.signed_audit()
    _ = it.order("PO-2", [Wanted { edition_id: it.v2, quantity: 5, upgrades_line_id: 1 }])
    expect it.void(3).status() == 204 and it.void(1).status() == 204
    _ = it.order("PO-1", [Wanted { edition_id: it.v1, quantity: 5 }])
    expect status(it, id) == "open" and outstanding(it, id) == [3] and outdated(it, id) == [false]

    _ = it.order("PO-3", [Wanted { edition_id: it.v1, quantity: 3 }])
    expect status(it, id) == "closed" and credits(it, id) == [(5, 3)]
  })
}

test "a void order's other products aren't outdated, and their lines can still be closed" {
  with_server(() => {
    it = new_company()
    editor = scene.new_product("Editor", ["1"])[0]
    _ = it.order("PO-1", [Wanted { edition_id: it.v1 }])
    upgrade = Wanted { edition_id: it.v2, upgrades_line_id: 1 }
    _ = it.order("PO-2", [upgrade, Wanted { edition_id: editor }])
    install_many(it.mobile_owner, it.v1, 1)
    install_many(it.mobile_owner, editor, 2)
    id = it.signed_audit()
    _ = it.order("PO-3", [Wanted { edition_id: it.v1 }])

    _ = it.void(2)
    expect outdated(it, id) == [true, false] and outstanding(it, id) == [0, 1]
    expect status(it, id) == "outdated"
    _ = it.order("PO-4", [Wanted { edition_id: editor, quantity: 2 }])
    expect status(it, id) == "outdated" and outstanding(it, id) == [0, 0]
  })
}

test "an unsigned audit's lines are outdated too, and it can still be discarded" {
  with_server(() => {
    it = new_company()
    buy_and_upgrade_five(it)
    install_many(it.mobile_owner, it.v1, 1)
    id = it.draft_audit()
    _ = it.void(2)
    expect status(it, id) == "unsigned" and outdated(it, id) == [true]
    expect it.auditor.delete("/audits/{id}").status() == 204
  })
}

test "an upgrade's void that races an audit outdates it just if the audit saw the upgrade" {
  with_server(() => {
    it = new_company()
    buy_and_upgrade_five(it)
    install_many(it.mobile_owner, it.v1, 6)
    voider = each(0, 1)
    _ = tasks.map_index(2, n => if n == voider { it.void(2).status() } else { it.draft_audit() })
    expect (outstanding(it, 1)[0], outdated(it, 1)[0]) is (6, true) | (1, false)
  })
}

// Order 2 is an upgrade. It was entered after audit 1, and voided between audits 2 and 3. Its base
// was voided after all three. Each audit asks for 5, and its evidence is left out.
const voids_on_file: Sql = """
  insert into subsidiary (name, name_key) values ('A', 'a');
  insert into product (name, name_key) values ('P', 'p');
  insert into edition (product_id, name, name_key, rank) values (1, '1', '1', 1), (1, '2', '2', 2);
  insert into purchase_order (reference, reference_key, supplier, purchased_on, entered_by, voided_at)
    values ('1', '1', 'S', '2026-01-01', 1, '2026-06-01'),
      ('2', '2', 'S', '2026-01-01', 1, '2026-04-01'), ('3', '3', 'S', '2026-01-01', 1, null);
  insert into purchase_line (order_id, edition_id, quantity, downgrade_ids, upgrades_line_id)
    values (1, 1, 5, array[]::bigint[], null), (2, 2, 5, array[]::bigint[], 1),
      (3, 1, 2, array[]::bigint[], null);
  alter table audit disable trigger check_new_audit, disable trigger check_signed_audit;
  insert into audit (name, installed, shortfall, taken_by, taken_at, last_order_id)
    values ('1', 5, 5, 1, '2026-02-01', 0), ('2', 5, 5, 1, '2026-03-01', 2),
      ('3', 5, 5, 1, '2026-05-01', 2);
  insert into audit_tally (audit_id, edition_id, subsidiary_id, installed, uncovered)
    select id, 1, 1, 5, 5 from audit order by id
  """

test "a void that was already on file outdates the audits that had its upgrade in force" {
  inserts: [Sql] = [
    voids_on_file,
    "update audit set status = 'signed', signed_by = 1, signed_at = taken_at",
    "insert into closing select id, 3, 2 from audit_tally",
  ]
  scene.with_earlier_data(:before_outdated_lines, inserts, () => {
    purchaser = scene.new_account("park", "purchaser")
    order = scene.order_body("4", [Wanted { edition_id: 1, quantity: 3 }])
    expect purchaser.post("/orders", order).status() == 201

    shown = [1, 2, 3].map(id => purchaser.get("/audits/{id}/true-up"))
    expect shown.map(it => it.text_at("status")) == ["closed", "outdated", "closed"]
    expect shown.map(it => it.json_at("lines.0.outdated")) == ["false", "true", "false"]
    expect shown[1].int_at("outstanding") == 3
  })
}

test "a true-up on file that was closed in full is outdated if its line is" {
  inserts: [Sql] = [
    voids_on_file,
    "update audit set status = 'signed', signed_by = 1, signed_at = taken_at",
    """
      insert into purchase_line (order_id, edition_id, quantity, downgrade_ids)
        values (3, 1, 3, array[]::bigint[]);
      insert into closing select id, 3, 5 from audit_tally
      """,
  ]
  scene.with_earlier_data(:before_outdated_lines, inserts, () => {
    shown = [1, 2, 3].map(id => scene.admin().get("/audits/{id}/true-up"))
    expect shown.map(it => it.text_at("status")) == ["closed", "outdated", "closed"]
    expect shown.all(it => it.int_at("lines.0.closed_by.0.quantity") == 5)
  })
}

// ## Data from a release that kept no checkpoints

test "earlier orders keep what they closed, and the next is credited with just its own units" {
  with_server(() => {
    it = new_company()
    id = audit_three_short(it)
    _ = it.order("PO-2", [Wanted { edition_id: it.v1 }])
    _ = it.order("PO-3", [Wanted { edition_id: it.v2, quantity: 5, upgrades_line_id: 1 }])
    _ = it.order("PO-4", [Wanted { edition_id: it.v1, quantity: 2 }])

    // That release gave PO-4's units to what the upgrade had uncovered.
    expect is_saved("delete from closing where order_id = 4")
    expect is_saved("delete from true_up_checkpoint")
    _ = it.order("PO-5", [Wanted { edition_id: it.v3 }])
    expect credits(it, id) == [(2, 1)]
    _ = it.order("PO-6", [Wanted { edition_id: it.v1 }])
    expect credits(it, id) == [(2, 1), (6, 1)]

    // Voiding an order has the later ones worked out by today's rules.
    _ = it.void(3)
    expect credits(it, id) == [(2, 1), (4, 2)]
  })
}

test "a checkpoint isn't used once such a release has voided an order behind it" {
  with_server(() => {
    it = new_company()
    id = audit_three_short(it)
    _ = it.order("PO-2", [Wanted { edition_id: it.v3 }])
    scene.uncover_all()
    expect is_saved("update purchase_order set voided_at = now() where id = 1")

    _ = it.order("PO-3", [Wanted { edition_id: it.v1, quantity: 6 }])
    expect credits(it, id) == [(3, 1)]
  })
}

// ## Drawn histories

data Entered { id: Int, lines: List<(Int, Wanted)> }

// The orders that are in force, with each line's id.
data History { company: Company, rng: random.Rng, orders: List<Entered> = [], references: Int = 0 }

fn History.enter(edit self, lines: [Wanted]) -> Int {
  @references += 1
  reply = @company.order("PO-{@references}", lines)
  id = reply.int_at("id")
  with_ids = List.filled_by(lines.size, at => (reply.int_at("line_ids.{at}"), copy lines[at]))
  @orders.push(Entered { id, lines: with_ids })
  id
}

fn History.void(edit self, order_id: Int) {
  expect @company.void(order_id).status() == 204
  @orders.retain(order => order.id != order_id)
}

fn History.lines(self) -> List<(Int, Wanted)> { @orders.flat_map(order => copy order.lines) }

fn consumed(lines: [Wanted], line_id: Int) -> Int {
  lines.filter(line => line.upgrades_line_id == line_id).sum(line => line.quantity)
}

// One or two lines with any rights. Each is likely to be an upgrade, if there's a line to upgrade.
fn History.draw_order(edit self) -> List<Wanted> {
  var drawn = List<Wanted>()
  for _ in 0..=@rng.below(2) {
    var line = Wanted { edition_id: 1 + @rng.below(3), quantity: 1 + @rng.below(3) }
    for lower in 1..line.edition_id {
      if @rng.below(2) == 0 { line.downgrade_ids.push(lower) }
    }

    if @rng.below(2) == 0 { line.subsidiaries = :only([1 + @rng.below(2)]) }

    all_lines = @lines().map(((_, wanted)) => copy wanted) + drawn
    bases = @lines().filter(((id, base)) => {
      base.edition_id < line.edition_id and consumed(all_lines, id) < base.quantity
    })

    if not bases.is_empty() and @rng.below(4) > 0 {
      (id, base) = bases[@rng.below(bases.size)]
      line.upgrades_line_id = id
      line.quantity = min(line.quantity, base.quantity - consumed(all_lines, id))
    }

    drawn.push(line)
  }

  drawn
}

// Voids one of the orders after `order_id` that no other upgrades, if there is one.
fn History.void_one_after(edit self, order_id: Int) {
  all_lines = @lines().map(((_, wanted)) => copy wanted)
  voidable = @orders.filter(order => {
    order.id > order_id and order.lines.all(((id, _)) => consumed(all_lines, id) == 0)
  })

  if not voidable.is_empty() { @void(voidable[@rng.below(voidable.size)].id) }
}

// Enters a few orders, declares installations and signs audit 1.
fn audited_history(seed: Int) -> History {
  company = new_company()
  var history = History { company, rng: random.new(seed) }
  _ = history.enter([Wanted { edition_id: company.v1, quantity: 4 }])
  for _ in 0..2 { _ = history.enter(history.draw_order()) }
  for owner in [company.mobile_owner, company.cloud_owner] {
    for edition_id in 1..=3 { install_many(owner, edition_id, history.rng.below(5)) }
  }

  expect company.signed_audit() == 1
  history
}

test "whatever is entered or voided after an audit, buying what's outstanding closes its true-up" {
  set_time_limit(3m)
  seed = each(0..8)
  with_server(() => {
    var history = audited_history(seed)
    company = copy history.company
    last_audited = history.references
    for _ in 0..8 {
      if history.rng.below(4) == 0 {
        history.void_one_after(last_audited)
      } else {
        _ = history.enter(history.draw_order())
      }

      // It's bought in orders of any size, which are then taken back so that the history can go on.
      wanted = listed(company)
      order_ids = wanted.chunks(1 + history.rng.below(6)).map(lines => history.enter(lines))
      expect status(company, 1) == "closed"
      for id in order_ids { history.void(id) }
      expect listed(company) == wanted
    }
  })
}

test "a true-up is the same whether it's worked out from checkpoints or from the audit" {
  set_time_limit(3m)
  seed = each(0..6)
  with_server(() => {
    var history = audited_history(seed)
    company = copy history.company

    // This fits no installation, so its void only has the later orders worked out again.
    nowhere = scene.new_subsidiary("Nowhere")
    idle = history.enter([Wanted { edition_id: company.v1, subsidiaries: :only([nowhere]) }])
    history.orders.retain(order => order.id != idle)
    for step in 0..12 {
      if step < 6 or step % 3 == 0 {
        _ = history.enter(history.draw_order())
      } else {
        history.void_one_after(idle)
      }
    }

    shown = company.purchaser.get("/audits/1/true-up").body
    history.void(idle)
    expect company.purchaser.get("/audits/1/true-up").body == shown
  })
}

test "a true-up is the same wherever its installations have moved since the audit" {
  set_time_limit(3m)
  seed = each(0..6)
  with_server(() => {
    var history = audited_history(seed)
    company = copy history.company
    nowhere = scene.new_subsidiary("Nowhere")
    idle = history.enter([Wanted { edition_id: company.v1, subsidiaries: :only([nowhere]) }])
    history.orders.retain(order => order.id != idle)
    for _ in 0..4 { _ = history.enter(history.draw_order()) }

    // The void has the later orders worked out again, from the audit's evidence.
    shown = company.purchaser.get("/audits/1/true-up").body
    for id in 1..=company.auditor.get("/shortfall").int_at("installed") {
      expect scene.move(id, scene.new_subsidiary("New {id}")).status() == 204
    }

    history.void(idle)
    expect company.purchaser.get("/audits/1/true-up").body == shown
  })
}

fn Wanted.fits(self, audited: Evidence) -> Bool {
  (@edition_id == audited.edition_id or @downgrade_ids.has(audited.edition_id))
    and (@subsidiaries is :all or @subsidiaries == :only([audited.subsidiary_id]))
}

test "whatever is voided, an order closes no more than its units that fit an audited installation" {
  set_time_limit(3m)
  seed = each(0..8)
  with_server(() => {
    var history = audited_history(seed)
    audited = read_evidence(history.company.auditor, "/audits/1/evidence")
    for step in 0..12 {
      if step % 3 == 0 {
        history.void_one_after(0)
      } else {
        _ = history.enter(history.draw_order())
      }

      lines = true_up(history.company, 1).lines
      for order_id, given in lines.flat_map(it => copy it.closed_by).group_by(it => it.order_id) {
        order = history.orders.first_where(it => it.id == order_id) else panic("it's void")
        useful = order.lines.filter(((_, line)) => audited.any(it => line.fits(it)))
        expect given.sum(it => it.quantity) <= useful.sum(((_, line)) => line.quantity)
      }
    }
  })
}

// ## Drawn corrections

// Enters a void order's lines again, if the lines that it upgrades are in force. The other `voided`
// orders then upgrade its new lines.
fn History.enter_again(edit self, edit voided: List<Entered>, at: Size) {
  in_force = @lines().map(((id, _)) => id)
  lines = voided[at].lines.map(((_, line)) => copy line)
  if lines.any(line => line.upgrades_line_id is some(id) and not in_force.has(id)) { return }

  old_ids = voided.remove(at).lines.map(((id, _)) => id)
  _ = @enter(lines)
  new_ids = @lines().last_items(lines.size).map(((id, _)) => id)
  for edit order in voided {
    for edit entry in order.lines {
      base_id = entry.1.upgrades_line_id else continue
      entry.1.upgrades_line_id = new_ids[old_ids.find(base_id) else continue]
    }
  }
}

test "voiding an audit's orders and entering them again, in any sequence, closes nothing" {
  set_time_limit(3m)
  seed = each(0..12)
  with_server(() => {
    var history = audited_history(seed), voided = List<Entered>()
    asked = listed(history.company)
    for _ in 0..16 {
      if history.rng.below(3) < voided.size {
        history.enter_again(edit voided, history.rng.below(voided.size))
      } else {
        before = copy history.orders
        history.void_one_after(0)
        voided.append(before.filter(order => not history.orders.has(order)))
      }

      expect listed(history.company) == asked
    }
  })
}

test "voiding an order and entering its copy, in either sequence, never leaves a true-up closed" {
  set_time_limit(3m)
  (seed, is_copy_first) = (each(0..10), each(true, false))
  with_server(() => {
    company = new_company()
    var history = History { company, rng: random.new(seed) }
    _ = history.enter([Wanted { edition_id: company.v1, quantity: 18 }])
    for _ in 0..history.rng.below(2) { _ = history.enter(history.draw_order()) }

    // Line 1 has enough units for the copy's upgrades too.
    lines = history.draw_order()
      .map(it => Wanted { ..it, upgrades_line_id: it.upgrades_line_id.map(_ => 1) })
    original = history.enter(lines)

    // The audit is one unit short, which the copy could supply.
    is_for_cloud = lines[0].subsidiaries == :only([company.cloud])
    owner = if is_for_cloud { company.cloud_owner } else { company.mobile_owner }
    var last_id = 0
    while live_shortfall(company) == 0 {
      last_id = install(owner, "after {last_id}", lines[0].edition_id)
    }

    expect status(company, company.signed_audit()) == "open"

    if is_copy_first { _ = history.enter(lines) }
    history.void(original)
    if not is_copy_first { _ = history.enter(lines) }

    is_upgrade = lines.any(line => line.upgrades_line_id is not none)
    expect status(company, 1) == if is_upgrade { "outdated" } else { "open" }
  })
}

// What the test knows of a signed audit, and the lines that its true-up last showed.
data Watched { id: Int, upgrade_ids: List<Int>, lines: List<TrueUpLine> }

fn History.watch(self, audit_id: Int) -> Watched {
  upgrades = @orders.filter(it => it.lines.any(((_, line)) => line.upgrades_line_id is not none))
  lines = true_up(@company, audit_id).lines
  Watched { id: audit_id, upgrade_ids: upgrades.map(it => it.id), lines }
}

// Compares the true-up with what it showed before the latest change.
fn Watched.check(edit self, history: History) {
  in_force = history.orders.map(order => order.id)
  is_outdated = @upgrade_ids.any(id => not in_force.has(id))
  lines = true_up(history.company, @id).lines
  for at, line in lines {
    if is_outdated {
      expect line.outstanding >= @lines[at].outstanding
      expect line.closed_by == @lines[at].closed_by.filter(it => in_force.has(it.order_id))
    }

    expect line.outdated == is_outdated
  }

  unless_outdated = if lines.all(line => line.outstanding == 0) { "closed" } else { "open" }
  expect status(history.company, @id)
    == if is_outdated and not lines.is_empty() { "outdated" } else { unless_outdated }
  @lines = lines
}

test "once an audit's upgrade is void, its lines only change by losing a void order's closings" {
  set_time_limit(3m)
  seed = each(0..8)
  with_server(() => {
    var history = audited_history(seed)
    var watched: List<Watched> = [history.watch(1)]
    for step in 0..16 {
      if step == 4 {
        watched.push(history.watch(history.company.signed_audit()))
      } else if step > 1 and history.rng.below(2) == 0 {
        history.void_one_after(0)
      } else {
        _ = history.enter(history.draw_order())
      }

      for edit audit in watched { audit.check(history) }
    }
  })
}
