import keys
import sim
import tasks
import server/scenarios
import ./reports { lines_in_use, read_evidence }
import ./scene { Company, Wanted, install, install_many, new_company, test_keys, with_server }

with scenarios, Keys, keys.KeyChecks = test_keys()

test "a license goes to an edition and a subsidiary that it's for, whichever was entered first" {
  with_server(() => {
    it = new_company()
    _ = install(it.cloud_owner, "a", it.v2)
    _ = install(it.mobile_owner, "a", it.v3)
    _ = install(it.mobile_owner, "a", it.v1)
    _ = install(it.mobile_owner, "a", it.v2)
    line = Wanted { edition_id: it.v2, quantity: 9, subsidiaries: :only([it.mobile]) }
    _ = it.order("PO-1", [line])
    _ = install(it.mobile_owner, "b", it.v2)
    expect lines_in_use(it.auditor) == [none, none, none, 1, 1]

    _ = it.order("PO-2", [Wanted { ..line, downgrade_ids: [it.v1] }])
    expect lines_in_use(it.auditor) == [none, none, 2, 1, 1]
  })
}

test "a line for all subsidiaries covers one that's added later, unlike one that lists them all" {
  with_server(() => {
    it = new_company()
    _ = it.order("PO-1", [
      Wanted { edition_id: it.v1 },
      Wanted { edition_id: it.v2, subsidiaries: :only([it.mobile, it.cloud]) },
    ])
    media = scene.new_subsidiary("Media")
    owner = scene.new_account("moon", "owner", media)
    for edition_id in [it.v1, it.v2] { _ = install(owner, "a", edition_id) }
    expect bases_at(it, media) == ["same_edition", "uncovered"]

    short = it.auditor.get("/shortfall")
    expect short.int_at("lines.size") == 1 and short.int_at("lines.0.quantity") == 1
    expect short.int_at("lines.0.subsidiary_id") == media
  })
}

test "an earlier assignment moves when that covers one more" {
  with_server(() => {
    it = new_company()
    _ = install(it.mobile_owner, "a", it.v1)
    _ = it.order("PO-1", [Wanted { edition_id: it.v2, downgrade_ids: [it.v1] }])
    _ = it.order("PO-2", [Wanted { edition_id: it.v1, subsidiaries: :only([it.mobile]) }])
    expect lines_in_use(it.auditor) == [1]

    _ = install(it.cloud_owner, "b", it.v2)
    expect lines_in_use(it.auditor) == [2, 1]
  })
}

test "a retired installation's unit goes to the one that has waited longest" {
  with_server(() => {
    it = new_company()
    _ = it.order("PO-1", [Wanted { edition_id: it.v1 }])
    for system in ["a", "b", "c"] { _ = install(it.mobile_owner, system, it.v1) }
    expect lines_in_use(it.auditor) == [1, none, none]

    _ = it.mobile_owner.delete("/installations/1")
    expect lines_in_use(it.auditor) == [1, none]
  })
}

test "when owners declare while an order is entered, each unit is used once" {
  with_server(() => {
    it = new_company()
    _ = it.order("PO-1", [Wanted { edition_id: it.v1 }])
    _ = tasks.map_index(6, n => match n {
      2 => it.order("PO-2", [Wanted { edition_id: it.v1, quantity: 2 }]).int_at("id")
      0 | 4 => install(it.cloud_owner, "s{n}", it.v1)
      else => install(it.mobile_owner, "s{n}", it.v1)
    })

    expect lines_in_use(it.auditor).map(id => id else 0).sorted() == [0, 0, 1, 2, 2]
  })
}

test "an upgrade consumes spare units first, and then those in use" {
  with_server(() => {
    it = new_company()
    _ = it.order("PO-1", [Wanted { edition_id: it.v1, quantity: 3 }])
    for system in ["a", "b"] { _ = install(it.mobile_owner, system, it.v1) }
    _ = it.order("PO-2", [Wanted { edition_id: it.v2, upgrades_line_id: 1 }])
    expect lines_in_use(it.auditor) == [1, 1]

    _ = it.order("PO-3", [Wanted { edition_id: it.v2, upgrades_line_id: 1 }])
    expect lines_in_use(it.auditor) == [1, none]

    _ = it.order("PO-4", [
      Wanted { edition_id: it.v3, upgrades_line_id: 1, downgrade_ids: [it.v1] },
    ])
    expect lines_in_use(it.auditor) == [4, none]
    expect it.auditor.get("/orders/1").int_at("lines.0.assigned") == 0
    expect it.auditor.get("/orders/4").int_at("lines.0.assigned") == 1
  })
}

test "a change is refused if the database doesn't end up with the matching's answer" {
  sim.allow_panics(1)
  with_server(() => {
    it = new_company()
    _ = install(it.mobile_owner, "a", it.v1)

    // The insert still counts its row, as one with a wrong value would.
    expect scene.is_saved("""
      create function keep_old() returns trigger language plpgsql
      as 'begin new.line_id = null; return new; end'
      """)
    expect scene.is_saved("""
      create trigger keep_old before insert on assignment
      for each row execute function keep_old()
      """)
    expect it.order("PO-1", [Wanted { edition_id: it.v1 }]).status() == 500
    expect it.auditor.get("/orders").int_at("items.size") == 0
  })
}

// ## Replacing the units that an upgrade or a void takes

fn bases_at(company: Company, subsidiary_id: Int) -> List<Text> {
  path = "/installations?subsidiary_id={subsidiary_id}&limit=200"
  read_evidence(company.auditor, path).map(item => copy item.basis)
}

test "the shortfall stays at its subsidiary through an upgrade, and through that upgrade's void" {
  with_server(() => {
    it = new_company()
    _ = it.order("PO-1", [Wanted { edition_id: it.v1, quantity: 100 }])
    install_many(it.cloud_owner, it.v1, 100)
    install_many(it.mobile_owner, it.v1, 30)
    short = it.auditor.get("/shortfall")
    expect short.int_at("lines.size") == 1 and short.int_at("lines.0.quantity") == 30
    expect short.int_at("lines.0.subsidiary_id") == it.mobile

    _ = it.order("PO-2", [
      Wanted { edition_id: it.v2, quantity: 100, downgrade_ids: [it.v1], upgrades_line_id: 1 },
    ])
    expect it.auditor.get("/shortfall").body == short.body
    expect bases_at(it, it.cloud).count(basis => basis == "downgrade") == 100

    expect it.void(2).status() == 204
    expect it.auditor.get("/shortfall").body == short.body
    expect bases_at(it, it.cloud).count(basis => basis == "same_edition") == 100
  })
}

test "an upgrade or its void only gives a unit to another edition if its holder can't use it" {
  with_server(() => {
    it = new_company()
    v4 = scene.new_v4()
    _ = it.order("PO-1", [Wanted { edition_id: it.v2, downgrade_ids: [it.v1] }])
    _ = (install(it.mobile_owner, "s1", it.v2), install(it.mobile_owner, "s2", it.v1))
    _ = it.order("PO-2", [
      Wanted { edition_id: it.v3, downgrade_ids: [it.v1, it.v2], upgrades_line_id: 1 },
    ])
    expect bases_at(it, it.mobile) == ["downgrade", "uncovered"]

    _ = it.order("PO-3", [Wanted { edition_id: v4, downgrade_ids: [it.v1], upgrades_line_id: 2 }])
    expect bases_at(it, it.mobile) == ["uncovered", "downgrade"]
    expect it.void(3).status() == 204
    expect bases_at(it, it.mobile) == ["uncovered", "downgrade"]
  })
}

test "a void order's unit is replaced even if an earlier installation of its kind is waiting" {
  with_server(() => {
    it = new_company()
    _ = (install(it.cloud_owner, "early", it.v1), install(it.mobile_owner, "late", it.v1))
    line = Wanted { edition_id: it.v1, subsidiaries: :only([it.mobile]) }
    _ = it.order("PO-1", [line])
    _ = it.order("PO-2", [
      Wanted { ..line, edition_id: it.v2, downgrade_ids: [it.v1], upgrades_line_id: 1 },
    ])
    _ = scene.move(1, it.mobile)
    expect lines_in_use(it.auditor) == [none, 2]

    _ = it.void(2)
    expect lines_in_use(it.auditor) == [none, 1]
  })
}

// ## Moving to another subsidiary

test "a moved installation takes no unit from another, whichever was declared first" {
  with_server(() => {
    it = new_company()
    _ = install(it.cloud_owner, "early", it.v1)
    _ = it.order("PO-1", [Wanted { edition_id: it.v1, subsidiaries: :only([it.mobile]) }])
    _ = install(it.mobile_owner, "late", it.v1)

    _ = scene.move(1, it.mobile)
    expect lines_in_use(it.auditor) == [none, 1]
  })
}

test "a moved installation keeps its unit, even if an earlier one is waiting where it arrives" {
  with_server(() => {
    it = new_company()
    media = scene.new_subsidiary("Media")
    _ = (install(it.cloud_owner, "early", it.v1), install(it.mobile_owner, "late", it.v1))
    _ = scene.move(1, media)
    _ = it.order("PO-1", [Wanted { edition_id: it.v1, subsidiaries: :only([it.mobile, it.cloud]) }])
    _ = scene.move(1, it.cloud)

    _ = scene.move(2, it.cloud)
    expect lines_in_use(it.auditor) == [none, 1]
  })
}

test "a unit that can't follow a move is replaced before any that was waiting gets one" {
  waits_at_cloud = each(false, true)
  with_server(() => {
    it = new_company()
    media = scene.new_subsidiary("Media")
    waiting = install(it.mobile_owner, "waiting", it.v1)
    _ = scene.move(waiting, media)
    _ = it.order("PO-1", [
      Wanted { edition_id: it.v1, subsidiaries: :only([it.mobile, it.cloud]) },
      Wanted { edition_id: it.v1, subsidiaries: :only([it.mobile]) },
    ])
    _ = install(it.mobile_owner, "staying", it.v1)
    leaving = install(it.mobile_owner, "leaving", it.v1)
    _ = scene.move(waiting, if waits_at_cloud { it.cloud } else { it.mobile })
    expect lines_in_use(it.auditor) == [none, 1, 2]

    _ = scene.move(leaving, it.cloud)
    expect lines_in_use(it.auditor) == [none, 2, 1]
  })
}
