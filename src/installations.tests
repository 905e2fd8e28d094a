import keys
import tasks
import server/scenarios
import ./reports { lines_in_use, live_shortfall }
import ./scene {
  Company, Wanted, admin, declaration, install, new_company, refusal, test_keys, with_server,
}

with scenarios, Keys, keys.KeyChecks = test_keys()

test "an owner sees and retires only their subsidiary's installations" {
  with_server(() => {
    it = new_company()
    id = scene.install(it.mobile_owner, "billing-01", it.v1)
    _ = scene.install(it.cloud_owner, "billing-01", it.v1)
    expect it.auditor.get("/installations").int_at("items.size") == 2
    expect it.mobile_owner.get("/installations").int_at("items.size") == 1

    expect it.cloud_owner.delete("/installations/{id}").status() == 404
    expect it.mobile_owner.delete("/installations/{id}").status() == 204
    expect it.mobile_owner.delete("/installations/{id}").status() == 404
    expect it.mobile_owner.get("/installations").int_at("items.size") == 0
  })
}

test "an installation is declared once, until it's retired" {
  with_server(() => {
    it = new_company()
    send = declaration([("db", it.v2), ("db", it.v1)])
    expect it.mobile_owner.post("/installations", send).json_at("ids") == "[1,2]"

    for (second, expected) in [
      (("DB ", it.v1), "409 already_declared"),
      (("web", it.v1), "409 already_declared"),
      (("mail", 99), "400 unknown_edition"),
    ] {
      reply = it.mobile_owner.post("/installations", declaration([("web", it.v1), second]))
      expect refusal(reply) == expected
    }

    expect it.auditor.get("/installations").int_at("items.size") == 2
    _ = it.mobile_owner.delete("/installations/2")
    expect scene.install(it.mobile_owner, "db", it.v1) == 3
  })
}

// ## Moving

data Gap is Json { subsidiary: Text, quantity: Int }

// The shortfall's lines, as in "2 at Cloud".
fn Company.gaps(self) -> List<Text> {
  lines = json.decode<List<Gap>>(@auditor.get("/shortfall").json_at("lines"))
  lines.map(line => "{line.quantity} at {line.subsidiary}")
}

fn Company.evidence(self, id: Int) -> Text { @auditor.get("/installations/{id}").body }

test "a moved installation keeps its license, and belongs to its new subsidiary's owners" {
  with_server(() => {
    it = new_company()
    _ = it.order("PO-1", [Wanted { edition_id: it.v1 }])
    (s1, s2) = (install(it.mobile_owner, "s1", it.v1), install(it.cloud_owner, "s2", it.v1))
    before = it.evidence(s1)

    expect scene.move(s1, it.cloud).status() == 204
    expect it.evidence(s1)
      == before.replace(`_id":1,"subsidiary":"Mobile"`, `_id":2,"subsidiary":"Cloud"`)
    expect it.cloud_owner.get("/installations/{s1}").body == it.evidence(s1)
    expect it.cloud_owner.get("/installations/{s2}").text_at("basis") == "uncovered"
    expect lines_in_use(it.cloud_owner) == [1, none] and lines_in_use(it.mobile_owner) == []
    expect it.mobile_owner.get("/installations/{s1}").status() == 404
    expect it.mobile_owner.delete("/installations/{s1}").status() == 404

    expect it.cloud_owner.delete("/installations/{s1}").status() == 204
    expect lines_in_use(it.cloud_owner) == [1]
  })
}

test "a moved installation keeps its place, and counts in its new subsidiary's shortfall" {
  with_server(() => {
    it = new_company()
    (s1, s2) = (install(it.mobile_owner, "s1", it.v1), install(it.cloud_owner, "s2", it.v1))
    _ = scene.move(s1, it.cloud)
    expect it.auditor.get("/shortfall").int_at("installed") == 2 and it.gaps() == ["2 at Cloud"]

    _ = it.order("PO-1", [Wanted { edition_id: it.v1 }])
    expect lines_in_use(it.auditor) == [1, none]
    _ = scene.move(s2, it.mobile)
    expect it.gaps() == ["1 at Mobile"]
    _ = scene.move(s2, it.cloud)
    expect it.gaps() == ["1 at Cloud"]
  })
}

test "a moved installation has the rights of its new subsidiary, and not of its old one" {
  with_server(() => {
    it = new_company()
    _ = it.order("PO-1", [Wanted { edition_id: it.v1, subsidiaries: :only([it.cloud]) }])
    s1 = install(it.mobile_owner, "s1", it.v1)
    expect it.auditor.get("/installations/{s1}").text_at("basis") == "uncovered"

    _ = scene.move(s1, it.cloud)
    expect it.auditor.get("/installations/{s1}").text_at("basis") == "same_edition"
    expect live_shortfall(it) == 0
    expect it.auditor.get("/orders/1").int_at("lines.0.assigned") == 1

    _ = install(it.cloud_owner, "s2", it.v1)
    _ = scene.move(s1, it.mobile)
    expect lines_in_use(it.auditor) == [none, 1] and it.gaps() == ["1 at Mobile"]
  })
}

test "a per-core installation moves with its cores and its units" {
  with_server(() => {
    it = new_company(scene.two_to_a_unit)
    _ = it.order("PO-1", [Wanted { edition_id: it.v1, quantity: 5 }])
    id = install(it.mobile_owner, "db", it.v1, 16)

    _ = scene.move(id, it.cloud)
    shown = it.cloud_owner.get("/installations/{id}")
    expect shown.text_at("basis") == "partial" and it.gaps() == ["3 at Cloud"]
    expect ["cores", "units", "missing"].map(field => shown.int_at(field)) == [16, 8, 3]

    expect scene.resize(it.mobile_owner, id, 10).status() == 404
    expect scene.resize(it.cloud_owner, id, 10).status() == 204
    expect it.cloud_owner.get("/installations/{id}").text_at("basis") == "same_edition"
  })
}

test "an installation can't move to where its system already has that edition" {
  with_server(() => {
    it = new_company()
    (id, twin) = (install(it.mobile_owner, "db-01", it.v1), install(it.cloud_owner, "DB-01", it.v1))
    _ = install(it.cloud_owner, "db-01", it.v2)
    before = it.auditor.get("/installations").body
    expect refusal(scene.move(id, it.cloud)) == "409 already_declared"
    expect it.auditor.get("/installations").body == before

    _ = it.cloud_owner.delete("/installations/{twin}")
    expect scene.move(id, it.cloud).status() == 204
    again = declaration([("db-01", it.v1)])
    expect it.mobile_owner.post("/installations", again).status() == 201
    expect refusal(it.cloud_owner.post("/installations", again)) == "409 already_declared"
  })
}

test "a move is refused for its role, then its installation, and then its subsidiary" {
  with_server(() => {
    it = new_company()
    id = install(it.mobile_owner, "s1", it.v1)
    before = it.evidence(id)
    for caller in [it.mobile_owner, it.cloud_owner, it.purchaser, it.auditor] {
      expect scene.move(id, it.cloud, caller).status() == 403
      expect scene.move(999, 999, caller).status() == 403
    }

    expect admin().post("/installations/{id}/move", `{}`).status() == 400
    expect scene.move(999, 999).status() == 404
    expect refusal(scene.move(id, 999)) == "400 unknown_subsidiary"
    expect scene.move(id, it.mobile).status() == 204
    expect it.evidence(id) == before

    _ = it.mobile_owner.delete("/installations/{id}")
    for subsidiary_id in [it.mobile, it.cloud, 999] {
      expect scene.move(id, subsidiary_id).status() == 404
    }
  })
}

test "a move that's sent again with its key isn't done again, even after a move back" {
  with_server(() => {
    it = new_company()
    id = install(it.mobile_owner, "s1", it.v1)
    with_key = admin().with_header("idempotency-key", "k")
    expect scene.move(id, it.cloud, with_key).status() == 204 and it.gaps() == ["1 at Cloud"]
    expect scene.move(id, it.mobile).status() == 204
    expect scene.move(id, it.cloud, with_key).status() == 204
    expect it.auditor.get("/installations/{id}").int_at("subsidiary_id") == it.mobile
  })
}

test "when a name is moved and declared into one subsidiary at once, only one of them gets there" {
  with_server(() => {
    it = new_company()
    media_owner = scene.new_account("moon", "owner", scene.new_subsidiary("Media"))
    ids = [install(it.mobile_owner, "db", it.v1), install(media_owner, "DB", it.v1)]

    first = each(0..3)
    statuses = tasks.map_index(3, n => match ids.get((n + first) % 3) {
      some(id) => scene.move(id, it.cloud).status()
      none => it.cloud_owner.post("/installations", declaration([("Db", it.v1)])).status()
    })

    expect statuses.sorted() is [201 | 204, 409, 409]
    expect it.cloud_owner.get("/installations").int_at("items.size") == 1
  })
}

test "an owner's resize that races a move either comes first, or finds the installation gone" {
  with_server(() => {
    it = new_company(scene.two_to_a_unit)
    _ = it.order("PO-1", [
      Wanted { edition_id: it.v1, quantity: 9, subsidiaries: :only([it.mobile]) },
    ])
    id = install(it.mobile_owner, "db", it.v1, 8)

    first = each(0..3)
    statuses = tasks.map_index(3, n => match (n + first) % 3 {
      0 => scene.move(id, it.cloud).status()
      1 => scene.resize(it.mobile_owner, id, 16).status()
      else => it.auditor.post("/audits", scene.named("2027")).status()
    })

    expect statuses.sorted() is [201, 204, 204 | 404]
    expect it.gaps() == if statuses.has(404) { ["4 at Cloud"] } else { ["8 at Cloud"] }
    expect it.auditor.get("/orders/1").int_at("lines.0.assigned") == 0
    expect it.sign(1).status() == 204
  })
}
