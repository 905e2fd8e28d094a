import keys
import random
import tasks
import server/scenarios { Reply }
import ./reports { lines_in_use }
import ./scene { Company, Wanted, bad_field, new_company, refusal, test_keys, with_server }

with scenarios, Keys, keys.KeyChecks = test_keys()

test "an order reads back with its lines' rights" {
  with_server(() => {
    it = new_company()
    lines = [
      Wanted { edition_id: it.v2, quantity: 5, downgrade_ids: [it.v1, it.v1] },
      Wanted { edition_id: it.v1, subsidiaries: :only([it.cloud]) },
    ]
    expect it.order("PO-1", lines).json_at("line_ids") == "[1,2]"

    order = it.auditor.get("/orders/1")
    expect order.text_at("reference") == "PO-1" and order.text_at("purchased_on") == "2027-02-26"
    expect order.int_at("lines.0.quantity") == 5 and order.json_at("lines.0.downgrade_ids") == "[1]"
    expect order.text_at("lines.0.subsidiaries") == "all"
    expect order.json_at("lines.1.subsidiaries") == `{"only":[2]}`
  })
}

test "an order with a bad line is refused whole" {
  with_server(() => {
    it = new_company()
    other = scene.new_product("Editor", ["1"])[0]
    good = Wanted { edition_id: it.v2 }
    for (bad, expected) in [
      (Wanted { edition_id: 99 }, "400 unknown_edition"),
      (Wanted { ..good, downgrade_ids: [99] }, "400 unknown_edition"),
      (Wanted { ..good, downgrade_ids: [it.v3] }, "400 not_a_downgrade"),
      (Wanted { ..good, downgrade_ids: [other] }, "400 not_a_downgrade"),
      (Wanted { ..good, subsidiaries: :only([]) }, "400 no_subsidiary"),
      (Wanted { ..good, subsidiaries: :only([99]) }, "400 unknown_subsidiary"),
    ] {
      reply = it.order("PO-1", [good, bad])
      expect refusal(reply) == expected and reply.text_at("field") == "lines[1]"
    }

    expect it.order("PO-1", []).status() == 400
    expect it.order("PO-1", [Wanted { ..good, quantity: 0 }]).status() == 400
    expect it.auditor.get("/orders").int_at("items.size") == 0
  })
}

test "an order is entered once, even if a reply is lost or it's typed again" {
  set_time_limit(120s)
  with_server(() => {
    var it = new_company()
    lines = [Wanted { edition_id: it.v1 }]
    plain = copy it
    it.purchaser = it.purchaser.with_header("idempotency-key", "k")
    _ = simulate(only: [:lost_reply], () => it.order("PO-1", lines))

    expect it.order("PO-1", lines).status() == 201
    expect refusal(plain.order("po-1 ", lines)) == "409 reference_taken"
    expect it.auditor.get("/orders").int_at("items.size") == 1
  })
}

test "an upgrade needs unconsumed units of an older edition of its product" {
  with_server(() => {
    it = new_company()
    other = scene.new_product("Editor", ["1", "2"])[1]
    _ = it.order("PO-1", [Wanted { edition_id: it.v2, quantity: 3 }])
    good = Wanted { edition_id: it.v3, quantity: 2, upgrades_line_id: 1 }
    for (lines, expected) in [
      ([Wanted { ..good, upgrades_line_id: 99 }, good], "400 unknown_line"),
      ([Wanted { ..good, edition_id: it.v2 }, good], "400 not_an_upgrade"),
      ([Wanted { ..good, edition_id: it.v1 }, good], "400 not_an_upgrade"),
      ([Wanted { ..good, edition_id: other }, good], "400 not_an_upgrade"),
      ([good, good], "409 too_few_units"),
    ] {
      expect refusal(it.order("PO-2", lines)) == expected
    }

    expect it.order("PO-2", [good, Wanted { ..good, quantity: 1 }]).status() == 201
    expect it.auditor.get("/orders/1").int_at("lines.0.consumed") == 3
  })
}

test "when two upgrades want the same unit at once, only one gets it" {
  with_server(() => {
    it = new_company()
    _ = it.order("PO-1", [Wanted { edition_id: it.v1 }])
    upgrade = Wanted { edition_id: it.v2, upgrades_line_id: 1 }
    expect tasks.map_index(2, n => it.order("UP-{n}", [upgrade]).status()).sorted() == [201, 409]
  })
}

test "a void order covers nothing, gives back what it consumed, and frees its reference" {
  with_server(() => {
    it = new_company()
    _ = scene.install(it.mobile_owner, "a", it.v1)
    upgrade = Wanted { edition_id: it.v2, upgrades_line_id: 1 }
    _ = it.order("PO-1", [Wanted { edition_id: it.v1 }])
    _ = it.order("PO-2", [upgrade])
    expect refusal(it.void(1)) == "409 upgraded"

    expect it.void(2).status() == 204 and lines_in_use(it.auditor) == [1]
    expect refusal(it.void(2)) == "409 already_void" and it.void(9).status() == 404

    expect it.void(1).status() == 204 and lines_in_use(it.auditor) == [none]
    expect it.auditor.get("/orders/1").int_at("voided_by") == 2
    expect refusal(it.order("PO-2", [upgrade])) == "400 unknown_line"
    expect it.order("PO-1", [Wanted { edition_id: it.v1 }]).status() == 201
  })
}

// ## Purchase dates
// A scene starts on 2027-03-01, just after 09:00 UTC.

fn order_on(company: Company, reference: Str, date: Str) -> Reply {
  company.purchaser.post(
    "/orders",
    scene.order_body(reference, [Wanted { edition_id: company.v1 }], date),
  )
}

test "an order is dated from 1970 to tomorrow" {
  with_server(() => {
    it = new_company()
    for date in [
      "2072-01-07", "2027-03-03", "9999-12-31", "1969-12-31", "0000-01-01", "2027-02-30",
      "10000-01-01",
    ] {
      expect bad_field(order_on(it, date, date)) == "purchased_on"
    }

    expect it.auditor.get("/orders").int_at("items.size") == 0
    for date in ["1970-01-01", "2027-03-01", "2027-03-02"] {
      expect order_on(it, date, date).status() == 201
    }
  })
}

test "at any time, today in Korea is accepted, and no date before 1970 or after tomorrow is" {
  var rng = random.new(1), now = time.parse("2027-03-01T09:00:00Z") else panic("it's a time")
  with_server(() => {
    it = new_company()

    // This reaches each hour of the day, over two years.
    for step in 0..24 {
      past = Date.from_day_number(rng.below(time.date(now).day_number()))
      for at, date in [past, time.date(now + 9h), time.date(now + 24h)] {
        expect order_on(it, "PO-{step}-{at}", "{date}").status() == 201
      }

      early = Date.from_day_number(-1 - rng.below(719_528))
      for date in [early, time.date(now + 48h), time.date(now + 48h + 24h * rng.below(40_000))] {
        expect bad_field(order_on(it, "refused", "{date}")) == "purchased_on"
      }

      scenarios.move_clock(745h)
      now += 745h
    }

    expect it.auditor.get("/orders?limit=200").int_at("items.size") == 3 * 24
  })
}

// ## Data from the release before dates and blanks were refused

const mistyped_order: Sql = """
  insert into subsidiary (name, name_key) values ('A', 'a');
  insert into product (name, name_key) values ('P', 'p');
  insert into edition (product_id, name, name_key, rank) values (1, 'v3', 'v3', 3);
  insert into purchase_order (reference, reference_key, supplier, purchased_on, entered_by)
    values ('PO-9\u{2800}', 'po-9\u{2800}', 'S', '2072-01-07', 1);
  insert into purchase_line (order_id, edition_id, quantity, downgrade_ids)
    values (1, 1, 1, array[]::bigint[]);
  insert into installation (subsidiary_id, edition_id, system, system_key, declared_by)
    values (1, 1, 'a', 'a', 1);
  update installation set line_id = 1
  """

test "an order on file stays in force, whatever its date and reference, until it's voided" {
  scene.with_earlier_data(:before_outdated_lines, [mistyped_order], () => {
    (purchaser, owner) =
      (scene.new_account("park", "purchaser"), scene.new_account("min", "owner", 1))
    _ = scene.install(owner, "b", 1)
    expect lines_in_use(owner) == [1, none]
    for (field, stored) in [("reference", "PO-9\u{2800}"), ("purchased_on", "2072-01-07")] {
      expect purchaser.get("/orders/1").text_at(field) == stored
      expect owner.get("/installations/1").text_at("license.{field}") == stored
    }

    expect purchaser.post("/orders/1/void", "").status() == 204
    expect lines_in_use(owner) == [none, none]
  })
}
