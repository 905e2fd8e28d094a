import keys
import random
import tasks
import server/db
import server/scenarios
import server/test_db
import ./scene {
  Company, Wanted, admin, declaration, named, new_company, refusal, test_keys, with_server,
}

with scenarios, Keys, keys.KeyChecks = test_keys()

// Each of these is one letter, digit or mark, with all the ways to type it. The last few only look
// like others.
fn letters() -> List<List<Text>> {
  var found = List<List<Text>>()
  for code in 0x21..=0x7E {
    if code is 0x41..=0x5A { continue }
    codes: List<Int> = if code is 0x61..=0x7A { [code, code - 0x20] } else { [code] }
    found.push(codes.flat_map(it => [character(it), character(it - 0x21 + 0xFF01)]))
  }

  found.push(["é", "É", "e\u{301}", "ｅ\u{301}", "Ｅ\u{301}"])
  found.push(["한", "\u{1112}\u{1161}\u{11AB}"])
  for other in ["\u{43E}", "\u{2013}", "①", "¹", "\u{FF5F}", "\u{2985}", "₩", "\u{FFE6}"] {
    found.push([other])
  }

  found
}

fn character(code: Int) -> Text { "{Char.of(u32(code)) else panic("it's a character")}" }

const spaces: Str =
  " \u{A0}\u{1680}\u{2000}\u{2001}\u{2002}\u{2003}\u{2004}\u{2005}\u{2006}\u{2007}"
    + "\u{2008}\u{2009}\u{200A}\u{202F}\u{205F}\u{3000}"

// Different names, each with ways to type it.
fn names() -> List<List<Text>> {
  spaced = spaces.char_list().flat_map(it => ["xy{it}z", "{it}xy {it}{it}z{it}"])
  letters().map(ways => ways.map(it => "x{it}")) + [spaced, ["xyz"], ["x y z", "ｘ\u{3000}y  z"]]
}

test "two names have the same key just if they're ways to type the same name" {
  var seen = Set<Text>()
  for ways in names() {
    expect ways.all(it => is_name(it) and key_of(it) == key_of(ways[0]))
    expect seen.add(key_of(ways[0]))
  }
}

test "full-width letters and other spaces don't let an order or a system be entered twice" {
  with_server(() => {
    it = new_company()
    lines = [Wanted { edition_id: it.v1 }]
    for reference in ["PO-1", "PO 7"] { expect it.order(reference, lines).status() == 201 }
    for same in ["ＰＯ－１", "ｐｏ－１", "PO  7", "PO\u{3000}7"] {
      expect refusal(it.order(same, lines)) == "409 reference_taken"
    }

    expect it.order("PO7", lines).status() == 201
    id = it.order("ＰＯ－２", lines).int_at("id")
    expect it.auditor.get("/orders/{id}").text_at("reference") == "ＰＯ－２"
    expect refusal(it.order("PO-2", lines)) == "409 reference_taken"

    _ = scene.install(it.mobile_owner, "db-01", it.v1)
    again = declaration([("ｄｂ－０１", it.v1)])
    expect refusal(it.mobile_owner.post("/installations", again)) == "409 already_declared"
  })
}

// Sends a name to each route that compares names, and returns their statuses.
fn send_everywhere(company: Company, name: Str, rank: Int) -> List<Int> {
  edition = json.object().put("name", name).put("rank", rank).finish()
  [
    admin().post("/subsidiaries", named(name)).status(),
    admin().post("/products", named(name)).status(),
    admin().post("/products/1/editions", edition).status(),
    company.order(name, [Wanted { edition_id: company.v1 }]).status(),
    company.mobile_owner.post("/installations", declaration([(name, company.v1)])).status(),
  ]
}

test "each route takes a name once, however it's typed" {
  var rng = random.new(1), all = names()
  with_server(() => {
    company = new_company()
    for at, ways in all {
      if at % 4 > 0 and at < all.size - 13 { continue }
      (first, second) = (ways[rng.below(ways.size)], ways[rng.below(ways.size)])
      both = declaration([(first, company.v2), (second, company.v2)])
      expect company.mobile_owner.post("/installations", both).status() == 409
      expect send_everywhere(company, first, 100 + at) == [201; 5]
      expect send_everywhere(company, second, 200 + at) == [409; 5]
    }
  })
}

test "a name that's sent in two forms at once is taken once" {
  with_server(() => {
    company = new_company()
    sent = tasks.map_index(2, n => send_everywhere(company, if n == 0 { "x" } else { "ｘ" }, 7 + n))
    for route in 0..5 { expect sent.map(it => it[route]).sorted() == [201, 409] }
  })
}

// ## Characters that show as blank

test "a character that can't be seen doesn't let an order be entered twice, or with a blank name" {
  with_server(() => {
    it = new_company()
    lines = [Wanted { edition_id: it.v1 }]
    expect it.order("PO-1", lines).status() == 201

    // A spreadsheet's byte order mark, a zero-width space, a soft hyphen and the Hangul filler.
    for reference in ["\u{FEFF}PO-1", "PO-\u{200B}1", "PO\u{AD}-1", "\u{3164}"] {
      expect it.order(reference, lines).status() == 400
    }

    expect it.mobile_owner.post("/installations", declaration([("\u{3164}", it.v1)])).status()
      == 400
  })
}

test "a braille blank doesn't let an order be entered twice, or with a blank reference" {
  with_server(() => {
    it = new_company()
    lines = [Wanted { edition_id: it.v1 }]
    expect it.order("PO-1", lines).status() == 201
    for reference in ["PO-1\u{2800}", "\u{2800}"] {
      expect scene.bad_field(it.order(reference, lines)) == "reference"
    }
  })
}

// A zero-width space, and then those that Unicode calls neither spaces nor ignorable.
const blanks: Str = "\u{200B}\u{2800}\u{FFFC}\u{13441}\u{13442}\u{16FE4}\u{1D159}"

// Sends a name in each field that takes one, and returns the fields that were refused.
fn refused_fields(company: Company, name: Str, rank: Int) -> List<Text> {
  order = scene.order_body("PO-{rank}", [Wanted { edition_id: company.v1 }])
  replies = [
    admin().post("/accounts", json.object().put("name", name).put("role", "auditor").finish()),
    admin().post("/subsidiaries", named(name)),
    admin().post("/products", named(name)),
    admin()
      .post("/products/1/editions", json.object().put("name", name).put("rank", rank).finish()),
    company.auditor.post("/audits", named(name)),
    company.order(name, [Wanted { edition_id: company.v1 }]),
    company.purchaser.post("/orders", order.replace("한빛소프트", name)),
    company.mobile_owner.post("/installations", declaration([(name, company.v1)])),
  ]
  replies.filter_map(reply => scene.bad_field(reply))
}

test "no name may have a character that shows as blank, wherever it stands" {
  with_server(() => {
    company = new_company()
    for blank in blanks.chars {
      for name in ["{blank}", "{blank}PO-1", "PO{blank}-1", "PO-1{blank}"] {
        expect refused_fields(company, name, 100).join(" ")
          == "name name name name name reference supplier installations[0].system"
      }
    }

    // Their neighbors can be seen.
    for at, seen in "\u{2801}\u{13443}\u{16FE3}\u{1D158}".char_list() {
      expect refused_fields(company, "PO-1{seen}", 100 + at) == []
    }
  })
}

// ## Names that an earlier release stored

test "the database turns each key that an earlier release stored into today's" {
  typed = names().flat_map(ways => copy ways)
  stored = typed.map(it => unicode.name_key(it))
  with_server(() => {
    with db.Pool = db.new_pool(), db.Db = test_db.of_scene() {
      expect db.all<Text>("select coalesce(refolded(key), key) from unnest({stored}::text[]) key")
        == typed.map(it => key_of(it))
    }
  })
}

const stored_names: Sql = """
  insert into subsidiary (name, name_key) values ('ａ', 'ａ'), ('ｂ  c', 'ｂ  c'), ('b  ｃ', 'b  ｃ');
  insert into product (name, name_key) select name, name_key from subsidiary order by id;
  insert into edition (product_id, name, name_key, rank)
    select 1, name, name_key, id from subsidiary order by id;
  insert into installation (subsidiary_id, edition_id, system, system_key, declared_by)
    select 1, 1, name, name_key, 1 from subsidiary order by id;
  insert into purchase_order (reference, reference_key, supplier, purchased_on, entered_by)
    values ('PO-1', 'po-1', 'S', '2026-01-01', 1), ('ＰＯ－１', 'ｐｏ－１', 'S', '2026-01-01', 1),
      ('ＰＯ－２', 'ｐｏ－２', 'S', '2026-01-01', 1)
  """

test "stored references all stay, and each keeps its other forms out until it's void" {
  scene.with_earlier_data(:before_outdated_lines, [stored_names], () => {
    purchaser = scene.new_account("park", "purchaser")
    references = [0, 1, 2].map(at => purchaser.get("/orders").text_at("items.{at}.reference"))
    expect references == ["PO-1", "ＰＯ－１", "ＰＯ－２"]

    lines = [Wanted { edition_id: 1 }]
    (first, second) = (scene.order_body("PO-1", lines), scene.order_body("PO-2", lines))
    expect refusal(purchaser.post("/orders", second)) == "409 reference_taken"
    for id in [1, 2] {
      expect refusal(purchaser.post("/orders", first)) == "409 reference_taken"
      expect purchaser.post("/orders/{id}/void", "").status() == 204
    }

    expect purchaser.post("/orders", first).status() == 201
  })
}

test "a stored reference that has a blank character differs from the one without it" {
  stored: Sql = """
    insert into purchase_order (reference, reference_key, supplier, purchased_on, entered_by)
    values ('PO-9\u{2800}', 'po-9\u{2800}', 'S', '2026-01-01', 1)
    """
  scene.with_earlier_data(:before_outdated_lines, [stored], () => {
    it = new_company()
    lines = [Wanted { edition_id: it.v1 }]
    expect it.order("PO-9", lines).status() == 201
    expect refusal(it.order("PO-9", lines)) == "409 reference_taken"
    expect scene.bad_field(it.order("PO-9\u{2800}", lines)) == "reference"
  })
}

test "other stored names all stay too, and keep their other forms out" {
  scene.with_earlier_data(:before_outdated_lines, [stored_names], () => {
    owner = scene.new_account("min", "owner", 1)
    for path in ["/subsidiaries", "/products", "/products/1/editions", "/installations"] {
      expect admin().get(path).int_at("items.size") == 3
    }

    for name in ["A", "ａ", "b c"] {
      edition = json.object().put("name", name).put("rank", 9).finish()
      expect refusal(admin().post("/subsidiaries", named(name))) == "409 name_taken"
      expect refusal(admin().post("/products", named(name))) == "409 name_taken"
      expect refusal(admin().post("/products/1/editions", edition)) == "409 edition_taken"
      expect refusal(owner.post("/installations", declaration([(name, 1)])))
        == "409 already_declared"
    }

    expect admin().post("/products/2/editions", `{"name":"A","rank":9}`).status() == 201
    expect scene.install(owner, "A", 2) == 4
    for id in [2, 3] {
      expect owner.post("/installations", declaration([("b c", 1)])).status() == 409
      expect owner.delete("/installations/{id}").status() == 204
    }

    expect scene.install(owner, "b c", 1) == 5
  })
}

test "a move compares a stored name as declaring does, at either end" {
  scene.with_earlier_data(:before_outdated_lines, [stored_names], () => {
    owner = scene.new_account("min", "owner", 2)
    for name in ["A", "b c"] {
      expect refusal(scene.move(scene.install(owner, name, 1), 1)) == "409 already_declared"
    }

    for id in [1, 2, 3] { expect refusal(scene.move(id, 2)) == "409 already_declared" }

    // The two that now match may stay together, but can't be brought together again.
    expect scene.move(2, 1).status() == 204 and scene.move(2, 3).status() == 204
    expect refusal(scene.move(3, 3)) == "409 already_declared"
    expect refusal(scene.move(2, 1)) == "409 already_declared"
  })
}
