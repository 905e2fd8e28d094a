import keys
import random
import server/scenarios
import ./scene { Company, Wanted, admin, declaration, named, new_company, test_keys, with_server }

with scenarios, Keys, keys.KeyChecks = test_keys()

// Each of these is one letter, digit or mark, with all the ways to type it. The last few only look
// like others.
fn letters() -> List<List<Text>> {
  var found = List<List<Text>>()
  for code in 0x21..=0x7E {
    if code is 0x41..=0x5A { continue }
    codes: List<Int> = if code is 0x61..=0x7A { [code, code - 0x20] } else { [code] }
    found.push(codes.flat_map(it => [character(it), character(it - 0x21 + 0xFF01)]))
  }

  found.push(["é", "É", "e\u{301}", "ｅ\u{301}", "Ｅ\u{301}"])
  found.push(["한", "\u{1112}\u{1161}\u{11AB}"])
  for other in ["\u{43E}", "\u{2013}", "①", "¹", "\u{FF5F}", "\u{2985}", "₩", "\u{FFE6}"] {
    found.push([other])
  }

  found
}

fn character(code: Int) -> Text { "{Char.of(u32(code)) else panic("it's a character")}" }

const spaces: Str =
  " \u{A0}\u{1680}\u{2000}\u{2001}\u{2002}\u{2003}\u{2004}\u{2005}\u{2006}\u{2007}"
    + "\u{2008}\u{2009}\u{200A}\u{202F}\u{205F}\u{3000}"

// Different names, each with ways to type it.
fn names() -> List<List<Text>> {
  spaced = spaces.char_list().flat_map(it => ["xy{it}z", "{it}xy {it}{it}z{it}"])
  letters().map(ways => ways.map(it => "x{it}")) + [spaced, ["xyz"], ["x y z", "ｘ\u{3000}y  z"]]
}

test "two names have the same key just if they're ways to type the same name" {
  var seen = Set<Text>()
  for ways in names() {
    expect ways.all(it => is_name(it) and key_of(it) == key_of(ways[0]))
    expect seen.add(key_of(ways[0]))
  }
}

// Sends a name to each route that compares names, and returns their statuses.
fn send_everywhere(company: Company, name: Str, rank: Int) -> List<Int> {
  edition = json.object().put("name", name).put("rank", rank).finish()
  [
    admin().post("/subsidiaries", named(name)).status(),
    admin().post("/products", named(name)).status(),
    admin().post("/products/1/editions", edition).status(),
    company.order(name, [Wanted { edition_id: company.v1 }]).status(),
    company.mobile_owner.post("/installations", declaration([(name, company.v1)])).status(),
  ]
}

test "each route takes a name once, however it's typed" {
  var rng = random.new(1), all = names()
  with_server(() => {
    company = new_company()
    for at, ways in all {
      if at % 4 > 0 and at < all.size - 13 { continue }
      (first, second) = (ways[rng.below(ways.size)], ways[rng.below(ways.size)])
      both = declaration([(first, company.v2), (second, company.v2)])
      expect company.mobile_owner.post("/installations", both).status() == 409
      expect send_everywhere(company, first, 100 + at) == [201; 5]
      expect send_everywhere(company, second, 200 + at) == [409; 5]
    }
  })
}
