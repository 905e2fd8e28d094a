import keys
import random
import server/scenarios
import ./scene { Company, Wanted, install, lines_in_use, new_company, test_keys, with_server }

with scenarios, Keys, keys.KeyChecks = test_keys()

test "the shortfall has a line for each edition and subsidiary that lacks licenses" {
  with_server(() => {
    it = new_company()
    expect it.purchaser.get("/shortfall").body
      == `{"installed":0,"covered":0,"shortfall":0,"lines":[]}`

    _ = it.order("PO-1", [Wanted { edition_id: it.v1, quantity: 5 }])
    _ = install(it.mobile_owner, "a", it.v1)
    for system in ["a", "b"] { _ = install(it.cloud_owner, system, it.v2) }
    shown = it.purchaser.get("/shortfall")
    expect shown.int_at("installed") == 3 and shown.int_at("covered") == 1
    expect shown.json_at("lines")
      == `[{"subsidiary_id":2,"subsidiary":"Cloud","product_id":1,"product":"Database",`
        + `"edition_id":2,"edition":"v2","quantity":2}]`
  })
}

// ## A model, which has a record for each unit and each installation

data Unit { line_id: Int, bought: Wanted }
data Order { id: Int, line_id: Int, consumed: List<Unit> }
data Running { id: Int, edition_id: Int, subsidiary_id: Int }

data Model {
  product_count: Int,  // Each has three editions, and they're numbered in order.
  units: List<Unit> = [],
  running: List<Running> = [],
  orders: List<Order> = [],
}

fn Unit.fits(self, running: Running) -> Bool {
  is_permitted = match @bought.subsidiaries {
    :all => true
    :only(ids) => ids.has(running.subsidiary_id)
  }

  is_permitted and (@bought.downgrade_ids + [@bought.edition_id]).has(running.edition_id)
}

// By Hall's theorem, it's the most by which any set of installations outnumbers the units that fit
// one of them.
fn Model.shortfall(self) -> Int {
  @running.group_by(it => (it.edition_id - 1) / 3).values().sum(running => @shortfall_of(running))
}

fn Model.shortfall_of(self, running: [Running]) -> Int {
  kinds = Set.of(running.map(it => (it.edition_id, it.subsidiary_id))).keys()
  excesses = List.filled_by(1 << kinds.size, bits => {
    chosen = running.filter(it => {
      at = kinds.find((it.edition_id, it.subsidiary_id)) else panic("it's listed")
      ((bits >> at) & 1) == 1
    })

    chosen.size - @units.count(unit => chosen.any(it => unit.fits(it)))
  })

  excesses.max() else 0
}

fn Model.buy(edit self, company: Company, edit rng: random.Rng, reference: Str) {
  edition_id = 1 + rng.below(3 * @product_count)
  oldest = edition_id - (edition_id - 1) % 3
  var bought = Wanted { edition_id, quantity: 1 + rng.below(2) }, consumed = List<Unit>()
  for lower in oldest..edition_id {
    if rng.below(2) == 0 { bought.downgrade_ids.push(lower) }
  }

  if rng.below(2) == 0 { bought.subsidiaries = :only([1 + rng.below(2)]) }

  older = @units.filter(unit => oldest <= unit.bought.edition_id < edition_id)
  if not older.is_empty() and rng.below(2) == 0 {
    base = older[rng.below(older.size)].line_id
    bought.upgrades_line_id = base
    if @units.count(unit => unit.line_id == base) < bought.quantity {
      expect company.order(reference, [bought]).status() == 409
      return
    }

    for _ in 0..bought.quantity {
      at = @units.find_where(unit => unit.line_id == base) else panic("it has enough")
      consumed.push(@units.remove(at))
    }
  }

  reply = company.order(reference, [bought])
  line_id = reply.int_at("line_ids.0")
  @units.grow_by(bought.quantity, Unit { line_id, bought })
  @orders.push(Order { id: reply.int_at("id"), line_id, consumed })
}

fn Model.void(edit self, company: Company, at: Size) {
  Order { id, line_id, consumed } = copy @orders[at]
  is_upgraded = @orders.any(order => order.consumed.any(unit => unit.line_id == line_id))
  expect company.void(id).status() == if is_upgraded { 409 } else { 204 }
  if is_upgraded { return }

  _ = @orders.remove(at)
  @units.retain(unit => unit.line_id != line_id)
  @units.append(consumed)
}

fn Model.take_step(edit self, company: Company, edit rng: random.Rng, name: Str) {
  owners = [company.mobile_owner, company.cloud_owner]
  match rng.below(9) {
    0..=2 => @buy(company, edit rng, name)
    3 if not @running.is_empty() => {
      gone = @running.remove(rng.below(@running.size))
      expect owners[gone.subsidiary_id - 1].delete("/installations/{gone.id}").status() == 204
    }
    4 if not @orders.is_empty() => @void(company, rng.below(@orders.size))
    else => {
      (edition_id, subsidiary_id) = (1 + rng.below(3 * @product_count), 1 + rng.below(2))
      id = install(owners[subsidiary_id - 1], name, edition_id)
      @running.push(Running { id, edition_id, subsidiary_id })
    }
  }
}

test "after every change, each license is a real unit, and the shortfall is the model's" {
  set_time_limit(3m)
  seed = each(0..9)
  var rng = random.new(seed), model = Model { product_count: if seed < 6 { 1 } else { 2 } }
  with_server(() => {
    company = new_company()
    _ = scene.new_product("Editor", ["1", "2", "3"])
    for step in 0..45 * model.product_count {
      model.take_step(company, edit rng, "step {step}")
      expect company.auditor.get("/shortfall").int_at("shortfall") == model.shortfall()

      var unused = copy model.units
      in_use = lines_in_use(company.auditor)
      expect in_use.count(line_id => line_id is none) == model.shortfall()
      for at, line_id in in_use {
        if line_id is none { continue }
        found = unused.find_where(unit => unit.line_id == line_id and unit.fits(model.running[at]))
        _ = unused.remove(found else panic("line {line_id else 0} has no such unit"))
      }

      // The database's own check has to accept what's right.
      if step % 5 == 4 { _ = company.signed_audit() }
    }
  })
}
