// Compares the whole service with a model that shares none of its code, after drawn changes.
import keys
import random
import server/scenarios
import ./reports { PerCoreEvidence, lines_in_use, live_shortfall, read_per_core_evidence }
import ./scene { Company, Wanted, install, new_company, test_keys, with_server }

with scenarios, Keys, keys.KeyChecks = test_keys()

// ## A model, which has a record for each unit and each installation

data Unit { line_id: Int, bought: Wanted }
data Order { id: Int, line_id: Int, consumed: List<Unit> }
data Running { id: Int, edition_id: Int, subsidiary_id: Int, needs: Int = 1 }

data Model {
  product_count: Int,         // Each has three editions, and they're numbered in order.
  is_per_core: Bool = false,  // With 2 cores to a unit, and a minimum of 4.
  units: List<Unit> = [],
  running: List<Running> = [],
  orders: List<Order> = [],
}

fn Unit.fits(self, running: Running) -> Bool {
  is_permitted = match @bought.subsidiaries {
    :all => true
    :only(ids) => ids.has(running.subsidiary_id)
  }

  is_permitted and (@bought.downgrade_ids + [@bought.edition_id]).has(running.edition_id)
}

// By Hall's theorem, it's the most by which any set of installations needs more than the units that
// fit one of them.
fn Model.shortfall(self) -> Int {
  @running.group_by(it => (it.edition_id - 1) / 3).values().sum(running => @shortfall_of(running))
}

fn Model.shortfall_of(self, running: [Running]) -> Int {
  kinds = Set.of(running.map(it => (it.edition_id, it.subsidiary_id))).keys()
  excesses = List.filled_by(1 << kinds.size, bits => {
    chosen = running.filter(it => {
      at = kinds.find((it.edition_id, it.subsidiary_id)) else panic("it's listed")
      ((bits >> at) & 1) == 1
    })

    chosen.sum(it => it.needs) - @units.count(unit => chosen.any(it => unit.fits(it)))
  })

  excesses.max() else 0
}

fn Model.buy(edit self, company: Company, edit rng: random.Rng, reference: Str) {
  edition_id = 1 + rng.below(3 * @product_count)
  oldest = edition_id - (edition_id - 1) % 3
  var bought = Wanted { edition_id, quantity: 1 + rng.below(if @is_per_core { 9 } else { 2 }) }
  var consumed = List<Unit>()
  for lower in oldest..edition_id {
    if rng.below(2) == 0 { bought.downgrade_ids.push(lower) }
  }

  if rng.below(2) == 0 { bought.subsidiaries = :only([1 + rng.below(2)]) }

  older = @units.filter(unit => oldest <= unit.bought.edition_id < edition_id)
  if not older.is_empty() and rng.below(2) == 0 {
    base = older[rng.below(older.size)].line_id
    bought.upgrades_line_id = base
    if @units.count(unit => unit.line_id == base) < bought.quantity {
      expect company.order(reference, [bought]).status() == 409
      return
    }

    for _ in 0..bought.quantity {
      at = @units.find_where(unit => unit.line_id == base) else panic("it has enough")
      consumed.push(@units.remove(at))
    }
  }

  reply = company.order(reference, [bought])
  line_id = reply.int_at("line_ids.0")
  @units.grow_by(bought.quantity, Unit { line_id, bought })
  @orders.push(Order { id: reply.int_at("id"), line_id, consumed })
}

fn Model.void(edit self, company: Company, at: Size) {
  Order { id, line_id, consumed } = copy @orders[at]
  is_upgraded = @orders.any(order => order.consumed.any(unit => unit.line_id == line_id))
  expect company.void(id).status() == if is_upgraded { 409 } else { 204 }
  if is_upgraded { return }

  _ = @orders.remove(at)
  @units.retain(unit => unit.line_id != line_id)
  @units.append(consumed)
}

fn Model.take_step(edit self, company: Company, edit rng: random.Rng, name: Str) {
  owners = [company.mobile_owner, company.cloud_owner]
  match rng.below(9) {
    0..=2 => @buy(company, edit rng, name)
    3 if not @running.is_empty() => {
      gone = @running.remove(rng.below(@running.size))
      expect owners[gone.subsidiary_id - 1].delete("/installations/{gone.id}").status() == 204
    }
    4 if not @orders.is_empty() => @void(company, rng.below(@orders.size))
    else => {
      (edition_id, subsidiary_id) = (1 + rng.below(3 * @product_count), 1 + rng.below(2))
      cores: Int? = if @is_per_core { 1 + rng.below(12) } else { none }
      id = install(owners[subsidiary_id - 1], name, edition_id, cores)
      @running.push(Running { id, edition_id, subsidiary_id, needs: cores.map(needs_of) else 1 })
    }
  }
}

fn needs_of(cores: Int) -> Int {
  var units = 0
  while 2 * units < cores or 2 * units < 4 { units += 1 }

  units
}

test "after every change, each license is a real unit, and the shortfall is the model's" {
  set_time_limit(3m)
  seed = each(0..9)
  var rng = random.new(seed), model = Model { product_count: if seed < 6 { 1 } else { 2 } }
  with_server(() => {
    company = new_company()
    _ = scene.new_product("Editor", ["1", "2", "3"])
    for step in 0..45 * model.product_count {
      model.take_step(company, edit rng, "step {step}")
      expect live_shortfall(company) == model.shortfall()

      var unused = copy model.units
      in_use = lines_in_use(company.auditor)
      expect in_use.count(line_id => line_id is none) == model.shortfall()
      for at, line_id in in_use {
        if line_id is none { continue }
        found = unused.find_where(unit => unit.line_id == line_id and unit.fits(model.running[at]))
        _ = unused.remove(found else panic("line {line_id else 0} has no such unit"))
      }

      // The database's own check has to accept what's right.
      if step % 5 == 4 { _ = company.signed_audit() }
    }
  })
}

// ## The same model, with cores

fn evidence_of(company: Company, path: Str) -> List<PerCoreEvidence> {
  read_per_core_evidence(company.auditor, "{path}?limit=200")
}

fn Model.resize(edit self, company: Company, edit rng: random.Rng) {
  edit running = @running[rng.below(@running.size)]
  owner = [company.mobile_owner, company.cloud_owner][running.subsidiary_id - 1]
  cores = 1 + rng.below(16)
  expect scene.resize(owner, running.id, cores).status() == 204
  running.needs = needs_of(cores)
}

// What's spare and what's missing, if each installation keeps what `shown` gives it. That's none if
// some of those units are gone, or no longer needed.
fn Model.without(take self, shown: [PerCoreEvidence]) -> Model? {
  for edit running in @running {
    item = shown.first_where(it => it.id == running.id) else continue
    for grant in item.licenses {
      for _ in 0..grant.units {
        at = try @units.find_where(it => it.line_id == grant.license.line_id and it.fits(running))
        _ = @units.remove(at)
        running.needs -= 1
      }
    }

    if running.needs < 0 { return none }
  }

  self
}

fn Model.check_units(self, shown: [PerCoreEvidence]) {
  expect @without(shown) is not none
  expect shown.sum(item => item.missing) == @shortfall()
  for at, item in shown {
    running = @running[at]
    expect item.units == running.needs and item.held() + item.missing == running.needs

    line_ids = item.licenses.map(grant => grant.license.line_id)
    expect line_ids.is_sorted() and Set.of(line_ids).size == line_ids.size
    is_downgraded =
      @units.any(it => line_ids.has(it.line_id) and it.bought.edition_id != running.edition_id)
    expect item.basis == match (item.held(), item.missing, is_downgraded) {
      (0, _, _) => "uncovered"
      (_, 0, true) => "downgrade"
      (_, 0, false) => "same_edition"
      else => "partial"
    }
  }
}

// `has_lost_units` is true if the change consumed or voided any.
fn Model.check_moves(
  self,
  before: [PerCoreEvidence],
  after: [PerCoreEvidence],
  has_lost_units: Bool,
) {
  unmoved_shortfall = @without(before).map(rest => rest.shortfall())
  for at, item in after {
    earlier = before.first_where(it => it.id == item.id)
    had = earlier.map(it => it.held()) else 0
    if not has_lost_units { expect item.held() >= min(had, item.units) }

    if unmoved_shortfall == @shortfall() and earlier is some(was) {
      expect was.licenses.all(grant => item.held_of(grant.license.line_id) >= grant.units)
    }

    for first, running in @running[..at] {
      is_alike = running.edition_id == @running[at].edition_id
        and running.subsidiary_id == @running[at].subsidiary_id
      if is_alike and item.held() > had { expect after[first].missing == 0 }
    }
  }
}

test "per core, each unit is real, the fewest are missing, and none moves without need" {
  set_time_limit(3m)
  var rng = random.new(each(0..8)), model = Model { product_count: 1, is_per_core: true }
  with_server(() => {
    company = new_company(scene.two_to_a_unit)
    var before = List<PerCoreEvidence>(), signed = List<(Int, List<PerCoreEvidence>)>()
    for step in 0..60 {
      units = copy model.units
      if rng.below(3) == 0 and not model.running.is_empty() {
        model.resize(company, edit rng)
      } else {
        model.take_step(company, edit rng, "step {step}")
      }

      after = evidence_of(company, "/installations")
      model.check_units(after)
      model.check_moves(before, after, model.units.first_items(units.size) != units)

      totals = company.auditor.get("/shortfall")
      expect totals.int_at("shortfall") == model.shortfall()
      expect totals.int_at("installed") == after.size
      expect totals.int_at("covered") == after.count(item => item.missing == 0)
      if step % 10 == 9 { signed.push((company.signed_audit(), copy after)) }
      before = after
    }

    for (id, shown) in signed {
      expect evidence_of(company, "/audits/{id}/evidence") == shown
    }
  })
}

// ## The same model, with moves between subsidiaries

// Moves one of the installations that were `shown`. It may only lose the units that it couldn't
// have even if nobody were waiting, and nobody else loses any.
fn Model.move(edit self, company: Company, edit rng: random.Rng, shown: [PerCoreEvidence]) {
  at = rng.below(@running.size)
  @running[at].subsidiary_id = 1 + rng.below(2)
  expect scene.move(@running[at].id, @running[at].subsidiary_id).status() == 204

  var nobody_waiting = copy self
  for n, item in shown { nobody_waiting.running[n].needs = item.held() }
  for n, item in evidence_of(company, "/installations") {
    lost = if n == at { nobody_waiting.shortfall() } else { 0 }
    expect item.held() >= shown[n].held() - lost
  }
}

test "after a move, each unit is real, the fewest are missing, and none is lost to one that waited" {
  set_time_limit(3m)
  var rng = random.new(each(0..8)), model = Model { product_count: 1, is_per_core: true }
  with_server(() => {
    company = new_company(scene.two_to_a_unit)
    var before = List<PerCoreEvidence>()
    for step in 0..70 {
      is_move = step >= 20 and rng.below(3) > 0 and not model.running.is_empty()
      if is_move {
        model.move(company, edit rng, before)
      } else {
        model.take_step(company, edit rng, "step {step}")
      }

      after = evidence_of(company, "/installations")
      expect after.map(item => item.id) == model.running.map(running => running.id)
      model.check_units(after)
      if is_move { model.check_moves(before, after, has_lost_units: true) }
      if step % 10 == 9 { _ = company.signed_audit() }
      before = after
    }
  })
}

// ## The same model, with many upgrades and voids

// The installations only lose the units that they couldn't have even if nobody were waiting.
fn Model.check_losses(self, before: [PerCoreEvidence], after: [PerCoreEvidence]) {
  var nobody_waiting = copy self, lost = 0
  for at, item in before {
    nobody_waiting.running[at].needs = item.held()
    lost += max(item.held() - after[at].held(), 0)
  }

  expect lost == nobody_waiting.shortfall()
}

test "an order or a void takes as few units from installations as the lines in force allow" {
  set_time_limit(3m)
  var rng = random.new(each(0..8)), model = Model { product_count: 1, is_per_core: true }
  with_server(() => {
    company = new_company(scene.two_to_a_unit)
    for step in 0..24 { model.take_step(company, edit rng, "step {step}") }

    // After a move, an installation may have units that an earlier one of its kind lacks.
    for step in 0..40 {
      if step % 4 == 0 {
        model.move(company, edit rng, evidence_of(company, "/installations"))
      }

      before = evidence_of(company, "/installations")
      if rng.below(12) < model.orders.size {
        model.void(company, rng.below(model.orders.size))
      } else {
        model.buy(company, edit rng, "order {step}")
      }

      after = evidence_of(company, "/installations")
      model.check_units(after)
      model.check_losses(before, after)
    }
  })
}
