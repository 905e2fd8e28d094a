// Checks true-ups on drawn histories of orders, upgrades and voids.
import keys
import random
import server/scenarios
import ./reports { Evidence, TrueUpLine, listed, live_shortfall, read_evidence, status, true_up }
import ./scene { Company, Wanted, install, install_many, new_company, test_keys, with_server }

with scenarios, Keys, keys.KeyChecks = test_keys()

// ## Drawn histories

data Entered { id: Int, lines: List<(Int, Wanted)> }

// The orders that are in force, with each line's id.
data History { company: Company, rng: random.Rng, orders: List<Entered> = [], references: Int = 0 }

fn History.enter(edit self, lines: [Wanted]) -> Int {
  @references += 1
  reply = @company.order("PO-{@references}", lines)
  id = reply.int_at("id")
  with_ids = List.filled_by(lines.size, at => (reply.int_at("line_ids.{at}"), copy lines[at]))
  @orders.push(Entered { id, lines: with_ids })
  id
}

fn History.void(edit self, order_id: Int) {
  expect @company.void(order_id).status() == 204
  @orders.retain(order => order.id != order_id)
}

fn History.lines(self) -> List<(Int, Wanted)> { @orders.flat_map(order => copy order.lines) }

fn consumed(lines: [Wanted], line_id: Int) -> Int {
  lines.filter(line => line.upgrades_line_id == line_id).sum(line => line.quantity)
}

// One or two lines with any rights. Each is likely to be an upgrade, if there's a line to upgrade.
fn History.draw_order(edit self) -> List<Wanted> {
  var drawn = List<Wanted>()
  for _ in 0..=@rng.below(2) {
    var line = Wanted { edition_id: 1 + @rng.below(3), quantity: 1 + @rng.below(3) }
    for lower in 1..line.edition_id {
      if @rng.below(2) == 0 { line.downgrade_ids.push(lower) }
    }

    if @rng.below(2) == 0 { line.subsidiaries = :only([1 + @rng.below(2)]) }

    all_lines = @lines().map(((_, wanted)) => copy wanted) + drawn
    bases = @lines().filter(((id, base)) => {
      base.edition_id < line.edition_id and consumed(all_lines, id) < base.quantity
    })

    if not bases.is_empty() and @rng.below(4) > 0 {
      (id, base) = bases[@rng.below(bases.size)]
      line.upgrades_line_id = id
      line.quantity = min(line.quantity, base.quantity - consumed(all_lines, id))
    }

    drawn.push(line)
  }

  drawn
}

// Voids one of the orders after `order_id` that no other upgrades, if there is one.
fn History.void_one_after(edit self, order_id: Int) {
  all_lines = @lines().map(((_, wanted)) => copy wanted)
  voidable = @orders.filter(order => {
    order.id > order_id and order.lines.all(((id, _)) => consumed(all_lines, id) == 0)
  })

  if not voidable.is_empty() { @void(voidable[@rng.below(voidable.size)].id) }
}

// Enters a few orders, declares installations and signs audit 1.
fn audited_history(seed: Int) -> History {
  company = new_company()
  var history = History { company, rng: random.new(seed) }
  _ = history.enter([Wanted { edition_id: company.v1, quantity: 4 }])
  for _ in 0..2 { _ = history.enter(history.draw_order()) }
  for owner in [company.mobile_owner, company.cloud_owner] {
    for edition_id in 1..=3 { install_many(owner, edition_id, history.rng.below(5)) }
  }

  expect company.signed_audit() == 1
  history
}

test "whatever is entered or voided after an audit, buying what's outstanding closes its true-up" {
  set_time_limit(3m)
  seed = each(0..8)
  with_server(() => {
    var history = audited_history(seed)
    company = copy history.company
    last_audited = history.references
    for _ in 0..8 {
      if history.rng.below(4) == 0 {
        history.void_one_after(last_audited)
      } else {
        _ = history.enter(history.draw_order())
      }

      // It's bought in orders of any size, which are then taken back so that the history can go on.
      wanted = listed(company)
      order_ids = wanted.chunks(1 + history.rng.below(6)).map(lines => history.enter(lines))
      expect status(company, 1) == "closed"
      for id in order_ids { history.void(id) }
      expect listed(company) == wanted
    }
  })
}

test "a true-up is the same whether it's worked out from checkpoints or from the audit" {
  set_time_limit(3m)
  seed = each(0..6)
  with_server(() => {
    var history = audited_history(seed)
    company = copy history.company

    // This fits no installation, so its void only has the later orders worked out again.
    nowhere = scene.new_subsidiary("Nowhere")
    idle = history.enter([Wanted { edition_id: company.v1, subsidiaries: :only([nowhere]) }])
    history.orders.retain(order => order.id != idle)
    for step in 0..12 {
      if step < 6 or step % 3 == 0 {
        _ = history.enter(history.draw_order())
      } else {
        history.void_one_after(idle)
      }
    }

    shown = company.purchaser.get("/audits/1/true-up").body
    history.void(idle)
    expect company.purchaser.get("/audits/1/true-up").body == shown
  })
}

test "a true-up is the same wherever its installations have moved since the audit" {
  set_time_limit(3m)
  seed = each(0..6)
  with_server(() => {
    var history = audited_history(seed)
    company = copy history.company
    nowhere = scene.new_subsidiary("Nowhere")
    idle = history.enter([Wanted { edition_id: company.v1, subsidiaries: :only([nowhere]) }])
    history.orders.retain(order => order.id != idle)
    for _ in 0..4 { _ = history.enter(history.draw_order()) }

    // The void has the later orders worked out again, from the audit's evidence.
    shown = company.purchaser.get("/audits/1/true-up").body
    for id in 1..=company.auditor.get("/shortfall").int_at("installed") {
      expect scene.move(id, scene.new_subsidiary("New {id}")).status() == 204
    }

    history.void(idle)
    expect company.purchaser.get("/audits/1/true-up").body == shown
  })
}

fn Wanted.fits(self, audited: Evidence) -> Bool {
  (@edition_id == audited.edition_id or @downgrade_ids.has(audited.edition_id))
    and (@subsidiaries is :all or @subsidiaries == :only([audited.subsidiary_id]))
}

test "whatever is voided, an order closes no more than its units that fit an audited installation" {
  set_time_limit(3m)
  seed = each(0..8)
  with_server(() => {
    var history = audited_history(seed)
    audited = read_evidence(history.company.auditor, "/audits/1/evidence")
    for step in 0..12 {
      if step % 3 == 0 {
        history.void_one_after(0)
      } else {
        _ = history.enter(history.draw_order())
      }

      lines = true_up(history.company, 1).lines
      for order_id, given in lines.flat_map(it => copy it.closed_by).group_by(it => it.order_id) {
        order = history.orders.first_where(it => it.id == order_id) else panic("it's void")
        useful = order.lines.filter(((_, line)) => audited.any(it => line.fits(it)))
        expect given.sum(it => it.quantity) <= useful.sum(((_, line)) => line.quantity)
      }
    }
  })
}

// ## Drawn corrections

// Enters a void order's lines again, if the lines that it upgrades are in force. The other `voided`
// orders then upgrade its new lines.
fn History.enter_again(edit self, edit voided: List<Entered>, at: Size) {
  in_force = @lines().map(((id, _)) => id)
  lines = voided[at].lines.map(((_, line)) => copy line)
  if lines.any(line => line.upgrades_line_id is some(id) and not in_force.has(id)) { return }

  old_ids = voided.remove(at).lines.map(((id, _)) => id)
  _ = @enter(lines)
  new_ids = @lines().last_items(lines.size).map(((id, _)) => id)
  for edit order in voided {
    for edit entry in order.lines {
      base_id = entry.1.upgrades_line_id else continue
      entry.1.upgrades_line_id = new_ids[old_ids.find(base_id) else continue]
    }
  }
}

test "voiding an audit's orders and entering them again, in any sequence, closes nothing" {
  set_time_limit(3m)
  seed = each(0..12)
  with_server(() => {
    var history = audited_history(seed), voided = List<Entered>()
    asked = listed(history.company)
    for _ in 0..16 {
      if history.rng.below(3) < voided.size {
        history.enter_again(edit voided, history.rng.below(voided.size))
      } else {
        before = copy history.orders
        history.void_one_after(0)
        voided.append(before.filter(order => not history.orders.has(order)))
      }

      expect listed(history.company) == asked
    }
  })
}

test "voiding an order and entering its copy, in either sequence, never leaves a true-up closed" {
  set_time_limit(3m)
  (seed, is_copy_first) = (each(0..10), each(true, false))
  with_server(() => {
    company = new_company()
    var history = History { company, rng: random.new(seed) }
    _ = history.enter([Wanted { edition_id: company.v1, quantity: 18 }])
    for _ in 0..history.rng.below(2) { _ = history.enter(history.draw_order()) }

    // Line 1 has enough units for the copy's upgrades too.
    lines = history.draw_order()
      .map(it => Wanted { ..it, upgrades_line_id: it.upgrades_line_id.map(_ => 1) })
    original = history.enter(lines)

    // The audit is one unit short, which the copy could supply.
    is_for_cloud = lines[0].subsidiaries == :only([company.cloud])
    owner = if is_for_cloud { company.cloud_owner } else { company.mobile_owner }
    var last_id = 0
    while live_shortfall(company) == 0 {
      last_id = install(owner, "after {last_id}", lines[0].edition_id)
    }

    expect status(company, company.signed_audit()) == "open"

    if is_copy_first { _ = history.enter(lines) }
    history.void(original)
    if not is_copy_first { _ = history.enter(lines) }

    is_upgrade = lines.any(line => line.upgrades_line_id is not none)
    expect status(company, 1) == if is_upgrade { "outdated" } else { "open" }
  })
}

// What the test knows of a signed audit, and the lines that its true-up last showed.
data Watched { id: Int, upgrade_ids: List<Int>, lines: List<TrueUpLine> }

fn History.watch(self, audit_id: Int) -> Watched {
  upgrades = @orders.filter(it => it.lines.any(((_, line)) => line.upgrades_line_id is not none))
  lines = true_up(@company, audit_id).lines
  Watched { id: audit_id, upgrade_ids: upgrades.map(it => it.id), lines }
}

// Compares the true-up with what it showed before the latest change.
fn Watched.check(edit self, history: History) {
  in_force = history.orders.map(order => order.id)
  is_outdated = @upgrade_ids.any(id => not in_force.has(id))
  lines = true_up(history.company, @id).lines
  for at, line in lines {
    if is_outdated {
      expect line.outstanding >= @lines[at].outstanding
      expect line.closed_by == @lines[at].closed_by.filter(it => in_force.has(it.order_id))
    }

    expect line.outdated == is_outdated
  }

  unless_outdated = if lines.all(line => line.outstanding == 0) { "closed" } else { "open" }
  expect status(history.company, @id)
    == if is_outdated and not lines.is_empty() { "outdated" } else { unless_outdated }
  @lines = lines
}

test "once an audit's upgrade is void, its lines only change by losing a void order's closings" {
  set_time_limit(3m)
  seed = each(0..8)
  with_server(() => {
    var history = audited_history(seed)
    var watched: List<Watched> = [history.watch(1)]
    for step in 0..16 {
      if step == 4 {
        watched.push(history.watch(history.company.signed_audit()))
      } else if step > 1 and history.rng.below(2) == 0 {
        history.void_one_after(0)
      } else {
        _ = history.enter(history.draw_order())
      }

      for edit audit in watched { audit.check(history) }
    }
  })
}
