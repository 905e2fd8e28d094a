// The lemmas behind closing's claims.
part of closing

// ## Holdings as shares

proof fn shares_add_up(
  held: [Holding],
  demands: [Demand],
  demand_at: Map<Demand, Size>,
  shares: [Share],
  demand: Int,
) {
  require is_index(demand_at, demands) and 0 <= demand < demands.size and shares.size == held.size
  require every at, it in held {
    shares[at].count == it.installed.count
      and demand_at.get(it.installed.kind()) == some(shares[at].demand)
  }

  claim coverage.covered_of(shares, demand)
    == total_like(held.map(it => it.installed), demands[demand])

  if held.size > 0 {
    shares_add_up(held[..held.size - 1], demands, demand_at, shares[..held.size - 1], demand)
  }
}

proof fn only_fitting_units_cover(
  demands: [Demand],
  supplies: [Supply],
  shares: [Share],
  audited: [Demand],
  end: Int,
) {
  require coverage.is_lawful(demands, supplies, shares) and are_among(demands, audited)
  require 0 <= end <= supplies.size
  claim shares.sum(it => if it.supply < end { Int(it.count) } else { 0 })
    <= units_fitting(supplies[..end], audited)

  if end > 0 {
    only_fitting_units_cover(demands, supplies, shares, audited, end - 1)
  }
}

spec fn planned_shares(
  plan: [Holding],
  demand_at: Map<Demand, Size>,
  supply_at: Map<Int, Size>,
) -> [Share] {
  claim result.size <= plan.size

  last = plan.last() else return []
  before = planned_shares(plan[..plan.size - 1], demand_at, supply_at)
  if last.installed.count == 0 { return before }
  before + [
    Share {
      demand: demand_at.get(last.installed.kind()) else 0,
      supply: supply_at.get(last.line_id) else 0,
      count: last.installed.count,
    },
  ]
}

proof fn planned_shares_add_up(
  plan: [Holding],
  demands: [Demand],
  supplies: [Supply],
  demand_at: Map<Demand, Size>,
  supply_at: Map<Int, Size>,
) {
  require is_index(demand_at, demands) and is_position(supply_at, supplies)
  require every it in plan {
    it.installed.count == 0 or (demand_at.has(it.installed.kind()) and supply_at.has(it.line_id))
  }

  spec shares = planned_shares(plan, demand_at, supply_at)
  claim coverage.covered(shares) == total_held(plan)
  claim every at, demand in demands {
    coverage.covered_of(shares, at) == total_like(plan.map(it => it.installed), demand)
  }

  claim every at, supply in supplies {
    coverage.used_of(shares, at) <= units_held(plan, supply.line_id)
  }

  claim every share in shares {
    any it in plan {
      it.installed.count > 0
        and demand_at.get(it.installed.kind()) == some(share.demand)
        and supply_at.get(it.line_id) == some(share.supply)
    }
  }

  if plan.size > 0 {
    planned_shares_add_up(plan[..plan.size - 1], demands, supplies, demand_at, supply_at)
  }
}

// What's held and what's planned make an assignment that covers everything.
proof fn plan_is_lawful(
  held: [Holding],
  wanted: [Demand],
  supplies: [Supply],
  plan: [Holding],
  demands: [Demand],
  demand_at: Map<Demand, Size>,
  supply_at: Map<Int, Size>,
  earlier: [Share],
) {
  require has_room(held, wanted, supplies, plan)
  require is_index(demand_at, demands) and is_position(supply_at, supplies)
  require every it in wanted { demand_at.has(it.kind()) }
  require coverage.is_lawful(demands, supplies, earlier) and earlier.size == held.size
  require every at, it in held { supply_at.get(it.line_id) == some(earlier[at].supply) }
  require every at, demand in demands {
    coverage.covered_of(earlier, at) + total_like(wanted, demand) == demand.count
  }

  spec added = planned_shares(plan, demand_at, supply_at)
  claim coverage.is_lawful(demands, supplies, earlier + added)
  claim coverage.covered(earlier + added) == coverage.covered(earlier) + total(wanted)

  planned_shares_add_up(plan, demands, supplies, demand_at, supply_at)

  prove every at, supply in supplies {
    coverage.used_of(earlier + added, at) + supply.consumed <= supply.quantity
  }
}

// ## Purchases

proof fn own_units_are_bought(order: Order, order_id: Int, lines: [Line]) {
  require order.is_from(order_id, lines)
  require every at in 1..lines.size { lines[at - 1].id < lines[at].id }
  claim every audited: List<Demand> {
    units_from(order.supplies, order.bought, audited) <= units_bought(lines, order_id, audited)
  }

  prove every line in lines {
    has_line(order.bought, line.id) == (line.order_id == order_id)
  }
}

proof fn purchase_has_room(
  standing: Standing,
  order: Order,
  order_id: Int,
  lines: [Line],
  open: [Demand],
  offered: [Supply],
) {
  require standing.is_before(order_id, lines) and order.is_from(order_id, lines)
  require every at in 1..lines.size { lines[at - 1].id < lines[at].id }
  require has_same_from(offered, order.supplies, order.bought)
  claim every line in open {
    is_ordered(lines, order_id, line) == is_named(line, order.bought)
  }

  claim every plan: List<Holding> {
    if buys_outright(lines, order_id, open, plan) {
      has_room(standing.held, named_part(open, order.bought), offered, plan)
    }
  }

  prove every line in open {
    is_ordered(lines, order_id, line) == is_named(line, order.bought)
  }
}

// Whether a line buys just what's open of `listed`.
pub spec fn is_exactly(line: Line, listed: Demand) -> Bool {
  line.quantity == listed.count
    and line.rights.edition_id == listed.edition_id
    and line.rights.subsidiary_ids is some(ids)
    and ids.size == 1
    and ids[0] == listed.subsidiary_id
}

// The order that a true-up shows meets the condition of `follow`'s claim, so it closes every line.
pub proof fn exact_order_buys_outright(lines: [Line], order_id: Int, open: [Demand]) {
  require every at in 1..lines.size { lines[at - 1].id < lines[at].id }
  require every at, listed in open {
    every other in open[..at] {
      (other.edition_id, other.subsidiary_id) != (listed.edition_id, listed.subsidiary_id)
    }
  }

  require every line in lines {
    line.order_id != order_id
      or (line.upgrades_line_id is none and licenses.consumed_of(lines, line.id) == 0)
  }

  require every listed in open {
    listed.count == 0
      or any line in lines { line.order_id == order_id and is_exactly(line, listed) }
  }

  claim every listed in open { listed.count == 0 or is_ordered(lines, order_id, listed) }
  claim buys_outright(lines, order_id, open, exact_plan(lines, order_id, open))

  spec plan = exact_plan(lines, order_id, open)
  prove every at, it in plan {
    it.installed.count == 0 or is_paid_for(lines, order_id, plan, it)
  } by {
    if it.installed.count > 0 {
      prove every other_at, other in plan {
        other_at == at or other.installed.count == 0 or other.line_id != it.line_id
      }

      prove units_held(plan.without(at), it.line_id) == 0
      prove units_held(plan, it.line_id) == it.installed.count
    }
  }
}

pub spec fn exact_plan(lines: [Line], order_id: Int, open: [Demand]) -> [Holding] {
  open.map(listed => Holding { installed: listed, line_id: exact_line_id(lines, order_id, listed) })
}

spec fn exact_line_id(lines: [Line], order_id: Int, listed: Demand) -> Int {
  if lines.first_where(it => it.order_id == order_id and is_exactly(it, listed)) is some(line) {
    line.id
  } else {
    0
  }
}
