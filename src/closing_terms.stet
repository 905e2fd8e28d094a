// The terms that closing's claims use. None of this is built into the program.
part of closing

spec fn Order.is_from(self, order_id: Int, lines: [Line]) -> Bool {
  @bought == lines.filter(line => line.order_id == order_id)
    and licenses.are_supplies(@supplies, lines)
}

// ## Rule 9: an order closes no more than it bought
// `audited` stands for an audit's installations. Only their editions and subsidiaries matter.

pub spec fn total(demands: [Demand]) -> Int { demands.sum(it => it.count) }

spec fn total_held(held: [Holding]) -> Int { held.sum(it => it.installed.count) }

spec fn is_among(demand: Demand, audited: [Demand]) -> Bool {
  any it in audited {
    it.edition_id == demand.edition_id and it.subsidiary_id == demand.subsidiary_id
  }
}

pub spec fn are_among(demands: [Demand], audited: [Demand]) -> Bool {
  every it in demands { is_among(it, audited) }
}

pub spec fn hold_among(held: [Holding], audited: [Demand]) -> Bool {
  every it in held { is_among(it.installed, audited) }
}

spec fn fits_any(rights: Rights, audited: [Demand]) -> Bool {
  any it in audited { coverage.is_entitled(rights, it) }
}

spec fn units_fitting(supplies: [Supply], audited: [Demand]) -> Int {
  supplies.sum(it => if fits_any(it.rights, audited) { it.quantity - it.consumed } else { 0 })
}

// Whether all the installations that it follows are among the `audited` ones.
pub spec fn Standing.is_of(self, audited: [Demand]) -> Bool {
  hold_among(@held, audited) and are_among(@waiting, audited) and lose_among(@lost, audited)
}

// Since `earlier`, it has taken in no other kind of installation, and the same ones are waiting.
spec fn Standing.keeps_track_of(self, earlier: Standing) -> Bool {
  @waiting == earlier.waiting and every audited: List<Demand> {
    if earlier.is_of(audited) { @is_of(audited) }
  }
}

spec fn lose_among(lost: [Loss], audited: [Demand]) -> Bool {
  every it in lost { is_among(it.installed, audited) }
}

// The units that an order bought, apart from those that fit none of the `audited` installations.
pub spec fn units_bought(lines: [Line], order_id: Int, audited: [Demand]) -> Int {
  lines.sum(it => if it.order_id == order_id and fits_any(it.rights, audited) {
    Int(it.quantity)
  } else {
    0
  })
}

spec fn has_line(lines: [Line], id: Int) -> Bool {
  any line in lines { line.id == id }
}

// Like `units_fitting`, for the supplies that are from `lines`.
spec fn units_from(supplies: [Supply], lines: [Line], audited: [Demand]) -> Int {
  supplies.sum(it => if has_line(lines, it.line_id) and fits_any(it.rights, audited) {
    it.quantity - it.consumed
  } else {
    0
  })
}

// ## Rule 8: buying outright what's outstanding closes it

// Whether no installation is waiting for a unit because of a void.
pub spec fn Standing.is_unvoided(self) -> Bool { total(@waiting) == 0 }

// Whether the order has a line for this edition, which this subsidiary may use.
pub spec fn is_ordered(lines: [Line], order_id: Int, listed: Demand) -> Bool {
  any line in lines {
    line.order_id == order_id
      and line.rights.edition_id == listed.edition_id
      and coverage.is_entitled(line.rights, listed)
  }
}

// The order has no upgrades, and buys all that's open of each line that it buys any of. `plan` says
// which of its lines is for each of those.
pub spec fn buys_outright(lines: [Line], order_id: Int, open: [Demand], plan: [Holding]) -> Bool {
  every line in lines { line.order_id != order_id or line.upgrades_line_id is none }
    and plan.size == open.size
    and every at, listed in open {
      plan[at].installed
        == if is_ordered(lines, order_id, listed) { listed } else { listed.with_count(0) }
    }
    and every it in plan {
      it.installed.count == 0 or is_paid_for(lines, order_id, plan, it)
    }
}

spec fn is_paid_for(lines: [Line], order_id: Int, plan: [Holding], planned: Holding) -> Bool {
  any line in lines {
    line.order_id == order_id
      and planned.line_id == line.id
      and coverage.is_entitled(line.rights, planned.installed)
      and units_held(plan, planned.line_id) + licenses.consumed_of(lines, line.id) <= line.quantity
  }
}

spec fn units_held(held: [Holding], line_id: Int) -> Int {
  held.sum(it => if it.line_id == line_id { Int(it.installed.count) } else { 0 })
}

// `plan` gives each of the `wanted` its units, from supplies that nothing is held on.
spec fn has_room(held: [Holding], wanted: [Demand], supplies: [Supply], plan: [Holding]) -> Bool {
  plan.size == wanted.size
    and every at, it in plan { it.installed == wanted[at] }
    and every it in plan {
      it.installed.count == 0 or is_free_for(held, supplies, plan, it)
    }
}

spec fn is_free_for(
  held: [Holding],
  supplies: [Supply],
  plan: [Holding],
  planned: Holding,
) -> Bool {
  every it in held { it.line_id != planned.line_id }
    and any supply in supplies { supply.line_id == planned.line_id }
    and every supply in supplies {
      if supply.line_id == planned.line_id {
        coverage.is_entitled(supply.rights, planned.installed)
          and units_held(plan, planned.line_id) + supply.consumed <= supply.quantity
      }
    }
}

// Both lists have the same supplies from `lines`.
spec fn has_same_from(some_supplies: [Supply], supplies: [Supply], lines: [Line]) -> Bool {
  every it in some_supplies { supplies.has(it) or not has_line(lines, it.line_id) }
    and every it in supplies { some_supplies.has(it) or not has_line(lines, it.line_id) }
}
