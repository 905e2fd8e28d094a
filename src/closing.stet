// Works out which lines of a true-up an order closes. It follows an audit's installations of one
// product through the orders since, apart from the live assignments, and as if none were retired.
part holdings, upgrades, repeat_upgrades, closing_terms, closing_lemmas

import json { Json }
import ./coverage { Count, Demand, Rights, Share, Supply }
import ./licenses { Line }
import ./matching

// The lines of one order that upgrade the same older line.
data Upgrade { order_id: Int, base_id: Int }

data Loss { installed: Demand, upgrade: Upgrade }

// Where the installations are that were covered in the audit, or by an order since.
pub type Standing {
  held: List<Holding>,
  waiting: List<Demand> = [],   // A void uncovered these, so they come before the true-up's lines.
  lost: List<Loss> = [],        // An upgrade uncovered these, so purchases pass them by.
  standing_in: List<Int> = [],  // The lines whose spare units made up for a void.
}

pub Standing is Json {
  is_saved = true
  removed = ["shown_in_use"]
}

// `lines` are those from before the audit that are still in force.
pub fn Standing.at_audit(evidence: [Holding], lines: [Line]) -> Standing {
  claim every audited: List<Demand> {
    if hold_among(evidence, audited) { result.is_of(audited) }
  }

  claim if every it in evidence { has_line(lines, it.line_id) } { result.is_unvoided() }

  in_force = Set.of(lines.map(line => line.id))
  shown = evidence.filter(it => in_force.has(it.line_id))
  voided = evidence.filter(it => not in_force.has(it.line_id)).map(it => it.installed)

  var held = copy shown
  waiting = assign(edit held, voided, licenses.supplies(lines))
  (before, after) = (units_by_line(shown), units_by_line(held))
  standing_in = after.keys().filter(id => after.get(id) != before.get(id))
  Standing { held, waiting, standing_in }
}

// An order, as it's being followed.
data Order {
  bought: List<Line>,
  lineages: List<Lineage>,  // One for each line that it upgrades.
  supplies: List<Supply>,   // All that are in force, including its own.
}

fn Order.of(order_id: Int, lines: [Line]) -> Order {
  claim result.is_from(order_id, lines)
  claim if every line in lines { line.order_id != order_id or line.upgrades_line_id is none } {
    result.lineages.is_empty()
  }

  bought = lines.filter(line => line.order_id == order_id)
  lineages = upgrades_in(bought).map(upgrade => Lineage.of(upgrade, lines))
  Order { bought, lineages, supplies: licenses.supplies(lines) }
}

// Whether it has yet to follow the order. Following one twice would count its units twice.
fn Standing.is_before(self, order_id: Int, lines: [Line]) -> Bool {
  @lost.all(it => it.upgrade.order_id != order_id)
    and lines.all(line => line.order_id != order_id or @held.all(it => it.line_id != line.id))
}

// Moves on by one order, and returns how many of each `open` line it closes. `lines` are all those
// in force, up to and including that order's.
//
// It matches in rounds, and a later round never uncovers what an earlier one covered. So a line
// isn't closed with a unit that a covered installation needs, and what was bought for a line goes
// to that line before any other.
// allow(slow-guard): it goes through all of the lines anyway.
pub fn Standing.follow(edit self, order_id: Int, lines: [Line], open: [Demand]) -> List<Int> {
  require every at in 1..lines.size { lines[at - 1].id < lines[at].id }
  require @is_before(order_id, lines)
  claim result.size == open.size
  claim every at, line in open { 0 <= result[at] <= line.count }

  // Buying outright what's outstanding closes it, unless an order that the audit rested on is void.
  claim if (old self).is_unvoided() { @is_unvoided() }
  claim every plan: List<Holding> {
    if (old self).is_unvoided() and buys_outright(lines, order_id, open, plan) {
      every at, line in open {
        result[at] == line.count or not is_ordered(lines, order_id, line)
      }
    }
  }

  // An order closes no more than it bought, and its units count only if they fit an installation.
  claim every audited: List<Demand> {
    if (old self).is_of(audited) and are_among(open, audited) {
      @is_of(audited) and result.sum() <= units_bought(lines, order_id, audited)
    }
  }

  order = Order.of(order_id, lines)

  // First come the installations whose units its upgrades consume.
  @carry_over(order)
  @use_older_spares(order)
  @trade_repeat_upgrades(order)
  @replace_stand_ins(order)

  // Next are those that a void uncovered, and then the true-up's lines.
  offered = @offered(order.supplies, order.bought)
  @waiting = assign(edit @held, @waiting, offered)
  closed = close(edit @held, open, order.bought, offered)

  // Last are those that its upgrades have still left without a unit.
  @use_leftover_upgrades(order)

  proof own_units_are_bought(order, order_id, lines)
  proof purchase_has_room(old self, order, order_id, lines, open, offered)
  closed
}

// Returns how many of each `open` line the `offered` units cover. The lines for the editions that
// were bought come before the others.
fn close(edit held: List<Holding>, open: [Demand], bought: [Line], offered: [Supply]) -> List<Int> {
  claim result.size == open.size
  claim every at, line in open { 0 <= result[at] <= line.count }
  claim total_held(held) == total_held(old held) + result.sum()
  claim every plan: List<Holding> {
    if has_room(old held, named_part(open, bought), offered, plan) {
      every at, line in open { result[at] == line.count or not is_named(line, bought) }
    }
  }

  claim every audited: List<Demand> {
    if hold_among(old held, audited) and are_among(open, audited) {
      hold_among(held, audited)
        and total_held(held) <= max(total_held(old held), units_fitting(offered, audited))
    }
  }

  named = named_part(open, bought)
  named_left = assign(edit held, named, offered)
  rest = List.filled_by(
    open.size,
    at => open[at].with_count(open[at].count - named[at].count + named_left[at].count),
  )
  left = assign(edit held, rest, offered)
  List.filled_by(open.size, at => open[at].count - left[at].count)
}

// An order's units, and as many older ones as the covered installations could use without them. So
// whatever these newly cover takes one of the order's units, or one that they free.
fn Standing.offered(self, supplies: [Supply], bought: [Line]) -> List<Supply> {
  claim has_same_from(result, supplies, bought)
  claim every audited: List<Demand> {
    units_fitting(result, audited) <= total_held(@held) + units_from(supplies, bought, audited)
  }

  (own, older) = split(supplies, bought)
  own_ids = Set.of(own.map(supply => supply.line_id))
  var without_order = @held.filter(it => not own_ids.has(it.line_id))
  on_own = @held.filter(it => own_ids.has(it.line_id)).map(it => it.installed)
  prove total_held(without_order) + total(on_own) == total_held(@held)
  _ = assign(edit without_order, on_own, older)
  capped = in_use(older, without_order)
  prove every audited: List<Demand> {
    units_fitting(capped, audited) <= capped.sum(it => it.quantity)
  }

  prove every audited: List<Demand> {
    units_fitting(own, audited) == units_from(supplies, bought, audited)
  }

  capped + own
}

// The supplies that are from `lines`, and the others.
fn split(supplies: [Supply], lines: [Line]) -> (List<Supply>, List<Supply>) {
  claim result.0 == supplies.filter(it => has_line(lines, it.line_id))
  claim result.1 == supplies.filter(it => not has_line(lines, it.line_id))

  ids = Set.of(lines.map(line => line.id))
  (supplies.filter(it => ids.has(it.line_id)), supplies.filter(it => not ids.has(it.line_id)))
}

fn is_named(line: Demand, bought: [Line]) -> Bool {
  bought.any(it => it.rights.edition_id == line.edition_id and it.rights.allow(line))
}

// The lines whose own edition was bought for them. The others have a count of 0.
fn named_part(open: [Demand], bought: [Line]) -> List<Demand> {
  open.map(line => if is_named(line, bought) { line } else { line.with_count(0) })
}
