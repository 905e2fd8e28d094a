// Works out which lines of a true-up an order closes. It follows an audit's installations of one
// product through the orders since, apart from the live assignments, and as if none were retired.
part holdings

import json { Json }
import sql { Row }
import ./coverage { Demand, Share, Supply }
import ./licenses { Line }
import ./matching

// The lines of one order that upgrade the same older line.
data Upgrade { order_id: Int, base_id: Int }

data Loss { installed: Demand, upgrade: Upgrade }

// Where the installations are that were covered in the audit, or by an order since.
pub type Standing {
  shown_in_use: Map<Int, Int>,  // For each line from before the audit, the units in its evidence.
  held: List<Holding>,
  waiting: List<Demand> = [],  // A void uncovered these, so they come before the true-up's lines.
  lost: List<Loss> = [],       // An upgrade uncovered these, so purchases pass them by.
}

pub Standing is Json { is_saved = true }

// `lines` are those from before the audit that are still in force.
pub fn Standing.at_audit(evidence: [Holding], lines: [Line]) -> Standing {
  var standing = Standing { shown_in_use: Map.of(lines, line => (line.id, 0)), held: [] }
  var voided = List<Demand>()
  for holding in evidence {
    if edit standing.shown_in_use.get(holding.source.line_id) is some(units) {
      units += holding.installed.count
      standing.held.push(holding)
    } else {
      voided.push(holding.installed)
    }
  }

  supplies = standing.supplies(lines)
  standing.waiting = assign(edit standing.held, voided, supplies)
  standing
}

// Units from before the audit that it didn't show in use are stand-ins, and upgrades take those
// first. Either a void has given them back, or they were spare because they fit nothing it lists.
fn Standing.supplies(self, lines: [Line]) -> List<Supply> {
  var supplies = List<Supply>()
  for whole in licenses.supplies(lines) {
    ordinary = min(whole.usable(), @shown_in_use.get(whole.line_id) else whole.usable())
    supplies.push(whole.with_units(ordinary))
    supplies.push(Supply { ..whole.with_units(whole.usable() - ordinary), is_stand_in: true })
  }

  supplies.filter(supply => supply.quantity > 0)
}

// Moves on by one order, and returns how many of each `open` line it closes. `lines` are all those
// in force, up to and including that order's.
//
// It matches in rounds, and a later round never uncovers what an earlier one covered. So a line
// isn't closed with a unit that a covered installation needs, and what was bought for a line goes
// to that line before any other.
pub fn Standing.follow(edit self, order_id: Int, lines: [Line], open: [Demand]) -> List<Int> {
  claim result.size == open.size
  claim every at, line in open { 0 <= result[at] <= line.count }

  bought = lines.filter(line => line.order_id == order_id)
  supplies = @supplies(lines)
  for base_id in Set.of(bought.filter_map(line => line.upgrades_line_id)) {
    @follow_upgrade(Upgrade { order_id, base_id }, lines, supplies)
  }

  @recover_with_spare(order_id, supplies, bought)
  offered = @offered(supplies, bought)
  @waiting = assign(edit @held, @waiting, offered)
  is_named = open.map(line => bought.any(it => names(it, line)))
  named =
    List.filled_by(open.size, at => if is_named[at] { open[at] } else { open[at].with_count(0) })
  named_left = assign(edit @held, named, offered)
  rest = List.filled_by(open.size, at => if is_named[at] { named_left[at] } else { open[at] })
  left = assign(edit @held, rest, offered)

  // The upgrades' units that closed nothing may yet keep an installation covered, as they do live.
  @recover_with_spare(order_id, supplies, bought.filter(line => line.upgrades_line_id is none))
  List.filled_by(open.size, at => open[at].count - left[at].count)
}

// Finds units for what an order has uncovered. It may use any that are spare, except the `barred`.
fn Standing.recover_with_spare(edit self, order_id: Int, supplies: [Supply], barred: [Line]) {
  (capped, others) = split(supplies, barred)
  recover(edit @held, edit @lost, it => it.order_id == order_id, others + in_use(capped, @held))
}

// An order's units, and as many older ones as the covered installations could use without them. So
// whatever these newly cover takes one of the order's units, or one that they free.
fn Standing.offered(self, supplies: [Supply], bought: [Line]) -> List<Supply> {
  (own, older) = split(supplies, bought)
  own_sources = Set.of(own.map(supply => Source.of(supply)))
  var without_order = @held.filter(it => not own_sources.has(it.source))
  on_own = @held.filter(it => own_sources.has(it.source)).map(it => it.installed)
  _ = assign(edit without_order, on_own, older)
  in_use(older, without_order) + own
}

// The supplies that are from `lines`, and the others.
fn split(supplies: [Supply], lines: [Line]) -> (List<Supply>, List<Supply>) {
  ids = Set.of(lines.map(line => line.id))
  (supplies.filter(it => ids.has(it.line_id)), supplies.filter(it => not ids.has(it.line_id)))
}

fn names(bought: Line, line: Demand) -> Bool {
  bought.rights.edition_id == line.edition_id and bought.rights.allow(line)
}

// Gives an upgrade's units to what their old units covered, and then to what those had covered
// before an earlier upgrade. Any that the old line no longer has room for are lost.
fn Standing.follow_upgrade(edit self, upgrade: Upgrade, lines: [Line], supplies: [Supply]) {
  line_ids = lines.filter(line => Upgrade.of(line) == upgrade).map(line => line.id)
  family = supplies.filter(it => it.line_id == upgrade.base_id or line_ids.has(it.line_id))
  var holders = @held.filter(it => it.source.line_id == upgrade.base_id)
  @held.retain(it => it.source.line_id != upgrade.base_id)

  displaced = evict(edit holders, family)
  for installed in assign(edit holders, displaced, family) {
    @lost.push(Loss { installed, upgrade })
  }

  earlier = upgrades_behind(upgrade.base_id, lines)
  recover(edit holders, edit @lost, it => earlier.has(it), family)
  @held.append(holders)
}

fn Upgrade.of(line: Line) -> Upgrade? {
  Upgrade { order_id: line.order_id, base_id: try line.upgrades_line_id }
}

// The upgrades that a line's units have come through.
fn upgrades_behind(line_id: Int, lines: [Line]) -> List<Upgrade> {
  var found = List<Upgrade>(), id = line_id
  for line in reverse lines {
    if line.id != id { continue }
    upgrade = Upgrade.of(line) else break
    found.push(upgrade)
    id = upgrade.base_id
  }

  found
}

// Finds units for what the chosen upgrades uncovered.
fn recover(
  edit held: List<Holding>,
  edit lost: List<Loss>,
  is_chosen: fn(Upgrade) -> Bool,
  supplies: [Supply],
) {
  wanted =
    lost.map(it => if is_chosen(it.upgrade) { it.installed } else { it.installed.with_count(0) })
  for at, left in assign(edit held, wanted, supplies) {
    lost[at].installed.count -= wanted[at].count - left.count
  }

  lost.retain(it => it.installed.count > 0)
}
