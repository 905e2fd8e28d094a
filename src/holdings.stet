// Keeps track of which units an audit's installations have, and finds units for more of them.
part of closing

// Installations that each have a unit of one line.
pub data Holding { installed: Demand, line_id: Int }

pub Holding is Json {
  version = 2
  fn upgrade(take old: HoldingV1) -> Holding {
    Holding { installed: old.installed, line_id: old.source.line_id }
  }
}

// As the checkpoints of earlier releases have it.
data HoldingV1 { installed: Demand, source: SourceV1 }
data SourceV1 { line_id: Int, is_stand_in: Bool = false }
pub HoldingV1 is Json

// Has `rematch` work on just the holdings of the chosen lines, so that no others can move.
fn with_holders(
  edit held: List<Holding>,
  is_chosen: pure fn(Int) -> Bool,
  rematch: fn(edit List<Holding>),
) {
  var holders = held.filter(it => is_chosen(it.line_id))
  held.retain(it => not is_chosen(it.line_id))
  rematch(edit holders)
  held.append(holders)
}

// Takes out the installations that their lines no longer have units for.
fn evict(edit held: List<Holding>, supplies: [Supply]) -> List<Demand> {
  claim every audited: List<Demand> {
    if hold_among(old held, audited) { hold_among(held, audited) and are_among(result, audited) }
  }

  var room = Map.of(supplies, it => (it.line_id, it.usable())), evicted = List<Demand>()
  for edit holding in held {
    edit units = room.get_or_insert(holding.line_id, 0)
    kept = min(holding.installed.count, units)
    evicted.push(holding.installed.with_count(holding.installed.count - kept))
    holding.installed.count = kept
    units -= kept
  }

  held.retain(it => it.installed.count > 0)
  evicted
}

fn units_by_line(held: [Holding]) -> Map<Int, Count> {
  claim result.values().sum() == total_held(held)

  var units = Map<Int, Count>()
  for holding in held {
    units.get_or_insert(holding.line_id, 0) += holding.installed.count
  }

  units
}

// The supplies, without their spare units.
fn in_use(supplies: [Supply], held: [Holding]) -> List<Supply> {
  claim result.sum(it => it.quantity) <= total_held(held)
  claim every it in result {
    any supply in supplies { supply.line_id == it.line_id }
  }

  var used = units_by_line(held), capped = List<Supply>()
  for supply in supplies {
    invariant capped.sum(it => it.quantity) + used.values().sum() == total_held(held)

    capped.push(supply.with_units(used.swap_remove(supply.line_id) else continue))
  }

  capped
}

// Finds units for as many as it can of `wanted`, and returns what's left of each. The installations
// that are `held` may move, but they all stay covered.
fn assign(edit held: List<Holding>, wanted: [Demand], supplies: [Supply]) -> List<Demand> {
  claim result.size == wanted.size
  claim every at, each in wanted {
    result[at].count <= each.count and result[at].kind() == each.kind()
  }

  // What's no longer wanted is held, and that took units which fit.
  claim total_held(held) + total(result) == total_held(old held) + total(wanted)
  claim every audited: List<Demand> {
    if hold_among(old held, audited) and are_among(wanted, audited) {
      hold_among(held, audited)
        and are_among(result, audited)
        and total_held(held) <= max(total_held(old held), units_fitting(supplies, audited))
    }
  }

  // If there's room for all of them, none is left.
  claim every plan: List<Holding> {
    if has_room(old held, wanted, supplies, plan) {
      every it in result { it.count == 0 }
    }
  }

  claim if total(wanted) == 0 { held == old held }

  if wanted.all(it => it.count == 0) { return copy wanted }

  (demands, demand_at) = merged(held.map(it => it.installed) + wanted)
  supply_at = positions(supplies)
  earlier = as_shares(held, demand_at, supply_at)
  if not coverage.check_lawful(demands, supplies, earlier) { panic("what's held lacks its units") }

  shares = matching.cover(demands, supplies, earlier)
  prove every at, demand in demands {
    coverage.covered_of(earlier, at) == total_like(held.map(it => it.installed), demand)
  } by {
    shares_add_up(held, demands, demand_at, earlier, at)
  }

  prove every audited: List<Demand> {
    if are_among(demands, audited) { coverage.covered(shares) <= units_fitting(supplies, audited) }
  } by {
    if are_among(demands, audited) {
      only_fitting_units_cover(demands, supplies, shares, audited, supplies.size)
    }
  }

  prove coverage.covered(earlier) == total_held(held)
  prove every plan: List<Holding> {
    if has_room(held, wanted, supplies, plan) { coverage.covered(shares) >= total(demands) }
  } by {
    if has_room(held, wanted, supplies, plan) {
      plan_is_lawful(held, wanted, supplies, plan, demands, demand_at, supply_at, earlier)
      prove coverage.covered(earlier + planned_shares(plan, demand_at, supply_at))
        <= coverage.covered(shares)
    }
  }

  held = shares.map(share => Holding {
    installed: demands[share.demand].with_count(share.count),
    line_id: supplies[share.supply].line_id,
  })

  share_out(uncovered(demands, shares), demand_at, wanted)
}

// ## Installations that are alike make one demand

spec fn total_like(demands: [Demand], like: Demand) -> Int {
  demands.sum(it => if it.kind() == like.kind() { Int(it.count) } else { 0 })
}

spec fn is_index(demand_at: Map<Demand, Size>, demands: [Demand]) -> Bool {
  every at, demand in demands { demand_at.get(demand.kind()) == some(at) }
    and every kind, at in demand_at { at < demands.size and demands[at].kind() == kind }
}

// Returns the demands, and the position of each kind among them.
fn merged(installed: [Demand]) -> (List<Demand>, Map<Demand, Size>) {
  claim is_index(result.1, result.0) and total(result.0) == total(installed)
  claim every it in installed { result.1.has(it.kind()) }
  claim every demand in result.0 { demand.count == total_like(installed, demand) }
  claim every demand in result.0 {
    any it in installed { it.kind() == demand.kind() }
  }

  var demands = List<Demand>(), demand_at = Map<Demand, Size>()
  for done, each in installed {
    invariant is_index(demand_at, demands) and total(demands) == total(installed[..done])
    invariant every it in installed[..done] { demand_at.has(it.kind()) }
    invariant every demand in demands { demand.count == total_like(installed[..done], demand) }
    invariant every demand in demands {
      any it in installed { it.kind() == demand.kind() }
    }

    if demand_at.get(each.kind()) is some(at) {
      demands[at].count += each.count
    } else {
      demand_at[each.kind()] = demands.size
      demands.push(each)
    }
  }

  (demands, demand_at)
}

spec fn is_position(supply_at: Map<Int, Size>, supplies: [Supply]) -> Bool {
  every supply in supplies { supply_at.has(supply.line_id) }
    and every line_id, at in supply_at { at < supplies.size and supplies[at].line_id == line_id }
}

fn positions(supplies: [Supply]) -> Map<Int, Size> {
  claim is_position(result, supplies)

  var supply_at = Map<Int, Size>()
  for at, supply in supplies { supply_at[supply.line_id] = at }

  supply_at
}

fn as_shares(
  held: [Holding],
  demand_at: Map<Demand, Size>,
  supply_at: Map<Int, Size>,
) -> List<Share> {
  claim result.size == held.size
  claim every at, it in held {
    result[at].count == it.installed.count
      and demand_at.get(it.installed.kind()) == some(result[at].demand)
      and supply_at.get(it.line_id) == some(result[at].supply)
  }

  held.map(it => Share {
    demand: demand_at.get(it.installed.kind()) else panic("each kind has a demand"),
    supply: supply_at.get(it.line_id) else panic("what's held is among the supplies"),
    count: it.installed.count,
  })
}

fn uncovered(take demands: List<Demand>, shares: [Share]) -> List<Demand> {
  claim result.size == (old demands).size
    and total(result) == total(old demands) - coverage.covered(shares)
  claim every at, demand in old demands {
    result[at].kind() == demand.kind()
      and result[at].count == demand.count - coverage.covered_of(shares, at)
  }

  for share in shares { demands[share.demand].count -= share.count }

  demands
}

// Splits each demand among the `wanted` of its kind, from the first to the last.
fn share_out(
  take demands: List<Demand>,
  demand_at: Map<Demand, Size>,
  wanted: [Demand],
) -> List<Demand> {
  proved require is_index(demand_at, demands)
  proved require every demand in demands { demand.count <= total_like(wanted, demand) }
  claim result.size == wanted.size and total(result) == total(old demands)
  claim every at, each in wanted {
    result[at].count <= each.count and result[at].kind() == each.kind()
  }

  var left = List<Demand>()
  for done, each in wanted {
    invariant is_index(demand_at, demands) and left.size == done
    invariant total(left) + total(demands) == total(old demands)
    invariant every demand in demands { demand.count <= total_like(wanted[done..], demand) }

    at = demand_at.get(each.kind()) else panic("each kind has a demand")
    prove every demand in demands {
      total_like(wanted[done..], demand)
        == total_like(wanted[done + 1..], demand) + total_like([each], demand)
    }

    count = min(each.count, demands[at].count)
    demands[at].count -= count
    left.push(each.with_count(count))
  }

  left
}
