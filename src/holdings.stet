// Keeps track of which units an audit's installations have, and finds units for more of them.
part of closing

// Names a supply, since a line's stand-ins are kept apart from its other units.
pub data Source is Row { line_id: Int, is_stand_in: Bool = false }

fn Source.of(supply: Supply) -> Source {
  Source { line_id: supply.line_id, is_stand_in: supply.is_stand_in }
}

// Installations that each have a unit of one source.
pub data Holding is Row { installed: Demand, source: Source }

// ## Terms for claims
// `audited` stands for an audit's installations. Only their editions and subsidiaries matter.

pub spec fn total(demands: [Demand]) -> Int { demands.sum(it => it.count) }

spec fn total_held(held: [Holding]) -> Int { held.sum(it => it.installed.count) }

spec fn is_among(demand: Demand, audited: [Demand]) -> Bool {
  any it in audited {
    it.edition_id == demand.edition_id and it.subsidiary_id == demand.subsidiary_id
  }
}

pub spec fn are_among(demands: [Demand], audited: [Demand]) -> Bool {
  every it in demands { is_among(it, audited) }
}

pub spec fn hold_among(held: [Holding], audited: [Demand]) -> Bool {
  every it in held { is_among(it.installed, audited) }
}

spec fn fits_any(rights: Rights, audited: [Demand]) -> Bool {
  any it in audited { coverage.is_entitled(rights, it) }
}

spec fn units_fitting(supplies: [Supply], audited: [Demand]) -> Int {
  supplies.sum(it => if fits_any(it.rights, audited) { it.quantity - it.consumed } else { 0 })
}

// ## Changing the holdings

// Takes out the installations that their lines no longer have units for.
fn evict(edit held: List<Holding>, supplies: [Supply]) -> List<Demand> {
  claim every audited: List<Demand> {
    if hold_among(old held, audited) { hold_among(held, audited) and are_among(result, audited) }
  }

  var room = Map.of(supplies, it => (Source.of(it), it.usable())), evicted = List<Demand>()
  for edit holding in held {
    edit units = room.get_or_insert(holding.source, 0)
    kept = min(holding.installed.count, units)
    evicted.push(holding.installed.with_count(holding.installed.count - kept))
    holding.installed.count = kept
    units -= kept
  }

  held.retain(it => it.installed.count > 0)
  evicted
}

// The supplies, without their spare units.
fn in_use(supplies: [Supply], held: [Holding]) -> List<Supply> {
  claim result.sum(it => it.quantity) <= total_held(held)

  var used = Map<Source, Count>()
  for holding in held {
    used.get_or_insert(holding.source, 0) += holding.installed.count
  }

  var capped = List<Supply>()
  for supply in supplies {
    invariant capped.sum(it => it.quantity) + used.values().sum() == total_held(held)

    capped.push(supply.with_units(used.swap_remove(Source.of(supply)) else continue))
  }

  capped
}

// Finds units for as many as it can of `wanted`, and returns what's left of each. The installations
// that are `held` may move, but they all stay covered.
fn assign(edit held: List<Holding>, wanted: [Demand], supplies: [Supply]) -> List<Demand> {
  claim result.size == wanted.size
  claim every at, each in wanted {
    result[at].count <= each.count and result[at].kind() == each.kind()
  }

  // What's no longer wanted is held, and that took units which fit.
  claim total_held(held) + total(result) == total_held(old held) + total(wanted)
  claim every audited: List<Demand> {
    if hold_among(old held, audited) and are_among(wanted, audited) {
      hold_among(held, audited)
        and are_among(result, audited)
        and total_held(held) <= max(total_held(old held), units_fitting(supplies, audited))
    }
  }

  if wanted.all(it => it.count == 0) { return copy wanted }

  (demands, demand_at) = merged(held.map(it => it.installed) + wanted)
  earlier = as_shares(held, demand_at, positions(supplies))
  if not coverage.check_lawful(demands, supplies, earlier) { panic("what's held has its units") }

  shares = matching.cover(demands, supplies, earlier)
  prove every at, demand in demands {
    coverage.covered_of(earlier, at) == total_like(held.map(it => it.installed), demand)
  } by {
    shares_add_up(held, demands, demand_at, earlier, at)
  }

  prove every audited: List<Demand> {
    if are_among(demands, audited) { coverage.covered(shares) <= units_fitting(supplies, audited) }
  } by {
    if are_among(demands, audited) {
      only_fitting_units_cover(demands, supplies, shares, audited, supplies.size)
    }
  }

  held = shares.map(share => Holding {
    installed: demands[share.demand].with_count(share.count),
    source: Source.of(supplies[share.supply]),
  })

  share_out(uncovered(demands, shares), demand_at, wanted)
}

// ## Installations that are alike make one demand

spec fn total_like(demands: [Demand], like: Demand) -> Int {
  demands.sum(it => if it.kind() == like.kind() { Int(it.count) } else { 0 })
}

spec fn is_index(demand_at: Map<Demand, Size>, demands: [Demand]) -> Bool {
  every at, demand in demands { demand_at.get(demand.kind()) == some(at) }
    and every kind, at in demand_at { at < demands.size and demands[at].kind() == kind }
}

// Returns the demands, and the position of each kind among them.
fn merged(installed: [Demand]) -> (List<Demand>, Map<Demand, Size>) {
  claim is_index(result.1, result.0) and total(result.0) == total(installed)
  claim every it in installed { result.1.has(it.kind()) }
  claim every demand in result.0 { demand.count == total_like(installed, demand) }
  claim every demand in result.0 {
    any it in installed { it.kind() == demand.kind() }
  }

  var demands = List<Demand>(), demand_at = Map<Demand, Size>()
  for done, each in installed {
    invariant is_index(demand_at, demands) and total(demands) == total(installed[..done])
    invariant every it in installed[..done] { demand_at.has(it.kind()) }
    invariant every demand in demands { demand.count == total_like(installed[..done], demand) }
    invariant every demand in demands {
      any it in installed { it.kind() == demand.kind() }
    }

    if demand_at.get(each.kind()) is some(at) {
      demands[at].count += each.count
    } else {
      prove total_like(installed[..done], each) == 0
      demand_at[each.kind()] = demands.size
      demands.push(each)
    }
  }

  (demands, demand_at)
}

fn positions(supplies: [Supply]) -> Map<Source, Size> {
  var supply_at = Map<Source, Size>()
  for at, supply in supplies { supply_at[Source.of(supply)] = at }

  supply_at
}

fn as_shares(
  held: [Holding],
  demand_at: Map<Demand, Size>,
  supply_at: Map<Source, Size>,
) -> List<Share> {
  claim result.size == held.size
  claim every at, it in held {
    result[at].count == it.installed.count
      and demand_at.get(it.installed.kind()) == some(result[at].demand)
      and supply_at.get(it.source) == some(result[at].supply)
  }

  held.map(it => Share {
    demand: demand_at.get(it.installed.kind()) else panic("each kind has a demand"),
    supply: supply_at.get(it.source) else panic("what's held is among the supplies"),
    count: it.installed.count,
  })
}

fn uncovered(take demands: List<Demand>, shares: [Share]) -> List<Demand> {
  claim result.size == (old demands).size
    and total(result) == total(old demands) - coverage.covered(shares)
  claim every at, demand in old demands {
    result[at].kind() == demand.kind()
      and result[at].count == demand.count - coverage.covered_of(shares, at)
  }

  for done, share in shares {
    invariant demands.size == (old demands).size
    invariant total(demands) == total(old demands) - coverage.covered(shares[..done])
    invariant every at, demand in old demands {
      demands[at].kind() == demand.kind()
        and demands[at].count == demand.count - coverage.covered_of(shares[..done], at)
    }

    demands[share.demand].count -= share.count
  }

  demands
}

// Splits each demand among the `wanted` of its kind, from the first to the last.
fn share_out(
  take demands: List<Demand>,
  demand_at: Map<Demand, Size>,
  wanted: [Demand],
) -> List<Demand> {
  proved require is_index(demand_at, demands)
  proved require every demand in demands { demand.count <= total_like(wanted, demand) }
  claim result.size == wanted.size and total(result) == total(old demands)
  claim every at, each in wanted {
    result[at].count <= each.count and result[at].kind() == each.kind()
  }

  var left = List<Demand>()
  for done, each in wanted {
    invariant is_index(demand_at, demands) and left.size == done
    invariant total(left) + total(demands) == total(old demands)
    invariant every demand in demands { demand.count <= total_like(wanted[done..], demand) }
    invariant every at, it in left {
      it.count <= wanted[at].count and it.kind() == wanted[at].kind()
    }

    at = demand_at.get(each.kind()) else panic("each kind has a demand")
    prove every demand in demands {
      total_like(wanted[done..], demand)
        == total_like(wanted[done + 1..], demand) + total_like([each], demand)
    }

    prove total_like(wanted[done + 1..], each) >= 0
    count = min(each.count, demands[at].count)
    demands[at].count -= count
    left.push(each.with_count(count))
  }

  left
}

// ## Lemmas

proof fn shares_add_up(
  held: [Holding],
  demands: [Demand],
  demand_at: Map<Demand, Size>,
  shares: [Share],
  demand: Int,
) {
  require is_index(demand_at, demands) and 0 <= demand < demands.size and shares.size == held.size
  require every at, it in held {
    shares[at].count == it.installed.count
      and demand_at.get(it.installed.kind()) == some(shares[at].demand)
  }

  claim coverage.covered_of(shares, demand)
    == total_like(held.map(it => it.installed), demands[demand])

  if held.size > 0 {
    shares_add_up(held[..held.size - 1], demands, demand_at, shares[..held.size - 1], demand)
  }
}

proof fn only_fitting_units_cover(
  demands: [Demand],
  supplies: [Supply],
  shares: [Share],
  audited: [Demand],
  end: Int,
) {
  require coverage.is_lawful(demands, supplies, shares) and are_among(demands, audited)
  require 0 <= end <= supplies.size
  claim shares.sum(it => if it.supply < end { Int(it.count) } else { 0 })
    <= units_fitting(supplies[..end], audited)

  if end > 0 {
    only_fitting_units_cover(demands, supplies, shares, audited, end - 1)
    prove every it in shares { fits_any(supplies[it.supply].rights, audited) }
    prove fits_any(supplies[end - 1].rights, audited) or coverage.used_of(shares, end - 1) == 0
  }
}
