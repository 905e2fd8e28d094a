// Keeps track of which units an audit's installations have, and finds units for more of them.
part of closing

// Names a supply, since a line's stand-ins are kept apart from its other units.
pub data Source is Row { line_id: Int, is_stand_in: Bool = false }

fn Source.of(supply: Supply) -> Source {
  Source { line_id: supply.line_id, is_stand_in: supply.is_stand_in }
}

// Installations that each have a unit of one source.
pub data Holding is Row { installed: Demand, source: Source }

// Takes out the installations that their lines no longer have units for.
fn evict(edit held: List<Holding>, supplies: [Supply]) -> List<Demand> {
  var room = Map.of(supplies, it => (Source.of(it), it.usable())), evicted = List<Demand>()
  for edit holding in held {
    edit units = room.get_or_insert(holding.source, 0)
    kept = min(holding.installed.count, units)
    evicted.push(holding.installed.with_count(holding.installed.count - kept))
    holding.installed.count = kept
    units -= kept
  }

  held.retain(it => it.installed.count > 0)
  evicted
}

// The supplies, without their spare units.
fn in_use(supplies: [Supply], held: [Holding]) -> List<Supply> {
  var used = Map<Source, Int>()
  for holding in held {
    used.get_or_insert(holding.source, 0) += holding.installed.count
  }

  supplies.filter_map(it => it.with_units(try used.get(Source.of(it))))
}

// Finds units for as many as it can of `wanted`, and returns what's left of each. The installations
// that are `held` may move, but they all stay covered.
fn assign(edit held: List<Holding>, wanted: [Demand], supplies: [Supply]) -> List<Demand> {
  claim result.size == wanted.size
  claim every at, each in wanted { result[at].count <= each.count }

  if wanted.all(it => it.count == 0) { return copy wanted }

  // Installations that are alike make one demand.
  var demands = List<Demand>(), demand_at = Map<Demand, Size>()
  for installed in held.map(it => it.installed) + wanted {
    at = demand_at.get_or_insert(installed.with_count(0), demands.size)
    if at == demands.size { demands.push(installed) } else { demands[at].count += installed.count }
  }

  var supply_at = Map<Source, Size>()
  for at, supply in supplies { supply_at[Source.of(supply)] = at }

  earlier = held.map(it => Share {
    demand: demand_at.get(it.installed.with_count(0)) else panic("it was just added"),
    supply: supply_at.get(it.source) else panic("what's held is among the supplies"),
    count: it.installed.count,
  })

  shares = matching.cover(demands, supplies, earlier)
  held = shares.map(share => Holding {
    installed: demands[share.demand].with_count(share.count),
    source: Source.of(supplies[share.supply]),
  })

  for share in shares { demands[share.demand].count -= share.count }

  var left = List<Demand>()
  for each in wanted {
    edit uncovered =
      demands[demand_at.get(each.with_count(0)) else panic("it was just added")].count
    count = min(each.count, uncovered)
    uncovered -= count
    left.push(each.with_count(count))
  }

  left
}
