// Which units an installation has once it's been resized, or moved to another subsidiary.
part of assignments

// ## Resizing

// The installation keeps as many of its units as it still needs, and is missing the rest.
pub fn resize(turn: Turn, edit tx: Tx, product_id: Int, installation_id: Int, units: Count) {
  parts = take_parts(turn, edit tx, installation_id)
  Part { edition_id, subsidiary_id, .. } = parts.first() else panic("each needs a unit")
  whole = Part { installation_id, edition_id, subsidiary_id, units }
  held = parts.filter(part => part.line_id is not none)
  lacking = units - held.sum(part => Int(part.units))
  if lacking < 0 {
    return save(turn, edit tx, shrunk(turn, edit tx, product_id, whole, held))
  }

  save(turn, edit tx, if lacking > 0 { held + [Part { ..whole, units: lacking }] } else { held })
}

// Which of its `held` units an installation keeps, now that it only needs `needed`. It frees those
// that others can use, so that no third installation has to move for them.
fn shrunk(turn: Turn, edit tx: Tx, product_id: Int, needed: Part, held: [Part]) -> List<Part> {
  units_by_line = Map.of(held, part => (part.line_id, part.units))
  supplies = licenses.supplies(licenses.of_product(edit tx, product_id))
    .filter_map(supply => supply.with_units(try units_by_line.get(supply.line_id)))

  others = read_stored(turn, edit tx, product_id)
  var demands: List<Demand> = [
    Demand {
      edition_id: needed.edition_id,
      subsidiary_id: needed.subsidiary_id,
      count: needed.units,
    },
  ]
  for at, demand in others.demands {
    demands.push(demand.with_count(others.spreads[at].get(none) else continue))
  }

  oldest = matching.cover(demands[..1], supplies, [])
  kept = matching.cover(demands, supplies, oldest).filter(it => it.demand == 0 and it.count > 0)
  kept.map(share => Part { ..needed, line_id: supplies[share.supply].line_id, units: share.count })
}

// ## Changing subsidiary

// The installation keeps the units that its new subsidiary may use, and the others are replaced if
// they can be. This matching leaves out what was already missing, so that nobody who was waiting
// for a unit comes first.
pub fn move(turn: Turn, edit tx: Tx, product_id: Int, installation_id: Int, subsidiary_id: Int) {
  parts = take_parts(turn, edit tx, installation_id)
  Part { edition_id, .. } = parts.first() else panic("each needs a unit")
  needed = Demand { edition_id, subsidiary_id, count: parts.sum(it => Int(it.units)) }
  had = Map.of(parts, it => (it.line_id, Int(it.units)))

  // It's a demand by itself, since an earlier installation would otherwise get its replacements.
  others = read_stored(turn, edit tx, product_id)
  before = Stored { demands: others.demands + [needed], spreads: others.spreads + [had] }

  lines = licenses.of_product(edit tx, product_id)
  kept = as_shares(lines, before.spreads)
    .filter(it => lines[it.supply].rights.allow(before.demands[it.demand]))
  shares = matching.cover(before.without_missing(), licenses.supplies(lines), kept)
  wanted = as_stored(before.demands, lines, shares)

  apply(turn, edit tx, others, wanted)
  save(turn, edit tx, wanted.spreads[others.demands.size].map((line_id, units) => {
    Part { installation_id, edition_id, subsidiary_id, units, line_id }
  }))
}
