// Which units an installation has once it's been resized, or moved to another subsidiary. It's
// taken out of the table, matched as a demand by itself, and put back.
part of assignments

// One installation, while it's out of the table.
data Single { installation_id: Int, demand: Demand, spread: Spread }

fn take_out(turn: Turn, edit tx: Tx, installation_id: Int) -> Single {
  parts = take_parts(turn, edit tx, installation_id)
  Part { edition_id, subsidiary_id, .. } = parts.first() else panic("each needs a unit")
  Single {
    installation_id,
    demand: Demand { edition_id, subsidiary_id, count: parts.sum(it => Int(it.units)) },
    spread: Map.of(parts, it => (it.line_id, Int(it.units))),
  }
}

fn put_back(turn: Turn, edit tx: Tx, single: Single) {
  Demand { edition_id, subsidiary_id, .. } = single.demand
  save(turn, edit tx, single.spread.map((line_id, units) => {
    Part { installation_id: single.installation_id, edition_id, subsidiary_id, units, line_id }
  }))
}

// Where a demand stands among the others. Earlier ones are the first to make way.
type Place = first | last

// Has `cover` match it together with the `others`. It keeps its own part of the answer, and returns
// theirs.
fn Single.match_beside(
  edit self,
  take others: Stored,
  place: Place,
  lines: [Line],
  cover: fn(Stored) -> List<Share>,
) -> Stored {
  at = match place {
    :first => 0
    :last => others.demands.size
  }

  var all = others
  all.demands.insert(at, @demand)
  all.spreads.insert(at, @spread)

  var matched = as_stored(all.demands, lines, cover(all))
  _ = matched.demands.remove(at)
  @spread = matched.spreads.remove(at)
  matched
}

// ## Resizing

// The installation keeps as many of its units as it still needs, and is missing the rest.
pub fn resize(turn: Turn, edit tx: Tx, product_id: Int, installation_id: Int, units: Count) {
  var resized = take_out(turn, edit tx, installation_id)
  resized.demand.count = units
  resized.spread.retain((line_id, _) => line_id is not none)

  lacking = units - resized.spread.values().sum()
  if lacking > 0 {
    resized.spread[none] = lacking
  } else if lacking < 0 {
    lines = licenses.of_product(edit tx, product_id)
    resized.give_up_extra(read_stored(turn, edit tx, product_id), lines)
  }

  put_back(turn, edit tx, resized)
}

// It frees the units that the `others` can use, so that no third installation has to change lines
// for them, and otherwise those of its newest lines. The next `rematch` hands them out.
fn Single.give_up_extra(edit self, others: Stored, lines: [Line]) {
  held = lines.filter_map(line => {
    quantity = try @spread.get(line.id)
    Line { ..line, quantity, upgrades_line_id: none }
  })

  supplies = licenses.supplies(held)
  oldest = matching.cover([@demand], supplies, [])
  @spread = Map.of(oldest, share => (some(held[share.supply].id), Int(share.count)))
  _ = @match_beside(others.only_missing(), :first, held, all => {
    matching.cover(all.demands, supplies, as_shares(held, all.spreads))
  })
}

fn Stored.only_missing(self) -> Stored {
  var demands = List<Demand>(), spreads = List<Spread>()
  for at, demand in @demands {
    missing = @spreads[at].get(none) else continue
    demands.push(demand.with_count(missing))
    spreads.push(Map.of_pairs([(none, missing)]))
  }

  Stored { demands, spreads }
}

// ## Moving

// The installation keeps the units that its new subsidiary may use, and the others are replaced if
// they can be. This matching leaves out what was already missing, so that nobody who was waiting
// for a unit comes first.
pub fn move(turn: Turn, edit tx: Tx, product_id: Int, installation_id: Int, subsidiary_id: Int) {
  var moved = take_out(turn, edit tx, installation_id)
  moved.demand.subsidiary_id = subsidiary_id

  // If it were counted with others of its kind, an earlier one would get its replacements.
  others = read_stored(turn, edit tx, product_id)
  lines = licenses.of_product(edit tx, product_id)
  rearranged = moved.match_beside(others, :last, lines, all => {
    kept = as_shares(lines, all.spreads)
      .filter(it => lines[it.supply].rights.allow(all.demands[it.demand]))
    matching.cover(all.without_missing(), licenses.supplies(lines), kept)
  })

  apply(turn, edit tx, others, rearranged)
  put_back(turn, edit tx, moved)
}
