// Keeps each installation's units up to date. Every change to orders or installations ends by
// calling `rematch`, so what's stored is always a best assignment.
import sql { Row }
import server/db { Tx }
import ./access { Turn }
import ./coverage { Count, Demand, Share }
import ./licenses { Line }
import ./matching
import ./shifts { Shift, Spread }

// ## The rules, in terms of the purchase lines alone

spec fn is_licensed(demands: [Demand], lines: [Line], shares: [Share]) -> Bool {
  every share in shares {
    share.demand < demands.size
      and share.supply < lines.size
      and coverage.is_entitled(lines[share.supply].rights, demands[share.demand])
  }
    and every at, demand in demands { coverage.covered_of(shares, at) <= demand.count }
    and every at, line in lines {
      coverage.used_of(shares, at) + licenses.consumed_of(lines, line.id) <= line.quantity
    }
}

spec fn leaves_fewest(demands: [Demand], lines: [Line], shares: [Share]) -> Bool {
  every other: List<Share> {
    if is_licensed(demands, lines, other) { coverage.covered(other) <= coverage.covered(shares) }
  }
}

// No other assignment takes away fewer of the units that the demands `had`.
spec fn loses_fewest(demands: [Demand], had: [Demand], lines: [Line], shares: [Share]) -> Bool {
  every other: List<Share> {
    if is_licensed(demands, lines, other) {
      coverage.uncovered(had, shares, had.size) <= coverage.uncovered(had, other, had.size)
    }
  }
}

fn best_shares(before: Stored, lines: [Line]) -> List<Share> {
  claim is_licensed(before.demands, lines, result)
  claim leaves_fewest(before.demands, lines, result)
  claim loses_fewest(before.demands, before.without_missing(), lines, result)

  (supplies, earlier) = (licenses.supplies(lines), as_shares(lines, before.spreads))
  matching.replace_and_cover(before.demands, before.without_missing(), supplies, earlier)
}

// ## Saving the answer

// No right crosses from one product to another, so each is matched by itself.
pub fn rematch(turn: Turn, edit tx: Tx, product_ids: [Int]) {
  claim if succeeds {
    every id in product_ids { rematch_product(product_id: id) returned _ }
  }

  for product_id in Set.of(product_ids) { rematch_product(turn, edit tx, product_id) }
}

fn rematch_product(turn: Turn, edit tx: Tx, product_id: Int) {
  // When it's done, the database has shown a best assignment of the lines that it gave.
  claim if succeeds {
    last licenses.of_product(_, read_id) returned lines
      and last read_stored(_, _, stored_id) returned stored
      and read_id == product_id
      and stored_id == product_id
      and any best_shares(_, _) returned shares {
        is_licensed(stored.demands, lines, shares)
          and leaves_fewest(stored.demands, lines, shares)
          and is_stored(stored, lines, shares)
      }
  }

  // It writes nothing after that.
  claim after apply(_, _, _, _) returned _ { fails or read_stored returned _ }

  lines = licenses.of_product(edit tx, product_id)
  before = read_stored(turn, edit tx, product_id)
  shares = best_shares(before, lines)
  wanted = as_stored(before.demands, lines, shares)
  if wanted == before { return }

  apply(turn, edit tx, before, wanted)
  if read_stored(turn, edit tx, product_id) != wanted { panic("what's saved isn't the answer") }
}

data PoolTotal is Row { edition_id: Int, subsidiary_id: Int, line_id: Int?, count: Count }

// A product's demands, and which lines cover each of them. A spread has no entry for 0.
data Stored { demands: List<Demand>, spreads: List<Spread> }

fn Stored.without_missing(self) -> List<Demand> {
  claim result.size == @demands.size and every at, demand in @demands {
    result[at].kind() == demand.kind()
      and result[at].count + (@spreads[at].get(none) else 0) == demand.count
  }

  List.filled_by(@demands.size, at => {
    @demands[at].with_count(@demands[at].count - (@spreads[at].get(none) else 0))
  })
}

// Each line covers as many of each demand as `shares` say, and the rest are uncovered.
spec fn is_stored(stored: Stored, lines: [Line], shares: [Share]) -> Bool {
  stored.spreads.size == stored.demands.size and every at, spread in stored.spreads {
    (spread.get(none) else 0) == stored.demands[at].count - coverage.covered_of(shares, at)
      and every id: Int {
        (spread.get(some(id)) else 0) == units_of(shares, lines, at, id)
      }
  }
}

spec fn units_of(shares: [Share], lines: [Line], demand: Int, line_id: Int) -> Int {
  shares.sum(share => {
    is_from_line = share.supply < lines.size and lines[share.supply].id == line_id
    if share.demand == demand and is_from_line { Int(share.count) } else { 0 }
  })
}

fn read_stored(turn: Turn, edit tx: Tx, product_id: Int) -> Stored {
  totals = tx.all<PoolTotal>("""
    select edition_id, subsidiary_id, line_id, sum(units)::bigint as count
    from {access.assignable(turn)}
    where edition_id in (select id from {access.editions()} where product_id = {product_id})
    group by edition_id, subsidiary_id, line_id
    order by edition_id, subsidiary_id, line_id
    """)

  var demands = List<Demand>(), spreads = List<Spread>()
  groups = totals.group_by(it => (it.edition_id, it.subsidiary_id))
  for (edition_id, subsidiary_id), group in groups {
    demands.push(Demand { edition_id, subsidiary_id, count: group.sum(it => Int(it.count)) })
    spreads.push(Map.of(group, it => (it.line_id, Int(it.count))))
  }

  Stored { demands, spreads }
}

// Leaves out the units that are missing, and those of a line that has just been voided.
fn as_shares(lines: [Line], spreads: [Spread]) -> List<Share> {
  var positions = Map<Int, Size>(), shares = List<Share>()
  for at, line in lines { positions[line.id] = at }
  for demand, spread in spreads {
    for line_id, count in spread {
      supply = positions.get(line_id else continue) else continue
      shares.push(Share { demand, supply, count })
    }
  }

  shares
}

fn as_stored(demands: [Demand], lines: [Line], shares: [Share]) -> Stored {
  claim result.demands == demands and is_stored(result, lines, shares)

  var spreads = List.filled(demands.size, Spread())
  for done, share in shares {
    invariant every at, spread in spreads {
      not spread.has(none) and every id: Int {
        (spread.get(some(id)) else 0) == units_of(shares[..done], lines, at, id)
      }
    }

    if share.count > 0 {
      spreads[share.demand].get_or_insert(some(lines[share.supply].id), 0) += share.count
    }
  }

  totals = coverage.tally_demands(shares, demands.size)
  for at, covered in totals {
    invariant every each, spread in spreads {
      (spread.get(none) else 0) == (if each < at { demands[each].count - totals[each] } else { 0 })
        and every id: Int {
          (spread.get(some(id)) else 0) == units_of(shares, lines, each, id)
        }
    }

    if covered != demands[at].count { spreads[at][none] = demands[at].count - covered }
  }

  Stored { demands, spreads }
}

// ## Shifting units

// Some of an installation's units, which are from one line or else missing.
pub data Part is Row {
  installation_id: Int,
  edition_id: Int,
  subsidiary_id: Int,
  units: Count,
  line_id: Int? = none,
}

data SavedPart is Row { id: Int, part: Part }

// The units that an edition at a subsidiary has from one line, or is missing.
data Pool { edition_id: Int, subsidiary_id: Int, line_id: Int? }

fn Part.pool(self) -> Pool {
  Pool { edition_id: @edition_id, subsidiary_id: @subsidiary_id, line_id: @line_id }
}

fn apply(turn: Turn, edit tx: Tx, before: Stored, wanted: Stored) {
  var leaving = Map<Pool, List<Shift>>()
  for at, demand in before.demands {
    Demand { edition_id, subsidiary_id, .. } = demand
    for shift in shifts.between(before.spreads[at], wanted.spreads[at]) {
      leaving.get_or_insert(Pool { edition_id, subsidiary_id, line_id: shift.from }, []).push(shift)
    }
  }

  var old_ids = List<Int>(), new_parts = List<Part>()
  for pool, queue in first_to_shift(turn, edit tx, leaving).group_by(it => it.part.pool()) {
    planned = leaving.get(pool) else panic("only those were read")
    for piece in shifts.split(queue.map(it => Int(it.part.units)), planned) {
      SavedPart { id, part } = queue[piece.holder]
      old_ids.push(id)
      new_parts.push(Part { ..part, line_id: piece.line_id, units: piece.count })
    }
  }

  tx.execute("delete from {access.assignable(turn)} where id = any({old_ids})")
  save(turn, edit tx, new_parts)
}

// Enough parts from each pool for its shifts. Those that were declared first are the first to get
// a unit, and the last to leave a line.
fn first_to_shift(turn: Turn, edit tx: Tx, leaving: Map<Pool, List<Shift>>) -> List<SavedPart> {
  pools = leaving.keys()
  counts = leaving.map((_, planned) => planned.sum(shift => shift.count))
  tx.all<SavedPart>("""
    select queue.* from unnest(
      {pools.map(it => it.edition_id)}::bigint[], {pools.map(it => it.subsidiary_id)}::bigint[],
      {pools.map(it => it.line_id)}::bigint[], {counts}::bigint[])
      as pool (edition_id, subsidiary_id, line_id, count)
    cross join lateral (
      (select * from {access.assignable(turn)} part
        where (part.edition_id, part.subsidiary_id) = (pool.edition_id, pool.subsidiary_id)
          and part.line_id is null and pool.line_id is null
        order by part.line_id, part.installation_id limit pool.count)
      union all
      (select * from {access.assignable(turn)} part
        where (part.edition_id, part.subsidiary_id) = (pool.edition_id, pool.subsidiary_id)
          and part.line_id = pool.line_id
        order by part.installation_id desc limit pool.count)) queue
    order by case when queue.line_id is null then installation_id else -installation_id end
    """)
}

// An installation's units from one line are kept in one row.
fn save(turn: Turn, edit tx: Tx, parts: [Part]) {
  merged = parts
    .group_by(it => (it.installation_id, it.line_id))
    .map((_, alike) => Part { ..alike[0], units: alike.sum(it => Int(it.units)) })
  _ = tx.insert_all(
    access.assignable(turn),
    merged,
    "(installation_id, coalesce(line_id, 0)) do update set units = assignment.units + excluded.units",
  )
}

// Records that these units are missing.
pub fn add_missing(turn: Turn, edit tx: Tx, parts: [Part]) {
  save(turn, edit tx, parts.map(part => Part { ..part, line_id: none }))
}

// Frees all of an installation's units.
pub fn remove(turn: Turn, edit tx: Tx, installation_id: Int) {
  tx.execute("delete from {access.assignable(turn)} where installation_id = {installation_id}")
}

// Frees all of an installation's units, and returns what it had and was missing.
fn take_parts(turn: Turn, edit tx: Tx, installation_id: Int) -> List<Part> {
  tx.execute_all<Part>(
    "delete from {access.assignable(turn)} where installation_id = {installation_id} returning *"
  )
}

// ## Resizing

// The installation keeps as many of its units as it still needs, and is missing the rest.
pub fn resize(turn: Turn, edit tx: Tx, product_id: Int, installation_id: Int, units: Count) {
  parts = take_parts(turn, edit tx, installation_id)
  Part { edition_id, subsidiary_id, .. } = parts.first() else panic("each needs a unit")
  whole = Part { installation_id, edition_id, subsidiary_id, units }
  held = parts.filter(part => part.line_id is not none)
  lacking = units - held.sum(part => Int(part.units))
  if lacking < 0 {
    return save(turn, edit tx, shrunk(turn, edit tx, product_id, whole, held))
  }

  save(turn, edit tx, if lacking > 0 { held + [Part { ..whole, units: lacking }] } else { held })
}

// Which of its `held` units an installation keeps, now that it only needs `needed`. It frees those
// that others can use, so that no third installation has to move for them.
fn shrunk(turn: Turn, edit tx: Tx, product_id: Int, needed: Part, held: [Part]) -> List<Part> {
  units_by_line = Map.of(held, part => (part.line_id, part.units))
  supplies = licenses.supplies(licenses.of_product(edit tx, product_id))
    .filter_map(supply => supply.with_units(try units_by_line.get(supply.line_id)))

  others = read_stored(turn, edit tx, product_id)
  var demands: List<Demand> = [
    Demand {
      edition_id: needed.edition_id,
      subsidiary_id: needed.subsidiary_id,
      count: needed.units,
    },
  ]
  for at, demand in others.demands {
    demands.push(demand.with_count(others.spreads[at].get(none) else continue))
  }

  oldest = matching.cover(demands[..1], supplies, [])
  kept = matching.cover(demands, supplies, oldest).filter(it => it.demand == 0 and it.count > 0)
  kept.map(share => Part { ..needed, line_id: supplies[share.supply].line_id, units: share.count })
}

// ## Changing subsidiary

// The installation keeps the units that its new subsidiary may use, and the others are replaced if
// they can be. This matching leaves out what was already missing, so that nobody who was waiting
// for a unit comes first.
pub fn move(turn: Turn, edit tx: Tx, product_id: Int, installation_id: Int, subsidiary_id: Int) {
  parts = take_parts(turn, edit tx, installation_id)
  Part { edition_id, .. } = parts.first() else panic("each needs a unit")
  needed = Demand { edition_id, subsidiary_id, count: parts.sum(it => Int(it.units)) }
  had = Map.of(parts, it => (it.line_id, Int(it.units)))

  // It's a demand by itself, since an earlier installation would otherwise get its replacements.
  others = read_stored(turn, edit tx, product_id)
  before = Stored { demands: others.demands + [needed], spreads: others.spreads + [had] }

  lines = licenses.of_product(edit tx, product_id)
  kept = as_shares(lines, before.spreads)
    .filter(it => lines[it.supply].rights.allow(before.demands[it.demand]))
  shares = matching.cover(before.without_missing(), licenses.supplies(lines), kept)
  wanted = as_stored(before.demands, lines, shares)

  apply(turn, edit tx, others, wanted)
  save(turn, edit tx, wanted.spreads[others.demands.size].map((line_id, units) => {
    Part { installation_id, edition_id, subsidiary_id, units, line_id }
  }))
}
