// Reads and writes the table of assignments. An installation has a row for each line that gives it
// units, and one with no line for those that it's missing.
part of assignments

// Some of an installation's units, which are from one line or else missing.
pub data Part is Row {
  installation_id: Int,
  edition_id: Int,
  subsidiary_id: Int,
  units: Count,
  line_id: Int? = none,
}

data SavedPart is Row { id: Int, part: Part }

// The units that an edition at a subsidiary has from one line, or is missing.
data Pool { edition_id: Int, subsidiary_id: Int, line_id: Int? }

fn Part.pool(self) -> Pool {
  Pool { edition_id: @edition_id, subsidiary_id: @subsidiary_id, line_id: @line_id }
}

data PoolTotal is Row { edition_id: Int, subsidiary_id: Int, line_id: Int?, count: Count }

fn read_stored(turn: Turn, edit tx: Tx, product_id: Int) -> Stored {
  totals = tx.all<PoolTotal>("""
    select edition_id, subsidiary_id, line_id, sum(units)::bigint as count
    from {access.assignable(turn)}
    where edition_id in (select id from {access.editions()} where product_id = {product_id})
    group by edition_id, subsidiary_id, line_id
    order by edition_id, subsidiary_id, line_id
    """)

  var demands = List<Demand>(), spreads = List<Spread>()
  groups = totals.group_by(it => (it.edition_id, it.subsidiary_id))
  for (edition_id, subsidiary_id), group in groups {
    demands.push(Demand { edition_id, subsidiary_id, count: group.sum(it => Int(it.count)) })
    spreads.push(Map.of(group, it => (it.line_id, Int(it.count))))
  }

  Stored { demands, spreads }
}

// ## Shifting units

fn apply(turn: Turn, edit tx: Tx, before: Stored, wanted: Stored) {
  require before.demands == wanted.demands

  var leaving = Map<Pool, List<Shift>>()
  for at, demand in before.demands {
    Demand { edition_id, subsidiary_id, .. } = demand
    for shift in shifts.between(before.spreads[at], wanted.spreads[at]) {
      leaving.get_or_insert(Pool { edition_id, subsidiary_id, line_id: shift.from }, []).push(shift)
    }
  }

  var old_ids = List<Int>(), new_parts = List<Part>()
  for pool, queue in first_to_shift(turn, edit tx, leaving).group_by(it => it.part.pool()) {
    planned = leaving.get(pool) else panic("only those were read")
    for piece in shifts.split(queue.map(it => Int(it.part.units)), planned) {
      SavedPart { id, part } = queue[piece.holder]
      old_ids.push(id)
      new_parts.push(Part { ..part, line_id: piece.line_id, units: piece.count })
    }
  }

  tx.execute("delete from {access.assignable(turn)} where id = any({old_ids})")
  save(turn, edit tx, new_parts)
}

// Enough parts from each pool for its shifts. Those that were declared first are the first to get
// a unit, and the last to leave a line.
fn first_to_shift(turn: Turn, edit tx: Tx, leaving: Map<Pool, List<Shift>>) -> List<SavedPart> {
  pools = leaving.keys()
  counts = leaving.map((_, planned) => planned.sum(shift => shift.count))
  tx.all<SavedPart>("""
    select queue.* from unnest(
      {pools.map(it => it.edition_id)}::bigint[], {pools.map(it => it.subsidiary_id)}::bigint[],
      {pools.map(it => it.line_id)}::bigint[], {counts}::bigint[])
      as pool (edition_id, subsidiary_id, line_id, count)
    cross join lateral (
      (select * from {access.assignable(turn)} part
        where (part.edition_id, part.subsidiary_id) = (pool.edition_id, pool.subsidiary_id)
          and part.line_id is null and pool.line_id is null
        order by part.line_id, part.installation_id limit pool.count)
      union all
      (select * from {access.assignable(turn)} part
        where (part.edition_id, part.subsidiary_id) = (pool.edition_id, pool.subsidiary_id)
          and part.line_id = pool.line_id
        order by part.installation_id desc limit pool.count)) queue
    order by case when queue.line_id is null then installation_id else -installation_id end
    """)
}

// ## Adding and removing rows

// An installation's units from one line are kept in one row.
fn save(turn: Turn, edit tx: Tx, parts: [Part]) {
  merged = parts
    .group_by(it => (it.installation_id, it.line_id))
    .map((_, alike) => Part { ..alike[0], units: alike.sum(it => Int(it.units)) })
  _ = tx.insert_all(
    access.assignable(turn),
    merged,
    "(installation_id, coalesce(line_id, 0)) do update set units = assignment.units + excluded.units",
  )
}

// Records that these units are missing.
pub fn add_missing(turn: Turn, edit tx: Tx, parts: [Part]) {
  save(turn, edit tx, parts.map(part => Part { ..part, line_id: none }))
}

// Frees all of an installation's units.
pub fn remove(turn: Turn, edit tx: Tx, installation_id: Int) {
  tx.execute("delete from {access.assignable(turn)} where installation_id = {installation_id}")
}

// Frees all of an installation's units, and returns what it had and was missing.
fn take_parts(turn: Turn, edit tx: Tx, installation_id: Int) -> List<Part> {
  tx.execute_all<Part>(
    "delete from {access.assignable(turn)} where installation_id = {installation_id} returning *"
  )
}
