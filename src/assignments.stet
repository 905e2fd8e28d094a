// Keeps each installation's license up to date. Every change to orders or installations ends by
// calling `rematch`, so what's stored is always a best assignment.
import sql { Row }
import server/db { Tx }
import ./access { Installations, Turn }
import ./coverage { Count, Demand, Share }
import ./licenses { Line }
import ./matching
import ./moves { Move, Spread }

// ## The rules, in terms of the purchase lines alone
// The matching also knows of stand-ins and listed installations. Those are for true-ups, and they
// mustn't keep a unit from an installation here.

spec fn is_licensed(demands: [Demand], lines: [Line], shares: [Share]) -> Bool {
  every share in shares {
    share.demand < demands.size
      and share.supply < lines.size
      and coverage.is_entitled(lines[share.supply].rights, demands[share.demand])
  }
    and every at, demand in demands { coverage.covered_of(shares, at) <= demand.count }
    and every at, line in lines {
      coverage.used_of(shares, at) + licenses.consumed_of(lines, line.id) <= line.quantity
    }
}

spec fn leaves_fewest(demands: [Demand], lines: [Line], shares: [Share]) -> Bool {
  every other: List<Share> {
    if is_licensed(demands, lines, other) { coverage.covered(other) <= coverage.covered(shares) }
  }
}

fn best_shares(demands: [Demand], lines: [Line], earlier: [Share]) -> List<Share> {
  claim is_licensed(demands, lines, result)
  claim leaves_fewest(demands, lines, result)

  matching.cover(demands, licenses.supplies(lines), earlier)
}

// ## Saving it

// No right crosses from one product to another, so each is matched by itself.
pub fn rematch(turn: Turn, edit tx: Tx, product_ids: [Int]) {
  for product_id in Set.of(product_ids) {
    lines = licenses.of_product(edit tx, product_id)
    (demands, before) = stored_spreads(turn, edit tx, product_id)
    shares = best_shares(demands, lines, as_shares(lines, before))
    for at, after in as_spreads(demands, lines, shares) {
      for move in moves.between(before[at], after) { apply(turn, edit tx, demands[at], move) }
    }
  }
}

// Uncovers the installations of lines that no longer grant any rights.
pub fn release(turn: Turn, edit tx: Tx, line_ids: [Int]) {
  tx.execute("update {access.assignable(turn)} set line_id = null where line_id = any({line_ids})")
}

data Holding is Row { edition_id: Int, subsidiary_id: Int, line_id: Int?, count: Count }

// A product's demands, and which lines cover each of them now.
fn stored_spreads(turn: Turn, edit tx: Tx, product_id: Int) -> (List<Demand>, List<Spread>) {
  holdings = tx.all<Holding>("""
    select edition_id, subsidiary_id, line_id, count(*) as count from {access.assignable(turn)}
    where edition_id in (select id from {access.editions()} where product_id = {product_id})
    group by edition_id, subsidiary_id, line_id
    order by edition_id, subsidiary_id, line_id
    """)

  var demands = List<Demand>(), spreads = List<Spread>()
  groups = holdings.group_by(it => (it.edition_id, it.subsidiary_id))
  for (edition_id, subsidiary_id), group in groups {
    demands.push(Demand { edition_id, subsidiary_id, count: group.sum(it => Int(it.count)) })
    spreads.push(Map.of(group, it => (it.line_id, Int(it.count))))
  }

  (demands, spreads)
}

fn as_shares(lines: [Line], spreads: [Spread]) -> List<Share> {
  var positions = Map<Int, Size>(), shares = List<Share>()
  for at, line in lines { positions[line.id] = at }
  for demand, spread in spreads {
    for line_id, count in spread {
      supply = positions.get(line_id else continue) else panic("a line covers its own product")
      shares.push(Share { demand, supply, count })
    }
  }

  shares
}

fn as_spreads(demands: [Demand], lines: [Line], shares: [Share]) -> List<Spread> {
  var spreads = List.filled(demands.size, Spread())
  for share in shares { spreads[share.demand][lines[share.supply].id] = share.count }

  for at, covered in coverage.tally_demands(shares, demands.size) {
    spreads[at][none] = demands[at].count - covered
  }

  spreads
}

// Those that were declared first are the first to get a license, and the last to leave a line.
fn apply(turn: Turn, edit tx: Tx, demand: Demand, move: Move) {
  alike = access.assignable(turn)
    .where("edition_id = {demand.edition_id} and subsidiary_id = {demand.subsidiary_id}")
  first_to_move: sql.Fragment<Installations> = if move.from is some(line_id) {
    "line_id = {line_id} order by id desc"
  } else {
    "line_id is null order by id"
  }

  moved = tx.execute_and_count("""
    update {access.assignable(turn)} set line_id = {move.to}
    where id = any(array(select id from {alike} where {first_to_move} limit {move.count}))
    """)
  if moved != move.count { panic("nothing else changes installations during a turn") }
}
