// Keeps each installation's units up to date. Every change to orders or installations ends by
// calling `rematch`, so what's stored is always a best assignment.
part assignment_rows, resize_and_move

import sql { Row }
import server/db { Tx }
import ./access { Turn }
import ./coverage { Count, Demand, Share }
import ./licenses { Line }
import ./matching
import ./shifts { Shift, Spread }

// ## The rules, in terms of the purchase lines alone

spec fn is_licensed(demands: [Demand], lines: [Line], shares: [Share]) -> Bool {
  every share in shares {
    share.demand < demands.size
      and share.supply < lines.size
      and coverage.is_entitled(lines[share.supply].rights, demands[share.demand])
  }
    and every at, demand in demands { coverage.covered_of(shares, at) <= demand.count }
    and every at, line in lines {
      coverage.used_of(shares, at) + licenses.consumed_of(lines, line.id) <= line.quantity
    }
}

spec fn leaves_fewest(demands: [Demand], lines: [Line], shares: [Share]) -> Bool {
  every other: List<Share> {
    if is_licensed(demands, lines, other) { coverage.covered(other) <= coverage.covered(shares) }
  }
}

// No other assignment takes away fewer of the units that the demands `had`.
spec fn loses_fewest(demands: [Demand], had: [Demand], lines: [Line], shares: [Share]) -> Bool {
  every other: List<Share> {
    if is_licensed(demands, lines, other) {
      coverage.uncovered(had, shares, had.size) <= coverage.uncovered(had, other, had.size)
    }
  }
}

fn best_shares(before: Stored, lines: [Line]) -> List<Share> {
  claim is_licensed(before.demands, lines, result)
  claim leaves_fewest(before.demands, lines, result)
  claim loses_fewest(before.demands, before.without_missing(), lines, result)

  (supplies, earlier) = (licenses.supplies(lines), as_shares(lines, before.spreads))
  matching.replace_and_cover(before.demands, before.without_missing(), supplies, earlier)
}

// ## Matching again

// No right crosses from one product to another, so each is matched by itself.
pub fn rematch(turn: Turn, edit tx: Tx, product_ids: [Int]) {
  claim if succeeds {
    every id in product_ids { rematch_product(product_id: id) returned _ }
  }

  for product_id in Set.of(product_ids) { rematch_product(turn, edit tx, product_id) }
}

fn rematch_product(turn: Turn, edit tx: Tx, product_id: Int) {
  // When it's done, the database has shown a best assignment of the lines that it gave.
  claim if succeeds {
    last licenses.of_product(_, read_id) returned lines
      and last read_stored(_, _, stored_id) returned stored
      and read_id == product_id
      and stored_id == product_id
      and any best_shares(_, _) returned shares {
        is_licensed(stored.demands, lines, shares)
          and leaves_fewest(stored.demands, lines, shares)
          and is_stored(stored, lines, shares)
      }
  }

  // It writes nothing after that.
  claim after apply(_, _, _, _) returned _ { fails or read_stored returned _ }

  lines = licenses.of_product(edit tx, product_id)
  before = read_stored(turn, edit tx, product_id)
  shares = best_shares(before, lines)
  wanted = as_stored(before.demands, lines, shares)
  if wanted == before { return }

  apply(turn, edit tx, before, wanted)
  if read_stored(turn, edit tx, product_id) != wanted { panic("what's saved isn't the answer") }
}

// ## Between shares and what's stored

// A product's demands, and which lines cover each of them. A spread has no entry for 0.
data Stored { demands: List<Demand>, spreads: List<Spread> }

fn Stored.without_missing(self) -> List<Demand> {
  claim result.size == @demands.size and every at, demand in @demands {
    result[at].kind() == demand.kind()
      and result[at].count + (@spreads[at].get(none) else 0) == demand.count
  }

  List.filled_by(@demands.size, at => {
    @demands[at].with_count(@demands[at].count - (@spreads[at].get(none) else 0))
  })
}

// Each line covers as many of each demand as `shares` say, and the rest are uncovered.
spec fn is_stored(stored: Stored, lines: [Line], shares: [Share]) -> Bool {
  stored.spreads.size == stored.demands.size and every at, spread in stored.spreads {
    (spread.get(none) else 0) == stored.demands[at].count - coverage.covered_of(shares, at)
      and every id: Int {
        (spread.get(some(id)) else 0) == units_of(shares, lines, at, id)
      }
  }
}

spec fn units_of(shares: [Share], lines: [Line], demand: Int, line_id: Int) -> Int {
  shares.sum(share => {
    is_from_line = share.supply < lines.size and lines[share.supply].id == line_id
    if share.demand == demand and is_from_line { Int(share.count) } else { 0 }
  })
}

// Leaves out the units that are missing, and those of a line that has just been voided.
fn as_shares(lines: [Line], spreads: [Spread]) -> List<Share> {
  var positions = Map<Int, Size>(), shares = List<Share>()
  for at, line in lines { positions[line.id] = at }
  for demand, spread in spreads {
    for line_id, count in spread {
      supply = positions.get(line_id else continue) else continue
      shares.push(Share { demand, supply, count })
    }
  }

  shares
}

fn as_stored(demands: [Demand], lines: [Line], shares: [Share]) -> Stored {
  claim result.demands == demands and is_stored(result, lines, shares)

  var spreads = List.filled(demands.size, Spread())
  for done, share in shares {
    invariant every at, spread in spreads {
      not spread.has(none) and every id: Int {
        (spread.get(some(id)) else 0) == units_of(shares[..done], lines, at, id)
      }
    }

    if share.count > 0 {
      spreads[share.demand].get_or_insert(some(lines[share.supply].id), 0) += share.count
    }
  }

  totals = coverage.tally_demands(shares, demands.size)
  for at, covered in totals {
    invariant every each, spread in spreads {
      (spread.get(none) else 0) == (if each < at { demands[each].count - totals[each] } else { 0 })
        and every id: Int {
          (spread.get(some(id)) else 0) == units_of(shares, lines, each, id)
        }
    }

    if covered != demands[at].count { spreads[at][none] = demands[at].count - covered }
  }

  Stored { demands, spreads }
}
