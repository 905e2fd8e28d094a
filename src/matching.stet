// Finds the assignment that covers the most installations, as a maximum flow from demands to
// supplies. The flow isn't proved, so each answer goes through coverage's proved checks.
import ./coverage { Demand, Share, Supply }
import ./flow
import ./plain_search

// Starts from the `earlier` assignment, and only rearranges it if that covers more. No demand ends
// up with fewer covered than it had, unless an upgrade has consumed the units that it was using.
pub fn cover(demands: [Demand], supplies: [Supply], earlier: [Share]) -> List<Share> {
  claim coverage.is_lawful(demands, supplies, result)
  claim coverage.is_best(demands, supplies, result)
  claim if coverage.is_lawful(demands, supplies, earlier) {
    coverage.keeps_covered(demands, earlier, result)
  }

  // Without the plain search, one wrong answer would refuse every later change to the product.
  checked_flow(demands, supplies, earlier) else plain_search.cover(demands, supplies, earlier)
}

// Returns none if the answer fails a check, which would be a bug.
fn checked_flow(demands: [Demand], supplies: [Supply], earlier: [Share]) -> List<Share>? {
  // Spare units are tried first, so that nothing moves unless that covers more.
  kept = still_usable(demands, supplies, earlier)
  (added, _) = flow.extend(demands, supplies, fixed: kept, movable: [])
  (shares, why) = flow.extend(demands, supplies, fixed: [], movable: kept + added)

  if not coverage.check_lawful(demands, supplies, shares) { return none }
  if not coverage.check_best(demands, supplies, shares, why) { return none }
  if coverage.check_lawful(demands, supplies, earlier) {
    had = coverage.tally_demands(earlier, demands.size)
    for at, covered in coverage.tally_demands(shares, demands.size) {
      if covered < had[at] { return none }
    }
  }

  shares
}

// As much of each share as its supply still has units for. Earlier demands keep theirs first.
fn still_usable(demands: [Demand], supplies: [Supply], earlier: [Share]) -> List<Share> {
  var kept = List<Share>(), spare = supplies.map(supply => Int(supply.usable()))
  for share in earlier.sorted_by(it => it.demand) {
    if not supplies[share.supply].rights.allow(demands[share.demand]) { continue }
    count = min(share.count, spare[share.supply])
    spare[share.supply] -= count
    kept.push(Share { ..share, count })
  }

  kept
}
