// Finds the assignment that covers the most installations, as a maximum flow from demands to
// supplies. The flow isn't proved, so each answer goes through coverage's proved checks.
import ./coverage { Demand, Share, Supply }
import ./flow
import ./plain_search

// Like `cover`, but it first gives the demands back as many as it can of the units that they `had`,
// since an upgrade or a void may have taken some.
pub fn replace_and_cover(
  demands: [Demand],
  had: [Demand],
  supplies: [Supply],
  earlier: [Share],
) -> List<Share> {
  require coverage.is_part_of(had, demands)
  claim coverage.is_lawful(demands, supplies, result)
  claim coverage.is_best(demands, supplies, result)
  claim coverage.loses_fewest(demands, had, supplies, result)

  replaced = cover(had, supplies, earlier)
  shares = cover(demands, supplies, replaced, provisional: without(replaced, earlier))
  proof coverage.replacing_first_loses_fewest(demands, had, supplies, replaced, shares)
  shares
}

// Starts from the `earlier` assignment, and only rearranges it if that covers more. No demand ends
// up with fewer covered than it had, unless an upgrade has consumed the units that it was using.
// The `provisional` part of `earlier` hasn't been saved, so it moves before the rest does.
pub fn cover(
  demands: [Demand],
  supplies: [Supply],
  earlier: [Share],
  provisional: [Share] = [],
) -> List<Share> {
  claim coverage.is_lawful(demands, supplies, result)
  claim coverage.is_best(demands, supplies, result)
  claim if coverage.is_lawful(demands, supplies, earlier) {
    coverage.keeps_covered(demands, earlier, result)
  }

  // Without the plain search, one wrong answer would refuse every later change to the product.
  checked_flow(demands, supplies, earlier, provisional)
    else plain_search.cover(demands, supplies, earlier)
}

// Returns none if the answer fails a check, which would be a bug.
fn checked_flow(
  demands: [Demand],
  supplies: [Supply],
  earlier: [Share],
  provisional: [Share],
) -> List<Share>? {
  // Spare units are tried first, so that nothing moves unless that covers more.
  kept = without(still_usable(demands, supplies, earlier), provisional)
  (added, _) = flow.extend(demands, supplies, fixed: kept, movable: provisional)
  (shares, why) = flow.extend(demands, supplies, fixed: [], movable: kept + added)

  if not coverage.check_lawful(demands, supplies, shares) { return none }
  if not coverage.check_best(demands, supplies, shares, why) { return none }
  if coverage.check_lawful(demands, supplies, earlier) {
    had = coverage.tally_demands(earlier, demands.size)
    for at, covered in coverage.tally_demands(shares, demands.size) {
      if covered < had[at] { return none }
    }
  }

  shares
}

// As much of each share as its supply still has units for. Earlier demands keep theirs first.
fn still_usable(demands: [Demand], supplies: [Supply], earlier: [Share]) -> List<Share> {
  var kept = List<Share>(), spare = supplies.map(supply => Int(supply.usable()))
  for share in earlier.sorted_by(it => it.demand) {
    if not supplies[share.supply].rights.allow(demands[share.demand]) { continue }
    count = min(share.count, spare[share.supply])
    spare[share.supply] -= count
    kept.push(Share { ..share, count })
  }

  kept
}

// The units that `shares` give each demand from each supply, beyond what `others` do.
fn without(take shares: List<Share>, others: [Share]) -> List<Share> {
  var counts = Map<(Size, Size), Int>()
  for other in others {
    counts.get_or_insert((other.demand, other.supply), 0) += other.count
  }

  for edit share in shares {
    edit left = counts.get((share.demand, share.supply)) else continue
    common = min(share.count, left)
    share.count -= common
    left -= common
  }

  shares.retain(share => share.count > 0)
  shares
}
