// A plain search for the best assignment, which follows one chain of moves at a time. It's slow,
// but it's proved to find one, so the matching falls back on it.
import ./coverage { Bottleneck, Count, Demand, Share, Supply, uncovered }

pub fn cover(demands: [Demand], supplies: [Supply], earlier: [Share]) -> List<Share> {
  claim terminates

  // A tally would take billions of shares to overflow.
  claim never panics except ["deep recursion", coverage.tally_demands, coverage.tally_supplies]
  claim coverage.is_lawful(demands, supplies, result)
  claim coverage.is_best(demands, supplies, result)
  claim if coverage.is_lawful(demands, supplies, earlier) {
    coverage.keeps_covered(demands, earlier, result)
  }

  var shares = lawful_part(demands, supplies, earlier)
  loop {
    // Each round keeps the rules, and leaves fewer uncovered.
    invariant coverage.is_lawful(demands, supplies, shares)
    decreases uncovered(demands, shares, demands.size)

    shares = cover_more(demands, supplies, shares) else return shares
  }
}

// As much of each share as the rules still allow.
fn lawful_part(demands: [Demand], supplies: [Supply], shares: [Share]) -> List<Share> {
  claim coverage.is_lawful(demands, supplies, result)
  claim if coverage.is_lawful(demands, supplies, shares) { result == shares }

  if coverage.check_lawful(demands, supplies, shares) { return copy shares }

  var kept = List<Share>()
  var wanting = demands.map(it => it.count), spare = supplies.map(it => it.usable())
  for share in shares {
    invariant coverage.is_lawful(demands, supplies, kept)
    invariant wanting.size == demands.size and spare.size == supplies.size
    invariant every at, demand in demands {
      wanting[at] + coverage.covered_of(kept, at) == demand.count
    }

    invariant every at, supply in supplies {
      spare[at] + coverage.used_of(kept, at) + supply.consumed == supply.quantity
    }

    Share { demand, supply, count: had } = share
    if demand >= demands.size or supply >= supplies.size { continue }
    if not supplies[supply].rights.allow(demands[demand]) { continue }
    count = min(had, min(wanting[demand], spare[supply]))
    wanting[demand] -= count
    spare[supply] -= count
    kept.push(Share { demand, supply, count })
  }

  kept
}

// Returns none if no assignment covers more.
fn cover_more(demands: [Demand], supplies: [Supply], shares: [Share]) -> List<Share>? {
  proved require coverage.is_lawful(demands, supplies, shares)
  claim if result is some(more) {
    coverage.is_lawful(demands, supplies, more)
      and coverage.keeps_covered(demands, shares, more)
      and uncovered(demands, more, demands.size) < uncovered(demands, shares, demands.size)
  } else {
    coverage.is_best(demands, supplies, shares)
  }

  covered = coverage.tally_demands(shares, demands.size)
  var seen = Bottleneck {
    short: List.filled(demands.size, false),
    exhausted: List.filled(supplies.size, false),
  }

  for at, demand in demands {
    // Each demand so far is covered in full, or has been marked as short.
    invariant every each in 0..at { seen.short[each] or covered[each] == demands[each].count }

    // What the failed tries have marked is a bottleneck.
    invariant every each in 0..demands.size { coverage.is_confined(demands, supplies, seen, each) }

    // And the short demands use all of its units.
    invariant every each in 0..supplies.size { coverage.is_drained(supplies, shares, seen, each) }

    if seen.short[at] or covered[at] == demand.count { continue }
    if find_units(demands, supplies, shares, at, demand.count - covered[at], edit seen)
        is some((more, _)) {
      proof gain_lowers_uncovered(demands, shares, more, at, demands.size)
      return more
    }
  }

  proof coverage.full_bottleneck_is_best(demands, supplies, seen, shares)
  none
}

proof fn gain_lowers_uncovered(
  demands: [Demand],
  before: [Share],
  after: [Share],
  gainer: Int,
  end: Int,
) {
  require 0 <= end <= demands.size and 0 <= gainer < demands.size
  require coverage.keeps_covered(demands, before, after)
  require coverage.covered_of(before, gainer)
    < coverage.covered_of(after, gainer)
    <= demands[gainer].count
  claim uncovered(demands, after, end) + (if gainer < end { 1 } else { 0 })
    <= uncovered(demands, before, end)

  if end > 0 {
    gain_lowers_uncovered(demands, before, after, gainer, end - 1)
  }
}

// Finds up to `most` more units for a demand. They're spare, or else their installations move to
// others. It doesn't try what's been `seen`, and marks all that it tries.
fn find_units(
  demands: [Demand],
  supplies: [Supply],
  shares: [Share],
  demand: Size,
  most: Count,
  edit seen: Bottleneck,
) -> (List<Share>, Count)? {
  proved require coverage.is_lawful(demands, supplies, shares)
  proved require seen.short.size == demands.size and seen.exhausted.size == supplies.size
  proved require demand < demands.size and not seen.short[demand] and most > 0
  decreases seen.short.count(it => not it)
  claim terminates
  claim has_grown(old seen, seen) and seen.short[demand]
  claim if result is some((more, gain)) {
    0 < gain <= most
      and is_gain(demands, supplies, shares, more, demand, gain)
      and is_untouched(shares, more, old seen)
  } else {
    is_dead_end(demands, supplies, shares, old seen, seen, demand: -1, supply: -1)
  }

  seen.short[demand] = true
  spec entered = seen
  for supply, offered in supplies {
    invariant has_grown(entered, seen)
    invariant is_dead_end(demands, supplies, shares, old seen, seen, demand, supply: -1)
    invariant every each in 0..supply {
      seen.exhausted[each] or not coverage.is_entitled(supplies[each].rights, demands[demand])
    }

    if seen.exhausted[supply] or not offered.rights.allow(demands[demand]) { continue }
    seen.exhausted[supply] = true
    spec tried = seen

    used = shares.sum(it => if it.supply == supply { Int(it.count) } else { 0 })
    if used < offered.usable() {
      count = min(most, offered.usable() - used)
      return (shares + [Share { demand, supply, count }], count)
    }

    for at, share in shares {
      invariant has_grown(tried, seen)
      invariant is_dead_end(demands, supplies, shares, old seen, seen, demand, supply)
      invariant every each in shares[..at] {
        each.supply != supply or each.count == 0 or seen.short[each.demand]
      }

      if share.supply != supply or share.count == 0 or seen.short[share.demand] { continue }

      // allow(deep-input): each level marks another demand, which is an edition at a subsidiary.
      var (more, count) = find_units(
        demands,
        supplies,
        shares,
        share.demand,
        min(most, share.count),
        edit seen,
      ) else continue
      more[at].count -= count
      more.push(Share { demand, supply, count })
      return (more, count)
    }
  }

  none
}

spec fn has_grown(before: Bottleneck, after: Bottleneck) -> Bool {
  after.short.size == before.short.size
    and after.exhausted.size == before.exhausted.size
    and every at, is_short in before.short { after.short[at] or not is_short }
    and every at, is_exhausted in before.exhausted { after.exhausted[at] or not is_exhausted }
}

// One demand has `gain` more covered, which may be more than it has, and the others are as they
// were.
spec fn is_gain(
  demands: [Demand],
  supplies: [Supply],
  before: [Share],
  after: [Share],
  demand: Int,
  gain: Int,
) -> Bool {
  every share in after {
    share.demand < demands.size
      and share.supply < supplies.size
      and coverage.is_entitled(supplies[share.supply].rights, demands[share.demand])
  }
    and every at, supply in supplies {
      coverage.used_of(after, at) + supply.consumed <= supply.quantity
    }
    and every at in 0..demands.size {
      coverage.covered_of(after, at)
        == coverage.covered_of(before, at) + if at == demand { gain } else { 0 }
    }
}

// The shares of the supplies that had been seen are as they were.
spec fn is_untouched(before: [Share], after: [Share], seen: Bottleneck) -> Bool {
  after.size >= before.size and every at, share in before {
    after[at] == share or not coverage.is_marked(seen.exhausted, share.supply)
  }
}

// Nothing that's been marked since `before` leads to a spare unit, apart from the demand and the
// supply that are still being tried.
spec fn is_dead_end(
  demands: [Demand],
  supplies: [Supply],
  shares: [Share],
  before: Bottleneck,
  seen: Bottleneck,
  demand: Int,
  supply: Int,
) -> Bool {
  every at in 0..demands.size {
    at == demand
      or coverage.is_marked(before.short, at)
      or coverage.is_confined(demands, supplies, seen, at)
  }
    and every at in 0..supplies.size {
      at == supply
        or coverage.is_marked(before.exhausted, at)
        or coverage.is_drained(supplies, shares, seen, at)
    }
}
