// What it means for licenses to cover installations, and a check that an assignment covers as many
// as any could. Installations that are alike are counted together, and so are a line's units.
import sql { Row }

pub type Count = Int where 0 <= it <= 1_000_000_000

// The installations of one edition at one subsidiary. Here and in the matching, one that needs
// several units counts as that many installations.
pub data Demand {
  edition_id: Int,
  subsidiary_id: Int,
  count: Count,
  is_listed: Bool = false,  // Whether a true-up lists them. true_ups.stet says why that matters.
}

pub fn Demand.with_count(self, count: Count) -> Demand { Demand { ..self, count } }

// Installations are alike if their demands have the same kind.
pub fn Demand.kind(self) -> Demand { @with_count(0) }

// What each unit of a purchase line may cover.
pub data Rights is Row {
  edition_id: Int,
  downgrade_ids: List<Int>,
  subsidiary_ids: List<Int>?,  // None permits every subsidiary, including those added later.
}

// A purchase line. Upgrades have consumed some of its units.
pub data Supply { line_id: Int, rights: Rights, quantity: Count, consumed: Count }
  where consumed <= quantity

// `count` of a demand's installations each have a unit of a supply. Both are named by position.
pub data Share { demand: Size, supply: Size, count: Count }

// Why no more can be covered: the `short` demands may only use the `exhausted` supplies.
pub data Bottleneck { short: List<Bool>, exhausted: List<Bool> }

// ## The rules

pub spec fn is_entitled(rights: Rights, demand: Demand) -> Bool {
  has_edition = demand.edition_id == rights.edition_id
    or any id in rights.downgrade_ids { id == demand.edition_id }
  has_subsidiary = if rights.subsidiary_ids is some(ids) {
    any id in ids { id == demand.subsidiary_id }
  } else {
    true
  }

  has_edition and has_subsidiary
}

pub spec fn covered(shares: [Share]) -> Int { shares.sum(share => share.count) }

pub spec fn covered_of(shares: [Share], demand: Int) -> Int {
  shares.sum(share => if share.demand == demand { Int(share.count) } else { 0 })
}

pub spec fn used_of(shares: [Share], supply: Int) -> Int {
  shares.sum(share => if share.supply == supply { Int(share.count) } else { 0 })
}

// How many installations have no unit, among the demands before `end`.
pub spec fn uncovered(demands: [Demand], shares: [Share], end: Int) -> Int {
  if not (0 < end <= demands.size) { return 0 }
  uncovered(demands, shares, end - 1) + max(demands[end - 1].count - covered_of(shares, end - 1), 0)
}

// Every unit that's used is entitled to what it covers, no installation is counted twice, and no
// line gives out more units than its upgrades have left it.
pub spec fn is_lawful(demands: [Demand], supplies: [Supply], shares: [Share]) -> Bool {
  every share in shares {
    share.demand < demands.size
      and share.supply < supplies.size
      and is_entitled(supplies[share.supply].rights, demands[share.demand])
  }
    and every at, demand in demands { covered_of(shares, at) <= demand.count }
    and every at, supply in supplies { used_of(shares, at) + supply.consumed <= supply.quantity }
}

pub spec fn is_best(demands: [Demand], supplies: [Supply], shares: [Share]) -> Bool {
  every other: List<Share> {
    if is_lawful(demands, supplies, other) { covered(other) <= covered(shares) }
  }
}

// No demand has fewer covered than it had, though its installations may have moved.
pub spec fn keeps_covered(demands: [Demand], before: [Share], after: [Share]) -> Bool {
  every at in 0..demands.size { covered_of(before, at) <= covered_of(after, at) }
}

// Each of `parts` has some of the installations of the demand in its position.
pub fn is_part_of(parts: [Demand], demands: [Demand]) -> Bool {
  parts.size == demands.size and every at, part in parts {
    part.kind() == demands[at].kind() and part.count <= demands[at].count
  }
}

// No other assignment uncovers fewer of the installations that `had` a unit.
pub spec fn loses_fewest(
  demands: [Demand],
  had: [Demand],
  supplies: [Supply],
  shares: [Share],
) -> Bool {
  every other: List<Share> {
    if is_lawful(demands, supplies, other) {
      uncovered(had, shares, had.size) <= uncovered(had, other, had.size)
    }
  }
}

// ## The check

pub fn Rights.allow(self, demand: Demand) -> Bool {
  claim result == is_entitled(self, demand)

  if demand.edition_id != @edition_id and not @downgrade_ids.has(demand.edition_id) { return false }
  if @subsidiary_ids is some(ids) { ids.has(demand.subsidiary_id) } else { true }
}

pub fn Supply.usable(self) -> Count { @quantity - @consumed }

pub fn Supply.with_units(self, quantity: Count) -> Supply {
  Supply { ..self, quantity, consumed: 0 }
}

// How many installations of each demand are covered.
pub fn tally_demands(shares: [Share], size: Size) -> List<Int> {
  require shares.all(share => share.demand < size)
  claim result.size == size
  claim every at in 0..size { result[at] == covered_of(shares, at) }

  var totals = List.filled(size, 0)
  for share in shares { totals[share.demand] += share.count }

  totals
}

// How many units of each supply are in use.
pub fn tally_supplies(shares: [Share], size: Size) -> List<Int> {
  require shares.all(share => share.supply < size)
  claim result.size == size
  claim every at in 0..size { result[at] == used_of(shares, at) }

  var totals = List.filled(size, 0)
  for share in shares { totals[share.supply] += share.count }

  totals
}

pub fn check_lawful(demands: [Demand], supplies: [Supply], shares: [Share]) -> Bool {
  claim result == is_lawful(demands, supplies, shares)

  is_each_entitled = shares.all(share => {
    share.demand < demands.size
      and share.supply < supplies.size
      and supplies[share.supply].rights.allow(demands[share.demand])
  })

  if not is_each_entitled { return false }

  (covered_by, used_by) =
    (tally_demands(shares, demands.size), tally_supplies(shares, supplies.size))
  for at, demand in demands {
    if covered_by[at] > demand.count { return false }
  }

  for at, supply in supplies {
    if used_by[at] > supply.usable() { return false }
  }

  true
}

// No assignment covers more than the demands that aren't short, plus the exhausted supplies' units.
// So one that reaches that number is the best.
pub fn check_best(demands: [Demand], supplies: [Supply], shares: [Share], why: Bottleneck) -> Bool {
  claim if result { is_best(demands, supplies, shares) }

  if why.short.size != demands.size or why.exhausted.size != supplies.size { return false }
  for line, supply in supplies {
    invariant every at in 0..demands.size { is_confined(demands, supplies[..line], why, at) }

    if why.exhausted[line] { continue }
    for at, demand in demands {
      if why.short[at] and supply.rights.allow(demand) { return false }
    }
  }

  var limit = 0
  for at, demand in demands {
    // The two loops add up the bound that `bottleneck_limits` proves.
    invariant limit == demand_limit(demands, why, at)

    if not why.short[at] { limit += demand.count }
  }

  for at, supply in supplies {
    if why.exhausted[at] { limit += supply.usable() }
  }

  prove every other: List<Share> {
    if is_lawful(demands, supplies, other) { covered(other) <= limit }
  } by {
    if is_lawful(demands, supplies, other) { bottleneck_limits(demands, supplies, why, other) }
  }

  shares.sum(share => Int(share.count)) == limit
}

// ## Why the check is enough

pub spec fn is_marked(marks: [Bool], at: Int) -> Bool { 0 <= at < marks.size and marks[at] }

pub spec fn is_confined(demands: [Demand], supplies: [Supply], why: Bottleneck, at: Int) -> Bool {
  every line, supply in supplies {
    if 0 <= at < demands.size
        and is_marked(why.short, at)
        and is_entitled(supply.rights, demands[at]) {
      is_marked(why.exhausted, line)
    }
  }
}

// The installations of the demands before `end` that aren't short.
spec fn demand_limit(demands: [Demand], why: Bottleneck, end: Int) -> Int {
  if not (0 < end <= demands.size) { return 0 }
  last = if is_marked(why.short, end - 1) { 0 } else { Int(demands[end - 1].count) }
  demand_limit(demands, why, end - 1) + last
}

// The usable units of the exhausted supplies before `end`.
spec fn supply_limit(supplies: [Supply], why: Bottleneck, end: Int) -> Int {
  if not (0 < end <= supplies.size) { return 0 }
  supply = supplies[end - 1]
  last = if is_marked(why.exhausted, end - 1) { supply.quantity - supply.consumed } else { 0 }
  supply_limit(supplies, why, end - 1) + last
}

spec fn to_unshort(shares: [Share], why: Bottleneck, end: Int) -> Int {
  shares.sum(share => {
    if share.demand < end and not is_marked(why.short, share.demand) { Int(share.count) } else { 0 }
  })
}

spec fn from_exhausted(shares: [Share], why: Bottleneck, end: Int) -> Int {
  shares.sum(share => {
    if share.supply < end and is_marked(why.exhausted, share.supply) { Int(share.count) } else { 0 }
  })
}

proof fn bottleneck_limits(
  demands: [Demand],
  supplies: [Supply],
  why: Bottleneck,
  shares: [Share],
) {
  require is_lawful(demands, supplies, shares)
  require every at in 0..demands.size { is_confined(demands, supplies, why, at) }
  claim covered(shares)
    <= demand_limit(demands, why, demands.size) + supply_limit(supplies, why, supplies.size)

  // Each share goes to a demand that isn't short, or else comes from an exhausted supply.
  prove covered(shares)
    <= to_unshort(shares, why, demands.size) + from_exhausted(shares, why, supplies.size)

  demands_limit_shares(demands, why, shares, demands.size)
  supplies_limit_shares(supplies, why, shares, supplies.size)
}

proof fn demands_limit_shares(demands: [Demand], why: Bottleneck, shares: [Share], end: Int) {
  require 0 <= end <= demands.size
  require every at, demand in demands { covered_of(shares, at) <= demand.count }
  claim to_unshort(shares, why, end) <= demand_limit(demands, why, end)

  if end > 0 { demands_limit_shares(demands, why, shares, end - 1) }
}

proof fn supplies_limit_shares(supplies: [Supply], why: Bottleneck, shares: [Share], end: Int) {
  require 0 <= end <= supplies.size
  require every at, supply in supplies { used_of(shares, at) + supply.consumed <= supply.quantity }
  claim from_exhausted(shares, why, end) <= supply_limit(supplies, why, end)

  if end > 0 { supplies_limit_shares(supplies, why, shares, end - 1) }
}

// ## When an assignment reaches the limit

// If the supply is marked as exhausted, all its units are in use, and by short demands.
pub spec fn is_drained(supplies: [Supply], shares: [Share], why: Bottleneck, at: Int) -> Bool {
  if not (0 <= at < supplies.size and is_marked(why.exhausted, at)) { return true }
  used_of(shares, at) + supplies[at].consumed >= supplies[at].quantity and every share in shares {
    share.supply != at or share.count == 0 or is_marked(why.short, share.demand)
  }
}

pub proof fn full_bottleneck_is_best(
  demands: [Demand],
  supplies: [Supply],
  why: Bottleneck,
  shares: [Share],
) {
  require is_lawful(demands, supplies, shares)
  require every at, demand in demands {
    is_marked(why.short, at) or covered_of(shares, at) == demand.count
  }

  require every at in 0..demands.size { is_confined(demands, supplies, why, at) }
  require every at in 0..supplies.size { is_drained(supplies, shares, why, at) }
  claim is_best(demands, supplies, shares)

  // No share both goes to a demand that isn't short and comes from an exhausted supply.
  prove every share in shares { is_drained(supplies, shares, why, share.supply) }

  shares_fill_demands(demands, why, shares, demands.size)
  shares_drain_supplies(supplies, why, shares, supplies.size)
  prove every other: List<Share> {
    if is_lawful(demands, supplies, other) { covered(other) <= covered(shares) }
  } by {
    if is_lawful(demands, supplies, other) { bottleneck_limits(demands, supplies, why, other) }
  }
}

proof fn shares_fill_demands(demands: [Demand], why: Bottleneck, shares: [Share], end: Int) {
  require 0 <= end <= demands.size
  require every at, demand in demands {
    is_marked(why.short, at) or covered_of(shares, at) == demand.count
  }

  claim to_unshort(shares, why, end) >= demand_limit(demands, why, end)

  if end > 0 { shares_fill_demands(demands, why, shares, end - 1) }
}

proof fn shares_drain_supplies(supplies: [Supply], why: Bottleneck, shares: [Share], end: Int) {
  require 0 <= end <= supplies.size
  require every at in 0..supplies.size { is_drained(supplies, shares, why, at) }
  claim from_exhausted(shares, why, end) >= supply_limit(supplies, why, end)

  if end > 0 { shares_drain_supplies(supplies, why, shares, end - 1) }
}

// ## Why replacing first loses the fewest

pub proof fn replacing_first_loses_fewest(
  demands: [Demand],
  had: [Demand],
  supplies: [Supply],
  replaced: [Share],
  shares: [Share],
) {
  require is_part_of(had, demands) and keeps_covered(demands, replaced, shares)
  require is_lawful(had, supplies, replaced) and is_best(had, supplies, replaced)
  claim loses_fewest(demands, had, supplies, shares)

  // An assignment that lost fewer would beat `replaced`, once it was cut down to what was had.
  prove every other: List<Share> {
    if is_lawful(demands, supplies, other) {
      uncovered(had, shares, had.size) <= uncovered(had, other, had.size)
    }
  } by {
    if is_lawful(demands, supplies, other) {
      spec rival = cut_down(other, had)
      cut_down_is_lawful(demands, had, supplies, other)
      prove covered(rival) <= covered(replaced)
      losses_differ_as_totals(had, replaced, shares, rival, other, had.size)
    }
  }
}

// Leaves out the units that the shares give a demand beyond its count.
spec fn cut_down(shares: [Share], demands: [Demand]) -> [Share] {
  claim result.size <= shares.size

  last = shares.last() else return []
  before = cut_down(shares[..shares.size - 1], demands)
  demand = demands.get(last.demand) else return before
  room = max(demand.count - covered_of(before, last.demand), 0)
  before + [Share { ..last, count: min(last.count, room) }]
}

proof fn cut_down_is_lawful(demands: [Demand], had: [Demand], supplies: [Supply], shares: [Share]) {
  require is_part_of(had, demands) and is_lawful(demands, supplies, shares)

  spec cut = cut_down(shares, had)
  claim every at, demand in had {
    covered_of(cut, at) == min(covered_of(shares, at), demand.count)
  }

  claim every at in 0..supplies.size { used_of(cut, at) <= used_of(shares, at) }
  claim is_lawful(had, supplies, cut)

  if shares.size > 0 {
    cut_down_is_lawful(demands, had, supplies, shares[..shares.size - 1])
  }
}

spec fn covered_before(shares: [Share], end: Int) -> Int {
  shares.sum(share => if share.demand < end { Int(share.count) } else { 0 })
}

proof fn losses_differ_as_totals(
  had: [Demand],
  replaced: [Share],
  shares: [Share],
  rival: [Share],
  other: [Share],
  end: Int,
) {
  require 0 <= end <= had.size
  require every at, demand in had {
    covered_of(replaced, at) <= min(covered_of(shares, at), demand.count)
      and covered_of(rival, at) == min(covered_of(other, at), demand.count)
  }

  claim uncovered(had, shares, end) + covered_before(replaced, end)
    <= uncovered(had, other, end) + covered_before(rival, end)

  if end > 0 {
    losses_differ_as_totals(had, replaced, shares, rival, other, end - 1)
    prove covered_before(rival, end) == covered_before(rival, end - 1) + covered_of(rival, end - 1)
    prove covered_before(replaced, end)
      == covered_before(replaced, end - 1) + covered_of(replaced, end - 1)
  }
}
