// Finds the assignment that covers the most installations, as a maximum flow from demands to
// supplies. The flow isn't proved, so each answer goes through coverage's proved checks.
import graph { Network }
import ./coverage { Bottleneck, Demand, Share, Supply }
import ./plain_search

// Starts from the `earlier` assignment, and only rearranges it if that covers more. No demand ends
// up with fewer covered than it had, unless an upgrade has consumed the units that it was using.
pub fn cover(demands: [Demand], supplies: [Supply], earlier: [Share]) -> List<Share> {
  claim coverage.is_lawful(demands, supplies, result)
  claim coverage.is_best(demands, supplies, result)
  claim if coverage.is_lawful(demands, supplies, earlier) {
    coverage.keeps_covered(demands, earlier, result)
  }

  // Without the plain search, one wrong answer would refuse every later change to the product.
  checked_flow(demands, supplies, earlier) else plain_search.cover(demands, supplies, earlier)
}

// Returns none if the answer fails a check, which would be a bug.
fn checked_flow(demands: [Demand], supplies: [Supply], earlier: [Share]) -> List<Share>? {
  var pairs = entitled_pairs(demands, supplies, earlier)
  _ = extend(demands, supplies, edit pairs, may_rearrange: false)
  why = extend(demands, supplies, edit pairs, may_rearrange: true)
  shares = pairs.filter(pair => pair.count > 0)

  if not coverage.check_lawful(demands, supplies, shares) { return none }
  if not coverage.check_best(demands, supplies, shares, why) { return none }
  if coverage.check_lawful(demands, supplies, earlier) {
    had = coverage.tally_demands(earlier, demands.size)
    for at, covered in coverage.tally_demands(shares, demands.size) {
      if covered < had[at] { return none }
    }
  }

  shares
}

// A share for each demand and each supply that may cover it, with as much of what it had earlier as
// the supply still has units for.
fn entitled_pairs(demands: [Demand], supplies: [Supply], earlier: [Share]) -> List<Share> {
  var had = Map<(Int, Int), Int>()
  for share in earlier {
    had.get_or_insert((share.demand, share.supply), 0) += share.count
  }

  var pairs = List<Share>(), spare = supplies.map(supply => Int(supply.usable()))
  for demand, wanted in demands {
    if wanted.count == 0 { continue }
    for supply, offered in supplies {
      if not offered.rights.allow(wanted) { continue }
      count = min(had.get((demand, supply)) else 0, spare[supply])
      spare[supply] -= count
      pairs.push(Share { demand, supply, count })
    }
  }

  pairs
}

// Sends uncovered installations to spare units. To rearrange, flow may also run back along a pair,
// which moves an installation off that supply and on to another.
fn extend(
  demands: [Demand],
  supplies: [Supply],
  edit pairs: List<Share>,
  may_rearrange: Bool,
) -> Bottleneck {
  // The nodes are the demands, the supplies, the source and the sink.
  first_supply = demands.size
  source = first_supply + supplies.size
  sink = source + 1

  // Edge 2n runs forward along pair n, and edge 2n + 1 runs back.
  var edges = Edges {}
  for pair in pairs {
    edges.add(pair.demand, first_supply + pair.supply, u32.max_value())
    edges.add(first_supply + pair.supply, pair.demand, if may_rearrange { pair.count } else { 0 })
  }

  for at, covered in coverage.tally_demands(pairs, demands.size) {
    edges.add(source, at, demands[at].count - covered)
  }

  for at, used in coverage.tally_supplies(pairs, supplies.size) {
    edges.add(first_supply + at, sink, supplies[at].usable() - used)
  }

  network = Network.from_edges(sink + 1, edges.ends) else panic("there are under 2^30 edges")
  flow = network.max_flow(source, sink, edges.capacities)
  for at, edit pair in pairs {
    pair.count += Int(flow.edge_flows[2 * at]) - Int(flow.edge_flows[2 * at + 1])
  }

  Bottleneck {
    short: copy flow.is_source_side[..first_supply],
    exhausted: copy flow.is_source_side[first_supply..source],
  }
}

type Edges { ends: List<(Int, Int)> = [], capacities: List<u32> = [] }

fn Edges.add(edit self, from: Int, to: Int, capacity: Int) {
  @ends.push((from, to))
  @capacities.push(u32(capacity))
}
