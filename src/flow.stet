// A maximum flow from demands to supplies, by Dinic's algorithm. A large product has millions of
// pairs that fit, and a general graph takes over 100 bytes for each. This takes 4, and only for the
// demands that it reaches. None of it is proved, so its caller has to check the answer.
import ./coverage { Bottleneck, Demand, Share, Supply }

// Sends uncovered installations to spare units, and returns what's covered besides `fixed`. The
// `movable` ones stay covered, but may make way for others. With none `fixed`, the bottleneck shows
// that no more could be. Earlier demands and supplies are tried first.
pub fn extend(
  demands: [Demand],
  supplies: [Supply],
  fixed: [Share],
  movable: [Share],
) -> (List<Share>, Bottleneck) {
  var flow = Flow(demands, supplies, fixed, movable)
  while flow.spare.any(units => units > 0) {
    var levels = flow.levels(demands, supplies)
    if not levels.has_spare { return (flow.shares(), flow.bottleneck(levels)) }
    for demand in 0..demands.size { flow.send(demand, edit levels) }
  }

  (short, exhausted) = (List.filled(demands.size, true), List.filled(supplies.size, true))
  (flow.shares(), Bottleneck { short, exhausted })
}

// Installations that have a supply's units. They're settled unless this search has put them there.
data Use { demand: Size, count: Int, is_settled: Bool }

// Which of a supply's installations are the first to make way.
fn Use.rank(self) -> (Bool, Size) { (@is_settled, @demand) }

type Flow {
  wanting: List<Int>,         // For each demand, how many are uncovered.
  spare: List<Int>,           // For each supply, how many units are.
  uses: List<List<Use>>,      // For each supply, those that may move, by rank.
  in_play: List<u32> = [],    // The supplies that have a unit which is spare or could be freed.
  fitting: List<List<u32>?>,  // For each demand that's been reached, those of them that fit it.
}

fn Flow.new(demands: [Demand], supplies: [Supply], fixed: [Share], movable: [Share]) -> Flow {
  var flow = Flow {
    wanting: demands.map(it => Int(it.count)),
    spare: supplies.map(it => Int(it.usable())),
    uses: List.filled(supplies.size, List<Use>()),
    fitting: List.filled(demands.size, none),
  }

  for share in movable {
    flow.add_use(share.supply, Use { demand: share.demand, count: share.count, is_settled: true })
  }

  for share in fixed + movable {
    flow.wanting[share.demand] -= share.count
    flow.spare[share.supply] -= share.count
  }

  for at, units in flow.spare {
    if units > 0 or not flow.uses[at].is_empty() { flow.in_play.push(u32(at)) }
  }

  flow
}

// The count may be negative.
fn Flow.add_use(edit self, supply: Size, added: Use) {
  edit uses = @uses[supply]
  at = uses.partition_point(it => it.rank() < added.rank())
  if at == uses.size or uses[at].rank() != added.rank() {
    uses.insert(at, Use { ..added, count: 0 })
  }

  uses[at].count += added.count
  if uses[at].count == 0 { _ = uses.remove(at) }
}

// One for each demand and supply that are matched, in their order.
fn Flow.shares(self) -> List<Share> {
  var of_demand = List.filled(@wanting.size, List<Share>())
  for supply, uses in @uses {
    for use in uses {
      edit shares = of_demand[use.demand]
      if shares.last()?.supply != supply {
        shares.push(Share { demand: use.demand, supply, count: 0 })
      }

      shares[shares.size - 1].count += use.count
    }
  }

  of_demand.flat_map(shares => copy shares)
}

// ## Finding the shortest chains of moves

// How many moves it takes for an uncovered installation to reach each demand and supply. That's
// none for those that it can't, or that have turned out to lead to no spare unit.
type Levels {
  of_demand: List<Int?>,
  of_supply: List<Int?>,
  tried: List<Size>,  // For each demand, how many of its fitting supplies are no use.
  has_spare: Bool = false,
}

// It stops at the first level that has a spare unit.
fn Flow.levels(edit self, demands: [Demand], supplies: [Supply]) -> Levels {
  var levels = Levels {
    of_demand: @wanting.map(count => if count > 0 { some(0) } else { none }),
    of_supply: List.filled(supplies.size, none),
    tried: List.filled(demands.size, 0),
  }

  var frontier = List.filled_by(demands.size, at => Size(at)).filter(at => @wanting[at] > 0)
  for level in 0..demands.size {
    var reached = List<u32>()
    for demand in take frontier {
      if @fitting[demand] is none {
        @fitting[demand] = @in_play.filter(at => supplies[at].rights.allow(demands[demand]))
      }

      for supply in @fitting[demand] else panic("it was just filled") {
        if levels.of_supply[supply] is not none { continue }
        levels.of_supply[supply] = level
        reached.push(supply)
      }
    }

    levels.has_spare = reached.any(supply => @spare[supply] > 0)
    if levels.has_spare or reached.is_empty() { break }

    frontier = []
    for supply in reached {
      for use in @uses[supply] {
        if levels.of_demand[use.demand] is not none { continue }
        levels.of_demand[use.demand] = level + 1
        frontier.push(use.demand)
      }
    }
  }

  levels
}

fn Flow.bottleneck(self, levels: Levels) -> Bottleneck {
  var exhausted = List.filled(@spare.size, true)
  for at in @in_play { exhausted[at] = levels.of_supply[at] is not none }

  Bottleneck { short: levels.of_demand.map(it => it is not none), exhausted }
}

// ## Following them

// Some of a demand's installations take a supply's units from `leaving`, which takes the next step.
data Step { demand: Size, supply: Size, leaving: Use }

// Covers as many of a demand as the shortest chains allow.
fn Flow.send(edit self, start: Size, edit levels: Levels) {
  var chain = List<Step>()
  while @wanting[start] > 0 {
    (demand, level) = (chain.last()?.leaving.demand else start, chain.size)
    supply = @next_supply(demand, level, edit levels) else {
      levels.of_demand[demand] = none
      if chain.pop() is none { return }
      continue
    }

    if @spare[supply] > 0 {
      var count = min(@wanting[start], @spare[supply])
      for step in chain { count = min(count, step.leaving.count) }
      for step in chain {
        @add_use(step.supply, Use { ..step.leaving, count: -count })
        @add_use(step.supply, Use { demand: step.demand, count, is_settled: false })
      }

      @add_use(supply, Use { demand, count, is_settled: false })
      @wanting[start] -= count
      @spare[supply] -= count
      chain.clear()
    } else if @uses[supply].first_where(it => levels.of_demand[it.demand] == level + 1)
        is some(leaving) {
      chain.push(Step { demand, supply, leaving })
    } else {
      levels.of_supply[supply] = none
    }
  }
}

fn Flow.next_supply(self, demand: Size, level: Int, edit levels: Levels) -> Size? {
  fitting = @fitting[demand] else panic("each demand with a level has been reached")
  loop {
    supply = try fitting.get(levels.tried[demand])
    if levels.of_supply[supply] == level { return Size(supply) }
    levels.tried[demand] += 1
  }
}
