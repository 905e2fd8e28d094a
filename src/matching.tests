import random
import tasks
import ./coverage { Rights }

// A small world, with three editions and two subsidiaries.
type EditionId = Int where 0 <= it <= 2
type SubsidiaryId = Int where 0 <= it <= 1
type Few = Int where 0 <= it <= 3

data Installed { edition: EditionId, subsidiary: SubsidiaryId, count: Few }

data Bought {
  edition: EditionId,
  downgrades: [Bool; 3],
  only: SubsidiaryId?,
  left: Few,
  consumed: Few,
}

fn Installed.demand(self) -> Demand {
  Demand { edition_id: @edition, subsidiary_id: @subsidiary, count: @count }
}

fn Bought.supply(self) -> Supply {
  rights = Rights {
    edition_id: @edition,
    downgrade_ids: [0, 1, 2].filter(edition => @downgrades[edition]),
    subsidiary_ids: if @only is some(id) { some([id]) } else { none },
  }

  Supply { line_id: 0, rights, quantity: @left + @consumed, consumed: @consumed }
}

// The model: tries each installation on each line that has a unit left, and with none.
fn most_covered(installed: [Installed], edit bought: List<Bought>) -> Int {
  first = installed.first() else return 0
  if first.count == 0 { return most_covered(installed[1..], edit bought) }

  var rest = copy installed
  rest[0].count -= 1
  var best = most_covered(installed[1..], edit bought)
  for at in 0..bought.size {
    line = copy bought[at]
    has_edition = line.edition == first.edition or line.downgrades[first.edition]
    if line.left > 0 and has_edition and (line.only else first.subsidiary) == first.subsidiary {
      bought[at].left -= 1
      best = max(best, 1 + most_covered(rest, edit bought))
      bought[at].left += 1
    }
  }

  best
}

// These tests leave out the plain search, which would make up for a wrong answer.
fn by_flow(demands: [Demand], supplies: [Supply], earlier: [Share]) -> List<Share> {
  checked_flow(demands, supplies, earlier, []) else panic("the flow failed its checks")
}

fn total(shares: [Share]) -> Int { shares.sum(share => Int(share.count)) }

test "covers as many as trying everything does" (installed: [Installed; 3], bought: [Bought; 3]) {
  var lines: List<Bought> = copy bought[..]
  shares = by_flow(installed.map(it => it.demand()), bought.map(it => it.supply()), [])
  expect total(shares) == most_covered(installed, edit lines)
}

test "earlier installations stay covered, and only move if that covers more" (
  installed: [Installed; 4],
  bought: [Bought; 4],
) {
  (demands, supplies) = (installed.map(it => it.demand()), bought.map(it => it.supply()))
  earlier = by_flow(demands[..2], supplies[..3], [])
  later = by_flow(demands, supplies, earlier)
  expect by_flow(demands, supplies, later) == later

  // What's left if no earlier assignment moves.
  var uncovered: List<Installed> = copy installed[..], spare: List<Bought> = copy bought[..]
  for share in earlier {
    uncovered[share.demand].count -= share.count
    spare[share.supply].left -= share.count
  }

  has_moved = earlier.any(share => {
    same = later.filter(it => it.demand == share.demand and it.supply == share.supply)
    total(same) < share.count
  })

  expect has_moved == (total(later) > total(earlier) + most_covered(uncovered, edit spare))

  for at in 0..2 {
    expect total(later.filter(it => it.demand == at))
      >= total(earlier.filter(it => it.demand == at))
  }
}

test "an upgrade may consume units that are in use" (
  installed: [Installed; 3],
  bought: [Bought; 3],
) {
  demands = installed.map(it => it.demand())
  earlier = by_flow(demands, bought.map(it => Supply { ..it.supply(), consumed: 0 }), [])

  var lines: List<Bought> = copy bought[..]
  later = by_flow(demands, bought.map(it => it.supply()), earlier)
  expect total(later) == most_covered(installed, edit lines)
}

test "a replacement makes way for one that's waiting, before an installation that kept its unit does" {
  demands = List.filled_by(3, n => Demand { edition_id: n, subsidiary_id: 0, count: 1 })
  wide = Bought { edition: 2, downgrades: [true, true, false], only: none, left: 2, consumed: 0 }
  supplies = [wide.supply(), Bought { ..wide, edition: 1, left: 1 }.supply()]

  // Demand 1's line is void, and demand 2 is waiting.
  had = demands[..2] + [demands[2].with_count(0)]
  shares = replace_and_cover(demands, had, supplies, [Share { demand: 0, supply: 0, count: 1 }])
  expect shares.map(it => it.supply) == [0, 1, 0]
}

test "the flow passes its checks when some of what it starts from is provisional" (
  installed: [Installed; 6],
  bought: [Bought; 6],
) {
  (demands, supplies) = (installed.map(it => it.demand()), bought.map(it => it.supply()))
  earlier = by_flow(demands[..4], supplies[..4].map(it => Supply { ..it, consumed: 0 }), [])
  replaced = by_flow(demands[..4], supplies, earlier)
  expect checked_flow(demands, supplies, replaced, without(replaced, earlier)) is not none
}

test "a long chain of moves frees a unit" {
  // Line n covers editions n and n - 1, and begins on edition n. Only line 1 covers edition 0.
  demands = List.filled_by(301, n => Demand { edition_id: n, subsidiary_id: 0, count: 1 })
  supplies = List.filled_by(301, at => {
    rights = Rights { edition_id: at + 1, downgrade_ids: [at], subsidiary_ids: none }
    Supply { line_id: at + 1, rights, quantity: 1, consumed: 0 }
  })

  earlier = List.filled_by(300, at => Share { demand: at + 1, supply: at, count: 1 })
  later = by_flow(demands, supplies, earlier)
  expect later == List.filled_by(301, at => Share { demand: at, supply: at, count: 1 })
  expect total(plain_search.cover(demands, supplies, earlier)) == 301
}

test "finds an answer for a product with 500 demands and 2,000 lines" {
  var rng = random.new(1)
  demands = List.filled_by(500, n => {
    Demand { edition_id: n % 10, subsidiary_id: n / 10, count: rng.below(400) }
  })

  supplies = List.filled_by(2_000, line_id => {
    edition_id = rng.below(10)
    rights = Rights {
      edition_id,
      downgrade_ids: List.filled_by(edition_id, older => older),
      subsidiary_ids: if rng.below(4) == 0 { none } else { some([rng.below(50), rng.below(50)]) },
    }

    Supply { line_id, rights, quantity: rng.below(100), consumed: 0 }
  })

  expect total(by_flow(demands, supplies, [])) > 90_000
}

test "the plain search covers as many as the flow, from an assignment that's lost some units" (
  installed: [Installed; 6],
  bought: [Bought; 6],
) {
  (demands, supplies) = (installed.map(it => it.demand()), bought.map(it => it.supply()))
  earlier = by_flow(demands[..3], supplies[..4].map(it => Supply { ..it, consumed: 0 }), [])
  expect total(plain_search.cover(demands, supplies, earlier))
    == total(by_flow(demands, supplies, earlier))
}

test "800 demands and 10,000 lines take little memory, even if few lines have the same rights" {
  set_time_limit(120s)
  (count, had_units) = (each(1, 13), each(false, true))
  demands = List.filled_by(800, n => Demand { edition_id: n % 20, subsidiary_id: n / 20, count })

  // Each line leaves out one edition and two subsidiaries.
  supplies = List.filled_by(10_000, line_id => {
    (skipped, near, far) = (line_id % 19, line_id % 23, 23 + line_id % 17)
    rights = Rights {
      edition_id: 19,
      downgrade_ids: List.filled_by(19, id => id).filter(id => id != skipped),
      subsidiary_ids: List.filled_by(40, id => id).filter(id => id != near and id != far),
    }

    Supply { line_id, rights, quantity: 1, consumed: 0 }
  })

  covered = tasks.isolated(limits: tasks.Limits { memory: 100 << 20 }, () => {
    earlier = if had_units { by_flow(demands, supplies[..9_800], []) } else { [] }
    total(by_flow(demands, supplies, earlier))
  })

  expect covered == min(800 * count, 10_000)
}
