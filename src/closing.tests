fn owed(edition_id: Int, settled: Count, open: Count) -> Owed {
  Owed { edition_id, subsidiary_id: 1, settled, open }
}

fn line(edition_id: Int, downgrade_ids: List<Int>, quantity: Count, consumed: Count = 0) -> Supply {
  rights = Rights { edition_id, downgrade_ids, subsidiary_ids: none }
  Supply { line_id: 0, rights, quantity, consumed }
}

// The last supply is the one that was just bought.
fn closed(all_owed: [Owed], supplies: [Supply]) -> List<Int> {
  closed_by(all_owed, supplies, supplies.last_items(1).map(supply => copy supply.rights))
}

test "a purchase closes its own edition's line first, and then those that it can be downgraded to" {
  expect closed([owed(1, 0, 2), owed(2, 0, 2)], [line(2, [1], 3)]) == [1, 2]
  expect closed([owed(1, 0, 2), owed(2, 0, 2)], [line(2, [], 3)]) == [0, 2]
  expect closed([owed(2, 0, 1), owed(1, 1, 1)], [line(2, [1], 1), line(1, [], 1)]) == [0, 1]
}

test "a purchase closes a line by freeing a unit that was in use" {
  expect closed([owed(1, 1, 0), owed(2, 0, 1)], [line(2, [1], 1), line(1, [], 1)]) == [0, 1]
}

test "an upgrade that's needed for what its old unit covered closes nothing" {
  expect closed([owed(1, 1, 0), owed(2, 0, 1)], [line(1, [], 1, consumed: 1), line(2, [1], 1)])
    == [0, 0]
}

type Few = Int where 0 <= it <= 3

fn most_covered(counts: [Int], supplies: [Supply]) -> Int {
  wanted = List.filled_by(counts.size, at => owed(at, 0, 0).demand(counts[at]))
  matching.cover(wanted, supplies, []).sum(share => Int(share.count))
}

test "an order closes all that it can, and takes nothing from what's settled" (
  counts: [(Few, Few); 3],
  lines: [([Bool; 3], Few); 3],
) {
  all_owed = List.filled_by(3, at => owed(at, counts[at].0, counts[at].1))
  supplies = List.filled_by(3, at => line(at, [0, 1, 2].filter(id => lines[at].0[id]), lines[at].1))
  result = closed(all_owed, supplies)

  settled = most_covered(counts.map(count => Int(count.0)), supplies)
  with_closed = most_covered(List.filled_by(3, at => counts[at].0 + result[at]), supplies)
  expect with_closed == settled + result.sum()
  expect with_closed == most_covered(counts.map(count => count.0 + count.1), supplies)
}
