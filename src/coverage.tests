const old_edition = 1
const new_edition = 2

// Line 10 is for the new edition, may be downgraded, and has lost one of its 3 units to an upgrade.
// Line 11 is for the old edition, at subsidiary 7 alone.
fn supplies() -> List<Supply> {
  wide = Rights { edition_id: new_edition, downgrade_ids: [old_edition], subsidiary_ids: none }
  narrow = Rights { edition_id: old_edition, downgrade_ids: [], subsidiary_ids: some([7]) }
  [
    Supply { line_id: 10, rights: wide, quantity: 3, consumed: 1 },
    Supply { line_id: 11, rights: narrow, quantity: 2, consumed: 0 },
  ]
}

fn demands() -> List<Demand> {
  [
    Demand { edition_id: old_edition, subsidiary_id: 7, count: 1 },
    Demand { edition_id: new_edition, subsidiary_id: 7, count: 3 },
    Demand { edition_id: old_edition, subsidiary_id: 8, count: 1 },
  ]
}

fn share(demand: Size, supply: Size, count: Count) -> Share { Share { demand, supply, count } }
fn passes(shares: [Share]) -> Bool { check_lawful(demands(), supplies(), shares) }

test "a unit covers its own edition or a listed downgrade, at a permitted subsidiary" {
  expect passes([share(0, 1, 1), share(1, 0, 1), share(2, 0, 1)])
  expect not passes([share(1, 1, 1)])  // a newer edition
  expect not passes([share(2, 1, 1)])  // another subsidiary
}

test "a unit isn't used twice or once it's consumed, and an installation isn't counted twice" {
  expect not passes([share(1, 0, 3)])
  expect not passes([share(1, 0, 2), share(2, 0, 1)])
  expect not passes([share(0, 0, 1), share(0, 1, 1)])
}

test "the best assignment has a bottleneck" {
  why = Bottleneck { short: [false, true, true], exhausted: [true, false] }
  expect check_best(demands(), supplies(), [share(0, 1, 1), share(1, 0, 2)], why)
}

test "no bottleneck excuses an assignment that rearranging would improve" {
  why = Bottleneck {
    short: [each(false, true), each(false, true), each(false, true)],
    exhausted: [each(false, true), each(false, true)],
  }

  expect not check_best(demands(), supplies(), [share(0, 0, 1), share(1, 0, 1)], why)
}
