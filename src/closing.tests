import ./coverage { Count, Rights }

fn installed(edition_id: Int, count: Count, subsidiary_id: Int = 1) -> Demand {
  Demand { edition_id, subsidiary_id, count }
}

// A line of an order. Lines are numbered from 1, as they're entered.
data Bought {
  edition_id: Int,
  quantity: Count,
  downgrade_ids: List<Int> = [],
  only: Int? = none,
  upgrades: Int? = none,
}

// One product's lines in force, and an audit's true-up.
data Books {
  lines: List<Line> = [],
  standing: Standing = Standing { held: [], waiting: [] },
  open: List<Demand> = [],
}

// Each of `bought` is an order before the audit, and `evidence` has the line that covered each of
// the audit's installations. The `voided` lines have been voided since.
fn audited(
  bought: [Bought],
  evidence: [(Demand, Int)],
  open: [Demand],
  voided: [Int] = [],
) -> Books {
  var books = Books { open: copy open }
  for line in bought { _ = books.enter([line]) }
  books.lines.retain(line => not voided.has(line.id))

  holdings = evidence.map(((covered, line_id)) => Holding { installed: covered, line_id })
  books.standing = Standing.at_audit(holdings, books.lines)
  books
}

// Returns the order's id, which is also its first line's.
fn Books.enter(edit self, bought: [Bought]) -> Int {
  order_id = (@lines.last()?.id else 0) + 1
  for at, line in bought {
    rights = Rights {
      edition_id: line.edition_id,
      downgrade_ids: line.downgrade_ids,
      subsidiary_ids: if line.only is some(id) { some([id]) } else { none },
    }

    @lines.push(Line {
      id: order_id + at,
      order_id,
      quantity: line.quantity,
      rights,
      upgrades_line_id: line.upgrades,
    })
  }

  order_id
}

// Returns how many of each line the order closes.
fn Books.order(edit self, bought: [Bought]) -> List<Int> {
  order_id = @enter(bought)
  closed = @standing.follow(order_id, @lines, @open)
  for at, count in closed { @open[at].count -= count }

  closed
}

fn line(
  edition_id: Int,
  downgrade_ids: List<Int>,
  quantity: Count,
  upgrades: Int? = none,
) -> Bought {
  Bought { edition_id, quantity, downgrade_ids, upgrades }
}

fn closed(take books: Books, bought: [Bought]) -> List<Int> { books.order(bought) }

test "a purchase closes its own edition's line first, and then those that it can be downgraded to" {
  books = audited([], [], [installed(1, 2), installed(2, 2)])
  expect closed(books, [line(2, [1], 3)]) == [1, 2]
  expect closed(books, [line(2, [], 3)]) == [0, 2]

  could_free =
    audited([line(2, [1], 1)], [(installed(1, 1), 1)], [installed(2, 1), installed(1, 1)])
  expect closed(could_free, [line(1, [], 1)]) == [0, 1]
}

test "a purchase closes a line by freeing a unit that was in use" {
  books = audited([line(2, [1], 1)], [(installed(1, 1), 1)], [installed(2, 1)])
  expect closed(books, [line(1, [], 1)]) == [1]
}

test "an upgrade that's needed for what its old unit covered closes nothing" {
  books = audited([line(1, [], 1)], [(installed(1, 1), 1)], [installed(2, 1)])
  expect closed(books, [line(2, [1], 1, upgrades: 1)]) == [0]
}

test "an upgrade closes a line with the units that can't cover, or aren't needed for, the old ones" {
  books = audited([line(1, [], 3)], [(installed(1, 2), 1)], [installed(2, 5)])
  expect closed(books, [line(2, [], 3, upgrades: 1)]) == [3]
  expect closed(books, [line(2, [1], 3, upgrades: 1)]) == [1]

  has_spare = audited([line(1, [], 2), line(1, [], 1)], [(installed(1, 2), 1)], [installed(2, 5)])
  expect closed(has_spare, [line(2, [1], 2, upgrades: 1)]) == [1]
}

test "an installation that moves to a spare unit is covered by it at the next upgrade" {
  var books = audited([line(1, [], 1), line(1, [], 1)], [(installed(1, 1), 1)], [installed(2, 1)])
  expect books.order([line(3, [], 1, upgrades: 1)]) == [0]
  expect books.order([line(2, [1], 1, upgrades: 2)]) == [0]
}

test "what an upgrade uncovers takes no units of another line's upgrade" {
  evidence = [(installed(1, 1), 1), (installed(2, 1), 2)]
  var books = audited([line(1, [], 1), line(2, [], 1)], evidence, [installed(2, 1)])
  (to_v2, to_v3) = (line(2, [], 1, upgrades: 1), line(3, [], 1, upgrades: 2))
  expect closed(books, [to_v2, to_v3]) == [1] and closed(books, [to_v3, to_v2]) == [1]
  expect books.order([to_v3]) == [0] and books.order([to_v2]) == [1]
}

test "units that are upgraded twice go first to what they covered at the start" {
  var books = audited([line(1, [], 5)], [(installed(1, 5), 1)], [installed(1, 3)])
  (to_v2, to_v3) = (line(2, [], 5, upgrades: 1), line(3, [1], 5, upgrades: 2))
  expect closed(books, [to_v2, to_v3]) == [0]
  expect books.order([to_v2]) == [0] and books.order([to_v3]) == [0]
  expect books.order([line(1, [], 3)]) == [3]
}

test "an order's upgrades of one line keep as many of its installations covered as they can" {
  evidence = [(installed(1, 1), 1), (installed(1, 1, subsidiary_id: 2), 1)]
  only = each(1, 2)
  books = audited([line(1, [], 2)], evidence, [installed(1, 1, subsidiary_id: only)])
  narrow = Bought { ..line(2, [1], 1, upgrades: 1), only }
  expect closed(books, [narrow]) == [0]
  expect closed(books, [line(2, [], 1, upgrades: 1), narrow]) == [0]
}

test "an installation that an order covered takes nothing more once an upgrade uncovers it" {
  var books = audited([], [], [installed(1, 3)])
  expect books.order([line(1, [], 2)]) == [2]
  expect books.order([line(2, [], 2, upgrades: 1)]) == [0]
  expect books.order([line(1, [], 1)]) == [1]
}

test "what an upgrade uncovers takes no purchase, even to free another unit" {
  var books = audited([line(1, [], 1)], [(installed(1, 1), 1)], [installed(2, 2)])
  expect books.order([line(3, [], 1, upgrades: 1)]) == [0]
  expect books.order([line(2, [1], 1)]) == [1]
  expect books.order([line(1, [], 1)]) == [0]
}

test "the evidence says which installation a void uncovered, and which an upgrade" {
  evidence = [(installed(1, 1), 1), (installed(1, 1, subsidiary_id: 2), 2)]
  (voided, at) = (each(1, 2), each(1, 2))
  var books = audited(
    [line(1, [], 1), line(1, [], 1), line(3, [], 1)],
    evidence,
    [installed(1, 1, at)],
    [voided],
  )
  expect books.order([line(2, [], 1, upgrades: 3 - voided)]) == [0]
  expect books.order([Bought { ..line(1, [], 1), only: at }]) == [if at == voided { 0 } else { 1 }]
}

type Few = Int where 0 <= it <= 3

fn most_covered(counts: [Int], lines: [Line]) -> Int {
  wanted = List.filled_by(counts.size, at => installed(at, counts[at]))
  matching.cover(wanted, licenses.supplies(lines), []).sum(share => Int(share.count))
}

test "an order closes all that it can, and takes nothing from what's settled" (
  counts: [(Few, Few); 3],
  lines: [([Bool; 3], Few); 3],
) {
  // The line that covered the settled ones is void, so they have to share the drawn ones.
  drawn = List.filled_by(3, at => line(at, [0, 1, 2].filter(id => lines[at].0[id]), lines[at].1))
  evidence = List.filled_by(3, at => (installed(at, counts[at].0), 1))
  open = List.filled_by(3, at => installed(at, counts[at].1))
  var books = audited([line(2, [0, 1], 9)], evidence, open, voided: [1])
  result = books.order(drawn)

  settled = most_covered(counts.map(count => Int(count.0)), books.lines)
  with_closed = most_covered(List.filled_by(3, at => counts[at].0 + result[at]), books.lines)
  expect with_closed == settled + result.sum()
  expect with_closed == most_covered(counts.map(count => count.0 + count.1), books.lines)
}
