import random
import ./coverage { Count, Rights }

fn installed(edition_id: Int, count: Count, subsidiary_id: Int = 1) -> Demand {
  Demand { edition_id, subsidiary_id, count }
}

// A line of an order. Lines are numbered from 1, as they're entered.
data Bought {
  edition_id: Int,
  quantity: Count,
  downgrade_ids: List<Int> = [],
  only: Int? = none,
  upgrades: Int? = none,
}

// One product's lines in force, and an audit's true-up.
data Books {
  lines: List<Line> = [],
  last_line_id: Int = 0,
  standing: Standing = Standing.at_audit([], []),
  open: List<Demand> = [],
}

// Each of `bought` is an order before the audit, and `evidence` has the line that covered each of
// the audit's installations. The `voided` lines have been voided since.
fn audited(
  bought: [Bought],
  evidence: [(Demand, Int)],
  open: [Demand],
  voided: [Int] = [],
) -> Books {
  var books = Books { open: open.map(it => Demand { ..it, is_listed: true }) }
  for line in bought { _ = books.enter([line]) }
  books.lines.retain(line => not voided.has(line.id))

  holdings = evidence.map(((covered, line_id)) => Holding { installed: covered, line_id })
  books.standing = Standing.at_audit(holdings, books.lines)
  books
}

// Returns the order's id, which is also its first line's.
fn Books.enter(edit self, bought: [Bought]) -> Int {
  order_id = @last_line_id + 1
  @last_line_id += bought.size
  for at, line in bought {
    rights = Rights {
      edition_id: line.edition_id,
      downgrade_ids: line.downgrade_ids,
      subsidiary_ids: if line.only is some(id) { some([id]) } else { none },
    }

    @lines.push(Line {
      id: order_id + at,
      order_id,
      quantity: line.quantity,
      rights,
      upgrades_line_id: line.upgrades,
    })
  }

  order_id
}

// Returns how many of each line the order closes.
fn Books.order(edit self, bought: [Bought]) -> List<Int> {
  order_id = @enter(bought)
  closed = @standing.follow(order_id, @lines, @open)
  for at, count in closed { @open[at].count -= count }

  closed
}

fn line(
  edition_id: Int,
  downgrade_ids: List<Int>,
  quantity: Count,
  upgrades: Int? = none,
) -> Bought {
  Bought { edition_id, quantity, downgrade_ids, upgrades }
}

fn closed(take books: Books, bought: [Bought]) -> List<Int> { books.order(bought) }

test "a purchase closes its own edition's line first, and then those that it can be downgraded to" {
  books = audited([], [], [installed(1, 2), installed(2, 2)])
  expect closed(books, [line(2, [1], 3)]) == [1, 2]
  expect closed(books, [line(2, [], 3)]) == [0, 2]

  could_free =
    audited([line(2, [1], 1)], [(installed(1, 1), 1)], [installed(2, 1), installed(1, 1)])
  expect closed(could_free, [line(1, [], 1)]) == [0, 1]
}

test "a purchase closes a line by freeing a unit that was in use" {
  books = audited([line(2, [1], 1)], [(installed(1, 1), 1)], [installed(2, 1)])
  expect closed(books, [line(1, [], 1)]) == [1]
}

test "an upgrade that's needed for what its old unit covered closes nothing" {
  books = audited([line(1, [], 1)], [(installed(1, 1), 1)], [installed(2, 1)])
  expect closed(books, [line(2, [1], 1, upgrades: 1)]) == [0]
}

test "an upgrade closes a line with the units that can't cover, or aren't needed for, the old ones" {
  books = audited([line(1, [], 3)], [(installed(1, 2), 1)], [installed(2, 5)])
  expect closed(books, [line(2, [], 3, upgrades: 1)]) == [3]
  expect closed(books, [line(2, [1], 3, upgrades: 1)]) == [1]

  has_spare = audited([line(1, [], 2), line(1, [], 1)], [(installed(1, 2), 1)], [installed(2, 5)])
  expect closed(has_spare, [line(2, [1], 2, upgrades: 1)]) == [1]
}

test "an installation that moves to a spare unit is covered by it at the next upgrade" {
  var books = audited([line(1, [], 1), line(1, [], 1)], [(installed(1, 1), 1)], [installed(2, 1)])
  expect books.order([line(3, [], 1, upgrades: 1)]) == [0]
  expect books.order([line(2, [1], 1, upgrades: 2)]) == [0]
}

test "an installation that an upgrade keeps covered by freeing a unit hasn't lost its license" {
  evidence = [(installed(1, 1), 1), (installed(2, 1), 2)]
  var books = audited([line(2, [1], 1), line(2, [1], 1)], evidence, [installed(4, 1)])
  expect books.order([line(3, [2], 1, upgrades: 1)]) == [0]
  expect books.order([line(4, [1, 2], 1, upgrades: 2)]) == [0]
}

test "what an upgrade uncovers takes no units of another line's upgrade" {
  evidence = [(installed(1, 1), 1), (installed(2, 1), 2)]
  var books = audited([line(1, [], 1), line(2, [], 1)], evidence, [installed(2, 1)])
  (to_v2, to_v3) = (line(2, [], 1, upgrades: 1), line(3, [], 1, upgrades: 2))
  expect closed(books, [to_v2, to_v3]) == [1] and closed(books, [to_v3, to_v2]) == [1]
  expect books.order([to_v3]) == [0] and books.order([to_v2]) == [1]
}

test "units that are upgraded twice go first to what they covered at the start" {
  var books = audited([line(1, [], 5)], [(installed(1, 5), 1)], [installed(1, 3)])
  (to_v2, to_v3) = (line(2, [], 5, upgrades: 1), line(3, [1], 5, upgrades: 2))
  expect closed(books, [to_v2, to_v3]) == [0]
  expect books.order([to_v2]) == [0] and books.order([to_v3]) == [0]
  expect books.order([line(1, [], 3)]) == [3]
}

test "an order's upgrades of one line keep as many of its installations covered as they can" {
  evidence = [(installed(1, 1), 1), (installed(1, 1, subsidiary_id: 2), 1)]
  only = each(1, 2)
  books = audited([line(1, [], 2)], evidence, [installed(1, 1, subsidiary_id: only)])
  narrow = Bought { ..line(2, [1], 1, upgrades: 1), only }
  expect closed(books, [narrow]) == [0]
  expect closed(books, [line(2, [], 1, upgrades: 1), narrow]) == [0]
}

test "an installation that an order covered takes nothing more once an upgrade uncovers it" {
  var books = audited([], [], [installed(1, 3)])
  expect books.order([line(1, [], 2)]) == [2]
  expect books.order([line(2, [], 2, upgrades: 1)]) == [0]
  expect books.order([line(1, [], 1)]) == [1]
}

test "what an upgrade uncovers takes no purchase, even to free another unit" {
  var books = audited([line(1, [], 1)], [(installed(1, 1), 1)], [installed(2, 2)])
  expect books.order([line(3, [], 1, upgrades: 1)]) == [0]
  expect books.order([line(2, [1], 1)]) == [1]
  expect books.order([line(1, [], 1)]) == [0]
}

test "the evidence says which installation a void uncovered, and which an upgrade" {
  evidence = [(installed(1, 1), 1), (installed(1, 1, subsidiary_id: 2), 2)]
  (voided, at) = (each(1, 2), each(1, 2))
  var books = audited([line(1, [], 1), line(1, [], 1)], evidence, [installed(1, 1, at)], [voided])
  expect books.order([line(2, [], 1, upgrades: 3 - voided)]) == [0]
  expect books.order([Bought { ..line(1, [], 1), only: at }]) == [if at == voided { 0 } else { 1 }]
}

test "an upgrade of the spare units that made up for a void makes up for it, before it closes lines" {
  bought = [line(1, [], 1), line(1, [], 1), line(2, [1], 1)]
  evidence = [(installed(1, 1), 1), (installed(2, 1), 3)]
  books = audited(bought, evidence, [installed(3, 1)], voided: [1])
  expect closed(books, [line(3, [2], 1, upgrades: 2)]) == [0]
  expect closed(books, [line(3, [], 1, upgrades: 2)]) == [1]
}

test "a checkpoint that an earlier release saved is read, with its stand-ins as ordinary units" {
  covered = `{"edition_id":1,"subsidiary_id":1,"count":1,"is_listed":false}`
  saved = `{"shown_in_use":[[1,1]],"held":[`
    + `{"installed":`
    + covered
    + `,"source":{"line_id":1,"is_stand_in":false}},`
    + `{"installed":`
    + covered
    + `,"source":{"line_id":1,"is_stand_in":true}}`
    + `],"waiting":[],"lost":[],"standing_in":[1]}`
  var books = audited([line(1, [], 2)], [], [installed(2, 2)])
  books.standing = json.decode_saved<Standing>(saved)
  expect books.standing.standing_in == [1]
  expect books.order([line(2, [1], 2, upgrades: 1)]) == [0]
  expect books.order([line(1, [], 1)]) == [1]
}

type Few = Int where 0 <= it <= 3

fn most_covered(counts: [Int], lines: [Line]) -> Int {
  wanted = List.filled_by(counts.size, at => installed(at, counts[at]))
  matching.cover(wanted, licenses.supplies(lines), []).sum(share => Int(share.count))
}

test "an order closes all that it can, and takes nothing from what's settled" (
  counts: [(Few, Few); 3],
  lines: [([Bool; 3], Few); 3],
) {
  // The line that covered the settled ones is void, so they have to share the drawn ones.
  drawn = List.filled_by(3, at => line(at, [0, 1, 2].filter(id => lines[at].0[id]), lines[at].1))
  evidence = List.filled_by(3, at => (installed(at, counts[at].0), 1))
  open = List.filled_by(3, at => installed(at, counts[at].1))
  var books = audited([line(2, [0, 1], 9)], evidence, open, voided: [1])
  result = books.order(drawn)

  settled = most_covered(counts.map(count => Int(count.0)), books.lines)
  with_closed = most_covered(List.filled_by(3, at => counts[at].0 + result[at]), books.lines)
  expect with_closed == settled + result.sum()
  expect with_closed == most_covered(counts.map(count => count.0 + count.1), books.lines)
}

// ## Drawn audits, with three editions and two subsidiaries

type Edition = Int where 0 <= it <= 2
type Subsidiary = Int where 1 <= it <= 2
type Units = Int where 1 <= it <= 3

data DrawnLine {
  edition: Edition,
  downgrades: [Bool; 2],
  only: Subsidiary?,
  units: Units,
  base: Few?,
}

// True means that it's voided.
data DrawnAudit { bought: [(DrawnLine, Bool); 4], counts: [Few; 6] }
type DrawnOrders = [(DrawnLine, DrawnLine?); 3]

// Each line that has a `base` upgrades one of the lines that it may, if there are any.
fn Books.drawn(self, drawn: [DrawnLine]) -> List<Bought> {
  var after = copy self, bought = List<Bought>()
  for each in drawn {
    older = [0, 1].filter(id => id < each.edition and each.downgrades[id])
    var next = Bought { ..line(each.edition, older, each.units), only: each.only }
    bases = licenses.supplies(after.lines)
      .filter(it => it.rights.edition_id < each.edition and it.usable() > 0)
    if each.base is some(n) and not bases.is_empty() {
      next.upgrades = bases[n % bases.size].line_id
      next.quantity = min(next.quantity, bases[n % bases.size].usable())
    }

    _ = after.enter([next])
    bought.push(next)
  }

  bought
}

fn DrawnAudit.demands(self) -> List<Demand> {
  List.filled_by(6, at => installed(at % 3, @counts[at], 1 + at / 3))
}

// Returns the books after the voids. No upgrade is voided, since its true-up is then left alone.
fn DrawnAudit.books(self, has_voids: Bool) -> Books {
  var before = Books {}, bought = List<Bought>(), voided = List<Int>()
  for (each, _) in @bought {
    bought.append(before.drawn([each]))
    _ = before.enter(bought.last_items(1))
  }

  for at, each in before.lines {
    is_upgraded = before.lines.any(it => it.upgrades_line_id == each.id)
    is_voidable = each.upgrades_line_id is none and not is_upgraded
    if has_voids and @bought[at].1 and is_voidable { voided.push(each.id) }
  }

  supplies = licenses.supplies(before.lines)
  var open = @demands(), evidence = List<(Demand, Int)>()
  for share in matching.cover(@demands(), supplies, []) {
    evidence.push((open[share.demand].with_count(share.count), supplies[share.supply].line_id))
    open[share.demand].count -= share.count
  }

  audited(bought, evidence, open, voided)
}

fn both(order: (DrawnLine, DrawnLine?)) -> List<DrawnLine> {
  if order.1 is some(second) { [order.0, second] } else { [order.0] }
}

fn total_covered(demands: [Demand], supplies: [Supply]) -> Int {
  matching.cover(demands, supplies, []).sum(share => Int(share.count))
}

test "an order closes no more than its own units could cover of the audit's installations" (
  audit: DrawnAudit,
  orders: DrawnOrders,
) {
  var books = audit.books(has_voids: true)
  for order in orders {
    bought = books.drawn(both(order))
    closed_now = books.order(bought).sum()
    own = licenses.supplies(books.lines).last_items(bought.size).map(it => copy it)
    expect closed_now <= total_covered(audit.demands(), own)
  }
}

test "with nothing voided, each unit that's bought for a line closes one, after any upgrades" (
  audit: DrawnAudit,
  orders: DrawnOrders,
) {
  var books = audit.books(has_voids: false)
  for order in orders { _ = books.order(books.drawn(both(order))) }

  for at, listed in copy books.open {
    exact = Bought {
      edition_id: listed.edition_id,
      quantity: listed.count,
      only: listed.subsidiary_id,
    }

    expect books.order([exact])[at] == listed.count
  }
}

test "with nothing voided or lost, what's open is the smallest shortfall of the audit's installations" (
  audit: DrawnAudit,
  orders: DrawnOrders,
) {
  var books = audit.books(has_voids: false)
  for order in orders {
    _ = books.order(books.drawn(both(order)))
    if not books.standing.lost.is_empty() { return }

    shortfall = audit.counts.sum(count => Int(count))
      - total_covered(audit.demands(), licenses.supplies(books.lines))
    expect books.open.sum(it => Int(it.count)) == shortfall
  }
}

test "the same purchases close nothing when they're voided and entered again, in any orders" {
  var rng = random.new(1)
  for _ in 0..2_000 {
    audit = draw_audit(edit rng)
    var books = audit.books(has_voids: true)
    var again = audit.books(has_voids: false).lines
      .filter(it => not books.lines.has(it))
      .map(each => Bought {
        edition_id: each.rights.edition_id,
        quantity: each.quantity,
        downgrade_ids: each.rights.downgrade_ids,
        only: each.rights.subsidiary_ids.map(ids => ids[0]),
      })

    rng.shuffle(edit again)
    for bought in again.chunks(1 + rng.below(4)) { expect books.order(bought).sum() == 0 }
  }
}

// Few generated audits have a void that moves other installations, so this draws many quickly.
fn draw_audit(edit rng: random.Rng) -> DrawnAudit {
  var audit = DrawnAudit { bought: [(draw_line(edit rng), false); 4], counts: [0; 6] }
  for edit each in audit.bought { each = (draw_line(edit rng), rng.below(3) == 0) }
  for edit count in audit.counts { count = rng.below(4) }

  audit
}

fn draw_line(edit rng: random.Rng) -> DrawnLine {
  DrawnLine {
    edition: rng.below(3),
    downgrades: [rng.below(2) == 0, rng.below(2) == 0],
    only: if rng.below(3) == 0 { 1 + rng.below(2) } else { none },
    units: 1 + rng.below(3),
    base: if rng.below(2) == 0 { rng.below(4) } else { none },
  }
}

// ## Units that are upgraded again

test "a unit that's upgraded again frees one for the installation that lost it, by any number of moves" {
  // Line n covers editions n and n - 1, and is in use for edition n. Edition 99 is one short.
  bought = List.filled_by(99, at => line(at + 1, [at], 1))
  var books =
    audited(bought, List.filled_by(99, at => (installed(at + 1, 1), at + 1)), [installed(99, 1)])
  expect books.order([line(100, [], 1, upgrades: 1)]) == [0]
  expect books.order([line(101, [99], 1, upgrades: 100)]) == [0]
  expect books.order([line(1, [], 1)]) == [1]
}

test "a unit that's upgraded again frees none for what another unit's upgrade uncovered" {
  bought = [line(0, [], 1), line(1, [], 1), line(2, [1], 1)]
  evidence = [(installed(0, 1), 1), (installed(1, 1), 2), (installed(2, 1), 3)]
  var books = audited(bought, evidence, [installed(2, 1)])
  expect books.order([line(3, [], 1, upgrades: 1), line(3, [], 1, upgrades: 2)]) == [0]
  expect closed(books, [line(4, [2], 1, upgrades: 4), line(4, [], 1, upgrades: 5)]) == [1]
  expect closed(books, [line(4, [], 1, upgrades: 4), line(4, [2], 1, upgrades: 5)]) == [0]
}

test "for what it uncovers itself, an upgrade frees no unit of a line that it didn't come from" {
  evidence = [(installed(1, 1), 1), (installed(2, 1), 2)]
  var books = audited([line(1, [], 1), line(2, [1], 1)], evidence, [installed(3, 1)])
  expect closed(books, [line(3, [1], 1, upgrades: 1)]) == [0]
  expect books.order([line(2, [], 1, upgrades: 1)]) == [0]
  expect books.order([line(3, [1], 1, upgrades: 3)]) == [1]
}

// An upgrade of some of `base`'s units to the next edition, with any rights.
fn draw_upgrade(edit rng: random.Rng, base: Supply) -> Bought {
  var upgrade = line(base.rights.edition_id + 1, [], 1 + rng.below(base.usable()), base.line_id)
  for older in 0..upgrade.edition_id {
    if rng.below(2) == 0 { upgrade.downgrade_ids.push(older) }
  }

  if rng.below(2) == 0 { upgrade.only = 1 + rng.below(2) }
  upgrade
}

fn Books.newest(self) -> Supply { licenses.supplies(@lines).last() else panic("it has a line") }

test "units that are upgraded again close just what they cover beyond those that they had uncovered" {
  var rng = random.new(1)
  for _ in 0..4_000 {
    var books = draw_audit(edit rng).books(has_voids: false)
    covered = books.standing.held.map(it => it.installed)
    bases = licenses.supplies(books.lines).filter(it => it.usable() > 0)

    // The first step is for a subsidiary that has no installations.
    first = Bought { ..draw_upgrade(edit rng, bases[rng.below(bases.size)]), only: 3 }
    expect books.order([first]).sum() == 0

    listed = copy books.open
    closed_now = books.order([draw_upgrade(edit rng, books.newest())]).sum()
    supplies = licenses.supplies(books.lines)
    expect closed_now
      == total_covered(covered + listed, supplies) - total_covered(covered, supplies)
  }
}

test "a line's upgrades close as much as going straight does, unless an earlier step closed some" {
  var rng = random.new(1)
  for _ in 0..4_000 {
    // A product's only line covers these, and as many others are waiting.
    kinds = List.filled_by(6, _ => installed(rng.below(2), 1, 1 + rng.below(2)))
    start = audited([line(1, [0], 3)], kinds[..3].map(it => (it, 1)), kinds[3..])

    var books = copy start
    quantity = 1 + rng.below(3)
    for _ in 0..3 {
      upgrade = Bought { ..draw_upgrade(edit rng, books.newest()), quantity }
      closed_now = books.order([upgrade]).sum()
      expect closed_now == closed(start, [Bought { ..upgrade, upgrades: 1 }]).sum()
      if closed_now > 0 { break }
    }
  }
}
