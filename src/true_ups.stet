// An audit's true-up is the order for its shortfall. Once the audit is signed, later purchases
// close its lines.
import error
import format { Flat }
import json { Json }
import sql { Row }
import server/db { Tx }
import server/http
import server/verbs { Verbs }
import ./access { Bearer, Office, Purchaser }
import ./catalog { Subject }
import ./checkpoints
import ./closing { Holding, Standing }
import ./coverage { Count, Demand }
import ./licenses

pub fn add_routes(edit router: http.Router<Bearer>) {
  router.query("GET /audits/:id/true-up", show_true_up)
}

// ## Outdated lines

// Once an upgrade that was in force at an audit is void, a correction can't be told from a
// purchase. So no later order closes that audit's lines for the product. The order that's being
// voided was in force at every audit since it was entered.
pub fn mark_outdated(purchaser: Purchaser, edit tx: Tx, voided_id: Int) {
  tx.execute("""
    insert into {access.outdated_to_edit(purchaser)} (audit_id, product_id)
    select distinct audit.id, edition.product_id from {access.lines()}
    join {access.editions()} on edition.id = purchase_line.edition_id
    join {access.audits()} on audit.last_order_id >= purchase_line.order_id
    where purchase_line.order_id = {voided_id} and purchase_line.upgrades_line_id is not null
    on conflict do nothing
    """)
}

// ## Closing lines

// Some of an audit's installations of one edition at one subsidiary.
data Counted is Row { edition_id: Int, subsidiary_id: Int, count: Count }

// The matching counts installations that are alike as one demand, and tries earlier demands first.
// Those that a true-up lists are kept apart from those that its audit covered, or a line would take
// their place, and be closed ahead of the lines before it. Checkpoints store which kind each is.
fn Counted.as_listed(self) -> Demand { Demand { ..@as_covered(), is_listed: true } }

fn Counted.as_covered(self) -> Demand {
  Demand { edition_id: @edition_id, subsidiary_id: @subsidiary_id, count: @count }
}

// A line of a true-up, with how much of it is open.
data Tally is Row { id: Int, audit_id: Int, product_id: Int, last_order_id: Int, open: Counted }

data Closing is Row { tally_id: Int, order_id: Int, quantity: Int }

// Works out what a product's lines in `first_order_id` and each later order close. For a new order,
// that's just the one. For a void one, it's as if the later ones had been entered without it. An
// outdated line isn't worked out again, and only loses what the void order itself had closed.
pub fn close_from(purchaser: Purchaser, edit tx: Tx, product_id: Int, first_order_id: Int) {
  outdated_ids =
    tx.all<Int>("select audit_id from {access.outdated()} where product_id = {product_id}")
  reopen(purchaser, edit tx, product_id, "order_id = {first_order_id}")
  reopen(purchaser, edit tx, product_id, "order_id > {first_order_id}", except_audits: outdated_ids)
  checkpoints.discard_from(purchaser, edit tx, product_id, first_order_id)

  lines = licenses.of_product(edit tx, product_id)
  for audit_id, tallies in tallies_of(edit tx, product_id).group_by(it => it.audit_id) {
    if outdated_ids.has(audit_id) { continue }
    follow_orders(purchaser, edit tx, first_order_id, tallies, lines)
  }
}

// Deletes what the chosen `orders` closed of a product. With one statement for both of its calls,
// voiding an order that had closed 32,000 lines took 50% longer.
fn reopen(
  purchaser: Purchaser,
  edit tx: Tx,
  product_id: Int,
  orders: sql.Where<access.Closings>,
  except_audits: [Int] = [],
) {
  tx.execute("""
    delete from {access.closings_to_edit(purchaser)} where {orders} and tally_id in (
      select tally.id from {access.tallies()} tally
      join {access.editions()} on edition.id = tally.edition_id
      where edition.product_id = {product_id} and tally.audit_id <> all({except_audits}))
    """)
}

// Saves what each order from `first_order_id` on closes of one audit's `tallies`.
fn follow_orders(
  purchaser: Purchaser,
  edit tx: Tx,
  first_order_id: Int,
  tallies: [Tally],
  lines: [licenses.Line],
) {
  Tally { audit_id, product_id, last_order_id, .. } = tallies[0]
  var open = tallies.map(tally => tally.open.as_listed())
  order_ids = orders_after(lines, max(last_order_id, first_order_id - 1))
  if order_ids.is_empty() or open.all(line => line.count == 0) { return }

  var standing = standing_before(purchaser, edit tx, order_ids[0], tallies, lines)
  var saver = checkpoints.Saver(product_id, audit_id)
  for order_id in order_ids {
    closed = standing.follow(order_id, licenses.up_to(lines, order_id), open)
    save_closings(purchaser, edit tx, order_id, tallies, closed)
    for at, quantity in closed { open[at].count -= quantity }
    if open.all(line => line.count == 0) { return }

    saver.save_if_due(purchaser, edit tx, order_id, standing, lines)
  }
}

fn save_closings(
  purchaser: Purchaser,
  edit tx: Tx,
  order_id: Int,
  tallies: [Tally],
  closed: [Int],
) {
  var rows = List<Closing>()
  for at, quantity in closed {
    if quantity > 0 {
      rows.push(Closing { tally_id: tallies[at].id, order_id, quantity })
    }
  }

  _ = tx.insert_all(access.closings_to_edit(purchaser), rows)
}

fn orders_after(lines: [licenses.Line], order_id: Int) -> List<Int> {
  Set.of(lines.map(line => line.order_id).filter(id => id > order_id)).keys()
}

// A product's lines in the true-ups of the signed audits.
fn tallies_of(edit tx: Tx, product_id: Int) -> List<Tally> {
  tx.all<Tally>("""
    select tally.id, audit_id, product_id, last_order_id, edition_id, subsidiary_id,
      uncovered - closed as count
    from {access.tallies()} tally
    join {access.audits()} on audit.id = tally.audit_id
    join {access.editions()} on edition.id = tally.edition_id
    cross join lateral (
      select coalesce(sum(quantity), 0)::bigint as closed from {access.closings()}
      where closing.tally_id = tally.id) so_far
    where audit.status = 'signed' and edition.product_id = {product_id} and uncovered > 0
    order by tally.id
    """)
}

// Starts from the audit's latest checkpoint, or else its evidence. Any orders between that and
// `order_id` keep what they closed, even if a release with other rules worked that out.
fn standing_before(
  purchaser: Purchaser,
  edit tx: Tx,
  order_id: Int,
  tallies: [Tally],
  lines: [licenses.Line],
) -> Standing {
  Tally { audit_id, product_id, last_order_id, .. } = tallies[0]
  var (since, standing) = checkpoints.latest(purchaser, edit tx, product_id, audit_id, lines) else {
    evidence = evidence_of(edit tx, audit_id, product_id)
    (last_order_id, Standing.at_audit(evidence, licenses.up_to(lines, last_order_id)))
  }

  for earlier in orders_after(lines, since).filter(id => id < order_id) {
    closed = tx.all<Counted>("""
      select edition_id, subsidiary_id, quantity as count from {access.closings()}
      join {access.tallies()} tally on tally.id = closing.tally_id
      where order_id = {earlier} and tally.id = any({tallies.map(tally => tally.id)})
      order by tally.id
      """)
    _ = standing.follow(earlier, licenses.up_to(lines, earlier), closed.map(it => it.as_listed()))
  }

  standing
}

data CoveredRow is Row { installed: Counted, line_id: Int }

// How many units each line gave a product's installations in an audit.
fn evidence_of(edit tx: Tx, audit_id: Int, product_id: Int) -> List<Holding> {
  // These include void lines. They're read first so that the next statement can use an index.
  line_ids = tx.all<Int>("""
    select purchase_line.id from {access.lines()}
    join {access.editions()} on edition.id = purchase_line.edition_id
    where edition.product_id = {product_id}
    """)
  rows = tx.all<CoveredRow>("""
    select edition_id, kept.subsidiary_id, kept.line_id, sum(kept.units)::bigint as count
    from {access.audit_assignments()} kept
    join {access.installations_to_count()} on installation.id = kept.installation_id
    where kept.audit_id = {audit_id} and kept.line_id = any({line_ids})
    group by edition_id, kept.subsidiary_id, kept.line_id
    order by edition_id, kept.subsidiary_id, kept.line_id
    """)
  rows.map(row => Holding { installed: row.installed.as_covered(), line_id: row.line_id })
}

// ## Showing a true-up

type Status = unsigned | open | outdated | closed

data ClosedBy is Row { order_id: Int, reference: Text, quantity: Int }
data ClosedRow is Row { tally_id: Int, by: ClosedBy }
data LineRow is Row { id: Int, subject: Subject, uncovered: Int, is_outdated: Bool }

data Line {
  subject: Flat<Subject>,
  quantity: Int,
  outstanding: Int,
  outdated: Bool,
  closed_by: List<ClosedBy>,
}

data TrueUp is Json { status: Status, quantity: Int, outstanding: Int, lines: List<Line> }

fn show_true_up(_: Office, edit tx: Tx, id: Int) -> TrueUp {
  is_signed =
    error.found(tx.one<Bool>("select status = 'signed' from {access.audits()} where id = {id}"))
  rows = tx.all<LineRow>("""
    select *,
      product_id = any(array(select product_id from {access.outdated()} where audit_id = {id}))
        as is_outdated
    from {access.tallies()} tally
    join {catalog.subjects()} subject using (edition_id, subsidiary_id)
    where audit_id = {id} and uncovered > 0
    order by product_id, edition_id, subsidiary_id
    """)
  closed = tx.all<ClosedRow>("""
    select tally_id, order_id, reference, quantity from {access.closings()}
    join {access.tallies()} tally on tally.id = closing.tally_id
    join {access.orders()} on purchase_order.id = closing.order_id
    where tally.audit_id = {id}
    order by order_id
    """)
    .group_by(row => row.tally_id)

  lines = rows.map(row => {
    closed_by = closed.get(row.id).map(found => found.map(each => copy each.by)) else []
    Line {
      subject: Flat(row.subject),
      quantity: row.uncovered,
      outstanding: row.uncovered - closed_by.sum(each => each.quantity),
      outdated: row.is_outdated,
      closed_by,
    }
  })

  TrueUp {
    status: if is_signed { signed_status(lines) } else { :unsigned },
    quantity: lines.sum(line => line.quantity),
    outstanding: lines.sum(line => line.outstanding),
    lines,
  }
}

fn signed_status(lines: [Line]) -> Status {
  claim (result is :outdated) == any line in lines { line.outdated }

  // Nobody is told that it's settled while there's something to buy, or to audit again.
  claim (result is :closed) == every line in lines { line.outstanding == 0 and not line.outdated }

  if lines.any(line => line.outdated) { return :outdated }
  if lines.all(line => line.outstanding == 0) { :closed } else { :open }
}
