// An audit's true-up is the order for its shortfall. Once the audit is signed, later purchases
// close its lines.
import error
import format { Flat }
import json { Json }
import sql { Row }
import server/db { Tx }
import server/http
import server/verbs { Verbs }
import ./access { Office, Purchaser }
import ./catalog { Subject }
import ./closing { Owed }
import ./licenses

pub fn add_routes(edit router: http.Router<Text>) {
  router.query("GET /audits/:id/true-up", show_true_up)
}

// ## Closing lines

// An audit's installations of one edition at one subsidiary. It's a line of the true-up if any of
// them were uncovered.
data Tally is Row { id: Int, audit_id: Int, owed: Owed }

data Closing is Row { tally_id: Int, order_id: Int, quantity: Int }

// Works out what a product's lines in `first_order_id` and each later order close. For a new order,
// that's just the one. For a void one, it's as if the later ones had been entered without it.
pub fn close_from(purchaser: Purchaser, edit tx: Tx, product_id: Int, first_order_id: Int) {
  closings = access.closings_to_edit(purchaser)
  tx.execute("""
    delete from {closings} where order_id >= {first_order_id} and tally_id in (
      select tally.id from {access.tallies()} tally
      join {access.editions()} on edition.id = tally.edition_id
      where edition.product_id = {product_id})
    """)

  lines = licenses.of_product(edit tx, product_id)
  for order_id in Set.of(lines.map(line => line.order_id).filter(id => id >= first_order_id)) {
    supplies = licenses.supplies(lines.filter(line => line.order_id <= order_id))
    bought = lines.filter(line => line.order_id == order_id).map(line => copy line.rights)
    for _, tallies in tallies_before(edit tx, product_id, order_id).group_by(it => it.audit_id) {
      if tallies.all(tally => tally.owed.open == 0) { continue }

      quantities = closing.closed_by(tallies.map(tally => tally.owed), supplies, bought)
      rows = List.filled_by(tallies.size, at => {
        Closing { tally_id: tallies[at].id, order_id, quantity: quantities[at] }
      })

      _ = tx.insert_all(closings, rows.filter(row => row.quantity > 0))
    }
  }
}

// A product's tallies in the signed audits that were taken before an order.
fn tallies_before(edit tx: Tx, product_id: Int, order_id: Int) -> List<Tally> {
  tx.all<Tally>("""
    select tally.id, audit_id, edition_id, subsidiary_id,
      tally.installed - uncovered + closed as settled, uncovered - closed as open
    from {access.tallies()} tally
    join {access.audits()} on audit.id = tally.audit_id
    join {access.editions()} on edition.id = tally.edition_id
    cross join lateral (
      select coalesce(sum(quantity), 0)::bigint as closed from {access.closings()}
      where closing.tally_id = tally.id) so_far
    where audit.status = 'signed' and audit.last_order_id < {order_id}
      and edition.product_id = {product_id}
    order by tally.id
    """)
}

// ## Showing a true-up

type Status = unsigned | open | closed

data ClosedBy is Row { order_id: Int, reference: Text, quantity: Int }
data ClosedRow is Row { tally_id: Int, by: ClosedBy }
data LineRow is Row { id: Int, subject: Subject, uncovered: Int }

data Line { subject: Flat<Subject>, quantity: Int, outstanding: Int, closed_by: List<ClosedBy> }
data TrueUp is Json { status: Status, quantity: Int, outstanding: Int, lines: List<Line> }

fn show_true_up(_: Office, edit tx: Tx, id: Int) -> TrueUp {
  is_signed =
    error.found(tx.one<Bool>("select status = 'signed' from {access.audits()} where id = {id}"))
  rows = tx.all<LineRow>("""
    select * from {access.tallies()} tally
    join {catalog.subjects()} subject using (edition_id, subsidiary_id)
    where audit_id = {id} and uncovered > 0
    order by product_id, edition_id, subsidiary_id
    """)
  closed = tx.all<ClosedRow>("""
    select tally_id, order_id, reference, quantity from {access.closings()}
    join {access.tallies()} tally on tally.id = closing.tally_id
    join {access.orders()} on purchase_order.id = closing.order_id
    where tally.audit_id = {id}
    order by order_id
    """)
    .group_by(row => row.tally_id)

  lines = rows.map(row => {
    closed_by = closed.get(row.id).map(found => found.map(each => copy each.by)) else []
    outstanding = row.uncovered - closed_by.sum(each => each.quantity)
    Line { subject: Flat(row.subject), quantity: row.uncovered, outstanding, closed_by }
  })

  outstanding = lines.sum(line => line.outstanding)
  TrueUp {
    status: if not is_signed { :unsigned } else if outstanding > 0 { :open } else { :closed },
    quantity: lines.sum(line => line.quantity),
    outstanding,
    lines,
  }
}
