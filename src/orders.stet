// Purchasing enters orders. Each line of one is a number of license units with the same rights.
import error
import format
import json { Json }
import sql { Row }
import time { Date }
import server/db { Page, Tx }
import server/http { Created }
import server/row
import server/verbs { Verbs }
import ./access { Office, Purchaser }
import ./assignments
import ./catalog { Edition }
import ./fields { Name, Paging, key_of }

pub fn add_routes(edit router: http.Router<Text>) {
  router.read("GET /orders", list_orders)
  router.query("GET /orders/:id", show_order)
  router.change("POST /orders", enter_order)
}

// The subsidiaries that may use a line. It has no default, since it grants rights.
type Scope = all | only(List<Int>)
Scope is Json

fn Scope.of(ids: List<Int>?) -> Scope {
  if ids is some(some_ids) { :only(some_ids) } else { :all }
}

// ## Entering an order

type Quantity = Int where 1 <= it <= 1_000_000
type EditionIds = List<Int> where it.size <= 200

data NewLine is Json {
  edition_id: Int,
  quantity: Quantity,
  subsidiaries: Scope,
  downgrade_ids: EditionIds = [],
}

type NewLines = List<NewLine> where 1 <= it.size <= 200, "must have 1 to 200 lines"

data NewOrder is Json { reference: Name, supplier: Name, purchased_on: Date, lines: NewLines }
data Entered is Json { id: Int, line_ids: List<Int> }

fn enter_order(purchaser: Purchaser, edit tx: Tx, new: NewOrder) -> Created<Entered> {
  // An order that was entered twice would double its licenses.
  id = tx.execute_one<Int>("""
    insert into {access.orders_to_edit(purchaser)}
      (reference, reference_key, supplier, purchased_on, entered_by)
    values
      ({new.reference}, {key_of(new.reference)}, {new.supplier}, {new.purchased_on}, {purchaser.id})
    on conflict do nothing returning id
    """)
    else fail error.conflict("An order has that reference.", code: "reference_taken")

  var line_ids = List<Int>()
  for at, line in new.lines {
    line_id = add_line(purchaser, edit tx, id, line) catch e {
      fail error.with_field(e, "lines[{at}]")
    }

    line_ids.push(line_id)
  }

  assignments.rematch(purchaser.turn, edit tx, products_in(edit tx, id))
  Created(Entered { id, line_ids })
}

fn add_line(purchaser: Purchaser, edit tx: Tx, order_id: Int, line: NewLine) -> Int {
  edition = catalog.edition(edit tx, line.edition_id)
  error.check(
    catalog.editions(edit tx, line.downgrade_ids).all(lower => lower.is_older_than(edition)),
    "A downgrade has to be to an older edition of the same product.",
    code: "not_a_downgrade",
  )

  var permitted = List<Int>()
  if line.subsidiaries is :only(ids) {
    error.check(not ids.is_empty(), "No subsidiary could use it.", code: "no_subsidiary")
    catalog.check_subsidiaries(edit tx, ids)
    permitted = as_set(ids)
  }

  row.required(tx.execute_one<Int>("""
    insert into {access.lines_to_edit(purchaser)}
      (order_id, edition_id, quantity, downgrade_ids, subsidiary_ids)
    values (
      {order_id}, {edition.id}, {line.quantity}, {as_set(line.downgrade_ids)}::bigint[],
      case when {line.subsidiaries is :all} then null else {permitted}::bigint[] end)
    returning id
    """))
}

fn products_in(edit tx: Tx, order_id: Int) -> List<Int> {
  tx.all<Int>("""
    select distinct edition.product_id from {access.lines()}
    join {access.editions()} on edition.id = purchase_line.edition_id
    where purchase_line.order_id = {order_id}
    order by edition.product_id
    """)
}

fn as_set(ids: [Int]) -> List<Int> { Set.of(ids).keys().sorted() }

// ## Reading orders

data Order is Json, Row {
  id: Int,
  reference: Text,
  supplier: Text,
  purchased_on: Date,
  entered_by: Int,
  entered_at: Moment,
}

fn list_orders(_: Office, paging: Paging) -> Page<Order> {
  db.page<Order>(access.orders(), "id", paging.page())
}

data LineRow is Row {
  id: Int,
  edition_id: Int,
  quantity: Int,
  subsidiary_ids: List<Int>?,
  downgrade_ids: List<Int>,
}

data Line is Json {
  id: Int,
  edition_id: Int,
  quantity: Int,
  subsidiaries: Scope,
  downgrade_ids: List<Int>,
}

data OrderWithLines is Json { order: format.Flat<Order>, lines: List<Line> }

fn show_order(_: Office, edit tx: Tx, id: Int) -> OrderWithLines {
  order = error.found(tx.find<Order>(access.orders(), id))
  rows = tx.all<LineRow>("select * from {access.lines()} where order_id = {id} order by id")
  lines = rows.map(line => Line {
    id: line.id,
    edition_id: line.edition_id,
    quantity: line.quantity,
    subsidiaries: Scope.of(line.subsidiary_ids),
    downgrade_ids: line.downgrade_ids,
  })

  OrderWithLines { order: format.Flat(order), lines }
}
