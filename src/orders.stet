// Purchasing enters orders. Each line of one is a number of license units with the same rights.
import error
import format
import json { Json }
import sql { Row }
import time { Date }
import server/db { Page, Tx }
import server/http { Created }
import server/row
import server/verbs { Verbs }
import ./access { Bearer, Office, Purchaser }
import ./assignments
import ./audits
import ./catalog { Edition }
import ./fields { Name, Paging, key_of }
import ./licenses { Scope }
import ./true_ups

pub fn add_routes(edit router: http.Router<Bearer>) {
  router.read("GET /orders", list_orders)
  router.query("GET /orders/:id", show_order)
  router.with(access.turn_limits, changes => {
    changes.change("POST /orders", enter_order)
    changes.change("POST /orders/:id/void", void_order)
  })
}

// ## Entering an order

type Quantity = Int where 1 <= it <= 1_000_000
type EditionIds = List<Int> where it.size <= 200

data NewLine is Json {
  edition_id: Int,
  quantity: Quantity,
  subsidiaries: Scope,  // It has no default, since it grants rights.
  downgrade_ids: EditionIds = [],
  upgrades_line_id: Int? = none,
}

type NewLines = List<NewLine> where 1 <= it.size <= 200, "must have 1 to 200 lines"

data NewOrder is Json { reference: Name, supplier: Name, purchased_on: Date, lines: NewLines }
data Entered is Json { id: Int, line_ids: List<Int> }

fn enter_order(purchaser: Purchaser, edit tx: Tx, new: NewOrder) -> Created<Entered> {
  claim after add_line(_, _, order_id, _) returned _ {
    fails or follow_change(_, _, order_id) returned _
  }

  if not is_purchase_date(new.purchased_on, today: time.date(Clock.now())) {
    fail error.with_field(
      error.bad_request("must be from 1970-01-01 to tomorrow, in UTC"),
      "purchased_on",
    )
  }

  // An order that was entered twice would double its licenses.
  key = key_of(new.reference)
  id = tx.execute_one<Int>("""
    insert into {access.orders_to_edit(purchaser)}
      (reference, reference_key, supplier, purchased_on, entered_by)
    select {new.reference}, {key}, {new.supplier}, {new.purchased_on}::date, {purchaser.id}
    where not exists (
      select 1 from {access.orders()} where refolded_key = {key} and voided_at is null)
    on conflict do nothing returning id
    """)
    else fail error.conflict("An order has that reference.", code: "reference_taken")

  var line_ids = List<Int>()
  for at, line in new.lines {
    line_id = add_line(purchaser, edit tx, id, line) catch e {
      fail error.with_field(e, "lines[{at}]")
    }

    line_ids.push(line_id)
  }

  follow_change(purchaser, edit tx, id)
  Created(Entered { id, line_ids })
}

// `today` is in UTC, and in Korea it may already be tomorrow.
fn is_purchase_date(date: Date, today: Date) -> Bool {
  date.year >= 1970 and time.days_between(today, date) <= 1
}

fn add_line(purchaser: Purchaser, edit tx: Tx, order_id: Int, line: NewLine) -> Int {
  edition = catalog.edition(edit tx, line.edition_id)
  error.check(
    catalog.editions(edit tx, line.downgrade_ids).all(lower => lower.is_older_than(edition)),
    "A downgrade has to be to an older edition of the same product.",
    code: "not_a_downgrade",
  )

  if line.upgrades_line_id is some(id) { check_upgrade(edit tx, id, edition, line.quantity) }

  var permitted = List<Int>()
  if line.subsidiaries is :only(ids) {
    error.check(not ids.is_empty(), "No subsidiary could use it.", code: "no_subsidiary")
    catalog.check_subsidiaries(edit tx, ids)
    permitted = as_set(ids)
  }

  row.required(tx.execute_one<Int>("""
    insert into {access.lines_to_edit(purchaser)}
      (order_id, edition_id, quantity, downgrade_ids, subsidiary_ids, upgrades_line_id)
    values (
      {order_id}, {edition.id}, {line.quantity}, {as_set(line.downgrade_ids)}::bigint[],
      case when {line.subsidiaries is :all} then null else {permitted}::bigint[] end,
      {line.upgrades_line_id})
    returning id
    """))
}

// The units may be in use. Their installations are then matched again, and may end up uncovered.
fn check_upgrade(edit tx: Tx, base_id: Int, edition: Edition, quantity: Quantity) {
  base = tx.find<LineRow>(with_usage(access.lines_in_force()), base_id)
    else fail error.bad_request("No such line to upgrade.", code: "unknown_line")
  error.check(
    catalog.edition(edit tx, base.edition_id).is_older_than(edition),
    "An upgrade has to be from an older edition of the same product.",
    code: "not_an_upgrade",
  )

  if quantity > base.quantity - base.consumed {
    fail error.conflict("That line has too few units left to upgrade.", code: "too_few_units")
  }
}

// Updates all that depends on the rights, once an order has been entered or voided.
fn follow_change(purchaser: Purchaser, edit tx: Tx, order_id: Int) {
  claim if succeeds {
    products_in(_, order_id) returned _ and audits.mark_drafts_stale returned _
  }

  claim after products_in(_, _) returned ids { fails or assignments.rematch(_, _, ids) returned _ }
  claim after products_in(_, _) returned ids {
    fails or every id in ids { true_ups.close_from(_, _, id, order_id) returned _ }
  }

  product_ids = products_in(edit tx, order_id)
  assignments.rematch(purchaser.turn, edit tx, product_ids)
  for product_id in product_ids {
    true_ups.close_from(purchaser, edit tx, product_id, order_id)
  }

  audits.mark_drafts_stale(purchaser, edit tx)
}

fn products_in(edit tx: Tx, order_id: Int) -> List<Int> {
  tx.all<Int>("""
    select distinct edition.product_id from {access.lines()}
    join {access.editions()} on edition.id = purchase_line.edition_id
    where purchase_line.order_id = {order_id}
    order by edition.product_id
    """)
}

fn as_set(ids: [Int]) -> List<Int> { Set.of(ids).keys().sorted() }

// ## Voiding an order

// For an order that was entered wrongly. It stays on file, since an audit may refer to it.
fn void_order(purchaser: Purchaser, edit tx: Tx, id: Int) {
  claim after access.orders_to_edit(_) returned _ { fails or follow_change(_, _, id) returned _ }
  claim before follow_change(_, _, voided_id) { true_ups.mark_outdated(_, _, voided_id) returned _ }

  order = error.found(tx.find<Order>(access.orders(), id))
  if order.voided_at is not none {
    fail error.conflict("It's already void.", code: "already_void")
  }

  tx.must_change("""
    update {access.orders_to_edit(purchaser)} set voided_at = now(), voided_by = {purchaser.id}
    where id = {id}
    """)

  // This comes after the update, so that the order's own upgrades don't count.
  if lines_of(edit tx, id).any(line => line.consumed > 0) {
    fail error.conflict("Another order upgrades it. Void that first.", code: "upgraded")
  }

  true_ups.mark_outdated(purchaser, edit tx, id)
  follow_change(purchaser, edit tx, id)
}

// ## Reading orders

data Order is Json, Row {
  id: Int,
  reference: Text,
  supplier: Text,
  purchased_on: Date,
  entered_by: Int,
  entered_at: Moment,
  voided_by: Int?,
  voided_at: Moment?,
}

fn list_orders(_: Office, paging: Paging) -> Page<Order> {
  db.page<Order>(access.orders(), "id", paging.page())
}

data LineRow is Row {
  id: Int,
  order_id: Int,
  edition_id: Int,
  quantity: Int,
  subsidiary_ids: List<Int>?,
  downgrade_ids: List<Int>,
  upgrades_line_id: Int?,
  consumed: Int,
  assigned: Int,
}

fn with_usage(lines: sql.Rows<access.Lines>) -> sql.Rows<LineRow> {
  """
    select purchase_line.*,
      (select coalesce(sum(upgrade.quantity), 0)::bigint from {access.lines_in_force()} upgrade
        where upgrade.upgrades_line_id = purchase_line.id) as consumed,
      (select coalesce(sum(units), 0)::bigint from {access.assignments_to_count()}
        where line_id = purchase_line.id) as assigned
    from {lines}
    """
}

fn lines_of(edit tx: Tx, order_id: Int) -> List<LineRow> {
  tx.all<LineRow>(
    "select * from {with_usage(access.lines())} where order_id = {order_id} order by id"
  )
}

data Line is Json {
  id: Int,
  edition_id: Int,
  quantity: Int,
  subsidiaries: Scope,
  downgrade_ids: List<Int>,
  upgrades_line_id: Int?,
  consumed: Int,
  assigned: Int,
}

data OrderWithLines is Json { order: format.Flat<Order>, lines: List<Line> }

fn show_order(_: Office, edit tx: Tx, id: Int) -> OrderWithLines {
  order = error.found(tx.find<Order>(access.orders(), id))
  rows = lines_of(edit tx, id)
  lines = rows.map(line => Line {
    id: line.id,
    edition_id: line.edition_id,
    quantity: line.quantity,
    subsidiaries: Scope.of(line.subsidiary_ids),
    downgrade_ids: line.downgrade_ids,
    upgrades_line_id: line.upgrades_line_id,
    consumed: line.consumed,
    assigned: line.assigned,
  })

  OrderWithLines { order: format.Flat(order), lines }
}
