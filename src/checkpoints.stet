// A checkpoint is an audit's standing after an order, so that the next order doesn't have to replay
// all the others. It's valid until that order or an earlier one of its product is voided. A void
// discards it then, but a release that kept no checkpoints wouldn't have, so it's checked when it's
// read too.
import json
import sql { Row }
import server/db { Tx }
import ./access { Purchaser }
import ./closing { Standing }
import ./licenses { Line }

data Checkpoint is Row {
  product_id: Int,
  audit_id: Int,
  order_id: Int,
  line_count: Int,  // The lines that were in force up to that order.
  standing: json.AsText<Standing>,
}

fn Checkpoint.is_valid(self, lines: [Line]) -> Bool {
  @line_count == licenses.up_to(lines, @order_id).size
}

pub fn discard_from(purchaser: Purchaser, edit tx: Tx, product_id: Int, order_id: Int) {
  tx.execute("""
    delete from {access.checkpoints(purchaser)}
    where product_id = {product_id} and order_id >= {order_id}
    """)
}

// Returns the latest checkpoint's order and standing, if it's valid for the `lines` now in force.
pub fn latest(
  purchaser: Purchaser,
  edit tx: Tx,
  product_id: Int,
  audit_id: Int,
  lines: [Line],
) -> (Int, Standing)? {
  saved = try tx.one<Checkpoint>("""
    select * from {access.checkpoints(purchaser)}
    where product_id = {product_id} and audit_id = {audit_id} order by order_id desc limit 1
    """)
  if saved.is_valid(lines) { (saved.order_id, copy saved.standing.value) } else { none }
}

// ## Saving

// Saves the checkpoints of one audit and product, as its orders are followed.
pub type Saver { product_id: Int, audit_id: Int, saved_at: MonotonicTime }

pub fn Saver.new(product_id: Int, audit_id: Int) -> Saver {
  Saver { product_id, audit_id, saved_at: Clock.monotonic() }
}

// Saving a checkpoint takes longer than following an order, so a void only saves one this often.
const spacing = 50ms

// The newest order always gets a checkpoint. One in between can be followed again from what it
// closed, with the same outcome, unless it has an upgrade.
fn is_due(order_id: Int, lines: [Line], since_saved: Duration) -> Bool {
  order_id == lines.last()?.order_id
    or since_saved > spacing
    or lines.any(line => line.order_id == order_id and line.upgrades_line_id is not none)
}

// `lines` are all those in force, including any of later orders.
pub fn Saver.save_if_due(
  edit self,
  purchaser: Purchaser,
  edit tx: Tx,
  order_id: Int,
  standing: Standing,
  lines: [Line],
) {
  if not is_due(order_id, lines, since_saved: Clock.monotonic() - @saved_at) { return }

  // Unlike `insert`, this is sent at once, so the transaction isn't idle for long.
  _ = tx.insert_all(access.checkpoints(purchaser), [
    Checkpoint {
      product_id: @product_id,
      audit_id: @audit_id,
      order_id,
      line_count: licenses.up_to(lines, order_id).size,
      standing: json.AsText(copy standing),
    },
  ])
  @saved_at = Clock.monotonic()
}
