// Shows what covers an installation: the purchase, the right that's relied on, and for an upgrade,
// each older purchase that it rests on.
import format { Flat }
import json { Json }
import sql { Row }
import time { Date }
import server/db { Page, Tx }
import server/http
import ./access
import ./catalog { Subject }
import ./licenses { Scope }

// An installation and the line that covers it, now or in an audit.
pub data Assignment is Row {
  id: Int,
  system: Text,
  edition_id: Int,
  subsidiary_id: Int,
  declared_by: Int,
  declared_at: Moment,
  line_id: Int?,
}

pub type Basis = same_edition | downgrade | uncovered

pub data License {
  line_id: Int,
  edition_id: Int,
  edition: Text,
  subsidiaries: Scope,
  order_id: Int,
  reference: Text,
  supplier: Text,
  purchased_on: Date,
}

pub data Evidence is Json {
  id: Int,
  system: Text,
  subject: Flat<Subject>,
  declared_by: Int,
  declared_at: Moment,
  basis: Basis,
  license: License?,
  upgraded_from: List<License>,  // The newest comes first.
}

pub data Filter is http.Query {
  installation_id: Int? = none,
  product_id: Int? = none,
  subsidiary_id: Int? = none,
  covered: Bool? = none,
}

data Described is Row {
  id: Int,
  system: Text,
  subject: Subject,
  declared_by: Int,
  declared_at: Moment,
  line_id: Int?,
}

pub fn page(
  edit tx: Tx,
  assignments: sql.Rows<Assignment>,
  filter: Filter,
  wanted: db.PageRequest,
) -> Page<Evidence> {
  var rows: sql.Rows<Described> = """
    select * from {assignments} assignment
    join {catalog.subjects()} subject using (edition_id, subsidiary_id)
    """
  if filter.installation_id is some(id) { rows = rows.where("id = {id}") }
  if filter.product_id is some(id) { rows = rows.where("product_id = {id}") }
  if filter.subsidiary_id is some(id) { rows = rows.where("subsidiary_id = {id}") }
  if filter.covered is some(covered) { rows = rows.where("(line_id is not null) = {covered}") }

  found = tx.page<Described>(rows, "id", wanted)
  purchases = purchases_behind(edit tx, found.items.filter_map(row => row.line_id))
  Page { items: found.items.map(row => row.evidence(purchases)), next: found.next }
}

fn Described.evidence(self, purchases: Map<Int, Purchase>) -> Evidence {
  var chain = List<License>(), next = @line_id
  while next is some(line_id) {
    purchase = purchases.get(line_id) else panic("each line of the chain was read")
    chain.push(purchase.license())
    next = purchase.upgrades_line_id
  }

  license: License? = if chain.is_empty() { none } else { chain.remove(0) }
  Evidence {
    id: @id,
    system: @system,
    subject: Flat(@subject),
    declared_by: @declared_by,
    declared_at: @declared_at,
    basis: match license {
      none => :uncovered
      some(held) if held.edition_id == @subject.edition_id => :same_edition
      some(_) => :downgrade
    },
    license,
    upgraded_from: chain,
  }
}

data Purchase is Row {
  line_id: Int,
  edition_id: Int,
  edition: Text,
  subsidiary_ids: List<Int>?,
  upgrades_line_id: Int?,
  order_id: Int,
  reference: Text,
  supplier: Text,
  purchased_on: Date,
}

fn Purchase.license(self) -> License {
  License {
    line_id: @line_id,
    edition_id: @edition_id,
    edition: @edition,
    subsidiaries: Scope.of(@subsidiary_ids),
    order_id: @order_id,
    reference: @reference,
    supplier: @supplier,
    purchased_on: @purchased_on,
  }
}

// The given lines and all that they upgrade, by id.
fn purchases_behind(edit tx: Tx, line_ids: [Int]) -> Map<Int, Purchase> {
  var purchases = Map<Int, Purchase>(), wanted: List<Int> = copy line_ids
  while not wanted.is_empty() {
    found = tx.all<Purchase>("""
      select line.id as line_id, edition_id, edition.name as edition, subsidiary_ids,
        upgrades_line_id, order_id, reference, supplier, purchased_on
      from {access.lines()} line
      join {access.editions()} on edition.id = line.edition_id
      join {access.orders()} on purchase_order.id = line.order_id
      where line.id = any({wanted})
      """)
    for purchase in found { purchases[purchase.line_id] = purchase }
    wanted = found.filter_map(it => it.upgrades_line_id).filter(id => not purchases.has(id))
  }

  purchases
}
