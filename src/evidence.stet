// Shows what covers an installation: the purchase, the right that's relied on, and for an upgrade,
// each older purchase that it rests on.
import format { Flat }
import json { Json }
import sql { Row }
import time { Date }
import server/db { Page, Tx }
import server/http
import ./access
import ./catalog { Subject }
import ./licenses { Scope }

pub data Installed is Row {
  id: Int,
  system: Text,
  edition_id: Int,
  subsidiary_id: Int,
  declared_by: Int,
  declared_at: Moment,
  is_covered: Bool,  // It's missing no units.
}

// Units that have no line are missing.
pub data Assignment is Row { installation_id: Int, line_id: Int?, units: Int }

// The installations and their units, now or in an audit.
pub data Source { installations: sql.Rows<Installed>, assignments: sql.Rows<Assignment> }

pub type Basis = same_edition | downgrade | uncovered

pub data License {
  line_id: Int,
  edition_id: Int,
  edition: Text,
  subsidiaries: Scope,
  order_id: Int,
  reference: Text,
  supplier: Text,
  purchased_on: Date,
}

pub data Evidence is Json {
  id: Int,
  system: Text,
  subject: Flat<Subject>,
  declared_by: Int,
  declared_at: Moment,
  basis: Basis,
  license: License?,
  upgraded_from: List<License>,  // The newest comes first.
}

pub data Filter is http.Query {
  installation_id: Int? = none,
  product_id: Int? = none,
  subsidiary_id: Int? = none,
  covered: Bool? = none,
}

data Described is Row {
  id: Int,
  system: Text,
  subject: Subject,
  declared_by: Int,
  declared_at: Moment,
  is_covered: Bool,
}

pub fn page(edit tx: Tx, source: Source, filter: Filter, wanted: db.PageRequest) -> Page<Evidence> {
  var rows: sql.Rows<Described> = """
    select * from {source.installations} installed
    join {catalog.subjects()} subject using (edition_id, subsidiary_id)
    """
  if filter.installation_id is some(id) { rows = rows.where("id = {id}") }
  if filter.product_id is some(id) { rows = rows.where("product_id = {id}") }
  if filter.subsidiary_id is some(id) { rows = rows.where("subsidiary_id = {id}") }
  if filter.covered is some(covered) { rows = rows.where("is_covered = {covered}") }

  found = tx.page<Described>(rows, "id", wanted)
  assignments = tx.all<Assignment>("""
    select * from {source.assignments} part
    where installation_id = any({found.items.map(row => row.id)}) order by line_id
    """)
  purchases = purchases_behind(edit tx, assignments.filter_map(it => it.line_id))
  by_installation = assignments.group_by(it => it.installation_id)
  items = found.items.map(row => {
    row.evidence(by_installation.get(row.id) else panic("each needs a unit"), purchases)
  })

  Page { items, next: found.next }
}

fn Described.evidence(self, parts: [Assignment], purchases: Map<Int, Purchase>) -> Evidence {
  var chain = List<License>(), next = parts[0].line_id
  while next is some(line_id) {
    purchase = purchases.get(line_id) else panic("each line of the chain was read")
    chain.push(purchase.license())
    next = purchase.upgrades_line_id
  }

  license: License? = if chain.is_empty() { none } else { chain.remove(0) }
  Evidence {
    id: @id,
    system: @system,
    subject: Flat(@subject),
    declared_by: @declared_by,
    declared_at: @declared_at,
    basis: match license {
      none => :uncovered
      some(held) if held.edition_id == @subject.edition_id => :same_edition
      some(_) => :downgrade
    },
    license,
    upgraded_from: chain,
  }
}

data Purchase is Row {
  line_id: Int,
  edition_id: Int,
  edition: Text,
  subsidiary_ids: List<Int>?,
  upgrades_line_id: Int?,
  order_id: Int,
  reference: Text,
  supplier: Text,
  purchased_on: Date,
}

fn Purchase.license(self) -> License {
  License {
    line_id: @line_id,
    edition_id: @edition_id,
    edition: @edition,
    subsidiaries: Scope.of(@subsidiary_ids),
    order_id: @order_id,
    reference: @reference,
    supplier: @supplier,
    purchased_on: @purchased_on,
  }
}

// The given lines and all that they upgrade, by id.
fn purchases_behind(edit tx: Tx, line_ids: [Int]) -> Map<Int, Purchase> {
  var purchases = Map<Int, Purchase>(), wanted: List<Int> = copy line_ids
  while not wanted.is_empty() {
    found = tx.all<Purchase>("""
      select line.id as line_id, edition_id, edition.name as edition, subsidiary_ids,
        upgrades_line_id, order_id, reference, supplier, purchased_on
      from {access.lines()} line
      join {access.editions()} on edition.id = line.edition_id
      join {access.orders()} on purchase_order.id = line.order_id
      where line.id = any({wanted})
      """)
    for purchase in found { purchases[purchase.line_id] = purchase }
    wanted = found.filter_map(it => it.upgrades_line_id).filter(id => not purchases.has(id))
  }

  purchases
}
