// Shows what covers an installation: the purchase, the right that's relied on, and for an upgrade,
// each older purchase that it rests on.
import format { Flat }
import json { Json }
import sql { Row }
import time { Date }
import server/db { Page, Tx }
import server/http
import ./access
import ./catalog { Subject }
import ./licenses { Scope }

pub data Installed is Row {
  id: Int,
  system: Text,
  edition_id: Int,
  subsidiary_id: Int,
  declared_by: Int,
  declared_at: Moment,
  cores: Int?,
  is_covered: Bool,  // It's missing no units.
}

// Units that have no line are missing.
pub data Assignment is Row { installation_id: Int, line_id: Int?, units: Int }

// The installations and their units, now or in an audit.
pub data Source { installations: sql.Rows<Installed>, assignments: sql.Rows<Assignment> }

pub type Basis = same_edition | downgrade | partial | uncovered

pub data License {
  line_id: Int,
  edition_id: Int,
  edition: Text,
  subsidiaries: Scope,
  order_id: Int,
  reference: Text,
  supplier: Text,
  purchased_on: Date,
}

// The units that one line gives an installation.
pub data Grant {
  units: Int,
  basis: Basis,
  license: License,
  upgraded_from: List<License>,  // The newest comes first.
}

pub data Evidence is Json {
  id: Int,
  system: Text,
  subject: Flat<Subject>,
  declared_by: Int,
  declared_at: Moment,
  basis: Basis,

  // These are for an installation that isn't per core.
  license: License? = none,
  upgraded_from: List<License>? = none,

  // These are for one that is.
  cores: Int? = none,
  units: Int? = none,
  missing: Int? = none,
  licenses: List<Grant>? = none,
}

pub data Filter is http.Query {
  installation_id: Int? = none,
  product_id: Int? = none,
  subsidiary_id: Int? = none,
  covered: Bool? = none,
}

data Described is Row {
  id: Int,
  system: Text,
  subject: Subject,
  declared_by: Int,
  declared_at: Moment,
  cores: Int?,
  is_covered: Bool,
}

// A page may list thousands of lines, each with those that it was upgraded from.
pub const page_limits = http.Options { cpu: 10s }

pub fn page(edit tx: Tx, source: Source, filter: Filter, wanted: db.PageRequest) -> Page<Evidence> {
  var rows: sql.Rows<Described> = """
    select * from {source.installations} installed
    join {catalog.subjects()} subject using (edition_id, subsidiary_id)
    """
  if filter.installation_id is some(id) { rows = rows.where("id = {id}") }
  if filter.product_id is some(id) { rows = rows.where("product_id = {id}") }
  if filter.subsidiary_id is some(id) { rows = rows.where("subsidiary_id = {id}") }
  if filter.covered is some(covered) { rows = rows.where("is_covered = {covered}") }

  found = tx.page<Described>(rows, "id", wanted)
  assignments = tx.all<Assignment>("""
    select * from {source.assignments} part
    where installation_id = any({found.items.map(row => row.id)}) order by line_id
    """)
  purchases = purchases_behind(edit tx, assignments.filter_map(it => it.line_id))
  by_installation = assignments.group_by(it => it.installation_id)
  items = found.items.map(row => {
    row.evidence(by_installation.get(row.id) else panic("each needs a unit"), purchases)
  })

  Page { items, next: found.next }
}

fn Described.evidence(self, parts: [Assignment], purchases: Map<Int, Purchase>) -> Evidence {
  // It only shows as covered if each of its units is from a line.
  claim if result.basis is :same_edition | :downgrade {
    parts.sum(part => if part.line_id is none { part.units } else { 0 }) == 0
  }

  grants = parts.filter_map(part => @grant(try part.line_id, part.units, purchases))
  missing = parts.filter(part => part.line_id is none).sum(part => part.units)
  var shown = Evidence {
    id: @id,
    system: @system,
    subject: Flat(@subject),
    declared_by: @declared_by,
    declared_at: @declared_at,
    basis: basis_of(grants, missing),
  }

  if @cores is none {
    shown.license = grants.first().map(grant => copy grant.license)
    shown.upgraded_from = grants.flat_map(grant => copy grant.upgraded_from)
  } else {
    shown.cores = @cores
    shown.units = parts.sum(part => part.units)
    shown.missing = missing
    shown.licenses = grants
  }

  shown
}

fn Described.grant(self, line_id: Int, units: Int, purchases: Map<Int, Purchase>) -> Grant {
  var chain = List<License>(), next: Int? = line_id
  while next is some(id) {
    purchase = purchases.get(id) else panic("each line of the chain was read")
    chain.push(purchase.license())
    next = purchase.upgrades_line_id
  }

  license = chain.remove(0)
  basis: Basis = if license.edition_id == @subject.edition_id { :same_edition } else { :downgrade }
  Grant { units, basis, license, upgraded_from: chain }
}

fn basis_of(grants: [Grant], missing: Int) -> Basis {
  claim (result is :same_edition | :downgrade) == (missing == 0 and not grants.is_empty())

  if grants.is_empty() { return :uncovered }
  if missing != 0 { return :partial }
  if grants.any(grant => grant.basis is :downgrade) { :downgrade } else { :same_edition }
}

data Purchase is Row {
  line_id: Int,
  edition_id: Int,
  edition: Text,
  subsidiary_ids: List<Int>?,
  upgrades_line_id: Int?,
  order_id: Int,
  reference: Text,
  supplier: Text,
  purchased_on: Date,
}

fn Purchase.license(self) -> License {
  License {
    line_id: @line_id,
    edition_id: @edition_id,
    edition: @edition,
    subsidiaries: Scope.of(@subsidiary_ids),
    order_id: @order_id,
    reference: @reference,
    supplier: @supplier,
    purchased_on: @purchased_on,
  }
}

// The given lines and all that they upgrade, by id.
fn purchases_behind(edit tx: Tx, line_ids: [Int]) -> Map<Int, Purchase> {
  var purchases = Map<Int, Purchase>(), wanted: List<Int> = copy line_ids
  while not wanted.is_empty() {
    found = tx.all<Purchase>("""
      select line.id as line_id, edition_id, edition.name as edition, subsidiary_ids,
        upgrades_line_id, order_id, reference, supplier, purchased_on
      from {access.lines()} line
      join {access.editions()} on edition.id = line.edition_id
      join {access.orders()} on purchase_order.id = line.order_id
      where line.id = any({wanted})
      """)
    for purchase in found { purchases[purchase.line_id] = purchase }
    wanted = found.filter_map(it => it.upgrades_line_id).filter(id => not purchases.has(id))
  }

  purchases
}
