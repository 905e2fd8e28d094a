// A product's purchase lines, as supplies for the matching.
import json { Json }
import sql { Row }
import server/db { Tx }
import ./access
import ./coverage { Count, Rights, Supply }

// The subsidiaries that may use a line, as the API spells them.
pub type Scope = all | only(List<Int>)
pub Scope is Json

pub fn Scope.of(ids: List<Int>?) -> Scope {
  if ids is some(listed) { :only(listed) } else { :all }
}

// Each unit of an upgrade consumes one unit of the line that it upgrades.
pub data Line is Row {
  id: Int,
  order_id: Int,
  quantity: Count,
  rights: Rights,
  upgrades_line_id: Int?,
}

// The oldest come first.
pub fn of_product(edit tx: Tx, product_id: Int) -> List<Line> {
  tx.all<Line>("""
    select purchase_line.* from {access.lines_in_force()}
    join {access.editions()} on edition.id = purchase_line.edition_id
    where edition.product_id = {product_id}
    order by purchase_line.id
    """)
}

// Orders take turns, so their lines come in the same order as they do.
pub fn up_to(lines: [Line], order_id: Int) -> [Line] {
  lines[..lines.partition_point(line => line.order_id <= order_id)]
}

pub spec fn consumed_of(lines: [Line], id: Int) -> Int {
  lines.sum(line => if line.upgrades_line_id == some(id) { Int(line.quantity) } else { 0 })
}

// Each line, with the units that the upgrades among `lines` have consumed.
pub spec fn are_supplies(offered: [Supply], lines: [Line]) -> Bool {
  offered.size == lines.size and every at, line in lines {
    offered[at].line_id == line.id
      and offered[at].rights == line.rights
      and offered[at].quantity == line.quantity
      and offered[at].consumed == consumed_of(lines, line.id)
  }
}

pub fn supplies(lines: [Line]) -> List<Supply> {
  claim are_supplies(result, lines)

  var consumed = Map<Int, Int>()
  for done, line in lines {
    invariant every id: Int { (consumed.get(id) else 0) == consumed_of(lines[..done], id) }

    if line.upgrades_line_id is some(id) { consumed.get_or_insert(id, 0) += line.quantity }
  }

  lines.map(line => Supply {
    line_id: line.id,
    rights: line.rights,
    quantity: line.quantity,
    consumed: consumed.get(line.id) else 0,
  })
}
