// A product's purchase lines, as supplies for the matching.
import sql { Row }
import server/db { Tx }
import ./access
import ./coverage { Count, Rights, Supply }

pub data Line is Row { id: Int, quantity: Count, rights: Rights }

// The oldest come first.
pub fn of_product(edit tx: Tx, product_id: Int) -> List<Line> {
  tx.all<Line>("""
    select purchase_line.* from {access.lines()}
    join {access.editions()} on edition.id = purchase_line.edition_id
    where edition.product_id = {product_id}
    order by purchase_line.id
    """)
}

pub fn supplies(lines: [Line]) -> List<Supply> {
  lines.map(line => {
    Supply { line_id: line.id, rights: line.rights, quantity: line.quantity, consumed: 0 }
  })
}
