// What would have to be bought today to cover every installation.
import format { Flat }
import json { Json }
import sql { Row }
import server/db { Tx }
import server/http
import server/row
import server/verbs { Verbs }
import ./access { Bearer, Office }
import ./catalog { Subject }

pub fn add_routes(edit router: http.Router<Bearer>) {
  router.query("GET /shortfall", show_shortfall)
}

data Tally is Row { subject: Subject, lacking: Int, missing: Int }
data Gap { subject: Flat<Subject>, quantity: Int }

// `installed` and `covered` count installations, and the others count units.
data Shortfall is Json { installed: Int, covered: Int, shortfall: Int, lines: List<Gap> }

fn show_shortfall(caller: Office, edit tx: Tx) -> Shortfall {
  installed = row.required(
    tx.one<Int>("select count(*) from {access.all_installations(caller)} where retired_at is null")
  )
  tallies = tx.all<Tally>("""
    select * from (
      select edition_id, subsidiary_id, count(*) as lacking, sum(units)::bigint as missing
      from {access.assignments_to_count()} where line_id is null
      group by edition_id, subsidiary_id) tally
    join {catalog.subjects()} subject using (edition_id, subsidiary_id)
    order by product_id, edition_id, subsidiary_id
    """)

  Shortfall {
    installed,
    covered: installed - tallies.sum(tally => tally.lacking),
    shortfall: tallies.sum(tally => tally.missing),
    lines: tallies.map(tally => Gap { subject: Flat(tally.subject), quantity: tally.missing }),
  }
}
