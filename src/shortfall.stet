// What would have to be bought today to cover every installation.
import format { Flat }
import json { Json }
import sql { Row }
import server/db { Tx }
import server/http
import server/verbs { Verbs }
import ./access { Bearer, Office }
import ./catalog { Subject }

pub fn add_routes(edit router: http.Router<Bearer>) {
  router.query("GET /shortfall", show_shortfall)
}

data Tally is Row { subject: Subject, installed: Int, uncovered: Int }
data Gap { subject: Flat<Subject>, quantity: Int }
data Shortfall is Json { installed: Int, covered: Int, shortfall: Int, lines: List<Gap> }

fn show_shortfall(caller: Office, edit tx: Tx) -> Shortfall {
  tallies = tx.all<Tally>("""
    select * from (
      select edition_id, subsidiary_id, count(*) as installed,
        count(*) - count(line_id) as uncovered
      from {access.all_installations(caller)} where retired_at is null
      group by edition_id, subsidiary_id) tally
    join {catalog.subjects()} subject using (edition_id, subsidiary_id)
    order by product_id, edition_id, subsidiary_id
    """)

  installed = tallies.sum(tally => tally.installed)
  shortfall = tallies.sum(tally => tally.uncovered)
  lines = tallies
    .filter(tally => tally.uncovered > 0)
    .map(tally => Gap { subject: Flat(tally.subject), quantity: tally.uncovered })
  Shortfall { installed, covered: installed - shortfall, shortfall, lines }
}
