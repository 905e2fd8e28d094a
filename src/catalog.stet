// The names that orders and installations refer to. None is ever changed or removed, so a signed
// audit's evidence can show them without keeping a copy.
import error
import json { Json }
import sql { Row }
import server/db { Page, Tx }
import server/http { Created, SignedIn }
import server/verbs { Verbs }
import ./access { Admin }
import ./fields { Added, Name, Paging, key_of }

pub fn add_routes(edit router: http.Router<Text>) {
  router.read("GET /subsidiaries", list_subsidiaries)
  router.change("POST /subsidiaries", add_subsidiary)
}

data Named is Json { name: Name }
data Entry is Json, Row { id: Int, name: Text }

fn list_subsidiaries(_: SignedIn<Text>, paging: Paging) -> Page<Entry> {
  db.page<Entry>(access.subsidiaries(), "id", paging.page())
}

fn add_subsidiary(admin: Admin, edit tx: Tx, new: Named) -> Created<Added> {
  added = tx.execute_one<Added>("""
    insert into {access.subsidiaries_to_edit(admin)} (name, name_key)
    values ({new.name}, {key_of(new.name)})
    on conflict (name_key) do nothing returning id
    """)
  Created(added else fail error.conflict("A subsidiary has that name.", code: "name_taken"))
}

pub fn check_subsidiaries(edit tx: Tx, ids: [Int]) {
  known = Set.of(tx.all<Int>("select id from {access.subsidiaries()} where id = any({ids})"))
  error.check(ids.all(id => known.has(id)), "No such subsidiary.", code: "unknown_subsidiary")
}
