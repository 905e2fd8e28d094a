// The names that orders and installations refer to. None is ever changed or removed, so a signed
// audit's evidence can show them without keeping a copy.
import error
import json { Json }
import server/db { Tx }
import server/http { Created, Staff }
import server/verbs { Verbs }
import ./access
import ./fields { Added, Name, key_of }

pub fn add_routes(edit router: http.Router<Text>) {
  router.change("POST /subsidiaries", add_subsidiary)
}

data Named is Json { name: Name }

fn add_subsidiary(admin: Staff<Text>, edit tx: Tx, new: Named) -> Created<Added> {
  added = tx.execute_one<Added>("""
    insert into {access.subsidiaries_to_edit(admin)} (name, name_key)
    values ({new.name}, {key_of(new.name)})
    on conflict (name_key) do nothing returning id
    """)
  Created(added else fail error.conflict("A subsidiary has that name.", code: "name_taken"))
}
