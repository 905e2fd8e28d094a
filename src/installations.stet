// System owners declare what's installed at their subsidiary, say when its cores change, and retire
// what has been removed. An admin moves one that changes hands to its new subsidiary.
import error
import json { Json }
import sql { Row }
import server/db { Page, Tx }
import server/http { Created }
import server/verbs { Verbs }
import ./access { Bearer, Installations, Mover, Owner, Viewer }
import ./assignments { Part }
import ./catalog
import ./evidence { Evidence, Filter }
import ./fields { Name, Paging, key_of }
import ./per_core { Cores }

pub fn add_routes(edit router: http.Router<Bearer>) {
  router.with(evidence.page_limits, pages => {
    pages.query("GET /installations", list_installations)
    pages.query("GET /installations/:id", show_installation)
  })

  router.with(access.turn_limits, changes => {
    changes.change("POST /installations", declare)
    changes.change("POST /installations/:id/resize", resize)
    changes.change("POST /installations/:id/move", move)
    changes.change("DELETE /installations/:id", retire)
  })
}

data NewInstallation is Json { system: Name, edition_id: Int, cores: Cores? = none }

type NewInstallations = List<NewInstallation>
  where 1 <= it.size <= 1_000, "must have 1 to 1,000 installations"

data Declaration is Json { installations: NewInstallations }
data Declared is Json { ids: List<Int> }

data NewRow is Row {
  subsidiary_id: Int,
  edition_id: Int,
  system: Text,
  system_key: Text,
  declared_by: Int,
  cores: Cores?,
}

data Placed is Row { id: Int, edition_id: Int, system_key: Text }

fn declare(owner: Owner, edit tx: Tx, new: Declaration) -> Created<Declared> {
  claim after access.own_installations(_) returned _ { fails or assignments.rematch returned _ }
  claim after assignments.add_missing returned _ { fails or assignments.rematch returned _ }

  editions = catalog.editions(edit tx, new.installations.map(each => each.edition_id))
  terms = catalog.per_core_terms(edit tx, editions.map(edition => edition.id))
  var needs = List<Int>()
  for at, each in new.installations {
    units = per_core.units_needed(terms.get(each.edition_id), each.cores) catch e {
      fail error.with_field(e, "installations[{at}]")
    }

    needs.push(units)
  }

  rows = new.installations.map(each => NewRow {
    subsidiary_id: owner.subsidiary_id,
    edition_id: each.edition_id,
    system: each.system,
    system_key: key_of(each.system),
    declared_by: owner.id,
    cores: each.cores,
  })

  // One that was declared twice would need two licenses.
  (own, keys) = (access.own_installations(owner), rows.map(row => copy row.system_key))
  var taken = Set.of(ids_by_place(own.read_only(), edit tx, keys).keys())
  for at, row in rows {
    if not taken.add((row.edition_id, row.system_key)) {
      fail error.with_field(already_declared(), "installations[{at}]")
    }
  }

  _ = tx.insert_all(own, rows)
  ids = ids_by_place(own.read_only(), edit tx, keys)
  missing = List.filled_by(rows.size, at => {
    NewRow { edition_id, subsidiary_id, system_key, .. } = rows[at]
    installation_id = ids.get((edition_id, system_key)) else panic("it was just added")
    Part { installation_id, edition_id, subsidiary_id, units: needs[at] }
  })

  assignments.add_missing(owner.turn, edit tx, missing)
  assignments.rematch(owner.turn, edit tx, editions.map(edition => edition.product_id))
  Created(Declared { ids: missing.map(part => part.installation_id) })
}

fn already_declared() -> error.Error {
  error.conflict("That system already has that edition.", code: "already_declared")
}

// The ids of what one subsidiary has `installed` on the systems with `keys`, by edition and system.
fn ids_by_place(
  installed: sql.Rows<Installations>,
  edit tx: Tx,
  keys: [Text],
) -> Map<(Int, Text), Int> {
  found = tx.all<Placed>("""
    select id, edition_id, system_key from {installed}
    where system_key = any({keys}) and retired_at is null
    union all
    select id, edition_id, coalesce(refolded_key, system_key) from {installed}
    where refolded_key = any({keys}) and retired_at is null
    """)
  Map.of(found, each => ((each.edition_id, copy each.system_key), each.id))
}

data NewSize is Json { cores: Cores }

fn resize(owner: Owner, edit tx: Tx, id: Int, new: NewSize) {
  claim after access.own_installations(_) returned _ { fails or assignments.resize returned _ }
  claim after assignments.resize(_, _, product_id, _, _) returned _ {
    fails or any assignments.rematch(_, _, ids) returned _ { ids.has(product_id) }
  }

  installations = access.own_installations(owner)
  edition_id = error.found(
    tx.one<Int>("select edition_id from {installations} where id = {id} and retired_at is null")
  )
  terms = catalog.per_core_terms(edit tx, [edition_id])
  units = per_core.units_needed(terms.get(edition_id), new.cores)
  tx.must_change("update {installations} set cores = {new.cores} where id = {id}")

  product_id = catalog.edition(edit tx, edition_id).product_id
  assignments.resize(owner.turn, edit tx, product_id, id, units)
  assignments.rematch(owner.turn, edit tx, [product_id])
}

data NewSubsidiary is Json { subsidiary_id: Int }
data Moving is Row { subsidiary_id: Int, edition_id: Int, system_key: Text }

fn move(mover: Mover, edit tx: Tx, id: Int, new: NewSubsidiary) {
  claim after db.Tx.must_change(_, _) returned _ { fails or assignments.move returned _ }
  claim after assignments.move(_, _, product_id, _, _) returned _ {
    fails or any assignments.rematch(_, _, ids) returned _ { ids.has(product_id) }
  }

  installations = access.installations_to_move(mover)
  Moving { subsidiary_id, edition_id, system_key } = error.found(tx.one<Moving>("""
    select subsidiary_id, edition_id, coalesce(refolded_key, system_key) as system_key
    from {installations} where id = {id} and retired_at is null
    """))
  catalog.check_subsidiaries(edit tx, [new.subsidiary_id])
  if new.subsidiary_id == subsidiary_id { return }

  there = installations.read_only().where("subsidiary_id = {new.subsidiary_id}")
  if ids_by_place(there, edit tx, [system_key]).has((edition_id, system_key)) {
    fail already_declared()
  }

  tx.must_change("update {installations} set subsidiary_id = {new.subsidiary_id} where id = {id}")
  product_id = catalog.edition(edit tx, edition_id).product_id
  assignments.move(mover.turn, edit tx, product_id, id, new.subsidiary_id)
  assignments.rematch(mover.turn, edit tx, [product_id])
}

// The row stays, since an audit may refer to it.
fn retire(owner: Owner, edit tx: Tx, id: Int) {
  claim after access.own_installations(_) returned _ { fails or assignments.rematch returned _ }
  claim after assignments.remove returned _ { fails or assignments.rematch returned _ }

  edition_id = error.found(tx.execute_one<Int>("""
    update {access.own_installations(owner)}
    set retired_at = now(), retired_by = {owner.id}
    where id = {id} and retired_at is null returning edition_id
    """))
  assignments.remove(owner.turn, edit tx, id)
  assignments.rematch(owner.turn, edit tx, [catalog.edition(edit tx, edition_id).product_id])
}

fn current(viewer: Viewer) -> evidence.Source {
  assignments = access.visible_assignments(viewer)
  evidence.Source {
    installations: """
      select *, coalesce(
          (select bool_and(line_id is not null) from {assignments}
            where installation_id = installation.id),
          false) as is_covered
      from {access.visible_installations(viewer)} where retired_at is null
      """,
    assignments: "select * from {assignments}",
  }
}

fn list_installations(
  viewer: Viewer,
  edit tx: Tx,
  filter: Filter,
  paging: Paging,
) -> Page<Evidence> {
  evidence.page(edit tx, current(viewer), filter, paging.page())
}

fn show_installation(viewer: Viewer, edit tx: Tx, id: Int) -> Evidence {
  found = evidence.page(
    edit tx,
    current(viewer),
    Filter { installation_id: id },
    db.PageRequest { limit: 1 },
  )
  error.found(found.items.first())
}
